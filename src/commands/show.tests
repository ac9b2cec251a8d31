import server/scenarios { CommandResult, run_command, write_file }
import ../main { named_start_up, start_up, with_tool }

test "show lists the family" with scenarios {
  stdout = """
    2 processes and 3 stages over 3s
    process  parent  born   ends  stages  peak processor  peak memory  peak reads  peak writes
    0        -       0s     2s    2       0.51 cores      0 B          0 B/s       0 B/s
    1        0       500ms  3s    1       0.00 cores      100.0 MiB    0 B/s       10.0 MiB/s
    playback needs --memory-cap 126M --disk-cap 1M

    """
  with_tool(() => { expect run_command("show pair") == CommandResult { stdout } })
}

const hour_of_rounds = `{"tick_ms":100,"processes":[{"start":0,"end":36000,"stages":[`
  + `{"start":0,"every":4,"stages":[`
  + `{"start":0,"per_tick":{"cpu_us":100000,"memory_bytes":314572800}},`
  + `{"start":1,"per_tick":{"cpu_us":5000,"memory_bytes":20971520}}]}]},`
  + `{"parent":0,"start":1,"end":30005,"stages":[`
  + `{"start":1,"every":10,"stages":[`
  + `{"start":0,"per_tick":{"cpu_us":50000,"memory_bytes":209715200,"write_bytes":2097152}},`
  + `{"start":1,"per_tick":{"memory_bytes":10485760}}]},`
  + `{"start":29991,"every":5,"stages":[`
  + `{"start":0,"per_tick":{"memory_bytes":10485760}},`
  + `{"start":3,"per_tick":{"cpu_us":80000,"memory_bytes":209715200,"read_bytes":1048576}},`
  + `{"start":4,"per_tick":{"memory_bytes":10485760}}]}]}]}`

// The two processes' bursts meet only in the last repeat.
test "show lists the repeats, and the caps cover every round" with scenarios {
  stdout = """
    2 processes and 7 stages over 3600s
    process  parent  born   ends     stages  peak processor  peak memory  peak reads  peak writes
    0        -       0s     3600s    2       1.00 cores      300.0 MiB    0 B/s       0 B/s
    1        0       100ms  3000.5s  5       0.80 cores      200.0 MiB    10.0 MiB/s  20.0 MiB/s
    process 0 repeats 2 stages every 400ms from 0s to 3600s
    process 1 repeats 2 stages every 1s from 100ms to 2999.1s
    process 1 repeats 3 stages every 500ms from 2999.1s to 3000.5s
    playback needs --memory-cap 550M --disk-cap 2M

    """
  with_tool(() => {
    write_file("script", hour_of_rounds)
    expect run_command("show script") == CommandResult { stdout }
    refusal = run_command("play script --memory-cap 549M --disk-cap 8M")
    expect refusal.exit_code == 1 and refusal.stdout == "" and refusal.stderr.contains("550M")
  })
}

test "show says which process is which, if the file does" with scenarios {
  with_names = """
    3 processes and 4 stages over 12s
    process  parent  born  ends  stages  peak processor  peak memory  peak reads  peak writes  name
    0        -       0s    12s   1       0.00 cores      2.0 MiB      0 B/s       0 B/s        sh
    1        0       1s    10s   2       2.00 cores      600.0 MiB    4.0 MiB/s   2.0 MiB/s    camera
    2        0       2s    12s   1       1.00 cores      8.0 MiB      2.0 MiB/s   1.0 MiB/s    gzip
    playback needs --memory-cap 643M --disk-cap 6M

    """
  without = """
    3 processes and 4 stages over 12s
    process  parent  born  ends  stages  peak processor  peak memory  peak reads  peak writes
    0        -       0s    12s   1       0.00 cores      2.0 MiB      0 B/s       0 B/s
    1        0       1s    10s   2       2.00 cores      600.0 MiB    4.0 MiB/s   2.0 MiB/s
    2        0       2s    12s   1       1.00 cores      8.0 MiB      2.0 MiB/s   1.0 MiB/s
    playback needs --memory-cap 643M --disk-cap 6M

    """
  with_tool(() => {
    write_file("run", named_start_up())
    expect run_command("show run") == CommandResult { stdout: with_names }
    write_file("run", start_up("", "", ""))
    expect run_command("show run") == CommandResult { stdout: without }
  })
}

test "show prints each name as it is, and a dash for none" with scenarios {
  run = `{"tick_ms":1000,"processes":[{"name":"fifteen-letters","start":0,"end":8,"stages":[`
    + `{"start":0,"per_tick":{"cpu_us":250000,"memory_bytes":31457280}}]},`
    + `{"parent":0,"start":1,"end":4,"stages":[{"start":1,"per_tick":{"memory_bytes":5242880}}]},`
    + `{"name":"a (b) \"c\",{d","parent":0,"start":2,"end":6,"stages":[`
    + `{"start":2,"per_tick":{"memory_bytes":12582912,"write_bytes":1048576}}]}]}`
  stdout = """
    3 processes and 3 stages over 8s
    process  parent  born  ends  stages  peak processor  peak memory  peak reads  peak writes  name
    0        -       0s    8s    1       0.25 cores      30.0 MiB     0 B/s       0 B/s        fifteen-letters
    1        0       1s    4s    1       0.00 cores      5.0 MiB      0 B/s       0 B/s        -
    2        0       2s    6s    1       0.00 cores      12.0 MiB     0 B/s       1.0 MiB/s    a (b) "c",\{d
    playback needs --memory-cap 77M --disk-cap 1M

    """
  with_tool(() => {
    write_file("run", run)
    expect run_command("show run") == CommandResult { stdout }
    write_file("run", start_up("", "", `"name":" ~ ",`))
    expect run_command("show run").stdout.contains("1.0 MiB/s     ~ \nplayback")
  })
}

test "show lists the repeats of a process that has a name" with scenarios {
  run = `{"tick_ms":1000,"processes":[{"name":"attitude","start":0,"end":20,"stages":[`
    + `{"start":0,"per_tick":{"memory_bytes":10485760}},{"start":2,"every":4,"stages":[`
    + `{"start":0,"per_tick":{"cpu_us":1000000,"memory_bytes":157286400,"write_bytes":8388608}},`
    + `{"start":1,"per_tick":{"memory_bytes":10485760}}]}]}]}`
  stdout = """
    1 process and 3 stages over 20s
    process  parent  born  ends  stages  peak processor  peak memory  peak reads  peak writes  name
    0        -       0s    20s   3       1.00 cores      150.0 MiB    0 B/s       8.0 MiB/s    attitude
    process 0 repeats 2 stages every 4s from 2s to 20s
    playback needs --memory-cap 179M --disk-cap 8M

    """
  with_tool(() => {
    write_file("run", run)
    expect run_command("show run") == CommandResult { stdout }
  })
}
