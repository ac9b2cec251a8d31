// Takes one recording through each command in turn.
import server/scenarios { CommandResult, read_file, run_command, write_file }
import ../main { with_tool }

// The last process has no parent, and the second keeps ten cores busy.
const run = `{"tick_ms":1000,"processes":[{"name":"launcher","start":0,"end":3,"stages":[`
  + `{"start":0,"per_tick":{"cpu_us":0,"memory_bytes":2097152,"read_bytes":0,"write_bytes":0}}]},`
  + `{"name":"star-tracker","parent":0,"start":1,"end":12,"stages":[{"start":1,"per_tick":`
  + `{"cpu_us":500000,"memory_bytes":209715200,"read_bytes":20971520,"write_bytes":0}},`
  + `{"start":4,"per_tick":`
  + `{"cpu_us":10000000,"memory_bytes":1610612736,"read_bytes":0,"write_bytes":1048577}}]},`
  + `{"name":"downlink","start":2,"end":10,"stages":[{"start":2,"per_tick":`
  + `{"cpu_us":250000,"memory_bytes":31457280,"read_bytes":0,"write_bytes":65537}}]}]}`

// Drafts run.json as script.json, and passes on how that went.
fn with_draft(scene: fn(CommandResult)) {
  with_tool(() => {
    write_file("run.json", run)
    scene(run_command("draft run.json -o script.json"))
  })
}

test "a script has its recording's processes and stages, without the names" with scenarios {
  stdout = """
    drafted 3 processes and 4 stages over 12s
    processor: 100.00% match
      recorded  ▁▁▂▂████████  mean 6.96 cores, peak 10.25 cores
      script    ▁▁▂▂████████  mean 6.96 cores, peak 10.25 cores
    memory: 100.00% match
      recorded  ▁▂▂▂████████  mean 1.1 GiB, peak 1.5 GiB
      script    ▁▂▂▂████████  mean 1.1 GiB, peak 1.5 GiB
    reads: 100.00% match
      recorded  ▁███▁▁▁▁▁▁▁▁  mean 5.0 MiB/s, peak 20.0 MiB/s
      script    ▁███▁▁▁▁▁▁▁▁  mean 5.0 MiB/s, peak 20.0 MiB/s
    writes: 100.00% match
      recorded  ▁▁▁▁████████  mean 725.3 KiB/s, peak 1.1 MiB/s
      script    ▁▁▁▁████████  mean 725.3 KiB/s, peak 1.1 MiB/s
    mean error: 0.00%

    """
  var nameless = run
  for name in ["launcher", "star-tracker", "downlink"] {
    nameless = nameless.replace("\"name\":\"{name}\",", "")
  }

  with_draft(drafted => {
    expect drafted == CommandResult { stdout }
    expect read_file("script.json")?.replace("\n", "") == nameless
  })
}

test "show rounds the caps up, and play refuses one that's a byte short" with scenarios {
  stdout = """
    3 processes and 4 stages over 12s
    process  parent  born  ends  stages  peak processor  peak memory  peak reads  peak writes
    0        -       0s    3s    1       0.00 cores      2.0 MiB      0 B/s       0 B/s
    1        0       1s    12s   2       10.00 cores     1.5 GiB      20.0 MiB/s  1.0 MiB/s
    2        -       2s    10s   1       0.25 cores      30.0 MiB     0 B/s       64.0 KiB/s
    playback needs --memory-cap 1593M --disk-cap 9M

    """
  stderr =
    "error: the script is over the disk cap: playback needs --memory-cap 1593M --disk-cap 9M\n"
  with_draft(_ => {
    expect run_command("show script.json") == CommandResult { stdout }
    expect run_command("play script.json --memory-cap 1669546496 --disk-cap 8519679")
      == CommandResult { exit_code: 1, stderr }
  })
}

test "play names the cap that it wasn't given" with scenarios {
  with_draft(_ => {
    refusal = run_command("play script.json --memory-cap 2G")
    expect refusal.exit_code == 2 and refusal.stdout == "" and refusal.stderr.contains("--disk-cap")
  })
}

test "tune saves nothing if one process of the recording has another parent" with scenarios {
  stderr = "error: the script wasn't drafted from other.json\n"
  caps = "--memory-cap 2G --disk-cap 16M"
  with_draft(_ => {
    write_file("other.json", run.replace(`"downlink",`, `"downlink","parent":0,`))
    expect run_command("tune script.json --against other.json -o tuned.json {caps}")
      == CommandResult { exit_code: 1, stderr }
    expect read_file("tuned.json") is none
  })
}

test "draft doesn't overwrite its recording under another spelling of its path" with scenarios {
  stderr = "error: the script would overwrite its recording\n"
  with_draft(_ => {
    expect run_command("draft run.json -o ./run.json") == CommandResult { exit_code: 1, stderr }
    expect read_file("run.json") == run
  })
}
