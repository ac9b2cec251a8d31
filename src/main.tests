// These run main on a simulated machine. The scripts in test/ try what needs real processes.
import json
import server/scenarios { CommandResult, read_file, run_command, write_file }
import ./samples { holding, solo }
import ./usage { Usage, mib }

const pair = `{"tick_ms":100,"processes":[{"start":0,"end":20,"stages":[`
  + `{"start":0,"per_tick":{"cpu_us":50000}},{"start":10,"per_tick":{"cpu_us":51000}}]},`
  + `{"parent":0,"start":5,"end":30,"stages":[`
  + `{"start":5,"per_tick":{"memory_bytes":104857600,"write_bytes":1048576}}]}]}`

fn with_tool(scene: fn()) {
  scenarios.run(main, autostart: false, files: [("pair", pair)], scene)
}

test "show lists the family" with scenarios {
  stdout = """
    2 processes and 3 stages over 3s
    process  parent  born   ends  stages  peak processor  peak memory  peak reads  peak writes
    0        -       0s     2s    2       0.51 cores      0 B          0 B/s       0 B/s
    1        0       500ms  3s    1       0.00 cores      100.0 MiB    0 B/s       10.0 MiB/s
    playback needs --memory-cap 126M --disk-cap 1M

    """
  with_tool(() => { expect run_command("show pair") == CommandResult { stdout } })
}

table Damage     | good: Str       | bad: Str                | complaint: Str {
  own_parent     | `"parent":0`    | `"parent":1`            | "outside its parent's life"
  unknown_parent | `"parent":0`    | `"parent":7`            | "outside its parent's life"
  dead_parent    | `"start":5`     | `"start":20`            | "outside its parent's life"
  late_parent    | `"start":0`     | `"start":6`             | "order of birth"
  tied_stages    | `"start":10`    | `"start":0`             | "out of order"
  late_stage     | `"start":10`    | `"start":20`            | "outside its process's life"
  negative       | "50000"         | "-1"                    | "cpu_us"
  no_time        | `"tick_ms":100` | `"tick_ms":0`           | "tick_ms"
  stray_member   | `"parent":0`    | `"args":"thruster"`     | "isn't allowed here"
  named_stage    | `"start":10`    | `"start":10,"name":"a"` | "isn't allowed here"
}

test "a damaged script is refused, with the reason" with scenarios {
  damage = each(Damage.all)
  with_tool(() => {
    write_file("damaged", pair.replace(damage.good, damage.bad))
    outcome = run_command("show damaged")
    expect outcome.exit_code == 1
    expect outcome.stderr.contains(damage.complaint)
  })
}

const hour_of_rounds = `{"tick_ms":100,"processes":[{"start":0,"end":36000,"stages":[`
  + `{"start":0,"every":4,"stages":[`
  + `{"start":0,"per_tick":{"cpu_us":100000,"memory_bytes":314572800}},`
  + `{"start":1,"per_tick":{"cpu_us":5000,"memory_bytes":20971520}}]}]},`
  + `{"parent":0,"start":1,"end":30005,"stages":[`
  + `{"start":1,"every":10,"stages":[`
  + `{"start":0,"per_tick":{"cpu_us":50000,"memory_bytes":209715200,"write_bytes":2097152}},`
  + `{"start":1,"per_tick":{"memory_bytes":10485760}}]},`
  + `{"start":29991,"every":5,"stages":[`
  + `{"start":0,"per_tick":{"memory_bytes":10485760}},`
  + `{"start":3,"per_tick":{"cpu_us":80000,"memory_bytes":209715200,"read_bytes":1048576}},`
  + `{"start":4,"per_tick":{"memory_bytes":10485760}}]}]}]}`

// The two processes' bursts meet only in the last repeat.
test "show lists the repeats, and the caps cover every round" with scenarios {
  stdout = """
    2 processes and 7 stages over 3600s
    process  parent  born   ends     stages  peak processor  peak memory  peak reads  peak writes
    0        -       0s     3600s    2       1.00 cores      300.0 MiB    0 B/s       0 B/s
    1        0       100ms  3000.5s  5       0.80 cores      200.0 MiB    10.0 MiB/s  20.0 MiB/s
    process 0 repeats 2 stages every 400ms from 0s to 3600s
    process 1 repeats 2 stages every 1s from 100ms to 2999.1s
    process 1 repeats 3 stages every 500ms from 2999.1s to 3000.5s
    playback needs --memory-cap 550M --disk-cap 2M

    """
  with_tool(() => {
    write_file("script", hour_of_rounds)
    expect run_command("show script") == CommandResult { stdout }
    refusal = run_command("play script --memory-cap 549M --disk-cap 8M")
    expect refusal.exit_code == 1 and refusal.stdout == "" and refusal.stderr.contains("550M")
  })
}

// A stage, two rounds of 5 ticks, and a stage.
const two_rounds = `{"tick_ms":1000,"processes":[{"start":0,"end":15,"stages":[`
  + `{"start":0,"per_tick":{"cpu_us":7}},`
  + `{"start":3,"every":5,"stages":[{"start":0,"per_tick":{}},{"start":1,"per_tick":{}}]},`
  + `{"start":13,"per_tick":{}}]}]}`

const inner_repeat = `"every":2,"stages":[{"start":0,"per_tick":{}},{"start":1,"per_tick":{}}]`

table BadRepeat | good: Str                               | bad: Str                                | complaint: Str {
  cut_by_next   | `"start":13`                            | `"start":12`                            | "two whole rounds"
  long_round    | `"every":5`                             | `"every":6`                             | "two whole rounds"
  one_stage     | `,{"start":1,"per_tick":{}}`            | ""                                      | "two or more stages"
  no_stages     | `{"start":0,"per_tick":{}},{"start":1,"per_tick":{}}` | ""                        | "two or more stages"
  late_first    | `[{"start":0,"per_tick":{}},{"start":1` | `[{"start":1,"per_tick":{}},{"start":2` | "rise from 0"
  tied          | `"start":1,`                            | `"start":0,`                            | "rise from 0"
  past_round    | `"start":1,`                            | `"start":5,`                            | "stay below"
  no_time       | `"every":5`                             | `"every":0`                             | "stay below"
  no_every      | `"every":5,`                            | ""                                      | "either"
  both_kinds    | `"every":5`                             | `"every":5,"per_tick":{}`               | "either"
  null_amounts  | `"every":5`                             | `"every":5,"per_tick":null`             | "per_tick"
  stray_every   | `"start":13`                            | `"start":13,"every":1`                  | "either"
  neither_kind  | `"start":13,"per_tick":{}`              | `"start":13`                            | "either"
  nested        | `"start":1,"per_tick":{}`               | `"start":1,` + inner_repeat             | "isn't allowed here"
}

test "a file with a faulty repeat isn't a script" with scenarios {
  damage = each(BadRepeat.all)
  with_tool(() => {
    write_file("whole", two_rounds)
    expect run_command("show whole").stdout.starts_with("1 process and 4 stages over 15s")
    write_file("damaged", two_rounds.replace(damage.good, damage.bad))
    outcome = run_command("show damaged")
    expect outcome.exit_code == 1 and outcome.stdout == ""
    expect outcome.stderr.contains("isn't a script") and outcome.stderr.contains(damage.complaint)
  })
}

test "a process's end can't cut a repeat's second round short" with scenarios {
  (end, exit_code) = each((12, 1), (13, 0))
  with_tool(() => {
    last = two_rounds.replace(`,{"start":13,"per_tick":{}}`, "")
    write_file("short", last.replace(`"end":15`, "\"end\":{end}"))
    expect run_command("show short").exit_code == exit_code
  })
}

test "draft saves a shorter script, and never over its recording" with scenarios {
  with_tool(() => {
    expect run_command("draft pair -o short").stdout.contains("processor: 99.01% match")
    expect run_command("show short").stdout.starts_with("2 processes and 2 stages over 3s")
    expect run_command("draft pair -o pair").exit_code == 1
    expect read_file("pair") == pair
  })
}

// Starting any process would fail this test.
test "a script that's over a cap is refused" with scenarios {
  (caps, over) = each(
    ("--memory-cap 125M --disk-cap 1G", "memory"),
    ("--memory-cap 1G --disk-cap 1023K", "disk"),
  )
  stderr =
    "error: the script is over the {over} cap: playback needs --memory-cap 126M --disk-cap 1M\n"
  with_tool(() => {
    expect run_command("play pair {caps}") == CommandResult { exit_code: 1, stderr }
  })
}

test "a file that's too large for the memory cap is refused, and a small one is always read"
    with scenarios {
  with_tool(() => {
    write_file("large", pair + " ".repeat(1 << 20))
    stderr = "error: \"large\" is over the memory cap: `standin show` gives the caps it needs\n"
    for command in ["play large", "tune large --against pair -o tuned"] {
      expect run_command("{command} --memory-cap 16M --disk-cap 1G")
        == CommandResult { exit_code: 1, stderr }
    }

    for command in ["play pair", "tune pair --against large -o tuned"] {
      expect run_command("{command} --memory-cap 0 --disk-cap 1G").stderr
        .contains("needs --memory-cap 126M")
    }
  })
}

test "playback has to be given both caps" with scenarios {
  caps = each("", "--memory-cap 1G", "--disk-cap 1G", "--memory-cap lots --disk-cap 1G")
  with_tool(() => { expect run_command("play pair {caps}").exit_code == 2 })
}

test "tune refuses another family's recording, and a script that's over a cap" with scenarios {
  with_tool(() => {
    write_file("other", pair.replace(`"parent":0,`, ""))
    tune_against = "tune pair -o tuned --memory-cap 1M --disk-cap 1G --against"
    expect run_command("{tune_against} other").stderr.contains("wasn't drafted from")
    expect run_command("{tune_against} pair").stderr.contains("over the memory cap")
    expect read_file("tuned") is none
  })
}

// Drafts processes that hold these many MiB in each second, and returns the report.
fn draft_holding(mebibytes: [List<Int>], stages: Int) -> Text {
  write_file("run", json.encode(holding(mebibytes)))
  outcome = run_command("draft run -o script --stages {stages}")
  expect outcome.exit_code == 0
  outcome.stdout
}

test "a brief peak gets a stage of its own, and the memory cap covers it" with scenarios {
  rhythm =
    List.filled_by(25, tick => if tick == 18 { 600 } else if tick / 6 == 1 { 410 } else { 20 })
  drafted = """
    drafted 1 process and 3 stages over 25s
    processor: 100.00% match
      recorded  ▁▁▁▁▁▁▁▁▁▁▁▁▁▁▁▁▁▁▁▁▁▁▁▁▁  mean 0.00 cores, peak 0.00 cores
      script    ▁▁▁▁▁▁▁▁▁▁▁▁▁▁▁▁▁▁▁▁▁▁▁▁▁  mean 0.00 cores, peak 0.00 cores
    memory: 37.35% match
      recorded  ▁▁▁▁▁▁▆▆▆▆▆▆▁▁▁▁▁▁█▁▁▁▁▁▁  mean 136.8 MiB, peak 600.0 MiB
      script    ▃▃▃▃▃▃▃▃▃▃▃▃▃▃▃▃▃▃█▁▁▁▁▁▁  mean 136.8 MiB, peak 600.0 MiB
    reads: 100.00% match
      recorded  ▁▁▁▁▁▁▁▁▁▁▁▁▁▁▁▁▁▁▁▁▁▁▁▁▁  mean 0 B/s, peak 0 B/s
      script    ▁▁▁▁▁▁▁▁▁▁▁▁▁▁▁▁▁▁▁▁▁▁▁▁▁  mean 0 B/s, peak 0 B/s
    writes: 100.00% match
      recorded  ▁▁▁▁▁▁▁▁▁▁▁▁▁▁▁▁▁▁▁▁▁▁▁▁▁  mean 0 B/s, peak 0 B/s
      script    ▁▁▁▁▁▁▁▁▁▁▁▁▁▁▁▁▁▁▁▁▁▁▁▁▁  mean 0 B/s, peak 0 B/s
    mean error: 15.66%

    """
  shown = """
    1 process and 3 stages over 25s
    process  parent  born  ends  stages  peak processor  peak memory  peak reads  peak writes
    0        -       0s    25s   3       0.00 cores      600.0 MiB    0 B/s       0 B/s
    playback needs --memory-cap 621M --disk-cap 0M

    """
  with_tool(() => {
    expect draft_holding([rhythm], 3) == drafted
    expect run_command("show script") == CommandResult { stdout: shown }
    refusal = run_command("play script --memory-cap 500M --disk-cap 1M")
    expect refusal.exit_code == 1 and refusal.stdout == "" and refusal.stderr.contains("621M")
  })
}

// Returns the report's lines for the memory's match, the script's memory and the mean error.
fn memory_lines(drafted: Str) -> Text {
  lines = drafted.lines()
  [lines[4], lines[6].trim(), lines[13]].join("; ")
}

test "a draft that needs all of its stages is the recording" with scenarios {
  with_tool(() => {
    expect memory_lines(draft_holding([[20, 20, 420, 20, 20]], 3))
      == "memory: 100.00% match; script    ▁▁█▁▁  mean 100.0 MiB, peak 420.0 MiB; mean error: 0.00%"
  })
}

test "a single stage holds the larger of its mean and its share of the family's peak"
    with scenarios {
  with_tool(() => {
    expect memory_lines(draft_holding([[20, 20, 20, 420]], 1))
      == "memory: 28.57% match; script    ████  mean 420.0 MiB, peak 420.0 MiB; mean error: 17.86%"
    expect memory_lines(draft_holding([[300, 200, 10], [10, 200, 300], [40, 10, 40]], 1))
      == "memory: 86.05% match; script    ███  mean 430.0 MiB, peak 430.0 MiB; mean error: 3.49%"
  })
}

test "of two equal peaks, the first is kept" with scenarios {
  shown = """
    2 processes and 2 stages over 3s
    process  parent  born  ends  stages  peak processor  peak memory  peak reads  peak writes
    0        -       0s    3s    1       0.00 cores      100.0 MiB    0 B/s       0 B/s
    1        0       0s    3s    1       0.00 cores      40.0 MiB     0 B/s       0 B/s
    playback needs --memory-cap 165M --disk-cap 0M

    """
  with_tool(() => {
    expect memory_lines(draft_holding([[100, 10, 10], [10, 10, 100]], 1))
      == "memory: 57.14% match; script    ███  mean 140.0 MiB, peak 140.0 MiB; mean error: 10.71%"
    expect run_command("show script") == CommandResult { stdout: shown }
  })
}

const burst = Usage { cpu_us: 2_000_000, memory_bytes: 420 * mib, write_bytes: 4 * mib }
const lull = Usage { cpu_us: 50_000, memory_bytes: 20 * mib }

// Saves a recording of one process, with these usages in each second.
fn write_run(seconds: [Usage]) {
  write_file("run", json.encode(Script { ..solo(seconds), tick_ms: 1000 }))
}

test "draft finds a repeat between plain stages, unless it's told not to" with scenarios {
  starting = Usage { cpu_us: 1_000_000, memory_bytes: 50 * mib, read_bytes: 10 * mib }
  ending = Usage { cpu_us: 500_000, memory_bytes: 100 * mib, write_bytes: mib }
  rounds = List.filled_by(30, tick => if tick % 5 == 0 { burst } else { lull })
  shown = """
    1 process and 4 stages over 35s
    process  parent  born  ends  stages  peak processor  peak memory  peak reads  peak writes
    0        -       0s    35s   4       2.00 cores      420.0 MiB    10.0 MiB/s  4.0 MiB/s
    process 0 repeats 2 stages every 5s from 3s to 33s
    playback needs --memory-cap 445M --disk-cap 8M

    """
  with_tool(() => {
    write_run(List.filled(3, starting) + rounds + List.filled(2, ending))
    expect scores(run_command("draft run -o script --stages 4").stdout)
      == "drafted 1 process and 4 stages over 35s; 100.00%; 100.00%; 100.00%; 100.00%; 0.00%"
    expect run_command("show script") == CommandResult { stdout: shown }
    expect scores(run_command("draft script -o flat --stages 4 --no-repeats").stdout)
      == "drafted 1 process and 4 stages over 35s; 35.81%; 33.91%; 100.00%; 21.60%; 52.17%"
  })
}

// Returns a report's first line, its four matches and its mean error.
fn scores(drafted: Str) -> Text {
  percents = drafted.replace("\n", " ").words().filter(word => word.ends_with("%"))
  "{drafted.lines()[0]}; {percents.join("; ")}"
}

test "a peak that one round has stands between two repeats" with scenarios {
  var seconds = List.filled_by(46, tick => if tick % 4 == 0 { burst } else { lull })
  seconds[20].memory_bytes = 600 * mib
  with_tool(() => {
    write_run(seconds)
    expect scores(run_command("draft run -o script --stages 5").stdout)
      == "drafted 1 process and 5 stages over 46s; 100.00%; 100.00%; 100.00%; 100.00%; 0.00%"
  })
}

test "exact rounds are kept though two of their stages are nearly alike" with scenarios {
  run = `{"tick_ms":100,"processes":[{"start":0,"end":44,"stages":[`
    + `{"start":0,"per_tick":{"memory_bytes":104857600,"read_bytes":1048576}},`
    + `{"start":4,"every":11,"stages":[`
    + `{"start":0,"per_tick":{"cpu_us":100000,"memory_bytes":104857600}},`
    + `{"start":2,"per_tick":{"memory_bytes":104857600}},`
    + `{"start":5,"per_tick":{"cpu_us":100000,"memory_bytes":105906176}}]}]}]}`
  stdout = """
    1 process and 4 stages over 4.4s
    process  parent  born  ends  stages  peak processor  peak memory  peak reads  peak writes
    0        -       0s    4.4s  4       1.00 cores      101.0 MiB    10.0 MiB/s  0 B/s
    process 0 repeats 3 stages every 1.1s from 400ms to 4.4s
    playback needs --memory-cap 122M --disk-cap 1M

    """
  with_tool(() => {
    write_file("run", run)
    expect scores(run_command("draft run -o flat --stages 4 --no-repeats").stdout)
      == "drafted 1 process and 4 stages over 4.4s; 58.16%; 99.67%; 100.00%; 100.00%; 10.54%"
    expect scores(run_command("draft run -o script --stages 4").stdout)
      == "drafted 1 process and 4 stages over 4.4s; 100.00%; 100.00%; 100.00%; 100.00%; 0.00%"
    expect run_command("show script") == CommandResult { stdout }
  })
}

test "so are such rounds that are written out, and end on an idle tick" with scenarios {
  idle = Usage { memory_bytes: 100 * mib }
  busy = Usage { ..idle, cpu_us: 200_000 }
  round = [busy, busy, idle, idle] + List.filled(6, Usage { ..busy, memory_bytes: 101 * mib })
  ticks =
    List.filled(5, Usage { ..idle, read_bytes: mib }) + List.filled_by(33, at => round[at % 10])
  with_tool(() => {
    write_file("run", json.encode(solo(ticks)))
    expect scores(run_command("draft run -o script --stages 4").stdout)
      == "drafted 1 process and 4 stages over 3.8s; 100.00%; 100.00%; 100.00%; 100.00%; 0.00%"
  })
}

test "a repeat of two stages holds its rounds' mean, but for the peak" with scenarios {
  rounds = [(19, 400), (21, 410), (20, 390), (22, 440), (18, 400), (21, 380), (20, 410), (19, 370)]
  seconds = rounds.flat_map(((tenths, size)) => {
    List.filled(2, Usage { cpu_us: tenths * 100_000, memory_bytes: size * mib })
      + List.filled(3, Usage { cpu_us: 100_000, memory_bytes: 20 * mib })
  })

  with_tool(() => {
    write_run(seconds)
    drafted = run_command("draft run -o script --stages 2").stdout
    expect scores(drafted)
      == "drafted 1 process and 2 stages over 40s; 95.45%; 91.49%; 100.00%; 100.00%; 3.26%"
    expect drafted.contains("mean 188.0 MiB, peak 440.0 MiB")
  })
}

// A start-up script and its two programs. Each argument goes before a process's other members.
fn start_up(first: Str, second: Str, third: Str) -> Text {
  `{"tick_ms":1000,"processes":[{`
    + first
    + `"start":0,"end":12,"stages":[`
    + `{"start":0,"per_tick":{"memory_bytes":2097152}}]},`
    + `{`
    + second
    + `"parent":0,"start":1,"end":10,"stages":[`
    + `{"start":1,"per_tick":{"cpu_us":500000,"memory_bytes":104857600,"read_bytes":4194304}},`
    + `{"start":4,"per_tick":{"cpu_us":2000000,"memory_bytes":629145600,"write_bytes":2097152}}]},`
    + `{`
    + third
    + `"parent":0,"start":2,"end":12,"stages":[{"start":2,"per_tick":`
    + `{"cpu_us":1000000,"memory_bytes":8388608,"read_bytes":2097152,"write_bytes":1048576}}]}]}`
}

fn named_start_up() -> Text {
  start_up(`"name":"sh",`, `"name":"camera",`, `"name":"gzip",`)
}

test "show says which process is which, if the file does" with scenarios {
  with_names = """
    3 processes and 4 stages over 12s
    process  parent  born  ends  stages  peak processor  peak memory  peak reads  peak writes  name
    0        -       0s    12s   1       0.00 cores      2.0 MiB      0 B/s       0 B/s        sh
    1        0       1s    10s   2       2.00 cores      600.0 MiB    4.0 MiB/s   2.0 MiB/s    camera
    2        0       2s    12s   1       1.00 cores      8.0 MiB      2.0 MiB/s   1.0 MiB/s    gzip
    playback needs --memory-cap 643M --disk-cap 6M

    """
  without = """
    3 processes and 4 stages over 12s
    process  parent  born  ends  stages  peak processor  peak memory  peak reads  peak writes
    0        -       0s    12s   1       0.00 cores      2.0 MiB      0 B/s       0 B/s
    1        0       1s    10s   2       2.00 cores      600.0 MiB    4.0 MiB/s   2.0 MiB/s
    2        0       2s    12s   1       1.00 cores      8.0 MiB      2.0 MiB/s   1.0 MiB/s
    playback needs --memory-cap 643M --disk-cap 6M

    """
  with_tool(() => {
    write_file("run", named_start_up())
    expect run_command("show run") == CommandResult { stdout: with_names }
    write_file("run", start_up("", "", ""))
    expect run_command("show run") == CommandResult { stdout: without }
  })
}

test "show prints each name as it is, and a dash for none" with scenarios {
  run = `{"tick_ms":1000,"processes":[{"name":"fifteen-letters","start":0,"end":8,"stages":[`
    + `{"start":0,"per_tick":{"cpu_us":250000,"memory_bytes":31457280}}]},`
    + `{"parent":0,"start":1,"end":4,"stages":[{"start":1,"per_tick":{"memory_bytes":5242880}}]},`
    + `{"name":"a (b) \"c\",{d","parent":0,"start":2,"end":6,"stages":[`
    + `{"start":2,"per_tick":{"memory_bytes":12582912,"write_bytes":1048576}}]}]}`
  stdout = """
    3 processes and 3 stages over 8s
    process  parent  born  ends  stages  peak processor  peak memory  peak reads  peak writes  name
    0        -       0s    8s    1       0.25 cores      30.0 MiB     0 B/s       0 B/s        fifteen-letters
    1        0       1s    4s    1       0.00 cores      5.0 MiB      0 B/s       0 B/s        -
    2        0       2s    6s    1       0.00 cores      12.0 MiB     0 B/s       1.0 MiB/s    a (b) "c",\{d
    playback needs --memory-cap 77M --disk-cap 1M

    """
  with_tool(() => {
    write_file("run", run)
    expect run_command("show run") == CommandResult { stdout }
    write_file("run", start_up("", "", `"name":" ~ ",`))
    expect run_command("show run").stdout.contains("1.0 MiB/s     ~ \nplayback")
  })
}

test "a process that has a name may have repeats" with scenarios {
  run = `{"tick_ms":1000,"processes":[{"name":"attitude","start":0,"end":20,"stages":[`
    + `{"start":0,"per_tick":{"memory_bytes":10485760}},{"start":2,"every":4,"stages":[`
    + `{"start":0,"per_tick":{"cpu_us":1000000,"memory_bytes":157286400,"write_bytes":8388608}},`
    + `{"start":1,"per_tick":{"memory_bytes":10485760}}]}]}]}`
  stdout = """
    1 process and 3 stages over 20s
    process  parent  born  ends  stages  peak processor  peak memory  peak reads  peak writes  name
    0        -       0s    20s   3       1.00 cores      150.0 MiB    0 B/s       8.0 MiB/s    attitude
    process 0 repeats 2 stages every 4s from 2s to 20s
    playback needs --memory-cap 179M --disk-cap 8M

    """
  with_tool(() => {
    write_file("run", run)
    expect run_command("show run") == CommandResult { stdout }
  })
}

test "a name is 1 to 15 printable ASCII characters, and nothing else" with scenarios {
  value = each(
    `""`,
    `"sixteen-letters!"`,
    `"red\u001b[31m"`,
    `"a\u001f"`,
    `"a\u007f"`,
    `"café"`,
    "null",
    "7",
    `["sh"]`,
  )
  with_tool(() => {
    write_file("run", start_up("", "\"name\":{value},", ""))
    outcome = run_command("show run")
    expect outcome.exit_code == 1 and outcome.stdout == ""
    expect outcome.stderr.contains("isn't a script") and outcome.stderr.contains("name")
  })
}

test "a parent may still be null" with scenarios {
  with_tool(() => {
    write_file("run", start_up(`"parent":null,`, "", ""))
    expect run_command("show run").exit_code == 0
  })
}

test "a file with names needs the same caps" with scenarios {
  command = each("play run", "tune run --against run -o tuned")
  stderr =
    "error: the script is over the memory cap: playback needs --memory-cap 643M --disk-cap 6M\n"
  with_tool(() => {
    for text in [named_start_up(), start_up("", "", "")] {
      write_file("run", text)
      expect run_command("{command} --memory-cap 642M --disk-cap 8M")
        == CommandResult { exit_code: 1, stderr }
    }
  })
}

test "draft reports and saves just what it would without the names" with scenarios {
  options = each("", " --no-repeats", " --stages 1")
  with_tool(() => {
    write_file("named", named_start_up())
    write_file("nameless", start_up("", "", ""))
    drafted = run_command("draft named -o one{options}")
    expect drafted.exit_code == 0 and drafted == run_command("draft nameless -o other{options}")
    expect read_file("one") == read_file("other")
  })
}
