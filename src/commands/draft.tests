import json
import server/scenarios { CommandResult, read_file, run_command, write_file }
import ../fixtures { holding, solo }
import ../main { named_start_up, pair, start_up, with_tool }
import ../scripts { Script }
import ../usage { Usage, mib }

test "draft saves a shorter script, and never over its recording" with scenarios {
  with_tool(() => {
    expect run_command("draft pair -o short").stdout.contains("processor: 99.01% match")
    expect run_command("show short").stdout.starts_with("2 processes and 2 stages over 3s")
    expect run_command("draft pair -o pair").exit_code == 1
    expect read_file("pair") == pair
  })
}

test "draft reports and saves just what it would without the names" with scenarios {
  options = each("", " --no-repeats", " --stages 1")
  with_tool(() => {
    write_file("named", named_start_up())
    write_file("nameless", start_up("", "", ""))
    drafted = run_command("draft named -o one{options}")
    expect drafted.exit_code == 0 and drafted == run_command("draft nameless -o other{options}")
    expect read_file("one") == read_file("other")
  })
}

// Drafts processes that hold these many MiB in each second, and returns the report.
fn draft_holding(mebibytes: [List<Int>], stages: Int) -> Text {
  write_file("run", json.encode(holding(mebibytes)))
  outcome = run_command("draft run -o script --stages {stages}")
  expect outcome.exit_code == 0
  outcome.stdout
}

test "a brief peak gets a stage of its own, and the memory cap covers it" with scenarios {
  rhythm =
    List.filled_by(25, tick => if tick == 18 { 600 } else if tick / 6 == 1 { 410 } else { 20 })
  drafted = """
    drafted 1 process and 3 stages over 25s
    processor: 100.00% match
      recorded  ▁▁▁▁▁▁▁▁▁▁▁▁▁▁▁▁▁▁▁▁▁▁▁▁▁  mean 0.00 cores, peak 0.00 cores
      script    ▁▁▁▁▁▁▁▁▁▁▁▁▁▁▁▁▁▁▁▁▁▁▁▁▁  mean 0.00 cores, peak 0.00 cores
    memory: 37.35% match
      recorded  ▁▁▁▁▁▁▆▆▆▆▆▆▁▁▁▁▁▁█▁▁▁▁▁▁  mean 136.8 MiB, peak 600.0 MiB
      script    ▃▃▃▃▃▃▃▃▃▃▃▃▃▃▃▃▃▃█▁▁▁▁▁▁  mean 136.8 MiB, peak 600.0 MiB
    reads: 100.00% match
      recorded  ▁▁▁▁▁▁▁▁▁▁▁▁▁▁▁▁▁▁▁▁▁▁▁▁▁  mean 0 B/s, peak 0 B/s
      script    ▁▁▁▁▁▁▁▁▁▁▁▁▁▁▁▁▁▁▁▁▁▁▁▁▁  mean 0 B/s, peak 0 B/s
    writes: 100.00% match
      recorded  ▁▁▁▁▁▁▁▁▁▁▁▁▁▁▁▁▁▁▁▁▁▁▁▁▁  mean 0 B/s, peak 0 B/s
      script    ▁▁▁▁▁▁▁▁▁▁▁▁▁▁▁▁▁▁▁▁▁▁▁▁▁  mean 0 B/s, peak 0 B/s
    mean error: 15.66%

    """
  shown = """
    1 process and 3 stages over 25s
    process  parent  born  ends  stages  peak processor  peak memory  peak reads  peak writes
    0        -       0s    25s   3       0.00 cores      600.0 MiB    0 B/s       0 B/s
    playback needs --memory-cap 621M --disk-cap 0M

    """
  with_tool(() => {
    expect draft_holding([rhythm], 3) == drafted
    expect run_command("show script") == CommandResult { stdout: shown }
    refusal = run_command("play script --memory-cap 500M --disk-cap 1M")
    expect refusal.exit_code == 1 and refusal.stdout == "" and refusal.stderr.contains("621M")
  })
}

// Returns the report's lines for the memory's match, the script's memory and the mean error.
fn memory_lines(drafted: Str) -> Text {
  lines = drafted.lines()
  [lines[4], lines[6].trim(), lines[13]].join("; ")
}

test "a draft that needs all of its stages is the recording" with scenarios {
  with_tool(() => {
    expect memory_lines(draft_holding([[20, 20, 420, 20, 20]], 3))
      == "memory: 100.00% match; script    ▁▁█▁▁  mean 100.0 MiB, peak 420.0 MiB; mean error: 0.00%"
  })
}

test "a single stage holds the larger of its mean and its share of the family's peak"
    with scenarios {
  with_tool(() => {
    expect memory_lines(draft_holding([[20, 20, 20, 420]], 1))
      == "memory: 28.57% match; script    ████  mean 420.0 MiB, peak 420.0 MiB; mean error: 17.86%"
    expect memory_lines(draft_holding([[300, 200, 10], [10, 200, 300], [40, 10, 40]], 1))
      == "memory: 86.05% match; script    ███  mean 430.0 MiB, peak 430.0 MiB; mean error: 3.49%"
  })
}

test "of two equal peaks, the first is kept" with scenarios {
  shown = """
    2 processes and 2 stages over 3s
    process  parent  born  ends  stages  peak processor  peak memory  peak reads  peak writes
    0        -       0s    3s    1       0.00 cores      100.0 MiB    0 B/s       0 B/s
    1        0       0s    3s    1       0.00 cores      40.0 MiB     0 B/s       0 B/s
    playback needs --memory-cap 165M --disk-cap 0M

    """
  with_tool(() => {
    expect memory_lines(draft_holding([[100, 10, 10], [10, 10, 100]], 1))
      == "memory: 57.14% match; script    ███  mean 140.0 MiB, peak 140.0 MiB; mean error: 10.71%"
    expect run_command("show script") == CommandResult { stdout: shown }
  })
}

const burst = Usage { cpu_us: 2_000_000, memory_bytes: 420 * mib, write_bytes: 4 * mib }
const lull = Usage { cpu_us: 50_000, memory_bytes: 20 * mib }

// Saves a recording of one process, with these usages in each second.
fn write_run(seconds: [Usage]) {
  write_file("run", json.encode(Script { ..solo(seconds), tick_ms: 1000 }))
}

test "draft finds a repeat between plain stages, unless it's told not to" with scenarios {
  starting = Usage { cpu_us: 1_000_000, memory_bytes: 50 * mib, read_bytes: 10 * mib }
  ending = Usage { cpu_us: 500_000, memory_bytes: 100 * mib, write_bytes: mib }
  rounds = List.filled_by(30, tick => if tick % 5 == 0 { burst } else { lull })
  shown = """
    1 process and 4 stages over 35s
    process  parent  born  ends  stages  peak processor  peak memory  peak reads  peak writes
    0        -       0s    35s   4       2.00 cores      420.0 MiB    10.0 MiB/s  4.0 MiB/s
    process 0 repeats 2 stages every 5s from 3s to 33s
    playback needs --memory-cap 445M --disk-cap 8M

    """
  with_tool(() => {
    write_run(List.filled(3, starting) + rounds + List.filled(2, ending))
    expect scores(run_command("draft run -o script --stages 4").stdout)
      == "drafted 1 process and 4 stages over 35s; 100.00%; 100.00%; 100.00%; 100.00%; 0.00%"
    expect run_command("show script") == CommandResult { stdout: shown }
    expect scores(run_command("draft script -o flat --stages 4 --no-repeats").stdout)
      == "drafted 1 process and 4 stages over 35s; 35.81%; 33.91%; 100.00%; 21.60%; 52.17%"
  })
}

// Returns a report's first line, its four matches and its mean error.
fn scores(drafted: Str) -> Text {
  percents = drafted.replace("\n", " ").words().filter(word => word.ends_with("%"))
  "{drafted.lines()[0]}; {percents.join("; ")}"
}

test "a peak that one round has stands between two repeats" with scenarios {
  var seconds = List.filled_by(46, tick => if tick % 4 == 0 { burst } else { lull })
  seconds[20].memory_bytes = 600 * mib
  with_tool(() => {
    write_run(seconds)
    expect scores(run_command("draft run -o script --stages 5").stdout)
      == "drafted 1 process and 5 stages over 46s; 100.00%; 100.00%; 100.00%; 100.00%; 0.00%"
  })
}

test "exact rounds are kept though two of their stages are nearly alike" with scenarios {
  run = `{"tick_ms":100,"processes":[{"start":0,"end":44,"stages":[`
    + `{"start":0,"per_tick":{"memory_bytes":104857600,"read_bytes":1048576}},`
    + `{"start":4,"every":11,"stages":[`
    + `{"start":0,"per_tick":{"cpu_us":100000,"memory_bytes":104857600}},`
    + `{"start":2,"per_tick":{"memory_bytes":104857600}},`
    + `{"start":5,"per_tick":{"cpu_us":100000,"memory_bytes":105906176}}]}]}]}`
  stdout = """
    1 process and 4 stages over 4.4s
    process  parent  born  ends  stages  peak processor  peak memory  peak reads  peak writes
    0        -       0s    4.4s  4       1.00 cores      101.0 MiB    10.0 MiB/s  0 B/s
    process 0 repeats 3 stages every 1.1s from 400ms to 4.4s
    playback needs --memory-cap 122M --disk-cap 1M

    """
  with_tool(() => {
    write_file("run", run)
    expect scores(run_command("draft run -o flat --stages 4 --no-repeats").stdout)
      == "drafted 1 process and 4 stages over 4.4s; 58.16%; 99.67%; 100.00%; 100.00%; 10.54%"
    expect scores(run_command("draft run -o script --stages 4").stdout)
      == "drafted 1 process and 4 stages over 4.4s; 100.00%; 100.00%; 100.00%; 100.00%; 0.00%"
    expect run_command("show script") == CommandResult { stdout }
  })
}

test "exact rounds with stages that are nearly alike are kept, written out and cut short"
    with scenarios {
  idle = Usage { memory_bytes: 100 * mib }
  busy = Usage { ..idle, cpu_us: 200_000 }
  round = [busy, busy, idle, idle] + List.filled(6, Usage { ..busy, memory_bytes: 101 * mib })
  ticks =
    List.filled(5, Usage { ..idle, read_bytes: mib }) + List.filled_by(33, at => round[at % 10])
  with_tool(() => {
    write_file("run", json.encode(solo(ticks)))
    expect scores(run_command("draft run -o script --stages 4").stdout)
      == "drafted 1 process and 4 stages over 3.8s; 100.00%; 100.00%; 100.00%; 100.00%; 0.00%"
  })
}

test "a repeat of two stages holds its rounds' mean, but for the peak" with scenarios {
  rounds = [(19, 400), (21, 410), (20, 390), (22, 440), (18, 400), (21, 380), (20, 410), (19, 370)]
  seconds = rounds.flat_map(((tenths, size)) => {
    List.filled(2, Usage { cpu_us: tenths * 100_000, memory_bytes: size * mib })
      + List.filled(3, Usage { cpu_us: 100_000, memory_bytes: 20 * mib })
  })

  with_tool(() => {
    write_run(seconds)
    drafted = run_command("draft run -o script --stages 2").stdout
    expect scores(drafted)
      == "drafted 1 process and 2 stages over 40s; 95.45%; 91.49%; 100.00%; 100.00%; 3.26%"
    expect drafted.contains("mean 188.0 MiB, peak 440.0 MiB")
  })
}
