import random
import ./kernel { Event, Kernel, Quirk, pid_limit, recorder }
import ./orphans

fn process(pid: Int, parent_pid: Int, written: Amount = 0, time: Int = 0) -> Reading {
  Reading { birth: Birth { pid, time }, parent_pid, write_bytes: written }
}

fn script_of(samples: [List<Reading>]) -> Script {
  var ledger = Ledger.new()
  for sample in samples { ledger.add_sample(sample, ledger.now + 1) }
  ledger.history(100, 32768)?.script else panic("there's a process")
}

fn writes(role: Role) -> List<Int> {
  List.filled_by(
    role.end - role.start,
    tick => role.usage_at(role.start + tick)?.write_bytes else -1,
  )
}

test "a collected child's work isn't counted again, and its last moments go to its parent" {
  script =
    script_of([[process(10, recorder, 5), process(11, 10, 100)], [process(10, recorder, 125)]])
  expect script.roles.map(writes) == [[5, 20], [100]]
}

test "a child may be collected just after its parent was read" {
  parent = process(10, recorder)
  script = script_of([[parent, process(11, 10, 100)], [parent], [process(10, recorder, 100)]])
  expect script.roles.map(writes) == [[0, 0, 0], [100]]
}

test "a parent that never gets its child's totals still has its later work counted" {
  parent = process(10, recorder)
  script =
    script_of([[parent, process(11, 10, 100)], [parent], [parent], [process(10, recorder, 7)]])
  expect writes(script.roles[0]) == [0, 0, 0, 7]
}

test "an orphan's work isn't counted again under a subreaper that collects it" {
  (shell, wrapper, worker) = (process(11, 10), process(12, 11), process(13, 12, 100))
  script = script_of([
    [process(10, recorder), shell, wrapper, worker],
    [process(10, recorder, 105), shell],
  ])
  expect script.roles.map(writes) == [[0, 5], [0, 0], [0], [100]]
}

test "an orphan keeps the parent that it was born to" {
  script = script_of([[process(10, recorder), process(11, 10)], [process(11, recorder)]])
  expect script.roles.map(role => (role.parent, role.end)) == [(none, 1), (some(0), 2)]
}

test "a reused pid is another process" {
  root = process(10, recorder)
  script = script_of([[root, process(11, 10, 9)], [root, process(11, 10, 4, time: 12)]])
  expect script.roles.map(writes) == [[0, 0], [9], [4]]
}

test "births are in order when pids wrap around" {
  script =
    script_of([[process(32760, recorder, 1), process(301, 32760, 3), process(32767, 32760, 2)]])
  expect script.roles.map(writes) == [[1], [2], [3]]
}

test "an elder that's seen late is still the elder" {
  root = process(10, recorder)
  younger = process(12, 10, 2)
  script = script_of([[root, younger], [root, younger, process(11, 10, 1), process(13, 12, 3)]])
  expect script.roles.map(writes) == [[0, 0], [0, 1], [2, 0], [3]]
  expect script.roles[3].parent == 2
}

test "a process ends when it exits, however long it waits to be collected" {
  root = process(10, recorder)
  zombie = Reading { ..process(11, 10, 8), phase: :exited }
  script = script_of([[root, zombie], [root, zombie], [root, zombie], [process(10, recorder, 8)]])
  expect script.roles.map(writes) == [[0, 0, 0, 0], [8]]
}

fn called(name: Name?, reading: Reading) -> Reading { Reading { ..reading, name } }

test "a process has the name that it was last seen with, even as a zombie, or none" {
  (root, child) = (process(10, recorder), process(11, 10))
  zombie = Reading { ..child, phase: :exited }
  script = script_of([
    [called("sh", root), called("sh", child), called("sh", process(12, 10))],
    [called("sh", root), called("env", zombie), called(none, process(12, 10))],
    [called("camera", root), called("gzip", zombie)],
    [called("camera", root), called("cat", process(11, 10, time: 12))],
  ])
  expect script.roles.map(role => role.name) == ["camera", "gzip", none, "cat"]
}

test "a late sample is spread over the ticks that it covers" {
  var ledger = Ledger.new()
  expect ledger.history(100, 32768) is none
  ledger.add_sample([Reading { ..process(10, recorder, 90), memory_bytes: 50 }], 3)
  script = ledger.history(100, 32768)?.script else panic("there's a process")
  expect script.roles[0].usage_at(each(0..3)) == Usage { memory_bytes: 50, write_bytes: 30 }
}

fn history_of(truth: Kernel) -> History {
  var ledger = Ledger.new()
  for sample in truth.samples { ledger.add_sample(sample.readings, sample.until) }
  ledger.history(100, pid_limit) else panic("there's a process")
}

// Records a modeled family, and compares the script with what really happened.
fn check_recording(events: [Event]) {
  truth = Kernel.after(events, [])
  history = history_of(truth)
  script = history.script

  everyone = List.filled_by(truth.processes.size, at => Int(at))
  seen = everyone.filter(at => truth.processes[at].first_sighting is not none)
  expect script.roles.size == seen.size
  for rank, role in script.roles {
    real = truth.processes[seen[rank]]
    sighting = real.first_sighting else panic("it was seen")
    expect role.start == sighting.tick
    expect role.name == real.last_seen_name
    expect ticks_of(role) == real.ticks
    expect role.parent.map(parent => seen[parent])
      == if sighting.was_orphan { none } else { real.born_to }
  }

  // An orphan gets its own parent back, unless an even older process exited in the same tick.
  recording = orphans.with_parents(history)
  for rank, role in recording.roles {
    real = truth.processes[seen[rank]]
    expect role.name == script.roles[rank].name
    parent = seen.find(real.born_to else continue) else continue
    is_ambiguous = seen[..parent].any(elder => truth.processes[elder].exit_tick == role.start)
    if not is_ambiguous { expect role.parent == parent }
  }

  check_counted_once(truth, recording)
}

fn check_counted_once(truth: Kernel, recording: Script) {
  done = truth.processes.sum(real => real.reading.own_cpu_us)
  counted = recording.roles.flat_map(ticks_of)
  expect counted.sum(tick => tick.cpu_us) == done
  expect counted.sum(tick => tick.read_bytes) == 2 * done
  expect counted.sum(tick => tick.write_bytes) == 3 * done
}

fn ticks_of(role: Role) -> List<Usage> {
  List.filled_by(
    role.end - role.start,
    tick => role.usage_at(role.start + tick) else panic("it's alive"),
  )
}

test "each process keeps its parent, its order of birth and its own work" (events: List<Event>) {
  check_recording(events)
}

// Generated lists are seldom long enough for a pid to be used again.
fn busy_events(seed: u64) -> List<Event> {
  var rng = random.new(seed)
  List.filled_by(150, _ => {
    who = u8(rng.below(256))
    match rng.below(12) {
      0..=3 => Event.fork(who)
      4..=5 => :work(who, u16(rng.below(60_000)))
      6..=7 => :exit(who)
      8..=9 => :collect(who)
      10 => :pause
      else => :sample(rng.below(3), rng.below(2) == 0)
    }
  })
}

test "each process of a long, busy family keeps its parent, its order and its own work" (
  seed: u64,
) {
  check_recording(busy_events(seed))
}

// A third of the processes have the quirk. It takes many families to meet the cases where it
// matters.
fn families_with(quirk: Quirk, seed: u64) -> List<Kernel> {
  var rng = random.new(seed)
  List.filled_by(20, _ => {
    quirks = List.filled_by(100, _ => if rng.below(3) == 0 { quirk } else { Quirk.plain })
    Kernel.after(busy_events(u64(rng.below(1 << 30))), quirks)
  })
}

test "work is counted once, whoever adopts the orphans" (seed: u64) {
  for truth in families_with(:adopts_orphans, seed) {
    check_counted_once(truth, history_of(truth).script)
  }
}

test "work is counted once in the end, whoever hides its traffic" (seed: u64) {
  var families = families_with(:hides_traffic, seed)
  for edit truth in families {
    truth.run_out()
    check_counted_once(truth, history_of(truth).script)
  }
}

// In the tick that it exits, there's no telling whether a child outlived it.
test "a command that ignores SIGCHLD keeps its own work while it lives" (seed: u64) {
  truth = Kernel.after(busy_events(seed), [:ignores_children])
  real = truth.processes[0]
  alive = real.exit_tick else truth.now
  expect ticks_of(history_of(truth).script.roles[0])[..alive] == real.ticks[..alive]
}

// Who is alive beside a long run's brief orphans.
type Company = the_command | a_relay | nobody

// Work that grows as the square of such a run takes minutes, which is past any test's limit.
test "the work of finishing a long run grows only as the run does" {
  company = each(Company.all)
  var ledger = Ledger.new()
  for tick in 0..400_000 {
    written = tick * tick / 4  // This gives each tick a stage of its own.
    elder: List<Reading> = match company {
      :the_command => [process(10, recorder, written)]
      :a_relay => [process(10 + tick / 6 % 2, recorder, written, time: tick / 6 * 6)]
      :nobody => if tick < 200_000 { [process(10, recorder, written)] } else { [] }
    }

    job = process(12, recorder, time: tick)
    ledger.add_sample(if tick % 3 == 2 { elder + [job] } else { elder }, tick + 1)
  }

  history = ledger.history(10, 32768) else panic("there's a process")
  recording = orphans.with_parents(history)
  expect recording.roles.count(role => role.parent is none) == 1
}
