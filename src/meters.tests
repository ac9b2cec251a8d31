// These sample a /proc that's made of plain files, or one that changes as it's read.
import exec { FakeExec }
import sim
import system { FakeDisk }
import unix { FakeMachine, FakeProcess }
import ./live_proc { LiveProc, Member, memory_of, own_pid }
import ./orphans
import ./scripts { Script }

with Fs, Disk, FileInfo, FileControl = FakeDisk.new(),
  Exec = FakeExec.new(),
  Machine = FakeMachine.new(),
  Process = FakeProcess.new()

fn set_children(pid: Int, children: Str) {
  Fs.files["/proc/{pid}/task/{pid}/children"] = copy children.bytes
}

fn set_process(pid: Int, parent_pid: Int, born: Int, children: Str = "", state: Str = "S") {
  stat =
    "{pid} (a) {state} {parent_pid} 1 1 0 -1 0 0 0 0 0 0 0 0 0 20 0 1 0 {born}{" 0".repeat(12)}\n"
  Fs.files["/proc/{pid}/stat"] = stat.into_bytes()
  set_children(pid, children)
}

// The command has the pid 10, and a child with the pid 11.
fn meter_of_pair() -> Meter {
  Fs.files["/proc/sys/kernel/pid_max"] = copy "32768\n".bytes
  set_children(own_pid, "")
  var meter = Meter.start()
  set_children(own_pid, "10")
  set_process(10, own_pid, born: 1, children: "11")
  set_process(11, 10, born: 2)
  _ = meter.sample(1, _ => {})
  meter
}

fn parents(meter: Meter) -> List<Size?> { meter.history(100).script.roles.map(role => role.parent) }

test "another program's process isn't recorded for getting a member's old pid" {
  var meter = meter_of_pair()
  set_children(10, "")
  set_process(11, 1, born: 50)
  _ = meter.sample(2, _ => {})
  expect parents(meter) == [none, 0]
}

test "a member that gets an old pid keeps its parent" {
  var meter = meter_of_pair()
  set_children(10, "30")
  set_process(30, 10, born: 40, children: "11")
  set_process(11, 30, born: 50)
  _ = meter.sample(2, _ => {})
  expect parents(meter) == [none, 0, 0, 2]
}

test "an orphan is seen in the same sample as its parent's exit" {
  var meter = meter_of_pair()
  if each(true, false) {
    set_process(11, 10, born: 2, state: "Z")
  } else {
    set_children(10, "")
    _ = Fs.files.swap_remove("/proc/11/stat")
  }

  set_process(12, own_pid, born: 3)
  set_children(own_pid, "10 12")

  // The first look at the meter's own children gets the list from just before that exit.
  set_children(999, "10")
  Process.pid.answer_next(999)

  _ = meter.sample(2, _ => {})
  expect recording_of(meter).roles.map(role => role.parent) == [none, 0, 1]
}

fn set_written(pid: Int, bytes: Int) {
  Fs.files["/proc/{pid}/io"] = "rchar: 0\nwchar: {bytes}\n".into_bytes()
}

test "a child's traffic is counted once, however long its parent's is hidden" {
  var meter = meter_of_pair()
  set_written(11, 100)
  _ = meter.sample(2, _ => {})
  set_children(10, "")
  _ = Fs.files.swap_remove("/proc/11/stat")
  for until in 3..6 {
    _ = meter.sample(until, _ => {})
  }

  set_written(10, 107)
  _ = meter.sample(6, _ => {})
  expect meter.history(100).script.roles.map(role => role.peak(:writes)) == [7, 100]
}

test "a process has all of its own memory and none of another's, whatever its relatives do" (
  seed: u64,
) with Fs = LiveProc.new() {
  // Slow reads would stretch a vfork's moments past the second that the meter waits for them.
  sim.set_max_delay(0ms)
  paces: List<(Int, Int?)> = [(2, none), (5, none), (20, none), (5, 2), (5, 3)]
  for (reads_per_step, flicker) in paces {
    Fs.reset(seed, reads_per_step, flicker)
    var meter = Meter.start()
    Fs.start_command()
    for until in 1..=20 {
      for _ in 0..8 { Fs.step() }
      before = Fs.members()
      readings = meter.sample(until, pid => Fs.collect(pid))
      after = Fs.members()
      for reading in readings {
        pid = reading.birth.pid
        expect reading.memory_bytes == memory_of(pid) or reading.memory_bytes == 0
        if before.get(pid)?.holds_memory() == true and after.get(pid)?.holds_memory() == true {
          expect reading.memory_bytes == memory_of(pid)
        }
      }
    }
  }
}

test "a recorded parent is kept unless an older process exited in its tick, whenever it exits" (
  seed: u64,
) {
  check_families(seed)
}

test "a recorded parent is kept if it's collected just before or while it's looked at again" {
  check_families(each(327_770, 486_599_622_705_241_403, 5_292_012_786_246_172_672))
}

fn check_families(seed: u64) {
  with Fs = LiveProc.new() {
    for (reads_per_step, steps_per_tick) in [(2, 0), (5, 3), (5, 12), (20, 6)] {
      Fs.reset(seed, reads_per_step)
      var meter = Meter.start(), ticks = List<(Int, Int)>(), earlier = 0
      Fs.start_command()
      for until in 1..=30 {
        began = Fs.time()
        _ = meter.sample(until, pid => Fs.collect(pid))

        // What happens during a sample may count in the tick that it ends, or in the next.
        ticks.push((earlier, Fs.time()))
        earlier = began
        for _ in 0..steps_per_tick { Fs.step() }
      }

      check_parents(meter, Fs.members(), ticks)
    }
  }
}

fn recording_of(meter: Meter) -> Script { orphans.with_parents(meter.history(100)) }

// Each tick is the times that it lies between.
fn check_parents(meter: Meter, truth: Map<Int, Member>, ticks: [(Int, Int)]) {
  (roles, seen) = (recording_of(meter).roles, meter.history(100).seen)
  pids = roles.map(role => role.name?.to_int() else panic("it's named by its pid"))
  real = pids.map(pid => truth.get(pid) else panic("it was born"))
  for at, role in roles {
    parent = pids.find(real[at].born_to) else continue
    var is_ambiguous = false
    for tick, (from, to) in ticks {
      // A process that one sample just missed can't exit before the next has seen it.
      exits = List.filled_by(parent + 1, elder => {
        real[elder].exit_time is some(time)
          and time <= to
          and (from < time or seen[elder].birth_tick == tick)
      })

      if exits[parent] and exits[..parent].has(true) { is_ambiguous = true }
    }

    if not is_ambiguous { expect role.parent == parent }
  }
}

test "huge pages that a process holds alone are counted, though its share leaves them out" {
  var meter = meter_of_pair()
  Fs.files["/proc/11/task/11/smaps_rollup"] = copy "Pss: 5 kB\nPrivate_Hugetlb: 2048 kB\n".bytes
  expect meter.sample(2, _ => {})[1].memory_bytes == 2053 * 1024
}
