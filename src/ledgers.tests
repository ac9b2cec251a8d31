const recorder = 1

fn process(pid: Int, parent_pid: Int, written: Amount = 0, time: Int = 0) -> Reading {
  Reading { birth: Birth { pid, time }, parent_pid, write_bytes: written }
}

fn script_of(samples: [List<Reading>]) -> Script {
  var ledger = Ledger.new()
  for sample in samples { ledger.add_sample(sample, ledger.now + 1) }
  ledger.script(100, 32768) else panic("there's a process")
}

fn writes(role: Role) -> List<Int> {
  List.filled_by(
    role.end - role.start,
    tick => role.usage_at(role.start + tick)?.write_bytes else -1,
  )
}

test "a collected child's work isn't counted again, and its last moments go to its parent" {
  script =
    script_of([[process(10, recorder, 5), process(11, 10, 100)], [process(10, recorder, 125)]])
  expect script.roles.map(writes) == [[5, 20], [100]]
}

test "a child may be collected just after its parent was read" {
  parent = process(10, recorder)
  script = script_of([[parent, process(11, 10, 100)], [parent], [process(10, recorder, 100)]])
  expect script.roles.map(writes) == [[0, 0, 0], [100]]
}

test "a parent that never gets its child's totals still has its later work counted" {
  parent = process(10, recorder)
  script =
    script_of([[parent, process(11, 10, 100)], [parent], [parent], [process(10, recorder, 7)]])
  expect writes(script.roles[0]) == [0, 0, 0, 7]
}

test "an orphan keeps the parent that it was born to" {
  script = script_of([[process(10, recorder), process(11, 10)], [process(11, recorder)]])
  expect script.roles.map(role => (role.parent, role.end)) == [(none, 1), (some(0), 2)]
}

test "a reused pid is another process" {
  root = process(10, recorder)
  script = script_of([[root, process(11, 10, 9)], [root, process(11, 10, 4, time: 12)]])
  expect script.roles.map(writes) == [[0, 0], [9], [4]]
}

test "births are in order when pids wrap around" {
  script =
    script_of([[process(32760, recorder, 1), process(301, 32760, 3), process(32767, 32760, 2)]])
  expect script.roles.map(writes) == [[1], [2], [3]]
}

test "an elder that's seen late is still the elder" {
  root = process(10, recorder)
  younger = process(12, 10, 2)
  script = script_of([[root, younger], [root, younger, process(11, 10, 1), process(13, 12, 3)]])
  expect script.roles.map(writes) == [[0, 0], [0, 1], [2, 0], [3]]
  expect script.roles[3].parent == 2
}

test "a process ends when it exits, however long it waits to be collected" {
  root = process(10, recorder)
  zombie = Reading { ..process(11, 10, 8), has_exited: true }
  script = script_of([[root, zombie], [root, zombie], [root, zombie], [process(10, recorder, 8)]])
  expect script.roles.map(writes) == [[0, 0, 0, 0], [8]]
}

test "a late sample is spread over the ticks that it covers" {
  var ledger = Ledger.new()
  expect ledger.script(100, 32768) is none
  ledger.add_sample([Reading { ..process(10, recorder, 90), memory_bytes: 50 }], 3)
  script = ledger.script(100, 32768) else panic("there's a process")
  expect script.roles[0].usage_at(each(0..3)) == Usage { memory_bytes: 50, write_bytes: 30 }
}

// A small model of the kernel. Each number picks one of the living processes.
type Event = fork(u8) | work(u8, u16) | exit(u8) | sample

fn collect_child(edit living: List<Reading>, index: Int) {
  dead = living.remove(index)
  for edit other in living {
    if other.birth.pid == dead.parent_pid {
      other.write_bytes += dead.write_bytes
      other.read_bytes += dead.read_bytes
      other.children_cpu_us += dead.own_cpu_us + dead.children_cpu_us
    }
  }
}

test "all of a family's work is counted exactly once" (events: List<Event>) {
  var living: List<Reading> = [process(10, recorder)]
  var samples = List<List<Reading>>(), done = 0
  for time, event in events {
    match event {
      :fork(who) => living.push(process(11 + time, living[Int(who) % living.size].birth.pid))
      :work(who, amount) => {
        edit worker = living[Int(who) % living.size]
        worker.write_bytes += amount
        worker.read_bytes += amount
        worker.own_cpu_us += amount
        done += amount
      }
      :exit(who) => {
        index = Int(who) % living.size
        is_parent = living.any(other => other.parent_pid == living[index].birth.pid)
        if index > 0 and not is_parent { collect_child(edit living, index) }
      }
      :sample => samples.push(living)
    }
  }

  samples.push(living)
  var counted = Usage {}
  for role in script_of(samples).roles {
    for tick in role.start..role.end {
      used = role.usage_at(tick) else panic("it's alive")
      counted = Usage.filled_by(resource => counted.amount(resource) + used.amount(resource))
    }
  }

  expect counted == Usage { cpu_us: done, read_bytes: done, write_bytes: done }
}
