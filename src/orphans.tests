import ./fixtures { staged, steady }
import ./ledgers { Seen }

const busy = Usage { cpu_us: 5 }

// Each process is its parent, its start, its end and its exit tick.
fn mended(family: [(Size?, Tick, Tick, Tick?)]) -> List<(Size?, Int)> {
  roles = family.map(((parent, start, end, _)) => steady(parent, start, end, busy))
  seen = family.map(((_, birth_tick, _, exit_tick)) => Seen { birth_tick, exit_tick })
  recording = with_parents(History { script: Script { tick_ms: 100, roles }, seen })
  recording.roles.map(role => (role.parent, Int(role.end)))
}

test "a start-up script keeps the children that it left" {
  expect mended([(none, 0, 1, 0), (none, 0, 9, none), (none, 0, 9, none)])
    == [(none, 1), (0, 9), (0, 9)]
}

test "a parent that was gone by the sample lives into its child's first tick" {
  expect mended([(none, 0, 9, none), (0, 0, 3, 3), (1, 1, 3, 3), (none, 3, 9, none)])
    == [(none, 9), (0, 4), (1, 3), (1, 9)]
}

test "if no elder has just exited, the eldest that's alive is the parent" {
  expect mended([(none, 0, 1, 0), (0, 0, 9, none), (1, 1, 9, none), (none, 5, 9, none)]).last()
    == (1, 9)
}

test "if no elder has just exited or is alive, the one that lived latest is the parent" {
  expect mended([(none, 0, 1, 0), (0, 0, 3, 2), (none, 3, 9, none)]) == [(none, 1), (0, 4), (1, 9)]
}

test "an hour of background jobs is given its parent at once" {
  (ticks, jobs) = (360_000, 90_000)
  changing = List.filled_by(ticks, start => Stage { start, per_tick: Usage { cpu_us: start % 2 } })
  roles = [staged(none, ticks, changing)]
    + List.filled_by(jobs, job => steady(none, 4 * job, 4 * job + 2, busy))
  seen = roles.map(role => Seen { birth_tick: role.start, exit_tick: role.end })
  recording = with_parents(History { script: Script { tick_ms: 10, roles }, seen })
  expect recording.roles[1..].all(role => role.parent == 0)
}
