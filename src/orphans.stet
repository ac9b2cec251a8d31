// Finds parents for the processes that were already orphans when they were first seen.
//
// Linux forgets who started a process as soon as that parent exits. But the parent was older than
// the orphan, and has exited since the sample before. All of a recording descends from one command.
import ./ledgers { Seen }
import ./scripts { Part, Role, Script, Stage, Tick }
import ./usage { Usage }

// `ticks` says when each process was seen, which may be after its role's start.
pub fn with_parents(recording: Script, ticks: [Seen]) -> Script {
  require ticks.size == recording.roles.size

  // Only the command itself is left with no parent.
  claim every at in 1..result.roles.size { result.roles[at].parent is not none }

  // Nothing that was seen is changed, and no work is added.
  claim result.tick_ms == recording.tick_ms and result.roles.size == recording.roles.size
  claim every at, seen in recording.roles { keeps(result.roles[at], seen) }

  var roles = recording.roles, eldest_to_exit = Map<Tick, Size>()
  for at, role in recording.roles {
    invariant every other in 0..roles.size { keeps(roles[other], recording.roles[other]) }

    if at > 0 and role.parent is none {
      parent = eldest_to_exit.get(ticks[at].birth_tick)
        else likeliest_ancestor(recording.roles[..at], role.start)
      roles[parent] = kept_alive(roles[parent], role.start)
      roles[at].parent = parent
    }

    if ticks[at].exit_tick is some(tick) and not eldest_to_exit.has(tick) {
      eldest_to_exit[tick] = at
    }
  }

  Script { tick_ms: recording.tick_ms, roles }
}

// It has the same name and birth, any parent that was seen, and the same stages, but for idle ones
// at the end.
spec fn keeps(role: Role, seen: Role) -> Bool {
  role.name == seen.name
    and role.start == seen.start
    and role.end >= seen.end
    and (seen.parent is none or role.parent == seen.parent)
    and role.parts.size >= seen.parts.size
    and (role.end == seen.end
      or role.parts.size > seen.parts.size and role.parts[seen.parts.size].start() == seen.end)
    and every at, part in role.parts {
      if at < seen.parts.size {
        part == seen.parts[at]
      } else {
        part is :stage(stage) and stage.start >= seen.end and stage.per_tick == Usage {}
      }
    }
}

// With no exit in sight, the parent was too brief to be sampled. Then this picks the eldest process
// that's alive, or else the one that lived latest.
fn likeliest_ancestor(elders: [Role], tick: Tick) -> Size {
  elders.find_where(elder => elder.is_alive(tick))
    else elders.find_max_by(elder => elder.end)
    else panic("an orphan has an elder")
}

// A parent that's gone by a sample ends before that sample's tick, though it lived for part of it.
fn kept_alive(role: Role, tick: Tick) -> Role {
  if tick < role.end { return role }
  Role {
    ..role,
    end: tick + 1,
    parts: role.parts + [Part.stage(Stage { start: role.end, per_tick: Usage {} })],
  }
}
