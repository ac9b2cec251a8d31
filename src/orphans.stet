// Finds parents for the processes that were already orphans when they were first seen.
//
// Linux forgets who started a process as soon as that parent exits. But the parent was older than
// the orphan, and has exited since the sample before. All of a recording descends from one command.
import ./ledgers { History }
import ./scripts { Part, Role, Script, Stage, Tick }
import ./usage { Usage }

pub fn with_parents(history: History) -> Script {
  // Only the command itself is left with no parent.
  claim every at in 1..result.roles.size { result.roles[at].parent is not none }

  // Nothing that was seen is changed, and no work is added.
  claim result.tick_ms == history.script.tick_ms and result.roles.size == history.script.roles.size
  claim every at, seen in history.script.roles { keeps(result.roles[at], seen) }

  recording = history.script
  var roles = recording.roles, eldest_to_exit = Map<Tick, Size>()
  var eldest_alive: Size = 0, latest: Size = 0
  for at, role in recording.roles {
    invariant every other in 0..roles.size { keeps(roles[other], recording.roles[other]) }

    // Births are in order, so a process that's passed over here is never alive again.
    while recording.roles[eldest_alive].end <= role.start { eldest_alive += 1 }

    if at > 0 and role.parent is none {
      // With no exit in sight, the parent was too brief to be sampled, and this is a guess.
      guess = if eldest_alive < at { eldest_alive } else { latest }
      parent = eldest_to_exit.get(history.seen[at].birth_tick) else guess
      if roles[parent].end <= role.start { roles[parent] = kept_alive(roles[parent], role.start) }
      roles[at].parent = parent
    }

    if role.end > recording.roles[latest].end { latest = at }
    if history.seen[at].exit_tick is some(tick) and not eldest_to_exit.has(tick) {
      eldest_to_exit[tick] = at
    }
  }

  Script { tick_ms: recording.tick_ms, roles }
}

// It has the same name and birth, any parent that was seen, and the same stages, but for idle ones
// at the end.
spec fn keeps(role: Role, seen: Role) -> Bool {
  role.name == seen.name
    and role.start == seen.start
    and role.end >= seen.end
    and (seen.parent is none or role.parent == seen.parent)
    and role.parts.size >= seen.parts.size
    and (role.end == seen.end
      or role.parts.size > seen.parts.size and role.parts[seen.parts.size].start() == seen.end)
    and every at, part in role.parts {
      if at < seen.parts.size {
        part == seen.parts[at]
      } else {
        part is :stage(stage) and stage.start >= seen.end and stage.per_tick == Usage {}
      }
    }
}

// A parent that's gone by a sample ends before that sample's tick, though it lived for part of it.
fn kept_alive(role: Role, tick: Tick) -> Role {
  require role.end <= tick

  Role {
    ..role,
    end: tick + 1,
    parts: role.parts + [Part.stage(Stage { start: role.end, per_tick: Usage {} })],
  }
}
