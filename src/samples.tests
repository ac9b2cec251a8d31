// Scripts for the other tests.
import ./scripts { Role, Script, Stage, Tick }
import ./usage { Usage, mib }

pub fn steady(parent: Size?, start: Tick, end: Tick, per_tick: Usage) -> Role {
  Role { parent, start, end, stages: [Stage { start, per_tick }] }
}

// One process, with a stage for each tick.
pub fn solo(ticks: [Usage]) -> Script {
  stages = List.filled_by(ticks.size, start => Stage { start, per_tick: ticks[start] })
  Script { tick_ms: 100, roles: [Role { parent: none, start: 0, end: ticks.size, stages }] }
}

// A process and its children, which each hold these many MiB in each second.
pub fn holding(mebibytes: [List<Int>]) -> Script {
  roles = List.filled_by(mebibytes.size, at => {
    alone = solo(mebibytes[at].map(size => Usage { memory_bytes: size * mib })).roles[0]
    Role { ..alone, parent: if at == 0 { none } else { 0 } }
  })

  Script { tick_ms: 1000, roles }
}

pub type Level = Int where 0 <= it <= 3
pub data Step { extra_ticks: Level, cpu: Level, memory: Level, reads: Level, writes: Level }

// Generated values seldom make a valid script, so tests generate these and call `family`.
pub data Sketch { delay: Level, parent: Level, first: Step, rest: List<Step> }

pub fn family(root: Sketch, others: [Sketch]) -> Script {
  var roles: List<Role> = [role_of(root, none, 0)]
  var start = 0
  for sketch in others {
    start += sketch.delay
    living = List.filled_by(roles.size, at => at).filter(at => roles[at].is_alive(start))
    roles.push(role_of(sketch, living.get(sketch.parent).map(at => Size(at)), start))
  }

  Script { tick_ms: 100, roles }
}

fn role_of(sketch: Sketch, parent: Size?, start: Tick) -> Role {
  var stages = List<Stage>(), end = start
  for step in [sketch.first] + sketch.rest {
    per_tick = Usage {
      cpu_us: step.cpu * 40_000,
      memory_bytes: step.memory * 25 * mib,
      read_bytes: step.reads * 1_000_000,
      write_bytes: step.writes * 5_000_000,
    }

    stages.push(Stage { start: end, per_tick })
    end += 1 + step.extra_ticks
  }

  Role { parent, start, end, stages }
}

// The whole family's memory in each tick, worked out in the plainest way.
pub fn memory_curve(script: Script) -> List<Int> {
  List.filled_by(
    script.tick_count(),
    tick => script.roles.sum(role => Int(role.usage_at(tick)?.memory_bytes else 0)),
  )
}
