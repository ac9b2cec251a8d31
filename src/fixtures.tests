// Scripts for the other tests.
import ./scripts { Coverage, Name, Part, Repeat, Role, Script, Stage, Tick }
import ./spans { Levels }
import ./usage { Usage, mib }

// A process with no repeats.
pub fn staged(parent: Size?, end: Tick, stages: [Stage]) -> Role {
  Role { parent, start: stages[0].start, end, parts: stages.map(stage => Part.stage(stage)) }
}

pub fn steady(parent: Size?, start: Tick, end: Tick, per_tick: Usage) -> Role {
  staged(parent, end, [Stage { start, per_tick }])
}

// One process, with a stage for each tick.
pub fn solo(ticks: [Usage]) -> Script {
  stages = List.filled_by(ticks.size, start => Stage { start, per_tick: ticks[start] })
  Script { tick_ms: 100, roles: [staged(none, ticks.size, stages)] }
}

// A process and its children, which each hold these many MiB in each second.
pub fn holding(mebibytes: [List<Int>]) -> Script {
  roles = List.filled_by(mebibytes.size, at => {
    alone = solo(mebibytes[at].map(size => Usage { memory_bytes: size * mib })).roles[0]
    Role { ..alone, parent: if at == 0 { none } else { 0 } }
  })

  Script { tick_ms: 1000, roles }
}

pub type Level = Int where 0 <= it <= 3
pub data Step { extra_ticks: Level, cpu: Level, memory: Level, reads: Level, writes: Level }

// Generated values seldom make a valid script, so tests generate these and call `family`.
pub data Sketch { delay: Level, parent: Level, first: Step, rest: List<Step> }

pub fn family(root: Sketch, others: [Sketch]) -> Script {
  var roles: List<Role> = [role_of(root, none, 0)]
  var start = 0
  for sketch in others {
    start += sketch.delay
    living = List.filled_by(roles.size, at => at).filter(at => roles[at].is_alive(start))
    roles.push(role_of(sketch, living.get(sketch.parent).map(at => Size(at)), start))
  }

  Script { tick_ms: 100, roles }
}

fn role_of(sketch: Sketch, parent: Size?, start: Tick) -> Role {
  (stages, end) = stages_from(start, [sketch.first] + sketch.rest)
  staged(parent, end, stages)
}

// Also returns the tick that the last one ends before.
fn stages_from(start: Tick, steps: [Step]) -> (List<Stage>, Tick) {
  var stages = List<Stage>(), end = start
  for step in steps {
    per_tick = Usage {
      cpu_us: step.cpu * 40_000,
      memory_bytes: step.memory * 25 * mib,
      read_bytes: step.reads * 1_000_000,
      write_bytes: step.writes * 5_000_000,
    }

    stages.push(Stage { start: end, per_tick })
    end += 1 + step.extra_ticks
  }

  (stages, end)
}

// One step makes a stage, and more make a repeat, which lasts `overrun` ticks past its rounds.
pub data Passage { steps: [Step; 4], extra_steps: Level, extra_rounds: Level, overrun: Level }

// As a Sketch, but with repeats.
pub data Score { delay: Level, first: Passage, rest: List<Passage> }

pub fn rhythmic_family(root: Score, others: [Score]) -> Script {
  var roles: List<Role> = [rhythmic_role(root, 0)]
  for score in others {
    roles.push(rhythmic_role(score, roles[roles.size - 1].start + score.delay))
  }

  Script { tick_ms: 100, roles }
}

fn rhythmic_role(score: Score, start: Tick) -> Role {
  var parts = List<Part>(), end = start
  for passage in [score.first] + score.rest {
    (stages, period) = stages_from(0, passage.steps[..1 + passage.extra_steps])
    if stages.size == 1 {
      parts.push(:stage(Stage { ..stages[0], start: end }))
      end += period
    } else {
      parts.push(:repeat(Repeat { start: end, period, stages }))
      end += (2 + passage.extra_rounds) * period + passage.overrun
    }
  }

  Role { parent: none, start, end, parts }
}

// Gives the names to the first processes, one each.
pub fn named(script: Script, names: [Name?]) -> Script {
  var roles = script.roles
  for at, name in names.first_items(roles.size) { roles[at].name = name }
  Script { ..script, roles }
}

// A stage as it's listed in its script, and all of the ticks that it covers.
pub data Listed { per_tick: Usage, ticks: List<Tick> }

// Counts its way through the rounds tick by tick, as a model for the code that doesn't.
pub fn listed_stages(role: Role) -> List<Listed> {
  var listed = List<Listed>()
  for at, part in role.parts {
    (stages, period): (List<Stage>, Tick?) = match part {
      :stage(stage) => ([Stage { ..stage, start: 0 }], none)
      :repeat(repeat) => (repeat.stages, repeat.period)
    }

    first = listed.size
    for stage in stages { listed.push(Listed { per_tick: stage.per_tick, ticks: [] }) }
    var index = 0, in_round = 0
    for tick in part.start()..(role.parts.get(at + 1)?.start() else role.end) {
      if in_round == period { in_round = 0 }
      index = stages.find_where(stage => stage.start == in_round) else index
      listed[first + index].ticks.push(tick)
      in_round += 1
    }
  }

  listed
}

pub fn stages_written_out(role: Role) -> List<Stage> {
  var stages = List<Stage>()
  for listed in listed_stages(role) {
    for at, tick in listed.ticks {
      if listed.ticks.get(at - 1) != tick - 1 {
        stages.push(Stage { start: tick, per_tick: listed.per_tick })
      }
    }
  }

  stages.sorted_by(stage => stage.start)
}

pub fn written_out(script: Script) -> Script {
  roles = script.roles.map(role => staged(role.parent, role.end, stages_written_out(role)))
  Script { ..script, roles }
}

// The mean of some ticks to the nearest unit, worked out in the plainest way.
pub fn mean_of(role: Role, ticks: [Tick]) -> Usage {
  used = ticks.map(tick => role.usage_at(tick) else panic("the process is alive"))
  Usage.filled_by(
    resource => (used.sum(one => Int(one.amount(resource))) + used.size / 2) / used.size
  )
}

pub fn lifelong_mean(role: Role) -> Usage { role.mean(Coverage.once(role.start, role.end)) }

// The whole family's memory in each tick, worked out in the plainest way.
pub fn memory_curve(script: Script) -> List<Int> {
  List.filled_by(
    script.tick_count(),
    tick => script.roles.sum(role => Int(role.usage_at(tick)?.memory_bytes else 0)),
  )
}

// Each digit is a tick's processor time, in ninths of the process's peak.
pub fn levels_of(pattern: Str) -> List<Levels> {
  pattern.bytes.map(digit => [F64(digit - '0') / 9.0, 0.0, 0.0, 0.0])
}
