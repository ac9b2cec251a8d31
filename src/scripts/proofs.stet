// Proves that ticks.stet finds the right stage, and that changing amounts moves none.
part of scripts

// Each of a stage's ticks has that stage's usage.
pub proof fn plays_stage(role: Role, at: Size, stage: Stage, tick: Int) {
  require at < role.parts.size, role.parts[at] == :stage(stage)
  require stage.start <= tick < role.part_end(at)
  claim role.usage_at(tick) == stage.per_tick

  finds_part(role, at, tick)
}

// So does each tick that a repeat's stage would have in some round, if that were written out.
pub proof fn plays_round(
  role: Role,
  at: Size,
  repeat: Repeat,
  round: Size,
  index: Size,
  tick: Int,
) {
  require at < role.parts.size, role.parts[at] == :repeat(repeat), index < repeat.stages.size
  require repeat.start + round * repeat.period + repeat.stages[index].start <= tick
  require tick < repeat.start + round * repeat.period + repeat.stage_end(index)
  require tick < role.part_end(at)
  claim role.usage_at(tick) == repeat.stages[index].per_tick

  finds_part(role, at, tick)
  finds_stage(repeat, index, tick)
}

proof fn finds_part(role: Role, at: Size, tick: Int) {
  require at < role.parts.size, role.parts[at].start() <= tick < role.part_end(at)
  claim role.index_at(tick) == at

  prove role.start <= tick < role.end

  if role.index_at(tick) is some(found) {
    if found < at { parts_rise(role, found + 1, at) }
    if at < found { parts_rise(role, at + 1, found) }
  }
}

proof fn parts_rise(role: Role, first: Size, second: Size) {
  require first <= second < role.parts.size
  claim role.parts[first].start() <= role.parts[second].start()

  if first < second { parts_rise(role, first, second - 1) }
}

proof fn finds_stage(repeat: Repeat, index: Size, tick: Tick) {
  require index < repeat.stages.size, repeat.start <= tick
  require repeat.stages[index].start
    <= (tick - repeat.start) % repeat.period
    < repeat.stage_end(index)
  claim repeat.index_at(tick) == index
}

proof fn counts_agree(a: [Part], b: [Part]) {
  require a.size == b.size, every at in 0..a.size { has_same_times(a[at], b[at]) }
  claim a.sum(part => part.stage_count()) == b.sum(part => part.stage_count())

  if a.size > 0 { counts_agree(a[..a.size - 1], b[..b.size - 1]) }
}

proof fn positions_agree(a: Role, b: Role, tick: Int) {
  require has_same_stages(a, b)
  claim a.index_at(tick) == b.index_at(tick)
  claim if a.index_at(tick) is some(at)
      and a.parts[at] is :repeat(one)
      and b.parts[at] is :repeat(other) {
    one.index_at(tick) == other.index_at(tick)
  }

  if a.index_at(tick) is some(at) {
    finds_part(b, at, tick)
    if a.parts[at] is :repeat(one) and b.parts[at] is :repeat(other) {
      finds_stage(other, one.index_at(tick), tick)
    }
  }
}
