// A script describes a family of processes, each as a list of stages and repeats. A recording is a
// script too, with a stage for every change that was sampled.
//
// But for a process's name, which only a recording is saved with, these types hold only numbers. So
// no argument or file content can be saved in one. Keep it that way.
import json { Json }
import ./usage { Amount, Resource, Usage }

pub type Tick = Int where 0 <= it <= 1_000_000_000  // Over three years, at ten ticks a second.

// Linux counts some processor time in steps of 10 ms, so a shorter tick would measure nothing more.
pub type TickMs = Int where 10 <= it <= 60_000

// The process uses `per_tick` in every tick from `start` until whatever comes next.
pub data Stage is Json { start: Tick, per_tick: Usage }

// Rounds of `period` ticks follow one another from `start`, until whatever comes next. The last may
// be cut short. The stages' starts count from their round's.
pub data Repeat { start: Tick, period: Tick, stages: List<Stage> } where is_round(stages, period)

fn is_round(stages: [Stage], period: Tick) -> Bool {
  stages.size >= 2
    and stages[0].start == 0
    and every at in 1..stages.size { stages[at - 1].start < stages[at].start }
    and stages.all(stage => stage.start < period)
}

pub type Part = stage(Stage) | repeat(Repeat)

// In a file, only its members tell a stage from a repeat.
pub data WrittenPart { start: Tick, per_tick: Usage?, period: Tick?, stages: List<Stage>? }

pub WrittenPart is Json {
  null_is_none = false
  period as "every"
}

pub Part is StandIn {
  fn stand_in(self) -> WrittenPart {
    match self {
      :stage(Stage { start, per_tick }) => WrittenPart {
        start,
        per_tick,
        period: none,
        stages: none,
      }
      :repeat(Repeat { start, period, stages }) => WrittenPart {
        start,
        per_tick: none,
        period,
        stages,
      }
    }
  }

  rejection =
    "must have either per_tick, or every and two or more stages that rise from 0 and stay below it"

  fn from_stand_in(take written: WrittenPart) -> Part? {
    WrittenPart { start, per_tick, period, stages } = take written
    match take (per_tick, period, stages) {
      (some(used), none, none) => :stage(Stage { start, per_tick: used })
      (none, some(ticks), some(round)) if is_round(round, ticks) =>
        :repeat(Repeat { start, period: ticks, stages: round })
      else => none
    }
  }
}

pub const max_name_bytes = 15  // This is as many as Linux keeps.

pub type Name = Text
  where 1 <= it.size <= max_name_bytes and it.bytes.all(byte => byte is ' '..='~'),
    "must be 1 to 15 printable ASCII characters"

// One process, which lives in the ticks `start..end`. `parent` is a position in the script's roles.
// It's none for the recorded command, and for any other process that the player starts itself.
//
// `name` is optional twice over so that a null can be refused there, though `parent` may be one.
pub data Role { name: Name?? = none, parent: Size?, start: Tick, end: Tick, parts: List<Part> }
  where name is not some(none), "a name can't be null",
    parts.size > 0 and parts[0].start() == start, "the first stage has to start with its process",
    every at in 1..parts.size { parts[at - 1].start() < parts[at].start() },
    "the stages are out of order",
    every part in parts { start <= part.start() < end }, "a stage is outside its process's life",
    every at in 0..parts.size {
      if parts[at] is :repeat(repeat) { repeat.start + 2 * repeat.period <= end_of(parts, at, end) }
    }, "a repeat has fewer than two whole rounds"

pub Role is Json { parts as "stages" }

fn end_of(parts: [Part], index: Size, role_end: Tick) -> Tick {
  if index + 1 < parts.size { parts[index + 1].start() } else { role_end }
}

// The roles are in order of birth.
pub data Script { tick_ms: TickMs, roles: List<Role> }
  where roles.size > 0, "there are no processes",
    every at in 1..roles.size { roles[at - 1].start <= roles[at].start },
    "the processes aren't in order of birth",
    every at in 0..roles.size {
      if roles[at].parent is some(parent) {
        parent < at and roles[parent].is_alive(roles[at].start)
      }
    }, "a process is born outside its parent's life"

pub Script is Json {
  is_saved = true
  roles as "processes"
}

// The same processes in the same order of birth, each with the same parent and the same lifetime.
pub spec fn is_same_family(a: Script, b: Script) -> Bool {
  a.tick_ms == b.tick_ms and a.roles.size == b.roles.size and every at in 0..a.roles.size {
    a.roles[at].parent == b.roles[at].parent
      and a.roles[at].start == b.roles[at].start
      and a.roles[at].end == b.roles[at].end
  }
}

pub fn Script.has_family_of(self, other: Script) -> Bool {
  claim result == is_same_family(self, other)

  if @tick_ms != other.tick_ms or @roles.size != other.roles.size { return false }
  for at, role in @roles {
    twin = other.roles[at]
    if (role.parent, role.start, role.end) != (twin.parent, twin.start, twin.end) { return false }
  }

  true
}

pub fn Script.without_names(self) -> Script {
  claim every role in result.roles { role.name is none }

  // Nothing else is changed.
  claim is_same_family(result, self)
  claim every at, role in @roles { result.roles[at].parts == role.parts }

  Script { tick_ms: @tick_ms, roles: @roles.map(role => Role { ..role, name: none }) }
}

// The ticks that a stage covers, which are `from..to` of each round in `start..end`.
pub data Coverage { start: Tick, end: Tick, period: Tick, from: Tick, to: Tick }
  where from < to <= period <= end - start

// A stage that's outside any repeat has the whole of a single round.
pub fn Coverage.once(start: Tick, end: Tick) -> Coverage {
  Coverage { start, end, period: end - start, from: 0, to: end - start }
}

pub fn Coverage.has(self, tick: Int) -> Bool {
  @start <= tick < @end and @from <= (tick - @start) % @period < @to
}

pub fn Repeat.stage_end(self, index: Size) -> Tick {
  if index + 1 < @stages.size { @stages[index + 1].start } else { @period }
}

// Returns the ticks that one of its stages covers, if the repeat lasts until `end`.
pub fn Repeat.coverage(self, index: Size, end: Tick) -> Coverage {
  Coverage {
    start: @start,
    end,
    period: @period,
    from: @stages[index].start,
    to: @stage_end(index),
  }
}

pub fn Part.start(self) -> Tick {
  match self {
    :stage(stage) => stage.start
    :repeat(repeat) => repeat.start
  }
}

// A repeat's stages count only once.
pub fn Part.stage_count(self) -> Size {
  match self {
    :stage(_) => 1
    :repeat(repeat) => repeat.stages.size
  }
}

// Returns the position of the stage that's played in the tick.
fn Repeat.index_at(self, tick: Tick) -> Size {
  require @start <= tick
  claim result < @stages.size
  claim @stages[result].start <= (tick - @start) % @period < @stage_end(result)

  in_round = (tick - @start) % @period
  @stages.partition_point(stage => stage.start <= in_round) - 1
}

fn Part.peak(self, resource: Resource) -> Amount {
  match self {
    :stage(stage) => stage.per_tick.amount(resource)
    :repeat(repeat) => repeat.stages.map(stage => stage.per_tick.amount(resource)).max()
      else panic("a repeat has a stage")
  }
}

pub fn Role.is_alive(self, tick: Int) -> Bool { @start <= tick < @end }

pub fn Role.part_end(self, index: Size) -> Tick { end_of(@parts, index, @end) }

pub fn Role.stage_count(self) -> Int { @parts.sum(part => part.stage_count()) }

// The same for claims, in which it can't overflow.
pub spec fn Role.exact_stage_count(self) -> Int { @parts.sum(part => part.stage_count()) }

pub fn Role.has_repeats(self) -> Bool { @parts.any(part => part is :repeat(_)) }

// Returns none outside the process's life.
pub fn Role.usage_at(self, tick: Int) -> Usage? {
  claim (result is not none) == (@start <= tick < @end)

  match @parts[try @index_at(tick)] {
    :stage(stage) => stage.per_tick
    :repeat(repeat) => repeat.stages[repeat.index_at(tick)].per_tick
  }
}

// Each of a stage's ticks has that stage's usage.
pub proof fn plays_stage(role: Role, at: Size, stage: Stage, tick: Int) {
  require at < role.parts.size, role.parts[at] == :stage(stage)
  require stage.start <= tick < role.part_end(at)
  claim role.usage_at(tick) == stage.per_tick

  finds_part(role, at, tick)
}

// So does each tick that a repeat's stage would have in some round, if that were written out.
pub proof fn plays_round(
  role: Role,
  at: Size,
  repeat: Repeat,
  round: Size,
  index: Size,
  tick: Int,
) {
  require at < role.parts.size, role.parts[at] == :repeat(repeat), index < repeat.stages.size
  require repeat.start + round * repeat.period + repeat.stages[index].start <= tick
  require tick < repeat.start + round * repeat.period + repeat.stage_end(index)
  require tick < role.part_end(at)
  claim role.usage_at(tick) == repeat.stages[index].per_tick

  finds_part(role, at, tick)
  finds_stage(repeat, index, tick)
}

proof fn finds_part(role: Role, at: Size, tick: Int) {
  require at < role.parts.size, role.parts[at].start() <= tick < role.part_end(at)
  claim role.index_at(tick) == at

  prove role.start <= tick < role.end

  if role.index_at(tick) is some(found) {
    if found < at { parts_rise(role, found + 1, at) }
    if at < found { parts_rise(role, at + 1, found) }
  }
}

proof fn parts_rise(role: Role, first: Size, second: Size) {
  require first <= second < role.parts.size
  claim role.parts[first].start() <= role.parts[second].start()

  if first < second { parts_rise(role, first, second - 1) }
}

proof fn finds_stage(repeat: Repeat, index: Size, tick: Tick) {
  require index < repeat.stages.size, repeat.start <= tick
  require repeat.stages[index].start
    <= (tick - repeat.start) % repeat.period
    < repeat.stage_end(index)
  claim repeat.index_at(tick) == index
}

// Returns all the ticks of the stage that's played in this one, or none outside the process's life.
pub fn Role.coverage_at(self, tick: Int) -> Coverage? {
  claim (result is not none) == (@start <= tick < @end)
  claim if result is some(ticks) { ticks.has(tick) }

  at = try @index_at(tick)
  match @parts[at] {
    :stage(stage) => Coverage.once(stage.start, @part_end(at))
    :repeat(repeat) => repeat.coverage(repeat.index_at(tick), @part_end(at))
  }
}

fn Role.index_at(self, tick: Int) -> Size? {
  claim (result is not none) == (@start <= tick < @end)
  claim if result is some(at) {
    at < @parts.size and @parts[at].start() <= tick < @part_end(at)
  }

  if not @is_alive(tick) { return none }
  @parts.partition_point(part => part.start() <= tick) - 1
}

// Passes on the start, the end and the usage of each stage, as if the rounds were written out.
pub fn Role.write_out(self, add: fn(Tick, Tick, Usage)) {
  for at, part in @parts {
    end = @part_end(at)
    match part {
      :stage(stage) => add(stage.start, end, stage.per_tick)
      :repeat(repeat) => for round in repeat.start..end by repeat.period {
        for index, stage in repeat.stages {
          if round + stage.start >= end { break }
          add(round + stage.start, min(round + repeat.stage_end(index), end), stage.per_tick)
        }
      }
    }
  }
}

// Whether nothing differs but their amounts.
pub spec fn has_same_stages(a: Role, b: Role) -> Bool {
  a.name == b.name
    and a.parent == b.parent
    and a.start == b.start
    and a.end == b.end
    and a.parts.size == b.parts.size
    and every at in 0..a.parts.size { has_same_times(a.parts[at], b.parts[at]) }
}

pub spec fn differs_only_in_amounts(a: Script, b: Script) -> Bool {
  a.roles.size == b.roles.size
    and every at in 0..a.roles.size { has_same_stages(a.roles[at], b.roles[at]) }
}

spec fn has_same_times(a: Part, b: Part) -> Bool {
  match (a, b) {
    (:stage(one), :stage(other)) => one.start == other.start
    (:repeat(one), :repeat(other)) => one.start == other.start
      and one.period == other.period
      and one.stages.size == other.stages.size
      and every at in 0..one.stages.size { one.stages[at].start == other.stages[at].start }
    else => false
  }
}

proof fn counts_agree(a: [Part], b: [Part]) {
  require a.size == b.size, every at in 0..a.size { has_same_times(a[at], b[at]) }
  claim a.sum(part => part.stage_count()) == b.sum(part => part.stage_count())

  if a.size > 0 { counts_agree(a[..a.size - 1], b[..b.size - 1]) }
}

proof fn positions_agree(a: Role, b: Role, tick: Int) {
  require has_same_stages(a, b)
  claim a.index_at(tick) == b.index_at(tick)
  claim if a.index_at(tick) is some(at)
      and a.parts[at] is :repeat(one)
      and b.parts[at] is :repeat(other) {
    one.index_at(tick) == other.index_at(tick)
  }

  if a.index_at(tick) is some(at) {
    finds_part(b, at, tick)
    if a.parts[at] is :repeat(one) and b.parts[at] is :repeat(other) {
      finds_stage(other, one.index_at(tick), tick)
    }
  }
}

// `amounts` gets what a stage covers and what it uses now.
pub fn Role.with_amounts(self, amounts: fn(Coverage, Usage) -> Usage) -> Role {
  claim has_same_stages(result, self) and result.exact_stage_count() == @exact_stage_count()
  claim every tick: Int {
    if @coverage_at(tick) is some(ticks) and @usage_at(tick) is some(used) {
      result.usage_at(tick) == amounts(ticks, used)
    }
  }

  parts = List<Part>.filled_by(@parts.size, at => match @parts[at] {
    :stage(stage) => :stage(Stage {
      ..stage,
      per_tick: amounts(Coverage.once(stage.start, @part_end(at)), stage.per_tick),
    })
    :repeat(repeat) => :repeat(Repeat {
      ..repeat,
      stages: List.filled_by(repeat.stages.size, index => Stage {
        start: repeat.stages[index].start,
        per_tick: amounts(repeat.coverage(index, @part_end(at)), repeat.stages[index].per_tick),
      }),
    })
  })

  role = Role { name: @name, parent: @parent, start: @start, end: @end, parts }
  prove has_same_stages(role, self)
  proof counts_agree(role.parts, @parts)
  prove every tick: Int {
    if @coverage_at(tick) is some(ticks) and @usage_at(tick) is some(used) {
      role.usage_at(tick) == amounts(ticks, used)
    }
  } by {
    positions_agree(role, self, tick)
  }

  role
}

// Returns the mean usage of the ticks, to the nearest unit.
pub fn Role.mean(self, ticks: Coverage) -> Usage {
  require @start <= ticks.start and ticks.end <= @end

  var totals = [i128(0); 4], count = 0
  for round in ticks.start..ticks.end by ticks.period {
    for tick in round + ticks.from..min(round + ticks.to, ticks.end) {
      used = @usage_at(tick) else panic("the ticks are within the process's life")
      for resource in Resource.all { totals[Int(resource)] += used.amount(resource) }
      count += 1
    }
  }

  Usage.filled_by(resource => Int((totals[Int(resource)] + count / 2) / count))
}

pub fn Role.peak(self, resource: Resource) -> Amount {
  claim every part in @parts {
    match part {
      :stage(stage) => stage.per_tick.amount(resource) <= result
      :repeat(repeat) => every stage in repeat.stages { stage.per_tick.amount(resource) <= result }
    }
  }

  @parts.map(part => part.peak(resource)).max() else panic("a process has a stage")
}

// A process holds nothing outside its life.
pub fn Role.memory_at(self, tick: Int) -> Amount { @usage_at(tick)?.memory_bytes else 0 }

pub spec fn Script.memory_at(self, tick: Int) -> Int { @roles.sum(role => role.memory_at(tick)) }

pub fn Script.tick_count(self) -> Tick {
  claim result > 0 and every role in @roles { role.end <= result }

  @roles.map(role => role.end).max() else panic("a script has a process")
}

// Returns the most processes that are alive in one tick.
pub fn Script.most_alive(self) -> Int {
  ends = @roles.map(role => role.end).sorted()
  var most = 0
  for elders, role in @roles {
    most = max(most, elders + 1 - ends.partition_point(end => end <= role.start))
  }

  most
}

pub fn Script.stage_count(self) -> Int { @roles.sum(role => role.stage_count()) }

pub fn Script.tick(self) -> Duration { Duration.from_ms(@tick_ms) }

pub fn Script.duration(self) -> Duration { @tick() * @tick_count() }
