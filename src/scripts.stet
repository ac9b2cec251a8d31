// A script describes a family of processes, each as a list of stages and repeats. A recording is a
// script too, with a stage for every change that was sampled.
//
// But for a process's name, which only a recording is saved with, these types hold only numbers. So
// no argument or file content can be saved in one. Keep it that way.
import json { Json }
import ./usage { Amount, Resource, Usage }

part scripts/format, scripts/ticks, scripts/amounts, scripts/proofs

pub type Tick = Int where 0 <= it <= 1_000_000_000  // Over three years, at ten ticks a second.

// Linux counts some processor time in steps of 10 ms, so a shorter tick would measure nothing more.
pub type TickMs = Int where 10 <= it <= 60_000

// The process uses `per_tick` in every tick from `start` until whatever comes next.
pub data Stage { start: Tick, per_tick: Usage }

// Rounds of `period` ticks follow one another from `start`, until whatever comes next. The last may
// be cut short. The stages' starts count from their round's.
pub data Repeat { start: Tick, period: Tick, stages: List<Stage> } where is_round(stages, period)

fn is_round(stages: [Stage], period: Tick) -> Bool {
  stages.size >= 2
    and stages[0].start == 0
    and every at in 1..stages.size { stages[at - 1].start < stages[at].start }
    and stages.all(stage => stage.start < period)
}

pub type Part = stage(Stage) | repeat(Repeat)

pub const max_name_bytes = 15  // This is as many as Linux keeps.

pub type Name = Text
  where 1 <= it.size <= max_name_bytes and it.bytes.all(byte => byte is ' '..='~'),
    "must be 1 to 15 printable ASCII characters"

// One process, which lives in the ticks `start..end`. `parent` is a position in the script's roles.
// It's none for the recorded command, and for any other process that the player starts itself.
pub data Role { name: Name? = none, parent: Size?, start: Tick, end: Tick, parts: List<Part> }
  where begin_at(parts, start),
    are_in_order(parts),
    start_within(parts, start, end),
    have_two_rounds(parts, end)

fn begin_at(parts: [Part], start: Tick) -> Bool { parts.size > 0 and parts[0].start() == start }

fn are_in_order(parts: [Part]) -> Bool {
  every at in 1..parts.size { parts[at - 1].start() < parts[at].start() }
}

fn start_within(parts: [Part], start: Tick, end: Tick) -> Bool {
  every at in 0..parts.size { start <= parts[at].start() < end }
}

// Whether each of the repeats has at least two whole rounds.
fn have_two_rounds(parts: [Part], end: Tick) -> Bool {
  every at in 0..parts.size {
    parts[at] is not :repeat(repeat) or repeat.start + 2 * repeat.period <= end_of(parts, at, end)
  }
}

fn end_of(parts: [Part], index: Size, role_end: Tick) -> Tick {
  if index + 1 < parts.size { parts[index + 1].start() } else { role_end }
}

// The roles are in order of birth.
pub data Script { tick_ms: TickMs, roles: List<Role> }
  where roles.size > 0, "there are no processes",
    every at in 1..roles.size { roles[at - 1].start <= roles[at].start },
    "the processes aren't in order of birth",
    every at in 0..roles.size {
      if roles[at].parent is some(parent) {
        parent < at and roles[parent].is_alive(roles[at].start)
      }
    }, "a process is born outside its parent's life"

// The same processes in the same order of birth, each with the same parent and the same lifetime.
pub spec fn is_same_family(a: Script, b: Script) -> Bool {
  a.tick_ms == b.tick_ms and a.roles.size == b.roles.size and every at in 0..a.roles.size {
    a.roles[at].parent == b.roles[at].parent
      and a.roles[at].start == b.roles[at].start
      and a.roles[at].end == b.roles[at].end
  }
}

pub fn Script.has_family_of(self, other: Script) -> Bool {
  claim result == is_same_family(self, other)

  if @tick_ms != other.tick_ms or @roles.size != other.roles.size { return false }
  for at, role in @roles {
    twin = other.roles[at]
    if (role.parent, role.start, role.end) != (twin.parent, twin.start, twin.end) { return false }
  }

  true
}

pub fn Script.without_names(self) -> Script {
  claim every role in result.roles { role.name is none }

  // Nothing else is changed.
  claim is_same_family(result, self)
  claim every at, role in @roles { result.roles[at].parts == role.parts }

  Script { tick_ms: @tick_ms, roles: @roles.map(role => Role { ..role, name: none }) }
}

pub fn Part.start(self) -> Tick {
  match self {
    :stage(stage) => stage.start
    :repeat(repeat) => repeat.start
  }
}

// A repeat's stages count only once.
pub fn Part.stage_count(self) -> Size {
  match self {
    :stage(_) => 1
    :repeat(repeat) => repeat.stages.size
  }
}

pub fn Role.is_alive(self, tick: Int) -> Bool { @start <= tick < @end }

pub fn Role.part_end(self, index: Size) -> Tick { end_of(@parts, index, @end) }

pub fn Role.stage_count(self) -> Int { @parts.sum(part => part.stage_count()) }

// The same for claims, in which it can't overflow.
pub spec fn Role.exact_stage_count(self) -> Int { @parts.sum(part => part.stage_count()) }

pub fn Role.has_repeats(self) -> Bool { @parts.any(part => part is :repeat(_)) }

pub fn Script.tick_count(self) -> Tick {
  claim result > 0 and every role in @roles { role.end <= result }

  @roles.map(role => role.end).max() else panic("a script has a process")
}

// Returns the most processes that are alive in one tick.
pub fn Script.most_alive(self) -> Int {
  ends = @roles.map(role => role.end).sorted()
  var most = 0
  for elders, role in @roles {
    most = max(most, elders + 1 - ends.partition_point(end => end <= role.start))
  }

  most
}

pub fn Script.stage_count(self) -> Int { @roles.sum(role => role.stage_count()) }

pub fn Script.tick(self) -> Duration { Duration.from_ms(@tick_ms) }

pub fn Script.duration(self) -> Duration { @tick() * @tick_count() }
