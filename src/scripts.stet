// A script describes a family of processes, each as a list of stages. A recording is a script too,
// with a stage for every change that was sampled.
//
// These types hold only numbers, so no name, argument or file content can be saved in one. Keep it
// that way.
import json { Json }
import ./usage { Amount, Resource, Usage }

pub type Tick = Int where 0 <= it <= 1_000_000_000  // Over three years, at ten ticks a second.

// Linux counts some processor time in steps of 10 ms, so a shorter tick would measure nothing more.
pub type TickMs = Int where 10 <= it <= 60_000

// The process uses `per_tick` in every tick from `start` until its next stage, or its end.
pub data Stage { start: Tick, per_tick: Usage }

// One process, which lives in the ticks `start..end`. `parent` is a position in the script's roles.
// It's none for the recorded command, and for any other process that the player starts itself.
pub data Role { parent: Size?, start: Tick, end: Tick, stages: List<Stage> }
  where stages.size > 0 and stages[0].start == start,
    "the first stage has to start with its process",
    every at in 1..stages.size { stages[at - 1].start < stages[at].start },
    "the stages are out of order",
    every stage in stages { start <= stage.start < end }, "a stage is outside its process's life"

// The roles are in order of birth.
pub data Script { tick_ms: TickMs, roles: List<Role> }
  where roles.size > 0, "there are no processes",
    every at in 1..roles.size { roles[at - 1].start <= roles[at].start },
    "the processes aren't in order of birth",
    every at in 0..roles.size {
      if roles[at].parent is some(parent) {
        parent < at and roles[parent].is_alive(roles[at].start)
      }
    }, "a process is born outside its parent's life"

pub Script is Json {
  is_saved = true
  roles as "processes"
}

// The same processes in the same order of birth, each with the same parent and the same lifetime.
pub spec fn is_same_family(a: Script, b: Script) -> Bool {
  a.tick_ms == b.tick_ms and a.roles.size == b.roles.size and every at in 0..a.roles.size {
    a.roles[at].parent == b.roles[at].parent
      and a.roles[at].start == b.roles[at].start
      and a.roles[at].end == b.roles[at].end
  }
}

pub fn Script.has_family_of(self, other: Script) -> Bool {
  claim result == is_same_family(self, other)

  if @tick_ms != other.tick_ms or @roles.size != other.roles.size { return false }
  for at, role in @roles {
    twin = other.roles[at]
    if (role.parent, role.start, role.end) != (twin.parent, twin.start, twin.end) { return false }
  }

  true
}

pub fn Role.is_alive(self, tick: Int) -> Bool { @start <= tick < @end }

pub fn Role.stage_end(self, index: Size) -> Tick {
  if index + 1 < @stages.size { @stages[index + 1].start } else { @end }
}

// Returns none outside the process's life.
pub fn Role.usage_at(self, tick: Int) -> Usage? {
  claim (result is not none) == (@start <= tick < @end)
  claim every at in 0..@stages.size {
    if @stages[at].start <= tick < @stage_end(at) { result == @stages[at].per_tick }
  }

  if not @is_alive(tick) { return none }
  @stages[@stages.partition_point(stage => stage.start <= tick) - 1].per_tick
}

// Returns the mean usage of the ticks `start..end`, to the nearest unit.
pub fn Role.mean(self, start: Tick, end: Tick) -> Usage {
  require @start <= start < end <= @end

  Usage.filled_by(resource => {
    var total = i128((end - start) / 2)
    for tick in start..end {
      used = @usage_at(tick) else panic("the ticks are within the process's life")
      total += used.amount(resource)
    }

    Int(total / (end - start))
  })
}

pub fn Role.peak(self, resource: Resource) -> Amount {
  claim every stage in @stages { stage.per_tick.amount(resource) <= result }

  @stages.map(stage => stage.per_tick.amount(resource)).max() else panic("a process has a stage")
}

// A process holds nothing outside its life.
pub fn Role.memory_at(self, tick: Int) -> Amount { @usage_at(tick)?.memory_bytes else 0 }

pub spec fn Script.memory_at(self, tick: Int) -> Int { @roles.sum(role => role.memory_at(tick)) }

pub fn Script.tick_count(self) -> Tick {
  claim result > 0 and every role in @roles { role.end <= result }

  @roles.map(role => role.end).max() else panic("a script has a process")
}

// Returns the most processes that are alive in one tick.
pub fn Script.most_alive(self) -> Int {
  ends = @roles.map(role => role.end).sorted()
  var most = 0
  for elders, role in @roles {
    most = max(most, elders + 1 - ends.partition_point(end => end <= role.start))
  }

  most
}

pub fn Script.stage_count(self) -> Int { @roles.sum(role => role.stages.size) }

pub fn Script.tick(self) -> Duration { Duration.from_ms(@tick_ms) }

pub fn Script.duration(self) -> Duration { @tick() * @tick_count() }
