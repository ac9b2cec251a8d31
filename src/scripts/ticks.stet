// Finds the stage that's played in a tick, and the ticks that a stage covers.
part of scripts

// Returns none outside the process's life.
pub fn Role.usage_at(self, tick: Int) -> Usage? {
  claim (result is not none) == (@start <= tick < @end)

  match @parts[try @index_at(tick)] {
    :stage(stage) => stage.per_tick
    :repeat(repeat) => repeat.stages[repeat.index_at(tick)].per_tick
  }
}

// A process holds nothing outside its life.
pub fn Role.memory_at(self, tick: Int) -> Amount { @usage_at(tick)?.memory_bytes else 0 }

pub spec fn Script.memory_at(self, tick: Int) -> Int { @roles.sum(role => role.memory_at(tick)) }

fn Role.index_at(self, tick: Int) -> Size? {
  claim (result is not none) == (@start <= tick < @end)
  claim if result is some(at) {
    at < @parts.size and @parts[at].start() <= tick < @part_end(at)
  }

  if not @is_alive(tick) { return none }
  @parts.partition_point(part => part.start() <= tick) - 1
}

// Returns the position of the stage that's played in the tick.
fn Repeat.index_at(self, tick: Tick) -> Size {
  require @start <= tick
  claim result < @stages.size
  claim @stages[result].start <= (tick - @start) % @period < @stage_end(result)

  in_round = (tick - @start) % @period
  @stages.partition_point(stage => stage.start <= in_round) - 1
}

// The ticks that a stage covers, which are `from..to` of each round in `start..end`.
pub data Coverage { start: Tick, end: Tick, period: Tick, from: Tick, to: Tick }
  where from < to <= period <= end - start

// A stage that's outside any repeat has the whole of a single round.
pub fn Coverage.once(start: Tick, end: Tick) -> Coverage {
  Coverage { start, end, period: end - start, from: 0, to: end - start }
}

pub fn Coverage.has(self, tick: Int) -> Bool {
  @start <= tick < @end and @from <= (tick - @start) % @period < @to
}

pub fn Repeat.stage_end(self, index: Size) -> Tick {
  if index + 1 < @stages.size { @stages[index + 1].start } else { @period }
}

// Returns the ticks that one of its stages covers, if the repeat lasts until `end`.
pub fn Repeat.coverage(self, index: Size, end: Tick) -> Coverage {
  Coverage {
    start: @start,
    end,
    period: @period,
    from: @stages[index].start,
    to: @stage_end(index),
  }
}

// Returns all the ticks of the stage that's played in this one, or none outside the process's life.
pub fn Role.coverage_at(self, tick: Int) -> Coverage? {
  claim (result is not none) == (@start <= tick < @end)
  claim if result is some(ticks) { ticks.has(tick) }

  at = try @index_at(tick)
  match @parts[at] {
    :stage(stage) => Coverage.once(stage.start, @part_end(at))
    :repeat(repeat) => repeat.coverage(repeat.index_at(tick), @part_end(at))
  }
}

// Passes on the start, the end and the usage of each stage, as if the rounds were written out.
pub fn Role.write_out(self, add: fn(Tick, Tick, Usage)) {
  for at, part in @parts {
    end = @part_end(at)
    match part {
      :stage(stage) => add(stage.start, end, stage.per_tick)
      :repeat(repeat) => for round in repeat.start..end by repeat.period {
        for index, stage in repeat.stages {
          if round + stage.start >= end { break }
          add(round + stage.start, min(round + repeat.stage_end(index), end), stage.per_tick)
        }
      }
    }
  }
}
