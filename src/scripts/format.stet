// How a script is written as JSON.
part of scripts

pub Script is Json {
  is_saved = true
  roles as "processes"
}

// In a file, `parent` may be null but `name` may not, and only a type that's optional twice over
// can tell a null from a missing member. The other rules are Role's, with what to say of each.
pub data WrittenRole {
  name: Name?? = none,
  parent: Size?,
  start: Tick,
  end: Tick,
  parts: List<Part>,
}
  where name is not some(none), "a name can't be null",
    begin_at(parts, start), "the first stage has to start with its process",
    are_in_order(parts), "the stages are out of order",
    start_within(parts, start, end), "a stage is outside its process's life",
    have_two_rounds(parts, end), "a repeat has fewer than two whole rounds"

pub WrittenRole is Json { parts as "stages" }

pub Role is StandIn {
  fn stand_in(self) -> WrittenRole {
    name = @name.map(given => some(given))
    WrittenRole { name, parent: @parent, start: @start, end: @end, parts: @parts }
  }

  fn from_stand_in(take written: WrittenRole) -> Role? {
    WrittenRole { name, parent, start, end, parts } = take written
    Role { name: name else none, parent, start, end, parts }
  }
}

pub Stage is Json

// In a file, only its members tell a stage from a repeat.
pub data WrittenPart { start: Tick, per_tick: Usage?, period: Tick?, stages: List<Stage>? }

pub WrittenPart is Json {
  null_is_none = false
  period as "every"
}

pub Part is StandIn {
  fn stand_in(self) -> WrittenPart {
    match self {
      :stage(Stage { start, per_tick }) => WrittenPart {
        start,
        per_tick,
        period: none,
        stages: none,
      }
      :repeat(Repeat { start, period, stages }) => WrittenPart {
        start,
        per_tick: none,
        period,
        stages,
      }
    }
  }

  rejection =
    "must have either per_tick, or every and two or more stages that rise from 0 and stay below it"

  fn from_stand_in(take written: WrittenPart) -> Part? {
    WrittenPart { start, per_tick, period, stages } = take written
    match take (per_tick, period, stages) {
      (some(used), none, none) => :stage(Stage { start, per_tick: used })
      (none, some(ticks), some(round)) if is_round(round, ticks) =>
        :repeat(Repeat { start, period: ticks, stages: round })
      else => none
    }
  }
}
