// How a script is written as JSON.
part of scripts

pub Script is Json {
  is_saved = true
  roles as "processes"
}

pub Role is Json { parts as "stages" }

pub Stage is Json

// In a file, only its members tell a stage from a repeat.
pub data WrittenPart { start: Tick, per_tick: Usage?, period: Tick?, stages: List<Stage>? }

pub WrittenPart is Json {
  null_is_none = false
  period as "every"
}

pub Part is StandIn {
  fn stand_in(self) -> WrittenPart {
    match self {
      :stage(Stage { start, per_tick }) => WrittenPart {
        start,
        per_tick,
        period: none,
        stages: none,
      }
      :repeat(Repeat { start, period, stages }) => WrittenPart {
        start,
        per_tick: none,
        period,
        stages,
      }
    }
  }

  rejection =
    "must have either per_tick, or every and two or more stages that rise from 0 and stay below it"

  fn from_stand_in(take written: WrittenPart) -> Part? {
    WrittenPart { start, per_tick, period, stages } = take written
    match take (per_tick, period, stages) {
      (some(used), none, none) => :stage(Stage { start, per_tick: used })
      (none, some(ticks), some(round)) if is_round(round, ticks) =>
        :repeat(Repeat { start, period: ticks, stages: round })
      else => none
    }
  }
}
