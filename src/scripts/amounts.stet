// Sums up a process's amounts, and changes them while its stages stay where they are.
part of scripts

// Returns the mean usage of the ticks, to the nearest unit.
pub fn Role.mean(self, ticks: Coverage) -> Usage {
  require @start <= ticks.start and ticks.end <= @end

  var totals = [i128(0); 4], count = 0
  for round in ticks.start..ticks.end by ticks.period {
    for tick in round + ticks.from..min(round + ticks.to, ticks.end) {
      used = @usage_at(tick) else panic("the ticks are within the process's life")
      for resource in Resource.all { totals[Int(resource)] += used.amount(resource) }
      count += 1
    }
  }

  Usage.filled_by(resource => Int((totals[Int(resource)] + count / 2) / count))
}

pub fn Role.peak(self, resource: Resource) -> Amount {
  claim every part in @parts {
    match part {
      :stage(stage) => stage.per_tick.amount(resource) <= result
      :repeat(repeat) => every stage in repeat.stages { stage.per_tick.amount(resource) <= result }
    }
  }

  @parts.map(part => part.peak(resource)).max() else panic("a process has a stage")
}

fn Part.peak(self, resource: Resource) -> Amount {
  match self {
    :stage(stage) => stage.per_tick.amount(resource)
    :repeat(repeat) => repeat.stages.map(stage => stage.per_tick.amount(resource)).max()
      else panic("a repeat has a stage")
  }
}

// Whether nothing differs but their amounts.
pub spec fn has_same_stages(a: Role, b: Role) -> Bool {
  a.name == b.name
    and a.parent == b.parent
    and a.start == b.start
    and a.end == b.end
    and a.parts.size == b.parts.size
    and every at in 0..a.parts.size { has_same_times(a.parts[at], b.parts[at]) }
}

pub spec fn differs_only_in_amounts(a: Script, b: Script) -> Bool {
  a.roles.size == b.roles.size
    and every at in 0..a.roles.size { has_same_stages(a.roles[at], b.roles[at]) }
}

spec fn has_same_times(a: Part, b: Part) -> Bool {
  match (a, b) {
    (:stage(one), :stage(other)) => one.start == other.start
    (:repeat(one), :repeat(other)) => one.start == other.start
      and one.period == other.period
      and one.stages.size == other.stages.size
      and every at in 0..one.stages.size { one.stages[at].start == other.stages[at].start }
    else => false
  }
}

// `amounts` gets what a stage covers and what it uses now.
pub fn Role.with_amounts(self, amounts: fn(Coverage, Usage) -> Usage) -> Role {
  claim has_same_stages(result, self) and result.exact_stage_count() == @exact_stage_count()
  claim every tick: Int {
    if @coverage_at(tick) is some(ticks) and @usage_at(tick) is some(used) {
      result.usage_at(tick) == amounts(ticks, used)
    }
  }

  parts = List<Part>.filled_by(@parts.size, at => match @parts[at] {
    :stage(stage) => :stage(Stage {
      ..stage,
      per_tick: amounts(Coverage.once(stage.start, @part_end(at)), stage.per_tick),
    })
    :repeat(repeat) => :repeat(Repeat {
      ..repeat,
      stages: List.filled_by(repeat.stages.size, index => Stage {
        start: repeat.stages[index].start,
        per_tick: amounts(repeat.coverage(index, @part_end(at)), repeat.stages[index].per_tick),
      }),
    })
  })

  role = Role { name: @name, parent: @parent, start: @start, end: @end, parts }
  prove has_same_stages(role, self)
  proof counts_agree(role.parts, @parts)
  prove every tick: Int {
    if @coverage_at(tick) is some(ticks) and @usage_at(tick) is some(used) {
      role.usage_at(tick) == amounts(ticks, used)
    }
  } by {
    positions_agree(role, self, tick)
  }

  role
}
