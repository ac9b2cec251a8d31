import ./fixtures { listed_stages, solo }
import ./spans { spread }
import ./usage { mib }

// Drafts a process that holds these many MiB as one repeat. Returns each stage's MiB and ticks.
fn as_repeat(
  mebibytes: [Int],
  period: Tick,
  max_stages: StageLimit,
  peak_tick: Tick,
) -> List<(Int, List<Tick>)>? {
  role = solo(mebibytes.map(size => Usage { memory_bytes: size * mib })).roles[0]
  plan = Plan { sections: [Section { start: 0, end: role.end, period }] }
  draft = try by_plan(role, spread(spans_of(role, 100)), plan, max_stages, peak_tick)
  listed_stages(draft).map(stage => (stage.per_tick.memory_bytes / mib, stage.ticks))
}

test "a stage in a repeat holds the mean of its ticks in all of the rounds" {
  expect as_repeat([90, 10, 12, 90, 14, 12, 90], 3, 3, 0) == [(90, [0, 3, 6]), (12, [1, 2, 4, 5])]
}

test "a repeat whose stages differ only by noise is one stage" {
  expect as_repeat([500, 501, 500, 501], 2, 2, 1) == [(501, [0, 1, 2, 3])]
}

test "a peak that every round has is fenced off inside the round" {
  expect as_repeat([500, 501, 10, 500, 501, 10], 3, 3, 1)
    == [(500, [0, 3]), (501, [1, 4]), (10, [2, 5])]
}

test "a peak that only one round has is kept by raising its stage, only with two stages" {
  expect as_repeat([80, 10, 90, 10], 2, 2, 2) == [(90, [0, 2]), (10, [1, 3])]
  expect as_repeat([80, 10, 90, 10], 2, 3, 2) is none
}
