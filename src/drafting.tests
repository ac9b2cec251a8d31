import random
import ./samples {
  Level, Score, Sketch, family, lifelong_mean, listed_stages, mean_of, memory_curve,
  rhythmic_family, solo, written_out,
}
import ./usage { Resource, Usage, mib }

fn starts(ticks: [Usage], max_stages: StageLimit) -> List<Int> {
  draft(solo(ticks), max_stages).roles[0].parts.map(part => Int(part.start()))
}

test "noisy phases become one stage each" {
  var rng = random.new(7)
  ticks = List.filled_by(900, tick => Usage {
    cpu_us: [20_000, 90_000, 50_000][tick / 300] + rng.below(5000),
  })

  expect starts(ticks, 100) == [0, 300, 600]
}

test "a rhythm is kept while there are stages for it" {
  ticks = List.filled_by(100, tick => Usage { cpu_us: (tick / 5 % 2) * 100_000 })
  expect starts(ticks, 20) == List.filled_by(20, index => index * 5)
}

test "a rhythm that's a little too long keeps most of its beats" {
  ticks = List.filled_by(120, tick => Usage { cpu_us: (tick % 2) * 100_000 })
  expect starts(ticks, 100).size == 100
}

test "a brief peak of memory outlasts a change of pace" {
  var ticks = List.filled_by(100, tick => Usage {
    cpu_us: 70_000 + tick / 50 * 10_000,
    memory_bytes: 100 * mib,
  })

  ticks[20].memory_bytes = 150 * mib
  expect starts(ticks, 4) == [0, 20, 21, 50]
  expect starts(ticks, 3) == [0, 20, 21]
}

test "each process does as much in the draft, but for rounding" (
  root: Sketch,
  others: List<Sketch>,
  extra: Level,
) {
  recording = family(root, others)
  for index, role in draft(recording, 1 + extra).roles {
    (drafted, recorded) = (lifelong_mean(role), lifelong_mean(recording.roles[index]))
    for resource in Resource.all {
      gain = drafted.amount(resource) - recorded.amount(resource)

      // It has too few stages to set a peak apart.
      may_rise = resource == :memory and 1 + extra < 3
      expect gain >= -1 and (gain <= 1 or may_rise)
    }
  }
}

test "no detail is dropped while there's a stage to spare" (sketch: Sketch) {
  recording = family(sketch, [])
  wanted = draft(recording, recording.stage_count()).stage_count()
  for allowed in 1..=wanted { expect draft(recording, allowed).stage_count() == allowed }
}

test "every amount is its stage's mean, but for what's held in the peak tick" (
  root: Sketch,
  others: List<Sketch>,
  extra: Level,
) {
  recording = family(root, others)
  totals = memory_curve(recording)
  top = totals.find_where(total => total == totals.max()) else panic("there's a tick")
  for index, role in draft(recording, 1 + extra).roles {
    recorded = recording.roles[index]
    for stage in listed_stages(role) {
      var wanted = mean_of(recorded, stage.ticks)
      if stage.ticks.has(top) and recorded.usage_at(top) is some(used) {
        wanted.memory_bytes = max(wanted.memory_bytes, used.memory_bytes)
      }

      expect stage.per_tick == wanted
    }
  }
}

test "a peak that's within the noise is kept whole, and the mean with it" {
  var ticks = List.filled_by(60, tick => Usage { cpu_us: tick % 2 * 100, memory_bytes: 100 * mib })
  for tick in 20..25 { ticks[tick].memory_bytes += 4096 }
  expect starts(ticks, each(3, 100)) == [0, 20, 25]
}

test "a recording with repeats is drafted as if they were written out" (
  root: Score,
  other: Score,
  limit: u8,
) {
  recording = rhythmic_family(root, [other])
  expect draft(recording, 1 + limit % 16) == draft(written_out(recording), 1 + limit % 16)
}
