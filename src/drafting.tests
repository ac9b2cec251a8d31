import random
import ./fixtures {
  Level, Passage, Score, Sketch, Step, family, lifelong_mean, listed_stages, mean_of, memory_curve,
  named, rhythmic_family, solo, staged, written_out,
}
import ./scripts { Name, Stage }
import ./usage { Resource, Usage, mib }

fn starts(ticks: [Usage], max_stages: StageLimit) -> List<Int> {
  without_repeats(solo(ticks), max_stages).roles[0].parts.map(part => Int(part.start()))
}

test "noisy phases become one stage each" {
  var rng = random.new(7)
  ticks = List.filled_by(900, tick => Usage {
    cpu_us: [20_000, 90_000, 50_000][tick / 300] + rng.below(5000),
  })

  expect starts(ticks, 100) == [0, 300, 600]
}

test "a rhythm is kept while there are stages for it" {
  ticks = List.filled_by(100, tick => Usage { cpu_us: (tick / 5 % 2) * 100_000 })
  expect starts(ticks, 20) == List.filled_by(20, index => index * 5)
}

test "a rhythm that's a little too long keeps most of its beats" {
  ticks = List.filled_by(120, tick => Usage { cpu_us: (tick % 2) * 100_000 })
  expect starts(ticks, 100).size == 100
}

test "a brief peak of memory outlasts a change of pace" {
  var ticks = List.filled_by(100, tick => Usage {
    cpu_us: 70_000 + tick / 50 * 10_000,
    memory_bytes: 100 * mib,
  })

  ticks[20].memory_bytes = 150 * mib
  expect starts(ticks, 4) == [0, 20, 21, 50]
  expect starts(ticks, 3) == [0, 20, 21]
}

test "each process does as much in the draft, but for rounding" (
  root: Sketch,
  others: List<Sketch>,
  extra: Level,
) {
  check_means(family(root, others), 1 + extra)
}

fn check_means(recording: Script, max_stages: StageLimit) {
  for index, role in draft(recording, max_stages).roles {
    (drafted, recorded) = (lifelong_mean(role), lifelong_mean(recording.roles[index]))
    for resource in Resource.all {
      gain = drafted.amount(resource) - recorded.amount(resource)

      // It has too few stages to set a peak apart.
      may_rise = resource == :memory and max_stages < 3
      expect gain >= -1 and (gain <= 1 or may_rise)
    }
  }
}

test "no detail is dropped while there's a stage to spare" (sketch: Sketch) {
  recording = family(sketch, [])
  wanted = without_repeats(recording, recording.stage_count()).stage_count()
  for allowed in 1..=wanted {
    expect without_repeats(recording, allowed).stage_count() == allowed
  }
}

test "every amount is its stage's mean, but for what's held in the peak tick" (
  root: Sketch,
  others: List<Sketch>,
  extra: Level,
) {
  check_amounts(family(root, others), 1 + extra)
}

fn check_amounts(recording: Script, max_stages: StageLimit) {
  totals = memory_curve(recording)
  top = totals.find_where(total => total == totals.max()) else panic("there's a tick")
  for index, role in draft(recording, max_stages).roles {
    recorded = recording.roles[index]
    for stage in listed_stages(role) {
      var wanted = mean_of(recorded, stage.ticks)
      if stage.ticks.has(top) and recorded.usage_at(top) is some(used) {
        wanted.memory_bytes = max(wanted.memory_bytes, used.memory_bytes)
      }

      expect stage.per_tick == wanted
    }
  }
}

test "a peak that's within the noise is kept whole, and the mean with it" {
  var ticks = List.filled_by(60, tick => Usage { cpu_us: tick % 2 * 100, memory_bytes: 100 * mib })
  for tick in 20..25 { ticks[tick].memory_bytes += 4096 }
  expect starts(ticks, each(3, 100)) == [0, 20, 25]
}

test "a recording with repeats is drafted as if they were written out" (
  root: Score,
  other: Score,
  limit: u8,
) {
  recording = rhythmic_family(root, [other])
  expect draft(recording, 1 + limit % 16) == draft(written_out(recording), 1 + limit % 16)
}

test "rounds that are exactly alike lose nothing, with room for just one of each" (
  root: Score,
  others: List<Score>,
) {
  script = rhythmic_family(root, others)
  limit = script.roles.map(role => role.stage_count()).max() else panic("there's a process")
  expect Curves.of(draft(written_out(script), limit)) == Curves.of(script)
}

fn drawn_step(edit rng: random.Rng) -> Step {
  Step {
    extra_ticks: rng.below(4),
    cpu: 3 * rng.below(2),
    memory: rng.below(4),
    reads: rng.below(5) / 4,
    writes: 0,
  }
}

// A few stages and repeats, in which the processor is busy or idle and memory differs only
// slightly.
fn drawn_script(edit rng: random.Rng) -> Script {
  unit = [4096, 256 * 1024, mib][rng.below(3)]
  passages = List.filled_by(1 + rng.below(3), _ => Passage {
    steps: [drawn_step(edit rng), drawn_step(edit rng), drawn_step(edit rng), drawn_step(edit rng)],
    extra_steps: rng.below(4),
    extra_rounds: rng.below(4),
    overrun: rng.below(4),
  })

  script = rhythmic_family(Score { delay: 0, first: passages[0], rest: passages[1..] }, [])
  role = script.roles[0].with_amounts((_, used) => Usage {
    ..used,
    memory_bytes: 100 * mib + used.memory_bytes / (25 * mib) * unit,
  })

  Script { ..script, roles: [role] }
}

test "exact rounds lose nothing but noise, even if the peak is within the noise" (seed: u64) {
  var rng = random.new(seed)
  for _ in 0..20 {
    script = drawn_script(edit rng)
    drafted = Curves.of(draft(written_out(script), script.stage_count()))
    for resource in [Resource.processor, Resource.reads] {
      expect drafted.curve(resource) == Curves.of(script).curve(resource)
    }
  }
}

test "exact rounds with a one-off event lose nothing, wherever it falls in the round" {
  var ticks = List.filled_by(70, tick => Usage {
    cpu_us: [90_000, 90_000, 40_000, 0, 0, 0, 0][tick % 7],
    memory_bytes: [90, 90, 90, 10, 10, 10, 10][tick % 7] * mib,
  })

  ticks[each(28..35)] =
    each(Usage { memory_bytes: 95 * mib }, Usage { cpu_us: 65_000, memory_bytes: 10 * mib })

  // The second repeat may have to start in the middle of a stage.
  expect Curves.of(draft(solo(ticks), 3 + 1 + 4)) == Curves.of(solo(ticks))
}

// Gives each tick up to a fifth more of everything.
fn roughened(script: Script, seed: u64) -> Script {
  var rng = random.new(seed)
  roles = script.roles.map(role => {
    stages = List.filled_by(role.end - role.start, at => {
      used = role.usage_at(role.start + at) else panic("the process is alive")
      percent = 100 + 10 * rng.below(3)
      Stage {
        start: role.start + at,
        per_tick: Usage.filled_by(resource => used.amount(resource) * percent / 100),
      }
    })

    staged(role.parent, role.end, stages)
  })

  Script { ..script, roles }
}

test "the rules on means, the peak and the error hold for rough rounds" (
  root: Score,
  other: Score,
  seed: u64,
  limit: u8,
) {
  recording = roughened(rhythmic_family(root, [other]), seed)
  max_stages = 1 + limit % 24
  check_means(recording, max_stages)
  check_amounts(recording, max_stages)

  (script, plain) = (draft(recording, max_stages), without_repeats(recording, max_stages))
  expect script.roles.all(role => listed_stages(role).size <= max_stages)
  if script.roles.any(role => role.has_repeats()) {
    expect error_of(script, recording) < error_of(plain, recording)
  } else {
    expect script == plain
  }
}

test "there are no repeats if the family's curves are as close without them" {
  // The two take turns, so their total is flat.
  roles = List.filled_by(2, turn => {
    solo(List.filled_by(40, tick => Usage { cpu_us: (tick + turn) % 2 * 100_000 })).roles[0]
  })

  recording = Script { tick_ms: 100, roles }
  expect draft(recording, 2) == without_repeats(recording, 2)
  expect draft(Script { ..recording, roles: roles[..1].list() }, 2).roles[0].has_repeats()
}

// A loop on a timer. In one round out of five, an edge falls a tick early or late.
fn timed_loop(edit rng: random.Rng, rounds: Int, period: Int, mebibytes: Int) -> List<Usage> {
  var ticks = List<Usage>()
  for _ in 0..rounds {
    slips = List.filled_by(2, _ => [-1, 1].get(rng.below(10)) else 0)
    (start, end) = (2 + slips[0], 8 + slips[1])
    for tick in 0..period {
      ticks.push(
        if start <= tick < end {
          Usage {
            cpu_us: 95_000 + rng.below(5000),
            memory_bytes: mebibytes * mib + rng.below(4 * mib),
            write_bytes: if tick == end - 1 { 8 * mib } else { 0 },
          }
        } else {
          Usage { memory_bytes: 10 * mib }
        }
      )
    }
  }

  ticks
}

fn check_close_match(recording: Script, max_stages: StageLimit) {
  drafted = Curves.of(draft(recording, max_stages))
  for resource in [Resource.processor, Resource.memory] {
    expect curves.mismatch(Curves.of(recording), drafted, resource) <= 150_000
  }
}

test "two minutes of a real loop match 85% for processor and memory" (seed: u64) {
  var rng = random.new(seed)
  recording = solo(timed_loop(edit rng, 60, 20, 160))
  check_close_match(recording, 100)
  check_means(recording, 100)
}

test "a process may have several rough rhythms, with plain stages around them" {
  var rng = random.new(each(1, 2, 3))
  pause = List.filled(77, Usage { cpu_us: 30_000, memory_bytes: 50 * mib })
  recording = solo(
    pause
      + timed_loop(edit rng, 200, 20, 160)
      + pause
      + timed_loop(edit rng, 150, 13, 100)
      + timed_loop(edit rng, 100, 20, 60)
      + pause
  )
  check_close_match(recording, 40)
  check_amounts(recording, 40)
}

test "names make no difference to a draft" (
  root: Score,
  others: List<Score>,
  names: List<Name?>,
  extra: Level,
) {
  recording = written_out(rhythmic_family(root, others.first_items(2)))
  expect draft(named(recording, names), 1 + 2 * extra) == draft(recording, 1 + 2 * extra)
}
