import ./curves { Curves }
import ./drafting
import ./fixtures {
  Level, Score, Sketch, family, listed_stages, mean_of, memory_curve, rhythmic_family, solo,
  stages_written_out, steady,
}
import ./footprint
import ./scripts { Part, Repeat, Stage }
import ./usage { mib }

// Plays on a machine that multiplies processor time by `factor`, and adds 3 MiB to each process.
fn trial_on(factor: Int, script: Script, recording: Script) -> Trial {
  measured = solo(stages_written_out(script.roles[0]).map(stage => Usage {
    cpu_us: stage.per_tick.cpu_us * factor,
    memory_bytes: stage.per_tick.memory_bytes + 3 * mib,
  }))

  Trial { script, measured, error: curves.mean_mismatch(Curves.of(recording), Curves.of(measured)) }
}

fn verdicts(factor: Int, recorded: Usage) -> (List<Bool>, Usage) {
  recording = solo([recorded])
  var tuner = Tuner.new(trial_on(factor, recording, recording)), kept = List<Bool>()
  for _ in 0..3 {
    kept.push(tuner.consider(trial_on(factor, tuner.propose(recording), recording)))
  }

  (kept, stages_written_out(tuner.best.script.roles[0])[0].per_tick)
}

test "the player's own memory is taken off, and a tie isn't kept" {
  expect verdicts(1, Usage { memory_bytes: 10 * mib })
    == ([true, false, false], Usage { memory_bytes: 7 * mib })
}

test "a process that's smaller than an actor asks for nothing" {
  expect verdicts(1, Usage { memory_bytes: mib }) == ([true, false, false], Usage {})
}

test "a correction that overshoots is dropped, and a smaller one is tried" {
  recording = solo([Usage { cpu_us: 60_000 }])
  var tuner = Tuner.new(trial_on(4, solo([Usage { cpu_us: 10_000 }]), recording))
  expect not tuner.consider(trial_on(4, tuner.propose(recording), recording))
  expect tuner.consider(trial_on(4, tuner.propose(recording), recording))
  expect tuner.best.script == solo([Usage { cpu_us: 20_000 }])
}

test "a stage that holds the peak is aimed at the peak, and not at its mean" {
  recording = solo([Usage { memory_bytes: 20 * mib }, Usage { memory_bytes: 420 * mib }])
  tuner = Tuner.new(Trial { script: flat(420 * mib), measured: flat(422 * mib), error: 0 })
  expect tuner.propose(recording) == flat(418 * mib)
}

fn flat(memory_bytes: Amount) -> Script {
  Script { tick_ms: 100, roles: [steady(none, 0, 2, Usage { memory_bytes })] }
}

// Two stages that take turns, for three and a half rounds.
fn alternating(first: Usage, second: Usage) -> Script {
  stages: List<Stage> = [Stage { start: 0, per_tick: first }, Stage { start: 1, per_tick: second }]
  parts: List<Part> = [:repeat(Repeat { start: 0, period: 2, stages })]
  Script { tick_ms: 100, roles: [Role { parent: none, start: 0, end: 7, parts }] }
}

fn busy(cpu_us: [Amount]) -> Script { solo(cpu_us.map(amount => Usage { cpu_us: amount })) }

test "a stage in a repeat is corrected once, from all of its rounds" {
  script = alternating(Usage { cpu_us: 500 }, Usage { cpu_us: 50 })
  tuner = Tuner.new(Trial { script, measured: busy([400, 90, 400, 60, 400, 60, 800]), error: 0 })
  expect tuner.propose(busy([900, 10, 500, 20, 500, 60, 500]))
    == alternating(Usage { cpu_us: 600 }, Usage { cpu_us: 10 })
}

test "in a repeat, only the stage that covers the peak tick is aimed at the peak" {
  holds = [100, 10, 100, 10, 140, 40, 100].map(size => Usage { memory_bytes: size * mib })
  script = alternating(Usage { memory_bytes: 140 * mib }, Usage { memory_bytes: 20 * mib })
  measured = alternating(Usage { memory_bytes: 150 * mib }, Usage { memory_bytes: 30 * mib })
  expect Tuner.new(Trial { script, measured, error: 0 }).propose(solo(holds))
    == alternating(Usage { memory_bytes: 136 * mib }, Usage { memory_bytes: 10 * mib })
}

test "a proposal has the same repeats and stages, each aimed at all of its ticks" (score: Score) {
  script = rhythmic_family(score, [])
  recording = busy(List.filled_by(script.tick_count(), tick => 1000 * tick * tick))
  proposed = Tuner.new(Trial { script, measured: script, error: 0 }).propose(recording).roles[0]
  expect proposed.with_amounts((_, _) => Usage {})
    == script.roles[0].with_amounts((_, _) => Usage {})
  for stage in listed_stages(proposed) {
    expect stage.per_tick == mean_of(recording.roles[0], stage.ticks)
  }
}

// The rounds measure these many MiB too much in every process, which may be far more than an actor
// needs for itself. Each is kept, which is the worst that the errors could do.
test "whatever is measured, a tuned draft's memory cap covers its recording's peak" (
  root: Sketch,
  others: List<Sketch>,
  extra: Level,
  excesses: List<u8>,
) {
  recording = family(root, others)
  peak = memory_curve(recording).max() else panic("there's a tick")
  var script = drafting.draft(recording, 1 + extra)
  for excess in excesses {
    measured = Script {
      ..script,
      roles: script.roles.map(role => with_more_memory(role, Int(excess) * mib)),
    }

    script = Tuner.new(Trial { script, measured, error: 0 }).propose(recording)
    expect footprint.smallest_caps(script).memory >= peak
  }
}

fn with_more_memory(role: Role, bytes: Amount) -> Role {
  role.with_amounts((_, per_tick) => Usage {
    ..per_tick,
    memory_bytes: per_tick.memory_bytes + bytes,
  })
}
