import ./curves { Curves }
import ./samples { solo, steady }
import ./usage { mib }

// Plays on a machine that multiplies processor time by `factor`, and adds 3 MiB to each process.
fn trial_on(factor: Int, script: Script, recording: Script) -> Trial {
  measured = solo(script.roles[0].stages.map(stage => Usage {
    cpu_us: stage.per_tick.cpu_us * factor,
    memory_bytes: stage.per_tick.memory_bytes + 3 * mib,
  }))

  Trial { script, measured, error: curves.mean_mismatch(Curves.of(recording), Curves.of(measured)) }
}

fn verdicts(factor: Int, recorded: Usage) -> (List<Bool>, Usage) {
  recording = solo([recorded])
  var tuner = Tuner.new(trial_on(factor, recording, recording)), kept = List<Bool>()
  for _ in 0..3 {
    kept.push(tuner.consider(trial_on(factor, tuner.propose(recording), recording)))
  }

  (kept, tuner.best.script.roles[0].stages[0].per_tick)
}

test "the player's own memory is taken off, and a tie isn't kept" {
  expect verdicts(1, Usage { memory_bytes: 10 * mib })
    == ([true, false, false], Usage { memory_bytes: 7 * mib })
}

test "a process that's smaller than an actor asks for nothing" {
  expect verdicts(1, Usage { memory_bytes: mib }) == ([true, false, false], Usage {})
}

test "a correction that overshoots is dropped, and a smaller one is tried" {
  recording = solo([Usage { cpu_us: 60_000 }])
  var tuner = Tuner.new(trial_on(4, solo([Usage { cpu_us: 10_000 }]), recording))
  expect not tuner.consider(trial_on(4, tuner.propose(recording), recording))
  expect tuner.consider(trial_on(4, tuner.propose(recording), recording))
  expect tuner.best.script == solo([Usage { cpu_us: 20_000 }])
}

test "a stage that holds the peak is aimed at the peak, and not at its mean" {
  recording = solo([Usage { memory_bytes: 20 * mib }, Usage { memory_bytes: 420 * mib }])
  tuner = Tuner.new(Trial { script: flat(420 * mib), measured: flat(422 * mib), error: 0 })
  expect tuner.propose(recording) == flat(418 * mib)
}

fn flat(memory_bytes: Amount) -> Script {
  Script { tick_ms: 100, roles: [steady(none, 0, 2, Usage { memory_bytes })] }
}
