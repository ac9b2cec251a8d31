// Plays a script again and again, and keeps the adjustments that bring it closer to its recording.
import system
import ./conductor
import ./curves { Curves }
import ./footprint { Caps }
import ./report
import ./script_file
import ./scripts { Script }
import ./tuning { Trial, Tuner }

// The best script so far is always in `out`, so an interruption loses only one round.
pub fn tune(script: Script, recording: Script, caps: Caps, rounds: Size, out: Path) {
  // After the script as it came, one is saved only when its trial has just been kept.
  claim before script_file.save(_, saved) {
    identical(saved, script) or last Tuner.consider returned true
  }

  conductor.check_caps(script, caps)  // A very long script's curves alone could pass the cap.
  target = Curves.of(recording)
  (first, first_curves) = try_out(script, target, caps)
  var tuner = Tuner.new(first), best_curves = first_curves
  script_file.save(out, script)
  Console.print("as drafted: error {report.percent(tuner.best.error)}")

  for round in 1..=rounds {
    proposal = tuner.propose(recording)
    if not caps.cover(footprint.peak(proposal)) {
      tuner.shorten_step()
      Console.print("round {round}: over a cap, so not played")
      continue
    }

    (trial, played) = try_out(proposal, target, caps)
    outcome = "round {round}: error {report.percent(trial.error)}"
    if tuner.consider(trial) {
      script_file.save(out, tuner.best.script)
      best_curves = played
      Console.print("{outcome}, kept")
    } else {
      Console.print("{outcome}, dropped")
    }
  }

  Console.print(report.comparison(target, "recorded", best_curves, "played"))
}

fn try_out(script: Script, target: Curves, caps: Caps) -> (Trial, Curves) {
  performance = conductor.play(script, caps)
  played = performance.curves()
  (
    Trial { script, measured: performance.measured, error: curves.mean_mismatch(target, played) },
    played,
  )
}
