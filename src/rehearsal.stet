// Plays a script again and again, and keeps the adjustments that bring it closer to its recording.
import system
import ./conductor { Performance }
import ./curves { Curves }
import ./footprint { Caps }
import ./peaks { keeps_peak }
import ./report
import ./script_file
import ./scripts { Script, differs_only_in_amounts, is_same_family }
import ./tuning { Trial, Tuner }

// How far a playback was from the recording.
spec fn error_of(performance: Performance, recording: Script) -> Int {
  curves.mean_mismatch(Curves.of(recording), performance.curves())
}

// Whether the latest playback was closer to the recording than every one before it.
spec fn is_latest_the_closest(recording: Script) -> Bool {
  plays = conductor.play.calls
  last conductor.play returned latest and every at in 0..plays.size - 1 {
    plays[at].result is some(earlier) and error_of(latest, recording) < error_of(earlier, recording)
  }
}

// The best script so far is always in `out`, so an interruption loses only one round.
pub fn tune(script: Script, recording: Script, caps: Caps, rounds: Size, out: Path) {
  // The script as it came is played first, and everything is played under the user's caps.
  claim before conductor.play(played, allowed) {
    allowed == caps and (conductor.play called or played == script)
  }

  // A script is saved only if it has just been played, with a smaller error than any before.
  claim before script_file.save(path, saved) {
    identical(path, out)
      and last conductor.play(saved, _) returned _
      and is_latest_the_closest(recording)
  }

  // Nothing that was played did better than the script that the user is left with.
  claim if succeeds {
    any conductor.play(played, _) returned best {
      last script_file.save(_, played) returned _ and every conductor.play(_, _) returned other {
        error_of(best, recording) <= error_of(other, recording)
      }
    }
  }

  claim before script_file.save(_, saved) { is_same_family(saved, script) }
  claim before script_file.save(_, saved) { differs_only_in_amounts(saved, script) }

  // No number of rounds wears away the peak that a draft kept.
  claim before script_file.save(_, saved) {
    if keeps_peak(script, recording) { keeps_peak(saved, recording) }
  }

  conductor.check_caps(script, caps)  // A very long script's curves alone could pass the cap.
  target = Curves.of(recording)
  (first, first_curves) = try_out(script, target, caps)
  var tuner = Tuner.new(first), best_curves = first_curves
  script_file.save(out, script)
  Console.print("as drafted: error {report.percent(tuner.best.error)}")

  for round in 1..=rounds {
    invariant every conductor.play(_, _) returned other {
      tuner.best.error <= error_of(other, recording)
    }

    invariant every call in conductor.play.calls {
      call.result is some(other) and tuner.best.error <= error_of(other, recording)
    }

    invariant any conductor.play(played, _) returned best {
      played == tuner.best.script and error_of(best, recording) == tuner.best.error
    }

    invariant last script_file.save(_, tuner.best.script) returned _
    invariant differs_only_in_amounts(tuner.best.script, script)
    invariant if keeps_peak(script, recording) { keeps_peak(tuner.best.script, recording) }

    proposal = tuner.propose(recording)
    if not caps.cover(footprint.smallest_caps(proposal)) {
      tuner.shorten_step()
      Console.print("round {round}: over a cap, so not played")
      continue
    }

    (trial, played) = try_out(proposal, target, caps)
    outcome = "round {round}: error {report.percent(trial.error)}"
    if tuner.consider(trial) {
      script_file.save(out, tuner.best.script)
      best_curves = played
      Console.print("{outcome}, kept")
    } else {
      Console.print("{outcome}, dropped")
    }
  }

  Console.print(report.comparison(target, "recorded", best_curves, "played"))
}

fn try_out(script: Script, target: Curves, caps: Caps) -> (Trial, Curves) {
  performance = conductor.play(script, caps)
  played = performance.curves()
  (
    Trial { script, measured: performance.measured, error: curves.mean_mismatch(target, played) },
    played,
  )
}
