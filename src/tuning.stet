// Corrects a script by the difference between its recording and what its playback measured.
import ./curves { Mismatch }
import ./footprint { least_actor_bytes }
import ./peaks { keeps_peak }
import ./scripts { Role, Script, Tick, differs_only_in_amounts, has_same_stages, is_same_family }
import ./usage { Amount, Usage, max_amount }

// A script, what was measured when it was played, and how far that was from the recording.
pub data Trial { script: Script, measured: Script, error: Mismatch }

pub type Tuner { pub readonly best: Trial, step_percent: Percent = 100 }
  // Nothing replaces the best trial but one with a smaller error.
  claim every method { @best.error < old @best.error or identical(@best, old @best) }

type Percent = Int where 1 <= it <= 100

pub fn Tuner.new(take first: Trial) -> Tuner { Tuner { best: first } }

pub fn Tuner.propose(self, recording: Script) -> Script {
  require recording.has_family_of(@best.script), @best.measured.has_family_of(@best.script)
  claim is_same_family(result, recording) and differs_only_in_amounts(result, @best.script)
  claim if keeps_peak(@best.script, recording) { keeps_peak(result, recording) }

  script = @best.script
  peak_tick = peaks.peak_tick(recording)
  roles = List.filled_by(
    script.roles.size,
    at => corrected_role(
      script.roles[at],
      recording.roles[at],
      @best.measured.roles[at],
      @step_percent,
      peak_tick,
    ),
  )
  Script { tick_ms: script.tick_ms, roles }
}

// Returns whether the trial was kept.
pub fn Tuner.consider(edit self, take trial: Trial) -> Bool {
  claim result == (old trial.error < old @best.error)
  claim identical(@best, if result { old trial } else { old @best })

  if trial.error >= @best.error {
    @shorten_step()
    return false
  }

  @best = trial
  true
}

// Makes the next proposal more cautious than the last.
pub fn Tuner.shorten_step(edit self) { @step_percent = @step_percent.ceil_div(2) }

fn corrected_role(
  role: Role,
  recorded: Role,
  measured: Role,
  step_percent: Percent,
  peak_tick: Tick,
) -> Role {
  claim has_same_stages(result, role)
  claim result.memory_at(peak_tick)
    >= min(role.memory_at(peak_tick), recorded.memory_at(peak_tick) - least_actor_bytes)

  role.with_amounts((ticks, asked) => {
    wanted = peaks.stage_usage(recorded.mean(ticks), recorded, ticks, peak_tick)
    got = measured.mean(ticks)
    var per_tick = Usage.filled_by(
      resource => corrected(
        asked.amount(resource),
        wanted.amount(resource),
        got.amount(resource),
        step_percent,
      )
    )

    // Whatever was measured, no more comes off the peak than the memory cap adds back for an actor.
    if ticks.has(peak_tick) {
      least = min(asked.memory_bytes, recorded.memory_at(peak_tick) - least_actor_bytes)
      per_tick.memory_bytes = max(per_tick.memory_bytes, least)
    }

    per_tick
  })
}

// An actor that's asked for nothing may still use too much, and there's no asking for less.
fn corrected(asked: Amount, wanted: Amount, got: Amount, step_percent: Percent) -> Amount {
  claim if got <= wanted {
    asked <= result <= asked + wanted - got
  } else {
    asked + wanted - got <= result <= asked
  }

  (asked + (wanted - got) * step_percent / 100).clamp(0, max_amount)
}
