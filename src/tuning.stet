// Corrects a script by the difference between its recording and what its playback measured.
import ./curves { Mismatch }
import ./footprint { least_actor_bytes }
import ./peaks { keeps_peak }
import ./scripts { Role, Script, Stage, Tick, is_same_family }
import ./usage { Amount, Usage, max_amount }

// A script, what was measured when it was played, and how far that was from the recording.
pub data Trial { script: Script, measured: Script, error: Mismatch }

pub type Tuner { pub readonly best: Trial, step_percent: Percent = 100 }
  // Nothing replaces the best trial but one with a smaller error.
  claim every method { @best.error < old @best.error or identical(@best, old @best) }

type Percent = Int where 1 <= it <= 100

pub fn Tuner.new(take first: Trial) -> Tuner { Tuner { best: first } }

pub fn Tuner.propose(self, recording: Script) -> Script {
  require recording.has_family_of(@best.script), @best.measured.has_family_of(@best.script)
  claim is_same_family(result, recording)
  claim if keeps_peak(@best.script, recording) { keeps_peak(result, recording) }

  script = @best.script
  peak_tick = peaks.peak_tick(recording)
  roles = List.filled_by(
    script.roles.size,
    at => corrected_role(
      script.roles[at],
      recording.roles[at],
      @best.measured.roles[at],
      @step_percent,
      peak_tick,
    ),
  )
  Script { tick_ms: script.tick_ms, roles }
}

// Returns whether the trial was kept.
pub fn Tuner.consider(edit self, take trial: Trial) -> Bool {
  claim result == (old trial.error < old @best.error)
  claim identical(@best, if result { old trial } else { old @best })

  if trial.error >= @best.error {
    @shorten_step()
    return false
  }

  @best = trial
  true
}

// Makes the next proposal more cautious than the last.
pub fn Tuner.shorten_step(edit self) { @step_percent = @step_percent.ceil_div(2) }

fn corrected_role(
  role: Role,
  recorded: Role,
  measured: Role,
  step_percent: Percent,
  peak_tick: Tick,
) -> Role {
  claim result.parent == role.parent and result.start == role.start and result.end == role.end
  claim result.memory_at(peak_tick)
    >= min(role.memory_at(peak_tick), recorded.memory_at(peak_tick) - least_actor_bytes)

  var stages = List<Stage>()
  for index, stage in role.stages {
    invariant stages.size == index and every at in 0..index {
      stages[at].start == role.stages[at].start
        and if role.stages[at].start <= peak_tick < role.stage_end(at) {
          stages[at].per_tick.memory_bytes >= min(
            role.stages[at].per_tick.memory_bytes,
            recorded.memory_at(peak_tick) - least_actor_bytes,
          )
        }
    }

    end = role.stage_end(index)
    wanted = peaks.stage_usage(recorded, stage.start, end, peak_tick)
    got = measured.mean(stage.start, end)
    var per_tick = Usage.filled_by(
      resource => corrected(
        stage.per_tick.amount(resource),
        wanted.amount(resource),
        got.amount(resource),
        step_percent,
      )
    )

    // Whatever was measured, no more comes off the peak than the memory cap adds back for an actor.
    if stage.start <= peak_tick < end {
      least = min(stage.per_tick.memory_bytes, recorded.memory_at(peak_tick) - least_actor_bytes)
      per_tick.memory_bytes = max(per_tick.memory_bytes, least)
    }

    stages.push(Stage { start: stage.start, per_tick })
  }

  Role { parent: role.parent, start: role.start, end: role.end, stages }
}

// An actor that's asked for nothing may still use too much, and there's no asking for less.
fn corrected(asked: Amount, wanted: Amount, got: Amount, step_percent: Percent) -> Amount {
  claim if got <= wanted {
    asked <= result <= asked + wanted - got
  } else {
    asked + wanted - got <= result <= asked
  }

  (asked + (wanted - got) * step_percent / 100).clamp(0, max_amount)
}
