// Reduces a recording to a compact script, by merging neighboring stages that are alike.
import ./condensing
import ./peaks
import ./scripts { Script, is_same_family }
import ./spans { StageLimit }

pub fn draft(recording: Script, max_stages: StageLimit) -> Script {
  claim is_same_family(result, recording)
  claim every role in result.roles { role.stage_count() <= max_stages }

  // A draft's peak memory is never below its recording's.
  claim any top in 0..recording.tick_count() {
    every tick in 0..recording.tick_count() { recording.memory_at(tick) <= result.memory_at(top) }
  }

  claim peaks.keeps_peak(result, recording)

  peak_tick = peaks.peak_tick(recording)
  roles = recording.roles.map(
    role => condensing.without_repeats(role, recording.tick_ms, max_stages, peak_tick)
  )
  proof peaks.sums_in_order(recording.roles, roles, peak_tick)
  Script { tick_ms: recording.tick_ms, roles }
}
