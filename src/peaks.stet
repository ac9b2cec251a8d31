// The supplier sizes memory by a script, so drafting and tuning both keep its recording's peak.
import ./footprint { Caps, least_actor_bytes, stays_within }
import ./scripts { Coverage, Role, Script, Tick, is_same_family }
import ./spans { StageLimit }
import ./usage { Usage }

// Whether it's the first tick in which the whole family's memory is highest.
spec fn is_peak_tick(recording: Script, top: Int) -> Bool {
  0 <= top < recording.tick_count() and every tick in 0..recording.tick_count() {
    recording.memory_at(tick) < recording.memory_at(top)
      or recording.memory_at(tick) == recording.memory_at(top) and tick >= top
  }
}

pub fn peak_tick(recording: Script) -> Tick {
  claim is_peak_tick(recording, result)

  var totals = List.filled(recording.tick_count(), i128(0))
  for at, role in recording.roles {
    invariant every tick in 0..totals.size {
      totals[tick] == recording.roles[..at].sum(elder => elder.memory_at(tick))
    }

    add_memory(edit totals, role)
  }

  totals.find_max_by(total => total) else panic("a script has a tick")
}

fn add_memory(edit totals: [i128], role: Role) {
  claim every tick in 0..totals.size { totals[tick] == (old totals)[tick] + role.memory_at(tick) }

  for tick in role.start..role.end { totals[tick] += role.memory_at(tick) }
}

// Returns what a stage should use in each of the ticks that it covers, given their recorded mean.
pub fn stage_usage(mean: Usage, recorded: Role, ticks: Coverage, peak_tick: Tick) -> Usage {
  claim if ticks.has(peak_tick) { result.memory_bytes >= recorded.memory_at(peak_tick) }

  if not ticks.has(peak_tick) { return mean }
  Usage { ..mean, memory_bytes: max(mean.memory_bytes, recorded.memory_at(peak_tick)) }
}

// Returns the peak tick, counted from the process's birth, if its draft has to set that tick apart.
//
// Raising a stage to the peak, as `stage_usage` does, would raise the process's mean too. It takes
// three stages to be sure of avoiding that: one for the peak, and one on each side of it.
//
// Only `plateau`, in condensing.stet, really sets it apart, and a plan that leaves no way to is
// dropped there. Two others look ahead, so that the plans which get that far can be used:
// - `plain_spans`, in plans.stet, counts the plain stages that it will take.
// - `Rhythm.sparing_peak` keeps a repeat from averaging the peak with rounds that hold less.
pub fn to_set_apart(role: Role, max_stages: StageLimit, peak_tick: Tick) -> Tick? {
  if max_stages >= 3 and role.is_alive(peak_tick) { peak_tick - role.start } else { none }
}

pub proof fn sums_in_order(lower: [Role], higher: [Role], tick: Int) {
  require lower.size == higher.size
  require every at in 0..lower.size { lower[at].memory_at(tick) <= higher[at].memory_at(tick) }
  claim lower.sum(role => role.memory_at(tick)) <= higher.sum(role => role.memory_at(tick))

  if lower.size > 0 {
    sums_in_order(lower[..lower.size - 1], higher[..lower.size - 1], tick)
  }
}

// In the peak tick each process holds what it was recorded with, but for an actor's own memory.
pub spec fn keeps_peak(script: Script, recording: Script) -> Bool {
  is_same_family(script, recording) and any top in 0..recording.tick_count() {
    is_peak_tick(recording, top) and every at in 0..script.roles.size {
      script.roles[at].memory_at(top) + least_actor_bytes >= recording.roles[at].memory_at(top)
    }
  }
}

// Then no memory cap that it can be played under is below what was recorded in any tick.
pub proof fn cap_covers_recording(script: Script, recording: Script, caps: Caps) {
  require keeps_peak(script, recording), stays_within(script, caps)
  claim every tick in 0..recording.tick_count() { recording.memory_at(tick) <= caps.memory }

  prove every top in 0..recording.tick_count() {
    if is_peak_tick(recording, top) { recording.memory_at(top) <= caps.memory }
  } by {
    if is_peak_tick(recording, top) { footprint.cap_covers_tick(script, recording, caps, top) }
  }
}
