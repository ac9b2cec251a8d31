// The supplier sizes memory by a script, so drafting and tuning both keep its recording's peak.
import ./scripts { Role, Script, Tick }
import ./usage { Usage }

// Returns the first tick in which the whole family's memory is highest.
pub fn peak_tick(recording: Script) -> Tick {
  claim result < recording.tick_count()
  claim every tick in 0..recording.tick_count() {
    recording.memory_at(tick) <= recording.memory_at(result)
  }

  claim every tick in 0..result { recording.memory_at(tick) < recording.memory_at(result) }

  var totals = List.filled(recording.tick_count(), i128(0))
  for at, role in recording.roles {
    invariant every tick in 0..totals.size {
      totals[tick] == recording.roles[..at].sum(elder => elder.memory_at(tick))
    }

    add_memory(edit totals, role)
  }

  totals.find_max_by(total => total) else panic("a script has a tick")
}

fn add_memory(edit totals: [i128], role: Role) {
  claim every tick in 0..totals.size { totals[tick] == (old totals)[tick] + role.memory_at(tick) }

  for tick in role.start..role.end { totals[tick] += role.memory_at(tick) }
}

// Returns what a stage that covers the ticks `start..end` should use in each of them.
pub fn stage_usage(recorded: Role, start: Tick, end: Tick, peak_tick: Tick) -> Usage {
  claim if start <= peak_tick < end { result.memory_bytes >= recorded.memory_at(peak_tick) }

  mean = recorded.mean(start, end)
  if not (start <= peak_tick < end) { return mean }
  Usage { ..mean, memory_bytes: max(mean.memory_bytes, recorded.memory_at(peak_tick)) }
}

pub proof fn sums_in_order(lower: [Role], higher: [Role], tick: Int) {
  require lower.size == higher.size
  require every at in 0..lower.size { lower[at].memory_at(tick) <= higher[at].memory_at(tick) }
  claim lower.sum(role => role.memory_at(tick)) <= higher.sum(role => role.memory_at(tick))

  if lower.size > 0 {
    sums_in_order(lower[..lower.size - 1], higher[..lower.size - 1], tick)
  }
}
