// Reduces a recording to a compact script, by merging neighboring stages that are alike.
import ./peaks
import ./scripts { Coverage, Part, Role, Script, Stage, Tick, TickMs, is_same_family }
import ./spans { Span, StageLimit, merge_alike, spans_of }
import ./usage { Usage }

pub fn draft(recording: Script, max_stages: StageLimit) -> Script {
  claim is_same_family(result, recording)
  claim every role in result.roles { role.stage_count() <= max_stages }

  // A draft's peak memory is never below its recording's.
  claim any top in 0..recording.tick_count() {
    every tick in 0..recording.tick_count() { recording.memory_at(tick) <= result.memory_at(top) }
  }

  claim peaks.keeps_peak(result, recording)

  peak_tick = peaks.peak_tick(recording)
  roles = recording.roles.map(role => condense(role, recording.tick_ms, max_stages, peak_tick))
  proof peaks.sums_in_order(recording.roles, roles, peak_tick)
  Script { tick_ms: recording.tick_ms, roles }
}

fn condense(role: Role, tick_ms: TickMs, max_stages: StageLimit, peak_tick: Tick) -> Role {
  claim result.parent == role.parent and result.start == role.start and result.end == role.end
  claim result.stage_count() <= max_stages
  claim result.memory_at(peak_tick) >= role.memory_at(peak_tick)

  var recorded = spans_of(role, tick_ms)
  var outline = outline_of(role, merge_alike(recorded, max_stages))

  // Raising a stage to the peak would raise the process's mean. It takes three stages to be sure of
  // avoiding that: one for the peak, and one on each side of it.
  if max_stages >= 3
      and outline.coverage_at(peak_tick) is some(ticks)
      and flattens(role, ticks, peak_tick) {
    fences = plateau(role, peak_tick)
    for edit span in recorded { span.is_fenced = fences.has(span.start) }
    outline = outline_of(role, merge_alike(recorded, max_stages))
  }

  outline.with_amounts((ticks, _) => peaks.stage_usage(role, ticks, peak_tick))
}

// Returns the process with a stage for each span, and no amounts yet.
fn outline_of(role: Role, merged: [Span]) -> Role {
  parts = merged.map(span => Part.stage(Stage { start: span.start, per_tick: Usage {} }))
  Role { parent: role.parent, start: role.start, end: role.end, parts }
}

// Whether the mean memory of the ticks is less than the process held in the peak tick.
fn flattens(role: Role, ticks: Coverage, peak_tick: Tick) -> Bool {
  role.mean(ticks).memory_bytes < role.memory_at(peak_tick)
}

// Returns the start and the end of the ticks around this one in which the process holds no less.
fn plateau(role: Role, tick: Tick) -> [Tick; 2] {
  held = role.memory_at(tick)
  var start = tick, end = tick + 1
  while start > role.start and role.memory_at(start - 1) >= held { start -= 1 }
  while end < role.end and role.memory_at(end) >= held { end += 1 }
  [start, end]
}
