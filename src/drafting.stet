// Reduces a recording to a compact script, by merging neighboring stages that are alike.
import ./curves
import ./peaks
import ./scripts { Coverage, Part, Role, Script, Stage, Tick, TickMs, is_same_family }
import ./usage { Resource }

pub type StageLimit = Int where it >= 1

// A merge that costs less than this only smooths out noise. It's what it would cost to flatten one
// tick that stands out by 15% of the process's peak.
const noise_cost = 0.15 * 0.15

// A machine can catch up on late work, but not on memory that it lacks, so memory keeps more
// detail.
table weight(resource: Resource) -> F64 {
  :memory                         => 5.0
  :processor or :reads or :writes => 1.0
}

pub fn draft(recording: Script, max_stages: StageLimit) -> Script {
  claim is_same_family(result, recording)
  claim every role in result.roles { role.stage_count() <= max_stages }

  // A draft's peak memory is never below its recording's.
  claim any top in 0..recording.tick_count() {
    every tick in 0..recording.tick_count() { recording.memory_at(tick) <= result.memory_at(top) }
  }

  claim peaks.keeps_peak(result, recording)

  peak_tick = peaks.peak_tick(recording)
  roles = recording.roles.map(role => condense(role, recording.tick_ms, max_stages, peak_tick))
  proof peaks.sums_in_order(recording.roles, roles, peak_tick)
  Script { tick_ms: recording.tick_ms, roles }
}

fn condense(role: Role, tick_ms: TickMs, max_stages: StageLimit, peak_tick: Tick) -> Role {
  claim result.parent == role.parent and result.start == role.start and result.end == role.end
  claim result.stage_count() <= max_stages
  claim result.memory_at(peak_tick) >= role.memory_at(peak_tick)

  var spans = merge_alike(spans_of(role, tick_ms), max_stages, fences: [])

  // Raising a stage to the peak would raise the process's mean. It takes three stages to be sure of
  // avoiding that: one for the peak, and one on each side of it.
  if max_stages >= 3 and spans.any(span => span.flattens(role, peak_tick)) {
    spans = merge_alike(spans_of(role, tick_ms), max_stages, fences: plateau(role, peak_tick))
  }

  parts = List.filled_by(spans.size, at => {
    (start, end) = (spans[at].start, spans.get(at + 1)?.start else role.end)
    Part.stage(Stage {
      start,
      per_tick: peaks.stage_usage(role, Coverage.once(start, end), peak_tick),
    })
  })

  Role { parent: role.parent, start: role.start, end: role.end, parts }
}

// Returns the start and the end of the ticks around this one in which the process holds no less.
fn plateau(role: Role, tick: Tick) -> [Tick; 2] {
  held = role.memory_at(tick)
  var start = tick, end = tick + 1
  while start > role.start and role.memory_at(start - 1) >= held { start -= 1 }
  while end < role.end and role.memory_at(end) >= held { end += 1 }
  [start, end]
}

// No merge crosses one of the `fences`, so there have to be fewer of those than `max_stages`.
fn merge_alike(take spans: List<Span>, max_stages: StageLimit, fences: [Tick]) -> List<Span> {
  require fences.size < max_stages

  // The allowed cost rises gradually, so that the most alike are merged first.
  var allowed_cost = noise_cost / 1000.0
  while allowed_cost <= noise_cost or spans.size > max_stages {
    fewest = if allowed_cost <= noise_cost { 1 } else { max_stages }
    spans = merge_neighbors(spans, allowed_cost, fewest, fences)
    allowed_cost *= 1.25
  }

  spans
}

// A run of ticks, with the mean of each resource as a weighted share of the process's peak.
data Span { start: Tick, end: Tick, levels: [F64; 4] }

fn spans_of(role: Role, tick_ms: TickMs) -> List<Span> {
  tops = Resource.all.map(
    resource => max(F64(role.peak(resource)), 5.0 * curves.negligible(resource, tick_ms))
  )

  var spans = List<Span>()
  role.write_out((start, end, per_tick) => {
    var levels = [0.0; 4]
    for at, resource in Resource.all {
      levels[at] = weight(resource) * F64(per_tick.amount(resource)) / tops[at]
    }

    spans.push(Span { start, end, levels })
  })

  spans
}

// Stops at `fewest` spans, since all of a rhythm's merges cost about the same.
fn merge_neighbors(spans: [Span], allowed_cost: F64, fewest: Int, fences: [Tick]) -> List<Span> {
  var merged = List<Span>(), current = spans[0], count = spans.size
  for next in spans[1..] {
    if count > fewest and merge_cost(current, next) <= allowed_cost and not fences.has(next.start) {
      current = merge(current, next)
      count -= 1
    } else {
      merged.push(current)
      current = next
    }
  }

  merged.push(current)
  merged
}

fn Span.ticks(self) -> F64 { F64(@end - @start) }

// Whether the span covers the tick, and its mean memory is less than the process held then.
fn Span.flattens(self, role: Role, tick: Tick) -> Bool {
  @start <= tick < @end
    and role.mean(Coverage.once(@start, @end)).memory_bytes < role.memory_at(tick)
}

// The squared error that a merge adds, as in Ward's method of clustering.
fn merge_cost(first: Span, second: Span) -> F64 {
  var distance = 0.0
  for index, level in first.levels { distance += (level - second.levels[index]).powi(2) }
  distance * first.ticks() * second.ticks() / (first.ticks() + second.ticks())
}

fn merge(first: Span, second: Span) -> Span {
  var both = Span { ..first, end: second.end }
  share = second.ticks() / both.ticks()
  for index, level in second.levels { both.levels[index] += (level - first.levels[index]) * share }
  both
}
