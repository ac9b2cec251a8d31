// Merges neighboring runs of ticks that are alike, which is how a draft gets its stages.
import ./curves
import ./scripts { Role, Tick, TickMs }
import ./usage { Resource }

pub type StageLimit = Int where it >= 1

// A merge that costs less than this only smooths out noise. It's what it would cost to flatten one
// tick that stands out by 15% of the process's peak.
pub const noise_cost = 0.15 * 0.15

// A machine can catch up on late work, but not on memory that it lacks, so memory keeps more
// detail.
table weight(resource: Resource) -> F64 {
  :memory                         => 5.0
  :processor or :reads or :writes => 1.0
}

// Each resource's amount, as a weighted share of the process's peak.
pub type Levels = [F64; 4]

pub fn memory_level(levels: Levels) -> F64 { levels[Int(Resource.memory)] }

// The square of how far apart they are.
pub fn distance(first: Levels, second: Levels) -> F64 {
  var total = 0.0
  for index, level in first { total += (level - second[index]).powi(2) }
  total
}

// A stage in the making, with the mean of the ticks that it covers. One that's fenced is never
// merged into the one before it.
pub data Span { start: Tick, ticks: Tick, levels: Levels, is_fenced: Bool = false }

// Returns a span for each stage, with any repeats written out. Starts count from the process's
// birth.
pub fn spans_of(role: Role, tick_ms: TickMs) -> List<Span> {
  tops = Resource.all.map(
    resource => max(F64(role.peak(resource)), 5.0 * curves.negligible(resource, tick_ms))
  )

  var spans = List<Span>()
  role.write_out((start, end, per_tick) => {
    var levels = [0.0; 4]
    for at, resource in Resource.all {
      levels[at] = weight(resource) * F64(per_tick.amount(resource)) / tops[at]
    }

    spans.push(Span { start: start - role.start, ticks: end - start, levels })
  })

  spans
}

// Returns the levels of each tick.
pub fn spread(spans: [Span]) -> List<Levels> {
  var ticks = List<Levels>()
  for span in spans { ticks.grow_by(span.ticks, span.levels) }
  ticks
}

// Cuts the ticks into rounds, and returns the mean of each place in a round.
pub fn mean_round(ticks: [Levels], period: Tick) -> List<Levels> {
  require 0 < period <= ticks.size

  var means = copy ticks[..period]
  for start in period..ticks.size by period {
    share = 1.0 / F64(start / period + 1)
    for at, levels in ticks[start..min(start + period, ticks.size)] {
      means[at] = moved_toward(means[at], levels, share)
    }
  }

  means
}

fn moved_toward(take levels: Levels, other: Levels, share: F64) -> Levels {
  for index, level in other { levels[index] += (level - levels[index]) * share }
  levels
}

// Returns the spans of the mean round, from `start` on. Each has its ticks in all of the rounds.
pub fn fold(ticks: [Levels], period: Tick, start: Tick) -> List<Span> {
  means = mean_round(ticks, period)
  each_tick = List.filled_by(period, at => Span {
    start: start + at,
    ticks: (ticks.size - at).ceil_div(period),
    levels: means[at],
  })

  merge_neighbors(each_tick, 0.0, 1)
}

pub fn merge_noise(take spans: List<Span>) -> List<Span> { merge_alike(spans, Int.max_value()) }

// Makes the merges that cost up to `allowed_cost`, in spans that have had those up to half of it.
pub fn coarsen(take spans: List<Span>, allowed_cost: F64) -> List<Span> {
  for share in [0.64, 0.8, 1.0] { spans = merge_neighbors(spans, share * allowed_cost, 1) }
  spans
}

// Returns how few the fences let the spans be merged into.
pub fn fewest_left(spans: [Span]) -> Int { 1 + spans[1..].count(span => span.is_fenced) }

pub fn merge_alike(take spans: List<Span>, max_stages: StageLimit) -> List<Span> {
  require fewest_left(spans) <= max_stages
  claim result.size <= max_stages

  // The allowed cost rises gradually, so that the most alike are merged first.
  var allowed_cost = noise_cost / 1000.0
  while allowed_cost <= noise_cost or spans.size > max_stages {
    fewest = if allowed_cost <= noise_cost { 1 } else { max_stages }
    spans = merge_neighbors(spans, allowed_cost, fewest)
    allowed_cost *= 1.25
  }

  spans
}

// Stops at `fewest` spans, since all of a rhythm's merges cost about the same.
fn merge_neighbors(spans: [Span], allowed_cost: F64, fewest: Int) -> List<Span> {
  var merged = List<Span>(), current = spans[0], count = spans.size
  for next in spans[1..] {
    if count > fewest and merge_cost(current, next) <= allowed_cost and not next.is_fenced {
      current = merge(current, next)
      count -= 1
    } else {
      merged.push(current)
      current = next
    }
  }

  merged.push(current)
  merged
}

// The squared error that a merge adds, as in Ward's method of clustering.
fn merge_cost(first: Span, second: Span) -> F64 {
  (a, b) = (F64(first.ticks), F64(second.ticks))
  distance(first.levels, second.levels) * a * b / (a + b)
}

fn merge(first: Span, second: Span) -> Span {
  ticks = first.ticks + second.ticks
  Span {
    ..first,
    ticks,
    levels: moved_toward(first.levels, second.levels, F64(second.ticks) / F64(ticks)),
  }
}
