// Reduces a recording to a compact script, by merging neighboring stages that are alike.
import ./curves
import ./scripts { Role, Script, Stage, Tick, TickMs, is_same_family }
import ./usage { Resource }

pub type StageLimit = Int where it >= 1

// A merge that costs less than this only smooths out noise. It's what it would cost to flatten one
// tick that stands out by 15% of the process's peak.
const noise_cost = 0.15 * 0.15

// A machine can catch up on late work, but not on memory that it lacks, so memory keeps more
// detail.
table weight(resource: Resource) -> F64 {
  :memory                         => 5.0
  :processor or :reads or :writes => 1.0
}

pub fn draft(recording: Script, max_stages: StageLimit) -> Script {
  claim is_same_family(result, recording)
  claim every role in result.roles { role.stages.size <= max_stages }

  // A draft's peak memory is never below its recording's.
  claim any top in 0..recording.tick_count() {
    every tick in 0..recording.tick_count() { recording.memory_at(tick) <= result.memory_at(top) }
  }

  roles = recording.roles.map(role => condense(role, recording.tick_ms, max_stages))
  Script { tick_ms: recording.tick_ms, roles }
}

fn condense(role: Role, tick_ms: TickMs, max_stages: StageLimit) -> Role {
  claim result.parent == role.parent and result.start == role.start and result.end == role.end
  claim result.stages.size <= max_stages

  // The allowed cost rises gradually, so that the most alike are merged first.
  var spans = spans_of(role, tick_ms), allowed_cost = noise_cost / 1000.0
  while allowed_cost <= noise_cost or spans.size > max_stages {
    fewest = if allowed_cost <= noise_cost { 1 } else { max_stages }
    spans = merge_neighbors(spans, allowed_cost, fewest)
    allowed_cost *= 1.25
  }

  stages = spans.map(span => Stage { start: span.start, per_tick: role.mean(span.start, span.end) })
  Role { parent: role.parent, start: role.start, end: role.end, stages }
}

// A run of ticks, with the mean of each resource as a weighted share of the process's peak.
data Span { start: Tick, end: Tick, levels: [F64; 4] }

fn spans_of(role: Role, tick_ms: TickMs) -> List<Span> {
  var spans = List.filled_by(role.stages.size, index => Span {
    start: role.stages[index].start,
    end: role.stage_end(index),
    levels: [0.0; 4],
  })

  for resource in Resource.all {
    top = max(F64(role.peak(resource)), 5.0 * curves.negligible(resource, tick_ms))
    for index, stage in role.stages {
      spans[index].levels[Int(resource)] =
        weight(resource) * F64(stage.per_tick.amount(resource)) / top
    }
  }

  spans
}

// Stops at `fewest` spans, since all of a rhythm's merges cost about the same.
fn merge_neighbors(spans: [Span], allowed_cost: F64, fewest: Int) -> List<Span> {
  var merged = List<Span>(), current = spans[0], count = spans.size
  for next in spans[1..] {
    if count > fewest and merge_cost(current, next) <= allowed_cost {
      current = merge(current, next)
      count -= 1
    } else {
      merged.push(current)
      current = next
    }
  }

  merged.push(current)
  merged
}

fn Span.ticks(self) -> F64 { F64(@end - @start) }

// The squared error that a merge adds, as in Ward's method of clustering.
fn merge_cost(first: Span, second: Span) -> F64 {
  var distance = 0.0
  for index, level in first.levels { distance += (level - second.levels[index]).powi(2) }
  distance * first.ticks() * second.ticks() / (first.ticks() + second.ticks())
}

fn merge(first: Span, second: Span) -> Span {
  var both = Span { ..first, end: second.end }
  share = second.ticks() / both.ticks()
  for index, level in second.levels { both.levels[index] += (level - first.levels[index]) * share }
  both
}
