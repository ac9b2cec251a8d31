// Reduces one process to a few stages, within the sections that it's given.
import ./peaks
import ./plans { Plan, Section }
import ./scripts { Coverage, Part, Repeat, Role, Stage, Tick, TickMs, has_same_stages }
import ./spans { Levels, Span, StageLimit, fewest_left, fold, merge_alike, spans_of }
import ./usage { Usage }

// What a process's draft has to keep to, with repeats or without.
pub spec fn is_draft_of(draft: Role, role: Role, max_stages: StageLimit, peak_tick: Tick) -> Bool {
  draft.parent == role.parent
    and draft.start == role.start
    and draft.end == role.end
    and draft.exact_stage_count() <= max_stages
    and draft.memory_at(peak_tick) >= role.memory_at(peak_tick)
}

pub fn without_repeats(
  role: Role,
  tick_ms: TickMs,
  max_stages: StageLimit,
  peak_tick: Tick,
) -> Role {
  claim is_draft_of(result, role, max_stages, peak_tick)

  life = Section { start: role.start, end: role.end }
  condense(role, [life], spans_of(role, tick_ms), max_stages, peak_tick)
    else panic("three stages can set any peak apart")
}

// `ticks` has the process's levels. Returns none if the plan leaves no way to keep the mean memory.
pub fn by_plan(
  role: Role,
  ticks: [Levels],
  plan: Plan,
  max_stages: StageLimit,
  peak_tick: Tick,
) -> Role? {
  claim if result is some(draft) { is_draft_of(draft, role, max_stages, peak_tick) }

  var sections = List<Section>(), folded = List<Span>()
  for section in plan.sections {
    start = role.start + section.start
    sections.push(Section { ..section, start, end: role.start + section.end })
    var round = fold(ticks[section.start..section.end], section.round_ticks(), start)
    round[0].is_fenced = true
    folded.append(round)
  }

  condense(role, sections, folded, max_stages, peak_tick)
}

// The spans of a repeat are those of its first round.
fn condense(
  role: Role,
  sections: [Section],
  take spans: List<Span>,
  max_stages: StageLimit,
  peak_tick: Tick,
) -> Role? {
  claim if result is some(draft) { is_draft_of(draft, role, max_stages, peak_tick) }

  var outline = outline_of(role, sections, merge_alike(spans, max_stages))

  // Raising a stage to the peak would raise the process's mean. It takes three stages to be sure of
  // avoiding that: one for the peak, and one on each side of it.
  if max_stages >= 3
      and outline.coverage_at(peak_tick) is some(ticks)
      and flattens(role, ticks, peak_tick) {
    section =
      sections.first_where(section => peak_tick < section.end) else panic("the process is alive")
    fences = try plateau(role, section, peak_tick)
    for edit span in spans { span.is_fenced = span.is_fenced or fences.has(span.start) }
    if fewest_left(spans) > max_stages { return none }
    outline = outline_of(role, sections, merge_alike(spans, max_stages))
  }

  filled_in(outline, role, peak_tick)
}

fn filled_in(outline: Role, role: Role, peak_tick: Tick) -> Role {
  require outline.start == role.start and outline.end == role.end
  claim has_same_stages(result, outline)
    and result.exact_stage_count() == outline.exact_stage_count()
  claim result.memory_at(peak_tick) >= role.memory_at(peak_tick)

  outline.with_amounts((ticks, _) => peaks.stage_usage(role.mean(ticks), role, ticks, peak_tick))
}

// Returns the process with a stage for each span, and no amounts yet. A repeat that has been merged
// into one span is just a stage.
fn outline_of(role: Role, sections: [Section], spans: [Span]) -> Role {
  claim result.parent == role.parent and result.start == role.start and result.end == role.end
  claim result.exact_stage_count() <= spans.size

  var parts = List<Part>(), used = 0
  for section in sections {
    invariant 0 <= used <= spans.size and parts.sum(part => part.stage_count()) == used

    own = spans[used..][..spans[used..].partition_point(span => span.start < section.end)]
    if section.period is some(period) and own.size >= 2 {
      stages = own.map(span => Stage { start: span.start - section.start, per_tick: Usage {} })
      parts.push(:repeat(Repeat { start: section.start, period, stages }))
    } else {
      for at, span in own {
        invariant parts.sum(part => part.stage_count()) == used + at

        parts.push(:stage(Stage { start: span.start, per_tick: Usage {} }))
      }
    }

    used += own.size
  }

  Role { name: none, parent: role.parent, start: role.start, end: role.end, parts }
}

// Whether the mean memory of the ticks is less than the process held in the peak tick.
fn flattens(role: Role, ticks: Coverage, peak_tick: Tick) -> Bool {
  role.mean(ticks).memory_bytes < role.memory_at(peak_tick)
}

// Returns the start and the end, in the section's first round, of the places around the peak tick's
// that don't flatten it. Returns none if even its own does, by its ticks in the other rounds.
fn plateau(role: Role, section: Section, peak_tick: Tick) -> [Tick; 2]? {
  place = (peak_tick - section.start) % section.round_ticks()
  if flattens(role, section.ticks_at(place), peak_tick) { return none }

  var from = place, to = place + 1
  while from > 0 and not flattens(role, section.ticks_at(from - 1), peak_tick) { from -= 1 }
  while to < section.round_ticks() and not flattens(role, section.ticks_at(to), peak_tick) {
    to += 1
  }

  [section.start + from, section.start + to]
}
