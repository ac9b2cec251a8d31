// Reduces one process to a few stages, within the sections that it's given.
//
// Sections, spans and `kept_peak` count from the process's birth, as they do in a plan. Roles and
// `peak_tick` count from the script's start. Only `outline_of` and `ticks_at` add the birth.
import ./peaks
import ./plans { Plan, Section }
import ./scripts { Coverage, Part, Repeat, Role, Stage, Tick, TickMs, has_same_stages }
import ./spans { Levels, Span, StageLimit, fewest_left, fold, merge_alike, spans_of }
import ./usage { Amount, Usage }

// What a process's draft has to keep to, with repeats or without.
pub spec fn is_draft_of(draft: Role, role: Role, max_stages: StageLimit, peak_tick: Tick) -> Bool {
  draft.parent == role.parent
    and draft.start == role.start
    and draft.end == role.end
    and draft.exact_stage_count() <= max_stages
    and draft.memory_at(peak_tick) >= role.memory_at(peak_tick)
}

pub fn without_repeats(
  role: Role,
  tick_ms: TickMs,
  max_stages: StageLimit,
  peak_tick: Tick,
) -> Role {
  claim is_draft_of(result, role, max_stages, peak_tick)

  life = Section { start: 0, end: role.end - role.start }
  condense(role, [life], spans_of(role, tick_ms), max_stages, peak_tick)
    else panic("three stages can set any peak apart")
}

// `ticks` has the process's levels. Returns none if the plan leaves no way to keep the mean memory.
pub fn by_plan(
  role: Role,
  ticks: [Levels],
  plan: Plan,
  max_stages: StageLimit,
  peak_tick: Tick,
) -> Role? {
  claim if result is some(draft) { is_draft_of(draft, role, max_stages, peak_tick) }

  var folded = List<Span>()
  for section in plan.sections {
    var round = fold(ticks[section.start..section.end], section.round_ticks(), section.start)
    round[0].is_fenced = true
    folded.append(round)
  }

  condense(role, plan.sections, folded, max_stages, peak_tick)
}

// The spans of a repeat are those of its first round.
fn condense(
  role: Role,
  sections: [Section],
  take spans: List<Span>,
  max_stages: StageLimit,
  peak_tick: Tick,
) -> Role? {
  claim if result is some(draft) { is_draft_of(draft, role, max_stages, peak_tick) }

  var outline = outline_of(role, sections, merge_alike(spans, max_stages))
  held = role.memory_at(peak_tick)
  if peaks.to_set_apart(role, max_stages, peak_tick) is some(kept_peak)
      and outline.coverage_at(peak_tick) is some(ticks)
      and flattens(role, ticks, held) {
    section =
      sections.first_where(section => kept_peak < section.end) else panic("the process is alive")
    fences = try plateau(role, section, kept_peak, held)
    for edit span in spans { span.is_fenced = span.is_fenced or fences.has(span.start) }
    if fewest_left(spans) > max_stages { return none }
    outline = outline_of(role, sections, merge_alike(spans, max_stages))
  }

  filled_in(outline, role, peak_tick)
}

fn filled_in(outline: Role, role: Role, peak_tick: Tick) -> Role {
  require outline.start == role.start and outline.end == role.end
  claim has_same_stages(result, outline)
    and result.exact_stage_count() == outline.exact_stage_count()
  claim result.memory_at(peak_tick) >= role.memory_at(peak_tick)

  outline.with_amounts((ticks, _) => peaks.stage_usage(role.mean(ticks), role, ticks, peak_tick))
}

// Returns the process with a stage for each span, and no amounts yet. A repeat that has been merged
// into one span is just a stage.
fn outline_of(role: Role, sections: [Section], spans: [Span]) -> Role {
  claim result.parent == role.parent and result.start == role.start and result.end == role.end
  claim result.exact_stage_count() <= spans.size

  var parts = List<Part>(), used = 0
  for section in sections {
    invariant 0 <= used <= spans.size and parts.sum(part => part.stage_count()) == used

    own = spans[used..][..spans[used..].partition_point(span => span.start < section.end)]
    if section.period is some(period) and own.size >= 2 {
      stages = own.map(span => Stage { start: span.start - section.start, per_tick: Usage {} })
      parts.push(:repeat(Repeat { start: role.start + section.start, period, stages }))
    } else {
      for at, span in own {
        invariant parts.sum(part => part.stage_count()) == used + at

        parts.push(:stage(Stage { start: role.start + span.start, per_tick: Usage {} }))
      }
    }

    used += own.size
  }

  Role { name: none, parent: role.parent, start: role.start, end: role.end, parts }
}

// Whether the mean memory of the ticks is less than what the process `held` in the peak tick.
fn flattens(role: Role, ticks: Coverage, held: Amount) -> Bool {
  role.mean(ticks).memory_bytes < held
}

// Returns the start and the end, in the section's first round, of the places around the peak's that
// don't flatten it. Returns none if even its own does, by its ticks in the other rounds.
fn plateau(role: Role, section: Section, kept_peak: Tick, held: Amount) -> [Tick; 2]? {
  place = (kept_peak - section.start) % section.round_ticks()
  if flattens(role, ticks_at(role, section, place), held) { return none }

  var from = place, to = place + 1
  while from > 0 and not flattens(role, ticks_at(role, section, from - 1), held) { from -= 1 }
  while to < section.round_ticks() and not flattens(role, ticks_at(role, section, to), held) {
    to += 1
  }

  [section.start + from, section.start + to]
}

// Returns the role's ticks that are at this place in each of the section's rounds.
fn ticks_at(role: Role, section: Section, place: Tick) -> Coverage {
  (start, end) = (role.start + section.start, role.start + section.end)
  Coverage { start, end, period: section.round_ticks(), from: place, to: place + 1 }
}
