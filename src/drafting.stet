// Reduces a recording to a compact script, by merging neighboring stages that are alike, and by
// saying once what comes round again and again.
import ./condensing { is_draft_of }
import ./curves { Curves, Mismatch }
import ./exact_rhythms
import ./peaks
import ./plans
import ./rough_rhythms
import ./scripts { Role, Script, Tick, TickMs, is_same_family }
import ./spans { StageLimit, spans_of, spread }

pub fn draft(recording: Script, max_stages: StageLimit) -> Script {
  claim is_same_family(result, recording)
  claim every role in result.roles { role.exact_stage_count() <= max_stages }

  // A draft's peak memory is never below its recording's.
  claim any top in 0..recording.tick_count() {
    every tick in 0..recording.tick_count() { recording.memory_at(tick) <= result.memory_at(top) }
  }

  claim peaks.keeps_peak(result, recording)

  // Repeats never make a draft worse, and change nothing unless they make it better.
  claim result == without_repeats(recording, max_stages)
    or error_of(result, recording) < error_of(without_repeats(recording, max_stages), recording)

  peak_tick = peaks.peak_tick(recording)
  plain = without_repeats(recording, max_stages)
  var roles = List<Role>()
  for at, role in recording.roles {
    invariant are_drafts(roles, recording.roles[..at], max_stages, peak_tick)

    roles.push(improved(plain.roles[at], role, recording.tick_ms, max_stages, peak_tick))
  }

  proof peaks.sums_in_order(recording.roles, roles, peak_tick)
  if roles == plain.roles { return plain }

  // One process's error can cancel another's, so a gain for each may be a loss for the family.
  rhythmic = Script { tick_ms: recording.tick_ms, roles }
  if error_of(rhythmic, recording) < error_of(plain, recording) { rhythmic } else { plain }
}

spec fn are_drafts(drafts: [Role], roles: [Role], max_stages: StageLimit, peak_tick: Tick) -> Bool {
  drafts.size == roles.size
    and every at in 0..roles.size { is_draft_of(drafts[at], roles[at], max_stages, peak_tick) }
}

fn error_of(script: Script, recording: Script) -> Mismatch {
  curves.mean_mismatch(Curves.of(recording), Curves.of(script))
}

pub fn without_repeats(recording: Script, max_stages: StageLimit) -> Script {
  claim is_same_family(result, recording)
  claim every role in result.roles { role.exact_stage_count() <= max_stages }

  // Its peak memory is never below its recording's either.
  claim any top in 0..recording.tick_count() {
    every tick in 0..recording.tick_count() { recording.memory_at(tick) <= result.memory_at(top) }
  }

  claim peaks.keeps_peak(result, recording)
  claim are_drafts(result.roles, recording.roles, max_stages, peaks.peak_tick(recording))

  peak_tick = peaks.peak_tick(recording)
  var roles = List<Role>()
  for role in recording.roles {
    roles.push(condensing.without_repeats(role, recording.tick_ms, max_stages, peak_tick))
  }

  proof peaks.sums_in_order(recording.roles, roles, peak_tick)
  Script { tick_ms: recording.tick_ms, roles }
}

// Returns a draft of the process with repeats, if one is closer to its recording than `plain` is.
fn improved(
  plain: Role,
  role: Role,
  tick_ms: TickMs,
  max_stages: StageLimit,
  peak_tick: Tick,
) -> Role {
  claim if is_draft_of(plain, role, max_stages, peak_tick) {
    is_draft_of(result, role, max_stages, peak_tick)
  }

  if plain.parts == role.parts { return plain }
  target = Curves.of_role(role, tick_ms)
  var best = plain, least_error = curves.mean_mismatch(target, Curves.of_role(plain, tick_ms))
  if least_error == 0 { return plain }

  ticks = spread(spans_of(role, tick_ms))
  kept_peak = peaks.to_set_apart(role, max_stages, peak_tick)
  (exact, rough) = (exact_rhythms.find(ticks), rough_rhythms.find(ticks))
  for plan in plans.propose(ticks, exact, rough, max_stages, kept_peak) {
    candidate = condensing.by_plan(role, ticks, plan, max_stages, peak_tick) else continue
    error = curves.mean_mismatch(target, Curves.of_role(candidate, tick_ms))
    if error < least_error and candidate.has_repeats() {
      best = candidate
      least_error = error
    }
  }

  best
}
