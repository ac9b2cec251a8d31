// Chooses which rhythms become repeats, and where each starts and ends. Here, ticks count from the
// process's birth.
//
// A plan costs the squared error that it leaves, plus a price for each stage. Three searches each
// find the cheapest plans at their own prices, and the caller judges those by their real error.
import ./rhythms { Rhythm }
import ./scripts { Tick }
import ./spans {
  Levels, Span, StageLimit, coarsen, distance, fold, memory_level, merge_noise, noise_cost,
}

// The ticks `start..end` of a process's life are a repeat if they have a period, and otherwise
// plain stages.
pub data Section { start: Tick, end: Tick, period: Tick? = none }

// Plain stages are like a single round.
pub fn Section.round_ticks(self) -> Tick { @period else (@end - @start) }

// The sections are in order, and cover the process's life.
pub data Plan { sections: List<Section> }

// Whether it has a repeat, and could be merged down to the limit.
fn Plan.is_worth_trying(self, max_stages: StageLimit) -> Bool {
  repeats = @sections.count(section => section.period is not none)
  repeats > 0 and @sections.size + repeats <= max_stages
}

// Returns the most promising plans. No repeat in them flattens the `kept_peak` tick, which is from
// `peaks.to_set_apart`.
pub fn propose(
  ticks: [Levels],
  exact: [Rhythm],
  rough: [Rhythm],
  max_stages: StageLimit,
  kept_peak: Tick?,
) -> List<Plan> {
  if exact.is_empty() and rough.is_empty() { return [] }

  problem = Problem { ticks, plain: plain_spans(ticks, kept_peak), kept_peak, max_stages }
  var plans = problem.by_rising_price(exact + rough)
  for plan in problem.closest(exact) + problem.shortest(exact) { _ = plans.push_unique(plan) }
  plans
}

// What the searches share. `plain` is all of the ticks as plain stages.
data Problem { ticks: [Levels], plain: List<Span>, kept_peak: Tick?, max_stages: StageLimit }

// Returns the whole life as plain stages, with the peak set apart as `plateau` will do it.
fn plain_spans(ticks: [Levels], kept_peak: Tick?) -> List<Span> {
  var spans = fold(ticks, ticks.size, 0)
  if kept_peak is some(peak_tick) {
    is_lower = spans.map(span => memory_level(span.levels) < memory_level(ticks[peak_tick]))
    at = spans.partition_point(span => span.start <= peak_tick) - 1
    if is_lower[..at].find_last(true) is some(before) { spans[before + 1].is_fenced = true }
    if is_lower[at..].find(true) is some(after) { spans[at + after].is_fenced = true }
  }

  merge_noise(spans)
}

// Returns the stretches that a repeat may lie in, in order of start.
fn Problem.usable(self, rhythms: [Rhythm]) -> List<Rhythm> {
  var found = List<Rhythm>()
  for rhythm in rhythms {
    if not rhythm.has_changes() { continue }
    match @kept_peak {
      some(peak_tick) => found.append(rhythm.sparing_peak(@ticks, peak_tick))
      none => found.push(rhythm)
    }
  }

  found.sort_by_int(rhythm => rhythm.start)
  found
}

// A plan that's a little too large may still be the best once it's been merged down.
const plans_to_try = 3

// Raises the price until a plan has few enough stages, and returns the last few, the smallest
// first. A stage always has to gain more than noise, so that spare ones aren't spent on following
// that.
fn Problem.by_rising_price(self, found: [Rhythm]) -> List<Plan> {
  var plain = @plain, rhythms = @usable(found)
  var plans = List<Plan>(), stage_price = noise_cost
  while not rhythms.is_empty() {
    (plan, stages) = cheapest(@ticks, plain, rhythms, stage_price)
    if plan.is_worth_trying(@max_stages) { _ = plans.push_unique(plan) }
    if stages <= @max_stages { break }

    stage_price *= 2.0
    plain = coarsen(plain, stage_price)
    for edit rhythm in rhythms { rhythm.round = coarsen(rhythm.round, stage_price) }
    rhythms.retain(rhythm => rhythm.has_changes())
  }

  plans.last_items(plans_to_try).reversed()
}

// Returns the plan that loses nothing but noise, if there's room for it. At any real price a small
// event is passed over, since the round after it has to be said again.
fn Problem.closest(self, exact: [Rhythm]) -> List<Plan> {
  token_price = noise_cost / 1000.0  // It only decides between plans that are about as close.
  @cheapest_if_it_fits(exact, token_price)
}

// Returns the plan with the fewest stages, if there's room for it. A round without its noise may
// lack the stages that will set the peak apart, so the other searches' plans can turn out too long.
// Here the rounds keep every change, so no plan loses more than noise.
fn Problem.shortest(self, exact: [Rhythm]) -> List<Plan> {
  prohibitive_price = F64(@ticks.size)  // It's more than noise in every tick could cost.
  @cheapest_if_it_fits(exact.map(rhythm => rhythm.with_every_change(@ticks)), prohibitive_price)
}

fn Problem.cheapest_if_it_fits(self, rhythms: [Rhythm], stage_price: F64) -> List<Plan> {
  (plan, stages) = cheapest(@ticks, @plain, @usable(rhythms), stage_price)
  if stages <= @max_stages and plan.is_worth_trying(@max_stages) { [plan] } else { [] }
}

// A way to cover the ticks so far. It knows only its last section, which begins in `start`.
data Route { cost: F64, stages: Int, start: Tick, period: Tick? }

// Returns the route with a new section after it.
fn Route.then(self, start: Tick, period: Tick?, stages: Int, stage_price: F64) -> Route {
  Route { cost: @cost + F64(stages) * stage_price, stages: @stages + stages, start, period }
}

// Also returns how many stages the plan has. `plain` is the whole life as plain stages, and the
// rhythms are in order of start.
fn cheapest(ticks: [Levels], plain: [Span], rhythms: [Rhythm], stage_price: F64) -> (Plan, Int) {
  // The cheapest route up to each tick, and the cheapest so far that ends in plain stages.
  var routes: List<Route> = [Route { cost: 0.0, stages: 0, start: 0, period: none }]
  var unrepeated = routes[0], next_span = 0
  var followers = List<Follower>(), next_rhythm = 0
  for tick, levels in ticks {
    if plain.get(next_span)?.start == tick {
      unrepeated = unrepeated.then(unrepeated.start, none, 1, stage_price)
      next_span += 1
    }

    afresh = routes[tick].then(tick, none, 1, stage_price)
    if afresh.cost < unrepeated.cost { unrepeated = afresh }
    unrepeated.cost += distance(levels, plain[next_span - 1].levels)

    while rhythms.get(next_rhythm)?.start == tick {
      followers.push(Follower.new(rhythms[next_rhythm]))
      next_rhythm += 1
    }

    var best = unrepeated
    for edit follower in followers {
      route = follower.step(routes[tick], tick, levels, stage_price) else continue
      if route.cost < best.cost { best = route }
    }

    routes.push(best)
    followers.retain(follower => follower.rhythm.end > tick + 1)
  }

  (traced_back(routes), routes[ticks.size].stages)
}

fn traced_back(routes: [Route]) -> Plan {
  var sections = List<Section>(), end = routes.size - 1
  while end > 0 {
    sections.push(Section { start: routes[end].start, end, period: routes[end].period })
    end = routes[end].start
  }

  Plan { sections: sections.reversed() }
}

// Goes along one rhythm, and keeps the cheapest route that ends in a repeat of it. Its routes'
// costs leave out `error`, so that they needn't all be changed in each tick.
type Follower {
  rhythm: read Rhythm,
  place: Tick,                    // in the round
  span: Size,                     // the one that covers that place
  error: F64 = 0.0,               // what the rhythm has left since its start
  young: Deque<Route> = Deque(),  // whose repeats don't have two whole rounds yet
  best: Route? = none,
}

fn Follower.new(rhythm: Rhythm) -> Follower {
  place = (rhythm.start - rhythm.origin).floor_mod(rhythm.period)
  Follower { rhythm, place, span: rhythm.round.partition_point(span => span.start <= place) - 1 }
}

// Takes the cheapest route up to the tick, and returns its own that goes through the tick.
fn Follower.step(edit self, before: Route, tick: Tick, levels: Levels, stage_price: F64) -> Route? {
  (round, period) = (@rhythm.round[..], @rhythm.period)

  // A repeat that starts in the middle of a span has a stage for each piece of it.
  stages = if round[@span].start == @place { round.size } else { round.size + 1 }
  started = before.then(tick, period, stages, stage_price)
  @young.push_back(Route { ..started, cost: started.cost - @error })
  if @young.size == 2 * period and @young.pop_front() is some(grown) {
    if @best is not some(best) or grown.cost < best.cost { @best = grown }
  }

  @error += distance(levels, round[@span].levels)
  @place += 1
  if @place == period {
    @place = 0
    @span = 0
  } else if round.get(@span + 1)?.start == @place {
    @span += 1
  }

  @best.map(route => Route { ..route, cost: route.cost + @error })
}
