// Chooses which rhythms become repeats, and where each starts and ends. Here, ticks count from the
// process's birth.
//
// A plan costs the squared error that it leaves, plus a price for each stage. The cheapest plan is
// found for ever higher prices, until one has few enough stages.
import ./rhythms { Rhythm }
import ./scripts { Coverage, Tick }
import ./spans {
  Levels, Span, StageLimit, coarsen, distance, fold, memory_level, merge_noise, noise_cost,
}

// The ticks `start..end` are a repeat if they have a period, and otherwise plain stages.
pub data Section { start: Tick, end: Tick, period: Tick? = none }

// Plain stages are like a single round.
pub fn Section.round_ticks(self) -> Tick { @period else (@end - @start) }

// Returns the ticks that are at this place in each round.
pub fn Section.ticks_at(self, place: Tick) -> Coverage {
  Coverage { start: @start, end: @end, period: @round_ticks(), from: place, to: place + 1 }
}

// The sections are in order, and cover the process's life.
pub data Plan { sections: List<Section> }

// Whether it has a repeat, and could be merged down to the limit.
fn Plan.is_worth_trying(self, max_stages: StageLimit) -> Bool {
  repeats = @sections.count(section => section.period is not none)
  repeats > 0 and @sections.size + repeats <= max_stages
}

// Returns the most promising plans. No repeat in them flattens the `kept_peak` tick.
pub fn propose(
  ticks: [Levels],
  exact: [Rhythm],
  rough: [Rhythm],
  max_stages: StageLimit,
  kept_peak: Tick?,
) -> List<Plan> {
  if exact.is_empty() and rough.is_empty() { return [] }

  plain = plain_spans(ticks, kept_peak)
  var plans = by_rising_price(ticks, plain, usable(exact + rough, ticks, kept_peak), max_stages)

  // Those pass over a small event, since the round after it has to be said again. So if there's
  // room to lose nothing but noise, that's tried too.
  closest = cheapest(ticks, plain, usable(exact, ticks, kept_peak), noise_cost / 1000.0)

  // A round without its noise may lack the stages that will set the peak apart, so those plans can
  // turn out too long. With whole rounds none loses more than noise, and the shortest is what fits.
  whole = exact.map(rhythm => rhythm.with_every_change(ticks))
  shortest = cheapest(ticks, plain, usable(whole, ticks, kept_peak), F64(ticks.size))
  for (plan, stages) in [closest, shortest] {
    if stages <= max_stages and plan.is_worth_trying(max_stages) { _ = plans.push_unique(plan) }
  }

  plans
}

// Returns the whole life as plain stages, with the peak set apart as a draft would.
fn plain_spans(ticks: [Levels], kept_peak: Tick?) -> List<Span> {
  var spans = fold(ticks, ticks.size, 0)
  if kept_peak is some(peak_tick) {
    is_lower = spans.map(span => memory_level(span.levels) < memory_level(ticks[peak_tick]))
    at = spans.partition_point(span => span.start <= peak_tick) - 1
    if is_lower[..at].find_last(true) is some(before) { spans[before + 1].is_fenced = true }
    if is_lower[at..].find(true) is some(after) { spans[at + after].is_fenced = true }
  }

  merge_noise(spans)
}

// Returns the stretches that a repeat may lie in, in order of start.
fn usable(rhythms: [Rhythm], ticks: [Levels], kept_peak: Tick?) -> List<Rhythm> {
  var found = List<Rhythm>()
  for rhythm in rhythms {
    if not rhythm.has_changes() { continue }
    match kept_peak {
      some(peak_tick) => found.append(rhythm.sparing_peak(ticks, peak_tick))
      none => found.push(rhythm)
    }
  }

  found.sort_by_int(rhythm => rhythm.start)
  found
}

// A plan that's a little too large may still be the best once it's been merged down.
const plans_to_try = 3

// Returns the last few plans, the smallest first. A stage always has to gain more than noise, so
// that spare ones aren't spent on following that.
fn by_rising_price(
  ticks: [Levels],
  take plain: List<Span>,
  take rhythms: List<Rhythm>,
  max_stages: StageLimit,
) -> List<Plan> {
  var plans = List<Plan>(), stage_price = noise_cost
  while not rhythms.is_empty() {
    (plan, stages) = cheapest(ticks, plain, rhythms, stage_price)
    if plan.is_worth_trying(max_stages) { _ = plans.push_unique(plan) }
    if stages <= max_stages { break }

    stage_price *= 2.0
    plain = coarsen(plain, stage_price)
    for edit rhythm in rhythms { rhythm.round = coarsen(rhythm.round, stage_price) }
    rhythms.retain(rhythm => rhythm.has_changes())
  }

  plans.last_items(plans_to_try).reversed()
}

// A way to cover the ticks so far. It knows only its last section, which begins in `start`.
data Route { cost: F64, stages: Int, start: Tick, period: Tick? }

// Returns the route with a new section after it.
fn Route.then(self, start: Tick, period: Tick?, stages: Int, stage_price: F64) -> Route {
  Route { cost: @cost + F64(stages) * stage_price, stages: @stages + stages, start, period }
}

// Also returns how many stages the plan has. `plain` is the whole life as plain stages, and the
// rhythms are in order of start.
fn cheapest(ticks: [Levels], plain: [Span], rhythms: [Rhythm], stage_price: F64) -> (Plan, Int) {
  // The cheapest route up to each tick, and the cheapest so far that ends in plain stages.
  var routes: List<Route> = [Route { cost: 0.0, stages: 0, start: 0, period: none }]
  var unrepeated = routes[0], next_span = 0
  var followers = List<Follower>(), next_rhythm = 0
  for tick, levels in ticks {
    if plain.get(next_span)?.start == tick {
      unrepeated = unrepeated.then(unrepeated.start, none, 1, stage_price)
      next_span += 1
    }

    afresh = routes[tick].then(tick, none, 1, stage_price)
    if afresh.cost < unrepeated.cost { unrepeated = afresh }
    unrepeated.cost += distance(levels, plain[next_span - 1].levels)

    while rhythms.get(next_rhythm)?.start == tick {
      followers.push(Follower.new(rhythms[next_rhythm]))
      next_rhythm += 1
    }

    var best = unrepeated
    for edit follower in followers {
      route = follower.step(routes[tick], tick, levels, stage_price) else continue
      if route.cost < best.cost { best = route }
    }

    routes.push(best)
    followers.retain(follower => follower.rhythm.end > tick + 1)
  }

  (traced_back(routes), routes[ticks.size].stages)
}

fn traced_back(routes: [Route]) -> Plan {
  var sections = List<Section>(), end = routes.size - 1
  while end > 0 {
    sections.push(Section { start: routes[end].start, end, period: routes[end].period })
    end = routes[end].start
  }

  Plan { sections: sections.reversed() }
}

// Goes along one rhythm, and keeps the cheapest route that ends in a repeat of it. Its routes'
// costs leave out `error`, so that they needn't all be changed in each tick.
type Follower {
  rhythm: read Rhythm,
  place: Tick,                    // in the round
  span: Size,                     // the one that covers that place
  error: F64 = 0.0,               // what the rhythm has left since its start
  young: Deque<Route> = Deque(),  // whose repeats don't have two whole rounds yet
  best: Route? = none,
}

fn Follower.new(rhythm: Rhythm) -> Follower {
  place = (rhythm.start - rhythm.origin).floor_mod(rhythm.period)
  Follower { rhythm, place, span: rhythm.round.partition_point(span => span.start <= place) - 1 }
}

// Takes the cheapest route up to the tick, and returns its own that goes through the tick.
fn Follower.step(edit self, before: Route, tick: Tick, levels: Levels, stage_price: F64) -> Route? {
  (round, period) = (@rhythm.round[..], @rhythm.period)

  // A repeat that starts in the middle of a span has a stage for each piece of it.
  stages = if round[@span].start == @place { round.size } else { round.size + 1 }
  started = before.then(tick, period, stages, stage_price)
  @young.push_back(Route { ..started, cost: started.cost - @error })
  if @young.size == 2 * period and @young.pop_front() is some(grown) {
    if @best is not some(best) or grown.cost < best.cost { @best = grown }
  }

  @error += distance(levels, round[@span].levels)
  @place += 1
  if @place == period {
    @place = 0
    @span = 0
  } else if round.get(@span + 1)?.start == @place {
    @span += 1
  }

  @best.map(route => Route { ..route, cost: route.cost + @error })
}
