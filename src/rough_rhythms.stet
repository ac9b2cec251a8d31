// Finds rhythms whose rounds differ a little.
//
// A rhythm may fill a process's life or only a moment of it, so this looks through overlapping
// windows of every size, the largest first. It only has to come near a rhythm's start and end,
// since a plan finds those.
import ./correlation { Correlator }
import ./rhythms { Rhythm }
import ./scripts { Tick }
import ./spans { Levels, distance, mean_round, noise_cost }

const smallest_window = 8

// The ticks `start..end`, and their mean round.
data Fit { start: Tick, end: Tick, round: List<Levels> }

fn Fit.of(ticks: [Levels], start: Tick, end: Tick, period: Tick) -> Fit {
  Fit { start, end, round: mean_round(ticks[start..end], period) }
}

// Returns the squared error that its round leaves in some of its ticks.
fn Fit.error_in(self, ticks: [Levels], start: Tick, end: Tick) -> F64 {
  var error = 0.0, place = (start - @start) % @round.size
  for levels in ticks[start..end] {
    error += distance(levels, @round[place])
    place = if place + 1 == @round.size { 0 } else { place + 1 }
  }

  error
}

pub fn find(ticks: [Levels]) -> List<Rhythm> {
  var found = List<Rhythm>(), larger = Map<Tick, List<Fit>>()
  for size in window_sizes(ticks.size) {
    correlator = Correlator.new(size)
    var fits = List<Fit>()
    for start in window_starts(ticks.size, size) {
      fits.append(look_through(ticks, start, start + size, correlator, larger))
    }

    for fit in take fits {
      period = fit.round.size

      // The rhythm may well go on past its window.
      found.push(Rhythm {
        ..Rhythm.of(ticks, fit.start, fit.end, period),
        start: max(fit.start - size, 0),
        end: min(fit.end + size, ticks.size),
      })

      larger.get_or_insert(period, []).push(fit)
    }
  }

  found
}

// The whole life, and then powers of two, which suit the correlator best.
fn window_sizes(ticks: Size) -> List<Size> {
  var sizes = List<Size>(), size = smallest_window
  while size < ticks {
    sizes.push(size)
    size *= 2
  }

  sizes.push(ticks)
  sizes.reversed()
}

// Each window overlaps half of the next, and the last one ends with the process.
fn window_starts(ticks: Size, size: Size) -> List<Int> {
  step = size.ceil_div(2)
  List.filled_by((ticks - size).ceil_div(step) + 1, at => min(at * step, ticks - size))
}

// Returns the rounds that fit the window clearly better than any shorter one, and than the same
// period did in a larger window. `larger` has those by period, in the order that they were found.
fn look_through(
  ticks: [Levels],
  start: Tick,
  end: Tick,
  correlator: Correlator,
  larger: Map<Tick, List<Fit>>,
) -> List<Fit> {
  flat = Fit.of(ticks, start, end, 1)
  var found = List<Fit>(), least_error = flat.error_in(ticks, start, end)
  if least_error <= noise_cost { return found }

  for period in likely_periods(correlator.by_lag(ticks[start..end], flat.round[0])) {
    fit = Fit.of(ticks, start, end, period)
    error = fit.error_in(ticks, start, end)
    to_beat = error + chance_gain(error, end - start, period)
    if least_error <= to_beat { continue }

    least_error = error
    around = larger.get(period)?.last_where(other => other.start <= start and end <= other.end)
    if around is not some(other) or other.error_in(ticks, start, end) > to_beat { found.push(fit) }
  }

  found
}

// A mean round fits one round's worth of any noise. This is well above what that could gain.
fn chance_gain(error: F64, ticks: Size, period: Tick) -> F64 {
  noise_per_tick = error / F64(ticks - period)
  max(F64(2 * period + 20) * noise_per_tick, noise_cost)
}

// Returns the period that fits best, and before it those of its divisors that have much of its
// strength, since two rounds of a rhythm fit as well as one.
fn likely_periods(by_lag: [F64]) -> List<Tick> {
  // This is about half of the squared error that each period's mean round would explain.
  strengths = List.filled_by(by_lag.size / 2 + 1, period => {
    if period < 2 { return 0.0 }
    var total = 0.0
    for lag in period..by_lag.size by period { total += by_lag[lag] }
    total * F64(period) / F64(by_lag.size)
  })

  best = strengths.find_max_by(strength => strength) else panic("there's a strength for 0")
  var periods = List<Tick>()
  for period in 2..=best {
    if best % period == 0 and strengths[period] >= strengths[best] / 4.0 { periods.push(period) }
  }

  periods
}
