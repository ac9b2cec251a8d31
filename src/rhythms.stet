// A rhythm is a stretch of a process's life that might be drafted as a repeat. Here, ticks count
// from the process's birth.
import ./scripts { Tick }
import ./spans { Levels, Span, distance, fold, mean_round, memory_level, merge_noise }

// In `start..end`, the process is roughly like `round`, which begins in `origin` and every `period`
// ticks before and after it.
pub data Rhythm { start: Tick, end: Tick, period: Tick, origin: Tick, round: List<Span> }

// Returns the mean of the rounds in `start..end`, without its noise.
pub fn Rhythm.of(ticks: [Levels], start: Tick, end: Tick, period: Tick) -> Rhythm {
  require 0 < period and start + 2 * period <= end <= ticks.size

  // A round's first span can't be merged with its last, so it begins with the sharpest change.
  means = mean_round(ticks[start..end], period)
  changes = List.filled_by(period, at => distance(means[at], means[(at + period - 1) % period]))
  origin = start + (changes.find_max_by(change => change) else panic("a round has a tick"))
  Rhythm { start, end, period, origin, round: merge_noise(fold(ticks[origin..end], period, 0)) }
}

// Returns it with a span for every change in its round, even if that's within the noise. Its rounds
// have to be exactly alike.
pub fn Rhythm.with_every_change(self, ticks: [Levels]) -> Rhythm {
  Rhythm { ..self, round: fold(ticks[@origin..][..@period], @period, 0) }
}

// Whether its round still has the two stages that a repeat needs.
pub fn Rhythm.has_changes(self) -> Bool { @round.size >= 2 }

// Returns the stretches of it in which a repeat wouldn't flatten the peak tick: before that tick,
// after it, and across it as far as every round holds as much memory there.
pub fn Rhythm.sparing_peak(self, ticks: [Levels], peak_tick: Tick) -> List<Rhythm> {
  if not (@start <= peak_tick < @end) { return [self] }

  held = memory_level(ticks[peak_tick])
  var earlier = peak_tick - @period, later = peak_tick + @period
  while earlier >= @start and memory_level(ticks[earlier]) >= held { earlier -= @period }
  while later < @end and memory_level(ticks[later]) >= held { later += @period }
  if earlier < @start and later >= @end { return [self] }

  across = (max(earlier + 1, @start), min(later, @end))
  stretches: List<(Int, Int)> = [(@start, peak_tick), across, (peak_tick + 1, @end)]
  stretches
    .filter(((start, end)) => end - start >= 2 * @period)
    .map(((start, end)) => Rhythm { ..self, start, end })
}
