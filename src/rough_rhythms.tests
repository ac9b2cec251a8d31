import random

// Two busy ticks in each round, and noise in every tick.
fn beating(edit rng: random.Rng, ticks: Int, period: Int) -> List<Levels> {
  List.filled_by(ticks, tick => {
    [(if tick % period < 2 { 0.9 } else { 0.0 }) + 0.1 * rng.float(), 0.0, 0.0, 0.0]
  })
}

test "noise has no rhythm" {
  var rng = random.new(1)
  expect not find(beating(edit rng, 2000, 1)).any(rhythm => rhythm.has_changes())
}

// By chance, a small window may still seem to have a round of its own.
test "a steady rhythm is found once, and not again in each window or as several rounds" {
  var rng = random.new(2)
  found = find(beating(edit rng, 2000, 23)).filter(rhythm => rhythm.period % 23 == 0)
  expect (found[0].start, found[0].end, found[0].period) == (0, 2000, 23)
  expect found[1..].sum(rhythm => rhythm.end - rhythm.start) < 500
}

test "a brief rhythm is found beside a long one" {
  var rng = random.new(3)
  found = find(beating(edit rng, 3000, 20) + beating(edit rng, 70, 7) + beating(edit rng, 900, 20))
  expect found.any(rhythm => rhythm.period == 7 and rhythm.start <= 3000 and rhythm.end >= 3070)
}

test "windows cover the whole life, and none goes past it" (count: u8) {
  ticks = 1 + count % 200
  for size in window_sizes(ticks) {
    starts = window_starts(ticks, size)
    expect starts.first() == 0 and starts.last() == ticks - size
    for at in 1..starts.size { expect 0 < starts[at] - starts[at - 1] <= size.ceil_div(2) }
  }
}
