// Finds every stretch of ticks in which two or more rounds are exactly alike.
import ./rhythms { Rhythm }
import ./scripts { Tick }
import ./spans { Levels }

// Each is as long as it can be, and is given once, with its shortest round.
pub fn find(ticks: [Levels]) -> List<Rhythm> {
  hashes = Hashes.of(ticks)
  var found = List<Rhythm>(), seen = Set<(Tick, Tick)>()
  for period in 1..=ticks.size / 2 {
    // If there are two rounds, one of these probes is in the first.
    var probe = 0
    while probe + period < ticks.size {
      twin = probe + period
      ahead = longest(ticks.size - twin, size => hashes.agree(probe, twin, size))
      behind = longest(probe, size => hashes.agree(probe - size, twin - size, size))
      (start, end) = (probe - behind, twin + ahead)

      // With a period of 1, nothing changes. Noting that keeps out the longer periods that fit too.
      if behind + ahead >= period and seen.add((start, end)) and period > 1 {
        found.push(Rhythm.of(ticks, start, end, period))
      }

      probe += (ahead / period + 1) * period
    }
  }

  found
}

// Returns the largest size up to `limit` that fits, given that all smaller ones do. It's quickest
// when that's small.
fn longest(limit: Size, fits: fn(Size) -> Bool) -> Size {
  var size = 0, step = 1
  while size + step <= limit and fits(size + step) {
    size += step
    step *= 2
  }

  while step > 1 {
    step /= 2
    if size + step <= limit and fits(size + step) { size += step }
  }

  size
}

// Compares two stretches of any length in one step, by a rolling hash. A false match would only
// suggest a poor rhythm, since each is judged by its real ticks.
type Hashes { of_first: List<u64>, powers: List<u64> }

const base: u64 = 0x9E37_79B9_7F4A_7C15

fn Hashes.of(ticks: [Levels]) -> Hashes {
  var of_first: List<u64> = [0], powers: List<u64> = [1]
  for at, levels in ticks {
    of_first.push(of_first[at] *% base +% scrambled(levels))
    powers.push(powers[at] *% base)
  }

  Hashes { of_first, powers }
}

fn scrambled(levels: Levels) -> u64 {
  var hash: u64 = 0
  for level in levels {
    hash = (hash ^ level.bits()) *% base
    hash ^= hash >> 32
  }

  hash
}

fn Hashes.agree(self, first: Size, second: Size, size: Size) -> Bool {
  @of_first[first + size] -% @of_first[second + size]
    == (@of_first[first] -% @of_first[second]) *% @powers[size]
}
