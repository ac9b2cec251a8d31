import ./fixtures { levels_of }

fn found_in(pattern: Str) -> List<(Int, Int, Int)> {
  find(levels_of(pattern)).map(rhythm => (Int(rhythm.start), Int(rhythm.end), Int(rhythm.period)))
}

expect found_in("55555555") == []
expect found_in("1900900903") == [(1, 9, 3)]
expect found_in("0909509095") == [(0, 4, 2), (5, 9, 2), (0, 10, 5)]

fn has_period(pattern: Str, start: Int, end: Int, period: Int) -> Bool {
  0 <= start
    and end <= pattern.size
    and pattern[start..end - period] == pattern[start + period..end]
}

test "the search finds the same exact rhythms as trying every stretch does" (beats: [Bool; 24]) {
  pattern = beats.map(beat => if beat { "9" } else { "0" }).join("")
  var expected = List<(Int, Int, Int)>()
  for start in 0..pattern.size {
    for end in start..=pattern.size {
      periods = List.filled_by((end - start) / 2, at => at + 1)
      period = periods.first_where(size => has_period(pattern, start, end, size)) else continue
      can_grow =
        has_period(pattern, start - 1, end, period) or has_period(pattern, start, end + 1, period)
      if period > 1 and not can_grow { expected.push((start, end, period)) }
    }
  }

  expect found_in(pattern).sorted() == expected
}

test "a round begins with its sharpest change, and has its ticks in all of the rounds" {
  [rhythm] = find(levels_of("5905905905")) else panic("there's one rhythm")
  expect rhythm.origin == 2
  expect rhythm.round.map(span => (Int(span.start), Int(span.ticks))) == [(0, 3), (1, 3), (2, 2)]
}
