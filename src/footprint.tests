import ./fixtures { Score, listed_stages, rhythmic_family, steady, written_out }

fn two_giants(second_start: Int) -> Footprint {
  giant = Usage { memory_bytes: 100 * mib, write_bytes: 500 * mib }
  roles = [steady(none, 0, 5, giant), steady(none, second_start, second_start + 5, giant)]
  smallest_caps(Script { tick_ms: 100, roles })
}

test "processes count together only if they overlap" {
  roles = 2 * (2048 + 512)
  expect two_giants(5) == Footprint { memory: 128 * mib + roles + (10 + 10) * 256, disk: 8 * mib }
  expect two_giants(4) == Footprint { memory: 240 * mib + roles + (10 + 9) * 256, disk: 16 * mib }
}

test "a crowd of empty processes isn't free" {
  crowd = Script { tick_ms: 100, roles: List.filled(1000, steady(none, 0, 1, Usage {})) }
  expect not Caps { memory: 1000 * mib, disk: 0 }.cover(smallest_caps(crowd))
}

test "huge demands can't wrap around to fit" {
  greedy = steady(none, 0, 1, Usage { memory_bytes: 1 << 53 })
  script = Script { tick_ms: 100, roles: List.filled(2048, greedy) }
  expect not Caps { memory: Int.max_value(), disk: 0 }.cover(smallest_caps(script))
}

expect scratch_bytes(Usage { read_bytes: 1 }) == 64 * kib

test "the caps cover a burst wherever it is in a long script" {
  start = each(0, window_ticks - 1, window_ticks, 2 * window_ticks)
  burst = steady(0, start, start + 1, Usage { write_bytes: mib })
  roles = [steady(none, 0, 2 * window_ticks + 1, Usage {}), burst]
  expect smallest_caps(Script { tick_ms: 100, roles }).disk == mib
}

test "repeats need what their rounds do written out, but their stages count once" (
  root: Score,
  others: List<Score>,
) {
  script = rhythmic_family(root, others)
  plain = written_out(script)
  saved = plain.stage_count() - script.roles.sum(role => listed_stages(role).size)
  expect smallest_caps(script)
    == Footprint { ..smallest_caps(plain), memory: smallest_caps(plain).memory - saved * 512 }
}
