import ../fixtures { Score, listed_stages, mean_of, rhythmic_family, solo }

test "a stage covers its ticks in all of the rounds" (score: Score) {
  role = rhythmic_family(score, []).roles[0]
  clock = solo(List.filled_by(role.end, tick => Usage { cpu_us: 1000 * tick * tick })).roles[0]
  for stage in listed_stages(role.with_amounts((ticks, _) => clock.mean(ticks))) {
    expect stage.per_tick == mean_of(clock, stage.ticks)
    covered = role.coverage_at(stage.ticks[stage.ticks.size - 1]) else panic("the process is alive")
    expect List.filled_by(role.end + 1, tick => Tick(tick)).filter(tick => covered.has(tick))
      == stage.ticks
  }

  expect role.with_amounts((_, per_tick) => per_tick) == role
}

test "a mean is rounded to the nearest unit" {
  role = solo([Usage { cpu_us: 1 }, Usage { cpu_us: 1, read_bytes: 1 }, Usage {}]).roles[0]
  expect role.mean(Coverage.once(0, 3)) == Usage { cpu_us: 1 }
  expect role.mean(Coverage.once(2, 3)) == Usage {}
}
