import ./fixtures {
  Score, Sketch, family, listed_stages, mean_of, rhythmic_family, solo, stages_written_out,
}

test "each tick has the usage of the stage that it's in" (score: Score) {
  role = rhythmic_family(score, []).roles[0]
  for stage in listed_stages(role) {
    for tick in stage.ticks { expect role.usage_at(tick) == stage.per_tick }
  }

  expect role.usage_at(-1) is none
  expect role.usage_at(role.end) is none
}

test "repeats are written out round by round, and the last may be cut short" (score: Score) {
  role = rhythmic_family(score, []).roles[0]
  var stages = List<Stage>(), reached = role.start
  role.write_out((start, end, per_tick) => {
    expect start == reached
    stages.push(Stage { start, per_tick })
    reached = end
  })

  expect stages == stages_written_out(role) and reached == role.end
}

test "a stage covers its ticks in all of the rounds" (score: Score) {
  role = rhythmic_family(score, []).roles[0]
  clock = solo(List.filled_by(role.end, tick => Usage { cpu_us: 1000 * tick * tick })).roles[0]
  for stage in listed_stages(role.with_amounts((ticks, _) => clock.mean(ticks))) {
    expect stage.per_tick == mean_of(clock, stage.ticks)
    covered = role.coverage_at(stage.ticks[stage.ticks.size - 1]) else panic("the process is alive")
    expect List.filled_by(role.end + 1, tick => Tick(tick)).filter(tick => covered.has(tick))
      == stage.ticks
  }

  expect role.with_amounts((_, per_tick) => per_tick) == role
}

test "a mean is rounded to the nearest unit" {
  role = solo([Usage { cpu_us: 1 }, Usage { cpu_us: 1, read_bytes: 1 }, Usage {}]).roles[0]
  expect role.mean(Coverage.once(0, 3)) == Usage { cpu_us: 1 }
  expect role.mean(Coverage.once(2, 3)) == Usage {}
}

test "the most that are alive at once is found" (root: Sketch, others: List<Sketch>) {
  script = family(root, others)
  alive =
    List.filled_by(script.tick_count(), tick => script.roles.count(role => role.is_alive(tick)))
  expect script.most_alive() == alive.max()
}
