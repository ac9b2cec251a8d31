import ./samples { Sketch, family, solo }

test "each tick has the usage of the stage that it's in" (sketch: Sketch) {
  role = family(sketch, []).roles[0]
  for index, stage in role.stages {
    for tick in stage.start..role.stage_end(index) { expect role.usage_at(tick) == stage.per_tick }
  }

  expect role.usage_at(-1) is none
  expect role.usage_at(role.end) is none
}

test "a mean is rounded to the nearest unit" {
  role = solo([Usage { cpu_us: 1 }, Usage { cpu_us: 1, read_bytes: 1 }, Usage {}]).roles[0]
  expect role.mean(0, 3) == Usage { cpu_us: 1 }
  expect role.mean(2, 3) == Usage {}
}

test "the most that are alive at once is found" (root: Sketch, others: List<Sketch>) {
  script = family(root, others)
  alive =
    List.filled_by(script.tick_count(), tick => script.roles.count(role => role.is_alive(tick)))
  expect script.most_alive() == alive.max()
}
