import ../fixtures { Score, listed_stages, rhythmic_family, stages_written_out }

test "each tick has the usage of the stage that it's in" (score: Score) {
  role = rhythmic_family(score, []).roles[0]
  for stage in listed_stages(role) {
    for tick in stage.ticks { expect role.usage_at(tick) == stage.per_tick }
  }

  expect role.usage_at(-1) is none
  expect role.usage_at(role.end) is none
}

test "repeats are written out round by round, and the last may be cut short" (score: Score) {
  role = rhythmic_family(score, []).roles[0]
  var stages = List<Stage>(), reached = role.start
  role.write_out((start, end, per_tick) => {
    expect start == reached
    stages.push(Stage { start, per_tick })
    reached = end
  })

  expect stages == stages_written_out(role) and reached == role.end
}
