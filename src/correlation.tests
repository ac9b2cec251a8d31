test "the correlator gives what multiplying the ticks out does" (
  amounts: List<[u8; 4]>,
  spare: u8,
) {
  ticks: List<Levels> =
    amounts.map(tick => [F64(tick[0]), F64(tick[1]), F64(tick[2]), F64(tick[3])])
  mean: Levels = [1.0, 20.0, 0.0, 300.0]
  sums = Correlator.new(ticks.size + spare).by_lag(ticks, mean)
  expect sums.size == ticks.size
  for lag, sum in sums {
    var expected = 0.0
    for at in lag..ticks.size {
      for index, level in mean {
        expected += (ticks[at][index] - level) * (ticks[at - lag][index] - level)
      }
    }

    expect sum.round() == expected
  }
}
