import ./fixtures { measure, small_instrument }

test "each stage has its changes and then its count" {
  runs: List<Run> = [
    :measurement(measure(1, 290)),               // 200 + 100 + 50 + 30 + 7
    :measurement(measure(2, 290, seconds: 60)),  // 7
    :measurement(measure(2, 310, setting: 1)),   // 200 + 100 + 50
  ]

  expect stages(runs, small_instrument())
      .map(stage => (stage.start, stage.count_start(), stage.end()))
    == [(0, 387, 987), (987, 994, 1054), (1054, 1404, 2004)]
  expect total_seconds(runs, small_instrument()) == 2004
}

expect total_seconds([], small_instrument()) == 0

test "the total includes the closing ramp, unless there are no runs" {
  instrument = Instrument { ..small_instrument(), end: 280 }
  expect total_seconds([:measurement(measure(1, 290))], instrument) == 987 + 200
  expect total_seconds([], instrument) == 0
}
