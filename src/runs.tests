import ./fixtures { measure, runs_for }

fn backgrounds(measurements: [Measurement]) -> List<Background> {
  runs_for(measurements).filter_map(run => {
    if run is :background(background) { background } else { none }
  })
}

test "samples share a background, which counts for as long as the longest of them" {
  found = backgrounds([measure(1, 280), measure(2, 280, seconds: 900), measure(3, 280)])
  expect found == [Background { conditions: measure(1, 280).conditions, slot: 10, seconds: 900 }]
}

test "another temperature, setting or holder needs its own background" {
  other = each(measure(2, 280.001), measure(2, 280, setting: 1), measure(2, 280, holder: 1))
  expect backgrounds([measure(1, 280), other]).map(background => background.conditions)
    == [measure(1, 280).conditions, other.conditions]
}

test "a holder may have a count time of its own" {
  measurement = measure(1, 280, holder: 1)
  expect backgrounds([measurement])
    == [Background { conditions: measurement.conditions, slot: 11, seconds: 45 }]
}

expect runs_for([]).is_empty()
