import ./fixtures { small_instrument }

const at_start = Setup { kelvin: 300, setting: 0, slot: 1 }

test "the first run sets everything" {
  expect small_instrument().changes(none, at_start) == [
    Change { command: :ramp(300, 6), seconds: 0 },
    Change { command: :settle, seconds: 100 },
    Change { command: :move(0, 2), seconds: 50 },
    Change { command: :move(1, 6), seconds: 30 },
    Change { command: :select(1), seconds: 7 },
  ]
}

test "a later run changes only what differs" {
  instrument = small_instrument()
  expect instrument.changes(at_start, at_start).is_empty()
  expect instrument.changes(at_start, Setup { ..at_start, setting: 1 })
    == [Change { command: :move(0, 8), seconds: 50 }]
  expect instrument.changes(at_start, Setup { ..at_start, kelvin: 290 })
    == [Change { command: :ramp(290, 3), seconds: 200 }, Change { command: :settle, seconds: 100 }]
}

test "a ramp is rounded up to a whole second" {
  expect small_instrument().ramp_seconds(300, 300.001) == 1
  expect small_instrument().ramp_seconds(300, 300.1) == 1
  expect small_instrument().ramp_seconds(300, 300.101) == 2
}

test "the quick total agrees with the list of changes" {
  instrument = small_instrument()
  to = Setup { kelvin: each(4.2, 300, 310), setting: each(0, 1, 2), slot: each(1, 2) }
  from: Setup? = if each(true, false) { at_start } else { none }
  expect instrument.change_seconds(from, to)
    == instrument.changes(from, to).sum(change => change.seconds)
}
