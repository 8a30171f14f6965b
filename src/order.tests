import ./experiment { Measurement }
import ./fixtures { Wish, measure, small_instrument, two_holders }
import ./instrument { Axis }
import ./runs { with_backgrounds }
import ./units { Kelvin }

// Two samples at three temperatures and two settings, with their backgrounds.
fn grid(irreversible_from: Kelvin? = none) -> List<Run> {
  temperatures: List<Kelvin> = [290, 310, 280]
  var measurements = List<Measurement>()
  for slot in 1..=2 {
    for kelvin in temperatures {
      for setting in 0..2 {
        measurements.push(measure(slot, kelvin, setting, irreversible_from: irreversible_from))
      }
    }
  }

  with_backgrounds(measurements, two_holders)
}

// The values in turn, without those that repeat the one before.
fn visits(runs: [Run], value: fn(Setup) -> Int) -> List<Int> {
  var values = runs.map(run => value(run.setup()))
  values.dedup()
  values
}

fn kelvins(runs: [Run]) -> List<Int> { visits(runs, setup => setup.kelvin.to_int(:down)) }

fn with_slow_detector() -> Instrument {
  instrument = small_instrument()
  Instrument {
    ..instrument,
    axes: [Axis { name: "detector", move_seconds: 9000 }, instrument.axes[1]],
  }
}

test "when temperature is slowest, each is visited once and the detector goes back and forth" {
  order = arrange(grid(), small_instrument())
  expect kelvins(order) == [280, 290, 310]
  expect visits(order, setup => setup.setting).size == 4
}

test "when the detector is slowest, it moves once" {
  expect visits(arrange(grid(), with_slow_detector()), setup => setup.setting).size == 2
}

test "when changing samples is slowest, each is put in the beam once" {
  instrument = Instrument { ..small_instrument(), slot_seconds: 9000 }
  expect visits(arrange(grid(), instrument), setup => setup.slot).size == 3
}

test "a slow detector moves again to keep irreversible heating last" {
  order = arrange(grid(irreversible_from: 310), with_slow_detector())
  expect visits(order, setup => setup.setting).size == 3
  expect is_safe(order)
}

test "from a hot start, the order cools" {
  expect kelvins(arrange(grid(), Instrument { ..small_instrument(), start: 400 }))
    == [310, 290, 280]
}

// `arrange` would pass over an unsafe draft, so a mistake there would only show as lost time.
test "every draft is safe" (wishes: List<Wish>, grouping: Grouping, direction: Direction) {
  runs = with_backgrounds(wishes.map(wish => wish.measurement()), two_holders)
  expect is_safe(draft(runs, small_instrument(), grouping, direction))
}
