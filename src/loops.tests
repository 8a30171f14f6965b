import ./fixtures { Wish, measure, runs_for, small_instrument }
import ./heating { is_safe }
import ./instrument { Axis, Setting }
import ./timeline { total_seconds }
import ./units { Kelvin }

// The settings are listed in no axis's order.
fn with_three_axes(move_seconds: [u8; 3]) -> Instrument {
  Instrument {
    ..small_instrument(),
    axes: List.filled_by(3, at => Axis { name: "a{at}", move_seconds: 10 * Int(move_seconds[at]) }),
    settings: [
      Setting { name: "near", positions: [8, -1, 0.5] },
      Setting { name: "far", positions: [2, -1, 0.75] },
      Setting { name: "slow", positions: [8, -3, 0.75] },
    ],
  }
}

// Returns the time of each safe nesting. A stable sort by each of the `outer` columns in turn puts
// that loop around those that are there already.
fn times_by_hand(runs: [Run], outer: [Int], instrument: Instrument) -> List<Int> {
  if outer.is_empty() {
    return if is_safe(runs) { [total_seconds(runs, instrument)] } else { [] }
  }

  outer.flat_map(column => {
    sorted = runs.sorted_by(run => {
      Setup { kelvin, setting, slot } = run.setup()
      positions = instrument.settings[setting].positions.map(position => position.units)
      ([kelvin.units, slot] + positions)[column]
    })

    times_by_hand(sorted, outer.filter(other => other != column), instrument)
  })
}

type Wishes = List<Wish> where it.size <= 16

test "it finds the quickest safe loops that could be written by hand" (
  wishes: Wishes,
  move_seconds: [u8; 3],
  slot_seconds: u8,
  has_end: Bool,
) {
  end: Kelvin? = if has_end { 290 } else { none }
  instrument = Instrument {
    ..with_three_axes(move_seconds),
    end,
    slot_seconds: 10 * Int(slot_seconds),
  }

  runs = runs_for(wishes.map(wish => wish.measurement()))
  order = quickest_loops(runs, instrument)
  expect is_safe(order)
  expect total_seconds(order, instrument) == times_by_hand(runs, [0, 1, 2, 3, 4], instrument).min()
}

test "a slow axis is outermost, unless that would spoil a sample" {
  instrument = with_three_axes([255, 0, 0])
  limit: Kelvin? = each(none, 310)
  runs = [(310, 0), (300, 0), (310, 1), (300, 1)].map(((kelvin, setting)) => {
    Run.measurement(measure(1, Kelvin.units(kelvin * 1000), setting, irreversible_from: limit))
  })

  expect quickest_loops(runs, instrument).map(run => run.conditions().setting)
    == if limit is none { [1, 1, 0, 0] } else { [1, 0, 1, 0] }
}
