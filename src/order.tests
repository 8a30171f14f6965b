import random
import ./experiment { Measurement }
import ./fixtures { Wish, measure, runs_for, small_instrument }
import ./heating { is_safe }
import ./instrument { Axis, Setting }
import ./timeline { total_seconds }
import ./units { Kelvin }

// Two samples at three temperatures and two settings, with their backgrounds.
fn grid(irreversible_from: Kelvin? = none) -> List<Run> {
  temperatures: List<Kelvin> = [290, 310, 280]
  var measurements = List<Measurement>()
  for slot in 1..=2 {
    for kelvin in temperatures {
      for setting in 0..2 {
        measurements.push(measure(slot, kelvin, setting, irreversible_from: irreversible_from))
      }
    }
  }

  runs_for(measurements)
}

// The values in turn, without those that repeat the one before.
fn visits(runs: [Run], value: fn(Setup) -> Int) -> List<Int> {
  var values = runs.map(run => value(run.setup()))
  values.dedup()
  values
}

fn kelvins(runs: [Run]) -> List<Int> { visits(runs, setup => setup.kelvin.to_int(:down)) }

fn with_slow_detector() -> Instrument {
  instrument = small_instrument()
  Instrument {
    ..instrument,
    axes: [Axis { name: "detector", move_seconds: 9000 }, instrument.axes[1]],
  }
}

test "when temperature is slowest, each is visited once and the detector goes back and forth" {
  order = arrange(grid(), small_instrument())
  expect kelvins(order) == [280, 290, 310]
  expect visits(order, setup => setup.setting).size == 4
}

test "when the detector is slowest, it moves once" {
  expect visits(arrange(grid(), with_slow_detector()), setup => setup.setting).size == 2
}

test "when changing samples is slowest, each is put in the beam once" {
  instrument = Instrument { ..small_instrument(), slot_seconds: 9000 }
  expect visits(arrange(grid(), instrument), setup => setup.slot).size == 3
}

test "a slow detector moves again to keep irreversible heating last" {
  order = arrange(grid(irreversible_from: 310), with_slow_detector())
  expect visits(order, setup => setup.setting).size == 3
  expect is_safe(order)
}

test "many axes are too many to nest, and the slowest still moves once" {
  slow = with_slow_detector()
  instrument = Instrument {
    ..slow,
    axes: slow.axes + List.filled_by(10, at => Axis { name: "a{at}", move_seconds: 1 }),
    settings: slow.settings.map(setting => Setting {
      ..setting,
      positions: setting.positions + List.filled(10, setting.positions[0]),
    }),
  }

  expect visits(arrange(grid(), instrument), setup => setup.setting).size == 2
}

test "from a hot start, the order cools" {
  expect kelvins(arrange(grid(), Instrument { ..small_instrument(), start: 400 }))
    == [310, 290, 280]
}

test "the order finishes near the end temperature" {
  expect kelvins(arrange(grid(), Instrument { ..small_instrument(), end: 280 })).last() == 280
  expect kelvins(arrange(grid(), Instrument { ..small_instrument(), end: 310 })).last() == 310
}

test "irreversible heating stays last, though the closing ramp is then longer" {
  instrument = Instrument { ..small_instrument(), end: 280 }
  expect kelvins(arrange(grid(irreversible_from: 310), instrument)).last() == 310
}

// `arrange` would pass over an unsafe draft, so a mistake there would only show as lost time.
test "every draft is safe, and polishing keeps it safe and never slows it" (
  wishes: List<Wish>,
  grouping: Grouping,
  direction: Direction,
) {
  end: Kelvin? = each(none, 290)
  instrument = Instrument { ..each(small_instrument(), with_slow_detector()), end }
  runs = runs_for(wishes.map(wish => wish.measurement()))
  drafted = draft(runs, instrument, grouping, direction)
  expect is_safe(drafted)
  order = polished(drafted, instrument)
  expect is_safe(order)
  expect total_seconds(order, instrument) <= total_seconds(drafted, instrument)
}

test "the order is no slower than the one with no end, with the ramp added" (wishes: List<Wish>) {
  set_time_limit(120s)
  open_ended = each(small_instrument(), with_slow_detector())
  instrument = Instrument { ..open_ended, end: each(270, 300) }
  runs = runs_for(wishes.map(wish => wish.measurement()))
  expect total_seconds(arrange(runs, instrument), instrument)
    <= total_seconds(arrange(runs, open_ended), instrument)
}

// The least time that any safe order spends on changes, by trying every set of finished runs.
fn least_change_seconds(runs: [Run], instrument: Instrument) -> Int {
  // The quickest way to finish each set of runs, by the set's bits and its last run.
  var quickest = Map.of_pairs([((0, -1), 0)])
  for _ in runs {
    var longer = Map<(Int, Int), Int>()
    for (done, last), so_far in quickest {
      waiting = List.filled_by(runs.size, i => i).filter(i => (done & (1 << i)) == 0)
      for next in waiting {
        if not waiting.all(other => is_safe([runs[next], runs[other]])) { continue }
        from = runs.get(last).map(run => run.setup())
        seconds = so_far + instrument.change_seconds(from, runs[next].setup())
        edit best = longer.get_or_insert((done | (1 << next), next), seconds)
        best = min(best, seconds)
      }
    }

    quickest = longer
  }

  totals = quickest.map((key, so_far) => so_far + instrument.closing_seconds(runs[key.1].setup()))
  totals.min() else panic("some order is safe")
}

test "on small plans, the order is nearly always the quickest that there is" {
  end: Kelvin? = each(none, 270, 295.5, 309)
  var rng = random.new(1), misses = 0
  for _ in 0..200 {
    measurements = List.filled_by(
      5,
      _ => Wish {
        sample: u8(rng.below(4)),
        temperature: u8(rng.below(6)),
        setting: u8(rng.below(3)),
        minutes: 0,
        priority: 0,
      }.measurement(),
    )

    instrument = Instrument {
      ..small_instrument(),
      end,
      slot_seconds: 10 << rng.below(8),
      axes: small_instrument().axes.map(axis => Axis { ..axis, move_seconds: 10 << rng.below(8) }),
    }

    runs = runs_for(measurements)
    found = total_seconds(arrange(runs, instrument), instrument) - runs.sum(run => run.seconds())
    least = least_change_seconds(runs, instrument)
    expect least <= found <= least + least / 10
    if found > least { misses += 1 }
  }

  expect misses <= 10
}
