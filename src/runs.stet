// A run is one period of counting neutrons, on a sample or on an empty holder.
import ./experiment { Conditions, Holder, Measurement }
import ./history { History }
import ./instrument { Setup }
import ./logbook { Count }
import ./units { Kelvin, Seconds, Slot }

pub data Background { conditions: Conditions, slot: Slot, seconds: Seconds }

pub type Run = measurement(Measurement) | background(Background)

pub fn Run.conditions(self) -> Conditions {
  match self {
    :measurement(measurement) => measurement.conditions
    :background(background) => background.conditions
  }
}

pub fn Run.kelvin(self) -> Kelvin { @conditions().kelvin }

pub fn Run.seconds(self) -> Seconds {
  match self {
    :measurement(measurement) => measurement.seconds
    :background(background) => background.seconds
  }
}

pub fn Run.setup(self) -> Setup {
  // The claims about the instrument rest on this, so it's tied to what the scientist asked for.
  claim match self {
    :measurement(Measurement { sample, conditions, .. }) => result
      == Setup { kelvin: conditions.kelvin, setting: conditions.setting, slot: sample.slot }
    :background(Background { conditions, slot, .. }) => result
      == Setup { kelvin: conditions.kelvin, setting: conditions.setting, slot }
  }

  slot = match self {
    :measurement(measurement) => measurement.sample.slot
    :background(background) => background.slot
  }

  Setup { kelvin: @kelvin(), setting: @conditions().setting, slot }
}

pub spec fn measurement_count(runs: [Run], conditions: Conditions) -> Int {
  runs.count(run => run is :measurement(measurement) and measurement.conditions == conditions)
}

pub spec fn background_count(runs: [Run], conditions: Conditions) -> Int {
  runs.count(run => run is :background(background) and background.conditions == conditions)
}

// How long a background has to be for a measurement of this many seconds.
pub spec fn least_background(
  conditions: Conditions,
  seconds: Seconds,
  holders: [Holder],
) -> Seconds {
  holders.get(conditions.holder)?.count_seconds else seconds
}

// The log has a background that's long enough for a measurement of this many seconds.
pub spec fn can_reuse(
  conditions: Conditions,
  seconds: Seconds,
  holders: [Holder],
  history: History,
) -> Bool {
  history.backgrounds.get(conditions) is some(counts) and any count in counts {
    count.seconds >= least_background(conditions, seconds, holders)
  }
}

pub spec fn is_owed(conditions: Conditions, holders: [Holder], history: History) -> Bool {
  history.longest.get(conditions) is some(seconds)
    and not can_reuse(conditions, seconds, holders, history)
}

pub spec fn needs_background(
  conditions: Conditions,
  runs: [Run],
  holders: [Holder],
  history: History,
) -> Bool {
  is_owed(conditions, holders, history) or any run in runs {
    run.is_measurement_at(conditions) and not can_reuse(conditions, run.seconds(), holders, history)
  }
}

// There's exactly one background wherever the log has none for some finished or planned
// measurement, and there are no others.
pub spec fn is_paired(runs: [Run], holders: [Holder], history: History) -> Bool {
  every conditions: Conditions {
    background_count(runs, conditions) == Int(needs_background(conditions, runs, holders, history))
  }
}

// No measurement under these conditions counts for longer, and one counts for just this long.
// `finished` is the longest of those that are finished already.
spec fn is_longest(seconds: Int, conditions: Conditions, runs: [Run], finished: Seconds?) -> Bool {
  (every run in runs {
    if run.is_measurement_at(conditions) { run.seconds() <= seconds }
  })
    and (finished else 0) <= seconds
    and ((finished is some(most) and most == seconds) or any run in runs {
      run.is_measurement_at(conditions) and run.seconds() == seconds
    })
}

spec fn Run.is_measurement_at(self, conditions: Conditions) -> Bool {
  self is :measurement(measurement) and measurement.conditions == conditions
}

// Each background is taken on the empty holder of its kind. It counts for that holder's own time,
// or else for as long as the longest finished or planned measurement that shares it.
pub spec fn backgrounds_suit(runs: [Run], holders: [Holder], history: History) -> Bool {
  every run in runs {
    if run is :background(background) {
      holders.get(background.conditions.holder) is some(holder)
        and background.slot == holder.slot
        and if holder.count_seconds is some(seconds) {
          background.seconds == seconds
        } else {
          is_longest(
            background.seconds,
            background.conditions,
            runs,
            history.longest.get(background.conditions),
          )
        }
    }
  }
}

// Returns the longest measurement under each of the conditions, among the runs and the earlier
// ones.
pub fn longest_seconds(runs: [Run], earlier: Map<Conditions, Seconds>) -> Map<Conditions, Seconds> {
  claim every conditions: Conditions {
    result.has(conditions) == (earlier.has(conditions) or measurement_count(runs, conditions) > 0)
  }

  claim every conditions, seconds in result {
    is_longest(seconds, conditions, runs, earlier.get(conditions))
  }

  var longest = earlier
  for at, run in runs {
    invariant every conditions: Conditions {
      longest.has(conditions)
        == (earlier.has(conditions) or measurement_count(runs[..at], conditions) > 0)
    }

    invariant every conditions, seconds in longest {
      is_longest(seconds, conditions, runs[..at], earlier.get(conditions))
    }

    :measurement(measurement) = run else continue
    edit seconds = longest.get_or_insert(measurement.conditions, 0)
    seconds = max(seconds, measurement.seconds)
  }

  longest
}

// The background for measurements of which the longest counts for this many seconds.
pub fn background_for(conditions: Conditions, longest: Seconds, holders: [Holder]) -> Background {
  holder = holders[conditions.holder]
  Background { conditions, slot: holder.slot, seconds: holder.count_seconds else longest }
}

// Returns the latest count in the log that can stand in for this background.
pub fn Background.reusable(self, history: History) -> read Count? {
  (try history.backgrounds.get(@conditions)).last_where(count => count.seconds >= @seconds)
}

// Returns the backgrounds that the finished work needs, and that the log doesn't have.
pub fn owed_backgrounds(holders: [Holder], history: History) -> List<Background> {
  claim every conditions: Conditions {
    result.count(owed => owed.conditions == conditions)
      == Int(is_owed(conditions, holders, history))
  }

  var owed = List<Background>()
  for conditions, seconds in history.longest {
    invariant every other: Conditions {
      owed.count(found => found.conditions == other)
        == Int(is_owed(other, holders, history) and not _rest.has(other))
    }

    background = background_for(conditions, seconds, holders)
    if background.reusable(history) is none { owed.push(background) }
  }

  owed
}

// Returns the measurements as runs, followed by the new backgrounds that they and the finished work
// need.
pub fn with_backgrounds(
  measurements: [Measurement],
  holders: [Holder],
  history: History,
) -> List<Run> {
  claim is_paired(result, holders, history)
  claim backgrounds_suit(result, holders, history)
  claim every measurement: Measurement {
    result.count_of(:measurement(measurement)) == measurements.count_of(measurement)
  }

  var runs = measurements.map(measurement => Run.measurement(measurement))
  longest = longest_seconds(runs, history.longest)
  spec measured = runs
  prove every conditions: Conditions {
    needs_background(conditions, measured, holders, history)
      == (longest.get(conditions) is some(most)
        and not can_reuse(conditions, most, holders, history))
  }

  for conditions, seconds in longest {
    invariant every other: Conditions {
      needs_background(other, runs, holders, history)
        == needs_background(other, measured, holders, history)
    }

    invariant every other: Conditions {
      background_count(runs, other)
        == Int(needs_background(other, measured, holders, history) and not _rest.has(other))
    }

    invariant every other, most in longest {
      is_longest(most, other, runs, history.longest.get(other))
    }

    invariant backgrounds_suit(runs, holders, history)

    background = background_for(conditions, seconds, holders)
    if background.reusable(history) is none { runs.push(:background(background)) }
  }

  runs
}
