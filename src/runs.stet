// A run is one period of counting neutrons, on a sample or on an empty holder.
import ./experiment { Conditions, Holder, Measurement }
import ./instrument { Setup }
import ./units { Kelvin, Seconds, Slot }

pub data Background { conditions: Conditions, slot: Slot, seconds: Seconds }

pub type Run = measurement(Measurement) | background(Background)

pub fn Run.conditions(self) -> Conditions {
  match self {
    :measurement(measurement) => measurement.conditions
    :background(background) => background.conditions
  }
}

pub fn Run.kelvin(self) -> Kelvin { @conditions().kelvin }

pub fn Run.seconds(self) -> Seconds {
  match self {
    :measurement(measurement) => measurement.seconds
    :background(background) => background.seconds
  }
}

pub fn Run.setup(self) -> Setup {
  // The claims about the instrument rest on this, so it's tied to what the scientist asked for.
  claim match self {
    :measurement(Measurement { sample, conditions, .. }) => result
      == Setup { kelvin: conditions.kelvin, setting: conditions.setting, slot: sample.slot }
    :background(Background { conditions, slot, .. }) => result
      == Setup { kelvin: conditions.kelvin, setting: conditions.setting, slot }
  }

  slot = match self {
    :measurement(measurement) => measurement.sample.slot
    :background(background) => background.slot
  }

  Setup { kelvin: @kelvin(), setting: @conditions().setting, slot }
}

pub spec fn measurement_count(runs: [Run], conditions: Conditions) -> Int {
  runs.count(run => run is :measurement(measurement) and measurement.conditions == conditions)
}

pub spec fn background_count(runs: [Run], conditions: Conditions) -> Int {
  runs.count(run => run is :background(background) and background.conditions == conditions)
}

// Conditions that are measured have exactly one background, and all others have none.
pub spec fn is_paired(runs: [Run]) -> Bool {
  every conditions: Conditions {
    background_count(runs, conditions) == min(measurement_count(runs, conditions), 1)
  }
}

// No measurement under these conditions counts for longer, and one counts for just this long.
spec fn is_longest(seconds: Int, conditions: Conditions, runs: [Run]) -> Bool {
  (every run in runs {
    if run.is_measurement_at(conditions) { run.seconds() <= seconds }
  })
    and any run in runs {
      run.is_measurement_at(conditions) and run.seconds() == seconds
    }
}

spec fn Run.is_measurement_at(self, conditions: Conditions) -> Bool {
  self is :measurement(measurement) and measurement.conditions == conditions
}

// Each background is taken on the empty holder of its kind. It counts for that holder's own time,
// or else for as long as the longest measurement that shares it.
pub spec fn backgrounds_suit(runs: [Run], holders: [Holder]) -> Bool {
  every run in runs {
    if run is :background(background) {
      holders.get(background.conditions.holder) is some(holder)
        and background.slot == holder.slot
        and if holder.count_seconds is some(seconds) {
          background.seconds == seconds
        } else {
          is_longest(background.seconds, background.conditions, runs)
        }
    }
  }
}

// Returns the measurements as runs, followed by the backgrounds that they share.
pub fn with_backgrounds(measurements: [Measurement], holders: [Holder]) -> List<Run> {
  claim is_paired(result)
  claim backgrounds_suit(result, holders)
  claim every measurement: Measurement {
    result.count_of(:measurement(measurement)) == measurements.count_of(measurement)
  }

  var runs = List<Run>(), longest = Map<Conditions, Seconds>()
  for measurement in measurements {
    invariant every conditions: Conditions {
      longest.has(conditions) == (measurement_count(runs, conditions) > 0)
        and background_count(runs, conditions) == 0
    }

    invariant every run in runs { run is :measurement(_) }
    invariant every conditions, seconds in longest { is_longest(seconds, conditions, runs) }

    runs.push(:measurement(measurement))
    edit seconds = longest.get_or_insert(measurement.conditions, 0)
    seconds = max(seconds, measurement.seconds)
  }

  for conditions, seconds in longest {
    invariant every other: Conditions {
      longest.has(other) == (measurement_count(runs, other) > 0)
        and background_count(runs, other)
          == if longest.has(other) and not _rest.has(other) { 1 } else { 0 }
    }

    invariant every other, most in longest { is_longest(most, other, runs) }
    invariant backgrounds_suit(runs, holders)

    holder = holders[conditions.holder]
    runs.push(:background(Background {
      conditions,
      slot: holder.slot,
      seconds: holder.count_seconds else seconds,
    }))
  }

  runs
}
