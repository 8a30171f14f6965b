// Decides what's measured in the time that was granted.
part proofs/plan

import ./experiment { Conditions, Experiment, Measurement }
import ./heating { coolest_first, is_coolest_first, nothing_is_spoiled, spoils }
import ./instrument { Setup }
import ./loops { loops_need }
import ./order { arrange }
import ./runs {
  Run, background_count, background_for, can_reuse, backgrounds_suit, is_owed, is_paired,
  measurement_count, needs_background, with_backgrounds,
}
import ./timeline { time_in_all, time_of_one, time_of_two, total_seconds }
import ./units { Kelvin }

// `too_long` wouldn't fit even alone, and `trimmed` gave way to other work. Both have the most
// important first.
pub data Plan { runs: List<Run>, too_long: List<Measurement>, trimmed: List<Measurement> }

pub data OwedTooLong {}

pub spec fn has_its_backgrounds(runs: [Run], experiment: Experiment) -> Bool {
  is_paired(runs, experiment.holders, experiment.history)
    and backgrounds_suit(runs, experiment.holders, experiment.history)
}

// The rules that any script has to keep.
pub spec fn is_sound(runs: [Run], experiment: Experiment) -> Bool {
  has_its_backgrounds(runs, experiment)
    and nothing_is_spoiled(runs)
    and time_in_all(runs, experiment.instrument) <= experiment.granted_seconds
}

// No nested loops over the same runs are quicker.
spec fn matches_loops(runs: [Run], experiment: Experiment) -> Bool {
  loops_need(time_in_all(runs, experiment.instrument), runs, experiment.instrument)
}

// The runs measure just these, each as often as it's listed.
spec fn measures(runs: [Run], measurements: [Measurement]) -> Bool {
  every wanted: Measurement {
    runs.count_of(:measurement(wanted)) == measurements.count_of(wanted)
  }
}

// These have just the backgrounds that they need, and take too long when they go from the coolest
// to the hottest, and in any nested loops. Those are the plain orders, and a search may have missed
// a quicker one.
spec fn overruns(runs: [Run], experiment: Experiment) -> Bool {
  has_its_backgrounds(runs, experiment)
    and is_coolest_first(runs)
    and time_in_all(runs, experiment.instrument) > experiment.granted_seconds
    and loops_need(experiment.granted_seconds + 1, runs, experiment.instrument)
}

// The time to set up for this measurement, count it and make the closing ramp, and also to put its
// empty holder in the beam and count that, unless the log has that background. Other owed
// backgrounds are left out.
spec fn seconds_alone(measurement: Measurement, experiment: Experiment) -> Int {
  Measurement { sample, conditions, seconds, .. } = measurement
  setup = Setup { kelvin: conditions.kelvin, setting: conditions.setting, slot: sample.slot }
  measuring = experiment.instrument.needed_seconds(none, setup)
    + seconds
    + experiment.instrument.needed_to_close(setup)
  longest = max(seconds, experiment.history.longest.get(conditions) else 0)
  if can_reuse(conditions, longest, experiment.holders, experiment.history) { return measuring }
  holder = experiment.holders.get(conditions.holder) else return 0
  measuring
    + (if holder.slot == sample.slot { 0 } else { experiment.instrument.slot_seconds })
    + (holder.count_seconds else longest)
}

spec fn fits_alone(measurement: Measurement, experiment: Experiment) -> Bool {
  seconds_alone(measurement, experiment) <= experiment.granted_seconds
}

spec fn spares_or_outranks(kept: Measurement, dropped: Measurement) -> Bool {
  not spoils(:measurement(kept), :measurement(dropped)) or kept.priority < dropped.priority
}

pub fn make(experiment: Experiment) -> Plan {
  // It only gives up if the owed backgrounds overrun with no measurement at all.
  claim if fails { are_too_many([], experiment) }
  claim if succeeds { is_sound(result.runs, experiment) }
  claim if succeeds { matches_loops(result.runs, experiment) }

  // Whatever was asked for is measured or dropped, and nothing else is.
  claim if succeeds {
    every wanted: Measurement {
      result.runs.count_of(:measurement(wanted))
          + result.too_long.count_of(wanted)
          + result.trimmed.count_of(wanted)
        == experiment.to_plan.count_of(wanted)
    }
  }

  // Nothing is trimmed while something less important is measured.
  claim every kept: Measurement {
    if succeeds and result.runs.count_of(:measurement(kept)) > 0 {
      every dropped in result.trimmed { kept.priority <= dropped.priority }
    }
  }

  // Only more important work may heat a sample so that its trimmed work can't be made up later.
  claim every kept: Measurement {
    if succeeds and result.runs.count_of(:measurement(kept)) > 0 {
      every dropped in result.trimmed { spares_or_outranks(kept, dropped) }
    }
  }

  // Only what wouldn't fit alone is set aside. If anything else is left, something is run.
  claim if succeeds {
    every wanted in result.too_long { not fits_alone(wanted, experiment) }
  }

  claim if succeeds {
    every wanted in result.trimmed { fits_alone(wanted, experiment) }
  }

  claim if succeeds and result.runs.is_empty() { result.trimmed.is_empty() }

  // No plan at all could have measured what's set aside, whatever else it held and in any order.
  claim if succeeds {
    every wanted in result.too_long {
      every other: List<Run> {
        if other.has(:measurement(wanted)) { not is_sound(other, experiment) }
      }
    }
  } by {
    company_saves_no_time(other, wanted, experiment)
  }

  // Work is only trimmed if the plan overruns with just the most important of it added.
  claim if succeeds { is_ranked(result.trimmed) }
  claim if succeeds and result.trimmed.first() is some(next) {
    any longer: List<Run> {
      overruns(longer, experiment) and every wanted: Measurement {
        longer.count_of(:measurement(wanted))
          == result.runs.count_of(:measurement(wanted)) + Int(wanted == next)
      }
    }
  }

  (possible, too_long) = rank(experiment)
  (count, runs) = fit_most(possible, experiment)

  // The first would fit alone, so the search keeps at least that one unless something is owed.
  prove if runs.is_empty() { nothing_is_owed(experiment) }
  prove if count == 0 and nothing_is_owed(experiment) { possible.is_empty() } by {
    if possible.first() is some(first) { alone_in_any_order(first, experiment) }
  }

  prove if count > 0 { runs.count_of(:measurement(possible[..count][0])) > 0 }
  Plan { runs, too_long, trimmed: copy possible[count..] }
}

spec fn is_ranked(measurements: [Measurement]) -> Bool {
  every later in 0..measurements.size {
    every earlier in 0..later {
      measurements[earlier].priority <= measurements[later].priority
    }
  }
}

// Returns the measurements that would fit alone, and those that wouldn't. Both have the most
// important first, and keep the file's order where that's a tie.
fn rank(experiment: Experiment) -> (List<Measurement>, List<Measurement>) {
  claim is_ranked(result.0)
  claim every later in 0..result.0.size {
    every earlier in 0..later { spares_or_outranks(result.0[earlier], result.0[later]) }
  }

  claim every wanted in result.0 { fits_alone(wanted, experiment) }
  claim every wanted in result.1 { not fits_alone(wanted, experiment) }
  claim every wanted: Measurement {
    result.0.count_of(wanted) + result.1.count_of(wanted) == experiment.to_plan.count_of(wanted)
  }

  var possible = List<Measurement>(), too_long = List<Measurement>()
  for measurement in experiment.to_plan {
    if is_too_long(measurement, experiment) {
      too_long.push(measurement)
    } else {
      possible.push(measurement)
    }
  }

  limit = experiment.to_plan.filter_map(wanted => wanted.sample.irreversible_from).min()
  prove every wanted in possible { experiment.to_plan.has(wanted) }

  (
    possible.sorted_by(wanted => importance(wanted, limit)),
    too_long.sorted_by(wanted => importance(wanted, limit)),
  )
}

fn is_too_long(measurement: Measurement, experiment: Experiment) -> Bool {
  claim result == not fits_alone(measurement, experiment)

  Measurement { conditions, seconds, .. } = measurement
  longest = max(seconds, experiment.history.longest.get(conditions) else 0)
  background = background_for(conditions, longest, experiment.holders)
  var runs: List<Run> = [:measurement(measurement)]
  if background.reusable(experiment.history) is none { runs.push(:background(background)) }
  total_seconds(runs, experiment.instrument) > experiment.granted_seconds
}

// The lowest value is the most important. Within a priority, work that changes any of the rack's
// samples for good ranks last, so that the cooler work isn't lost to it and the sample may last for
// another night.
fn importance(measurement: Measurement, lowest_limit: Kelvin?) -> (Int, Int) {
  kelvin = measurement.conditions.kelvin
  is_irreversible = lowest_limit is some(limit) and kelvin >= limit
  (measurement.priority, if is_irreversible { kelvin.units } else { 0 })
}

spec fn are_too_many(measurements: [Measurement], experiment: Experiment) -> Bool {
  any runs: List<Run> { measures(runs, measurements) and overruns(runs, experiment) }
}

// Returns how many of the measurements fit, counting from the first, and their runs. Ordering is
// too slow to repeat for each one that's dropped, so this is a binary search.
fn fit_most(measurements: [Measurement], experiment: Experiment) -> (Size, List<Run>) {
  claim if fails { are_too_many([], experiment) }
  claim if succeeds { result.0 <= measurements.size }
  claim if succeeds {
    is_sound(result.1, experiment) and measures(result.1, measurements[..result.0])
  }

  claim if succeeds { matches_loops(result.1, experiment) }

  // It only stops where one more wouldn't fit.
  claim if succeeds and result.0 < measurements.size {
    fit(measurements[..result.0 + 1], experiment) is none
  }

  claim if succeeds and result.0 < measurements.size {
    are_too_many(measurements[..result.0 + 1], experiment)
  }

  if fit(measurements, experiment) is some(runs) { return (measurements.size, runs) }
  var best = fit([], experiment) else fail OwedTooLong {}
  var enough: Size = 0, too_many = measurements.size
  while too_many - enough > 1 {
    count = (enough + too_many) / 2
    if fit(measurements[..count], experiment) is some(runs) {
      (enough, best) = (count, runs)
    } else {
      too_many = count
    }
  }

  (enough, best)
}

// Returns the measurements and their backgrounds in order, if they fit. The backgrounds are worked
// out afresh each time, so trimming can't separate one from its measurements.
fn fit(measurements: [Measurement], experiment: Experiment) -> List<Run>? {
  claim if result is some(runs) { is_sound(runs, experiment) and measures(runs, measurements) }
  claim if result is some(runs) { matches_loops(runs, experiment) }
  claim if result is none { are_too_many(measurements, experiment) }

  unordered = with_backgrounds(measurements, experiment.holders, experiment.history)
  spec plain_order = coolest_first(unordered)
  proof order_keeps_backgrounds(unordered, plain_order, experiment)

  // No order can help if the counting alone takes too long.
  if unordered.sum(run => run.seconds()) > experiment.granted_seconds { return none }
  runs = arrange(unordered, experiment.instrument)
  if total_seconds(runs, experiment.instrument) > experiment.granted_seconds { return none }
  runs
}
