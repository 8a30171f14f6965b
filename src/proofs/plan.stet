// The lemmas behind the claims about backgrounds, and a measurement that is too long to fit alone.
part of plan

proof fn order_keeps_backgrounds(runs: [Run], reordered: [Run], experiment: Experiment) {
  require is_permutation(reordered, runs), has_its_backgrounds(runs, experiment)
  claim has_its_backgrounds(reordered, experiment)
}

spec fn nothing_is_owed(experiment: Experiment) -> Bool {
  every conditions: Conditions {
    not is_owed(conditions, experiment.holders, experiment.history)
  }
}

spec fn reuses_alone(measurement: Measurement, experiment: Experiment) -> Bool {
  Measurement { conditions, seconds, .. } = measurement
  longest = max(seconds, experiment.history.longest.get(conditions) else 0)
  can_reuse(conditions, longest, experiment.holders, experiment.history)
}

// A measurement and its background take the same time, whichever goes first.
proof fn alone_in_any_order(measurement: Measurement, experiment: Experiment) {
  claim every runs: List<Run> {
    if measures(runs, [measurement])
        and has_its_backgrounds(runs, experiment)
        and nothing_is_owed(experiment) {
      time_in_all(runs, experiment.instrument) == seconds_alone(measurement, experiment)
    }
  } by {
    time_alone(runs, measurement, experiment)
  }
}

proof fn time_alone(runs: [Run], measurement: Measurement, experiment: Experiment) {
  require measures(runs, [measurement]), has_its_backgrounds(runs, experiment)
  require nothing_is_owed(experiment)
  claim time_in_all(runs, experiment.instrument) == seconds_alone(measurement, experiment)

  conditions = measurement.conditions
  prove runs.count_of(:measurement(measurement)) == 1
  prove every run in runs {
    if run is :measurement(other) { other == measurement }
  }

  prove every run in runs { run.conditions() == conditions }
  prove measurement_count(runs, conditions) == 1
  prove not is_owed(conditions, experiment.holders, experiment.history)
  prove needs_background(conditions, runs, experiment.holders, experiment.history)
    == not reuses_alone(measurement, experiment)
  prove runs.size == measurement_count(runs, conditions) + background_count(runs, conditions)
  if reuses_alone(measurement, experiment) {
    prove runs.size == 1
    return
  }

  prove background_count(runs, conditions) == 1
  prove runs.size == 2
  prove (runs[0] is :measurement(_)) != (runs[1] is :measurement(_))
}

// Whatever else is planned, a measurement needs at least the time that it would need alone.
proof fn company_saves_no_time(runs: [Run], measurement: Measurement, experiment: Experiment) {
  claim if is_sound(runs, experiment) and runs.has(:measurement(measurement)) {
    fits_alone(measurement, experiment)
  }

  if not is_sound(runs, experiment) { return }
  at = runs.find_where(run => run is :measurement(found) and found == measurement) else return
  if reuses_alone(measurement, experiment) {
    time_of_one(runs, experiment.instrument, at)
    return
  }

  conditions = measurement.conditions
  prove needs_background(conditions, runs, experiment.holders, experiment.history)
  prove background_count(runs, conditions) == 1
  partner =
    runs.find_where(run => run is :background(found) and found.conditions == conditions) else return
  time_of_two(runs, experiment.instrument, min(at, partner), max(at, partner))
}
