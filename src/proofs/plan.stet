// The lemmas behind the claims about a measurement that is too long to fit alone.
part of plan

// A measurement and its background take the same time, whichever goes first.
proof fn alone_in_any_order(measurement: Measurement, experiment: Experiment) {
  claim every runs: List<Run> {
    if measures(runs, [measurement]) and has_its_backgrounds(runs, experiment) {
      time_after(runs, experiment.instrument, runs.size) == seconds_alone(measurement, experiment)
    }
  } by {
    time_alone(runs, measurement, experiment)
  }
}

proof fn time_alone(runs: [Run], measurement: Measurement, experiment: Experiment) {
  require measures(runs, [measurement]), has_its_backgrounds(runs, experiment)
  claim time_after(runs, experiment.instrument, runs.size) == seconds_alone(measurement, experiment)

  conditions = measurement.conditions
  prove runs.count_of(:measurement(measurement)) == 1
  prove every run in runs {
    if run is :measurement(other) { other == measurement }
  }

  prove every run in runs { run.conditions() == conditions }
  prove measurement_count(runs, conditions) == 1
  prove background_count(runs, conditions) == 1
  prove runs.size == 2
  prove (runs[0] is :measurement(_)) != (runs[1] is :measurement(_))
}

// Whatever else is planned, a measurement needs at least the time that it would need alone.
proof fn company_saves_no_time(runs: [Run], measurement: Measurement, experiment: Experiment) {
  claim if is_sound(runs, experiment) and runs.has(:measurement(measurement)) {
    fits_alone(measurement, experiment)
  }

  if not is_sound(runs, experiment) { return }
  at = runs.find_where(run => run is :measurement(found) and found == measurement) else return
  conditions = measurement.conditions
  prove background_count(runs, conditions) == 1
  partner =
    runs.find_where(run => run is :background(found) and found.conditions == conditions) else return
  time_of_two(runs, experiment.instrument, min(at, partner), max(at, partner))
}
