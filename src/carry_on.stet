// Works out what's left to plan, given the work that a log has finished or ruled out by heating.
import ./experiment { Experiment, Measurement, Sample }
import ./experiment_file { check_below_limit }
import ./history { History }
import ./logbook { Count, Entry }
import ./matching { match_counts }
import ./runs { longest_seconds }
import ./units { Kelvin }

// The temperature of this entry, if it's a ramp that changed the portion that's now in the rack.
spec fn heating_at(log: [Entry], at: Int, sample: Sample) -> Kelvin? {
  some(:ramp(kelvin)) = log.get(at) else return none
  is_replaced = any later in at..log.size { log[later] is :fresh(name) and name == sample.name }
  if kelvin >= try sample.irreversible_from and not is_replaced { kelvin } else { none }
}

spec fn is_too_cool(wanted: Measurement, log: [Entry], start: Kelvin) -> Bool {
  any at in 0..log.size {
    heating_at(log, at, wanted.sample) is some(kelvin)
      and (wanted.conditions.kelvin < kelvin or wanted.conditions.kelvin < start)
  }
}

spec fn was_changed(sample: Sample, log: [Entry]) -> Bool {
  any at in 0..log.size { heating_at(log, at, sample) is not none }
}

// A sample may start at its limit or above just when the log has already changed it.
spec fn may_start_at(start: Kelvin, sample: Sample, log: [Entry]) -> Bool {
  limit = sample.irreversible_from else return true
  start < limit or was_changed(sample, log)
}

// Fails if the start temperature would change a sample that the log hasn't changed.
pub fn carry_on(experiment: Experiment, log: [Entry]) -> Experiment {
  proved require every wanted in experiment.asked { experiment.samples.has(wanted.sample) }

  claim if succeeds {
    identical(result, Experiment { ..experiment, to_plan: result.to_plan, history: result.history })
  }

  // Whatever was asked for is finished, ruled out or left to be planned, and nothing else is.
  claim if succeeds {
    every wanted: Measurement {
      result.history.finished.count(done => done.measurement == wanted)
          + result.history.ruled_out.count_of(wanted)
          + result.to_plan.count_of(wanted)
        == experiment.asked.count_of(wanted)
    }
  }

  claim if succeeds {
    every wanted in result.to_plan { not is_too_cool(wanted, log, experiment.instrument.start) }
  }

  claim if succeeds {
    every wanted in result.history.ruled_out {
      is_too_cool(wanted, log, experiment.instrument.start)
    }
  }

  // Only the log's counts are kept as finished work or as backgrounds, and never a lost run.
  claim if succeeds {
    every done in result.history.finished { log.has(:count(done.count)) }
  }

  claim if succeeds {
    every _, found in result.history.backgrounds {
      every count in found { log.has(:count(count)) }
    }
  }

  // Backgrounds are chosen by `longest`, so it has to be true of just the finished work.
  claim if succeeds {
    every done in result.history.finished {
      result.history.longest.get(done.measurement.conditions) is some(most)
        and done.measurement.seconds <= most
    }
  }

  claim if succeeds {
    every conditions, most in result.history.longest {
      any done in result.history.finished {
        done.measurement.conditions == conditions and done.measurement.seconds == most
      }
    }
  }

  // No new run takes a number from the log.
  claim every entry in log {
    if succeeds and entry is :count(Count { label, .. }) | :lost(label) {
      every index: Size { result.history.run_number(index) > label.number }
    }
  }

  claim if succeeds {
    every sample in experiment.samples {
      result.history.changed.has(sample) == was_changed(sample, log)
    }
  }

  claim succeeds
    == every sample in experiment.samples { may_start_at(experiment.instrument.start, sample, log) }

  start = experiment.instrument.start
  changed = changed_samples(experiment.samples, log, start)
  check_start(start, experiment.samples, changed)
  counts = logbook.counts(log)
  matches = match_counts(counts, experiment)
  var left = List<Measurement>(), ruled_out = List<Measurement>()
  for at, wanted in matches.unfinished {
    invariant every other: Measurement {
      left.count_of(other) + ruled_out.count_of(other) == matches.unfinished[..at].count_of(other)
    }

    if is_ruled_out(wanted, changed) { ruled_out.push(wanted) } else { left.push(wanted) }
  }

  Experiment {
    ..experiment,
    to_plan: left,
    history: History {
      has_log: true,
      uncancelled_counts: counts.size,
      last_number: logbook.highest_number(log),
      last_ramp: logbook.ramps(log).last(),
      finished: matches.finished,
      longest: longest_seconds(matches.finished.map(done => :measurement(done.measurement)), Map()),
      backgrounds: matches.backgrounds,
      changed,
      ruled_out,
    },
  }
}

fn is_ruled_out(wanted: Measurement, changed: Map<Sample, Kelvin>) -> Bool {
  changed.get(wanted.sample) is some(hottest) and wanted.conditions.kelvin < hottest
}

// Refuses the file if its start temperature would change a sample that isn't changed already.
fn check_start(start: Kelvin, samples: [Sample], changed: Map<Sample, Kelvin>) {
  for sample in samples {
    if not changed.has(sample) { check_below_limit(:start, start, sample) }
  }
}

// Returns the hottest that each changed sample has been.
fn changed_samples(samples: [Sample], log: [Entry], start: Kelvin) -> Map<Sample, Kelvin> {
  claim every sample in samples { result.has(sample) == was_changed(sample, log) }
  claim every wanted: Measurement {
    if samples.has(wanted.sample) {
      is_ruled_out(wanted, result) == is_too_cool(wanted, log, start)
    }
  }

  var changed = Map<Sample, Kelvin>()
  for at, sample in samples {
    invariant every other, _ in changed { samples[..at].has(other) }

    if hottest_heating(log, sample) is some(hottest) { changed[sample] = max(hottest, start) }
  }

  changed
}

// Returns the hottest ramp since the sample was last fresh, if that changed it for good.
fn hottest_heating(log: [Entry], sample: Sample) -> Kelvin? {
  claim every at in 0..log.size {
    if heating_at(log, at, sample) is some(kelvin) { result is some(hottest) and kelvin <= hottest }
  }

  claim result is none or any at in 0..log.size { heating_at(log, at, sample) == result }

  limit = try sample.irreversible_from
  since = log.find_last_where(entry => entry is :fresh(name) and name == sample.name) else 0
  hottest = try logbook.ramps(log[since..]).max()
  if hottest >= limit { hottest } else { none }
}
