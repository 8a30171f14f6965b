// Chooses the background for each measurement, whether that's finished or planned.
import ./experiment { Conditions, Experiment }
import ./logbook { Count }
import ./plan { has_its_backgrounds }
import ./runs {
  Run, background_count, background_for, can_reuse, least_background, longest_seconds,
  needs_background,
}
import ./units { Seconds }

// A planned background has its index in the runs.
pub type Partner = planned(Size) | reused(Count)

spec fn is_background_at(runs: [Run], index: Int, conditions: Conditions) -> Bool {
  runs.get(index) is some(:background(background)) and background.conditions == conditions
}

// The partner is a background under these conditions, and is long enough for a measurement of this
// many seconds.
spec fn serves(
  partner: Partner,
  conditions: Conditions,
  seconds: Seconds,
  runs: [Run],
  experiment: Experiment,
) -> Bool {
  least = least_background(conditions, seconds, experiment.holders)
  match partner {
    :planned(index) => is_background_at(runs, index, conditions) and runs[index].seconds() >= least
    :reused(count) => experiment.history.backgrounds.get(conditions) is some(counts)
      and counts.has(count)
      and count.seconds >= least
  }
}

// Returns the one background that all the measurements under each of the conditions share.
pub fn partners(runs: [Run], experiment: Experiment) -> Map<Conditions, Partner> {
  claim if has_its_backgrounds(runs, experiment) {
    every run in runs {
      if run is :measurement(planned) {
        result.get(planned.conditions) is some(partner)
          and serves(partner, planned.conditions, planned.seconds, runs, experiment)
      }
    }
  }

  claim if has_its_backgrounds(runs, experiment) {
    every conditions, seconds in experiment.history.longest {
      result.get(conditions) is some(partner)
        and serves(partner, conditions, seconds, runs, experiment)
    }
  }

  var partners = Map<Conditions, Partner>()
  longest = longest_seconds(runs, experiment.history.longest)
  for conditions, seconds in longest {
    invariant every other, most in longest {
      if not _rest.has(other) and can_reuse(other, most, experiment.holders, experiment.history) {
        partners.get(other) is some(partner) and serves(partner, other, most, runs, experiment)
      }
    }

    needed = background_for(conditions, seconds, experiment.holders)
    if needed.reusable(experiment.history) is some(count) { partners[conditions] = :reused(count) }
  }

  for index, run in runs {
    invariant every other, most in longest {
      if has_its_backgrounds(runs, experiment)
          and (can_reuse(other, most, experiment.holders, experiment.history)
            or background_count(runs[..index], other) > 0) {
        partners.get(other) is some(partner) and serves(partner, other, most, runs, experiment)
      }
    }

    if run is :background(background) { partners[background.conditions] = :planned(index) }
  }

  prove every conditions, most in longest {
    can_reuse(conditions, most, experiment.holders, experiment.history)
      or needs_background(conditions, runs, experiment.holders, experiment.history)
  }

  prove every conditions, most in longest {
    if has_its_backgrounds(runs, experiment) {
      partners.get(conditions) is some(partner)
        and serves(partner, conditions, most, runs, experiment)
    }
  }

  prove every run in runs {
    if run is :measurement(planned) {
      longest.get(planned.conditions) is some(most) and planned.seconds <= most
    }
  }

  partners
}
