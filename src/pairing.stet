// Chooses the background for each measurement, whether that's finished or planned.
import ./experiment { Conditions, Experiment }
import ./logbook { Count }
import ./plan { has_its_backgrounds }
import ./runs { Run, background_for, least_background, longest_seconds }
import ./units { Seconds }

// A planned background has its index in the runs.
pub type Partner = planned(Size) | reused(Count)

spec fn is_background_at(runs: [Run], index: Int, conditions: Conditions) -> Bool {
  runs.get(index) is some(:background(background)) and background.conditions == conditions
}

// The partner is a background under these conditions, and is long enough for a measurement of this
// many seconds.
spec fn serves(
  partner: Partner,
  conditions: Conditions,
  seconds: Seconds,
  runs: [Run],
  experiment: Experiment,
) -> Bool {
  least = least_background(conditions, seconds, experiment.holders)
  match partner {
    :planned(index) => is_background_at(runs, index, conditions) and runs[index].seconds() >= least
    :reused(count) => experiment.history.backgrounds.get(conditions) is some(counts)
      and counts.has(count)
      and count.seconds >= least
  }
}

// Returns the one background that all the measurements under each of the conditions share.
pub fn partners(runs: [Run], experiment: Experiment) -> Map<Conditions, Partner> {
  claim if has_its_backgrounds(runs, experiment) {
    every run in runs {
      if run is :measurement(planned) {
        result.get(planned.conditions) is some(partner)
          and serves(partner, planned.conditions, planned.seconds, runs, experiment)
      }
    }
  }

  claim if has_its_backgrounds(runs, experiment) {
    every conditions, seconds in experiment.history.longest {
      result.get(conditions) is some(partner)
        and serves(partner, conditions, seconds, runs, experiment)
    }
  }

  var partners = Map<Conditions, Partner>()
  longest = longest_seconds(runs, experiment.history.longest)
  for conditions, seconds in longest {
    needed = background_for(conditions, seconds, experiment.holders)
    if needed.reusable(experiment.history) is some(count) { partners[conditions] = :reused(count) }
  }

  for index, run in runs {
    if run is :background(background) { partners[background.conditions] = :planned(index) }
  }

  partners
}
