// Keeps samples from being changed by heat before they've been measured. All the samples share one
// rack, so the temperature of any run, even a background, reaches every one of them.
import ./runs { Run }
import ./units { Kelvin, max_kelvin }

// `earlier` heats the sample of `later` irreversibly, and `later` is the cooler of the two.
pub spec fn spoils(earlier: Run, later: Run) -> Bool {
  later is :measurement(measurement)
    and measurement.sample.irreversible_from is some(limit)
    and earlier.kelvin() >= limit
    and measurement.conditions.kelvin < earlier.kelvin()
}

pub spec fn nothing_is_spoiled(runs: [Run]) -> Bool {
  every later in 0..runs.size {
    every earlier in 0..later { not spoils(runs[earlier], runs[later]) }
  }
}

// Returns the hottest that the rack may have been before this run.
pub fn ceiling(run: Run) -> Kelvin {
  claim every earlier: Run { spoils(earlier, run) == (earlier.kelvin() > result) }

  :measurement(measurement) = run else return max_kelvin
  limit = measurement.sample.irreversible_from else return max_kelvin
  if run.kelvin() < limit { limit - 0.001 } else { run.kelvin() }
}

pub fn is_safe(runs: [Run]) -> Bool {
  claim result == nothing_is_spoiled(runs)

  var hottest = 0
  for at, run in runs {
    invariant hottest == 0 or hottest < at
    invariant every earlier in 0..at { runs[earlier].kelvin() <= runs[hottest].kelvin() }

    if runs[hottest].kelvin() > ceiling(run) { return false }
    if run.kelvin() > runs[hottest].kelvin() { hottest = at }
  }

  true
}

pub spec fn is_coolest_first(runs: [Run]) -> Bool {
  every later in 0..runs.size {
    every earlier in 0..later { runs[earlier].kelvin() <= runs[later].kelvin() }
  }
}

// Returns an order that's always safe, though it may be slow.
pub fn coolest_first(runs: [Run]) -> List<Run> {
  claim is_permutation(result, runs)
  claim is_coolest_first(result) and nothing_is_spoiled(result)

  runs.sorted_by(run => run.kelvin())
}
