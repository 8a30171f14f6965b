// Plain nested loops: the runs sorted upward by temperature, slot number and each axis's position,
// in some nesting. A scientist could write these by hand, so no plan should do worse.
part proofs/loops

import ./best_order { keep_if_quicker }
import ./heating { nothing_is_spoiled, spoils }
import ./instrument { Instrument, Setup, same_changes }
import ./runs { Run }
import ./timeline { time_after, time_in_all }

// Three axes have 120 nestings, and a fourth would make that 720.
pub const max_axes = 3

// What one of the loops runs through.
type Variable = temperature | slot | axis(Size)

fn variables(instrument: Instrument) -> List<Variable> {
  [Variable.temperature, :slot] + List.filled_by(instrument.axes.size, axis => Variable.axis(axis))
}

// A setting from a file has every position. If one were missing, it would differ from them all.
spec fn value_at(setup: Setup, variable: Variable, instrument: Instrument) -> Int {
  match variable {
    :temperature => setup.kelvin.units
    :slot => setup.slot
    :axis(axis) => instrument.position(setup, axis)?.units else (Int.max_value() + 1)
  }
}

// A nesting has the outermost loop first.
spec fn place_in(nesting: [Variable], run: Run, instrument: Instrument) -> [Int] {
  nesting.map(variable => value_at(run.setup(), variable, instrument))
}

spec fn follows(runs: [Run], nesting: [Variable], instrument: Instrument) -> Bool {
  every later in 0..runs.size {
    every earlier in 0..later {
      place_in(nesting, runs[earlier], instrument) <= place_in(nesting, runs[later], instrument)
    }
  }
}

// With up to three axes, any nested loops over these runs either spoil a sample or take at least
// this long. The 3 is what README.md promises. It isn't `max_axes`, so that lowering that limit
// fails the proof, and can't quietly weaken the promise.
pub spec fn loops_need(seconds: Int, runs: [Run], instrument: Instrument) -> Bool {
  every nesting: List<Variable> {
    every looped: List<Run> {
      if instrument.axes.size <= 3
          and is_permutation(nesting, variables(instrument))
          and is_permutation(looped, runs)
          and follows(looped, nesting, instrument)
          and nothing_is_spoiled(looped) {
        time_in_all(looped, instrument) >= seconds
      }
    }
  }
}

// Returns the quickest loops that spoil no sample.
pub fn quickest_loops(runs: [Run], instrument: Instrument) -> List<Run> {
  claim is_permutation(result, runs) and nothing_is_spoiled(result)
  claim loops_need(time_in_all(result, instrument), runs, instrument)

  // With temperature outermost, the rack only warms, which is always safe.
  var best = nest(runs, variables(instrument), instrument)
  proof warming_loops(best, variables(instrument), instrument)
  choices = nestings(variables(instrument))
  for at, nesting in choices {
    invariant every tried in choices[..at] {
      nesting_needs(time_in_all(best, instrument), runs, tried, instrument)
    }

    order = nest(runs, nesting, instrument)
    proof ties_make_no_difference(order, runs, nesting, instrument)
    keep_if_quicker(order, edit best, instrument)
  }

  best
}

// Returns the variables in every order.
fn nestings(variables: [Variable]) -> List<List<Variable>> {
  claim every nesting: List<Variable> { result.has(nesting) == is_permutation(nesting, variables) }

  if variables.is_empty() { return [[]] }
  var found = List<List<Variable>>()
  for at, outermost in variables {
    invariant every nesting: List<Variable> {
      found.has(nesting) == (is_permutation(nesting, variables) and variables[..at].has(nesting[0]))
    }

    others = variables[..at] + variables[at + 1..]
    inner = nestings(others)
    group = inner.map(nesting => [outermost] + nesting)
    prove every nesting: List<Variable> {
      group.has(nesting) == (is_permutation(nesting, variables) and nesting[0] == outermost)
    } by {
      split_off_outermost(nesting, variables, at)
    }

    found.append(group)
  }

  found
}

fn nest(runs: [Run], nesting: [Variable], instrument: Instrument) -> List<Run> {
  claim is_permutation(result, runs)
  claim follows(result, nesting, instrument)

  runs.sorted_by(run => sort_key(nesting, run, instrument))
}

fn sort_key(nesting: [Variable], run: Run, instrument: Instrument) -> List<Int> {
  claim result == place_in(nesting, run, instrument)

  nesting.map(variable => variable.value(run.setup(), instrument))
}

fn Variable.value(self, setup: Setup, instrument: Instrument) -> Int {
  claim result == value_at(setup, self, instrument)

  match self {
    :temperature => setup.kelvin.units
    :slot => setup.slot
    :axis(axis) => instrument.settings[setup.setting].positions[axis].units
  }
}
