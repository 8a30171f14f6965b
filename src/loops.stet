// Plain nested loops: the runs sorted upward by temperature, slot number and each axis's position,
// in some nesting. A scientist could write these by hand, so no plan should do worse.
import ./heating { nothing_is_spoiled }
import ./instrument { Instrument, Setup }
import ./runs { Run }
import ./timeline { time_in_all }

// What one of the loops runs through.
type Variable = temperature | slot | axis(Size)

fn variables(instrument: Instrument) -> List<Variable> {
  [Variable.temperature, :slot] + List.filled_by(instrument.axes.size, axis => Variable.axis(axis))
}

// A setting from a file has every position. If one were missing, it would differ from them all.
spec fn value_at(setup: Setup, variable: Variable, instrument: Instrument) -> Int {
  match variable {
    :temperature => setup.kelvin.units
    :slot => setup.slot
    :axis(axis) => instrument.position(setup, axis)?.units else (Int.max_value() + 1)
  }
}

// A nesting has the outermost loop first.
spec fn place_in(nesting: [Variable], run: Run, instrument: Instrument) -> [Int] {
  nesting.map(variable => value_at(run.setup(), variable, instrument))
}

spec fn follows(runs: [Run], nesting: [Variable], instrument: Instrument) -> Bool {
  every later in 0..runs.size {
    every earlier in 0..later {
      place_in(nesting, runs[earlier], instrument) <= place_in(nesting, runs[later], instrument)
    }
  }
}

// With up to three axes, any nested loops over these runs either spoil a sample or take at least
// this long.
pub spec fn loops_need(seconds: Int, runs: [Run], instrument: Instrument) -> Bool {
  every nesting: List<Variable> {
    every looped: List<Run> {
      if instrument.axes.size <= 3
          and is_permutation(nesting, variables(instrument))
          and is_permutation(looped, runs)
          and follows(looped, nesting, instrument)
          and nothing_is_spoiled(looped) {
        time_in_all(looped, instrument) >= seconds
      }
    }
  }
}
