// Lays an order of runs out in time. All times are in seconds from the start of the script.
part proofs/timeline

import ./instrument { Change, Instrument, Setup, no_shortcut, no_shortcut_to_end }
import ./instrument_model { State, state_after, state_at }
import ./runs { Run }
import ./units { Kelvin }

// A run, and the changes that get the instrument ready for it.
pub data Stage { start: Int, changes: List<Change>, run: Run }

pub fn Stage.count_start(self) -> Int { @start + @changes.sum(change => change.seconds) }

pub fn Stage.end(self) -> Int { @count_start() + @run.seconds() }

// The ramp that leaves the rack at its end temperature, `kelvin`. It isn't a run.
pub data ClosingRamp { start: Int, kelvin: Kelvin, change: Change }

pub fn ClosingRamp.end(self) -> Int { @start + @change.seconds }

// The time at which the first `count` runs are over, with every change and every count.
pub spec fn time_after(runs: [Run], instrument: Instrument, count: Int) -> Int {
  claim if 0 <= count <= runs.size { result >= runs[..count].sum(run => run.seconds()) }

  if not (0 < count <= runs.size) { return 0 }
  run = runs[count - 1]
  from: Setup? = if count == 1 { none } else { runs[count - 2].setup() }
  time_after(runs, instrument, count - 1)
    + instrument.needed_seconds(from, run.setup())
    + run.seconds()
}

// The time at which the script is over, with its closing ramp.
pub spec fn time_in_all(runs: [Run], instrument: Instrument) -> Int {
  last: Setup? = if runs.last() is some(run) { run.setup() } else { none }
  time_after(runs, instrument, runs.size) + instrument.needed_to_close(last)
}

// How the instrument stands once it has been given all the commands of these stages.
spec fn state_after_stages(instrument: Instrument, stages: [Stage]) -> State? {
  last = stages.last() else return state_at(instrument, none)
  state_after(
    instrument,
    try state_after_stages(instrument, stages[..stages.size - 1]),
    last.changes,
  )
}

// Once the instrument has been given these stages and their closing ramp, the rack is at the end
// temperature, if there is one.
pub spec fn leaves_rack_at_end(
  stages: [Stage],
  ramp: ClosingRamp?,
  instrument: Instrument,
) -> Bool {
  end = instrument.end else return true
  state = state_after_stages(instrument, stages) else return false
  closing = ramp else return state.kelvin == end
  state_after(instrument, state, [closing.change])?.kelvin == end
}

pub fn stages(runs: [Run], instrument: Instrument) -> List<Stage> {
  // Each run has a stage, which starts when the one before it ends and lasts as long as it needs.
  claim result.size == runs.size
  claim every at, stage in result {
    stage.run == runs[at]
      and stage.start == time_after(runs, instrument, at)
      and stage.start + stage.changes.sum(change => change.seconds) + stage.run.seconds()
        == time_after(runs, instrument, at + 1)
  }

  // Wherever its axes and slot were left, the instrument has settled as each run needs.
  claim every at, run in runs {
    state_after_stages(instrument, result[..at + 1]) == state_at(instrument, run.setup())
  }

  // A stage only ever ramps to the temperature of its own run.
  claim every stage in result {
    every change in stage.changes {
      if change.command is :ramp(kelvin, _) { kelvin == stage.run.kelvin() }
    }
  }

  // With their closing ramp, they leave the rack as asked, and take the time that was kept for
  // them.
  claim if not runs.is_empty() {
    leaves_rack_at_end(result, closing_ramp(result, instrument), instrument)
  }

  claim script_end(result, instrument) == time_in_all(runs, instrument)

  var stages = List<Stage>(), start = 0, from: Setup? = none
  for at, run in runs {
    invariant start == time_after(runs, instrument, at)
    invariant if at == 0 { from is none } else { from == runs[at - 1].setup() }
    invariant state_after_stages(instrument, stages) == state_at(instrument, from)

    stage = Stage { start, changes: instrument.changes(from, run.setup()), run }
    start = stage.end()
    from = run.setup()
    stages.push(stage)
  }

  stages
}

// Returns none if no end temperature was asked for, or the last run is at it already.
pub fn closing_ramp(stages: [Stage], instrument: Instrument) -> ClosingRamp? {
  claim (result is not none)
    == (instrument.end is some(end) and stages.last() is some(final) and final.run.kelvin() != end)

  // It follows the last count at once, and goes to the temperature that's reported for it.
  claim if result is some(ramp) {
    ramp.start == stages.last()?.end()
      and ramp.kelvin == instrument.end
      and ramp.change.command is :ramp(to, _)
      and to == ramp.kelvin
  }

  kelvin = try instrument.end
  last = try stages.last()
  if last.run.kelvin() == kelvin { return none }
  ClosingRamp { start: last.end(), kelvin, change: instrument.ramp(last.run.kelvin(), kelvin) }
}

// Returns the time at which the script is over.
pub fn script_end(stages: [Stage], instrument: Instrument) -> Int {
  // The summary's total is the time that the script and the timetable give for the ramp's end.
  claim if closing_ramp(stages, instrument) is some(closing) { result == closing.end() }

  if closing_ramp(stages, instrument) is some(ramp) { return ramp.end() }
  stages.last()?.end() else 0
}

pub fn total_seconds(runs: [Run], instrument: Instrument) -> Int {
  claim result == time_in_all(runs, instrument)

  var seconds = 0, from: Setup? = none
  for at, run in runs {
    invariant seconds == time_after(runs, instrument, at)
    invariant if at == 0 { from is none } else { from == runs[at - 1].setup() }

    seconds += instrument.change_seconds(from, run.setup()) + run.seconds()
    from = run.setup()
  }

  seconds + instrument.closing_seconds(from)
}
