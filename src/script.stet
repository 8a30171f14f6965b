// Writes the instrument's command script, and the table that pairs up the runs that it makes.
import csv
import ./experiment { Conditions, Experiment }
import ./instrument { Change, Instrument }
import ./runs { Run }
import ./timeline { Stage }
import ./units { hms, number_text }

const signature = "# Made by beamplan."

pub fn is_script(file: [u8]) -> Bool { file.starts_with(signature) }

pub fn script(stages: [Stage], experiment: Experiment) -> Text {
  start = number_text(experiment.instrument.start)
  var text = "{signature} The times assume that the rack starts at {start} K.\n"
  for index, stage in stages {
    text += "\n# Run {index + 1}, from {hms(stage.start)} to {hms(stage.end())}\n"
    for change in stage.changes { text += "{command_line(change, experiment.instrument)}\n" }
    text += "count {stage.run.seconds()} {label(index, stage.run, experiment)}\n"
  }

  text
}

fn command_line(change: Change, instrument: Instrument) -> Text {
  match change.command {
    :ramp(kelvin, rate) => "ramp {number_text(kelvin)} {number_text(rate)}"
    :settle => "wait {change.seconds}"
    :move(axis, position) => "move {instrument.axes[axis].name} {number_text(position)}"
    :select(slot) => "slot {slot}"
  }
}

// The name that a run's data is saved under. Its number keeps it apart from every other.
fn label(index: Size, run: Run, experiment: Experiment) -> Text {
  "{(index + 1).zero_pad(3)}_{run_name(run, experiment)}"
}

// A run's label, after its number.
pub fn run_name(run: Run, experiment: Experiment) -> Text {
  subject = match run {
    :measurement(measurement) => "{measurement.sample.name}"
    :background(background) => "empty-{experiment.holders[background.conditions.holder].name}"
  }

  setting = experiment.instrument.settings[run.conditions().setting].name
  "{subject}_{number_text(run.kelvin())}K_{setting}"
}

data PairRow is csv.Csv {
  measurement: Text,
  background: Text,
  sample: Text,
  holder: Text,
  kelvin: Text,
  setting: Text,
  measurement_seconds: Int,
  background_seconds: Int,
}

pub fn is_pairs(file: [u8]) -> Bool {
  file.starts_with("measurement,background,sample,holder,kelvin,setting,measurement_seconds,")
}

spec fn is_background_at(runs: [Run], index: Int, conditions: Conditions) -> Bool {
  runs.get(index) is some(:background(background)) and background.conditions == conditions
}

// Returns the index of each run's background. That's the run itself if it's a background.
fn partners(runs: [Run]) -> List<Size> {
  claim result.size == runs.size
  claim every index, partner in result { is_background_at(runs, partner, runs[index].conditions()) }

  var backgrounds = Map<Conditions, Size>()
  for index, run in runs {
    invariant every conditions, at in backgrounds { is_background_at(runs, at, conditions) }

    if run is :background(background) { backgrounds[background.conditions] = index }
  }

  runs.map(run => {
    backgrounds.get(run.conditions()) else panic("a plan has every measurement's background")
  })
}

// Returns a row for each measurement, in the script's order.
pub fn pairs(runs: [Run], experiment: Experiment) -> Text {
  var table = csv.Writer.for_programs(',', :lf)
  table.write_header<PairRow>()
  for index, partner in partners(runs) {
    run = runs[index]
    :measurement(measurement) = run else continue
    conditions = measurement.conditions
    table.write_record(PairRow {
      measurement: label(index, run, experiment),
      background: label(partner, runs[partner], experiment),
      sample: measurement.sample.name,
      holder: experiment.holders[conditions.holder].name,
      kelvin: number_text(conditions.kelvin),
      setting: experiment.instrument.settings[conditions.setting].name,
      measurement_seconds: measurement.seconds,
      background_seconds: runs[partner].seconds(),
    }) catch _ {
      panic("text and whole numbers fit in any cell")
    }
  }

  table.take_text()
}
