// Writes the instrument's command script, and the table that pairs up the runs that it makes.
import csv
import ./experiment { Experiment, Measurement }
import ./instrument { Change, Instrument }
import ./logbook { Count }
import ./pairing { partners }
import ./runs { Run }
import ./timeline { Stage, closing_ramp }
import ./units { hms, number_text }

const signature = "# Made by beamplan."

pub fn is_script(file: [u8]) -> Bool { file.starts_with(signature) }

pub fn script(stages: [Stage], experiment: Experiment) -> Text {
  start = number_text(experiment.instrument.start)
  var text = "{signature} The times assume that the rack starts at {start} K.\n"
  for index, stage in stages {
    number = experiment.history.run_number(index)
    text += "\n# Run {number}, from {hms(stage.start)} to {hms(stage.end())}\n"
    for change in stage.changes { text += "{command_line(change, experiment.instrument)}\n" }
    text += "count {stage.run.seconds()} {label(index, stage.run, experiment)}\n"
  }

  if closing_ramp(stages, experiment.instrument) is some(ramp) {
    text += "\n# Closing ramp, from {hms(ramp.start)} to {hms(ramp.end())}\n"
    text += "{command_line(ramp.change, experiment.instrument)}\n"
  }

  text
}

fn command_line(change: Change, instrument: Instrument) -> Text {
  match change.command {
    :ramp(kelvin, rate) => "ramp {number_text(kelvin)} {number_text(rate)}"
    :settle => "wait {change.seconds}"
    :move(axis, position) => "move {instrument.axes[axis].name} {number_text(position)}"
    :select(slot) => "slot {slot}"
  }
}

// The name that a run's data is saved under. Its number keeps it apart from every other.
fn label(index: Size, run: Run, experiment: Experiment) -> Text {
  number = "{experiment.history.run_number(index)}".pad_start(3, '0')
  "{number}_{run_name(run, experiment)}"
}

// A run's label, after its number.
pub fn run_name(run: Run, experiment: Experiment) -> Text {
  subject = match run {
    :measurement(measurement) => "{measurement.sample.name}"
    :background(background) => "empty-{experiment.holders[background.conditions.holder].name}"
  }

  setting = experiment.instrument.settings[run.conditions().setting].name
  "{subject}_{number_text(run.kelvin())}K_{setting}"
}

data PairRow is csv.Csv {
  measurement: Text,
  background: Text,
  sample: Text,
  holder: Text,
  kelvin: Text,
  setting: Text,
  measurement_seconds: Int,
  background_seconds: Int,
}

pub fn is_pairs(file: [u8]) -> Bool {
  file.starts_with("measurement,background,sample,holder,kelvin,setting,measurement_seconds,")
}

// A count as the table names it, whether it's in the log or in the new script.
data Recording { label: Text, seconds: Int }

fn Recording.logged(count: Count) -> Recording {
  Recording { label: count.label.text, seconds: count.seconds }
}

fn Recording.planned(index: Size, runs: [Run], experiment: Experiment) -> Recording {
  Recording { label: label(index, runs[index], experiment), seconds: runs[index].seconds() }
}

// Returns a row for each finished measurement, in the log's order, and then for each planned one,
// in the script's.
pub fn pairs(runs: [Run], experiment: Experiment) -> Text {
  var rows =
    experiment.history.finished.map(done => (done.measurement, Recording.logged(done.count)))
  for index, run in runs {
    :measurement(measurement) = run else continue
    rows.push((measurement, Recording.planned(index, runs, experiment)))
  }

  backgrounds = partners(runs, experiment)
  var table = csv.Writer.for_programs(',', :lf)
  table.write_header<PairRow>()
  for (Measurement { sample, conditions, .. }, measured) in rows {
    partner = backgrounds.get(conditions) else panic("a plan has every measurement's background")
    background = match partner {
      :planned(index) => Recording.planned(index, runs, experiment)
      :reused(count) => Recording.logged(count)
    }

    table.write_record(PairRow {
      measurement: measured.label,
      background: background.label,
      sample: sample.name,
      holder: experiment.holders[conditions.holder].name,
      kelvin: number_text(conditions.kelvin),
      setting: experiment.instrument.settings[conditions.setting].name,
      measurement_seconds: measured.seconds,
      background_seconds: background.seconds,
    }) catch _ {
      panic("text and whole numbers fit in any cell")
    }
  }

  table.take_text()
}
