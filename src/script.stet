// Writes the instrument's command script.
import ./experiment { Experiment }
import ./instrument { Change, Instrument }
import ./labels { label }
import ./timeline { Stage, closing_ramp }
import ./units { hms, number_text }

const signature = "# Made by beamplan."

pub fn is_script(file: [u8]) -> Bool { file.starts_with(signature) }

pub fn script(stages: [Stage], experiment: Experiment) -> Text {
  start = number_text(experiment.instrument.start)
  var text = "{signature} The times assume that the rack starts at {start} K.\n"
  for index, stage in stages {
    number = experiment.history.run_number(index)
    text += "\n# Run {number}, from {hms(stage.start)} to {hms(stage.end())}\n"
    for change in stage.changes { text += "{command_line(change, experiment.instrument)}\n" }
    text += "count {stage.run.seconds()} {label(index, stage.run, experiment)}\n"
  }

  if closing_ramp(stages, experiment.instrument) is some(ramp) {
    text += "\n# Closing ramp, from {hms(ramp.start)} to {hms(ramp.end())}\n"
    text += "{command_line(ramp.change, experiment.instrument)}\n"
  }

  text
}

fn command_line(change: Change, instrument: Instrument) -> Text {
  match change.command {
    :ramp(kelvin, rate) => "ramp {number_text(kelvin)} {number_text(rate)}"
    :settle => "wait {change.seconds}"
    :move(axis, position) => "move {instrument.axes[axis].name} {number_text(position)}"
    :select(slot) => "slot {slot}"
  }
}
