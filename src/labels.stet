// Names the runs. The script saves data under these labels, and a log is matched by them.
import ./experiment { Experiment }
import ./runs { Run }
import ./units { number_text }

// The name that a run's data is saved under. Its number keeps it apart from every other.
pub fn label(index: Size, run: Run, experiment: Experiment) -> Text {
  number = "{experiment.history.run_number(index)}".pad_start(3, '0')
  "{number}_{run_name(run, experiment)}"
}

// A run's label, after its number.
pub fn run_name(run: Run, experiment: Experiment) -> Text {
  subject = match run {
    :measurement(measurement) => "{measurement.sample.name}"
    :background(background) => "empty-{experiment.holders[background.conditions.holder].name}"
  }

  setting = experiment.instrument.settings[run.conditions().setting].name
  "{subject}_{number_text(run.kelvin())}K_{setting}"
}
