// Describes a plan for people: its timetable, and a summary of what they should know about it.
import time
import unicode
import ./experiment { Experiment, Measurement, Sample }
import ./history { History }
import ./instrument { Change, Instrument }
import ./pairing { partners }
import ./plan { Plan }
import ./runs { owed_backgrounds }
import ./timeline { ClosingRamp, Stage, closing_ramp, script_end }
import ./units { hms, number_text }

// Returns a row for each run and any closing ramp, and then for each measurement that was dropped.
pub fn timetable(plan: Plan, stages: [Stage], experiment: Experiment) -> Text {
  var rows: List<List<Text>> = [
    ["Run", "Starts", "Counts from", "Ends", "In the beam", "Kelvin", "Setting", "Changes"],
  ]

  for index, stage in stages { rows.push(run_row(index, stage, experiment)) }
  if closing_ramp(stages, experiment.instrument) is some(ramp) {
    rows.push(closing_row(ramp, experiment))
  }

  runs = unicode.format_table(rows, [:right, :right, :right, :right, :left, :right])

  ruled_out = experiment.history.ruled_out
  dropped = ruled_out.map(wanted => dropped_row(wanted, "already heated", experiment))
    + plan.too_long.map(wanted => dropped_row(wanted, "too long even alone", experiment))
    + plan.trimmed.map(wanted => dropped_row(wanted, "out of time", experiment))
  if dropped.is_empty() { return runs }
  heading: List<List<Text>> = [["Dropped", "Kelvin", "Setting", "Count", "Priority", "Why"]]
  runs + "\n" + unicode.format_table(heading + dropped, [:left, :right, :left, :right, :right])
}

fn run_row(index: Size, stage: Stage, experiment: Experiment) -> List<Text> {
  conditions = stage.run.conditions()
  subject = match stage.run {
    :measurement(measurement) => "{measurement.sample.name}"
    :background(_) => "empty {experiment.holders[conditions.holder].name}"
  }

  [
    "{experiment.history.run_number(index)}",
    clock(stage.start, experiment.starts_at),
    clock(stage.count_start(), experiment.starts_at),
    clock(stage.end(), experiment.starts_at),
    subject,
    number_text(conditions.kelvin),
    experiment.instrument.settings[conditions.setting].name,
    stage.changes.map(change => change_text(change, experiment.instrument)).join(", "),
  ]
}

fn closing_row(ramp: ClosingRamp, experiment: Experiment) -> List<Text> {
  [
    "end",
    clock(ramp.start, experiment.starts_at),
    "",
    clock(ramp.end(), experiment.starts_at),
    "",
    number_text(ramp.kelvin),
    "",
    change_text(ramp.change, experiment.instrument),
  ]
}

fn dropped_row(measurement: Measurement, why: Str, experiment: Experiment) -> List<Text> {
  [
    measurement.sample.name,
    number_text(measurement.conditions.kelvin),
    experiment.instrument.settings[measurement.conditions.setting].name,
    hms(measurement.seconds),
    "{measurement.priority}",
    why,
  ]
}

fn change_text(change: Change, instrument: Instrument) -> Text {
  what = match change.command {
    :ramp(_, _) => "ramp"
    :settle => "settle"
    :move(axis, _) => "{instrument.axes[axis].name}"
    :select(_) => "slot"
  }

  "{what} {change.seconds}s"
}

// The time of day, with the days that have passed, or else the time since the script began.
fn clock(seconds: Int, starts_at: time.TimeOfDay?) -> Text {
  start = starts_at else return hms(seconds)
  since_midnight = start.ms_since_midnight() / 1000 + seconds
  days = since_midnight / 86_400
  time_of_day = hms(since_midnight % 86_400).pad_start(8, '0')
  if days == 0 { time_of_day } else { "+{days}d {time_of_day}" }
}

pub fn has_summary(file: [u8]) -> Bool {
  file.starts_with("Planned ") and file.contains(" moving and settling.")
}

pub fn summary(plan: Plan, stages: [Stage], experiment: Experiment) -> Text {
  measured = plan.runs.count(run => run is :measurement(_))
  backgrounds = plan.runs.size - measured
  counting = plan.runs.sum(run => run.seconds())
  total = script_end(stages, experiment.instrument)
  unfinished = experiment.asked.size - experiment.history.finished.size
  var text = "Planned {measured.with_commas()} of "
  text += unfinished.with_noun("measurement", "measurements")
  text += ", with {backgrounds.with_noun("background", "backgrounds")}.\n"
  text += "It takes {hms(total)} of the {hms(experiment.granted_seconds)} granted: "
  text += "{hms(counting)} counting, and {hms(total - counting)} moving and settling.\n"
  if experiment.history.has_log { text += history_lines(plan, experiment) }
  if not plan.too_long.is_empty() {
    text += "Dropped {plan.too_long.size.with_commas()} that wouldn't fit even alone.\n"
  }

  if plan.trimmed.first() is some(first) {
    trimmed = plan.trimmed.size.with_commas()
    text += "Dropped {trimmed} for lack of time, from priority {first.priority} down.\n"
  }

  for sample in experiment.samples {
    if heating_warning(plan, sample, experiment.history) is some(warning) { text += warning }
  }

  if experiment.instrument.end is some(end) {
    text += "The rack is left at {number_text(end)} K.\n"
  }

  text
}

fn history_lines(plan: Plan, experiment: Experiment) -> Text {
  history = experiment.history
  finished = history.finished.size
  ruled_out = history.ruled_out.size
  asked = experiment.asked.size
  reused = partners(plan.runs, experiment).count((_, partner) => partner is :reused(_))
  owed = owed_backgrounds(experiment.holders, history).size
  unused = history.uncancelled_counts - finished - reused
  var text = "Done already: {finished.with_commas()} of {asked.with_commas()}. "
  text += "Backgrounds reused: {reused.with_commas()}. Backgrounds owed: {owed.with_commas()}. "
  text += "Counts not used: {unused.with_commas()}.\n"
  start = experiment.instrument.start
  if history.last_ramp is some(kelvin) and kelvin != start {
    text += "The log ends at {number_text(kelvin)} K, "
    text += "but this plan starts from {number_text(start)} K.\n"
  }

  if ruled_out > 0 {
    text += "Dropped {ruled_out.with_commas()} that earlier heating ruled out.\n"
  }

  text
}

// The heating may be for another sample, and may rule out doing the dropped work on a later night.
fn heating_warning(plan: Plan, sample: Sample, history: History) -> Text? {
  limit = try sample.irreversible_from
  var temperatures = plan.runs.map(run => run.kelvin())
  warning = if history.changed.get(sample) is some(earlier) {
    temperatures.push(earlier)
    "{sample.name} is already changed for good.\n"
  } else {
    first = try temperatures.find_where(kelvin => kelvin >= limit)
    "Run {history.run_number(first)} heats the rack enough to change {sample.name} for good.\n"
  }

  hottest = try temperatures.max()
  too_cool = (history.ruled_out + plan.too_long + plan.trimmed).count(dropped => {
    dropped.sample == sample and dropped.conditions.kelvin < hottest
  })

  if too_cool == 0 { return warning }
  count = too_cool.with_commas()
  warning + "  So {count} of its dropped measurements can't be made up later with this sample.\n"
}
