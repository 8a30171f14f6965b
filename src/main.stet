// beamplan EXPERIMENT FOLDER [--replace] [--done LOG]
import cli
import error
import io
import system
import ./carry_on { carry_on }
import ./experiment { Experiment }
import ./experiment_file { StartCheck, is_unharmed_at }
import ./logbook
import ./output
import ./pairs_csv
import ./plan
import ./report
import ./script
import ./timeline
import ./units { hms }

// Plans a night at a neutron instrument. Reads the JSON file EXPERIMENT, and writes script.txt,
// timetable.txt and pairs.csv into the new folder FOLDER.
data Options {
  experiment: cli.File,
  folder: cli.File,
  replace: Bool,    // replace the plan that's in FOLDER
  done: cli.File?,  // carry on from the script lines in LOG, which were carried out
}

Options is cli.Cli {
  experiment as "EXPERIMENT", folder as "FOLDER", done as "--done LOG"
}

table Problem  | exit_code: u8 {
  nothing_fits | 1
  bad_input    | 2
  not_saved    | 3
}

data Failure { problem: Problem, message: Text }

fn read_text(path: Path) -> Text {
  io.read_text(path) catch e {
    fail Failure { problem: :bad_input, message: "{e.unquoted()}" }
  }
}

fn mistake_in(path: Path, message: Str) -> Failure {
  Failure { problem: :bad_input, message: "{path.display()}: {message}" }
}

fn read_experiment(path: Path, done: Path?) -> Experiment {
  // With a log or without, the start temperature changes no sample that isn't changed already.
  claim if succeeds {
    every sample in result.samples {
      is_unharmed_at(result.instrument.start, sample) or result.history.changed.has(sample)
    }
  }

  text = read_text(path)
  start_check: StartCheck = if done is none { :with_the_file } else { :after_the_log }
  experiment = experiment_file.parse(text, start_check) catch e { fail mistake_in(path, e.message) }
  log_path = done else return experiment
  log_text = read_text(log_path)
  log = logbook.parse(log_text, experiment) catch e {
    fail mistake_in(log_path, "line {e.line_number}: {e.message}")
  }

  carry_on(experiment, log) catch e { fail mistake_in(path, e.message) }
}

fn nothing_fits(message: Str) -> Failure { Failure { problem: :nothing_fits, message } }

// Returns a plan that has something to run, or else fails with the reason that there's none.
fn make_plan(experiment: Experiment) -> plan.Plan {
  granted = hms(experiment.granted_seconds)
  chosen = plan.make(experiment) catch _ {
    fail nothing_fits("the backgrounds that are owed to finished work don't fit in {granted}")
  }

  if not chosen.runs.is_empty() { return chosen }
  if experiment.to_plan.is_empty() {
    fail nothing_fits(
      "nothing is left to do: every measurement is finished, or ruled out by heating"
    )
  }

  closing = if experiment.instrument.end is none { "" } else { " and for the closing ramp" }
  fail nothing_fits(
    "no measurement fits in {granted}, with its background and the time to set up{closing}"
  )
}

fn not_saved(why: Str) -> Failure {
  Failure { problem: :not_saved, message: "can't save the plan: {why}" }
}

// An edited script.txt makes a good log, and would be replaced along with the rest of its plan.
fn check_log_is_outside(log: Path, folder: Path) {
  // A pipe may have no path to compare, and `save` refuses a folder with one in it.
  is_inside = (io.stat(log)?.kind == :file and io.is_within(log, folder)) catch e {
    fail not_saved("{e.unquoted()}")
  }

  if is_inside {
    fail not_saved("{folder.display()}: it holds the log, {log.display()}. Keep that elsewhere")
  }
}

fn save(folder: Path, documents: output.Documents, replace: Bool) {
  output.save(folder, documents, replace) catch e {
    why = match e {
      output.Occupied(occupied) => "{folder.display()}: {occupied.why}"
      io.Error(reason) => "{reason.unquoted()}"
      error.Error(reason) => reason.operator_message()
    }

    fail not_saved(why)
  }
}

fn run(options: Options) {
  // All three files are written from the one plan that's proved, for the experiment that was read.
  claim before save(_, documents, _) {
    any read_experiment(_, _) returned experiment {
      any plan.make(planned) returned chosen {
        stages = timeline.stages(chosen.runs, experiment.instrument)
        identical(planned, experiment)
          and documents.script == script.script(stages, experiment)
          and documents.pairs == pairs_csv.pairs(chosen.runs, experiment)
          and documents.timetable.starts_with(report.summary(chosen, stages, experiment))
          and documents.timetable.ends_with(report.timetable(chosen, stages, experiment))
      }
    }
  }

  // A script that's saved leaves the rack at any end temperature, within the time granted.
  claim before save(_, documents, _) {
    any read_experiment(_, _) returned experiment {
      any timeline.stages(_, _) returned stages {
        ramp = timeline.closing_ramp(stages, experiment.instrument)
        documents.script == script.script(stages, experiment)
          and timeline.leaves_rack_at_end(stages, ramp, experiment.instrument)
          and timeline.script_end(stages, experiment.instrument) <= experiment.granted_seconds
      }
    }
  }

  claim never uses files except [read_experiment, check_log_is_outside, save]

  log = options.done?.path()
  experiment = read_experiment(options.experiment.path(), log)
  if log is some(path) { check_log_is_outside(path, options.folder.path()) }
  chosen = make_plan(experiment)
  stages = timeline.stages(chosen.runs, experiment.instrument)
  summary = report.summary(chosen, stages, experiment)
  documents = output.Documents {
    script: script.script(stages, experiment),
    timetable: summary + "\n" + report.timetable(chosen, stages, experiment),
    pairs: pairs_csv.pairs(chosen.runs, experiment),
  }

  save(options.folder.path(), documents, options.replace)
  for line in summary.lines() { Console.print(line) }
}

fn main() -> u8 {
  options = cli.read<Options>("beamplan", reject_repeats: true) catch e { return cli.report(e) }
  run(options) catch failure {
    return io.report(failure.problem.exit_code, "beamplan: {system.unquoted_line(failure.message)}")
  }

  0
}
