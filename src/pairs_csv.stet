// Writes pairs.csv, the table that has each measurement beside its background.
import csv
import ./experiment { Experiment, Measurement }
import ./labels { label }
import ./logbook { Count }
import ./pairing { partners }
import ./runs { Run }
import ./units { number_text }

data PairRow is csv.Csv {
  measurement: Text,
  background: Text,
  sample: Text,
  holder: Text,
  kelvin: Text,
  setting: Text,
  measurement_seconds: Int,
  background_seconds: Int,
}

pub fn is_pairs(file: [u8]) -> Bool {
  file.starts_with("measurement,background,sample,holder,kelvin,setting,measurement_seconds,")
}

// A count as the table names it, whether it's in the log or in the new script.
data Recording { label: Text, seconds: Int }

fn Recording.logged(count: Count) -> Recording {
  Recording { label: count.label.text, seconds: count.seconds }
}

fn Recording.planned(index: Size, runs: [Run], experiment: Experiment) -> Recording {
  Recording { label: label(index, runs[index], experiment), seconds: runs[index].seconds() }
}

// Returns a row for each finished measurement, in the log's order, and then for each planned one,
// in the script's.
pub fn pairs(runs: [Run], experiment: Experiment) -> Text {
  var rows =
    experiment.history.finished.map(done => (done.measurement, Recording.logged(done.count)))
  for index, run in runs {
    :measurement(measurement) = run else continue
    rows.push((measurement, Recording.planned(index, runs, experiment)))
  }

  backgrounds = partners(runs, experiment)
  var table = csv.Writer.for_programs(',', :lf)
  table.write_header<PairRow>()
  for (Measurement { sample, conditions, .. }, measured) in rows {
    partner = backgrounds.get(conditions) else panic("a plan has every measurement's background")
    background = match partner {
      :planned(index) => Recording.planned(index, runs, experiment)
      :reused(count) => Recording.logged(count)
    }

    table.write_record(PairRow {
      measurement: measured.label,
      background: background.label,
      sample: sample.name,
      holder: experiment.holders[conditions.holder].name,
      kelvin: number_text(conditions.kelvin),
      setting: experiment.instrument.settings[conditions.setting].name,
      measurement_seconds: measured.seconds,
      background_seconds: background.seconds,
    }) catch _ {
      panic("text and whole numbers fit in any cell")
    }
  }

  table.take_text()
}
