// Reads an experiment from its JSON file, which README.md describes.
import json { Json }
import time
import ./experiment { Conditions, Experiment, Holder, Measurement, Priority, Sample }
import ./instrument { Axis, Instrument, Setting }
import ./units { Kelvin, KelvinPerMinute, Name, Position, Slot, Span }

pub data Invalid { message: Text }

type CountTime = Span where it.seconds > 0, "must be at least 1s"

data ExperimentEntry is Json {
  granted: Span,
  starts_at: time.TimeOfDay?,
  temperature: TemperatureEntry,
  slot_change: Span,
  axes: Map<Name, Span>,
  settings: Map<Name, Map<Name, Position>>,
  holders: Map<Name, HolderEntry>,
  samples: Map<Name, SampleEntry>,
}

data TemperatureEntry {
  start: Kelvin,
  heating_per_minute: KelvinPerMinute,
  cooling_per_minute: KelvinPerMinute,
  settle: Span,
}

data HolderEntry { slot: Slot, count: CountTime? }

data SampleEntry {
  slot: Slot,
  holder: Name,
  irreversible_from: Kelvin?,
  measure: List<MeasureEntry>,
}

data MeasureEntry {
  kelvin: List<Kelvin>,
  settings: List<Name>,
  count: CountTime,
  priority: Priority,
}
  where not kelvin.is_empty(), "needs at least one temperature",
    not settings.is_empty(), "needs at least one setting"

pub fn parse(text: Str) -> Experiment {
  file = decode(text)
  check_slots(file)
  instrument = read_instrument(file)
  holders = file.holders.map((name, entry) => Holder {
    name,
    slot: entry.slot,
    count_seconds: entry.count?.seconds,
  })

  var samples = List<Sample>(), measurements = List<Measurement>()
  for name, entry in file.samples {
    sample = read_sample(name, entry, instrument.start)
    holder = holders.find_where(holder => holder.name == entry.holder)
      else fail Invalid { message: "sample {name}: there's no holder named {entry.holder}" }
    for request in entry.measure {
      measurements.append(expand(request, sample, holder, instrument.settings))
    }

    samples.push(sample)
  }

  if measurements.is_empty() { fail Invalid { message: "there's nothing to measure" } }
  Experiment {
    granted_seconds: file.granted.seconds,
    starts_at: file.starts_at,
    instrument,
    holders,
    samples,
    measurements,
  }
}

fn decode(text: Str) -> ExperimentEntry {
  // A strict reader matters here: a misspelled `irreversible_from` would otherwise ruin a sample.
  json.decode_strict<ExperimentEntry>(text) catch e {
    // The error's own text is meant for a log, and hides the names of samples and settings.
    fail Invalid { message: if e.path.is_empty() { "{e.reason}" } else { "{e.path}: {e.reason}" } }
  }
}

fn check_slots(file: ExperimentEntry) {
  holders = file.holders.map((name, entry) => (entry.slot, "holder {name}"))
  samples = file.samples.map((name, entry) => (entry.slot, "sample {name}"))
  var occupants = Map<Slot, Text>()
  for (slot, occupant) in holders + samples {
    if occupants.put(slot, occupant) is some(other) {
      fail Invalid { message: "{other} and {occupant} are both in slot {slot}" }
    }
  }
}

fn read_instrument(file: ExperimentEntry) -> Instrument {
  axes = file.axes.map((name, move) => Axis { name, move_seconds: move.seconds })
  settings = file.settings.map((name, positions) => read_setting(name, positions, axes))

  // Two names for one setting would each get backgrounds of their own.
  var names = Map<List<Position>, Name>()
  for setting in settings {
    if names.put(setting.positions, setting.name) is some(other) {
      fail Invalid { message: "settings {other} and {setting.name} have the same positions" }
    }
  }

  Instrument {
    start: file.temperature.start,
    heating: file.temperature.heating_per_minute,
    cooling: file.temperature.cooling_per_minute,
    settle_seconds: file.temperature.settle.seconds,
    slot_seconds: file.slot_change.seconds,
    axes,
    settings,
  }
}

// A setting has to place every axis. Otherwise its meaning would depend on the run before it.
fn read_setting(name: Name, positions: Map<Name, Position>, axes: [Axis]) -> Setting {
  for axis_name, _ in positions {
    if not axes.any(axis => axis.name == axis_name) {
      fail Invalid { message: "setting {name}: there's no axis named {axis_name}" }
    }
  }

  Setting {
    name,
    positions: axes.map(axis => {
      positions.get(axis.name)
        else fail Invalid { message: "setting {name}: needs a position for {axis.name}" }
    }),
  }
}

fn read_sample(name: Name, entry: SampleEntry, start: Kelvin) -> Sample {
  if entry.irreversible_from is some(limit) and limit <= start {
    fail Invalid { message: "sample {name}: irreversible_from must be above the start temperature" }
  }

  Sample { name, slot: entry.slot, irreversible_from: entry.irreversible_from }
}

// Returns a measurement for each of the request's settings at each of its temperatures.
fn expand(
  request: MeasureEntry,
  sample: Sample,
  holder: Size,
  settings: [Setting],
) -> List<Measurement> {
  indexes = request.settings.map(name => {
    settings.find_where(setting => setting.name == name)
      else fail Invalid { message: "sample {sample.name}: there's no setting named {name}" }
  })

  request.kelvin.flat_map(kelvin => indexes.map(setting => Measurement {
    sample,
    conditions: Conditions { holder, kelvin, setting },
    seconds: request.count.seconds,
    priority: request.priority,
  }))
}
