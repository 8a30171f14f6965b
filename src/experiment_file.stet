// Reads an experiment from its JSON file, which README.md describes.
import json { Json }
import time
import ./experiment { Conditions, Experiment, Holder, Measurement, Priority, Sample }
import ./instrument { Axis, Instrument, Setting }
import ./units { Kelvin, KelvinPerMinute, Name, Position, Slot, Span }

pub data Invalid { message: Text }

type CountTime = Span where it.seconds > 0, "must be at least 1s"

data ExperimentEntry is Json {
  granted: Span,
  starts_at: time.TimeOfDay?,
  temperature: TemperatureEntry,
  slot_change: Span,
  axes: Map<Name, Span>,
  settings: Map<Name, Map<Name, Position>>,
  holders: Map<Name, HolderEntry>,
  samples: Map<Name, SampleEntry>,
}

data TemperatureEntry {
  start: Kelvin,
  end: Kelvin?,
  heating_per_minute: KelvinPerMinute,
  cooling_per_minute: KelvinPerMinute,
  settle: Span,
}

data HolderEntry { slot: Slot, count: CountTime? }

data SampleEntry {
  slot: Slot,
  holder: Name,
  irreversible_from: Kelvin?,
  measure: List<MeasureEntry>,
}

data MeasureEntry {
  kelvin: List<Kelvin>,
  settings: List<Name>,
  count: CountTime,
  priority: Priority,
}
  where not kelvin.is_empty(), "needs at least one temperature",
    not settings.is_empty(), "needs at least one setting"

// When `start` is compared with the samples' limits. A log may show that a sample is changed
// already, so then it's left to `carry_on`. Otherwise it takes its turn among each sample's checks,
// which decides the mistake that's reported if there are several.
pub type StartCheck = with_the_file | after_the_log

pub fn parse(text: Str, start_check: StartCheck = :with_the_file) -> Experiment {
  claim if succeeds { result.to_plan == result.asked }
  claim if succeeds {
    every wanted in result.asked { result.samples.has(wanted.sample) }
  }

  // A background is never taken with a sample in the beam.
  claim if succeeds {
    every sample in result.samples { has_its_own_slot(sample, result.holders) }
  }

  // No sample starts out spoiled.
  claim if succeeds and start_check is :with_the_file {
    every sample in result.samples { is_unharmed_at(result.instrument.start, sample) }
  }

  // Leaving the rack at its end temperature changes no sample, whatever a log may say.
  claim if succeeds and result.instrument.end is some(end) {
    every sample in result.samples { is_unharmed_at(end, sample) }
  }

  file = decode(text)
  check_slots(file)
  instrument = read_instrument(file)
  holders = file.holders.map((name, entry) => Holder {
    name,
    slot: entry.slot,
    count_seconds: entry.count?.seconds,
  })

  var samples = List<Sample>(), measurements = List<Measurement>()
  for name, entry in file.samples {
    invariant every wanted in measurements { samples.has(wanted.sample) }

    sample = Sample { name, slot: entry.slot, irreversible_from: entry.irreversible_from }
    if start_check is :with_the_file { check_below_limit(:start, instrument.start, sample) }
    if instrument.end is some(end) { check_below_limit(:end, end, sample) }
    holder = holders.find_where(holder => holder.name == entry.holder)
      else fail Invalid { message: "sample {name}: there's no holder named {entry.holder}" }
    for request in entry.measure {
      measurements.append(expand(request, sample, holder, instrument.settings))
    }

    samples.push(sample)
  }

  if measurements.is_empty() { fail Invalid { message: "there's nothing to measure" } }
  Experiment {
    granted_seconds: file.granted.seconds,
    starts_at: file.starts_at,
    instrument,
    holders,
    samples,
    asked: measurements,
    to_plan: measurements,
  }
}

spec fn has_its_own_slot(sample: Sample, holders: [Holder]) -> Bool {
  every holder in holders { holder.slot != sample.slot }
}

pub spec fn is_unharmed_at(kelvin: Kelvin, sample: Sample) -> Bool {
  if sample.irreversible_from is some(limit) { kelvin < limit } else { true }
}

fn decode(text: Str) -> ExperimentEntry {
  // A strict reader matters here: a misspelled `irreversible_from` would otherwise ruin a sample.
  json.decode_strict<ExperimentEntry>(text) catch e {
    // The error's own text is meant for a log, and hides the names of samples and settings.
    fail Invalid { message: if e.path.is_empty() { "{e.reason}" } else { "{e.path}: {e.reason}" } }
  }
}

fn check_slots(file: ExperimentEntry) {
  claim if succeeds {
    every _, holder in file.holders {
      every _, sample in file.samples { holder.slot != sample.slot }
    }
  }

  holders = file.holders.map((name, entry) => (entry.slot, "holder {name}"))
  samples = file.samples.map((name, entry) => (entry.slot, "sample {name}"))
  var occupants = Map<Slot, Text>()
  places = holders + samples
  for at, (slot, occupant) in places {
    invariant every earlier in 0..at { occupants.has(places[earlier].0) }
    invariant every later in 0..at {
      every earlier in 0..later { places[earlier].0 != places[later].0 }
    }

    if occupants.put(slot, occupant) is some(other) {
      fail Invalid { message: "{other} and {occupant} are both in slot {slot}" }
    }
  }
}

fn read_instrument(file: ExperimentEntry) -> Instrument {
  axes = file.axes.map((name, move) => Axis { name, move_seconds: move.seconds })
  settings = file.settings.map((name, positions) => read_setting(name, positions, axes))

  // Two names for one setting would each get backgrounds of their own.
  var names = Map<List<Position>, Name>()
  for setting in settings {
    if names.put(setting.positions, setting.name) is some(other) {
      fail Invalid { message: "settings {other} and {setting.name} have the same positions" }
    }
  }

  Instrument {
    start: file.temperature.start,
    end: file.temperature.end,
    heating: file.temperature.heating_per_minute,
    cooling: file.temperature.cooling_per_minute,
    settle_seconds: file.temperature.settle.seconds,
    slot_seconds: file.slot_change.seconds,
    axes,
    settings,
  }
}

// A setting has to place every axis. Otherwise its meaning would depend on the run before it.
fn read_setting(name: Name, positions: Map<Name, Position>, axes: [Axis]) -> Setting {
  for axis_name, _ in positions {
    if not axes.any(axis => axis.name == axis_name) {
      fail Invalid { message: "setting {name}: there's no axis named {axis_name}" }
    }
  }

  Setting {
    name,
    positions: axes.map(axis => {
      positions.get(axis.name)
        else fail Invalid { message: "setting {name}: needs a position for {axis.name}" }
    }),
  }
}

pub type TemperatureField = start | end

// Refuses the file if its start or end temperature would change this sample for good.
pub fn check_below_limit(field: TemperatureField, kelvin: Kelvin, sample: Sample) {
  claim succeeds == is_unharmed_at(kelvin, sample)

  if sample.irreversible_from is some(limit) and limit <= kelvin {
    message = "sample {sample.name}: irreversible_from must be above the {field.name} temperature"
    fail Invalid { message }
  }
}

// Each of the temperatures with each of the settings' names.
spec fn combinations(temperatures: [Kelvin], names: [Name]) -> [(Kelvin, Name?)] {
  temperatures.flat_map(kelvin => names.map(name => (kelvin, some(name))))
}

spec fn combination(measurement: Measurement, settings: [Setting]) -> (Kelvin, Name?) {
  (measurement.conditions.kelvin, settings.get(measurement.conditions.setting)?.name)
}

// Returns a measurement for each of the request's settings at each of its temperatures.
fn expand(
  request: MeasureEntry,
  sample: Sample,
  holder: Size,
  settings: [Setting],
) -> List<Measurement> {
  claim if succeeds {
    result.map(made => combination(made, settings))
      == combinations(request.kelvin, request.settings)
  }

  claim if succeeds {
    every made in result {
      made.sample == sample
        and made.conditions.holder == holder
        and made.seconds == request.count.seconds
        and made.priority == request.priority
    }
  }

  indexes = request.settings.map(name => {
    settings.find_where(setting => setting.name == name)
      else fail Invalid { message: "sample {sample.name}: there's no setting named {name}" }
  })

  var measurements = List<Measurement>()
  for kelvin in request.kelvin {
    row = indexes.map(setting => Measurement {
      sample,
      conditions: Conditions { holder, kelvin, setting },
      seconds: request.count.seconds,
      priority: request.priority,
    })

    measurements.append(row)
  }

  measurements
}
