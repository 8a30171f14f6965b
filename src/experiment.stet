// What a scientist asks for, with its names resolved and its combinations expanded.
import time
import ./history { History }
import ./instrument { Instrument }
import ./units { Kelvin, Name, Seconds, Slot }

// A kind of sample holder, and the slot that has an empty one. Its backgrounds count for
// `count_seconds`, if that's given.
pub data Holder { name: Name, slot: Slot, count_seconds: Seconds? }

// Heating to `irreversible_from` or above changes the sample for good.
pub data Sample { name: Name, slot: Slot, irreversible_from: Kelvin? }

// All that a measurement and its background have to share. `holder` and `setting` are indexes into
// the experiment's holders and the instrument's settings.
pub data Conditions { holder: Size, kelvin: Kelvin, setting: Size }

// 1 is the most important.
pub type Priority = Int where it >= 1

pub data Measurement {
  sample: Sample,
  conditions: Conditions,
  seconds: Seconds,
  priority: Priority,
}

// The samples and the measurements are in the order of the file.
pub data Experiment {
  granted_seconds: Seconds,
  starts_at: time.TimeOfDay?,
  instrument: Instrument,
  holders: List<Holder>,
  samples: List<Sample>,
  asked: List<Measurement>,
  to_plan: List<Measurement>,  // What was asked for, less what the history finished or ruled out.
  history: History = History {},
}
