// Values that several modules' tests share.
import ./carry_on { carry_on }
import ./experiment { Conditions, Experiment, Holder, Measurement, Priority, Sample }
import ./experiment_file
import ./history { History }
import ./instrument { Axis, Instrument, Setting }
import ./logbook
import ./runs { Run, with_backgrounds }
import ./units { Kelvin, Seconds, Slot }

// It starts at 300 K, and takes 10 s to heat by a kelvin and 20 s to cool by one.
pub fn small_instrument() -> Instrument {
  Instrument {
    start: 300,
    heating: 6,
    cooling: 3,
    settle_seconds: 100,
    slot_seconds: 7,
    axes: [Axis { name: "detector", move_seconds: 50 }, Axis { name: "chopper", move_seconds: 30 }],
    settings: [
      Setting { name: "near", positions: [2, 6] },
      Setting { name: "far", positions: [8, 6] },
      Setting { name: "slow", positions: [8, 12] },
    ],
  }
}

// An experiment on the small instrument.
pub const small_file = """
  \{
    "granted": "2h",
    "starts_at": "23:30",
    "temperature": \{"start": 300, "heating_per_minute": 6, "cooling_per_minute": 3, "settle": "100s"},
    "slot_change": "7s",
    "axes": \{"detector": "50s", "chopper": "30s"},
    "settings": \{
      "near": \{"detector": 2, "chopper": 6},
      "far": \{"chopper": 6, "detector": 8},
      "slow": \{"detector": 8, "chopper": 12}
    },
    "holders": \{"quartz": \{"slot": 1, "count": "5m"}},
    "samples": \{
      "gel": \{"slot": 2, "holder": "quartz", "irreversible_from": 320, "measure": [
        \{"kelvin": [330, 290.5], "settings": ["near", "far"], "count": "10m", "priority": 1}
      ]},
      "salt": \{"slot": 3, "holder": "quartz", "measure": [
        \{"kelvin": [330], "settings": ["far"], "count": "15m", "priority": 2},
        \{"kelvin": [330], "settings": ["slow"], "count": "1h", "priority": 3}
      ]}
    }
  }
  """

// What's left of the file's experiment after the log.
pub fn carried_on(file: Str, log: Str) -> Experiment {
  experiment = experiment_file.parse(file, :after_the_log)
  carry_on(experiment, logbook.parse(log, experiment))
}

// From the small file: two samples at 330 K with the detector far away, one at 290.5 K with it
// near, and two backgrounds.
pub fn some_runs(experiment: Experiment) -> List<Run> {
  measurements = [2, 1, 4].map(index => experiment.to_plan[index])
  with_backgrounds(measurements, experiment.holders, experiment.history)
}

pub const two_holders: List<Holder> = [
  Holder { name: "quartz", slot: 10, count_seconds: none },
  Holder { name: "can", slot: 11, count_seconds: 45 },
]

// The measurements and their backgrounds in those holders, when there's no log.
pub fn runs_for(measurements: [Measurement]) -> List<Run> {
  with_backgrounds(measurements, two_holders, History {})
}

// A measurement of the sample in this slot.
pub fn measure(
  slot: Slot,
  kelvin: Kelvin,
  setting: Size = 0,
  holder: Size = 0,
  seconds: Seconds = 600,
  priority: Priority = 1,
  irreversible_from: Kelvin? = none,
) -> Measurement {
  Measurement {
    sample: Sample { name: "s{slot}", slot, irreversible_from },
    conditions: Conditions { holder, kelvin, setting },
    seconds,
    priority,
  }
}

// Few values of each kind, so that generated measurements often share conditions.
pub data Wish { sample: u8, temperature: u8, setting: u8, minutes: u8, priority: u8 }

// Samples 0 and 1 are changed for good from 310 K and 325 K.
pub fn Wish.measurement(self) -> Measurement {
  slot = Int(@sample) % 4
  temperatures: List<Kelvin> = [280, 295.5, 300, 310, 320, 340]
  limits: List<Kelvin?> = [310, 325, none, none]
  measure(
    slot,
    temperatures[@temperature % 6],
    setting: @setting % 3,
    holder: slot % 2,
    seconds: (Int(@minutes) % 30 + 1) * 60,
    priority: Int(@priority) % 3 + 1,
    irreversible_from: limits[slot],
  )
}
