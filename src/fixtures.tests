// Values that several modules' tests share.
import ./instrument { Axis, Instrument, Setting }

// It starts at 300 K, and takes 10 s to heat by a kelvin and 20 s to cool by one.
pub fn small_instrument() -> Instrument {
  Instrument {
    start: 300,
    heating: 6,
    cooling: 3,
    settle_seconds: 100,
    slot_seconds: 7,
    axes: [Axis { name: "detector", move_seconds: 50 }, Axis { name: "chopper", move_seconds: 30 }],
    settings: [
      Setting { name: "near", positions: [2, 6] },
      Setting { name: "far", positions: [8, 6] },
      Setting { name: "slow", positions: [8, 12] },
    ],
  }
}
