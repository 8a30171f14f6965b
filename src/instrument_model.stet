// What the instrument does when it's given commands, as README.md describes them. Only claims use
// this, and it shares no code with what chooses the commands.
import ./instrument { Change, Instrument, Setup }
import ./units { Kelvin, Position, Slot }

// How the instrument really stands. An axis or the slot is none until the script has set it.
pub spec data State { kelvin: Kelvin, is_settled: Bool, positions: List<Position?>, slot: Slot? }

// The state that a run needs, or for none, all that's known before the first.
pub spec fn state_at(instrument: Instrument, setup: Setup?) -> State {
  State {
    kelvin: setup?.kelvin else instrument.start,
    is_settled: setup is not none,
    positions: range_list(0, instrument.axes.size)
      .map(axis => position_at(instrument, setup, axis)),
    slot: setup?.slot,
  }
}

spec fn position_at(instrument: Instrument, setup: Setup?, axis: Int) -> Position? {
  (try instrument.settings.get(try setup?.setting)).positions.get(axis)
}

// The state after all of the changes, or none if one of them can't be done in its time.
pub spec fn state_after(instrument: Instrument, state: State, changes: [Change]) -> State? {
  last = changes.last() else return state
  perform(instrument, try state_after(instrument, state, changes[..changes.size - 1]), last)
}

spec fn perform(instrument: Instrument, state: State, change: Change) -> State? {
  match change.command {
    :ramp(to, rate) => {
      if rate != if to < state.kelvin { instrument.cooling } else { instrument.heating } {
        return none
      }

      if change.seconds * rate.units < (to.units - state.kelvin.units).abs() * 60 { return none }
      State { ..state, kelvin: to, is_settled: false }
    }
    :settle => {
      if change.seconds < instrument.settle_seconds { return none }
      State { ..state, is_settled: true }
    }
    :move(axis, to) => {
      if axis >= state.positions.size { return none }
      if change.seconds < (try instrument.axes.get(axis)).move_seconds { return none }
      State { ..state, positions: state.positions.with_item_at(axis, to) }
    }
    :select(slot) => {
      if change.seconds < instrument.slot_seconds { return none }
      State { ..state, slot }
    }
  }
}
