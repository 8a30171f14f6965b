// The instrument's commands, and how long each one takes.
import ./instrument_model { State, state_after, state_at }
import ./units { Kelvin, KelvinPerMinute, Name, Position, Seconds, Slot }

// Something that moves between settings, such as the detector. A move takes the same time however
// far it goes.
pub data Axis { name: Name, move_seconds: Seconds }

// `positions` has one item for each of the instrument's axes, in their order.
pub data Setting { name: Name, positions: List<Position> }

pub data Instrument {
  start: Kelvin,
  end: Kelvin? = none,  // Where the rack is left after the last run, if that was asked for.
  heating: KelvinPerMinute,
  cooling: KelvinPerMinute,
  settle_seconds: Seconds,
  slot_seconds: Seconds,
  axes: List<Axis>,
  settings: List<Setting>,
}

// How the instrument stands during a run. `setting` is an index into its settings.
pub data Setup { kelvin: Kelvin, setting: Size, slot: Slot }

pub type Command =
  | ramp(to: Kelvin, rate: KelvinPerMinute)
  | settle
  | move(axis: Size, to: Position)
  | select(slot: Slot)

pub data Change { command: Command, seconds: Int }

fn Instrument.rate(self, from: Kelvin, to: Kelvin) -> KelvinPerMinute {
  if to < from { @cooling } else { @heating }
}

fn Instrument.ramp_seconds(self, from: Kelvin, to: Kelvin) -> Int {
  // The time is enough to get there, and a second less wouldn't be.
  spec rise = (to.units - from.units) * 60
  claim if rise >= 0 {
    (result - 1) * @heating.units < rise <= result * @heating.units
  }

  claim if rise < 0 {
    (result - 1) * @cooling.units < -rise <= result * @cooling.units
  }

  claim result >= 0

  ((to.units - from.units).abs() * 60).ceil_div(@rate(from, to).units)
}

pub fn Instrument.ramp(self, from: Kelvin, to: Kelvin) -> Change {
  Change { command: :ramp(to, @rate(from, to)), seconds: @ramp_seconds(from, to) }
}

fn Instrument.has_to_move(self, axis: Size, from: Setup?, to: Setup) -> Bool {
  before = from else return true
  @settings[before.setting].positions[axis] != @settings[to.setting].positions[axis]
}

// The ramp and its settling, each axis that moves, and the change of slot.
pub spec fn Instrument.needed_seconds(self, from: Setup?, to: Setup) -> Int {
  ramp = @ramp_seconds(from?.kelvin else @start, to.kelvin)
  (if from?.kelvin == to.kelvin { 0 } else { ramp + @settle_seconds })
    + @axis_seconds(from, to, @axes.size)
    + (if from?.slot == to.slot { 0 } else { @slot_seconds })
}

// The time that the first `count` axes spend moving.
spec fn Instrument.axis_seconds(self, from: Setup?, to: Setup, count: Int) -> Int {
  claim result >= 0
  claim if from?.setting == to.setting { result == 0 }

  if not (0 < count <= @axes.size) { return 0 }
  stays = from is some(before) and @position(before, count - 1) == @position(to, count - 1)
  @axis_seconds(from, to, count - 1) + if stays { 0 } else { @axes[count - 1].move_seconds }
}

pub spec fn Instrument.position(self, setup: Setup, axis: Int) -> Position? {
  (try @settings.get(setup.setting)).positions.get(axis)
}

// Returns the commands that take the instrument from one setup to the next, one after another.
// `from` is none before the first run. That sets everything, so that the script doesn't depend on
// how the last user left the instrument.
pub fn Instrument.changes(self, from: Setup?, to: Setup) -> List<Change> {
  claim result.sum(change => change.seconds) == @needed_seconds(from, to)
  claim every change in result { change.seconds >= 0 }

  // Each command has the time that it needs, and they leave the instrument settled at `to`.
  claim state_after(self, state_at(self, from), result) == state_at(self, to)

  // The rack visits no other temperature on the way.
  claim every change in result {
    if change.command is :ramp(kelvin, _) { kelvin == to.kelvin }
  }

  var changes = List<Change>()
  if from?.kelvin != to.kelvin {
    changes.push(@ramp(from?.kelvin else @start, to.kelvin))
    changes.push(Change { command: :settle, seconds: @settle_seconds })
  }

  spec first = state_at(self, from)
  spec last = state_at(self, to)
  spec before_moves = changes.sum(change => change.seconds)
  for index, axis in @axes {
    invariant changes.sum(change => change.seconds) == before_moves + @axis_seconds(from, to, index)
    invariant state_after(self, first, changes) == State {
      ..last,
      positions: last.positions[..index] + first.positions[index..],
      slot: first.slot,
    }

    if @has_to_move(index, from, to) {
      position = @settings[to.setting].positions[index]
      changes.push(Change { command: :move(index, position), seconds: axis.move_seconds })
    }
  }

  if from?.slot != to.slot {
    changes.push(Change { command: :select(to.slot), seconds: @slot_seconds })
  }

  changes
}

// Returns the time that `changes` takes, without listing them. The search for an order asks this
// millions of times.
pub fn Instrument.change_seconds(self, from: Setup?, to: Setup) -> Int {
  claim result == @needed_seconds(from, to)
  claim result >= 0

  var seconds = 0
  if from?.kelvin != to.kelvin {
    seconds += @ramp_seconds(from?.kelvin else @start, to.kelvin) + @settle_seconds
  }

  if from?.setting != to.setting {
    for index, axis in @axes {
      if @has_to_move(index, from, to) { seconds += axis.move_seconds }
    }
  }

  if from?.slot != to.slot { seconds += @slot_seconds }
  seconds
}

// The time to go from the last run's setup to the end temperature. Nothing settles after that.
pub spec fn Instrument.needed_to_close(self, last: Setup?) -> Int {
  if last is some(setup) and @end is some(end) { @ramp_seconds(setup.kelvin, end) } else { 0 }
}

// Returns the time that the closing ramp takes. `last` is none if there are no runs.
pub fn Instrument.closing_seconds(self, last: Setup?) -> Int {
  claim result == @needed_to_close(last)

  setup = last else return 0
  end = @end else return 0
  @ramp_seconds(setup.kelvin, end)
}

// Setting up by way of another setup is never quicker than going straight there.
pub proof fn no_shortcut(instrument: Instrument, via: Setup, to: Setup) {
  claim instrument.needed_seconds(none, to)
    <= instrument.needed_seconds(none, via) + instrument.needed_seconds(via, to)

  // The first run moves every axis, whatever its setting.
  prove every count in 0..=instrument.axes.size {
    instrument.axis_seconds(none, to, count) == instrument.axis_seconds(none, via, count)
  }

  // This holds although heating and cooling have their own rates, and each ramp is rounded up.
  prove instrument.ramp_seconds(instrument.start, to.kelvin)
    <= instrument.ramp_seconds(instrument.start, via.kelvin)
      + instrument.ramp_seconds(via.kelvin, to.kelvin)
}

// Nor is it quicker to reach the end temperature by way of another setup.
pub proof fn no_shortcut_to_end(instrument: Instrument, from: Setup, via: Setup) {
  claim instrument.needed_to_close(from)
    <= instrument.needed_seconds(from, via) + instrument.needed_to_close(via)
}

pub spec fn Instrument.are_alike(self, one: Setup, other: Setup) -> Bool {
  one.kelvin == other.kelvin
    and one.slot == other.slot
    and every axis in 0..@axes.size { @position(one, axis) == @position(other, axis) }
}

// A change's time depends on the positions, and not on which settings have them.
pub proof fn same_changes(
  instrument: Instrument,
  from: Setup?,
  to: Setup,
  other_from: Setup?,
  other_to: Setup,
) {
  require instrument.are_alike(to, other_to)
  require if from is some(one) and other_from is some(other) {
    instrument.are_alike(one, other)
  } else {
    from == other_from
  }

  claim instrument.needed_seconds(from, to) == instrument.needed_seconds(other_from, other_to)
}
