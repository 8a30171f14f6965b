// The least time that an order of runs can take.
part of timeline

// It's at least the time to set up for one of the runs, and count it.
pub proof fn time_of_one(runs: [Run], instrument: Instrument, at: Int) {
  require 0 <= at < runs.size
  claim time_after(runs, instrument, runs.size)
    >= instrument.needed_seconds(none, runs[at].setup()) + runs[at].seconds()

  time_to_reach(runs, instrument, at)
}

// It's at least the time to set up for one of the runs, count it, change slot and count another.
pub proof fn time_of_two(runs: [Run], instrument: Instrument, earlier: Int, later: Int) {
  require 0 <= earlier < later < runs.size
  claim time_after(runs, instrument, runs.size)
    >= instrument.needed_seconds(none, runs[earlier].setup())
      + runs[earlier].seconds()
      + slot_change(instrument, runs[earlier], runs[later])
      + runs[later].seconds()

  time_to_reach(runs, instrument, earlier)
  time_between(runs, instrument, earlier, later)
}

spec fn slot_change(instrument: Instrument, from: Run, to: Run) -> Int {
  if from.setup().slot == to.setup().slot { 0 } else { instrument.slot_seconds }
}

// A run can't end sooner than it would if it came first.
proof fn time_to_reach(runs: [Run], instrument: Instrument, at: Int) {
  require 0 <= at < runs.size
  claim time_after(runs, instrument, at + 1)
    >= instrument.needed_seconds(none, runs[at].setup()) + runs[at].seconds()

  if at > 0 {
    time_to_reach(runs, instrument, at - 1)
    no_shortcut(instrument, runs[at - 1].setup(), runs[at].setup())
  }
}

proof fn time_between(runs: [Run], instrument: Instrument, earlier: Int, later: Int) {
  require 0 <= earlier < later < runs.size
  claim time_after(runs, instrument, later + 1) - time_after(runs, instrument, earlier + 1)
    >= slot_change(instrument, runs[earlier], runs[later]) + runs[later].seconds()

  if earlier < later - 1 { time_between(runs, instrument, earlier, later - 1) }
}
