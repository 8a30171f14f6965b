// The least time that an order of runs can take.
part of timeline

// It's at least the time to set up for one of the runs, count it and close from there.
pub proof fn time_of_one(runs: [Run], instrument: Instrument, at: Int) {
  require 0 <= at < runs.size
  claim time_in_all(runs, instrument)
    >= instrument.needed_seconds(none, runs[at].setup())
      + runs[at].seconds()
      + instrument.needed_to_close(runs[at].setup())

  time_to_reach(runs, instrument, at)
  time_to_close(runs, instrument, at)
}

// It's at least the time to set up for one of the runs, count it, change slot, count another
// and close from there.
pub proof fn time_of_two(runs: [Run], instrument: Instrument, earlier: Int, later: Int) {
  require 0 <= earlier < later < runs.size
  claim time_in_all(runs, instrument)
    >= instrument.needed_seconds(none, runs[earlier].setup())
      + runs[earlier].seconds()
      + slot_change(instrument, runs[earlier], runs[later])
      + runs[later].seconds()
      + instrument.needed_to_close(runs[later].setup())

  time_to_reach(runs, instrument, earlier)
  time_between(runs, instrument, earlier, later)
  time_to_close(runs, instrument, later)
}

spec fn slot_change(instrument: Instrument, from: Run, to: Run) -> Int {
  if from.setup().slot == to.setup().slot { 0 } else { instrument.slot_seconds }
}

// A run can't end sooner than it would if it came first.
proof fn time_to_reach(runs: [Run], instrument: Instrument, at: Int) {
  require 0 <= at < runs.size
  claim time_after(runs, instrument, at + 1)
    >= instrument.needed_seconds(none, runs[at].setup()) + runs[at].seconds()

  if at > 0 {
    time_to_reach(runs, instrument, at - 1)
    no_shortcut(instrument, runs[at - 1].setup(), runs[at].setup())
  }
}

proof fn time_between(runs: [Run], instrument: Instrument, earlier: Int, later: Int) {
  require 0 <= earlier < later < runs.size
  claim time_after(runs, instrument, later + 1) - time_after(runs, instrument, earlier + 1)
    >= slot_change(instrument, runs[earlier], runs[later]) + runs[later].seconds()

  if earlier < later - 1 { time_between(runs, instrument, earlier, later - 1) }
}

// The script can't end sooner than it would if it closed straight after one of its runs.
proof fn time_to_close(runs: [Run], instrument: Instrument, at: Int) {
  require 0 <= at < runs.size
  claim time_in_all(runs, instrument)
    >= time_after(runs, instrument, at + 1) + instrument.needed_to_close(runs[at].setup())

  if at + 1 < runs.size {
    time_to_close(runs, instrument, at + 1)
    no_shortcut_to_end(instrument, runs[at].setup(), runs[at + 1].setup())
  }
}
