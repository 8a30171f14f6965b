// What earlier scripts did, as far as it matters to the next plan.
import ./experiment { Conditions, Measurement, Sample }
import ./logbook { Count }
import ./units { Kelvin, Seconds }

pub data Finished { measurement: Measurement, count: Count }

// `finished`, and each list of `backgrounds`, is in the log's order.
pub data History {
  has_log: Bool = false,
  uncancelled_counts: Size = 0,  // The log's counts that were never marked lost.
  last_number: Int = 0,
  last_ramp: Kelvin? = none,
  finished: List<Finished> = [],
  longest: Map<Conditions, Seconds> = Map(),  // The most that any finished work asked for.
  backgrounds: Map<Conditions, List<Count>> = Map(),
  changed: Map<Sample, Kelvin> = Map(),  // The hottest that each changed sample has been.
  ruled_out: List<Measurement> = [],     // The unfinished work that's cooler, in the file's order.
}

// The number of the new run with this index. The log's own numbers may go up to the largest Int.
pub fn History.run_number(self, index: Size) -> i128 {
  claim result > @last_number

  i128(@last_number) + index + 1
}
