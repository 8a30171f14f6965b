// What earlier scripts did, as far as it matters to the next plan.
import ./experiment { Conditions, Measurement }
import ./logbook { Count }

pub data Finished { measurement: Measurement, count: Count }

// `finished`, and each list of `backgrounds`, is in the log's order.
pub data History {
  finished: List<Finished> = [],
  backgrounds: Map<Conditions, List<Count>> = Map(),
}
