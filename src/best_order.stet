// Every search for an order keeps its best so far by this one rule.
import ./heating { is_safe }
import ./instrument { Instrument }
import ./runs { Run }
import ./timeline { total_seconds }

// Makes the candidate the best if it's quicker and spoils no sample. The best stays in a tie.
pub fn keep_if_quicker(take candidate: List<Run>, edit best: List<Run>, instrument: Instrument) {
  is_quicker = total_seconds(candidate, instrument) < total_seconds(best, instrument)
  if is_quicker and is_safe(candidate) { best = candidate }
}
