// Shortens an order by reversing a stretch of runs, or exchanging two stretches that adjoin, until
// neither saves any time.
import ./heating { ceiling }
import ./instrument { Instrument }
import ./runs { Run }

// How far it looks from each run. This keeps a pass over a very long plan from being quadratic.
const reach = 100

pub fn polished(take rough: List<Run>, instrument: Instrument) -> List<Run> {
  claim is_permutation(result, rough)

  var order = rough, improved = true
  while improved {
    improved = false

    // The cut after the last run is tried too, since an exchange may only shorten the closing ramp.
    for start in 0..=order.size {
      if start < order.size and find_reversal(order, instrument, start) is some(end) {
        order[start..end].reverse()
        improved = true
      }

      if find_exchange(order, instrument, start) is some(cuts) {
        exchange(edit order[cuts.start..cuts.end], cuts.middle - cuts.start)
        improved = true
      }
    }
  }

  order
}

// A cut is a place between two runs, or at either end, and has the index of the run after it.
// This returns the time from the run before one cut to the run after another, or to the end of the
// script if no run is after it.
fn link_seconds(order: [Run], instrument: Instrument, from_cut: Int, to_cut: Int) -> Int {
  from = order.get(from_cut - 1).map(run => run.setup())
  to = order.get(to_cut) else return instrument.closing_seconds(from)
  instrument.change_seconds(from, to.setup())
}

// Returns the end of a stretch from `start` that's both safe and quicker backward.
fn find_reversal(order: [Run], instrument: Instrument, start: Size) -> Int? {
  var lowest_ceiling = ceiling(order[start])
  var forward = link_seconds(order, instrument, start, start), backward = 0
  for last in start + 1..min(start + reach, order.size) {
    if order[last].kelvin() > lowest_ceiling { return none }
    lowest_ceiling = min(lowest_ceiling, ceiling(order[last]))
    forward += link_seconds(order, instrument, last, last)
    backward += link_seconds(order, instrument, last + 1, last - 1)
    before = forward + link_seconds(order, instrument, last + 1, last + 1)
    after = link_seconds(order, instrument, start, last)
      + backward
      + link_seconds(order, instrument, start + 1, last + 1)
    if after < before { return last + 1 }
  }

  none
}

// The two stretches start..middle and middle..end.
data Cuts { start: Int, middle: Int, end: Int }

// Returns the three cuts in order, if an exchange at them would link `from` to `to`.
fn Cuts.linking(from: Int, to: Int, third: Int) -> Cuts? {
  if from < to < third { return Cuts { start: from, middle: to, end: third } }
  if third < from < to { return Cuts { start: third, middle: from, end: to } }
  if to < third < from { return Cuts { start: to, middle: third, end: from } }
  none
}

// Returns a safe exchange that saves time, and has `from` as one of its cuts. An exchange replaces
// three links, and can only save time if one of them gets quicker, so it looks for that one first.
fn find_exchange(order: [Run], instrument: Instrument, from: Size) -> Cuts? {
  first = max(from - reach, 0)
  last = min(from + reach, order.size)
  current = link_seconds(order, instrument, from, from)
  for to in first..=last {
    gain = current - link_seconds(order, instrument, from, to)
    if gain <= 0 { continue }
    gain_with_cut = gain + link_seconds(order, instrument, to, to)
    for third in first..=last {
      cuts = Cuts.linking(from, to, third) else continue
      saving = gain_with_cut
        + link_seconds(order, instrument, third, third)
        - link_seconds(order, instrument, to, third)
        - link_seconds(order, instrument, third, from)
      if saving > 0 and can_exchange(order, cuts) { return cuts }
    }
  }

  none
}

fn can_exchange(order: [Run], cuts: Cuts) -> Bool {
  hottest = order[cuts.middle..cuts.end].max_by(run => run.kelvin()) else panic("cuts differ")
  order[cuts.start..cuts.middle].all(run => hottest.kelvin() <= ceiling(run))
}

// Moves the first `count` runs to the end.
fn exchange(edit stretch: [Run], count: Int) {
  claim is_permutation(stretch, old stretch)

  stretch[..count].reverse()
  stretch[count..].reverse()
  stretch.reverse()
}
