// Chooses the order of the runs. Which changes are the slow ones depends on the instrument, so
// several orders are drafted, polished and timed, along with the quickest nested loops.
import ./best_order { keep_if_quicker }
import ./heating { ceiling, coolest_first, nothing_is_spoiled }
import ./instrument { Instrument, Setup }
import ./loops { loops_need, max_axes, quickest_loops }
import ./polish { polished }
import ./runs { Run }
import ./timeline { time_in_all }

// What a search starts from.
type Origin = drafts | loops

// What a draft changes as seldom as it can.
type Grouping = by_temperature | by_setting | by_slot

type Direction = warming | cooling

// Returns the quickest safe order that it finds, which may not be the quickest that there is.
pub fn arrange(runs: [Run], instrument: Instrument) -> List<Run> {
  claim is_permutation(result, runs)
  claim nothing_is_spoiled(result)
  claim time_in_all(result, instrument) <= time_in_all(coolest_first(runs), instrument)
  claim time_in_all(result, instrument)
    <= time_in_all(search(:drafts, runs, instrument), instrument)
  claim loops_need(time_in_all(result, instrument), runs, instrument)

  // The two searches are kept apart, so that neither can lead the other to a slower order.
  var best = search(:drafts, runs, instrument)
  if instrument.axes.size <= max_axes {
    keep_if_quicker(search(:loops, runs, instrument), edit best, instrument)
  }

  best
}

fn search(origin: Origin, runs: [Run], instrument: Instrument) -> List<Run> {
  claim is_permutation(result, runs) and nothing_is_spoiled(result)
  claim match origin {
    :drafts => time_in_all(result, instrument) <= time_in_all(coolest_first(runs), instrument)
    :loops => loops_need(time_in_all(result, instrument), runs, instrument)
  }

  var best = match origin {
    :drafts => best_of_drafts(runs, instrument)
    :loops => best_of_loops(runs, instrument)
  }

  // A search mustn't do worse than planning with no end, and adding the ramp by hand.
  if instrument.end is not none {
    open_ended = search(origin, runs, Instrument { ..copy instrument, end: none })
    keep_if_quicker(polished(open_ended, instrument), edit best, instrument)
  }

  best
}

fn best_of_drafts(runs: [Run], instrument: Instrument) -> List<Run> {
  var best = coolest_first(runs)
  for grouping in Grouping.all {
    for direction in Direction.all {
      drafted = draft(runs, instrument, grouping, direction)
      keep_if_quicker(polished(drafted, instrument), edit best, instrument)
    }
  }

  best
}

fn best_of_loops(runs: [Run], instrument: Instrument) -> List<Run> {
  var best = quickest_loops(runs, instrument)

  // That polishing keeps an order safe and never slows it is only tested, so its answer is checked.
  keep_if_quicker(polished(best, instrument), edit best, instrument)
  best
}

// Builds an order one run at a time. The next is the most attractive of those that spoil no other.
fn draft(
  runs: [Run],
  instrument: Instrument,
  grouping: Grouping,
  direction: Direction,
) -> List<Run> {
  claim is_permutation(result, runs)

  var order = copy runs, from: Setup? = none
  for done in 0..order.size {
    waiting = order[done..]
    limit = waiting.map(run => ceiling(run)).min() else panic("a run is waiting")
    next = waiting.find_min_by(run => {
      (run.kelvin() > limit, reluctance(from, run.setup(), instrument, grouping, direction))
    }) else panic("a run is waiting")

    order.swap(done, done + next)
    from = order[done].setup()
  }

  order
}

// A draft starts at one end of the temperatures, finishes a group before it begins the next, and
// otherwise makes the quickest change. The lowest value goes first.
fn reluctance(
  from: Setup?,
  to: Setup,
  instrument: Instrument,
  grouping: Grouping,
  direction: Direction,
) -> (Int, Int) {
  sweep = match direction {
    :warming => to.kelvin.units
    :cooling => -to.kelvin.units
  }

  seconds = instrument.change_seconds(from, to)
  current = from else return (sweep, seconds)
  group = match grouping {
    :by_temperature => sweep
    :by_setting => if to.setting == current.setting { 0 } else { 1 }
    :by_slot => if to.slot == current.slot { 0 } else { 1 }
  }

  (group, seconds)
}
