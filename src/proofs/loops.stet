// The lemmas behind the claim that no nested loops are quicker than those that were tried.
part of loops

// Any loops with this nesting either spoil a sample or take at least this long.
spec fn nesting_needs(
  seconds: Int,
  runs: [Run],
  nesting: [Variable],
  instrument: Instrument,
) -> Bool {
  every looped: List<Run> {
    if is_permutation(looped, runs)
        and follows(looped, nesting, instrument)
        and nothing_is_spoiled(looped) {
      time_in_all(looped, instrument) >= seconds
    }
  }
}

proof fn warming_loops(runs: [Run], nesting: [Variable], instrument: Instrument) {
  require follows(runs, nesting, instrument), nesting.size > 0, nesting[0] is :temperature
  claim nothing_is_spoiled(runs)
}

// Runs that tie in every loop need no change between them, so one sorted order stands for them all.
proof fn ties_make_no_difference(
  order: [Run],
  runs: [Run],
  nesting: [Variable],
  instrument: Instrument,
) {
  require is_permutation(nesting, variables(instrument))
  require is_permutation(order, runs), follows(order, nesting, instrument)
  claim every looped: List<Run> {
    if is_permutation(looped, runs)
        and follows(looped, nesting, instrument)
        and nothing_is_spoiled(looped) {
      nothing_is_spoiled(order)
        and time_in_all(looped, instrument) == time_in_all(order, instrument)
    }
  } by {
    same_places(order, looped, nesting, instrument)
    same_time(order, looped, instrument, order.size)
    same_safety(order, looped, nesting, instrument)
  }
}

spec fn goes_alike(one: [Run], other: [Run], instrument: Instrument) -> Bool {
  one.size == other.size
    and every at in 0..one.size { instrument.are_alike(one[at].setup(), other[at].setup()) }
}

// Two orders that follow one nesting go through the same setups.
proof fn same_places(one: [Run], other: [Run], nesting: [Variable], instrument: Instrument) {
  require is_permutation(nesting, variables(instrument)), is_permutation(one, other)
  require follows(one, nesting, instrument), follows(other, nesting, instrument)
  claim goes_alike(one, other, instrument)
  claim every at in 0..one.size {
    place_in(nesting, one[at], instrument) == place_in(nesting, other[at], instrument)
  }

  permutation_map(one, other, run => place_in(nesting, run, instrument))
  permutation_sorted(
    one.map(run => place_in(nesting, run, instrument)),
    other.map(run => place_in(nesting, run, instrument)),
    (a, b) => a < b,
  )

  prove every at in 0..one.size { instrument.are_alike(one[at].setup(), other[at].setup()) } by {
    same_place(one[at], other[at], nesting, instrument)
  }
}

proof fn same_place(one: Run, other: Run, nesting: [Variable], instrument: Instrument) {
  require is_permutation(nesting, variables(instrument))
  require place_in(nesting, one, instrument) == place_in(nesting, other, instrument)
  claim instrument.are_alike(one.setup(), other.setup())
}

// Their first `count` runs spend as long on changes, though their counts may differ.
proof fn same_time(one: [Run], other: [Run], instrument: Instrument, count: Int) {
  require goes_alike(one, other, instrument), 0 <= count <= one.size
  claim time_after(one, instrument, count) - one[..count].sum(run => run.seconds())
    == time_after(other, instrument, count) - other[..count].sum(run => run.seconds())

  if count == 0 { return }
  same_time(one, other, instrument, count - 1)
  from: Setup? = if count == 1 { none } else { one[count - 2].setup() }
  other_from: Setup? = if count == 1 { none } else { other[count - 2].setup() }
  same_changes(instrument, from, one[count - 1].setup(), other_from, other[count - 1].setup())
}

proof fn same_safety(one: [Run], other: [Run], nesting: [Variable], instrument: Instrument) {
  require is_permutation(nesting, variables(instrument)), is_permutation(one, other)
  require follows(one, nesting, instrument), follows(other, nesting, instrument)
  require nothing_is_spoiled(other)
  claim nothing_is_spoiled(one)

  prove every later in 0..one.size {
    every earlier in 0..later { not spoils(one[earlier], one[later]) }
  } by {
    keeps_its_turn(one[earlier], one[later], other, nesting, instrument)
  }
}

// Two runs at different temperatures don't tie, so the safe order has them this way round too.
proof fn keeps_its_turn(
  earlier: Run,
  later: Run,
  runs: [Run],
  nesting: [Variable],
  instrument: Instrument,
) {
  require is_permutation(nesting, variables(instrument))
  require runs.has(earlier),
    runs.has(later),
    follows(runs, nesting, instrument),
    nothing_is_spoiled(runs)
  require place_in(nesting, earlier, instrument) <= place_in(nesting, later, instrument)
  claim not spoils(earlier, later)
}

proof fn split_off_outermost(nesting: [Variable], variables: [Variable], at: Int) {
  require 0 <= at < variables.size
  claim if nesting.first() == variables[at] {
    nesting == [variables[at]] + nesting[1..]
      and is_permutation(nesting, variables)
        == is_permutation(nesting[1..], variables[..at] + variables[at + 1..])
  }
}
