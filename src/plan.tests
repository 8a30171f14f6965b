import ./fixtures { Wish, measure, small_instrument, two_holders }
import ./history { History }
import ./instrument { Instrument }
import ./logbook { Count, Label }
import ./units { Seconds }

fn experiment_of(granted_seconds: Seconds, measurements: [Measurement]) -> Experiment {
  Experiment {
    granted_seconds,
    starts_at: none,
    instrument: small_instrument(),
    holders: two_holders,
    samples: [],
    asked: copy measurements,
    to_plan: copy measurements,
  }
}

// Setting up takes 187 s, and the background 607 s, so one measurement needs 1394 s. Each other
// sample at those conditions adds 607 s.
const first = measure(1, 300)

test "a plan may use its last second, and no more" {
  second = measure(2, 300)
  expect make(experiment_of(2001, [first, second])).trimmed.is_empty()
  expect make(experiment_of(2000, [first, second])).trimmed == [second]
  expect make(experiment_of(1394, [first])).runs.size == 2
  expect make(experiment_of(each(0, 1393), [first]))
    == Plan { runs: [], too_long: [first], trimmed: [] }
}

test "the least important goes first, and then the last in the file" {
  wanted = [
    measure(2, 300, priority: 3),
    measure(3, 300, priority: 2),
    measure(4, 300, priority: 2),
    first,
  ]
  expect make(experiment_of(2608, wanted)).trimmed == [wanted[0]]
  expect make(experiment_of(2607, wanted)).trimmed == [wanted[2], wanted[0]]
}

test "within a priority, irreversible work goes first, and the hottest before the rest" {
  hottest = measure(1, 320, irreversible_from: 310)
  hot = measure(1, 310, irreversible_from: 310)
  cool = measure(1, 300, irreversible_from: 310)
  expect make(experiment_of(2000, [hottest, hot, cool])).trimmed == [hot, hottest]
}

test "a sample isn't ruined for another's work that's no more important" {
  hot_buffer = measure(2, 320)
  cool_protein = measure(1, 300, irreversible_from: 310)
  expect make(experiment_of(2000, [hot_buffer, cool_protein])).trimmed == [hot_buffer]
}

test "a background goes with the last measurement that needs it" {
  plan = make(experiment_of(2000, [first, measure(2, 300, setting: 1, priority: 2)]))
  expect plan.runs.map(run => run.conditions()) == [first.conditions, first.conditions]
}

test "a shared background is shortened when its longest measurement is trimmed" {
  plan = make(experiment_of(2000, [first, measure(2, 300, seconds: 900, priority: 2)]))
  expect plan.trimmed.size == 1
  expect plan.runs.map(run => run.seconds()) == [600, 600]
}

test "a measurement that could never fit takes nothing else with it" {
  endless = measure(2, 300, seconds: 5000)
  minor = measure(3, 300, priority: 9)
  plan = make(experiment_of(2001, [endless, first, minor]))
  expect plan.too_long == [endless] and plan.trimmed.is_empty() and plan.runs.size == 3
}

test "with time for the slowest order, nothing is dropped" (wishes: List<Wish>) {
  // No count takes over 1800 s, and no change over 1400 s.
  plan = make(experiment_of(wishes.size * 2 * 3200, wishes.map(wish => wish.measurement())))
  expect plan.too_long.is_empty() and plan.trimmed.is_empty()
}

// The experiment after a log that finished `done`, and has backgrounds of these lengths for it.
fn after(done: Measurement, backgrounds: [Seconds], experiment: Experiment) -> Experiment {
  label = Label { text: "1_a", number: 1, name: "a" }
  Measurement { conditions, .. } = done
  counts = backgrounds.map(seconds => {
    Count { label, seconds, kelvin: conditions.kelvin, setting: conditions.setting, slot: none }
  })

  history = History {
    longest: Map.of_pairs([(conditions, done.seconds)]),
    backgrounds: Map.of_pairs([(conditions, counts)]),
  }

  Experiment { ..experiment, history }
}

fn background_lengths(plan: Plan) -> List<Seconds> {
  plan.runs.filter(run => run is :background(_)).map(run => run.seconds())
}

test "a background that's reused takes no time" {
  expect make(after(first, [600, 599], experiment_of(787, [first]))).runs == [:measurement(first)]
  expect make(after(first, [600], experiment_of(786, [first]))).too_long == [first]
}

test "a new background is long enough for the finished work and the planned work" {
  short = measure(2, 300, seconds: 60)
  expect background_lengths(make(after(first, [599], experiment_of(9000, [short])))) == [600]
  expect background_lengths(make(after(short, [each(59, 599)], experiment_of(9000, [first]))))
    == [600]
}

test "an owed background outranks every priority, and has to fit" {
  other = measure(2, 300, setting: 1, seconds: 60)
  plan = make(after(measure(1, 300, priority: 9), [], experiment_of(787, [other])))
  expect background_lengths(plan) == [600] and plan.trimmed == [other]
  expect make(after(first, [], experiment_of(786, [other]))) fails OwedTooLong {}
}

test "a measurement's own background is as long as the finished work that shares it" {
  short = measure(2, 300, seconds: 60)
  expect make(after(first, [60], experiment_of(853, [short]))).too_long == [short]
  expect make(after(first, [60], experiment_of(854, [short]))).runs.size == 2
}

test "a hot owed background waits for a fresh sample's cool work" {
  cool = measure(1, 200, irreversible_from: 301)
  plan = make(after(measure(1, 301), [], experiment_of(9000, [cool])))
  expect plan.runs.map(run => run.kelvin()) == [200, 200, 301]
}

fn ending_at(end: Kelvin, experiment: Experiment) -> Experiment {
  Experiment { ..experiment, instrument: Instrument { ..experiment.instrument, end } }
}

// From 300 K, the closing ramp to 290 K takes 200 s.
test "work is trimmed to make room for the closing ramp" {
  second = measure(2, 300)
  expect make(ending_at(290, experiment_of(2201, [first, second]))).trimmed.is_empty()
  expect make(ending_at(290, experiment_of(2200, [first, second]))).trimmed == [second]
}

test "a measurement is too long if its closing ramp wouldn't fit, and takes nothing with it" {
  expect make(ending_at(290, experiment_of(1594, [first]))).runs.size == 2
  minor = measure(2, 290, seconds: 60, priority: 9)
  plan = make(ending_at(290, experiment_of(1593, [first, minor])))
  expect plan.too_long == [first] and plan.trimmed.is_empty() and plan.runs.size == 2
}

test "an owed background has to fit with its closing ramp" {
  expect make(ending_at(290, after(first, [], experiment_of(987, [])))).runs.size == 1
  expect make(ending_at(290, after(first, [], experiment_of(986, [])))) fails OwedTooLong {}
}

test "with nothing to run, there's no closing ramp to overrun" {
  expect make(ending_at(4, experiment_of(10, [first])))
    == Plan { runs: [], too_long: [first], trimmed: [] }
}
