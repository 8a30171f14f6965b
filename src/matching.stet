// Works out which measurement or background each of a log's counts was.
import ./experiment { Conditions, Experiment, Measurement }
import ./history { Finished }
import ./labels { run_name }
import ./logbook { Count }
import ./runs { Run, background_for, longest_seconds }
import ./units { Kelvin }

// `unfinished` is in the file's order, and the rest is in the log's.
pub data Matches {
  finished: List<Finished>,
  unfinished: List<Measurement>,
  backgrounds: Map<Conditions, List<Count>>,
}

// All that a count has to share with a run. The slot isn't part of it, since the rack may have been
// loaded differently on another night.
data Identity { name: Text, kelvin: Kelvin, setting: Size? }

spec fn Identity.is_at(self, conditions: Conditions) -> Bool {
  @kelvin == conditions.kelvin and @setting == conditions.setting
}

fn identity_of(run: Run, experiment: Experiment) -> Identity {
  claim result.is_at(run.conditions())

  Identity {
    name: run_name(run, experiment),
    kelvin: run.kelvin(),
    setting: run.conditions().setting,
  }
}

spec fn was_made_at(count: Count, conditions: Conditions) -> Bool {
  count.kelvin == conditions.kelvin and count.setting == conditions.setting
}

pub fn match_counts(counts: [Count], experiment: Experiment) -> Matches {
  claim every wanted: Measurement {
    result.finished.count(done => done.measurement == wanted) + result.unfinished.count_of(wanted)
      == experiment.asked.count_of(wanted)
  }

  claim every done in result.finished { done.count.seconds >= done.measurement.seconds }
  claim every done in result.finished {
    counts.has(done.count) and was_made_at(done.count, done.measurement.conditions)
  }

  claim every conditions, found in result.backgrounds {
    every count in found { counts.has(count) and was_made_at(count, conditions) }
  }

  queues = measurement_queues(experiment)
  empties = background_runs(experiment)
  var waiting = experiment.asked.map(wanted => some(wanted))
  var finished = List<Finished>(), backgrounds = Map<Conditions, List<Count>>()
  for count in counts {
    invariant every wanted: Measurement {
      finished.count(done => done.measurement == wanted) + waiting.count_of(some(wanted))
        == experiment.asked.count_of(wanted)
    }

    invariant every at, place in waiting { place is none or place == experiment.asked.get(at) }

    identity = Identity { name: count.label.name, kelvin: count.kelvin, setting: count.setting }

    // A sample that's called empty-can has labels like those of the holder called can.
    slot_decides = queues.has(identity) and empties.has(identity)
    if empties.get(identity) is some(empty)
        and (not slot_decides or count.slot == empty.setup().slot) {
      backgrounds.get_or_insert(empty.conditions(), []).push(count)
    } else if queues.get(identity) is some(queue) {
      index = queue.first_where(index => {
        waiting[index] is some(wanted)
          and wanted.seconds <= count.seconds
          and (not slot_decides or count.slot == wanted.sample.slot)
      }) else continue

      measurement = waiting[index] else panic("it was found among those waiting")
      finished.push(Finished { measurement, count })
      waiting[index] = none
    }
  }

  var unfinished = List<Measurement>()
  for at, place in waiting {
    invariant every wanted: Measurement {
      unfinished.count_of(wanted) == waiting[..at].count_of(some(wanted))
    }

    if place is some(wanted) { unfinished.push(wanted) }
  }

  Matches { finished, unfinished, backgrounds }
}

// Returns the indexes of the measurements with each identity, in the order that they're finished.
fn measurement_queues(experiment: Experiment) -> Map<Identity, List<Int>> {
  claim every identity, queue in result {
    every index in queue {
      experiment.asked.get(index) is some(queued) and identity.is_at(queued.conditions)
    }
  }

  wanted = experiment.asked
  List
    .filled_by(wanted.size, index => index)
    .sorted_by(index => (-wanted[index].seconds, wanted[index].priority))
    .group_by(index => identity_of(:measurement(wanted[index]), experiment))
}

// Returns the background for each of the conditions that were asked for.
fn background_runs(experiment: Experiment) -> Map<Identity, Run> {
  claim every identity, run in result { identity.is_at(run.conditions()) }

  longest = longest_seconds(experiment.asked.map(wanted => :measurement(wanted)), Map())
  runs = longest.map((conditions, seconds) => {
    Run.background(background_for(conditions, seconds, experiment.holders))
  })

  Map.of(runs, run => (identity_of(run, experiment), run))
}
