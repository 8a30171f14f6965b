// Generated logs, and a slow model of what they mean for the next plan. The model is written from
// the rules in README.md, and calls none of the program's code.
import ./night { Night, Wanted, limit_of, sample_count, settings, temperatures, thousandths }

pub type Outcome = exact | longer | shorter | lost | misplaced | too_cold

// Each number picks a measurement that was asked for, an earlier run, a temperature or a sample. A
// run that's marked lost may then be repeated under the same label.
pub type Event =
  | measured(u8, Outcome)
  | background(u8, Outcome)
  | marked_lost(u8, repeat: Outcome?)
  | ramp(u8)
  | fresh(u8)

// A run of an earlier script, for this work or for its background.
data Attempt { number: Int, work: Wanted, is_background: Bool }

fn Attempt.label(self) -> Text {
  subject = if @is_background { "empty-h{@work.slot % 2}" } else { "s{@work.slot}" }
  "{@number.zero_pad(3)}_{subject}_{@work.kelvin}K_{@work.setting}"
}

// A count that was made as its label says, for this work or for its background.
pub data Logged { work: Wanted, label: Text, seconds: Int }

// `hottest` has the hottest ramp that each sample's portion has felt, in thousandths of a kelvin.
pub data Past {
  log: Text? = none,
  last_number: Int = 0,
  last_ramp: Text? = none,
  counted_labels: List<Text> = [],
  measured: List<Logged> = [],
  finished: List<Logged> = [],
  backgrounds: List<Logged> = [],
  unfinished: List<Wanted>,
  hottest: List<Int> = List.filled(sample_count, 0),
}

pub fn Past.without_log(night: Night) -> Past { Past { unfinished: night.wanted() } }

pub fn Past.after(events: [Event], night: Night) -> Past {
  wanted = night.wanted()
  var past = Past.without_log(night), log = "", attempts = List<Attempt>()
  for index, event in events {
    number = index ^ 5  // The numbers differ, and aren't in order.
    match event {
      :measured(pick, outcome) | :background(pick, outcome) => {
        work = wanted[Int(pick) % wanted.size]
        attempt = Attempt { number, work, is_background: event is :background(_, _) }
        log += past.count(attempt, outcome, night)
        attempts.push(attempt)
      }
      :marked_lost(pick, repeat) => if not attempts.is_empty() {
        attempt = attempts[Int(pick) % attempts.size]
        log += past.mark_lost(attempt.label())
        if repeat is some(outcome) { log += past.count(attempt, outcome, night) }
      }
      :ramp(pick) => log += past.ramp(temperatures[Int(pick) % temperatures.size])
      :fresh(pick) => {
        past.hottest[Int(pick) % sample_count] = 0
        log += "fresh s{Int(pick) % sample_count}\n"
      }
    }
  }

  for logged in copy past.measured { past.finish(logged) }
  Past { ..past, log }
}

// From here on, it's as if that label had never been counted.
fn Past.mark_lost(edit self, label: Str) -> Text {
  @counted_labels.retain(counted => counted != label)
  @measured.retain(logged => logged.label != label)
  @backgrounds.retain(logged => logged.label != label)
  "lost 7 {label}\n"
}

fn Past.ramp(edit self, kelvin: Str) -> Text {
  @last_ramp = kelvin
  for edit hottest in @hottest { hottest = max(hottest, thousandths(kelvin)) }
  "ramp {kelvin} 1\nwait 5\n"
}

// Takes in one count, and returns its lines of the log.
fn Past.count(edit self, attempt: Attempt, outcome: Outcome, night: Night) -> Text {
  Attempt { number, work, is_background } = attempt
  label = attempt.label()
  asked = if is_background { needed_seconds([work], night) } else { work.seconds }
  seconds = asked + 600 * Int(outcome == :longer) - Int(outcome == :shorter)
  @last_number = max(@last_number, number)
  if outcome != :lost { @counted_labels.push(label) }
  if outcome is :exact | :longer | :shorter {
    logged = Logged { work, label, seconds }
    if is_background { @backgrounds.push(logged) } else { @measured.push(logged) }
  }

  (_, (detector, chopper)) = settings.first_where(setting => setting.0 == work.setting)
    else panic("it's one of the settings")
  var lines = @ramp(if outcome == :too_cold { "4" } else { work.kelvin })
  lines += "move detector {detector}\nmove chopper {chopper}\nslot {number % 7}\n"
  if outcome == :misplaced { lines += "move chopper 99\n" }
  lines + "{if outcome == :lost { "lost" } else { "count" }} {seconds} {label}\n"
}

fn Past.finish(edit self, logged: Logged) {
  var best: Int? = none
  for index, work in @unfinished {
    if work.slot != logged.work.slot or not are_sharing(work, logged.work) { continue }
    if work.seconds > logged.seconds { continue }
    if best is some(at) {
      rival = @unfinished[at]
      if rival.seconds > work.seconds { continue }
      if rival.seconds == work.seconds and rival.priority <= work.priority { continue }
    }

    best = index
  }

  if best is some(at) {
    @finished.push(Logged { ..logged, work: @unfinished.remove(at) })
  }
}

fn are_sharing(one: Wanted, other: Wanted) -> Bool {
  one.slot % 2 == other.slot % 2 and one.kelvin == other.kelvin and one.setting == other.setting
}

fn needed_seconds(sharing: [Wanted], night: Night) -> Int {
  longest = sharing.map(work => work.seconds).max() else panic("a measurement needs it")
  night.holder_seconds(sharing[0].slot % 2) else longest
}

// How long the background at this work's conditions has to be, when `planned` is measured.
pub fn Past.background_seconds(self, work: Wanted, planned: [Wanted], night: Night) -> Int {
  measured = @finished.map(done => done.work) + planned
  needed_seconds(measured.filter(other => are_sharing(other, work)), night)
}

pub fn Past.reusable(self, work: Wanted, planned: [Wanted], night: Night) -> Logged? {
  seconds = @background_seconds(work, planned, night)
  @backgrounds.last_where(empty => are_sharing(empty.work, work) and empty.seconds >= seconds)
}

// One finished measurement for each background that's owed.
pub fn Past.owed(self, night: Night) -> List<Wanted> {
  var owed = List<Wanted>()
  for Logged { work, .. } in @finished {
    is_listed = owed.any(other => are_sharing(other, work))
    if not is_listed and @reusable(work, [], night) is none { owed.push(work) }
  }

  owed
}

// A generated night starts below every limit, so its start is never the hottest.
pub fn Past.is_changed(self, slot: Int) -> Bool {
  limit_of(slot) is some(limit) and @hottest[slot] >= limit
}

fn Past.rules_out(self, work: Wanted) -> Bool {
  @is_changed(work.slot) and thousandths(work.kelvin) < @hottest[work.slot]
}

pub fn Past.ruled_out(self) -> List<Wanted> { @unfinished.filter(work => @rules_out(work)) }

pub fn Past.left(self) -> List<Wanted> { @unfinished.filter(work => not @rules_out(work)) }
