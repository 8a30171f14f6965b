// Rehearses a saved script on a model of the instrument, and checks the rules on what happens. The
// model is written from README.md, reads only the saved text and calls none of the program's code.
import ./night {
  Night, Wanted, chopper_seconds, limit_of, sample_count, settings, settle_seconds, thousandths,
}
import ./past { Past }

// How things really stood during a count. `hottest` is the most that the rack had reached, in
// thousandths of a kelvin. `start` is when the changes before it began.
pub data Count {
  label: Text,
  slot: Int,
  kelvin: Text,
  hottest: Int,
  setting: Text,
  seconds: Int,
  start: Int,
  end: Int,
  changes: List<(Text, Int)>,
}

// A ramp after the last count.
pub data Closing { kelvin: Text, start: Int, end: Int }

pub data Rehearsal { counts: List<Count>, closing: Closing? }

// When the script's last command is over.
pub fn Rehearsal.end(self) -> Int { @closing?.end else @counts[@counts.size - 1].end }

pub fn Count.is_background(self) -> Bool { @slot >= sample_count }

// A count doesn't show its priority.
pub fn Count.work(self) -> Wanted {
  Wanted { slot: @slot, kelvin: @kelvin, setting: @setting, seconds: @seconds, priority: 0 }
}

pub fn planned_work(counts: [Count]) -> List<Wanted> {
  counts.filter(count => not count.is_background()).map(count => count.work())
}

fn number(word: Str) -> Int {
  word.to_int() else panic("the script has a whole number here")
}

fn rate(night: Night, from: Str, to: Str) -> Text {
  if thousandths(to) < thousandths(from) { night.cooling() } else { night.heating() }
}

fn ramp_seconds(night: Night, from: Str, to: Str) -> Int {
  per_minute = thousandths(rate(night, from, to))
  ((thousandths(to) - thousandths(from)).abs() * 60 + per_minute - 1) / per_minute
}

fn closing_seconds(night: Night, from: Str) -> Int {
  ramp_seconds(night, from, night.end_kelvin() else return 0)
}

pub fn rehearse(night: Night, script: Str) -> Rehearsal {
  var counts = List<Count>(), changes = List<(Text, Int)>()
  var slot = -1, positions: (Text, Text) = ("", "")
  var kelvin = night.start_kelvin(), hottest = thousandths(kelvin), waited = 0
  for line in script.lines() {
    match line.words().list() {
      [] | ["#", ..] => {}
      ["ramp", target, per_minute] => {
        expect per_minute == rate(night, kelvin, target)
        changes.push(("ramp", ramp_seconds(night, kelvin, target)))
        kelvin = target
        hottest = max(hottest, thousandths(kelvin))
        waited = 0
      }
      ["wait", seconds] => {
        changes.push(("settle", number(seconds)))
        waited += number(seconds)
      }
      ["move", "detector", to] => {
        changes.push(("detector", night.detector_seconds()))
        positions.0 = to
      }
      ["move", "chopper", to] => {
        changes.push(("chopper", chopper_seconds))
        positions.1 = to
      }
      ["slot", to] => {
        changes.push(("slot", night.slot_seconds()))
        slot = number(to)
      }
      ["count", seconds, label] => {
        expect waited == settle_seconds and slot >= 0
        expect not counts.is_empty() or changes.any(change => change.0 == "ramp")
        (setting, _) = settings.first_where(setting => setting.1 == positions)
          else panic("it counts at one of the settings")
        start = counts.last()?.end else 0
        counts.push(Count {
          label,
          slot,
          kelvin,
          hottest,
          setting,
          seconds: number(seconds),
          start,
          end: start + changes.sum(change => change.1) + number(seconds),
          changes: replace(edit changes, []),
        })
      }
      else => panic("the instrument doesn't know this command")
    }
  }

  // The rack is left as asked, and nothing follows the last count but a ramp that's needed for it.
  last = counts[counts.size - 1]
  expect kelvin == (night.end_kelvin() else last.kelvin)
  if kelvin == last.kelvin {
    expect changes.is_empty()
    return Rehearsal { counts, closing: none }
  }

  expect changes.size == 1 and changes[0].0 == "ramp"
  Rehearsal { counts, closing: Closing { kelvin, start: last.end, end: last.end + changes[0].1 } }
}

pub fn fits_alone(night: Night, past: Past, wanted: Wanted) -> Bool {
  setting_up = ramp_seconds(night, night.start_kelvin(), wanted.kelvin)
    + settle_seconds
    + night.detector_seconds()
    + chopper_seconds
  background = if past.reusable(wanted, [wanted], night) is none {
    night.slot_seconds() + past.background_seconds(wanted, [wanted], night)
  } else {
    0
  }

  closing = closing_seconds(night, wanted.kelvin)
  setting_up + night.slot_seconds() + wanted.seconds + background + closing <= night.granted()
}

// The most that the owed backgrounds could take from the coolest to the hottest, if everything had
// to move before each.
pub fn slowest_owed_seconds(night: Night, past: Past) -> Int {
  var seconds = 0, kelvin = night.start_kelvin()
  for work in past.owed(night).sorted_by(work => thousandths(work.kelvin)) {
    seconds += ramp_seconds(night, kelvin, work.kelvin) + settle_seconds
    seconds += night.detector_seconds() + chopper_seconds + night.slot_seconds()
    seconds += past.background_seconds(work, [], night)
    kelvin = work.kelvin
  }

  if past.owed(night).is_empty() { 0 } else { seconds + closing_seconds(night, kelvin) }
}

pub fn check_rules(night: Night, past: Past, rehearsed: Rehearsal) {
  counts = rehearsed.counts
  expect rehearsed.end() <= night.granted()
  for count in counts {
    if limit_of(count.slot) is some(limit) {
      hottest = max(count.hottest, past.hottest[count.slot])
      expect hottest < limit or hottest == thousandths(count.kelvin)
    }
  }

  check_backgrounds(night, past, counts)
}

pub fn Count.is_background_of(self, work: Wanted) -> Bool {
  @slot == sample_count + work.slot % 2 and @kelvin == work.kelvin and @setting == work.setting
}

fn check_backgrounds(night: Night, past: Past, counts: [Count]) {
  planned = planned_work(counts)
  for empty in counts.filter(count => count.is_background()) {
    expect empty.seconds == past.background_seconds(empty.work(), planned, night)
  }

  for work in past.finished.map(done => done.work) + planned {
    expect counts.count(empty => empty.is_background_of(work))
      == Int(past.reusable(work, planned, night) is none)
  }
}
