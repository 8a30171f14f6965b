// Rehearses a saved script on a model of the instrument, and checks the rules on what happens. The
// model is written from README.md, reads only the saved text and calls none of the program's code.
import ./night {
  Night, Wanted, chopper_seconds, limit_of, sample_count, settings, settle_seconds, thousandths,
}

// How things really stood during a count. `hottest` is the most that the rack had reached, in
// thousandths of a kelvin.
data Count {
  label: Text,
  slot: Int,
  kelvin: Text,
  hottest: Int,
  setting: Text,
  seconds: Int,
  end: Int,
}

fn Count.is_background(self) -> Bool { @slot >= sample_count }

fn number(word: Str) -> Int {
  word.to_int() else panic("the script has a whole number here")
}

fn rate(night: Night, from: Str, to: Str) -> Text {
  if thousandths(to) < thousandths(from) { night.cooling() } else { night.heating() }
}

fn ramp_seconds(night: Night, from: Str, to: Str) -> Int {
  per_minute = thousandths(rate(night, from, to))
  ((thousandths(to) - thousandths(from)).abs() * 60 + per_minute - 1) / per_minute
}

fn rehearse(night: Night, script: Str) -> List<Count> {
  var counts = List<Count>(), now = 0, slot = -1, positions: (Text, Text) = ("", "")
  var kelvin = night.start_kelvin(), hottest = thousandths(kelvin), settled_at = Int.max_value()
  for line in script.lines() {
    match line.words().list() {
      [] | ["#", ..] => {}
      ["ramp", target, per_minute] => {
        expect per_minute == rate(night, kelvin, target)
        now += ramp_seconds(night, kelvin, target)
        kelvin = target
        hottest = max(hottest, thousandths(kelvin))
        settled_at = now + settle_seconds
      }
      ["wait", seconds] => now += number(seconds)
      ["move", "detector", to] => {
        positions.0 = to
        now += night.detector_seconds()
      }
      ["move", "chopper", to] => {
        positions.1 = to
        now += chopper_seconds
      }
      ["slot", to] => {
        slot = number(to)
        now += night.slot_seconds()
      }
      ["count", seconds, label] => {
        expect now >= settled_at and slot >= 0
        (setting, _) = settings.first_where(setting => setting.1 == positions)
          else panic("it counts at one of the settings")
        now += number(seconds)
        counts.push(Count {
          label,
          slot,
          kelvin,
          hottest,
          setting,
          seconds: number(seconds),
          end: now,
        })
      }
      else => panic("the instrument doesn't know this command")
    }
  }

  counts
}

pub fn fits_alone(night: Night, wanted: Wanted) -> Bool {
  setting_up = ramp_seconds(night, night.start_kelvin(), wanted.kelvin)
    + settle_seconds
    + night.detector_seconds()
    + chopper_seconds
  background = night.holder_seconds(wanted.slot % 2) else wanted.seconds
  setting_up + 2 * night.slot_seconds() + wanted.seconds + background <= night.granted()
}

pub fn check(night: Night, script: Str, pairs: Str, timetable: Str) {
  counts = rehearse(night, script)
  expect counts.all(count => count.end <= night.granted())
  for count in counts {
    if limit_of(count.slot) is some(limit) {
      expect count.hottest < limit or count.hottest == thousandths(count.kelvin)
    }
  }

  check_backgrounds(night, counts)
  check_pairs(counts, pairs)
  check_timetable(night, counts, timetable)
}

fn Count.is_background_of(self, measured: Count) -> Bool {
  not measured.is_background()
    and @slot == sample_count + measured.slot % 2
    and @kelvin == measured.kelvin
    and @setting == measured.setting
}

fn check_backgrounds(night: Night, counts: [Count]) {
  for count in counts {
    if count.is_background() {
      sharing = counts.filter(measured => count.is_background_of(measured))
      longest = sharing.map(measured => measured.seconds).max() else panic("it's needed")
      expect count.seconds == (night.holder_seconds(count.slot - sample_count) else longest)
    } else {
      expect counts.count(empty => empty.is_background_of(count)) == 1
    }
  }
}

fn check_pairs(counts: [Count], pairs: Str) {
  by_label = Map.of(counts, count => (count.label, count))
  expect by_label.size == counts.size
  rows = pairs.lines()[1..].map(line => line.split(',').map(cell => copy cell))
  expect rows.map(row => row[0])
    == counts.filter(count => not count.is_background()).map(count => count.label)
  for row in rows {
    measured = by_label.get(row[0]) else panic("the script has this measurement")
    empty = by_label.get(row[1]) else panic("the script has this background")
    expect empty.is_background_of(measured)
  }
}

fn read_hms(text: Str) -> Int {
  [hours, minutes, seconds] = text.split(':').list() else panic("a time has three parts")
  number(hours) * 3600 + number(minutes) * 60 + number(seconds)
}

// The seconds since the script began, at a time in the timetable.
fn read_clock(night: Night, text: Str) -> Int {
  (_, start) = night.clock_start() else return read_hms(text)
  (days, some(time)) = text.cut_text("d ") else return read_hms(text) - start
  number(days) * 86_400 + read_hms(time) - start
}

// Two or more spaces come between the cells of a row.
fn cells(line: Str) -> List<Text> {
  line.split_text("  ").map(cell => copy cell.trim()).filter(cell => not cell.is_empty())
}

fn check_timetable(night: Night, counts: [Count], timetable: Str) {
  // Taking out what was dropped has to leave just what was measured.
  var kept = night.wanted(), ends = List<Int>(), trimmed = List<Wanted>()
  for line in timetable.lines() {
    match cells(line) {
      [run, _, _, end, ..] if run.to_int() is not none => ends.push(read_clock(night, end))
      [name, kelvin, setting, time, priority, why] if name.strip_prefix("s") is some(slot) => {
        dropped = Wanted {
          slot: number(slot),
          kelvin,
          setting,
          seconds: read_hms(time),
          priority: number(priority),
        }

        _ = kept.remove(kept.find(dropped) else panic("what was dropped was asked for"))
        expect why == if fits_alone(night, dropped) { "out of time" } else { "too long even alone" }
        if why == "out of time" { trimmed.push(dropped) }
      }
      else => {}
    }
  }

  measured = counts.filter(count => not count.is_background())
  expect measured.map(count => (count.slot, count.kelvin, count.setting, count.seconds)).sorted()
    == kept.map(work => (work.slot, work.kelvin, work.setting, work.seconds)).sorted()
  expect kept.all(work => trimmed.all(dropped => work.priority <= dropped.priority))
  expect ends == counts.map(count => count.end)
}
