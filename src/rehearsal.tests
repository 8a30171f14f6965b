// Rehearses a saved script on a model of the instrument, and checks the rules on what happens. The
// model is written from README.md, reads only the saved text and calls none of the program's code.

// Each number picks one of a few values, so that requests often overlap.
pub data Request { sample: u8, temperature: u8, setting: u8, minutes: u8, priority: u8 }

pub data Night { minutes: u16, start: u8, detector: u8, slot_change: u8, requests: List<Request> }

// Slots 0 to 3 have samples, and 4 and 5 the empty holders. Even slots have one kind of holder, and
// odd slots the other.
const sample_count = 4
const limits: List<Int?> = [310, 325, none, none]
const setting_names: List<Text> = ["near", "far", "slow"]
const setting_positions: List<(Int, Int)> = [(2, 6), (8, 6), (8, 12)]

fn Request.slot(self) -> Int { Int(@sample) % sample_count }
fn Request.kelvin(self) -> Int { [280, 295, 300, 310, 320, 340][@temperature % 6] }
fn Request.seconds(self) -> Int { (Int(@minutes) % 20 + 1) * 60 }
fn Request.rank(self) -> Int { Int(@priority) % 3 + 1 }

fn Night.granted(self) -> Int { Int(@minutes) % 400 * 60 + 2700 }
fn Night.start_kelvin(self) -> Int { [270, 300, 309][@start % 3] }
fn Night.detector_seconds(self) -> Int { [0, 50, 900][@detector % 3] }
fn Night.slot_seconds(self) -> Int { [0, 7, 600][@slot_change % 3] }

pub fn Night.file(self) -> Text {
  samples = List.filled_by(sample_count, slot => {
    limit = if limits[slot] is some(kelvin) { "\"irreversible_from\": {kelvin}, " } else { "" }
    requests = @requests.filter(request => request.slot() == slot).map(request => """
      \{"kelvin": [{request.kelvin()}], "settings": ["{setting_names[request.setting % 3]}"],
       "count": "{request.seconds()}s", "priority": {request.rank()}}
      """)
    """
      "s{slot}": \{"slot": {slot}, "holder": "h{slot % 2}", {limit}"measure": [{requests.join(",")}]}
      """
  })

  """
    \{"granted": "{@granted()}s", "slot_change": "{@slot_seconds()}s",
     "temperature": \{"start": {@start_kelvin()}, "heating_per_minute": 7,
                     "cooling_per_minute": 11, "settle": "100s"},
     "axes": \{"detector": "{@detector_seconds()}s", "chopper": "30s"},
     "settings": \{"near": \{"detector": 2, "chopper": 6}, "far": \{"detector": 8, "chopper": 6},
                  "slow": \{"detector": 8, "chopper": 12}},
     "holders": \{"h0": \{"slot": 4}, "h1": \{"slot": 5}},
     "samples": \{{samples.join(",")}}}
    """
}

// How things really stood during a count. `hottest` is the most that the rack had reached.
data Count {
  label: Text,
  slot: Int,
  kelvin: Int,
  hottest: Int,
  positions: (Int, Int),
  seconds: Int,
  end: Int,
}

fn number(word: Str) -> Int {
  word.to_int() else panic("the script has a whole number here")
}

fn Night.rehearse(self, script: Str) -> List<Count> {
  var counts = List<Count>(), now = 0, slot = -1, positions = (-1, -1)
  var kelvin = @start_kelvin(), hottest = @start_kelvin(), settled_at = Int.max_value()
  for line in script.lines() {
    match line.words().list() {
      [] | ["#", ..] => {}
      ["ramp", target, rate] => {
        expect number(rate) == if number(target) < kelvin { 11 } else { 7 }
        now += ((number(target) - kelvin).abs() * 60 + number(rate) - 1) / number(rate)
        kelvin = number(target)
        hottest = max(hottest, kelvin)
        settled_at = now + 100
      }
      ["wait", seconds] => now += number(seconds)
      ["move", "detector", to] => {
        positions.0 = number(to)
        now += @detector_seconds()
      }
      ["move", "chopper", to] => {
        positions.1 = number(to)
        now += 30
      }
      ["slot", to] => {
        slot = number(to)
        now += @slot_seconds()
      }
      ["count", seconds, label] => {
        expect now >= settled_at and slot >= 0 and setting_positions.has(positions)
        now += number(seconds)
        counts.push(Count {
          label,
          slot,
          kelvin,
          hottest,
          positions,
          seconds: number(seconds),
          end: now,
        })
      }
      else => panic("the instrument doesn't know this command")
    }
  }

  counts
}

pub fn Night.check(self, script: Str, pairs: Str, timetable: Str) {
  counts = @rehearse(script)
  expect counts.all(count => count.end <= @granted())
  for count in counts {
    if limits.get(count.slot) is some(some(limit)) {
      expect count.hottest < limit or count.hottest == count.kelvin
    }
  }

  check_pairs(counts, pairs)
  @check_timetable(counts, timetable)
}

fn check_pairs(counts: [Count], pairs: Str) {
  by_label = Map.of(counts, count => (count.label, count))
  expect by_label.size == counts.size
  rows = pairs.lines()[1..].map(line => line.split(',').map(cell => copy cell))
  expect rows.map(row => row[0])
    == counts.filter(count => count.slot < sample_count).map(count => count.label)
  for row in rows {
    measured = by_label.get(row[0]) else panic("the script has this measurement")
    empty = by_label.get(row[1]) else panic("the script has this background")
    expect empty.slot == sample_count + measured.slot % 2
    expect empty.kelvin == measured.kelvin and empty.positions == measured.positions
    expect empty.seconds >= measured.seconds
  }

  // Every background is used, and none is taken twice.
  empties = counts.filter(count => count.slot >= sample_count)
  expect empties.all(empty => rows.any(row => row[1] == empty.label))
  expect Set.of(empties.map(empty => (empty.slot, empty.kelvin, empty.positions))).size
    == empties.size
}

fn read_hms(text: Str) -> Int {
  [hours, minutes, seconds] = text.split(':').list() else panic("a time has three parts")
  number(hours) * 3600 + number(minutes) * 60 + number(seconds)
}

// A measurement's slot, temperature, setting and seconds.
type Work = (Int, Int, Text, Int)

fn Request.work(self) -> Work {
  (@slot(), @kelvin(), setting_names[@setting % 3], @seconds())
}

fn Night.check_timetable(self, counts: [Count], timetable: Str) {
  // Taking out what was dropped has to leave just what was measured.
  var kept = copy @requests, ends = List<Int>(), trimmed_ranks = List<Int>()
  for line in timetable.lines() {
    match line.words().list() {
      [run, _, _, end, ..] if run.to_int() is not none => ends.push(read_hms(end))
      [name, kelvin, setting, time, rank, why, ..] if name.strip_prefix("s") is some(slot) => {
        work: Work = (number(slot), number(kelvin), setting, read_hms(time))
        at = kept.find_where(request => request.work() == work and request.rank() == number(rank))
        _ = kept.remove(at else panic("what was dropped was asked for"))
        if why == "out" { trimmed_ranks.push(number(rank)) }
      }
      else => {}
    }
  }

  measured: List<Work> = counts.filter(count => count.slot < sample_count).map(count => {
    setting = setting_positions.find(count.positions) else panic("it was at a setting")
    (count.slot, count.kelvin, setting_names[setting], count.seconds)
  })

  expect measured.sorted() == kept.map(request => request.work()).sorted()
  expect kept.all(request => trimmed_ranks.all(rank => request.rank() <= rank))
  expect ends == counts.map(count => count.end)
}
