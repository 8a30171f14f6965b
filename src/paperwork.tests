// Checks every word and number of the saved files against what happened in the rehearsal. Like the
// rehearsal, this calls none of the program's code.
import ./night { Night, Wanted, limit_of, sample_count, thousandths }
import ./past { Logged, Past }
import ./rehearsal { Closing, Count, Rehearsal, fits_alone, planned_work }

fn hms(seconds: Int) -> Text {
  "{seconds / 3600}:{(seconds % 3600 / 60).zero_pad(2)}:{(seconds % 60).zero_pad(2)}"
}

// What's in a slot. The script and the timetable join "empty" to a holder's name differently.
fn occupant(slot: Int, joiner: Str) -> Text {
  if slot < sample_count { "s{slot}" } else { "empty{joiner}h{slot - sample_count}" }
}

// Each label and each comment says what really happens.
pub fn check_script(night: Night, past: Past, rehearsed: Rehearsal, script: Str) {
  var comments: List<Text> = [
    "# Made by beamplan. The times assume that the rack starts at {night.start_kelvin()} K.",
  ]
  for index, count in rehearsed.counts {
    subject = occupant(count.slot, "-")
    number = past.last_number + index + 1
    expect count.label == "{number.zero_pad(3)}_{subject}_{count.kelvin}K_{count.setting}"
    comments.push("# Run {number}, from {hms(count.start)} to {hms(count.end)}")
  }

  if rehearsed.closing is some(Closing { start, end, .. }) {
    comment = "# Closing ramp, from {hms(start)} to {hms(end)}"
    comments.push(comment)
    expect script.contains("\n\n{comment}\nramp ")
  }

  expect script.lines().filter(line => line.starts_with("#")).join("\n") == comments.join("\n")
}

fn as_logged(count: Count) -> Logged {
  Logged { work: count.work(), label: count.label, seconds: count.seconds }
}

// Each measurement, finished or planned, with its background.
fn pair_rows(night: Night, past: Past, counts: [Count]) -> List<(Logged, Logged)> {
  planned = counts.filter(count => not count.is_background()).map(count => as_logged(count))
  (past.finished + planned).map(measured => {
    reused = past.reusable(measured.work, planned_work(counts), night)
    made = counts.first_where(empty => empty.is_background_of(measured.work))
    (measured, reused else as_logged(made else panic("it has one")))
  })
}

pub fn check_pairs(night: Night, past: Past, counts: [Count], pairs: Str) {
  var expected = "measurement,background,sample,holder,kelvin,setting,"
    + "measurement_seconds,background_seconds\n"
  for (Logged { work, label, seconds }, empty) in pair_rows(night, past, counts) {
    expected += "{label},{empty.label},s{work.slot},h{work.slot % 2},"
    expected += "{work.kelvin},{work.setting},{seconds},{empty.seconds}\n"
  }

  expect pairs == expected
}

// What NOTES.md says is left out, when this many measurements are made.
data Dropped { too_long: List<Wanted>, trimmed: List<Wanted> }

// The rest has to be just what was measured.
fn dropped_work(night: Night, past: Past, counts: [Count]) -> Dropped {
  limits = past.left().filter_map(wanted => limit_of(wanted.slot))
  ranked = past.left().sorted_by(wanted => {
    kelvin = thousandths(wanted.kelvin)
    is_irreversible = limits.any(limit => kelvin >= limit)
    (wanted.priority, if is_irreversible { kelvin } else { 0 })
  })

  possible = ranked.filter(wanted => fits_alone(night, past, wanted))
  measured = counts.filter(count => not count.is_background())
  expect measured.map(count => (count.slot, count.kelvin, count.setting, count.seconds)).sorted()
    == possible.first_items(measured.size)
      .map(work => (work.slot, work.kelvin, work.setting, work.seconds))
      .sorted()
  Dropped {
    too_long: ranked.filter(wanted => not fits_alone(night, past, wanted)),
    trimmed: copy possible[measured.size..],
  }
}

fn history_lines(night: Night, past: Past, counts: [Count]) -> Text {
  if past.log is none { return "" }
  rows = pair_rows(night, past, counts)
  reused = past.counted_labels.count(label => rows.any(row => row.1.label == label))
  unused = past.counted_labels.count(label => {
    rows.all(row => row.0.label != label and row.1.label != label)
  })

  var done =
    "Done already: {past.finished.size.with_commas()} of {night.wanted().size.with_commas()}. "
      + "Backgrounds reused: {reused}. Backgrounds owed: {past.owed(night).size}. "
      + "Counts not used: {unused.with_commas()}.\n"
  start = night.start_kelvin()
  if past.last_ramp is some(kelvin) and kelvin != start {
    done += "The log ends at {kelvin} K, but this plan starts from {start} K.\n"
  }

  if past.ruled_out().is_empty() { return done }
  done + "Dropped {past.ruled_out().size.with_commas()} that earlier heating ruled out.\n"
}

fn summary(night: Night, past: Past, rehearsed: Rehearsal, dropped: Dropped) -> Text {
  counts = rehearsed.counts
  backgrounds = counts.count(count => count.is_background())
  counting = counts.sum(count => count.seconds)
  total = rehearsed.end()
  asked = past.unfinished.size.with_noun("measurement", "measurements")
  var text = "Planned {(counts.size - backgrounds).with_commas()} of {asked}, "
  text += "with {backgrounds.with_noun("background", "backgrounds")}.\n"
  text += "It takes {hms(total)} of the {hms(night.granted())} granted: "
  text += "{hms(counting)} counting, and {hms(total - counting)} moving and settling.\n"
  text += history_lines(night, past, counts)
  if not dropped.too_long.is_empty() {
    text += "Dropped {dropped.too_long.size.with_commas()} that wouldn't fit even alone.\n"
  }

  if dropped.trimmed.map(work => work.priority).min() is some(priority) {
    trimmed = dropped.trimmed.size.with_commas()
    text += "Dropped {trimmed} for lack of time, from priority {priority} down.\n"
  }

  for slot in 0..sample_count { text += heating_warning(slot, past, counts, dropped) }
  if night.end_kelvin() is some(kelvin) { text += "The rack is left at {kelvin} K.\n" }
  text
}

fn heating_warning(slot: Int, past: Past, counts: [Count], dropped: Dropped) -> Text {
  limit = limit_of(slot) else return ""
  warning = if past.is_changed(slot) {
    "s{slot} is already changed for good.\n"
  } else {
    index = counts.find_where(count => count.hottest >= limit) else return ""
    "Run {past.last_number + index + 1} heats the rack enough to change s{slot} for good.\n"
  }

  hottest = max(counts[counts.size - 1].hottest, past.hottest[slot])
  too_cool = (past.ruled_out() + dropped.too_long + dropped.trimmed).count(work => {
    work.slot == slot and thousandths(work.kelvin) < hottest
  })

  if too_cool == 0 { return warning }
  count = too_cool.with_commas()
  warning + "  So {count} of its dropped measurements can't be made up later with this sample.\n"
}

fn clock(night: Night, seconds: Int) -> Text {
  (_, start) = night.clock_start() else return hms(seconds)
  time = hms((start + seconds) % 86_400).pad_start(8, '0')
  if start + seconds < 86_400 { time } else { "+{(start + seconds) / 86_400}d {time}" }
}

fn run_row(night: Night, number: Int, count: Count) -> Text {
  times = [count.start, count.end - count.seconds, count.end].map(time => clock(night, time))
  row = "{number}|{times.join("|")}|{occupant(count.slot, " ")}|{count.kelvin}|{count.setting}"
  if count.changes.is_empty() { return row }
  "{row}|{count.changes.map(((what, seconds)) => "{what} {seconds}s").join(", ")}"
}

fn dropped_row(work: Wanted, why: Str) -> Text {
  "s{work.slot}|{work.kelvin}|{work.setting}|{hms(work.seconds)}|{work.priority}|{why}"
}

// Puts a bar in place of the two or more spaces that come between the cells of a row.
fn without_padding(line: Str) -> Text {
  line.split_text("  ").map(cell => copy cell.trim()).filter(cell => not cell.is_empty()).join("|")
}

pub fn check_timetable(
  night: Night,
  past: Past,
  rehearsed: Rehearsal,
  printed: Str,
  timetable: Str,
) {
  counts = rehearsed.counts
  dropped = dropped_work(night, past, counts)
  expect printed == summary(night, past, rehearsed, dropped)

  var rows: List<Text> = ["Run|Starts|Counts from|Ends|In the beam|Kelvin|Setting|Changes"]
  for index, count in counts {
    rows.push(run_row(night, past.last_number + index + 1, count))
  }

  if rehearsed.closing is some(Closing { kelvin, start, end }) {
    rows.push("end|{clock(night, start)}|{clock(night, end)}|{kelvin}|ramp {end - start}s")
  }

  dropped_rows = past.ruled_out().map(work => dropped_row(work, "already heated"))
    + dropped.too_long.map(work => dropped_row(work, "too long even alone"))
    + dropped.trimmed.map(work => dropped_row(work, "out of time"))
  if not dropped_rows.is_empty() {
    rows.append(["", "Dropped|Kelvin|Setting|Count|Priority|Why"])
    rows.append(dropped_rows)
  }

  tables = timetable.strip_prefix("{printed}\n") else panic("the summary comes first")
  expect tables.lines().map(line => without_padding(line)) == rows
}
