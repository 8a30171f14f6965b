// Checks every word and number of the saved files against what happened in the rehearsal. Like the
// rehearsal, this calls none of the program's code.
import ./night { Night, Wanted, limit_of, sample_count, thousandths }
import ./rehearsal { Count, fits_alone }

fn hms(seconds: Int) -> Text {
  "{seconds / 3600}:{(seconds % 3600 / 60).zero_pad(2)}:{(seconds % 60).zero_pad(2)}"
}

// What's in a slot. The script and the timetable join "empty" to a holder's name differently.
fn occupant(slot: Int, joiner: Str) -> Text {
  if slot < sample_count { "s{slot}" } else { "empty{joiner}h{slot - sample_count}" }
}

// Each label and each comment says what really happens.
pub fn check_script(night: Night, counts: [Count], script: Str) {
  var comments: List<Text> = [
    "# Made by beamplan. The times assume that the rack starts at {night.start_kelvin()} K.",
  ]
  for index, count in counts {
    subject = occupant(count.slot, "-")
    expect count.label == "{(index + 1).zero_pad(3)}_{subject}_{count.kelvin}K_{count.setting}"
    comments.push("# Run {index + 1}, from {hms(count.start)} to {hms(count.end)}")
  }

  expect script.lines().filter(line => line.starts_with("#")).join("\n") == comments.join("\n")
}

pub fn check_pairs(counts: [Count], pairs: Str) {
  var expected = "measurement,background,sample,holder,kelvin,setting,"
    + "measurement_seconds,background_seconds\n"
  for count in counts.filter(count => not count.is_background()) {
    empty = counts.first_where(other => other.is_background_of(count)) else panic("it has one")
    expected += "{count.label},{empty.label},s{count.slot},h{count.slot % 2},"
    expected += "{count.kelvin},{count.setting},{count.seconds},{empty.seconds}\n"
  }

  expect pairs == expected
}

// What NOTES.md says is left out, when this many measurements are made.
data Dropped { too_long: List<Wanted>, trimmed: List<Wanted> }

// The rest has to be just what was measured.
fn dropped_work(night: Night, counts: [Count]) -> Dropped {
  limits = night.wanted().filter_map(wanted => limit_of(wanted.slot))
  ranked = night.wanted().sorted_by(wanted => {
    kelvin = thousandths(wanted.kelvin)
    is_irreversible = limits.any(limit => kelvin >= limit)
    (wanted.priority, if is_irreversible { kelvin } else { 0 })
  })

  possible = ranked.filter(wanted => fits_alone(night, wanted))
  measured = counts.filter(count => not count.is_background())
  expect measured.map(count => (count.slot, count.kelvin, count.setting, count.seconds)).sorted()
    == possible.first_items(measured.size)
      .map(work => (work.slot, work.kelvin, work.setting, work.seconds))
      .sorted()
  Dropped {
    too_long: ranked.filter(wanted => not fits_alone(night, wanted)),
    trimmed: copy possible[measured.size..],
  }
}

fn summary(night: Night, counts: [Count], dropped: Dropped) -> Text {
  backgrounds = counts.count(count => count.is_background())
  counting = counts.sum(count => count.seconds)
  total = counts[counts.size - 1].end
  asked = night.wanted().size.with_noun("measurement", "measurements")
  var text = "Planned {(counts.size - backgrounds).with_commas()} of {asked}, "
  text += "with {backgrounds.with_noun("background", "backgrounds")}.\n"
  text += "It takes {hms(total)} of the {hms(night.granted())} granted: "
  text += "{hms(counting)} counting, and {hms(total - counting)} moving and settling.\n"
  if not dropped.too_long.is_empty() {
    text += "Dropped {dropped.too_long.size.with_commas()} that wouldn't fit even alone.\n"
  }

  if dropped.trimmed.map(work => work.priority).min() is some(priority) {
    trimmed = dropped.trimmed.size.with_commas()
    text += "Dropped {trimmed} for lack of time, from priority {priority} down.\n"
  }

  text + List.filled_by(sample_count, slot => heating_warning(slot, counts, dropped)).join("")
}

fn heating_warning(slot: Int, counts: [Count], dropped: Dropped) -> Text {
  limit = limit_of(slot) else return ""
  index = counts.find_where(count => count.hottest >= limit) else return ""
  lost = (dropped.too_long + dropped.trimmed).count(work => {
    work.slot == slot and thousandths(work.kelvin) < counts[counts.size - 1].hottest
  })

  warning = "Run {index + 1} heats the rack enough to change s{slot} for good.\n"
  if lost == 0 { return warning }
  count = lost.with_commas()
  warning + "  So {count} of its dropped measurements can't be made up later with this sample.\n"
}

fn clock(night: Night, seconds: Int) -> Text {
  (_, start) = night.clock_start() else return hms(seconds)
  time = hms((start + seconds) % 86_400).pad_start(8, '0')
  if start + seconds < 86_400 { time } else { "+{(start + seconds) / 86_400}d {time}" }
}

fn run_row(night: Night, index: Int, count: Count) -> Text {
  times = [count.start, count.end - count.seconds, count.end].map(time => clock(night, time))
  row = "{index + 1}|{times.join("|")}|{occupant(count.slot, " ")}|{count.kelvin}|{count.setting}"
  if count.changes.is_empty() { return row }
  "{row}|{count.changes.map(((what, seconds)) => "{what} {seconds}s").join(", ")}"
}

fn dropped_row(work: Wanted, why: Str) -> Text {
  "s{work.slot}|{work.kelvin}|{work.setting}|{hms(work.seconds)}|{work.priority}|{why}"
}

// Puts a bar in place of the two or more spaces that come between the cells of a row.
fn without_padding(line: Str) -> Text {
  line.split_text("  ").map(cell => copy cell.trim()).filter(cell => not cell.is_empty()).join("|")
}

pub fn check_timetable(night: Night, counts: [Count], printed: Str, timetable: Str) {
  dropped = dropped_work(night, counts)
  expect printed == summary(night, counts, dropped)

  var rows: List<Text> = ["Run|Starts|Counts from|Ends|In the beam|Kelvin|Setting|Changes"]
  for index, count in counts { rows.push(run_row(night, index, count)) }
  dropped_rows = dropped.too_long.map(work => dropped_row(work, "too long even alone"))
    + dropped.trimmed.map(work => dropped_row(work, "out of time"))
  if not dropped_rows.is_empty() {
    rows.append(["", "Dropped|Kelvin|Setting|Count|Priority|Why"])
    rows.append(dropped_rows)
  }

  tables = timetable.strip_prefix("{printed}\n") else panic("the summary comes first")
  expect tables.lines().map(line => without_padding(line)) == rows
}
