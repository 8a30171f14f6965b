import ./experiment_file
import ./fixtures { small_file }

fn entries(log: Str) -> List<Entry> { parse(log, experiment_file.parse(small_file)) }

test "a count has the temperature, the setting and the slot that the log had reached" {
  log = """
    # Made by beamplan.

    ramp 290.5 3
    wait 100
    move detector 8.0
      move   chopper 6#by hand
    slot 2
    count 600 007_gel_290.5K_far
    lost 600 8_gel  # the beam tripped
    fresh gel
    """
  label = Label { text: "007_gel_290.5K_far", number: 7, name: "gel_290.5K_far" }
  expect entries(each("", "\u{feff}") + log.replace("\n", each("\n", "\r\n"))) == [
    :ramp(290.5),
    :count(Count { label, seconds: 600, kelvin: 290.5, setting: 1, slot: 2 }),
    :lost(Label { text: "8_gel", number: 8, name: "gel" }),
    :fresh("gel"),
  ]
}

test "a count has no setting unless every axis is in its place" {
  moves = each("", "move detector 2", "move detector 3\nmove chopper 6")
  expect entries("ramp 300 6\n{moves}\ncount 1 1_a")[1]
    is :count(Count { setting: none, slot: none, .. })
}

fn complaint(log: Str) -> Text {
  _ = entries(log) catch Invalid(e) { return "{e.line_number}: {e.message}" }
  "accepted"
}

test "the first mistake is refused, with its line" {
  expect complaint("# a\n\nmove slit 2\nstop") == "3: there's no axis named slit"
  expect complaint("fresh quartz") == "1: there's no sample named quartz"
  expect complaint("slot 2\ncount 1 1_a") == "2: this count comes before any ramp"
  expect complaint("ramp 300 6\ncount 1 1_a\ncount 2 1_a")
    == "3: 1_a is on an earlier count line too"
  expect complaint("ramp 300 6\n{each("count", "lost")} 1 gel_300K_near")
    == "2: `gel_300K_near` isn't a label that begins with a run's number"
}

type Ending = lf | crlf | cr
type Line = blank | comment | ramp | commented_ramp

test "every line is read and counted, however each one ends" (lines: List<(Line, Ending)>) {
  var log = "", ramp_count = 0
  for (line, ending) in lines {
    log += match line {
      // An LF straight after a CR would make one ending of the two.
      :blank => if log.ends_with("\r") and ending == :lf { " " } else { "" }
      :comment => "# ramp 300 6"
      :ramp => "ramp 300 6"
      :commented_ramp => "ramp 300 6  # by hand"
    }

    log += match ending {
      :lf => "\n"
      :crlf => "\r\n"
      :cr => "\r"
    }

    if line is :ramp | :commented_ramp { ramp_count += 1 }
  }

  expect entries(log) == List.filled(ramp_count, Entry.ramp(300))
  expect complaint(log + "slot x") == "{lines.size + 1}: `x` isn't a slot"
}

test "a malformed line is refused" {
  lines = [
    "stop",
    "Ramp 300 6",
    "ramp 300",
    "ramp 300 6 1",
    "ramp hot 6",
    "ramp 0 6",
    "ramp 300.0001 6",
    "ramp 1000001 6",
    "ramp 300 0",
    "wait",
    "wait 5m",
    "wait -1",
    "wait 1000000001",
    "move detector",
    "move detector far",
    "slot -1",
    "slot 1.5",
    "count 600",
    "count 1.5 1_a",
    "count 1 1_a b",
    "count 1 _a",
    "count 1 -1_a",
    "count 1 1a_b",
    "lost 1_a",
    "lost x 1_a",
    "lost 1 9223372036854775808_a",
    "fresh",
    "fresh gel salt",
  ]
  for line in lines { expect complaint("ramp 300 6\n{line}").starts_with("2: ") }
}

test "only the whole label of a count has to be unique" {
  expect complaint("lost 1 1_a\nramp 300 6\ncount 1 1_a\nlost 1 1_a\ncount 1 1_b") == "accepted"
}

test "a lost line cancels the counts above it, as if they'd been changed to lost" {
  // The first count may even come before any ramp, since a lost line may.
  opening = each("", "ramp 300 6\n")
  rest = "ramp 310 6\ncount 1 1_b\nlost 9 1_a\ncount 2 1_a\n" + each("", "lost 2 1_a")
  expect entries("{opening}count 1 1_a\n{rest}") == entries("{opening}lost 1 1_a\n{rest}")
}

test "a lost line cancels only its own label, and no repeat below it" {
  log = "ramp 300 6\ncount 1 1_a\ncount 2 01_a\ncount 3 1_b\nlost 1 1_a\ncount 4 1_a"
  expect counts(entries(log)).map(count => count.seconds) == [2, 3, 4]
}

test "two counts of one label are refused unless it's lost between them" {
  log = each("count 1 1_a\nlost 1 1_b", "lost 1 1_a\ncount 1 1_a")
  expect complaint("ramp 300 6\n{log}\ncount 1 1_a\n{each("", "lost 1 1_a")}")
    == "4: 1_a is on an earlier count line too"
}

test "a count before any ramp is only the first mistake if nothing below cancels it" {
  expect complaint("count 1 1_a\n{each("stop", "count 1 1_a", "lost 1 1_b", "lost 1_a")}")
    == "1: this count comes before any ramp"
  expect complaint("count 1 1_a\nlost 1 1_a\ncount 1 1_a") == "3: this count comes before any ramp"
  expect complaint("count 1 1_a\nslot x\nlost 1 1_a") == "2: `x` isn't a slot"
  expect complaint("count 1 1_a\ncount 1 1_a\nlost 1 1_a")
    == "2: 1_a is on an earlier count line too"
  expect complaint("count 1 1_a\nlost x 1_a") == "2: `x` isn't a time in whole seconds"
}

test "a line's seconds are checked before its label" {
  expect complaint("{each("count", "lost")} x y") == "1: `x` isn't a time in whole seconds"
}

test "the highest number may be anywhere, and on a lost line" {
  expect highest_number(entries("ramp 300 6")) == 0
  expect highest_number(entries("ramp 300 6\n{each("count", "lost")} 1 1000_a\ncount 1 999_a"))
    == 1000
}
