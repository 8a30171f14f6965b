import ./experiment_file
import ./fixtures { small_file }
import ./logbook

// The log begins at 330 K, with the setting `far`.
fn matches(file: Str, lines: [Str]) -> Matches {
  experiment = experiment_file.parse(file)
  log = "ramp 330 6\nmove detector 8\nmove chopper 6\n" + lines.join("\n")
  match_counts(logbook.counts(logbook.parse(log, experiment)), experiment)
}

// The numbers of the counts that finished a measurement, and of those that are backgrounds.
fn numbers(found: Matches) -> (List<Int>, List<Int>) {
  (
    found.finished.map(done => done.count.label.number),
    found.backgrounds.values().flat_map(counts => counts.map(count => count.label.number)),
  )
}

const salt_and_empty: [Str] = ["count 900 1_salt_330K_far", "count 1 2_empty-quartz_330K_far"]

test "a count matches in any slot" {
  found = matches(small_file, [each("", "slot 1", "slot 3", "slot 9")] + salt_and_empty)
  expect numbers(found) == ([1], [2])
  expect found.unfinished.map(wanted => wanted.priority) == [1, 1, 1, 1, 3]
}

test "a count at another temperature or position matches nothing" {
  change = each("ramp 330.001 6", "move detector 2", "move chopper 6.000001")
  expect numbers(matches(small_file, [change] + salt_and_empty)) == ([], [])
}

test "a count that's short, lost or named otherwise finishes nothing" {
  line =
    each("count 899 1_salt_330K_far", "lost 900 1_salt_330K_far", "count 900 1_salt_330.0K_far")
  expect matches(small_file, [line]).finished.is_empty()
}

test "a count finishes the longest that it can, then the most important, then the first" {
  requests = [(60, 1), (900, 3), (900, 1), (901, 1), (60, 1)].map(((seconds, priority)) => {
    `{"kelvin": [330], "settings": ["far"], `
      + "\"count\": \"{seconds}s\", \"priority\": {priority}},"
  })

  file = small_file.replace(`"priority": 2},`, `"priority": 2},` + requests.join(""))
  lines = List.filled_by(4, index => "count 900 {index}_salt_330K_far")
  found = matches(file, [lines.join("\n")])
  expect found.finished.map(done => (done.measurement.seconds, done.measurement.priority))
    == [(900, 1), (900, 2), (900, 3), (60, 1)]
  expect found.unfinished[4..].map(wanted => wanted.seconds) == [901, 60, 3600]
}

test "the slot decides between labels that are alike" {
  lines = [9, 1, 3, 3].map(slot => "slot {slot}\n")
  log = List.filled_by(4, at => "{lines[at]}count 900 {at + 1}_empty-quartz_330K_far").join("\n")
  expect numbers(matches(small_file.replace("salt", "empty-quartz"), [log])) == ([3], [2])
}
