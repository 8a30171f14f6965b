import ./fixtures { small_file, small_instrument }

test "every temperature is combined with every setting" {
  experiment = parse(small_file)
  expect experiment.granted_seconds == 7200
  expect experiment.instrument == small_instrument()
  expect experiment.holders == [Holder { name: "quartz", slot: 1, count_seconds: 300 }]
  expect experiment.samples[0] == Sample { name: "gel", slot: 2, irreversible_from: 320 }
  expect experiment.asked.map(m => {
    "{m.sample.name} {m.conditions.kelvin} {m.conditions.setting} {m.seconds} {m.priority}"
  })
    == [
      "gel 330.000 0 600 1",
      "gel 330.000 1 600 1",
      "gel 290.500 0 600 1",
      "gel 290.500 1 600 1",
      "salt 330.000 1 900 2",
      "salt 330.000 2 3600 3",
    ]
}

fn with_end_field(kelvin: Str, file: Str) -> Text {
  file.replace(`"start":`, "\"end\": {kelvin}, \"start\":")
}

// The message for the file with one part replaced.
fn complaint(part: Str, replacement: Str, file: Str = small_file) -> Text {
  _ = parse(file.replace(part, replacement)) catch e { return e.message }
  "accepted"
}

test "a value of the wrong form is refused, with its place" {
  expect complaint("irreversible_from", "irreversible")
    == "samples.gel.irreversible: line 14: the name at column 44 isn't allowed here. "
      + "Did you mean irreversible_from?"
  expect complaint(`"2h"`, `"1.5s"`)
    == `granted: must be a time in whole seconds, such as "90s" or "1h30m"`
  expect complaint(`"10m"`, `"0s"`) == "samples.gel.measure[0].count: must be at least 1s"
  expect complaint("290.5", "-5")
    == "samples.gel.measure[0].kelvin[1]: must be more than 0 and at most 1000000"
  expect complaint("290.5", "290.0001")
    == "samples.gel.measure[0].kelvin[1]: must have at most 3 digits after the point"
  expect complaint(`"cooling_per_minute": 3`, `"cooling_per_minute": 0`)
    == "temperature.cooling_per_minute: must be more than 0 and at most 1000000"
  expect complaint("[330, 290.5]", "[]") == "samples.gel.measure[0]: needs at least one temperature"
  expect complaint(`["slow"]`, "[]") == "samples.salt.measure[1]: needs at least one setting"
  expect complaint(`"salt"`, `"salt\nslot 9"`).contains("its name must be ASCII letters")
  expect complaint(`"salt"`, `"gel"`) == "samples.gel: appears twice"
  expect complaint(`"priority": 3`, `"priority": 0`)
    == "samples.salt.measure[1].priority: must be at least 1"
  expect complaint(`"2h",`, `"2h"`) == "must be JSON, but has a syntax error at line 3, column 3"
}

test "parts that don't agree are refused" {
  expect complaint(`"slot": 3`, `"slot": 1`) == "holder quartz and sample salt are both in slot 1"
  expect complaint(`"slot": 3`, `"slot": 2`) == "sample gel and sample salt are both in slot 2"
  expect complaint(`"quartz": `, `"can": `) == "sample gel: there's no holder named quartz"
  expect complaint(`["slow"]`, `["fast"]`) == "sample salt: there's no setting named fast"
  expect complaint(`, "chopper": 12`, "") == "setting slow: needs a position for chopper"
  expect complaint(`"chopper": 12`, `"slit": 12`) == "setting slow: there's no axis named slit"
  expect complaint(`"chopper": 12`, `"chopper": 6.0`)
    == "settings far and slow have the same positions"
  expect complaint("320", "300")
    == "sample gel: irreversible_from must be above the start temperature"
}

test "a sample's start is checked before its end, and both before the names that it uses" {
  (part, unknown) = each((`"quartz": `, `"can": `), (`"near", "far"`, `"x"`), (`["slow"]`, `["x"]`))
  hot_end = with_end_field("400", small_file)
  expect complaint(part, unknown, hot_end)
    == "sample gel: irreversible_from must be above the end temperature"
  expect complaint(part, unknown, hot_end.replace("320", "300"))
    == "sample gel: irreversible_from must be above the start temperature"
}

test "a mistake in an earlier sample is reported before a later one's start" {
  hot_salt = small_file.replace(`"slot": 3,`, `"slot": 3, "irreversible_from": 300,`)
  expect complaint(`"near", "far"`, `"x"`, hot_salt) == "sample gel: there's no setting named x"
}

test "a file with no measurements is refused" {
  (head, _) = small_file.cut_text(`"samples"`)
  expect parse(head + `"samples": {}}`) fails Invalid { message: "there's nothing to measure" }
}

test "the end temperature has the same range as the start" {
  no_limit = small_file.replace(`"irreversible_from": 320,`, "")
  expect parse(with_end_field("0.001", no_limit)).instrument.end == 0.001
  expect parse(with_end_field("1000000", no_limit)).instrument.end == 1_000_000
  expect parse(with_end_field(each("0", "-1", "1000000.001"), no_limit)) fails Invalid {
    message: "temperature.end: must be more than 0 and at most 1000000",
  }
}

test "an end that would change a sample is refused, even with a log or nothing to measure on it" {
  start_check = each(StartCheck.all)
  expect parse(with_end_field("319.999", small_file), start_check).instrument.end == 319.999
  expect parse(with_end_field(each("320", "400"), small_file), start_check) fails Invalid {
    message: "sample gel: irreversible_from must be above the end temperature",
  }

  idle = `"idle": {"slot": 9, "holder": "quartz", "irreversible_from": 310, "measure": []}, "salt"`
  expect parse(
    with_end_field("310", small_file.replace(`"salt"`, idle)),
    start_check,
  ) fails Invalid { message: "sample idle: irreversible_from must be above the end temperature" }
}
