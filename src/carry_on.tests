import ./fixtures { carried_on, small_file }

// The gel is changed from 320 K, and is asked for twice at 330 K and then twice at 290.5 K.
fn ruled_out(log: Str, start: Str = "300") -> List<Kelvin> {
  file = small_file.replace(`"start": 300`, "\"start\": {start}")
  carried_on(file, log).history.ruled_out.map(wanted => wanted.conditions.kelvin)
}

test "a ramp to a sample's limit rules out its work below the hottest ramp" {
  expect ruled_out(each("", "ramp 319.999 6")) == []
  expect ruled_out(each("ramp 320 6", "ramp 330 6")) == [290.5, 290.5]
  expect ruled_out("ramp 330.001 6\nramp 320 3\nramp 300 3") == [330, 330, 290.5, 290.5]
}

test "only the ramps since that sample was last fresh count" {
  expect ruled_out("fresh gel\nramp 400 6\nfresh gel") == []
  expect ruled_out("ramp 400 6\nfresh gel\nramp 320 3\nfresh salt") == [290.5, 290.5]
}

test "a portion that goes into a hot rack is only changed if the ramp is repeated" {
  expect ruled_out("ramp 330 6\nfresh gel") == []
  expect ruled_out("ramp 330 6\nfresh gel\nramp 330 6") == [290.5, 290.5]
}

test "a hot start is only for a changed sample, and counts as its heating" {
  expect ruled_out("ramp 320 6", start: "331") == [330, 330, 290.5, 290.5]
  expect ruled_out(
    each("", "ramp 319 6", "ramp 320 6\nfresh gel"),
    start: "320",
  ) fails experiment_file.Invalid {
    message: "sample gel: irreversible_from must be above the start temperature",
  }
}

test "neither heating nor a fresh portion undoes finished work" {
  log = "ramp 290.5 3\nmove detector 2\nmove chopper 6\ncount 600 1_gel_290.5K_near\nramp 330 6\n"
  experiment = carried_on(small_file, log + each("", "fresh gel"))
  expect experiment.history.finished.size == 1
  expect experiment.to_plan.size + experiment.history.ruled_out.size == 5
}
