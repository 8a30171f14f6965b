// These tests run the real main on a simulated machine. So do those in command/, which has a file
// for each topic, and shares these helpers.
import server/scenarios { CommandResult, read_file, run_command, write_file }
import ./command/gel { gel_file, request }
import ./fixtures { small_file }

// The machine has night.json, and short.json, which grants time for only one of its measurements.
pub fn with_tool(scene: fn()) {
  short_file = small_file.replace(`"2h"`, `"30m"`)
  files: [(Str, [u8])] = [("night.json", small_file.bytes), ("short.json", short_file.bytes)]
  scenarios.run(main, autostart: false, files: files, scene)
}

// Plans from this file into the folder `plan`, carrying on from any log, which it mustn't change.
pub fn plan_from(file: Str, log: Str? = none) -> CommandResult {
  write_file("e.json", file)
  lines = log else return run_command("e.json plan --replace")
  write_file("done.txt", lines)
  result = run_command("e.json plan --replace --done done.txt")
  expect saved("done.txt") == lines
  result
}

pub fn printed(summary: Str) -> CommandResult {
  CommandResult { exit_code: 0, stdout: "{summary}\n" }
}

pub fn refusal(exit_code: u8, message: Str) -> CommandResult {
  CommandResult { exit_code, stderr: "beamplan: {message}\n" }
}

pub fn saved(path: Str) -> Text { read_file(path) else panic("the file was saved") }

pub const holds_a_plan =
  "can't save the plan: plan: it holds a plan already. To replace that, add --replace"

test "it saves three files, and prints the summary" with scenarios {
  with_tool(() => {
    result = run_command("night.json plan")
    expect result.exit_code == 0 and result.stderr == ""
    expect result.stdout.starts_with("Planned 5 of 6 measurements, with 4 backgrounds.\n")
    expect saved("plan/timetable.txt").starts_with(result.stdout + "\nRun ")
    expect saved("plan/script.txt").count("\ncount ") == 9
    expect saved("plan/pairs.csv").lines().size == 6
  })
}

test "bad input, or too little time, saves nothing" with scenarios {
  with_tool(() => {
    write_file("bad.json", small_file.replace(`["slow"]`, `["fast"]`))
    write_file("brief.json", small_file.replace(`"2h"`, `"10m"`))
    expect run_command("gone.json plan") == refusal(2, "gone.json: no such file or folder")
    expect run_command("bad.json plan")
      == refusal(2, "bad.json: sample salt: there's no setting named fast")
    expect run_command("brief.json plan")
      == refusal(1, "no measurement fits in 0:10:00, with its background and the time to set up")
    expect run_command("night.json").exit_code == 2
    expect read_file("plan/script.txt") is none
  })
}

test "the summary counts all the dropped work that another sample's heating rules out"
    with scenarios {
  requests = [request("300", count: "2h"), request("300", settings: ["far"], priority: 2)]
  salt = "\"salt\": \{\"slot\": 4, \"holder\": \"quartz\", \"measure\": [{request("340")}]}, "
  file = gel_file(requests, granted: "90m", start: 295).replace(`"gel":`, salt + `"gel":`)
  with_tool(() => {
    expect plan_from(file) == printed("""
      Planned 1 of 3 measurements, with 1 background.
      It takes 1:04:10 of the 1:30:00 granted: 0:30:00 counting, and 0:34:10 moving and settling.
      Dropped 1 that wouldn't fit even alone.
      Dropped 1 for lack of time, from priority 2 down.
      Run 1 heats the rack enough to change gel for good.
        So 2 of its dropped measurements can't be made up later with this sample.
      """)
    expect run_command("e.json plan") == refusal(3, holds_a_plan)
  })
}

test "a file at the ends of every range, and with no axes, is planned exactly" with scenarios {
  file = """
    \{"granted": "1000000000s", "slot_change": "0s", "axes": \{}, "settings": \{"a": \{}},
     "temperature": \{"start": 0.001, "heating_per_minute": 1000000, "cooling_per_minute": 0.001,
                     "settle": "0s"},
     "holders": \{"can": \{"slot": 0, "count": "1s"}},
     "samples": \{"s": \{"slot": 9223372036854775807, "holder": "can", "irreversible_from": 1000000,
       "measure": [
         \{"kelvin": [1000000], "settings": ["a"], "count": "999999937s", "priority": 1},
         \{"kelvin": [0.001], "settings": ["a"], "count": "1s", "priority": 9223372036854775807},
         \{"kelvin": [0.001], "settings": ["a"], "count": "1000000000s", "priority": 1}
       ]}}}
    """
  with_tool(() => {
    write_file("extreme.json", file)
    expect run_command("extreme.json plan").stdout == """
      Planned 2 of 3 measurements, with 2 backgrounds.
      It takes 277777:46:40 of the 277777:46:40 granted: 277777:45:40 counting, and 0:01:00 moving and settling.
      Dropped 1 that wouldn't fit even alone.
      Run 3 heats the rack enough to change s for good.
        So 1 of its dropped measurements can't be made up later with this sample.

      """
  })
}
