// These tests run the real main on a simulated machine.
import server/scenarios {
  CommandResult, check_all_or_nothing, check_concurrent, main_host, read_file, read_file_bytes,
  run_command, write_file,
}
import sim
import ./fixtures { small_file }
import ./gel { gel_file, near_is_counted, near_is_paired, request }
import ./night { Night, Request }
import ./paperwork
import ./past { Event, Past }
import ./rehearsal

fn with_tool(scene: fn()) {
  short_file = small_file.replace(`"2h"`, `"30m"`)
  files: [(Str, [u8])] = [("night.json", small_file.bytes), ("short.json", short_file.bytes)]
  scenarios.run(main, autostart: false, files: files, scene)
}

// Plans from this file into the folder `plan`, carrying on from any log, which it mustn't change.
fn plan_from(file: Str, log: Str? = none) -> CommandResult {
  write_file("e.json", file)
  lines = log else return run_command("e.json plan --replace")
  write_file("done.txt", lines)
  result = run_command("e.json plan --replace --done done.txt")
  expect saved("done.txt") == lines
  result
}

fn printed(summary: Str) -> CommandResult { CommandResult { exit_code: 0, stdout: "{summary}\n" } }

fn refusal(exit_code: u8, message: Str) -> CommandResult {
  CommandResult { exit_code, stderr: "beamplan: {message}\n" }
}

fn saved(path: Str) -> Text { read_file(path) else panic("the file was saved") }

test "it saves three files, and prints the summary" with scenarios {
  with_tool(() => {
    result = run_command("night.json plan")
    expect result.exit_code == 0 and result.stderr == ""
    expect result.stdout.starts_with("Planned 5 of 6 measurements, with 4 backgrounds.\n")
    expect saved("plan/timetable.txt").starts_with(result.stdout + "\nRun ")
    expect saved("plan/script.txt").count("\ncount ") == 9
    expect saved("plan/pairs.csv").lines().size == 6
  })
}

test "bad input, or too little time, saves nothing" with scenarios {
  with_tool(() => {
    write_file("bad.json", small_file.replace(`["slow"]`, `["fast"]`))
    write_file("brief.json", small_file.replace(`"2h"`, `"10m"`))
    expect run_command("gone.json plan") == refusal(2, "gone.json: no such file or folder")
    expect run_command("bad.json plan")
      == refusal(2, "bad.json: sample salt: there's no setting named fast")
    expect run_command("brief.json plan")
      == refusal(1, "no measurement fits in 0:10:00, with its background and the time to set up")
    expect run_command("night.json").exit_code == 2
    expect read_file("plan/script.txt") is none
  })
}

const holds_a_plan =
  "can't save the plan: plan: it holds a plan already. To replace that, add --replace"

test "an earlier plan is only replaced on request" with scenarios {
  with_tool(() => {
    expect run_command("night.json plan").exit_code == 0
    before = saved("plan/script.txt")
    expect run_command("short.json plan") == refusal(3, holds_a_plan)
    expect saved("plan/script.txt") == before
    expect run_command("short.json plan --replace").exit_code == 0
    expect saved("plan/script.txt").count("\ncount ") == 2
    expect run_command("night.json plan --replace --replace").exit_code == 0
  })
}

test "a folder that holds anything else is never replaced" with scenarios {
  with_tool(() => {
    expect run_command("night.json plan").exit_code == 0
    write_file("plan/001.nxs", "data")
    expect run_command("night.json plan --replace")
      == refusal(3, "can't save the plan: plan: it holds 001.nxs, which isn't part of a plan")
    expect saved("plan/001.nxs") == "data"
  })
}

test "an experiment that has the name of a plan's file isn't overwritten" with scenarios {
  with_tool(() => {
    expect run_command("night.json plan").exit_code == 0
    write_file("plan/script.txt", small_file)
    expect run_command("plan/script.txt plan --replace")
      == refusal(3, "can't save the plan: plan: it holds script.txt, which isn't part of a plan")
    expect saved("plan/script.txt") == small_file
  })
}

test "a generated script that was edited is still part of its plan" with scenarios {
  with_tool(() => {
    expect run_command("short.json plan").exit_code == 0
    write_file("plan/script.txt", "# Made by beamplan.")
    expect run_command("short.json plan") == refusal(3, holds_a_plan)
    expect run_command("short.json plan --replace").exit_code == 0
  })
}

// Such a file can't be told from a generated one that was edited.
fn has_our_words(name: Str, contents: [u8]) -> Bool {
  columns = "measurement,background,sample,holder,kelvin,setting,measurement_seconds,"
  match name {
    "script.txt" => contents.starts_with("# Made by beamplan.")
    "timetable.txt" =>
      contents.starts_with("Planned ") and contents.contains(" moving and settling.")
    "pairs.csv" => contents.starts_with(columns)
    else => false
  }
}

test "someone's own file is kept, whatever it's called" (
  name_pick: u8,
  opening_pick: u8,
  rest: List<u8>,
) with scenarios {
  names = ["script.txt", "timetable.txt", "pairs.csv", "notes.txt", ".hidden"]
  openings = ["", small_file, "# Made by Ann\n", "Planned 3 of our runs\n", "measurement,notes\n"]
  name = names[Int(name_pick) % names.size]
  contents = concat([openings[Int(opening_pick) % openings.size], rest])
  with_tool(() => {
    expect run_command("short.json plan").exit_code == 0
    write_file("plan/{name}", contents)
    if has_our_words(name, contents) {
      expect run_command("short.json plan") == refusal(3, holds_a_plan)
      return
    }

    for flag in ["", " --replace"] {
      expect run_command("short.json plan{flag}")
        == refusal(3, "can't save the plan: plan: it holds {name}, which isn't part of a plan")
    }

    expect read_file_bytes("plan/{name}") == contents
  })
}

test "data that arrives while the new plan is being written is kept" with scenarios {
  with_tool(() => {
    expect run_command("short.json plan").exit_code == 0
    old_pairs = saved("plan/pairs.csv")
    operation = each(1..=150)
    (result, arrived) = sim.pause_at_file_operation(
      operation,
      1m,
      () => run_command("night.json plan --replace"),
      _ => {
        // Once the last file is there, all that's left is the swap, which nothing can call off.
        copies =
          main_host().edit_disk(disk => disk.files.count((path, _) => path.ends_with("pairs.csv")))
        if copies > 1 or saved("plan/pairs.csv") != old_pairs { return false }
        write_file("plan/001.nxs", "data")
        true
      },
    )

    if operation == 1 { expect arrived == true }
    if operation == 150 { expect arrived is none }  // So no operation was left out.
    if arrived == true {
      expect result.exit_code == 3 and read_file("plan/001.nxs") == "data"
    }
  })
}

test "whatever fails, the three files are all old or all new" with scenarios {
  with_tool(() => {
    if each(true, false) { expect run_command("short.json plan").exit_code == 0 }
    check_all_or_nothing("night.json plan --replace")
  })
}

test "two commands at once don't mix their files" with scenarios {
  // If they're both saving at the same moment, one gives way.
  with_tool(() => {
    check_concurrent("night.json plan --replace", "short.json plan --replace", busy: ["it's busy"])
  })
}

fn plan_and_rehearse(night: Night, past: Past) {
  result = plan_from(night.file(), past.log)
  is_any_owed = not past.owed(night).is_empty()
  if not is_any_owed and not past.left().any(wanted => rehearsal.fits_alone(night, past, wanted)) {
    expect result.exit_code == 1
    expect result.stderr.contains("nothing is left") == past.left().is_empty()
    return
  }

  // Whether owed backgrounds fit depends on their order, so the model only has a bound.
  if result.stderr.contains("owed") {
    expect result.exit_code == 1 and rehearsal.slowest_owed_seconds(night, past) > night.granted()
    return
  }

  expect result.exit_code == 0
  script = saved("plan/script.txt")
  rehearsed = rehearsal.rehearse(night, script)
  rehearsal.check_rules(night, past, rehearsed)
  paperwork.check_script(night, past, rehearsed, script)
  paperwork.check_pairs(night, past, rehearsed.counts, saved("plan/pairs.csv"))
  paperwork.check_timetable(night, past, rehearsed, result.stdout, saved("plan/timetable.txt"))

  // Whatever it wrote, it knows as a plan.
  expect run_command("short.json plan") == refusal(3, holds_a_plan)
}

// A one-minute measurement at 280 K nearly always fits, so that there's a script to rehearse.
fn with_brief_request(night: Night) -> Night {
  brief = Request { sample: 3, temperatures: [0], settings: [0], minutes: 0, priority: 2 }
  Night { ..night, requests: night.requests + [brief] }
}

test "the saved script keeps every rule when it's rehearsed" (generated: Night) with scenarios {
  night = with_brief_request(generated)
  with_tool(() => plan_and_rehearse(night, Past.without_log(night)))
}

test "a plan that carries on from a log keeps every rule too" (
  generated: Night,
  events: List<Event>,
) with scenarios {
  night = with_brief_request(generated)
  with_tool(() => plan_and_rehearse(night, Past.after(events, night)))
}

// It has 45 minutes, from 270 K, and heats at 7 K a minute.
fn short_night(requests: [Request]) -> Night {
  Night {
    minutes: 0,
    starts_at: 0,
    start: 0,
    end: 0,
    rates: 0,
    detector: 0,
    slot_change: 0,
    holder_counts: 0,
    requests: copy requests,
  }
}

test "a thousand dropped measurements are all accounted for" with scenarios {
  hot = Request { sample: 2, temperatures: [5], settings: [0], minutes: 9, priority: 0 }
  cool = Request {
    sample: 0,
    temperatures: [0, 1, 2],
    settings: [0, 1, 2],
    minutes: 9,
    priority: 1,
  }

  with_tool(() => {
    night = short_night(List.filled(112, cool) + [hot])
    plan_and_rehearse(night, Past.without_log(night))
    expect saved("plan/timetable.txt").contains("So 1,008 of its dropped measurements")
  })
}

test "a measurement that needs the night's last second is planned" with scenarios {
  // Ramping to 280 K takes 86 s, settling 100 s, the chopper 30 s, and each count 1200 s.
  only = Request { sample: 2, temperatures: [0], settings: [0], minutes: 19, priority: 0 }
  file = short_night([only]).file()
  with_tool(() => {
    write_file("enough.json", file.replace(`"2700s"`, `"2616s"`))
    write_file("short.json", file.replace(`"2700s"`, `"2615s"`))
    expect run_command("short.json plan").exit_code == 1
    expect run_command("enough.json plan").stdout
      .contains("It takes 0:43:36 of the 0:43:36 granted")
  })
}

test "a file at the ends of every range, and with no axes, is planned exactly" with scenarios {
  file = """
    \{"granted": "1000000000s", "slot_change": "0s", "axes": \{}, "settings": \{"a": \{}},
     "temperature": \{"start": 0.001, "heating_per_minute": 1000000, "cooling_per_minute": 0.001,
                     "settle": "0s"},
     "holders": \{"can": \{"slot": 0, "count": "1s"}},
     "samples": \{"s": \{"slot": 9223372036854775807, "holder": "can", "irreversible_from": 1000000,
       "measure": [
         \{"kelvin": [1000000], "settings": ["a"], "count": "999999937s", "priority": 1},
         \{"kelvin": [0.001], "settings": ["a"], "count": "1s", "priority": 9223372036854775807},
         \{"kelvin": [0.001], "settings": ["a"], "count": "1000000000s", "priority": 1}
       ]}}}
    """
  with_tool(() => {
    write_file("extreme.json", file)
    expect run_command("extreme.json plan").stdout == """
      Planned 2 of 3 measurements, with 2 backgrounds.
      It takes 277777:46:40 of the 277777:46:40 granted: 277777:45:40 counting, and 0:01:00 moving and settling.
      Dropped 1 that wouldn't fit even alone.
      Run 3 heats the rack enough to change s for good.
        So 1 of its dropped measurements can't be made up later with this sample.

      """
  })
}

test "after a beam trip, only the lost count is made again" with scenarios {
  requests = [request("300", settings: ["near", "far"])]
  log = near_is_paired + """
    move detector 8
    count 600 003_empty-quartz_300K_far
    slot 3
    lost 1200 004_gel_300K_far  # the beam tripped
    """
  with_tool(() => {
    expect plan_from(gel_file(requests, granted: "1h"), log) == printed("""
      Planned 1 of 1 measurement, with 0 backgrounds.
      It takes 0:31:20 of the 1:00:00 granted: 0:20:00 counting, and 0:11:20 moving and settling.
      Done already: 1 of 2. Backgrounds reused: 2. Backgrounds owed: 0. Counts not used: 0.
      """)
    expect saved("plan/script.txt").ends_with("count 1200 005_gel_300K_far\n")
  })
}

test "a plan of only an owed background is saved, if that fits" with scenarios {
  requests = [request("300", settings: ["far"], count: "10m"), request("300", priority: 3)]
  with_tool(() => {
    expect plan_from(gel_file(requests, granted: "1879s", holder_count: false), near_is_counted)
      == refusal(1, "the backgrounds that are owed to finished work don't fit in 0:31:19")
    expect read_file("plan/script.txt") is none
    result = plan_from(gel_file(requests, granted: "35m", holder_count: false), near_is_counted)
    expect result == printed("""
      Planned 0 of 1 measurement, with 1 background.
      It takes 0:31:20 of the 0:35:00 granted: 0:20:00 counting, and 0:11:20 moving and settling.
      Done already: 1 of 2. Backgrounds reused: 0. Backgrounds owed: 1. Counts not used: 0.
      Dropped 1 for lack of time, from priority 1 down.
      """)
  })
}

test "a sample that has been hot loses its cool work, unless a fresh portion went in"
    with scenarios {
  requests = [request("300, 350")]
  log = near_is_paired.replace("count 1200", "lost 1200") + """
    ramp 350 2
    wait 300
    count 600 003_empty-quartz_350K_near
    slot 3
    lost 1200 004_gel_350K_near
    """
  with_tool(() => {
    expect plan_from(gel_file(requests, start: 350), log) == printed("""
      Planned 1 of 2 measurements, with 0 backgrounds.
      It takes 0:31:20 of the 3:00:00 granted: 0:20:00 counting, and 0:11:20 moving and settling.
      Done already: 0 of 2. Backgrounds reused: 1. Backgrounds owed: 0. Counts not used: 1.
      Dropped 1 that earlier heating ruled out.
      gel is already changed for good.
        So 1 of its dropped measurements can't be made up later with this sample.
      """)
    refreshed = log + "\nfresh gel\n"
    expect plan_from(gel_file(requests, start: 295), refreshed) == printed("""
      Planned 2 of 2 measurements, with 0 backgrounds.
      It takes 1:23:50 of the 3:00:00 granted: 0:40:00 counting, and 0:43:50 moving and settling.
      Done already: 0 of 2. Backgrounds reused: 2. Backgrounds owed: 0. Counts not used: 0.
      The log ends at 350 K, but this plan starts from 295 K.
      Run 6 heats the rack enough to change gel for good.
      """)
    expect plan_from(gel_file(requests, start: 350), refreshed)
      == refusal(2, "e.json: sample gel: irreversible_from must be above the start temperature")
  })
}

test "a short background, and a count in the wrong place, aren't used" with scenarios {
  requests = [request("300", count: "10m"), request("300", settings: ["near", "far"], priority: 2)]
  log = near_is_paired.replace("1200", "900")
    + "move detector 7\nslot 3\ncount 1200 003_gel_300K_far\n"
  with_tool(() => {
    expect plan_from(gel_file(requests, holder_count: false), log) == printed("""
      Planned 2 of 2 measurements, with 2 backgrounds.
      It takes 1:38:00 of the 3:00:00 granted: 1:20:00 counting, and 0:18:00 moving and settling.
      Done already: 1 of 3. Backgrounds reused: 0. Backgrounds owed: 0. Counts not used: 2.
      """)
  })
}

test "a bad log, or one that leaves nothing to do, saves nothing" with scenarios {
  file = gel_file([request("300")], granted: "1h")
  with_tool(() => {
    expect plan_from(file, near_is_paired)
      == refusal(1, "nothing is left to do: every measurement is finished, or ruled out by heating")
    expect plan_from(file, near_is_counted.replace("001_", "")) == refusal(
      2,
      "done.txt: line 7: `gel_300K_near` isn't a label that begins with a run's number",
    )
    expect run_command("e.json plan --done gone.txt")
      == refusal(2, "gone.txt: no such file or folder")
    expect read_file("plan/script.txt") is none
  })
}

test "a count that's later marked lost is made again" with scenarios {
  requests = [request("300, 350")]
  log = near_is_paired + "lost 1200 001_gel_300K_near\n"
  with_tool(() => {
    expect plan_from(gel_file(requests), log) == printed("""
      Planned 2 of 2 measurements, with 1 background.
      It takes 1:31:40 of the 3:00:00 granted: 0:50:00 counting, and 0:41:40 moving and settling.
      Done already: 0 of 2. Backgrounds reused: 1. Backgrounds owed: 0. Counts not used: 0.
      Run 4 heats the rack enough to change gel for good.
      """)
    expect not saved("plan/pairs.csv").contains("001_")
  })
}

test "a background that's later marked lost is owed, whatever the line's seconds" with scenarios {
  log = near_is_paired + "lost 45 002_empty-quartz_300K_near\n"
  with_tool(() => {
    expect plan_from(gel_file([request("300")]), log) == printed("""
      Planned 0 of 0 measurements, with 1 background.
      It takes 0:21:20 of the 3:00:00 granted: 0:10:00 counting, and 0:11:20 moving and settling.
      Done already: 1 of 1. Backgrounds reused: 0. Backgrounds owed: 1. Counts not used: 0.
      """)
    expect not saved("plan/pairs.csv").contains("002_")
  })
}

test "a count that's repeated after it was marked lost is good" with scenarios {
  log = near_is_counted + """
    lost 1200 001_gel_300K_near
    slot 3
    count 1200 001_gel_300K_near
    slot 1
    count 600 002_empty-quartz_300K_near
    """
  with_tool(() => {
    expect plan_from(gel_file([request("300")]), log)
      == refusal(1, "nothing is left to do: every measurement is finished, or ruled out by heating")
  })
}

test "the summary says when the log ends at another temperature than the start" with scenarios {
  file = gel_file([request("300")], start: 295)
  summary = """
    Planned 1 of 1 measurement, with 1 background.
    It takes 0:44:10 of the 3:00:00 granted: 0:30:00 counting, and 0:14:10 moving and settling.
    Done already: 0 of 1. Backgrounds reused: 0. Backgrounds owed: 0. Counts not used: 0.
    """
  with_tool(() => {
    for kelvin in ["330", "294.5"] {
      expect plan_from(file, "ramp 295 1\nramp {kelvin} 2\n")
        == printed("{summary}\nThe log ends at {kelvin} K, but this plan starts from 295 K.")
    }

    for log in ["slot 3\n", "ramp 330 2\nramp 295.0 1\n"] {
      expect plan_from(file, log) == printed(summary)
    }
  })
}

test "a bare CR ends a line of the log" with scenarios {
  file = gel_file([request("300, 320")])
  with_tool(() => {
    expect plan_from(file, near_is_paired.replace("\n", "\r")) == printed("""
      Planned 1 of 1 measurement, with 1 background.
      It takes 0:51:40 of the 3:00:00 granted: 0:30:00 counting, and 0:21:40 moving and settling.
      Done already: 1 of 2. Backgrounds reused: 1. Backgrounds owed: 0. Counts not used: 0.
      """)
    mixed = "# first night\rramp 300 2\r\nwait 300\nmove detector 2\rslot three\r"
    expect plan_from(file, mixed) == refusal(2, "done.txt: line 5: `three` isn't a slot")
  })
}

test "a second log is refused, even if it's the same one" with scenarios {
  with_tool(() => {
    write_file("e.json", gel_file([request("300, 320")], start: 295))
    write_file("one.txt", near_is_counted)
    write_file("two.txt", near_is_paired.replace("count 1200 001_gel_300K_near\n", ""))
    second = each("--done two.txt", "--done one.txt", "--done=two.txt")
    expect run_command("e.json plan --done one.txt {second}")
      == refusal(2, "--done was given twice (see --help)")
    expect read_file("plan/script.txt") is none
  })
}

test "a folder that holds the log is refused" with scenarios {
  with_tool(() => {
    expect run_command("short.json plan").exit_code == 0
    before = saved("plan/script.txt")
    log = each("plan/script.txt", "./plan/../plan/script.txt")
    expect run_command("night.json plan --replace --done {log}")
      == refusal(3, "can't save the plan: plan: it holds the log, {log}. Keep that elsewhere")
    expect saved("plan/script.txt") == before
  })
}

test "the closing ramp is in the script, the timetable and the summary, but isn't a run"
    with scenarios {
  with_tool(() => {
    expect plan_from(gel_file([request("320")], start: 295)) == printed("""
      Planned 1 of 1 measurement, with 1 background.
      It takes 0:54:10 of the 3:00:00 granted: 0:30:00 counting, and 0:24:10 moving and settling.
      """)
    (script, pairs) = (saved("plan/script.txt"), saved("plan/pairs.csv"))
    expect plan_from(gel_file([request("320")], start: 295, end: "295")) == printed("""
      Planned 1 of 1 measurement, with 1 background.
      It takes 1:19:10 of the 3:00:00 granted: 0:30:00 counting, and 0:49:10 moving and settling.
      The rack is left at 295 K.
      """)
    expect saved("plan/script.txt")
      == script + "\n# Closing ramp, from 0:54:10 to 1:19:10\nramp 295 1\n"
    expect saved("plan/pairs.csv") == pairs
    expect saved("plan/timetable.txt").ends_with("""
      Run   Starts  Counts from     Ends  In the beam   Kelvin  Setting  Changes
        1  0:00:00      0:23:50  0:43:50  gel              320  near     ramp 750s, settle 300s, detector 360s, slot 20s
        2  0:43:50      0:44:10  0:54:10  empty quartz     320  near     slot 20s
      end  0:54:10               1:19:10                   295           ramp 1500s

      """)
  })
}

test "a closing ramp may heat, and is rounded up" with scenarios {
  file = gel_file([request("280")], start: 295, end: "295.5")
    .replace(`"heating_per_minute": 2`, `"heating_per_minute": 7`)
  with_tool(() => {
    expect plan_from(file) == printed("""
      Planned 1 of 1 measurement, with 1 background.
      It takes 0:58:53 of the 3:00:00 granted: 0:30:00 counting, and 0:28:53 moving and settling.
      The rack is left at 295.5 K.
      """)
    expect saved("plan/script.txt").ends_with("from 0:56:40 to 0:58:53\nramp 295.5 7\n")
  })
}

test "there's no closing ramp if the last run is at the end temperature" with scenarios {
  with_tool(() => {
    expect plan_from(gel_file([request("300")], start: 295, end: "300")) == printed("""
      Planned 1 of 1 measurement, with 1 background.
      It takes 0:44:10 of the 3:00:00 granted: 0:30:00 counting, and 0:14:10 moving and settling.
      The rack is left at 300 K.
      """)
    expect saved("plan/script.txt").ends_with("count 600 002_empty-quartz_300K_near\n")
    expect saved("plan/timetable.txt").ends_with("near     slot 20s\n")
  })
}

test "the summary says last where the rack is left" with scenarios {
  with_tool(() => {
    expect plan_from(gel_file([request("300, 350")], granted: "4h", start: 295, end: "295"))
      == printed("""
        Planned 2 of 2 measurements, with 2 backgrounds.
        It takes 2:39:30 of the 4:00:00 granted: 1:00:00 counting, and 1:39:30 moving and settling.
        Run 3 heats the rack enough to change gel for good.
        The rack is left at 295 K.
        """)
  })
}

test "a plan of only an owed background has a closing ramp too" with scenarios {
  log = near_is_paired.replace("300K", "320K").replace("ramp 300", "ramp 320")
    + "\n# Closing ramp, from 0:54:10 to 1:19:10\nramp 295 1\n"
  file = gel_file([request("320")], start: 295, end: "295")
  with_tool(() => {
    expect plan_from(file, log)
      == refusal(1, "nothing is left to do: every measurement is finished, or ruled out by heating")
    expect read_file("plan/script.txt") is none
    expect plan_from(file, log.replace("count 600", "lost 600")) == printed("""
      Planned 0 of 0 measurements, with 1 background.
      It takes 0:58:50 of the 3:00:00 granted: 0:10:00 counting, and 0:48:50 moving and settling.
      Done already: 1 of 1. Backgrounds reused: 0. Backgrounds owed: 1. Counts not used: 0.
      The rack is left at 295 K.
      """)
    expect saved("plan/script.txt").ends_with("from 0:33:50 to 0:58:50\nramp 295 1\n")
  })
}

test "a bad end temperature, or no time to reach it, saves nothing" with scenarios {
  too_hot = refusal(2, "e.json: sample gel: irreversible_from must be above the end temperature")
  with_tool(() => {
    expect plan_from(gel_file([request("300")], start: 295, end: "335")) == too_hot
    expect plan_from(gel_file([request("350")], start: 295, end: "335"), "ramp 350 2") == too_hot
    expect plan_from(gel_file([request("300")], start: 295, end: "0"))
      == refusal(2, "e.json: temperature.end: must be more than 0 and at most 1000000")
    expect plan_from(gel_file([request("320")], granted: "1h19m9s", start: 295, end: "295"))
      == refusal(
        1,
        "no measurement fits in 1:19:09, with its background and the time to set up "
          + "and for the closing ramp",
      )
    expect read_file("plan/script.txt") is none
  })
}
