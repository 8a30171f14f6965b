// Carrying on from a log, with --done.
import server/scenarios { read_file, run_command, write_file }
import /src/main { plan_from, printed, refusal, saved, with_tool }
import ./gel { gel_file, near_is_counted, near_is_paired, request }

test "after a beam trip, only the lost count is made again" with scenarios {
  requests = [request("300", settings: ["near", "far"])]
  log = near_is_paired + """
    move detector 8
    count 600 003_empty-quartz_300K_far
    slot 3
    lost 1200 004_gel_300K_far  # the beam tripped
    """
  with_tool(() => {
    expect plan_from(gel_file(requests, granted: "1h"), log) == printed("""
      Planned 1 of 1 measurement, with 0 backgrounds.
      It takes 0:31:20 of the 1:00:00 granted: 0:20:00 counting, and 0:11:20 moving and settling.
      Done already: 1 of 2. Backgrounds reused: 2. Backgrounds owed: 0. Counts not used: 0.
      """)
    expect saved("plan/script.txt").ends_with("count 1200 005_gel_300K_far\n")
  })
}

test "a plan of only an owed background is saved, if that fits" with scenarios {
  requests = [request("300", settings: ["far"], count: "10m"), request("300", priority: 3)]
  with_tool(() => {
    expect plan_from(gel_file(requests, granted: "1879s", holder_count: false), near_is_counted)
      == refusal(1, "the backgrounds that are owed to finished work don't fit in 0:31:19")
    expect read_file("plan/script.txt") is none
    result = plan_from(gel_file(requests, granted: "35m", holder_count: false), near_is_counted)
    expect result == printed("""
      Planned 0 of 1 measurement, with 1 background.
      It takes 0:31:20 of the 0:35:00 granted: 0:20:00 counting, and 0:11:20 moving and settling.
      Done already: 1 of 2. Backgrounds reused: 0. Backgrounds owed: 1. Counts not used: 0.
      Dropped 1 for lack of time, from priority 1 down.
      """)
  })
}

test "a sample that has been hot loses its cool work, unless a fresh portion went in"
    with scenarios {
  requests = [request("300, 350")]
  log = near_is_paired.replace("count 1200", "lost 1200") + """
    ramp 350 2
    wait 300
    count 600 003_empty-quartz_350K_near
    slot 3
    lost 1200 004_gel_350K_near
    """
  with_tool(() => {
    expect plan_from(gel_file(requests, start: 350), log) == printed("""
      Planned 1 of 2 measurements, with 0 backgrounds.
      It takes 0:31:20 of the 3:00:00 granted: 0:20:00 counting, and 0:11:20 moving and settling.
      Done already: 0 of 2. Backgrounds reused: 1. Backgrounds owed: 0. Counts not used: 1.
      Dropped 1 that earlier heating ruled out.
      gel is already changed for good.
        So 1 of its dropped measurements can't be made up later with this sample.
      """)
    refreshed = log + "\nfresh gel\n"
    expect plan_from(gel_file(requests, start: 295), refreshed) == printed("""
      Planned 2 of 2 measurements, with 0 backgrounds.
      It takes 1:23:50 of the 3:00:00 granted: 0:40:00 counting, and 0:43:50 moving and settling.
      Done already: 0 of 2. Backgrounds reused: 2. Backgrounds owed: 0. Counts not used: 0.
      The log ends at 350 K, but this plan starts from 295 K.
      Run 6 heats the rack enough to change gel for good.
      """)
    expect plan_from(gel_file(requests, start: 350), refreshed)
      == refusal(2, "e.json: sample gel: irreversible_from must be above the start temperature")
  })
}

test "a short background, and a count in the wrong place, aren't used" with scenarios {
  requests = [request("300", count: "10m"), request("300", settings: ["near", "far"], priority: 2)]
  log = near_is_paired.replace("1200", "900")
    + "move detector 7\nslot 3\ncount 1200 003_gel_300K_far\n"
  with_tool(() => {
    expect plan_from(gel_file(requests, holder_count: false), log) == printed("""
      Planned 2 of 2 measurements, with 2 backgrounds.
      It takes 1:38:00 of the 3:00:00 granted: 1:20:00 counting, and 0:18:00 moving and settling.
      Done already: 1 of 3. Backgrounds reused: 0. Backgrounds owed: 0. Counts not used: 2.
      """)
  })
}

test "a bad log, or one that leaves nothing to do, saves nothing" with scenarios {
  file = gel_file([request("300")], granted: "1h")
  with_tool(() => {
    expect plan_from(file, near_is_paired)
      == refusal(1, "nothing is left to do: every measurement is finished, or ruled out by heating")
    expect plan_from(file, near_is_counted.replace("001_", "")) == refusal(
      2,
      "done.txt: line 7: `gel_300K_near` isn't a label that begins with a run's number",
    )
    expect run_command("e.json plan --done gone.txt")
      == refusal(2, "gone.txt: no such file or folder")
    expect read_file("plan/script.txt") is none
  })
}

test "a count that's later marked lost is made again" with scenarios {
  requests = [request("300, 350")]
  log = near_is_paired + "lost 1200 001_gel_300K_near\n"
  with_tool(() => {
    expect plan_from(gel_file(requests), log) == printed("""
      Planned 2 of 2 measurements, with 1 background.
      It takes 1:31:40 of the 3:00:00 granted: 0:50:00 counting, and 0:41:40 moving and settling.
      Done already: 0 of 2. Backgrounds reused: 1. Backgrounds owed: 0. Counts not used: 0.
      Run 4 heats the rack enough to change gel for good.
      """)
    expect not saved("plan/pairs.csv").contains("001_")
  })
}

test "a background that's later marked lost is owed, whatever the line's seconds" with scenarios {
  log = near_is_paired + "lost 45 002_empty-quartz_300K_near\n"
  with_tool(() => {
    expect plan_from(gel_file([request("300")]), log) == printed("""
      Planned 0 of 0 measurements, with 1 background.
      It takes 0:21:20 of the 3:00:00 granted: 0:10:00 counting, and 0:11:20 moving and settling.
      Done already: 1 of 1. Backgrounds reused: 0. Backgrounds owed: 1. Counts not used: 0.
      """)
    expect not saved("plan/pairs.csv").contains("002_")
  })
}

test "a count that's repeated after it was marked lost is good" with scenarios {
  log = near_is_counted + """
    lost 1200 001_gel_300K_near
    slot 3
    count 1200 001_gel_300K_near
    slot 1
    count 600 002_empty-quartz_300K_near
    """
  with_tool(() => {
    expect plan_from(gel_file([request("300")]), log)
      == refusal(1, "nothing is left to do: every measurement is finished, or ruled out by heating")
  })
}

test "a count before any ramp may be cancelled, but a mistyped label cancels nothing"
    with scenarios {
  log = "count 1200 001_gel_300K_near\n" + near_is_counted.replace("001_", "002_") + """
    lost 1200 001_gel_300K_near
    lost 1200 2_gel_300K_near
    """
  with_tool(() => {
    expect plan_from(gel_file([request("300, 350")]), log) == printed("""
      Planned 1 of 1 measurement, with 2 backgrounds.
      It takes 1:21:40 of the 3:00:00 granted: 0:40:00 counting, and 0:41:40 moving and settling.
      Done already: 1 of 2. Backgrounds reused: 0. Backgrounds owed: 1. Counts not used: 0.
      Run 4 heats the rack enough to change gel for good.
      """)
  })
}

test "a label that's counted twice is refused, even if it's marked lost afterwards" with scenarios {
  log = near_is_counted + "count 1200 001_gel_300K_near\nlost 1200 001_gel_300K_near\n"
  with_tool(() => {
    expect plan_from(gel_file([request("300")]), log)
      == refusal(2, "done.txt: line 8: 001_gel_300K_near is on an earlier count line too")
    expect read_file("plan/script.txt") is none
  })
}

test "a hot start is the first mistake without a log, and the last with one" with scenarios {
  misspelled = gel_file([request("350", settings: ["wide"])], start: 340)
  with_tool(() => {
    expect plan_from(misspelled)
      == refusal(2, "e.json: sample gel: irreversible_from must be above the start temperature")
    expect plan_from(misspelled, "ramp 300 2\n")
      == refusal(2, "e.json: sample gel: there's no setting named wide")
    expect plan_from(gel_file([request("350")], start: 340), "ramp 300 2\nmove slit 4\n")
      == refusal(2, "done.txt: line 2: there's no axis named slit")
    expect read_file("plan/script.txt") is none
  })
}

test "the summary says when the log ends at another temperature than the start" with scenarios {
  file = gel_file([request("300")], start: 295)
  summary = """
    Planned 1 of 1 measurement, with 1 background.
    It takes 0:44:10 of the 3:00:00 granted: 0:30:00 counting, and 0:14:10 moving and settling.
    Done already: 0 of 1. Backgrounds reused: 0. Backgrounds owed: 0. Counts not used: 0.
    """
  with_tool(() => {
    for kelvin in ["330", "294.5"] {
      expect plan_from(file, "ramp 295 1\nramp {kelvin} 2\n")
        == printed("{summary}\nThe log ends at {kelvin} K, but this plan starts from 295 K.")
    }

    for log in ["slot 3\n", "ramp 330 2\nramp 295.0 1\n"] {
      expect plan_from(file, log) == printed(summary)
    }
  })
}

test "a bare CR ends a line of the log" with scenarios {
  file = gel_file([request("300, 320")])
  with_tool(() => {
    expect plan_from(file, near_is_paired.replace("\n", "\r")) == printed("""
      Planned 1 of 1 measurement, with 1 background.
      It takes 0:51:40 of the 3:00:00 granted: 0:30:00 counting, and 0:21:40 moving and settling.
      Done already: 1 of 2. Backgrounds reused: 1. Backgrounds owed: 0. Counts not used: 0.
      """)
    mixed = "# first night\rramp 300 2\r\nwait 300\nmove detector 2\rslot three\r"
    expect plan_from(file, mixed) == refusal(2, "done.txt: line 5: `three` isn't a slot")
  })
}

test "a second log is refused, even if it's the same one" with scenarios {
  with_tool(() => {
    write_file("e.json", gel_file([request("300, 320")], start: 295))
    write_file("one.txt", near_is_counted)
    write_file("two.txt", near_is_paired.replace("count 1200 001_gel_300K_near\n", ""))
    second = each("--done two.txt", "--done one.txt", "--done=two.txt")
    expect run_command("e.json plan --done one.txt {second}")
      == refusal(2, "--done was given twice (see --help)")
    expect read_file("plan/script.txt") is none
  })
}

test "a folder that holds the log is refused" with scenarios {
  with_tool(() => {
    expect run_command("short.json plan").exit_code == 0
    before = saved("plan/script.txt")
    log = each("plan/script.txt", "./plan/../plan/script.txt")
    expect run_command("night.json plan --replace --done {log}")
      == refusal(3, "can't save the plan: plan: it holds the log, {log}. Keep that elsewhere")
    expect saved("plan/script.txt") == before
  })
}

test "a folder that holds only the log is refused too" with scenarios {
  with_tool(() => {
    write_file("e.json", gel_file([request("300")]))
    write_file("plan/script.txt", near_is_counted)
    expect run_command("e.json plan --replace --done plan/script.txt") == refusal(
      3,
      "can't save the plan: plan: it holds the log, plan/script.txt. Keep that elsewhere",
    )
    expect saved("plan/script.txt") == near_is_counted
  })
}
