// Leaving the rack at the file's end temperature.
import server/scenarios { read_file }
import /src/main { plan_from, printed, refusal, saved, with_tool }
import ./gel { gel_file, near_is_paired, request }

test "the closing ramp is in the script, the timetable and the summary, but isn't a run"
    with scenarios {
  with_tool(() => {
    expect plan_from(gel_file([request("320")], start: 295)) == printed("""
      Planned 1 of 1 measurement, with 1 background.
      It takes 0:54:10 of the 3:00:00 granted: 0:30:00 counting, and 0:24:10 moving and settling.
      """)
    (script, pairs) = (saved("plan/script.txt"), saved("plan/pairs.csv"))
    expect plan_from(gel_file([request("320")], start: 295, end: "295")) == printed("""
      Planned 1 of 1 measurement, with 1 background.
      It takes 1:19:10 of the 3:00:00 granted: 0:30:00 counting, and 0:49:10 moving and settling.
      The rack is left at 295 K.
      """)
    expect saved("plan/script.txt")
      == script + "\n# Closing ramp, from 0:54:10 to 1:19:10\nramp 295 1\n"
    expect saved("plan/pairs.csv") == pairs
    expect saved("plan/timetable.txt").ends_with("""
      Run   Starts  Counts from     Ends  In the beam   Kelvin  Setting  Changes
        1  0:00:00      0:23:50  0:43:50  gel              320  near     ramp 750s, settle 300s, detector 360s, slot 20s
        2  0:43:50      0:44:10  0:54:10  empty quartz     320  near     slot 20s
      end  0:54:10               1:19:10                   295           ramp 1500s

      """)
  })
}

test "a closing ramp may heat, and is rounded up" with scenarios {
  file = gel_file([request("280")], start: 295, end: "295.5")
    .replace(`"heating_per_minute": 2`, `"heating_per_minute": 7`)
  with_tool(() => {
    expect plan_from(file) == printed("""
      Planned 1 of 1 measurement, with 1 background.
      It takes 0:58:53 of the 3:00:00 granted: 0:30:00 counting, and 0:28:53 moving and settling.
      The rack is left at 295.5 K.
      """)
    expect saved("plan/script.txt").ends_with("from 0:56:40 to 0:58:53\nramp 295.5 7\n")
  })
}

test "there's no closing ramp if the last run is at the end temperature" with scenarios {
  with_tool(() => {
    expect plan_from(gel_file([request("300")], start: 295, end: "300")) == printed("""
      Planned 1 of 1 measurement, with 1 background.
      It takes 0:44:10 of the 3:00:00 granted: 0:30:00 counting, and 0:14:10 moving and settling.
      The rack is left at 300 K.
      """)
    expect saved("plan/script.txt").ends_with("count 600 002_empty-quartz_300K_near\n")
    expect saved("plan/timetable.txt").ends_with("near     slot 20s\n")
  })
}

test "the summary says last where the rack is left" with scenarios {
  with_tool(() => {
    expect plan_from(gel_file([request("300, 350")], granted: "4h", start: 295, end: "295"))
      == printed("""
        Planned 2 of 2 measurements, with 2 backgrounds.
        It takes 2:39:30 of the 4:00:00 granted: 1:00:00 counting, and 1:39:30 moving and settling.
        Run 3 heats the rack enough to change gel for good.
        The rack is left at 295 K.
        """)
  })
}

test "a plan of only an owed background has a closing ramp too" with scenarios {
  log = near_is_paired.replace("300K", "320K").replace("ramp 300", "ramp 320")
    + "\n# Closing ramp, from 0:54:10 to 1:19:10\nramp 295 1\n"
  file = gel_file([request("320")], start: 295, end: "295")
  with_tool(() => {
    expect plan_from(file, log)
      == refusal(1, "nothing is left to do: every measurement is finished, or ruled out by heating")
    expect read_file("plan/script.txt") is none
    expect plan_from(file, log.replace("count 600", "lost 600")) == printed("""
      Planned 0 of 0 measurements, with 1 background.
      It takes 0:58:50 of the 3:00:00 granted: 0:10:00 counting, and 0:48:50 moving and settling.
      Done already: 1 of 1. Backgrounds reused: 0. Backgrounds owed: 1. Counts not used: 0.
      The rack is left at 295 K.
      """)
    expect saved("plan/script.txt").ends_with("from 0:33:50 to 0:58:50\nramp 295 1\n")
  })
}

test "a bad end temperature, or no time to reach it, saves nothing" with scenarios {
  too_hot = refusal(2, "e.json: sample gel: irreversible_from must be above the end temperature")
  with_tool(() => {
    expect plan_from(gel_file([request("300")], start: 295, end: "335")) == too_hot
    expect plan_from(gel_file([request("350")], start: 295, end: "335"), "ramp 350 2") == too_hot
    expect plan_from(gel_file([request("300")], start: 295, end: "0"))
      == refusal(2, "e.json: temperature.end: must be more than 0 and at most 1000000")
    expect plan_from(gel_file([request("320")], granted: "1h19m9s", start: 295, end: "295"))
      == refusal(
        1,
        "no measurement fits in 1:19:09, with its background and the time to set up "
          + "and for the closing ramp",
      )
    expect read_file("plan/script.txt") is none
  })
}

test "a plan with too many axes for nested loops has its closing ramp" with scenarios {
  file = """
    \{"granted": "4h", "slot_change": "20s",
     "temperature": \{"start": 295, "heating_per_minute": 2, "cooling_per_minute": 1,
                     "settle": "5m", "end": 295},
     "axes": \{"detector": "6m", "wavelength": "90s", "collimation": "2m", "angle": "10s"},
     "settings": \{"near": \{"detector": 2, "wavelength": 6, "collimation": 2, "angle": 0},
                  "far": \{"detector": 8, "wavelength": 12, "collimation": 8, "angle": 0},
                  "tilted": \{"detector": 2, "wavelength": 6, "collimation": 2, "angle": 30}},
     "holders": \{"quartz": \{"slot": 1, "count": "10m"}},
     "samples": \{"gel": \{"slot": 3, "holder": "quartz", "irreversible_from": 335,
                         "measure": [{request("300", settings: ["near", "far", "tilted"])}]}}}
    """
  with_tool(() => {
    expect plan_from(file) == printed("""
      Planned 3 of 3 measurements, with 3 backgrounds.
      It takes 2:03:00 of the 4:00:00 granted: 1:30:00 counting, and 0:33:00 moving and settling.
      The rack is left at 295 K.
      """)
  })
}
