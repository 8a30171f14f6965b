import ./experiment_file
import ./fixtures { carried_on, small_file }
import ./plan { make }
import ./timeline

// The summary and the timetable for an experiment's file.
fn describe(file: Str, log: Str? = none) -> (Text, Text) {
  experiment = if log is some(text) { carried_on(file, text) } else { experiment_file.parse(file) }
  plan = make(experiment)
  stages = timeline.stages(plan.runs, experiment.instrument)
  (summary(plan, stages, experiment), timetable(plan, stages, experiment))
}

test "the timetable lists the runs, and then what was dropped" {
  expect describe(small_file).1 == """
    Run        Starts   Counts from          Ends  In the beam   Kelvin  Setting  Changes
      1      23:30:00      23:36:17      23:46:17  gel            290.5  near     ramp 190s, settle 100s, detector 50s, chopper 30s, slot 7s
      2      23:46:17      23:46:24      23:51:24  empty quartz   290.5  near     slot 7s
      3      23:51:24      23:52:14      23:57:14  empty quartz   290.5  far      detector 50s
      4      23:57:14      23:57:21  +1d 00:07:21  gel            290.5  far      slot 7s
      5  +1d 00:07:21  +1d 00:15:36  +1d 00:25:36  gel              330  far      ramp 395s, settle 100s
      6  +1d 00:25:36  +1d 00:25:43  +1d 00:40:43  salt             330  far      slot 7s
      7  +1d 00:40:43  +1d 00:40:50  +1d 00:45:50  empty quartz     330  far      slot 7s
      8  +1d 00:45:50  +1d 00:46:40  +1d 00:51:40  empty quartz     330  near     detector 50s
      9  +1d 00:51:40  +1d 00:51:47  +1d 01:01:47  gel              330  near     slot 7s

    Dropped  Kelvin  Setting    Count  Priority  Why
    salt        330  slow     1:00:00         3  out of time

    """
}

test "the summary accounts for the time, and warns of irreversible heating" {
  expect describe(small_file).0 == """
    Planned 5 of 6 measurements, with 4 backgrounds.
    It takes 1:31:47 of the 2:00:00 granted: 1:15:00 counting, and 0:16:47 moving and settling.
    Dropped 1 for lack of time, from priority 3 down.
    Run 5 heats the rack enough to change gel for good.

    """
}

test "the summary warns when heating rules out work that was dropped" {
  // Salt now comes first, and the gel is heated along with it.
  file = small_file.replace(`"2h"`, `"35m"`).replace(`"priority": 1`, `"priority": 4`)
  expect describe(file).0 == """
    Planned 1 of 6 measurements, with 1 background.
    It takes 0:28:14 of the 0:35:00 granted: 0:20:00 counting, and 0:08:14 moving and settling.
    Dropped 1 that wouldn't fit even alone.
    Dropped 4 for lack of time, from priority 4 down.
    Run 1 heats the rack enough to change gel for good.
      So 2 of its dropped measurements can't be made up later with this sample.

    """
}

test "there's no warning if the rack stays below every limit" {
  expect not describe(small_file.replace("320", "330.001")).0.contains("for good")
  expect describe(small_file.replace("320", "330")).0.contains("for good")
}

test "the clock counts days, and without a start it counts from zero" {
  evening = time.TimeOfDay.of(23, 30, 0)
  expect clock(1799, evening) == "23:59:59"
  expect clock(1800, evening) == "+1d 00:00:00"
  expect clock(90_000, none) == "25:00:00"
}

test "an empty log only adds its line to the summary" {
  (text, table) = describe(small_file, "")
  line = "Done already: 0 of 6. Backgrounds reused: 0. Backgrounds owed: 0. Counts not used: 0."
  expect text.lines()[2] == line
  expect (text.replace("{line}\n", ""), table) == describe(small_file)
}

test "work that earlier heating ruled out is listed first, and the plan may rule out more" {
  // The gel has been to 325 K, and the salt takes it on to 330 K.
  file = small_file.replace(`"2h"`, `"35m"`).replace(`"priority": 1`, `"priority": 4`)
  (text, table) = describe(file.replace("330, 290.5", "325, 290.5"), "ramp 325 6")
  expect text == """
    Planned 1 of 6 measurements, with 1 background.
    It takes 0:28:14 of the 0:35:00 granted: 0:20:00 counting, and 0:08:14 moving and settling.
    Done already: 0 of 6. Backgrounds reused: 0. Backgrounds owed: 0. Counts not used: 0.
    The log ends at 325 K, but this plan starts from 300 K.
    Dropped 2 that earlier heating ruled out.
    Dropped 1 that wouldn't fit even alone.
    Dropped 2 for lack of time, from priority 4 down.
    gel is already changed for good.
      So 4 of its dropped measurements can't be made up later with this sample.

    """
  expect table.ends_with("""
    Dropped  Kelvin  Setting    Count  Priority  Why
    gel       290.5  near     0:10:00         4  already heated
    gel       290.5  far      0:10:00         4  already heated
    salt        330  slow     1:00:00         3  too long even alone
    gel         325  near     0:10:00         4  out of time
    gel         325  far      0:10:00         4  out of time

    """)
}
