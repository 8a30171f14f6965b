// Generated experiments and logs go through the whole command, and each script is rehearsed.
import server/scenarios { run_command, write_file }
import /src/main { holds_a_plan, plan_from, refusal, saved, with_tool }
import /src/night { Night, Request }
import /src/paperwork
import /src/past { Event, Past }
import /src/rehearsal

fn plan_and_rehearse(night: Night, past: Past) {
  result = plan_from(night.file(), past.log)
  is_any_owed = not past.owed(night).is_empty()
  if not is_any_owed and not past.left().any(wanted => rehearsal.fits_alone(night, past, wanted)) {
    expect result.exit_code == 1
    expect result.stderr.contains("nothing is left") == past.left().is_empty()
    return
  }

  // Whether owed backgrounds fit depends on their order, so the model only has a bound.
  if result.stderr.contains("owed") {
    expect result.exit_code == 1 and rehearsal.slowest_owed_seconds(night, past) > night.granted()
    return
  }

  expect result.exit_code == 0
  script = saved("plan/script.txt")
  rehearsed = rehearsal.rehearse(night, script)
  rehearsal.check_rules(night, past, rehearsed)
  paperwork.check_script(night, past, rehearsed, script)
  paperwork.check_pairs(night, past, rehearsed.counts, saved("plan/pairs.csv"))
  paperwork.check_timetable(night, past, rehearsed, result.stdout, saved("plan/timetable.txt"))

  // Whatever it wrote, it knows as a plan.
  expect run_command("short.json plan") == refusal(3, holds_a_plan)
}

// A one-minute measurement at 280 K nearly always fits, so that there's a script to rehearse.
fn with_brief_request(night: Night) -> Night {
  brief = Request { sample: 3, temperatures: [0], settings: [0], minutes: 0, priority: 2 }
  Night { ..night, requests: night.requests + [brief] }
}

// It has 45 minutes, from 270 K, and heats at 7 K a minute.
fn short_night(requests: [Request]) -> Night {
  Night {
    minutes: 0,
    starts_at: 0,
    start: 0,
    end: 0,
    rates: 0,
    detector: 0,
    slot_change: 0,
    holder_counts: 0,
    requests: copy requests,
  }
}

test "the saved script keeps every rule when it's rehearsed" (generated: Night) with scenarios {
  night = with_brief_request(generated)
  with_tool(() => plan_and_rehearse(night, Past.without_log(night)))
}

test "a plan that carries on from a log keeps every rule too" (
  generated: Night,
  events: List<Event>,
) with scenarios {
  night = with_brief_request(generated)
  with_tool(() => plan_and_rehearse(night, Past.after(events, night)))
}

test "a thousand dropped measurements are all accounted for" with scenarios {
  hot = Request { sample: 2, temperatures: [5], settings: [0], minutes: 9, priority: 0 }
  cool = Request {
    sample: 0,
    temperatures: [0, 1, 2],
    settings: [0, 1, 2],
    minutes: 9,
    priority: 1,
  }

  with_tool(() => {
    night = short_night(List.filled(112, cool) + [hot])
    plan_and_rehearse(night, Past.without_log(night))
    expect saved("plan/timetable.txt").contains("So 1,008 of its dropped measurements")
  })
}

test "a measurement that needs the night's last second is planned" with scenarios {
  // Ramping to 280 K takes 86 s, settling 100 s, the chopper 30 s, and each count 1200 s.
  only = Request { sample: 2, temperatures: [0], settings: [0], minutes: 19, priority: 0 }
  file = short_night([only]).file()
  with_tool(() => {
    write_file("enough.json", file.replace(`"2700s"`, `"2616s"`))
    write_file("short.json", file.replace(`"2700s"`, `"2615s"`))
    expect run_command("short.json plan").exit_code == 1
    expect run_command("enough.json plan").stdout
      .contains("It takes 0:43:36 of the 0:43:36 granted")
  })
}
