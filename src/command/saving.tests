// Saving a plan, over whatever is in its folder and whatever goes wrong meanwhile.
import server/scenarios {
  check_all_or_nothing, check_concurrent, main_host, read_file, read_file_bytes, run_command,
  write_file,
}
import sim
import /src/fixtures { small_file }
import /src/main { holds_a_plan, refusal, saved, with_tool }

// Such a file can't be told from a generated one that was edited.
fn has_our_words(name: Str, contents: [u8]) -> Bool {
  columns = "measurement,background,sample,holder,kelvin,setting,measurement_seconds,"
  match name {
    "script.txt" => contents.starts_with("# Made by beamplan.")
    "timetable.txt" =>
      contents.starts_with("Planned ") and contents.contains(" moving and settling.")
    "pairs.csv" => contents.starts_with(columns)
    else => false
  }
}

test "an earlier plan is only replaced on request" with scenarios {
  with_tool(() => {
    expect run_command("night.json plan").exit_code == 0
    before = saved("plan/script.txt")
    expect run_command("short.json plan") == refusal(3, holds_a_plan)
    expect saved("plan/script.txt") == before
    expect run_command("short.json plan --replace").exit_code == 0
    expect saved("plan/script.txt").count("\ncount ") == 2
    expect run_command("night.json plan --replace --replace").exit_code == 0
  })
}

test "a folder that holds anything else is never replaced" with scenarios {
  with_tool(() => {
    expect run_command("night.json plan").exit_code == 0
    write_file("plan/001.nxs", "data")
    expect run_command("night.json plan --replace")
      == refusal(3, "can't save the plan: plan: it holds 001.nxs, which isn't part of a plan")
    expect saved("plan/001.nxs") == "data"
  })
}

test "an experiment that has the name of a plan's file isn't overwritten" with scenarios {
  with_tool(() => {
    expect run_command("night.json plan").exit_code == 0
    write_file("plan/script.txt", small_file)
    expect run_command("plan/script.txt plan --replace")
      == refusal(3, "can't save the plan: plan: it holds script.txt, which isn't part of a plan")
    expect saved("plan/script.txt") == small_file
  })
}

test "a generated script that was edited is still part of its plan" with scenarios {
  with_tool(() => {
    expect run_command("short.json plan").exit_code == 0
    write_file("plan/script.txt", "# Made by beamplan.")
    expect run_command("short.json plan") == refusal(3, holds_a_plan)
    expect run_command("short.json plan --replace").exit_code == 0
  })
}

test "someone's own file is kept, whatever it's called" (
  name_pick: u8,
  opening_pick: u8,
  rest: List<u8>,
) with scenarios {
  names = ["script.txt", "timetable.txt", "pairs.csv", "notes.txt", ".hidden"]
  openings = ["", small_file, "# Made by Ann\n", "Planned 3 of our runs\n", "measurement,notes\n"]
  name = names[Int(name_pick) % names.size]
  contents = concat([openings[Int(opening_pick) % openings.size], rest])
  with_tool(() => {
    expect run_command("short.json plan").exit_code == 0
    write_file("plan/{name}", contents)
    if has_our_words(name, contents) {
      expect run_command("short.json plan") == refusal(3, holds_a_plan)
      return
    }

    for flag in ["", " --replace"] {
      expect run_command("short.json plan{flag}")
        == refusal(3, "can't save the plan: plan: it holds {name}, which isn't part of a plan")
    }

    expect read_file_bytes("plan/{name}") == contents
  })
}

test "data that arrives while the new plan is being written is kept" with scenarios {
  with_tool(() => {
    expect run_command("short.json plan").exit_code == 0
    old_pairs = saved("plan/pairs.csv")
    operation = each(1..=150)
    (result, arrived) = sim.pause_at_file_operation(
      operation,
      1m,
      () => run_command("night.json plan --replace"),
      _ => {
        // Once the last file is there, all that's left is the swap, which nothing can call off.
        copies =
          main_host().edit_disk(disk => disk.files.count((path, _) => path.ends_with("pairs.csv")))
        if copies > 1 or saved("plan/pairs.csv") != old_pairs { return false }
        write_file("plan/001.nxs", "data")
        true
      },
    )

    if operation == 1 { expect arrived == true }
    if operation == 150 { expect arrived is none }  // So no operation was left out.
    if arrived == true {
      expect result.exit_code == 3 and read_file("plan/001.nxs") == "data"
    }
  })
}

test "whatever fails, the three files are all old or all new" with scenarios {
  with_tool(() => {
    if each(true, false) { expect run_command("short.json plan").exit_code == 0 }
    check_all_or_nothing("night.json plan --replace")
  })
}

test "two commands at once don't mix their files" with scenarios {
  // If they're both saving at the same moment, one gives way.
  with_tool(() => {
    check_concurrent("night.json plan --replace", "short.json plan --replace", busy: ["it's busy"])
  })
}
