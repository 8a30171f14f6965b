// Saves a plan's files as one folder, so that nobody can be left with one plan's script and
// another's pairing table.
import file_trees
import io
import system
import ./pairs_csv
import ./report
import ./script

pub data Documents { script: Text, timetable: Text, pairs: Text }

const script_name = "script.txt"
const timetable_name = "timetable.txt"
const pairs_name = "pairs.csv"

pub data Occupied { why: Text }

pub fn save(folder: Path, documents: Documents, replace: Bool) {
  check_target(folder, replace)
  files = [
    (script_name, documents.script),
    (timetable_name, documents.timetable),
    (pairs_name, documents.pairs),
  ]

  options = system.TreeOptions {
    max_total_bytes: files.sum(file => file.1.size),
    mode: 0o666,
    allow_empty_target: true,
    replace_target: replace,
  }

  file_trees.save_tree_with(folder, options, (edit tree) => {
    for (name, text) in files { tree.add_file(name, fill: add => add(text)) }

    // Writing can be slow, and whatever has arrived meanwhile would go with the old folder.
    check_target(folder, replace)
  })
}

// Replacing a folder removes all that's in it, so it may hold nothing but an earlier plan.
fn check_target(folder: Path, replace: Bool) {
  entries = io.list(folder) catch io.Error { reason: :missing, .. } { return }
  for entry in entries {
    if entry.stat.kind != :file or not is_from_a_plan(folder, entry.name) {
      fail Occupied { why: "it holds {entry.name}, which isn't part of a plan" }
    }
  }

  if not replace and not entries.is_empty() {
    fail Occupied { why: "it holds a plan already. To replace that, add --replace" }
  }
}

// People use these names for files of their own, so a file also has to read like one of ours.
fn is_from_a_plan(folder: Path, name: Str) -> Bool {
  path: Path = "{folder}/{name}"
  (name == script_name and script.is_script(io.read(path)))
    or (name == timetable_name and report.has_summary(io.read(path)))
    or (name == pairs_name and pairs_csv.is_pairs(io.read(path)))
}
