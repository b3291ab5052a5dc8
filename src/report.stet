// The text that the commands print.
import printf
import ./changes { DashboardChange, FileChange }
import ./moves { Move }
import ./plan { BreaksLock }
import ./settings_file
import ./tree { Tree }

// Names and values come from other people, so they mustn't add lines or control the terminal.
fn add_line(edit output: Text, line: Str) { output.add(printf.replace_control_chars(line) + "\n") }

// Lists every dashboard with its effective settings.
pub fn effective_settings(shown: Tree) -> Text {
  values = shown.resolve()
  paths = shown.paths()
  var output = ""
  for id, folder in shown.folders {
    in_effect = values[id].value
    var lines = ""
    for key in in_effect.keys().sorted() { add_line(edit lines, "  {key} = {in_effect[key]}") }
    for dashboard in folder.dashboards {
      add_line(edit output, tree.join(paths[id], dashboard))
      output.add(lines)
    }
  }

  output
}

fn describe(value: Str?) -> Text {
  if value is some(text) { "\"{text}\"" } else { "unset" }
}

// Lists the moves, every settings file that they touch, and the dashboards that inherit anew.
pub fn moves_made(list: [Move], files: [FileChange], dashboards: [DashboardChange]) -> Text {
  var output = ""
  for move in list { add_line(edit output, "move {move.from} -> {move.to}") }
  for file in files {
    verb = if file.old_text is none {
      "create"
    } else if file.new_text is none {
      "remove"
    } else {
      "edit"
    }

    add_line(edit output, "{verb} {file.new_path}")
    for line in file.removed_lines { add_line(edit output, "  - {line}") }
    for line in file.added_lines { add_line(edit output, "  + {line}") }
  }

  for dashboard in dashboards {
    add_line(edit output, "inherit {dashboard.path}")
    for value in dashboard.values {
      add_line(edit output, "  {value.key}: {describe(value.was)} -> {describe(value.now)}")
    }
  }

  counts = [
    list.size.with_noun("move", "moves"),
    "{files.size.with_noun("settings file", "settings files")} touched",
    "{dashboards.size.with_noun("dashboard", "dashboards")} changed",
  ]
  output + counts.join(", ") + "\n"
}

// `shape` has the folders where the moves would have put them.
pub fn broken_lock(shape: Tree, broken: BreaksLock) -> Text {
  paths = shape.paths()
  lock_file = tree.join(paths[broken.locker], settings_file.name)
  verb = if broken.folder == broken.locker { "inherit" } else { "keep" }
  "{lock_file} locks {broken.key} as {describe(broken.locked)}, so "
    + "{paths[broken.folder]} can't {verb} it as {describe(broken.wanted)}"
}
