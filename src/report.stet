// The text that the commands print.
import printf
import ./changes { DashboardChange, FileChange }
import ./moves { Move }
import ./prune { Emptied, EmptiedFolders }
import ./tree { Tree }
import ./tree_path

// Names and values come from other people, so they mustn't add lines or control the terminal.
fn add_line(edit output: Text, line: Str) { output.add(printf.replace_control_chars(line) + "\n") }

// Lists every dashboard with its effective settings.
pub fn effective_settings(shown: Tree) -> Text {
  values = shown.resolve()
  paths = shown.paths()
  var output = ""
  for id, folder in shown.folders {
    in_effect = values[id].value
    var lines = ""
    for key in in_effect.keys().sorted() { add_line(edit lines, "  {key} = {in_effect[key]}") }
    for name, _ in folder.dashboards {
      add_line(edit output, tree_path.join(paths[id], name))
      output.add(lines)
    }
  }

  output
}

pub fn describe(value: Str?) -> Text {
  if value is some(text) { "\"{text}\"" } else { "unset" }
}

fn move_line(move: Move) -> Text {
  if move.from is some(from) { "move {from} -> {move.to}" } else { "new {move.to}" }
}

fn emptied_line(folder: Emptied) -> Text {
  claim if folder.why_kept is none { result == "prune {folder.path}" }

  if folder.why_kept is none { "prune {folder.path}" } else { "keep {folder.path}" }
}

fn heading(file: FileChange) -> Text {
  claim result.ends_with(" {file.new_path}")

  verb = if file.old_text is none {
    "create"
  } else if file.new_text is none {
    "remove"
  } else {
    "edit"
  }

  "{verb} {file.new_path}"
}

fn file_lines(file: FileChange) -> List<Text> {
  claim result.has(heading(file))

  var lines: List<Text> = [heading(file)]
  lines.append(file.removed_lines.map(line => "  - {line}"))
  lines.append(file.added_lines.map(line => "  + {line}"))
  lines
}

fn dashboard_lines(dashboard: DashboardChange) -> List<Text> {
  claim result.has("inherit {dashboard.path}")

  var lines: List<Text> = ["inherit {dashboard.path}"]
  lines.append(
    dashboard.values.map(value => "  {value.key}: {describe(value.was)} -> {describe(value.now)}")
  )
  lines
}

// Whether `output` has `line`, in the form that's safe to print.
pub spec fn says(output: Text, line: Text) -> Bool {
  output.contains(printf.replace_control_chars(line) + "\n")
}

fn printable(lines: [Text]) -> Text {
  claim every line in lines { says(result, line) }

  var output = ""
  for line in lines { add_line(edit output, line) }

  output
}

// Lists the moves, the folders that they empty, every settings file that they touch, and the
// dashboards that inherit anew.
pub fn moves_made(
  list: [Move],
  emptied: EmptiedFolders,
  files: [FileChange],
  dashboards: [DashboardChange],
) -> Text {
  claim every _, folder in emptied { says(result, emptied_line(folder)) }
  claim every file in files { says(result, heading(file)) }
  claim every dashboard in dashboards { says(result, "inherit {dashboard.path}") }

  counts = [
    list.count(move => move.from is not none).with_noun("move", "moves"),
    "{files.size.with_noun("settings file", "settings files")} touched",
    "{dashboards.size.with_noun("dashboard", "dashboards")} changed",
  ]
  var lines = list.map(move_line) + emptied.values().map(emptied_line)
  for done, file in files {
    invariant every _, folder in emptied { lines.has(emptied_line(folder)) }
    invariant every earlier in files[..done] { lines.has(heading(earlier)) }

    lines.append(file_lines(file))
  }

  for done, dashboard in dashboards {
    invariant every _, folder in emptied { lines.has(emptied_line(folder)) }
    invariant every earlier in dashboards[..done] { lines.has("inherit {earlier.path}") }

    lines.append(dashboard_lines(dashboard))
  }

  lines.push(counts.join(", "))
  printable(lines)
}
