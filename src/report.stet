// The text that the commands print.
import printf
import ./tree { Tree }

// Names and values come from other people, so they mustn't add lines or control the terminal.
fn add_line(edit output: Text, line: Str) { output.add(printf.replace_control_chars(line) + "\n") }

// Lists every dashboard with its effective settings.
pub fn effective_settings(shown: Tree) -> Text {
  values = shown.resolve()
  paths = shown.paths()
  var output = ""
  for id, folder in shown.folders {
    in_effect = values[id].value
    var lines = ""
    for key in in_effect.keys().sorted() { add_line(edit lines, "  {key} = {in_effect[key]}") }
    for dashboard in folder.dashboards {
      add_line(edit output, tree.join(paths[id], dashboard))
      output.add(lines)
    }
  }

  output
}
