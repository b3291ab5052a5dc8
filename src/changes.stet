// Compares the tree before and after the moves.
import ./layout { Layout }
import ./settings { Settings }
import ./settings_file
import ./tree { Tree }

// A settings file to create, edit or remove. Its text is none when there's no file.
pub data FileChange {
  old_path: Text,
  new_path: Text,  // where it is once the folders have moved
  old_text: Text?,
  new_text: Text?,
  removed_lines: List<Text>,
  added_lines: List<Text>,
}

pub data ValueChange { key: Text, was: Text?, now: Text? }

// A dashboard whose effective settings change.
pub data DashboardChange { path: Text, values: List<ValueChange> }

fn lines_only_in(these: Settings, others: Settings) -> List<Text> {
  keys = these.keys().sorted().filter(key => others.get(key) != these[key])
  keys.map(key => settings_file.format_line(key, these[key]))
}

pub fn of_files(before: Tree, moved: Layout, after: Tree) -> List<FileChange> {
  (old_paths, new_paths) = (before.paths(), after.paths())
  var changes = List<FileChange>()
  for id, now in after.folders {
    origin = moved.histories[id].origin
    was = before.folders[origin]
    if now.settings == was.settings { continue }

    changes.push(FileChange {
      old_path: tree.join(old_paths[origin], settings_file.name),
      new_path: tree.join(new_paths[id], settings_file.name),
      old_text: was.text,
      new_text: settings_file.rewrite(was.text else "", now.settings),
      removed_lines: lines_only_in(was.settings, now.settings),
      added_lines: lines_only_in(now.settings, was.settings),
    })
  }

  changes
}

pub fn of_dashboards(before: Tree, moved: Layout, after: Tree) -> List<DashboardChange> {
  (old_values, new_values, paths) = (before.resolve(), after.resolve(), after.paths())
  var changes = List<DashboardChange>()
  for id, folder in after.folders {
    was = old_values[moved.histories[id].origin].value
    now = new_values[id].value
    if was == now { continue }

    keys = settings.differing_keys(was, now).keys().sorted()
    values = keys.map(key => ValueChange { key, was: was.get(key), now: now.get(key) })
    for dashboard in folder.dashboards {
      changes.push(DashboardChange { path: tree.join(paths[id], dashboard), values })
    }
  }

  changes
}
