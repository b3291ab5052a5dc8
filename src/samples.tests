// Builds trees in memory for tests.
import ./settings_file
import ./tree { Dashboard, Dashboards, Folder, Tree }

pub fn dashboards_of(names: List<Text>) -> Dashboards {
  Frozen.of(Map.of(names, name => (name, Dashboard.file)))
}

// Each folder is a path and the text of its settings file. The top, "", comes first, and parents
// come before their children. A path that ends in "*" has a dashboard.
pub fn tree_of(listed: [(Str, Str)]) -> Tree {
  var folders = List<Folder>(), ids = Map<Text, Size>()
  for (marked_path, text) in listed {
    path = marked_path.trim_suffix("*")
    (parent_path, name) = match path.cut_last('/') {
      (above, some(last)) => (above, last)
      (_, none) => ("", path)
    }

    folders.push(Folder {
      name,
      parent: ids.get(parent_path),
      settings: settings_file.parse(text).settings,
      text: if text.is_empty() { none } else { Text(text) },
      dashboards: dashboards_of(if marked_path.ends_with("*") { ["main.dashboard"] } else { [] }),
      other_names: [],
    })

    ids[path] = folders.size - 1
  }

  Tree { folders }
}
