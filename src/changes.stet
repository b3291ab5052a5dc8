// Compares the tree before and after the moves.
import ./layout { Layout }
import ./prune { EmptiedFolders, is_pruned }
import ./settings { Settings, Values }
import ./settings_file
import ./tree { Id, Tree, effective, joined, path_of }
import ./tree_path

// A settings file to create, edit or remove. Its text is none when there's no file.
pub data FileChange {
  folder: Id,              // after the moves
  old_path: Text?,         // none in a new folder
  new_path: Text,          // where it is once the folders have moved
  permissions_from: Text,  // the old path of the file itself, or else of the nearest one above
  old_text: Text?,
  new_text: Text?,
  removed_lines: List<Text>,
  added_lines: List<Text>,
}

pub data ValueChange { key: Text, was: Text?, now: Text? }

// A dashboard whose effective settings change.
pub data DashboardChange { path: Text, values: List<ValueChange> }

fn lines_only_in(these: Settings, others: Settings) -> List<Text> {
  claim every key, setting in these {
    others.get(key) == setting or result.has(settings_file.format_line(key, setting))
  }

  claim every line in result {
    any key, setting in these {
      others.get(key) != setting and line == settings_file.format_line(key, setting)
    }
  }

  keys = these.keys().sorted().filter(key => others.get(key) != these[key])
  keys.map(key => settings_file.format_line(key, these[key]))
}

// The old Id of folder `id`, or if that's new, of the nearest one above it that isn't.
pub spec fn old_folder_at(moved: Layout, id: Int) -> Int {
  decreases id

  history = moved.histories.get(id) else return 0
  if history.is_new() and moved.shape.folders[id].parent is some(parent) {
    old_folder_at(moved, parent)
  } else {
    history.origin
  }
}

fn find_old_folder(moved: Layout, id: Id) -> Id {
  claim result == old_folder_at(moved, id)

  var at = id
  while moved.histories[at].is_new() and moved.shape.folders[at].parent is some(parent) {
    at = parent
  }

  moved.histories[at].origin
}

// Whether this is the entry for folder `id` of `after`, whose settings have changed.
pub spec fn FileChange.is_for(self, before: Tree, moved: Layout, after: Tree, id: Int) -> Bool {
  was = moved.shape.folders.get(id) else return false
  now = after.folders.get(id) else return false
  history = moved.histories[id]
  now.settings != was.settings
    and @folder == id
    and (if @old_path is some(path) {
      path.bytes == joined(path_of(before, history.origin), settings_file.name.bytes)
        and not history.is_new()
    } else {
      history.is_new()
    })
    and @new_path.bytes == joined(path_of(after, id), settings_file.name.bytes)
    and (any source in 0..before.folders.size {
      tree.is_nearest_file(before, old_folder_at(moved, id), source)
        and @permissions_from.bytes == joined(path_of(before, source), settings_file.name.bytes)
    })
    and @old_text == was.text
    and @removed_lines == lines_only_in(was.settings, now.settings)
    and @added_lines == lines_only_in(now.settings, was.settings)
}

pub fn of_files(before: Tree, moved: Layout, after: Tree) -> List<FileChange> {
  // There's an entry for each folder whose settings change, and for no other.
  claim every id, now in after.folders {
    now.settings == moved.shape.folders[id].settings
      or any file in result { file.is_for(before, moved, after, id) }
  }

  claim every file in result {
    any id in 0..after.folders.size { file.is_for(before, moved, after, id) }
  }

  (old_paths, new_paths) = (before.paths(), after.paths())
  var changes = List<FileChange>()
  for id, now in after.folders {
    was = moved.shape.folders[id]
    if now.settings == was.settings { continue }

    old_id = find_old_folder(moved, id)
    old_path = settings_file.path_in(old_paths[old_id])
    changes.push(FileChange {
      folder: id,
      old_path: if moved.histories[id].is_new() { none } else { old_path },
      new_path: settings_file.path_in(new_paths[id]),
      permissions_from: settings_file.path_in(old_paths[before.find_file(old_id)]),
      old_text: was.text,
      new_text: settings_file.rewrite(was.text else "", now.settings),
      removed_lines: lines_only_in(was.settings, now.settings),
      added_lines: lines_only_in(now.settings, was.settings),
    })
  }

  changes
}

// Whether this says that a pruned folder's file is removed, with the settings that it had at first.
pub spec fn FileChange.is_removal(self, moved: Layout, emptied: EmptiedFolders) -> Bool {
  was = moved.shape.folders.get(@folder) else return false
  folder = emptied.get(@folder) else return false
  was.text is not none
    and @new_path.bytes == joined(folder.path.bytes, settings_file.name.bytes)
    and @old_text == was.text
    and @new_text is none
    and @removed_lines == lines_only_in(was.settings, Settings())
    and @added_lines.is_empty()
}

// Whatever the moves do to a pruned folder's file, it ends up removed, with the settings that it
// had before them.
pub fn of_pruned(before: Tree, moved: Layout, emptied: EmptiedFolders) -> List<FileChange> {
  claim every id, _ in emptied {
    if is_pruned(emptied, id) and moved.shape.folders[id].text is not none {
      any file in result { file.folder == id }
    }
  }

  claim every file in result { file.is_removal(moved, emptied) }

  if emptied.is_empty() { return [] }

  old_paths = before.paths()
  var removals = List<FileChange>()
  for id, folder in emptied {
    was = moved.shape.folders[id]
    if folder.why_kept is not none or was.text is none { continue }

    old_path = settings_file.path_in(old_paths[moved.histories[id].origin])
    removals.push(FileChange {
      folder: id,
      old_path,
      new_path: settings_file.path_in(folder.path),
      permissions_from: old_path,
      old_text: was.text,
      new_text: none,
      removed_lines: lines_only_in(was.settings, Settings()),
      added_lines: [],
    })
  }

  removals
}

// Takes the entries for pruned folders from `removals`, and those for the others from `files`.
pub fn after_pruning(
  files: [FileChange],
  removals: [FileChange],
  emptied: EmptiedFolders,
) -> List<FileChange> {
  claim every file: FileChange {
    result.has(file)
      == if is_pruned(emptied, file.folder) { removals.has(file) } else { files.has(file) }
  }

  staying = files.filter(file => not is_pruned(emptied, file.folder))
  gone = removals.filter(file => is_pruned(emptied, file.folder))
  (staying + gone).sorted_by(file => file.folder)
}

// Whether `values` has each key that differs between two folders, and no other, with both values.
pub spec fn lists_changes(
  values: [ValueChange],
  before: Tree,
  origin: Int,
  after: Tree,
  id: Int,
) -> Bool {
  (every key: Text {
    effective(before, origin, key) == effective(after, id, key)
      or any value in values { value.key == key }
  })
    and every value in values {
      value.was == effective(before, origin, value.key)
        and value.now == effective(after, id, value.key)
        and value.was != value.now
    }
}

// Whether this is the entry for the dashboard `name`, in folder `id` of `after`.
pub spec fn DashboardChange.is_for(
  self,
  before: Tree,
  moved: Layout,
  after: Tree,
  id: Int,
  name: Text,
) -> Bool {
  history = moved.histories.get(id) else return false
  @path.bytes == joined(path_of(after, id), name.bytes)
    and lists_changes(@values, before, history.start_of(name).folder, after, id)
}

// Whether each dashboard in folder `id` has an entry, unless it keeps all of its settings.
pub spec fn covers(
  changes: [DashboardChange],
  before: Tree,
  moved: Layout,
  after: Tree,
  id: Int,
) -> Bool {
  history = moved.histories.get(id) else return false
  folder = after.folders.get(id) else return false
  every name, _ in folder.dashboards {
    home = history.start_of(name).folder
    (every key: Text { effective(after, id, key) == effective(before, home, key) })
      or any change in changes { change.is_for(before, moved, after, id, name) }
  }
}

fn value_changes(was: Values, now: Values) -> List<ValueChange> {
  claim every key: Text {
    was.get(key) == now.get(key) or any value in result { value.key == key }
  }

  claim every value in result {
    value.was == was.get(value.key) and value.now == now.get(value.key) and value.was != value.now
  }

  keys = settings.differing_keys(was, now).keys().sorted()
  keys.map(key => ValueChange { key, was: was.get(key), now: now.get(key) })
}

pub fn of_dashboards(before: Tree, moved: Layout, after: Tree) -> List<DashboardChange> {
  proved require moved.histories.size == after.folders.size

  // No dashboard's settings change without an entry.
  claim every id in 0..after.folders.size { covers(result, before, moved, after, id) }

  (old_values, new_values, paths) = (before.resolve(), after.resolve(), after.paths())
  var changes = List<DashboardChange>()
  for id, folder in after.folders {
    invariant every done in 0..id { covers(changes, before, moved, after, done) }

    if folder.dashboards.is_empty() { continue }
    (history, now) = (moved.histories[id], new_values[id].value)
    if history.arrivals.is_empty() and old_values[history.origin].value == now { continue }

    names = folder.dashboards.keys().sorted()
    changed = names.filter(name => old_values[history.start_of(name).folder].value != now)
    added = changed.map(name => DashboardChange {
      path: tree_path.join(paths[id], name),
      values: value_changes(old_values[history.start_of(name).folder].value, now),
    })

    prove every at, name in changed { added[at].is_for(before, moved, after, id, name) }
    prove every name, _ in folder.dashboards {
      changed.has(name) or old_values[history.start_of(name).folder].value == now
    }

    prove covers(added, before, moved, after, id)
    changes.append(added)
  }

  changes
}
