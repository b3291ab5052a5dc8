// Decides which folders a list has emptied, and which of those have to stay.
import ./layout { Layout }
import ./settings_file
import ./tree { Folder, Id, Tree, is_child, is_within, path_of }
import ./tree_path

// A folder that the list has emptied, at its path after the moves. It's pruned unless it's kept.
pub data Emptied { path: Text, why_kept: Text? }

// By their Ids after the moves, and in that order.
pub type EmptiedFolders = Map<Id, Emptied>

pub fn is_pruned(emptied: EmptiedFolders, id: Id) -> Bool {
  emptied.get(id) is some(folder) and folder.why_kept is none
}

pub fn pruned_ids(emptied: EmptiedFolders) -> Set<Id> {
  claim every id: Id { result.has(id) == is_pruned(emptied, id) }

  Set.of(emptied.keys().filter(id => is_pruned(emptied, id)))
}

pub spec fn is_occupied(folders: [Folder], id: Int) -> Bool {
  folder = folders.get(id) else return false
  not folder.dashboards.is_empty() or any child in 0..folders.size { is_child(folders, child, id) }
}

pub spec fn has_only_pruned_children(shape: Tree, emptied: EmptiedFolders, id: Int) -> Bool {
  every child in 0..shape.folders.size {
    if is_child(shape.folders, child, id) { is_pruned(emptied, child) }
  }
}

// Whether folder `id` counts as emptied if all of its subfolders are pruned.
pub spec fn is_vacated(before: Tree, moved: Layout, id: Int) -> Bool {
  folder = moved.shape.folders.get(id) else return false
  folder.parent is not none
    and not moved.histories[id].is_moved
    and is_occupied(before.folders, moved.histories[id].origin)
    and folder.dashboards.is_empty()
}

// Whether the folder has another file, a lock or a comment.
pub spec fn has_keepsakes(folder: Folder) -> Bool {
  not folder.other_names.is_empty()
    or (any _, setting in folder.settings { setting.is_locked })
    or (folder.text is some(text) and settings_file.has_comment(text))
}

// Whether each of these folders has no dashboard, and no subfolder that stays.
pub spec fn are_hollow(shape: Tree, emptied: EmptiedFolders) -> Bool {
  every id, _ in emptied {
    id < shape.folders.size
      and shape.folders[id].dashboards.is_empty()
      and has_only_pruned_children(shape, emptied, id)
  }
}

// So no dashboard is in a pruned folder, however deep, or takes a setting from one.
pub proof fn spares_dashboards(shape: Tree, emptied: EmptiedFolders, id: Id, outer: Id) {
  require are_hollow(shape, emptied) and is_pruned(emptied, outer) and is_within(shape, id, outer)
  claim is_pruned(emptied, id) and shape.folders[id].dashboards.is_empty()
  decreases id

  if id != outer and shape.folders[id].parent is some(parent) {
    spares_dashboards(shape, emptied, parent, outer)
  }
}

// Marks the folders that hold a dashboard or a subfolder.
fn occupied(folders: [Folder]) -> List<Bool> {
  claim result.size == folders.size
  claim every id in 0..folders.size { result[id] == is_occupied(folders, id) }

  var marks = folders.map(folder => not folder.dashboards.is_empty())
  for folder in folders {
    if folder.parent is some(parent) { marks[parent] = true }
  }

  marks
}

// Pruning mustn't lose anything but plain settings that no dashboard uses. `link` is one that needs
// the folder.
fn reason_to_keep(folder: Folder, path: Str, link: Str?, is_working: Bool) -> Text? {
  claim (result is not none) == (has_keepsakes(folder) or link is not none or is_working)

  if folder.other_names.first() is some(name) { return "{tree_path.join(path, name)} is in it" }

  file = settings_file.path_in(path)
  for key, setting in folder.settings {
    if setting.is_locked { return "{file} locks {key}" }
  }

  if folder.text is some(text) and settings_file.has_comment(text) { return "{file} has a comment" }
  if link is some(name) { return "the link {name} leads to it or through it" }
  if not is_working { return none }
  "it's the working folder: run rehome from elsewhere to prune such a folder"
}

// Leaves out each folder that has a subfolder that stays.
fn without_holders(shape: Tree, take candidates: EmptiedFolders) -> EmptiedFolders {
  claim every id: Id {
    result.get(id)
      == if has_only_pruned_children(shape, result, id) { (old candidates).get(id) } else { none }
  }

  var is_holder = List.filled(shape.folders.size, false)
  for id, folder in reverse shape.folders {
    invariant every each in 0..is_holder.size {
      is_holder[each] == any child in id..is_holder.size {
        is_child(shape.folders, child, each)
          and (is_holder[child] or not is_pruned(candidates, child))
      }
    }

    parent = folder.parent else continue
    if is_holder[id] or not is_pruned(candidates, id) { is_holder[parent] = true }
  }

  candidates.retain((id, _) => not is_holder[id])
  candidates
}

// `needed` has the folders that a link needs, each with such a link's path. `working` is the
// working folder's path.
pub fn find(before: Tree, moved: Layout, needed: Map<Id, Text>, working: Text?) -> EmptiedFolders {
  claim every id: Id {
    result.has(id)
      == (is_vacated(before, moved, id) and has_only_pruned_children(moved.shape, result, id))
  }

  claim every id, folder in result {
    folder.path.bytes == path_of(moved.shape, id)
      and is_pruned(result, id)
        == not (has_keepsakes(moved.shape.folders[id]) or needed.has(id) or working == folder.path)
  }

  claim are_hollow(moved.shape, result)

  (was_occupied, paths) = (occupied(before.folders), moved.shape.paths())
  var candidates = EmptiedFolders()
  for id, folder in moved.shape.folders {
    invariant every each: Id {
      candidates.has(each) == (each < id and is_vacated(before, moved, each))
    }

    history = moved.histories[id]
    if folder.parent is none or history.is_moved or not was_occupied[history.origin] { continue }
    if not folder.dashboards.is_empty() { continue }
    why_kept = reason_to_keep(folder, paths[id], needed.get(id), working == paths[id])
    candidates[id] = Emptied { path: paths[id], why_kept }
  }

  without_holders(moved.shape, candidates)
}

// Corrects `planned` for the folders that turned out to have to stay. `kept` says why, by path.
pub fn keeping(shape: Tree, take planned: EmptiedFolders, kept: Map<Text, Text>) -> EmptiedFolders {
  // No folder is added, or pruned that was to be kept.
  claim every id, folder in result {
    (old planned).get(id) is some(was)
      and folder.path == was.path
      and folder.why_kept == (kept.get(was.path) else was.why_kept)
  }

  claim every id: Id {
    result.has(id) == ((old planned).has(id) and has_only_pruned_children(shape, result, id))
  }

  for _, edit folder in planned {
    if kept.get(folder.path) is some(reason) { folder.why_kept = reason }
  }

  without_holders(shape, planned)
}
