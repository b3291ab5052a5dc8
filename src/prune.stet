// Decides which folders a list has emptied, and which of those have to stay.
import ./layout { Layout }
import ./settings_file
import ./tree { Folder, Id, Tree }

// A folder that the list has emptied, at its path after the moves. It's pruned unless it's kept.
pub data Emptied { path: Text, why_kept: Text? }

// By their Ids after the moves, and in that order.
pub type EmptiedFolders = Map<Id, Emptied>

pub fn is_pruned(emptied: EmptiedFolders, id: Id) -> Bool {
  emptied.get(id) is some(folder) and folder.why_kept is none
}

pub fn pruned_ids(emptied: EmptiedFolders) -> Set<Id> {
  Set.of(emptied.keys().filter(id => is_pruned(emptied, id)))
}

// Marks the folders that hold a dashboard or a subfolder.
fn occupied(folders: [Folder]) -> List<Bool> {
  var marks = folders.map(folder => not folder.dashboards.is_empty())
  for folder in folders {
    if folder.parent is some(parent) { marks[parent] = true }
  }

  marks
}

// Pruning mustn't lose anything but plain settings that no dashboard uses. `link` is one that needs
// the folder.
fn reason_to_keep(folder: Folder, path: Str, link: Str?) -> Text? {
  if folder.other_names.first() is some(name) { return "{tree.join(path, name)} is in it" }

  file = tree.join(path, settings_file.name)
  for key, setting in folder.settings {
    if setting.is_locked { return "{file} locks {key}" }
  }

  if folder.text is some(text) and settings_file.has_comment(text) { return "{file} has a comment" }
  link.map(name => "the link {name} leads to it or through it")
}

// Leaves out each folder that has a subfolder that stays.
fn without_holders(shape: Tree, take candidates: EmptiedFolders) -> EmptiedFolders {
  var is_holder = List.filled(shape.folders.size, false)
  for id, folder in reverse shape.folders {
    parent = folder.parent else continue
    if is_holder[id] or not is_pruned(candidates, id) { is_holder[parent] = true }
  }

  candidates.retain((id, _) => not is_holder[id])
  candidates
}

// `needed` has the folders that a link needs, each with such a link's path.
pub fn find(before: Tree, moved: Layout, needed: Map<Id, Text>) -> EmptiedFolders {
  (was_occupied, paths) = (occupied(before.folders), moved.shape.paths())
  var candidates = EmptiedFolders()
  for id, folder in moved.shape.folders {
    history = moved.histories[id]
    if folder.parent is none or history.is_moved or not was_occupied[history.origin] { continue }
    if not folder.dashboards.is_empty() { continue }
    why_kept = reason_to_keep(folder, paths[id], needed.get(id))
    candidates[id] = Emptied { path: paths[id], why_kept }
  }

  without_holders(moved.shape, candidates)
}

// Corrects `planned` for the folders that turned out to have to stay. `kept` says why, by path.
pub fn keeping(shape: Tree, take planned: EmptiedFolders, kept: Map<Text, Text>) -> EmptiedFolders {
  for _, edit folder in planned {
    if kept.get(folder.path) is some(reason) { folder.why_kept = reason }
  }

  without_holders(shape, planned)
}
