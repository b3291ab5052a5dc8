// Lifts an override that all of a folder's subfolders share into that folder.
import ./layout { Layout }
import ./settings { locks }
import ./tree { AllValues, Id }

// Whether the folder's value for `key` is one that somebody chose, and a lift mustn't replace.
fn is_deliberate(moved: Layout, values: AllValues, id: Id, key: Text) -> Bool {
  claim if locks(moved.shape.folders[id].settings, key) { result }

  folder = moved.shape.folders[id]
  inherited = tree.inherited_from(values, folder.parent)
  moved.shape.find_lock(id, key) is not none
    or moved.histories[id].inherits_anew(key)
    or (folder.settings.has(key) and values[id].value.get(key) != inherited.value.get(key))
}

// Returns the keys that all of `children` would have to override in the same way.
fn shared_keys(moved: Layout, values: AllValues, id: Id, children: [Id]) -> List<Text> {
  [first, _, ..] = children else return []  // An only child shares with nobody.
  settings.differing_keys(values[id].value, values[first].value).keys().filter(key => {
    children.all(child => {
      values[child].value.get(key) == values[first].value.get(key)
        and not locks(moved.shape.folders[child].settings, key)
    })
  })
}

// Marks the folders whose subfolders the moves have changed.
fn affected_folders(moved: Layout) -> List<Bool> {
  var affected = moved.carried()
  for id, history in moved.histories {
    if history.has_lost_child { affected[id] = true }
    if history.is_moved and moved.shape.folders[id].parent is some(parent) {
      affected[parent] = true
    }
  }

  affected
}

// A lift never changes a value that a dashboard uses, or that a folder locks.
pub spec fn is_pinned(moved: Layout, id: Int, key: Text) -> Bool {
  folder = moved.shape.folders.get(id) else return false
  not folder.dashboards.is_empty() or locks(folder.settings, key)
}

// Changes the values of the folders that take an override, and marks in `to_tidy` the subfolders
// that no longer need it. It works from the bottom up, so an override can rise several levels.
pub fn lift_shared(moved: Layout, edit values: AllValues, edit to_tidy: List<Bool>) {
  claim values.size == (old values).size
  claim every id in 0..values.size {
    every key: Text {
      if is_pinned(moved, id, key) { values[id].value.get(key) == (old values)[id].value.get(key) }
    }
  }

  children = tree.children_of(moved.shape.folders)
  var affected = affected_folders(moved)
  for id, folder in reverse moved.shape.folders {
    // A dashboard beside the subfolders is a sibling that doesn't share the override.
    if not affected[id] or not folder.dashboards.is_empty() { continue }

    keys = shared_keys(moved, values, id, children[id])
      .filter(key => not is_deliberate(moved, values, id, key))
    if keys.is_empty() { continue }

    var lifted = copy values[id].value
    for key in keys {
      settings.set_value(edit lifted, key, values[children[id][0]].value.get(key))
    }

    values[id] = Frozen.of(lifted)
    for child in children[id] { to_tidy[child] = true }
    if folder.parent is some(parent) { affected[parent] = true }
  }
}
