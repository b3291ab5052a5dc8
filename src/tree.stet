// A tree of folders in memory, and the values that are in effect in each.
import system { FileTime }
import ./settings { Settings, Values, locks, overridden }
import ./tree_path

// A folder's position in its tree's list.
pub type Id = Size

pub const top: Id = 0

// A link can only be pointed elsewhere by making it again, which gives it a new time.
pub type Dashboard = file | link(made: FileTime)

// One folder's dashboards, by name. The trees before and after the moves share most of these.
pub type Dashboards = Frozen<Map<Text, Dashboard>>

pub data Folder {
  name: Text,
  parent: Id?,
  settings: Settings,
  text: Text?,  // what its settings file held when it was read, if it had one
  dashboards: Dashboards,
  other_names: List<Text>,  // of the other things in it, apart from its subfolders
}

// Parents come before their children, so one pass down the list visits the tree from the top.
pub data Tree { folders: List<Folder> }
  where every id, folder in folders {
    if folder.parent is some(parent) { parent < id }
  }

// The values in effect in each folder, by Id. Folders that change nothing share their parent's.
pub type AllValues = List<Frozen<Values>>

// The value of `key` for the dashboards in folder `id`: the nearest line about it, going up.
pub spec fn effective(tree: Tree, id: Int, key: Text) -> Text? {
  decreases id

  folder = tree.folders.get(id) else return none
  inherited = if folder.parent is some(parent) { effective(tree, parent, key) } else { none }
  overridden(inherited, folder.settings, key)
}

// Whether folder `id` is `outer`, or is somewhere below it.
pub spec fn is_within(tree: Tree, id: Int, outer: Int) -> Bool {
  decreases id

  folder = tree.folders.get(id) else return false
  id == outer or (folder.parent is some(parent) and is_within(tree, parent, outer))
}

// Whether folder `id` is bound by a lock on `key` in folder `locker`.
pub spec fn is_locked_by(tree: Tree, id: Int, key: Text, locker: Int) -> Bool {
  folder = tree.folders.get(locker) else return false
  is_within(tree, id, locker) and locks(folder.settings, key)
}

// A path, as the names in it.
pub type Route = [[u8]]

pub spec fn route(tree: Tree, id: Int) -> Route {
  decreases id

  folder = tree.folders.get(id) else return []
  parent = folder.parent else return []
  route(tree, parent) + [folder.name.bytes]
}

// The values that a folder with this parent inherits.
pub fn inherited_from(values: [Frozen<Values>], parent: Id?) -> Frozen<Values> {
  if parent is some(id) { values[id] } else { Frozen.of(Values()) }
}

// Like `settings.apply`, but shares the inherited values where it can.
pub fn apply_shared(inherited: Frozen<Values>, own: Settings) -> Frozen<Values> {
  claim every key: Text {
    result.value.get(key) == overridden(inherited.value.get(key), own, key)
  }

  if own.is_empty() { inherited } else { Frozen.of(settings.apply(inherited.value, own)) }
}

pub fn Tree.resolve(self) -> AllValues {
  claim result.size == @folders.size
  claim every id in 0..result.size {
    every key: Text { result[id].value.get(key) == effective(self, id, key) }
  }

  var values = AllValues()
  for id, folder in @folders {
    invariant values.size == id
    invariant every done in 0..id {
      every key: Text { values[done].value.get(key) == effective(self, done, key) }
    }

    values.push(apply_shared(inherited_from(values, folder.parent), folder.settings))
  }

  values
}

// The nearest folder that locks `key`, starting at folder `id` and going up.
pub spec fn nearest_lock(tree: Tree, id: Int, key: Text) -> Int? {
  decreases id
  claim if result is some(locker) {
    0 <= locker <= id < tree.folders.size and locks(tree.folders[locker].settings, key)
  }

  claim if result is some(locker) { is_within(tree, id, locker) }

  folder = tree.folders.get(id) else return none
  if locks(folder.settings, key) { return id }
  if folder.parent is some(parent) { nearest_lock(tree, parent, key) } else { none }
}

// No folder has a line about `key` that differs from the nearest lock above it.
spec fn agrees_with_lock(tree: Tree, id: Int, key: Text) -> Bool {
  folder = tree.folders.get(id) else return true
  setting = folder.settings.get(key) else return true
  parent = folder.parent else return true
  locker = nearest_lock(tree, parent, key) else return true
  setting.value == effective(tree, locker, key)
}

// Every folder has the value that any folder above it locks.
pub spec fn obeys_locks(tree: Tree) -> Bool {
  every id in 0..tree.folders.size {
    every outer in 0..tree.folders.size {
      every key: Text {
        if is_within(tree, id, outer) and locks(tree.folders[outer].settings, key) {
          effective(tree, id, key) == effective(tree, outer, key)
        }
      }
    }
  }
}

proof fn lock_reaches_down(tree: Tree, id: Int, outer: Int, key: Text) {
  require every each in 0..tree.folders.size { agrees_with_lock(tree, each, key) }
  require 0 <= outer < tree.folders.size
  require is_within(tree, id, outer) and locks(tree.folders[outer].settings, key)
  claim effective(tree, id, key) == effective(tree, outer, key)
  claim nearest_lock(tree, id, key) is some(locker)
    and effective(tree, locker, key) == effective(tree, outer, key)
  decreases id

  if id != outer and tree.folders[id].parent is some(parent) {
    lock_reaches_down(tree, parent, outer, key)
  }
}

// Returns the nearest folder that locks `key`, starting at `from` and going up.
pub fn Tree.find_lock(self, from: Id?, key: Str) -> Id? {
  claim result == if from is some(id) { nearest_lock(self, id, key) } else { none }

  var at = from
  while at is some(id) {
    invariant (if at is some(here) { nearest_lock(self, here, key) } else { none })
      == (if from is some(start) { nearest_lock(self, start, key) } else { none })

    if locks(@folders[id].settings, key) { return id }
    at = @folders[id].parent
  }

  none
}

// Whether `outer` is the first folder, from `id` up, that has a settings file or is the top.
pub spec fn is_nearest_file(tree: Tree, id: Int, outer: Int) -> Bool {
  folder = tree.folders.get(outer) else return false
  is_within(tree, id, outer)
    and (folder.text is not none or folder.parent is none)
    and every other, above in tree.folders {
      if is_within(tree, id, other) and above.text is not none { is_within(tree, outer, other) }
    }
}

// Returns the nearest folder with a settings file, starting at `id` and going up to the top.
pub fn Tree.find_file(self, id: Id) -> Id {
  require id < @folders.size
  claim is_nearest_file(self, id, result)

  var at = id
  while @folders[at].text is none and @folders[at].parent is some(parent) { at = parent }

  at
}

// `folder` has another value for `key` than the one that `locker`, above it, has locked.
pub data LockConflict { folder: Id, key: Text, locker: Id }

pub fn Tree.lock_conflict(self) -> LockConflict? {
  claim if result is none { obeys_locks(self) }
  claim if result is some(found) {
    effective(self, found.folder, found.key) != effective(self, found.locker, found.key)
  }

  claim if result is some(found) { is_locked_by(self, found.folder, found.key, found.locker) }

  for id, folder in @folders {
    invariant every done in 0..id {
      every key: Text { agrees_with_lock(self, done, key) }
    }

    for key, setting in folder.settings {
      invariant every done: Text { _rest.has(done) or agrees_with_lock(self, id, done) }

      locker = @find_lock(folder.parent, key) else continue
      if setting.value != @folders[locker].settings[key].value {
        return LockConflict { folder: id, key, locker }
      }
    }
  }

  prove every id in 0..@folders.size {
    every outer in 0..@folders.size {
      every key: Text {
        if is_within(self, id, outer) and locks(@folders[outer].settings, key) {
          effective(self, id, key) == effective(self, outer, key)
        }
      }
    }
  } by {
    if is_within(self, id, outer) and locks(@folders[outer].settings, key) {
      lock_reaches_down(self, id, outer, key)
    }
  }

  none
}

pub spec fn is_child(folders: [Folder], child: Int, id: Int) -> Bool {
  folders.get(child) is some(folder) and folder.parent is some(parent) and parent == id
}

// Lists each folder's subfolders.
pub fn children_of(folders: [Folder]) -> List<List<Id>> {
  claim result.size == folders.size
  claim every id in 0..folders.size {
    every child: Id {
      result[id].count_of(child) == if is_child(folders, child, id) { 1 } else { 0 }
    }
  }

  var children = List.filled(folders.size, List<Id>())
  for id, folder in folders {
    if folder.parent is some(parent) { children[parent].push(id) }
  }

  children
}

// What `tree_path.join` should return.
pub spec fn joined(folder_path: [u8], name: [u8]) -> [u8] {
  if folder_path.is_empty() { name } else { folder_path + ['/'] + name }
}

pub spec fn path_of(tree: Tree, id: Int) -> [u8] {
  decreases id

  folder = tree.folders.get(id) else return []
  parent = folder.parent else return []
  joined(path_of(tree, parent), folder.name.bytes)
}

pub fn Tree.paths(self) -> List<Text> {
  claim result.size == @folders.size
  claim every id, path in result { path.bytes == path_of(self, id) }

  var paths = List<Text>()
  for folder in @folders {
    paths.push(
      if folder.parent is some(parent) { tree_path.join(paths[parent], folder.name) } else { "" }
    )
  }

  paths
}

// Whether two folders have the same path, settings, dashboards, links and effective values.
pub spec fn are_twins(tree: Tree, id: Int, other: Tree, other_id: Int) -> Bool {
  ours = tree.folders.get(id) else return false
  theirs = other.folders.get(other_id) else return false
  route(tree, id) == route(other, other_id)
    and ours.settings == theirs.settings
    and ours.dashboards == theirs.dashboards
    and every key: Text { effective(tree, id, key) == effective(other, other_id, key) }
}

// Whether `other` has a twin of each of these folders that isn't `gone`, and no more than those.
pub spec fn Tree.is_matched_by(self, other: Tree, gone: Set<Id>) -> Bool {
  @folders.size == other.folders.size + gone.size and every id in 0..@folders.size {
    gone.has(id) or any twin in 0..other.folders.size { are_twins(self, id, other, twin) }
  }
}

// Whether both trees have the same folders, with the same settings, dashboards and links in each.
// Those of this tree's folders that are `gone` have to be missing from the other.
pub fn Tree.is_same_as(self, other: Tree, gone: Set<Id> = Set()) -> Bool {
  claim if result { @is_matched_by(other, gone) }

  var ids = Map<(Id?, Text), Id>()
  for id, folder in other.folders {
    invariant every place, found in ids {
      found < id and other.folders[found].parent == place.0 and other.folders[found].name == place.1
    }

    ids[(folder.parent, folder.name)] = id
  }

  var twins = List<Id>()
  for id, ours in @folders {
    invariant twins.size == id
    invariant every done in 0..id {
      if gone.has(done) {
        twins[done] == other.folders.size
      } else {
        are_twins(self, done, other, twins[done])
      }
    }

    if gone.has(id) {
      twins.push(other.folders.size)  // This is nobody's parent, so nothing below it has a twin.
      continue
    }

    twin = ids.get((ours.parent.map(parent => twins[parent]), ours.name)) else return false
    theirs = other.folders[twin]
    if ours.settings != theirs.settings or ours.dashboards != theirs.dashboards { return false }
    twins.push(twin)
  }

  @folders.size == other.folders.size + gone.size
}
