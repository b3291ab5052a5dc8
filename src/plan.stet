// Decides what each folder's settings have to be after the moves.
//
// It first works out the values that should be in effect in every folder, and only then derives the
// overrides from those. So a list is judged by the tree that it ends with, and a folder that passes
// through somewhere picks nothing up there.
import ./layout { History, Layout }
import ./lift
import ./settings { Settings, Values, locks }
import ./tree { AllValues, Folder, Id, Tree }

// A folder would have another value for `key` than the one that `locker` has locked. They're the
// same folder if it was told to inherit a key that it locks.
pub data BreaksLock { folder: Id, key: Text, locker: Id, locked: Text?, wanted: Text? }

// Whether folder `id` is still in the folder that it began in, wherever that one has gone.
fn keeps_parent(before: Tree, moved: Layout, id: Id) -> Bool {
  old_parent = before.folders[moved.histories[id].origin].parent
  parent = moved.shape.folders[id].parent else return old_parent is none
  old_parent == moved.histories[parent].origin
}

// Returns `kept`, but with the inherited value for each key that the folder inherits anew.
fn inherit_anew(kept: Values, inherited: Values, history: History) -> Values {
  var values = copy kept
  for key in settings.differing_keys(kept, inherited) {
    if history.inherits_anew(key) { settings.set_value(edit values, key, inherited.get(key)) }
  }

  values
}

// Returns the values that should be in effect in each folder after the moves.
fn wanted_values(before: Tree, old_values: AllValues, moved: Layout) -> AllValues {
  var values = AllValues()
  for id, folder in moved.shape.folders {
    history = moved.histories[id]
    own = before.folders[history.origin].settings
    inherited = tree.inherited_from(values, folder.parent)

    // A folder that's carried along follows its parent, which may be inheriting something anew.
    kept = if keeps_parent(before, moved, id) {
      tree.apply_shared(inherited, own)
    } else {
      old_values[history.origin]
    }

    wanted = if history.inherit.is_empty() {
      kept
    } else {
      Frozen.of(inherit_anew(kept.value, inherited.value, history))
    }

    for key, setting in own {
      if setting.is_locked and wanted.value.get(key) != setting.value {
        value = wanted.value.get(key)
        fail BreaksLock { folder: id, key, locker: id, locked: setting.value, wanted: value }
      }
    }

    values.push(wanted)
  }

  values
}

// Gives each folder the settings that put `wanted` into effect. One that isn't marked in `to_tidy`
// keeps its file as it is, if that still gives the right values.
fn settle(shape: Tree, wanted: AllValues, to_tidy: [Bool]) -> Tree {
  var folders = List<Folder>()
  for id, folder in shape.folders {
    inherited = tree.inherited_from(wanted, folder.parent)
    is_right = tree.apply_shared(inherited, folder.settings).value == wanted[id].value
    own = if is_right and not to_tidy[id] {
      folder.settings
    } else {
      settings.fewest_overrides(inherited.value, wanted[id].value, folder.settings)
    }

    folders.push(Folder { ..folder, settings: own })
  }

  Tree { folders }
}

// Returns the tree as it should be after the moves, with the same Ids as `moved`.
pub fn make(before: Tree, moved: Layout) -> Tree {
  var wanted = wanted_values(before, before.resolve(), moved)
  var to_tidy = moved.carried()
  lift.lift_shared(moved, edit wanted, edit to_tidy)
  after = settle(moved.shape, wanted, to_tidy)
  if after.lock_conflict() is some(conflict) {
    fail BreaksLock {
      folder: conflict.folder,
      key: conflict.key,
      locker: conflict.locker,
      locked: wanted[conflict.locker].value.get(conflict.key),
      wanted: wanted[conflict.folder].value.get(conflict.key),
    }
  }

  after
}
