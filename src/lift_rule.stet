// Which lifts are due, as NOTES.md has it. Only claims use this, and lift.stet is proved to agree.
import ./layout { Layout }
import ./plan { intended }
import ./settings { locks }
import ./tree { Tree, is_child, nearest_lock }

// The value that `key` should have in folder `id` once the lifts are made.
pub spec fn lifted(before: Tree, moved: Layout, id: Int, key: Text) -> Text? {
  decreases (max(moved.histories.size - id, 0), 2)

  first = moved.shape.folders.find_where(folder => folder.parent is some(parent) and parent == id)
  if first is some(child) and is_due(before, moved, id, key) {
    lifted(before, moved, child, key)
  } else {
    intended(before, moved, id, key)
  }
}

// A lift is due where the moves reach, unless a dashboard or somebody's choice is in the way.
pub spec fn is_due(before: Tree, moved: Layout, id: Int, key: Text) -> Bool {
  decreases (max(moved.histories.size - id, 0), 1)

  folder = moved.shape.folders.get(id) else return false
  inherited = if folder.parent is some(parent) {
    intended(before, moved, parent, key)
  } else {
    none
  }

  is_tried(before, moved, id)
    and is_shared(before, moved, id, key)
    and folder.dashboards.is_empty()
    and nearest_lock(moved.shape, id, key) is none
    and not moved.histories[id].inherits_anew(key)
    and (not folder.settings.has(key) or intended(before, moved, id, key) == inherited)
}

// Whether the folder has two or more subfolders, which would all override `key` in the same way,
// with no lock.
pub spec fn is_shared(before: Tree, moved: Layout, id: Int, key: Text) -> Bool {
  decreases (max(moved.histories.size - id, 0), 0)

  folders = moved.shape.folders
  (any one in 0..folders.size {
    any other in 0..one { is_child(folders, one, id) and is_child(folders, other, id) }
  })
    and every one in 0..folders.size {
      every other in 0..folders.size {
        if is_child(folders, one, id) and is_child(folders, other, id) {
          lifted(before, moved, one, key) == lifted(before, moved, other, key)
            and lifted(before, moved, one, key) != intended(before, moved, id, key)
            and not locks(folders[one].settings, key)
        }
      }
    }
}

// Lifts are tried in what moves, in its old and new parents, and above a folder that took one.
pub spec fn is_tried(before: Tree, moved: Layout, id: Int) -> Bool {
  decreases (max(moved.histories.size - id, 0), 0)

  is_affected(moved, id) or any child in 0..moved.histories.size {
    is_child(moved.shape.folders, child, id) and takes_a_lift(before, moved, child)
  }
}

pub spec fn takes_a_lift(before: Tree, moved: Layout, id: Int) -> Bool {
  decreases (max(moved.histories.size - id, 0), 2)

  any key: Text { is_due(before, moved, id, key) }
}

// Whether the folder is new, moves or is carried along, gains a subfolder, or loses a subfolder or
// a dashboard.
pub spec fn is_affected(moved: Layout, id: Int) -> Bool {
  history = moved.histories.get(id) else return false
  moved.is_carried(id) or history.has_lost_child or any child in 0..moved.histories.size {
    is_child(moved.shape.folders, child, id) and moved.histories[child].is_moved
  }
}
