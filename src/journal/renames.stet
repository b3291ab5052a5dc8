// Makes and undoes a step that moves a folder or a file.
import io
import ../new_folder
import ../tree_path { name_of, parent_of }
import ./marks
import ./obstacles { Obstacle, check_is_free }
import ./roster { Roster }
import ./timeline { stage_after, stage_before }

// Renames something from one open folder to another. `ours` is that thing, if it's a folder.
fn rename(source: io.Folder, from: Str, target: io.Folder, to: Str, ours: io.Folder?) {
  source.rename_new(name_of(from), name_of(to), into: target)

  // A rename takes whatever has the name by then. If ours is still here, that was somebody else's.
  meant = ours?.stat() else return
  if target.stat(name_of(to)) is some(moved)
      and not moved.is_same_file(meant)
      and source.list().any(entry => entry.stat.is_same_file(meant)) {
    target.rename_new(name_of(to), name_of(from), into: source)
    fail Obstacle { message: "another program has replaced {from}" }
  }
}

pub fn apply(root: io.Folder, folders: Roster, step_number: Int, from: Str, to: Str) {
  stage = stage_before(step_number)
  (source, target) = (folders.open(parent_of(from), stage), folders.open(parent_of(to), stage))

  // `undo` tells whether a marked move happened by which of the two names exists.
  if not source.exists(name_of(from)) { fail root.error(from, :missing) }
  check_is_free(target, name_of(to))
  marks.begin(root, step_number)
  ours: io.Folder? = if folders.knows(from, stage) { folders.open(from, stage) } else { none }
  rename(source, from, target, to, ours)
}

fn move_back(root: io.Folder, edit folders: Roster, step_number: Int, from: Str, to: Str) {
  (before, after) = (stage_before(step_number), stage_after(step_number))
  target = folders.reclaim(parent_of(to), before)
  source = folders.reclaim(parent_of(from), before)
  parents: List<Text> = [parent_of(from), parent_of(to)]
  is_known = folders.knows(from, before)
  rule = "what moved has to be at either {from} or {to}"
  match (source.stat(name_of(from)), target.stat(name_of(to))) {
    (none, some(_)) => {
      ours: io.Folder? = if is_known { folders.reclaim(to, after) } else { none }
      folders.check_can_rename(to)
      rename(target, to, source, from, ours)
    }
    // A killed run may have moved it back without syncing.
    (some(_), none) => root.sync_all(parents)
    // A crash in the middle of a file's rename can leave it with both names.
    (some(one), some(other)) if one.kind is not :folder and one.is_same_file(other) => {
      root.sync_all(parents)
      target.remove(name_of(to))
    }
    (some(_), some(_)) => fail Obstacle { message: "{rule}, and the other name free" }
    (none, none) => {
      if folders.find(from, before) is some(now) {
        fail Obstacle { message: "{rule}, but it has been renamed to {now}" }
      }

      if not folders.is_stand_in(target) {
        fail Obstacle { message: "{rule}, so put it back, or an empty one if it's deleted" }
      }

      // It was deleted with its parent, but earlier steps may need a folder in its place.
      if is_known { new_folder.make(source, name_of(from)) }
    }
  }

  if is_known { _ = folders.reclaim(from, before) }
}

pub fn undo(root: io.Folder, edit folders: Roster, step_number: Int, from: Str, to: Str) {
  marks.undo_if_begun(root, step_number, () => move_back(root, edit folders, step_number, from, to))
}
