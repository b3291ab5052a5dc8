// Makes and undoes a step that makes a new folder.
import file_details
import io
import ../new_folder
import ../tree_path { name_of, parent_of }
import ./marks
import ./obstacles { Obstacle, check_is_free }
import ./roster { Roster }
import ./timeline { Stage, stage_after, stage_before }

// A new folder only gets its name once it has its permissions, and never takes over another.
fn draft_name(step_number: Int) -> Text { ".rehome-draft-{step_number}" }

pub fn apply(root: io.Folder, edit folders: Roster, step_number: Int, path: Str) {
  parent = folders.open(parent_of(path), stage_before(step_number))
  draft = draft_name(step_number)
  check_is_free(parent, draft)
  check_is_free(parent, name_of(path))
  marks.begin(root, step_number)
  new_folder.make(parent, draft)
  folders.add_made(step_number, parent.subfolder(draft))
  parent.rename_new(draft, name_of(path))
}

fn not_empty(path: Str) -> Obstacle {
  Obstacle { message: "something has been put in {path} since, so move it out of the way" }
}

// Removes a new folder that the job has given its name.
fn remove_made(edit folders: Roster, parent: io.Folder, path: Str, stage: Stage) {
  if folders.knows(path, stage) and not parent.exists(name_of(path)) {
    return folders.check_has_gone(path, stage)
  }

  ours = folders.reclaim(path, stage)
  if not parent.remove_folder_if_empty(name_of(path), durable: false) {
    _ = folders.reclaim(path, stage)
    fail not_empty(path)
  }

  // A removal too takes whatever has the name by then.
  is_linked = (file_details.metadata_of(ours).links > 0) catch _ { true }
  if is_linked { folders.check_has_gone(path, stage) }
}

fn remove_folder_or_draft(edit folders: Roster, step_number: Int, path: Str) {
  parent = folders.reclaim(parent_of(path), stage_before(step_number))
  draft = draft_name(step_number)
  new_folder.remove_mold(parent, draft)
  if parent.exists(draft) {
    // While the draft is there, whatever has the folder's name is somebody else's.
    folders.forget_made(step_number)
    if not parent.remove_folder_if_empty(draft, durable: false) {
      fail not_empty(tree_path.join(parent_of(path), draft))
    }
  } else if folders.was_made(step_number, parent, name_of(path)) {
    remove_made(edit folders, parent, path, stage_after(step_number))
  }

  parent.sync()  // A killed run may have removed it without syncing.
}

pub fn undo(root: io.Folder, edit folders: Roster, step_number: Int, path: Str) {
  marks.undo_if_begun(root, step_number, () => {
    remove_folder_or_draft(edit folders, step_number, path)
  })
}
