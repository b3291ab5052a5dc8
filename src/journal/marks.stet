// Records how far a job has got. The file move-N says that step N has begun, and so that all the
// earlier ones have finished.
import io
import ../tree_path { journal_folder }

const prefix = "move-"

fn path_of(step_number: Int) -> Text { "{journal_folder}/{prefix}{step_number}" }

pub fn begin(root: io.Folder, step_number: Int) {
  _ = root.create_new(path_of(step_number), none)
  root.sync(journal_folder)
}

// Runs `undo` if the step has begun, and then removes its mark.
pub fn undo_if_begun<E>(root: io.Folder, step_number: Int, undo: fn() fails E) {
  if not root.exists(path_of(step_number)) { return }

  undo()
  root.remove(path_of(step_number))
}

pub fn last_begun(root: io.Folder) -> Int? {
  root.list_names(journal_folder).filter_map(name => name.strip_prefix(prefix)?.to_int()).max()
}
