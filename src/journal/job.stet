// What a move has to change on the disk. The journal saves this, and a later release has to be able
// to undo it.
import json { Json }
import ../tree_path { name_of, parent_of }

// The paths are from before the moves, except for a late edit's own. A text of none means that
// there's no file.
pub data Edit {
  path: Text,
  old_text: Text?,
  new_text: Text?,
  permissions_from: Text? = none,  // whose mode, group, owner and ACL it takes, or else its own
}

pub fn Edit.folder(self) -> Str { parent_of(@path) }
pub fn Edit.name(self) -> Str { name_of(@path) }
pub fn Edit.source(self) -> Text { @permissions_from else @path }

// A rename. With no `from`, it makes a new folder.
pub data Step { from: Text?, to: Text }

// A folder to remove, and what its settings file should hold once the rest of the job is done.
pub data Prune { path: Text, text: Text? }

// The edits are made first, then the steps, then the late edits, which create the files in new
// folders. The prunes come last, with subfolders before their parents.
//
// Edits, steps and prunes each have numbers of their own, which count from 0. The late edits are
// numbered on from the others.
pub data Job {
  edits: List<Edit>,
  steps: List<Step>,
  late_edits: List<Edit> = [],
  prunes: List<Prune> = [],
}

pub Job is Json {
  is_saved = true
  steps as "renames"
}

// The late edits together have one more step number, after those of the list.
pub fn Job.late_step(self) -> Int { @steps.size }

// Each prune then has two: one for its folder, and then one for that folder's settings file.
pub fn Job.prune_steps(self, prune_number: Int) -> (Int, Int) {
  folder_step = @late_step() + 1 + 2 * prune_number
  (folder_step, folder_step + 1)
}
