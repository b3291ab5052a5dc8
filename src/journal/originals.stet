// Keeps the settings files that a job replaces or removes, and notices when somebody sets their
// permissions. It has these files in the journal:
//
//     old-N  the original file of edit N, which was renamed to here
//     modes  the permissions of each original, and of the file that replaces it
import io
import json { Json }
import ../permissions { Permissions }
import ../tree_path { journal_folder }
import ./obstacles { being_changed }
import ./reading { read_saved }

const modes_path = "{journal_folder}/modes"

pub fn path_of(edit_number: Int) -> Text { "{journal_folder}/old-{edit_number}" }

// The permissions that a file had when its draft was written, and those that the draft was given.
// Any others that either of them is found with were set by somebody else.
pub data Modes { path: Text, original: Permissions, draft: Permissions? }

data SavedModes { by_edit: Map<Int, Modes> }

SavedModes is Json {
  is_saved = true
  by_edit as "by_index"
}

pub fn save_modes(root: io.Folder, by_edit: Map<Int, Modes>) {
  root.save(modes_path, json.encode(SavedModes { by_edit }))
}

// By the edits' numbers.
pub fn saved_modes(root: io.Folder) -> Map<Int, Modes> {
  read_saved<SavedModes>(root, modes_path)?.by_edit else Map()
}

// Fails unless this original still has its permissions.
pub fn check(root: io.Folder, edit_number: Int, modes: Modes) {
  if permissions.of(root, path_of(edit_number)) != modes.original { fail being_changed(modes.path) }
}

pub fn check_all(root: io.Folder) {
  for edit_number, modes in saved_modes(root) { check(root, edit_number, modes) }
}

// If somebody has set the permissions of the new file, which is `name` in `home`, its original gets
// them. Returns false if it can't.
pub fn pass_on_permissions(
  root: io.Folder,
  home: io.Folder,
  name: Str,
  edit_number: Int,
  modes: Modes,
) -> Bool {
  permissions.of(home, name) == modes.draft
    or not root.exists(path_of(edit_number))
    or permissions.copy_to(home.open(name), root, path_of(edit_number))
}
