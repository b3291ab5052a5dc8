// Prunes folders, and brings them back. Until the job is committed, they wait in the journal:
//
//     pruned-N  the folder of prune N, which was renamed to here
//     file-N    that folder's settings file
//
// Such a folder is only ever removed while it's empty, and no other folder of the user's is put
// there, so removing the journal can't lose a dashboard.
import io
import ../settings_file
import ../tree_path { journal_folder }
import ./job { Job, Prune }
import ./obstacles { Obstacle, is_untouched }
import ./renames
import ./roster { Roster }

// What was saved in pruned folders too late for the move to notice. Each line says where a file is
// now, and where it was saved.
pub data LateSaves { lines: List<Text> }

pub LateSaves is Shown {
  fn text(self) -> Text {
    "these files were saved too late, so move them out of the journal:"
  }
}

fn pruned_path(prune_number: Int) -> Text { "{journal_folder}/pruned-{prune_number}" }
fn pruned_file_path(prune_number: Int) -> Text { "{journal_folder}/file-{prune_number}" }

// Renames a folder into the journal, so that an undo can bring back the very same one. Returns why
// it has to stay, if it does, and then it has to be brought back.
fn take_out(root: io.Folder, folders: Roster, job: Job, prune_number: Int) -> Text? {
  Prune { path, text } = job.prunes[prune_number]
  if root.list_names(path).first_where(name => name != settings_file.name) is some(name) {
    return "{tree_path.join(path, name)} is in it"
  }

  (folder_step, file_step) = job.prune_steps(prune_number)
  pruned = pruned_path(prune_number)
  renames.apply(root, folders, folder_step, path, pruned)
  if text is some(expected) {
    pruned_file = pruned_file_path(prune_number)
    renames.apply(root, folders, file_step, settings_file.path_in(pruned), pruned_file)
    if not is_untouched(root, pruned_file, expected) {
      return "another program is changing {settings_file.path_in(path)}"
    }
  }

  root.list_names(pruned).first().map(name => "{tree_path.join(path, name)} is in it")
}

// Undoes as much of a prune as was done.
fn bring_back(root: io.Folder, edit folders: Roster, job: Job, prune_number: Int) {
  (path, pruned) = (job.prunes[prune_number].path, pruned_path(prune_number))
  if root.exists(pruned) and root.exists(path) {
    fail Obstacle { message: "{path} has been made again since, so move it out of the way" }
  }

  (file, pruned_file) = (settings_file.path_in(pruned), pruned_file_path(prune_number))
  if root.stat(pruned_file) is some(first)
      and root.stat(file) is some(second)
      and not second.is_same_file(first) {
    saved = "a second {settings_file.name} was saved in {path}"
    fail Obstacle { message: "{saved}, and is now at {file}, so move that one away" }
  }

  (folder_step, file_step) = job.prune_steps(prune_number)
  renames.undo(root, edit folders, file_step, file, pruned_file)
  renames.undo(root, edit folders, folder_step, path, pruned)
}

// Returns why each folder that has to stay does, by its path.
pub fn apply(root: io.Folder, edit folders: Roster, job: Job) -> Map<Text, Text> {
  var kept = Map<Text, Text>()
  for prune_number, prune in job.prunes {
    why_kept = take_out(root, folders, job, prune_number) catch io.Error(e) {
      if e.reason is not (:denied | :busy | :read_only | :cross_device) { fail e }
      "it can't be removed: {e.reason}"
    }

    if why_kept is some(reason) {
      bring_back(root, edit folders, job, prune_number)
      kept[prune.path] = reason
    }
  }

  kept
}

pub fn undo(root: io.Folder, edit folders: Roster, job: Job) {
  for prune_number in reverse 0..job.prunes.size {
    bring_back(root, edit folders, job, prune_number)
  }
}

fn pruned_folders(root: io.Folder) -> List<Text> {
  root.list_names(journal_folder)
    .filter(name => name.starts_with("pruned-"))
    .map(name => "{journal_folder}/{name}")
}

// Fails unless the pruned folders are still empty. A program that was already in one can save
// there.
pub fn check_still_empty(root: io.Folder) {
  if pruned_folders(root).any(path => not root.list_names(path).is_empty()) {
    fail Obstacle { message: "another program is using a folder that was to be pruned" }
  }
}

// Removes the pruned folders for good, and returns those that aren't empty.
pub fn remove_empty(root: io.Folder) -> List<Text> {
  var in_use = List<Text>()
  for path in pruned_folders(root) {
    if not root.remove_folder_if_empty(path, durable: false) { in_use.push(path) }
  }

  in_use
}

// Lists what's in those. `done` is the committed job, which an earlier build didn't keep.
pub fn late_saves(root: io.Folder, in_use: [Text], done: Job?) -> LateSaves {
  var old_paths = Map<Text, Text>()
  if done is some(job) {
    for prune_number, prune in job.prunes { old_paths[pruned_path(prune_number)] = prune.path }
  }

  LateSaves {
    lines: in_use.flat_map(pruned => root.list_names(pruned).map(name => {
      "{pruned}/{name}, which was saved in {old_paths.get(pruned) else "a pruned folder"}"
    })),
  }
}
