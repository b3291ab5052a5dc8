// Does a job on the disk, in a way that can be undone at any point.
//
// The job is saved in the journal's folder before anything else is touched, as the file `job`, and
// renaming that to `done` is what commits it. Until then, `undo` puts everything back, whether it's
// called after an error or by a later run after a crash. Callers have to hold the tree's lock.
//
// This module has the order of the work. In journal/, each kind of change has a module that makes
// and undoes it: file_edits, renames, mkdirs and prunes. They work through the open folders that
// the roster hands out, so a rename by somebody else can't send them astray. A module that keeps
// files in the journal's folder lists them at its top.
import io
import json
import ./journal/file_edits
import ./journal/job { Job }
import ./journal/mkdirs
import ./journal/originals
import ./journal/prunes
import ./journal/reading { read_saved }
import ./journal/renames
import ./journal/roster
import ./tree_path { journal_folder }

const job_path = "{journal_folder}/job"
const done_path = "{journal_folder}/done"

// Whether a job has begun, and has been neither committed nor undone.
pub fn is_pending(root: io.Folder) -> Bool { root.exists(job_path) }

// Does the job, but doesn't commit it. If this fails, call `undo`. Returns the folders that it
// couldn't prune, each with the reason.
pub fn apply(root: io.Folder, job: Job) -> Map<Text, Text> {
  file_edits.check_spare_names(root, job.edits)
  root.make_folders(journal_folder, mode: 0o700)
  var folders = roster.record(root, job)
  root.save(job_path, json.encode(job))

  file_edits.apply_early(root, folders, job)
  for step_number, step in job.steps {
    match step.from {
      some(from) => renames.apply(root, folders, step_number, from, step.to)
      none => mkdirs.apply(root, edit folders, step_number, step.to)
    }
  }

  file_edits.apply_late(root, folders, job)
  prunes.apply(root, edit folders, job)
}

// Fails if a program that had an original or a pruned folder open has since set the one's
// permissions, or saved in the other. A commit would lose track of that change.
pub fn check_untouched(root: io.Folder) {
  originals.check_all(root)
  prunes.check_still_empty(root)
}

// Makes the tree's present state final. If this fails, the job may or may not be committed.
pub fn commit(root: io.Folder) { root.rename(job_path, done_path) }

// Removes what a committed job has left behind.
pub fn clean_up(root: io.Folder) {
  // The originals mustn't go while a power cut could still bring the job back.
  root.sync(journal_folder)
  in_use = prunes.remove_empty(root)
  if not in_use.is_empty() {
    fail prunes.late_saves(root, in_use, read_saved<Job>(root, done_path))
  }

  root.remove_tree(journal_folder)
}

// Undoes the pending job, if there is one, and removes the journal. It's safe to run again after a
// failure or a crash. `working` is the working folder's path, if the job may have moved that.
pub fn undo(root: io.Folder, working: Text? = none) {
  if not root.exists(journal_folder) { return }

  if read_saved<Job>(root, job_path) is some(job) {
    root.sync(journal_folder)  // A killed run may have removed a mark without syncing.
    var folders = roster.resume(root, job, working)
    prunes.undo(root, edit folders, job)
    file_edits.undo_late(root, edit folders, job)
    for step_number, step in reverse job.steps {
      match step.from {
        some(from) => renames.undo(root, edit folders, step_number, from, step.to)
        none => mkdirs.undo(root, edit folders, step_number, step.to)
      }
    }

    file_edits.undo_early(root, edit folders, job)
    root.remove(job_path)
  }

  clean_up(root)
}
