// Changes settings files, makes folders, moves things and prunes folders, in a way that can be
// undone at any point.
//
// The job is saved in the journal's folder before anything else is touched, and renaming it there
// is what commits it. Until then, `undo` puts everything back, whether it's called after an error
// or by a later run after a crash. The journal's folder holds:
//
//     job       what's being done
//     done      the same, once it's committed
//     old-N     the original of the Nth settings file, which was renamed to here
//     modes     the permissions of each original, and of the file that replaces it
//
// The modules in journal/ keep files there too. Changes are made through the open folders that the
// roster hands out, so a rename by somebody else can't send them astray.
//
// Callers have to hold the tree's lock.
import io
import json { Json }
import ./journal/job { Edit, Job }
import ./journal/marks
import ./journal/mkdirs
import ./journal/obstacles { Obstacle, being_changed, check_is_free, is_untouched }
import ./journal/prunes
import ./journal/reading { read_if_present, read_saved }
import ./journal/renames
import ./journal/roster { Roster }
import ./journal/timeline { Stage, Timeline, first_stage, last_stage }
import ./permissions { Permissions }
import ./tree_path

const folder = tree_path.journal_folder
const job_path = ".rehome-journal/job"
const done_path = ".rehome-journal/done"
const modes_path = ".rehome-journal/modes"

// The permissions that a file had when its draft was written, and those that the draft was given.
// Any others that either of them is found with were set by somebody else.
data Modes { path: Text, original: Permissions, draft: Permissions? }

// By the edits' numbers.
data SavedModes { by_edit: Map<Int, Modes> }

SavedModes is Json {
  is_saved = true
  by_edit as "by_index"
}

fn original_path(edit_number: Int) -> Text { "{folder}/old-{edit_number}" }

// A draft is made beside its file, so that it's never on another disk.
fn draft_name(change: Edit) -> Text { "{change.name()}.rehome-draft" }

// Where an undo puts the new file while it checks it. That's never on another disk.
fn aside_name(change: Edit) -> Text { "{change.name()}.rehome-aside" }

fn edited_folders(edits: [Edit]) -> List<Text> { edits.map(each => Text(each.folder())) + [folder] }

// The edits that are made together at one stage. They're numbered on from `first_number`.
data Batch { edits: [Edit], first_number: Int, stage: Stage }

fn early_batch(job: Job) -> Batch {
  Batch { edits: job.edits, first_number: 0, stage: first_stage }
}

fn late_batch(job: Job) -> Batch {
  Batch { edits: job.late_edits, first_number: job.edits.size, stage: last_stage(job) }
}

// Writes a new file in `home`, with the permissions of `source`.
fn write_like(root: io.Folder, source: Str, home: io.Folder, name: Str, text: Str) {
  was = root.stat(source)

  // The mode only applies if the source has gone, and then the file isn't used.
  root.stage(source, text, at: name, mode: 0o600, durable: false, drafts: home)
  if was is none or root.stat(source) != was { fail being_changed(source) }
}

// Writes the draft, unless the file is to be removed. Returns none if there's no file yet.
fn prepare(root: io.Folder, home: io.Folder, change: Edit) -> Modes? {
  original = permissions.of(home, change.name())
  if change.new_text is some(text) {
    write_like(root, change.source(), home, draft_name(change), text)
  }

  if change.old_text is none { return none }
  Modes {
    path: change.path,
    original: original else fail being_changed(change.path),
    draft: permissions.of(home, draft_name(change)),
  }
}

fn check_original(root: io.Folder, edit_number: Int, modes: Modes) {
  if permissions.of(root, original_path(edit_number)) != modes.original {
    fail being_changed(modes.path)
  }
}

fn replace_file(root: io.Folder, home: io.Folder, edit_number: Int, change: Edit, modes: Modes?) {
  if change.old_text is some(text) {
    original = original_path(edit_number)
    home.rename_new(change.name(), original, durable: false, into: root)
    if not is_untouched(root, original, text) { fail being_changed(change.path) }
    if modes is some(expected) { check_original(root, edit_number, expected) }
  }

  if change.new_text is not none {
    home.rename_new(draft_name(change), change.name(), durable: false)
  }
}

// `undo` takes whatever has these names for its own, so nothing of the user's may have one.
fn check_spare_names(root: io.Folder, edits: [Edit]) {
  for change in edits {
    check_is_free(root, tree_path.join(change.folder(), draft_name(change)))
    check_is_free(root, tree_path.join(change.folder(), aside_name(change)))
  }
}

fn replace_files(root: io.Folder, folders: Roster, batch: Batch) {
  var drafts = List<Text>(), modes = Map<Int, Modes>()
  for at, change in batch.edits {
    home = folders.open(change.folder(), batch.stage)
    if prepare(root, home, change) is some(found) { modes[batch.first_number + at] = found }
    if change.new_text is not none {
      drafts.push(tree_path.join(change.folder(), draft_name(change)))
    }
  }

  // Late edits have no originals, so this is only saved once.
  if not modes.is_empty() {
    root.save(modes_path, json.encode(SavedModes { by_edit: modes }))
  }

  root.sync_all(drafts)
  for at, change in batch.edits {
    (home, edit_number) = (folders.open(change.folder(), batch.stage), batch.first_number + at)
    replace_file(root, home, edit_number, change, modes.get(edit_number))
  }

  root.sync_all(edited_folders(batch.edits))
}

// The late edits, with the paths that their sources of permissions have by then. A copy of those
// made earlier wouldn't do, since the user may not be able to give a file in the journal its group.
fn with_moved_sources(job: Job, timeline: Timeline) -> List<Edit> {
  var originals = Map<Text, Text>()
  for edit_number, change in job.edits { originals[change.path] = original_path(edit_number) }

  job.late_edits.map(change => Edit {
    ..change,
    permissions_from: originals.get(change.source()) else timeline.last_path(change.source()),
  })
}

// Does the job, but doesn't commit it. If this fails, call `undo`. Returns the folders that it
// couldn't prune, each with the reason.
pub fn apply(root: io.Folder, job: Job) -> Map<Text, Text> {
  check_spare_names(root, job.edits)
  root.make_folders(folder, mode: 0o700)
  var folders = roster.record(root, job)
  root.save(job_path, json.encode(job))

  replace_files(root, folders, early_batch(job))
  for step_number, step in job.steps {
    match step.from {
      some(from) => renames.apply(root, folders, step_number, from, step.to)
      none => mkdirs.apply(root, edit folders, step_number, step.to)
    }
  }

  if not job.late_edits.is_empty() {
    late_edits = with_moved_sources(job, folders.timeline)
    check_spare_names(root, late_edits)
    marks.begin(root, job.late_step())
    replace_files(root, folders, Batch { ..late_batch(job), edits: late_edits })
  }

  prunes.apply(root, edit folders, job)
}

fn saved_modes(root: io.Folder) -> Map<Int, Modes> {
  read_saved<SavedModes>(root, modes_path)?.by_edit else Map()
}

// Fails if a program has changed what the journal holds, through a file or a folder that it had
// open. The commit would lose that change.
pub fn check_untouched(root: io.Folder) {
  for edit_number, modes in saved_modes(root) { check_original(root, edit_number, modes) }
  prunes.check_still_empty(root)
}

// Makes the tree's present state final. If this fails, the job may or may not be committed.
pub fn commit(root: io.Folder) { root.rename(job_path, done_path) }

// Removes what a committed job has left behind.
pub fn clean_up(root: io.Folder) {
  // The originals mustn't go while a power cut could still bring the job back.
  root.sync(folder)
  in_use = prunes.remove_empty(root)
  if not in_use.is_empty() {
    fail prunes.late_saves(root, in_use, read_saved<Job>(root, done_path))
  }

  root.remove_tree(folder)
}

// Whether a job has begun, and has been neither committed nor undone.
pub fn is_pending(root: io.Folder) -> Bool { root.exists(job_path) }

fn edited_since(change: Edit) -> Obstacle {
  Obstacle { message: "{change.path} has been edited since, so move it out of the way" }
}

// If somebody has set the permissions of the new file, which is at `aside`, its original gets them.
// Returns false if it can't.
fn pass_on_permissions(
  root: io.Folder,
  home: io.Folder,
  aside: Str,
  edit_number: Int,
  modes: Modes,
) -> Bool {
  permissions.of(home, aside) == modes.draft
    or not root.exists(original_path(edit_number))
    or permissions.copy_to(home.open(aside), root, original_path(edit_number))
}

// Removes the new file if it has been set aside, or puts it back if that would lose a change.
fn discard_set_aside(
  root: io.Folder,
  home: io.Folder,
  edit_number: Int,
  change: Edit,
  modes: Modes?,
) {
  aside = aside_name(change)
  text = change.new_text else return
  if not home.exists(aside) { return }

  if not is_untouched(home, aside, text) {
    home.rename_new(aside, change.name())
    fail edited_since(change)
  }

  if modes is some(given) and not pass_on_permissions(root, home, aside, edit_number, given) {
    home.rename_new(aside, change.name())
    message = "{change.path} has new permissions that its original can't take, so move it away"
    fail Obstacle { message }
  }

  home.remove(aside, durable: false)
}

fn restore_file(root: io.Folder, home: io.Folder, edit_number: Int, change: Edit, modes: Modes?) {
  discard_set_aside(root, home, edit_number, change, modes)  // A killed undo may have left it.
  has_draft = home.exists(draft_name(change))
  if has_draft { home.remove(draft_name(change), durable: false) }

  is_created = change.old_text is none
  original = original_path(edit_number)
  if not is_created and not root.exists(original) { return }

  current = read_if_present(home, change.name())
  if is_written(change, current) {
    home.rename_new(change.name(), aside_name(change), durable: false)
    discard_set_aside(root, home, edit_number, change, modes)
  } else if current is not none {
    // Unless it was there before ours, it may be ours with an edit. Our overrides in it would then
    // change the old tree.
    if is_created and has_draft { return }
    if current != read_if_present(root, original) { fail edited_since(change) }
    home.sync(change.name())  // Somebody has put a copy of the original back.
    return
  }

  if is_created { return }
  root.rename_new(original, change.name(), durable: false, into: home) catch e {
    if e.reason is :exists { fail edited_since(change) }
    fail e
  }
}

fn restore_files(root: io.Folder, edit folders: Roster, batch: Batch) {
  modes = saved_modes(root)
  for at, change in batch.edits {
    (home, edit_number) = (folders.reclaim(change.folder(), batch.stage), batch.first_number + at)
    restore_file(root, home, edit_number, change, modes.get(edit_number))
  }

  root.sync_all(edited_folders(batch.edits))
}

// Whether a file holds just what this edit wrote.
fn is_written(change: Edit, contents: List<u8>?) -> Bool {
  change.new_text is some(text) and contents is some(bytes) and bytes == text.bytes
}

// An earlier build didn't note its new folders, but each was made if a later step has begun. The
// undo will remove that step's mark first.
fn note_made_folders(root: io.Folder, folders: Roster, job: Job) {
  last = marks.last_begun(root) else return
  for step_number, step in job.steps {
    if step.from is none and step_number < last { folders.note_made(step_number) }
  }
}

// Undoes the pending job, if there is one, and removes the journal. It's safe to run again after a
// failure or a crash. `working` is the working folder's path, if the job may have moved that.
pub fn undo(root: io.Folder, working: Text? = none) {
  if not root.exists(folder) { return }

  if read_saved<Job>(root, job_path) is some(job) {
    var folders = roster.load(root, job, working)

    // A killed run may have removed a mark without syncing.
    root.sync(folder)
    if folders.goes_by_names { note_made_folders(root, folders, job) }
    prunes.undo(root, edit folders, job)
    marks.undo_if_begun(
      root,
      job.late_step(),
      () => restore_files(root, edit folders, late_batch(job)),
    )
    for step_number, step in reverse job.steps {
      match step.from {
        some(from) => renames.undo(root, edit folders, step_number, from, step.to)
        none => mkdirs.undo(root, edit folders, step_number, step.to)
      }
    }

    restore_files(root, edit folders, early_batch(job))
    root.remove(job_path)
  }

  clean_up(root)
}
