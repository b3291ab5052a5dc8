// Creates, rewrites and removes settings files, and restores them. A new file is written as a
// draft, and takes its name once the original has been renamed into the journal.
import io
import ../permissions
import ../tree_path { journal_folder }
import ./job { Edit, Job }
import ./marks
import ./obstacles { Obstacle, being_changed, check_is_free, is_untouched }
import ./originals { Modes }
import ./reading { read_if_present }
import ./roster { Roster }
import ./timeline { Stage, Timeline, first_stage, last_stage }

// A draft is made beside its file, so that it's never on another disk.
fn draft_name(change: Edit) -> Text { "{change.name()}.rehome-draft" }

// Where an undo sets the new file aside while it checks it. That's never on another disk.
fn aside_name(change: Edit) -> Text { "{change.name()}.rehome-aside" }

// The edits that are made together at one stage. They're numbered on from `first_number`.
data Batch { edits: [Edit], first_number: Int, stage: Stage }

fn early_batch(job: Job) -> Batch {
  Batch { edits: job.edits, first_number: 0, stage: first_stage }
}

fn late_batch(job: Job) -> Batch {
  Batch { edits: job.late_edits, first_number: job.edits.size, stage: last_stage(job) }
}

fn edited_folders(edits: [Edit]) -> List<Text> {
  edits.map(each => Text(each.folder())) + [journal_folder]
}

// An undo takes whatever has these names for its own, so nothing of the user's may have one.
pub fn check_spare_names(root: io.Folder, edits: [Edit]) {
  for change in edits {
    check_is_free(root, tree_path.join(change.folder(), draft_name(change)))
    check_is_free(root, tree_path.join(change.folder(), aside_name(change)))
  }
}

// Writes a new file in `home`, with the permissions of `source`.
fn write_like(root: io.Folder, source: Str, home: io.Folder, name: Str, text: Str) {
  was = root.stat(source)

  // The mode only applies if the source has gone, and then the file isn't used.
  root.stage(source, text, at: name, mode: 0o600, durable: false, drafts: home)
  if was is none or root.stat(source) != was { fail being_changed(source) }
}

// Writes the draft, unless the file is to be removed. Returns none if there's no file yet.
fn prepare(root: io.Folder, home: io.Folder, change: Edit) -> Modes? {
  original = permissions.of(home, change.name())
  if change.new_text is some(text) {
    write_like(root, change.source(), home, draft_name(change), text)
  }

  if change.old_text is none { return none }
  Modes {
    path: change.path,
    original: original else fail being_changed(change.path),
    draft: permissions.of(home, draft_name(change)),
  }
}

fn replace_file(root: io.Folder, home: io.Folder, edit_number: Int, change: Edit, modes: Modes?) {
  if change.old_text is some(text) {
    original = originals.path_of(edit_number)
    home.rename_new(change.name(), original, durable: false, into: root)
    if not is_untouched(root, original, text) { fail being_changed(change.path) }
    if modes is some(expected) { originals.check(root, edit_number, expected) }
  }

  if change.new_text is not none {
    home.rename_new(draft_name(change), change.name(), durable: false)
  }
}

fn replace_files(root: io.Folder, folders: Roster, batch: Batch) {
  var drafts = List<Text>(), modes = Map<Int, Modes>()
  for at, change in batch.edits {
    home = folders.open(change.folder(), batch.stage)
    if prepare(root, home, change) is some(found) { modes[batch.first_number + at] = found }
    if change.new_text is not none {
      drafts.push(tree_path.join(change.folder(), draft_name(change)))
    }
  }

  // Late edits have no originals, so this is only saved once.
  if not modes.is_empty() { originals.save_modes(root, modes) }

  root.sync_all(drafts)
  for at, change in batch.edits {
    (home, edit_number) = (folders.open(change.folder(), batch.stage), batch.first_number + at)
    replace_file(root, home, edit_number, change, modes.get(edit_number))
  }

  root.sync_all(edited_folders(batch.edits))
}

pub fn apply_early(root: io.Folder, folders: Roster, job: Job) {
  replace_files(root, folders, early_batch(job))
}

// The late edits, with the paths that their sources of permissions have by then. A copy of those
// made earlier wouldn't do, since the user may not be able to give a file in the journal its group.
fn with_moved_sources(job: Job, timeline: Timeline) -> List<Edit> {
  var replaced = Map<Text, Text>()
  for edit_number, change in job.edits { replaced[change.path] = originals.path_of(edit_number) }

  job.late_edits.map(change => Edit {
    ..change,
    permissions_from: replaced.get(change.source()) else timeline.last_path(change.source()),
  })
}

pub fn apply_late(root: io.Folder, folders: Roster, job: Job) {
  if job.late_edits.is_empty() { return }

  edits = with_moved_sources(job, folders.timeline)
  check_spare_names(root, edits)
  marks.begin(root, job.late_step())
  replace_files(root, folders, Batch { ..late_batch(job), edits })
}

fn edited_since(change: Edit) -> Obstacle {
  Obstacle { message: "{change.path} has been edited since, so move it out of the way" }
}

// Whether a file holds just what this edit wrote.
fn is_written(change: Edit, contents: List<u8>?) -> Bool {
  change.new_text is some(text) and contents is some(bytes) and bytes == text.bytes
}

// Removes the new file if it has been set aside, or puts it back if that would lose a change.
fn discard_set_aside(
  root: io.Folder,
  home: io.Folder,
  edit_number: Int,
  change: Edit,
  modes: Modes?,
) {
  aside = aside_name(change)
  text = change.new_text else return
  if not home.exists(aside) { return }

  if not is_untouched(home, aside, text) {
    home.rename_new(aside, change.name())
    fail edited_since(change)
  }

  if modes is some(given)
      and not originals.pass_on_permissions(root, home, aside, edit_number, given) {
    home.rename_new(aside, change.name())
    message = "{change.path} has new permissions that its original can't take, so move it away"
    fail Obstacle { message }
  }

  home.remove(aside, durable: false)
}

fn restore_file(root: io.Folder, home: io.Folder, edit_number: Int, change: Edit, modes: Modes?) {
  discard_set_aside(root, home, edit_number, change, modes)  // A killed undo may have left it.
  has_draft = home.exists(draft_name(change))
  if has_draft { home.remove(draft_name(change), durable: false) }

  is_created = change.old_text is none
  original = originals.path_of(edit_number)
  if not is_created and not root.exists(original) { return }

  current = read_if_present(home, change.name())
  if is_written(change, current) {
    home.rename_new(change.name(), aside_name(change), durable: false)
    discard_set_aside(root, home, edit_number, change, modes)
  } else if current is not none {
    // Unless it was there before ours, it may be ours with an edit. Our overrides in it would then
    // change the old tree.
    if is_created and has_draft { return }
    if current != read_if_present(root, original) { fail edited_since(change) }
    home.sync(change.name())  // Somebody has put a copy of the original back.
    return
  }

  if is_created { return }
  root.rename_new(original, change.name(), durable: false, into: home) catch e {
    if e.reason is :exists { fail edited_since(change) }
    fail e
  }
}

fn restore_files(root: io.Folder, edit folders: Roster, batch: Batch) {
  modes = originals.saved_modes(root)
  for at, change in batch.edits {
    (home, edit_number) = (folders.reclaim(change.folder(), batch.stage), batch.first_number + at)
    restore_file(root, home, edit_number, change, modes.get(edit_number))
  }

  root.sync_all(edited_folders(batch.edits))
}

pub fn undo_early(root: io.Folder, edit folders: Roster, job: Job) {
  restore_files(root, edit folders, early_batch(job))
}

pub fn undo_late(root: io.Folder, edit folders: Roster, job: Job) {
  batch = late_batch(job)
  marks.undo_if_begun(root, job.late_step(), () => restore_files(root, edit folders, batch))
}
