// Changes settings files, makes folders, moves things and prunes folders, in a way that can be
// undone at any point.
//
// The job is saved in the journal's folder before anything else is touched, and renaming it there
// is what commits it. Until then, `undo` puts everything back, whether it's called after an error
// or by a later run after a crash. The journal's folder holds:
//
//     job       what's being done
//     done      the same, once it's committed
//     old-N     the original of the Nth settings file, which was renamed to here
//     modes     the permissions of each original, and of the file that replaces it
//     move-N    a mark that the Nth step has begun, so all the earlier ones have finished
//     pruned-N  the Nth folder to prune, which was renamed to here
//     file-N    that folder's settings file
//
// It has the roster's files too. Changes are made through the open folders that the roster hands
// out, so a rename by somebody else can't send them astray.
//
// A pruned folder is only ever removed while it's empty, and no other folder of the user's is put
// there, so `clean_up` can't lose a dashboard. Callers have to hold the tree's lock.
import file_details
import io
import json { Json }
import ./journal/job { Edit, Job, Prune, Step }
import ./journal/obstacles { Obstacle, being_changed, check_is_free, is_untouched }
import ./journal/reading { read_if_present, read_saved }
import ./journal/roster { Roster }
import ./journal/timeline { Stage, Timeline, first_stage, last_stage, stage_after, stage_before }
import ./new_folder
import ./permissions { Permissions }
import ./settings_file
import ./tree_path { name_of, parent_of }

const folder = tree_path.journal_folder
const job_path = ".rehome-journal/job"
const done_path = ".rehome-journal/done"
const modes_path = ".rehome-journal/modes"

// The permissions that a file had when its draft was written, and those that the draft was given.
// Any others that either of them is found with were set by somebody else.
data Modes { path: Text, original: Permissions, draft: Permissions? }

// By the edits' numbers.
data SavedModes { by_edit: Map<Int, Modes> }

SavedModes is Json {
  is_saved = true
  by_edit as "by_index"
}

// What was saved in pruned folders too late for the move to notice. Each line says where a file is
// now, and where it was saved.
pub data LateSaves { lines: List<Text> }

pub LateSaves is Shown {
  fn text(self) -> Text {
    "these files were saved too late, so move them out of the journal:"
  }
}

fn original_path(edit_number: Int) -> Text { "{folder}/old-{edit_number}" }
fn mark_path(step_number: Int) -> Text { "{folder}/move-{step_number}" }
fn pruned_path(prune_number: Int) -> Text { "{folder}/pruned-{prune_number}" }
fn pruned_file_path(prune_number: Int) -> Text { "{folder}/file-{prune_number}" }

// A draft is made beside its file, so that it's never on another disk.
fn draft_name(change: Edit) -> Text { "{change.name()}.rehome-draft" }

// Where an undo puts the new file while it checks it. That's never on another disk.
fn aside_name(change: Edit) -> Text { "{change.name()}.rehome-aside" }

// A new folder only gets its name once it has its permissions, and never takes over another.
fn folder_draft_name(step_number: Int) -> Text { ".rehome-draft-{step_number}" }

fn edited_folders(edits: [Edit]) -> List<Text> { edits.map(each => Text(each.folder())) + [folder] }

// The edits that are made together at one stage. They're numbered on from `first_number`.
data Batch { edits: [Edit], first_number: Int, stage: Stage }

fn early_batch(job: Job) -> Batch {
  Batch { edits: job.edits, first_number: 0, stage: first_stage }
}

fn late_batch(job: Job) -> Batch {
  Batch { edits: job.late_edits, first_number: job.edits.size, stage: last_stage(job) }
}

// Writes a new file in `home`, with the permissions of `source`.
fn write_like(root: io.Folder, source: Str, home: io.Folder, name: Str, text: Str) {
  was = root.stat(source)

  // The mode only applies if the source has gone, and then the file isn't used.
  root.stage(source, text, at: name, mode: 0o600, durable: false, drafts: home)
  if was is none or root.stat(source) != was { fail being_changed(source) }
}

// Writes the draft, unless the file is to be removed. Returns none if there's no file yet.
fn prepare(root: io.Folder, home: io.Folder, change: Edit) -> Modes? {
  original = permissions.of(home, change.name())
  if change.new_text is some(text) {
    write_like(root, change.source(), home, draft_name(change), text)
  }

  if change.old_text is none { return none }
  Modes {
    path: change.path,
    original: original else fail being_changed(change.path),
    draft: permissions.of(home, draft_name(change)),
  }
}

fn check_original(root: io.Folder, edit_number: Int, modes: Modes) {
  if permissions.of(root, original_path(edit_number)) != modes.original {
    fail being_changed(modes.path)
  }
}

fn replace_file(root: io.Folder, home: io.Folder, edit_number: Int, change: Edit, modes: Modes?) {
  if change.old_text is some(text) {
    original = original_path(edit_number)
    home.rename_new(change.name(), original, durable: false, into: root)
    if not is_untouched(root, original, text) { fail being_changed(change.path) }
    if modes is some(expected) { check_original(root, edit_number, expected) }
  }

  if change.new_text is not none {
    home.rename_new(draft_name(change), change.name(), durable: false)
  }
}

fn mark(root: io.Folder, step_number: Int) {
  _ = root.create_new(mark_path(step_number), none)
  root.sync(folder)
}

// Renames something from one open folder to another. `ours` is that thing, if it's a folder.
fn rename(source: io.Folder, from: Str, target: io.Folder, to: Str, ours: io.Folder?) {
  source.rename_new(name_of(from), name_of(to), into: target)

  // A rename takes whatever has the name by then. If ours is still here, that was somebody else's.
  meant = ours?.stat() else return
  if target.stat(name_of(to)) is some(moved)
      and not moved.is_same_file(meant)
      and source.list().any(entry => entry.stat.is_same_file(meant)) {
    target.rename_new(name_of(to), name_of(from), into: source)
    fail Obstacle { message: "another program has replaced {from}" }
  }
}

fn move(root: io.Folder, folders: Roster, step_number: Int, from: Str, to: Str) {
  stage = stage_before(step_number)
  (source, target) = (folders.open(parent_of(from), stage), folders.open(parent_of(to), stage))

  // `undo` tells whether a marked move happened by which of the two names exists.
  if not source.exists(name_of(from)) { fail root.error(from, :missing) }
  check_is_free(target, name_of(to))
  mark(root, step_number)
  ours: io.Folder? = if folders.knows(from, stage) { folders.open(from, stage) } else { none }
  rename(source, from, target, to, ours)
}

fn make_folder(root: io.Folder, edit folders: Roster, step_number: Int, path: Str) {
  parent = folders.open(parent_of(path), stage_before(step_number))
  draft = folder_draft_name(step_number)
  check_is_free(parent, draft)
  check_is_free(parent, name_of(path))
  mark(root, step_number)
  new_folder.make(parent, draft)
  folders.add_made(step_number, parent.subfolder(draft))
  parent.rename_new(draft, name_of(path))
}

// `undo` takes whatever has these names for its own, so nothing of the user's may have one.
fn check_spare_names(root: io.Folder, edits: [Edit]) {
  for change in edits {
    check_is_free(root, tree_path.join(change.folder(), draft_name(change)))
    check_is_free(root, tree_path.join(change.folder(), aside_name(change)))
  }
}

fn replace_files(root: io.Folder, folders: Roster, batch: Batch) {
  var drafts = List<Text>(), modes = Map<Int, Modes>()
  for at, change in batch.edits {
    home = folders.open(change.folder(), batch.stage)
    if prepare(root, home, change) is some(found) { modes[batch.first_number + at] = found }
    if change.new_text is not none {
      drafts.push(tree_path.join(change.folder(), draft_name(change)))
    }
  }

  // Late edits have no originals, so this is only saved once.
  if not modes.is_empty() {
    root.save(modes_path, json.encode(SavedModes { by_edit: modes }))
  }

  root.sync_all(drafts)
  for at, change in batch.edits {
    (home, edit_number) = (folders.open(change.folder(), batch.stage), batch.first_number + at)
    replace_file(root, home, edit_number, change, modes.get(edit_number))
  }

  root.sync_all(edited_folders(batch.edits))
}

// Renames a folder into the journal, so that an undo can bring back the very same one. Returns why
// it has to stay, if it does, and then it has to be put back.
fn set_aside(root: io.Folder, folders: Roster, job: Job, prune_number: Int) -> Text? {
  Prune { path, text } = job.prunes[prune_number]
  if root.list_names(path).first_where(name => name != settings_file.name) is some(name) {
    return "{tree_path.join(path, name)} is in it"
  }

  (folder_step, file_step) = job.prune_steps(prune_number)
  aside = pruned_path(prune_number)
  move(root, folders, folder_step, path, aside)
  if text is some(expected) {
    move(root, folders, file_step, settings_file.path_in(aside), pruned_file_path(prune_number))
    if not is_untouched(root, pruned_file_path(prune_number), expected) {
      return "another program is changing {settings_file.path_in(path)}"
    }
  }

  root.list_names(aside).first().map(name => "{tree_path.join(path, name)} is in it")
}

// Returns why each folder that has to stay does, by its path.
fn prune_folders(root: io.Folder, edit folders: Roster, job: Job) -> Map<Text, Text> {
  var kept = Map<Text, Text>()
  for prune_number, prune in job.prunes {
    why_kept = set_aside(root, folders, job, prune_number) catch io.Error(e) {
      if e.reason is not (:denied | :busy | :read_only | :cross_device) { fail e }
      "it can't be removed: {e.reason}"
    }

    if why_kept is some(reason) {
      put_back(root, edit folders, job, prune_number)
      kept[prune.path] = reason
    }
  }

  kept
}

// The late edits, with the paths that their sources of permissions have by then. A copy of those
// made earlier wouldn't do, since the user may not be able to give a file in the journal its group.
fn with_moved_sources(job: Job, timeline: Timeline) -> List<Edit> {
  var originals = Map<Text, Text>()
  for edit_number, change in job.edits { originals[change.path] = original_path(edit_number) }

  job.late_edits.map(change => Edit {
    ..change,
    permissions_from: originals.get(change.source()) else timeline.last_path(change.source()),
  })
}

// Does the job, but doesn't commit it. If this fails, call `undo`. Returns the folders that it
// couldn't prune, each with the reason.
pub fn apply(root: io.Folder, job: Job) -> Map<Text, Text> {
  check_spare_names(root, job.edits)
  root.make_folders(folder, mode: 0o700)
  var folders = roster.record(root, job)
  root.save(job_path, json.encode(job))

  replace_files(root, folders, early_batch(job))
  for step_number, step in job.steps {
    match step.from {
      some(from) => move(root, folders, step_number, from, step.to)
      none => make_folder(root, edit folders, step_number, step.to)
    }
  }

  if not job.late_edits.is_empty() {
    late_edits = with_moved_sources(job, folders.timeline)
    check_spare_names(root, late_edits)
    mark(root, job.late_step())
    replace_files(root, folders, Batch { ..late_batch(job), edits: late_edits })
  }

  prune_folders(root, edit folders, job)
}

fn pruned_folders(root: io.Folder) -> List<Text> {
  root.list_names(folder).filter(name => name.starts_with("pruned-")).map(name => "{folder}/{name}")
}

// Fails unless the pruned folders are still empty. A program that was already in one can save
// there.
pub fn check_pruned(root: io.Folder) {
  if pruned_folders(root).any(path => not root.list_names(path).is_empty()) {
    fail Obstacle { message: "another program is using a folder that was to be pruned" }
  }
}

fn saved_modes(root: io.Folder) -> Map<Int, Modes> {
  read_saved<SavedModes>(root, modes_path)?.by_edit else Map()
}

// Fails unless the originals still have their permissions. A program that has one open can change
// them.
pub fn check_originals(root: io.Folder) {
  for edit_number, modes in saved_modes(root) { check_original(root, edit_number, modes) }
}

fn not_empty(path: Str) -> Obstacle {
  Obstacle { message: "something has been put in {path} since, so move it out of the way" }
}

// Makes the tree's present state final. If this fails, the job may or may not be committed.
pub fn commit(root: io.Folder) { root.rename(job_path, done_path) }

// `asides` are pruned folders that aren't empty.
fn late_saves(root: io.Folder, asides: [Text]) -> LateSaves {
  // An earlier build didn't keep the job.
  var old_paths = Map<Text, Text>()
  if read_saved<Job>(root, done_path) is some(job) {
    for prune_number, prune in job.prunes { old_paths[pruned_path(prune_number)] = prune.path }
  }

  LateSaves {
    lines: asides.flat_map(aside => root.list_names(aside).map(name => {
      "{aside}/{name}, which was saved in {old_paths.get(aside) else "a pruned folder"}"
    })),
  }
}

// Removes what a committed job has left behind.
pub fn clean_up(root: io.Folder) {
  // The originals mustn't go while a power cut could still bring the job back.
  root.sync(folder)
  var in_use = List<Text>()
  for path in pruned_folders(root) {
    if not root.remove_folder_if_empty(path, durable: false) { in_use.push(path) }
  }

  if not in_use.is_empty() { fail late_saves(root, in_use) }
  root.remove_tree(folder)
}

// Whether a job has begun, and has been neither committed nor undone.
pub fn is_pending(root: io.Folder) -> Bool { root.exists(job_path) }

fn move_back(root: io.Folder, edit folders: Roster, step_number: Int, from: Str, to: Str) {
  (before, after) = (stage_before(step_number), stage_after(step_number))
  target = folders.reclaim(parent_of(to), before)
  source = folders.reclaim(parent_of(from), before)
  parents: List<Text> = [parent_of(from), parent_of(to)]
  is_known = folders.knows(from, before)
  rule = "what moved has to be at either {from} or {to}"
  match (source.stat(name_of(from)), target.stat(name_of(to))) {
    (none, some(_)) => {
      ours: io.Folder? = if is_known { folders.reclaim(to, after) } else { none }
      folders.check_can_rename(to)
      rename(target, to, source, from, ours)
    }
    // A killed run may have moved it back without syncing.
    (some(_), none) => root.sync_all(parents)
    // A crash in the middle of a file's rename can leave it with both names.
    (some(one), some(other)) if one.kind is not :folder and one.is_same_file(other) => {
      root.sync_all(parents)
      target.remove(name_of(to))
    }
    (some(_), some(_)) => fail Obstacle { message: "{rule}, and the other name free" }
    (none, none) => {
      if folders.find(from, before) is some(now) {
        fail Obstacle { message: "{rule}, but it has been renamed to {now}" }
      }

      if not folders.is_stand_in(target) {
        fail Obstacle { message: "{rule}, so put it back, or an empty one if it's deleted" }
      }

      // It was deleted with its parent, but earlier steps may need a folder in its place.
      if is_known { new_folder.make(source, name_of(from)) }
    }
  }

  if is_known { _ = folders.reclaim(from, before) }
}

// Removes a new folder that the job has given its name.
fn remove_made(edit folders: Roster, parent: io.Folder, path: Str, stage: Stage) {
  if folders.knows(path, stage) and not parent.exists(name_of(path)) {
    return folders.check_has_gone(path, stage)
  }

  ours = folders.reclaim(path, stage)
  if not parent.remove_folder_if_empty(name_of(path), durable: false) {
    _ = folders.reclaim(path, stage)
    fail not_empty(path)
  }

  // A removal too takes whatever has the name by then.
  is_linked = (file_details.metadata_of(ours).links > 0) catch _ { true }
  if is_linked { folders.check_has_gone(path, stage) }
}

fn remove_new_folder(edit folders: Roster, step_number: Int, path: Str) {
  parent = folders.reclaim(parent_of(path), stage_before(step_number))
  draft = folder_draft_name(step_number)
  new_folder.remove_mold(parent, draft)
  if parent.exists(draft) {
    // While the draft is there, whatever has the folder's name is somebody else's.
    folders.forget_made(step_number)
    if not parent.remove_folder_if_empty(draft, durable: false) {
      fail not_empty(tree_path.join(parent_of(path), draft))
    }
  } else if folders.was_made(step_number)
      or (folders.goes_by_names and parent.stat(name_of(path))?.kind == :folder) {
    remove_made(edit folders, parent, path, stage_after(step_number))
  }

  parent.sync()  // A killed run may have removed it without syncing.
}

fn undo_step(root: io.Folder, edit folders: Roster, step_number: Int, step: Step) {
  if not root.exists(mark_path(step_number)) { return }

  match step.from {
    some(from) => move_back(root, edit folders, step_number, from, step.to)
    none => remove_new_folder(edit folders, step_number, step.to)
  }

  root.remove(mark_path(step_number))
}

// Undoes as much of a prune as was done.
fn put_back(root: io.Folder, edit folders: Roster, job: Job, prune_number: Int) {
  (path, aside) = (job.prunes[prune_number].path, pruned_path(prune_number))
  if root.exists(aside) and root.exists(path) {
    fail Obstacle { message: "{path} has been made again since, so move it out of the way" }
  }

  (file, file_aside) = (settings_file.path_in(aside), pruned_file_path(prune_number))
  if root.stat(file_aside) is some(first)
      and root.stat(file) is some(second)
      and not second.is_same_file(first) {
    saved = "a second {settings_file.name} was saved in {path}"
    fail Obstacle { message: "{saved}, and is now at {file}, so move that one away" }
  }

  (folder_step, file_step) = job.prune_steps(prune_number)
  undo_step(root, edit folders, file_step, Step { from: file, to: file_aside })
  undo_step(root, edit folders, folder_step, Step { from: path, to: aside })
}

fn edited_since(change: Edit) -> Obstacle {
  Obstacle { message: "{change.path} has been edited since, so move it out of the way" }
}

// If somebody has set the permissions of the new file, which is at `aside`, its original gets them.
// Returns false if it can't.
fn pass_on_permissions(
  root: io.Folder,
  home: io.Folder,
  aside: Str,
  edit_number: Int,
  modes: Modes,
) -> Bool {
  permissions.of(home, aside) == modes.draft
    or not root.exists(original_path(edit_number))
    or permissions.copy_to(home.open(aside), root, original_path(edit_number))
}

// Removes the new file if it has been set aside, or puts it back if that would lose a change.
fn discard_set_aside(
  root: io.Folder,
  home: io.Folder,
  edit_number: Int,
  change: Edit,
  modes: Modes?,
) {
  aside = aside_name(change)
  text = change.new_text else return
  if not home.exists(aside) { return }

  if not is_untouched(home, aside, text) {
    home.rename_new(aside, change.name())
    fail edited_since(change)
  }

  if modes is some(given) and not pass_on_permissions(root, home, aside, edit_number, given) {
    home.rename_new(aside, change.name())
    message = "{change.path} has new permissions that its original can't take, so move it away"
    fail Obstacle { message }
  }

  home.remove(aside, durable: false)
}

fn restore_file(root: io.Folder, home: io.Folder, edit_number: Int, change: Edit, modes: Modes?) {
  discard_set_aside(root, home, edit_number, change, modes)  // A killed undo may have left it.
  has_draft = home.exists(draft_name(change))
  if has_draft { home.remove(draft_name(change), durable: false) }

  is_created = change.old_text is none
  original = original_path(edit_number)
  if not is_created and not root.exists(original) { return }

  current = read_if_present(home, change.name())
  if is_written(change, current) {
    home.rename_new(change.name(), aside_name(change), durable: false)
    discard_set_aside(root, home, edit_number, change, modes)
  } else if current is not none {
    // Unless it was there before ours, it may be ours with an edit. Our overrides in it would then
    // change the old tree.
    if is_created and has_draft { return }
    if current != read_if_present(root, original) { fail edited_since(change) }
    home.sync(change.name())  // Somebody has put a copy of the original back.
    return
  }

  if is_created { return }
  root.rename_new(original, change.name(), durable: false, into: home) catch e {
    if e.reason is :exists { fail edited_since(change) }
    fail e
  }
}

fn restore_files(root: io.Folder, edit folders: Roster, batch: Batch) {
  modes = saved_modes(root)
  for at, change in batch.edits {
    (home, edit_number) = (folders.reclaim(change.folder(), batch.stage), batch.first_number + at)
    restore_file(root, home, edit_number, change, modes.get(edit_number))
  }

  root.sync_all(edited_folders(batch.edits))
}

// Whether a file holds just what this edit wrote.
fn is_written(change: Edit, contents: List<u8>?) -> Bool {
  change.new_text is some(text) and contents is some(bytes) and bytes == text.bytes
}

// An earlier build didn't note its new folders, but each was made if a later step has begun. The
// undo will remove that step's mark first.
fn note_made_folders(root: io.Folder, folders: Roster, job: Job) {
  marks = root.list_names(folder).filter_map(name => name.strip_prefix("move-")?.to_int())
  last = marks.max() else return
  for step_number, step in job.steps {
    if step.from is none and step_number < last { folders.note_made(step_number) }
  }
}

// Undoes the pending job, if there is one, and removes the journal. It's safe to run again after a
// failure or a crash. `working` is the working folder's path, if the job may have moved that.
pub fn undo(root: io.Folder, working: Text? = none) {
  if not root.exists(folder) { return }

  if read_saved<Job>(root, job_path) is some(job) {
    var folders = roster.load(root, job, working)

    // A killed run may have removed a mark without syncing.
    root.sync(folder)
    if folders.goes_by_names { note_made_folders(root, folders, job) }
    for prune_number in reverse 0..job.prunes.size {
      put_back(root, edit folders, job, prune_number)
    }

    if root.exists(mark_path(job.late_step())) {
      restore_files(root, edit folders, late_batch(job))
      root.remove(mark_path(job.late_step()))
    }

    for step_number, step in reverse job.steps { undo_step(root, edit folders, step_number, step) }
    restore_files(root, edit folders, early_batch(job))
    root.remove(job_path)
  }

  clean_up(root)
}
