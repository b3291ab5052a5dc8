// Changes settings files, makes folders, moves things and prunes folders, in a way that can be
// undone at any point.
//
// The job is saved in the journal's folder before anything else is touched, and renaming it there
// is what commits it. Until then, `undo` puts everything back, whether it's called after an error
// or by a later run after a crash. The journal's folder holds:
//
//     job       what's being done
//     done      the same, once it's committed
//     old-N     the original of the Nth settings file, which was renamed to here
//     modes     the permissions of each original, and of the file that replaces it
//     move-N    a mark that the Nth step has begun, so all the earlier ones have finished
//     pruned-N  the Nth folder to prune, which was renamed to here
//     file-N    that folder's settings file
//
// It has the roster's files too. Changes are made through the open folders that the roster hands
// out, so a rename by somebody else can't send them astray.
//
// A pruned folder is only ever removed while it's empty, and no other folder of the user's is put
// there, so `clean_up` can't lose a dashboard. Callers have to hold the tree's lock.
import file_details
import io
import json { Json }
import ./journal/job { Edit, Job, Prune, Step }
import ./journal/obstacles { Obstacle, being_changed, check_is_free, is_untouched }
import ./journal/origins { Origins }
import ./journal/reading { read_if_present, read_saved }
import ./journal/roster { Roster }
import ./new_folder
import ./permissions { Permissions }
import ./settings_file
import ./tree_path { name_of, parent_of }

const folder = tree_path.journal_folder
const job_path = ".rehome-journal/job"
const done_path = ".rehome-journal/done"
const modes_path = ".rehome-journal/modes"

// The permissions that a file had when its draft was written, and those that the draft was given.
// Any others that either of them is found with were set by somebody else.
data Modes { path: Text, original: Permissions, draft: Permissions? }

// By the edits' numbers.
data SavedModes { by_index: Map<Int, Modes> }

SavedModes is Json { is_saved = true }

// What was saved in pruned folders too late for the move to notice. Each line says where a file is
// now, and where it was saved.
pub data LateSaves { lines: List<Text> }

pub LateSaves is Shown {
  fn text(self) -> Text {
    "these files were saved too late, so move them out of the journal:"
  }
}

fn original_path(index: Int) -> Text { "{folder}/old-{index}" }
fn mark_path(index: Int) -> Text { "{folder}/move-{index}" }
fn pruned_path(index: Int) -> Text { "{folder}/pruned-{index}" }
fn pruned_file_path(index: Int) -> Text { "{folder}/file-{index}" }

// A draft is made beside its file, so that it's never on another disk.
fn draft_name(change: Edit) -> Text { "{change.name()}.rehome-draft" }

// Where an undo puts the new file while it checks it. That's never on another disk.
fn aside_name(change: Edit) -> Text { "{change.name()}.rehome-aside" }

// A new folder only gets its name once it has its permissions, and never takes over another.
fn folder_draft_name(index: Int) -> Text { ".rehome-draft-{index}" }

fn edited_folders(edits: [Edit]) -> List<Text> { edits.map(each => Text(each.folder())) + [folder] }

// The edits that are made together at one stage. They're numbered on from `first_index`.
data Batch { edits: [Edit], first_index: Int, stage: Int }

fn early_batch(job: Job) -> Batch { Batch { edits: job.edits, first_index: 0, stage: 0 } }

fn late_batch(job: Job) -> Batch {
  Batch { edits: job.late_edits, first_index: job.edits.size, stage: job.steps.size }
}

// Writes a new file in `home`, with the permissions of `source`.
fn write_like(root: io.Folder, source: Str, home: io.Folder, name: Str, text: Str) {
  was = root.stat(source)

  // The mode only applies if the source has gone, and then the file isn't used.
  root.stage(source, text, at: name, mode: 0o600, durable: false, drafts: home)
  if was is none or root.stat(source) != was { fail being_changed(source) }
}

// Writes the draft, unless the file is to be removed. Returns none if there's no file yet.
fn prepare(root: io.Folder, home: io.Folder, change: Edit) -> Modes? {
  original = permissions.of(home, change.name())
  if change.new_text is some(text) {
    write_like(root, change.source(), home, draft_name(change), text)
  }

  if change.old_text is none { return none }
  Modes {
    path: change.path,
    original: original else fail being_changed(change.path),
    draft: permissions.of(home, draft_name(change)),
  }
}

fn check_original(root: io.Folder, index: Int, modes: Modes) {
  if permissions.of(root, original_path(index)) != modes.original { fail being_changed(modes.path) }
}

fn replace_file(root: io.Folder, home: io.Folder, index: Int, change: Edit, modes: Modes?) {
  if change.old_text is some(text) {
    original = original_path(index)
    home.rename_new(change.name(), original, durable: false, into: root)
    if not is_untouched(root, original, text) { fail being_changed(change.path) }
    if modes is some(expected) { check_original(root, index, expected) }
  }

  if change.new_text is not none {
    home.rename_new(draft_name(change), change.name(), durable: false)
  }
}

fn mark(root: io.Folder, index: Int) {
  _ = root.create_new(mark_path(index), none)
  root.sync(folder)
}

// Renames something from one open folder to another. `ours` is that thing, if it's a folder.
fn rename(source: io.Folder, from: Str, target: io.Folder, to: Str, ours: io.Folder?) {
  source.rename_new(name_of(from), name_of(to), into: target)

  // A rename takes whatever has the name by then. If ours is still here, that was somebody else's.
  meant = ours?.stat() else return
  if target.stat(name_of(to)) is some(moved)
      and not moved.is_same_file(meant)
      and source.list().any(entry => entry.stat.is_same_file(meant)) {
    target.rename_new(name_of(to), name_of(from), into: source)
    fail Obstacle { message: "another program has replaced {from}" }
  }
}

fn move(root: io.Folder, folders: Roster, index: Int, from: Str, to: Str) {
  (source, target) = (folders.open(parent_of(from), index), folders.open(parent_of(to), index))

  // `undo` tells whether a marked move happened by which of the two names exists.
  if not source.exists(name_of(from)) { fail root.error(from, :missing) }
  check_is_free(target, name_of(to))
  mark(root, index)
  ours: io.Folder? = if folders.knows(from, index) { folders.open(from, index) } else { none }
  rename(source, from, target, to, ours)
}

fn make_folder(root: io.Folder, edit folders: Roster, index: Int, path: Str) {
  (parent, draft) = (folders.open(parent_of(path), index), folder_draft_name(index))
  check_is_free(parent, draft)
  check_is_free(parent, name_of(path))
  mark(root, index)
  new_folder.make(parent, draft)
  folders.add_made(index, parent.subfolder(draft))
  parent.rename_new(draft, name_of(path))
}

// `undo` takes whatever has these names for its own, so nothing of the user's may have one.
fn check_spare_names(root: io.Folder, edits: [Edit]) {
  for change in edits {
    check_is_free(root, tree_path.join(change.folder(), draft_name(change)))
    check_is_free(root, tree_path.join(change.folder(), aside_name(change)))
  }
}

fn replace_files(root: io.Folder, folders: Roster, batch: Batch) {
  var drafts = List<Text>(), modes = Map<Int, Modes>()
  for at, change in batch.edits {
    home = folders.open(change.folder(), batch.stage)
    if prepare(root, home, change) is some(found) { modes[batch.first_index + at] = found }
    if change.new_text is not none {
      drafts.push(tree_path.join(change.folder(), draft_name(change)))
    }
  }

  // Late edits have no originals, so this is only saved once.
  if not modes.is_empty() {
    root.save(modes_path, json.encode(SavedModes { by_index: modes }))
  }

  root.sync_all(drafts)
  for at, change in batch.edits {
    (home, index) = (folders.open(change.folder(), batch.stage), batch.first_index + at)
    replace_file(root, home, index, change, modes.get(index))
  }

  root.sync_all(edited_folders(batch.edits))
}

// Renames a folder into the journal, so that an undo can bring back the very same one. Returns why
// it has to stay, if it does, and then it has to be put back.
fn set_aside(root: io.Folder, folders: Roster, job: Job, index: Int) -> Text? {
  Prune { path, text } = job.prunes[index]
  if root.list_names(path).first_where(name => name != settings_file.name) is some(name) {
    return "{tree_path.join(path, name)} is in it"
  }

  (step, aside) = (job.prune_step(index), pruned_path(index))
  move(root, folders, step, path, aside)
  if text is some(expected) {
    move(root, folders, step + 1, settings_file.path_in(aside), pruned_file_path(index))
    if not is_untouched(root, pruned_file_path(index), expected) {
      return "another program is changing {settings_file.path_in(path)}"
    }
  }

  root.list_names(aside).first().map(name => "{tree_path.join(path, name)} is in it")
}

// Returns why each folder that has to stay does, by its path.
fn prune_folders(root: io.Folder, edit folders: Roster, job: Job) -> Map<Text, Text> {
  var kept = Map<Text, Text>()
  for index, prune in job.prunes {
    why_kept = set_aside(root, folders, job, index) catch io.Error(e) {
      if e.reason is not (:denied | :busy | :read_only | :cross_device) { fail e }
      "it can't be removed: {e.reason}"
    }

    if why_kept is some(reason) {
      put_back(root, edit folders, job, index)
      kept[prune.path] = reason
    }
  }

  kept
}

// The late edits, with the paths that their sources of permissions have by then. A copy of those
// made earlier wouldn't do, since the user may not be able to give a file in the journal its group.
fn with_moved_sources(job: Job, places: Origins) -> List<Edit> {
  var originals = Map<Text, Text>()
  for index, change in job.edits { originals[change.path] = original_path(index) }

  job.late_edits.map(change => Edit {
    ..change,
    permissions_from: originals.get(change.source()) else places.last_path(change.source()),
  })
}

// Does the job, but doesn't commit it. If this fails, call `undo`. Returns the folders that it
// couldn't prune, each with the reason.
pub fn apply(root: io.Folder, job: Job) -> Map<Text, Text> {
  check_spare_names(root, job.edits)
  root.make_folders(folder, mode: 0o700)
  var folders = roster.record(root, job)
  root.save(job_path, json.encode(job))

  replace_files(root, folders, early_batch(job))
  for index, step in job.steps {
    match step.from {
      some(from) => move(root, folders, index, from, step.to)
      none => make_folder(root, edit folders, index, step.to)
    }
  }

  if not job.late_edits.is_empty() {
    late_edits = with_moved_sources(job, folders.origins)
    check_spare_names(root, late_edits)
    mark(root, job.steps.size)
    replace_files(root, folders, Batch { ..late_batch(job), edits: late_edits })
  }

  prune_folders(root, edit folders, job)
}

fn pruned_folders(root: io.Folder) -> List<Text> {
  root.list_names(folder).filter(name => name.starts_with("pruned-")).map(name => "{folder}/{name}")
}

// Fails unless the pruned folders are still empty. A program that was already in one can save
// there.
pub fn check_pruned(root: io.Folder) {
  if pruned_folders(root).any(path => not root.list_names(path).is_empty()) {
    fail Obstacle { message: "another program is using a folder that was to be pruned" }
  }
}

fn saved_modes(root: io.Folder) -> Map<Int, Modes> {
  read_saved<SavedModes>(root, modes_path)?.by_index else Map()
}

// Fails unless the originals still have their permissions. A program that has one open can change
// them.
pub fn check_originals(root: io.Folder) {
  for index, modes in saved_modes(root) { check_original(root, index, modes) }
}

fn not_empty(path: Str) -> Obstacle {
  Obstacle { message: "something has been put in {path} since, so move it out of the way" }
}

// Makes the tree's present state final. If this fails, the job may or may not be committed.
pub fn commit(root: io.Folder) { root.rename(job_path, done_path) }

// `asides` are pruned folders that aren't empty.
fn late_saves(root: io.Folder, asides: [Text]) -> LateSaves {
  // An earlier build didn't keep the job.
  var old_paths = Map<Text, Text>()
  if read_saved<Job>(root, done_path) is some(job) {
    for index, prune in job.prunes { old_paths[pruned_path(index)] = prune.path }
  }

  LateSaves {
    lines: asides.flat_map(aside => root.list_names(aside).map(name => {
      "{aside}/{name}, which was saved in {old_paths.get(aside) else "a pruned folder"}"
    })),
  }
}

// Removes what a committed job has left behind.
pub fn clean_up(root: io.Folder) {
  // The originals mustn't go while a power cut could still bring the job back.
  root.sync(folder)
  var in_use = List<Text>()
  for path in pruned_folders(root) {
    if not root.remove_folder_if_empty(path, durable: false) { in_use.push(path) }
  }

  if not in_use.is_empty() { fail late_saves(root, in_use) }
  root.remove_tree(folder)
}

// Whether a job has begun, and has been neither committed nor undone.
pub fn is_pending(root: io.Folder) -> Bool { root.exists(job_path) }

fn move_back(root: io.Folder, edit folders: Roster, index: Int, from: Str, to: Str) {
  target = folders.reclaim(parent_of(to), index)
  source = folders.reclaim(parent_of(from), index)
  parents: List<Text> = [parent_of(from), parent_of(to)]
  is_known = folders.knows(from, index)
  rule = "what moved has to be at either {from} or {to}"
  match (source.stat(name_of(from)), target.stat(name_of(to))) {
    (none, some(_)) => {
      ours: io.Folder? = if is_known { folders.reclaim(to, index + 1) } else { none }
      folders.check_can_rename(to)
      rename(target, to, source, from, ours)
    }
    // A killed run may have moved it back without syncing.
    (some(_), none) => root.sync_all(parents)
    // A crash in the middle of a file's rename can leave it with both names.
    (some(one), some(other)) if one.kind is not :folder and one.is_same_file(other) => {
      root.sync_all(parents)
      target.remove(name_of(to))
    }
    (some(_), some(_)) => fail Obstacle { message: "{rule}, and the other name free" }
    (none, none) => {
      if folders.find(from, index) is some(now) {
        fail Obstacle { message: "{rule}, but it has been renamed to {now}" }
      }

      if not folders.is_stand_in(target) {
        fail Obstacle { message: "{rule}, so put it back, or an empty one if it's deleted" }
      }

      // It was deleted with its parent, but earlier steps may need a folder in its place.
      if is_known { new_folder.make(source, name_of(from)) }
    }
  }

  if is_known { _ = folders.reclaim(from, index) }
}

// Removes a new folder that the job has given its name.
fn remove_made(edit folders: Roster, parent: io.Folder, path: Str, stage: Int) {
  if folders.knows(path, stage) and not parent.exists(name_of(path)) {
    return folders.check_has_gone(path, stage)
  }

  ours = folders.reclaim(path, stage)
  if not parent.remove_folder_if_empty(name_of(path), durable: false) {
    _ = folders.reclaim(path, stage)
    fail not_empty(path)
  }

  // A removal too takes whatever has the name by then.
  is_linked = (file_details.metadata_of(ours).links > 0) catch _ { true }
  if is_linked { folders.check_has_gone(path, stage) }
}

fn remove_new_folder(edit folders: Roster, index: Int, path: Str) {
  (parent, draft) = (folders.reclaim(parent_of(path), index), folder_draft_name(index))
  new_folder.remove_mold(parent, draft)
  if parent.exists(draft) {
    // While the draft is there, whatever has the folder's name is somebody else's.
    folders.forget_made(index)
    if not parent.remove_folder_if_empty(draft, durable: false) {
      fail not_empty(tree_path.join(parent_of(path), draft))
    }
  } else if folders.was_made(index)
      or (folders.goes_by_names and parent.stat(name_of(path))?.kind == :folder) {
    remove_made(edit folders, parent, path, index + 1)
  }

  parent.sync()  // A killed run may have removed it without syncing.
}

fn undo_step(root: io.Folder, edit folders: Roster, index: Int, step: Step) {
  if not root.exists(mark_path(index)) { return }

  match step.from {
    some(from) => move_back(root, edit folders, index, from, step.to)
    none => remove_new_folder(edit folders, index, step.to)
  }

  root.remove(mark_path(index))
}

// Undoes as much of a prune as was done.
fn put_back(root: io.Folder, edit folders: Roster, job: Job, index: Int) {
  (path, step, aside) = (job.prunes[index].path, job.prune_step(index), pruned_path(index))
  if root.exists(aside) and root.exists(path) {
    fail Obstacle { message: "{path} has been made again since, so move it out of the way" }
  }

  (file, file_aside) = (settings_file.path_in(aside), pruned_file_path(index))
  if root.stat(file_aside) is some(first)
      and root.stat(file) is some(second)
      and not second.is_same_file(first) {
    saved = "a second {settings_file.name} was saved in {path}"
    fail Obstacle { message: "{saved}, and is now at {file}, so move that one away" }
  }

  undo_step(root, edit folders, step + 1, Step { from: file, to: file_aside })
  undo_step(root, edit folders, step, Step { from: path, to: aside })
}

fn edited_since(change: Edit) -> Obstacle {
  Obstacle { message: "{change.path} has been edited since, so move it out of the way" }
}

// If somebody has set the permissions of the new file, which is at `aside`, its original gets them.
// Returns false if it can't.
fn pass_on_permissions(
  root: io.Folder,
  home: io.Folder,
  aside: Str,
  index: Int,
  modes: Modes,
) -> Bool {
  permissions.of(home, aside) == modes.draft
    or not root.exists(original_path(index))
    or permissions.copy_to(home.open(aside), root, original_path(index))
}

// Removes the new file if it has been set aside, or puts it back if that would lose a change.
fn discard_set_aside(root: io.Folder, home: io.Folder, index: Int, change: Edit, modes: Modes?) {
  aside = aside_name(change)
  text = change.new_text else return
  if not home.exists(aside) { return }

  if not is_untouched(home, aside, text) {
    home.rename_new(aside, change.name())
    fail edited_since(change)
  }

  if modes is some(given) and not pass_on_permissions(root, home, aside, index, given) {
    home.rename_new(aside, change.name())
    message = "{change.path} has new permissions that its original can't take, so move it away"
    fail Obstacle { message }
  }

  home.remove(aside, durable: false)
}

fn restore_file(root: io.Folder, home: io.Folder, index: Int, change: Edit, modes: Modes?) {
  discard_set_aside(root, home, index, change, modes)  // A killed undo may have left it.
  has_draft = home.exists(draft_name(change))
  if has_draft { home.remove(draft_name(change), durable: false) }

  is_created = change.old_text is none
  original = original_path(index)
  if not is_created and not root.exists(original) { return }

  current = read_if_present(home, change.name())
  if is_written(change, current) {
    home.rename_new(change.name(), aside_name(change), durable: false)
    discard_set_aside(root, home, index, change, modes)
  } else if current is not none {
    // Unless it was there before ours, it may be ours with an edit. Our overrides in it would then
    // change the old tree.
    if is_created and has_draft { return }
    if current != read_if_present(root, original) { fail edited_since(change) }
    home.sync(change.name())  // Somebody has put a copy of the original back.
    return
  }

  if is_created { return }
  root.rename_new(original, change.name(), durable: false, into: home) catch e {
    if e.reason is :exists { fail edited_since(change) }
    fail e
  }
}

fn restore_files(root: io.Folder, edit folders: Roster, batch: Batch) {
  modes = saved_modes(root)
  for at, change in batch.edits {
    (home, index) = (folders.reclaim(change.folder(), batch.stage), batch.first_index + at)
    restore_file(root, home, index, change, modes.get(index))
  }

  root.sync_all(edited_folders(batch.edits))
}

// Whether a file holds just what this edit wrote.
fn is_written(change: Edit, contents: List<u8>?) -> Bool {
  change.new_text is some(text) and contents is some(bytes) and bytes == text.bytes
}

// An earlier build didn't note its new folders, but each was made if a later step has begun. The
// undo will remove that step's mark first.
fn note_made_folders(root: io.Folder, folders: Roster, job: Job) {
  marks = root.list_names(folder).filter_map(name => name.strip_prefix("move-")?.to_int())
  last = marks.max() else return
  for index, step in job.steps {
    if step.from is none and index < last { folders.note_made(index) }
  }
}

// Undoes the pending job, if there is one, and removes the journal. It's safe to run again after a
// failure or a crash. `working` is the working folder's path, if the job may have moved that.
pub fn undo(root: io.Folder, working: Text? = none) {
  if not root.exists(folder) { return }

  if read_saved<Job>(root, job_path) is some(job) {
    var folders = roster.load(root, job, working)

    // A killed run may have removed a mark without syncing.
    root.sync(folder)
    if folders.goes_by_names { note_made_folders(root, folders, job) }
    for index in reverse 0..job.prunes.size { put_back(root, edit folders, job, index) }
    if root.exists(mark_path(job.steps.size)) {
      restore_files(root, edit folders, late_batch(job))
      root.remove(mark_path(job.steps.size))
    }

    for index, step in reverse job.steps { undo_step(root, edit folders, index, step) }
    restore_files(root, edit folders, early_batch(job))
    root.remove(job_path)
  }

  clean_up(root)
}
