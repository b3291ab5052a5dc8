// Changes settings files, makes folders, moves things and prunes folders, in a way that can be
// undone at any point.
//
// The job is saved in the journal's folder before anything else is touched, and removing it from
// there is what commits it. Until then, `undo` puts everything back, whether it's called after an
// error or by a later run after a crash. The journal's folder holds:
//
//     job       what's being done
//     old-N     the original of the Nth settings file, which was renamed to here
//     like-N    an empty file with the permissions that the Nth settings file is to have
//     move-N    a mark that the Nth step has begun, so all the earlier ones have finished
//     pruned-N  the Nth folder to prune, which was renamed to here
//     file-N    that folder's settings file
//
// A pruned folder is only ever removed while it's empty, and no other folder of the user's is put
// there, so `clean_up` can't lose a dashboard. Callers have to hold the tree's lock.
import io
import json { Json }
import ./moves { split_path }
import ./new_folder
import ./settings_file
import ./tree

pub const folder = ".rehome-journal"
const job_path = ".rehome-journal/job"

// The paths are from before the moves, except for a late edit's own. A text of none means that
// there's no file.
pub data Edit {
  path: Text,
  old_text: Text?,
  new_text: Text?,
  permissions_from: Text? = none,  // the file whose mode, group and owner it takes, or else its own
}

// A rename. With no `from`, it makes a new folder.
pub data Step { from: Text?, to: Text }

// A folder to remove, and what its settings file should hold once the rest of the job is done.
pub data Prune { path: Text, text: Text? }

// The late edits create the files in new folders. They count as one more step, after the others.
// The prunes come last, with subfolders before their parents.
pub data Job {
  edits: List<Edit>,
  steps: List<Step>,
  late_edits: List<Edit> = [],
  prunes: List<Prune> = [],
}

pub Job is Json {
  is_saved = true
  steps as "renames"
}

// Something other than the disk is in the way.
pub data Obstacle { message: Text }

pub Obstacle is Shown {
  fn text(self) -> Text { @message }
}

fn original_path(index: Int) -> Text { "{folder}/old-{index}" }
fn template_path(index: Int) -> Text { "{folder}/like-{index}" }
fn mark_path(index: Int) -> Text { "{folder}/move-{index}" }
fn pruned_path(index: Int) -> Text { "{folder}/pruned-{index}" }
fn pruned_file_path(index: Int) -> Text { "{folder}/file-{index}" }

// A prune counts as two steps: one for the folder, and then one for its settings file.
fn Job.prune_step(self, index: Int) -> Int { @steps.size + 1 + 2 * index }

// A draft is made beside its file, so that it's never on another disk.
fn Edit.draft_path(self) -> Text { "{@path}.rehome-draft" }

// Where an undo puts the new file while it checks it. That's never on another disk.
fn Edit.aside_path(self) -> Text { "{@path}.rehome-aside" }

// A new folder only gets its name once it has its permissions, and never takes over another.
fn folder_draft_path(index: Int, path: Str) -> Text {
  tree.join(split_path(path).0, ".rehome-draft-{index}")
}

fn edited_folders(edits: [Edit]) -> List<Text> {
  edits.map(each => Text(split_path(each.path).0)) + [folder]
}

// Whether removing a file that should hold `text` loses nobody's work. The file has to be set aside
// first, so that nobody else can open it and the answer can't go out of date.
fn is_untouched(root: io.Folder, path: Str, text: Str) -> Bool {
  (root.is_open_for_writing(path) != true and root.read(path) == text.bytes) catch e {
    // It was a readable file, so somebody has replaced it or changed its mode.
    if e.reason is :link | :is_folder | :not_file | :denied { return false }
    fail e
  }
}

fn Edit.source(self) -> Text { @permissions_from else @path }

// Writes a new file at `path`, with the permissions of `source`.
fn write_like(root: io.Folder, source: Str, path: Str, text: Str) {
  was = root.stat(source)

  // The mode only applies if the source has gone, and then the file isn't used.
  root.stage(source, text, at: path, mode: 0o600, durable: false)
  if was is none or root.stat(source) != was {
    fail Obstacle { message: "another program is changing {source}" }
  }
}

fn replace_file(root: io.Folder, index: Int, change: Edit) {
  if change.old_text is some(text) {
    original = original_path(index)
    root.rename_new(change.path, original, durable: false)
    if not is_untouched(root, original, text) {
      fail Obstacle { message: "another program is changing {change.path}" }
    }
  }

  if change.new_text is not none {
    root.rename_new(change.draft_path(), change.path, durable: false)
  }
}

fn mark(root: io.Folder, index: Int) {
  _ = root.create_new(mark_path(index), none)
  root.sync(folder)
}

fn check_is_free(root: io.Folder, path: Str) {
  if root.exists(path) { fail root.error(path, :exists) }
}

fn move(root: io.Folder, index: Int, from: Str, to: Str) {
  // `undo` tells whether a marked move happened by which of the two names exists.
  if not root.exists(from) { fail root.error(from, :missing) }
  check_is_free(root, to)
  mark(root, index)
  root.rename_new(from, to)
}

fn make_folder(root: io.Folder, index: Int, path: Str) {
  draft = folder_draft_path(index, path)
  check_is_free(root, draft)
  check_is_free(root, path)
  mark(root, index)
  root.with_parent(draft, (parent, name) => new_folder.make(parent, name))
  root.rename_new(draft, path)
}

// `undo` takes whatever has these names for its own, so nothing of the user's may have one.
fn check_spare_names(root: io.Folder, edits: [Edit]) {
  for change in edits {
    check_is_free(root, change.draft_path())
    check_is_free(root, change.aside_path())
  }
}

fn replace_files(root: io.Folder, edits: [Edit], first_index: Int) {
  var drafts = List<Text>()
  for change in edits {
    text = change.new_text else continue
    write_like(root, change.source(), change.draft_path(), text)
    drafts.push(change.draft_path())
  }

  root.sync_all(drafts)
  for at, change in edits { replace_file(root, first_index + at, change) }
  root.sync_all(edited_folders(edits))
}

// Renames a folder into the journal, so that an undo can bring back the very same one. Returns why
// it has to stay, if it does, and then it has to be put back.
fn set_aside(root: io.Folder, job: Job, index: Int) -> Text? {
  Prune { path, text } = job.prunes[index]
  if root.list_names(path).first_where(name => name != settings_file.name) is some(name) {
    return "{tree.join(path, name)} is in it"
  }

  (step, aside) = (job.prune_step(index), pruned_path(index))
  move(root, step, path, aside)
  if text is some(expected) {
    move(root, step + 1, tree.join(aside, settings_file.name), pruned_file_path(index))
    if not is_untouched(root, pruned_file_path(index), expected) {
      return "another program is changing {tree.join(path, settings_file.name)}"
    }
  }

  root.list_names(aside).first().map(name => "{tree.join(path, name)} is in it")
}

// Returns why each folder that has to stay does, by its path.
fn prune_folders(root: io.Folder, job: Job) -> Map<Text, Text> {
  var kept = Map<Text, Text>()
  for index, prune in job.prunes {
    why_kept = set_aside(root, job, index) catch io.Error(e) {
      if e.reason is not (:denied | :busy | :read_only | :cross_device) { fail e }
      "it can't be removed: {e.reason}"
    }

    if why_kept is some(reason) {
      put_back(root, job, index)
      kept[prune.path] = reason
    }
  }

  kept
}

// Does the job, but doesn't commit it. If this fails, call `undo`. Returns the folders that it
// couldn't prune, each with the reason.
pub fn apply(root: io.Folder, job: Job) -> Map<Text, Text> {
  check_spare_names(root, job.edits)
  root.make_folders(folder, mode: 0o700)
  root.save(job_path, json.encode(job))

  // The file that a late edit takes its permissions from may have moved or gone by then.
  var late_edits = List<Edit>()
  for at, change in job.late_edits {
    template = template_path(job.edits.size + at)
    write_like(root, change.source(), template, "")
    late_edits.push(Edit { ..change, permissions_from: template })
  }

  replace_files(root, job.edits, 0)
  for index, step in job.steps {
    match step.from {
      some(from) => move(root, index, from, step.to)
      none => make_folder(root, index, step.to)
    }
  }

  if not late_edits.is_empty() {
    check_spare_names(root, late_edits)
    mark(root, job.steps.size)
    replace_files(root, late_edits, job.edits.size)
  }

  prune_folders(root, job)
}

fn pruned_folders(root: io.Folder) -> List<Text> {
  root.list_names(folder).filter(name => name.starts_with("pruned-")).map(name => "{folder}/{name}")
}

// Fails unless the pruned folders are still empty. A program that was already in one can save
// there.
pub fn check_pruned(root: io.Folder) {
  if pruned_folders(root).any(path => not root.list_names(path).is_empty()) {
    fail Obstacle { message: "another program is using a folder that was to be pruned" }
  }
}

fn not_empty(path: Str) -> Obstacle {
  Obstacle { message: "something has been put in {path} since, so move it out of the way" }
}

// Makes the tree's present state final. If this fails, the job may or may not be committed.
pub fn commit(root: io.Folder) { root.remove(job_path) }

// Removes what a committed job has left behind.
pub fn clean_up(root: io.Folder) {
  // The originals mustn't go while a power cut could still bring the job back.
  root.sync(folder)
  for path in pruned_folders(root) {
    if not root.remove_folder_if_empty(path, durable: false) { fail not_empty(path) }
  }

  root.remove_tree(folder)
}

// Whether a job has begun, and has been neither committed nor undone.
pub fn is_pending(root: io.Folder) -> Bool { root.exists(job_path) }

fn read_if_present(root: io.Folder, path: Str) -> List<u8>? {
  root.read(path) catch io.Error { reason: :missing, .. } { return none }
}

fn move_back(root: io.Folder, from: Str, to: Str) {
  parents: List<Text> = [split_path(from).0, split_path(to).0]
  match (root.stat(from), root.stat(to)) {
    (none, some(_)) => root.rename_new(to, from)
    // A killed run may have moved it back without syncing.
    (some(_), none) => root.sync_all(parents)
    // A crash in the middle of a file's rename can leave it with both names.
    (some(one), some(other)) if one.kind is not :folder and one.is_same_file(other) => {
      root.sync_all(parents)
      root.remove(to)
    }
    else => fail Obstacle {
      message: "what moved has to be at either {from} or {to}, and the other name free",
    }
  }
}

fn remove_new_folder(root: io.Folder, index: Int, path: Str) {
  // While the draft is there, whatever has the folder's name is somebody else's.
  draft = folder_draft_path(index, path)
  ours: Text = if root.exists(draft) { draft } else { path }
  if root.stat(ours)?.kind == :folder and not root.remove_folder_if_empty(ours, durable: false) {
    fail not_empty(ours)
  }

  root.sync(split_path(path).0)  // A killed run may have removed it without syncing.
}

fn undo_step(root: io.Folder, index: Int, step: Step) {
  if not root.exists(mark_path(index)) { return }

  match step.from {
    some(from) => move_back(root, from, step.to)
    none => remove_new_folder(root, index, step.to)
  }

  root.remove(mark_path(index))
}

// Undoes as much of a prune as was done.
fn put_back(root: io.Folder, job: Job, index: Int) {
  (path, step, aside) = (job.prunes[index].path, job.prune_step(index), pruned_path(index))
  if root.exists(aside) and root.exists(path) {
    fail Obstacle { message: "{path} has been made again since, so move it out of the way" }
  }

  file = Step { from: tree.join(aside, settings_file.name), to: pruned_file_path(index) }
  undo_step(root, step + 1, file)
  undo_step(root, step, Step { from: path, to: aside })
}

fn Edit.edited_since(self) -> Obstacle {
  Obstacle { message: "{@path} has been edited since, so move it out of the way" }
}

// Removes the new file if it has been set aside, or puts it back if somebody has touched it.
fn discard_set_aside(root: io.Folder, change: Edit) {
  aside = change.aside_path()
  text = change.new_text else return
  if not root.exists(aside) { return }

  if not is_untouched(root, aside, text) {
    root.rename_new(aside, change.path)
    fail change.edited_since()
  }

  root.remove(aside, durable: false)
}

fn restore_file(root: io.Folder, index: Int, change: Edit) {
  discard_set_aside(root, change)  // A killed undo may have left it.
  has_draft = root.exists(change.draft_path())
  if has_draft { root.remove(change.draft_path(), durable: false) }

  is_created = change.old_text is none
  original = original_path(index)
  if not is_created and not root.exists(original) { return }

  current = read_if_present(root, change.path)
  if change.is_written(current) {
    root.rename_new(change.path, change.aside_path(), durable: false)
    discard_set_aside(root, change)
  } else if current is not none {
    // Unless it was there before ours, it may be ours with an edit. Our overrides in it would then
    // change the old tree.
    if is_created and has_draft { return }
    if current != read_if_present(root, original) { fail change.edited_since() }
    root.sync(change.path)  // Somebody has put a copy of the original back.
    return
  }

  if is_created { return }
  root.rename_new(original, change.path, durable: false) catch e {
    if e.reason is :exists { fail change.edited_since() }
    fail e
  }
}

fn restore_files(root: io.Folder, edits: [Edit], first_index: Int) {
  for at, change in edits { restore_file(root, first_index + at, change) }
  root.sync_all(edited_folders(edits))
}

// Whether a file holds just what this edit wrote.
fn Edit.is_written(self, contents: List<u8>?) -> Bool {
  @new_text is some(text) and contents is some(bytes) and bytes == text.bytes
}

// Undoes the pending job, if there is one, and removes the journal. It's safe to run again after a
// failure or a crash.
pub fn undo(root: io.Folder) {
  if not root.exists(folder) { return }

  if read_if_present(root, job_path) is some(saved) {
    job = json.decode_saved<Job>(saved) catch e {
      fail Obstacle { message: "{job_path} is damaged: {e}" }
    }

    // A killed run may have removed a mark without syncing.
    root.sync(folder)
    for index in reverse 0..job.prunes.size { put_back(root, job, index) }
    if root.exists(mark_path(job.steps.size)) {
      restore_files(root, job.late_edits, job.edits.size)
      root.remove(mark_path(job.steps.size))
    }

    for index, step in reverse job.steps { undo_step(root, index, step) }
    restore_files(root, job.edits, 0)
    root.remove(job_path)
  }

  clean_up(root)
}
