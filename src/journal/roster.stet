// Knows the folders that a job needs, so that one that's been renamed is missed, and another that
// has its name isn't taken for it. It keeps these files in the journal's folder:
//
//     folders      the identity of each old folder that the job needs
//     made-N       that of the folder that step N makes, from before it has its name
//     presumed-N   a mark that step N must have made its folder, though there's no made-N
//     stand-in-ID  a mark that an undo has accepted this folder in place of a deleted one
//
// Where `folders` is missing or was saved in another journal, as in a copy, it goes by names. It
// then reads no identity, and only asks whether a made-N is there. An earlier build's may be empty.
import file_details
import io
import json { Json }
import unix { FileControl, FileInfo }
import ../new_folder
import ../settings_file
import ../tree_path { journal_folder, name_of, parent_of }
import ../working_folder
import ./job { Job }
import ./marks
import ./obstacles { Obstacle }
import ./reading { read_saved }
import ./timeline { Stage, Timeline, first_stage, last_stage, stage_before }

const saved_path = "{journal_folder}/folders"

fn made_path(step_number: Int) -> Text { "{journal_folder}/made-{step_number}" }
fn presumed_path(step_number: Int) -> Text { "{journal_folder}/presumed-{step_number}" }

fn stand_in_path(identity: Identity) -> Text {
  "{journal_folder}/stand-in-{identity.inode}-{identity.created else 0}"
}

// An inode's number is reused, but not with the same time of creation. The device is left out,
// since its number can change when the machine restarts.
data Identity { inode: Int, created: Int? }

Identity is Json { is_saved = true }

// The folders go by their first paths.
data Saved { journal: Identity, folders: Map<Text, Identity> }

Saved is Json { is_saved = true }

fn identity_of(folder: io.Folder) -> Identity {
  stat = folder.stat() else fail folder.error("", :missing)
  created = match FileInfo.id_of(folder.handle) {
    :ok(found) => found.created
    :unsupported => none
    :failed(reason) => fail folder.error("", reason)
  }

  Identity { inode: stat.inode, created }
}

// Like `subfolder`, but an empty path opens the top again.
fn open_below(root: io.Folder, path: Str) -> io.Folder {
  if not path.is_empty() { return root.subfolder(path) }

  match FileControl.reopen(root.handle) {
    :ok(handle) => file_details.folder_of(io.File.of(handle, root.name))
    :failed(reason) => fail root.error("", reason)
  }
}

// A path here is as the job leaves it at the stage that's passed with it (see timeline.stet).
pub type Roster {
  root: read io.Folder,
  pub readonly timeline: Timeline,
  goes_by_names: Bool,
  working: Text? = none,  // the working folder's path
  known: Map<Text, Identity> = Map(),
  last_seen: Map<Identity, Text>? = none,  // all the tree's folders, once one has been searched for
}

// Saves which folders the job needs, before it changes any.
pub fn record(root: io.Folder, job: Job) -> Roster {
  var roster = Roster { root, timeline: Timeline(job.steps), goes_by_names: false }
  for change in job.edits { roster.add(change.folder(), first_stage) }
  for step_number, step in job.steps {
    if step.from is some(from) { roster.add(from, stage_before(step_number)) }
    roster.add(parent_of(step.to), stage_before(step_number))
  }

  for prune in job.prunes { roster.add(prune.path, last_stage(job)) }

  saved = Saved { journal: identity_of(root.subfolder(journal_folder)), folders: roster.known }
  root.save(saved_path, json.encode(saved))
  roster
}

// Adds what's at `path` if it's an old folder, and the folders that it began in.
fn Roster.add(edit self, path: Str, stage: Stage) {
  var first_path = @timeline.first_path(path, stage)
  while not (first_path.is_empty() or tree_path.is_made_up(first_path) or @known.has(first_path)) {
    stat = @root.stat(first_path) else fail @root.error(first_path, :missing)
    if stat.kind is :folder {
      @known[first_path] = identity_of(@root.subfolder(first_path))
    }

    first_path = Text(parent_of(first_path))
  }
}

// Returns the roster for an undo of the job.
pub fn resume(root: io.Folder, job: Job, working: Text?) -> Roster {
  timeline = Timeline(job.steps)
  known = saved_identities(root, job) else {
    presume_made(root, job)
    return Roster { root, timeline, goes_by_names: true, working }
  }

  Roster { root, timeline, goes_by_names: false, working, known }
}

// Returns none unless they were saved in this very journal.
fn saved_identities(root: io.Folder, job: Job) -> Map<Text, Identity>? {
  saved = try read_saved<Saved>(root, saved_path)
  if saved.journal != identity_of(root.subfolder(journal_folder)) { return none }

  var known = take saved.folders
  for step_number, step in job.steps {
    if step.from is none and read_saved<Identity>(root, made_path(step_number)) is some(made) {
      known[tree_path.made_up(step_number)] = made
    }
  }

  known
}

// An earlier build didn't note its new folders, but each was made if a later step has begun. That
// has to be saved, since the undo will remove the later step's mark first.
fn presume_made(root: io.Folder, job: Job) {
  last = marks.last_begun(root) else return
  for step_number, step in job.steps {
    if step.from is not none or step_number >= last { continue }
    if not root.exists(made_path(step_number)) and not root.exists(presumed_path(step_number)) {
      root.save(presumed_path(step_number), "")
    }
  }
}

pub fn Roster.add_made(edit self, step_number: Int, made: io.Folder) {
  identity = identity_of(made)
  @root.save(made_path(step_number), json.encode(identity))
  @known[tree_path.made_up(step_number)] = identity
}

// Whether the step has made its folder, which is `name` in `parent`. By names, any folder that's
// there is taken for it.
pub fn Roster.was_made(self, step_number: Int, parent: io.Folder, name: Str) -> Bool {
  if @root.exists(made_path(step_number)) { return true }
  @goes_by_names
    and (@root.exists(presumed_path(step_number)) or parent.stat(name)?.kind == :folder)
}

pub fn Roster.forget_made(edit self, step_number: Int) {
  @root.remove(made_path(step_number))
  if @goes_by_names { @root.remove(presumed_path(step_number)) }
  _ = @known.swap_remove(tree_path.made_up(step_number))
}

fn Roster.expected(self, path: Str, stage: Stage) -> Identity? {
  @known.get(@timeline.first_path(path, stage))
}

// Whether the job has a folder at `path` that can be told from others.
pub fn Roster.knows(self, path: Str, stage: Stage) -> Bool { @expected(path, stage) is not none }

// Opens a folder for the job to change. Only the inode is compared, since on overlayfs a folder's
// first change gives it a new time of creation.
pub fn Roster.open(self, path: Str, stage: Stage) -> io.Folder {
  folder = open_below(@root, path)
  if @expected(path, stage) is some(ours) and folder.stat()?.inode != ours.inode {
    fail Obstacle { message: "another program has replaced {path}" }
  }

  folder
}

pub fn Roster.check_can_rename(self, path: Str) {
  if working_folder.obstacle(@working, path) is some(message) { fail Obstacle { message } }
}

fn all_folders(root: io.Folder) -> Map<Identity, Text> {
  var found = Map<Identity, Text>(), unread: List<Text> = [""]
  while unread.pop() is some(path) {
    folder = open_below(root, path)
    found[identity_of(folder)] = path
    for entry in folder.list() {
      if entry.stat.kind is :folder and not tree_path.is_skipped(entry.name) {
        unread.push(tree_path.join(path, entry.name))
      }
    }
  }

  found
}

// Searches the tree for the folder that belongs at `path`, and returns where it is.
pub fn Roster.find(edit self, path: Str, stage: Stage) -> Text? {
  ours = try @expected(path, stage)

  // An undo changes where folders are, but brings none into the tree that has left it.
  if @last_seen is some(seen) and not seen.has(ours) { return none }
  found = all_folders(@root)
  now: Text? = found.get(ours)
  @last_seen = found

  // On a disk with no times of creation, a stand-in can get a deleted folder's whole identity.
  if @root.exists(stand_in_path(ours)) { none } else { now }
}

// Fails if the folder that belongs at `path` is anywhere in the tree.
pub fn Roster.check_has_gone(edit self, path: Str, stage: Stage) {
  if @find(path, stage) is some(now) {
    fail Obstacle { message: "{path} has been renamed to {now}, so rename it back" }
  }
}

// If so, the user has said that the real one is deleted, with all that was in it.
pub fn Roster.is_stand_in(self, folder: io.Folder) -> Bool {
  @root.exists(stand_in_path(identity_of(folder)))
}

// Whether an undo can move the folder, or change its settings, without harm to anybody's files.
fn is_unused(folder: io.Folder) -> Bool {
  folder.walk(enter: _ => true).all(entry => {
    entry.stat.kind is :folder or name_of(entry.name) == settings_file.name
  })
}

fn Roster.open_if_ours(self, path: Str, stage: Stage) -> io.Folder? {
  if @root.stat(path)?.kind != :folder { return none }
  present = open_below(@root, path)
  if @expected(path, stage) is some(ours) and identity_of(present) != ours { none } else { present }
}

// Opens a folder for an undo to change, or fails with what the user has to do first. One that's
// nowhere in the tree may only have been taken out of it, so the user has to supply a stand-in.
pub fn Roster.reclaim(edit self, path: Str, stage: Stage) -> io.Folder {
  if @open_if_ours(path, stage) is some(ours) { return ours }

  (above, name) = tree_path.split(path)
  parent = @reclaim(above, stage)  // It may be a folder above that was renamed or deleted.
  @check_has_gone(path, stage)
  if not parent.exists(name) and @is_stand_in(parent) { new_folder.make(parent, name) }
  if parent.stat(name)?.kind != :folder {
    advice = "so put it back, or make an empty folder there if it's deleted"
    fail Obstacle { message: "{path} has gone, {advice}" }
  }

  other = parent.subfolder(name)
  if @is_stand_in(other) { return other }
  if not is_unused(other) {
    advice = "so put that back, or make an empty one in its place if it's deleted"
    fail Obstacle { message: "{path} isn't the folder that was there, {advice}" }
  }

  parent.sync()
  @root.save(stand_in_path(identity_of(other)), "")
  other
}
