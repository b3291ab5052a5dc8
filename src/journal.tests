import file_details
import system { FakeDisk }
import ./journal/job { Edit, Prune, Step }
import ./journal/obstacles { Obstacle }

const old_files: List<(Text, Text)> = [
  ("a/data", "A"),
  ("a/edited", "old"),
  ("b/data", "B"),
  ("b/removed", "old"),
]

const old_listing: List<Text> = ["a", "a/data=A", "a/edited=old", "b", "b/data=B", "b/removed=old"]

const swapped_listing: List<Text> = [
  "a", "a/created=new", "a/data=B", "b", "b/data=A", "b/edited=new",
]

// Swapping two folders uses each name twice, so names alone can't tell how far it got.
const swap_job = Job {
  edits: [
    Edit { path: "a/edited", old_text: "old", new_text: "new" },
    Edit { path: "b/removed", old_text: "old", new_text: none },
    Edit { path: "b/created", old_text: none, new_text: "new", permissions_from: "b/removed" },
  ],
  steps: [Step { from: "a", to: "c" }, Step { from: "b", to: "a" }, Step { from: "c", to: "b" }],
}

fn old_disk() -> FakeDisk {
  var disk = FakeDisk.new()
  for (path, text) in old_files { disk.files["t/{path}"] = text.bytes }
  disk
}

with Fs, Disk, FileInfo, FileControl = old_disk()

fn top() -> io.Folder { io.Folder.open_to_edit("t") }

// The path of everything in the tree, with each file's text.
fn listing() -> List<Text> {
  top().walk(enter: _ => true).map(entry => {
    if entry.stat.kind is :file { "{entry.name}={top().read_text(entry.name)}" } else { entry.name }
  })
}

// Does the whole of `job`, and returns the folders that it kept.
fn complete(job: Job) -> Map<Text, Text> {
  kept = apply(top(), job)
  check_untouched(top())
  commit(top())
  clean_up(top())
  kept
}

test "a job is done, and leaves nothing else behind" {
  _ = complete(swap_job)
  expect listing() == swapped_listing and not top().exists(journal_folder)
}

test "a job that isn't committed is undone" {
  _ = apply(top(), swap_job)
  expect is_pending(top())
  undo(top())
  expect listing() == old_listing and not top().exists(journal_folder)
}

test "a power cut at any point leaves the old tree or the new one" {
  changes = each(0..=70)
  Disk.power_loss_after = changes
  is_done = complete(swap_job).is_empty() catch _ { false }
  if changes == 70 { expect is_done }  // So no point was left out.
  Disk.restart(each(0..10))
  undo(top())
  expect listing() == swapped_listing or (listing() == old_listing and not is_done)
}

test "a power cut during an undo doesn't stop the next one" {
  _ = apply(top(), swap_job)
  changes = each(0..=50)
  Disk.power_loss_after = changes
  is_done = {
    undo(top())
    true
  } catch _ {
    false
  }

  if changes == 50 { expect is_done }
  Disk.restart(each(0..10))
  undo(top())
  expect listing() == old_listing
}

test "a committed edit outlasts a power cut, even where no folder moved" {
  _ = apply(top(), Job { ..swap_job, steps: [] })
  commit(top())
  Disk.restart(each(0..10))
  undo(top())
  expect listing() == ["a", "a/data=A", "a/edited=new", "b", "b/created=new", "b/data=B"]
}

// Runs `work` with a disk that fails after this many changes. As after a kill, its last changes can
// then be seen, but may not be durable. Returns whether it got to the end.
fn stopped_after<E>(changes: Int, work: fn() fails E) -> Bool {
  Disk.failing_changes = [changes]
  is_done = {
    work()
    true
  } catch _ {
    false
  }

  Disk.failing_changes = []
  is_done
}

// Runs an undo in which the power fails after this many changes, and then one more.
fn undo_with_power_cut(changes: Int) {
  Disk.power_loss_after = changes
  undo(top()) catch _ {}
  Disk.restart(each(0..6))
  undo(top())
}

test "a commit that's stopped, and then a power cut, leave the old tree or the new one" {
  _ = apply(top(), swap_job)
  changes = each(0..=4)
  is_done = stopped_after(changes, () => commit(top()))
  if changes == 4 { expect is_done }
  undo_with_power_cut(each(0..=12))
  expect listing() == swapped_listing or (listing() == old_listing and not is_done)
}

test "an undo that's stopped, and then a power cut, don't stop the next one" {
  set_time_limit(120s)
  _ = apply(top(), swap_job)
  changes = each(0..=40)
  is_done = stopped_after(changes, () => undo(top()))
  if changes == 40 { expect is_done }
  undo_with_power_cut(each(0..=8))  // By then it has synced what the first one left.
  expect listing() == old_listing
}

test "a folder that has gone, or a name that has been taken, doesn't stop the undo" {
  step = each(Step { from: "gone", to: "free" }, Step { from: "a", to: "b" })
  expect apply(top(), Job { ..swap_job, steps: swap_job.steps + [step] }) fails
  undo(top())
  expect listing() == old_listing
}

// A crash may be followed by an upgrade, so this is the job as earlier builds wrote it.
const saved_swap_job = `{"edits":[{"path":"a/edited","old_text":"old","new_text":"new"},`
  + `{"path":"b/removed","old_text":"old"},{"path":"b/created","new_text":"new"}],`
  + `"renames":[{"from":"a","to":"c"},{"from":"b","to":"a"},{"from":"c","to":"b"}]}`

test "a job that an earlier build saved is undone" {
  _ = apply(top(), swap_job)
  top().save(job_path, saved_swap_job)
  undo(top())
  expect listing() == old_listing
}

test "a damaged job is kept, with the originals" {
  _ = apply(top(), swap_job)
  top().save(job_path, "\{")
  as_found = listing()
  expect undo(top()) fails Obstacle { .. }
  expect listing() == as_found
}

test "a file that has changed since it was read, or that's in the way, is kept" {
  path = each("a/edited", "b/removed", "b/created", "a/edited.rehome-{each("draft", "aside")}")
  top().save(path, "theirs")
  theirs = listing()
  expect apply(top(), swap_job) fails
  undo(top())
  expect listing() == theirs
}

test "a file that has become a link since it was read is put back" {
  top().remove("b/removed")
  file_details.make_symlink("data", "t/b/removed")
  expect apply(top(), swap_job) fails
  undo(top())
  expect file_details.link_target("t/b/removed") == "data".bytes
}

test "an edit made after a crash isn't overwritten" {
  _ = apply(top(), swap_job)
  top().save("b/edited", "theirs")
  expect undo(top()) fails Obstacle { .. }
  expect top().read_text("a/edited") == "theirs"

  top().remove("a/edited")
  undo(top())
  expect listing() == old_listing
}

test "a file that's restored by hand after a crash doesn't stop the undo" {
  _ = apply(top(), swap_job)
  top().save(each("b/edited", "a/removed"), "old", durable: false)
  undo(top())
  Disk.restart(each(0..6))
  expect listing() == old_listing
}

test "an undo doesn't take a file away from a program that's writing to it" {
  _ = apply(top(), swap_job)
  writer = top().open_to_write("a/created")
  expect undo(top()) fails Obstacle { .. }
  writer.add(" and theirs")
  expect top().read_text("b/created") == "new and theirs"
}

test "what's written to an open file outlasts an undo that's stopped, and a power cut" {
  (new_path, old_path) = each(("a/created", "b/created"), ("b/edited", "a/edited"))
  _ = apply(top(), swap_job)
  writer = top().open_to_write(new_path)
  expect not stopped_after(each(0..=40), () => undo(top()))
  writer.add(" and theirs")
  writer.sync()
  if each(false, true) { Disk.restart(each(0..6)) }

  expect undo(top()) fails Obstacle { .. }
  expect top().read_text(old_path) == "new and theirs"
  top().remove(old_path)
  undo(top())
  expect listing() == old_listing
}

test "a folder made after a crash isn't mistaken for the one that moved" {
  _ = apply(top(), swap_job)
  top().make_folders("c")
  expect undo(top()) fails Obstacle { .. }

  top().remove("c")
  undo(top())
  expect listing() == old_listing
}

// A new folder takes the name of one that has left, and another is made inside it. Its file has
// the path and the text of an old one, so only the marks can tell them apart.
const regroup_job = Job {
  edits: [Edit { path: "a/edited", old_text: "old", new_text: "new" }],
  steps: [
    Step { from: "a", to: "b/c" },
    Step { from: none, to: "a" },
    Step { from: none, to: "a/d" },
    Step { from: "b/c/data", to: "a/data" },
    Step { from: "b", to: "a/d/b" },
  ],
  late_edits: [
    Edit { path: "a/edited", old_text: none, new_text: "old", permissions_from: "b/data" },
  ],
}

const regrouped_listing: List<Text> = [
  "a",
  "a/d",
  "a/d/b",
  "a/d/b/c",
  "a/d/b/c/edited=new",
  "a/d/b/data=B",
  "a/d/b/removed=old",
  "a/data=A",
  "a/edited=old",
]

test "a power cut at any point leaves every new folder, with its mode, or none" {
  file_details.chmod("t", 0o751)
  top().sync()
  changes = each(0..=120)
  Disk.power_loss_after = changes
  is_done = {
    _ = apply(top(), regroup_job)
    commit(top())
    true
  } catch _ {
    false
  }

  if changes == 120 { expect is_done }
  Disk.restart(each(0..10))
  undo(top())
  expect listing() == regrouped_listing or (listing() == old_listing and not is_done)
  if file_details.metadata("t/a/d", follow: false) is some(made) { expect made.mode == 0o751 }
}

test "an undo that's stopped, and then a power cut, leave no new folder" {
  set_time_limit(120s)
  _ = apply(top(), regroup_job)
  changes = each(0..=70)
  is_done = stopped_after(changes, () => undo(top()))
  if changes == 70 { expect is_done }
  undo_with_power_cut(each(0..=8))
  expect listing() == old_listing
}

test "an undo doesn't remove what somebody has put in a new folder" {
  (parent, name) = (each("a", "a/d"), each("notes.txt", "settings.conf", ".git/config"))
  _ = apply(top(), regroup_job)
  Fs.write_file("t/{parent}/{name}", "theirs")
  message = "something has been put in {parent} since, so move it out of the way"
  expect undo(top()) fails Obstacle { message }
  expect top().read_text("{parent}/{name}") == "theirs"

  top().remove_tree("{parent}/{name.cut('/').0}")
  undo(top())
  expect listing() == old_listing
}

test "a folder that has taken a new one's name is kept, even if it's empty" {
  top().make_folders("c")
  expect apply(top(), Job { edits: [], steps: [Step { from: none, to: "c" }] }) fails
  undo(top())
  expect listing() == old_listing + ["c"]
}

test "a file in a new folder takes its permissions from one that has moved by then" {
  file_details.chmod("t/b/data", 0o604)
  _ = apply(top(), regroup_job)
  expect file_details.metadata("t/a/edited", follow: false)?.mode == 0o604
}

test "an edit to a new folder's file isn't removed, even if it's the text of an original" {
  late = Edit { ..regroup_job.late_edits[0], new_text: "new" }
  _ = apply(top(), Job { ..regroup_job, late_edits: [late] })
  text = each("theirs", "old")
  top().save("a/edited", text)
  message = "a/edited has been edited since, so move it out of the way"
  expect undo(top()) fails Obstacle { message }
  expect top().read_text("a/edited") == text

  top().remove("a/edited")
  undo(top())
  expect listing() == old_listing
}

test "a move that's killed with both names on the file, as it can be on NFS, is undone" {
  _ = apply(top(), Job { edits: [], steps: [Step { from: "a/data", to: "b/moved" }] })
  file_details.make_hard_link("t/b/moved", "t/a/data")
  undo(top())
  expect listing() == old_listing
}

test "a file that's saved at a moved one's old name isn't mistaken for it" {
  _ = apply(top(), Job { edits: [], steps: [Step { from: "a/data", to: "b/moved" }] })
  top().save("a/data", "A")
  expect undo(top()) fails Obstacle { .. }
  expect top().exists("a/data") and top().exists("b/moved")
}

// This empties a, which is by then in b, and then b. The file in b is one that the job creates.
const prune_job = Job {
  edits: [
    Edit { path: "a/edited", old_text: "old", new_text: none },
    Edit { path: "b/removed", old_text: "old", new_text: none },
    Edit { path: "b/settings.conf", old_text: none, new_text: "new", permissions_from: "b/data" },
  ],
  steps: [
    Step { from: "a/data", to: "one" },
    Step { from: "b/data", to: "two" },
    Step { from: "a", to: "b/a" },
  ],
  prunes: [Prune { path: "b/a", text: none }, Prune { path: "b", text: "new" }],
}

const pruned_listing: List<Text> = ["one=A", "two=B"]

fn inodes() -> List<Int> { top().walk(enter: _ => true).map(entry => entry.stat.inode) }

test "a power cut at any point leaves every folder pruned, or the very same ones as before" {
  at_first = inodes()
  changes = each(0..=110)
  Disk.power_loss_after = changes
  is_done = complete(prune_job).is_empty() catch _ { false }
  if changes == 110 { expect is_done }
  Disk.restart(each(0..10))
  undo(top())
  expect listing() == pruned_listing
    or (listing() == old_listing and inodes() == at_first and not is_done)
}

test "an undo that's stopped, and then a power cut, lose no pruned folder" {
  set_time_limit(120s)
  _ = apply(top(), prune_job)
  changes = each(0..=70)
  is_done = stopped_after(changes, () => undo(top()))
  if changes == 70 { expect is_done }
  undo_with_power_cut(each(0..=8))
  expect listing() == old_listing
}

test "a folder with anything else in it is kept, and so is its parent" {
  name = each("x.dashboard", "settings.conf")
  top().save("a/{name}", "theirs")
  expect complete(prune_job)
    == Map.of_pairs([("b/a", "b/a/{name} is in it"), ("b", "b/a is in it")])
  expect listing() == ["b", "b/a", "b/a/{name}=theirs", "b/settings.conf=new"] + pruned_listing
}

test "a folder is kept if its settings file has changed, or is open for writing" {
  is_open = each(false, true)
  top().make_folders("c")
  top().save("c/settings.conf", "theirs")
  _writer: io.File? = if is_open { top().open_to_write("c/settings.conf") } else { none }
  prune = Prune { path: "c", text: if is_open { "theirs" } else { "old" } }
  expect complete(Job { edits: [], steps: [], prunes: [prune] })
    == Map.of_pairs([("c", "another program is changing c/settings.conf")])
  expect listing() == old_listing + ["c", "c/settings.conf=theirs"]
}

test "what's saved in a pruned folder, by a program that was already in it, is never removed" {
  theirs = top().subfolder("b")
  _ = apply(top(), prune_job)
  theirs.save("x.dashboard", "theirs")
  expect check_untouched(top()) fails Obstacle { .. }
  if each(false, true) {
    undo(top())
    expect listing() == old_listing + ["b/x.dashboard=theirs"]
    return
  }

  commit(top())
  lines: List<Text> = ["{journal_folder}/pruned-1/x.dashboard, which was saved in b"]
  expect clean_up(top()) fails prunes.LateSaves { lines }
  expect undo(top()) fails prunes.LateSaves { lines }
  top().rename_new("{journal_folder}/pruned-1/x.dashboard", "x.dashboard")
  undo(top())
  expect listing() == pruned_listing + ["x.dashboard=theirs"]
}

test "a folder that has taken a pruned one's name stops the undo" {
  _ = apply(top(), prune_job)
  top().make_folders("b")
  message = "b has been made again since, so move it out of the way"
  expect undo(top()) fails Obstacle { message }

  top().remove("b")
  undo(top())
  expect listing() == old_listing
}

test "an earlier build's journal misses a new folder that a later step shows was made" {
  _ = apply(top(), Job {
    edits: [],
    steps: [Step { from: none, to: "c" }, Step { from: "a", to: "d" }],
  })

  for name in ["folders", "made-0"] { top().remove("{journal_folder}/{name}") }
  top().rename_new("c", "renamed")
  message = "c has gone, so put it back, or make an empty folder there if it's deleted"
  for _ in 0..2 { expect undo(top()) fails Obstacle { message } }

  top().rename_new("renamed", "c")
  undo(top())
  expect listing() == old_listing
}

test "an empty made-N, from an earlier build's undo, still says that the folder was made" {
  _ = apply(top(), Job { edits: [], steps: [Step { from: none, to: "c" }] })
  top().remove("{journal_folder}/folders")
  top().save("{journal_folder}/made-0", "")
  top().rename_new("c", "renamed")
  message = "c has gone, so put it back, or make an empty folder there if it's deleted"
  expect undo(top()) fails Obstacle { message }

  top().rename_new("renamed", "c")
  undo(top())
  expect listing() == old_listing
}
