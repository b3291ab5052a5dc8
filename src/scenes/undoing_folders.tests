// An undo that meets a folder which has been renamed, replaced or deleted.
import io
import sim
import server/scenarios { CommandResult, main_host, run_command, write_file }
import ../tree_path { name_of, parent_of }
import ./helpers/machine {
  exists, inode_at, make_folder, path_named, remove_folder, rename, seen_after, snapshot, with_tree,
}
import ./helpers/pauses { Timing, at_each_operation, interrupt_when, meddle_with_overhaul }
import ./helpers/runs {
  cannot_undo, is_pending, move_and_prune, move_listed, needs_recovery, recover, was_undone,
}
import ./helpers/trees { write_overhaul, write_sales, write_tree }

// These moves lift EUR into a new file in hub, once its own dashboard has left.
fn write_hub() {
  write_tree([("eu/settings.conf", "currency = EUR\n")])
  for name in ["eu/de/a", "eu/fr/b", "x/x", "hub/kpi"] { write_file("t/{name}.dashboard", name) }
  write_file("moves", "x -> y\nhub/kpi.dashboard -> /\neu/de -> hub/\neu/fr -> hub/")
}

fn write_lone_new_folder() {
  write_tree([])
  write_file("moves", "new exec")
}

test "an undo stops at a renamed folder that has the move's override in it" with scenarios {
  is_killed = each(false, true)
  at_first = seen_after(write_hub, snapshot)
  interrupt_when(
    () => exists("t/y"),
    write_hub,
    move_listed,
    caller => {
      if is_killed { sim.kill(caller) }
      rename("hub", "central")
    },
    outcome => {
      obstacle = "hub has been renamed to central, so rename it back"
      if not is_killed {
        expect outcome.exit_code == 4 and outcome.stderr.contains(obstacle)
      }

      expect recover() == cannot_undo(obstacle)
      rename("central", "hub")
      expect recover() == was_undone() and snapshot() == at_first
    },
  )
}

test "an undo stops at a new folder that has been renamed" with scenarios {
  interrupt_when(() => exists("t/exec"), write_lone_new_folder, move_listed, sim.kill, _ => {
    rename("exec", "board")
    expect recover() == cannot_undo("exec has been renamed to board, so rename it back")
    rename("board", "exec")
    expect recover() == was_undone() and snapshot().keys() == ["settings.conf"]
  })
}

test "an undo doesn't take another folder for the one that moved" with scenarios {
  at_first = seen_after(write_sales, snapshot)
  interrupt_when(() => exists("t/eu/sales"), write_sales, move_listed, sim.kill, _ => {
    rename("eu/sales", "eu/old")
    write_file("t/eu/sales/new.dashboard", "new")
    expect recover() == cannot_undo("eu/sales has been renamed to eu/old, so rename it back")
    remove_folder("eu/sales")
    rename("eu/old", "eu/sales")
    expect recover() == was_undone() and snapshot() == at_first
  })
}

const overhauled_names: List<Text> = ["us", "eu", "sales", "q", "exec", "spare"]

fn beside(path: Str, name: Str) -> Text { tree_path.join(parent_of(path), name) }

// Renames a folder if a move is under way, and may make another in its place.
fn rename_away(name: Str, is_replaced: Bool) -> Bool {
  if not is_pending() { return false }
  path = path_named(name) else return false
  rename(path, beside(path, "renamed"))
  if is_replaced { write_file("t/{path}/theirs.dashboard", "theirs") }
  true
}

// Checks an undo that met `rename_away`. Whatever it has said, only that rename may be left of the
// move once it says that all was put back, and the other folder has to be untouched.
fn check_renamed(outcome: CommandResult, name: Str, is_replaced: Bool, at_first: Map<Text, Text>) {
  renamed = path_named("renamed") else panic("it isn't the undo's to remove")
  path = beside(renamed, name)
  if is_replaced {
    expect snapshot().keys().filter(each => each.starts_with("{path}/"))
      == ["{path}/theirs.dashboard"]
    remove_folder(path)
  }

  rename(renamed, path)
  if outcome.exit_code == 4 {
    expect outcome.stderr.contains(path)
    expect recover() == was_undone()
  } else {
    expect outcome == was_undone() or outcome.stderr.ends_with("; nothing was moved\n")
  }

  expect snapshot() == at_first
}

test "whichever folder is renamed, and whenever, an undo is complete or names it" with scenarios {
  set_time_limit(120s)
  (name, is_replaced) = (overhauled_names[each(0..overhauled_names.size)], each(false, true))
  at_first = seen_after(write_overhaul, snapshot)
  var times_stopped = 0
  meddle_with_overhaul(
    each(Timing.all),
    () => rename_away(name, is_replaced),
    outcome => {
      // A rename that comes after the final reading counts as made after the move.
      if not outcome.stdout.is_empty() { return }
      check_renamed(outcome, name, is_replaced, at_first)
      if outcome.exit_code == 4 { times_stopped += 1 }
    },
  )

  expect times_stopped > 0
}

// Does what an undo asks about something that's been deleted, and returns the path that it gave.
fn stand_in_for(outcome: CommandResult) -> Text {
  obstacle = outcome.stderr.trim_prefix("rehome: an interrupted move can't be undone: ")
  expect outcome.exit_code == 4 and obstacle.ends_with(" if it's deleted\n")
  path = obstacle.trim_prefix("what moved has to be at either ").cut(' ').0
  if path.ends_with(".dashboard") { write_file("t/{path}", "vat") } else { make_folder(path) }
  path
}

fn dashboard_names() -> List<Text> {
  names = snapshot().keys().map(path => Text(name_of(path)))
  names.filter(name => name.ends_with(".dashboard"))
}

// The simulated disk reuses a deleted folder's inode, and has no times of creation to tell the next
// one from it. A folder that's moved out of the tree looks like a deleted one on a disk with them.
fn move_to_trash(path: Str) {
  main_host().run_function(() => {
    trash = io.Folder.open_or_create("trash")
    io.Folder.open_to_edit("t").rename_new(path, name_of(path), into: trash)
  })
}

test "whichever folder is deleted after a kill, an empty one lets the undo finish" with scenarios {
  set_time_limit(120s)
  (name, is_inode_reused) = (overhauled_names[each(0..overhauled_names.size)], each(false, true))
  at_first = seen_after(write_overhaul, snapshot)
  at_each_operation(write_overhaul, (edit pause) => {
    _ = pause.during(move_and_prune, sim.kill)
    if not is_pending() { return }
    deleted = path_named(name) else return
    if is_inode_reused { remove_folder(deleted) } else { move_to_trash(deleted) }
    survivors = dashboard_names()

    // It only asks again about what the kill caught on its way out of that folder. But if it
    // takes the empty one for the old one, it asks about each thing that it needs in there.
    var outcome = recover()
    for _ in 0..(if is_inode_reused { 4 } else { 2 }) {
      if outcome == was_undone() { break }
      _ = stand_in_for(outcome)
      outcome = recover()
    }

    expect outcome == was_undone()
    expect snapshot().all((path, found) => at_first.get(path) == found)
    expect Set.of(dashboard_names()).has_all(Set.of(survivors))
  })
}

test "one empty folder stands in for all that was deleted with it" with scenarios {
  interrupt_when(() => exists("t/spare"), write_overhaul, move_listed, sim.kill, _ => {
    for path in ["spare", "exec", "eu"] { move_to_trash(path) }
    expect stand_in_for(recover()) == "exec"
    expect stand_in_for(recover()) == "eu"
    write_file("t/eu/settings.conf", "currency = EUR\n")
    expect recover() == was_undone()
    expect snapshot().keys().filter(path => path.starts_with("us/"))
      == ["us/sales", "us/sales/q", "us/sales/q/settings.conf"]
  })
}

test "an undo doesn't take a folder that's in use for one that has left the tree" with scenarios {
  at_first = seen_after(write_sales, snapshot)
  interrupt_when(() => exists("t/eu/sales"), write_sales, move_listed, sim.kill, _ => {
    move_to_trash("eu/sales")
    write_file("t/eu/sales/{each("new.dashboard", "deep/notes.txt")}", "new")
    as_found = snapshot()
    advice = "so put that back, or make an empty one in its place if it's deleted"
    expect recover() == cannot_undo("eu/sales isn't the folder that was there, {advice}")
    expect snapshot() == as_found

    remove_folder("eu/sales")
    main_host().run_function(() => io.rename("trash/sales", "t/eu/sales"))
    expect recover() == was_undone() and snapshot() == at_first
  })
}

fn write_takeover() {
  write_sales()
  write_file("moves", "eu -> us/")
}

test "a stand-in isn't taken for another deleted folder whose inode it gets" with scenarios {
  interrupt_when(() => exists("t/us/eu"), write_takeover, move_listed, sim.kill, _ => {
    inode = inode_at("t/us/eu")
    remove_folder("us")
    for n in 0..10 {
      make_folder("empty{n}")
      if inode_at("t/empty{n}") == inode { rename("empty{n}", "us") }
    }

    // The others have the inodes of us and sales, and the undo would take them for those.
    for n in 0..10 { remove_folder("empty{n}") }
    expect inode_at("t/us") == inode and recover() == was_undone()
  })
}

// This is the job of `write_hub`, as earlier builds saved it. It knows folders only by their names.
const saved_hub_job = `{"edits":[{"path":"hub/settings.conf","new_text":"currency = EUR\n",`
  + `"permissions_from":"settings.conf"}],"renames":[{"from":"x","to":"y"},`
  + `{"from":"hub/kpi.dashboard","to":"kpi.dashboard"},{"from":"eu/de","to":"hub/de"},`
  + `{"from":"eu/fr","to":"hub/fr"}],"late_edits":[],"prunes":[]}`

test "an undo that goes by names stops at a folder that isn't there" with scenarios {
  with_tree(write_hub, () => {
    at_first = snapshot()
    write_file("t/hub/settings.conf", "currency = EUR\n")
    write_file("t/.rehome-journal/job", saved_hub_job)
    write_file("t/.rehome-journal/move-0", "")
    rename("hub", "central")
    expect recover()
      == cannot_undo("hub has gone, so put it back, or make an empty folder there if it's deleted")
    expect run_command("show t") == needs_recovery()

    rename("central", "hub")
    expect recover() == was_undone() and snapshot() == at_first
  })
}

test "a copy of the tree with its journal is undone by names" with scenarios {
  at_first = seen_after(write_overhaul, snapshot)
  interrupt_when(() => exists("t/spare"), write_overhaul, move_listed, sim.kill, _ => {
    main_host().run_function(() => {
      io.rename("t", "original")
      (original, copied) = (io.Folder.open_to_read("original"), io.Folder.open_or_create("t"))
      for entry in original.walk(enter: _ => true) {
        if entry.stat.kind is :folder {
          copied.make_folders(entry.name)
        } else {
          copied.save(entry.name, original.read(entry.name))
        }
      }
    })

    rename("spare", "other")
    expect recover().stderr.contains("spare has gone")
    rename("other", "spare")
    expect recover() == was_undone() and snapshot() == at_first
  })
}
