// An undo that meets a settings file which has been edited or replaced.
import file_details
import io
import sim
import server/scenarios {
  CommandResult, main_host, read_file, remove_file, run_command, write_file,
}
import ./helpers/machine { all_files, inode_at, seen_after }
import ./helpers/pauses { at_each_operation, first_operation_where, interrupt_at, interrupt_when }
import ./helpers/runs {
  cannot_undo, failure, has_sales_moved, is_pending, move_sales, recover, was_undone,
}
import ./helpers/trees { company_settings, with_company, write_branches, write_company }

test "an undo that would overwrite an edit stops with its own exit code" with scenarios {
  operation = first_operation_where(has_sales_moved, write_company, move_sales)
  with_company(() => {
    obstacle = "us/sales/settings.conf has been edited since, so move it out of the way"
    expect interrupt_at(
      operation,
      move_sales,
      _ => write_file("t/eu/sales/settings.conf", "week = monday\n"),
    )
      == failure(
        4,
        "another program changed the tree meanwhile, and the moves can't be undone: {obstacle}; then run `rehome recover`",
      )
    expect run_command(each("recover t", "move t -")) == cannot_undo(obstacle)
    expect read_file("t/us/sales/settings.conf") == "week = monday\n"

    remove_file("t/us/sales/settings.conf")
    expect recover() == was_undone()
    expect run_command("show t").stdout == company_settings
  })
}

const new_line = "week = monday\n"

// Adds a line to a folder's settings file, wherever `move_sales` has left that folder.
fn add_line_in(folder: Str) {
  place = if folder == "us/sales" and has_sales_moved() { "eu/sales" } else { folder }
  path = "t/{place}/settings.conf"
  text = read_file(path) else ""
  write_file(path, "{text}{new_line}")
}

fn edited_since(folder: Str) -> CommandResult {
  obstacle = "{folder}/settings.conf has been edited since, so move it out of the way"
  cannot_undo(obstacle)
}

test "an undo doesn't leave a lifted override behind in a file that was edited" with scenarios {
  interrupt_when(has_sales_moved, write_branches, move_sales, sim.kill, _ => {
    add_line_in("us")
    expect recover() == edited_since("us")
    expect read_file("t/us/settings.conf") == "currency = CAD\n{new_line}"
  })
}

// What `move_sales` does to each folder's settings file, when there are branches.
table Fate  | folder: Str {
  created   | "us"
  removed   | "us/north"
  rewritten | "us/south"
  moved     | "us/sales"
  untouched | "eu"
}

data OldTrees { plain: Map<Text, List<u8>>, edited: Map<Text, List<u8>> }

fn old_trees(fate: Fate) -> OldTrees {
  OldTrees {
    plain: seen_after(write_branches, all_files),
    edited: seen_after(write_branches, () => {
      add_line_in(fate.folder)
      all_files()
    }),
  }
}

// Checks an undo that met a new line. Either the tree is the old one with just that line added, or
// the line is kept and the user is asked, and doing what's asked brings the old tree back.
fn check_undo(outcome: CommandResult, fate: Fate, trees: OldTrees) {
  if outcome.exit_code == 0 or fate is :untouched {
    expect outcome == was_undone()
    expect all_files() == trees.edited
    return
  }

  path = "t/{fate.folder}/settings.conf"
  expect outcome == edited_since(fate.folder)
  expect read_file(path) is some(text) and text.ends_with(new_line)
  remove_file(path)
  expect recover() == was_undone()
  expect all_files() == trees.plain
}

test "wherever a move is killed, its undo keeps a later edit and nothing of its own"
    with scenarios {
  set_time_limit(120s)
  fate = each(Fate.all)
  trees = old_trees(fate)
  var times_pending = 0
  at_each_operation(write_branches, (edit pause) => {
    _ = pause.during(move_sales, sim.kill)
    if not is_pending() { return }
    times_pending += 1
    add_line_in(fate.folder)
    check_undo(recover(), fate, trees)
  })

  expect times_pending > 0
}

test "an edit that's saved during an undo is never lost" with scenarios {
  set_time_limit(120s)
  fate = each(Fate.all)
  trees = old_trees(fate)
  once_moved = first_operation_where(has_sales_moved, write_branches, move_sales)
  at_each_operation(write_branches, (edit pause) => {
    _ = interrupt_at(once_moved, move_sales, sim.kill)
    (outcome, saved) = pause.during(recover, _ => add_line_in(fate.folder))

    if saved is not none { check_undo(outcome, fate, trees) }
  })
}

// Things that can have a settings file's name, but can't be read as one.
type Intruder = link | folder | unreadable_file

fn Intruder.replace(self, path: Path) {
  main_host().run_function(() => {
    io.remove(path)
    match self {
      :link => file_details.make_symlink("elsewhere", path)
      :folder => io.make_folders(path)
      :unreadable_file => {
        io.save(path, new_line)
        file_details.chmod(path, 0)
      }
    }
  })
}

test "whatever takes a settings file's place stays there, and the tree can be recovered"
    with scenarios {
  set_time_limit(120s)
  intruder = each(Intruder.all)
  path: Path = each("t/us/settings.conf", "t/us/north/settings.conf", "t/us/south/settings.conf")
  is_undo = each(false, true)
  once_moved = first_operation_where(has_sales_moved, write_branches, move_sales)
  at_each_operation(write_branches, (edit pause) => {
    if is_undo { _ = interrupt_at(once_moved, move_sales, sim.kill) }
    (_, placed) = pause.during(
      () => if is_undo { recover() } else { move_sales() },
      _ => {
        intruder.replace(path)
        inode_at(path)
      },
    )

    inode = placed else return
    expect inode_at(path) == inode
    main_host().run_function(() => io.remove(path))
    expect recover().exit_code == 0
    expect not all_files().any((name, _) => name.contains("rehome"))
  })
}
