// Files that are saved in a folder after it has been pruned, by a program that was already in it.
import server/scenarios { CommandResult, read_file, remove_file, run_command, write_file }
import ./helpers/machine { exists, rename, seen_after, snapshot, with_tree }
import ./helpers/pauses { at_each_operation, first_operation_where, interrupt_at, interrupt_when }
import ./helpers/runs { cannot_undo, failure, is_pending, move_and_prune, recover, was_undone }
import ./helpers/trees { with_files, write_sales }

fn write_pruned_settings() {
  write_sales()
  write_file("t/us/settings.conf", "week = monday\n")
}

// Where a program that's already in us would save, until that folder has been removed.
fn place_of_us() -> Str? {
  if exists("t/us") { return "t/us" }
  if exists("t/.rehome-journal/pruned-0") { "t/.rehome-journal/pruned-0" } else { none }
}

// Returns false if it's too late even for that.
fn save_in_us(name: Str) -> Bool {
  folder = place_of_us() else return false
  write_file("{folder}/{name}", "# Mine\n")
  true
}

fn left_in_journal(code: Int, heading: Str, file: Str) -> CommandResult {
  failure(
    code,
    "{heading}, but these files were saved too late, so move them out of the journal:\n  {file}",
  )
}

test "a save that comes after the commit is named, and the moves are said to be made"
    with scenarios {
  once_removed =
    first_operation_where(() => place_of_us() is none, write_pruned_settings, move_and_prune)
  with_tree(write_pruned_settings, () => {
    outcome =
      interrupt_at(once_removed - 1, move_and_prune, _ => { _ = save_in_us("late.dashboard") })
    file = ".rehome-journal/pruned-0/late.dashboard, which was saved in us"
    expect outcome.exit_code == 0
    expect outcome.stderr == left_in_journal(0, "the moves were made", file).stderr
    expect run_command(each("recover t", "move t -"))
      == left_in_journal(4, "the moves were made by an earlier run", file)

    rename(".rehome-journal/pruned-0/late.dashboard", "late.dashboard")
    expect recover() == CommandResult {} and not exists("t/.rehome-journal")
  })
}

test "a late save is named in an earlier build's journal too" with scenarios {
  with_files([("eu/settings.conf", "currency = EUR\n")], () => {
    write_file("t/eu/sales/settings.conf", "currency = USD\n")
    write_file("t/eu/sales/q1.dashboard", "q1")
    for name in ["move-0", "move-2", "pruned-0/late.dashboard"] {
      write_file("t/.rehome-journal/{name}", "")
    }

    file = ".rehome-journal/pruned-0/late.dashboard, which was saved in a pruned folder"
    expect recover() == left_in_journal(4, "the moves were made by an earlier run", file)
    expect run_command("show t")
      == CommandResult { stdout: "eu/sales/q1.dashboard\n  currency = USD\n  timezone = UTC\n" }
  })
}

test "a late save of a pruned folder's settings file says which one to move away" with scenarios {
  at_first = seen_after(write_pruned_settings, snapshot)
  late = ".rehome-journal/pruned-0/settings.conf"
  save = "t/{late}"
  interrupt_when(
    () => exists("t/.rehome-journal/file-0"),
    write_pruned_settings,
    move_and_prune,
    _ => write_file(save, "# Mine\n"),
    outcome => {
      obstacle =
        "a second settings.conf was saved in us, and is now at {late}, so move that one away"
      expect outcome.exit_code == 4 and outcome.stderr.contains(obstacle)
      expect recover() == cannot_undo(obstacle)
      remove_file(save)
      expect recover() == was_undone() and snapshot() == at_first
    },
  )
}

test "whenever a save lands in a pruned folder, what's said about it is true and enough"
    with scenarios {
  set_time_limit(120s)
  name = each("late.dashboard", "settings.conf", "notes.txt")
  var times_stranded = 0
  at_each_operation(write_pruned_settings, (edit pause) => {
    (outcome, saved) = pause.during(move_and_prune, _ => save_in_us(name))
    if saved != true { return }

    path = snapshot().keys().first_where(each => read_file("t/{each}") == "# Mine\n")
      else panic("the save was lost")
    if not path.starts_with(".rehome-journal/") { return }

    times_stranded += 1
    is_made = not is_pending()
    again = recover()
    expect outcome.exit_code == (if is_made { 0 } else { 4 }) and again.exit_code == 4
    for message in [outcome.stderr, again.stderr] {
      expect message.contains(path) and message.contains("saved in us")
      expect message.contains("the moves were made") == is_made
      expect message.contains("can't be undone") != is_made
    }

    remove_file("t/{path}")
    expect recover().exit_code == 0 and not exists("t/.rehome-journal")
    expect exists("t/eu/sales") == is_made
  })

  expect times_stranded > 0
}
