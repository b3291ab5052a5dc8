// A list happens completely or not at all, despite kills, signals, power cuts and failing disks.
import sim
import unix
import server/scenarios {
  CommandResult, check_all_or_nothing, main_host, read_file, remove_file, run_command,
  start_command, write_file,
}
import ./helpers/machine {
  Permissions, all_files, inode_at, seen_after, set_permissions, snapshot, with_tree, write_link,
}
import ./helpers/pauses { at_each_operation, first_operation_where, interrupt_at, interrupt_when }
import ./helpers/runs {
  cannot_undo, has_sales_moved, is_pending, move_and_prune, move_listed, move_sales, needs_recovery,
  not_the_top, recover, was_undone,
}
import ./helpers/trees {
  company_files_after, company_settings, pruned_names, sales_report, with_company, with_files,
  write_company, write_teams,
}

// Between them, these moves create, edit and remove a settings file, and reuse a name.
fn write_reorganization() {
  write_company()
  write_file("t/old/settings.conf", "currency = EUR\nfilter.region = eu\n")
  write_file("moves", "us/sales -> eu/\nus -> eu/\nold -> eu/\neu -> us")
}

const reorganized_settings = """
  us/vat.dashboard
    currency = EUR
    filter.region = eu
    timezone = UTC
  us/sales/q1.dashboard
    currency = USD
    timezone = EST
  us/us/home.dashboard
    currency = USD
    timezone = UTC

  """

test "whatever fails, the tree is the old one or the new one" with scenarios {
  set_time_limit(120s)
  with_tree(write_reorganization, () => {
    check_all_or_nothing("move t moves", reads: ["recover t", "show t"])
  })
}

test "after a kill, show and a dry run never see half of a move" with scenarios {
  set_time_limit(120s)
  at_each_operation(write_reorganization, (edit pause) => {
    _ = pause.during(move_listed, sim.kill)
    if is_pending() {
      expect run_command("show t") == needs_recovery()
      expect run_command("move t moves -n").exit_code == 4
      expect recover() == was_undone()
      expect run_command("show t").stdout == company_settings
    } else {
      shown = run_command("show t").stdout
      expect shown == company_settings or shown == reorganized_settings
    }
  })
}

test "the exit code says whether a move was made, wherever the disk fails" with scenarios {
  set_time_limit(120s)
  not_moved = seen_after(write_company, all_files)
  moved = company_files_after(() => { _ = move_sales() })
  var codes = List<Int>()
  at_each_operation(write_company, (edit pause) => {
    (outcome, _) = pause.during(move_sales, _ => {
      main_host().edit_disk(machine => { machine.failing_changes = [0] })
    })

    main_host().edit_disk(machine => { machine.failing_changes = [] })
    codes.push(outcome.exit_code)
    if outcome.exit_code == 3 { expect all_files() == not_moved }
    expect recover().exit_code == 0
    if outcome.exit_code == 0 {
      expect all_files() == moved and outcome.stdout == sales_report
    }

    if outcome.exit_code == 4 {
      expect outcome.stderr.contains("the moves may not last")
      expect all_files() == not_moved or all_files() == moved
    }
  })

  // The failure comes before the commit, in it, or after it.
  codes.dedup()
  expect codes == [3, 4, 0]
}

test "a signal never leaves a move or an undo half done" with scenarios {
  set_time_limit(120s)
  signal: unix.SignalKind = each(:int, :term, :hup, :quit)
  is_undo = each(false, true)
  once_moved = first_operation_where(has_sales_moved, write_company, move_sales)
  not_moved = company_files_after(() => write_file("moves", "us/sales -> eu/"))
  at_each_operation(write_company, (edit pause) => {
    write_file("moves", "us/sales -> eu/")
    if is_undo { _ = interrupt_at(once_moved, move_sales, sim.kill) }
    at_first = all_files()
    process = start_command(if is_undo { "recover t" } else { "move t moves" })
    _ = pause.during(() => process.wait_for_exit(1m), _ => process.signal(signal))

    if all_files() == at_first { return }
    if is_undo {
      expect all_files() == not_moved
    } else {
      expect has_sales_moved() and not all_files().any((path, _) => path.contains("rehome"))
    }
  })
}

// The job of `us/sales -> eu/`, as the journal saves it.
const saved_sales_job = `{"edits":[{"path":"us/sales/settings.conf","new_text":"currency = USD\n",`
  + `"permissions_from":"settings.conf"}],"renames":[{"from":"us/sales","to":"eu/sales"}],`
  + `"late_edits":[],"prunes":[]}`

test "a move first undoes the one that was interrupted" with scenarios {
  files: List<(Text, Text)> = [
    ("settings.conf", "root\ncurrency = USD\n"),
    ("eu/settings.conf", "currency = EUR\n"),
    ("eu/vat.dashboard", "vat"),
    ("us/home.dashboard", "home"),
    ("eu/sales/settings.conf", "currency = USD\n"),
    ("eu/sales/q1.dashboard", "q1"),
    (".rehome-journal/job", saved_sales_job),
    (".rehome-journal/move-0", ""),
  ]
  report = """
    move us/sales -> eu/sales
    inherit eu/sales/q1.dashboard
      currency: "USD" -> "EUR"
    1 move, 0 settings files touched, 1 dashboard changed

    """
  with_files(files, () => {
    expect run_command("move t -", input: "us/sales -> eu/ inherit currency\n")
      == CommandResult { ..was_undone(), stdout: report }
  })
}

test "recover doesn't report success from a subfolder of a half-moved tree" with scenarios {
  interrupt_when(has_sales_moved, write_company, move_sales, sim.kill, _ => {
    expect run_command("recover t/eu") == not_the_top()
  })
}

test "wherever recover fails on a finished move's journal, it doesn't speak of an undo"
    with scenarios {
  changes = each(0..4)
  with_company(() => {
    write_file("t/.rehome-journal/move-0", "")
    main_host().edit_disk(machine => { machine.failing_changes = [changes] })
    outcome = recover()
    if changes == 0 { expect outcome.exit_code == 4 }
    expect not outcome.stderr.contains("undone")
  })
}

// This makes a folder with a settings file in it, and moves dashboards, a link and their folder.
fn write_regrouping() {
  write_company()
  write_link("t/us/vat", "/here/t/uk/notes.txt")
  write_file(
    "moves",
    """
      new us/exec
      eu/vat.dashboard -> us/exec/
      us/vat -> /
      us -> eu/
      """,
  )
}

test "whatever fails, dashboards and new folders are all in place or all put back" with scenarios {
  set_time_limit(120s)
  with_tree(write_regrouping, () => {
    check_all_or_nothing("move t moves", reads: ["recover t", "show t"])
  })
}

test "wherever a list is killed, its undo leaves no new folder, and asks about one that's in use"
    with scenarios {
  set_time_limit(120s)
  is_used = each(false, true)
  var times_asked = 0
  at_each_operation(write_regrouping, (edit pause) => {
    at_first = snapshot()
    _ = pause.during(move_listed, sim.kill)
    if not is_pending() { return }

    made = snapshot().keys().first_where(path => path.ends_with("/exec"))
    if is_used and made is some(path) {
      write_file("t/{path}/mine.dashboard", "mine")
      obstacle = "something has been put in us/exec since, so move it out of the way"
      expect recover() == cannot_undo(obstacle)
      expect read_file("t/us/exec/mine.dashboard") == "mine"
      remove_file("t/us/exec/mine.dashboard")
      times_asked += 1
    }

    expect recover() == was_undone()
    expect snapshot() == at_first
  })

  expect is_used == (times_asked > 0)
}

test "whatever fails, the folders are all pruned or all put back" with scenarios {
  set_time_limit(120s)
  with_tree(write_teams, () => check_all_or_nothing("move t moves --prune", reads: [
    "recover t", "show t",
  ]))
}

test "wherever pruning is killed, the tree is the old one or the pruned one" with scenarios {
  set_time_limit(120s)
  at_each_operation(write_teams, (edit pause) => {
    set_permissions("t/us/north", Permissions { mode: 0o2770, user: 7, group: 8 })
    (at_first, inode) = (snapshot(), inode_at("t/us/north"))
    _ = pause.during(move_and_prune, sim.kill)
    expect recover().exit_code == 0
    expect (snapshot() == at_first and inode_at("t/us/north") == inode)
      or snapshot().keys() == pruned_names
  })
}
