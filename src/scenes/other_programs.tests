// Other runs and other programs that use the tree during a move.
import io
import server/scenarios { check_concurrent, main_host, read_file, remove_file, write_file }
import ./helpers/machine {
  Permissions, all_files, exists, permissions_of, set_permissions, snapshot,
}
import ./helpers/pauses { at_each_operation, interrupt_when }
import ./helpers/runs {
  Stage, has_sales_moved, is_pending, move_listed, move_sales, not_made, recover,
  stage_of_sales_move, tree_changed,
}
import ./helpers/trees { company_files_after, with_company, write_company }

table Concurrent | arguments: Str {
  sales          | "move t sales"
  europe         | "move t europe"
  preview        | "move t europe --dry-run"
  regroup        | "move t regroup"
  prune          | "move t emptying --prune"
  show           | "show t"
  recover        | "recover t"
}

test "two commands at once act as if one ran after the other" (
  first: Concurrent,
  second: Concurrent,
) with scenarios {
  set_time_limit(120s)
  with_company(() => {
    write_file("sales", "us/sales -> eu/")
    write_file("europe", "eu -> us/ inherit currency")
    write_file("regroup", "new us/exec\neu/vat.dashboard -> us/exec/")
    write_file("emptying", "new exec\nus/sales -> /\neu/vat.dashboard -> exec/")
    check_concurrent(first.arguments, second.arguments)
  })
}

test "an edit that's saved during a move is never lost" with scenarios {
  set_time_limit(120s)
  at_each_operation(write_company, (edit pause) => {
    (outcome, saved) = pause.during(move_sales, _ => {
      folder = if has_sales_moved() { "eu" } else { "us" }
      write_file("t/{folder}/sales/settings.conf", "timezone = CET\n")
    })

    if saved is none { return }
    folder = if outcome.exit_code == 0 { "eu" } else { "us" }
    expect read_file("t/{folder}/sales/settings.conf") is some(text) and text.contains("CET")
  })
}

// What another program does to a part of the tree that `us/sales -> eu/` doesn't rewrite.
table Meddling    | path: Str            | text: Str {
  new_dashboard   | "t/eu/new.dashboard" | "new"
  new_folder      | "t/eu/new/notes.txt" | "new"
  new_settings    | "t/us/settings.conf" | "week = monday\n"
  edited_settings | "t/eu/settings.conf" | "currency = EUR\nweek = monday\n"
}

test "a move is undone if another program changes the tree meanwhile" with scenarios {
  set_time_limit(120s)
  meddling = each(Meddling.all)
  not_moved = company_files_after(() => write_file(meddling.path, meddling.text))
  moved_second = company_files_after(() => {
    write_file(meddling.path, meddling.text)
    _ = move_sales()
  })

  moved_first = company_files_after(() => {
    _ = move_sales()
    write_file(meddling.path, meddling.text)
  })

  var outcomes = List<(Stage, Int)>()
  at_each_operation(write_company, (edit pause) => {
    (outcome, paused) = pause.during(move_sales, _ => {
      write_file(meddling.path, meddling.text)
      stage_of_sales_move()
    })

    stage = paused else return
    outcomes.push((stage, outcome.exit_code))
    if outcome.exit_code == 0 {
      expect all_files() == if stage is :planning { moved_second } else { moved_first }
    } else {
      expect outcome == not_made(tree_changed) and all_files() == not_moved
    }
  })

  // The move only stands if the change came before the first reading, or after the second.
  outcomes.dedup()
  expect outcomes == [(:planning, 0), (:planning, 3), (:under_way, 3), (:moved, 3), (:moved, 0)]
}

fn remove_or_break(is_removal: Bool) {
  if is_removal { remove_file("t/eu/vat.dashboard") } else { write_file("t/uk/settings.conf", "?") }
}

test "a move is undone if a dashboard goes meanwhile, or a settings file breaks" with scenarios {
  is_removal = each(false, true)
  meddled = company_files_after(() => remove_or_break(is_removal))
  message: Str = if is_removal {
    tree_changed
  } else {
    "uk/settings.conf:1: expected KEY = VALUE or unset KEY, with or without lock before it"
  }

  interrupt_when(
    is_pending,
    write_company,
    move_sales,
    _ => remove_or_break(is_removal),
    outcome => {
      expect outcome == not_made(message)
      expect all_files() == meddled
    },
  )
}

test "a folder that somebody makes meanwhile is never taken for the new one" with scenarios {
  set_time_limit(120s)
  theirs = Permissions { mode: 0o700, user: 1000 }
  at_each_operation(write_company, (edit pause) => {
    write_file("moves", "new exec")
    (outcome, made) = pause.during(move_listed, _ => {
      if exists("t/exec") { return false }
      main_host().run_function(() => io.make_folders("t/exec"))
      set_permissions("t/exec", theirs)
      true
    })

    if made != true { return }
    expect outcome.exit_code is 1 | 3 and permissions_of("t/exec") == theirs
    expect not snapshot().any((path, _) => path.contains("rehome"))
  })
}
