// The permissions of what a move creates or rewrites, and those that somebody sets meanwhile.
import file_details
import sim
import server/scenarios { main_host, read_file, remove_file, run_command, write_file }
import ./helpers/machine {
  Permissions, all_files, exists, path_named, permissions_of, set_permissions, set_umask, with_tree,
}
import ./helpers/pauses { Timing, at_each_operation, interrupt_when, meddle_with_overhaul }
import ./helpers/runs {
  cannot_undo, move_listed, move_sales, not_made, recover, stage_of_sales_move, was_undone,
}
import ./helpers/trees { with_company, write_branches, write_company, write_overhaul }

test "a created file takes its permissions from the nearest one above its old place"
    with scenarios {
  (umask, above, wanted) = each(
    (0o077, "t/settings.conf", Permissions { mode: 0o644 }),
    (0o022, "t/us/settings.conf", Permissions { mode: 0o640 }),
    (0o022, "t/settings.conf", Permissions { mode: 0o644, user: 1000, group: 50 }),
  )
  with_company(() => {
    remove_file("t/us/sales/settings.conf")
    if read_file(above) is none { write_file(above, "filter.region = us\n") }
    set_permissions(above, wanted)
    set_umask(umask)
    expect move_sales().exit_code == 0
    expect permissions_of("t/eu/sales/settings.conf") == wanted
  })
}

const staff_only = Permissions { mode: 0o640, user: 1000, group: 50 }

test "a created file is never readable more widely on the way" with scenarios {
  var times_seen = 0
  at_each_operation(write_branches, (edit pause) => {
    set_permissions("t/settings.conf", staff_only)
    set_umask(0)
    (_, paused) = pause.during(move_sales, _ => {
      all_files()
        .keys()
        .filter(path => path.starts_with("t/us/settings.conf"))
        .filter_map(permissions_of)
    })

    for found in paused else [] {
      expect found == staff_only or (found.mode & 0o077) == 0
      times_seen += 1
    }
  })

  expect times_seen > 0
}

test "a created file's permissions aren't left to chance if the file above goes meanwhile"
    with scenarios {
  at_each_operation(write_company, (edit pause) => {
    remove_file("t/us/sales/settings.conf")
    write_file("t/us/settings.conf", "# No settings, so the final check won't miss this.\n")
    set_permissions("t/us/settings.conf", staff_only)
    top_permissions = Permissions { mode: 0o664, group: 60 }
    set_permissions("t/settings.conf", top_permissions)
    (outcome, _) = pause.during(move_sales, _ => { remove_file("t/us/settings.conf") })

    if outcome.exit_code == 0 {
      created = permissions_of("t/eu/sales/settings.conf")
      expect created == staff_only or created == top_permissions
    } else {
      expect stage_of_sales_move() is :planning and read_file("t/us/sales/settings.conf") is none
    }
  })
}

test "a created file gets as much of a colleague's permissions as a rewritten one keeps"
    with scenarios {
  theirs = Permissions { mode: each(0o664, 0o644, 0o646), user: 1000, group: each(50, 60) }
  with_tree(write_branches, () => {
    for path in ["t/settings.conf", "t/us/south/settings.conf"] { set_permissions(path, theirs) }
    main_host().edit_disk(machine => { (machine.user, machine.group) = (1001, 50) })
    set_umask(0o077)
    expect move_sales().exit_code == 0
    expect permissions_of("t/us/settings.conf") == permissions_of("t/us/south/settings.conf")
  })
}

test "a new folder and its file take their permissions from the parent and its file"
    with scenarios {
  (folder, file) = (Permissions { mode: 0o2750, user: 7, group: 8 }, staff_only)
  with_tree(write_branches, () => {
    write_file("t/eu/old/notes.txt", "")
    set_permissions("t/eu/old", folder)
    set_permissions("t/eu/settings.conf", file)
    set_umask(each(0, 0o077))
    list = "eu/old -> /\nnew old/a\nnew old/a/b\nus/north -> old/a/b/\nus/south -> old/a/b/"
    expect run_command("move t -", input: list).exit_code == 0
    expect permissions_of("t/old/a") == folder and permissions_of("t/old/a/b") == folder
    expect permissions_of("t/old/a/b/settings.conf") == file
  })
}

test "a chmod or a chgrp of a file that's being rewritten undoes the move" with scenarios {
  mine = each(Permissions { mode: 0o600 }, Permissions { mode: 0o644, group: 50 })
  path = "t/us/sales/settings.conf"
  interrupt_when(
    () => not (read_file("{path}.rehome-draft") else "").is_empty(),
    write_company,
    move_sales,
    _ => set_permissions(path, mine),
    outcome => {
      expect outcome == not_made("another program is changing us/sales/settings.conf")
      expect permissions_of(path) == mine
    },
  )
}

fn set_if_present(path: Str, to: Permissions) -> Bool {
  if read_file(path) is none { return false }
  set_permissions(path, to)
  true
}

fn settings_file_in(name: Str) -> Text {
  "t/{path_named(name) else panic("no move takes it away")}/settings.conf"
}

test "permissions that are set at any point of a move or its undo are kept" with scenarios {
  set_time_limit(120s)
  mine = each(
    Permissions { mode: 0o600 },
    Permissions { mode: 0o644, group: 50 },
    Permissions { mode: 0o644, user: 1000 },
  )
  name = each("q", "eu", "sales")  // rewritten, untouched, created
  meddle_with_overhaul(
    each(Timing.all),
    () => set_if_present(settings_file_in(name), mine),
    outcome => {
      expect outcome.exit_code is 0 | 3
      is_undone = exists("t/us")
      expect permissions_of(settings_file_in(name))
        == if name == "sales" and is_undone { none } else { mine }
    },
  )
}

// The other name reaches the original even in the journal, as a program that has it open can.
fn write_linked_overhaul() {
  write_overhaul()
  main_host().run_function(() => file_details.make_hard_link("t/us/sales/q/settings.conf", "other"))
}

test "a chmod that reaches an original in the journal undoes the move" with scenarios {
  mine = Permissions { mode: 0o600 }
  interrupt_when(
    () => exists("t/spare"),
    write_linked_overhaul,
    move_listed,
    _ => set_permissions("other", mine),
    outcome => {
      expect outcome == not_made("another program is changing us/sales/q/settings.conf")
      expect permissions_of("t/us/sales/q/settings.conf") == mine
    },
  )
}

fn write_read_only_overhaul() {
  write_overhaul()
  set_permissions("t/us/sales/q/settings.conf", Permissions { mode: 0o444 })
}

test "an undo asks about new permissions that it can't give the original" with scenarios {
  interrupt_when(() => exists("t/spare"), write_read_only_overhaul, move_listed, sim.kill, _ => {
    (path, mine) = ("us/sales/q/settings.conf", Permissions { mode: 0o400 })
    set_permissions("t/eu/sales/q/settings.conf", mine)
    expect recover()
      == cannot_undo("{path} has new permissions that its original can't take, so move it away")
    expect permissions_of("t/{path}") == mine
    remove_file("t/{path}")
    expect recover() == was_undone()
  })
}
