// Links in the tree, which no list may harm.
import file_details
import io
import system
import server/scenarios { main_host, run_command, write_file }
import ../linked_trees
import ../main { with_machine }
import ./helpers/machine { all_files, inode_at, with_tree, write_link }
import ./helpers/pauses { interrupt_when }
import ./helpers/runs { broken_links, is_pending, move_sales, not_made, tree_changed }
import ./helpers/trees { with_company, write_branches, write_company }

test "a move that would break or swap a linked dashboard is refused" with scenarios {
  with_company(() => {
    write_file("t/us/kpi.dashboard", "us")
    if each(false, true) { write_file("t/eu/kpi.dashboard", "eu") }
    write_file("t/shared/kpi.dashboard", "shared")
    write_link("t/us/sales/kpi.dashboard", "../kpi.dashboard")
    write_link("t/shared/q1.dashboard", "../us/sales/q1.dashboard")
    write_link("t/us/sales/travels.dashboard", "q1.dashboard")
    write_link("t/us/sales/shared.dashboard", "../../shared/kpi.dashboard")
    write_link("t/us/sales/broken.dashboard", "../missing.dashboard")
    at_first = all_files()
    expect run_command(each("move t -", "move t - --dry-run"), input: "us/sales -> eu/")
      == broken_links(["shared/q1.dashboard", "us/sales/kpi.dashboard"])
    expect all_files() == at_first
  })
}

test "a link may lead to a settings file that's rewritten, but not to one that's removed"
    with scenarios {
  with_tree(write_branches, () => {
    write_link("t/eu/rewritten", "../us/south/settings.conf")
    write_link("t/eu/removed", "../us/north/settings.conf")
    write_link("t/eu/created", "../us/settings.conf")
    expect move_sales() == broken_links(["eu/removed"])
  })
}

test "a settings file's other name is no longer the same file once it's rewritten" with scenarios {
  with_tree(write_branches, () => {
    main_host().run_function(() => {
      io.make_folders("t/eu/south")
      file_details.make_hard_link("t/us/south/settings.conf", "t/eu/south/settings.conf")
    })

    write_link("t/us/sales/south", "../south/settings.conf")
    expect move_sales() == broken_links(["us/sales/south"])
  })
}

test "a link to where I can't look has to keep its way there" with scenarios {
  with_company(() => {
    write_file("private/kpi.dashboard", "")
    write_link("t/us/sales/absolute", "/here/private/kpi.dashboard")
    write_link("t/us/sales/relative", "../../../private/kpi.dashboard")
    main_host().run_function(() => file_details.chmod("private", 0))
    expect run_command("move t -", input: "us/sales -> /") == broken_links(["us/sales/relative"])
    expect move_sales().exit_code == 0
  })
}

test "a route may have 40 links in it, and one with more is broken" with scenarios {
  with_company(() => {
    for n in 1..=39 {
      write_link("t/{n}", if n == 1 { "us/home.dashboard" } else { "{n - 1}" })
    }

    write_link("t/us/forty", "../39")
    write_link("t/us/sales/forty", "../../39")
    write_link("t/us/sales/more", "../forty")
    write_link("t/us/sales/loop", "../sales/loop")
    write_link("t/us/sales/grows", "../home.dashboard")
    write_link("t/eu/home.dashboard", "../39")
    expect move_sales() == broken_links(["us/sales/grows"])
  })
}

test "a new folder isn't the one whose name it takes, but a link may pass through it"
    with scenarios {
  with_company(() => {
    write_link("t/folder", "eu")
    write_link("t/dashboard", "eu/vat.dashboard")
    write_link("t/through", "eu/../us/home.dashboard")
    expect run_command("move t -", input: "eu -> europe\nnew eu")
      == broken_links(["dashboard", "folder"])
  })
}

test "a link itself moves, by any name, if it and the links to it still work" with scenarios {
  with_company(() => {
    write_link("t/us/link", "home.dashboard")
    write_link("t/us/other", "link")
    expect run_command("move t -", input: "us/link -> /") == broken_links(["us/link", "us/other"])
    expect run_command("move t -", input: "us/home.dashboard -> /")
      == broken_links(["us/link", "us/other"])

    inode = inode_at("t/us/other")
    list = "us/link -> /\nus/home.dashboard -> /\nus/other -> renamed"
    expect run_command("move t -", input: list).exit_code == 0
    expect inode_at("t/renamed") == inode
  })
}

fn write_linked_company() {
  write_company()
  write_link("t/us/sales/kpi.dashboard", "../../eu/vat.dashboard")
}

test "a move is undone if a link is pointed elsewhere meanwhile, or replaces a dashboard"
    with scenarios {
  path = each("t/us/sales/kpi.dashboard", "t/us/sales/q1.dashboard")
  interrupt_when(
    is_pending,
    write_linked_company,
    move_sales,
    _ => {
      main_host().run_function(() => io.remove(system.any_path(path)))
      write_link(path, "..//////home.dashboard")  // It's as long as the old target.
    },
    outcome => { expect outcome == not_made(tree_changed) },
  )
}

test "a list is refused just when mv would make a link lead elsewhere, and each one is named"
    with scenarios {
  set_time_limit(120s)
  kind: linked_trees.Lines = each(:only_folders, :regrouping)
  var refused = 0, accepted = 0
  for seed in 0..1500 {
    with_machine(() => {
      case = main_host().run_function(() => linked_trees.write_random(u64(seed), kind))
      at_first = all_files()
      for command in ["move t - --dry-run", "move {if seed % 2 == 0 { "t" } else { "alias" }} -"] {
        outcome = run_command(command, input: case.moves)
        if case.harmed.is_empty() {
          expect outcome.exit_code == 0
        } else {
          expect outcome == broken_links(case.harmed) and all_files() == at_first
        }
      }

      if not case.harmed.is_empty() {
        refused += 1
      } else if not case.working.is_empty() and not case.moves.is_empty() {
        accepted += 1
      }
    })
  }

  expect refused >= 300 and accepted >= 300
}

test "pruning breaks no link, and refuses the same lists" with scenarios {
  set_time_limit(120s)
  var kept = 0, pruned = 0
  for seed in 0..1500 {
    with_machine(() => {
      case = main_host().run_function(() => linked_trees.write_random(u64(seed), :emptying))
      outcome = run_command("move t - --prune", input: case.moves)
      if not case.harmed.is_empty() {
        expect outcome == broken_links(case.harmed)
        return
      }

      expect outcome.exit_code == 0
      for path, inode in case.destinations {
        expect main_host().run_function(() => linked_trees.inode_behind(path)) == inode
      }

      kept += outcome.stderr.lines().count(line => line.contains("since the link"))
      pruned += outcome.stdout.lines().count(line => line.starts_with("prune "))
    })
  }

  expect kept >= 50 and pruned >= 500
}
