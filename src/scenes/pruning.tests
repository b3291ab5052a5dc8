// Which folders --prune removes or keeps, and what it reports.
import server/scenarios {
  CommandResult, main_host, read_file, remove_file, run_command, write_file,
}
import ./helpers/machine { Permissions, exists, set_permissions, snapshot, with_tree, write_link }
import ./helpers/pauses { at_each_operation }
import ./helpers/runs { move_and_prune }
import ./helpers/trees { pruned_names, with_files, write_teams }

// Checks a dry run and then a real one, and that just the folders that they name are pruned.
fn expect_pruning(list: Str, report: Str, reasons: [Text] = []) {
  stderr = reasons.map(reason => "rehome: {reason}\n").join("")
  at_first = snapshot()
  expect run_command("move t - --prune --dry-run", input: list)
    == CommandResult { stdout: "{report}This was a dry run, so nothing has changed.\n", stderr }
  expect snapshot() == at_first

  expect run_command("move t - --prune", input: list) == CommandResult { stdout: report, stderr }
  names = snapshot()
  for line in report.lines() {
    if line.strip_prefix("prune ") is some(path) { expect not names.has(path) }
    if line.strip_prefix("keep ") is some(path) { expect names.has(path) }
  }

  expect not names.any((path, _) => path.contains("rehome"))
}

test "the folders that a list empties are pruned, with their settings files" with scenarios {
  files: List<(Text, Text)> = [
    ("us/settings.conf", "timezone = EST\n"),
    ("us/sales/q1.dashboard", "us q1"),
    ("eu/settings.conf", "timezone = CET\ncurrency = EUR\n"),
    ("eu/sales/q1.dashboard", "eu q1"),
    ("kpi.dashboard", "kpi"),
  ]
  list = "new sales\nus/sales -> sales/us\neu/sales -> sales/eu\n"
  report = """
    new sales
    move us/sales -> sales/us
    move eu/sales -> sales/eu
    prune eu
    prune us
    remove eu/settings.conf
      - currency = EUR
      - timezone = CET
    create sales/eu/settings.conf
      + currency = EUR
      + timezone = CET
    create sales/us/settings.conf
      + timezone = EST
    remove us/settings.conf
      - timezone = EST
    2 moves, 4 settings files touched, 0 dashboards changed

    """
  with_files(files, () => {
    expect_pruning(list, report)
    expect_pruning(
      "new us\nnew eu\n",
      "new us\nnew eu\n0 moves, 0 settings files touched, 0 dashboards changed\n",
    )
  })
}

test "a parent is pruned in turn, unless it has a folder that was empty already" with scenarios {
  files: List<(Text, Text)> = [
    ("old/2025/q4/a.dashboard", "a"),
    ("old/2025/settings.conf", "filter.year = 2025\n"),
    ("ops/b.dashboard", "b"),
    ("ops/spare/settings.conf", "timezone = JST\n"),
  ]
  list = "old/2025/q4/a.dashboard -> / inherit filter.year\nops/b.dashboard -> /\n"
  report = """
    move old/2025/q4/a.dashboard -> a.dashboard
    move ops/b.dashboard -> b.dashboard
    prune old
    prune old/2025
    prune old/2025/q4
    remove old/2025/settings.conf
      - filter.year = 2025
    inherit a.dashboard
      filter.year: "2025" -> unset
    2 moves, 1 settings file touched, 1 dashboard changed

    """
  with_files(files, () => { expect_pruning(list, report) })
}

test "an emptied folder with another file in it is kept" with scenarios {
  files: List<(Text, Text)> = [
    ("us/east/a.dashboard", "a"),
    ("us/west/b.dashboard", "b"),
    ("us/west/todo.txt", "ask finance\n"),
  ]
  list = "us/east/a.dashboard -> /\nus/west/b.dashboard -> /\n"
  report = """
    move us/east/a.dashboard -> a.dashboard
    move us/west/b.dashboard -> b.dashboard
    prune us/east
    keep us/west
    2 moves, 0 settings files touched, 0 dashboards changed

    """
  with_files(files, () => {
    expect_pruning(list, report, ["us/west is kept, since us/west/todo.txt is in it"])
  })
}

test "a pruned folder's file is reported at its new path, with its old settings" with scenarios {
  files: List<(Text, Text)> = [
    ("us/settings.conf", "timezone = EST\n"),
    ("us/sales/settings.conf", "timezone = EST\nfilter.team = sales\n"),
    ("us/sales/q1.dashboard", "q1"),
    ("archive/x.dashboard", "x"),
  ]
  list = "new sales\nus/sales/q1.dashboard -> sales/\nus -> archive/\n"
  report = """
    new sales
    move us/sales/q1.dashboard -> sales/q1.dashboard
    move us -> archive/us
    prune archive/us/sales
    remove archive/us/sales/settings.conf
      - filter.team = sales
      - timezone = EST
    create sales/settings.conf
      + filter.team = sales
      + timezone = EST
    2 moves, 2 settings files touched, 0 dashboards changed

    """
  with_files(files, () => { expect_pruning(list, report) })
}

test "a folder that's pruned still counts as a sibling for lifts" with scenarios {
  files: List<(Text, Text)> = [
    ("team/a/settings.conf", "currency = EUR\n"),
    ("team/a/a.dashboard", "a"),
    ("eu/settings.conf", "currency = EUR\n"),
    ("eu/e.dashboard", "e"),
    ("team/c/c.dashboard", "c"),
  ]
  list = "eu -> team/\nteam/c/c.dashboard -> /\n"
  report = """
    move eu -> team/eu
    move team/c/c.dashboard -> c.dashboard
    prune team/c
    2 moves, 0 settings files touched, 0 dashboards changed

    """
  with_files(files, () => { expect_pruning(list, report) })
}

test "a folder that's filled again isn't emptied" with scenarios {
  files: List<(Text, Text)> = [("live/a.dashboard", "a"), ("drafts/b.dashboard", "b")]
  list = "live/a.dashboard -> /\ndrafts/b.dashboard -> live/\n"
  report = """
    move live/a.dashboard -> a.dashboard
    move drafts/b.dashboard -> live/b.dashboard
    prune drafts
    2 moves, 0 settings files touched, 0 dashboards changed

    """
  with_files(files, () => { expect_pruning(list, report) })
}

const kept_report = """
  move us/east/a.dashboard -> a.dashboard
  keep us/east
  1 move, 0 settings files touched, 0 dashboards changed

  """

test "no repository, lock or comment is pruned" with scenarios {
  (path, text, reason) = each(
    (".git/config", "", ".git is in it"),
    ("settings.conf", "lock currency = USD\n", "settings.conf locks currency"),
    ("settings.conf", "# Ask finance.\n", "settings.conf has a comment"),
  )
  with_files([("us/east/a.dashboard", "a"), ("us/east/{path}", text)], () => {
    expect_pruning("us/east/a.dashboard -> /", kept_report, [
      "us/east is kept, since us/east/{reason}",
    ])
    expect read_file("t/us/east/{path}") == text
  })
}

test "each folder that's kept has its reason, and its sibling is still pruned" with scenarios {
  files: List<(Text, Text)> = [
    ("settings.conf", "root\ncurrency = USD\n"),
    ("us/east/settings.conf", "lock currency = USD\n"),
    ("us/east/a.dashboard", "a"),
    ("us/north/settings.conf", "currency = USD\n"),
    ("us/north/b.dashboard", "b"),
    ("us/west/settings.conf", "# Ask finance.\n"),
    ("us/west/c.dashboard", "c"),
  ]
  list = "us/east/a.dashboard -> /\nus/north/b.dashboard -> /\nus/west/c.dashboard -> /\n"
  report = """
    move us/east/a.dashboard -> a.dashboard
    move us/north/b.dashboard -> b.dashboard
    move us/west/c.dashboard -> c.dashboard
    keep us/east
    prune us/north
    keep us/west
    remove us/north/settings.conf
      - currency = USD
    3 moves, 1 settings file touched, 0 dashboards changed

    """
  reasons: List<Text> = [
    "us/east is kept, since us/east/settings.conf locks currency",
    "us/west is kept, since us/west/settings.conf has a comment",
  ]
  with_files(files, () => { expect_pruning(list, report, reasons) })
}

test "a folder that a link needs is kept" with scenarios {
  target = each("us/east", "us/east/settings.conf", "us/east/../../b.dashboard", "/here/t/us/east/")
  with_files(
    [("us/east/a.dashboard", "a"), ("us/east/settings.conf", ""), ("b.dashboard", "")],
    () => {
      write_link("t/link", target)
      reason = "us/east is kept, since the link link leads to it or through it"
      expect_pruning("us/east/a.dashboard -> /", kept_report, [reason])
    },
  )
}

test "a broken link keeps no folder, and nor does one that has left it" with scenarios {
  report = """
    move us/link -> eu/link
    prune us
    1 move, 0 settings files touched, 0 dashboards changed

    """
  with_files([("eu/a.dashboard", "a"), ("us/settings.conf", "")], () => {
    write_link("t/broken", "us/missing.dashboard")
    write_link("t/us/link", "../eu/a.dashboard")
    remove_file("t/us/settings.conf")
    expect_pruning("us/link -> eu/", report)
  })
}

// The lines of a report about folders and settings files.
fn pruning_lines(outcome: CommandResult) -> List<Text> {
  lines = outcome.stdout.lines().map(line => Text(line))
  lines.filter(line => line.cut(' ').0 is "prune" | "keep" | "create" | "edit" | "remove")
}

const all_teams_pruned: List<Text> = [
  "prune us",
  "prune us/north",
  "prune us/south",
  "remove us/north/settings.conf",
  "remove us/south/settings.conf",
]

// The lift is made after all, just as it is without --prune.
const north_kept: List<Text> = [
  "keep us/north",
  "prune us/south",
  "create us/settings.conf",
  "edit us/north/settings.conf",
  "remove us/south/settings.conf",
]

test "a file that's lifted into a pruned folder isn't listed" with scenarios {
  with_tree(write_teams, () => {
    outcome = move_and_prune()
    expect pruning_lines(outcome) == all_teams_pruned
    expect outcome.stdout.contains("north/settings.conf\n  - currency = CAD\n  - week = monday\n")
    expect snapshot().keys() == pruned_names
  })
}

test "a folder that the system won't let go is kept, and the moves are made" with scenarios {
  with_files([("old/us/settings.conf", "week = monday\n"), ("old/us/a/a.dashboard", "a")], () => {
    set_permissions("t/old", Permissions { mode: 0o555 })
    outcome = run_command("move t - --prune", input: "old/us/a -> /")
    expect outcome.exit_code == 0
    expect pruning_lines(outcome) == ["keep old/us", "create a/settings.conf"]
    expect outcome.stderr == "rehome: old/us is kept, since it can't be removed: access is denied\n"
    expect read_file("t/old/us/settings.conf") == "week = monday\n"
  })
}

test "a folder on another disk is kept, and the moves are made" with scenarios {
  with_files([("mounted/us/a.dashboard", "a")], () => {
    main_host().edit_disk(machine => machine.mount("t/mounted"))
    outcome = run_command("move t - --prune", input: "mounted/us/a.dashboard -> mounted/")
    expect outcome.exit_code == 0 and pruning_lines(outcome) == ["keep mounted/us"]
  })
}

// What somebody saves in us/north during `move_and_prune`.
table Latecomer | name: Str {
  dashboard     | "late.dashboard"
  other_file    | "todo.txt"
}

test "what's saved in an emptied folder meanwhile is never lost" with scenarios {
  set_time_limit(120s)
  latecomer = each(Latecomer.all)
  var codes = List<Int>()
  at_each_operation(write_teams, (edit pause) => {
    (outcome, saved) = pause.during(move_and_prune, _ => {
      if not exists("t/us/north") { return false }
      write_file("t/us/north/{latecomer.name}", "mine")
      true
    })

    if saved != true { return }
    codes.push(outcome.exit_code)
    expect read_file("t/us/north/{latecomer.name}") == "mine"
    if latecomer is :dashboard {
      shown = "us/north/late.dashboard\n  currency = CAD\n  timezone = UTC\n  week = monday\n"
      expect run_command("show t").stdout.contains(shown)
    } else {
      expect pruning_lines(outcome) == north_kept
      expect outcome.stderr == "rehome: us/north is kept, since us/north/todo.txt is in it\n"
    }
  })

  // As without --prune, a new dashboard undoes a move that's under way, and another file doesn't.
  codes.dedup()
  expect codes == if latecomer is :dashboard { [0, 3] } else { [0] }
}
