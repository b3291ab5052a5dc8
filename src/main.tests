// These tests run the real main on a simulated machine.
import server/scenarios {
  CommandResult, main_host, read_file, run_command, start_command, write_file,
}

fn with_company(scene: fn()) {
  scenarios.run(
    main,
    autostart: false,
    files: [
      ("t/settings.conf", "root\ncurrency = USD\ntimezone = UTC\n"),
      ("t/eu/settings.conf", "currency = EUR\nfilter.region = eu\n"),
      ("t/eu/vat.dashboard", "vat"),
      ("t/uk/settings.conf", "lock currency = GBP\n"),
      ("t/uk/notes.txt", "notes"),
      ("t/us/home.dashboard", "home"),
      ("t/us/sales/settings.conf", "# Sales\ntimezone = EST\n"),
      ("t/us/sales/q1.dashboard", "q1"),
    ],
    scene,
  )
}

fn failure(exit_code: Int, message: Str) -> CommandResult {
  CommandResult { exit_code, stderr: "rehome: {message}\n" }
}

const company_settings = """
  eu/vat.dashboard
    currency = EUR
    filter.region = eu
    timezone = UTC
  us/home.dashboard
    currency = USD
    timezone = UTC
  us/sales/q1.dashboard
    currency = USD
    timezone = EST

  """

test "show lists each dashboard's effective settings" with scenarios {
  with_company(() => {
    write_file("t/.git/old.dashboard", "")
    expect run_command("show t") == CommandResult { stdout: company_settings }
  })
}

test "a subfolder isn't taken for the whole tree" with scenarios {
  with_company(() => {
    expect run_command("show t/{each("eu", "us")}")
      == failure(2, "this isn't the top of a tree: settings.conf needs the line `root`")
  })
}

test "a tree with no clear meaning is refused" with scenarios {
  (text, message) = each(
    ("root", ": only the top of the tree may have the line `root`"),
    ("a = 1\na = 2", ":2: this key is already set on an earlier line"),
    ("currency = USD", ": currency contradicts the lock in uk/settings.conf"),
  )
  with_company(() => {
    write_file("t/uk/x/settings.conf", text)
    expect run_command("show t") == failure(2, "uk/x/settings.conf{message}")
  })
}

test "a missing tree is reported" with scenarios {
  with_company(() => {
    expect run_command("show x") == failure(2, "x: no such file or folder")
  })
}

test "lost output has its own exit code" with scenarios {
  with_company(() => {
    process = start_command("show t")
    process.close_output()
    expect process.wait_for_exit(1m) == 5
  })
}

fn all_files() -> Map<Text, List<u8>> { main_host().edit_disk(machine => machine.files) }

const sales_report = """
  move us/sales -> eu/sales
  edit eu/sales/settings.conf
    + currency = USD
    + unset filter.region
  1 move, 1 settings file touched, 0 dashboards changed

  """

test "a folder moves with the overrides that it needs, and sheds them on its way back"
    with scenarios {
  with_company(() => {
    at_first = all_files()
    expect run_command("move t -", input: "us/sales -> eu/")
      == CommandResult { stdout: sales_report }
    expect read_file("t/eu/sales/settings.conf")
      == "# Sales\ntimezone = EST\ncurrency = USD\nunset filter.region\n"
    expect read_file("t/eu/sales/q1.dashboard") == "q1"

    expect run_command("move t -", input: "eu/sales -> us/").exit_code == 0
    expect all_files() == at_first
  })
}

test "a dry run prints the report, and changes nothing" with scenarios {
  with_company(() => {
    at_first = all_files()
    expect run_command("move t - --dry-run", input: "us/sales -> eu/")
      == CommandResult { stdout: sales_report + "This was a dry run, so nothing has changed.\n" }
    expect all_files() == at_first
  })
}

test "one bad move refuses the whole list" with scenarios {
  (line, message) = each(
    ("eu -> uk/", `uk/settings.conf locks currency as "GBP", so uk/eu can't keep it as "EUR"`),
    ("us -> uk/notes.txt", "line 2: uk/notes.txt already exists"),
    ("us -> .rehome-journal", "line 2: the name .rehome-journal is reserved"),
    ("us", "line 2: expected FROM -> TO, or FROM -> TO inherit KEY..."),
  )
  with_company(() => {
    at_first = all_files()
    expect run_command("move t -", input: "us/sales -> /\n{line}") == failure(1, message)
    expect all_files() == at_first
  })
}

test "an empty list does nothing" with scenarios {
  with_company(() => {
    expect run_command("move t -", input: "# Nothing yet")
      == CommandResult { stdout: "0 moves, 0 settings files touched, 0 dashboards changed\n" }
  })
}

test "a move that the system refuses undoes the ones before it" with scenarios {
  with_company(() => {
    write_file("t/mounted/notes.txt", "")
    main_host().edit_disk(machine => machine.mount("t/mounted"))
    at_first = all_files()
    expect run_command("move t -", input: "us/sales -> eu/\nus -> mounted/")
      == failure(3, `"t/us": the two are on different disks; nothing was moved`)
    expect all_files() == at_first
  })
}
