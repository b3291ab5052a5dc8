// These tests run the real main on a simulated machine.
import server/scenarios { CommandResult, run_command, start_command, write_file }

fn with_company(scene: fn()) {
  scenarios.run(
    main,
    autostart: false,
    files: [
      ("t/settings.conf", "root\ncurrency = USD\ntimezone = UTC\n"),
      ("t/eu/settings.conf", "currency = EUR\nfilter.region = eu\n"),
      ("t/eu/vat.dashboard", "vat"),
      ("t/uk/settings.conf", "lock currency = GBP\n"),
      ("t/uk/notes.txt", "notes"),
      ("t/us/home.dashboard", "home"),
      ("t/us/sales/settings.conf", "# Sales\ntimezone = EST\n"),
      ("t/us/sales/q1.dashboard", "q1"),
    ],
    scene,
  )
}

fn failure(exit_code: Int, message: Str) -> CommandResult {
  CommandResult { exit_code, stderr: "rehome: {message}\n" }
}

const company_settings = """
  eu/vat.dashboard
    currency = EUR
    filter.region = eu
    timezone = UTC
  us/home.dashboard
    currency = USD
    timezone = UTC
  us/sales/q1.dashboard
    currency = USD
    timezone = EST

  """

test "show lists each dashboard's effective settings" with scenarios {
  with_company(() => {
    write_file("t/.git/old.dashboard", "")
    expect run_command("show t") == CommandResult { stdout: company_settings }
  })
}

test "a subfolder isn't taken for the whole tree" with scenarios {
  with_company(() => {
    expect run_command("show t/{each("eu", "us")}")
      == failure(2, "this isn't the top of a tree: settings.conf needs the line `root`")
  })
}

test "a tree with no clear meaning is refused" with scenarios {
  (text, message) = each(
    ("root", ": only the top of the tree may have the line `root`"),
    ("a = 1\na = 2", ":2: this key is already set on an earlier line"),
    ("currency = USD", ": currency contradicts the lock in uk/settings.conf"),
  )
  with_company(() => {
    write_file("t/uk/x/settings.conf", text)
    expect run_command("show t") == failure(2, "uk/x/settings.conf{message}")
  })
}

test "a missing tree is reported" with scenarios {
  with_company(() => {
    expect run_command("show x") == failure(2, "x: no such file or folder")
  })
}

test "lost output has its own exit code" with scenarios {
  with_company(() => {
    process = start_command("show t")
    process.close_output()
    expect process.wait_for_exit(1m) == 4
  })
}
