// Reading a tree and a list, and `show`.
import server/scenarios { CommandResult, run_command, start_command, write_file }
import ./helpers/machine { all_files }
import ./helpers/runs { failure, not_the_top }
import ./helpers/trees { company_settings, with_company, with_files }

test "show lists each dashboard's effective settings" with scenarios {
  with_company(() => {
    write_file("t/.git/old.dashboard", "")
    expect run_command("show t") == CommandResult { stdout: company_settings }
  })
}

test "a hidden folder is part of the tree, and only a name's end makes it a dashboard"
    with scenarios {
  with_company(() => {
    write_file("t/.drafts/.q2.dashboard", "")
    write_file("t/.drafts/q2.dashboard.bak", "")
    expect run_command("show t").stdout
      == ".drafts/.q2.dashboard\n  currency = USD\n  timezone = UTC\n" + company_settings
  })
}

const untidy_files: List<(Text, Text)> = [
  (
    "settings.conf",
    "root\r\n# Company\r\ncurrency=USD\r\nlock week = monday\r\nfilter.region = all\r\n",
  ),
  (".drafts/d.dashboard", "d"),
  (".git/old.dashboard", "old"),
  ("eu/settings.conf", "  color =  #fff = white \nunset filter.region\nnote =\nweek = monday\n"),
  ("eu/vat.dashboard", "vat"),
  ("eu/vat.dashboard.bak", "bak"),
]

test "a value is the rest of its line, whatever the spaces and line ends" with scenarios {
  shown: List<Text> = [
    ".drafts/d.dashboard\n  currency = USD\n  filter.region = all\n  week = monday\n",
    "eu/vat.dashboard\n  color = #fff = white\n  currency = USD\n  note = \n  week = monday\n",
  ]
  with_files(untidy_files, () => {
    expect run_command("show t") == CommandResult { stdout: shown.join("") }
  })
}

test "a list is refused in a subfolder, or if it inherits a key that no file has" with scenarios {
  with_files(untidy_files, () => {
    expect run_command("move t/eu -", input: "vat.dashboard -> tax.dashboard\n") == not_the_top()
    expect run_command("move t -", input: ".drafts -> eu/ inherit curency\n")
      == failure(1, "line 1: no settings file mentions curency")
  })
}

test "a list of moves that can't be read is reported" with scenarios {
  with_company(() => {
    write_file("moves", concat(["us -> caf", [0xe9]]))
    expect run_command("move t moves") == failure(2, "the moves aren't UTF-8")
    expect run_command("move t missing") == failure(2, "missing: no such file or folder")
  })
}

test "no command takes another folder for the top, or changes anything in it" with scenarios {
  top = each("t/eu", "t/us", "t/us/sales")
  command = each("show {top}", "recover {top}", "move {top} -", "move {top} - --dry-run")
  with_company(() => {
    if each(false, true) { write_file("{top}/.rehome-journal/notes.txt", "mine") }
    at_first = all_files()
    expect run_command(command) == not_the_top()
    expect all_files() == at_first
  })
}

test "a tree with no clear meaning is refused" with scenarios {
  (text, message) = each(
    ("root", ": only the top of the tree may have the line `root`"),
    ("a = 1\na = 2", ":2: this key is already set on an earlier line"),
    ("currency = USD", ": currency contradicts the lock in uk/settings.conf"),
  )
  with_company(() => {
    write_file("t/uk/x/settings.conf", text)
    expect run_command("show t") == failure(2, "uk/x/settings.conf{message}")
  })
}

test "a lock that's contradicted stops even a dry run of a move elsewhere" with scenarios {
  files: List<(Text, Text)> = [
    ("settings.conf", "root\ncurrency = USD\n"),
    ("uk/settings.conf", "lock unset filter.region\n"),
    ("uk/a/b/settings.conf", "filter.region = eu\n"),
    ("us/a.dashboard", "a"),
  ]
  with_files(files, () => {
    expect run_command("move t - --dry-run", input: "us -> usa\n")
      == failure(2, "uk/a/b/settings.conf: filter.region contradicts the lock in uk/settings.conf")
  })
}

test "a missing tree is reported" with scenarios {
  with_company(() => {
    expect run_command("show x") == failure(2, "x: no such file or folder")
  })
}

test "lost output has its own exit code" with scenarios {
  with_company(() => {
    process = start_command("show t")
    process.close_output()
    expect process.wait_for_exit(1m) == 5
  })
}
