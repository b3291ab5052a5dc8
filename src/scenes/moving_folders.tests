// Lists that move folders, and those that are refused.
import io
import server/scenarios { CommandResult, main_host, read_file, run_command, write_file }
import ../main { with_machine }
import ./helpers/machine { all_files }
import ./helpers/runs { failure, misplaced_inherit, move_sales, not_made }
import ./helpers/trees { sales_report, with_company, with_files }

test "a folder moves with the overrides that it needs, and sheds them on its way back"
    with scenarios {
  with_company(() => {
    at_first = all_files()
    expect move_sales() == CommandResult { stdout: sales_report }
    expect read_file("t/eu/sales/settings.conf")
      == "# Sales\ntimezone = EST\ncurrency = USD\nunset filter.region\n"
    expect read_file("t/eu/sales/q1.dashboard") == "q1"

    expect run_command("move t -", input: "eu/sales -> us/").exit_code == 0
    expect all_files() == at_first
  })
}

test "two folders swap places across a lock, and a file keeps its comment" with scenarios {
  files: List<(Text, Text)> = [
    ("settings.conf", "root\ncurrency = USD\n"),
    ("top.dashboard", "top"),
    ("audit/settings.conf", "lock currency = CHF\n"),
    ("audit/log.dashboard", "log"),
    ("audit/old reports/a.dashboard", "a"),
    ("live/settings.conf", "# Ask finance.\ncurrency = CHF\n"),
    ("live/b.dashboard", "b"),
  ]
  list = """
    # Swap the two.
    'audit/old reports' -> spare

    live -> "audit/old reports"  # under the lock
    spare -> live

    """
  report = """
    move audit/old reports -> spare
    move live -> audit/old reports
    move spare -> live
    edit audit/old reports/settings.conf
      - currency = CHF
    create live/settings.conf
      + currency = CHF
    3 moves, 2 settings files touched, 0 dashboards changed

    """
  with_files(files, () => {
    expect run_command("move t -", input: list) == CommandResult { stdout: report }
    expect read_file("t/audit/old reports/settings.conf") == "# Ask finance.\n"
  })
}

test "an unset key is lifted two levels once the odd folder out has left" with scenarios {
  files: List<(Text, Text)> = [
    ("settings.conf", "root\nfilter.region = us\n"),
    ("top.dashboard", "top"),
    ("world/eu/odd/o.dashboard", "o"),
    ("world/eu/de/settings.conf", "unset filter.region\n"),
    ("world/eu/de/d.dashboard", "d"),
    ("world/eu/fr/settings.conf", "unset filter.region\nlanguage = fr\n"),
    ("world/eu/fr/f.dashboard", "f"),
    ("world/asia/settings.conf", "unset filter.region\n"),
    ("world/asia/a.dashboard", "a"),
  ]
  report = """
    move world/eu/odd -> odd
    create world/settings.conf
      + unset filter.region
    remove world/asia/settings.conf
      - unset filter.region
    remove world/eu/de/settings.conf
      - unset filter.region
    edit world/eu/fr/settings.conf
      - unset filter.region
    1 move, 4 settings files touched, 0 dashboards changed

    """
  with_files(files, () => {
    expect run_command("move t -", input: "world/eu/odd -> /\n") == CommandResult { stdout: report }
  })
}

test "a dry run prints the report, and changes nothing" with scenarios {
  with_company(() => {
    at_first = all_files()
    expect run_command("move t - --dry-run", input: "us/sales -> eu/")
      == CommandResult { stdout: sales_report + "This was a dry run, so nothing has changed.\n" }
    expect all_files() == at_first
  })
}

test "one bad move refuses the whole list" with scenarios {
  (line, message) = each(
    ("eu -> uk/", `uk/settings.conf locks currency as "GBP", so uk/eu can't keep it as "EUR"`),
    ("us -> uk/notes.txt", "line 2: uk/notes.txt already exists"),
    ("us -> .rehome-journal", "line 2: the name .rehome-journal is reserved"),
    ("us", "line 2: expected FROM -> TO, or FROM -> TO inherit KEY..."),
  )
  with_company(() => {
    at_first = all_files()
    expect run_command("move t -", input: "us/sales -> /\n{line}") == failure(1, message)
    expect all_files() == at_first
  })
}

test "an empty list does nothing" with scenarios {
  with_company(() => {
    expect run_command("move t -", input: "# Nothing yet")
      == CommandResult { stdout: "0 moves, 0 settings files touched, 0 dashboards changed\n" }
  })
}

test "a move that the system refuses undoes the ones before it" with scenarios {
  with_company(() => {
    write_file("t/mounted/notes.txt", "")
    main_host().edit_disk(machine => machine.mount("t/mounted"))
    at_first = all_files()
    expect run_command("move t -", input: "us/sales -> eu/\nus -> mounted/")
      == not_made(`"t/us": the two are on different disks`)
    expect all_files() == at_first
  })
}

test "a list is refused if a folder leaves the parent that it inherits from" with scenarios {
  with_company(() => {
    write_file("t/old/settings.conf", "currency = GBP\n")
    at_first = all_files()
    list = "us/sales -> eu/ inherit currency\neu/sales -> old/\n"
    expect run_command(each("move t -", "move t - --dry-run"), input: list) == misplaced_inherit(1)
    expect all_files() == at_first
  })
}

test "inherit takes the named parent's value, wherever else the list goes" with scenarios {
  (list, place, currency) = each(
    ("us/sales -> eu/\neu/sales -> old/ inherit currency", "old/sales", "GBP"),
    ("us/sales -> eu/ inherit currency\neu/sales -> eu/revenue", "eu/revenue", "EUR"),
    ("us/sales -> eu/ inherit currency\neu/sales -> old/\nold/sales -> eu/x", "eu/x", "EUR"),
    ("us/sales -> eu/ inherit currency\neu -> old/", "old/eu/sales", "EUR"),
  )
  with_company(() => {
    write_file("t/old/settings.conf", "currency = GBP\n")
    outcome = run_command("move t -", input: list)
    expect outcome.exit_code == 0
    expect outcome.stdout.contains(
      "inherit {place}/q1.dashboard\n  currency: \"USD\" -> \"{currency}\"\n"
    )
  })
}

test "a new name of over 255 bytes is refused, even if it's only passed through" with scenarios {
  name = each("a".repeat(300), "a".repeat(256), "é".repeat(128))
  list = "eu -> europe\nus/sales -> us/{name}\n" + each("", "us/{name} -> us/revenue\n")
  with_company(() => {
    at_first = all_files()
    expect run_command(each("move t - --dry-run", "move t -"), input: list)
      == failure(1, "line 2: the new name is over the limit of 255 bytes")
    expect all_files() == at_first
  })
}

// The last two stand for bytes that aren't UTF-8, as in a listing. Together they would be UTF-8,
// and no name is spelled that way.
const name_pieces: List<Text> = ["a", "é", "€", "😀", "\u{10fec3}", "\u{10fea9}"]

test "a new name is accepted just when the disk allows it, in a dry run too" with scenarios {
  piece = name_pieces[each(0..name_pieces.size)]
  count = each(1, 63, 64, 84, 85, 127, 128, 253, 254, 255, 256)
  name = piece.repeat(count) + each("", "a", "\u{10fea9}")
  with_company(() => {
    can_exist = main_host().run_function(() => {
      io.Folder.open_or_create("spare").make_folders(name) catch _ { return false }
      true
    })

    for command in ["move t - --dry-run", "move t -"] {
      outcome = run_command(command, input: "us/sales -> us/{name}")
      expect outcome.exit_code == if can_exist { 0 } else { 1 }
    }
  })
}

test "a list that's run from the top moves and prunes as usual" with scenarios {
  with_machine(() => {
    write_file("settings.conf", "root\ncurrency = USD\n")
    write_file("eu/settings.conf", "currency = EUR\n")
    write_file("us/sales/q1.dashboard", "q1")
    expect run_command("move . - --prune", input: "us/sales -> eu/\n") == CommandResult {
      stdout: """
        move us/sales -> eu/sales
        prune us
        create eu/sales/settings.conf
          + currency = USD
        1 move, 1 settings file touched, 0 dashboards changed

        """,
    }
  })
}
