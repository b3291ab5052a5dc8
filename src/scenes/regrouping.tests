// Lists that make new folders and move single dashboards.
import server/scenarios { CommandResult, read_file, run_command, write_file }
import ../main { with_machine }
import ./helpers/machine { all_files, exists, inode_at, with_tree }
import ./helpers/runs { failure, lost_settings }
import ./helpers/trees { with_company, write_tree }

test "a list makes the parents that it needs, and a dry run doesn't" with scenarios {
  list = "new teams\nnew teams/spare\neu -> teams/\nus/sales -> teams/"
  report = """
    new teams
    new teams/spare
    move eu -> teams/eu
    move us/sales -> teams/sales
    2 moves, 0 settings files touched, 0 dashboards changed

    """
  with_company(() => {
    expect run_command("move t - -n", input: list).stdout.starts_with(report)
    expect not exists("t/teams")
    expect run_command("move t -", input: list) == CommandResult { stdout: report }
    expect exists("t/teams/spare") and read_file("t/teams/eu/vat.dashboard") == "vat"
  })
}

test "every setting that a dashboard would lose is named" with scenarios {
  list =
    "eu/vat.dashboard -> /\nus/home.dashboard -> uk/\nvat.dashboard -> us/sales/ inherit currency"
  with_company(() => {
    at_first = all_files()
    expect run_command(each("move t -", "move t - --dry-run"), input: list) == lost_settings([
      `line 2: us/home.dashboard: currency: "USD" -> "GBP"`,
      `line 3: eu/vat.dashboard: filter.region: "eu" -> unset`,
      `line 3: eu/vat.dashboard: timezone: "UTC" -> "EST"`,
    ])
    expect all_files() == at_first
  })
}

test "a dashboard that moves is the same file, and is listed if it inherits anew" with scenarios {
  with_company(() => {
    inode = inode_at("t/us/home.dashboard")
    expect run_command("move t -", input: "us/home.dashboard -> uk/a.dashboard inherit *").stdout
      == """
        move us/home.dashboard -> uk/a.dashboard
        inherit uk/a.dashboard
          currency: "USD" -> "GBP"
        1 move, 0 settings files touched, 1 dashboard changed

        """
    expect inode_at("t/uk/a.dashboard") == inode and read_file("t/uk/a.dashboard") == "home"
  })
}

test "no other file can be moved" with scenarios {
  path = each("uk/notes.txt", "uk/settings.conf")
  with_company(() => {
    expect run_command("move t -", input: "{path} -> uk/a.dashboard")
      == failure(1, "line 1: there's no folder {path}")
  })
}

fn write_regions() {
  write_tree([
    ("us/settings.conf", "timezone = EST\n"),
    ("us/kpi.dashboard", "us kpi"),
    ("us/churn.dashboard", "us churn"),
    ("us/sales/settings.conf", "filter.team = sales\n"),
    ("us/sales/q1.dashboard", "us q1"),
    ("eu/settings.conf", "currency = EUR\ntimezone = CET\nfilter.region = eu\n"),
    ("eu/kpi.dashboard", "eu kpi"),
    ("eu/sales/settings.conf", "filter.team = sales\n"),
    ("eu/sales/q1.dashboard", "eu q1"),
  ])
}

test "a dashboard can't lose a setting in an old folder or a new one, or lose its name's end"
    with scenarios {
  with_tree(write_regions, () => {
    at_first = all_files()
    list = """
      us/kpi.dashboard -> /
      eu/kpi.dashboard -> us/eu.dashboard inherit timezone filter.*
      """
    expect run_command("move t -", input: list) == lost_settings([
      `line 1: us/kpi.dashboard: timezone: "EST" -> "UTC"`,
      `line 2: eu/kpi.dashboard: currency: "EUR" -> "USD"`,
    ])

    to_new_folder = """
      new exec
      eu/kpi.dashboard -> exec/eu.dashboard
      us/kpi.dashboard -> exec/us.dashboard inherit currency timezone
      """
    expect run_command("move t -", input: to_new_folder)
      == lost_settings([`line 3: us/kpi.dashboard: filter.region: unset -> "eu"`])
    expect run_command("move t -", input: "us/kpi.dashboard -> us/kpi\n")
      == failure(1, "line 1: a dashboard's new name has to end in .dashboard")
    expect all_files() == at_first and not exists("t/exec")
  })
}

const regrouping = """
  new sales
  us/sales -> sales/us
  eu/sales -> sales/eu
  new eu/exec
  us/kpi.dashboard -> eu/exec/us.dashboard inherit timezone
  eu/kpi.dashboard -> eu/exec/eu.dashboard inherit currency filter.*
  """

test "new folders take their dashboards' settings, and lifts" with scenarios {
  with_tree(write_regions, () => {
    expect run_command("move t -", input: regrouping) == CommandResult {
      stdout: """
        new sales
        move us/sales -> sales/us
        move eu/sales -> sales/eu
        new eu/exec
        move us/kpi.dashboard -> eu/exec/us.dashboard
        move eu/kpi.dashboard -> eu/exec/eu.dashboard
        create eu/exec/settings.conf
          + currency = USD
          + unset filter.region
        create sales/settings.conf
          + filter.team = sales
        edit sales/eu/settings.conf
          - filter.team = sales
          + currency = EUR
          + filter.region = eu
          + timezone = CET
        edit sales/us/settings.conf
          - filter.team = sales
          + timezone = EST
        inherit eu/exec/eu.dashboard
          currency: "EUR" -> "USD"
          filter.region: "eu" -> unset
        inherit eu/exec/us.dashboard
          timezone: "EST" -> "CET"
        4 moves, 4 settings files touched, 2 dashboards changed

        """,
    }

    expect run_command("show t").stdout == """
      eu/exec/eu.dashboard
        currency = USD
        timezone = CET
      eu/exec/us.dashboard
        currency = USD
        timezone = CET
      sales/eu/q1.dashboard
        currency = EUR
        filter.region = eu
        filter.team = sales
        timezone = CET
      sales/us/q1.dashboard
        currency = USD
        filter.team = sales
        timezone = EST
      us/churn.dashboard
        currency = USD
        timezone = EST

      """
  })
}

test "a new folder isn't a dashboard's own, even at the same path" with scenarios {
  list = """
    us -> eu/old inherit timezone
    new us
    eu/old/kpi.dashboard -> us/
    eu/old/churn.dashboard -> eu/old/lost.dashboard
    """
  with_tree(write_regions, () => {
    expect run_command("move t - --dry-run", input: list) == CommandResult {
      stdout: """
        move us -> eu/old
        new us
        move eu/old/kpi.dashboard -> us/kpi.dashboard
        move eu/old/churn.dashboard -> eu/old/lost.dashboard
        edit eu/old/settings.conf
          - timezone = EST
          + currency = USD
          + unset filter.region
        create us/settings.conf
          + timezone = EST
        inherit eu/old/lost.dashboard
          timezone: "EST" -> "CET"
        inherit eu/old/sales/q1.dashboard
          timezone: "EST" -> "CET"
        3 moves, 2 settings files touched, 2 dashboards changed
        This was a dry run, so nothing has changed.

        """,
    }
  })
}

test "a new folder obeys locks, but a dashboard may pass through it" with scenarios {
  with_machine(() => {
    write_file("t/settings.conf", "root\ncurrency = USD\n")
    write_file("t/top.dashboard", "top")
    write_file("t/new/all.dashboard", "all")
    write_file("t/new/de/settings.conf", "currency = EUR\n")
    write_file("t/new/de/d.dashboard", "d")
    write_file("t/new/fr/settings.conf", "currency = EUR\n")
    write_file("t/new/fr/f.dashboard", "f")
    write_file("t/audit/settings.conf", "lock currency = CHF\n")
    expect run_command("move t -", input: "new audit/us\ntop.dashboard -> audit/us/\n") == failure(
      1,
      `audit/settings.conf locks currency as "CHF", so audit/us can't keep it as "USD"`,
    )

    list = """
      new audit/us
      new/all.dashboard -> audit/us/
      audit/us/all.dashboard -> /
      new -> europe
      """
    expect run_command("move t -", input: list) == CommandResult {
      stdout: """
        new audit/us
        move new/all.dashboard -> audit/us/all.dashboard
        move audit/us/all.dashboard -> all.dashboard
        move new -> europe
        create europe/settings.conf
          + currency = EUR
        remove europe/de/settings.conf
          - currency = EUR
        remove europe/fr/settings.conf
          - currency = EUR
        3 moves, 3 settings files touched, 0 dashboards changed

        """,
    }
  })
}
