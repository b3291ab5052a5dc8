// The trees that several files of tests use. A list that belongs to one is in the file `moves`.
import server/scenarios { remove_file, write_file }
import ./machine { all_files, seen_after, with_tree }

// Writes these files in a tree whose top has a currency and a time zone.
pub fn write_tree(files: [(Text, Text)]) {
  write_file("t/settings.conf", "root\ncurrency = USD\ntimezone = UTC\n")
  for (path, text) in files { write_file("t/{path}", text) }
}

pub fn with_files(files: [(Text, Text)], scene: fn()) { with_tree(() => write_tree(files), scene) }

pub fn write_company() {
  write_tree([
    ("eu/settings.conf", "currency = EUR\nfilter.region = eu\n"),
    ("eu/vat.dashboard", "vat"),
    ("uk/settings.conf", "lock currency = GBP\n"),
    ("uk/notes.txt", "notes"),
    ("us/home.dashboard", "home"),
    ("us/sales/settings.conf", "# Sales\ntimezone = EST\n"),
    ("us/sales/q1.dashboard", "q1"),
  ])
}

pub fn with_company(scene: fn()) { with_tree(write_company, scene) }

pub const company_settings = """
  eu/vat.dashboard
    currency = EUR
    filter.region = eu
    timezone = UTC
  us/home.dashboard
    currency = USD
    timezone = UTC
  us/sales/q1.dashboard
    currency = USD
    timezone = EST

  """

pub const sales_report = """
  move us/sales -> eu/sales
  edit eu/sales/settings.conf
    + currency = USD
    + unset filter.region
  1 move, 1 settings file touched, 0 dashboards changed

  """

pub fn company_files_after(change: fn()) -> Map<Text, List<u8>> {
  seen_after(write_company, () => {
    change()
    all_files()
  })
}

// The company, with two branches in us. `move_sales` lifts their currency into a new file there.
pub fn write_branches() {
  write_company()
  remove_file("t/us/home.dashboard")
  write_file("t/us/north/settings.conf", "currency = CAD\n")
  write_file("t/us/north/n.dashboard", "n")
  write_file("t/us/south/settings.conf", "# South\ncurrency = CAD\n")
  write_file("t/us/south/s.dashboard", "s")
}

pub fn write_sales() {
  write_tree([("eu/settings.conf", "currency = EUR\n"), ("us/sales/q1.dashboard", "q1")])
  write_file("moves", "us/sales -> eu/")
}

// These moves need folders in every way. They move sales from us to eu and create a file in it,
// rewrite one in q, make exec with a file and a dashboard in it, make spare, and prune us.
pub fn write_overhaul() {
  write_tree([
    ("eu/settings.conf", "currency = EUR\n"),
    ("eu/vat.dashboard", "vat"),
    ("us/sales/all.dashboard", "all"),
    ("us/sales/q/settings.conf", "# Quarters\ntimezone = UTC\n"),
    ("us/sales/q/q1.dashboard", "q1"),
  ])
  write_file("moves", "us/sales -> eu/\nnew exec\neu/vat.dashboard -> exec/\nnew spare")
}

// These moves empty all three folders, and lift the teams' currency into a new file in us.
pub fn write_teams() {
  write_tree([
    ("us/home.dashboard", "home"),
    ("us/north/settings.conf", "currency = CAD\nweek = monday\n"),
    ("us/north/n.dashboard", "n"),
    ("us/south/settings.conf", "currency = CAD\n"),
    ("us/south/s.dashboard", "s"),
  ])
  write_file(
    "moves",
    """
      us/home.dashboard -> /
      us/north/n.dashboard -> / inherit *
      us/south/s.dashboard -> / inherit *
      """,
  )
}

pub const pruned_names: List<Text> = [
  "home.dashboard", "n.dashboard", "s.dashboard", "settings.conf",
]
