// These tests run the real main on a simulated machine.
import file_details
import io
import sim
import system
import unix
import server/scenarios {
  CommandResult, check_all_or_nothing, check_concurrent, main_host, read_file, remove_file,
  run_command, start_command, write_file,
}
import ./linked_trees
import ./model { Case, ListKind, Node, TreeKind }
import ./tree

fn with_machine(scene: fn()) { scenarios.run(main, autostart: false, scene) }

// Runs `scene` on a new machine, once `set_up` has written a tree there.
fn with_tree(set_up: fn(), scene: fn()) {
  with_machine(() => {
    set_up()
    scene()
  })
}

// Returns what `look` finds on a new machine, once `set_up` has run there.
fn seen_after<T: Owned>(set_up: fn(), look: fn() -> T) -> T {
  var seen: T? = none
  with_tree(set_up, () => { seen = look() })
  seen else panic("the scene ran")
}

fn write_company() {
  write_tree([
    ("eu/settings.conf", "currency = EUR\nfilter.region = eu\n"),
    ("eu/vat.dashboard", "vat"),
    ("uk/settings.conf", "lock currency = GBP\n"),
    ("uk/notes.txt", "notes"),
    ("us/home.dashboard", "home"),
    ("us/sales/settings.conf", "# Sales\ntimezone = EST\n"),
    ("us/sales/q1.dashboard", "q1"),
  ])
}

fn with_company(scene: fn()) { with_tree(write_company, scene) }

// A point at which to interrupt a command: just before one of its file operations.
type Pause { operation: Int = 0, is_last: Bool = false }

// Runs `command`, with `interfere` at this point. Returns both results, or none for the second if
// the command ended first. `interfere` is passed the command's task, for `sim.kill`.
fn Pause.during<A: Owned, B: Owned>(
  edit self,
  command: concurrent fn() -> A,
  interfere: concurrent fn(Int) -> B,
) -> (A, B?) {
  results = sim.pause_at_file_operation(@operation, 1m, command, interfere)
  @is_last = results.1 is none
  results
}

// Runs `scene` on a new tree for each file operation of the command that it pauses, in order, and
// then once more, when the command ends without a pause.
fn at_each_operation(set_up: fn(), scene: fn(edit Pause)) {
  var pause = Pause {}
  while not pause.is_last {
    pause.operation += 1
    with_tree(set_up, () => scene(edit pause))
  }
}

// The number of the first of the command's file operations at which `is_there` holds.
fn first_operation_where(
  is_there: concurrent fn() -> Bool,
  set_up: fn(),
  command: concurrent fn() -> CommandResult,
) -> Int {
  var first = 0
  at_each_operation(set_up, (edit pause) => {
    first = pause.operation
    found = pause.during(command, _ => is_there()).1 else panic("the command never got there")
    pause.is_last = found
  })

  first
}

fn interrupt_at(
  operation: Int,
  command: concurrent fn() -> CommandResult,
  interfere: concurrent fn(Int),
) -> CommandResult {
  sim.pause_at_file_operation(operation, 1m, command, interfere).0
}

// Runs `command` on a new tree, with `interfere` as soon as `is_there` holds. Then `check` gets the
// command's outcome.
fn interrupt_when(
  is_there: concurrent fn() -> Bool,
  set_up: fn(),
  command: concurrent fn() -> CommandResult,
  interfere: concurrent fn(Int),
  check: fn(CommandResult),
) {
  operation = first_operation_where(is_there, set_up, command)
  with_tree(set_up, () => check(interrupt_at(operation, command, interfere)))
}

fn failure(exit_code: Int, message: Str) -> CommandResult {
  CommandResult { exit_code, stderr: "rehome: {message}\n" }
}

fn move_sales() -> CommandResult { run_command("move t -", input: "us/sales -> eu/") }

// These two make the list that's in the file `moves`.
fn move_listed() -> CommandResult { run_command("move t moves") }
fn move_and_prune() -> CommandResult { run_command("move t moves --prune") }

fn recover() -> CommandResult { run_command("recover t") }
fn is_pending() -> Bool { read_file("t/.rehome-journal/job") is not none }

const tree_changed = "another program changed the tree meanwhile"

fn not_made(cause: Str) -> CommandResult { failure(3, "{cause}; nothing was moved") }
fn needs_recovery() -> CommandResult { failure(4, "a move was interrupted: run `rehome recover`") }
fn was_undone() -> CommandResult { failure(0, "an interrupted move was undone") }

fn cannot_undo(obstacle: Str) -> CommandResult {
  failure(4, "an interrupted move can't be undone: {obstacle}")
}

const company_settings = """
  eu/vat.dashboard
    currency = EUR
    filter.region = eu
    timezone = UTC
  us/home.dashboard
    currency = USD
    timezone = UTC
  us/sales/q1.dashboard
    currency = USD
    timezone = EST

  """

test "show lists each dashboard's effective settings" with scenarios {
  with_company(() => {
    write_file("t/.git/old.dashboard", "")
    expect run_command("show t") == CommandResult { stdout: company_settings }
  })
}

test "a hidden folder is part of the tree, and only a name's end makes it a dashboard"
    with scenarios {
  with_company(() => {
    write_file("t/.drafts/.q2.dashboard", "")
    write_file("t/.drafts/q2.dashboard.bak", "")
    expect run_command("show t").stdout
      == ".drafts/.q2.dashboard\n  currency = USD\n  timezone = UTC\n" + company_settings
  })
}

test "a list of moves that can't be read is reported" with scenarios {
  with_company(() => {
    write_file("moves", concat(["us -> caf", [0xe9]]))
    expect run_command("move t moves") == failure(2, "the moves aren't UTF-8")
    expect run_command("move t missing") == failure(2, "missing: no such file or folder")
  })
}

fn not_the_top() -> CommandResult {
  failure(2, "this isn't the top of a tree: settings.conf needs the line `root`")
}

test "no command takes another folder for the top, or changes anything in it" with scenarios {
  top = each("t/eu", "t/us", "t/us/sales")
  command = each("show {top}", "recover {top}", "move {top} -", "move {top} - --dry-run")
  with_company(() => {
    if each(false, true) { write_file("{top}/.rehome-journal/notes.txt", "mine") }
    at_first = all_files()
    expect run_command(command) == not_the_top()
    expect all_files() == at_first
  })
}

test "a tree with no clear meaning is refused" with scenarios {
  (text, message) = each(
    ("root", ": only the top of the tree may have the line `root`"),
    ("a = 1\na = 2", ":2: this key is already set on an earlier line"),
    ("currency = USD", ": currency contradicts the lock in uk/settings.conf"),
  )
  with_company(() => {
    write_file("t/uk/x/settings.conf", text)
    expect run_command("show t") == failure(2, "uk/x/settings.conf{message}")
  })
}

test "a missing tree is reported" with scenarios {
  with_company(() => {
    expect run_command("show x") == failure(2, "x: no such file or folder")
  })
}

test "lost output has its own exit code" with scenarios {
  with_company(() => {
    process = start_command("show t")
    process.close_output()
    expect process.wait_for_exit(1m) == 5
  })
}

fn all_files() -> Map<Text, List<u8>> { main_host().edit_disk(machine => machine.files) }

const sales_report = """
  move us/sales -> eu/sales
  edit eu/sales/settings.conf
    + currency = USD
    + unset filter.region
  1 move, 1 settings file touched, 0 dashboards changed

  """

test "a folder moves with the overrides that it needs, and sheds them on its way back"
    with scenarios {
  with_company(() => {
    at_first = all_files()
    expect move_sales() == CommandResult { stdout: sales_report }
    expect read_file("t/eu/sales/settings.conf")
      == "# Sales\ntimezone = EST\ncurrency = USD\nunset filter.region\n"
    expect read_file("t/eu/sales/q1.dashboard") == "q1"

    expect run_command("move t -", input: "eu/sales -> us/").exit_code == 0
    expect all_files() == at_first
  })
}

test "a dry run prints the report, and changes nothing" with scenarios {
  with_company(() => {
    at_first = all_files()
    expect run_command("move t - --dry-run", input: "us/sales -> eu/")
      == CommandResult { stdout: sales_report + "This was a dry run, so nothing has changed.\n" }
    expect all_files() == at_first
  })
}

test "one bad move refuses the whole list" with scenarios {
  (line, message) = each(
    ("eu -> uk/", `uk/settings.conf locks currency as "GBP", so uk/eu can't keep it as "EUR"`),
    ("us -> uk/notes.txt", "line 2: uk/notes.txt already exists"),
    ("us -> .rehome-journal", "line 2: the name .rehome-journal is reserved"),
    ("us", "line 2: expected FROM -> TO, or FROM -> TO inherit KEY..."),
  )
  with_company(() => {
    at_first = all_files()
    expect run_command("move t -", input: "us/sales -> /\n{line}") == failure(1, message)
    expect all_files() == at_first
  })
}

test "an empty list does nothing" with scenarios {
  with_company(() => {
    expect run_command("move t -", input: "# Nothing yet")
      == CommandResult { stdout: "0 moves, 0 settings files touched, 0 dashboards changed\n" }
  })
}

test "a move that the system refuses undoes the ones before it" with scenarios {
  with_company(() => {
    write_file("t/mounted/notes.txt", "")
    main_host().edit_disk(machine => machine.mount("t/mounted"))
    at_first = all_files()
    expect run_command("move t -", input: "us/sales -> eu/\nus -> mounted/")
      == not_made(`"t/us": the two are on different disks`)
    expect all_files() == at_first
  })
}

fn misplaced_inherit(line_number: Int, noun: Str = "folder") -> CommandResult {
  advice = "so put `inherit` on the {noun}'s last move"
  failure(1, "line {line_number}: a later move takes this {noun} to another parent, {advice}")
}

fn folder_path(nodes: [Node], id: Int) -> Text { "t/{model.prefix(nodes, id)}".trim_suffix("/") }
fn settings_path(nodes: [Node], id: Int) -> Text { "{model.prefix(nodes, id)}settings.conf" }

// Every file in the tree, by its path. Each but a settings file says where it began.
fn files_of(nodes: [Node]) -> Map<Text, List<u8>> {
  var files = Map<Text, List<u8>>()
  for id, node in nodes {
    folder = "t/{model.prefix(nodes, id)}"
    if node.has_notes { files["{folder}notes.txt"] = "{id}".into_bytes() }
    for dashboard in node.dashboards {
      files["{folder}{dashboard.name}"] = "{dashboard.home} {dashboard.first_name}".into_bytes()
    }

    text = model.file_text(nodes, id)
    if not text.is_empty() { files["t/{settings_path(nodes, id)}"] = text.into_bytes() }
  }

  files
}

// No two nodes' files begin with the same owner or group.
fn first_permissions(id: Int) -> Permissions {
  modes = [0o644, 0o640, 0o600, 0o666, 0o664]
  Permissions { mode: modes[id % modes.size], user: 1000 + id, group: 2000 + id }
}

// The case's nodes after its moves, with the lines that are on the disk.
fn read_nodes(case: Case) -> List<Node> {
  var found = copy case.after
  for id in 0..found.size {
    found[id].lines = model.parse(read_file("t/{settings_path(found, id)}") else "")
  }

  found
}

// Checks the files on the disk and the report, after a case's moves have been made.
fn check_against_model(case: Case, output: Str) {
  found = read_nodes(case)

  // No dashboard or comment is lost, and nothing else is left behind.
  expect all_files() == files_of(found)
  expect output == case.report(found)

  for id, node in found {
    if case.is_new(id) {
      expect permissions_of(folder_path(found, id))
        == permissions_of(folder_path(found, node.parent))
    }

    old_lines = case.old_lines(id)
    expect node.lines.filter(line => line.is_locked) == old_lines.filter(line => line.is_locked)

    if permissions_of("t/{settings_path(found, id)}") is some(permissions) {
      expect permissions == first_permissions(case.permissions_source(id))
    }

    // The only repeats are those that were repeats already, in files that weren't touched.
    for line in node.lines {
      if line.is_locked or line.value != model.value_at(found, node.parent, line.key) { continue }
      expect node.lines == old_lines and not case.is_tidied(id)
      expect line.value == model.value_at(case.before, case.before[id].parent, line.key)
    }

    // Every lift that's due is made, and no other.
    for key in model.keys {
      expect model.value_at(found, id, key) == case.lifted(id, key)
    }

    // A file is only rewritten if it has to be tidied, or would give a wrong value.
    var untouched = copy found
    untouched[id].lines = old_lines
    if model.keys.all(key => model.value_at(untouched, id, key) == case.lifted(id, key)) {
      expect node.lines == old_lines or case.is_tidied(id)
    }

    for dashboard in node.dashboards {
      for key in model.keys {
        expect model.value_at(found, id, key) == case.expected(id, key)
        if case.expected(id, key) != model.value_at(case.before, dashboard.home, key) {
          expect case.moves.contains("inherit")
          expect dashboard.home == id or dashboard.chosen.has(key)
        }
      }
    }
  }
}

// The seeds are listed, since a generated one gets only a few dozen runs in a quick test.
test "random moves match a plain model" with scenarios {
  set_time_limit(120s)
  seed = each(0..1500)
  case = model.random_case(each(TreeKind.all), each(ListKind.all), u64(seed))
  with_machine(() => {
    for path, contents in files_of(case.before) { write_file(path, contents) }
    for id in 0..case.before.size {
      path = "t/{settings_path(case.before, id)}"
      if read_file(path) is not none { set_permissions(path, first_permissions(id)) }
      mode = [0o755, 0o2770, 0o700][id % 3]
      set_permissions(folder_path(case.before, id), Permissions { ..first_permissions(id), mode })
    }

    set_umask([0o077, 0o022, 0][seed % 3])
    at_first = all_files()
    outcome = run_command("move t -", input: case.moves)
    if case.misplaced_inherit() is some(line) {
      noun = if line.dashboard is none { "folder" } else { "dashboard" }
      expect outcome == misplaced_inherit(line.line_number, noun) and all_files() == at_first
    } else if case.breaks_lock() {
      expect outcome.exit_code == 1 and outcome.stderr.contains(" locks ")
      expect all_files() == at_first
    } else if not case.losses().is_empty() {
      expect outcome == lost_settings(case.losses()) and all_files() == at_first
    } else {
      expect outcome.exit_code == 0
      check_against_model(case, outcome.stdout)
    }
  })
}

// Between them, these moves create, edit and remove a settings file, and reuse a name.
fn write_reorganization() {
  write_company()
  write_file("t/old/settings.conf", "currency = EUR\nfilter.region = eu\n")
  write_file("moves", "us/sales -> eu/\nus -> eu/\nold -> eu/\neu -> us")
}

test "whatever fails, the tree is the old one or the new one" with scenarios {
  set_time_limit(120s)
  with_tree(write_reorganization, () => {
    check_all_or_nothing("move t moves", reads: ["recover t", "show t"])
  })
}

test "after a kill, show and a dry run never see half of a move" with scenarios {
  set_time_limit(120s)
  at_each_operation(write_reorganization, (edit pause) => {
    _ = pause.during(move_listed, sim.kill)
    if is_pending() {
      expect run_command("show t") == needs_recovery()
      expect run_command("move t moves -n").exit_code == 4
      expect recover() == was_undone()
      expect run_command("show t").stdout == company_settings
    } else {
      shown = run_command("show t").stdout
      expect shown == company_settings or shown == reorganized_settings
    }
  })
}

const reorganized_settings = """
  us/vat.dashboard
    currency = EUR
    filter.region = eu
    timezone = UTC
  us/sales/q1.dashboard
    currency = USD
    timezone = EST
  us/us/home.dashboard
    currency = USD
    timezone = UTC

  """

table Concurrent | arguments: Str {
  sales          | "move t sales"
  europe         | "move t europe"
  preview        | "move t europe --dry-run"
  regroup        | "move t regroup"
  prune          | "move t emptying --prune"
  show           | "show t"
  recover        | "recover t"
}

test "two commands at once act as if one ran after the other" (
  first: Concurrent,
  second: Concurrent,
) with scenarios {
  set_time_limit(120s)
  with_company(() => {
    write_file("sales", "us/sales -> eu/")
    write_file("europe", "eu -> us/ inherit currency")
    write_file("regroup", "new us/exec\neu/vat.dashboard -> us/exec/")
    write_file("emptying", "new exec\nus/sales -> /\neu/vat.dashboard -> exec/")
    check_concurrent(first.arguments, second.arguments)
  })
}

test "an edit that's saved during a move is never lost" with scenarios {
  set_time_limit(120s)
  at_each_operation(write_company, (edit pause) => {
    (outcome, saved) = pause.during(move_sales, _ => {
      folder = if has_sales_moved() { "eu" } else { "us" }
      write_file("t/{folder}/sales/settings.conf", "timezone = CET\n")
    })

    if saved is none { return }
    folder = if outcome.exit_code == 0 { "eu" } else { "us" }
    expect read_file("t/{folder}/sales/settings.conf") is some(text) and text.contains("CET")
  })
}

// What another program does to a part of the tree that `us/sales -> eu/` doesn't rewrite.
table Meddling    | path: Str            | text: Str {
  new_dashboard   | "t/eu/new.dashboard" | "new"
  new_folder      | "t/eu/new/notes.txt" | "new"
  new_settings    | "t/us/settings.conf" | "week = monday\n"
  edited_settings | "t/eu/settings.conf" | "currency = EUR\nweek = monday\n"
}

type Stage = planning | under_way | moved

fn has_sales_moved() -> Bool { read_file("t/eu/sales/q1.dashboard") is not none }

fn stage_of_sales_move() -> Stage {
  if has_sales_moved() { :moved } else if is_pending() { :under_way } else { :planning }
}

fn company_files_after(change: fn()) -> Map<Text, List<u8>> {
  seen_after(write_company, () => {
    change()
    all_files()
  })
}

test "a move is undone if another program changes the tree meanwhile" with scenarios {
  set_time_limit(120s)
  meddling = each(Meddling.all)
  not_moved = company_files_after(() => write_file(meddling.path, meddling.text))
  moved_second = company_files_after(() => {
    write_file(meddling.path, meddling.text)
    _ = move_sales()
  })

  moved_first = company_files_after(() => {
    _ = move_sales()
    write_file(meddling.path, meddling.text)
  })

  var outcomes = List<(Stage, Int)>()
  at_each_operation(write_company, (edit pause) => {
    (outcome, paused) = pause.during(move_sales, _ => {
      write_file(meddling.path, meddling.text)
      stage_of_sales_move()
    })

    stage = paused else return
    outcomes.push((stage, outcome.exit_code))
    if outcome.exit_code == 0 {
      expect all_files() == if stage is :planning { moved_second } else { moved_first }
    } else {
      expect outcome == not_made(tree_changed) and all_files() == not_moved
    }
  })

  // The move only stands if the change came before the first reading, or after the second.
  outcomes.dedup()
  expect outcomes == [(:planning, 0), (:planning, 3), (:under_way, 3), (:moved, 3), (:moved, 0)]
}

test "a move is undone if a dashboard goes meanwhile, or a settings file breaks" with scenarios {
  is_removal = each(false, true)
  meddled = company_files_after(() => remove_or_break(is_removal))
  message: Str = if is_removal {
    tree_changed
  } else {
    "uk/settings.conf:1: expected KEY = VALUE or unset KEY, with or without lock before it"
  }

  interrupt_when(
    is_pending,
    write_company,
    move_sales,
    _ => remove_or_break(is_removal),
    outcome => {
      expect outcome == not_made(message)
      expect all_files() == meddled
    },
  )
}

fn remove_or_break(is_removal: Bool) {
  if is_removal { remove_file("t/eu/vat.dashboard") } else { write_file("t/uk/settings.conf", "?") }
}

test "the exit code says whether a move was made, wherever the disk fails" with scenarios {
  set_time_limit(120s)
  not_moved = seen_after(write_company, all_files)
  moved = company_files_after(() => { _ = move_sales() })
  var codes = List<Int>()
  at_each_operation(write_company, (edit pause) => {
    (outcome, _) = pause.during(move_sales, _ => {
      main_host().edit_disk(machine => { machine.failing_changes = [0] })
    })

    main_host().edit_disk(machine => { machine.failing_changes = [] })
    codes.push(outcome.exit_code)
    if outcome.exit_code == 3 { expect all_files() == not_moved }
    expect recover().exit_code == 0
    if outcome.exit_code == 0 {
      expect all_files() == moved and outcome.stdout == sales_report
    }

    if outcome.exit_code == 4 {
      expect outcome.stderr.contains("the moves may not last")
      expect all_files() == not_moved or all_files() == moved
    }
  })

  // The failure comes before the commit, in it, or after it.
  codes.dedup()
  expect codes == [3, 4, 0]
}

test "recover doesn't report success from a subfolder of a half-moved tree" with scenarios {
  interrupt_when(has_sales_moved, write_company, move_sales, sim.kill, _ => {
    expect run_command("recover t/eu") == not_the_top()
  })
}

test "an undo that would overwrite an edit stops with its own exit code" with scenarios {
  operation = first_operation_where(has_sales_moved, write_company, move_sales)
  with_company(() => {
    obstacle = "us/sales/settings.conf has been edited since, so move it out of the way"
    expect interrupt_at(
      operation,
      move_sales,
      _ => write_file("t/eu/sales/settings.conf", "week = monday\n"),
    )
      == failure(
        4,
        "another program changed the tree meanwhile, and the moves can't be undone: {obstacle}; then run `rehome recover`",
      )
    expect run_command(each("recover t", "move t -")) == cannot_undo(obstacle)
    expect read_file("t/us/sales/settings.conf") == "week = monday\n"

    remove_file("t/us/sales/settings.conf")
    expect recover() == was_undone()
    expect run_command("show t").stdout == company_settings
  })
}

// The company, with two branches in us. `move_sales` lifts their currency into a new file there.
fn write_branches() {
  write_company()
  remove_file("t/us/home.dashboard")
  write_file("t/us/north/settings.conf", "currency = CAD\n")
  write_file("t/us/north/n.dashboard", "n")
  write_file("t/us/south/settings.conf", "# South\ncurrency = CAD\n")
  write_file("t/us/south/s.dashboard", "s")
}

const new_line = "week = monday\n"

// Adds a line to a folder's settings file, wherever `move_sales` has left that folder.
fn add_line_in(folder: Str) {
  place = if folder == "us/sales" and has_sales_moved() { "eu/sales" } else { folder }
  path = "t/{place}/settings.conf"
  text = read_file(path) else ""
  write_file(path, "{text}{new_line}")
}

fn edited_since(folder: Str) -> CommandResult {
  obstacle = "{folder}/settings.conf has been edited since, so move it out of the way"
  cannot_undo(obstacle)
}

test "an undo doesn't leave a lifted override behind in a file that was edited" with scenarios {
  interrupt_when(has_sales_moved, write_branches, move_sales, sim.kill, _ => {
    add_line_in("us")
    expect recover() == edited_since("us")
    expect read_file("t/us/settings.conf") == "currency = CAD\n{new_line}"
  })
}

// What `move_sales` does to each folder's settings file, when there are branches.
table Fate  | folder: Str {
  created   | "us"
  removed   | "us/north"
  rewritten | "us/south"
  moved     | "us/sales"
  untouched | "eu"
}

data OldTrees { plain: Map<Text, List<u8>>, edited: Map<Text, List<u8>> }

fn old_trees(fate: Fate) -> OldTrees {
  OldTrees {
    plain: seen_after(write_branches, all_files),
    edited: seen_after(write_branches, () => {
      add_line_in(fate.folder)
      all_files()
    }),
  }
}

// Checks an undo that met a new line. Either the tree is the old one with just that line added, or
// the line is kept and the user is asked, and doing what's asked brings the old tree back.
fn check_undo(outcome: CommandResult, fate: Fate, trees: OldTrees) {
  if outcome.exit_code == 0 or fate is :untouched {
    expect outcome == was_undone()
    expect all_files() == trees.edited
    return
  }

  path = "t/{fate.folder}/settings.conf"
  expect outcome == edited_since(fate.folder)
  expect read_file(path) is some(text) and text.ends_with(new_line)
  remove_file(path)
  expect recover() == was_undone()
  expect all_files() == trees.plain
}

test "wherever a move is killed, its undo keeps a later edit and nothing of its own"
    with scenarios {
  set_time_limit(120s)
  fate = each(Fate.all)
  trees = old_trees(fate)
  var times_pending = 0
  at_each_operation(write_branches, (edit pause) => {
    _ = pause.during(move_sales, sim.kill)
    if not is_pending() { return }
    times_pending += 1
    add_line_in(fate.folder)
    check_undo(recover(), fate, trees)
  })

  expect times_pending > 0
}

test "an edit that's saved during an undo is never lost" with scenarios {
  set_time_limit(120s)
  fate = each(Fate.all)
  trees = old_trees(fate)
  once_moved = first_operation_where(has_sales_moved, write_branches, move_sales)
  at_each_operation(write_branches, (edit pause) => {
    _ = interrupt_at(once_moved, move_sales, sim.kill)
    (outcome, saved) = pause.during(recover, _ => add_line_in(fate.folder))

    if saved is not none { check_undo(outcome, fate, trees) }
  })
}

// Things that can have a settings file's name, but can't be read as one.
type Intruder = link | folder | unreadable_file

fn Intruder.replace(self, path: Path) {
  main_host().run_function(() => {
    io.remove(path)
    match self {
      :link => file_details.make_symlink("elsewhere", path)
      :folder => io.make_folders(path)
      :unreadable_file => {
        io.save(path, new_line)
        file_details.chmod(path, 0)
      }
    }
  })
}

test "whatever takes a settings file's place stays there, and the tree can be recovered"
    with scenarios {
  set_time_limit(120s)
  intruder = each(Intruder.all)
  path: Path = each("t/us/settings.conf", "t/us/north/settings.conf", "t/us/south/settings.conf")
  is_undo = each(false, true)
  once_moved = first_operation_where(has_sales_moved, write_branches, move_sales)
  at_each_operation(write_branches, (edit pause) => {
    if is_undo { _ = interrupt_at(once_moved, move_sales, sim.kill) }
    (_, placed) = pause.during(
      () => if is_undo { recover() } else { move_sales() },
      _ => {
        intruder.replace(path)
        inode_at(path)
      },
    )

    inode = placed else return
    expect inode_at(path) == inode
    main_host().run_function(() => io.remove(path))
    expect recover().exit_code == 0
    expect not all_files().any((name, _) => name.contains("rehome"))
  })
}

fn inode_at(path: Path) -> Int? {
  main_host().run_function(() => file_details.metadata(path, follow: false)?.inode)
}

fn exists(path: Str) -> Bool { inode_at(system.any_path(path)) is not none }

test "a signal never leaves a move or an undo half done" with scenarios {
  set_time_limit(120s)
  signal: unix.SignalKind = each(:int, :term, :hup, :quit)
  is_undo = each(false, true)
  once_moved = first_operation_where(has_sales_moved, write_company, move_sales)
  not_moved = company_files_after(() => write_file("moves", "us/sales -> eu/"))
  at_each_operation(write_company, (edit pause) => {
    write_file("moves", "us/sales -> eu/")
    if is_undo { _ = interrupt_at(once_moved, move_sales, sim.kill) }
    at_first = all_files()
    process = start_command(if is_undo { "recover t" } else { "move t moves" })
    _ = pause.during(() => process.wait_for_exit(1m), _ => process.signal(signal))

    if all_files() == at_first { return }
    if is_undo {
      expect all_files() == not_moved
    } else {
      expect has_sales_moved() and not all_files().any((path, _) => path.contains("rehome"))
    }
  })
}

fn write_link(path: Str, target: Str) {
  main_host().run_function(() => linked_trees.make_link(path, target))
}

fn broken_links(paths: [Text]) -> CommandResult {
  heading = "rehome: these links would no longer lead to the same file or folder:\n"
  CommandResult { exit_code: 1, stderr: heading + paths.map(path => "  {path}\n").join("") }
}

test "a move that would break or swap a linked dashboard is refused" with scenarios {
  with_company(() => {
    write_file("t/us/kpi.dashboard", "us")
    if each(false, true) { write_file("t/eu/kpi.dashboard", "eu") }
    write_file("t/shared/kpi.dashboard", "shared")
    write_link("t/us/sales/kpi.dashboard", "../kpi.dashboard")
    write_link("t/shared/q1.dashboard", "../us/sales/q1.dashboard")
    write_link("t/us/sales/travels.dashboard", "q1.dashboard")
    write_link("t/us/sales/shared.dashboard", "../../shared/kpi.dashboard")
    write_link("t/us/sales/broken.dashboard", "../missing.dashboard")
    at_first = all_files()
    expect run_command(each("move t -", "move t - --dry-run"), input: "us/sales -> eu/")
      == broken_links(["shared/q1.dashboard", "us/sales/kpi.dashboard"])
    expect all_files() == at_first
  })
}

test "a list is refused just when mv would make a link lead elsewhere, and each one is named"
    with scenarios {
  set_time_limit(120s)
  kind: linked_trees.Lines = each(:only_folders, :regrouping)
  var refused = 0, accepted = 0
  for seed in 0..1500 {
    with_machine(() => {
      case = main_host().run_function(() => linked_trees.write_random(u64(seed), kind))
      at_first = all_files()
      for command in ["move t - --dry-run", "move {if seed % 2 == 0 { "t" } else { "alias" }} -"] {
        outcome = run_command(command, input: case.moves)
        if case.harmed.is_empty() {
          expect outcome.exit_code == 0
        } else {
          expect outcome == broken_links(case.harmed) and all_files() == at_first
        }
      }

      if not case.harmed.is_empty() {
        refused += 1
      } else if not case.working.is_empty() and not case.moves.is_empty() {
        accepted += 1
      }
    })
  }

  expect refused >= 300 and accepted >= 300
}

test "a link may lead to a settings file that's rewritten, but not to one that's removed"
    with scenarios {
  with_tree(write_branches, () => {
    write_link("t/eu/rewritten", "../us/south/settings.conf")
    write_link("t/eu/removed", "../us/north/settings.conf")
    write_link("t/eu/created", "../us/settings.conf")
    expect move_sales() == broken_links(["eu/removed"])
  })
}

test "a settings file's other name is no longer the same file once it's rewritten" with scenarios {
  with_tree(write_branches, () => {
    main_host().run_function(() => {
      io.make_folders("t/eu/south")
      file_details.make_hard_link("t/us/south/settings.conf", "t/eu/south/settings.conf")
    })

    write_link("t/us/sales/south", "../south/settings.conf")
    expect move_sales() == broken_links(["us/sales/south"])
  })
}

test "a link to where I can't look has to keep its way there" with scenarios {
  with_company(() => {
    write_file("private/kpi.dashboard", "")
    write_link("t/us/sales/absolute", "/here/private/kpi.dashboard")
    write_link("t/us/sales/relative", "../../../private/kpi.dashboard")
    main_host().run_function(() => file_details.chmod("private", 0))
    expect run_command("move t -", input: "us/sales -> /") == broken_links(["us/sales/relative"])
    expect move_sales().exit_code == 0
  })
}

test "a route may have 40 links in it, and one with more is broken" with scenarios {
  with_company(() => {
    for n in 1..=39 {
      write_link("t/{n}", if n == 1 { "us/home.dashboard" } else { "{n - 1}" })
    }

    write_link("t/us/forty", "../39")
    write_link("t/us/sales/forty", "../../39")
    write_link("t/us/sales/more", "../forty")
    write_link("t/us/sales/loop", "../sales/loop")
    write_link("t/us/sales/grows", "../home.dashboard")
    write_link("t/eu/home.dashboard", "../39")
    expect move_sales() == broken_links(["us/sales/grows"])
  })
}

fn write_linked_company() {
  write_company()
  write_link("t/us/sales/kpi.dashboard", "../../eu/vat.dashboard")
}

test "a move is undone if a link is pointed elsewhere meanwhile, or replaces a dashboard"
    with scenarios {
  path = each("t/us/sales/kpi.dashboard", "t/us/sales/q1.dashboard")
  interrupt_when(
    is_pending,
    write_linked_company,
    move_sales,
    _ => {
      main_host().run_function(() => io.remove(system.any_path(path)))
      write_link(path, "..//////home.dashboard")  // It's as long as the old target.
    },
    outcome => { expect outcome == not_made(tree_changed) },
  )
}

data Permissions { mode: Int, user: Int = 0, group: Int = 0 }

fn set_permissions(path: Str, to: Permissions) {
  main_host().run_function(() => {
    file_details.chown(system.any_path(path), to.user, to.group)
    file_details.chmod(system.any_path(path), to.mode)
  })
}

fn permissions_of(path: Str) -> Permissions? {
  main_host().run_function(() => {
    found = file_details.metadata(system.any_path(path), follow: false) else return none
    Permissions { mode: found.mode, user: found.user, group: found.group }
  })
}

fn set_umask(mask: Int) {
  main_host().edit_disk(machine => { machine.default_umask = mask })
}

test "a created file takes its permissions from the nearest one above its old place"
    with scenarios {
  (umask, above, wanted) = each(
    (0o077, "t/settings.conf", Permissions { mode: 0o644 }),
    (0o022, "t/us/settings.conf", Permissions { mode: 0o640 }),
    (0o022, "t/settings.conf", Permissions { mode: 0o644, user: 1000, group: 50 }),
  )
  with_company(() => {
    remove_file("t/us/sales/settings.conf")
    if read_file(above) is none { write_file(above, "filter.region = us\n") }
    set_permissions(above, wanted)
    set_umask(umask)
    expect move_sales().exit_code == 0
    expect permissions_of("t/eu/sales/settings.conf") == wanted
  })
}

const staff_only = Permissions { mode: 0o640, user: 1000, group: 50 }

test "a created file is never readable more widely on the way" with scenarios {
  var times_seen = 0
  at_each_operation(write_branches, (edit pause) => {
    set_permissions("t/settings.conf", staff_only)
    set_umask(0)
    (_, paused) = pause.during(move_sales, _ => {
      all_files()
        .keys()
        .filter(path => path.starts_with("t/us/settings.conf"))
        .filter_map(permissions_of)
    })

    for found in paused else [] {
      expect found == staff_only or (found.mode & 0o077) == 0
      times_seen += 1
    }
  })

  expect times_seen > 0
}

test "a created file's permissions aren't left to chance if the file above goes meanwhile"
    with scenarios {
  at_each_operation(write_company, (edit pause) => {
    remove_file("t/us/sales/settings.conf")
    write_file("t/us/settings.conf", "# No settings, so the final check won't miss this.\n")
    set_permissions("t/us/settings.conf", staff_only)
    top_permissions = Permissions { mode: 0o664, group: 60 }
    set_permissions("t/settings.conf", top_permissions)
    (outcome, _) = pause.during(move_sales, _ => { remove_file("t/us/settings.conf") })

    if outcome.exit_code == 0 {
      created = permissions_of("t/eu/sales/settings.conf")
      expect created == staff_only or created == top_permissions
    } else {
      expect stage_of_sales_move() is :planning and read_file("t/us/sales/settings.conf") is none
    }
  })
}

test "a created file gets as much of a colleague's permissions as a rewritten one keeps"
    with scenarios {
  theirs = Permissions { mode: each(0o664, 0o644, 0o646), user: 1000, group: each(50, 60) }
  with_tree(write_branches, () => {
    for path in ["t/settings.conf", "t/us/south/settings.conf"] { set_permissions(path, theirs) }
    main_host().edit_disk(machine => { (machine.user, machine.group) = (1001, 50) })
    set_umask(0o077)
    expect move_sales().exit_code == 0
    expect permissions_of("t/us/settings.conf") == permissions_of("t/us/south/settings.conf")
  })
}

test "a list is refused if a folder leaves the parent that it inherits from" with scenarios {
  with_company(() => {
    write_file("t/old/settings.conf", "currency = GBP\n")
    at_first = all_files()
    list = "us/sales -> eu/ inherit currency\neu/sales -> old/\n"
    expect run_command(each("move t -", "move t - --dry-run"), input: list) == misplaced_inherit(1)
    expect all_files() == at_first
  })
}

test "inherit takes the named parent's value, wherever else the list goes" with scenarios {
  (list, place, currency) = each(
    ("us/sales -> eu/\neu/sales -> old/ inherit currency", "old/sales", "GBP"),
    ("us/sales -> eu/ inherit currency\neu/sales -> eu/revenue", "eu/revenue", "EUR"),
    ("us/sales -> eu/ inherit currency\neu/sales -> old/\nold/sales -> eu/x", "eu/x", "EUR"),
    ("us/sales -> eu/ inherit currency\neu -> old/", "old/eu/sales", "EUR"),
  )
  with_company(() => {
    write_file("t/old/settings.conf", "currency = GBP\n")
    outcome = run_command("move t -", input: list)
    expect outcome.exit_code == 0
    expect outcome.stdout.contains(
      "inherit {place}/q1.dashboard\n  currency: \"USD\" -> \"{currency}\"\n"
    )
  })
}

test "a new name of over 255 bytes is refused, even if it's only passed through" with scenarios {
  name = each("a".repeat(300), "a".repeat(256), "é".repeat(128))
  list = "eu -> europe\nus/sales -> us/{name}\n" + each("", "us/{name} -> us/revenue\n")
  with_company(() => {
    at_first = all_files()
    expect run_command(each("move t - --dry-run", "move t -"), input: list)
      == failure(1, "line 2: the new name is over the limit of 255 bytes")
    expect all_files() == at_first
  })
}

// The last two stand for bytes that aren't UTF-8, as in a listing. Together they would be UTF-8,
// and no name is spelled that way.
const name_pieces: List<Text> = ["a", "é", "€", "😀", "\u{10fec3}", "\u{10fea9}"]

test "a new name is accepted just when the disk allows it, in a dry run too" with scenarios {
  piece = name_pieces[each(0..name_pieces.size)]
  count = each(1, 63, 64, 84, 85, 127, 128, 253, 254, 255, 256)
  name = piece.repeat(count) + each("", "a", "\u{10fea9}")
  with_company(() => {
    can_exist = main_host().run_function(() => {
      io.Folder.open_or_create("spare").make_folders(name) catch _ { return false }
      true
    })

    for command in ["move t - --dry-run", "move t -"] {
      outcome = run_command(command, input: "us/sales -> us/{name}")
      expect outcome.exit_code == if can_exist { 0 } else { 1 }
    }
  })
}

test "a list makes the parents that it needs, and a dry run doesn't" with scenarios {
  list = "new teams\nnew teams/spare\neu -> teams/\nus/sales -> teams/"
  report = """
    new teams
    new teams/spare
    move eu -> teams/eu
    move us/sales -> teams/sales
    2 moves, 0 settings files touched, 0 dashboards changed

    """
  with_company(() => {
    expect run_command("move t - -n", input: list).stdout.starts_with(report)
    expect not exists("t/teams")
    expect run_command("move t -", input: list) == CommandResult { stdout: report }
    expect exists("t/teams/spare") and read_file("t/teams/eu/vat.dashboard") == "vat"
  })
}

test "a new folder and its file take their permissions from the parent and its file"
    with scenarios {
  (folder, file) = (Permissions { mode: 0o2750, user: 7, group: 8 }, staff_only)
  with_tree(write_branches, () => {
    write_file("t/eu/old/notes.txt", "")
    set_permissions("t/eu/old", folder)
    set_permissions("t/eu/settings.conf", file)
    set_umask(each(0, 0o077))
    list = "eu/old -> /\nnew old/a\nnew old/a/b\nus/north -> old/a/b/\nus/south -> old/a/b/"
    expect run_command("move t -", input: list).exit_code == 0
    expect permissions_of("t/old/a") == folder and permissions_of("t/old/a/b") == folder
    expect permissions_of("t/old/a/b/settings.conf") == file
  })
}

test "a new folder isn't the one whose name it takes, but a link may pass through it"
    with scenarios {
  with_company(() => {
    write_link("t/folder", "eu")
    write_link("t/dashboard", "eu/vat.dashboard")
    write_link("t/through", "eu/../us/home.dashboard")
    expect run_command("move t -", input: "eu -> europe\nnew eu")
      == broken_links(["dashboard", "folder"])
  })
}

// Each line names a dashboard and a setting that it would lose.
fn lost_settings(lines: [Text]) -> CommandResult {
  heading = "these settings would change, so use `inherit` or a new folder for the dashboard:"
  failure(1, heading + lines.map(line => "\n  {line}").join(""))
}

test "every setting that a dashboard would lose is named" with scenarios {
  list =
    "eu/vat.dashboard -> /\nus/home.dashboard -> uk/\nvat.dashboard -> us/sales/ inherit currency"
  with_company(() => {
    at_first = all_files()
    expect run_command(each("move t -", "move t - --dry-run"), input: list) == lost_settings([
      `line 2: us/home.dashboard: currency: "USD" -> "GBP"`,
      `line 3: eu/vat.dashboard: filter.region: "eu" -> unset`,
      `line 3: eu/vat.dashboard: timezone: "UTC" -> "EST"`,
    ])
    expect all_files() == at_first
  })
}

test "a dashboard that moves is the same file, and is listed if it inherits anew" with scenarios {
  with_company(() => {
    inode = inode_at("t/us/home.dashboard")
    expect run_command("move t -", input: "us/home.dashboard -> uk/a.dashboard inherit *").stdout
      == """
        move us/home.dashboard -> uk/a.dashboard
        inherit uk/a.dashboard
          currency: "USD" -> "GBP"
        1 move, 0 settings files touched, 1 dashboard changed

        """
    expect inode_at("t/uk/a.dashboard") == inode and read_file("t/uk/a.dashboard") == "home"
  })
}

test "no other file can be moved" with scenarios {
  path = each("uk/notes.txt", "uk/settings.conf")
  with_company(() => {
    expect run_command("move t -", input: "{path} -> uk/a.dashboard")
      == failure(1, "line 1: there's no folder {path}")
  })
}

test "a link itself moves, by any name, if it and the links to it still work" with scenarios {
  with_company(() => {
    write_link("t/us/link", "home.dashboard")
    write_link("t/us/other", "link")
    expect run_command("move t -", input: "us/link -> /") == broken_links(["us/link", "us/other"])
    expect run_command("move t -", input: "us/home.dashboard -> /")
      == broken_links(["us/link", "us/other"])

    inode = inode_at("t/us/other")
    list = "us/link -> /\nus/home.dashboard -> /\nus/other -> renamed"
    expect run_command("move t -", input: list).exit_code == 0
    expect inode_at("t/renamed") == inode
  })
}

fn write_regions() {
  write_tree([
    ("us/settings.conf", "timezone = EST\n"),
    ("us/kpi.dashboard", "us kpi"),
    ("us/churn.dashboard", "us churn"),
    ("us/sales/settings.conf", "filter.team = sales\n"),
    ("us/sales/q1.dashboard", "us q1"),
    ("eu/settings.conf", "currency = EUR\ntimezone = CET\nfilter.region = eu\n"),
    ("eu/kpi.dashboard", "eu kpi"),
    ("eu/sales/settings.conf", "filter.team = sales\n"),
    ("eu/sales/q1.dashboard", "eu q1"),
  ])
}

test "a dashboard can't lose a setting in an old folder or a new one, or lose its name's end"
    with scenarios {
  with_tree(write_regions, () => {
    at_first = all_files()
    list = """
      us/kpi.dashboard -> /
      eu/kpi.dashboard -> us/eu.dashboard inherit timezone filter.*
      """
    expect run_command("move t -", input: list) == lost_settings([
      `line 1: us/kpi.dashboard: timezone: "EST" -> "UTC"`,
      `line 2: eu/kpi.dashboard: currency: "EUR" -> "USD"`,
    ])

    to_new_folder = """
      new exec
      eu/kpi.dashboard -> exec/eu.dashboard
      us/kpi.dashboard -> exec/us.dashboard inherit currency timezone
      """
    expect run_command("move t -", input: to_new_folder)
      == lost_settings([`line 3: us/kpi.dashboard: filter.region: unset -> "eu"`])
    expect run_command("move t -", input: "us/kpi.dashboard -> us/kpi\n")
      == failure(1, "line 1: a dashboard's new name has to end in .dashboard")
    expect all_files() == at_first and not exists("t/exec")
  })
}

const regrouping = """
  new sales
  us/sales -> sales/us
  eu/sales -> sales/eu
  new eu/exec
  us/kpi.dashboard -> eu/exec/us.dashboard inherit timezone
  eu/kpi.dashboard -> eu/exec/eu.dashboard inherit currency filter.*
  """

test "new folders take their dashboards' settings, and lifts" with scenarios {
  with_tree(write_regions, () => {
    expect run_command("move t -", input: regrouping) == CommandResult {
      stdout: """
        new sales
        move us/sales -> sales/us
        move eu/sales -> sales/eu
        new eu/exec
        move us/kpi.dashboard -> eu/exec/us.dashboard
        move eu/kpi.dashboard -> eu/exec/eu.dashboard
        create eu/exec/settings.conf
          + currency = USD
          + unset filter.region
        create sales/settings.conf
          + filter.team = sales
        edit sales/eu/settings.conf
          - filter.team = sales
          + currency = EUR
          + filter.region = eu
          + timezone = CET
        edit sales/us/settings.conf
          - filter.team = sales
          + timezone = EST
        inherit eu/exec/eu.dashboard
          currency: "EUR" -> "USD"
          filter.region: "eu" -> unset
        inherit eu/exec/us.dashboard
          timezone: "EST" -> "CET"
        4 moves, 4 settings files touched, 2 dashboards changed

        """,
    }

    expect run_command("show t").stdout == """
      eu/exec/eu.dashboard
        currency = USD
        timezone = CET
      eu/exec/us.dashboard
        currency = USD
        timezone = CET
      sales/eu/q1.dashboard
        currency = EUR
        filter.region = eu
        filter.team = sales
        timezone = CET
      sales/us/q1.dashboard
        currency = USD
        filter.team = sales
        timezone = EST
      us/churn.dashboard
        currency = USD
        timezone = EST

      """
  })
}

test "a new folder isn't a dashboard's own, even at the same path" with scenarios {
  list = """
    us -> eu/old inherit timezone
    new us
    eu/old/kpi.dashboard -> us/
    eu/old/churn.dashboard -> eu/old/lost.dashboard
    """
  with_tree(write_regions, () => {
    expect run_command("move t - --dry-run", input: list) == CommandResult {
      stdout: """
        move us -> eu/old
        new us
        move eu/old/kpi.dashboard -> us/kpi.dashboard
        move eu/old/churn.dashboard -> eu/old/lost.dashboard
        edit eu/old/settings.conf
          - timezone = EST
          + currency = USD
          + unset filter.region
        create us/settings.conf
          + timezone = EST
        inherit eu/old/lost.dashboard
          timezone: "EST" -> "CET"
        inherit eu/old/sales/q1.dashboard
          timezone: "EST" -> "CET"
        3 moves, 2 settings files touched, 2 dashboards changed
        This was a dry run, so nothing has changed.

        """,
    }
  })
}

test "a new folder obeys locks, but a dashboard may pass through it" with scenarios {
  with_machine(() => {
    write_file("t/settings.conf", "root\ncurrency = USD\n")
    write_file("t/top.dashboard", "top")
    write_file("t/new/all.dashboard", "all")
    write_file("t/new/de/settings.conf", "currency = EUR\n")
    write_file("t/new/de/d.dashboard", "d")
    write_file("t/new/fr/settings.conf", "currency = EUR\n")
    write_file("t/new/fr/f.dashboard", "f")
    write_file("t/audit/settings.conf", "lock currency = CHF\n")
    expect run_command("move t -", input: "new audit/us\ntop.dashboard -> audit/us/\n") == failure(
      1,
      `audit/settings.conf locks currency as "CHF", so audit/us can't keep it as "USD"`,
    )

    list = """
      new audit/us
      new/all.dashboard -> audit/us/
      audit/us/all.dashboard -> /
      new -> europe
      """
    expect run_command("move t -", input: list) == CommandResult {
      stdout: """
        new audit/us
        move new/all.dashboard -> audit/us/all.dashboard
        move audit/us/all.dashboard -> all.dashboard
        move new -> europe
        create europe/settings.conf
          + currency = EUR
        remove europe/de/settings.conf
          - currency = EUR
        remove europe/fr/settings.conf
          - currency = EUR
        3 moves, 3 settings files touched, 0 dashboards changed

        """,
    }
  })
}

// This makes a folder with a settings file in it, and moves dashboards, a link and their folder.
fn write_regrouping() {
  write_company()
  write_link("t/us/vat", "/here/t/uk/notes.txt")
  write_file(
    "moves",
    """
      new us/exec
      eu/vat.dashboard -> us/exec/
      us/vat -> /
      us -> eu/
      """,
  )
}

// Every name in the tree, with each folder's permissions and each file's text.
fn snapshot() -> Map<Text, Text> {
  main_host().run_function(() => {
    top = io.Folder.open_to_read("t")
    Map.of(top.walk(enter: _ => true), entry => {
      found = file_details.metadata_in(top, entry.name) else panic("it was just listed")
      text: Text = if found.kind is :file { top.read_text(entry.name) } else { "" }
      (entry.name, "{found.mode} {found.user} {found.group} {text}")
    })
  })
}

test "whatever fails, dashboards and new folders are all in place or all put back" with scenarios {
  set_time_limit(120s)
  with_tree(write_regrouping, () => {
    check_all_or_nothing("move t moves", reads: ["recover t", "show t"])
  })
}

test "wherever a list is killed, its undo leaves no new folder, and asks about one that's in use"
    with scenarios {
  set_time_limit(120s)
  is_used = each(false, true)
  var times_asked = 0
  at_each_operation(write_regrouping, (edit pause) => {
    at_first = snapshot()
    _ = pause.during(move_listed, sim.kill)
    if not is_pending() { return }

    made = snapshot().keys().first_where(path => path.ends_with("/exec"))
    if is_used and made is some(path) {
      write_file("t/{path}/mine.dashboard", "mine")
      obstacle = "something has been put in us/exec since, so move it out of the way"
      expect recover() == cannot_undo(obstacle)
      expect read_file("t/us/exec/mine.dashboard") == "mine"
      remove_file("t/us/exec/mine.dashboard")
      times_asked += 1
    }

    expect recover() == was_undone()
    expect snapshot() == at_first
  })

  expect is_used == (times_asked > 0)
}

test "a folder that somebody makes meanwhile is never taken for the new one" with scenarios {
  set_time_limit(120s)
  theirs = Permissions { mode: 0o700, user: 1000 }
  at_each_operation(write_company, (edit pause) => {
    write_file("moves", "new exec")
    (outcome, made) = pause.during(move_listed, _ => {
      if exists("t/exec") { return false }
      main_host().run_function(() => io.make_folders("t/exec"))
      set_permissions("t/exec", theirs)
      true
    })

    if made != true { return }
    expect outcome.exit_code is 1 | 3 and permissions_of("t/exec") == theirs
    expect not snapshot().any((path, _) => path.contains("rehome"))
  })
}

// Writes these files in a tree whose top has a currency and a time zone.
fn write_tree(files: [(Text, Text)]) {
  write_file("t/settings.conf", "root\ncurrency = USD\ntimezone = UTC\n")
  for (path, text) in files { write_file("t/{path}", text) }
}

fn with_files(files: [(Text, Text)], scene: fn()) { with_tree(() => write_tree(files), scene) }

// Checks a dry run and then a real one, and that just the folders that they name are pruned.
fn expect_pruning(list: Str, report: Str, reasons: [Text] = []) {
  stderr = reasons.map(reason => "rehome: {reason}\n").join("")
  at_first = snapshot()
  expect run_command("move t - --prune --dry-run", input: list)
    == CommandResult { stdout: "{report}This was a dry run, so nothing has changed.\n", stderr }
  expect snapshot() == at_first

  expect run_command("move t - --prune", input: list) == CommandResult { stdout: report, stderr }
  names = snapshot()
  for line in report.lines() {
    if line.strip_prefix("prune ") is some(path) { expect not names.has(path) }
    if line.strip_prefix("keep ") is some(path) { expect names.has(path) }
  }

  expect not names.any((path, _) => path.contains("rehome"))
}

test "the folders that a list empties are pruned, with their settings files" with scenarios {
  files: List<(Text, Text)> = [
    ("us/settings.conf", "timezone = EST\n"),
    ("us/sales/q1.dashboard", "us q1"),
    ("eu/settings.conf", "timezone = CET\ncurrency = EUR\n"),
    ("eu/sales/q1.dashboard", "eu q1"),
    ("kpi.dashboard", "kpi"),
  ]
  list = "new sales\nus/sales -> sales/us\neu/sales -> sales/eu\n"
  report = """
    new sales
    move us/sales -> sales/us
    move eu/sales -> sales/eu
    prune eu
    prune us
    remove eu/settings.conf
      - currency = EUR
      - timezone = CET
    create sales/eu/settings.conf
      + currency = EUR
      + timezone = CET
    create sales/us/settings.conf
      + timezone = EST
    remove us/settings.conf
      - timezone = EST
    2 moves, 4 settings files touched, 0 dashboards changed

    """
  with_files(files, () => {
    expect_pruning(list, report)
    expect_pruning(
      "new us\nnew eu\n",
      "new us\nnew eu\n0 moves, 0 settings files touched, 0 dashboards changed\n",
    )
  })
}

test "a parent is pruned in turn, unless it has a folder that was empty already" with scenarios {
  files: List<(Text, Text)> = [
    ("old/2025/q4/a.dashboard", "a"),
    ("old/2025/settings.conf", "filter.year = 2025\n"),
    ("ops/b.dashboard", "b"),
    ("ops/spare/settings.conf", "timezone = JST\n"),
  ]
  list = "old/2025/q4/a.dashboard -> / inherit filter.year\nops/b.dashboard -> /\n"
  report = """
    move old/2025/q4/a.dashboard -> a.dashboard
    move ops/b.dashboard -> b.dashboard
    prune old
    prune old/2025
    prune old/2025/q4
    remove old/2025/settings.conf
      - filter.year = 2025
    inherit a.dashboard
      filter.year: "2025" -> unset
    2 moves, 1 settings file touched, 1 dashboard changed

    """
  with_files(files, () => { expect_pruning(list, report) })
}

test "an emptied folder with another file in it is kept" with scenarios {
  files: List<(Text, Text)> = [
    ("us/east/a.dashboard", "a"),
    ("us/west/b.dashboard", "b"),
    ("us/west/todo.txt", "ask finance\n"),
  ]
  list = "us/east/a.dashboard -> /\nus/west/b.dashboard -> /\n"
  report = """
    move us/east/a.dashboard -> a.dashboard
    move us/west/b.dashboard -> b.dashboard
    prune us/east
    keep us/west
    2 moves, 0 settings files touched, 0 dashboards changed

    """
  with_files(files, () => {
    expect_pruning(list, report, ["us/west is kept, since us/west/todo.txt is in it"])
  })
}

test "a pruned folder's file is reported at its new path, with its old settings" with scenarios {
  files: List<(Text, Text)> = [
    ("us/settings.conf", "timezone = EST\n"),
    ("us/sales/settings.conf", "timezone = EST\nfilter.team = sales\n"),
    ("us/sales/q1.dashboard", "q1"),
    ("archive/x.dashboard", "x"),
  ]
  list = "new sales\nus/sales/q1.dashboard -> sales/\nus -> archive/\n"
  report = """
    new sales
    move us/sales/q1.dashboard -> sales/q1.dashboard
    move us -> archive/us
    prune archive/us/sales
    remove archive/us/sales/settings.conf
      - filter.team = sales
      - timezone = EST
    create sales/settings.conf
      + filter.team = sales
      + timezone = EST
    2 moves, 2 settings files touched, 0 dashboards changed

    """
  with_files(files, () => { expect_pruning(list, report) })
}

test "a folder that's pruned still counts as a sibling for lifts" with scenarios {
  files: List<(Text, Text)> = [
    ("team/a/settings.conf", "currency = EUR\n"),
    ("team/a/a.dashboard", "a"),
    ("eu/settings.conf", "currency = EUR\n"),
    ("eu/e.dashboard", "e"),
    ("team/c/c.dashboard", "c"),
  ]
  list = "eu -> team/\nteam/c/c.dashboard -> /\n"
  report = """
    move eu -> team/eu
    move team/c/c.dashboard -> c.dashboard
    prune team/c
    2 moves, 0 settings files touched, 0 dashboards changed

    """
  with_files(files, () => { expect_pruning(list, report) })
}

test "a folder that's filled again isn't emptied" with scenarios {
  files: List<(Text, Text)> = [("live/a.dashboard", "a"), ("drafts/b.dashboard", "b")]
  list = "live/a.dashboard -> /\ndrafts/b.dashboard -> live/\n"
  report = """
    move live/a.dashboard -> a.dashboard
    move drafts/b.dashboard -> live/b.dashboard
    prune drafts
    2 moves, 0 settings files touched, 0 dashboards changed

    """
  with_files(files, () => { expect_pruning(list, report) })
}

const kept_report = """
  move us/east/a.dashboard -> a.dashboard
  keep us/east
  1 move, 0 settings files touched, 0 dashboards changed

  """

test "no repository, lock or comment is pruned" with scenarios {
  (path, text, reason) = each(
    (".git/config", "", ".git is in it"),
    ("settings.conf", "lock currency = USD\n", "settings.conf locks currency"),
    ("settings.conf", "# Ask finance.\n", "settings.conf has a comment"),
  )
  with_files([("us/east/a.dashboard", "a"), ("us/east/{path}", text)], () => {
    expect_pruning("us/east/a.dashboard -> /", kept_report, [
      "us/east is kept, since us/east/{reason}",
    ])
    expect read_file("t/us/east/{path}") == text
  })
}

test "a folder that a link needs is kept" with scenarios {
  target = each("us/east", "us/east/settings.conf", "us/east/../../b.dashboard", "/here/t/us/east/")
  with_files(
    [("us/east/a.dashboard", "a"), ("us/east/settings.conf", ""), ("b.dashboard", "")],
    () => {
      write_link("t/link", target)
      reason = "us/east is kept, since the link link leads to it or through it"
      expect_pruning("us/east/a.dashboard -> /", kept_report, [reason])
    },
  )
}

test "a broken link keeps no folder, and nor does one that has left it" with scenarios {
  report = """
    move us/link -> eu/link
    prune us
    1 move, 0 settings files touched, 0 dashboards changed

    """
  with_files([("eu/a.dashboard", "a"), ("us/settings.conf", "")], () => {
    write_link("t/broken", "us/missing.dashboard")
    write_link("t/us/link", "../eu/a.dashboard")
    remove_file("t/us/settings.conf")
    expect_pruning("us/link -> eu/", report)
  })
}

fn write_case(case: Case) {
  main_host().run_function(() => {
    for id in 0..case.before.size {
      io.make_folders(system.any_path(folder_path(case.before, id)))
    }
  })

  for path, contents in files_of(case.before) { write_file(path, contents) }
}

// Runs a case's list on its tree. Returns the outcome, and what's then in the tree.
fn run_case(case: Case, options: Str) -> (CommandResult, Map<Text, Text>, List<Node>) {
  seen_after(
    () => write_case(case),
    () => {
      outcome = run_command("move t - {options}", input: case.moves)
      (outcome, snapshot(), read_nodes(case))
    },
  )
}

test "pruning matches a plain model, and whatever stays ends as it would have" with scenarios {
  set_time_limit(120s)
  case = model.random_emptying_case(each(TreeKind.all), u64(each(0..1500)))
  (plain, plain_tree, found) = run_case(case, "")
  (outcome, pruned_tree, _) = run_case(case, "--prune")
  if case.is_refused() {
    expect outcome.exit_code == 1 and outcome == plain and pruned_tree == plain_tree
    return
  }

  expect plain == CommandResult { stdout: case.report(found) }
  expect outcome.exit_code == 0 and outcome.stdout == case.report(found, prunes: true)

  var expected = copy plain_tree, kept_count = 0
  for id in 0..found.size {
    path = model.prefix(found, id).trim_suffix("/")
    if case.is_pruned(id) {
      expected.retain((name, _) => name != path and name != "{path}/settings.conf")
    } else if case.is_emptied(id) {
      expect outcome.stderr.contains("rehome: {path} is kept, since {path}/")
      kept_count += 1
    }
  }

  expect pruned_tree == expected and outcome.stderr.lines().size == kept_count
}

test "pruning breaks no link, and refuses the same lists" with scenarios {
  set_time_limit(120s)
  var kept = 0, pruned = 0
  for seed in 0..1500 {
    with_machine(() => {
      case = main_host().run_function(() => linked_trees.write_random(u64(seed), :emptying))
      outcome = run_command("move t - --prune", input: case.moves)
      if not case.harmed.is_empty() {
        expect outcome == broken_links(case.harmed)
        return
      }

      expect outcome.exit_code == 0
      for path, inode in case.destinations {
        expect main_host().run_function(() => linked_trees.inode_behind(path)) == inode
      }

      kept += outcome.stderr.lines().count(line => line.contains("since the link"))
      pruned += outcome.stdout.lines().count(line => line.starts_with("prune "))
    })
  }

  expect kept >= 50 and pruned >= 500
}

// These moves empty all three folders, and lift the teams' currency into a new file in us.
fn write_teams() {
  write_tree([
    ("us/home.dashboard", "home"),
    ("us/north/settings.conf", "currency = CAD\nweek = monday\n"),
    ("us/north/n.dashboard", "n"),
    ("us/south/settings.conf", "currency = CAD\n"),
    ("us/south/s.dashboard", "s"),
  ])
  write_file(
    "moves",
    """
      us/home.dashboard -> /
      us/north/n.dashboard -> / inherit *
      us/south/s.dashboard -> / inherit *
      """,
  )
}

// The lines of a report about folders and settings files.
fn pruning_lines(outcome: CommandResult) -> List<Text> {
  lines = outcome.stdout.lines().map(line => Text(line))
  lines.filter(line => line.cut(' ').0 is "prune" | "keep" | "create" | "edit" | "remove")
}

const pruned_names: List<Text> = ["home.dashboard", "n.dashboard", "s.dashboard", "settings.conf"]

const all_teams_pruned: List<Text> = [
  "prune us",
  "prune us/north",
  "prune us/south",
  "remove us/north/settings.conf",
  "remove us/south/settings.conf",
]

// The lift is made after all, just as it is without --prune.
const north_kept: List<Text> = [
  "keep us/north",
  "prune us/south",
  "create us/settings.conf",
  "edit us/north/settings.conf",
  "remove us/south/settings.conf",
]

test "a file that's lifted into a pruned folder isn't listed" with scenarios {
  with_tree(write_teams, () => {
    outcome = move_and_prune()
    expect pruning_lines(outcome) == all_teams_pruned
    expect outcome.stdout.contains("north/settings.conf\n  - currency = CAD\n  - week = monday\n")
    expect snapshot().keys() == pruned_names
  })
}

test "a folder that the system won't let go is kept, and the moves are made" with scenarios {
  with_files([("old/us/settings.conf", "week = monday\n"), ("old/us/a/a.dashboard", "a")], () => {
    set_permissions("t/old", Permissions { mode: 0o555 })
    outcome = run_command("move t - --prune", input: "old/us/a -> /")
    expect outcome.exit_code == 0
    expect pruning_lines(outcome) == ["keep old/us", "create a/settings.conf"]
    expect outcome.stderr == "rehome: old/us is kept, since it can't be removed: access is denied\n"
    expect read_file("t/old/us/settings.conf") == "week = monday\n"
  })
}

test "a folder on another disk is kept, and the moves are made" with scenarios {
  with_files([("mounted/us/a.dashboard", "a")], () => {
    main_host().edit_disk(machine => machine.mount("t/mounted"))
    outcome = run_command("move t - --prune", input: "mounted/us/a.dashboard -> mounted/")
    expect outcome.exit_code == 0 and pruning_lines(outcome) == ["keep mounted/us"]
  })
}

test "whatever fails, the folders are all pruned or all put back" with scenarios {
  set_time_limit(120s)
  with_tree(write_teams, () => check_all_or_nothing("move t moves --prune", reads: [
    "recover t", "show t",
  ]))
}

test "wherever pruning is killed, the tree is the old one or the pruned one" with scenarios {
  set_time_limit(120s)
  at_each_operation(write_teams, (edit pause) => {
    set_permissions("t/us/north", Permissions { mode: 0o2770, user: 7, group: 8 })
    (at_first, inode) = (snapshot(), inode_at("t/us/north"))
    _ = pause.during(move_and_prune, sim.kill)
    expect recover().exit_code == 0
    expect (snapshot() == at_first and inode_at("t/us/north") == inode)
      or snapshot().keys() == pruned_names
  })
}

// What somebody saves in us/north during `move_and_prune`.
table Latecomer | name: Str {
  dashboard     | "late.dashboard"
  other_file    | "todo.txt"
}

test "what's saved in an emptied folder meanwhile is never lost" with scenarios {
  set_time_limit(120s)
  latecomer = each(Latecomer.all)
  var codes = List<Int>()
  at_each_operation(write_teams, (edit pause) => {
    (outcome, saved) = pause.during(move_and_prune, _ => {
      if not exists("t/us/north") { return false }
      write_file("t/us/north/{latecomer.name}", "mine")
      true
    })

    if saved != true { return }
    codes.push(outcome.exit_code)
    expect read_file("t/us/north/{latecomer.name}") == "mine"
    if latecomer is :dashboard {
      shown = "us/north/late.dashboard\n  currency = CAD\n  timezone = UTC\n  week = monday\n"
      expect run_command("show t").stdout.contains(shown)
    } else {
      expect pruning_lines(outcome) == north_kept
      expect outcome.stderr == "rehome: us/north is kept, since us/north/todo.txt is in it\n"
    }
  })

  // As without --prune, a new dashboard undoes a move that's under way, and another file doesn't.
  codes.dedup()
  expect codes == if latecomer is :dashboard { [0, 3] } else { [0] }
}

fn rename(from: Str, to: Str) {
  main_host().run_function(() => io.Folder.open_to_edit("t").rename_new(from, to))
}

fn make_folder(path: Str) {
  main_host().run_function(() => io.Folder.open_to_edit("t").make_folders(path))
}

fn remove_folder(path: Str) {
  main_host().run_function(() => io.Folder.open_to_edit("t").remove_tree(path))
}

// These moves lift EUR into a new file in hub, once its own dashboard has left.
fn write_hub() {
  write_tree([("eu/settings.conf", "currency = EUR\n")])
  for name in ["eu/de/a", "eu/fr/b", "x/x", "hub/kpi"] { write_file("t/{name}.dashboard", name) }
  write_file("moves", "x -> y\nhub/kpi.dashboard -> /\neu/de -> hub/\neu/fr -> hub/")
}

fn write_sales() {
  write_tree([("eu/settings.conf", "currency = EUR\n"), ("us/sales/q1.dashboard", "q1")])
  write_file("moves", "us/sales -> eu/")
}

fn write_lone_new_folder() {
  write_tree([])
  write_file("moves", "new exec")
}

test "an undo stops at a renamed folder that has the move's override in it" with scenarios {
  is_killed = each(false, true)
  at_first = seen_after(write_hub, snapshot)
  interrupt_when(
    () => exists("t/y"),
    write_hub,
    move_listed,
    caller => {
      if is_killed { sim.kill(caller) }
      rename("hub", "central")
    },
    outcome => {
      obstacle = "hub has been renamed to central, so rename it back"
      if not is_killed {
        expect outcome.exit_code == 4 and outcome.stderr.contains(obstacle)
      }

      expect recover() == cannot_undo(obstacle)
      rename("central", "hub")
      expect recover() == was_undone() and snapshot() == at_first
    },
  )
}

test "an undo stops at a new folder that has been renamed" with scenarios {
  interrupt_when(() => exists("t/exec"), write_lone_new_folder, move_listed, sim.kill, _ => {
    rename("exec", "board")
    expect recover() == cannot_undo("exec has been renamed to board, so rename it back")
    rename("board", "exec")
    expect recover() == was_undone() and snapshot().keys() == ["settings.conf"]
  })
}

test "an undo doesn't take another folder for the one that moved" with scenarios {
  at_first = seen_after(write_sales, snapshot)
  interrupt_when(() => exists("t/eu/sales"), write_sales, move_listed, sim.kill, _ => {
    rename("eu/sales", "eu/old")
    write_file("t/eu/sales/new.dashboard", "new")
    expect recover() == cannot_undo("eu/sales has been renamed to eu/old, so rename it back")
    remove_folder("eu/sales")
    rename("eu/old", "eu/sales")
    expect recover() == was_undone() and snapshot() == at_first
  })
}

// This is the job of `write_hub`, as earlier builds saved it. It knows folders only by their names.
const saved_hub_job = `{"edits":[{"path":"hub/settings.conf","new_text":"currency = EUR\n",`
  + `"permissions_from":"settings.conf"}],"renames":[{"from":"x","to":"y"},`
  + `{"from":"hub/kpi.dashboard","to":"kpi.dashboard"},{"from":"eu/de","to":"hub/de"},`
  + `{"from":"eu/fr","to":"hub/fr"}],"late_edits":[],"prunes":[]}`

test "an undo that goes by names stops at a folder that isn't there" with scenarios {
  with_tree(write_hub, () => {
    at_first = snapshot()
    write_file("t/hub/settings.conf", "currency = EUR\n")
    write_file("t/.rehome-journal/job", saved_hub_job)
    write_file("t/.rehome-journal/move-0", "")
    rename("hub", "central")
    expect recover()
      == cannot_undo("hub has gone, so put it back, or make an empty folder there if it's deleted")
    expect run_command("show t") == needs_recovery()

    rename("central", "hub")
    expect recover() == was_undone() and snapshot() == at_first
  })
}

// These moves need folders in every way. They move sales from us to eu and create a file in it,
// rewrite one in q, make exec with a file and a dashboard in it, make spare, and prune us.
fn write_overhaul() {
  write_tree([
    ("eu/settings.conf", "currency = EUR\n"),
    ("eu/vat.dashboard", "vat"),
    ("us/sales/all.dashboard", "all"),
    ("us/sales/q/settings.conf", "# Quarters\ntimezone = UTC\n"),
    ("us/sales/q/q1.dashboard", "q1"),
  ])
  write_file("moves", "us/sales -> eu/\nnew exec\neu/vat.dashboard -> exec/\nnew spare")
}

const overhauled_names: List<Text> = ["us", "eu", "sales", "q", "exec", "spare"]

// The path of what has this name, wherever that is in the tree.
fn path_named(name: Str) -> Text? {
  main_host().run_function(() => {
    found = io.Folder.open_to_read("t").walk(enter: path => path != ".rehome-journal")
    found.first_where(entry => moves.split_path(entry.name).1 == name)?.name
  })
}

fn beside(path: Str, name: Str) -> Text { tree.join(moves.split_path(path).0, name) }

// Renames a folder if a move is under way, and may make another in its place.
fn rename_away(name: Str, is_replaced: Bool) -> Bool {
  if not is_pending() { return false }
  path = path_named(name) else return false
  rename(path, beside(path, "renamed"))
  if is_replaced { write_file("t/{path}/theirs.dashboard", "theirs") }
  true
}

// Checks an undo that met `rename_away`. Whatever it has said, only that rename may be left of the
// move once it says that all was put back, and the other folder has to be untouched.
fn check_renamed(outcome: CommandResult, name: Str, is_replaced: Bool, at_first: Map<Text, Text>) {
  renamed = path_named("renamed") else panic("it isn't the undo's to remove")
  path = beside(renamed, name)
  if is_replaced {
    expect snapshot().keys().filter(each => each.starts_with("{path}/"))
      == ["{path}/theirs.dashboard"]
    remove_folder(path)
  }

  rename(renamed, path)
  if outcome.exit_code == 4 {
    expect outcome.stderr.contains(path)
    expect recover() == was_undone()
  } else {
    expect outcome == was_undone() or outcome.stderr.ends_with("; nothing was moved\n")
  }

  expect snapshot() == at_first
}

// When somebody meddles with the overhaul.
type Timing = during_move | after_kill | during_undo

// Tries `meddle` at each file operation of the overhaul, after a kill at each, or at each of its
// undo's. Whenever that returns true, `check` gets the outcome of the command that met it.
fn meddle_with_overhaul(timing: Timing, meddle: concurrent fn() -> Bool, check: fn(CommandResult)) {
  once_pruned = if timing is :during_undo {
    first_operation_where(() => not exists("t/us"), write_overhaul, move_and_prune)
  } else {
    0
  }

  at_each_operation(write_overhaul, (edit pause) => {
    (outcome, has_meddled) = match timing {
      :during_move => pause.during(move_and_prune, _ => meddle())
      :after_kill => {
        meddled = pause.during(move_and_prune, sim.kill).1.map(_ => meddle())
        (recover(), meddled)
      }
      :during_undo => {
        _ = interrupt_at(once_pruned, move_and_prune, sim.kill)
        pause.during(recover, _ => meddle())
      }
    }

    if has_meddled == true { check(outcome) }
  })
}

test "whichever folder is renamed, and whenever, an undo is complete or names it" with scenarios {
  set_time_limit(120s)
  (name, is_replaced) = (overhauled_names[each(0..overhauled_names.size)], each(false, true))
  at_first = seen_after(write_overhaul, snapshot)
  var times_stopped = 0
  meddle_with_overhaul(
    each(Timing.all),
    () => rename_away(name, is_replaced),
    outcome => {
      // A rename that comes after the final reading counts as made after the move.
      if not outcome.stdout.is_empty() { return }
      check_renamed(outcome, name, is_replaced, at_first)
      if outcome.exit_code == 4 { times_stopped += 1 }
    },
  )

  expect times_stopped > 0
}

// Does what an undo asks about something that's been deleted, and returns the path that it gave.
fn stand_in_for(outcome: CommandResult) -> Text {
  obstacle = outcome.stderr.trim_prefix("rehome: an interrupted move can't be undone: ")
  expect outcome.exit_code == 4 and obstacle.ends_with(" if it's deleted\n")
  path = obstacle.trim_prefix("what moved has to be at either ").cut(' ').0
  if path.ends_with(".dashboard") { write_file("t/{path}", "vat") } else { make_folder(path) }
  path
}

fn dashboard_names() -> List<Text> {
  names = snapshot().keys().map(path => Text(moves.split_path(path).1))
  names.filter(name => name.ends_with(".dashboard"))
}

// The simulated disk reuses a deleted folder's inode, and has no times of creation to tell the next
// one from it. A folder that's moved out of the tree looks like a deleted one on a disk with them.
fn move_to_trash(path: Str) {
  main_host().run_function(() => {
    trash = io.Folder.open_or_create("trash")
    io.Folder.open_to_edit("t").rename_new(path, moves.split_path(path).1, into: trash)
  })
}

test "whichever folder is deleted after a kill, an empty one lets the undo finish" with scenarios {
  set_time_limit(120s)
  (name, is_inode_reused) = (overhauled_names[each(0..overhauled_names.size)], each(false, true))
  at_first = seen_after(write_overhaul, snapshot)
  at_each_operation(write_overhaul, (edit pause) => {
    _ = pause.during(move_and_prune, sim.kill)
    if not is_pending() { return }
    deleted = path_named(name) else return
    if is_inode_reused { remove_folder(deleted) } else { move_to_trash(deleted) }
    survivors = dashboard_names()

    // It only asks again about what the kill caught on its way out of that folder. But if it
    // takes the empty one for the old one, it asks about each thing that it needs in there.
    var outcome = recover()
    for _ in 0..(if is_inode_reused { 4 } else { 2 }) {
      if outcome == was_undone() { break }
      _ = stand_in_for(outcome)
      outcome = recover()
    }

    expect outcome == was_undone()
    expect snapshot().all((path, found) => at_first.get(path) == found)
    expect Set.of(dashboard_names()).has_all(Set.of(survivors))
  })
}

test "one empty folder stands in for all that was deleted with it" with scenarios {
  interrupt_when(() => exists("t/spare"), write_overhaul, move_listed, sim.kill, _ => {
    for path in ["spare", "exec", "eu"] { move_to_trash(path) }
    expect stand_in_for(recover()) == "exec"
    expect stand_in_for(recover()) == "eu"
    write_file("t/eu/settings.conf", "currency = EUR\n")
    expect recover() == was_undone()
    expect snapshot().keys().filter(path => path.starts_with("us/"))
      == ["us/sales", "us/sales/q", "us/sales/q/settings.conf"]
  })
}

test "an undo doesn't take a folder that's in use for one that has left the tree" with scenarios {
  at_first = seen_after(write_sales, snapshot)
  interrupt_when(() => exists("t/eu/sales"), write_sales, move_listed, sim.kill, _ => {
    move_to_trash("eu/sales")
    write_file("t/eu/sales/{each("new.dashboard", "deep/notes.txt")}", "new")
    as_found = snapshot()
    advice = "so put that back, or make an empty one in its place if it's deleted"
    expect recover() == cannot_undo("eu/sales isn't the folder that was there, {advice}")
    expect snapshot() == as_found

    remove_folder("eu/sales")
    main_host().run_function(() => io.rename("trash/sales", "t/eu/sales"))
    expect recover() == was_undone() and snapshot() == at_first
  })
}

test "a copy of the tree with its journal is undone by names" with scenarios {
  at_first = seen_after(write_overhaul, snapshot)
  interrupt_when(() => exists("t/spare"), write_overhaul, move_listed, sim.kill, _ => {
    main_host().run_function(() => {
      io.rename("t", "original")
      (original, copied) = (io.Folder.open_to_read("original"), io.Folder.open_or_create("t"))
      for entry in original.walk(enter: _ => true) {
        if entry.stat.kind is :folder {
          copied.make_folders(entry.name)
        } else {
          copied.save(entry.name, original.read(entry.name))
        }
      }
    })

    rename("spare", "other")
    expect recover().stderr.contains("spare has gone")
    rename("other", "spare")
    expect recover() == was_undone() and snapshot() == at_first
  })
}

fn write_takeover() {
  write_sales()
  write_file("moves", "eu -> us/")
}

test "a stand-in isn't taken for another deleted folder whose inode it gets" with scenarios {
  interrupt_when(() => exists("t/us/eu"), write_takeover, move_listed, sim.kill, _ => {
    inode = inode_at("t/us/eu")
    remove_folder("us")
    for n in 0..10 {
      make_folder("empty{n}")
      if inode_at("t/empty{n}") == inode { rename("empty{n}", "us") }
    }

    // The others have the inodes of us and sales, and the undo would take them for those.
    for n in 0..10 { remove_folder("empty{n}") }
    expect inode_at("t/us") == inode and recover() == was_undone()
  })
}

test "a list that's run from the top moves and prunes as usual" with scenarios {
  with_machine(() => {
    write_file("settings.conf", "root\ncurrency = USD\n")
    write_file("eu/settings.conf", "currency = EUR\n")
    write_file("us/sales/q1.dashboard", "q1")
    expect run_command("move . - --prune", input: "us/sales -> eu/\n") == CommandResult {
      stdout: """
        move us/sales -> eu/sales
        prune us
        create eu/sales/settings.conf
          + currency = USD
        1 move, 1 settings file touched, 0 dashboards changed

        """,
    }
  })
}

test "a chmod or a chgrp of a file that's being rewritten undoes the move" with scenarios {
  mine = each(Permissions { mode: 0o600 }, Permissions { mode: 0o644, group: 50 })
  path = "t/us/sales/settings.conf"
  interrupt_when(
    () => not (read_file("{path}.rehome-draft") else "").is_empty(),
    write_company,
    move_sales,
    _ => set_permissions(path, mine),
    outcome => {
      expect outcome == not_made("another program is changing us/sales/settings.conf")
      expect permissions_of(path) == mine
    },
  )
}

test "permissions that are set at any point of a move or its undo are kept" with scenarios {
  set_time_limit(120s)
  mine = each(
    Permissions { mode: 0o600 },
    Permissions { mode: 0o644, group: 50 },
    Permissions { mode: 0o644, user: 1000 },
  )
  name = each("q", "eu", "sales")  // rewritten, untouched, created
  meddle_with_overhaul(
    each(Timing.all),
    () => set_if_present(settings_file_in(name), mine),
    outcome => {
      expect outcome.exit_code is 0 | 3
      is_undone = exists("t/us")
      expect permissions_of(settings_file_in(name))
        == if name == "sales" and is_undone { none } else { mine }
    },
  )
}

fn set_if_present(path: Str, to: Permissions) -> Bool {
  if read_file(path) is none { return false }
  set_permissions(path, to)
  true
}

fn settings_file_in(name: Str) -> Text {
  "t/{path_named(name) else panic("no move takes it away")}/settings.conf"
}

// The other name reaches the original even in the journal, as a program that has it open can.
fn write_linked_overhaul() {
  write_overhaul()
  main_host().run_function(() => file_details.make_hard_link("t/us/sales/q/settings.conf", "other"))
}

test "a chmod that reaches a file after it was set aside undoes the move" with scenarios {
  mine = Permissions { mode: 0o600 }
  interrupt_when(
    () => exists("t/spare"),
    write_linked_overhaul,
    move_listed,
    _ => set_permissions("other", mine),
    outcome => {
      expect outcome == not_made("another program is changing us/sales/q/settings.conf")
      expect permissions_of("t/us/sales/q/settings.conf") == mine
    },
  )
}

fn write_read_only_overhaul() {
  write_overhaul()
  set_permissions("t/us/sales/q/settings.conf", Permissions { mode: 0o444 })
}

test "an undo asks about new permissions that it can't give the original" with scenarios {
  interrupt_when(() => exists("t/spare"), write_read_only_overhaul, move_listed, sim.kill, _ => {
    (path, mine) = ("us/sales/q/settings.conf", Permissions { mode: 0o400 })
    set_permissions("t/eu/sales/q/settings.conf", mine)
    expect recover()
      == cannot_undo("{path} has new permissions that its original can't take, so move it away")
    expect permissions_of("t/{path}") == mine
    remove_file("t/{path}")
    expect recover() == was_undone()
  })
}

fn write_pruned_settings() {
  write_sales()
  write_file("t/us/settings.conf", "week = monday\n")
}

// Where a program that's already in us would save, until that folder has been removed.
fn place_of_us() -> Str? {
  if exists("t/us") { return "t/us" }
  if exists("t/.rehome-journal/pruned-0") { "t/.rehome-journal/pruned-0" } else { none }
}

// Returns false if it's too late even for that.
fn save_in_us(name: Str) -> Bool {
  folder = place_of_us() else return false
  write_file("{folder}/{name}", "# Mine\n")
  true
}

fn left_in_journal(code: Int, heading: Str, file: Str) -> CommandResult {
  failure(
    code,
    "{heading}, but these files were saved too late, so move them out of the journal:\n  {file}",
  )
}

test "a save that comes after the commit is named, and the moves are said to be made"
    with scenarios {
  once_removed =
    first_operation_where(() => place_of_us() is none, write_pruned_settings, move_and_prune)
  with_tree(write_pruned_settings, () => {
    outcome =
      interrupt_at(once_removed - 1, move_and_prune, _ => { _ = save_in_us("late.dashboard") })
    file = ".rehome-journal/pruned-0/late.dashboard, which was saved in us"
    expect outcome.exit_code == 0
    expect outcome.stderr == left_in_journal(0, "the moves were made", file).stderr
    expect run_command(each("recover t", "move t -"))
      == left_in_journal(4, "the moves were made by an earlier run", file)

    rename(".rehome-journal/pruned-0/late.dashboard", "late.dashboard")
    expect recover() == CommandResult {} and not exists("t/.rehome-journal")
  })
}

test "a late save is named in an earlier build's journal too" with scenarios {
  with_files([("eu/settings.conf", "currency = EUR\n")], () => {
    write_file("t/eu/sales/settings.conf", "currency = USD\n")
    write_file("t/eu/sales/q1.dashboard", "q1")
    for name in ["move-0", "move-2", "pruned-0/late.dashboard"] {
      write_file("t/.rehome-journal/{name}", "")
    }

    file = ".rehome-journal/pruned-0/late.dashboard, which was saved in a pruned folder"
    expect recover() == left_in_journal(4, "the moves were made by an earlier run", file)
    expect run_command("show t")
      == CommandResult { stdout: "eu/sales/q1.dashboard\n  currency = USD\n  timezone = UTC\n" }
  })
}

test "a late save of a pruned folder's settings file says which one to move away" with scenarios {
  at_first = seen_after(write_pruned_settings, snapshot)
  late = ".rehome-journal/pruned-0/settings.conf"
  save = "t/{late}"
  interrupt_when(
    () => exists("t/.rehome-journal/file-0"),
    write_pruned_settings,
    move_and_prune,
    _ => write_file(save, "# Mine\n"),
    outcome => {
      obstacle =
        "a second settings.conf was saved in us, and is now at {late}, so move that one away"
      expect outcome.exit_code == 4 and outcome.stderr.contains(obstacle)
      expect recover() == cannot_undo(obstacle)
      remove_file(save)
      expect recover() == was_undone() and snapshot() == at_first
    },
  )
}

test "whenever a save lands in a pruned folder, what's said about it is true and enough"
    with scenarios {
  set_time_limit(120s)
  name = each("late.dashboard", "settings.conf", "notes.txt")
  var times_stranded = 0
  at_each_operation(write_pruned_settings, (edit pause) => {
    (outcome, saved) = pause.during(move_and_prune, _ => save_in_us(name))
    if saved != true { return }

    path = snapshot().keys().first_where(each => read_file("t/{each}") == "# Mine\n")
      else panic("the save was lost")
    if not path.starts_with(".rehome-journal/") { return }

    times_stranded += 1
    is_made = not is_pending()
    again = recover()
    expect outcome.exit_code == (if is_made { 0 } else { 4 }) and again.exit_code == 4
    for message in [outcome.stderr, again.stderr] {
      expect message.contains(path) and message.contains("saved in us")
      expect message.contains("the moves were made") == is_made
      expect message.contains("can't be undone") != is_made
    }

    remove_file("t/{path}")
    expect recover().exit_code == 0 and not exists("t/.rehome-journal")
    expect exists("t/eu/sales") == is_made
  })

  expect times_stranded > 0
}

test "wherever recover fails on a finished move's journal, it doesn't speak of an undo"
    with scenarios {
  changes = each(0..4)
  with_company(() => {
    write_file("t/.rehome-journal/move-0", "")
    main_host().edit_disk(machine => { machine.failing_changes = [changes] })
    outcome = recover()
    if changes == 0 { expect outcome.exit_code == 4 }
    expect not outcome.stderr.contains("undone")
  })
}
