// Random trees and lists, against the plain model in model.tests.
import io
import system
import server/scenarios { CommandResult, main_host, read_file, run_command, write_file }
import ../main { with_machine }
import ../model { Case, ListKind, Node, TreeKind }
import ./helpers/machine {
  Permissions, all_files, permissions_of, seen_after, set_permissions, set_umask, snapshot,
}
import ./helpers/runs { lost_settings, misplaced_inherit }

fn folder_path(nodes: [Node], id: Int) -> Text { "t/{model.prefix(nodes, id)}".trim_suffix("/") }
fn settings_path(nodes: [Node], id: Int) -> Text { "{model.prefix(nodes, id)}settings.conf" }

// Every file in the tree, by its path. Each but a settings file says where it began.
fn files_of(nodes: [Node]) -> Map<Text, List<u8>> {
  var files = Map<Text, List<u8>>()
  for id, node in nodes {
    folder = "t/{model.prefix(nodes, id)}"
    if node.has_notes { files["{folder}notes.txt"] = "{id}".into_bytes() }
    for dashboard in node.dashboards {
      files["{folder}{dashboard.name}"] = "{dashboard.home} {dashboard.first_name}".into_bytes()
    }

    text = model.file_text(nodes, id)
    if not text.is_empty() { files["t/{settings_path(nodes, id)}"] = text.into_bytes() }
  }

  files
}

// No two nodes' files begin with the same owner or group.
fn first_permissions(id: Int) -> Permissions {
  modes = [0o644, 0o640, 0o600, 0o666, 0o664]
  Permissions { mode: modes[id % modes.size], user: 1000 + id, group: 2000 + id }
}

// The case's nodes after its moves, with the lines that are on the disk.
fn read_nodes(case: Case) -> List<Node> {
  var found = copy case.after
  for id in 0..found.size {
    found[id].lines = model.parse(read_file("t/{settings_path(found, id)}") else "")
  }

  found
}

// Checks the files on the disk and the report, after a case's moves have been made.
fn check_against_model(case: Case, output: Str) {
  found = read_nodes(case)

  // No dashboard or comment is lost, and nothing else is left behind.
  expect all_files() == files_of(found)
  expect output == case.report(found)

  for id, node in found {
    if case.is_new(id) {
      expect permissions_of(folder_path(found, id))
        == permissions_of(folder_path(found, node.parent))
    }

    old_lines = case.old_lines(id)
    expect node.lines.filter(line => line.is_locked) == old_lines.filter(line => line.is_locked)

    if permissions_of("t/{settings_path(found, id)}") is some(permissions) {
      expect permissions == first_permissions(case.permissions_source(id))
    }

    // The only repeats are those that were repeats already, in files that weren't touched.
    for line in node.lines {
      if line.is_locked or line.value != model.value_at(found, node.parent, line.key) { continue }
      expect node.lines == old_lines and not case.is_tidied(id)
      expect line.value == model.value_at(case.before, case.before[id].parent, line.key)
    }

    // Every lift that's due is made, and no other.
    for key in model.keys {
      expect model.value_at(found, id, key) == case.lifted(id, key)
    }

    // A file is only rewritten if it has to be tidied, or would give a wrong value.
    var untouched = copy found
    untouched[id].lines = old_lines
    if model.keys.all(key => model.value_at(untouched, id, key) == case.lifted(id, key)) {
      expect node.lines == old_lines or case.is_tidied(id)
    }

    for dashboard in node.dashboards {
      for key in model.keys {
        expect model.value_at(found, id, key) == case.expected(id, key)
        if case.expected(id, key) != model.value_at(case.before, dashboard.home, key) {
          expect case.moves.contains("inherit")
          expect dashboard.home == id or dashboard.chosen.has(key)
        }
      }
    }
  }
}

// The seeds are listed, since a generated one gets only a few dozen runs in a quick test.
test "random moves match a plain model" with scenarios {
  set_time_limit(120s)
  seed = each(0..1500)
  case = model.random_case(each(TreeKind.all), each(ListKind.all), u64(seed))
  with_machine(() => {
    for path, contents in files_of(case.before) { write_file(path, contents) }
    for id in 0..case.before.size {
      path = "t/{settings_path(case.before, id)}"
      if read_file(path) is not none { set_permissions(path, first_permissions(id)) }
      mode = [0o755, 0o2770, 0o700][id % 3]
      set_permissions(folder_path(case.before, id), Permissions { ..first_permissions(id), mode })
    }

    set_umask([0o077, 0o022, 0][seed % 3])
    at_first = all_files()
    outcome = run_command("move t -", input: case.moves)
    if case.misplaced_inherit() is some(line) {
      noun = if line.dashboard is none { "folder" } else { "dashboard" }
      expect outcome == misplaced_inherit(line.line_number, noun) and all_files() == at_first
    } else if case.breaks_lock() {
      expect outcome.exit_code == 1 and outcome.stderr.contains(" locks ")
      expect all_files() == at_first
    } else if not case.losses().is_empty() {
      expect outcome == lost_settings(case.losses()) and all_files() == at_first
    } else {
      expect outcome.exit_code == 0
      check_against_model(case, outcome.stdout)
    }
  })
}

fn write_case(case: Case) {
  main_host().run_function(() => {
    for id in 0..case.before.size {
      io.make_folders(system.any_path(folder_path(case.before, id)))
    }
  })

  for path, contents in files_of(case.before) { write_file(path, contents) }
}

// Runs a case's list on its tree. Returns the outcome, and what's then in the tree.
fn run_case(case: Case, options: Str) -> (CommandResult, Map<Text, Text>, List<Node>) {
  seen_after(
    () => write_case(case),
    () => {
      outcome = run_command("move t - {options}", input: case.moves)
      (outcome, snapshot(), read_nodes(case))
    },
  )
}

test "pruning matches a plain model, and whatever stays ends as it would have" with scenarios {
  set_time_limit(120s)
  case = model.random_emptying_case(each(TreeKind.all), u64(each(0..1500)))
  (plain, plain_tree, found) = run_case(case, "")
  (outcome, pruned_tree, _) = run_case(case, "--prune")
  if case.is_refused() {
    expect outcome.exit_code == 1 and outcome == plain and pruned_tree == plain_tree
    return
  }

  expect plain == CommandResult { stdout: case.report(found) }
  expect outcome.exit_code == 0 and outcome.stdout == case.report(found, prunes: true)

  var expected = copy plain_tree, kept_count = 0
  for id in 0..found.size {
    path = model.prefix(found, id).trim_suffix("/")
    if case.is_pruned(id) {
      expected.retain((name, _) => name != path and name != "{path}/settings.conf")
    } else if case.is_emptied(id) {
      expect outcome.stderr.contains("rehome: {path} is kept, since {path}/")
      kept_count += 1
    }
  }

  expect pruned_tree == expected and outcome.stderr.lines().size == kept_count
}
