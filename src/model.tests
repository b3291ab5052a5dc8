// A slow, plain model of SPEC.md, with a generator of trees and moves. It uses none of the
// program's code.
import random

pub const keys: List<Text> = ["currency", "filter.a", "filter.b"]

// A value of "" stands for unset.
pub data Line { key: Text, value: Text, is_locked: Bool }

pub data Dashboard {
  name: Text,
  home: Int,  // the node that it began in
  first_name: Text,
  chosen: List<Text> = [],  // the keys that its own moves inherit
  last_line: Int = 0,
}

pub data Node {
  name: Text,
  parent: Int,  // -1 for the top
  lines: List<Line>,
  dashboards: List<Dashboard>,
  has_notes: Bool,          // a file that isn't a dashboard
  comment: Text,            // the first line of its settings file, or ""
  chosen: List<Text> = [],  // the keys that it was told to inherit anew
  is_moved: Bool = false,
  is_old_parent: Bool = false,
}

// A node has the same index before and after, and new ones come last. `reported` has the report's
// line for each line of the list.
pub data Case {
  before: List<Node>,
  after: List<Node>,
  moves: Text,
  reported: List<Text>,
  inherits: List<Inherit>,
}

// A line with `inherit`, and the parent that it gives its node, or one of that node's dashboards.
pub data Inherit { line_number: Int, id: Int, dashboard: Text? = none, parent: Int }

fn Case.is_misplaced(self, line: Inherit) -> Bool {
  name = line.dashboard else return @after[line.id].parent != line.parent
  not @after[line.parent].dashboards.any(each => each.home == line.id and each.first_name == name)
}

// The first line with `inherit` whose node or dashboard ends in another parent.
pub fn Case.misplaced_inherit(self) -> Inherit? {
  @inherits.first_where(line => @is_misplaced(line))
}

// The node, its parent, and so on up to the top.
fn chain(nodes: [Node], id: Int) -> List<Int> {
  if id < 0 { [] } else { [id] + chain(nodes, nodes[id].parent) }
}

// The node's path, with a slash after each name.
pub fn prefix(nodes: [Node], id: Int) -> Text {
  if id == 0 { "" } else { "{prefix(nodes, nodes[id].parent)}{nodes[id].name}/" }
}

pub fn value_at(nodes: [Node], id: Int, key: Str) -> Text {
  if id < 0 { return "" }
  line = nodes[id].lines.first_where(line => line.key == key)
  if line is some(found) { found.value } else { value_at(nodes, nodes[id].parent, key) }
}

fn locks_over(nodes: [Node], id: Int, key: Str) -> List<Line> {
  chain(nodes, id)
    .flat_map(at => nodes[at].lines.filter(line => line.key == key and line.is_locked))
}

pub fn Case.is_new(self, id: Int) -> Bool { id >= @before.size }

pub fn Case.old_lines(self, id: Int) -> List<Line> {
  if @is_new(id) { [] } else { @before[id].lines }
}

pub fn Case.expected(self, id: Int, key: Str) -> Text {
  if id < 0 { return "" }
  node = @after[id]
  if @is_new(id) {
    keepers = node.dashboards.filter(dashboard => not dashboard.chosen.has(key))
    first = keepers.min_by(dashboard => dashboard.last_line) else return @expected(node.parent, key)
    return value_at(@before, first.home, key)
  }

  follows = node.parent == @before[id].parent and not node.lines.any(line => line.key == key)
  if node.chosen.has(key) or follows {
    @expected(node.parent, key)
  } else {
    value_at(@before, id, key)
  }
}

pub fn Case.breaks_lock(self) -> Bool {
  for id in 0..@after.size {
    for key in keys {
      if locks_over(@after, id, key).any(lock => lock.value != @expected(id, key)) { return true }
    }
  }

  false
}

// The refusal's line for each setting that a dashboard keeps, and wouldn't have.
pub fn Case.losses(self) -> List<Text> {
  var found = List<(Int, Text)>()
  for id, node in @after {
    for dashboard in node.dashboards {
      for key in keys {
        (was, now) = (value_at(@before, dashboard.home, key), @expected(id, key))
        if dashboard.home == id or dashboard.chosen.has(key) or was == now { continue }
        path = "{prefix(@before, dashboard.home)}{dashboard.first_name}"
        found.push((dashboard.last_line, "{path}: {key}: {quoted(was)} -> {quoted(now)}"))
      }
    }
  }

  found.sorted().map(((line_number, rest)) => "line {line_number}: {rest}")
}

pub fn children(nodes: [Node], id: Int) -> List<Int> {
  List.filled_by(nodes.size, at => Int(at)).filter(at => nodes[at].parent == id)
}

fn Case.is_carried(self, id: Int) -> Bool { chain(@after, id).any(at => @after[at].is_moved) }

// Where NOTES.md says that lifts are tried.
fn Case.tries_lifts(self, id: Int) -> Bool {
  @is_carried(id)
    or @after[id].is_old_parent
    or children(@after, id).any(child => @after[child].is_moved or @takes_a_lift(child))
}

pub fn Case.takes_a_lift(self, id: Int) -> Bool {
  keys.any(key => @lifted(id, key) != @expected(id, key))
}

// The node's value once the lifts are made.
pub fn Case.lifted(self, id: Int, key: Str) -> Text {
  value = @expected(id, key)
  if id < 0 { return value }
  node = @after[id]
  below = children(@after, id)
  if node.dashboards.size > 0 or below.size < 2 or node.chosen.has(key) { return value }
  if below.any(child => not locks_over(@after, child, key).is_empty()) { return value }
  if node.lines.any(line => line.key == key) and value != @expected(node.parent, key) {
    return value
  }

  shared = @lifted(below[0], key)
  is_shared = below.all(child => @lifted(child, key) == shared)
  if shared != value and is_shared and @tries_lifts(id) { shared } else { value }
}

// Whether the node has to be rid of overrides that repeat, even if it needs no other change.
pub fn Case.is_tidied(self, id: Int) -> Bool {
  @is_carried(id) or (id > 0 and @takes_a_lift(@after[id].parent))
}

pub fn format(lines: [Line]) -> Text {
  lines
    .map(line => {
      lock = if line.is_locked { "lock " } else { "" }
      if line.value == "" {
        "{lock}unset {line.key}\n"
      } else {
        "{lock}{line.key} = {line.value}\n"
      }
    })
    .join("")
}

// All that the node's settings file holds, or "" if it has none.
pub fn file_text(nodes: [Node], id: Int) -> Text {
  nodes[id].comment + (if id == 0 { "root\n" } else { "" }) + format(nodes[id].lines)
}

// The node whose old file's permissions this node's file should have.
pub fn Case.permissions_source(self, id: Int) -> Int {
  if @is_new(id) { return @permissions_source(@after[id].parent) }
  chain(@before, id).first_where(at => file_text(@before, at) != "")
    else panic("the top has a file")
}

// Lists the lines that are only among `these`, in the order of their keys.
fn difference(sign: Str, these: [Line], others: [Line]) -> Text {
  only = these.filter(line => not others.has(line)).sorted_by(line => line.key[..])
  only.map(line => "  {sign} {format([line])}").join("")
}

fn quoted(value: Str) -> Text {
  if value == "" { "unset" } else { "\"{value}\"" }
}

fn counted(count: Int, noun: Str) -> Text {
  if count == 1 { "1 {noun}" } else { "{count} {noun}s" }
}

pub fn Case.is_emptied(self, id: Int) -> Bool {
  if id == 0 or @is_new(id) or @after[id].is_moved { return false }
  held_something = @before[id].dashboards.size > 0 or children(@before, id).size > 0
  held_something
    and @after[id].dashboards.is_empty()
    and children(@after, id).all(child => @is_pruned(child))
}

pub fn Case.is_pruned(self, id: Int) -> Bool {
  node = @after[id]
  @is_emptied(id)
    and not node.has_notes
    and node.comment == ""
    and not node.lines.any(line => line.is_locked)
}

// The report that's due if the moves have turned the tree into `found`, before any pruning.
pub fn Case.report(self, take found: List<Node>, prunes: Bool = false) -> Text {
  var emptied = "", files = List<Text>(), dashboards = List<Text>()
  for id in List.filled_by(found.size, at => Int(at)).sorted_by(at => prefix(found, at)) {
    if prunes and @is_emptied(id) {
      verb = if @is_pruned(id) { "prune" } else { "keep" }
      emptied.add("{verb} {prefix(found, id).trim_suffix("/")}\n")
      if @is_pruned(id) { found[id].lines = [] }  // No dashboard is below it.
    }

    (was, now) = (if @is_new(id) { "" } else { file_text(@before, id) }, file_text(found, id))
    if now != was {
      verb = if was == "" { "create" } else if now == "" { "remove" } else { "edit" }
      removed = difference("-", @old_lines(id), found[id].lines)
      added = difference("+", found[id].lines, @old_lines(id))
      files.push("{verb} {prefix(found, id)}settings.conf\n{removed}{added}")
    }

    for dashboard in found[id].dashboards.sorted_by(each => each.name[..]) {
      var changed = ""
      for key in keys {
        (old_value, new_value) = (value_at(@before, dashboard.home, key), value_at(found, id, key))
        if old_value == new_value { continue }
        changed.add("  {key}: {quoted(old_value)} -> {quoted(new_value)}\n")
      }

      if changed != "" {
        dashboards.push("inherit {prefix(found, id)}{dashboard.name}\n{changed}")
      }
    }
  }

  move_count = @reported.count(line => line.starts_with("move "))
  @reported.join("")
    + emptied
    + files.join("")
    + dashboards.join("")
    + "{counted(move_count, "move")}, {counted(files.size, "settings file")} touched, "
    + "{counted(dashboards.size, "dashboard")} changed\n"
}

pub fn parse(text: Str) -> List<Line> {
  text.lines().filter(line => line != "root" and not line.starts_with("#")).map(line => {
    is_locked = line.starts_with("lock ")
    match line.trim_prefix("lock ").words().list() {
      ["unset", key] => Line { key, value: "", is_locked }
      [key, "=", value] => Line { key, value, is_locked }
      else => panic("the program wrote a line that the model can't read")
    }
  })
}

const values: List<Text> = ["", "1", "1", "2"]

fn random_node(
  edit rng: random.Rng,
  id: Int,
  parent: Int,
  lines: List<Line>,
  has_dashboards: Bool,
) -> Node {
  count = if has_dashboards { 1 + rng.below(3) } else { 0 }
  dashboards = List.filled_by(count, at => {
    name = "d{at}.dashboard"
    Dashboard { name, home: id, first_name: name }
  })

  comment = if rng.below(4) == 0 { "# About n{id}\n" } else { "" }
  Node { name: "n{id}", parent, lines, dashboards, has_notes: not has_dashboards, comment }
}

fn random_tree(edit rng: random.Rng) -> List<Node> {
  var nodes = List<Node>()
  for id in 0..3 + rng.below(8) {
    parent = if id == 0 { -1 } else { rng.below(min(id, 4)) }
    var lines = List<Line>()
    for key in keys {
      if rng.below(2) == 0 { continue }
      value = locks_over(nodes, parent, key).first()?.value else values[rng.below(values.size)]
      lines.push(Line { key, value, is_locked: rng.below(12) == 0 })
    }

    has_dashboards = id > 3 or rng.below(3) == 0
    nodes.push(random_node(edit rng, id, parent, lines, has_dashboards))
  }

  nodes
}

// Any tree seldom has siblings that agree. In this kind, most of the leaves do.
fn random_agreeing_tree(edit rng: random.Rng) -> List<Node> {
  usual = keys.map(_ => values[rng.below(values.size)])
  inner_count = 2 + rng.below(3)
  var nodes = List<Node>()
  for id in 0..inner_count + 3 + rng.below(7) {
    parent = if id == 0 { -1 } else { rng.below(min(id, inner_count)) }
    is_leaf = id >= inner_count
    var lines = List<Line>()
    for index, key in keys {
      if not is_leaf and rng.below(4) > 0 { continue }
      wish = if is_leaf and rng.below(12) > 0 {
        usual[index]
      } else {
        values[rng.below(values.size)]
      }

      value = locks_over(nodes, parent, key).first()?.value else wish
      lines.push(Line { key, value, is_locked: rng.below(30) == 0 })
    }

    has_dashboards = is_leaf or rng.below(8) == 0
    nodes.push(random_node(edit rng, id, parent, lines, has_dashboards))
  }

  nodes
}

pub type TreeKind = mixed | agreeing

const choices: List<(Text, List<Text>)> = [
  (" inherit currency", ["currency"]),
  (" inherit filter.*", ["filter.a", "filter.b"]),
  (" inherit *", keys),
]

// Adds a move to the list, with `inherit` one time in `odds`. Returns the keys that it inherits.
fn Case.add_move(edit self, edit rng: random.Rng, from: Str, to: Str, odds: Int) -> List<Text> {
  (words, chosen) = choices[rng.below(choices.size)]
  is_known = @before.any(node => node.lines.any(line => chosen.has(line.key)))
  inherits = is_known and rng.below(odds) == 0
  @moves.add("{from} -> {to}{if inherits { words } else { "" }}\n")
  @reported.push("move {from.trim_suffix("/")} -> {to}\n")
  if inherits { chosen } else { [] }
}

fn Case.move_folder(edit self, edit rng: random.Rng, name: Text) {
  id = 1 + rng.below(@before.size - 1)
  parent = rng.below(@after.size)
  if chain(@after, parent).has(id) { return }

  chosen = @add_move(edit rng, prefix(@after, id), "{prefix(@after, parent)}{name}", odds: 3)
  @after[@after[id].parent].is_old_parent = true
  @after[id].is_moved = true
  (@after[id].parent, @after[id].name) = (parent, name)
  @after[id].chosen.extend(chosen)
  if not chosen.is_empty() {
    @inherits.push(Inherit { line_number: @reported.size, id, parent })
  }
}

// New folders are likelier than the others to be chosen.
fn Case.random_parent(self, edit rng: random.Rng) -> Int {
  first = if @after.size > @before.size and rng.below(3) > 0 { @before.size } else { 0 }
  first + rng.below(@after.size - first)
}

fn Case.make_folder(edit self, edit rng: random.Rng, name: Text) {
  parent = rng.below(@after.size)
  line = "new {prefix(@after, parent)}{name}\n"
  @moves.add(line)
  @reported.push(line)
  @after.push(Node {
    name,
    parent,
    lines: [],
    dashboards: [],
    has_notes: false,
    comment: "",
    is_moved: true,
  })
}

fn Case.move_dashboard(edit self, edit rng: random.Rng, name: Text) {
  holders = List.filled_by(@after.size, at => Int(at)).filter(at => @after[at].dashboards.size > 0)
  if holders.is_empty() { return }

  id = holders[rng.below(holders.size)]
  var dashboard = @after[id].dashboards.remove(rng.below(@after[id].dashboards.size))
  parent = if rng.below(8) == 0 { dashboard.home } else { @random_parent(edit rng) }
  (from, to) = ("{prefix(@after, id)}{dashboard.name}", "{prefix(@after, parent)}{name}")
  chosen = @add_move(edit rng, from, to, odds: 2)
  (dashboard.name, dashboard.last_line) = (name, @reported.size)
  dashboard.chosen.extend(chosen)
  if not chosen.is_empty() {
    @inherits.push(Inherit {
      line_number: @reported.size,
      id: dashboard.home,
      dashboard: dashboard.first_name,
      parent,
    })
  }

  @after[id].is_old_parent = true
  @after[parent].dashboards.push(dashboard)
}

pub type ListKind = only_folders | regrouping

fn random_tree_of(edit rng: random.Rng, kind: TreeKind) -> List<Node> {
  match kind {
    :mixed => random_tree(edit rng)
    :agreeing => random_agreeing_tree(edit rng)
  }
}

pub fn random_case(kind: TreeKind, list: ListKind, seed: u64) -> Case {
  var rng = random.new(seed)
  before = random_tree_of(edit rng, kind)
  var case = Case { before, after: before, moves: "", reported: [], inherits: [] }
  if list is :only_folders {
    for turn in 0..1 + rng.below(4) { case.move_folder(edit rng, "m{turn}") }
    return case
  }

  for turn in 0..2 + rng.below(7) {
    match rng.below(turn + 3) {
      0 | 1 => case.make_folder(edit rng, "m{turn}")
      3 | 7 => case.move_folder(edit rng, "m{turn}")
      else =>
        case.move_dashboard(edit rng, "{if turn % 2 == 0 { "a" } else { "z" }}{turn}.dashboard")
    }
  }

  case
}

// In these, few folders have notes or a second dashboard, so that many are pruned.
pub fn random_emptying_case(kind: TreeKind, seed: u64) -> Case {
  var rng = random.new(seed)
  var before = random_tree_of(edit rng, kind)
  for edit node in before {
    node.has_notes = rng.below(8) == 0
    node.dashboards.truncate(1)
  }

  var case = Case { before, after: before, moves: "", reported: [], inherits: [] }
  for turn in 0..2 + rng.below(7) {
    match rng.below(turn + 1) {
      0 => case.make_folder(edit rng, "m{turn}")
      2 => case.move_folder(edit rng, "m{turn}")
      else => case.move_dashboard(edit rng, "a{turn}.dashboard")
    }
  }

  case
}

pub fn Case.is_refused(self) -> Bool {
  @misplaced_inherit() is not none or @breaks_lock() or not @losses().is_empty()
}

test "the cases that empty folders have some that are kept, nested and carried along" {
  var kept = 0, nested = 0, carried = 0
  for seed in 0..1500 {
    case = random_emptying_case(:agreeing, u64(seed))
    if case.is_refused() { continue }
    for id, node in case.after {
      if case.is_emptied(id) and not case.is_pruned(id) { kept += 1 }
      if not case.is_pruned(id) { continue }
      if case.is_pruned(node.parent) { nested += 1 }
      if case.is_carried(id) { carried += 1 }
    }
  }

  expect kept >= 200 and nested >= 15 and carried >= 15
}

// A comparison on cases in which no lift is due would say nothing about lifts.
test "the cases have lifts from many siblings, and lifts that rise" {
  var wide = 0, rising = 0
  for seed in 0..300 {
    case = random_case(:agreeing, :only_folders, u64(seed))
    if case.breaks_lock() or case.misplaced_inherit() is not none { continue }
    for id, node in case.after {
      if not case.takes_a_lift(id) { continue }
      if children(case.after, id).size >= 3 { wide += 1 }
      if id > 0 and case.takes_a_lift(node.parent) { rising += 1 }
    }
  }

  expect wide >= 50 and rising >= 20
}

test "the cases that regroup have refusals, shared new folders and lifts" {
  var refused = 0, shared = 0, lifts = 0
  for seed in 0..1500 {
    case = random_case(:agreeing, :regrouping, u64(seed))
    if case.breaks_lock() or case.misplaced_inherit() is not none { continue }
    if not case.losses().is_empty() {
      refused += 1
      continue
    }

    for id, node in case.after {
      if case.is_new(id) and node.dashboards.size >= 2 { shared += 1 }
      if case.takes_a_lift(id) { lifts += 1 }
    }
  }

  expect refused >= 100 and shared >= 100 and lifts >= 100
}
