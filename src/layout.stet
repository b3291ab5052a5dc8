// Works out where each folder ends up after a list of moves. No setting is changed here.
import ./disk
import ./moves { BadMove, Move }
import ./settings_file
import ./tree { Folder, Id, Tree }

// What the moves did to one folder.
pub data History {
  origin: Id,  // its Id before the moves
  is_moved: Bool = false,
  has_lost_child: Bool = false,
  inherit: List<Text> = [],  // the patterns from all of its moves
}

pub fn History.inherits_anew(self, key: Str) -> Bool {
  claim never panics
  claim if @inherit.is_empty() { not result }

  @inherit.any(pattern => moves.matches(pattern, key))
}

// The folders in their new places, each with its old settings and its history.
pub data Layout { shape: Tree, histories: List<History> } where histories.size == shape.folders.size

// Whether each folder has the settings and dashboards that its origin has in `before`.
pub fn Layout.comes_from(self, before: Tree) -> Bool {
  every id, folder in @shape.folders {
    before.folders.get(@histories[id].origin) is some(was)
      and folder.settings == was.settings
      and folder.dashboards == was.dashboards
  }
}

// Marks each folder that was moved, or that's below one that was.
pub fn Layout.carried(self) -> List<Bool> {
  var carried = List<Bool>()
  for id, folder in @shape.folders {
    carried.push(@histories[id].is_moved or (folder.parent is some(parent) and carried[parent]))
  }

  carried
}

// The tree partway through the moves. Folders keep their old Ids, so a parent may come after its
// child.
type Draft { folders: List<Folder>, histories: List<History>, by_name: Map<(Id, Text), Id> }

fn Draft.new(before: Tree) -> Draft {
  var by_name = Map<(Id, Text), Id>()
  for id, folder in before.folders {
    if folder.parent is some(parent) { by_name[(parent, folder.name)] = id }
  }

  histories = List.filled_by(before.folders.size, id => History { origin: id })
  Draft { folders: before.folders, histories, by_name }
}

fn Draft.find(self, path: Str) -> Id? {
  var at = tree.top
  if path.is_empty() { return at }
  for name in path.split('/') { at = try @by_name.get((at, Text(name))) }
  at
}

fn Draft.is_taken(self, parent: Id, name: Text) -> Bool {
  folder = @folders[parent]
  @by_name.has((parent, name)) or folder.dashboards.has(name) or folder.other_names.has(name)
}

fn refusal(move: Move, message: Text) -> BadMove {
  BadMove { line_number: move.line_number, message }
}

fn Draft.apply(edit self, move: Move) {
  (parent_path, name) = moves.split_path(move.to)
  id = @find(move.from) else fail refusal(move, "there's no folder {move.from}")
  parent = @find(parent_path) else fail refusal(move, "there's no folder {parent_path}")
  if move.to.starts_with("{move.from}/") {
    fail refusal(move, "{move.from} can't go inside itself")
  }

  if name == settings_file.name or disk.is_skipped(name) {
    fail refusal(move, "the name {name} is reserved")
  }

  if @is_taken(parent, name) { fail refusal(move, "{move.to} already exists") }

  old_parent = @folders[id].parent else panic("a move's path never names the top")
  @by_name.swap_remove((old_parent, @folders[id].name))
  @by_name[(parent, Text(name))] = id
  @folders[id].parent = parent
  @folders[id].name = name
  @histories[old_parent].has_lost_child = true
  @histories[id].is_moved = true
  @histories[id].inherit.extend(move.inherit)
}

// Numbers the folders again, in the order of their paths.
fn Draft.finish(self) -> Layout {
  var children = List.filled(@folders.size, List<Id>())
  for (parent, _), id in @by_name { children[parent].push(id) }

  var folders = List<Folder>(), histories = List<History>()
  var unplaced: List<(Id, Id?)> = [(tree.top, none)]
  while unplaced.pop() is some((id, parent)) {
    for _, child in reverse children[id].sorted_by(child => @folders[child].name[..]) {
      unplaced.push((child, folders.size))
    }

    folders.push(Folder { ..@folders[id], parent })
    histories.push(@histories[id])
  }

  Layout { shape: Tree { folders }, histories }
}

// A misspelled key would otherwise be ignored, and the one that was meant would keep its value.
fn check_inherited_keys(before: Tree, list: [Move]) {
  var known = Set<Text>()
  for folder in before.folders {
    for key, _ in folder.settings { known.add(key) }
  }

  for move in list {
    for pattern in move.inherit {
      if pattern == "*" or known.has(pattern) { continue }
      if not known.any(key => moves.matches(pattern, key)) {
        fail refusal(move, "no settings file mentions {pattern}")
      }
    }
  }
}

pub fn arrange(before: Tree, list: [Move]) -> Layout {
  check_inherited_keys(before, list)
  var draft = Draft.new(before)
  for move in list { draft.apply(move) }
  draft.finish()
}
