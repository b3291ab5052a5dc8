// Works out where each folder and dashboard ends up after a list of moves. No setting is changed
// here.
import ./disk
import ./moves { BadMove, Move }
import ./settings_file
import ./tree { Folder, Id, Route, Tree, route }

// A name in a folder, which goes by its origin.
pub data Place { folder: Id, name: Text }

// What the moves did to a dashboard that they name.
pub data Trip {
  start: Place,
  inherit: List<Text>,  // the patterns from all of its moves
  line_number: Int,     // of its last move
}

pub fn Trip.keeps(self, key: Str) -> Bool {
  claim never panics
  claim result == every pattern in @inherit { not moves.matches(pattern, key) }

  not @inherit.any(pattern => moves.matches(pattern, key))
}

// What the moves did to one folder.
pub data History {
  origin: Id,  // its Id before the moves. New folders are numbered on from the last of those.
  made_by: Size? = none,  // for a new folder, where its line is in the list
  is_moved: Bool = false,  // a new folder counts as moved to its place
  has_lost_child: Bool = false,  // a subfolder or a dashboard
  inherit: List<Text> = [],  // the patterns from all of its moves
  arrivals: Map<Text, Trip> = Map(),  // those of its dashboards that were moved, by their new names
}

// Where the folder's dashboard `name` was before the moves.
pub fn History.start_of(self, name: Text) -> Place {
  if @arrivals.get(name) is some(trip) { trip.start } else { Place { folder: @origin, name } }
}

// The dashboards that were moved into the folder, in the order of their last moves.
pub fn History.trips(self) -> List<Trip> {
  claim never panics
  claim every _, trip in @arrivals { result.has(trip) }
  claim every trip in result {
    any _, arrival in @arrivals { arrival == trip }
  }

  claim every later in 0..result.size {
    every earlier in 0..later { result[earlier].line_number <= result[later].line_number }
  }

  @arrivals.values().sorted_by(trip => trip.line_number)
}

pub fn History.is_new(self) -> Bool { @made_by is not none }

pub fn History.inherits_anew(self, key: Str) -> Bool {
  claim never panics
  claim if @inherit.is_empty() { not result }
  claim result == any pattern in @inherit { moves.matches(pattern, key) }

  @inherit.any(pattern => moves.matches(pattern, key))
}

// The folders in their new places, each with its old settings and its history.
pub data Layout { shape: Tree, histories: List<History> } where histories.size == shape.folders.size

// Whether each folder has the settings that its origin has in `before`, or none if it's new, and
// each dashboard is the one that was at its start.
pub spec fn Layout.comes_from(self, before: Tree) -> Bool {
  every id, folder in @shape.folders { @histories[id].explains(folder, before) }
}

pub spec fn History.explains(self, folder: Folder, before: Tree) -> Bool {
  (if before.folders.get(@origin) is some(was) {
    not @is_new() and folder.settings == was.settings and folder.text == was.text
  } else {
    @is_new() and folder.settings.is_empty() and folder.text is none
  })
    and (every name, _ in @arrivals { folder.dashboards.has(name) })
    and every name, dashboard in folder.dashboards {
      start = @start_of(name)
      before.folders.get(start.folder) is some(home)
        and home.dashboards.get(start.name) == dashboard
    }
}

// Whether each of the `count` folders, old and new, is here just once, and no other is.
pub spec fn Layout.has_each_once(self, count: Int) -> Bool {
  every origin: Id {
    @histories.map(history => history.origin).count_of(origin) == if origin < count { 1 } else { 0 }
  }
}

// Whether folder `id` was moved, or is below one that was.
pub spec fn Layout.is_carried(self, id: Int) -> Bool {
  decreases id

  folder = @shape.folders.get(id) else return false
  @histories[id].is_moved or (folder.parent is some(parent) and @is_carried(parent))
}

pub fn Layout.carried(self) -> List<Bool> {
  claim result.size == @histories.size
  claim every id in 0..result.size { result[id] == @is_carried(id) }

  var carried = List<Bool>()
  for id, folder in @shape.folders {
    carried.push(@histories[id].is_moved or (folder.parent is some(parent) and carried[parent]))
  }

  carried
}

// Where a folder at `at` is after one move. This is what `mv` does to a path.
pub spec fn rerouted(at: Route, move: Move) -> Route {
  path = move.from else return at
  from = path.parts('/')
  if from.is_prefix_of(at) { move.to.parts('/') + at[from.size..] } else { at }
}

// Where the folder that began at `start` is after all of these moves.
pub spec fn route_after(start: Route, list: [Move]) -> Route {
  move = list.last() else return start
  rerouted(route_after(start, list[..list.size - 1]), move)
}

// The moves that name the folder that began at `start`, wherever it is by then.
pub spec fn moves_of(start: Route, list: [Move]) -> [Move] {
  move = list.last() else return []
  earlier = list[..list.size - 1]
  moves_of(start, earlier) + if names(move, route_after(start, earlier)) { [move] } else { [] }
}

// Whether one of the moves names a subfolder or a dashboard of that folder.
pub spec fn loses_child(start: Route, list: [Move]) -> Bool {
  move = list.last() else return false
  earlier = list[..list.size - 1]
  loses_child(start, earlier) or takes_from(move, route_after(start, earlier))
}

pub spec fn names(move: Move, at: Route) -> Bool {
  move.from is some(path) and path.parts('/') == at
}

// Whether a move names something that's directly in the folder at `at`.
pub spec fn takes_from(move: Move, at: Route) -> Bool {
  path = move.from else return false
  from = path.parts('/')
  from[..from.size - 1] == at
}

// Whether this is just what the moves did to the folder that began at `start`.
pub spec fn History.records(self, start: Route, list: [Move]) -> Bool {
  @inherit == moves_of(start, list).flat_map(move => move.inherit)
    and @is_moved == (moves_of(start, list).size > 0)
    and @has_lost_child == loses_child(start, list)
}

// Whether this is a folder that a line makes and no other moves, and they leave it at `end`.
pub spec fn History.records_new(self, end: Route, list: [Move]) -> Bool {
  at = @made_by else return false
  line = list.get(at) else return false
  (start, later) = (line.to.parts('/'), list[at + 1..])
  line.from is none
    and end == route_after(start, later)
    and moves_of(start, later).size == 0
    and @inherit.is_empty()
    and @is_moved
    and @has_lost_child == loses_child(start, later)
}

// Whether what move `at` names is in the parent that it gives it, once the later moves
// have been made.
pub spec fn stays_in_parent(list: [Move], at: Int) -> Bool {
  move = list.get(at) else return false
  (to, later) = (move.to.parts('/'), list[at + 1..])
  end = route_after(to, later)
  end.size > 0 and end[..end.size - 1] == route_after(to[..to.size - 1], later)
}

// The tree partway through the moves. Folders keep their old Ids, so a parent may come after its
// child.
type Draft {
  folders: List<Folder>,
  histories: List<History>,
  by_name: Map<(Id, Text), Id>,
  whereabouts: Map<Place, Place>,  // of the dashboards that have moved, by where they started
  routes: ProofOnly<List<Route>>,  // where each folder is now
}
  claim @folders.size > 0
  claim @folders.size == @histories.size == @routes.size
  claim every id, history in @histories { history.origin == id }
  claim @folders[0].parent is none and @routes[0] == []
  // Each route is longer than its parent's, so there's no cycle.
  claim every id in 1..@folders.size {
    @folders[id].parent is some(parent)
      and parent < @folders.size
      and @routes[id] == @routes[parent] + [@folders[id].name.bytes]
      and @by_name.get((parent, @folders[id].name)) == id
  }
  claim every key, id in @by_name {
    id < @folders.size and @folders[id].parent == key.0 and @folders[id].name == key.1
  }

fn Draft.new(before: Tree) -> Draft {
  claim identical(result.folders, before.folders)
  claim every id in 0..before.folders.size {
    result.histories[id] == History { origin: id } and result.routes[id] == route(before, id)
  }

  if before.folders.is_empty() { panic("a tree has a top") }
  var by_name = Map<(Id, Text), Id>()
  for id, folder in before.folders {
    if id == tree.top { continue }
    parent = folder.parent else panic("a tree has only one top")
    if by_name.put((parent, folder.name), id) is not none { panic("no two folders share a path") }
  }

  histories = List.filled_by(before.folders.size, id => History { origin: id })
  spec routes = range_list(0, before.folders.size).map(id => route(before, id))
  Draft {
    folders: before.folders,
    histories,
    by_name,
    whereabouts: Map(),
    routes: proof_only(routes),
  }
}

fn Draft.find(self, path: [Str]) -> Id? {
  claim if result is some(id) { id < @folders.size and @routes[id] == path }

  var at = tree.top
  for name in path { at = try @by_name.get((at, Text(name))) }

  at
}

fn Draft.is_taken(self, parent: Id, name: Text) -> Bool {
  folder = @folders[parent]
  @by_name.has((parent, name)) or folder.dashboards.has(name) or folder.other_names.has(name)
}

fn refusal(move: Move, message: Text) -> BadMove {
  BadMove { line_number: move.line_number, message }
}

// A path names only one folder.
proof fn routes_differ(draft: Draft, a: Id, b: Id) {
  require a < draft.folders.size and b < draft.folders.size
  require draft.routes[a] == draft.routes[b]
  claim a == b
  decreases draft.routes[a].size

  if draft.folders[a].parent is some(above_a) and draft.folders[b].parent is some(above_b) {
    routes_differ(draft, above_a, above_b)
  }
}

// A dashboard goes by where it started.
type Item = folder(Id) | dashboard(Place)

// What a move names, and the parent that it gives it.
data Placement { item: Item, parent: Id }

spec fn Draft.route_of(self, item: Item) -> Route? {
  match item {
    :folder(id) => @routes.get(id)
    :dashboard(start) => {
      place = @whereabouts.get(start) else return none
      above = @routes.get(place.folder) else return none
      above + [place.name.bytes]
    }
  }
}

// Whether those two are where the `later` moves would take them from the end of `move`.
spec fn Draft.tracks(self, placed: Placement, move: Move, later: [Move]) -> Bool {
  to = move.to.parts('/')
  @route_of(placed.item) == route_after(to, later)
    and @routes.get(placed.parent) == route_after(to[..to.size - 1], later)
}

// Returns the place that a line puts something in, which has to be free.
fn Draft.destination(self, move: Move) -> Place {
  claim if succeeds {
    result.folder < @folders.size
      and @routes[result.folder] + [result.name.bytes] == move.to.parts('/')
      and not @is_taken(result.folder, result.name)
  }

  to = move.to.split('/').list()
  (above, name) = (to[..to.size - 1], to[to.size - 1])
  parent = @find(above) else fail refusal(move, "there's no folder {above.join("/")}")
  if move.from is some(path) and above.starts_with(path.split('/').list()) {
    fail refusal(move, "{path} can't go inside itself")
  }

  if name == settings_file.name or disk.is_skipped(name) {
    fail refusal(move, "the name {name} is reserved")
  }

  if @is_taken(parent, name) { fail refusal(move, "{move.to} already exists") }
  Place { folder: parent, name }
}

fn Draft.make_folder(edit self, line: Move, at: Size) -> Placement {
  Place { folder: parent, name } = @destination(line)
  id = @folders.size
  @by_name[(parent, name)] = id
  @routes = proof_only(@routes + [@routes[parent] + [name.bytes]])
  @histories.push(History { origin: id, made_by: at, is_moved: true })
  @folders.push(Folder {
    name,
    parent,
    settings: Map(),
    text: none,
    dashboards: Frozen.of(Map()),
    other_names: [],
  })

  Placement { item: :folder(id), parent }
}

fn Draft.move_folder(edit self, move: Move, id: Id) -> Placement {
  claim if succeeds { @tracks(result, move, []) }
  claim @folders.size == (old @folders).size
  claim every each, now in @folders {
    identical(now.settings, (old @folders)[each].settings)
      and now.dashboards == (old @folders)[each].dashboards
  }

  claim if succeeds {
    every each in 0..@folders.size { @routes[each] == rerouted((old @routes)[each], move) }
  }

  claim if succeeds {
    every each, now in @histories {
      was = (old @histories)[each]
      is_named = names(move, (old @routes)[each])
      now.inherit == (if is_named { was.inherit + move.inherit } else { was.inherit })
        and now.is_moved == (was.is_moved or is_named)
        and now.has_lost_child == (was.has_lost_child or takes_from(move, (old @routes)[each]))
    }
  }

  Place { folder: parent, name } = @destination(move)
  prove every other in 0..@folders.size {
    if @routes[other] == @routes[id] { other == id }
  } by {
    routes_differ(self, other, id)
  }

  old_parent = @folders[id].parent else panic("a move's path never names the top")
  prove every other in 0..@folders.size {
    if @routes[other] == @routes[old_parent] { other == old_parent }
  } by {
    routes_differ(self, other, old_parent)
  }

  @by_name.swap_remove((old_parent, @folders[id].name))
  @by_name[(parent, name)] = id
  @folders[id].parent = parent
  @folders[id].name = name
  @histories[old_parent].has_lost_child = true
  @histories[id].is_moved = true
  @histories[id].inherit.extend(move.inherit)
  @routes = proof_only(@routes.map(at => rerouted(at, move)))
  Placement { item: :folder(id), parent }
}

fn Draft.move_dashboard(edit self, move: Move, from: Place) -> Placement {
  to = @destination(move)
  dashboard = @folders[from.folder].dashboards[from.name]
  if dashboard is :file and not disk.is_dashboard_name(to.name) {
    fail refusal(move, "a dashboard's new name has to end in .dashboard")
  }

  start = @histories[from.folder].start_of(from.name)
  earlier = @histories[from.folder].arrivals.swap_remove(from.name)
  inherit = (earlier?.inherit else []) + move.inherit
  @histories[to.folder].arrivals[to.name] = Trip { start, inherit, line_number: move.line_number }
  @histories[from.folder].has_lost_child = true
  _ = @folders[from.folder].dashboards.edit_value(all => all.swap_remove(from.name))
  @folders[to.folder].dashboards.edit_value(all => { all[to.name] = dashboard })
  @whereabouts[start] = to
  Placement { item: :dashboard(start), parent: to.folder }
}

// Makes the line of the list that's at position `at`.
fn Draft.apply(edit self, move: Move, at: Size) -> Placement {
  path = move.from else return @make_folder(move, at)
  from = path.split('/').list()
  name = Text(from[from.size - 1])
  noun = if disk.is_dashboard_name(name) { "dashboard" } else { "folder" }
  missing = refusal(move, "there's no {noun} {path}")
  parent = @find(from[..from.size - 1]) else fail missing
  subfolder = @by_name.get((parent, name))
  if @folders[parent].dashboards.has(name) {
    if subfolder is not none { panic("a folder and a dashboard never share a path") }
    return @move_dashboard(move, Place { folder: parent, name })
  }

  id = subfolder else fail missing
  if @histories[id].is_new() {
    fail refusal(move, "{path} is a new folder, so make it where it's to end up")
  }

  @move_folder(move, id)
}

// Whether `id` is the top, or has its parent among `listed`.
spec fn is_reached(folders: [Folder], listed: [Id], id: Int) -> Bool {
  folder = folders.get(id) else return false
  if folder.parent is some(parent) { listed.has(parent) } else { true }
}

proof fn all_are_listed(draft: Draft, listed: [Id], id: Id) {
  require id < draft.folders.size
  require every each: Id {
    if is_reached(draft.folders, listed, each) { listed.has(each) }
  }

  claim listed.has(id)
  decreases draft.routes[id].size

  if draft.folders[id].parent is some(parent) { all_are_listed(draft, listed, parent) }
}

// Lists the folders in the order of their paths.
fn Draft.in_order(self) -> List<Id> {
  claim every id: Id {
    result.count_of(id) == if id < @folders.size { 1 } else { 0 }
  }

  claim every at, id in result { is_reached(@folders, result[..at], id) }

  children = tree.children_of(@folders)
  var listed = List<Id>(), waiting: List<Id> = [tree.top]
  while waiting.pop() is some(id) {
    // A folder is listed or waiting, just once, as soon as its parent is listed.
    invariant every each: Id {
      listed.count_of(each) + waiting.count_of(each)
        == if is_reached(@folders, listed, each) { 1 } else { 0 }
    }

    invariant every at, each in listed { is_reached(@folders, listed[..at], each) }

    prove is_reached(@folders, listed, id) and not listed.has(id)
    next = children[id].sorted_by(child => @folders[child].name[..]).reversed()
    prove every each: Id { next.count_of(each) == children[id].count_of(each) }
    prove every each: Id {
      is_reached(@folders, listed + [id], each)
        == (is_reached(@folders, listed, each) or tree.is_child(@folders, each, id))
    }

    waiting.append(next)
    listed.push(id)
  }

  prove every id in 0..@folders.size { listed.has(id) } by { all_are_listed(self, listed, id) }
  listed
}

// Whether folder `id` among `folders` is its origin in `draft`, with its parent's new Id.
spec fn is_renumbered(draft: Draft, folders: [Folder], histories: [History], id: Int) -> Bool {
  now = folders.get(id) else return false
  history = histories.get(id) else return false
  was = draft.folders.get(history.origin) else return false
  identical(now, Folder { ..was, parent: now.parent })
    and history == draft.histories[history.origin]
    and if now.parent is some(parent) {
      parent < id and was.parent == histories[parent].origin
    } else {
      was.parent is none
    }
}

proof fn route_is_kept(draft: Draft, moved: Layout, id: Id) {
  require id < moved.histories.size
  require every each in 0..moved.histories.size {
    is_renumbered(draft, moved.shape.folders, moved.histories, each)
  }

  claim route(moved.shape, id) == draft.routes[moved.histories[id].origin]
  decreases id

  if moved.shape.folders[id].parent is some(parent) { route_is_kept(draft, moved, parent) }
}

// Numbers the folders again, in the order of their paths.
fn Draft.finish(self) -> Layout {
  claim result.has_each_once(@folders.size)
  claim every id, history in result.histories {
    is_renumbered(self, result.shape.folders, result.histories, id)
      and route(result.shape, id) == @routes[history.origin]
  }

  order = @in_order()
  var new_ids = List.filled(@folders.size, tree.top)
  var folders = List<Folder>(), histories = List<History>()
  for new_id, id in order {
    invariant folders.size == new_id and histories.size == new_id and new_ids.size == @folders.size
    invariant histories.map(history => history.origin) == order[..new_id]
    invariant every done in order[..new_id] {
      new_ids[done] < new_id and order[new_ids[done]] == done
    }

    parent = @folders[id].parent.map(old_id => new_ids[old_id])
    folders.push(Folder { ..@folders[id], parent })
    histories.push(@histories[id])
    new_ids[id] = new_id
  }

  moved = Layout { shape: Tree { folders }, histories }
  prove every id, history in moved.histories {
    route(moved.shape, id) == @routes[history.origin]
  } by {
    route_is_kept(self, moved, id)
  }

  moved
}

// A misspelled key would otherwise be ignored, and the one that was meant would keep its value.
fn check_inherited_keys(before: Tree, list: [Move]) {
  var known = Set<Text>()
  for folder in before.folders {
    for key, _ in folder.settings { known.add(key) }
  }

  for move in list {
    for pattern in move.inherit {
      if pattern == "*" or known.has(pattern) { continue }
      if not known.any(key => moves.matches(pattern, key)) {
        fail refusal(move, "no settings file mentions {pattern}")
      }
    }
  }
}

// What moves inherits from the parent that it ends in, so that has to be the one that the user
// named.
fn Draft.check_parents(self, list: [Move], placements: [Placement]) {
  proved require placements.size == list.size
  proved require every at, placed in placements { @tracks(placed, list[at], list[at + 1..]) }
  claim if succeeds {
    every at, move in list { move.inherit.is_empty() or stays_in_parent(list, at) }
  }

  for at, move in list {
    (noun, parent): (Str, Id?) = match placements[at].item {
      :folder(id) => ("folder", @folders[id].parent)
      :dashboard(start) => ("dashboard", @whereabouts[start].folder)
    }

    if not move.inherit.is_empty() and parent != placements[at].parent {
      advice = "so put `inherit` on the {noun}'s last move"
      fail refusal(move, "a later move takes this {noun} to another parent, {advice}")
    }
  }
}

pub fn arrange(before: Tree, list: [Move]) -> Layout {
  // No folder is lost or repeated, and each has its own settings and dashboards.
  claim if succeeds {
    result.has_each_once(before.folders.size + list.count(line => line.from is none))
      and result.comes_from(before)
  }

  // Each is at the path where the moves, made one after another, would leave it.
  claim if succeeds {
    every id, history in result.histories {
      if history.is_new() {
        history.records_new(route(result.shape, id), list)
      } else {
        route(result.shape, id) == route_after(route(before, history.origin), list)
      }
    }
  }

  // Each `inherit` is on the folder that its move names, and on no other.
  claim if succeeds {
    every history in result.histories {
      history.is_new() or history.records(route(before, history.origin), list)
    }
  }

  // That folder ends in the parent that the move names, so it inherits from no other.
  claim if succeeds {
    every at, move in list { move.inherit.is_empty() or stays_in_parent(list, at) }
  }

  check_inherited_keys(before, list)
  var draft = Draft.new(before), placements = List<Placement>()
  for done, move in list {
    invariant draft.folders.size
      == before.folders.size + list[..done].count(line => line.from is none)
    invariant every id, was in before.folders {
      identical(draft.folders[id].settings, was.settings)
    }

    invariant every id in 0..before.folders.size {
      draft.routes[id] == route_after(route(before, id), list[..done])
    }

    invariant every id in 0..before.folders.size {
      draft.histories[id].records(route(before, id), list[..done])
    }

    invariant placements.size == done
    invariant every at, placed in placements { draft.tracks(placed, list[at], list[at + 1..done]) }

    placements.push(draft.apply(move, done))
  }

  draft.check_parents(list, placements)

  draft.finish()
}
