// Makes the lines of a list one after another, in memory.
part of layout

// The tree partway through the moves. Folders keep their old Ids, so a parent may come after its
// child.
type Rehearsal {
  folders: List<Folder>,
  histories: List<History>,
  by_name: Map<(Id, Text), Id>,
  whereabouts: Map<Place, Place>,  // of the dashboards that have moved, by where they started
  routes: ProofOnly<List<Route>>,  // where each folder is now
  before: ProofOnly<Tree>,
}
  claim @folders.size > 0
  claim @folders.size == @histories.size == @routes.size
  claim every id, history in @histories { history.origin == id }
  claim @folders[0].parent is none and @routes[0] == []
  // Each route is longer than its parent's, so there's no cycle.
  claim every id in 1..@folders.size {
    @folders[id].parent is some(parent)
      and parent < @folders.size
      and @routes[id] == @routes[parent] + [@folders[id].name.bytes]
      and @by_name.get((parent, @folders[id].name)) == id
  }
  claim every key, id in @by_name {
    id < @folders.size and @folders[id].parent == key.0 and @folders[id].name == key.1
  }
  claim @before.folders.size <= @folders.size
  claim every id, history in @histories { history.explains(@folders[id], @before) }
  // The dashboards that there were and those that there are match one to one.
  claim every start: Place {
    if is_dashboard(@before.folders, start) {
      place = locate(@whereabouts, start)
      is_dashboard(@folders, place) and @histories[place.folder].start_of(place.name) == start
    }
  }
  claim every place: Place {
    if is_dashboard(@folders, place) {
      locate(@whereabouts, @histories[place.folder].start_of(place.name)) == place
    }
  }

spec fn locate(whereabouts: Map<Place, Place>, start: Place) -> Place {
  whereabouts.get(start) else start
}

// Where the dashboard that started at `start` is now.
spec fn Rehearsal.route_to(self, start: Place) -> Route {
  place = locate(@whereabouts, start)
  above = @routes.get(place.folder) else return []
  above + [place.name.bytes]
}

spec fn Rehearsal.trip_of(self, start: Place) -> Trip? {
  place = locate(@whereabouts, start)
  history = @histories.get(place.folder) else return none
  history.arrivals.get(place.name)
}

// Whether each folder that was in `earlier` has had just what `move` does to it.
spec fn Rehearsal.has_folders_after(self, earlier: Rehearsal, move: Move) -> Bool {
  earlier.folders.size <= @folders.size and every id, was in earlier.histories {
    (now, at) = (@histories[id], earlier.routes[id])
    @routes[id] == rerouted(at, move)
      and now.made_by == was.made_by
      and now.inherit == (if names(move, at) { was.inherit + move.inherit } else { was.inherit })
      and now.is_moved == (was.is_moved or names(move, at))
      and now.has_lost_child == (was.has_lost_child or takes_from(move, at))
      and not (was.is_new() and names(move, at))
  }
}

// The same for each dashboard.
spec fn Rehearsal.has_dashboards_after(self, earlier: Rehearsal, move: Move) -> Bool {
  identical(@before, earlier.before) and every start: Place {
    if is_dashboard(@before.folders, start) {
      (at, was) = (earlier.route_to(start), earlier.trip_of(start))
      @route_to(start) == rerouted(at, move)
        and if names(move, at) {
          @trip_of(start) is some(trip)
            and trip.line_number == move.line_number
            and trip.inherit
              == if was is some(so_far) { so_far.inherit + move.inherit } else { move.inherit }
        } else {
          @trip_of(start) == was
        }
    }
  }
}

fn Rehearsal.new(before: Tree) -> Rehearsal {
  claim identical(result.folders, before.folders) and identical(result.before, before)
  claim result.whereabouts.is_empty()
  claim every id in 0..before.folders.size {
    identical(result.histories[id], History { origin: id })
      and result.routes[id] == route(before, id)
  }

  if before.folders.is_empty() { panic("a tree has a top") }
  var by_name = Map<(Id, Text), Id>()
  for id, folder in before.folders {
    if id == tree.top { continue }
    parent = folder.parent else panic("a tree has only one top")
    if by_name.put((parent, folder.name), id) is not none { panic("no two folders share a path") }
  }

  histories = List.filled_by(before.folders.size, id => History { origin: id })
  spec routes = range_list(0, before.folders.size).map(id => route(before, id))
  Rehearsal {
    folders: before.folders,
    histories,
    by_name,
    whereabouts: Map(),
    routes: proof_only(routes),
    before: proof_only(before),
  }
}

fn Rehearsal.find(self, path: [Str]) -> Id? {
  claim if result is some(id) { id < @folders.size and @routes[id] == path }

  var at = tree.top
  for name in path { at = try @by_name.get((at, Text(name))) }

  at
}

fn Rehearsal.is_taken(self, parent: Id, name: Text) -> Bool {
  folder = @folders[parent]
  @by_name.has((parent, name)) or folder.dashboards.has(name) or folder.other_names.has(name)
}

fn refusal(move: Move, message: Text) -> BadMove {
  BadMove { line_number: move.line_number, message }
}

// A path names only one folder.
proof fn routes_differ(rehearsal: Rehearsal, a: Id, b: Id) {
  require a < rehearsal.folders.size and b < rehearsal.folders.size
  require rehearsal.routes[a] == rehearsal.routes[b]
  claim a == b
  decreases rehearsal.routes[a].size

  if rehearsal.folders[a].parent is some(above_a) and rehearsal.folders[b].parent is some(above_b) {
    routes_differ(rehearsal, above_a, above_b)
  }
}

// Nothing is at or below a name that no subfolder has.
proof fn nothing_below(rehearsal: Rehearsal, place: Place, id: Id) {
  require id < rehearsal.folders.size and place.folder < rehearsal.folders.size
  require not rehearsal.by_name.has((place.folder, place.name))
  claim not (rehearsal.routes[place.folder] + [place.name.bytes]).is_prefix_of(rehearsal.routes[id])
  decreases rehearsal.routes[id].size

  if rehearsal.folders[id].parent is some(parent) {
    nothing_below(rehearsal, place, parent)
    if rehearsal.routes[parent] == rehearsal.routes[place.folder] {
      routes_differ(rehearsal, parent, place.folder)
    }
  }
}

// A dashboard goes by where it started.
type Item = folder(Id) | dashboard(Place)

// What a move names, and the parent that it gives it.
data Placement { item: Item, parent: Id }

spec fn Rehearsal.route_of(self, item: Item) -> Route? {
  match item {
    :folder(id) => @routes.get(id)
    :dashboard(start) => if is_dashboard(@before.folders, start) { @route_to(start) } else { none }
  }
}

// Whether those two are where the `later` moves would take them from the end of `move`.
spec fn Rehearsal.tracks(self, placed: Placement, move: Move, later: [Move]) -> Bool {
  to = move.to.parts('/')
  @route_of(placed.item) == route_after(to, later)
    and @routes.get(placed.parent) == route_after(to[..to.size - 1], later)
}

// Returns the place that a line puts something in, which has to be free.
fn Rehearsal.destination(self, move: Move) -> Place {
  claim if succeeds {
    result.folder < @folders.size
      and @routes[result.folder] + [result.name.bytes] == move.to.parts('/')
      and not @by_name.has((result.folder, result.name))
      and not is_dashboard(@folders, result)
      and not (move.from is some(path) and path.parts('/').is_prefix_of(@routes[result.folder]))
  }

  to = move.to.split('/').list()
  (above, name) = (to[..to.size - 1], to[to.size - 1])
  parent = @find(above) else fail refusal(move, "there's no folder {above.join("/")}")
  if move.from is some(path) and above.starts_with(path.split('/').list()) {
    fail refusal(move, "{path} can't go inside itself")
  }

  if name == settings_file.name or tree_path.is_skipped(name) {
    fail refusal(move, "the name {name} is reserved")
  }

  if @is_taken(parent, name) { fail refusal(move, "{move.to} already exists") }
  Place { folder: parent, name }
}

fn Rehearsal.make_folder(edit self, line: Move, at: Size) -> Placement {
  proved require line.from is none
  claim if succeeds { @tracks(result, line, []) }
  claim if succeeds {
    @has_folders_after(old self, line) and @has_dashboards_after(old self, line)
  }

  claim if succeeds {
    id = (old @folders).size
    @folders.size == id + 1
      and @routes[id] == line.to.parts('/')
      and identical(@histories[id], History { origin: id, made_by: at, is_moved: true })
  }

  Place { folder: parent, name } = @destination(line)
  id = @folders.size
  @by_name[(parent, name)] = id
  @routes = proof_only(@routes + [@routes[parent] + [name.bytes]])
  @histories.push(History { origin: id, made_by: at, is_moved: true })
  @folders.push(Folder {
    name,
    parent,
    settings: Map(),
    text: none,
    dashboards: Frozen.of(Map()),
    other_names: [],
  })

  Placement { item: :folder(id), parent }
}

fn Rehearsal.move_folder(edit self, move: Move, id: Id) -> Placement {
  proved require id < @folders.size and names(move, @routes[id]) and not @histories[id].is_new()
  proved require @folders[id].parent is some(above)
    and not @folders[above].dashboards.has(@folders[id].name)
  claim if succeeds {
    @tracks(result, move, []) and @folders.size == (old @folders).size
  }

  claim if succeeds { @has_folders_after(old self, move) }
  claim if succeeds { @has_dashboards_after(old self, move) }

  Place { folder: parent, name } = @destination(move)
  prove every other in 0..@folders.size {
    if @routes[other] == @routes[id] { other == id }
  } by {
    routes_differ(self, other, id)
  }

  old_parent = @folders[id].parent else panic("a move's path never names the top")
  prove every other in 0..@folders.size {
    if @routes[other] == @routes[old_parent] { other == old_parent }
  } by {
    routes_differ(self, other, old_parent)
  }

  @by_name.swap_remove((old_parent, @folders[id].name))
  @by_name[(parent, name)] = id
  @folders[id].parent = parent
  @folders[id].name = name
  @histories[old_parent].has_lost_child = true
  @histories[id].is_moved = true
  @histories[id].inherit.extend(move.inherit)
  @routes = proof_only(@routes.map(at => rerouted(at, move)))
  Placement { item: :folder(id), parent }
}

fn Rehearsal.move_dashboard(edit self, move: Move, from: Place) -> Placement {
  proved require is_dashboard(@folders, from) and not @by_name.has((from.folder, from.name))
  proved require names(move, @routes[from.folder] + [from.name.bytes])
  claim if succeeds {
    @tracks(result, move, []) and @folders.size == (old @folders).size
  }

  claim if succeeds { @has_folders_after(old self, move) }
  claim if succeeds { @has_dashboards_after(old self, move) }

  to = @destination(move)
  prove every other in 0..@folders.size {
    if @routes[other] == @routes[from.folder] { other == from.folder }
  } by {
    routes_differ(self, other, from.folder)
  }

  prove every other in 0..@folders.size {
    not (@routes[from.folder] + [from.name.bytes]).is_prefix_of(@routes[other])
  } by {
    nothing_below(self, from, other)
  }

  dashboard = @folders[from.folder].dashboards[from.name]
  if dashboard is :file and not tree_path.is_dashboard_name(to.name) {
    fail refusal(move, "a dashboard's new name has to end in .dashboard")
  }

  start = @histories[from.folder].start_of(from.name)

  // Without these steps, the proof that each history still explains its folder is slow.
  prove @histories[from.folder].explains(@folders[from.folder], @before)
  prove @histories[to.folder].explains(@folders[to.folder], @before)
  prove is_dashboard(@before.folders, start)
    and @before.folders[start.folder].dashboards[start.name] == dashboard

  earlier = @histories[from.folder].arrivals.swap_remove(from.name)
  inherit = (earlier?.inherit else []) + move.inherit
  @histories[to.folder].arrivals[to.name] = Trip { start, inherit, line_number: move.line_number }
  @histories[from.folder].has_lost_child = true
  _ = @folders[from.folder].dashboards.edit_value(all => all.swap_remove(from.name))
  @folders[to.folder].dashboards.edit_value(all => { all[to.name] = dashboard })
  @whereabouts[start] = to

  // It needs these too.
  prove @histories[to.folder].explains(@folders[to.folder], @before)
  prove @histories[from.folder].explains(@folders[from.folder], @before)
  Placement { item: :dashboard(start), parent: to.folder }
}

// Makes the line of the list that's at position `at`.
fn Rehearsal.apply(edit self, move: Move, at: Size) -> Placement {
  claim if succeeds { @tracks(result, move, []) }
  claim if succeeds {
    @has_folders_after(old self, move) and @has_dashboards_after(old self, move)
  }

  claim if succeeds {
    id = (old @folders).size
    if move.from is none {
      @folders.size == id + 1
        and @routes[id] == move.to.parts('/')
        and identical(@histories[id], History { origin: id, made_by: at, is_moved: true })
    } else {
      @folders.size == id
    }
  }

  path = move.from else return @make_folder(move, at)
  from = path.split('/').list()
  name = Text(from[from.size - 1])
  noun = if tree_path.is_dashboard_name(name) { "dashboard" } else { "folder" }
  missing = refusal(move, "there's no {noun} {path}")
  parent = @find(from[..from.size - 1]) else fail missing
  subfolder = @by_name.get((parent, name))
  if @folders[parent].dashboards.has(name) {
    if subfolder is not none { panic("a folder and a dashboard never share a path") }
    return @move_dashboard(move, Place { folder: parent, name })
  }

  id = subfolder else fail missing
  if @histories[id].is_new() {
    fail refusal(move, "{path} is a new folder, so make it where it's to end up")
  }

  @move_folder(move, id)
}

// What moves inherits from the parent that it ends in, so that has to be the one that the user
// named.
fn Rehearsal.check_parents(self, list: [Move], placements: [Placement]) {
  proved require placements.size == list.size
  proved require every at, placed in placements { @tracks(placed, list[at], list[at + 1..]) }
  claim if succeeds {
    every at, move in list { move.inherit.is_empty() or stays_in_parent(list, at) }
  }

  for at, move in list {
    (noun, parent): (Str, Id?) = match placements[at].item {
      :folder(id) => ("folder", @folders[id].parent)
      :dashboard(start) => ("dashboard", (@whereabouts.get(start) else start).folder)
    }

    if not move.inherit.is_empty() and parent != placements[at].parent {
      advice = "so put `inherit` on the {noun}'s last move"
      fail refusal(move, "a later move takes this {noun} to another parent, {advice}")
    }
  }
}

// Whether `id` is the top, or has its parent among `listed`.
spec fn is_reached(folders: [Folder], listed: [Id], id: Int) -> Bool {
  folder = folders.get(id) else return false
  if folder.parent is some(parent) { listed.has(parent) } else { true }
}

proof fn all_are_listed(rehearsal: Rehearsal, listed: [Id], id: Id) {
  require id < rehearsal.folders.size
  require every each: Id {
    if is_reached(rehearsal.folders, listed, each) { listed.has(each) }
  }

  claim listed.has(id)
  decreases rehearsal.routes[id].size

  if rehearsal.folders[id].parent is some(parent) { all_are_listed(rehearsal, listed, parent) }
}

// Lists the folders in the order of their paths.
fn Rehearsal.in_order(self) -> List<Id> {
  claim every id: Id {
    result.count_of(id) == if id < @folders.size { 1 } else { 0 }
  }

  claim every at, id in result { is_reached(@folders, result[..at], id) }

  children = tree.children_of(@folders)
  var listed = List<Id>(), waiting: List<Id> = [tree.top]
  while waiting.pop() is some(id) {
    // A folder is listed or waiting, just once, as soon as its parent is listed.
    invariant every each: Id {
      listed.count_of(each) + waiting.count_of(each)
        == if is_reached(@folders, listed, each) { 1 } else { 0 }
    }

    invariant every at, each in listed { is_reached(@folders, listed[..at], each) }

    prove is_reached(@folders, listed, id) and not listed.has(id)
    next = children[id].sorted_by(child => @folders[child].name[..]).reversed()
    prove every each: Id { next.count_of(each) == children[id].count_of(each) }
    prove every each: Id {
      is_reached(@folders, listed + [id], each)
        == (is_reached(@folders, listed, each) or tree.is_child(@folders, each, id))
    }

    waiting.append(next)
    listed.push(id)
  }

  prove every id in 0..@folders.size { listed.has(id) } by { all_are_listed(self, listed, id) }
  listed
}

// Whether folder `id` among `folders` is its origin in `rehearsal`, with its parent's new Id.
spec fn is_renumbered(
  rehearsal: Rehearsal,
  folders: [Folder],
  histories: [History],
  id: Int,
) -> Bool {
  now = folders.get(id) else return false
  history = histories.get(id) else return false
  was = rehearsal.folders.get(history.origin) else return false
  identical(now, Folder { ..was, parent: now.parent })
    and identical(history, rehearsal.histories[history.origin])
    and if now.parent is some(parent) {
      parent < id and was.parent == histories[parent].origin
    } else {
      was.parent is none
    }
}

proof fn route_is_kept(rehearsal: Rehearsal, moved: Layout, id: Id) {
  require id < moved.histories.size
  require every each in 0..moved.histories.size {
    is_renumbered(rehearsal, moved.shape.folders, moved.histories, each)
  }

  claim route(moved.shape, id) == rehearsal.routes[moved.histories[id].origin]
  decreases id

  if moved.shape.folders[id].parent is some(parent) { route_is_kept(rehearsal, moved, parent) }
}

spec fn Rehearsal.is_finished_as(self, moved: Layout) -> Bool {
  moved.has_each_once(@folders.size) and every id, history in moved.histories {
    is_renumbered(self, moved.shape.folders, moved.histories, id)
      and route(moved.shape, id) == @routes[history.origin]
  }
}

proof fn is_in_layout(rehearsal: Rehearsal, moved: Layout, origin: Id) {
  require rehearsal.is_finished_as(moved) and origin < rehearsal.folders.size
  claim any history in moved.histories {
    history.origin == origin and identical(history, rehearsal.histories[origin])
  }
}

proof fn dashboard_is_kept(rehearsal: Rehearsal, moved: Layout, start: Place) {
  require rehearsal.is_finished_as(moved) and is_dashboard(rehearsal.before.folders, start)
  claim moved.holds(start)

  place = locate(rehearsal.whereabouts, start)
  is_in_layout(rehearsal, moved, place.folder)
}

proof fn dashboard_is_found(rehearsal: Rehearsal, moved: Layout, id: Id, name: Text) {
  require rehearsal.is_finished_as(moved)
    and is_dashboard(moved.shape.folders, Place { folder: id, name })

  spec start = moved.histories[id].start_of(name)
  claim is_dashboard(rehearsal.before.folders, start)
  claim route(moved.shape, id) + [name.bytes] == rehearsal.route_to(start)
  claim moved.histories[id].arrivals.get(name) == rehearsal.trip_of(start)

  place = Place { folder: moved.histories[id].origin, name }
  prove is_renumbered(rehearsal, moved.shape.folders, moved.histories, id)
  prove is_dashboard(rehearsal.folders, place)
  prove locate(rehearsal.whereabouts, start) == place
}

// Numbers the folders again, in the order of their paths.
fn Rehearsal.finish(self) -> Layout {
  claim @is_finished_as(result)

  order = @in_order()
  var new_ids = List.filled(@folders.size, tree.top)
  var folders = List<Folder>(), histories = List<History>()
  for new_id, id in order {
    invariant folders.size == new_id and histories.size == new_id and new_ids.size == @folders.size
    invariant histories.map(history => history.origin) == order[..new_id]
    invariant every done in order[..new_id] {
      new_ids[done] < new_id and order[new_ids[done]] == done
    }

    parent = @folders[id].parent.map(old_id => new_ids[old_id])
    folders.push(Folder { ..@folders[id], parent })
    histories.push(@histories[id])
    new_ids[id] = new_id
  }

  moved = Layout { shape: Tree { folders }, histories }
  prove every id, history in moved.histories {
    route(moved.shape, id) == @routes[history.origin]
  } by {
    route_is_kept(self, moved, id)
  }

  moved
}
