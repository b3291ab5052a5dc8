// Makes the lines of a list one after another, in memory.
part of layout

// The tree partway through the moves. Folders keep their old Ids, so a parent may come after its
// child.
type Draft {
  folders: List<Folder>,
  histories: List<History>,
  by_name: Map<(Id, Text), Id>,
  whereabouts: Map<Place, Place>,  // of the dashboards that have moved, by where they started
  routes: ProofOnly<List<Route>>,  // where each folder is now
}
  claim @folders.size > 0
  claim @folders.size == @histories.size == @routes.size
  claim every id, history in @histories { history.origin == id }
  claim @folders[0].parent is none and @routes[0] == []
  // Each route is longer than its parent's, so there's no cycle.
  claim every id in 1..@folders.size {
    @folders[id].parent is some(parent)
      and parent < @folders.size
      and @routes[id] == @routes[parent] + [@folders[id].name.bytes]
      and @by_name.get((parent, @folders[id].name)) == id
  }
  claim every key, id in @by_name {
    id < @folders.size and @folders[id].parent == key.0 and @folders[id].name == key.1
  }

fn Draft.new(before: Tree) -> Draft {
  claim identical(result.folders, before.folders)
  claim every id in 0..before.folders.size {
    result.histories[id] == History { origin: id } and result.routes[id] == route(before, id)
  }

  if before.folders.is_empty() { panic("a tree has a top") }
  var by_name = Map<(Id, Text), Id>()
  for id, folder in before.folders {
    if id == tree.top { continue }
    parent = folder.parent else panic("a tree has only one top")
    if by_name.put((parent, folder.name), id) is not none { panic("no two folders share a path") }
  }

  histories = List.filled_by(before.folders.size, id => History { origin: id })
  spec routes = range_list(0, before.folders.size).map(id => route(before, id))
  Draft {
    folders: before.folders,
    histories,
    by_name,
    whereabouts: Map(),
    routes: proof_only(routes),
  }
}

fn Draft.find(self, path: [Str]) -> Id? {
  claim if result is some(id) { id < @folders.size and @routes[id] == path }

  var at = tree.top
  for name in path { at = try @by_name.get((at, Text(name))) }

  at
}

fn Draft.is_taken(self, parent: Id, name: Text) -> Bool {
  folder = @folders[parent]
  @by_name.has((parent, name)) or folder.dashboards.has(name) or folder.other_names.has(name)
}

fn refusal(move: Move, message: Text) -> BadMove {
  BadMove { line_number: move.line_number, message }
}

// A path names only one folder.
proof fn routes_differ(draft: Draft, a: Id, b: Id) {
  require a < draft.folders.size and b < draft.folders.size
  require draft.routes[a] == draft.routes[b]
  claim a == b
  decreases draft.routes[a].size

  if draft.folders[a].parent is some(above_a) and draft.folders[b].parent is some(above_b) {
    routes_differ(draft, above_a, above_b)
  }
}

// A dashboard goes by where it started.
type Item = folder(Id) | dashboard(Place)

// What a move names, and the parent that it gives it.
data Placement { item: Item, parent: Id }

spec fn Draft.route_of(self, item: Item) -> Route? {
  match item {
    :folder(id) => @routes.get(id)
    :dashboard(start) => {
      place = @whereabouts.get(start) else return none
      above = @routes.get(place.folder) else return none
      above + [place.name.bytes]
    }
  }
}

// Whether those two are where the `later` moves would take them from the end of `move`.
spec fn Draft.tracks(self, placed: Placement, move: Move, later: [Move]) -> Bool {
  to = move.to.parts('/')
  @route_of(placed.item) == route_after(to, later)
    and @routes.get(placed.parent) == route_after(to[..to.size - 1], later)
}

// Returns the place that a line puts something in, which has to be free.
fn Draft.destination(self, move: Move) -> Place {
  claim if succeeds {
    result.folder < @folders.size
      and @routes[result.folder] + [result.name.bytes] == move.to.parts('/')
      and not @is_taken(result.folder, result.name)
  }

  to = move.to.split('/').list()
  (above, name) = (to[..to.size - 1], to[to.size - 1])
  parent = @find(above) else fail refusal(move, "there's no folder {above.join("/")}")
  if move.from is some(path) and above.starts_with(path.split('/').list()) {
    fail refusal(move, "{path} can't go inside itself")
  }

  if name == settings_file.name or disk.is_skipped(name) {
    fail refusal(move, "the name {name} is reserved")
  }

  if @is_taken(parent, name) { fail refusal(move, "{move.to} already exists") }
  Place { folder: parent, name }
}

fn Draft.make_folder(edit self, line: Move, at: Size) -> Placement {
  Place { folder: parent, name } = @destination(line)
  id = @folders.size
  @by_name[(parent, name)] = id
  @routes = proof_only(@routes + [@routes[parent] + [name.bytes]])
  @histories.push(History { origin: id, made_by: at, is_moved: true })
  @folders.push(Folder {
    name,
    parent,
    settings: Map(),
    text: none,
    dashboards: Frozen.of(Map()),
    other_names: [],
  })

  Placement { item: :folder(id), parent }
}

fn Draft.move_folder(edit self, move: Move, id: Id) -> Placement {
  claim if succeeds { @tracks(result, move, []) }
  claim @folders.size == (old @folders).size
  claim every each, now in @folders {
    identical(now.settings, (old @folders)[each].settings)
      and now.dashboards == (old @folders)[each].dashboards
  }

  claim if succeeds {
    every each in 0..@folders.size { @routes[each] == rerouted((old @routes)[each], move) }
  }

  claim if succeeds {
    every each, now in @histories {
      was = (old @histories)[each]
      is_named = names(move, (old @routes)[each])
      now.inherit == (if is_named { was.inherit + move.inherit } else { was.inherit })
        and now.is_moved == (was.is_moved or is_named)
        and now.has_lost_child == (was.has_lost_child or takes_from(move, (old @routes)[each]))
    }
  }

  Place { folder: parent, name } = @destination(move)
  prove every other in 0..@folders.size {
    if @routes[other] == @routes[id] { other == id }
  } by {
    routes_differ(self, other, id)
  }

  old_parent = @folders[id].parent else panic("a move's path never names the top")
  prove every other in 0..@folders.size {
    if @routes[other] == @routes[old_parent] { other == old_parent }
  } by {
    routes_differ(self, other, old_parent)
  }

  @by_name.swap_remove((old_parent, @folders[id].name))
  @by_name[(parent, name)] = id
  @folders[id].parent = parent
  @folders[id].name = name
  @histories[old_parent].has_lost_child = true
  @histories[id].is_moved = true
  @histories[id].inherit.extend(move.inherit)
  @routes = proof_only(@routes.map(at => rerouted(at, move)))
  Placement { item: :folder(id), parent }
}

fn Draft.move_dashboard(edit self, move: Move, from: Place) -> Placement {
  to = @destination(move)
  dashboard = @folders[from.folder].dashboards[from.name]
  if dashboard is :file and not disk.is_dashboard_name(to.name) {
    fail refusal(move, "a dashboard's new name has to end in .dashboard")
  }

  start = @histories[from.folder].start_of(from.name)
  earlier = @histories[from.folder].arrivals.swap_remove(from.name)
  inherit = (earlier?.inherit else []) + move.inherit
  @histories[to.folder].arrivals[to.name] = Trip { start, inherit, line_number: move.line_number }
  @histories[from.folder].has_lost_child = true
  _ = @folders[from.folder].dashboards.edit_value(all => all.swap_remove(from.name))
  @folders[to.folder].dashboards.edit_value(all => { all[to.name] = dashboard })
  @whereabouts[start] = to
  Placement { item: :dashboard(start), parent: to.folder }
}

// Makes the line of the list that's at position `at`.
fn Draft.apply(edit self, move: Move, at: Size) -> Placement {
  path = move.from else return @make_folder(move, at)
  from = path.split('/').list()
  name = Text(from[from.size - 1])
  noun = if disk.is_dashboard_name(name) { "dashboard" } else { "folder" }
  missing = refusal(move, "there's no {noun} {path}")
  parent = @find(from[..from.size - 1]) else fail missing
  subfolder = @by_name.get((parent, name))
  if @folders[parent].dashboards.has(name) {
    if subfolder is not none { panic("a folder and a dashboard never share a path") }
    return @move_dashboard(move, Place { folder: parent, name })
  }

  id = subfolder else fail missing
  if @histories[id].is_new() {
    fail refusal(move, "{path} is a new folder, so make it where it's to end up")
  }

  @move_folder(move, id)
}

// What moves inherits from the parent that it ends in, so that has to be the one that the user
// named.
fn Draft.check_parents(self, list: [Move], placements: [Placement]) {
  proved require placements.size == list.size
  proved require every at, placed in placements { @tracks(placed, list[at], list[at + 1..]) }
  claim if succeeds {
    every at, move in list { move.inherit.is_empty() or stays_in_parent(list, at) }
  }

  for at, move in list {
    (noun, parent): (Str, Id?) = match placements[at].item {
      :folder(id) => ("folder", @folders[id].parent)
      :dashboard(start) => ("dashboard", @whereabouts[start].folder)
    }

    if not move.inherit.is_empty() and parent != placements[at].parent {
      advice = "so put `inherit` on the {noun}'s last move"
      fail refusal(move, "a later move takes this {noun} to another parent, {advice}")
    }
  }
}

// Whether `id` is the top, or has its parent among `listed`.
spec fn is_reached(folders: [Folder], listed: [Id], id: Int) -> Bool {
  folder = folders.get(id) else return false
  if folder.parent is some(parent) { listed.has(parent) } else { true }
}

proof fn all_are_listed(draft: Draft, listed: [Id], id: Id) {
  require id < draft.folders.size
  require every each: Id {
    if is_reached(draft.folders, listed, each) { listed.has(each) }
  }

  claim listed.has(id)
  decreases draft.routes[id].size

  if draft.folders[id].parent is some(parent) { all_are_listed(draft, listed, parent) }
}

// Lists the folders in the order of their paths.
fn Draft.in_order(self) -> List<Id> {
  claim every id: Id {
    result.count_of(id) == if id < @folders.size { 1 } else { 0 }
  }

  claim every at, id in result { is_reached(@folders, result[..at], id) }

  children = tree.children_of(@folders)
  var listed = List<Id>(), waiting: List<Id> = [tree.top]
  while waiting.pop() is some(id) {
    // A folder is listed or waiting, just once, as soon as its parent is listed.
    invariant every each: Id {
      listed.count_of(each) + waiting.count_of(each)
        == if is_reached(@folders, listed, each) { 1 } else { 0 }
    }

    invariant every at, each in listed { is_reached(@folders, listed[..at], each) }

    prove is_reached(@folders, listed, id) and not listed.has(id)
    next = children[id].sorted_by(child => @folders[child].name[..]).reversed()
    prove every each: Id { next.count_of(each) == children[id].count_of(each) }
    prove every each: Id {
      is_reached(@folders, listed + [id], each)
        == (is_reached(@folders, listed, each) or tree.is_child(@folders, each, id))
    }

    waiting.append(next)
    listed.push(id)
  }

  prove every id in 0..@folders.size { listed.has(id) } by { all_are_listed(self, listed, id) }
  listed
}

// Whether folder `id` among `folders` is its origin in `draft`, with its parent's new Id.
spec fn is_renumbered(draft: Draft, folders: [Folder], histories: [History], id: Int) -> Bool {
  now = folders.get(id) else return false
  history = histories.get(id) else return false
  was = draft.folders.get(history.origin) else return false
  identical(now, Folder { ..was, parent: now.parent })
    and history == draft.histories[history.origin]
    and if now.parent is some(parent) {
      parent < id and was.parent == histories[parent].origin
    } else {
      was.parent is none
    }
}

proof fn route_is_kept(draft: Draft, moved: Layout, id: Id) {
  require id < moved.histories.size
  require every each in 0..moved.histories.size {
    is_renumbered(draft, moved.shape.folders, moved.histories, each)
  }

  claim route(moved.shape, id) == draft.routes[moved.histories[id].origin]
  decreases id

  if moved.shape.folders[id].parent is some(parent) { route_is_kept(draft, moved, parent) }
}

// Numbers the folders again, in the order of their paths.
fn Draft.finish(self) -> Layout {
  claim result.has_each_once(@folders.size)
  claim every id, history in result.histories {
    is_renumbered(self, result.shape.folders, result.histories, id)
      and route(result.shape, id) == @routes[history.origin]
  }

  order = @in_order()
  var new_ids = List.filled(@folders.size, tree.top)
  var folders = List<Folder>(), histories = List<History>()
  for new_id, id in order {
    invariant folders.size == new_id and histories.size == new_id and new_ids.size == @folders.size
    invariant histories.map(history => history.origin) == order[..new_id]
    invariant every done in order[..new_id] {
      new_ids[done] < new_id and order[new_ids[done]] == done
    }

    parent = @folders[id].parent.map(old_id => new_ids[old_id])
    folders.push(Folder { ..@folders[id], parent })
    histories.push(@histories[id])
    new_ids[id] = new_id
  }

  moved = Layout { shape: Tree { folders }, histories }
  prove every id, history in moved.histories {
    route(moved.shape, id) == @routes[history.origin]
  } by {
    route_is_kept(self, moved, id)
  }

  moved
}
