// Works out where each folder and dashboard ends up after a list of moves. No setting is changed
// here.
part rehearsal

import ./move_rule {
  loses_child, moves_of, names, rerouted, route_after, stays_in_parent, takes_from,
}
import ./moves { BadMove, Move }
import ./settings_file
import ./tree { Folder, Id, Route, Tree, route }
import ./tree_path

// A name in a folder, which goes by its origin.
pub data Place { folder: Id, name: Text }

pub spec fn is_dashboard(folders: [Folder], place: Place) -> Bool {
  folders.get(place.folder) is some(folder) and folder.dashboards.has(place.name)
}

pub spec fn route_to(shape: Tree, place: Place) -> Route {
  route(shape, place.folder) + [place.name.bytes]
}

// What the moves did to a dashboard that they name.
pub data Trip {
  start: Place,
  inherit: List<Text>,  // the patterns from all of its moves
  line_number: Int,     // of its last move
}

pub fn Trip.keeps(self, key: Str) -> Bool {
  claim never panics
  claim result == every pattern in @inherit { not moves.matches(pattern, key) }

  not @inherit.any(pattern => moves.matches(pattern, key))
}

// What the moves did to one folder.
pub data History {
  origin: Id,  // its Id before the moves. New folders are numbered on from the last of those.
  made_by: Size? = none,  // for a new folder, where its line is in the list
  is_moved: Bool = false,  // a new folder counts as moved to its place
  has_lost_child: Bool = false,  // a subfolder or a dashboard
  inherit: List<Text> = [],  // the patterns from all of its moves
  arrivals: Map<Text, Trip> = Map(),  // those of its dashboards that were moved, by their new names
}

// Where the folder's dashboard `name` was before the moves.
pub fn History.start_of(self, name: Text) -> Place {
  if @arrivals.get(name) is some(trip) { trip.start } else { Place { folder: @origin, name } }
}

// The dashboards that were moved into the folder, in the order of their last moves.
pub fn History.trips(self) -> List<Trip> {
  claim never panics
  claim every _, trip in @arrivals { result.has(trip) }
  claim every trip in result {
    any _, arrival in @arrivals { arrival == trip }
  }

  claim every later in 0..result.size {
    every earlier in 0..later { result[earlier].line_number <= result[later].line_number }
  }

  @arrivals.values().sorted_by(trip => trip.line_number)
}

pub fn History.is_new(self) -> Bool { @made_by is not none }

pub fn History.inherits_anew(self, key: Str) -> Bool {
  claim never panics
  claim result == any pattern in @inherit { moves.matches(pattern, key) }

  @inherit.any(pattern => moves.matches(pattern, key))
}

// The folders in their new places, each with its old settings and its history.
pub data Layout { shape: Tree, histories: List<History> } where histories.size == shape.folders.size

// Whether each folder has the settings that its origin has in `before`, or none if it's new, and
// each dashboard is the one that was at its start.
pub spec fn Layout.comes_from(self, before: Tree) -> Bool {
  every id, folder in @shape.folders { @histories[id].explains(folder, before) }
}

pub spec fn History.explains(self, folder: Folder, before: Tree) -> Bool {
  (if before.folders.get(@origin) is some(was) {
    not @is_new() and folder.settings == was.settings and folder.text == was.text
  } else {
    @is_new() and @inherit.is_empty() and folder.settings.is_empty() and folder.text is none
  })
    and (every name, _ in @arrivals { folder.dashboards.has(name) })
    and every name, dashboard in folder.dashboards {
      start = @start_of(name)
      before.folders.get(start.folder) is some(home)
        and home.dashboards.get(start.name) == dashboard
    }
}

// Whether each of the `count` folders, old and new, is here just once, and no other is.
pub spec fn Layout.has_each_once(self, count: Int) -> Bool {
  every origin: Id {
    @histories.map(history => history.origin).count_of(origin) == if origin < count { 1 } else { 0 }
  }
}

// Whether the dashboard that started at `start` is here.
pub spec fn Layout.holds(self, start: Place) -> Bool {
  any id, folder in @shape.folders {
    any name, _ in folder.dashboards { @histories[id].start_of(name) == start }
  }
}

// Whether folder `id` was moved, or is below one that was.
pub spec fn Layout.is_carried(self, id: Int) -> Bool {
  decreases id

  folder = @shape.folders.get(id) else return false
  @histories[id].is_moved or (folder.parent is some(parent) and @is_carried(parent))
}

pub fn Layout.carried(self) -> List<Bool> {
  claim result.size == @histories.size
  claim every id in 0..result.size { result[id] == @is_carried(id) }

  var carried = List<Bool>()
  for id, folder in @shape.folders {
    carried.push(@histories[id].is_moved or (folder.parent is some(parent) and carried[parent]))
  }

  carried
}

// Whether this is just what the moves did to the folder that began at `start`.
pub spec fn History.records(self, start: Route, list: [Move]) -> Bool {
  @inherit == moves_of(start, list).flat_map(move => move.inherit)
    and @is_moved == (moves_of(start, list).size > 0)
    and @has_lost_child == loses_child(start, list)
}

// The same for a dashboard, which has no trip if no move names it.
pub spec fn is_trip_of(trip: Trip?, start: Route, list: [Move]) -> Bool {
  own = moves_of(start, list)
  last = own.last() else return trip is none
  trip is some(made)
    and made.inherit == own.flat_map(move => move.inherit)
    and made.line_number == last.line_number
}

// Whether this is a folder that a line makes and no other moves, and they leave it at `end`.
pub spec fn History.records_new(self, end: Route, list: [Move]) -> Bool {
  at = @made_by else return false
  line = list.get(at) else return false
  (start, later) = (line.to.parts('/'), list[at + 1..])
  line.from is none
    and end == route_after(start, later)
    and moves_of(start, later).size == 0
    and @inherit.is_empty()
    and @is_moved
    and @has_lost_child == loses_child(start, later)
}

// A misspelled key would otherwise be ignored, and the one that was meant would keep its value.
fn check_inherited_keys(before: Tree, list: [Move]) {
  var known = Set<Text>()
  for folder in before.folders {
    for key, _ in folder.settings { known.add(key) }
  }

  for move in list {
    for pattern in move.inherit {
      if pattern == "*" or known.has(pattern) { continue }
      if not known.any(key => moves.matches(pattern, key)) {
        fail refusal(move, "no settings file mentions {pattern}")
      }
    }
  }
}

pub fn arrange(before: Tree, list: [Move]) -> Layout {
  // No folder is lost or repeated, and each has its own settings and dashboards.
  claim if succeeds {
    result.has_each_once(before.folders.size + list.count(line => line.from is none))
      and result.comes_from(before)
  }

  // Each is at the path where the moves, made one after another, would leave it.
  claim if succeeds {
    every id, history in result.histories {
      if history.is_new() {
        history.records_new(route(result.shape, id), list)
      } else {
        route(result.shape, id) == route_after(route(before, history.origin), list)
      }
    }
  }

  // Each `inherit` is on the folder that its move names, and on no other.
  claim if succeeds {
    every history in result.histories {
      history.is_new() or history.records(route(before, history.origin), list)
    }
  }

  // Each `new` line has its folder.
  claim if succeeds {
    every at, line in list {
      line.from is not none or any history in result.histories { history.made_by == at }
    }
  }

  // No dashboard is lost. Each is where the moves would leave it, with just its own `inherit`s.
  claim if succeeds {
    every start: Place {
      if is_dashboard(before.folders, start) { result.holds(start) }
    }
  }

  claim if succeeds {
    every id, folder in result.shape.folders {
      every name, _ in folder.dashboards {
        start = route_to(before, result.histories[id].start_of(name))
        route(result.shape, id) + [name.bytes] == route_after(start, list)
          and is_trip_of(result.histories[id].arrivals.get(name), start, list)
      }
    }
  }

  // Whatever inherits ends in the parent that the move names, so it inherits from no other.
  claim if succeeds {
    every at, move in list { move.inherit.is_empty() or stays_in_parent(list, at) }
  }

  check_inherited_keys(before, list)
  var rehearsal = Rehearsal.new(before), placements = List<Placement>()
  for done, move in list {
    invariant rehearsal.folders.size
      == before.folders.size + list[..done].count(line => line.from is none)
    invariant identical(rehearsal.before, before)

    invariant every id in 0..before.folders.size {
      rehearsal.routes[id] == route_after(route(before, id), list[..done])
    }

    invariant every id in 0..before.folders.size {
      rehearsal.histories[id].records(route(before, id), list[..done])
    }

    invariant every id in before.folders.size..rehearsal.folders.size {
      rehearsal.histories[id].records_new(rehearsal.routes[id], list[..done])
    }

    invariant every at, line in list[..done] {
      line.from is not none or any history in rehearsal.histories { history.made_by == at }
    }

    invariant every start: Place {
      if is_dashboard(before.folders, start) {
        rehearsal.route_to(start) == route_after(route_to(before, start), list[..done])
          and is_trip_of(rehearsal.trip_of(start), route_to(before, start), list[..done])
      }
    }

    invariant placements.size == done
    invariant every at, placed in placements {
      rehearsal.tracks(placed, list[at], list[at + 1..done])
    }

    placements.push(rehearsal.apply(move, done))
  }

  rehearsal.check_parents(list, placements)

  moved = rehearsal.finish()
  prove every at, line in list {
    line.from is not none or any history in moved.histories { history.made_by == at }
  } by {
    if rehearsal.histories.find_where(history => history.made_by == at) is some(origin) {
      is_in_layout(rehearsal, moved, origin)
    }
  }

  prove every start: Place {
    if is_dashboard(before.folders, start) { moved.holds(start) }
  } by {
    dashboard_is_kept(rehearsal, moved, start)
  }

  prove every id, folder in moved.shape.folders {
    every name, _ in folder.dashboards {
      start = moved.histories[id].start_of(name)
      is_dashboard(before.folders, start)
        and route(moved.shape, id) + [name.bytes] == rehearsal.route_to(start)
        and moved.histories[id].arrivals.get(name) == rehearsal.trip_of(start)
    }
  } by {
    dashboard_is_found(rehearsal, moved, id, name)
  }

  moved
}
