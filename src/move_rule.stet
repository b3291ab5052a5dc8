// What a list does to a path. Only claims use this, and layout.stet is proved to agree.
import ./moves { Move }
import ./tree { Route }

// Where a folder or a dashboard at `at` is after one move. This is what `mv` does to a path.
pub spec fn rerouted(at: Route, move: Move) -> Route {
  path = move.from else return at
  from = path.parts('/')
  if from.is_prefix_of(at) { move.to.parts('/') + at[from.size..] } else { at }
}

// Where the one that began at `start` is after all of these moves.
pub spec fn route_after(start: Route, list: [Move]) -> Route {
  move = list.last() else return start
  rerouted(route_after(start, list[..list.size - 1]), move)
}

// The moves that name the one that began at `start`, wherever it is by then.
pub spec fn moves_of(start: Route, list: [Move]) -> [Move] {
  move = list.last() else return []
  earlier = list[..list.size - 1]
  moves_of(start, earlier) + if names(move, route_after(start, earlier)) { [move] } else { [] }
}

// Whether one of the moves names a subfolder or a dashboard of that folder.
pub spec fn loses_child(start: Route, list: [Move]) -> Bool {
  move = list.last() else return false
  earlier = list[..list.size - 1]
  loses_child(start, earlier) or takes_from(move, route_after(start, earlier))
}

pub spec fn names(move: Move, at: Route) -> Bool {
  move.from is some(path) and path.parts('/') == at
}

// Whether a move names something that's directly in the folder at `at`.
pub spec fn takes_from(move: Move, at: Route) -> Bool {
  path = move.from else return false
  from = path.parts('/')
  from[..from.size - 1] == at
}

// Whether what move `at` names is in the parent that it gives it, once the later moves
// have been made.
pub spec fn stays_in_parent(list: [Move], at: Int) -> Bool {
  move = list.get(at) else return false
  (to, later) = (move.to.parts('/'), list[at + 1..])
  end = route_after(to, later)
  end.size > 0 and end[..end.size - 1] == route_after(to[..to.size - 1], later)
}
