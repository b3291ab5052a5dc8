// Says which folder or dashboard a path means at each stage of a job, whose steps may reuse names.
//
// The stage is the number of steps that have been made. A thing's origin is its path at stage 0,
// or for a new folder a made-up one.
import ../tree_path
import ./job { Step }

// The step at `index` brings this to some name.
data Arrival { index: Int, origin: Text }

// A folder's origin, and a name in that folder.
type Place = (Text, Text)

pub type Origins {
  arrivals: Map<Place, List<Arrival>> = Map(),  // in the order of the steps
  last_places: Map<Text, Place> = Map(),        // of all that the steps move or make
}

pub fn Origins.new(steps: [Step]) -> Origins {
  var found = Origins {}
  for index, step in steps {
    origin = if step.from is some(from) { found.of(from, index) } else { tree_path.made_up(index) }
    (parent, name) = tree_path.split(step.to)
    place = (found.of(parent, index), Text(name))
    found.last_places[origin] = place
    found.arrivals.get_or_insert(place, []).push(Arrival { index, origin })
  }

  found
}

// The answer only means anything if the job has something at `path` at that stage.
pub fn Origins.of(self, path: Str, stage: Int) -> Text {
  var origin = ""
  for name in path.split('/') {
    origin = @last_arrival((origin, Text(name)), stage) else tree_path.join(origin, name)
  }

  origin
}

fn Origins.last_arrival(self, place: Place, stage: Int) -> Text? {
  arrivals = try @arrivals.get(place)
  arrivals[..arrivals.partition_point(each => each.index < stage)].last()?.origin
}

// Where the steps leave what has this origin.
pub fn Origins.last_path(self, origin: Str) -> Text {
  if origin.is_empty() { return "" }
  if @last_places.get(origin) is some((parent, name)) {
    return tree_path.join(@last_path(parent), name)
  }

  (parent, name) = tree_path.split(origin)
  tree_path.join(@last_path(parent), name)
}
