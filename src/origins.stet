// Says which folder or dashboard a path means at each stage of a job, whose steps may reuse names.
//
// The stage is the number of steps that have been made. A thing's origin is its path at stage 0,
// or for a new folder a made-up one.
import ./journal { Step }
import ./moves { split_path }
import ./tree

// The step at `index` brings this to some name.
data Arrival { index: Int, origin: Text }

// Each list is in the order of the steps, and goes by its folder's origin and the name in that.
pub type Origins { arrivals: Map<(Text, Text), List<Arrival>> }

// No real path has a zero byte.
pub fn of_new_folder(index: Int) -> Text { "\u{0}{index}" }
pub fn is_new(origin: Str) -> Bool { origin.starts_with("\u{0}") }

pub fn Origins.new(steps: [Step]) -> Origins {
  var found = Origins { arrivals: Map() }
  for index, step in steps {
    origin = if step.from is some(from) { found.of(from, index) } else { of_new_folder(index) }
    (parent, name) = split_path(step.to)
    place = (found.of(parent, index), Text(name))
    found.arrivals.get_or_insert(place, []).push(Arrival { index, origin })
  }

  found
}

// The answer only means anything if the job has something at `path` at that stage.
pub fn Origins.of(self, path: Str, stage: Int) -> Text {
  var origin = ""
  for name in path.split('/') {
    origin = @last_arrival((origin, Text(name)), stage) else tree.join(origin, name)
  }

  origin
}

fn Origins.last_arrival(self, place: (Text, Text), stage: Int) -> Text? {
  arrivals = try @arrivals.get(place)
  arrivals[..arrivals.partition_point(each => each.index < stage)].last()?.origin
}
