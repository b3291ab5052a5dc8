// Says which folder or dashboard a path means at each stage of a job, whose steps may reuse names.
//
// Each thing goes by its first path, which is the one that it has before any step. A new folder's
// is made up from the number of the step that makes it.
import ../tree_path
import ./job { Job, Step }

// How far a job has got. Only the steps of its list change paths here, so the stages that come with
// its late edits and its prunes are all like the last one.
pub type Stage { steps_made: Int }

pub const first_stage = Stage { steps_made: 0 }

pub fn stage_before(step_number: Int) -> Stage { Stage { steps_made: step_number } }
pub fn stage_after(step_number: Int) -> Stage { Stage { steps_made: step_number + 1 } }
pub fn last_stage(job: Job) -> Stage { Stage { steps_made: job.steps.size } }

// A folder's first path, and a name in that folder.
type Slot = (Text, Text)

// This step brings something to a slot.
data Arrival { step_number: Int, first_path: Text }

pub type Timeline {
  arrivals: Map<Slot, List<Arrival>> = Map(),  // in the order of the steps
  last_slots: Map<Text, Slot> = Map(),         // of all that the steps move or make
}

pub fn Timeline.new(steps: [Step]) -> Timeline {
  var timeline = Timeline {}
  for step_number, step in steps {
    stage = stage_before(step_number)
    first_path = match step.from {
      some(from) => timeline.first_path(from, stage)
      none => tree_path.made_up(step_number)
    }

    (parent, name) = tree_path.split(step.to)
    slot = (timeline.first_path(parent, stage), Text(name))
    timeline.last_slots[first_path] = slot
    timeline.arrivals.get_or_insert(slot, []).push(Arrival { step_number, first_path })
  }

  timeline
}

// The answer only means anything if the job has something at `path` at that stage.
pub fn Timeline.first_path(self, path: Str, stage: Stage) -> Text {
  var so_far = ""
  for name in path.split('/') {
    so_far = @last_arrival((so_far, Text(name)), stage) else tree_path.join(so_far, name)
  }

  so_far
}

fn Timeline.last_arrival(self, slot: Slot, stage: Stage) -> Text? {
  arrivals = try @arrivals.get(slot)
  count = arrivals.partition_point(each => each.step_number < stage.steps_made)
  arrivals[..count].last()?.first_path
}

// Where the steps leave what has this first path.
pub fn Timeline.last_path(self, first_path: Str) -> Text {
  if first_path.is_empty() { return "" }
  if @last_slots.get(first_path) is some((parent, name)) {
    return tree_path.join(@last_path(parent), name)
  }

  (parent, name) = tree_path.split(first_path)
  tree_path.join(@last_path(parent), name)
}
