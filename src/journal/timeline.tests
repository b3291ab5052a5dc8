import random

test "two folders that are swapped are told apart, with what's in them" {
  swap = Timeline([
    Step { from: "a", to: "c" },
    Step { from: "b", to: "a" },
    Step { from: "c", to: "b" },
  ])
  expect [0, 2, 3].map(step => swap.first_path("a/x", stage_before(step))) == ["a/x", "b/x", "b/x"]
  expect [0, 1, 3].map(step => swap.first_path("b", stage_before(step))) == ["b", "b", "a"]
  expect swap.first_path("", stage_before(3)) == ""
}

// Returns random steps, and for each stage the first path of everything, found by plain renaming.
fn random_steps(seed: u64) -> (List<Step>, List<Map<Text, Text>>) {
  names: List<Text> = ["a", "b", "c"]
  first: List<Text> = ["", "a", "a/a", "a/b", "b", "b/c"]
  var rng = random.new(seed), steps = List<Step>()
  var stages: List<Map<Text, Text>> = [Map.of(first, path => (path, path))]
  for _ in 0..30 {
    now = stages[steps.size]
    paths = now.keys()
    from = paths[rng.below(paths.size)]
    to = tree_path.join(paths[rng.below(paths.size)], names[rng.below(names.size)])
    if now.has(to) or to.starts_with("{from}/") { continue }

    var next = Map<Text, Text>()
    for path, first_path in now {
      is_moved = not from.is_empty() and "{path}/".starts_with("{from}/")
      next[if is_moved { "{to}{path[from.size..]}" } else { path }] = first_path
    }

    if from.is_empty() { next[to] = tree_path.made_up(steps.size) }
    steps.push(Step { from: if from.is_empty() { none } else { from }, to })
    stages.push(next)
  }

  (steps, stages)
}

test "every path has the first path that plain renaming gives it" {
  (steps, stages) = random_steps(u64(each(0..300)))
  found = Timeline(steps)
  for step_number, paths in stages {
    for path, first_path in paths {
      expect found.first_path(path, stage_before(step_number)) == first_path
    }
  }

  for path, first_path in stages[steps.size] { expect found.last_path(first_path) == path }
}
