import random

test "two folders that are swapped are told apart, with what's in them" {
  swap =
    Origins([Step { from: "a", to: "c" }, Step { from: "b", to: "a" }, Step { from: "c", to: "b" }])
  expect [0, 2, 3].map(stage => swap.of("a/x", stage)) == ["a/x", "b/x", "b/x"]
  expect [0, 1, 3].map(stage => swap.of("b", stage)) == ["b", "b", "a"]
  expect swap.of("", 3) == ""
}

// Returns random steps, and for each stage the origin of every path, found by plain renaming.
fn random_steps(seed: u64) -> (List<Step>, List<Map<Text, Text>>) {
  names: List<Text> = ["a", "b", "c"]
  first: List<Text> = ["", "a", "a/a", "a/b", "b", "b/c"]
  var rng = random.new(seed), steps = List<Step>()
  var stages: List<Map<Text, Text>> = [Map.of(first, path => (path, path))]
  for _ in 0..30 {
    now = stages[steps.size]
    paths = now.keys()
    from = paths[rng.below(paths.size)]
    to = tree_path.join(paths[rng.below(paths.size)], names[rng.below(names.size)])
    if now.has(to) or to.starts_with("{from}/") { continue }

    var next = Map<Text, Text>()
    for path, origin in now {
      is_moved = not from.is_empty() and "{path}/".starts_with("{from}/")
      next[if is_moved { "{to}{path[from.size..]}" } else { path }] = origin
    }

    if from.is_empty() { next[to] = tree_path.made_up(steps.size) }
    steps.push(Step { from: if from.is_empty() { none } else { from }, to })
    stages.push(next)
  }

  (steps, stages)
}

test "every path has the origin that plain renaming gives it" {
  (steps, stages) = random_steps(u64(each(0..300)))
  found = Origins(steps)
  for stage, paths in stages {
    for path, origin in paths { expect found.of(path, stage) == origin }
  }

  for path, origin in stages[steps.size] { expect found.last_path(origin) == path }
}
