import ./samples { dashboards_of, tree_of }

test "the nearest line about a key wins" {
  sample = tree_of([("", "a = 1\nb = 1"), ("x", "a = 2"), ("x/y", ""), ("x/y/z", "unset b")])
  values = sample.resolve()
  expect values[2].value == Map.of_pairs([("a", "2"), ("b", "1")])
  expect values[3].value == Map.of_pairs([("a", "2")])
  expect sample.paths() == ["", "x", "x/y", "x/y/z"]
  expect children_of(sample.folders) == [[1], [2], [3], []]
}

test "a lock binds every folder below it" {
  line = each("a = 2", "unset a", "lock a = 2")
  sample = tree_of([("", ""), ("x", "lock a = 1"), ("x/y", ""), ("x/y/z", line)])
  expect sample.lock_conflict() == LockConflict { folder: 3, key: "a", locker: 1 }
}

test "a key can be locked as unset" {
  expect tree_of([("", "lock unset a"), ("x", "a = 1")]).lock_conflict() is not none
}

test "a lock allows its own value, and doesn't bind its neighbors" {
  sample = tree_of([("", "a = 2"), ("x", "lock a = 1"), ("x/y", "a = 1"), ("z", "a = 3")])
  expect sample.lock_conflict() is none
}

test "trees are compared by path, whatever their order" {
  sample = tree_of([("", ""), ("x*", "a = 1"), ("y", "")])
  expect sample.is_same_as(tree_of([("", ""), ("y", ""), ("x*", "a = 1")]))
  expect not sample.is_same_as(tree_of([("", ""), ("x*", "a = 2"), ("y", "")]))
  expect not sample.is_same_as(tree_of([("", ""), ("x", "a = 1"), ("y", "")]))
  expect not sample.is_same_as(tree_of([("", ""), ("x*", "a = 1"), ("x/y", "")]))
  expect not sample.is_same_as(tree_of([("", ""), ("x*", "a = 1"), ("z", "")]))
  expect not sample.is_same_as(tree_of([("", ""), ("x*", "a = 1"), ("y", ""), ("z", "")]))

  renamed = Folder { ..sample.folders[1], dashboards: dashboards_of(["other.dashboard"]) }
  expect not sample.is_same_as(Tree { folders: [sample.folders[0], renamed, sample.folders[2]] })
}
