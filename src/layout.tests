import ./samples { tree_of }

fn arranged(list: Str) -> Layout {
  arrange(tree_of([("", "k = 1"), ("a", ""), ("a/x*", ""), ("b", "")]), moves.parse(list))
}

test "a folder takes what's below it along" {
  layout = arranged("a -> b/c inherit k")
  expect layout.shape.paths() == ["", "b", "b/c", "b/c/x"]
  expect layout.histories == [
    History { origin: 0, has_lost_child: true },
    History { origin: 3 },
    History { origin: 1, is_moved: true, inherit: ["k"] },
    History { origin: 2 },
  ]
}

test "each move sees the tree that the last one left" {
  layout = arranged("a -> spare\nb -> a\nspare -> b\nb/x -> /")
  expect layout.shape.paths() == ["", "a", "b", "x"]
  expect layout.histories.map(history => history.origin) == [0, 3, 1, 2]
}

test "a name that begins like the folder's isn't inside it" {
  expect arranged("a -> ab").shape.paths() == ["", "ab", "ab/x", "b"]
}

test "an impossible move is refused" {
  (line, message) = each(
    ("b -> z", "there's no folder b"),
    ("a/x/main.dashboard -> z", "a dashboard's new name has to end in .dashboard"),
    ("a/main.dashboard -> /", "there's no dashboard a/main.dashboard"),
    ("a/x/main.dashboard -> a/x/", "a/x/main.dashboard already exists"),
    ("a/x/main.dashboard -> b/", "there's no folder b"),
    ("a -> y/z", "there's no folder y"),
    ("a -> a/x/", "a can't go inside itself"),
    ("a -> a", "a already exists"),
    ("a -> c", "c already exists"),
    ("c -> a/x/main.dashboard", "a/x/main.dashboard already exists"),
    ("c -> a/settings.conf", "the name settings.conf is reserved"),
    ("c -> .git", "the name .git is reserved"),
    ("new b/z", "there's no folder b"),
    ("new c", "c already exists"),
    ("new a/x/main.dashboard", "a/x/main.dashboard already exists"),
    ("new a/settings.conf", "the name settings.conf is reserved"),
    ("c -> d inherit kk", "no settings file mentions kk"),
    ("c -> d inherit z*", "no settings file mentions z*"),
  )
  expect arranged("b -> c\n{line}") fails BadMove { line_number: 2, message }
}

test "the first inherit whose folder ends in another parent is refused" {
  (list, line_number) = each(
    ("a -> c inherit *\nc -> b/ inherit k", 1),
    ("# Why\na/x -> / inherit k\na -> b/ inherit k\nb/a -> /\nx -> b/", 2),
    ("b -> c\na/x -> c/ inherit k\nc/x -> a/\nc -> d\na -> c", 2),  // Only the path is the same.
    ("b -> c\na/x/main.dashboard -> c/ inherit k\nc/main.dashboard -> a/x/\na -> c/", 2),
  )
  expect arranged(list) fails BadMove { line_number, .. }
}

test "later lines may use a new folder, or move one above it" {
  layout = arranged("new b/n\nnew b/n/m\na -> b/n/m/\nb -> c")
  expect layout.shape.paths() == ["", "c", "c/n", "c/n/m", "c/n/m/a", "c/n/m/a/x"]
  expect layout.histories[3] == History { origin: 5, made_by: 1, is_moved: true }
}

test "a new folder can't be moved itself" {
  message = "c/n is a new folder, so make it where it's to end up"
  expect arranged("new b/n\nb -> c\nc/n -> {each("c/m", "a/")}") fails BadMove {
    line_number: 3,
    message,
  }
}

test "a dashboard is followed through its moves, and frees its name" {
  layout = arranged("""
    a/x/main.dashboard -> b/ inherit k
    a/x -> a/y
    b/main.dashboard -> b/kpi.dashboard inherit k*
    new a/y/main.dashboard
    """)
  expect layout.shape.paths() == ["", "a", "a/y", "a/y/main.dashboard", "b"]
  expect layout.shape.folders.flat_map(folder => folder.dashboards.keys()) == ["kpi.dashboard"]
  expect layout.histories[2].has_lost_child
  expect layout.histories[4].arrivals["kpi.dashboard"] == Trip {
    start: Place { folder: 2, name: "main.dashboard" },
    inherit: ["k", "k*"],
    line_number: 3,
  }
}
