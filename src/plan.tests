import ./moves
import ./samples { tree_of }
import ./settings_file

// Returns the settings after the moves, as "path: line, line" for each folder that has some.
fn planned(folders: [(Str, Str)], list: Str) -> List<Text> {
  before = tree_of(folders)
  after = make(before, layout.arrange(before, moves.parse(list)))
  paths = after.paths()
  var files = List<Text>()
  for id, folder in after.folders {
    text = settings_file.rewrite("", folder.settings) else continue
    files.push("{paths[id]}: {text.lines().join(", ")}")
  }

  files
}

test "a moved folder overrides what differs, and unsets what's new" {
  expect planned(
    [("", ""), ("a", "c = 1\nz = 1"), ("a/x*", ""), ("b*", "f = 2\nz = 1")],
    "a/x -> b/",
  ) == ["a: c = 1, z = 1", "b: f = 2, z = 1", "b/x: c = 1, unset f"]
}

test "repeats are removed from what moves, and left alone elsewhere" {
  expect planned(
    [("", "c = 1"), ("a*", "c = 1"), ("b*", "c = 2"), ("x*", "c = 2"), ("x/y*", "c = 2")],
    "x -> b/",
  ) == [": c = 1", "a: c = 1", "b: c = 2"]
}

test "a folder picks nothing up on its way through" {
  expect planned([("", "c = 1"), ("b*", "lock c = 2"), ("x*", "")], "x -> b/\nb/x -> y")
    == [": c = 1", "b: lock c = 2"]
}

test "inheriting anew replaces the folder's own value, but not a subfolder's" {
  expect planned(
    [("", "z = 1"), ("b*", "c = 2\nz = 2"), ("x*", "c = 3"), ("x/y*", "c = 3")],
    "x -> b/ inherit c",
  ) == [": z = 1", "b: c = 2, z = 2", "b/x: z = 1", "b/x/y: c = 3"]
}

test "one folder's choice to inherit doesn't reach another that's moved into it or out of it" {
  folders: List<(Str, Str)> = [("", "c = 1"), ("b*", "c = 2"), ("w*", ""), ("x*", ""), ("x/y*", "")]
  expect planned(folders, "w -> x/\nx -> b/ inherit *\nb/x/y -> b/")
    == [": c = 1", "b: c = 2", "b/x/w: c = 1", "b/y: c = 1"]
}

test "a move that breaks a lock is refused, however deep the override is" {
  (top, inner) = each(("c = 1", ""), ("", ""), ("c = 2", "c = 1"), ("c = 2", "lock c = 1"))
  folders: List<(Str, Str)> = [
    ("", top),
    ("b", "lock c = 2"),
    ("b/d", ""),
    ("x", ""),
    ("x/y*", inner),
  ]
  expect planned(folders, "x -> b/d/") fails BreaksLock {
    key: "c",
    locker: 1,
    locked: some("2"),
    ..,
  }
}

test "a folder may go under a lock if it agrees with it, or inherits it" {
  (line, list) = each(("c = 2", "x -> b/"), ("c = 1", "x -> b/ inherit c"))
  expect planned([("", ""), ("b*", "lock c = 2"), ("x*", line)], list) == ["b: lock c = 2"]
}

test "a folder's own lock stays, and can't be inherited away" {
  folders: List<(Str, Str)> = [("", ""), ("b*", "c = 2"), ("d*", "c = 1"), ("x*", "lock c = 1")]
  expect planned(folders, "x -> d/") == ["b: c = 2", "d: c = 1", "d/x: lock c = 1"]
  expect planned(folders, "x -> b/ inherit c") fails BreaksLock { folder: 2, locker: 2, .. }
}

test "a folder that leaves a lock keeps its value" {
  expect planned([("", ""), ("b*", "lock c = 2"), ("b/x*", "")], "b/x -> /")
    == ["b: lock c = 2", "x: c = 2"]
}

// Moves x into b, which already has y. Both x and y need c = 1, unless the arguments say otherwise.
fn joined(parent: (Str, Str), sibling: Str = "c = 1") -> List<Text> {
  planned([("*", "c = 0"), parent, ("b/y*", sibling), ("x*", "c = 1")], "x -> b/")
}

test "an override that all siblings share is lifted" {
  expect joined(("b", "")) == [": c = 0", "b: c = 1"]
}

test "nothing is lifted past a dashboard, a disagreement, a lock or the parent's own value" {
  expect joined(("b*", "")) == [": c = 0", "b/x: c = 1", "b/y: c = 1"]
  expect joined(("b", ""), "c = 2") == [": c = 0", "b/x: c = 1", "b/y: c = 2"]
  expect joined(("b", ""), "lock c = 1") == [": c = 0", "b/x: c = 1", "b/y: lock c = 1"]
  expect joined(("b", "c = 2")) == [": c = 0", "b: c = 2", "b/x: c = 1", "b/y: c = 1"]
}

test "a lift needs every sibling, however many there are" {
  (third, files): (Str, List<Text>) =
    each(("c = 1", ["b: c = 1"]), ("c = 2", ["b/x: c = 1", "b/y: c = 1", "b/z: c = 2"]))
  folders: List<(Str, Str)> = [
    ("*", ""),
    ("b", ""),
    ("b/y*", "c = 1"),
    ("b/z*", third),
    ("x*", "c = 1"),
  ]
  expect planned(folders, "x -> b/") == files
}

test "a key that the parent inherits anew isn't lifted into it, but the others are" {
  folders: List<(Str, Str)> = [
    ("*", ""),
    ("b*", "c = 2"),
    ("x", ""),
    ("x/y*", "c = 1\nz = 1"),
    ("x/z*", "c = 1\nz = 1"),
  ]
  expect planned(folders, "x -> b/ inherit c")
    == ["b: c = 2", "b/x: z = 1", "b/x/y: c = 1", "b/x/z: c = 1"]
}

test "a lift may replace a line of the parent's that only repeats" {
  expect joined(("b", "c = 0")) == [": c = 0", "b: c = 1"]
}

test "an only child keeps its override" {
  expect planned([("*", ""), ("b", ""), ("x*", "c = 1")], "x -> b/") == ["b/x: c = 1"]
}

test "a lift can follow a departure, and rise several levels" {
  folders: List<(Str, Str)> = [
    ("*", "c = 0"),
    ("a", ""),
    ("a/b", ""),
    ("a/b/x*", ""),
    ("a/b/y*", "unset c"),
    ("a/b/z*", "unset c"),
    ("a/d*", "unset c"),
  ]
  expect planned(folders, "a/b/x -> /") == [": c = 0", "a: unset c"]
}

test "a moved folder needs no override if its subfolders all want the new parent's value" {
  folders: List<(Str, Str)> = [
    ("*", "c = 0"),
    ("b*", "c = 1"),
    ("x", ""),
    ("x/y*", "c = 1"),
    ("x/z*", "c = 1"),
  ]
  expect planned(folders, "x -> b/") == [": c = 0", "b: c = 1"]
}

test "nothing is lifted where no move reaches" {
  folders: List<(Str, Str)> = [
    ("*", ""),
    ("b", ""),
    ("b/y*", "c = 1"),
    ("b/z*", "c = 1"),
    ("x*", ""),
  ]
  expect planned(folders, "x -> w") == ["b/y: c = 1", "b/z: c = 1"]
}

test "a new folder inherits, and folders that move into it keep their settings" {
  expect planned([("*", "c = 0"), ("b*", "c = 1"), ("x*", "")], "new b/n\nx -> b/n/")
    == [": c = 0", "b: c = 1", "b/n/x: c = 0"]
}

test "a new folder takes a lift, and passes it up, as one that was moved there would" {
  folders: List<(Str, Str)> = [
    ("*", ""),
    ("b", ""),
    ("b/z*", "c = 1"),
    ("x*", "c = 1"),
    ("y*", "c = 1"),
  ]
  expect planned(folders, "new n\nx -> n/\ny -> n/") == ["b/z: c = 1", "n: c = 1"]
  expect planned(folders, "new b/n\nx -> b/n/\ny -> b/n/") == ["b: c = 1"]
}

test "a folder that loses its last dashboard takes a lift, and one that gains a dashboard doesn't" {
  folders: List<(Str, Str)> = [
    ("", ""),
    ("a*", ""),
    ("a/y*", "c = 1"),
    ("a/z*", "c = 1"),
    ("b", ""),
    ("b/y*", "c = 2"),
    ("x*", "c = 2"),
  ]
  expect planned(folders, "a/main.dashboard -> b/\nx -> b/")
    == ["a: c = 1", "b/x: c = 2", "b/y: c = 2"]
}

test "a folder never changes to suit a dashboard, even if it has no others" {
  (home, destination) = each(("c = 1", ""), ("", "c = 1"), ("c = 1", "lock c = 2"))
  folders: List<(Str, Str)> = [("", ""), ("a*", home), ("b", destination)]
  expect planned(folders, "a/main.dashboard -> b/") fails LosesSettings { .. }
  expect planned(folders, "a/main.dashboard -> b/ inherit c") == planned(folders, "")
}

test "a dashboard only follows a folder that inherits anew if it ends in that folder" {
  folders: List<(Str, Str)> = [("", ""), ("a*", "c = 1"), ("b", "c = 2")]
  list = "a -> b/ inherit c\nb/a/main.dashboard -> b/\n"
  expect planned(folders, list) fails LosesSettings { .. }
  expect planned(folders, list + "b/main.dashboard -> b/a/") == ["b: c = 2"]
}

test "where a new folder's dashboards differ, the one whose last move is earliest counts" {
  folders: List<(Str, Str)> = [("", ""), ("a*", "c = 1"), ("b*", "c = 2")]
  list = "new n\na/main.dashboard -> n/\nb/main.dashboard -> n/b.dashboard\n"
  expect planned(folders, list) fails LosesSettings { losses: [Loss { now: some("1"), .. }] }
  expect planned(folders, list + "n/main.dashboard -> n/a.dashboard") fails LosesSettings {
    losses: [Loss { now: some("2"), .. }],
  }

  expect planned(folders, list + "n/main.dashboard -> n/a.dashboard inherit c")
    == ["a: c = 1", "b: c = 2", "n: c = 2"]
}

test "what inherits from a new folder gets the values of its dashboards" {
  folders: List<(Str, Str)> = [("*", ""), ("a*", "c = 1"), ("x*", "c = 2")]
  expect planned(folders, "new n\nnew n/m\nx -> n/m/ inherit c\na/main.dashboard -> n/")
    == ["a: c = 1", "n: c = 1"]
}
