import ./moves
import ./samples { tree_of }

fn fates(folders: [(Str, Str)], text: Str) -> List<Text> {
  before = tree_of(folders)
  find(before, layout.arrange(before, moves.parse(text)), Map(), none).map((_, folder) => {
    if folder.why_kept is some(reason) { "keep {folder.path}: {reason}" } else { folder.path }
  })
}

test "a parent is emptied in turn, but never the top" {
  folders: List<(Str, Str)> = [("", ""), ("a", "c = 1"), ("a/b", ""), ("a/b/c*", "")]
  expect fates(folders, "a/b/c -> /") == ["a", "a/b"]
  expect fates(folders, "a/b/c/main.dashboard -> /") == ["a", "a/b", "a/b/c"]
  expect fates(folders, "").is_empty()
}

test "a folder that's made or named isn't emptied, but one that's carried along is" {
  folders: List<(Str, Str)> = [("", ""), ("a", ""), ("a/b*", "")]
  expect fates(folders, "a/b/main.dashboard -> /\na -> c") == ["c/b"]
  expect fates(folders, "a/b/main.dashboard -> /\na/b -> b\nb -> a/").is_empty()
  expect fates(folders, "a/b/main.dashboard -> /\nnew a/b/c").is_empty()
}

test "a folder that was empty already stays, even if something passes through it" {
  folders: List<(Str, Str)> = [("", ""), ("a*", ""), ("a/spare", "")]
  expect fates(folders, "a/main.dashboard -> a/spare/\na/spare/main.dashboard -> /").is_empty()
}

test "a lock or a comment keeps a folder, and then its parent isn't emptied" {
  (text, reason) = each(
    ("c = 1\nlock d = 2", "locks d"),
    ("lock unset d", "locks d"),
    ("c = 1\n  # Ask finance.", "has a comment"),
    ("\u{feff}#", "has a comment"),
  )
  folders: List<(Str, Str)> = [("", ""), ("a", ""), ("a/b", text), ("a/b/c*", "color = #fff")]
  expect fates(folders, "a/b/c/main.dashboard -> /")
    == ["keep a/b: a/b/settings.conf {reason}", "a/b/c"]
}
