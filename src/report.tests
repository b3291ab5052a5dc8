import ./layout
import ./plan { BreaksLock }
import ./refusals
import ./samples { tree_of }

fn reported(folders: [(Str, Str)], text: Str) -> Text {
  before = tree_of(folders)
  list = moves.parse(text)
  moved = layout.arrange(before, list)
  after = plan.make(before, moved) catch BreaksLock(broken) {
    return refusals.broken_lock(moved.shape, broken).message
  }

  moves_made(
    list,
    Map(),
    changes.of_files(before, moved, after),
    changes.of_dashboards(before, moved, after),
  )
}

test "the report has each file that's touched, and each dashboard that changes" {
  folders: List<(Str, Str)> = [
    ("", "c = 0"),
    ("b*", "c = 1\nf = 2"),
    ("w*", ""),
    ("x*", "c = 1"),
    ("y*", "c = 1\nz = 3"),
  ]
  expect reported(folders, "w -> b/\nx -> b/ inherit f\ny -> b/") == """
    move w -> b/w
    move x -> b/x
    move y -> b/y
    create b/w/settings.conf
      + c = 0
      + unset f
    remove b/x/settings.conf
      - c = 1
    edit b/y/settings.conf
      - c = 1
      + unset f
    inherit b/x/main.dashboard
      f: unset -> "2"
    3 moves, 3 settings files touched, 1 dashboard changed

    """
}

test "a line whose value changes is reported as removed and added" {
  expect reported([("*", "c = 0"), ("b", "c = 0"), ("b/y*", "c = 1"), ("x*", "c = 1")], "x -> b/")
    == """
      move x -> b/x
      edit b/settings.conf
        - c = 0
        + c = 1
      remove b/x/settings.conf
        - c = 1
      remove b/y/settings.conf
        - c = 1
      1 move, 3 settings files touched, 0 dashboards changed

      """
}

test "a refusal names the lock and the folder" {
  expect reported([("", ""), ("b", "lock c = 1"), ("x*", "")], "x -> b/")
    == `b/settings.conf locks c as "1", so b/x can't keep it as unset`
  expect reported([("", ""), ("b", "c = 2"), ("x*", "lock c = 1")], "x -> b/ inherit c")
    == `b/x/settings.conf locks c as "1", so b/x can't inherit it as "2"`
}

test "a name can't add a line of its own" {
  expect effective_settings(tree_of([("", ""), ("a\nb*", "")])) == "a\u{fffd}b/main.dashboard\n"
  expect reported([("", "c = 1"), ("b", "c = 2"), ("x", ""), ("x/a\nb*", "c = 1")], "x -> b/")
    .lines()
    .has("remove b/x/a\u{fffd}b/settings.conf")
}
