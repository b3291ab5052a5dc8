// The folder that the program is run from. The runtime won't rename it, or one above it.
import io

// If it has been deleted, this is the nearest folder above it that hasn't.
fn absolute_path() -> Text {
  var path: Path = "."
  loop {
    return io.real_path(path) catch io.Error { reason: :missing, .. } {
      path = "{path}/.."
      continue
    }
  }
}

// Returns its path in the tree, or none if it isn't below the top.
pub fn find(top: Path) -> Text? {
  // It may be closed to this user, which is no reason to stop a move.
  (working, real_top) = (absolute_path(), io.real_path(top)) catch _ { return none }
  working.strip_prefix(real_top.trim_suffix("/") + "/").map(path => Text(path))
}

// Returns why the folder at `path` can't be renamed, if that's so.
pub fn obstacle(working: Str?, path: Str) -> Text? {
  if not "{try working}/".starts_with("{path}/") { return none }
  "{path} is or holds the working folder, so run rehome from elsewhere"
}

expect obstacle("us/sales", "us") is not none and obstacle("us", "us") is not none
expect obstacle("usa", "us") is none and obstacle("us", "us/sales") is none
