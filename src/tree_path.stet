// Paths in a tree. They're relative to the top, whose own path is empty.

// Linux has no longer name for a file or a folder.
pub const max_name_bytes = 255

pub const journal_folder = ".rehome-journal"

// Folders with these names aren't part of the tree.
pub fn is_skipped(name: Str) -> Bool { name == ".git" or name == journal_folder }

pub fn is_dashboard_name(name: Str) -> Bool { name.ends_with(".dashboard") }

pub fn join(folder_path: Str, name: Str) -> Text {
  if folder_path.is_empty() { name } else { "{folder_path}/{name}" }
}

// Returns the path of the folder that holds `path`, and the last name in it.
pub fn split(path: Str) -> (Str, Str) {
  match path.cut_last('/') {
    (above, some(name)) => (above, name)
    (_, none) => ("", path)
  }
}

pub fn parent_of(path: Str) -> Str { split(path).0 }
pub fn name_of(path: Str) -> Str { split(path).1 }

// A new folder has no path before the moves, so this makes one up from a number that's its own. No
// real path has a zero byte, so it isn't mistaken for a folder whose name it takes.
pub fn made_up(number: Int) -> Text { "\u{0}{number}" }

pub fn is_made_up(path: Str) -> Bool { path.starts_with("\u{0}") }

expect split("a/b/c") == ("a/b", "c") and split("a") == ("", "a")
expect join("a/b", "c") == "a/b/c" and join("", "a") == "a"
expect is_made_up(made_up(0)) and not is_made_up("0")
