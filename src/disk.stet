// Reads a tree from the disk. No link is followed, so nothing outside the tree is ever read.
import io
import ./settings { Settings }
import ./settings_file
import ./tree { Dashboard, Folder, Id, Tree }
import ./tree_path

// A tree whose effective settings can't be worked out.
pub data InvalidTree { message: Text }

pub InvalidTree is Shown {
  fn text(self) -> Text { @message }
}

// Without the root line, the user may have named a subfolder of the real tree. The settings and
// locks above it would then be missed, and a move could change its dashboards.
fn parse_settings(path: Str, text: Str, is_top: Bool) -> Settings {
  contents = settings_file.parse(text) catch e {
    fail InvalidTree { message: "{path}:{e.line_number}: {e.mistake.message}" }
  }

  if is_top and not contents.is_root {
    fail InvalidTree { message: "this isn't the top of a tree: {path} needs the line `root`" }
  }

  if contents.is_root and not is_top {
    fail InvalidTree { message: "{path}: only the top of the tree may have the line `root`" }
  }

  contents.settings
}

// Returns the folder, and the names of its subfolders.
fn read_folder(root: io.Folder, path: Str, name: Str, parent: Id?) -> (Folder, List<Text>) {
  settings_path = settings_file.path_in(path)
  var text: Text? = none
  var subfolders = List<Text>(), found = Map<Text, Dashboard>(), other_names = List<Text>()
  for entry in root.list(path) {
    if entry.name == settings_file.name {
      text = root.read_text(settings_path)
    } else if entry.stat.kind is :folder {
      if tree_path.is_skipped(entry.name) {
        other_names.push(entry.name)
      } else {
        subfolders.push(entry.name)
      }
    } else if entry.stat.kind is :link {
      // It may lead to a dashboard, or to a folder of them, so it gets a dashboard's protection.
      found[entry.name] = :link(entry.stat.modified)
    } else if tree_path.is_dashboard_name(entry.name) {
      found[entry.name] = :file
    } else {
      other_names.push(entry.name)
    }
  }

  own = parse_settings(settings_path, text else "", parent is none)
  dashboards = Frozen.of(found)
  (Folder { name, parent, settings: own, text, dashboards, other_names }, subfolders)
}

// Fails unless `root` is the top of a tree.
pub fn check_top(root: io.Folder) { _ = read_folder(root, "", "", none) }

data Unread { path: Text, name: Text, parent: Id? }

pub fn read_tree(root: io.Folder) -> Tree {
  var folders = List<Folder>()
  var unread: List<Unread> = [Unread { path: "", name: "", parent: none }]
  while unread.pop() is some(next) {
    (folder, subfolders) = read_folder(root, next.path, next.name, next.parent)
    for _, name in reverse subfolders {
      unread.push(Unread { path: tree_path.join(next.path, name), name, parent: folders.size })
    }

    folders.push(folder)
  }

  found = Tree { folders }
  if found.lock_conflict() is some(conflict) {
    paths = found.paths()
    file = settings_file.path_in(paths[conflict.folder])
    lock_file = settings_file.path_in(paths[conflict.locker])
    fail InvalidTree { message: "{file}: {conflict.key} contradicts the lock in {lock_file}" }
  }

  found
}
