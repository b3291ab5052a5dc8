// Looks at and changes the simulated machine's disk, as another program would.
import file_details
import io
import system
import server/scenarios { main_host }
import ../../linked_trees
import ../../main { with_machine }
import ../../tree_path { name_of }

// Runs `scene` on a new machine, once `set_up` has written a tree there.
pub fn with_tree(set_up: fn(), scene: fn()) {
  with_machine(() => {
    set_up()
    scene()
  })
}

// Returns what `look` finds on a new machine, once `set_up` has run there.
pub fn seen_after<T: Owned>(set_up: fn(), look: fn() -> T) -> T {
  var seen: T? = none
  with_tree(set_up, () => { seen = look() })
  seen else panic("the scene ran")
}

pub fn all_files() -> Map<Text, List<u8>> { main_host().edit_disk(machine => machine.files) }

// Every name in the tree, with each folder's permissions and each file's text.
pub fn snapshot() -> Map<Text, Text> {
  main_host().run_function(() => {
    top = io.Folder.open_to_read("t")
    Map.of(top.walk(enter: _ => true), entry => {
      found = file_details.metadata_in(top, entry.name) else panic("it was just listed")
      text: Text = if found.kind is :file { top.read_text(entry.name) } else { "" }
      (entry.name, "{found.mode} {found.user} {found.group} {text}")
    })
  })
}

pub fn inode_at(path: Path) -> Int? {
  main_host().run_function(() => file_details.metadata(path, follow: false)?.inode)
}

pub fn exists(path: Str) -> Bool { inode_at(system.any_path(path)) is not none }

// The path of what has this name, wherever that is in the tree.
pub fn path_named(name: Str) -> Text? {
  main_host().run_function(() => {
    found = io.Folder.open_to_read("t").walk(enter: path => path != ".rehome-journal")
    found.first_where(entry => name_of(entry.name) == name)?.name
  })
}

pub fn rename(from: Str, to: Str) {
  main_host().run_function(() => io.Folder.open_to_edit("t").rename_new(from, to))
}

pub fn make_folder(path: Str) {
  main_host().run_function(() => io.Folder.open_to_edit("t").make_folders(path))
}

pub fn remove_folder(path: Str) {
  main_host().run_function(() => io.Folder.open_to_edit("t").remove_tree(path))
}

pub fn write_link(path: Str, target: Str) {
  main_host().run_function(() => linked_trees.make_link(path, target))
}

pub data Permissions { mode: Int, user: Int = 0, group: Int = 0 }

pub fn set_permissions(path: Str, to: Permissions) {
  main_host().run_function(() => {
    file_details.chown(system.any_path(path), to.user, to.group)
    file_details.chmod(system.any_path(path), to.mode)
  })
}

pub fn permissions_of(path: Str) -> Permissions? {
  main_host().run_function(() => {
    found = file_details.metadata(system.any_path(path), follow: false) else return none
    Permissions { mode: found.mode, user: found.user, group: found.group }
  })
}

pub fn set_umask(mask: Int) {
  main_host().edit_disk(machine => { machine.default_umask = mask })
}
