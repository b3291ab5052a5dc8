// Who may do what with a file.
import file_details
import io
import ./acl

pub data Permissions { mode: Int, user: Int, group: Int, acl: List<u8>? }

fn of_open(file: io.File) -> Permissions {
  found = file_details.metadata_of(file)
  Permissions { mode: found.mode, user: found.user, group: found.group, acl: acl.of_file(file) }
}

// Returns none unless there's a file that this user may read.
pub fn of(folder: io.Folder, path: Str) -> Permissions? {
  of_open(folder.open(path)) catch e {
    if e.reason is :missing | :link | :is_folder | :not_file | :denied { return none }
    fail e
  }
}

// Gives one file the permissions of another, durably. Returns false if this user can't.
pub fn copy_to(source: io.File, folder: io.Folder, path: Str) -> Bool {
  wanted = of_open(source)
  if of(folder, path) != wanted {
    _ = file_details.copy_permissions(
      source,
      folder.open_to_write(path, create: false),
    ) catch io.Error { reason: :denied, .. } {
      return false
    }
  }

  folder.sync(path)
  of(folder, path) == wanted
}
