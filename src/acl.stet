// Reads and sets POSIX ACLs, as the bytes that Linux keeps them in.
import io
import system { OpenFile }
import unix { FileControl, FileInfo }

// A folder's default ACL is what the things that are made in it start with.
pub table Kind | attribute: Str {
  access       | "system.posix_acl_access"
  default      | "system.posix_acl_default"
}

// An ACL with no entries, just the format's version. Setting it removes the ACL.
const empty: [u8] = [2, 0, 0, 0]

fn get(handle: OpenFile, kind: Kind) -> List<u8>? {
  match FileInfo.get_attribute(handle, kind.attribute) {
    :ok(found) => found
    :failed(:missing | :unsupported) => none
    :failed(reason) => fail reason
  }
}

pub fn of(folder: io.Folder, kind: Kind) -> List<u8>? {
  get(folder.handle, kind) catch reason { fail folder.error("", reason) }
}

pub fn of_file(file: io.File) -> List<u8>? {
  get(file.handle, :access) catch reason { fail file.error(reason) }
}

pub fn set_default(folder: io.Folder, to: [u8]?) {
  outcome = FileControl.set_attribute(folder.handle, Kind.default.attribute, to else empty)
  if outcome is :failed(reason) { fail folder.error("", reason) }
}
