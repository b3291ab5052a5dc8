// Makes a folder with its parent's permissions, whatever the umask.
import file_details
import io

const acl_attribute = "system.posix_acl_access"
const special_bits = 0o7000  // set-user-ID, set-group-ID and sticky

// The mode for a folder that can't have its parent's group. As with a file, its own group and
// everyone else get just the rights that both had. An ACL may deny anyone, so then they get none.
fn narrowed(mode: Int, has_acl: Bool) -> Int {
  common = if has_acl { 0 } else { (mode >> 3) & mode & 0o7 }
  (mode & 0o700) | (common << 3) | common
}

// Nobody else can enter the folder until it has those permissions. Its name isn't synced.
pub fn make(parent: io.Folder, name: Str) {
  parent.make_folders(name, mode: 0o700, durable: false)
  made = parent.subfolder(name)

  mode = file_details.metadata_of(parent).mode
  rights = if file_details.copy_permissions(parent, made) {
    mode & 0o777
  } else {
    narrowed(mode, file_details.attributes(parent).has(acl_attribute.bytes))
  }

  wanted = rights | (mode & special_bits)
  if file_details.metadata_of(made).mode != wanted { file_details.set_metadata(made, mode: wanted) }
  made.sync()
}
