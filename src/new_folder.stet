// Makes a folder with its parent's permissions, whatever the umask.
import file_details
import io
import system { Fs }
import unix { ProcessControl }
import ./acl

const set_group_id = 0o2000
const special_bits = 0o7000  // set-user-ID, set-group-ID and sticky

// The mode for a folder that can't have its parent's group. As with a file, its own group and
// everyone else get just the rights that both had. An ACL may deny anyone, so then they get none.
fn narrowed(mode: Int, has_acl: Bool) -> Int {
  common = if has_acl { 0 } else { (mode >> 3) & mode & 0o7 }
  (mode & 0o700) | (common << 3) | common
}

fn mold_name(name: Str) -> Text { "{name}-mold" }

fn make_with_mode(parent: io.Folder, name: Str, mode: Int) -> io.Folder {
  umask = ProcessControl.umask(0)
  outcome = Fs.mkdir(parent.handle.entry(system.raw_name_bytes(name)), :mode(mode))
  _ = ProcessControl.umask(umask)
  if outcome is :failed(reason) { fail parent.error(name, reason) }
  parent.subfolder(name)
}

// Makes a folder that has all its permissions from the start, with its group and set-group-ID bit
// passed on by Linux. It's made in a private one, the mold, whose default ACL becomes its own ACL.
fn make_in_mold(parent: io.Folder, name: Str, mode: Int) {
  mold = make_with_mode(parent, mold_name(name), 0o700)
  (access, default) = (acl.of(parent, :access), acl.of(parent, :default))
  has_acl = access is not none or default is not none
  if has_acl { acl.set_default(mold, access) }

  made = make_with_mode(mold, name, mode)
  if has_acl { acl.set_default(made, default) }
  made.sync()
  mold.rename_new(name, name, into: parent)
  parent.remove(mold_name(name), durable: false)
}

// Removes what a failure or a crash in `make` has left beside the folder. That isn't synced.
pub fn remove_mold(parent: io.Folder, name: Str) {
  mold = mold_name(name)
  if not parent.exists(mold) { return }
  _ = parent.remove_folder_if_empty("{mold}/{name}", durable: false)
  parent.remove(mold, durable: false)
}

// Nobody else can enter the folder until it has those permissions. Its name isn't synced.
pub fn make(parent: io.Folder, name: Str) {
  parent.make_folders(name, mode: 0o700, durable: false)
  made = parent.subfolder(name)

  mode = file_details.metadata_of(parent).mode
  rights = if file_details.copy_permissions(parent, made) {
    mode & 0o777
  } else {
    narrowed(mode, acl.of(parent, :access) is not none)
  }

  wanted = rights | (mode & special_bits)
  if file_details.metadata_of(made).mode != wanted { file_details.set_metadata(made, mode: wanted) }

  // Linux clears that bit when somebody who isn't in the folder's group sets its mode or its ACL.
  if (wanted & set_group_id) != (file_details.metadata_of(made).mode & set_group_id) {
    parent.remove(name, durable: false)
    return make_in_mold(parent, name, mode)
  }

  made.sync()
}
