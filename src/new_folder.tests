import system { Disks, FakeDisk }
import unix { FakeProcess }

with Fs, Disk, Disks, FileInfo, FileControl = FakeDisk.new(), ProcessControl = FakeProcess.new()

fn permissions_of(path: Path) -> (Int, Int, Int) {
  found = file_details.metadata(path, follow: false) else panic("it was made")
  (found.mode, found.user, found.group)
}

fn give_away(path: Path, mode: Int, group: Int) {
  file_details.chown(path, 1000, group)
  file_details.chmod(path, mode)
}

test "a new folder takes its parent's mode, owner and group, whatever the umask" {
  mode = each(0o755, 0o750, 0o700, 0o2775, 0o1777)
  io.make_folders("t")
  give_away("t", mode, 50)
  Fs.default_umask = each(0, 0o022, 0o077)
  make(io.Folder.open_to_edit("t"), "new")
  expect permissions_of("t/new") == (mode, 1000, 50)
}

// The simulated disk has no ACLs.
expect narrowed(0o755, has_acl: true) == 0o700

test "a new folder gets as much of a colleague's permissions as a created file does" {
  (mode, group) = (0o700 + each(0..0o100), each(50, 60))
  io.make_folders("t")
  io.save("t/file", "")
  root = io.Folder.open_to_edit("t")
  give_away("t", mode, group)
  give_away("t/file", mode, group)
  (Fs.user, Fs.group, Fs.default_umask) = (1001, 50, 0o077)
  root.stage("file", "", at: "created")
  make(root, "new")
  expect permissions_of("t/new") == permissions_of("t/created")
}

// test/groups.sh tries what the mold is for, since the simulated disk never clears the bit.
test "a folder from a mold has its mode whatever the umask, and a crash leaves nothing else" {
  io.make_folders("t")
  root = io.Folder.open_to_edit("t")
  Fs.default_umask = each(0, 0o077, 0o777)
  changes = each(0..=12)
  Disk.power_loss_after = changes
  is_done = {
    make_in_mold(root, "new", 0o1770)
    true
  } catch _ {
    false
  }

  if changes == 12 { expect is_done }
  Disk.restart(each(0..6))
  after = io.Folder.open_to_edit("t")
  remove_mold(after, "new")
  if is_done or not after.list_names().is_empty() {
    expect after.list_names() == ["new"] and permissions_of("t/new").0 == 0o1770
  }
}
