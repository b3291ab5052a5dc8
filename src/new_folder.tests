import system { FakeDisk }

with Fs, Disk, FileInfo, FileControl = FakeDisk.new()

fn permissions_of(path: Path) -> (Int, Int, Int) {
  found = file_details.metadata(path, follow: false) else panic("it was made")
  (found.mode, found.user, found.group)
}

fn give_away(path: Path, mode: Int, group: Int) {
  file_details.chown(path, 1000, group)
  file_details.chmod(path, mode)
}

test "a new folder takes its parent's mode, owner and group, whatever the umask" {
  mode = each(0o755, 0o750, 0o700, 0o2775, 0o1777)
  io.make_folders("t")
  give_away("t", mode, 50)
  Fs.default_umask = each(0, 0o022, 0o077)
  make(io.Folder.open_to_edit("t"), "new")
  expect permissions_of("t/new") == (mode, 1000, 50)
}

// The simulated disk has no ACLs.
expect narrowed(0o755, has_acl: true) == 0o700

test "a new folder gets as much of a colleague's permissions as a created file does" {
  (mode, group) = (0o700 + each(0..0o100), each(50, 60))
  io.make_folders("t")
  io.save("t/file", "")
  root = io.Folder.open_to_edit("t")
  give_away("t", mode, group)
  give_away("t/file", mode, group)
  (Fs.user, Fs.group, Fs.default_umask) = (1001, 50, 0o077)
  root.stage("file", "", at: "created")
  make(root, "new")
  expect permissions_of("t/new") == permissions_of("t/created")
}
