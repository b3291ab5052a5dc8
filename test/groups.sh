#!/bin/sh
# Tries new folders in a tree whose group isn't the user's. The simulated disk doesn't pass on or
# clear the set-group-ID bit as Linux does, and it has no ACLs.
set -eu
server_group=4242

# Root can give the tree to any group, and with no capabilities it has an ordinary user's rights.
without_privileges() { setpriv --bounding-set=-all --inh-caps=-all "$@"; }

if [ "$(id -u)" != 0 ] || ! without_privileges python3 -c pass; then
  echo 'it needs root, setpriv and python3' > "$SKIP_FILE"
  exit 0
fi

make_tree() {
  rm -rf t
  mkdir -p t/us/sales t/eu
  printf 'root\ncurrency = USD\n' > t/settings.conf
  printf 'currency = EUR\n' > t/eu/settings.conf
  touch t/us/sales/q1.dashboard
  chgrp -R "$server_group" t
  chmod 2750 t t/us t/us/sales t/eu
  chmod 640 t/settings.conf t/eu/settings.conf t/us/sales/q1.dashboard
}

printf 'new eu/exec\nnew eu/exec/q\nus/sales/q1.dashboard -> eu/exec/\n' > moves
move_with_umask() { (umask "$1" && without_privileges "$PROGRAM" move t moves) > out 2> err; }

for mask in 000 022 077; do
  make_tree
  move_with_umask $mask
  stat -c '%n %a %g' t/eu/exec t/eu/exec/q t/eu/exec/settings.conf > found
  diff - found <<END
t/eu/exec 2750 $server_group
t/eu/exec/q 2750 $server_group
t/eu/exec/settings.conf 640 $server_group
END
  diff /dev/null err
done

# This skips any launcher, which can take longer than the rest of the test.
python=$(python3 -c 'import sys; print(sys.executable)')

# Gives eu an ACL of this kind, in which another group has these rights.
set_acl() {
  "$python" -S -c '
import os, struct, sys
entries = [(1, 7, -1), (4, 1, -1), (8, int(sys.argv[2]), 4343), (16, 7, -1), (32, 0, -1)]
acl = struct.pack("<I", 2) + b"".join(struct.pack("<HHi", *entry) for entry in entries)
os.setxattr("t/eu", "system.posix_acl_" + sys.argv[1], acl)' "$@"
}

# Fails unless each file or folder has the mode, owner, group and ACLs of the first.
expect_like() {
  "$python" -S -c '
import os, sys
def permissions(path):
    found = os.stat(path)
    acls = {name: os.getxattr(path, name).hex() for name in os.listxattr(path) if "acl" in name}
    return oct(found.st_mode), found.st_uid, found.st_gid, acls
for path in sys.argv[2:]:
    if permissions(path) != permissions(sys.argv[1]):
        sys.exit(f"{path} has {permissions(path)}, and not {permissions(sys.argv[1])}")' "$@"
}

# Whatever the parent's permissions are, the new folders get just those, and the new file gets
# those of the parent's file. It makes no difference whether the top passes on the same group.
for mode in 2700 2750 2775 3770; do
  for acls in '' 'access 5' 'default 7' 'access 5 default 5' 'access 5 default 7'; do
    for mask in 000 077; do
      for top_mode in g+s g-s; do
        echo "eu is $mode with ACLs '$acls', the umask is $mask, and the top is $top_mode"
        make_tree
        chmod $top_mode t
        set -- $acls
        while [ $# -gt 0 ]; do set_acl "$1" "$2"; shift 2; done
        chmod $mode t/eu
        move_with_umask $mask
        expect_like t/eu t/eu/exec t/eu/exec/q
        expect_like t/eu/settings.conf t/eu/exec/settings.conf
        diff /dev/null err
        [ -z "$(find t -name '*rehome*')" ]
      done
    done
  done
done
