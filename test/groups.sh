#!/bin/sh
# Tries new folders in a tree whose group isn't the user's. The simulated disk doesn't pass on or
# clear the set-group-ID bit as Linux does, and it has no ACLs.
set -eu
server_group=4242

# Root can give the tree to any group, and with no capabilities it has an ordinary user's rights.
without_privileges() { setpriv --bounding-set=-all --inh-caps=-all "$@"; }

if [ "$(id -u)" != 0 ] || ! without_privileges true; then
  echo 'it needs root and setpriv' > "$SKIP_FILE"
  exit 0
fi

make_tree() {
  rm -rf t
  mkdir -p t/us/sales t/eu
  printf 'root\ncurrency = USD\n' > t/settings.conf
  printf 'currency = EUR\n' > t/eu/settings.conf
  touch t/us/sales/q1.dashboard
  chgrp -R "$server_group" t
  chmod 2750 t t/us t/us/sales t/eu
  chmod 640 t/settings.conf t/eu/settings.conf t/us/sales/q1.dashboard
}

printf 'new eu/exec\nnew eu/exec/q\nus/sales/q1.dashboard -> eu/exec/\n' > moves
move_with_umask() { (umask "$1" && without_privileges "$PROGRAM" move t moves) > out 2> err; }

for mask in 000 022 077; do
  make_tree
  move_with_umask $mask
  stat -c '%n %a %g' t/eu/exec t/eu/exec/q t/eu/exec/settings.conf > found
  diff - found <<END
t/eu/exec 2750 $server_group
t/eu/exec/q 2750 $server_group
t/eu/exec/settings.conf 640 $server_group
END
  diff /dev/null err
done
