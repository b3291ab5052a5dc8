#!/bin/sh
# Tries the built program, $PROGRAM, on a real disk. It runs in an empty folder.
set -eu

# Runs a command, saves what it prints in the files out and err, and checks its exit code.
expect_exit() {
  expected_code=$1
  shift
  code=0
  "$@" > out 2> err || code=$?
  if [ "$code" != "$expected_code" ]; then
    echo "$*: expected exit code $expected_code, but got $code: $(cat err)"
    exit 1
  fi
}

expect_text() {
  grep -qF -- "$2" "$1" || { echo "expected '$2' in $1, but got: $(cat "$1")"; exit 1; }
}

mkdir -p t/us/sales t/eu outside
printf 'root\ncurrency = USD\n' > t/settings.conf
printf 'currency = EUR\n' > t/eu/settings.conf
touch t/us/sales/q1.dashboard t/eu/vat.dashboard outside/secret.dashboard

# A link counts as a dashboard, and isn't followed.
ln -s "$PWD/outside" t/us/link
expect_exit 0 "$PROGRAM" show t
diff - out <<END
eu/vat.dashboard
  currency = EUR
us/link
  currency = USD
us/sales/q1.dashboard
  currency = USD
END

# A settings file that's a link or a named pipe is refused.
ln -s ../eu/settings.conf t/us/settings.conf
expect_exit 2 "$PROGRAM" show t
expect_text err us/settings.conf
rm t/us/settings.conf
mkfifo t/us/settings.conf
expect_exit 2 "$PROGRAM" show t
rm t/us/settings.conf

# A file that's edited keeps its mode, and a folder keeps its inode, whatever its name.
odd_name=$(printf 'caf\351 1')
mv t/us/sales "t/us/$odd_name"
printf '# Sales\n' > "t/us/$odd_name/settings.conf"
chmod 640 "t/us/$odd_name/settings.conf"
inode=$(stat -c %i t/us)
printf 'currency = GBP\n' > t/us/settings.conf
printf 'currency = GBP\n' >> "t/us/$odd_name/settings.conf"
touch t/us/home.dashboard
echo 'us -> eu/' > moves
expect_exit 0 "$PROGRAM" move t moves
expect_text out '1 settings file touched'
[ "$(cat "t/eu/us/$odd_name/settings.conf")" = '# Sales' ]
[ "$(stat -c %a "t/eu/us/$odd_name/settings.conf")" = 640 ]
[ "$(stat -c %i t/eu/us)" = "$inode" ]

# A created file takes the mode of the nearest one above its old place, whatever the umask.
for mask in 000 022 077; do
  mkdir -p "modes$mask/us/sales" "modes$mask/eu"
  echo root > "modes$mask/settings.conf"
  echo 'filter.region = us' > "modes$mask/us/settings.conf"
  chmod 640 "modes$mask/us/settings.conf"
  echo 'us/sales -> eu/' | (umask "$mask" && "$PROGRAM" move "modes$mask" -) > out
  [ "$(stat -c %a "modes$mask/eu/sales/settings.conf")" = 640 ]
done

# A new folder takes its parent's mode, whatever the umask, and a dashboard stays the same file.
for mask in 000 022 077; do
  top=modes$mask
  chmod 3750 "$top/us"
  echo sales > "$top/eu/sales/q1.dashboard"
  inode=$(stat -c %i "$top/eu/sales/q1.dashboard")
  echo 'week = monday' >> "$top/eu/sales/settings.conf"
  chmod 600 "$top/eu/sales/settings.conf"
  ln -s "$PWD/outside" "$top/eu/sales/link"
  printf 'new us/exec\neu/sales/q1.dashboard -> us/exec/\neu/sales/link -> us/exec/\n' > moves
  (umask "$mask" && "$PROGRAM" move "$top" moves) > out
  [ "$(stat -c %a "$top/us/exec")" = 3750 ]
  [ "$(stat -c %a "$top/us/exec/settings.conf")" = 640 ]
  [ "$(stat -c %i "$top/us/exec/q1.dashboard")" = "$inode" ]
  [ "$(readlink "$top/us/exec/link")" = "$PWD/outside" ]
done

# No move goes through a link.
mkdir t/spare
echo 'spare -> eu/us/link/' > moves
expect_exit 1 "$PROGRAM" move t moves

# Links are followed out of the tree and back, however the tree is named, and whatever their names.
mkdir -p linked/us/sales linked/eu linked/shared
echo root > linked/settings.conf
touch "linked/us/sales/$odd_name"
ln -s linked alias
ln -s "$PWD/alias/us/sales/$odd_name" linked/shared/absolute
ln -s ../../alias/us/sales linked/shared/roundabout
ln -s ../../../outside/secret.dashboard linked/us/sales/outward
ln -s ../../../outside/missing.dashboard linked/us/sales/broken
ln -s "../$(printf '%0300d' 0)" linked/us/sales/too-long
ln -s "$PWD/outside" linked/us/sales/fixed
echo 'us/sales -> /' > moves
expect_exit 1 "$PROGRAM" move alias moves
diff - err <<END
rehome: these links would no longer lead to the same file or folder:
  shared/absolute
  shared/roundabout
  us/sales/outward
END
rm linked/shared/*
echo 'us/sales -> eu/' > moves
expect_exit 0 "$PROGRAM" move alias moves
[ linked/eu/sales/outward -ef outside/secret.dashboard ]

# Every link is named, however many there are.
(cd linked/shared && seq -f ../eu/f%g 5000 | xargs touch && seq -f ../eu/f%g 5000 | xargs ln -s -t .)
echo 'eu -> europe' > moves
expect_exit 1 "$PROGRAM" move linked moves --dry-run
[ "$(grep -c '^  shared/f' err)" = 5000 ]

# A settings file that another program has open for writing isn't replaced.
printf '# Spare\n' > t/spare/settings.conf
echo 'spare -> eu/' > moves
cp -a t expected
exec 3>> t/spare/settings.conf
expect_exit 3 "$PROGRAM" move t moves
exec 3>&-
expect_text err 'another program is changing spare/settings.conf'
diff -r --no-dereference expected t

# An emptied folder is pruned, unless its settings file is open for writing.
mkdir -p shells/us/east shells/us/west
echo root > shells/settings.conf
touch shells/us/east/a.dashboard shells/us/west/b.dashboard
touch shells/us/east/settings.conf shells/us/west/settings.conf
printf 'us/east/a.dashboard -> /\nus/west/b.dashboard -> /\n' > moves
exec 3>> shells/us/west/settings.conf
expect_exit 0 "$PROGRAM" move shells moves --prune
exec 3>&-
diff - out <<END
move us/east/a.dashboard -> a.dashboard
move us/west/b.dashboard -> b.dashboard
prune us/east
keep us/west
remove us/east/settings.conf
2 moves, 1 settings file touched, 0 dashboards changed
END
expect_text err 'another program is changing us/west/settings.conf'
[ "$(ls -A shells/us)" = west ]
[ -f shells/us/west/settings.conf ]
[ ! -e shells/.rehome-journal ]

# Starts 300 moves, sends a signal once they're under way, and waits for the end.
interrupt() {
  rm -rf many
  mkdir -p many/to
  echo root > many/settings.conf
  echo 'currency = EUR' > many/to/settings.conf
  for n in $(seq 300); do echo "f$n -> to/"; done > moves
  (cd many && seq -f f%g 300 | xargs mkdir && seq -f f%g/a.dashboard 300 | xargs touch)
  rm -rf expected
  cp -a many expected
  "$PROGRAM" move many moves > out &
  while [ -d many/f1 ] && kill -0 $! 2> /dev/null; do :; done
  kill "-$1" $! 2> /dev/null || true
  wait $! || true
}

# A request to stop doesn't leave the moves half done.
interrupt TERM
[ -d many/to/f300 ]
[ ! -e many/.rehome-journal/job ]

# A kill is undone, unless it came too late.
interrupt KILL
if [ -e many/.rehome-journal/job ]; then
  # The journal holds the text of settings files that other users may not be allowed to read.
  [ "$(stat -c %a many/.rehome-journal)" = 700 ]
  expect_exit 4 "$PROGRAM" show many
  expect_exit 0 "$PROGRAM" recover many
  diff -r expected many
else
  [ -d many/to/f300 ]
fi

# Once the moves are made, a request to stop doesn't cut off their report. This one is too long for
# a pipe, so it's still being written after its first line has been read.
mkdir -p long/from long/to
printf 'root\nnote = %s\n' "$(head -c 3000000 /dev/zero | tr '\0' x)" > long/settings.conf
echo 'note = short' > long/to/settings.conf
echo 'from -> to/' > moves
mkfifo report
"$PROGRAM" move long moves > report &
{
  read -r _
  flock -n -x long true  # A slow reader doesn't keep the tree locked.
  kill -TERM $!
  sleep 0.2
  tail -n 1 > out
} < report
wait $! || true
expect_text out '1 move, 1 settings file touched'
