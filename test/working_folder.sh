#!/bin/sh
# Runs the built program, $PROGRAM, from inside the tree. It may not rename a folder that it's in.
set -eu
here=$PWD

make_tree() {
  rm -rf t
  mkdir -p t/us/sales t/eu
  printf 'root\ncurrency = USD\n' > t/settings.conf
  printf 'currency = EUR\n' > t/eu/settings.conf
  touch t/us/sales/q1.dashboard
}

# Runs the program from a folder, and prints its output, its errors and its exit code.
run_from() {
  code=0
  (cd "$1" && shift && "$PROGRAM" "$@") > out 2> err || code=$?
  grep -v '^This was a dry run' out | cat - err
  echo "exit $code"
}

echo 'us/sales -> eu/' > moves
for option in --dry-run ''; do
  make_tree
  run_from t/us/sales move ../.. "$here/moves" $option > found
  diff - found <<END
rehome: line 1: us/sales is or holds the working folder, so run rehome from elsewhere
exit 1
END

  run_from t/us move .. "$here/moves" --prune $option > found
  diff - found <<END
move us/sales -> eu/sales
keep us
create eu/sales/settings.conf
  + currency = USD
1 move, 1 settings file touched, 0 dashboards changed
rehome: us is kept, since it's the working folder: run rehome from elsewhere to prune such a folder
exit 0
END
done

# That move is left as a kill would leave it.
mkdir t/.rehome-journal
touch t/.rehome-journal/move-0
printf '%s' '{"edits":[{"path":"us/sales/settings.conf","new_text":"currency = USD\n"}],
  "renames":[{"from":"us/sales","to":"eu/sales"}]}' > t/.rehome-journal/job
run_from t/eu/sales recover ../.. > found
diff - found <<END
rehome: an interrupted move can't be undone: eu/sales is or holds the working folder, so run rehome from elsewhere
exit 4
END
run_from t/eu recover .. | grep -qx 'exit 0'
[ "$(ls t/us/sales)" = q1.dashboard ]

# Wherever it's run from, and however the tree is named, a dry run says just what the real one
# does. That's what a run from outside says, unless it says to run from elsewhere.
odd_name=$(printf 'caf\351')
ln -s t alias
make_deep_tree() {
  make_tree
  mkdir -p "t/us/$odd_name/.git" t/us/east t/usa
  touch "t/us/$odd_name/a.dashboard" t/us/east/b.dashboard t/usa/c.dashboard
}

for list in 'us -> eu/' 'us -> away\naway -> us' 'usa -> us/\nus/usa/c.dashboard -> /' \
  'us/east/b.dashboard -> /\nus/sales -> /' 'new x\nus/sales/q1.dashboard -> x/'; do
  printf "$list\n" > moves
  make_deep_tree
  run_from . move t moves --prune > outside
  for folder in . us usa eu us/sales us/east "us/$odd_name" "us/$odd_name/.git"; do
    for top in t alias; do
      echo "$list, from $folder, as $top"
      make_deep_tree
      run_from "t/$folder" move "$here/$top" "$here/moves" --prune --dry-run > dry
      run_from "t/$folder" move "$here/$top" "$here/moves" --prune > real
      diff dry real

      # The list is hindered just if a run from outside takes that folder away at some point.
      if grep -E '^(move|prune) ' outside | cut -d ' ' -f 2 | while read -r gone; do
        case "$folder/" in "$gone/"*) echo "$gone" ;; esac
      done | grep -q .; then
        grep -q 'run rehome from elsewhere' real
      else
        diff outside real
      fi
    done
  done
done

# A working folder that has been deleted still holds back the ones above it, and no other.
echo 'us/sales -> eu/' > moves
for folder in us/sales eu; do
  make_tree
  mkdir -p "t/$folder/gone/too"
  (cd "t/$folder/gone/too" && rm -r ../../gone && "$PROGRAM" move "$here/t" "$here/moves") \
    > out 2> err || echo "$folder $?" >> refused
done
[ "$(cat refused)" = 'us/sales 1' ]
