#!/bin/sh
# Runs the built program, $PROGRAM, from inside the tree. It may not rename a folder that it's in.
set -eu
here=$PWD

make_tree() {
  rm -rf t
  mkdir -p t/us/sales t/eu
  printf 'root\ncurrency = USD\n' > t/settings.conf
  printf 'currency = EUR\n' > t/eu/settings.conf
  touch t/us/sales/q1.dashboard
}

# Runs the program from a folder, and prints its output, its errors and its exit code.
run_from() {
  code=0
  (cd "$1" && shift && "$PROGRAM" "$@") > out 2> err || code=$?
  grep -v '^This was a dry run' out | cat - err
  echo "exit $code"
}

echo 'us/sales -> eu/' > moves
for option in --dry-run ''; do
  make_tree
  run_from t/us/sales move ../.. "$here/moves" $option > found
  diff - found <<END
rehome: line 1: us/sales is or holds the working folder, so run rehome from elsewhere
exit 1
END

  run_from t/us move .. "$here/moves" --prune $option > found
  diff - found <<END
move us/sales -> eu/sales
keep us
create eu/sales/settings.conf
  + currency = USD
1 move, 1 settings file touched, 0 dashboards changed
rehome: us is kept, since it's the working folder: run rehome from elsewhere to prune such a folder
exit 0
END
done

# That move is left as a kill would leave it.
mkdir t/.rehome-journal
touch t/.rehome-journal/move-0
printf '%s' '{"edits":[{"path":"us/sales/settings.conf","new_text":"currency = USD\n"}],
  "renames":[{"from":"us/sales","to":"eu/sales"}]}' > t/.rehome-journal/job
run_from t/eu/sales recover ../.. > found
diff - found <<END
rehome: an interrupted move can't be undone: eu/sales is or holds the working folder, so run rehome from elsewhere
exit 4
END
run_from t/eu recover .. | grep -qx 'exit 0'
[ "$(ls t/us/sales)" = q1.dashboard ]
