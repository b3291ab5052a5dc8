#!/bin/sh
# Tries the built program, $PROGRAM, on a real disk. It runs in an empty folder.
set -eu

# Runs a command, saves what it prints in the files out and err, and checks its exit code.
expect_exit() {
  expected_code=$1
  shift
  code=0
  "$@" > out 2> err || code=$?
  if [ "$code" != "$expected_code" ]; then
    echo "$*: expected exit code $expected_code, but got $code: $(cat err)"
    exit 1
  fi
}

expect_text() {
  grep -qF -- "$2" "$1" || { echo "expected '$2' in $1, but got: $(cat "$1")"; exit 1; }
}

mkdir -p t/us/sales t/eu outside
printf 'root\ncurrency = USD\n' > t/settings.conf
printf 'currency = EUR\n' > t/eu/settings.conf
touch t/us/sales/q1.dashboard t/eu/vat.dashboard outside/secret.dashboard

# A link counts as a dashboard, and isn't followed.
ln -s ../../outside t/us/link
expect_exit 0 "$PROGRAM" show t
diff - out <<END
eu/vat.dashboard
  currency = EUR
us/link
  currency = USD
us/sales/q1.dashboard
  currency = USD
END

# A settings file that's a link or a named pipe is refused.
ln -s ../eu/settings.conf t/us/settings.conf
expect_exit 2 "$PROGRAM" show t
expect_text err us/settings.conf
rm t/us/settings.conf
mkfifo t/us/settings.conf
expect_exit 2 "$PROGRAM" show t
rm t/us/settings.conf
