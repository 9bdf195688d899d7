#!/bin/sh
# Tests the output and exit codes of the built program, $PROGRAM. It runs in an empty folder.
set -eu

# Runs a command, saves what it prints in the files out and err, and checks its exit code.
expect_exit() {
  expected_code=$1
  shift
  code=0
  "$@" > out 2> err || code=$?
  if [ "$code" != "$expected_code" ]; then
    echo "$*: expected exit code $expected_code, but got $code: $(cat err)"
    exit 1
  fi
}

expect_text() {
  grep -qF -- "$2" "$1" || { echo "expected '$2' in $1, but got: $(cat "$1")"; exit 1; }
}

printf 'batters: Asha, Ben\n? ? 1 ? # first\n? ? 4 ?\n' > book
printf 'batters: Asha, Ben\n0.1 Asha 1 1/0 # first\n0.2 Ben 4 5/0\n' > expected
expect_exit 0 "$PROGRAM" replay book
expect_text out 'Asha 1 + Ben 4 + extras 0 = 5/0'
diff expected book

expect_exit 2 "$PROGRAM" replay missing
expect_text err 'no such file or folder'

expect_exit 0 "$PROGRAM" --help
expect_text out usage
expect_text out 'remove FILE BALL'
