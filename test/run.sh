#!/bin/sh
# Tests the output and exit codes of the built program, $PROGRAM. It runs in an empty folder.
set -eu

# Runs a command, saves what it prints in the files out and err, and checks its exit code.
expect_exit() {
  expected_code=$1
  shift
  code=0
  "$@" > out 2> err || code=$?
  if [ "$code" != "$expected_code" ]; then
    echo "$*: expected exit code $expected_code, but got $code: $(cat err)"
    exit 1
  fi
}

expect_text() {
  grep -qF -- "$2" "$1" || { echo "expected '$2' in $1, but got: $(cat "$1")"; exit 1; }
}

cat > checks <<'END'
length 100
hem 2
pattern gold
  block babadua 10
  block plain 10
strips gold gold gold
align gold babadua with gold plain
END
expect_exit 0 "$PROGRAM" checks
expect_text out 'pieces 300 + hems 12 + waste 12 = 324 cm woven'

expect_exit 2 "$PROGRAM" missing
expect_text err 'no such file or folder'

expect_exit 0 "$PROGRAM" --help
expect_text out usage
expect_text out 'top 1 babadua'

# A page that was cut short mustn't pass for a plan.
if [ -w /dev/full ]; then
  expect_exit 3 sh -c '"$PROGRAM" checks > /dev/full'
  expect_text err 'the output is incomplete'
fi
