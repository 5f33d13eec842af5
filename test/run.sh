#!/bin/sh
# Tests the output and exit codes of the built program, $PROGRAM. It runs in an empty folder.
set -e
set -u

# Runs a command, saves what it prints in the files out and err, and checks its exit code.
expect_exit() {
  expected_code=$1
  shift
  code=0
  "$@" > out 2> err || code=$?
  if [ "$code" != "$expected_code" ]; then
    echo "$*: expected exit code $expected_code, but got $code: $(cat err)"
    exit 1
  fi
}

expect_text() {
  grep -qF -- "$2" "$1" || { echo "expected '$2' in $1, but got: $(cat "$1")"; exit 1; }
}

printf 'thickness 30\nground 0\nroom heated Hut\nbox x 0..300 y 0..200 z 0..250\n' > hut
expect_exit 0 "$PROGRAM" hut
expect_text out '37.0000'

# Not every system has a device that's always full.
if [ -c /dev/full ]; then
  expect_exit 3 sh -c '"$PROGRAM" hut > /dev/full'
  expect_text err 'the output is incomplete'
fi

echo 'window x 1 y 0..100 z 0..100' >> hut
expect_exit 1 "$PROGRAM" - < hut
expect_text err 'line 5: '

expect_exit 2 "$PROGRAM" missing
expect_text err 'no such file or folder'

expect_exit 0 "$PROGRAM" --help
expect_text out usage
