#!/bin/sh
# Tries the built program, $PROGRAM, on a real file system. It runs in an empty folder.
set -eu

# Runs a command, saves what it prints in the files out and err, and checks its exit code.
expect_exit() {
  expected_code=$1
  shift
  code=0
  "$@" > out 2> err || code=$?
  if [ "$code" != "$expected_code" ]; then
    echo "$*: expected exit code $expected_code, but got $code: $(cat out err)"
    exit 1
  fi
}

expect_text() {
  grep -qF -- "$2" "$1" || { echo "expected '$2' in $1, but got: $(cat "$1")"; exit 1; }
}

mkdir -p folder/logs
printf 'plan\n' > folder/plan.txt
seq 300000 > 'folder/logs/run 1.log'
: > folder/empty
(cd folder && find . -type f -exec cksum {} +) > manifest

expect_exit 0 "$PROGRAM" list manifest
(cd folder && cksum empty 'logs/run 1.log' plan.txt) | diff - out

expect_exit 2 "$PROGRAM" list missing
expect_text err 'no such file or folder'

expect_exit 0 "$PROGRAM" --help
expect_text out usage
