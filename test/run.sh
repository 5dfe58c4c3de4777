#!/bin/sh
# Tests the output and exit codes of the built program, $PROGRAM. It runs in an empty folder.
set -eu

# Runs a command, saves what it prints in the files out and err, and checks its exit code.
expect_exit() {
  expected_code=$1
  shift
  code=0
  "$@" > out 2> err || code=$?
  if [ "$code" != "$expected_code" ]; then
    echo "$*: expected exit code $expected_code, but got $code: $(cat err)"
    exit 1
  fi
}

expect_text() {
  grep -qF -- "$2" "$1" || { echo "expected '$2' in $1, but got: $(cat "$1")"; exit 1; }
}

# Sends the report for a scene to a full disk, where the system has a device that acts as one.
expect_lost_report() {
  [ -c /dev/full ] || return 0
  expect_exit 101 sh -c '"$0" "$1" > /dev/full' "$PROGRAM" "$1"
  expect_text err 'standard output'
}

printf 'A.B\nconversation talk A B\nshot ann 2:1 A\n' > in
expect_exit 0 "$PROGRAM" in
expect_text out 'ann  neutral  aim 1 west'
expect_lost_report in

echo 'shot both 2:1 A B' >> in
expect_exit 1 "$PROGRAM" - < in
expect_text out 'No position for: both'
expect_lost_report in

# A pipe whose reader has gone ends the command quietly.
mkfifo pipe
expect_exit 141 sh -c 'exec 3<> pipe > pipe 3<&-; "$0" in' "$PROGRAM"
test ! -s err

expect_exit 2 "$PROGRAM" missing
expect_text err 'no such file or folder'

expect_exit 0 "$PROGRAM" --help
expect_text out usage
