#!/bin/sh
# Tests the output and exit codes of the built program, $PROGRAM. It runs in an empty folder.
set -eu

# Runs a command, saves what it prints in the files out and err, and checks its exit code.
expect_exit() {
  expected_code=$1
  shift
  code=0
  "$@" > out 2> err || code=$?
  if [ "$code" != "$expected_code" ]; then
    echo "$*: expected exit code $expected_code, but got $code: $(cat err)"
    exit 1
  fi
}

expect_text() {
  grep -qF -- "$2" "$1" || { echo "expected '$2' in $1, but got: $(cat "$1")"; exit 1; }
}

printf 'one take a\none take b\n' > log
expect_exit 0 "$PROGRAM" log
expect_text out '2 events'

# The log is never overwritten, however it's named.
cp log original
ln -s log link
expect_exit 2 "$PROGRAM" log -o link
expect_exit 2 "$PROGRAM" -o log < log
expect_exit 2 "$PROGRAM" -o log <> log
(read -r _; expect_exit 2 "$PROGRAM" -o log) < log
cat log | expect_exit 2 "$PROGRAM" -o link
cat log | expect_exit 2 "$PROGRAM" /dev/stdin -o log
cmp log original

expect_exit 0 "$PROGRAM" -o saved.svg < log
cat log | "$PROGRAM" | cmp - saved.svg
cat log | "$PROGRAM" -o /dev/stdout | cmp - saved.svg
cat log | "$PROGRAM" -o /dev/stdout > printed.svg
cmp printed.svg saved.svg

expect_exit 2 "$PROGRAM" missing
expect_text err 'no such file or folder'

expect_exit 0 "$PROGRAM" --help
expect_text out usage
