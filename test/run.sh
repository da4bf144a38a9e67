#!/bin/sh
# Tests the output and exit codes of the built program, $PROGRAM. It runs in an empty folder.
set -eu

# Runs a command, saves what it prints in the files out and err, and checks its exit code.
expect_exit() {
  expected_code=$1
  shift
  code=0
  "$@" > out 2> err || code=$?
  if [ "$code" != "$expected_code" ]; then
    echo "$*: expected exit code $expected_code, but got $code: $(cat err)"
    exit 1
  fi
}

expect_text() {
  grep -qF -- "$2" "$1" || { echo "expected '$2' in $1, but got: $(cat "$1")"; exit 1; }
}

printf 'CAT\nOXE\nWON\n' > grid
printf 'cat\nnet\ndog\n' > words
cat > expected <<END
Word  Start  End    Direction
CAT   r1c1   r1c3   right
NET   r3c3   r1c3   up
END
expect_exit 0 "$PROGRAM" grid words
diff expected out

expect_exit 2 "$PROGRAM" grid absent
expect_text err 'no such file or folder'

# A report that couldn't be written mustn't pass for an all-clear.
if [ -w /dev/full ]; then
  expect_exit 101 sh -c '"$PROGRAM" grid words > /dev/full'
  expect_text err 'the report is incomplete'
fi

expect_exit 0 "$PROGRAM" --help
expect_text out usage
expect_text out '-s, --shortest N'
