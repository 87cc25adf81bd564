#!/bin/sh
# Tests the output and exit codes of the built program, $PROGRAM. It runs in an empty folder.
set -eu

# Runs a command, saves what it prints in the files out and err, and checks its exit code.
expect_exit() {
  expected_code=$1
  shift
  code=0
  "$@" > out 2> err || code=$?
  if [ "$code" != "$expected_code" ]; then
    echo "$*: expected exit code $expected_code, but got $code: $(cat err)"
    exit 1
  fi
}

expect_text() {
  grep -qF -- "$2" "$1" || { echo "expected '$2' in $1, but got: $(cat "$1")"; exit 1; }
}

printf 'sleep-trace 1\nlength 6\nsettle 1\ncomponent cpu 35\ndata\n..##..' > trace
printf 'component\tstart\tend\ncpu\t2\t4\n' > expected
expect_exit 0 "$PROGRAM" runs trace
diff expected out

printf . >> trace
expect_exit 1 "$PROGRAM" spells trace
expect_text err 'left over'

expect_exit 2 "$PROGRAM" runs missing
expect_text err 'no such file or folder'

expect_exit 0 "$PROGRAM" --help
expect_text out usage

# Standard input may be a file, and a name may be a pipe's.
printf 'sleep-trace 1\nlength 6\nsettle 1\ncomponent cpu 35\ndata\n..##..' > trace
expect_exit 0 "$PROGRAM" runs - < trace
diff expected out
mkfifo pipe
cat trace > pipe &
expect_exit 0 "$PROGRAM" runs pipe
diff expected out
