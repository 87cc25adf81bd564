#!/bin/sh
# Changes a real file while the program is partway through it, and waiting for its output's reader.
set -eu

# Each component is busy at every 100th tick.
record() {
  printf 'sleep-trace 1\nlength %s\nsettle 3\n' "$2"
  seq "$1" | sed 's/.*/component c& 10/'
  echo data
  yes "$(printf '%099d' 0)" | head -c "$(($1 * $2))"
}

# The ways to give the program a file. The last two make it a stream, which is read in order.
by_name() { STET_CORES=4 "$PROGRAM" "$command" night; }
on_one_core() { STET_CORES=1 "$PROGRAM" "$command" night; }
as_input() { STET_CORES=4 "$PROGRAM" "$command" - < night; }
as_writable_input() { "$PROGRAM" "$command" - <> night; }
after_a_line() { { read -r _ && "$PROGRAM" "$command" -; } < night; }

# Runs the shell command $1 once the program has begun to print.
meddle() {
  { [ "$way" != after_a_line ] || echo title; cat original; } > night
  touch -t 202001010000 night
  {
    code=0
    "$way" 2> err || code=$?
    echo "$code" > code
  } | { dd bs=1 count=1 2> /dev/null; eval "$1"; cat; } > out
}

give_up() { echo "$command $way, with '$1': exit code $(cat code): $(cat err)"; exit 1; }

expect_refusal() {
  meddle "$1"
  case $way in by_name | on_one_core) name=night ;; *) name='standard input' ;; esac
  [ "$(cat code) $(cat err)" = "2 broken-sleep: \"$name\": it changed while it was being read" ] ||
    give_up "$1"
}

expect_same_night() {
  meddle "$1"
  [ "$(cat code)" = 0 ] && cmp expected out || give_up "$1"
}

try_each_change() {
  cat original | "$PROGRAM" "$command" - > expected
  for way in "$@"; do
    expect_refusal 'printf 1 | dd of=night bs=1 seek=30000000 conv=notrunc 2> /dev/null'
    expect_refusal 'touch -t 201901010000 night'
    expect_refusal 'printf 0 >> night; touch -t 202001010000 night'
    expect_refusal 'mv night other; printf 0 >> other'
    expect_refusal 'truncate -s 20000000 night'
    expect_refusal 'echo next > night'
    expect_same_night 'mv night other'
    expect_same_night 'echo next > other; mv other night'
    expect_same_night 'rm night'
  done
}

record 2 16000000 > original
for command in spells runs; do
  try_each_change by_name on_one_core as_input as_writable_input after_a_line
done

# This has too many components to be read on all cores.
record 1025 32000 > original
command=runs
try_each_change by_name as_input

# A named pipe's time changes with each write.
mkfifo pipe
cat original > pipe &
"$PROGRAM" runs pipe | cmp expected -
cat original > pipe &
"$PROGRAM" runs - < pipe | cmp expected -
