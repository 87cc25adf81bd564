#!/bin/sh
# A file is read on all cores, and a pipe in order. Both have to give the same answers.
set -eu

length=1500000

# The states are the digits of rising numbers. Making a line feed (10) or a 7 (55) busy gives more
# lines than a core will draft. Only the component with the long name has many runs if it's 0.
record() {
  printf 'sleep-trace 1\nlength %s\nsettle 3\n' "$length"
  for name in a b c d e f g h i j k l m n o p; do echo "component $name $1"; done
  echo "component a-name-that-is-too-long-for-a-piece 48"
  echo "component always 0-255"
  echo "component never 0"
  echo data
  seq 9000000 | head -c "$((length * 19))"
}

for states in 10 55 0; do
  record "$states" > night
  for command in report spells runs groups; do
    for option in "" --silence=always,c "--silence=always --from=0:05:00.001 --to=1234567"; do
      case $command$option in spells*--from* | runs*--from*) continue ;; esac
      cat night | "$PROGRAM" "$command" - $option > expected
      "$PROGRAM" "$command" night $option > out
      cmp expected out
      STET_CORES=1 "$PROGRAM" "$command" - $option < night > out
      cmp expected out
    done
  done
done

# Output that's lost on another core is still reported.
code=0
(ulimit -f 100 && exec "$PROGRAM" runs night) > out 2> err || code=$?
[ "$code" = 2 ] || { echo "expected exit code 2 for lost output, but got $code"; exit 1; }
