#!/bin/sh
# Times builds on a week of quiet nights and a week of restless ones, from files and from pipes,
# and checks that they all print the same. Run it from the project's top, as
#   slow/week.sh FOLDER PROGRAM...
# It keeps the nights (8 GB) in FOLDER, and prints the mean time for a night in milliseconds.
set -eu

folder=$1
shift
nights="1 2 3 4 5 6 7"

if [ ! -e "$folder/done" ]; then
  mkdir -p "$folder"
  stet build slow/restless.stet -o "$folder/record"
  for night in $nights; do
    "$1" invent --seed "$night" > "$folder/quiet$night"
    "$folder/record" "$night" > "$folder/restless$night"
  done
  touch "$folder/done"
fi

from_file() { for night in $nights; do "$program" "$command" "$folder/$kind$night"; done; }
from_pipe() { for night in $nights; do cat "$folder/$kind$night" | "$program" "$command" -; done; }

for kind in quiet restless; do
  for command in report spells runs groups; do
    expected=
    for source in file pipe; do
      printf '%-9s %-7s %s' "$kind" "$command" "$source"
      for program in "$@"; do
        sum=$("from_$source" | cksum)
        [ "$sum" = "${expected:=$sum}" ] || { echo " $program prints something else"; exit 1; }
        start=$(date +%s%N)
        "from_$source" > /dev/null
        printf ' %6d' "$((($(date +%s%N) - start) / 7000000))"
      done
      echo
    done
  done
done
