#!/bin/sh
# Runs whole nights of eight hours and eight components (230 MB each) through the built program.
set -eu

length=28800000

expect_equal() {
  [ "$2" = "$3" ] || { echo "$1: expected '$3', but got '$2'"; exit 1; }
}

# These read a list of spells, and print a total.
awake_time() { awk -F '\t' 'NR > 1 { sum += $2 - $1 } END { print sum + 0 }'; }
regained_by() {
  awk -F '[\t,=]' -v name="$1" '
    NR > 1 { for (i = 7; i < NF; i++) if ($i == name) sum += $(i + 1) }
    END { print sum + 0 }'
}

"$PROGRAM" invent > night
"$PROGRAM" spells night > spells
"$PROGRAM" report night > report

# The report's times add up to the trace's length.
time_of() {
  awk -v rows="^($1) " '$0 ~ rows {
    split($2, t, "[:.]")
    sum += ((t[1] * 60 + t[2]) * 60 + t[3]) * 1000 + t[4]
  } END { print sum }' report
}

expect_equal "total time" "$(time_of 'asleep|settling|busy')" "$length"

# A part has the night's spells, trimmed to it. This one begins and ends inside spells.
from=14910000
to=26830000
"$PROGRAM" report night --from 4:08:30 --to "$to" > report
trimmed=$(awk -v from="$from" -v to="$to" 'NR > 1 && $2 > from && $1 < to {
  count += 1
  cuts += ($1 < from) + ($2 > to)
  sum += ($2 < to ? $2 : to) - ($1 > from ? $1 : from)
} END { print count, sum, cuts }' spells)
count=$(sed -n 's/.* of \(.*\) waking spells$/\1/p' report)
expect_equal "a part's spells" "$count $(time_of 'settling|busy') 2" "$trimmed"
expect_equal "a part's total time" "$(time_of 'asleep|settling|busy')" "$((to - from))"
held=$("$PROGRAM" groups night --from "$from" --to 7:27:10 | awk '{ sum += $1 } END { print sum }')
expect_equal "a part's held time" "$held" "$(time_of 'settling|busy')"

# Silencing a component regains just the sleep that was promised. The invented phone never uses
# state 0, so making that a component's only busy state silences it.
awake=$(awake_time < spells)
header_size=$(sed '/^data$/q' night | wc -c)
for name in cpu modem wifi bluetooth gps sensors audio screen; do
  {
    head -c "$header_size" night | sed "s/^component $name .*/component $name 0/"
    tail -c "+$((header_size + 1))" night
  } | "$PROGRAM" spells - > silenced
  expect_equal "$name" "$((awake - $(awake_time < silenced)))" "$(regained_by "$name" < spells)"
  "$PROGRAM" spells night --silence "$name" | cmp - silenced
done

# The groups add up to the awake time, and silencing each one regains just what was promised.
expect_true_groups() {
  "$PROGRAM" groups night --top "$1" > groups
  awake=$("$PROGRAM" spells night | awake_time)
  expect_equal "held time" "$(awk 'NR > 1 { sum += $1 } END { print sum }' groups)" "$awake"
  awk -v step="$2" 'NR > 1 && NR % step == 0 && $2 != "-"' groups > tried
  while read -r _ regained names; do
    left=$("$PROGRAM" spells night --silence "$names" | awake_time)
    expect_equal "$names" "$((awake - left))" "$regained"
  done < tried
}

expect_true_groups 20 1
expect_equal "cpu and sensors" "$("$PROGRAM" report night --silence sensors,cpu | sed -n 2p)" \
  "Silencing cpu,sensors regains 0:18:31.246"

# A recorder that dies doesn't pass for a shorter night.
code=0
head -c 200000000 night | "$PROGRAM" report - > out 2> err || code=$?
expect_equal "a night that's cut short" "$code $(cat out)" "1 "

# A night whose header is damaged is refused there, and isn't read into memory first.
unread=$({
  head -c "$((header_size - 5))" night
  tail -c "+$((header_size + 1))" night
} | { "$PROGRAM" report - > out 2> err || echo $? > code; wc -c; })
expect_equal "a night with no data line" "$(cat code) $((unread > 230000000))" "1 1"
rm night

# A settling period that's longer than any of the nights in src/, and than a core's batch.
{
  printf 'sleep-trace 1\nlength %s\nsettle 5400000\ncomponent cpu 35\ndata\n' "$length"
  head -c 21600000 /dev/zero
  printf '#'
  head -c 7199999 /dev/zero
} > night
expect_equal "a long settling period" "$("$PROGRAM" spells night | tail -n +2 | tr '\t\n' ' ;')" \
  "0 5400000 0 5400000 - - -;21600000 27000001 1 5400000 cpu - cpu=5400001;"
expect_equal "its groups" "$("$PROGRAM" groups night | tail -n +2 | tr '\t\n' ' ;')" \
  "5400001 5400001 cpu;5400000 - (opening);"
expect_equal "an hour after its run" \
  "$("$PROGRAM" groups night --from 7:00:00 | tail -n +2 | tr '\t\n' ' ;')" \
  "1800001 1800001 cpu;0 - (opening);"

# A night of 32 components with far more groups than can be listed. Its states are rising numbers.
{
  printf 'sleep-trace 1\nlength 500000\nsettle 1\n'
  for number in $(seq 32); do echo "component c$number $((48 + number % 10))"; done
  echo data
  seq 1 7919 20000000000 | head -c 16000000
} > night
expect_true_groups 10000 1000
expect_equal "lines" "$(wc -l < groups)" 10003

# The most runs and spells that a night can have: every component is busy at every other tick.
restless() {
  printf 'sleep-trace 1\nlength %s\nsettle 0\n' "$length"
  for name in a b c d e f g h; do echo "component $name 10"; done
  echo data
  yes | head -c "$((length * 8))"
}

restless | "$PROGRAM" report - | tr -s ' ' > report
expect_equal "asleep" "$(grep '^asleep' report)" "asleep 4:00:00.000 50.0%"
expect_equal "h" "$(grep '^h ' report)" "h 14,400,000 4:00:00.000 14,400,000 0 0:00:00.000"
expect_equal "spells" "$(restless | "$PROGRAM" spells - | wc -l)" 14400001
expect_equal "runs" "$(restless | "$PROGRAM" runs - | wc -l)" 115200001
expect_equal "groups" "$(restless | "$PROGRAM" groups - | tail -n +2 | tr '\t\n' ' ;')" \
  "14400000 14400000 a,b,c,d,e,f,g,h;0 - (opening);"
