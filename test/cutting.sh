#!/bin/sh
# Runs the built program, $PROGRAM, with --cut on the example's road, within the owner's time limits.
set -eu
example="$(dirname "$0")/../examples/shore-road.json"

timeout 10 "$PROGRAM" "$example" frames --cut 1000 --every 100000 > out
cmp out frames/warnings.txt
grep -q '1  On a post  *17.7 s' out
grep -q '^On a post  *0  *12.8 s  *10.4 s  none$' out
grep -q '^On a post  *1  *17.7 s  *10.4 s  trees\[3\]$' out

# Sixteen rows that overlap take the place of the example's trees, on alternate sides of the road.
rows=''
for row in $(seq 0 15); do
  at=$((430 + 22 * row))
  offset=$(((7 + row % 5) * (1 - row % 2 * 2)))
  rows="$rows${rows:+, }{\"at\": $at, \"until\": $((at + 120)), \"offset\": $offset, \"spacing\": 19}"
done

sed "/\"trees\"/,/],/c\\
\"trees\": [$rows]," "$example" > rows.json

# Every choice is allowed, and each row is worth cutting for some site.
timeout 60 "$PROGRAM" rows.json frames --cut 1000 --every 100000 > out
for row in $(seq 0 15); do
  grep -qF "trees[$row]" out || { echo "trees[$row] hides nothing"; exit 1; }
done
