#!/bin/sh
# Runs the built program, $PROGRAM, with --cut and --heights on the example's road, within the
# owner's time limits. Scripts run side by side, so these share one, or they'd slow each other down.
set -eu
example="$(dirname "$0")/../examples/shore-road.json"

timeout 10 "$PROGRAM" "$example" frames --cut 1000 --every 100000 > out
cmp out frames/warnings.txt
grep -q '1  On a post  *17.7 s' out
grep -q '^On a post  *0  *12.8 s  *10.4 s  none$' out
grep -q '^On a post  *1  *17.7 s  *10.4 s  trees\[3\]$' out

# Sixteen rows that overlap take the place of the example's trees, on alternate sides of the road.
rows=''
for row in $(seq 0 15); do
  at=$((430 + 22 * row))
  offset=$(((7 + row % 5) * (1 - row % 2 * 2)))
  rows="$rows${rows:+, }{\"at\": $at, \"until\": $((at + 120)), \"offset\": $offset, \"spacing\": 19}"
done

sed "/\"trees\"/,/],/c\\
\"trees\": [$rows]," "$example" > rows.json

# Every choice is allowed, and each row is worth cutting for some site.
timeout 60 "$PROGRAM" rows.json frames --cut 1000 --every 100000 > out
for row in $(seq 0 15); do
  grep -qF "trees[$row]" out || { echo "trees[$row] hides nothing"; exit 1; }
done

# Six heights, and the scene's own.
timeout 15 "$PROGRAM" "$example" compared --heights 14,6,8,0.1,12,20 > out
cmp out compared/warnings.txt
grep -q '^Site  *0.1 m  *6 m  *8 m  *10 m  *12 m  *14 m  *20 m$' out
grep -q '^Across the road .* 12.7 s  13.7 s  14.1 s ' out
grep -q '^Behind the barn .* 4.8 s   5.2 s  12.7 s ' out

# The other tables, and every frame, are as they are without the option.
"$PROGRAM" "$example" plain > plain_out
head -c "$(wc -c < plain_out)" out | cmp - plain_out
diff -r -x warnings.txt plain compared
