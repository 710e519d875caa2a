#!/bin/sh
# Runs the built program, $PROGRAM, on scenes at the ends of the allowed ranges.
set -eu

# The arguments are the stretch, the turnoff's place, the lobster's height and the view.
run_scene() {
  cat > scene.json <<SCENE
{
  "road": {"speed": 300, "stretches": [$1]},
  "turnoff": {"at": $2},
  "landmark": {"height": $3, "required_pixels": 1},
  "sites": [{"name": "Near", "at": $2, "offset": 4}, {"name": "Far", "at": 0, "offset": -2000}],
  "hills": [{"at": 0, "offset": -2000, "height": 500, "radius": 1000}],
  "view": $4
}
SCENE
  "$PROGRAM" scene.json frames --every 100000 > out
}

# A trip that's over in less than a frame has nothing to draw.
run_scene '{"length": 10}' 5 8 '{"frames_per_second": 1}'
grep -q 'not seen before the turnoff' out
[ "$(ls frames)" = warnings.txt ]

# The largest view.
run_scene '{"length": 90}' 90 8 '{"width": 4096, "height": 4096, "frames_per_second": 1}'
grep -q '1  Near  *1.0 s' out
[ "$(wc -c < frames/outbound-00000.ppm)" -gt $((4096 * 4096 * 3)) ]

# A long, steep road, with the tallest lobster.
run_scene '{"length": 5000, "turn": 90, "rise": 1500}' 5000 500 '{"frames_per_second": 1}'
grep -q '1  Near' out
