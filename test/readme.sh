#!/bin/sh
# Runs README.md's first scene through the built program, $PROGRAM, and expects all that it shows.
set -eu
readme="$(dirname "$0")/../README.md"

# The indented block that follows the first line with these words.
block_after() {
  awk -v words="$1" '
    !found { found = index($0, words); next }
    /^    / { printf "%s%s\n", blanks, substr($0, 5); blanks = ""; started = 1; next }
    started && /^$/ { blanks = blanks "\n"; next }
    started { exit }
  ' "$readme"
}

block_after 'Save it as scene.json' > scene.json
block_after 'The second command prints this' > expected
block_after 'Build the program' | grep -qx 'tmp/main scene.json tmp/frames'
"$PROGRAM" scene.json tmp/frames > out
diff expected out
