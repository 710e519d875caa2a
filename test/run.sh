#!/bin/sh
# Tests the output and exit codes of the built program, $PROGRAM. It runs in an empty folder.
set -eu
example="$(dirname "$0")/../examples/shore-road.json"

# Runs a command, saves what it prints in the files out and err, and checks its exit code.
expect_exit() {
  expected_code=$1
  shift
  code=0
  "$@" > out 2> err || code=$?
  if [ "$code" != "$expected_code" ]; then
    echo "$*: expected exit code $expected_code, but got $code: $(cat err)"
    exit 1
  fi
}

expect_text() {
  grep -qF -- "$2" "$1" || { echo "expected '$2' in $1, but got: $(cat "$1")"; exit 1; }
}

expect_exit 0 "$PROGRAM" "$example" frames
cmp out frames/warnings.txt
expect_text out '1  Across the road'

# A frame is a 640 by 360 view, with 36 rows of caption.
first=$(ls frames/outbound-*.ppm | head -n 1)
[ "$(head -n 2 "$first" | tr '\n' ' ')" = 'P6 640 396 ' ]
[ "$(wc -c < "$first")" -eq $((15 + 640 * 396 * 3)) ]

expect_exit 3 "$PROGRAM" "$example" frames/warnings.txt
expect_text err "isn't a folder"

expect_exit 2 "$PROGRAM" missing frames
expect_text err 'no such file or folder'

expect_exit 0 "$PROGRAM" --help
expect_text out usage
