#!/bin/sh
# Runs the built program on the examples, and on a cloth that's far larger than a real one.
set -eu
examples=$(dirname "$0")/../examples

expect_text() {
  grep -qF -- "$2" "$1" || { echo "expected '$2' in $1, but got: $(cat "$1")"; exit 1; }
}

"$PROGRAM" "$examples/market.weave" market > out
expect_text out '54.5 cm wide, 872 threads'
expect_text out 'blocks: none longer than 5'
ls market > files
printf '%s\n' cloth.png instructions.txt strip-blocks.png strip-stripes.png | diff - files

"$PROGRAM" "$examples/loose.weave" loose > out
expect_text out 'on the face for 6 passes: 10-15, across the join after pass 12'

# 5 m by 20 m, which is 260 million crossings.
sed 's/blocks@80)\*3/blocks@80)*30/; s/60 cm/2000 cm/' "$examples/market.weave" > large.weave
"$PROGRAM" large.weave large --zoom 1 > out
expect_text out '513.5 cm wide, 8,216 threads'
expect_text out '2,000.0 cm long, 32,000 passes'
