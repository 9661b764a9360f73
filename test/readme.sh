#!/bin/sh
# Checks that README.md's first design, its command and what that prints are just as it shows them.
set -eu
project=$(dirname "$0")/..

# Prints the indented block that has this number, without its indent.
block() {
  awk -v wanted="$1" '
    /^    / { if (!is_inside) { count++; blanks = "" }; is_inside = 1 }
    /^    / && count == wanted { print blanks substr($0, 5); blanks = "" }
    /^$/ { blanks = blanks "\n" }
    /^[^ ]/ { is_inside = 0 }
  ' "$project/README.md"
}

block 1 | diff - "$project/examples/zigzag.weave"

mkdir tmp
ln -s "$PROGRAM" tmp/main
cp -R "$project/examples" examples
block 2 | grep -vx 'stet build' | sh -e > printed 2>&1
block 3 | diff - printed

ls tmp/zigzag > files
printf '%s\n' cloth.png instructions.txt strip-zigzag.png | diff - files
