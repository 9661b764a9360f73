#!/bin/sh
# Runs the built program into a real folder with odd things in it.
set -eu
design=$(dirname "$0")/../examples/market.weave

"$PROGRAM" "$design" out > summary
cp out/instructions.txt sheet

mkdir out/strip-folder.png
mkfifo out/strip-pipe.png
ln out/strip-blocks.png out/strip-hard.png
ln -s strip-blocks.png out/strip-Blocks.png
ln -s nowhere out/strip-dangling.png
ln -s strip-loop.png out/strip-loop.png
touch out/strip-folder.png/strip-inner.png 'out/strip-my photo.png' out/strip-ẹ.png
touch "out/$(printf 'strip-two\nlines.png')" "out/$(printf 'strip-\200.png')"

"$PROGRAM" "$design" out > printed 2> errors
diff summary printed
diff sheet out/instructions.txt
grep -v '^A saved file had other names' errors > notes  # Stet's own notice of the hard link
printf "weave: strip-%s.png isn't part of this cloth\n" \
  Blocks dangling folder hard loop 'my photo' pipe 'two\x0alines' '\x{80}' ẹ | diff - notes

# A run that can't print has failed, so it names none.
"$PROGRAM" "$design" out >&- 2> notes || code=$?
test "$code" = 101
if grep strip- notes; then exit 1; fi
