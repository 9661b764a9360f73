#!/bin/sh
# Runs the built program on the examples, and on designs made from them: a cloth that's far larger
# than a real one, an order whose lifts are miscounted, orders on a mill, and the most copies that
# there can be.
set -eu
examples=$(dirname "$0")/../examples

expect_text() {
  grep -qF -- "$2" "$1" || { echo "expected '$2' in $1, but got: $(cat "$1")"; exit 1; }
}

"$PROGRAM" "$examples/market.weave" market > out
expect_text out '54.5 cm wide, 872 threads'
expect_text out 'blocks: none longer than 5'
ls market > files
printf '%s\n' cloth.png instructions.txt strip-blocks.png strip-stripes.png | diff - files

"$PROGRAM" "$examples/loose.weave" loose > out
expect_text out 'on the face for 6 passes: 10-15, across the join after pass 12'

# 5 m by 20 m, which is 260 million crossings.
sed 's/blocks@80)\*3/blocks@80)*30/; s/60 cm/2000 cm/' "$examples/market.weave" > large.weave
"$PROGRAM" large.weave large --zoom 1 > out
expect_text out '513.5 cm wide, 8,216 threads'
expect_text out '2,000.0 cm long, 32,000 passes'

"$PROGRAM" "$examples/order.weave" order --zoom 1 > out
diff - out <<'END'
CLOTH
  12 pieces, sewn side by side
  120.0 cm wide, 3,840 threads
  200.0 cm long, 2,800 passes

ORDER
  40 cloths, 480 pieces
  ground warps 1-12: 29.10 m, for 13 ground
  ground warps 13-19: 26.90 m, for 12 ground
  figured warps 1-9: 29.10 m, for 13 figured
  figured warp 10: 29.10 m, for 3 figured + 10 figured@176
  figured warps 11-12: 29.10 m, for 13 figured@176
  figured warps 13-19: 26.90 m, for 12 figured@176

YARN, with 10% take-up, and 50 cm of loom waste on each warp
  yarn       threads     passes          warp          weft        in all
  ẹ̀tù         53,760    672,000  120,400.00 m   73,920.00 m  194,320.00 m
  alaari      87,360    603,840  195,650.00 m   66,422.40 m  262,072.40 m
  sanyan      12,480          0   27,950.00 m        0.00 m   27,950.00 m
  lurex            0     68,160        0.00 m    7,497.60 m    7,497.60 m
  all yarns  153,600  1,344,000  344,000.00 m  147,840.00 m  491,840.00 m

TO BUY
  yarn             needed     in stock  cones   left over     cost
  ẹ̀tù        194,320.00 m     800.00 m     78  1,480.00 m  327,600
  alaari     262,072.40 m       0.00 m    105    427.60 m  472,500
  sanyan      27,950.00 m  30,000.00 m      0  2,050.00 m        0
  lurex        7,497.60 m     500.00 m      7      2.40 m   19,250
  all yarns  491,840.00 m  31,300.00 m    190  3,960.00 m  819,350

LOOSE SPANS
  ground: none longer than 5
  figured: none longer than 9
END
expect_text order/instructions.txt \
  'For each of warps 1-9, wind 320 threads, each 29.10 m long, and weave 13 figured.'
expect_text order/instructions.txt \
  'For warp 10, wind 320 threads, each 29.10 m long, and weave 3 figured + 10 figured@176.'
expect_text order/instructions.txt 'Weave 120 pieces of 2,800 passes, marked figured@176.'
expect_text order/instructions.txt 'Sew 40 cloths.'
if grep -E 'TO BUY|4,?200|327,?600|800\.00' order/instructions.txt; then exit 1; fi

# With two passes of lifts too few, it's still woven, and the summary is the same.
sed 's/inlay\*3 plain\*70/inlay*3 plain*69/' "$examples/order.weave" > miscount.weave
"$PROGRAM" miscount.weave miscount --zoom 1 > miscounted 2> errors
diff out miscounted
echo 'weave: figured has 352 passes of weft and 350 of lifts, so they drift apart' | diff - errors

sed 's/longest_warp = 30 m/&\nmill_turn = 2 m/' "$examples/order.weave" > mill.weave
"$PROGRAM" mill.weave mill --zoom 1 > out
diff - out <<'END'
CLOTH
  12 pieces, sewn side by side
  120.0 cm wide, 3,840 threads
  200.0 cm long, 2,800 passes

ORDER
  40 cloths, 480 pieces
  ground warps 1-12: 30.00 m (15 turns), for 13 ground
  ground warps 13-19: 28.00 m (14 turns), for 12 ground
  figured warps 1-9: 30.00 m (15 turns), for 13 figured
  figured warp 10: 30.00 m (15 turns), for 3 figured + 10 figured@176
  figured warps 11-12: 30.00 m (15 turns), for 13 figured@176
  figured warps 13-19: 28.00 m (14 turns), for 12 figured@176

YARN, with 10% take-up, and 50 cm of loom waste on each warp
  yarn       threads     passes          warp          weft        in all
  ẹ̀tù         53,760    672,000  124,544.00 m   73,920.00 m  198,464.00 m
  alaari      87,360    603,840  202,384.00 m   66,422.40 m  268,806.40 m
  sanyan      12,480          0   28,912.00 m        0.00 m   28,912.00 m
  lurex            0     68,160        0.00 m    7,497.60 m    7,497.60 m
  all yarns  153,600  1,344,000  355,840.00 m  147,840.00 m  503,680.00 m

TO BUY
  yarn             needed     in stock  cones   left over     cost
  ẹ̀tù        198,464.00 m     800.00 m     80  2,336.00 m  336,000
  alaari     268,806.40 m       0.00 m    108  1,193.60 m  486,000
  sanyan      28,912.00 m  30,000.00 m      0  1,088.00 m        0
  lurex        7,497.60 m     500.00 m      7      2.40 m   19,250
  all yarns  503,680.00 m  31,300.00 m    195  4,620.00 m  841,250

LOOSE SPANS
  ground: none longer than 5
  figured: none longer than 9
END
expect_text mill/instructions.txt \
  'For each of warps 1-9, wind 320 threads, each 30.00 m long (15 turns), and weave 13 figured.'

# On this mill 13 pieces would be wound as 32 m, which is over the longest warp.
sed 's/mill_turn = 2 m/mill_turn = 4 m/' mill.weave > wider.weave
"$PROGRAM" wider.weave wider --zoom 1 > out
expect_text out 'ground warps 1-20: 28.00 m (7 turns), for 12 ground'

# The most copies that there can be, with each piece on a warp of its own.
sed 's/length = 60 cm/&\ncopies = 2147483647\nlongest_warp = 116 cm/' "$examples/market.weave" > most.weave
"$PROGRAM" most.weave most > out
expect_text out '2,147,483,647 cloths, 27,917,287,411 pieces'
expect_text out 'stripes warps 1-15032385529: 1.16 m, for 1 stripes'

# As many copies on one warp, on the largest mill.
sed 's/longest_warp = 116 cm/mill_turn = 2147483647 cm/' most.weave > largest.weave
"$PROGRAM" largest.weave largest > out
expect_text out 'stripes warp 1: 9,942,849,285.61 m (463 turns), for 15,032,385,529 stripes'
