#!/bin/sh
# Runs the built program on a cloth whose pictures take minutes, with trouble that it can see at once.
set -eu

# 24 strips, each 10 by 360 cm, with wefts that don't repeat. $1 goes before the cloth, and $2 in it.
wide() {
  printf 'yarn a = #1b2559\nyarn b = #e3aa2e\nyarn c = #8c1d36\n'
  for i in $(seq 24); do
    printf 'strip s%s {\nwarp = a*316 c*4\nthreading = 1..4\n' "$i"
    printf 'weft = a*%s b*%s\nlifts = [1 3] [2 4]\n}\n' $((i * 100)) $((5040 - i * 100))
  done
  printf '%b\ncloth {\nstrips = %s\n' "$1" "$(seq -f s%g -s ' ' 24)"
  printf 'length = 360 cm\nthreads_per_cm = 32\npasses_per_cm = 14\n%b\n}\n' "$2"
}

# Takes the exit code and the arguments, and reads the messages from its input. It allows 10 s, and
# not just one, since the machine may be busy.
expect_refusal() {
  expected=$1
  shift
  code=0
  timeout 10 "$PROGRAM" "$@" < /dev/null > printed 2> errors || code=$?
  test "$code" = "$expected" || { echo "weave $*: exited with $code, not $expected"; exit 1; }
  diff - errors
  test ! -s printed
}

wide 'supply a {\ncone = 2500 m\nprice = 4200\n}' '' > unsupplied.weave
printf 'weave: %s needs a supply, since another yarn has one\n' b c |
  expect_refusal 1 unsupplied.weave out

wide '' 'copies = 2147483647\nloom_waste = 21474000 m\nlongest_warp = 21474005 m' > too-much.weave
echo 'weave: a count, a cost or a length in cm would be over 10^18' |
  expect_refusal 1 too-much.weave out

test ! -e out

wide '' '' > wide.weave
echo 'a file' > taken
echo "weave: can't save taken: it isn't a folder" | expect_refusal 2 wide.weave taken
echo "weave: can't save taken/out: it isn't a folder" | expect_refusal 2 wide.weave taken/out

mkdir kept
cp wide.weave kept/strip-s24.png
echo 'weave: the design would be overwritten, so choose another folder' |
  expect_refusal 2 kept/strip-s24.png kept

mkdir -p blocked/strip-s24.png
echo "weave: can't save blocked/strip-s24.png: it's a folder" | expect_refusal 2 wide.weave blocked

# A mistake in the design comes first.
printf 'weave: %s needs a supply, since another yarn has one\n' b c |
  expect_refusal 1 unsupplied.weave taken

# A run that's stopped while it draws leaves the old files as they were.
"$PROGRAM" "$(dirname "$0")/../examples/market.weave" used > printed
cp -R used before
timeout 2 "$PROGRAM" wide.weave used || test $? = 124
diff -r before used
