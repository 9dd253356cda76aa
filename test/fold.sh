#!/bin/sh
# Folds a million chains into one line, and then half a million that have a gap after each. That
# takes a few seconds, and hours if each chain costs a pass over the others.
set -eu

# Each of 2^20 globals points to 0x1010101, which is 3 bytes below the value.
printf 'snapshot 1\npointer-size 4\nregion 0x0 0x400000 game\nregion 0x1010100 0x8\n\n' > run.snap
head -c $((0x400008)) /dev/zero | tr '\000' '\001' >> run.snap
set -- -s run.snap 0x1010104

timeout 60 "$PROGRAM" find "$@" -d 1 --max-chains 2000000 --fold > folded
echo '"game", 0x0..0x3ffffc, 0x3' | diff - folded

"$PROGRAM" find "$@" -d 1 --max-chains 2000000 > saved
timeout 60 "$PROGRAM" check saved "$@" --fold > out 2> err
cmp folded out
echo 'snapshot 1 (run.snap): 1048576 of 1048576 chains work' | diff - err

sed 'n;d' saved > spaced
timeout 60 "$PROGRAM" check spaced "$@" --fold | cmp - spaced
