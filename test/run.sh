#!/bin/sh
# Runs the built program on a snapshot that's put together by hand, as README.md says that one can be.
set -eu

printf 'snapshot 1\npointer-size 4\nregion 0x1000 0x8 game.exe\nregion 0x2000 0x8\n\n' > run.snap
printf '\000\000\000\000\000\040\000\000' >> run.snap  # The second global points to the heap.
printf '\000\000\000\000\007\000\000\000' >> run.snap  # The heap's second word is the level.

"$PROGRAM" find -s run.snap 0x2004 > out
echo '"game.exe", 0x4, 0x4' | diff - out

# Chains that couldn't be written mustn't look like a success.
code=0
"$PROGRAM" find -s run.snap 0x2004 > /dev/full 2> err || code=$?
test "$code" = 2
grep -q 'output was lost' err
