#!/bin/sh
# Lists 200,000 chains from snapshots that each have 100,000 regions below the game's own. That takes
# about a second, and minutes if each chain or each name costs a pass over the regions.
set -eu

awk 'BEGIN {
  print "snapshot 1\npointer-size 4"
  for (i = 0; i < 100000; i++) printf "region 0x%x 0x4 library-%d\n", 4096 * i, i
  print "region 0x41414140 0x4\nregion 0x50000000 0xc3500 game.exe\n"
}' > run.snap
head -c 400004 /dev/zero >> run.snap
head -c 800000 /dev/zero | tr '\000' A >> run.snap  # Each of the game's globals is 0x41414141.

set -- -s run.snap 0x41414143
timeout 30 "$PROGRAM" find "$@" "$@" "$@" --max-chains 1000000 > out
awk 'BEGIN { for (i = 0; i < 200000; i++) printf "\"game.exe\", 0x%x, 0x2\n", 4 * i }' | cmp - out

# A snapshot that lacks those 100,000 names gets one line that lists them all.
printf 'snapshot 1\npointer-size 4\nregion 0x41414140 0x4\nregion 0x50000000 0x4 game.exe\n\nAAAAAAAA' > few.snap
timeout 30 "$PROGRAM" find "$@" -s few.snap 0x41414143 > out 2> err
echo '"game.exe", 0x0, 0x2' | diff - out
names=$(seq -f '"library-%.0f"' 0 99999 | LC_ALL=C sort | paste -s -d , - | sed 's/,/, /g')
echo "stable-paths: not searched, since some snapshot lacks the name: $names. Capitals matter" | cmp - err
