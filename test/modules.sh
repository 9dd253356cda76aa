#!/bin/sh
# Lists 100,000 chains from a module of that many regions, which are spread over 4 GB with other
# regions between them. That takes about a second, and minutes if each chain or each region costs a
# pass over the regions, or if the gaps are searched.
set -eu

awk 'BEGIN {
  print "snapshot 1\npointer-size 4\nmodule 0x1000 game.exe"
  for (i = 0; i < 100000; i++) {
    if (i == 26728) print "region 0x41414140 0x4"
    printf "region 0x%x 0x4 game.exe\nregion 0x%x 0x4\n", 20480 + 40960 * i, 20484 + 40960 * i
  }
  print ""
}' > run.snap
head -c 800004 /dev/zero | tr '\000' A >> run.snap  # Every word is 0x41414141.

set -- -s run.snap 0x41414143
timeout 30 "$PROGRAM" find "$@" "$@" "$@" --max-depth 1 --max-chains 1000000 > out
awk 'BEGIN { for (i = 0; i < 100000; i++) printf "\"game.exe\", 0x%x, 0x2\n", 16384 + 40960 * i }' |
  cmp - out
