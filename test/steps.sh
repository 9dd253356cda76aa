#!/bin/sh
# A search of tens of millions of steps runs to its end with the default --max-steps. There's no chain,
# since all the pointers are multiples of 4, and just one of the marked addresses isn't.
set -eu

# Each character is a pointer into the region at 0x40. The last of them is the game's one global.
snapshot() {
  printf 'snapshot 1\npointer-size 4\nregion 0x40 0x60\nregion 0x100 0x4 game\n\n'
  printf '%s' "$1" | sed 's/./&.../g' | tr . '\000'
}

snapshot 'dPlTllh`@\Lh@HDT\LX`DdL@@' > 1.snap
snapshot 'lLXPHXHDHdd\HH@@LLHHPTL`@' > 2.snap
snapshot 'hhLHlLXP@TXHHPDTPdd@dhlT@' > 3.snap
snapshot 'DPTP\lTH\\lH@P@lTX@`XTXd@' > 4.snap
snapshot '@\@lHdLDL\T`T`P\DdlTP@XD@' > 5.snap
snapshot 'LT`dTHTPl`DPhTPHDhHllP\H@' > 6.snap
set -- -s 1.snap 0x70 -s 2.snap 0x70 -s 3.snap 0x70 -s 4.snap 0x70 -s 5.snap 0x70 -s 6.snap 0x71 -d 7

code=0
"$PROGRAM" find "$@" > out 2> err || code=$?
test "$code" = 1
test ! -s out
grep -q 'no chain works' err

# That only tests the default while the search really is this long.
code=0
"$PROGRAM" find "$@" --max-steps 5000000 2> err || code=$?
test "$code" = 3
