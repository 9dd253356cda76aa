#!/bin/sh
# Searches three snapshots of the simulated game, of 128 MB each.
set -eu

for seed in 1 2 3; do
  "$PROGRAM" simulate --seed $seed --objects 1000000 > $seed.snap 2> said
  set -- "$@" -s $seed.snap "$(sed 's/.* is at //' said)"
done

"$PROGRAM" find "$@" --max-chains 2 > out
diff - out <<'END'
"game.exe", 0x1a8, 0x10, 0x38, 0x24
"game.exe", 0x2c0, 0x18, 0x38, 0x24
END
