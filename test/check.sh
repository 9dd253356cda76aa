#!/bin/sh
# Saves a million chains from a snapshot of 128 MB, and checks them against later ones. That takes a
# few seconds, and hours if each chain costs a pass over the list.
set -eu

for seed in 1 2 3; do
  "$PROGRAM" simulate --seed $seed --objects 1000000 > $seed.snap 2> said
  sed 's/.* is at //' said > $seed.address
done

"$PROGRAM" find -s 1.snap "$(cat 1.address)" --max-chains 1000000 > saved
test "$(wc -l < saved)" -eq 1000000

# In the snapshot that they came from they all work, in whatever order and however often they come.
sort -r saved saved | timeout 60 "$PROGRAM" check - -s 1.snap "$(cat 1.address)" > out 2> err
cmp saved out
echo 'snapshot 1 (1.snap): 1000000 of 1000000 chains work' | diff - err

set -- -s 2.snap "$(cat 2.address)" -s 3.snap "$(cat 3.address)"
timeout 60 "$PROGRAM" check saved "$@" --explain > out
test "$(wc -l < out)" -eq 1000000
grep -v '^#' out > kept
"$PROGRAM" find -s 1.snap "$(cat 1.address)" "$@" --max-chains "$(wc -l < kept)" | cmp - kept

code=0
"$PROGRAM" check kept "$@" > /dev/full 2> err || code=$?
test "$code" = 2
grep -q 'output was lost' err
