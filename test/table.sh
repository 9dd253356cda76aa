#!/bin/sh
# Saves a million chains from a game whose table of globals lists its worst pointers first. That takes
# a few seconds, and minutes if each of its 257 million chains has its turn among the best.
set -eu

# Prints COUNT 4-byte words, which start at FIRST and go up by STEP.
words() {
  printf "$(awk -v count="$1" -v word=$(($2)) -v step=$(($3)) 'BEGIN {
    for (; count-- > 0; word += step)
      for (unit = 1; unit < 2 ^ 32; unit *= 256) printf "\\%03o", int(word / unit) % 256
  }')"
}

{
  printf 'snapshot 1\npointer-size 4\nregion 0x1000 0x400 game\nregion 0x10000000 0x1084\n'
  printf 'region 0x10%d00000 0x84\n' 1 2 3
  printf 'region 0x10400000 0x8\n\n'
  words 256 0x10000000 0x10
  words 1024 0 0
  for next in 1 2 3 4; do words 33 0x10${next}00000 0; done
  words 2 0 0
} > table.snap

timeout 30 "$PROGRAM" find -s table.snap 0x10400004 --max-chains 1000000 > saved
echo '8e72de52965372cbb270c0d89c7d01a2878794059b670c46a578b98dff5e1e22  saved' | sha256sum -c
