# Notes

## Open questions
SPEC.md leaves these open. Each has the answer that the program gives today.

- **What does a snapshot look like?** No format is given, so the program has its own: a few lines of
  text that list the regions of memory, and then their raw bytes.
- **What's a fixed global?** Anything in a region that the snapshot gives a name. The region may
  move between runs, since a chain starts at an offset from it.
- **Should a chain's first number count from its module's base?** It counts from the start of its
  region, and a module can only be one region. So if only the data section was dumped, the line is
  wrong as it stands for LiveSplit. A snapshot could give each module's base instead.
- **Should snapshots with no region name in common be refused?** They're searched, and the answer is
  that no chain exists, with no hint that `game.exe` in one is `Game.exe` in another.
- **Should `--max-steps` limit the whole search?** It counts only the work of comparing the snapshots,
  and not that of indexing each one and searching backward in it. Only `--max-depth` limits that.
- **May an offset be negative?** No. A pointer leads to the start of an object, or into it.
- **May a pointer be unaligned?** No. It's stored at a multiple of its size, though it may point at
  any byte, and the marked value may be at any byte.
- **Which is favored, a short chain or small offsets?** The short chain. Offsets only order chains
  of the same length.

## Rules that must always hold
1. Every printed chain reaches the marked address in every snapshot that I supplied.
2. Adding a snapshot never makes a rejected chain valid.
3. No chain follows a pointer outside the captured memory.
4. A search that was cut short says so, even if its chains couldn't all be written. One that doesn't
   say so has missed no chain within my limits.
5. Shorter chains come first, and then those with smaller offsets.
6. A damaged snapshot is refused with a reason, and never crashes the command.

## Other rules
- Zero is never a pointer, even if address 0 was captured.
- A chain may pass through the same object twice. Leaving out the chains that loop in every snapshot
  would break rule 2, since a new snapshot could make one of them stop looping.
- An offset may lead from one region into another, even across a gap. Only the pointer itself, and
  the address that it holds, have to be captured.
- Chains with the same length and the same sum of offsets are ordered by their region's name, their
  offset in it, and then their other offsets. The order of the snapshots doesn't affect that.
- A value that's itself a global has a chain with no pointers, which comes first.
- A chain that `--max-chains` or `--max-steps` left out wasn't rejected, so it may appear once another
  snapshot has removed the ones ahead of it.
- The same command is always cut short at the same place.
- `find` refuses a marked address that wasn't captured, a snapshot with no named region, and
  snapshots with different pointer sizes.
- A region's name is the rest of its line. It can't be repeated in a snapshot, or have a quote, a
  backslash or a control character.
- A region can't include the very last byte of the 64-bit address space.
- Addresses, sizes and offsets are hexadecimal, and need their `0x`.
- `simulate` refuses to print a snapshot on a terminal.
