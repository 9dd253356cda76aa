# Notes

## Open questions
SPEC.md and the tickets leave these open. Each has the answer that the program gives today.

- **What does a snapshot look like?** No format is given, so the program has its own: a few lines of
  text that list the regions of memory, and then their raw bytes.
- **What's a fixed global?** Anything in a region that the snapshot gives a name. The region may
  move between runs, since a chain starts at an offset from that name's base.
- **Which is favored, a short chain or small offsets?** The short chain. Offsets only order chains
  of the same length.

## Rules that must always hold
1. Every printed chain reaches the marked address in every snapshot that I supplied, when I count its
   first number from that snapshot's base for its name. In each, it starts in a region with that name.
   That goes for the chain from every pointer in a folded line's range.
2. Adding a snapshot never makes a rejected chain valid.
3. No chain follows a pointer outside the captured memory.
4. A search that was cut short says so, even if its chains couldn't all be written. One that doesn't
   say so has missed no chain within my limits, whichever of a module's regions it starts in.
5. Shorter chains come first, and then those with smaller offsets.
6. A damaged snapshot is refused with a reason, and never crashes the command.
7. Snapshots that have no module line and share a name give the same answers as they did before there
   were module lines, as fast.
8. `check` keeps a listed chain just when it reaches the marked address in every snapshot, so adding a
   snapshot never brings one back.
9. Checking what a complete `find` printed without `--fold` against more snapshots prints exactly what a
   complete `find` on all of them would, with the same limits.
10. No list crashes the command, and every reason that's given for a rejected chain is true.
11. Folding loses no chain, and changes neither the exit code nor standard error.
12. A faster way to search never cuts short a search that the plain walk would finish with the same
    `--max-steps`, never changes its chains or its exit code, and slows no ordinary search.
13. `find` never leaves a name out of its search without saying so.
14. A clearer reason for a refusal changes neither which snapshots and lists are accepted, nor the line
    that's blamed.

## Other rules
The owner has settled these five:
- `--max-steps` counts only the work of comparing the snapshots, and not that of indexing each one and
  searching backward in it. Only `--max-depth` limits that.
- A pointer is stored at a multiple of its size, and an offset is never negative. A pointer may point
  at any byte, and the marked value may be at any byte.
- A chain may loop, by passing through the same object twice.
- A region can't include the very last byte of the 64-bit address space.
- A folded range ends at a gap, and there's no notation for a stride.

And the rest:
- A module line is refused if it's malformed, comes after a region, repeats a name, has no region, or
  has a base that isn't a multiple of the pointer size. So is a region that starts below its base, or
  ends more than 0x100000000 above the base that a module line gives it.
- If a header has several mistakes, the first line that can't be read is blamed, then a module that has
  no region, and then the first region that doesn't fit its base, the other regions or the file.
- The line that's blamed gets the first of these reasons that applies, in place of any other: the
  snapshot or list begins with FF FE or FE FF, the snapshot begins with a UTF-8 byte-order mark, or the
  header line ends in CRLF. A carriage return with no line feed after it is just a stray character.
- Modules may share a base, and their regions may alternate.
- The gaps between a module's regions cost no steps, whatever was captured in them.
- Zero is never a pointer, even if address 0 was captured.
- An offset may lead from one region into another, even across a gap. Only the pointer itself, and
  the address that it holds, have to be captured.
- Chains with the same length and the same sum of offsets are ordered by their name, their offset
  from its base, and then their other offsets. The order of the snapshots doesn't affect that.
- A value that's itself a global has a chain with no pointers, which comes first.
- A chain that `--max-chains` or `--max-steps` left out wasn't rejected, so it may appear once another
  snapshot has removed the ones ahead of it.
- The same command is always cut short at the same place.
- A search that has dropped 8 times `--max-chains` and 100,000 more chains for better ones starts its
  depth again, and counts chains first. If the steps then run out, it gets that depth's steps back for
  one plain walk, to keep rule 12. So it can take up to twice `--max-steps` in all.
- `find` and `check` refuse a marked address that wasn't captured, a snapshot with no named region, and
  snapshots with different pointer sizes. If there's nothing else to refuse and no name is in all the
  snapshots, `find` refuses the first file that leaves them with no name in common. Capitals matter.
- `find` lists the names that it leaves out before it starts to search, on one line however long.
- A region's or a module's name is the rest of its line, and needn't be ASCII. It can't have a quote, a
  backslash or a control character, which includes a line separator or a mark that turns text around.
- `check` refuses a bad command line first, then the list's first bad line, and then the first bad
  snapshot, even if no chain is left by then. A refusal is all that it prints. It calls the list `-`
  "standard input".
- In a list, spaces between the quotes are part of the name. A comment may hold any bytes, but can't
  follow a chain on its line. One byte-order mark at the very start is ignored. Any other is treated
  like any stray character.
- Only the chains that would have been printed are folded. So a pointer that isn't in `check`'s list is
  a gap, even if its chain would have worked.
- The line for each snapshot comes after the chains, even if they couldn't all be written, and doesn't
  begin with `stable-paths:`. Its counts take a repeated chain once.
- Addresses, sizes and offsets are hexadecimal, and need their `0x`.
- `simulate` refuses to print a snapshot on a terminal.
