# Notes

## Open questions
There are none.

## Rules that must always hold
1. Every printed chain reaches the marked address in every snapshot that I supplied, when I count its
   first number from that snapshot's base for its name. In each, it starts in a region with that name.
   That goes for the chain from every pointer in a folded line's range.
2. No chain follows a pointer outside the captured memory.
3. Adding a snapshot never makes a rejected chain valid, in `find` or in `check`.
4. Shorter chains come first, and then those with smaller offsets.
5. `find` never leaves anything out without saying so. It lists the names that it doesn't search, and a
   search that was cut short says so, even if its chains couldn't all be written. One that doesn't say
   that it stopped has missed no chain within my limits, whichever of a module's regions it starts in.
6. Counting chains, like any other shortcut in the search, never cuts short a search that the plain walk
   would finish with the same `--max-steps`, never changes its chains or its exit code, and slows no
   ordinary search.
7. `check` keeps every listed chain that reaches the marked address in all the snapshots, and every
   reason that it gives for rejecting another is true.
8. Checking what a complete `find` printed without `--fold` against more snapshots prints exactly what a
   complete `find` on all of them would, with the same limits.
9. Folding loses no chain, and changes neither the exit code nor standard error.
10. A damaged snapshot is refused with a reason, and never crashes the command. Nor does any list.

## Other rules
These are the ones that neither SPEC.md nor README.md gives.

### Chains
- A pointer may point at any byte, and the marked value may be at any byte.
- Zero is never a pointer, even if address 0 was captured.
- A chain may loop, by passing through the same object twice.
- An offset may lead from one region into another, even across a gap. Only the pointer itself, and
  the address that it holds, have to be captured.
- A value that's itself a global has a chain with no pointers.

### The search
- A chain that `--max-chains` or `--max-steps` left out wasn't rejected, so it may appear once another
  snapshot has removed the ones ahead of it.
- The same command is always cut short at the same place.
- A search starts its depth again, and counts chains first, once it has dropped 8 times `--max-chains`
  and 100,000 more chains for better ones. If the steps then run out, it gets that depth's steps back
  for one plain walk, to keep rule 6.

### Snapshots
- A region can't include the very last byte of the 64-bit address space.
- A region's or a module's name is the rest of its line, and needn't be ASCII. It can't have a quote, a
  backslash or a control character, which includes a line separator or a mark that turns text around.
- Modules may share a base. A module line is refused if it repeats a name, or if no region has its name.
- If a header has several mistakes, the first line that can't be read is blamed, then a module that has
  no region, and then the first region that doesn't fit its base, the other regions or the file.
- The line that's blamed gets the first of these reasons that applies, in place of any other: the
  snapshot or list begins with FF FE or FE FF, the snapshot begins with a UTF-8 byte-order mark, or the
  header line ends in CRLF. A carriage return with no line feed after it is just a stray character.
- `find` and `check` refuse a marked address that wasn't captured, a snapshot with no named region, and
  snapshots with different pointer sizes. `find` only refuses snapshots for having no name in common if
  there's nothing else to refuse.

### Lists
- In a list, spaces between the quotes are part of the name. A comment may hold any bytes, but can't
  follow a chain on its line. A byte-order mark after the very start is like any stray character.
- `check` refuses a bad command line first, then the list's first bad line, and then the first bad
  snapshot, even if no chain is left by then. A refusal is all that it prints. It calls the list `-`
  "standard input".
- `check --fold` treats a pointer that isn't in the list as a gap, even if its chain would have worked.

### Input and output
- Addresses, sizes and offsets are hexadecimal, and need their `0x`.
- `find` lists the names that it leaves out on one line, however long.
- `check`'s line for each snapshot comes after the chains, even if they couldn't all be written.
- `simulate` refuses to print a snapshot on a terminal.
