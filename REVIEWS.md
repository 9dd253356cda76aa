# Reviews

## 2027-01-09, at 459fd18: no bug found

### What I tried
- About 36,000 random games through the built program, against a brute-force model that I wrote from
  README.md. They had both pointer sizes, memory at either end of the address space, split modules, odd
  names, loops, ties and small `--max-steps`. `find`, `check`, `--explain` and `--fold` all agreed with
  it. A changed byte or a cut in a snapshot of each game never crashed it.
- Three dumps of a real Python process. Checking one's chains against the other two printed the same as
  a `find` on all three.
- Snapshots of 1 GB and 4.8 GB, 200,000 regions, 40 snapshots, depth 255, the largest offset, and a
  million chains.
- Pipes, links, folders, the same snapshot twice, `find` piped into `check` and again into `check`, full
  and closed outputs, lists that were cut short, byte-order marks, and odd options and file names.

### For the owner to decide
None of these is a bug, but each could cost a user something.

1. **`--fold` doesn't join copies with a gap between them,** though the ticket joins all copies. With 33
   global pointers to the same object, 16 bytes apart as in an array of structures, it prints 33 lines.
   So they still bury the chain that you want. This is deliberate, and is first in NOTES.md: one range
   would offer pointers that don't work. Do you want a notation with a stride?
2. **A range can be shorter than its array.** With 33 adjacent pointers from 0x40e0 to 0x41e0, and the
   default `--max-chains`, `find --fold` prints the one line `"game", 0x40e0..0x4178, 0x14`, and says
   that it "stopped at the best 20". The ticket asks for that, but a notice of 20 under one line may
   puzzle. Should it say that it counts chains?
3. **"No chain works" doesn't mention what isn't searched.** If the only global points 0xc past the
   value, or is an 8-byte pointer stored at a multiple of 4 only, `find` exits with 1 and says "no chain
   works in every snapshot, up to depth 5 and offset 0x1000". You settled both rules, and README.md
   gives them, but the notice invites raising limits that can't help.
4. **`--max-steps` bounds the time less tightly than README.md's "10 to 40 seconds".** A step costs more
   with more snapshots. With `simulate`'s seeds 1 to 40 and `-d 12 -n 100000`, the search was cut short
   after 76 seconds. The backward search, which you chose not to count, can add as much: two 256 MB
   snapshots of nothing but 4-byte pointers took 51 seconds and 5.7 GB at `-d 255`.
