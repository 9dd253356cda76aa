# Reviews

## 2027-01-09, at 459fd18: no bug found

### What I tried
- About 36,000 random games through the built program, against a brute-force model that I wrote from
  README.md. They had both pointer sizes, memory at either end of the address space, split modules, odd
  names, loops, ties and small `--max-steps`. `find`, `check`, `--explain` and `--fold` all agreed with
  it. A changed byte or a cut in a snapshot of each game never crashed it.
- Three dumps of a real Python process. Checking one's chains against the other two printed the same as
  a `find` on all three.
- Snapshots of 1 GB and 4.8 GB, 200,000 regions, 40 snapshots, depth 255, the largest offset, and a
  million chains.
- Pipes, links, folders, the same snapshot twice, `find` piped into `check` and again into `check`, full
  and closed outputs, lists that were cut short, byte-order marks, and odd options and file names.

### For the owner to decide
None of these is a bug, but each could cost a user something.

1. **`--fold` doesn't join copies with a gap between them,** though the ticket joins all copies. With 33
   global pointers to the same object, 16 bytes apart as in an array of structures, it prints 33 lines.
   So they still bury the chain that you want. This is deliberate, and is first in NOTES.md: one range
   would offer pointers that don't work. Do you want a notation with a stride?
2. **A range can be shorter than its array.** With 33 adjacent pointers from 0x40e0 to 0x41e0, and the
   default `--max-chains`, `find --fold` prints the one line `"game", 0x40e0..0x4178, 0x14`, and says
   that it "stopped at the best 20". The ticket asks for that, but a notice of 20 under one line may
   puzzle. Should it say that it counts chains?
3. **"No chain works" doesn't mention what isn't searched.** If the only global points 0xc past the
   value, or is an 8-byte pointer stored at a multiple of 4 only, `find` exits with 1 and says "no chain
   works in every snapshot, up to depth 5 and offset 0x1000". You settled both rules, and README.md
   gives them, but the notice invites raising limits that can't help.
4. **`--max-steps` bounds the time less tightly than README.md's "10 to 40 seconds".** A step costs more
   with more snapshots. With `simulate`'s seeds 1 to 40 and `-d 12 -n 100000`, the search was cut short
   after 76 seconds. The backward search, which you chose not to count, can add as much: two 256 MB
   snapshots of nothing but 4-byte pointers took 51 seconds and 5.7 GB at `-d 255`.

## 2027-01-09, at eb6ee82: one bug, a search that takes minutes

### Bug: saving a million chains can take minutes, far past what `--max-steps` promises
**Input.** A 6 KB snapshot. Its globals are a table of 256 pointers to 16-byte records, in ascending
order. After the records come 33 pointers to the next object, and so on, four deep. This prints it:

    import struct, sys
    H, M = 0x10000000, 0x100000
    def words(values): return struct.pack(f"<{len(values)}I", *values)
    table = [H + 16 * i for i in range(256)]
    regions = [(0x1000, words(table), " game")]
    for i in range(4):
        regions.append((H + i * M, bytes(4096 if i == 0 else 0) + words([H + (i + 1) * M] * 33), ""))
    regions.append((H + 4 * M, bytes(8), ""))
    header = "".join(f"region {at:#x} {len(data):#x}{name}\n" for at, data, name in regions)
    sys.stdout.buffer.write(f"snapshot 1\npointer-size 4\n{header}\n".encode())
    sys.stdout.buffer.write(b"".join(data for _, data, _ in regions))

Save that as table.snap, and search it as README.md advises for saving a list, with the other limits at
their defaults:

    stable-paths find -s table.snap 0x10400004 --max-chains 1000000 > saved.txt

**The right answer** is the best million chains, in a few seconds. With the table in reverse order
(`reversed(range(256))`), the game has the same routes, and the same command takes 3 seconds. At worst
it should give up in the "10 to 40 seconds" that README.md gives for the default `--max-steps`.

**What it did.** It ran for 105 seconds on an idle machine without being cut short, and exited with 0.
The chains pass `check`, and have the same sums as the reversed table's, so only the time is wrong.

A heap from a real `malloc` does it too. I wrote a C program with a global table of 2,000 `strdup`ed
names, followed by the first of four pools of 100 objects, where each object points to the next pool.
Its 438 KB dump took 318 seconds with `--max-offset 0x10000 --max-chains 1000000`.

I chose these layouts to be hard. The simulated game and a C++ game never took over 12 seconds for a
million chains, and table.snap is instant with the default `--max-chains`. This isn't the last review's
point 4, since there's just one small snapshot.

### What else I tried
- Dumps of a C++ game with up to 300,000 entities, with the same heap layout and with different ones,
  mistyped addresses, and a value that nothing points to. Linked lists of 20,000 nodes at depth 255.
- Pointers, and lists of a million chains, in patterns that are hard on a sort or a hash table.
- Snapshots, lists and output through pipes that stall for five minutes, non-blocking pipes, a byte-order
  mark split between reads, signals during a write, a limit on file size, and closed standard streams.
- A snapshot that's replaced or rewritten during 1,000 runs, one inside another, and two end to end.
- Running out of memory, a cut-short search on one, two and four cores, and paths of 1,200 bytes.

### For the owner to decide
1. **A misspelled module is skipped without a word, if the snapshots share any other name.** With
   `game.exe` in one, `Game.exe` in the other and `ntdll.dll` in both, `find` exits with 1 and says "no
   chain works in every snapshot". With the spelling mended, it finds the game's chains. The refusal
   that says "capitals matter" needs there to be no name in common, which is rare in whole dumps.
   Should `find` list the names that it left out?
2. **`check` can hint at a wrong address when yours is right.** Save the default 20 chains from
   `simulate`'s seed 1, and check them against seed 2 with its true address. All 20 worked by luck, and
   it says "0 of 20 chains work; the commonest end is 0x7e0233165a54, for 1". No two chains agree there,
   so that's only the lowest end. Should the hint need at least two?
3. **Two kinds of Windows text are refused with a reason that doesn't help.** A snapshot whose header has
   CRLF line ends gets `line 1: expected "snapshot 1"`, which is what an editor shows on that line. A
   list in UTF-16 gets "line 1: expected a name in quotes". Should the refusals name the cause?
