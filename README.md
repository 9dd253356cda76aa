# stable-paths

This command finds a lasting way to read a value from a game's memory.

A speedrunner's timer needs to read values such as the current level, so that it can record a split by
itself. But the game puts its objects at different addresses each time that it runs, so the address
that you found today is no use tomorrow. What stays the same is the route to the value: a global
variable points to an object, which points to another, which holds the level. Such a route is called a
*chain*, and whoever writes the timer's script needs one that works in every run.

You give `stable-paths find` a *snapshot* of the game's memory from each of a few runs, and the value's
address in each. It prints the chains that reach the value in all of them. After a restart or a patch,
`stable-paths check` tells you which of those chains still work.

## Try it
Build the command with `stet build -o stable-paths`. It comes with a simulated game, so you can take
snapshots of two runs, and search them for the level:

    $ ./stable-paths simulate --seed 1 > 1.snap
    stable-paths: level 8 is at 0x7edff74edfc4
    $ ./stable-paths simulate --seed 2 > 2.snap
    stable-paths: level 6 is at 0x7e0233249444
    $ ./stable-paths find -s 1.snap 0x7edff74edfc4 -s 2.snap 0x7e0233249444 --max-offset 0x40
    "game.exe", 0x1a8, 0x10, 0x38, 0x24
    "game.exe", 0x2c0, 0x18, 0x38, 0x24

The first line means: read the pointer at game.exe + 0x1a8 and add 0x10, read the pointer there and
add 0x38, and read the pointer there and add 0x24. That's the level's address. A LiveSplit auto
splitter declares a pointer path in the same way.

Shorter chains come first, and then those whose offsets add up to less. The first number only says
where a global is, so it isn't part of that sum. A tie goes by the name, and then by the numbers from
left to right. A chain can work by luck, most often with a large offset that runs into a neighboring
object, and each snapshot that you add weeds out more of those.

Only pointers that are stored at a multiple of their size are followed, and an offset is never
negative. So a path through a packed structure, or one that steps backward, isn't found.

## Snapshots of your own
This command doesn't read a running game. You dump the regions of the game's memory with another tool,
such as a debugger, and note the value's address in that run. A snapshot is a few lines of text that
list the regions, an empty line, and then the raw bytes of each region in turn.

Here the first two commands stand in for your dumps. They make data.bin, which has three globals that
all point to 0x2000, and heap.bin, which has the level at 0x2004. The third joins them into a snapshot:

    $ printf '\000\040\000\000\000\040\000\000\000\040\000\000' > data.bin
    $ printf '\000\000\000\000\007\000\000\000' > heap.bin
    $ printf 'snapshot 1\npointer-size 4\nregion 0x1000 0xc game.exe\nregion 0x2000 0x8\n\n' |
        cat - data.bin heap.bin > mine.snap
    $ ./stable-paths find -s mine.snap 0x2004
    "game.exe", 0x0, 0x4
    "game.exe", 0x4, 0x4
    "game.exe", 0x8, 0x4

The text is UTF-8, with LF line ends and no byte-order mark. A snapshot in UTF-16, or with a mark or
CRLF, is refused with a reason that says so.

Pointers are little-endian, and have 4 or 8 bytes. Each region has a start and a size, which are
multiples of the pointer size, and the regions are listed in ascending order. Give a name to each
one that holds fixed globals, and the same name in every snapshot, since chains start only there. Such
a region may move between runs, since a chain counts from its name's base.

Capitals matter in a name. If the snapshots have no name in common, `find` refuses the first file that
leaves them with none. If they share some names but not others, it searches the shared ones, and lists
the rest before any other notice:

    stable-paths: not searched, since some snapshot lacks the name: "Game.exe", "game.exe". Capitals matter

LiveSplit counts a chain's first number from the module's base. If your dump doesn't start there, or
the module's globals are in several regions, give its base in a `module` line before the first region:

    snapshot 1
    pointer-size 8
    module 0x400000 game.exe
    region 0x404000 0x2000 game.exe
    region 0x409000 0x1000 game.exe
    region 0x7f0000 0x10000

A global at 0x4041e0 is then `"game.exe", 0x41e0`. The base is a multiple of the pointer size, and
needn't be captured. The module's regions lie within 0x100000000 bytes above it, and may have gaps or
other regions between them. Each snapshot may cut a module differently, but a chain has to start inside
one of its regions in all of them. A name with no module line has one region, whose start is its base.

## The options and exit codes of `find`
| Option of `find` | Default | |
|-|-|-|
| `-s`, `--snapshot FILE ADDRESS` | | A snapshot, and the value's address in it. Give one for each run |
| `-d`, `--max-depth N` | 5 | The most pointers in a chain, up to 255 |
| `-o`, `--max-offset HEX` | 0x1000 | The most that's added to a pointer, up to 0xffffffff |
| `-n`, `--max-chains N` | 20 | Stop at this many of the best chains, and say that there may be more |
| `--max-steps N` | 500000000 | Give up after this much work on comparing the snapshots. [How long that takes](#how-long-a-search-takes) varies |
| `--fold` | | Print copies from adjacent pointers as one line, as described below |

| Exit code of `find` | |
|-|-|
| 0 | It printed the best chains |
| 1 | No chain exists within the limits on depth and offset |
| 2 | An argument or a snapshot was refused, the snapshots have no name in common, or the output couldn't be written |
| 3 | The search was cut short, and standard error says at what depth. What's printed is valid, and no chain below that depth is missing |
| 101 | It stopped at a bug of its own |
| 102 | It ran out of memory |

## Fold the copies of a route
Chains with the same name, and the same offsets after the first number, are copies. An array of globals
that all lead to the value can fill the top of the list with them. With `--fold`, `find` and `check`
print copies from adjacent pointers as one line, where the first of them stood. `--max-chains` and the
counts on standard error still count chains and not lines, so give a large one. The three chains from
mine.snap, above, become one line:

    $ ./stable-paths find -s mine.snap 0x2004 --fold --max-chains 1000
    "game.exe", 0x0..0x8, 0x4

You can start your timer from any pointer from 0x0 to 0x8, in steps of the pointer size. To keep that
true, a range ends at a pointer whose chain wouldn't have been printed, and the next copy starts a new
line. If the pointer at 0x4 were null, you'd get a line for 0x0 and another for 0x8. So copies that are
scattered, or spaced out in an array of structures, keep a line each.

A folded list is for reading, not for saving: `check` refuses a line with a range.

## Check your chains later
After a restart or a patch, `check` says which of your chains still work, without the old snapshots.
It finds no new chains, so first save many, with a large `--max-chains` and no `--fold`. If `find`
gives no notice, you have all that are within its limits.

    $ ./stable-paths find -s 1.snap 0x7edff74edfc4 --max-offset 0x40 --max-chains 1000000 > saved.txt

Later, check them against new snapshots. The ones that work in all of those are printed as `find`
would print them. Standard error has a line for each snapshot, which is judged alone on the whole list.

    $ ./stable-paths simulate --seed 3 > 3.snap
    stable-paths: level 8 is at 0x7edd5c79c394
    $ ./stable-paths check saved.txt -s 2.snap 0x7e0233249444 -s 3.snap 0x7edd5c79c394 > kept.txt
    snapshot 1 (2.snap): 2 of 3 chains work
    snapshot 2 (3.snap): 2 of 3 chains work

If none works in one snapshot, you may have mistyped its address. If at least two different chains end
at one address, its line then says where the most chains end, taking the lowest address on a tie. Here
the last digit should have been a 4:

    $ ./stable-paths check saved.txt -s 2.snap 0x7e0233249444 -s 3.snap 0x7edd5c79c390
    snapshot 1 (2.snap): 2 of 3 chains work
    snapshot 2 (3.snap): 0 of 3 chains work; the commonest end is 0x7edd5c79c394, for 2

That's only a hint, since chains can agree by luck. To see where a lone chain ends, use `--explain`.

`--explain` adds a comment for each rejected chain, with the first snapshot that it fails in and the
first thing that goes wrong there. Comments are never folded, and without `--fold` the output is still
a valid list.

    $ ./stable-paths check saved.txt -s 2.snap 0x7e0233249444 --explain
    "game.exe", 0x1a8, 0x10, 0x38, 0x24
    "game.exe", 0x2c0, 0x18, 0x38, 0x24
    # "game.exe", 0x970, 0x24 fails in snapshot 1: it ends at 0x7e0233165a54
    snapshot 1 (2.snap): 2 of 3 chains work

| Reason | |
|-|-|
| `no region has its name` | Capitals matter |
| `it starts outside its module` | Its first number leads into no region with that name |
| `pointer K at 0xADDRESS` | Pointer K, counting from 1, is read there. The first that applies follows: `is unaligned`, `wasn't captured`, `is null` or `points outside captured memory` |
| `offset K overflows` | The sum passes 64 bits. Sums never wrap, even with 4-byte pointers |
| `it ends at 0xADDRESS` | That isn't the marked address, and may not have been captured |

The list is a file, or `-` for standard input, with a chain on each line. The first number is at most
0xffffffffffff, and up to 255 offsets follow, each at most 0xffffffff. The limits of `find`'s options
don't apply. Spaces and tabs around the name and the numbers are ignored, and so are a carriage return
that ends a line, empty lines and lines that begin with `#`, as well as one UTF-8 byte-order mark at the
very start of the list. Any other line is refused by its number, and so is a list in UTF-16. A repeated
chain counts once. Snapshots are refused as by `find`, except that they needn't share a name.

| Exit code of `check` | |
|-|-|
| 0 | It printed at least one chain that works |
| 1 | No chain works in every snapshot, or the list is empty |
| 2 | An argument, the list or a snapshot was refused, or the output couldn't be written |
| 102 | It ran out of memory |

## How long a search takes
`--max-steps` limits work and not time. A step tests 64 words, or follows one pointer, in all the
snapshots. So a step takes longer with each snapshot that you add, and following a pointer takes longer
than passing over words that lead nowhere. Here's how long the default took to run out on a four-core
machine, with snapshots from `simulate`:

| Seeds | Options | Gave up after |
|-|-|-|
| 1 and 2 | `-o 0x100000 -n 1000000` | 7 seconds |
| 1 to 10 | `-d 12 -n 100000` | 33 seconds |
| 1 to 20 | `-d 12 -n 100000` | 41 seconds |
| 1 to 40 | `-d 12 -n 100000` | about 70 seconds |

Reading the snapshots and searching backward in them aren't counted, and grow with their size and with
`--max-depth`. The gaps between a module's regions cost no steps, whatever was captured in them. A
search that keeps meeting better chains may start over, and take up to twice its steps.

Saving a million chains usually takes 2 to 3 seconds, in whichever order a table of globals lists its
pointers. A long table deep in the chains can cost a step for each pointer every time that the search
comes to it, so with thousands of pointers and a large `--max-offset`, the steps may run out.

On four cores, three 1 GB snapshots of the simulated game take about 2 seconds and 4 GB of memory
with the default limits. The snapshots are held in memory, with 8 more bytes for each pointer, and a
bit for each word at each depth. So for each gigabyte, a search that gets to depth 255 can take half
a minute and 5 GB, or nearly twice that memory with 4-byte pointers.

`check` holds one snapshot at a time, so ten snapshots take the memory of the largest. A million of
`find`'s chains take about 2 seconds and 1.1 GB against a 1 GB snapshot. With 255 offsets each, they take
20 seconds and 3.5 GB, or 5.6 GB if they all work. `--fold` adds less than a second to a million of
`find`'s chains.

## What's proved, and what isn't
Stet's compiler proves some of the program's rules for every possible input. The others are only tested
on examples and on random games. In short:

- You won't be shown a chain that fails in one of your snapshots. `find` follows each chain again before
  it prints it, and that check is proved to be right.
- It's proved that `find` lists the best chains first, and that it misses none within your limits unless
  it says that it stopped early.
- It's proved that `check` keeps just those chains of your list that work in all your snapshots, and that
  `--fold` neither loses a chain nor adds one.
- It's proved that no snapshot crashes the reader, and that no list or snapshot crashes `check`, short
  of running out of memory.
- The proofs about chains begin once your input has been read and accepted. That it's read correctly,
  that the search runs to its end, and that the results are put into the right words are only tested.

The rest of this section says exactly what each of those covers.

### Checked on every run
Every chain that `find` prints works in all your snapshots, so one that fails
in a snapshot never appears, whichever others you add. The program follows each chain again before it
prints it, and stops rather than print one that fails. It's proved that a chain passes that check just
when, in every snapshot, it starts in a region with its name, each pointer on its way is stored in
captured memory and points into it, and it ends at the marked address.

### Proved for a `find` that runs to its end
The main claims are on `find` in src/search.stet and `find_chains` in src/main.stet, and src/proofs/ has
the reasoning.
- The search gets every snapshot that you named, each with its own address, and your limits.
  Standard output has a line for each chain that it found, or with `--fold` for each range, and nothing
  else.
- No chain is over your limits on depth and offset, and there are at most `--max-chains` of them.
- Shorter chains come first, then those whose offsets add up to less, and ties go by the region's
  name and then the numbers. None is repeated.
- A search is complete unless it stops at `--max-chains` or is cut short, and then there's a notice on
  standard error.
- A complete search has missed no chain within your limits, so exit code 1 means that none exists.
  Adding snapshots to it, with the same limits, never adds a chain.
- A search that stops at `--max-chains` has listed the best ones. One that's cut short at some depth has
  missed no shorter chain.
- The exit code is 3 just when the search was cut short, unless the chains couldn't all be written.
  Then it's 2, and the notice is still given.
- Nothing is searched if the snapshots have different pointer sizes or no name in common, or if an
  address wasn't captured.
- If some snapshots have a name and others lack it, a notice is given before the search starts. It's
  made from all such names and no others.
- The file that's picked as leaving no name in common is the first that does. None is picked if the
  snapshots all share a name.

### Proved for reading a snapshot
The claims are on `parse` in src/snapshot_files.stet and `Snapshot` in src/snapshots.stet.
- No file can crash the reader, short of running out of memory.
- In a snapshot that's accepted, no two regions overlap. Their bytes are all that follows the file's
  first empty line, in order.
- Each name has one base: either its only region starts there, or all of its regions lie within
  0x100000000 above it.

### Proved for `check`
The main claims are on `Checklist` in src/checks.stet and `check_chains` in src/main.stet.
- A chain from your list is kept just when it reaches the marked address in every snapshot that you
  named, so adding a snapshot never brings one back. The kept chains are printed once each, in `find`'s
  order.
- The exit code is 0 if a chain is kept, and else 1, unless something was refused or the output was
  lost. Nothing is printed on standard output until the list and all the snapshots have been accepted.
- For each rejected chain, it finds the first snapshot that it fails in, and the first thing that goes
  wrong there. That `--explain` prints one comment for each, which says so, is only tested.
- For each snapshot, it gets the count of working chains right. It picks a commonest end just when
  none works and two or more end at one address, and gets that right too.
- Checking the chains of a complete `find` against more snapshots keeps exactly those that a complete
  `find` on all of them would, with the same limits and in the same order.
- No list or snapshot crashes it, short of running out of memory.

### Proved for `--fold`
The main claims are on `fold` in src/folds.stet, and in src/proofs/folds.stet.
- The folded lines stand for just the chains that would have been printed: none is lost, and none is
  added. So the chain from any pointer in a range reaches the marked address.
- Copies from adjacent pointers always share a line, which stands where the lowest of them stood.
- It changes neither the exit code nor `find`'s notice. That the rest of standard error is the same is
  only tested.

### Only tested
Tests check the following, and no proof does.
- That good input isn't refused, and that the search runs to its end: it doesn't crash, hang or come up
  with a chain that fails the check, and it's only cut short when `--max-steps` has run out.
- That the gaps in a module cost no steps.
- That a table of pointers takes few steps in any order, and that counting chains never cuts a search
  short.
- How the options and addresses are read, and what the defaults are.
- That a snapshot's pointer size, bases and regions are those that its lines give, and which names are
  allowed or may be repeated.
- Which lines of a list are accepted, skipped or refused, and which chain each one spells, with or
  without a byte-order mark. That includes reading a printed chain back as itself.
- That a damaged snapshot is refused with the right line and reason, that `check` refuses the snapshots
  that `find` does, and which refusal comes first.
- How everything is written out: chains, ranges, comments, counts, refusals and notices, including the
  depth that a notice names.
- The simulated game.

The tests compare `find`, `check` and `--fold` with a slow model on random games and lists. The games
for `find` include deep ones, ones of several megabytes, and ones whose modules are cut differently in
each snapshot. The memory that `check` takes was only measured by hand.

## How it works
`find` reads each snapshot (src/snapshot_files.stet), and builds a sorted reverse index of its possible
pointers (src/reverse_index.stet). It searches backward from the value, keeping a bit for each word that
it reaches at each depth (src/trails.stet). From the globals that every snapshot reached, it then goes
down all those trails in step, comparing them 64 words at a time (src/descent.stet), and lists the best
chains that it meets (src/walk.stet). If it keeps meeting better chains than those that it has, as when a
table lists its worst pointers first, it counts how good a chain has to be (src/counter.stet), and starts
again with that ceiling (src/ceilings.stet). src/search.stet does all that for one depth after another.

`check` reads the list (src/chain_lists.stet), and then follows every chain in one snapshot at a time
(src/checks.stet).

A module's own tests are beside it. Those in src/commands/ run the whole command on a simulated machine,
and the scripts in test/ give the built one its largest inputs. `stet test --scripts` runs them all, and
`stet prove` proves the claims.
