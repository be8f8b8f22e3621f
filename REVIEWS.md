# Reviews

## 2027-01-08, at 8b6f17c
I found no wrong access, wrong cost, panic or runaway time. I found two bugs, each of which leaves a load on a loop's hot path. The code is still correct in both.

### What I tried
All of it went through a caller in a new project.
- 172,000 drawn routines with any jumps, counters and marks, with up to 256 registers, and with sizes, offsets and frequencies at their limits. I ran each listing on a processor of my own, and recounted its cost and layout.
- 27,000 small loops against an exhaustive search, 11,000 built from a known answer, and 19 by hand, such as clipping, merging and compacting.
- 13 extreme shapes, such as wide switches, deep nests and a counter for each access, at sizes of 5,000 and 20,000. The times grew about linearly.
- 5,000 routines with no marks, against the build from before marks: the same listings, in 7% more time on one run. 1,900 malformed routines got the same reasons with and without marks.
- Empty, long and non-ASCII text in the listing.

### Bugs
Each routine is called once.

**1. A register stops following its counter if one case in ten moves the counter further.** There's an array x[2000], a counter i and one register.

| Block | Runs | Instructions | Goes to |
|-|-|-|-|
| 0 | 1,000 | use x[i], then i += 1 | any of 1 to 10 |
| 1 | 100 | i += 1, with no access | 11 |
| 2 to 10 | 100 each | none | 11 |
| 11 | 1,000 | none | 0 or 12 |
| 12 | 1 | none | returns |

- **Right answer:** a cost of 101, with a load in the prologue and one at the end of block 1. NOTES.md says "Where only a rare path loses track, the load goes on that path, if it has a block of its own." The pass does return 101 if that instruction is in any one of blocks 2 to 10 instead.
- **What it did:** `arrange` costs 1,000, with a load in block 0. It's the same with 8 registers and an effort of 64. With 100 cases, it costs 10,000 in place of 101. It isn't only ties: if the sixth case has the instruction and runs 101 times of 1,001, it costs 1,001 in place of 102.

**2. A rare, empty arm of an if leaves a load in the hot arm.** There are two scalars, a and b, and one register.

| Block | Runs | Instructions | Goes to |
|-|-|-|-|
| 0 | 1,000 | none | 1 or 2 |
| 1 | 990 | use a | 3 |
| 2 | 10 | none | 3 |
| 3 | 1,000 | use b | 0 or 4 |
| 4 | 1 | none | returns |

- **Right answer:** a cost of 11. Load a's address in the prologue, step from a to b and back, and load b's in block 2. The pass finds just that if block 2 is given a needless use of b, so taking an access away makes the code 90 times dearer. README.md allows that the search may miss the best, but this is an everyday loop, and is none of the shortfalls that it lists.
- **What it did:** `arrange` costs 991, with a load in block 1, even with an effort of 256. If block 0 also uses a, and the arms run 999,999 times and once, it costs 1,000,000 in place of 2. If the table's use of a is conditional, block 1 gets two loads, for 1,981 in place of 1,001.

### Gaps for the owner to decide
- **Two instructions can't be said to share a condition.** In a loop of 1,000, a conditional store to y[n] that adds 1 to n costs 1. The same store followed by a separate conditional n += 1 costs 1,000.
- **An if with no block for its else keeps its load.** Where 990 of 1,000 turns use x[i], and all add 1 to i, it costs 990. With an empty block for the other 10, it costs 11.
- **A listing can be read in two ways.** An unmarked operation named `? store` prints just as a marked `store` does, and an access at a counter named `index` prints as a plain index does. The returned code tells them apart.
