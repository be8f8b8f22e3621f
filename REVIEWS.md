# Reviews

## 2027-01-08, at 8b6f17c
I found no wrong access, wrong cost, panic or runaway time. I found two bugs, each of which leaves a load on a loop's hot path. The code is still correct in both.

### What I tried
All of it went through a caller in a new project.
- 172,000 drawn routines with any jumps, counters and marks, with up to 256 registers, and with sizes, offsets and frequencies at their limits. I ran each listing on a processor of my own, and recounted its cost and layout.
- 27,000 small loops against an exhaustive search, 11,000 built from a known answer, and 19 by hand, such as clipping, merging and compacting.
- 13 extreme shapes, such as wide switches, deep nests and a counter for each access, at sizes of 5,000 and 20,000. The times grew about linearly.
- 5,000 routines with no marks, against the build from before marks: the same listings, in 7% more time on one run. 1,900 malformed routines got the same reasons with and without marks.
- Empty, long and non-ASCII text in the listing.

### Bugs
Each routine is called once.

**1. A register stops following its counter if one case in ten moves the counter further.** There's an array x[2000], a counter i and one register.

| Block | Runs | Instructions | Goes to |
|-|-|-|-|
| 0 | 1,000 | use x[i], then i += 1 | any of 1 to 10 |
| 1 | 100 | i += 1, with no access | 11 |
| 2 to 10 | 100 each | none | 11 |
| 11 | 1,000 | none | 0 or 12 |
| 12 | 1 | none | returns |

- **Right answer:** a cost of 101, with a load in the prologue and one at the end of block 1. NOTES.md says "Where only a rare path loses track, the load goes on that path, if it has a block of its own." The pass does return 101 if that instruction is in any one of blocks 2 to 10 instead.
- **What it did:** `arrange` costs 1,000, with a load in block 0. It's the same with 8 registers and an effort of 64. With 100 cases, it costs 10,000 in place of 101. It isn't only ties: if the sixth case has the instruction and runs 101 times of 1,001, it costs 1,001 in place of 102.

**2. A rare, empty arm of an if leaves a load in the hot arm.** There are two scalars, a and b, and one register.

| Block | Runs | Instructions | Goes to |
|-|-|-|-|
| 0 | 1,000 | none | 1 or 2 |
| 1 | 990 | use a | 3 |
| 2 | 10 | none | 3 |
| 3 | 1,000 | use b | 0 or 4 |
| 4 | 1 | none | returns |

- **Right answer:** a cost of 11. Load a's address in the prologue, step from a to b and back, and load b's in block 2. The pass finds just that if block 2 is given a needless use of b, so taking an access away makes the code 90 times dearer. README.md allows that the search may miss the best, but this is an everyday loop, and is none of the shortfalls that it lists.
- **What it did:** `arrange` costs 991, with a load in block 1, even with an effort of 256. If block 0 also uses a, and the arms run 999,999 times and once, it costs 1,000,000 in place of 2. If the table's use of a is conditional, block 1 gets two loads, for 1,981 in place of 1,001.

### Gaps for the owner to decide
- **Two instructions can't be said to share a condition.** In a loop of 1,000, a conditional store to y[n] that adds 1 to n costs 1. The same store followed by a separate conditional n += 1 costs 1,000.
- **An if with no block for its else keeps its load.** Where 990 of 1,000 turns use x[i], and all add 1 to i, it costs 990. With an empty block for the other 10, it costs 11.
- **A listing can be read in two ways.** An unmarked operation named `? store` prints just as a marked `store` does, and an access at a counter named `index` prints as a plain index does. The returned code tells them apart.

## 2027-01-08, at 1505ba3
This second review looked where the first didn't. I saw no panic or runaway time. I found two more bugs, each of which leaves needless loads in hot loops. README.md allows that the search may miss the best, but neither is among the shortfalls that it lists.

### What I tried
All of it but the last line went through a caller in a new project. I didn't run the listings on a processor again.
- 17 loops and register counts, each repeated up to 200 times, and 800 drawn routines joined in twos, tens and hundreds, against their costs apart.
- Layouts with a known answer for 1 to 8 registers, 4,500 routines with a register for each word, and unrolled filters, delay lines and mixers with up to 256 registers.
- 2,400 routines with their blocks renumbered or split, their frequencies and calls scaled, their successors repeated, and with unused variables, dead blocks or exits that never run. Each change more than doubled the cost of 1% of them at most.
- 3,000 routines against plain indexes with the counters dropped, which the proof leaves out. The plain ones were never cheaper.
- 11 more extreme shapes, such as threaded code, jump tables and 100,000 unused variables, at two sizes with 8 and 256 registers. The times grew about linearly.
- The demo and the bench, which both run.

### Bugs
Each routine is called once, and the effort is the default unless it's given.

**1. Loops that each need no load inside get loads when they're in one routine.** This is a three-tap filter. The variables are x[2000], y[2000], a, b and c, there's a counter i, and there are six registers.

| Block | Runs | Instructions | Goes to |
|-|-|-|-|
| 0 | 1 | set i | 1 |
| 1 | 1,000 | use x[i], a, x[i-1], b, x[i-2], c and y[i]. The last adds 1 to i | 1 or 2 |
| 2 | 1 | none | returns |

That costs 6. Now copy it as blocks 3 to 5, and have block 2 go to 3.

- **Right answer:** at most 12, by using the same code twice. An effort of 8 finds 10. NOTES.md says that a register follows a counter where free steps keep up with it and it can be spared. README.md says that a large routine does "a little worse than its loops would do apart", and gives 9% for 200 loops. These two share no outer loop, and have blocks between them.
- **What it did:** `arrange` costs 2,004, with a load in each loop. 50 copies cost 43,220, in place of at most 300.

It happens with no counters too. The scalars are a to f, and there are two registers.

| Block | Runs | Uses | Goes to |
|-|-|-|-|
| 0 | 1 | nothing | 1 |
| 1 | 1,000 | d | 2 or 3 |
| 2 | 500 | f, c | 4 |
| 3 | 500 | f, f, e | 4 |
| 4 | 1,000 | b, b | 1 or 5 |
| 5 | 1 | nothing | returns |

That costs 2. Join copies of it in the same way, each with six scalars of its own.

- **Right answer:** at most 2 for each copy, by putting their layouts end to end.
- **What it did:** two copies cost 504, in place of 4. Ten cost 4,520 in place of 20, and still 4,020 with an effort of 256. Even with eight registers, 200 cost 10,389 in place of 400.

**2. A loop that uses its variables in turn keeps a load, and leaves three of four registers idle.** There are eight scalars, a to h, and four registers. Block 0 runs 1,000 times, uses a to h once each in that order, and goes to 0 or 1. Block 1 runs once, is empty, and returns.

- **Right answer:** a cost of 4, even in declaration order. One register steps between a and b, one between c and d, and so on. Told that there are five registers, `arrange` returns code that costs 4 and uses just four of them.
- **What it did:** `arrange` costs 1,000, as it does with one register. `rewrite` in declaration order costs 1,000 with four, five or six registers, and with four or five it still does at an effort of 256. So does `arrange` with four or five, at that effort, if the words are x[0] to x[7] of one array. With 16 scalars and eight registers, `arrange` costs 1,000 in place of 8.

### Gaps for the owner to decide
- **A new layout can cost far more than declaration order has to.** NOTES.md allows that, but here's how much. Take the second table above, with three registers and the scalars a to d. Blocks 1 to 4 use b; a, c; d, d; and c, d. `arrange` changes the order, and reports 501 against 503. `rewrite` in declaration order costs 3 with an effort of 8, and 503 again with 16, 32 and 64.
- **Many small blocks take longer than README.md suggests.** It gives some 25 s for 10,000 accesses and 256 registers. One loop of 3,333 ifs with elses, whose blocks each use one of 1,250 scalars, took 201 s. With 8 registers it took 41 s. On this machine, bench/ took up to 2.3 times what README.md's table gives.
