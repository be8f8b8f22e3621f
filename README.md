# stepping

This Stet package is a compiler pass for a signal processor that reaches memory only through address registers. Just after an access, the register that it used can step up or down by one for free. Any other move of a register costs an extra instruction, which is called a load. You give the pass a routine, and it returns a layout for the variables and the rewritten code, with as few loads as its search can find.

- [Using it](#using-it)
- [The calls](#the-calls)
- [Stepping through an array](#stepping-through-an-array)
- [Conditional instructions](#conditional-instructions)
- [What's proved, and what's only tested](#whats-proved-and-whats-only-tested)
- [How it searches](#how-it-searches)
- [Where the search falls short](#where-the-search-falls-short)
- [How long it takes](#how-long-it-takes)
- [Working on the package](#working-on-the-package)

## Using it
Add this folder to your project with `stet add DIR dsp/stepping`. Then save this program as src/main.stet, and run it with `stet run src/main.stet`.

```stet
import dsp/stepping { Block, Instruction, Routine }

fn main() {
  var routine = Routine {}
  sample = routine.declare("sample")
  history = routine.declare("history", size: 8)
  sum = routine.declare("sum")

  // Block 0 is a loop that runs 100 times.
  routine.blocks = [
    Block {
      instructions: [Instruction.on("in", sample), Instruction.on("add", sum)],
      successors: [0, 1],
      frequency: 100,
    },
    Block { instructions: [Instruction.indexed("store", history)] },
  ]

  arranged = stepping.arrange(routine, registers: 1)
  Console.print(stepping.listing(routine, arranged.code))
  Console.print("{arranged.cost} loads, down from {arranged.declared_cost}")
}
```

That prints the following, where `*ar0+` is an access through register 0, which then steps up. The 201 is the cost with the variables in the order that they were declared.

```text
memory:
  0: sample
  1: sum
  2: history[8]
prologue:
  ar0 = 0
block 0:
  in *ar0+        ; sample
  add *ar0-       ; sum
  goto block 0 or block 1
block 1:
  ar0 = 2 + index
  store *ar0      ; history[index]
  return

2 loads, down from 201
```

[demo/main.stet](demo/main.stet) arranges a biquad filter for two registers, and is a good file to start from:

    stet build demo/main.stet -o tmp/demo && tmp/demo

## The calls
| Call | What it does |
|-|-|
| `arrange(routine, registers, effort = 4)` | It chooses a layout, and returns the `code`, its `cost`, and the `declared_cost` of declaration order. |
| `rewrite(routine, order, registers, effort = 4)` | It returns the code for an order of the variables that you choose, from the lowest address up. |
| `listing(routine, code)` | It returns the layout and the code as text. |

**The listing is only for reading, so a compiler should emit from the returned code.** The listing doesn't escape names. For example, an operation named `? store` prints just as a conditional `store` does, and a counter named `index` prints as a plain index does.

- A routine ([pass/routine.stet](pass/routine.stet)) starts at block 0, and may have any jumps. Each instruction uses at most one word: a scalar, a fixed element as in `Instruction.on("add", history, 3)`, an array at a run-time index, or an array at a counter plus an offset, as in `Instruction.counted("add", x, i, -1)` for x[i-1].
- A counter is a whole number that never wraps, and may hold anything when the routine is called. An instruction may change one, after its access: `then_add` adds a fixed amount, and `then_set` gives it a value that the pass doesn't know. Mark every change, or the code will reach the wrong words. A second `then_add` or `then_set` on one instruction panics.
- The code ([pass/code.stet](pass/code.stet)) has the same blocks and instructions, with a register, a step and perhaps a load for each access. Emit its `prologue` and each block's `preloads` too. If one of those has a `counter`, or an access's load is `:counted(number, counter)`, the load adds that counter's value at that moment. Each instruction keeps its `change` and its mark, `is_conditional`. Emit an access's load as an instruction of its own, with no condition. `code.layout.addresses` has each variable's first word.
- A cost is the number of loads that run, by your blocks' frequencies and the routine's `calls`. Loads cost nothing in a block whose frequency is 0, so give it 1 if you still want it to have few.
- The processor has from 1 to 256 registers, since an instruction names one in a byte. A frequency is from 0 to 2^32 - 1, and a size or an effort from 1 to that. An offset or an amount can be that far from 0 either way. A number outside its type panics where you pass it, so scale a larger profile down first.
- A routine that has no blocks, or names something that it doesn't have, fails with `Malformed`. A bad order fails with `NotAnOrder`.

## Stepping through an array
A plain index needs a load each time. If you say how an index moves, by naming a counter, a register can follow it by free steps. This example is a 32-tap filter over 256 samples.

```stet
import dsp/stepping { Block, Instruction, Routine }

fn main() {
  var routine = Routine {}
  h = routine.declare("h", size: 32)
  x = routine.declare("x", size: 287)
  y = routine.declare("y", size: 256)
  sum = routine.declare("sum")
  gain = routine.declare("gain")
  n = routine.declare_counter("n")
  i = routine.declare_counter("i")
  j = routine.declare_counter("j")

  // The pass isn't told that n and i start at 0, or that j starts at n + 31.
  start = Instruction { operation: "start" }
  routine.blocks = [
    Block { instructions: [start.then_set(n)], successors: [1] },
    Block {
      instructions: [Instruction.on("zero", sum), start.then_set(i), start.then_set(j)],
      successors: [2],
      frequency: 256,
    },
    Block {
      instructions: [
        Instruction.counted("take", h, i).then_add(i, 1),
        Instruction.counted("mul", x, j).then_add(j, -1),
        Instruction.on("acc", sum),
      ],
      successors: [2, 3],
      frequency: 256 * 32,
    },
    Block {
      instructions: [
        Instruction.on("take", sum),
        Instruction.on("mul", gain),
        Instruction.counted("put", y, n).then_add(n, 1),
      ],
      successors: [1, 4],
      frequency: 256,
    },
    Block {},
  ]

  arranged = stepping.arrange(routine, registers: 4)
  Console.print(stepping.listing(routine, arranged.code))

  // For comparison, write each counted access as a plain index.
  for edit block in routine.blocks {
    for edit each in block.instructions {
      if each.operand is some(:counted(array, _, _)) { each.operand = :indexed(array) }
    }
  }

  plain = stepping.arrange(routine, registers: 4)
  Console.print("{arranged.cost} loads, against {plain.cost} with plain indexes")
}
```

In what it prints, block 2 is the inner loop, which needs no load.

```text
memory:
  0: h[32]
  32: x[287]
  319: y[256]
  575: sum
  576: gain
block 0:
  start
  ; n = ?
  ar2 = 575
  ar3 = 319 + n
  goto block 1
block 1:
  zero *ar2       ; sum
  start
  ; i = ?
  start
  ; j = ?
  ar0 = 0 + i
  ar1 = 32 + j
  goto block 2
block 2:
  take *ar0+      ; h[i]
  ; i += 1
  mul *ar1-       ; x[j]
  ; j += -1
  acc *ar2        ; sum
  goto block 2 or block 3
block 3:
  take *ar2+      ; sum
  mul *ar2-       ; gain
  put *ar3+       ; y[n]
  ; n += 1
  goto block 1 or block 4
block 4:
  return

514 loads, against 16641 with plain indexes
```

## Conditional instructions
Mark an instruction with `conditional()` if the processor may skip it. This loop keeps a peak, and counts how often it rises.

```stet
import dsp/stepping { Block, Instruction, Routine }

fn main() {
  var routine = Routine {}
  (x, top) = (routine.declare("x", size: 8), routine.declare("top"))
  (i, n) = (routine.declare_counter("i"), routine.declare_counter("n"))
  instructions: List<Instruction> = [
    Instruction.counted("take", x, i).then_add(i, 1),
    Instruction.on("cmp", top),
    Instruction.on("store", top).conditional(),
    Instruction { operation: "count" }.conditional().then_add(n, 1),
  ]

  routine.blocks = [Block { instructions, successors: [0, 1], frequency: 8 }, Block {}]
  arranged = stepping.arrange(routine, registers: 2)
  Console.print(stepping.listing(routine, arranged.code))
  Console.print("{arranged.cost} loads, and {arranged.declared_cost} in declaration order")
}
```

Both of its loads are in the prologue. The listing puts a `?` before a conditional instruction.

```text
memory:
  0: x[8]
  8: top
prologue:
  ar0 = 0 + i
  ar1 = 8
block 0:
  take *ar0+      ; x[i]
  ; i += 1
  cmp *ar1        ; top
  ? store *ar1    ; top
  ? count
  ; n += 1
  goto block 0 or block 1
block 1:
  return

2 loads, and 2 in declaration order
```

A conditional instruction is run or skipped each time, regardless of any other. Skipping it skips its step and its change of a counter too, but not a load before it. The code has to be right either way, so a mark can cost loads:
- A conditional access doesn't step, unless the same instruction adds 1 or -1 to the access's own counter. So a register does follow `Instruction.counted("store", y, n).then_add(n, 1).conditional()`.
- Any other register that follows a counter needs a load after a conditional instruction sets it, or adds anything but 0 to it.

## What's proved, and what's only tested
The proofs are about the processor that [pass/processor.stet](pass/processor.stet) defines. The pass doesn't read your operations, so these are up to you:
- No operation jumps, changes an address register, or changes a counter without saying so. Write a conditional jump as a block's successors, and have any routine that you call restore the registers.
- Your compiler emits every load, with no condition.
- A run-time index or a counted access stays inside its array.

**Proved,** for `arrange` and `rewrite`, unless the call panics. Where a rule compares two calls, neither may panic, and their other arguments are the same.
- Every access reaches its intended word on every path, including around loops, whatever the registers held at the start, whatever the counters start at or are set to, and whichever conditional instructions are skipped. Element i of an array is i words above its first.
- The operations, the changes of counters and the jumps are unchanged, and only your processor's registers are used. The code marks as conditional just the instructions that you marked.
- Each variable has one run of words, which it shares with no other. They're packed from address 0 with no gaps, in the order of `layout.order`. For `rewrite`, that's the order that you gave.
- A cost counts each load by its block's frequency, or in the prologue by `calls`. If your frequencies are exact, that's the number of loads that the processor runs.
- `arrange` returns just what `rewrite` makes of declaration order, unless it finds cheaper code.
- Giving `arrange`'s order to `rewrite` never gets you cheaper code.
- Asking for fewer registers, from 1 to 8, never gets you cheaper code or a lower `declared_cost`.
- Nor does writing all of your counted accesses as plain indexes.
- A routine or an order is refused just when it's malformed. The reason is true, at the place that it names.

**Proved,** for every call of those two:
- It returns, fails or panics, and never runs forever. It reads nothing but its arguments, so the same ones always give the same code.
- The search never loses a variable, and the code never fails the pass's final check. That check still runs.

**Checked at run time,** and not proved: that the pass's own indexes are in range, and that its numbers don't overflow. If one were wrong, it would panic and return no code. So the proof that a sensible routine always gets code stops there. Routines with arbitrary jumps are tested, at over 10,000 blocks, with up to 256 registers, and with the largest sizes and frequencies. Their code is run on a separate model of the processor.

**Only tested:**
- The search finds few loads. On the small straight runs that are tested, it matches a search of every layout and choice of registers. On 120 larger routines, with loops, branches and switches, its total costs have to stay within 2% of those in [tests/quality.tests](tests/quality.tests). That goes for `declared_cost` too.
- Loops in a row cost no more than apart, words in turn need no load in their loop, and a rare path gets the load. Each is tested on a hundred or more drawn routines.
- A register follows a counter. Small routines have to get their exact costs, some of them also when they're repeated 50 or 10,000 times, and 60 made-up loops have to stay within 2% of recorded totals.
- The search finds few loads around conditional instructions. Small loops have to get their exact costs, and 30 straight runs have to match a search of every layout and choice of registers.
- A mark doesn't change which reason is given, where a routine has several faults.
- Plain indexes are still no cheaper if you also drop the counters and their changes. The proof leaves those in.
- Loads move together where that's cheaper. With one register, 1,000 small switches are compared with a model that tries each set of the cases that begin at one word.
- More `effort` finds cheaper code on the whole. It's only proved that each search for a layout makes at least one start for each unit.
- `declare`, `declare_counter` and the calls that make an `Instruction`, including `conditional`, `then_add` and `then_set`, build what you ask for. The proofs start from the routine that's built.
- The listing shows the code, and each refusal is worded as it should be.
- The three programs on this page print just what it shows.

## How it searches
The pass counts which variables are used one after another, and joins the heaviest pairs into chains. It then improves the order and the choice of registers in turn, from more starts the more `effort` it has. It ends by choosing the registers afresh for the best order.
- Each outermost loop is searched alone, and its answer is fitted into the whole. Where loops share scalars, the busiest lays them out, unless a search of the whole routine does better.
- A loop that uses its words in turn gets a register for each two neighbors, if there are enough.
- A load moves back to earlier blocks wherever it then runs less often. Where a rare path and the usual ones want different addresses from a branch, the rare one gets the load.
- Where several successors of a branch begin their use of a register at the same word, as the cases of a switch may, their loads move together if that makes the code cheaper.
- A register follows a counter across blocks and around loops, where free steps keep up with it and the frequencies say that the register can be spared.
- The pass also searches with each smaller number of registers from 1 to 8, and with counted accesses as plain indexes, and keeps the cheapest code.

## Where the search falls short
The search is a heuristic, so it may miss the best answer. The figures below were measured once, mostly on small loops that were drawn at random.

**In any routine**
- With two or three registers, it misses the best code on about one small straight run in twelve.
- `declared_cost` is what this search makes of declaration order, so the best possible code for that order can cost less than `arrange`'s.
- More `effort` can give a worse answer.
- A spare register never costs loads, but only up to a limit. So 256 registers never lose to 8, but may lose to 9.

**In loops**
- **Loops that have one outer loop, or run straight into each other, are searched as one,** and can keep loads that each would lose alone. With ten in an outer loop, they cost 9% more than apart with two registers, 42% more with three, and 2.3 times as much with four, or 9 times in declaration order. The worst that was seen cost 75,200, where 200 would do.
- Loops in a row nearly always cost what they do apart, if they have a block between them, and either you give the order or they share no scalars or fixed elements. Of 1,000 rows of ten loops, five cost more, by 3% at most, and none did in declaration order.
- Rows of ten loops on the same six scalars cost 27% more than apart with two registers, and 54% more with three. Some of that can't be helped, since one layout has to serve them all.
- A loop that doesn't use its words in turn can keep a needless load. In loops of nine accesses to eight scalars, in declaration order, that happened to 5 of 200 with three registers, and to none with two or four.
- The pass adds no blocks, since a new block needs a jump, whose cost it doesn't know. So where a loop is entered straight from another loop, or from a block that runs as often as it does, a load may have to stay in it, unless you put an empty block between them. Two loops that cost 1,001 without that block cost 2 with it.

**At branches**
- It decides which path gets a load one branch at a time. With one register, loops with several ifs and switches cost 1% more than the best code in all, or 3% with a counter, and the worst of 2,000 cost 651 in place of 351.
- To move loads together, it tries all of the successors that begin at one word, and those of them that no other block jumps to, but no other choice among them.
- It only counts a successor that uses the register in its own block, and takes one branch at a time. So loads may stay in the arms of a chain of ifs, or in cases that begin with an empty block.
- To keep the time linear, a load may stay in a loop of dozens of blocks, and a few cases may keep theirs in a switch that has dozens of others.

**With counters and conditions**
- A register only steps just after an access. So if a path skips the access, and the counter still moves, that path needs a load. Give it a block, even an empty one, or the load stays on the usual path. A stride of 2 needs two accesses.
- It shares the registers by the usual path through each loop, and misses some ways in which a second register could spare a side path its load. One loop with three switches cost 2,000 in place of 1,551.
- It doesn't know that two counters move together, and counted accesses don't draw their arrays together in the layout.
- It isn't told the conditions, so it doesn't know when two conditional instructions run together, or when just one of them does.

## How long it takes
`arrange` took these times on the routines in bench/, with the default effort. Those without counters have a variable for every eight accesses, and "many ifs" is one loop of ifs with elses, whose blocks have one access each. The larger ones ran three at a time, on a machine whose speed varies by up to two times.

| Routine | Accesses | 1 register | 2 | 4 | 8 | 256 |
|-|-|-|-|-|-|-|
| Straight line | 1,000 | 12 ms | 54 ms | 140 ms | 270 ms | |
| | 10,000 | 0.2 s | 0.5 s | 1.6 s | 3.6 s | 5.4 s |
| | 100,000 | 5 s | 9 s | 24 s | 55 s | |
| Nested loops | 1,000 | 8 ms | 83 ms | 250 ms | 1.3 s | |
| | 10,000 | 0.2 s | 0.9 s | 4.6 s | 14 s | 39 s |
| | 100,000 | 4 s | 11 s | 45 s | 4 min | |
| Wide switch | 1,000 | 21 ms | 150 ms | 460 ms | 1.9 s | |
| | 10,000 | 0.3 s | 1.4 s | 4.5 s | 14 s | 49 s |
| | 100,000 | 7 s | 33 s | 81 s | 4 min | |
| Many ifs | 1,000 | 19 ms | 110 ms | 480 ms | 1.6 s | |
| | 10,000 | 0.4 s | 1.8 s | 8.6 s | 23 s | 167 s |
| | 100,000 | 8 s | 42 s | 127 s | 9 min | |
| Loops with counters | 1,000 | 17 ms | 240 ms | 890 ms | 3.4 s | |
| | 10,000 | | | | 64 s | 179 s |
| | 100,000 | | 84 s | 6 min | | |

The work grows about linearly with the routine's size and with the effort, so lower the effort if you're in a hurry. The largest routines take up to three times as long for each access, and up to 580 MB. With 8 registers, `rewrite` takes about a sixth as long as `arrange`. Counters take up to twice as long as plain indexes, and marking a third of the instructions as conditional adds up to two thirds.

## Working on the package
A change has to pass `stet prove --thorough` and `stet test --thorough --scripts`. While you work, `stet test --optimized` is quicker.

The calls and their claims are in [stepping.stet](stepping.stet). The search is in pass/, where each of these layers calls the ones below it.

| Modules | What they do |
|-|-|
| cheapest | It tries each number of registers, and plain indexes, and keeps the cheapest code. |
| apart, loop_search, loops | They search each loop alone, and join the answers. |
| search | It runs the rounds for one routine or loop. |
| pairs, chains, polish | They choose an order for the variables. |
| share, split, rings, tracks, traces | They choose a register for each access. |
| carry, region, groups, votes, requests, passage | They move loads between blocks, and price the result. |

pass/emit.stet writes the code for a choice, and pass/check.stet checks it. The tests build their routines with [tests/samples.tests](tests/samples.tests), and [tests/checked.tests](tests/checked.tests) runs each call's code on the model in [tests/machine.tests](tests/machine.tests).
