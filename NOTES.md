# Notes

## Open questions about the spec
None.

## Rules that must always hold
1. Every access reaches the word that I meant, on every path, however many times a loop goes around, whatever the registers held at the start, whatever the counters start at or are set to, and whichever conditional instructions are skipped.
2. My routine still does the same operations and changes of counters in the same order, with the same branches. The code marks as conditional just the instructions that I marked.
3. Each variable has exactly one location, which it shares with no other, and an array's words stay together and in order. The variables are packed from address 0 with no gaps, in the layout's order.
4. The code uses only the registers that my processor has, and the cost that's reported is that of the code that I get.
5. A routine that makes sense always gets code, and the same code each time. One that doesn't is refused, with the reason.
6. With the other arguments the same, I never get a lower cost by any of these:
   - Giving `rewrite` declaration order, or the layout that `arrange` chose, in place of taking `arrange`'s code.
   - Claiming fewer registers than I have, for any smaller number from 1 to 8.
   - Writing all of my counted accesses as plain run-time indexes, for the pass's layout or for any order that I give.

## Other rules, which the owner has decided
- **A counter** takes no memory and no address register. Changing one costs no load and moves no register. An access at a counter plus an offset isn't checked against its array's size.
- **A load that adds a counter's value** may stand wherever another load may, and still costs one. Between accesses, a register may point anywhere.
- **A rare path gets the load,** if it has a block of its own, where only that path loses track of a counter or misses an access that the usual paths step from.
- **Loops that share a routine** should cost no more than they do apart, if they have no outer loop, have a block between them, and don't want different layouts for the same variables. The search may still miss.
- **A routine's size has no limit.** With the largest frequencies, a cost could overflow at about a billion accesses, and the pass would panic. Its own index and overflow guards may stay as run-time checks.
