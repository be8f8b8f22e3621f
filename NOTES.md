# Notes

## Open questions about the spec
None.

## Rules that must always hold
1. Every access reaches the word that I meant, on every path, however many times a loop goes around, whatever the registers held at the start, whatever the counters start at or are set to, and whichever conditional instructions are skipped.
2. My routine still does the same operations and changes of counters in the same order, with the same branches. The code marks as conditional just the instructions that I marked.
3. Each variable has exactly one location, which it shares with no other, and an array's words stay together and in order. The variables are packed from address 0 with no gaps, in the layout's order.
4. The result never costs more than what `rewrite` makes of declaration order, or of the result's own layout, with the same registers and effort. The cost that's reported is that of the code that I get.
5. The code uses only the registers that my processor has.
6. A routine that makes sense always gets code, and the same code each time. One that doesn't is refused, with the reason.
7. With the same effort, I never get cheaper code by claiming fewer registers than I have, for any smaller number from 1 to 8.
8. Naming a counter never costs me loads. With the same registers and effort, each cost is no more than if all of my counted accesses were plain run-time indexes, for the pass's layout and for any order that I give.

## Other rules, which the owner has decided
- **A step is free** only just after an access, and only for the register that the access used. A register can't step during an instruction that doesn't use it.
- **A load costs** one for each time that it runs, by the frequency that the caller gives its block. So three loads before a loop are cheaper than one inside it.
- **Declaration order costs** what the same pass can make of that layout, with the same registers and the same effort, which isn't always the least it could cost. On a tie, declaration order is kept.
- **More effort may give costlier code.**
- **An array at a plain run-time index** is reached by a load of the array's address plus that index, every time.
- **A counter** is a whole number that never wraps, takes no memory and no address register, and may hold anything when the routine is called. An instruction may add a fixed amount to one counter, or set it to a value that the pass doesn't know. Nothing else changes it. A change costs no load and moves no register, and the same instruction's access sees the old value.
- **An array at a counter plus an offset** isn't checked against the array's size. Offsets and amounts run from -(2^32 - 1) to 2^32 - 1.
- **A load may add a counter's value** at that moment to a fixed number, wherever a load may stand, and still costs one. Between accesses, a register may point anywhere.
- **A register follows a counter** across blocks and around loops, where free steps keep up with it and the frequencies say that the register can be spared.
- **A rare path gets the load,** if it has a block of its own, where only that path loses track of a counter or misses an access that the usual paths step from.
- **A loop that uses its words in turn** has a register step between each two neighbors, if it has enough registers.
- **Loops that share a routine** should cost no more than they do apart, if they have no outer loop, have a block between them, and don't want different layouts for the same variables. The search may still miss.
- **A conditional instruction** is run or skipped each time, regardless of any other. Skipping it skips its access, its step and its change of a counter. A load before it is an instruction of its own, which always runs and costs as usual.
- **A conditional access steps** only where the same instruction adds 1 or -1 to the access's own counter, since the register then keeps up either way. Any other register loses track of a counter that a conditional instruction sets, or adds anything but 0 to.
- **The pass adds no blocks,** since a new block needs a jump, whose cost the spec doesn't give. So where a loop is entered straight from another loop, or from a block that runs as often as it does, a load may have to stay in it, unless the caller puts an empty block between them.
- **An operation, such as a call, can't change an address register.** A routine that's called has to restore them.
- **A frequency or an array's size** can be up to 2^32 - 1, and a routine's size has no limit. With frequencies that large, a cost could overflow at about a billion accesses, and the pass would panic. Its own index and overflow guards may stay as run-time checks.
- **The processor has from 1 to 256 registers,** since an instruction names one in a byte.
