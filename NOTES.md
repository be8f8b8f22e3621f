# Notes

## Open questions about the spec
SPEC.md is a brief, so these were decided here. The owner may want other answers.
- **When is a step free?** Only just after an access, and only for the register that the access used. A register can't step during an instruction that doesn't use it.
- **What does a load cost?** One for each time that it runs, by the frequency that the caller gives its block. So three loads before a loop are cheaper than one inside it.
- **What does declaration order cost?** What the same pass can make of that layout, with the same registers and the same effort. On a tie, declaration order is kept. That isn't always the least it could cost: one four-case switch gets a new layout at 81 loads against 91, where perfect code for declaration order runs 61. Comparing with that would need an exhaustive search.
- **May more registers, or more effort, give costlier code?** Yes, and README.md says how often. To rule it out for registers, the pass would search again with each smaller number, which is 8 searches for 8 registers. A caller can do the same, since code for fewer registers runs on a processor with more.
- **How is an array reached at an index that's only known at run time?** By a load of the array's address plus that index, every time. The pass doesn't follow indexes, so it doesn't step through an array in a loop.
- **May the pass add blocks?** No, since a new block needs a jump, whose cost the spec doesn't give. So where a loop is entered straight from another loop, or from a block that runs as often as it does, a load may have to stay in it, unless the caller puts an empty block between them.
- **Can an operation, such as a call, change an address register?** No. A routine that's called has to restore them.
- **How large can a frequency or an array be?** Up to 2^32 - 1. With frequencies that large, a cost could overflow at about a billion accesses, and the pass would panic. A limit on a routine's size would rule that out.
- **How many registers can the processor have?** From 1 to 256, since an instruction names one in a byte.

## Rules that must always hold
1. Every access reaches the word that I meant, on every path, however many times a loop goes around, and whatever the registers held at the start.
2. My routine still does the same operations in the same order, with the same branches.
3. Each variable has exactly one location, which it shares with no other, and an array's words stay together and in order. The variables are packed from address 0 with no gaps, in the layout's order.
4. The result never costs more than what `rewrite` makes of declaration order, or of the result's own layout, with the same registers and effort. The cost that's reported is that of the code that I get.
5. The code uses only the registers that my processor has.
6. A routine that makes sense always gets code, and the same code each time. One that doesn't is refused, with the reason.
