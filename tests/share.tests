// How several registers are shared, with the variables in declaration order.

import random
import stepping { Block, Routine }
import ./checked { rewritten_cost }
import ./samples { block, on_scalars, scalars, straight }

test "each interleaved walk gets a register, and spare ones cost nothing" {
  walks = straight(26, "akzblycmxdnw")
  expect rewritten_cost(walks, 1) == 12
  expect rewritten_cost(walks, each(3, 4, 8, 256)) == 3
}

test "the registers stay in place around a loop" {
  expect rewritten_cost(on_scalars(26, [block("akbl", [0, 1], 100), block("")]), 2) == 2
  expect rewritten_cost(on_scalars(26, [block("aeimbfjn", [0, 1], 100), block("")]), 4) == 4
}

test "the registers stay in place around a loop that few calls reach" {
  calls = each(1, 99, 100, 1000)
  routine = Routine {
    variables: scalars(4),
    blocks: [
      block("", [1, 3], calls),
      block("", [2]),
      block("abcd", [2, 3], 100),
      block("", [], calls),
    ],
    calls,
  }

  expect rewritten_cost(routine, 2) == 2
}

test "each loop has all of the registers" {
  routine = on_scalars(26, [
    block("ae", [0, 1], 100),
    block("", [2]),
    block("ai", [2, 3], 100),
    block("", [4]),
    block("ei", [4], 100),
  ])

  expect rewritten_cost(routine, 2) == 4
}

test "a rare branch leaves the loop's registers alone" {
  routine = on_scalars(26, [
    block("a", [1, 2], 100),
    block("z", [3], 10),
    block("k", [3], 90),
    block("b", [0, 4], 100),
    block(""),
  ])

  expect rewritten_cost(routine, 3) == 3
}

test "an outer loop keeps a register that its inner loop doesn't need" {
  routine = on_scalars(26, [
    block("x", [1], 10),
    block("ak", [1, 2], 100),
    block("y", [0, 3], 10),
    block(""),
  ])

  expect rewritten_cost(routine, 3) == 3
}

// A loop that runs each of 20 cases 100 times, in any order. Each uses three of these letters.
fn switch(letters: Str, seed: Int) -> List<Block> {
  var rng = random.new(u64(seed))
  dispatch = block("", List.filled_by(20, at => at + 1), 2000)
  uses = List.filled_by(60, _ => "{Char(letters[rng.below(letters.size)])}")
  [dispatch] + uses.chunks(3).map(chunk => block(chunk.join(""), [0], 100))
}

test "with a register for each variable, a switch in a loop needs no loads" {
  expect rewritten_cost(on_scalars(26, switch("abcdefghijkl", each(0..5))), each(12, 16)) <= 12
}

test "the words that most cases use keep their registers, and only the others need loads" {
  blocks = switch("aaaabbbbccccddddwxyz", each(0..5))
  others = blocks.sum(each => each.instructions.count(use => use.operand is :word(22..=25, _)))
  expect rewritten_cost(on_scalars(26, blocks), 5) <= 5 + 100 * others
}
