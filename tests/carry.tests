// How one register is carried between blocks, with the variables in declaration order.

import stepping { Pointer }
import ./checked { rewritten, rewritten_cost }
import ./samples { block, on_scalars }

test "a step reaches into the next block, even past an empty one" {
  routine = on_scalars(6, [block("ab", [1]), block("", [2]), block("cd")])
  expect rewritten_cost(routine) == 1
}

test "a loop that steps back to its start loads only once, before it" {
  routine = on_scalars(6, [block("f", [1]), block("abcb", [1, 2], 100), block("")])
  code = rewritten(routine)
  expect code.blocks[0].preloads == [Pointer { register: 0, address: 0 }]
  expect code.blocks[1].load_count() == 0 and code.cost(routine) == 2
}

test "a loop at the very start is loaded in the prologue" {
  routine = on_scalars(6, [block("ba", [0, 1], 100), block("b")])
  code = rewritten(routine)
  expect code.prologue == [Pointer { register: 0, address: 1 }] and code.cost(routine) == 1
}

test "a loop that ends too far from its start loads each time around" {
  routine = on_scalars(6, [block("", [1]), block("abc", [1, 2], 100), block("")])
  expect rewritten_cost(routine) == 100
}

test "a load is moved out of nested loops" {
  routine = on_scalars(6, [
    block("", [1]),
    block("", [2], 10),
    block("ab", [2, 3], 100),
    block("", [1, 4], 10),
    block(""),
  ])

  expect rewritten_cost(routine) == 1
}

test "paths that meet agree on the address, and a rare one pays to do so" {
  routine = on_scalars(6, [
    block("a", [1, 2], 10),
    block("b", [3], 9),
    block("bf", [3]),
    block("c", [], 10),
  ])

  expect rewritten_cost(routine) == 1 + 1 + 1
}

test "where two branches want different steps, the hotter one gets its way" {
  (down, up) = each((3, 7), (7, 3))
  routine = on_scalars(6, [block("b", [1, 2], 10), block("a", [], down), block("c", [], up)])
  expect rewritten_cost(routine) == 1 + 3
}

test "a load stays in a rare branch" {
  routine = on_scalars(6, [block("a", [1, 2], 10), block("f"), block("", [], 9)])
  expect rewritten_cost(routine) == 1 + 1
}

test "a load is moved out of a loop of many blocks" {
  var blocks = List.filled_by(2000, number => block("", [number + 1], 100))
  blocks.push(block("a", [0], 100))
  expect rewritten_cost(on_scalars(6, blocks)) == 1
}

// This runs out of time if each case's load looks at every jump back to the switch.
test "a switch with very many cases takes linear time" {
  cases = 100_000
  switch = block("", List.filled_by(cases, at => at + 1), cases)
  routine = on_scalars(6, [switch] + List.filled(cases, block("af", [0])))
  expect rewritten_cost(routine) == 2 * cases
}

// Each case's load is followed back through all of the empty blocks, and can't be moved.
test "a load is moved out of a short loop, even after long searches have failed" {
  var blocks = List.filled_by(100, number => block("", [number + 1], 8000))
  blocks[99].successors = List.filled_by(9, at => 100 + at)
  blocks.extend(List.filled(8, block("af", [0], 1000)))
  blocks.push(block("", [109]))
  for _ in 0..10 { blocks.push(block("", [blocks.size + 1], 500)) }
  blocks.push(block("c", [109], 500))
  expect rewritten_cost(on_scalars(6, blocks)) == 8 * 2 * 1000 + 1
}
