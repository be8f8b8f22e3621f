// How the loads of a switch's cases move together, with the variables in declaration order.

import stepping { Block, Instruction, Pointer, Routine, Variable, rewrite }
import ./checked { rewritten, rewritten_cost }
import ./samples { any_switch, as_declared, block, looped_switch, scalars }

test "cases that all begin at one word have it loaded before the loop" {
  routine = looped_switch("a b c", "", List<Text>.filled(9, "a, b") + ["a, b, c"], "")
  code = rewritten(routine)
  expect code.cost(routine) == 101
  expect code.blocks[11].preloads == [Pointer { register: 0, address: 0 }]
}

test "most cases have their first word loaded before the loop, though one begins elsewhere" {
  routine = looped_switch("a b c d e", "", ["c, c", "c, d, e", "c", "e, d, d"], "")
  code = rewritten(routine)
  expect code.cost(routine) == 501
  expect code.blocks.map(each => each.load_count()) == [1, 0, 0, 1, 0, 1, 0, 0]
  expect code.blocks[each(0, 3)].preloads == [Pointer { register: 0, address: 2 }]
}

test "the loads stay in the cases if it would cost more to move them" {
  expect rewritten_cost(looped_switch("a b c", "", ["a, b, c", "a, b, c"], "")) == 1000
}

test "each branch steps toward the cases that run most often between them" {
  routine = Routine {
    variables: scalars(6),
    blocks: [
      block("b", [1, 2, 3], 100),
      block("a", [4], 40),
      block("c", [4], 30),
      block("c", [4], 30),
      block("e", [5, 6, 7], 100),
      block("d", [], 80),
      block("f", [], 10),
      block("f", [], 10),
    ],
  }

  // The loads are of b, a, e and both f's.
  expect rewritten_cost(routine) == 1 + 40 + 100 + 10 + 10
}

test "rare cases give way to a hotter load further on, and other groups still move" {
  routine = Routine {
    variables: scalars(4),
    blocks: [
      block("b", [1, 2, 3], 100),
      block("c", [], 10),
      block("c", [], 10),
      block("", [4], 80),
      block("ad", [5, 6], 80),
      block("a", [6], 40),
      block("a", [], 80),
    ],
  }

  // The loads are of b, both c's, d, and one a for the last two blocks.
  expect rewritten_cost(routine) == 1 + 10 + 10 + 80 + 80
}

test "a group can gain by a load that has been moved out of a loop" {
  routine = Routine {
    variables: scalars(6),
    blocks: [
      block("f", [1, 2], 120),
      block("f", [3, 4], 100),
      block("f", [4], 20),
      block("a", [3], 1000),
      block("", [5, 6], 30),
      block("a", [], 15),
      block("a", [], 15),
    ],
  }

  expect rewritten_cost(routine) == 1 + 100 + 20
}

test "a case that a hot loop falls into doesn't hold the others back" {
  var routine = looped_switch("a b c d", "", ["d", "a, b, c"] + List<Text>.filled(8, "a, b"), "")
  inner = routine.blocks.size
  routine.blocks.push(block("d", [inner, 4], 100_000))
  routine.blocks[2].successors = [inner]
  routine.blocks[4].frequency = 200

  // The loads are before the switch, before "d", after "abc", and in the case after the loop.
  expect rewritten_cost(routine) == 1 + 100 + 100 + 200
}

// This runs out of time if each group's search looks at every jump back to the switch.
test "a switch with very many groups of cases takes linear time" {
  cases = 100_000
  var routine = Routine {
    variables: List.filled(cases / 2, Variable { name: "v" }),
    blocks: [block("", List.filled_by(cases, at => at + 1), cases)],
  }

  for at in 0..cases {
    routine.blocks.push(Block { instructions: [Instruction.on("add", at / 2)], successors: [0] })
  }

  expect rewrite(routine, as_declared(routine), 1).cost(routine) == cases
}

// And this does if each group's search looks at every jump into the block that they share.
test "very many branches with one successor in common take linear time" {
  branches = 100_000
  blocks = List.filled_by(branches, number => block("af", [number + 1, branches])) + [block("a")]
  routine = Routine { variables: scalars(6), blocks }
  expect rewrite(routine, as_declared(routine), 1).cost(routine) == 2 * branches + 1
}

fn words(source: Block) -> List<Int> {
  source.instructions.filter_map(each => each.operand?.variable())
}

// What a routine of scalars costs if just these blocks find this word in the register.
fn cost_if_carried(routine: Routine, word: Int, relying: [Int]) -> Int {
  var total = routine.calls * Int(relying.has(0))
  for number, source in routine.blocks {
    var loads = 0, in_reach: List<Int> = if relying.has(number) { [word] } else { [] }
    for used in words(source) {
      loads += Int(not in_reach.has(used))
      in_reach = [used - 1, used, used + 1]
    }

    if source.successors.any(next => relying.has(next)) { loads += Int(not in_reach.has(word)) }
    total += loads * source.frequency
  }

  total
}

fn subsets(items: [Int]) -> List<List<Int>> {
  var all: List<List<Int>> = [[]]
  for item in items { all += all.map(smaller => smaller + [item]) }
  all
}

// The word may be carried through any empty block but a case that falls through. The pass tries
// those in another order, and can end a load above the best.
test "no cases that begin at one word would do better by moving their loads together" {
  routine = any_switch(u64(each(0..1000)))
  found = rewritten_cost(routine)
  numbers = List.filled_by(routine.blocks.size, number => number)
  tail = routine.blocks.size - 2
  empty = numbers.filter(number => {
    falls_through = 1 < number < tail and routine.blocks[number].successors != [tail]
    routine.blocks[number].instructions.is_empty() and not falls_through
  })

  for word in 0..routine.variables.size {
    cases = numbers.filter(number => {
      routine.blocks[1].successors.has(number) and words(routine.blocks[number]).first() == word
    })

    if cases.size < 2 { continue }
    for relying in subsets(cases + empty) {
      expect found <= cost_if_carried(routine, word, relying)
    }
  }
}
