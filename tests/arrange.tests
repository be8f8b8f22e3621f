import stepping { Block, Instruction, Routine, Variable, arrange, rewrite }
import ../bench/workloads { nested_loops }
import ./machine { expect_runs_correctly }
import ./samples {
  as_declared, counted_tangle, marked_tangle, block, looped_switch, scalars, straight, tangled,
}

// The pairs are ad 5 times, cd and af twice, and six others once. A chain can have five of them,
// so at best it saves 5 + 2 + 2 + 1 + 1 of the 16 loads.
test "a straight run of code gets its best layout" {
  arranged = arrange(straight(6, "abcdefadadacdfad"), 1)
  expect arranged.cost == 5 and arranged.declared_cost == 10
}

test "a hot loop outweighs more pairs outside it" {
  routine = Routine {
    variables: scalars(4),
    blocks: [block("ababacaca", [1]), block("ad", [1, 2], 100), block("")],
  }

  addresses = arrange(routine, 1).code.layout.addresses
  expect (addresses[0] - addresses[3]).abs() == 1
}

test "scalars are put at the ends of the array that they're used with" {
  routine = Routine {
    variables: [
      Variable { name: "out" },
      Variable { name: "in" },
      Variable { name: "taps", size: 3 },
    ],
    blocks: [
      Block {
        instructions: [
          Instruction.on("store", 0),
          Instruction.on("add", 2, 2),
          Instruction.on("add", 2, 1),
          Instruction.on("add", 2, 0),
          Instruction.on("load", 1),
        ],
      },
    ],
  }

  arranged = arrange(routine, 1)
  expect arranged.code.layout.addresses == [4, 0, 1] and arranged.cost == 1
}

test "declaration order is kept when nothing beats it" {
  expect arrange(straight(4, "dcba"), 1).code.layout.order == [0, 1, 2, 3]
}

test "two nested loops get code as cheap as rewrite's for the same layout" {
  routine = nested_loops(8, 6, 61)
  arranged = arrange(routine, 4)
  expect arranged.cost <= rewrite(routine, arranged.code.layout.order, 4).cost(routine)
}

// These cost 1,002 and 502 if the search only starts from the heaviest chains.
test "a start from a shuffled order finds layouts that the chains miss" {
  routine = each(
    looped_switch("a b c d e", "a, b", ["e, c", "d"], "d, e"),
    looped_switch("a b c d e", "a", ["b", "d, e"], "d"),
  )
  expect arrange(routine, 2).cost == 2
}

test "a routine needn't have any variables, but has to make sense" {
  expect arrange(Routine { blocks: [Block {}] }, 2).cost == 0
  expect arrange(Routine {}, 2) fails :no_blocks
}

type Few = Int where 1 <= it <= 5

test "any routine runs correctly, and costs no more than declaration order" (
  seed: u64,
  registers: Few,
) {
  routine = each(tangled(seed), counted_tangle(seed), marked_tangle(seed))
  arranged = arrange(routine, registers)
  expect_runs_correctly(routine, arranged.code, registers)

  var loads = routine.calls * arranged.code.prologue.size
  for number, rewritten in arranged.code.blocks {
    count =
      rewritten.preloads.size + rewritten.instructions.filter_map(each => each.access?.load).size
    loads += count * routine.blocks[number].frequency
  }

  declared = rewrite(routine, as_declared(routine), registers)
  expect arranged.cost == loads and loads <= declared.cost(routine)
  expect arranged.declared_cost == declared.cost(routine)
  expect arrange(routine, registers) == arranged
}
