import ./routine { Block, Instruction, Routine, Variable }
import ../tests/samples { block, scalars, straight, written }

fn pairs_with_one_register(routine: Routine) -> Pairs {
  flow = Flow(routine)
  count_pairs(flow, flow.on_one_register())
}

test "two scalars count in either order, and a repeat doesn't count" {
  pairs = pairs_with_one_register(straight(3, "abbac"))
  expect pairs.weight(0, 1) == 2 and pairs.weight(1, 0) == 2
  expect pairs.weight(2, 0) == 1 and pairs.weight(1, 2) == 0 and pairs.list().size == 2
}

test "a pair doesn't count if its first access is conditional" {
  pairs = pairs_with_one_register(written("a b c d", [(1, "a, ? b, ? c", [1]), (1, "d", [])]))
  expect pairs.list() == [Pair { lower: 0, upper: 1, weight: 1 }]
}

test "only sites that share a register are paired" {
  expect count_pairs(Flow(straight(4, "abcd")), Assignment { registers: 2, of_site: [0, 1, 0, 1] })
      .list()
    == [Pair { lower: 0, upper: 2, weight: 1 }, Pair { lower: 1, upper: 3, weight: 1 }]
}

test "a loop's end is paired with its start, past a block that uses nothing" {
  pairs = pairs_with_one_register(Routine {
    variables: scalars(4),
    blocks: [block("abc", [1], 50), block("", [0, 2], 50), block("d")],
  })

  expect pairs.weight(0, 1) == 50 and pairs.weight(2, 0) == 49 and pairs.weight(2, 3) == 1
}

test "each register's sites are paired across blocks" {
  flow = Flow(Routine { variables: scalars(4), blocks: [block("ab", [1], 7), block("cd", [], 7)] })
  expect count_pairs(flow, Assignment { registers: 2, of_site: [0, 1, 0, 1] }).list()
    == [Pair { lower: 0, upper: 2, weight: 7 }, Pair { lower: 1, upper: 3, weight: 7 }]
}

test "an array is paired only at its ends, and each on its own side" {
  (instruction, below, above) = each(
    (Instruction.on("add", 1, 0), 2, 0),
    (Instruction.on("add", 1, 1), 0, 0),
    (Instruction.on("add", 1, 2), 0, 2),
    (Instruction.indexed("add", 1), 0, 0),
  )

  scalar = Instruction.on("add", 0)
  pairs = pairs_with_one_register(Routine {
    variables: [Variable { name: "sum" }, Variable { name: "taps", size: 3 }],
    blocks: [Block { instructions: [scalar, instruction, scalar] }],
  })

  expect pairs.weight(0, 1) == below and pairs.weight(1, 0) == above
}
