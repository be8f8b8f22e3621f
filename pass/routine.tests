// A scalar, an array of four words, and a loop whose second instruction is the one given.
fn routine_with(instruction: Instruction) -> Routine {
  var routine = Routine {}
  sum = routine.declare("sum")
  _ = routine.declare("taps", 4)
  routine.blocks = [
    Block { successors: [1] },
    Block { instructions: [Instruction.on("load", sum), instruction], successors: [1, 0] },
  ]

  routine
}

const second = Position { block: 1, instruction: 1 }

test "every word of a declared variable can be used" {
  expect routine_with(Instruction.on("add", 1, each(0..4))).validate() succeeds
  expect routine_with(Instruction.indexed("add", 1)).validate() succeeds
  expect routine_with(Instruction { operation: "negate" }).validate() succeeds
}

test "an undeclared variable is refused" {
  variable = each(-1, 2)
  instruction = each(Instruction.on("add", variable), Instruction.indexed("add", variable))
  expect routine_with(instruction).validate() fails :unknown_variable(second)
}

test "an element outside its variable is refused" {
  (variable, element) = each((0, 1), (1, -1), (1, 4))
  routine = routine_with(Instruction.on("add", variable, element))
  expect routine.validate() fails :element_out_of_range(second)
}

test "a routine needs a block to start at, and every block that it jumps to" {
  expect Routine {}.validate() fails :no_blocks

  routine = Routine { blocks: [Block {}, Block { successors: [0, each(-1, 2)] }] }
  expect routine.validate() fails :unknown_successor(1)
}

expect "{Malformed.unknown_variable(second)}"
  == "instruction 1 of block 1 uses a variable that isn't declared"

expect "{Malformed.element_out_of_range(Position { block: 2, instruction: 5 })}"
  == "instruction 5 of block 2 uses an element outside its variable"

expect "{Malformed.unknown_successor(3)}" == "block 3 leads to a block that doesn't exist"
expect "{Malformed.no_blocks}" == "the routine has no blocks"
