// A scalar, an array of four words, a counter, and a loop whose second instruction is given.
fn routine_with(instruction: Instruction) -> Routine {
  var routine = Routine {}
  sum = routine.declare("sum")
  _ = routine.declare("taps", 4)
  _ = routine.declare_counter("i")
  routine.blocks = [
    Block { successors: [1] },
    Block { instructions: [Instruction.on("load", sum), instruction], successors: [1, 0] },
  ]

  routine
}

const second = Position { block: 1, instruction: 1 }

test "every word of a declared variable can be used" {
  expect routine_with(Instruction.on("add", 1, each(0..4))).validate() succeeds
  expect routine_with(Instruction.indexed("add", 1)).validate() succeeds
  expect routine_with(Instruction { operation: "negate" }).validate() succeeds
}

test "an undeclared variable is refused" {
  variable = each(-1, 2)
  instruction = each(
    Instruction.on("add", variable),
    Instruction.indexed("add", variable),
    Instruction.counted("add", variable, 0),
  )
  expect routine_with(instruction).validate() fails :unknown_variable(second)
}

test "an element outside its variable is refused" {
  (variable, element) = each((0, 1), (1, -1), (1, 4))
  routine = routine_with(Instruction.on("add", variable, element))
  expect routine.validate() fails :element_out_of_range(second)
}

test "an undeclared counter is refused, whether it's used, added to or set" {
  counter = each(-1, 1)
  other = each(Instruction { operation: "count" }, Instruction.counted("add", 0, 0))
  instruction = each(
    Instruction.counted("add", 0, counter),
    Instruction.counted("add", 0, counter).then_set(0),
    other.then_add(counter, 0),
    other.then_set(counter),
  )
  routine = Routine {
    variables: [Variable { name: "x", size: 8 }],
    counters: ["i"],
    blocks: [Block { instructions: [other, instruction] }],
  }

  expect routine.validate() fails :unknown_counter(Position { block: 0, instruction: 1 })
}

test "an offset or an amount only has to fit its type" {
  offset = each(-0xffff_ffff, 0, 0xffff_ffff)
  instruction = Instruction.counted("add", 1, 0, offset).then_add(0, offset)
  expect routine_with(instruction).validate() succeeds
  expect Offset.of(each(-0x1_0000_0000, 0x1_0000_0000)) is none
}

test "a routine needs a block to start at, and every block that it jumps to" {
  expect Routine {}.validate() fails :no_blocks

  routine = Routine { blocks: [Block {}, Block { successors: [0, each(-1, 2)] }] }
  expect routine.validate() fails :unknown_successor(1)
}

expect "{Malformed.unknown_variable(second)}"
  == "instruction 1 of block 1 uses a variable that isn't declared"

expect "{Malformed.element_out_of_range(Position { block: 2, instruction: 5 })}"
  == "instruction 5 of block 2 uses an element outside its variable"

expect "{Malformed.unknown_counter(Position { block: 0, instruction: 1 })}"
  == "instruction 1 of block 0 names a counter that isn't declared"

expect "{Malformed.unknown_successor(3)}" == "block 3 leads to a block that doesn't exist"
expect "{Malformed.no_blocks}" == "the routine has no blocks"
