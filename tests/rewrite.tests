import random
import stepping { Block, Instruction, NotAnOrder, Routine, Step, Variable, rewrite }
import ./machine { expect_runs_correctly }
import ./samples { any_order, counted_tangle, straight, tangled }

test "a move of one word is a step, and a longer one is a load" {
  routine = straight(4, "abbadc")
  code = rewrite(routine, [0, 1, 2, 3], 1)
  accesses = code.blocks[0].instructions.filter_map(each => each.access)
  steps: List<Step> = [:up, :stay, :down, :stay, :down, :stay]
  expect accesses.map(access => access.step) == steps
  expect accesses.filter_map(access => access.load) == [:address(0), :address(3)]
  expect code.cost(routine) == 2
}

test "a register steps through an array and off its end, but an index always needs a load" {
  routine = Routine {
    variables: [Variable { name: "taps", size: 2 }, Variable { name: "sum" }],
    blocks: [
      Block {
        instructions: [
          Instruction.on("load", 0, 0),
          Instruction.on("add", 0, 1),
          Instruction.on("store", 1),
          Instruction.indexed("load", 0),
          Instruction.indexed("store", 0),
          Instruction.on("load", 0, 0),
        ],
      },
    ],
  }

  expect rewrite(routine, [0, 1], 1).blocks[0].instructions.map(each => each.access?.load)
    == [:address(0), none, none, :indexed(0), :indexed(0), :address(0)]
}

test "a bad routine or order is refused" {
  expect rewrite(straight(1, "ab"), [0], 1) fails stepping.Malformed.unknown_variable(_)
  expect rewrite(straight(2, "ab"), [0], 1) fails NotAnOrder {}
}

test "code for any order runs correctly" (seed: u64) {
  routine = each(tangled(seed), counted_tangle(seed))
  var rng = random.new(seed)
  order = any_order(routine, edit rng)
  registers = rng.between(1, 4)
  code = rewrite(routine, order, registers)
  expect code.layout.order == order
  expect_runs_correctly(routine, code, registers)
}
