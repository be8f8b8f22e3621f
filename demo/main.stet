// Arranges a biquad filter's variables for a processor with two address registers.

import stepping { Block, Instruction, Routine }

// For each of 64 samples, y = b[0]*x + b[1]*x1 + b[2]*x2 + a1*y1 + a2*y2.
fn biquad() -> Routine {
  var routine = Routine {}
  x = routine.declare("x")
  y1 = routine.declare("y1")
  x1 = routine.declare("x1")
  y2 = routine.declare("y2")
  x2 = routine.declare("x2")
  a1 = routine.declare("a1")
  a2 = routine.declare("a2")
  b = routine.declare("b", size: 3)

  reset = [x1, x2, y1, y2].map(state => Instruction.on("zero", state))

  // `take` picks up a factor, `mac` adds its product with a word to the sum, and `put` stores it.
  sample: List<Instruction> = [
    Instruction.on("in", x),
    Instruction.on("take", x2),
    Instruction.on("mac", b, 2),
    Instruction.on("take", x1),
    Instruction.on("mac", b, 1),
    Instruction.on("put", x2),
    Instruction.on("take", x),
    Instruction.on("mac", b, 0),
    Instruction.on("put", x1),
    Instruction.on("take", y2),
    Instruction.on("mac", a2),
    Instruction.on("take", y1),
    Instruction.on("mac", a1),
    Instruction.on("put", y2),
    Instruction.on("store", y1),
    Instruction { operation: "out" },
  ]

  routine.blocks = [
    Block { instructions: reset, successors: [1] },
    Block { instructions: sample, successors: [1, 2], frequency: 64 },
    Block {},
  ]

  routine
}

fn main() {
  routine = biquad()
  arranged = stepping.arrange(routine, registers: 2)
  Console.print(stepping.listing(routine, arranged.code))
  Console.print(
    "{arranged.cost} address loads, against {arranged.declared_cost} in declaration order"
  )
}
