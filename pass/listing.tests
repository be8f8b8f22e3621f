import ./code { CodeInstruction }
import ./layout { Layout }
import ./routine { Instruction, Variable }

test "the listing prints each kind of line" {
  routine = Routine {
    variables: [Variable { name: "sum" }, Variable { name: "taps", size: 2 }],
    blocks: [
      Block {
        instructions: [
          Instruction.on("load", 1, 1),
          Instruction.indexed("add", 1),
          Instruction { operation: "negate" },
          Instruction.on("store", 0),
        ],
        successors: [0, 1],
      },
      Block {},
    ],
  }

  start = Pointer { register: 0, address: 1 }
  first = CodeBlock {
    instructions: [
      CodeInstruction { operation: "load", access: Access { register: 0, step: :up } },
      CodeInstruction { operation: "add", access: Access { register: 1, load: :indexed(0) } },
      CodeInstruction { operation: "negate" },
      CodeInstruction {
        operation: "store",
        access: Access { register: 1, load: :address(2), step: :down },
      },
    ],
    preloads: [start],
    successors: [0, 1],
  }

  code = Code {
    layout: Layout(routine.variables, [1, 0]),
    prologue: [start],
    blocks: [first, CodeBlock {}],
  }

  expect listing(routine, code) == """
    memory:
      0: taps[2]
      2: sum
    prologue:
      ar0 = 1
    block 0:
      load *ar0+      ; taps[1]
      ar1 = 0 + index
      add *ar1        ; taps[index]
      negate
      ar1 = 2
      store *ar1-     ; sum
      ar0 = 1
      goto block 0 or block 1
    block 1:
      return

    """
}

test "the listing prints each kind of line that names a counter" {
  instructions: List<Instruction> = [
    Instruction.counted("load", 0, 1, -1),
    Instruction.counted("add", 0, 1).then_add(0, -2),
    Instruction.counted("store", 0, 1, 1),
    Instruction { operation: "seek" }.then_set(1),
  ]

  routine = Routine {
    variables: [Variable { name: "x", size: 8 }],
    counters: ["i", "j"],
    blocks: [Block { instructions }],
  }

  var block = CodeBlock { preloads: [Pointer { register: 0, address: 5, counter: 0 }] }
  for at, source in instructions {
    access = source.operand.map(_ => Access { register: 0, load: :counted(at - 1, 1) })
    block.instructions.push(CodeInstruction {
      operation: source.operation,
      access,
      change: source.change,
    })
  }

  code = Code { layout: Layout(routine.variables, [0]), blocks: [block] }
  expect listing(routine, code) == """
    memory:
      0: x[8]
    block 0:
      ar0 = -1 + j
      load *ar0       ; x[j-1]
      ar0 = 0 + j
      add *ar0        ; x[j]
      ; i += -2
      ar0 = 1 + j
      store *ar0      ; x[j+1]
      seek
      ; j = ?
      ar0 = 5 + i
      return

    """
}
