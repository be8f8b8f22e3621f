import stepping { Block, Instruction, Routine }

test "the README's example prints what it says" {
  var routine = Routine {}
  sample = routine.declare("sample")
  history = routine.declare("history", size: 8)
  sum = routine.declare("sum")

  // Block 0 is a loop that runs 100 times.
  routine.blocks = [
    Block {
      instructions: [Instruction.on("in", sample), Instruction.on("add", sum)],
      successors: [0, 1],
      frequency: 100,
    },
    Block { instructions: [Instruction.indexed("store", history)] },
  ]

  arranged = stepping.arrange(routine, registers: 1)
  expect (arranged.cost, arranged.declared_cost) == (2, 201)
  expect stepping.listing(routine, arranged.code) == """
    memory:
      0: sample
      1: sum
      2: history[8]
    prologue:
      ar0 = 0
    block 0:
      in *ar0+        ; sample
      add *ar0-       ; sum
      goto block 0 or block 1
    block 1:
      ar0 = 2 + index
      store *ar0      ; history[index]
      return

    """
}
