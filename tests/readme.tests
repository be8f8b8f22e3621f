import stepping { Block, Instruction, Routine }
import ../bench/filters { without_counters }

test "the README's example prints what it says" {
  var routine = Routine {}
  sample = routine.declare("sample")
  history = routine.declare("history", size: 8)
  sum = routine.declare("sum")

  // Block 0 is a loop that runs 100 times.
  routine.blocks = [
    Block {
      instructions: [Instruction.on("in", sample), Instruction.on("add", sum)],
      successors: [0, 1],
      frequency: 100,
    },
    Block { instructions: [Instruction.indexed("store", history)] },
  ]

  arranged = stepping.arrange(routine, registers: 1)
  expect (arranged.cost, arranged.declared_cost) == (2, 201)
  expect stepping.listing(routine, arranged.code) == """
    memory:
      0: sample
      1: sum
      2: history[8]
    prologue:
      ar0 = 0
    block 0:
      in *ar0+        ; sample
      add *ar0-       ; sum
      goto block 0 or block 1
    block 1:
      ar0 = 2 + index
      store *ar0      ; history[index]
      return

    """
}

test "so does its filter" {
  var routine = Routine {}
  h = routine.declare("h", size: 32)
  x = routine.declare("x", size: 287)
  y = routine.declare("y", size: 256)
  sum = routine.declare("sum")
  gain = routine.declare("gain")
  n = routine.declare_counter("n")
  i = routine.declare_counter("i")
  j = routine.declare_counter("j")

  // The pass isn't told that n and i start at 0, or that j starts at n + 31.
  start = Instruction { operation: "start" }
  routine.blocks = [
    Block { instructions: [start.then_set(n)], successors: [1] },
    Block {
      instructions: [Instruction.on("zero", sum), start.then_set(i), start.then_set(j)],
      successors: [2],
      frequency: 256,
    },
    Block {
      instructions: [
        Instruction.counted("take", h, i).then_add(i, 1),
        Instruction.counted("mul", x, j).then_add(j, -1),
        Instruction.on("acc", sum),
      ],
      successors: [2, 3],
      frequency: 256 * 32,
    },
    Block {
      instructions: [
        Instruction.on("take", sum),
        Instruction.on("mul", gain),
        Instruction.counted("put", y, n).then_add(n, 1),
      ],
      successors: [1, 4],
      frequency: 256,
    },
    Block {},
  ]

  arranged = stepping.arrange(routine, registers: 4)
  expect arranged.cost == 514
  expect stepping.arrange(without_counters(routine), registers: 4).cost == 16_641
  inner_loop = """
    block 1:
      zero *ar2       ; sum
      start
      ; i = ?
      start
      ; j = ?
      ar0 = 0 + i
      ar1 = 32 + j
      goto block 2
    block 2:
      take *ar0+      ; h[i]
      ; i += 1
      mul *ar1-       ; x[j]
      ; j += -1
      acc *ar2        ; sum
      goto block 2 or block 3
    """

  expect stepping.listing(routine, arranged.code).contains(inner_loop)
}
