// Instructions that the processor may skip.

import stepping { Block, Instruction, Position, Routine, arrange, listing, rewrite }
import ../bench/workloads { with_marks }
import ./checked { checked_arrange }
import ./machine { expect_runs_correctly }
import ./samples { as_declared, loop_of, marked_tangle, scalars, written }

test "the code keeps a routine's marks, and a second mark changes nothing" {
  instructions = "x[i] & i += 1, top, ? top, ? n += 1"
  var routine = written("x[8] top", [(8, instructions, [0, 1]), (1, "", [])])
  arranged = arrange(routine, 1)
  expect arranged.cost == 16
  for code in [arranged.code, rewrite(routine, [1, 0], 1)] {
    expect code.blocks[0].instructions.map(each => each.is_conditional)
      == [false, false, true, true]
  }

  routine.blocks[0].instructions[2] = routine.blocks[0].instructions[2].conditional()
  expect arrange(routine, 1) == arranged
}

test "a routine with marks gets a new layout" {
  instructions: List<Instruction> = [
    Instruction.on("take", 0),
    Instruction { operation: "neg" }.conditional(),
    Instruction.on("cmp", 2),
    Instruction.on("store", 1).conditional(),
  ]

  routine = Routine { variables: scalars(3), blocks: [Block { instructions }] }
  arranged = arrange(routine, 1)
  expect (arranged.cost, arranged.declared_cost) == (1, 2) and arranged.code.layout.order[1] == 2
  expect listing(routine, arranged.code).lines().has("  ? neg")
}

test "the load of a run-time index isn't marked" {
  var routine = written("x[8]", [(100, "? x[?]", [0, 1]), (1, "", [])])
  routine.blocks[0].instructions[0].operation = "store"
  arranged = arrange(routine, 1)
  expect arranged.cost == 100
  expect listing(routine, arranged.code)
    .contains("block 0:\n  ar0 = 0 + index\n  ? store *ar0    ; x[index]\n")
}

test "a mark doesn't change why a routine is refused" {
  stray = Instruction.on("store", 1)
  block = Block { instructions: [each(stray, stray.conditional())] }
  routine = Routine { variables: scalars(1), blocks: [block] }
  expect arrange(routine, 1) fails :unknown_variable(Position { block: 0, instruction: 0 })
  expect refusal(routine) == "instruction 0 of block 0 uses a variable that isn't declared"
}

fn refusal(routine: Routine) -> Text? {
  _ = arrange(routine, 1, effort: 1) catch reason { return "{reason}" }
  none
}

test "a mark doesn't change which of several faults is named" (routine: Routine, seed: u64) {
  expect refusal(with_marks(routine, seed)) == refusal(routine)
}

const variables = "a b c x[4096] y[4096]"

test "nothing relies on a step or a change that may be skipped, in its block or the next" {
  (first, second, loads) = each(
    ("a", "? b", 1),
    ("? a", "a", 1),
    ("? a", "b", 2),
    ("? x[i]", "x[i]", 1),
    ("? x[i]", "x[i+1]", 2),
    ("? x[i], i += 1", "x[i-1]", 1),
    ("x[i], ? i += 1", "x[i]", 2),
    ("x[i], ? i += 1", "x[i-1]", 2),
    ("x[i], ? i += 1", "? i += -1, x[i]", 2),
    ("x[i]", "? set i, x[i]", 2),
    ("x[i], ? i += 0", "x[i+1]", 1),
    ("x[i], ? j += 1", "? set j, x[i+1]", 1),
  )

  expect checked_arrange(written(variables, [(1, "{first}, {second}", [])]), 1).cost == loads
  expect checked_arrange(written(variables, [(1, first, [1]), (1, second, [])]), 1).cost == loads
}

test "a loop's next turn doesn't rely on a step or a change that may be skipped" {
  (instructions, loads) = each(
    ("? a", 1),
    ("a, ? b, b", 1),
    ("a, ? b", 1000),
    ("? x[i], x[i], i += 1", 1),
    ("x[i], ? x[i], i += 1", 1000),
    ("x[i], ? i += 1", 1000),
  )

  expect checked_arrange(loop_of(variables, instructions), 1).cost == loads
}

test "a register keeps up with a counter that its own conditional access moves" {
  (instructions, loads) = each(
    ("? x[i] & i += 1", 1),
    ("? x[i+3] & i += -1", 1),
    ("? x[i] & i += 1, ? x[i] & i += -1", 1),
    ("x[i-1], ? x[i] & i += 1, x[i]", 1),
    ("? x[i] & i += 1, x[i] & i += 1", 1),
    ("? x[i] & j += 1", 1),
    ("x[i-1], ? x[i] & i += 1", 1000),
    ("? x[i] & i += 1, i += 1", 1000),
    ("? x[i], ? i += 1", 1000),
    ("? x[i] & i += 2", 1000),
    ("? x[i] & set i", 1000),
  )

  expect checked_arrange(loop_of(variables, instructions), 1).cost == loads
}

test "a register loses a counter that another register's conditional access moves" {
  expect checked_arrange(loop_of(variables, "x[i], ? y[i] & i += 1"), each(2, 4)).cost == 1001
}

test "the registers are shared around the accesses that can't step" {
  (instructions, registers) = each(
    ("? a, ? b", 2),
    ("? a, ? b, ? c", 3),
    ("a, ? b, c", 2),
    ("x[i] & i += 1, ? y[j] & j += 1", 2),
    ("x[i] & i += 1, a, ? a, b, ? b, ? y[j] & j += 1, ? y[k] & k += -1", 5),
  )

  expect checked_arrange(loop_of(variables, instructions), registers).cost == registers
}

test "any routine runs correctly, whichever instructions are skipped" {
  seed = each(0..600)
  (routine, registers) = (marked_tangle(u64(seed), 5, 3), seed % 3 + 1)
  order = as_declared(routine).reversed()
  expect_runs_correctly(routine, rewrite(routine, order, registers, effort: 1), registers)
}
