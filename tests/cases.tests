// Small routines that each pin down one of the rules in README.md and NOTES.md.

import sim
import stepping { Block, Instruction, Routine, arrange, rewrite }
import tasks
import ./checked { checked_arrange, costs }
import ./samples { block, on_scalars, scalars, written }

test "a loop that's entered straight from another keeps a load, unless a block is between them" {
  touching = [block("ab", [0, 1], 1000), block("ef", [1, 2], 1000), block("")]
  expect checked_arrange(on_scalars(6, touching), 1).declared_cost == 1001

  parted = [block("ab", [0, 1], 1000), block("", [2]), block("ef", [2, 3], 1000), block("")]
  expect checked_arrange(on_scalars(6, parted), 1).declared_cost == 2
}

test "where loops want different layouts, the two busiest get their way" {
  routine = Routine {
    variables: scalars(3),
    blocks: [
      block("ab", [0, 1], 10),
      block("", [2]),
      block("bc", [2, 3], 100),
      block("", [4]),
      block("ac", [4, 5], 1000),
      block(""),
    ],
  }

  expect costs(routine, 1) == (21, 2002)
  expect arrange(routine, 1).code.layout.order[1] == 2
}

test "a counted access can step from one array into the next" {
  routine = written("x[8] y[8]", [(1, "x[i+7], y[i]", [])])
  expect rewrite(routine, [0, 1], 1).cost(routine) == 1
  expect rewrite(routine, [1, 0], 1).cost(routine) == 2
}

test "a load only moves to the prologue if there are fewer calls than turns of its loop" {
  (calls, cost, loads_in_loop) = each((0, 0, 0), (5, 5, 0), (500, 100, 1))
  routine = Routine { variables: scalars(2), blocks: [block("ab", [0, 1], 100), block("")], calls }
  arranged = arrange(routine, 1)
  expect arranged.cost == cost and arranged.code.blocks[0].load_count() == loads_in_loop
}

// A routine with one scalar and no counter.
fn with_only(instruction: Instruction, successors: List<Int> = []) -> Routine {
  Routine { variables: scalars(1), blocks: [Block { instructions: [instruction], successors }] }
}

test "of several faults, a jump is named first, then a counter, a variable and the order" {
  (stray, start) = (Instruction.on("add", 5), stepping.Position { block: 0, instruction: 0 })
  expect arrange(with_only(stray, [7]), 1) fails :unknown_successor(0)
  expect arrange(with_only(stray.then_add(3, 1), [7]), 1) fails :unknown_successor(0)
  expect arrange(with_only(stray.then_add(3, 1)), 1) fails :unknown_counter(start)
  expect rewrite(with_only(stray), [0, 0], 1) fails stepping.Malformed.unknown_variable(start)
}

test "a second change on one instruction panics, even for another counter" {
  sim.allow_panics(2)
  count = Instruction { operation: "count" }
  (changed, counter) = (each(count.then_add(0, 1), count.then_set(0)), each(0, 1))
  expect tasks.isolated(() => changed.then_add(counter, 1)) fails _
  expect tasks.isolated(() => changed.then_set(counter)) fails _
}
