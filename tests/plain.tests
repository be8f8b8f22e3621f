// Naming a counter never costs loads.

import random
import stepping { Routine, arrange, rewrite }
import ./machine { expect_runs_correctly }
import ./samples { counted_tangle }

// The routine as it had to be written before there were counters.
fn without_counters(take routine: Routine) -> Routine {
  routine.counters.clear()
  for edit block in routine.blocks {
    for edit instruction in block.instructions {
      if instruction.operand is some(:counted(array, _, _)) {
        instruction.operand = :indexed(array)
      }

      instruction.change = none
    }
  }

  routine
}

test "no cost is more than with plain indexes" {
  seed = u64(each(0..150))
  routine = counted_tangle(seed)
  plain = without_counters(routine)
  var order = List.filled_by(routine.variables.size, variable => variable), rng = random.new(seed)
  rng.shuffle(edit order)
  (registers, effort) = (rng.between(1, 5), rng.between(1, 2))

  (named, unnamed) = (arrange(routine, registers, effort), arrange(plain, registers, effort))
  expect_runs_correctly(routine, named.code, registers)
  expect named.cost <= unnamed.cost and named.declared_cost <= unnamed.declared_cost
  expect rewrite(routine, order, registers, effort).cost(routine)
    <= rewrite(plain, order, registers, effort).cost(plain)

  // Code that came from the plain version has to keep the other rules too.
  expect named.cost <= rewrite(routine, named.code.layout.order, registers, effort).cost(routine)
  more = arrange(routine, registers + 1, effort)
  expect more.cost <= named.cost and more.declared_cost <= named.declared_cost
}
