// The package's calls, with their code run on the model of the processor before it's returned.

import stepping { Arrangement, Code, Routine, arrange, rewrite }
import ./machine { expect_runs_correctly }
import ./samples { as_declared }

pub fn checked_arrange(routine: Routine, registers: Int) -> Arrangement {
  arranged = arrange(routine, registers)
  expect_runs_correctly(routine, arranged.code, registers)
  arranged
}

// What `arrange` reports for its own layout, and for declaration order.
pub fn costs(routine: Routine, registers: Int) -> (Int, Int) {
  arranged = checked_arrange(routine, registers)
  (arranged.cost, arranged.declared_cost)
}

// What `rewrite` makes of declaration order.
pub fn rewritten(routine: Routine, registers: Int = 1) -> Code {
  code = rewrite(routine, as_declared(routine), registers)
  expect_runs_correctly(routine, code, registers)
  code
}

pub fn rewritten_cost(routine: Routine, registers: Int = 1) -> Int {
  rewritten(routine, registers).cost(routine)
}
