// How the loads of a switch's cases move together, with the variables in declaration order.

import stepping { Code, Pointer, Routine, rewrite }
import ./machine { expect_runs_correctly }
import ./samples { looped_switch }

fn code_for(routine: Routine) -> Code {
  code = rewrite(routine, List.filled_by(routine.variables.size, each => each), 1)
  expect_runs_correctly(routine, code, 1)
  code
}

fn cost(routine: Routine) -> Int { code_for(routine).cost(routine) }

test "cases that all begin at one word have it loaded before the loop" {
  routine = looped_switch(3, "", List<Text>.filled(9, "ab") + ["abc"], "")
  code = code_for(routine)
  expect code.cost(routine) == 101
  expect code.blocks[11].preloads == [Pointer { register: 0, address: 0 }]
}

test "they do so too when another case begins elsewhere" {
  routine = looped_switch(5, "", ["cc", "cde", "c", "edd"], "")
  code = code_for(routine)
  expect code.cost(routine) == 501
  expect code.blocks.map(each => each.load_count()) == [1, 0, 0, 1, 0, 1, 0, 0]
  expect code.blocks[each(0, 3)].preloads == [Pointer { register: 0, address: 2 }]
}

test "the loads stay in the cases if it would cost more to move them" {
  expect cost(looped_switch(3, "", ["abc", "abc"], "")) == 1000
}
