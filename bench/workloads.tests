import ../tests/machine { expect_runs_correctly }

test "each workload runs correctly, and costs less than in declaration order" {
  routine = each(
    straight_line(25, 200, 1),
    nested_loops(25, 200, 1),
    wide_switch(25, 200, 1),
    many_ifs(25, 200, 1),
  )
  registers = each(1, 4)
  arranged = stepping.arrange(routine, registers)
  expect_runs_correctly(routine, arranged.code, registers)
  expect arranged.cost < arranged.declared_cost
}
