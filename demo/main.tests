import ../tests/machine { expect_runs_correctly }

test "the filter's loop needs at most two loads, where declaration order needs seven" {
  routine = biquad()
  arranged = stepping.arrange(routine, registers: 2)
  expect_runs_correctly(routine, arranged.code, 2)
  expect arranged.code.blocks[1].load_count() <= 2 and arranged.declared_cost / 64 == 7
}
