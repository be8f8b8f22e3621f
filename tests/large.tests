// Routines with arbitrary jumps that are far larger than the other tests', and the limits of the
// arguments' types.

import random
import stepping { Block, Instruction, RegisterCount, Routine, Variable, arrange, rewrite }
import ./machine { expect_runs_correctly }
import ./samples { any_order, counted_tangle, marked_tangle, tangled }

fn expect_gets_code(routine: Routine, registers: Int, seed: u64) {
  arranged = arrange(routine, registers, effort: 3)
  expect_runs_correctly(routine, arranged.code, registers)
  expect arranged.cost <= arranged.declared_cost

  var rng = random.new(seed)
  order = any_order(routine, edit rng)
  expect_runs_correctly(routine, rewrite(routine, order, registers, effort: 1), registers)
}

test "a tangle of hundreds of blocks and variables gets code" {
  set_time_limit(120s)
  (registers, seed) = (each(1, 3, 8, 33), u64(each(0..3)))
  expect_gets_code(tangled(seed + u64(10 * registers), 600, 300), registers, seed)
}

test "a large tangle with counters gets code" {
  set_time_limit(120s)
  registers = each(1, 3, 9)
  expect_gets_code(counted_tangle(u64(registers), 600, 300), registers, 1)
}

test "a large tangle with conditional instructions gets code" {
  set_time_limit(120s)
  registers = each(1, 3, 9)
  expect_gets_code(marked_tangle(u64(registers), 600, 300), registers, 1)
}

test "a tangle of over 10,000 blocks gets code" {
  set_time_limit(120s)
  routine = tangled(1, 20_000, 1_000)
  expect routine.blocks.size > 10_000
  expect_gets_code(routine, 4, 1)
}

test "any number of registers gets code" (seed: u64, registers: RegisterCount) {
  expect_gets_code(tangled(seed, 30, 30), registers, seed)
}

test "any number of registers gets code with counters" (seed: u64, registers: RegisterCount) {
  expect_gets_code(counted_tangle(seed), registers, seed)
}

test "all 256 registers can be used, with the largest arrays and frequencies" {
  set_time_limit(120s)
  most = 0xffff_ffff
  instructions = List.filled_by(256, array => Instruction.on("add", array, most / 2))
  routine = Routine {
    variables: List.filled(256, Variable { name: "table", size: most }),
    blocks: [Block { instructions, successors: [0], frequency: most }],
  }

  (registers, cost) = each((1, 256 * most), (256, 256))
  arranged = arrange(routine, registers, effort: 1)
  expect_runs_correctly(routine, arranged.code, registers)
  expect arranged.cost == cost
}
