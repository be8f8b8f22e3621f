// Loops that share a routine.

import random
import stepping { Instruction, Routine, rewrite }
import ./checked { checked_arrange, costs }
import ./samples { any_switch, as_declared, counted_loop, in_a_row, looped_switch }

const filter_variables = "x[2000] y[2000] a b c"

test "filters in a row cost at most 6 each" {
  copies = each(1, 2, 50)
  filter = counted_loop(filter_variables, "x[i], a, x[i-1], b, x[i-2], c, y[i] & i += 1")
  routine = in_a_row(List.filled(copies, filter), own: :nothing)
  expect checked_arrange(routine, 6).declared_cost <= 6 * copies
}

test "loops on scalars in a row cost 2 each" {
  set_time_limit(120s)
  (copies, registers) = each((1, 2), (2, 2), (10, 2), (200, 2), (200, 8))
  routines = List.filled(copies, looped_switch("a b c d e f", "d", ["f, c", "f, f, e"], "b, b"))
  expect checked_arrange(in_a_row(routines, own: :variables), registers).cost == 2 * copies
}

// A filter, or a switch in a loop, with an empty block before and after it.
fn any_loop(edit rng: random.Rng) -> Routine {
  if rng.below(2) == 0 { return any_switch(rng.next()) }

  words = ["a", "b", "c", "x[i]", "x[i-1]", "x[i+1]", "y[i]", "y[0]", "y[1]", "x[?]", "? a"]
  uses = List.filled_by(rng.between(3, 8), _ => words[rng.below(words.size)])
  counted_loop(filter_variables, "{uses.join(",")}, i += 1")
}

test "no loops cost more in a row than apart, for the pass's layout or a given one" {
  var rng = random.new(u64(each(0..40)))
  registers = rng.between(1, 5)
  routines = List.filled_by(10, _ => any_loop(edit rng))
  apart = routines.map(routine => costs(routine, registers))
  (cost, declared_cost) = costs(in_a_row(routines, own: :variables), registers)
  expect cost <= apart.sum(each => each.0)
  expect declared_cost <= apart.sum(each => each.1)
}

test "copies of a loop that share its variables cost no more in a row than apart" {
  var rng = random.new(u64(each(0..40)))
  (registers, routine) = (rng.between(1, 5), any_loop(edit rng))
  alone = costs(routine, registers)
  together = costs(in_a_row(List.filled(8, routine), own: :nothing), registers)
  expect together.0 <= 8 * alone.0
  expect together.1 <= 8 * alone.1
}

test "code between the loops adds at most a load for each of its own accesses" {
  var rng = random.new(u64(each(0..20)))
  registers = rng.between(1, 5)
  var routines = List.filled_by(6, _ => any_loop(edit rng))
  apart = routines.map(routine => costs(routine, registers))
  for edit routine in routines {
    uses = List.filled_by(3, _ => Instruction.on("add", rng.below(routine.variables.size)))
    routine.blocks[0].instructions += uses
  }

  (cost, declared_cost) = costs(in_a_row(routines, own: :variables), registers)
  expect cost <= apart.sum(each => each.0 + 3)
  expect declared_cost <= apart.sum(each => each.1 + 3)
}

fn cost_with_one_register(routine: Routine) -> Int {
  rewrite(routine, as_declared(routine), 1).cost(routine)
}

test "no loop gets in the way of moving another's loads" {
  var rng = random.new(u64(each(0..500)))
  routines = List.filled_by(10, _ => any_switch(rng.next()))
  expect cost_with_one_register(in_a_row(routines, own: :variables))
    <= routines.sum(cost_with_one_register)
}
