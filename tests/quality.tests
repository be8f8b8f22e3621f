// Holds the search to the results that it gets today, on routines too large to solve exactly.

import stepping { Block, Routine, arrange, rewrite }
import ../bench/filters { counted_loops }
import ../bench/workloads { nested_loops, straight_line, wide_switch }
import ./samples { as_declared }

type Shape = straight | nested | switch

// A routine of 40 to 300 accesses.
fn sample(shape: Shape, number: Int) -> Routine {
  (accesses, seed) = (40 + 260 * (number % 10) / 9, u64(number))
  match shape {
    :straight => straight_line(accesses / 6, accesses, seed)
    :nested => nested_loops(25, accesses, seed)
    :switch => wide_switch(16, accesses, seed)
  }
}

// For a shape and a number of registers, the total declared cost and cost of the first 40 samples.
// A gain has to be recorded here too, so that it can't be lost later. Merely changing the search's
// seeds moves most of these by under 2%, but the nested costs with 4 and 8 registers by up to 6%.
const recorded: List<(Shape, Int, Int, Int)> = [
  (:straight, 1, 6_065, 4_590),
  (:straight, 2, 4_402, 3_130),
  (:straight, 4, 2_851, 1_980),
  (:straight, 8, 1_481, 1_062),
  (:nested, 1, 519_615, 279_984),
  (:nested, 2, 337_420, 137_081),
  (:nested, 4, 146_790, 54_642),
  (:nested, 8, 35_386, 24_001),
  (:nested, 16, 23_163, 20_808),
  (:switch, 1, 58_210, 49_580),
  (:switch, 2, 51_220, 43_536),
  (:switch, 4, 42_071, 35_633),
  (:switch, 8, 26_800, 22_680),
]

test "the costs are within 2% of those recorded" {
  set_time_limit(120s)
  (shape, registers, declared_cost, cost) = each(recorded)
  results = List.filled_by(40, number => arrange(sample(shape, number), registers))
  expect declared_cost * 98 / 100
    <= results.sum(each => each.declared_cost)
    <= declared_cost * 102 / 100
  expect cost * 98 / 100 <= results.sum(each => each.cost) <= cost * 102 / 100
}

test "the costs of loops with counters are within 2% of those recorded" {
  set_time_limit(120s)
  (registers, cost) = each((1, 734_510), (2, 467_693), (4, 265_775))
  total = List.filled_by(60, seed => arrange(counted_loops(1, u64(seed)), registers).cost).sum()
  expect cost * 98 / 100 <= total <= cost * 102 / 100
}

// Adds this many calls, which return at once and use no variable. The others start with an empty
// block, where a load costs what it did in the prologue.
fn with_early_returns(take routine: Routine, calls: Int) -> Routine {
  start: List<Block> = [
    Block { successors: [1, 2], frequency: routine.calls + calls },
    Block { frequency: calls },
    Block { successors: [3], frequency: routine.calls },
  ]

  for edit block in routine.blocks {
    for edit successor in block.successors { successor += start.size }
  }

  routine.blocks = start + routine.blocks
  routine.calls += calls
  routine
}

test "calls that return at once don't make the others cost more" {
  set_time_limit(120s)
  (shape, registers) = (each(Shape.all), each(2, 4, 8))
  costs = [1, 1_000_000].map(calls => {
    routines = List.filled_by(20, number => with_early_returns(sample(shape, number), calls))
    routines.sum(routine => arrange(routine, registers).cost)
  })

  expect costs[1] <= costs[0] * 102 / 100
}

test "each fourfold rise in effort finds cheaper code, for both orders" {
  set_time_limit(120s)
  effort = each(1, 4)
  routines = List.filled_by(10, number => sample(:nested, number))
  less = routines.map(routine => arrange(routine, 6, effort))
  more = routines.map(routine => arrange(routine, 6, 4 * effort))
  expect more.sum(each => each.cost) < less.sum(each => each.cost)
  expect more.sum(each => each.declared_cost) < less.sum(each => each.declared_cost)
}

test "rewrite spends its effort as arrange does" {
  (routine, effort) = (sample(:nested, each(5..10)), each(1, 16))
  order = as_declared(routine)
  expect rewrite(routine, order, 8, effort).cost(routine)
    == arrange(routine, 8, effort).declared_cost
}

test "the effort is 4 unless it's given" {
  routine = sample(:nested, each(5..10))
  order = as_declared(routine)
  expect rewrite(routine, order, 8) == rewrite(routine, order, 8, 4)
  expect arrange(routine, 8) == arrange(routine, 8, 4)
}
