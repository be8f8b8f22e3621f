// A register to spare never costs loads.

import stepping { arrange, rewrite }
import ../bench/workloads { nested_loops }
import ./samples { any_switch, as_declared, looped_switch }

test "a loop that needs two loads with two registers needs no more with more" {
  routine = looped_switch("a b c d e f", "d", ["f, c", "f, f, e"], "b, b")
  expect arrange(routine, each(2, 3, 4, 5, 6, 7, 8, 9, 256)).cost <= 2
}

test "a switch that needs four loads in declaration order needs no more with spare registers" {
  routine = looped_switch("a b c d e f", "f", ["b, c, d", "b, c, d", "d", "b, e, f"], "e, a")
  registers = each(4, 5, 8, 9, 256)
  expect rewrite(routine, as_declared(routine), registers).cost(routine) <= 4
  expect arrange(routine, registers).declared_cost <= 4
}

test "no number of registers loses to a smaller one, up to 8" {
  (seed, effort) = (u64(each(0..6)), each(1, 2))
  routine = each(any_switch(seed), nested_loops(12, 30, seed))
  results = [1, 2, 3, 4, 5, 6, 7, 8, 9, 256].map(registers => arrange(routine, registers, effort))
  for at, more in results {
    for fewer in results[..min(at, 8)] {
      expect more.cost <= fewer.cost and more.declared_cost <= fewer.declared_cost
    }
  }
}
