// A register to spare never costs loads.

import stepping { arrange, rewrite }
import ./samples { looped_switch }

test "a loop that needs two loads with two registers needs no more with more" {
  routine = looped_switch(6, "d", ["fc", "ffe"], "bb")
  expect arrange(routine, each(2, 3, 4, 5, 6, 7, 8, 9, 256)).cost <= 2
}

test "nor does a switch in declaration order that needs four loads with four" {
  routine = looped_switch(6, "f", ["bcd", "bcd", "d", "bef"], "ea")
  registers = each(4, 5, 8, 9, 256)
  expect rewrite(routine, [0, 1, 2, 3, 4, 5], registers).cost(routine) <= 4
  expect arrange(routine, registers).declared_cost <= 4
}
