// Naming a counter never costs loads.

import random
import stepping { arrange, rewrite }
import ../bench/filters { without_counters }
import ./machine { expect_runs_correctly }
import ./samples { any_order, counted_tangle, marked_tangle }

test "no cost is more than with plain indexes" {
  seed = u64(each(0..150))
  routine = each(counted_tangle(seed), marked_tangle(seed))
  plain = without_counters(routine)
  var rng = random.new(seed)
  order = any_order(routine, edit rng)
  (registers, effort) = (rng.between(1, 5), rng.between(1, 2))

  (named, unnamed) = (arrange(routine, registers, effort), arrange(plain, registers, effort))
  expect_runs_correctly(routine, named.code, registers)
  expect named.cost <= unnamed.cost and named.declared_cost <= unnamed.declared_cost
  expect rewrite(routine, order, registers, effort).cost(routine)
    <= rewrite(plain, order, registers, effort).cost(plain)

  // Code that came from the plain version has to keep the other rules too.
  expect named.cost <= rewrite(routine, named.code.layout.order, registers, effort).cost(routine)
  more = arrange(routine, registers + 1, effort)
  expect more.cost <= named.cost and more.declared_cost <= named.declared_cost
}
