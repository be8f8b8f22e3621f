// Times the pass on made-up routines, and shows how many loads it saves. Its argument is the number
// of accesses in each routine.

import stepping { Routine, arrange }
import ./filters { counted_loops, without_counters }
import ./workloads { many_ifs, nested_loops, straight_line, wide_switch, with_marks }

fn report(title: Str, routine: Routine) {
  for registers in [1, 2, 4, 8] {
    start = Clock.monotonic()
    arranged = arrange(routine, registers)
    elapsed = Clock.monotonic() - start
    costs = "{arranged.declared_cost} -> {arranged.cost} loads"
    Console.print(
      "{title}, {registers.with_noun("register", "registers")}: {costs} in {elapsed.ms()} ms"
    )
  }
}

fn main() -> u8 {
  accesses = Env.args().first()?.to_int() else 0
  if accesses < 1 {
    Log.line("usage: bench ACCESSES")
    return 2
  }

  variables = accesses.ceil_div(8)
  report("straight line", straight_line(variables, accesses, 1))
  report("nested loops", nested_loops(variables, accesses, 1))
  report("wide switch", wide_switch(variables, accesses, 1))
  report("many ifs", many_ifs(variables, accesses, 1))
  report("counted loops", counted_loops(accesses, 1))
  report("the same with plain indexes", without_counters(counted_loops(accesses, 1)))
  report("nested loops with marks", with_marks(nested_loops(variables, accesses, 1), 2))
  report("counted loops with marks", with_marks(counted_loops(accesses, 1), 2))
  0
}
