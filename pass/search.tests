import ./emit { emit }
import ./layout { Layout, declaration_order }
import ../tests/samples { counted_tangle, marked_tangle, tangled }

type Few = Int where 1 <= it <= 5

test "the search's cost is that of the code" (seed: u64, registers: Few) {
  routine = each(tangled(seed), counted_tangle(seed), marked_tangle(seed))
  flow = Flow(routine)
  choice = each(
    search_registers(flow, declaration_order(routine.variables), registers, 1),
    search_layout(flow, registers, 2),
  )
  code = emit(routine, flow, Layout(routine.variables, choice.order), choice.assignment)
  expect choice.cost == code.cost(routine)
}
