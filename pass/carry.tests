import ./layout { declaration_order }
import ../tests/samples { tangled }

test "a group only moves if that saves loads, even where some have moved already" {
  routine = tangled(u64(each(0..300)), 20, 3)
  flow = Flow(routine)
  spots = flow.spots_for(declaration_order(routine.variables))
  var plan = plan_carries(flow, spots, flow.on_one_register())
  before = saving(flow, plan[0])

  var region = Region(flow, first_allowance: 100)
  gain = hoist_groups(edit region, flow, edit plan[0], find_groups(flow, plan[0]))
  expect saving(flow, plan[0]) - before == gain >= 0
}
