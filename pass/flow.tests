import random
import ./layout { declaration_order }
import ../tests/samples { tangled }

test "two positions are a step apart just when their addresses are" (seed: u64) {
  routine = tangled(seed)
  flow = Flow(routine)
  var order = declaration_order(routine.variables), rng = random.new(seed)
  rng.shuffle(edit order)

  (positions, addresses) = (flow.positions(order), flow.addresses(Layout(routine.variables, order)))
  for site, position in positions {
    expect if addresses[site] == nowhere {
      position == nowhere
    } else {
      0 <= position < flow.position_limit()
    }

    for other in 0..site {
      expect (position - positions[other]).clamp(-2, 2)
        == (addresses[site] - addresses[other]).clamp(-2, 2)
    }
  }
}
