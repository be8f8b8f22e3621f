import random
import ./layout { Layout, declaration_order }
import ../tests/samples { tangled }

test "two positions are a step apart just when their addresses are" (seed: u64) {
  routine = tangled(seed)
  flow = Flow(routine)
  var order = declaration_order(routine.variables), rng = random.new(seed)
  rng.shuffle(edit order)

  (positions, spots) = (flow.positions(order), flow.spots_for(order))
  expect spots == flow.spots(Layout(routine.variables, order).addresses)
  addresses = spots.map(spot => if spot.address == unknown { nowhere } else { spot.address.offset })
  for site, position in positions {
    expect if addresses[site] == nowhere {
      position == nowhere
    } else {
      0 <= position < flow.position_limit()
    }

    for other in 0..site {
      expect (position - positions[other]).clamp(-2, 2)
        == (addresses[site] - addresses[other]).clamp(-2, 2)
    }
  }
}
