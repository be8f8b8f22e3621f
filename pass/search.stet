// Runs the search, and keeps the cheapest answer that it sees.

import ./carry { price }
import ./code { RegisterCount }
import ./flow { Assignment, Flow }
import ./share { Sharer }

// An order for the variables, a register for each site, and the cost of the code for those.
pub data Choice { order: List<Int>, assignment: Assignment, cost: Int }

const rounds = 24

// Chooses the registers for an order that's given.
pub fn search_registers(flow: Flow, order: [Int], registers: RegisterCount) -> Choice {
  positions = flow.positions(order)
  var sharer = Sharer(flow, registers), assignment = sharer.first_guess(flow, positions)
  var best = Choice { order, assignment, cost: price(flow, positions, assignment) }
  if registers == 1 { return best }

  for _ in 0..rounds {
    sharer.improve(flow, positions, edit assignment)
    cost = price(flow, positions, assignment)
    if cost < best.cost { best = Choice { order, assignment, cost } }
  }

  best
}
