// Works out how often each jump is taken, from how often each block runs.

part edges_proof

// A jump between two blocks, which are numbered by their place in the list of frequencies.
pub data Edge { from: Int, to: Int, frequency: Int = 0 }

// The jumps out of a block, or those into it, which add up to the block's frequency.
data Total {
  remaining: Int,        // What the known jumps leave for the others.
  unknown: Int = 0,      // How many others there are.
  unknown_sum: Int = 0,  // The sum of their positions, which identifies the last one.
}

// Sets each edge's frequency. A jump that's the only unknown one in a total is known exactly, and
// may settle others. Any that are left get the most that they could be. The caller's frequencies
// may be rough guesses that don't add up, so no jump is taken to be impossible.
pub fn estimate_frequencies(edit edges: [Edge], frequencies: [Int]) {
  claim every number, edge in edges {
    edge.from == (old edges)[number].from and edge.to == (old edges)[number].to
  }

  var totals = List.filled_by(2 * frequencies.size, at => Total { remaining: frequencies[at / 2] })
  var is_known = List.filled(edges.size, false)
  for number, edge in edges {
    invariant tally(totals, edges, is_known, number)

    for at in edge.totals() {
      totals[at].unknown += 1
      totals[at].unknown_sum += number
    }
  }

  var pending = List.filled_by(totals.size, at => at)
  while pending.pop() is some(next) {
    invariant tally(totals, old edges, is_known, edges.size)
    invariant every each, edge in edges {
      edge.from == (old edges)[each].from and edge.to == (old edges)[each].to
    }

    decreases (is_known.count(each => not each), pending.size)

    if totals[next].unknown != 1 { continue }
    number = totals[next].unknown_sum
    proof settling_keeps_tally(old edges, is_known, number, edges.size)
    is_known[number] = true
    edges[number].frequency = edges[number].room(totals)
    for at in edges[number].totals() {
      totals[at].remaining -= edges[number].frequency
      totals[at].unknown -= 1
      totals[at].unknown_sum -= number
      pending.push(at)
    }
  }

  for number in 0..edges.size {
    if not is_known[number] { edges[number].frequency = edges[number].room(totals) }
  }
}

// The positions of the two totals that an edge is part of.
fn Edge.totals(self) -> [Int; 2] { [2 * @from, 2 * @to + 1] }

fn Edge.room(self, totals: [Total]) -> Int {
  [leaving, arriving] = @totals()
  max(min(totals[leaving].remaining, totals[arriving].remaining), 1)
}
