// Cuts a routine into traces, which are runs of blocks that usually follow one another.

import ./flow { Flow }

pub data Trace {
  nodes: List<Int>,
  before: Int?,  // The hottest node that leads to it. For a whole loop, that's its own last.
  after: Int?,   // The hottest node that it leads to.
  // Whether both its ends run more often than the routine does, and so are in a loop.
  repeats: Bool,
}

// Returns traces that have each node once, beginning with the hottest.
pub fn find_traces(flow: Flow) -> List<Trace> {
  var traces = List<Trace>(), is_taken = List.filled(flow.nodes.size, false)
  for seed in flow.hottest_first {
    if replace(edit is_taken[seed], true) { continue }

    var forward: List<Int> = [seed], backward: List<Int> = [seed]
    after = grow(flow, edit forward, edit is_taken, :forward)
    before = grow(flow, edit backward, edit is_taken, :backward)
    nodes = backward.reversed() + forward[1..]

    calls = flow.nodes[flow.prologue()].frequency
    repeats = [nodes[0], nodes[nodes.size - 1]].all(end => flow.nodes[end].frequency > calls)
    traces.push(Trace { nodes, before, after, repeats })
  }

  traces
}

type Direction = forward | backward

// Extends a path to its hottest neighbor until that's already in a trace, and returns that one.
fn grow(flow: Flow, edit path: List<Int>, edit is_taken: [Bool], direction: Direction) -> Int? {
  loop {
    node = flow.nodes[path[path.size - 1]]
    neighbors = if direction == :forward { node.successors[..] } else { node.predecessors[..] }
    next = try neighbors.max_by(each => flow.nodes[each].frequency)
    if replace(edit is_taken[next], true) { return next }
    path.push(next)
  }
}
