// Cuts a routine into traces, which are runs of blocks that usually follow one another.

import ./flow { Flow, Link }

pub data Trace {
  nodes: List<Int>,
  before: Link?,  // The usual way into it. For a whole loop, that's from its own last node.
  after: Link?,   // The usual way out.
  repeats: Bool,  // Whether both its ends are in loops.
}

// Returns traces that have each node once, beginning with the hottest.
pub fn find_traces(flow: Flow) -> List<Trace> {
  var traces = List<Trace>(), is_taken = List.filled(flow.nodes.size, false)
  for seed in flow.hottest_first {
    if replace(edit is_taken[seed], true) { continue }

    var forward: List<Int> = [seed], backward: List<Int> = [seed]
    after = grow(flow, edit forward, edit is_taken, :forward)
    before = grow(flow, edit backward, edit is_taken, :backward)
    nodes = backward.reversed() + forward[1..]
    repeats = [nodes[0], nodes[nodes.size - 1]].all(end => flow.cycles[end] is not none)
    traces.push(Trace { nodes, before, after, repeats })
  }

  traces
}

// A trace that branches from a hotter one has the same trunk, and any other is its own. So a loop's
// side paths go with its usual one. Returns the number of each trace's trunk.
pub fn find_trunks(flow: Flow, traces: [Trace]) -> List<Int> {
  var of_node = List<Int?>.filled(flow.nodes.size, none), trunks = List<Int>()
  for number, trace in traces {
    trunk = if trace.before is some(link) { of_node[link.node] else number } else { number }
    for member in trace.nodes { of_node[member] = trunk }
    trunks.push(trunk)
  }

  trunks
}

type Direction = forward | backward

// Extends a path by its commonest jump, until that leads into a trace, and returns that jump.
fn grow(flow: Flow, edit path: List<Int>, edit is_taken: [Bool], direction: Direction) -> Link? {
  loop {
    decreases is_taken.count(each => not each)

    node = flow.nodes[path[path.size - 1]]
    links = if direction == :forward { node.successors[..] } else { node.predecessors[..] }
    next = try links.max_by(link => link.frequency)
    if replace(edit is_taken[next.node], true) { return next }
    path.push(next.node)
  }
}
