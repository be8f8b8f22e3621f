// Finds the loads that might gain by moving together, as in the cases of a switch.

import ./carry { Passage }
import ./flow { Flow, Node, nowhere }

// Successors of one branch that begin their use of a register at this address.
pub data Group { address: Int, nodes: List<Int>, frequency: Int }

pub spec fn Group.is_found_in(self, passages: [Passage]) -> Bool {
  @address != nowhere and every node in @nodes { passages.get(node)?.first == @address }
}

// A quick test of a branch, which rules it out if its successors have no loads left, or plainly no
// address in common.
pub fn may_gain_together(node: Node, passages: [Passage]) -> Bool {
  if node.successors is [one, other] and passages[one.node].first != passages[other.node].first {
    return false
  }

  node.successors.any(link => {
    passages[link.node].first != nowhere and passages[link.node].entry == nowhere
  })
}

// Returns a branch's groups for one register, beginning with the hottest. It returns none of them
// unless one has several successors.
pub fn find_groups(flow: Flow, passages: [Passage], branch: Int) -> List<Group> {
  claim every group in result { group.is_found_in(passages) }

  var starts = List<(Int, Int)>(), groups = List<Group>()
  for link in flow.nodes[branch].successors {
    first = passages[link.node].first
    if first != nowhere { starts.push((first, link.node)) }
  }

  starts.sort()
  starts.dedup()
  prove every start in starts {
    start.0 != nowhere and passages.get(start.1)?.first == start.0
  }

  runs = starts.chunks_by(start => start.0)
  if runs.size == starts.size { return groups }

  for run in runs {
    invariant every group in groups { group.is_found_in(passages) }

    prove every start in run {
      start.0 != nowhere and passages.get(start.1)?.first == start.0
    }

    prove every start in run { start.0 == run[0].0 }
    nodes = run.map(start => start.1)
    groups.push(group_of(flow, run[0].0, nodes))

    // A successor that other blocks jump to may need more loads there than the group would save.
    own = nodes.filter(node => flow.nodes[node].predecessors.all(link => link.node == branch))
    if 1 < own.size < nodes.size { groups.push(group_of(flow, run[0].0, own)) }
  }

  groups.sort_by_int(group => -group.frequency)
  groups
}

fn group_of(flow: Flow, address: Int, nodes: [Int]) -> Group {
  Group { address, nodes, frequency: nodes.sum(node => flow.nodes[node].frequency) }
}
