// Finds the loads that might gain by moving together, as in the cases of a switch.

import ./address { Address, unknown }
import ./flow { Flow, Node }
import ./passage { Passage }

// Successors of one branch that begin their use of a register at this address.
pub data Group { address: Address, nodes: List<Int>, frequency: Int }

pub spec fn are_found_in(groups: [Group], passages: [Passage]) -> Bool {
  every group in groups {
    group.address != unknown
      and every node in group.nodes { passages.get(node)?.first == group.address }
  }
}

// Returns one register's groups at each branch where they're worth trying, from the hottest branch.
pub fn find_groups(flow: Flow, passages: [Passage]) -> List<List<Group>> {
  claim every groups in result { are_found_in(groups, passages) }

  var found = List<List<Group>>()
  for branch in flow.branches {
    if not may_gain_together(flow.nodes[branch], passages) { continue }
    groups = groups_at(flow, passages, branch)
    if not groups.is_empty() { found.push(groups) }
  }

  found
}

// A quick test of a branch, which rules it out if its successors have no loads left, or plainly no
// address in common.
fn may_gain_together(node: Node, passages: [Passage]) -> Bool {
  if node.successors is [one, other] and passages[one.node].first != passages[other.node].first {
    return false
  }

  node.successors.any(link => {
    passages[link.node].first != unknown and passages[link.node].entry == unknown
  })
}

// Returns a branch's groups of several successors and then its lone ones, each from the hottest. If
// they're all alone, it returns none.
fn groups_at(flow: Flow, passages: [Passage], branch: Int) -> List<Group> {
  claim are_found_in(result, passages)

  var starts = List<(Address, Int)>(), groups = List<Group>()
  for link in flow.nodes[branch].successors {
    first = passages[link.node].first
    if first != unknown { starts.push((first, link.node)) }
  }

  starts.sort()
  starts.dedup()
  prove every start in starts {
    start.0 != unknown and passages.get(start.1)?.first == start.0
  }

  runs = starts.chunks_by(start => start.0)
  if runs.size == starts.size { return groups }

  for run in runs {
    invariant are_found_in(groups, passages)

    prove every start in run {
      start.0 != unknown and passages.get(start.1)?.first == start.0
    }

    prove every start in run { start.0 == run[0].0 }
    nodes = run.map(start => start.1)
    groups.push(group_of(flow, run[0].0, nodes))

    // A successor that other blocks jump to may need more loads there than the group would save.
    own = nodes.filter(node => flow.nodes[node].predecessors.all(link => link.node == branch))
    if 1 < own.size < nodes.size { groups.push(group_of(flow, run[0].0, own)) }
  }

  groups.sort_by(group => (group.nodes.size == 1, -group.frequency))
  groups
}

fn group_of(flow: Flow, address: Address, nodes: [Int]) -> Group {
  Group { address, nodes, frequency: nodes.sum(node => flow.nodes[node].frequency) }
}
