// Why a region's blocks can all rely on their addresses: no block is asked to leave two of them.

part of region

// Whether a block can come to rely on its address, without taking back what another relies on.
spec fn can_receive(passages: [Passage], flow: Flow, member: Member) -> Bool {
  0 <= member.node < flow.nodes.size - 1
    and could_use(passages, member)
    and every link in flow.nodes[member.node].predecessors {
      passages.get(link.node) is some(passage) and passage.can_leave(member.address)
    }
}

// Whether they can do so together, since those that share a predecessor ask it for one address.
pub spec fn can_all_receive(passages: [Passage], flow: Flow, members: [Member]) -> Bool {
  (every member in members { can_receive(passages, flow, member) }) and every one in members {
    every other in members { agree(flow, one, other) }
  }
}

spec fn agree(flow: Flow, one: Member, other: Member) -> Bool {
  node = flow.nodes.get(one.node) else return true
  one.address == other.address
    or every link in node.predecessors { not has_jump(flow.nodes, link.node, other.node) }
}

pub spec fn could_use(passages: [Passage], member: Member) -> Bool {
  passages.get(member.node) is some(passage)
    and (passage.first == member.address or not passage.is_used)
}

// Whether this search has asked each of a member's predecessors for its address.
spec fn has_asked(requests: Requests, flow: Flow, member: Member) -> Bool {
  flow.nodes.get(member.node) is some(node)
    and every link in node.predecessors { requests.has(link.node, member.address) }
}

// An address with no counter is the same all through its region, so its requests can't clash. A
// counted one never turns into one of those.
spec fn Region.keeps_to(self, origin: Address) -> Bool {
  (every member in @members { comes_from(member.address, origin) })
    and every item in @frontier.items() { comes_from(item.1.address, origin) }
}

spec fn comes_from(address: Address, origin: Address) -> Bool {
  if origin.is_counted() { address.is_counted() or address == unknown } else { address == origin }
}
