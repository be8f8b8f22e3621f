// What a plan promises: each passage is right about its block's sites, and whatever a block relies
// on finding is left by every block that leads to it. Moving a load never takes a promise back.

part of carry

// Below, `registers` and `addresses` have an item for each of one block's sites.

// The last of the first `count` sites that uses a register.
pub spec fn last_use(registers: [u8], count: Int, register: Int) -> Int? {
  decreases max(count, 0)
  claim if result is some(at) {
    0 <= at < count and registers.get(at) is some(used) and used == register
  }

  claim every at, used in registers {
    if (result else -1) < at < count { used != register }
  }

  if count <= 0 { return none }
  if registers.get(count - 1) is some(used) and used == register { return count - 1 }
  last_use(registers, count - 1, register)
}

// Whether a passage is right about its register's part in the first `count` sites.
pub spec fn Passage.sums_up(
  self,
  register: Int,
  registers: [u8],
  addresses: [Int],
  count: Int,
) -> Bool {
  last = last_use(registers, count, register) else return not @is_used and @first == nowhere
  @is_used and addresses.get(last) == @last and every at, used in registers {
    if used == register and last_use(registers, at, register) is none {
      addresses.get(at) == @first
    }
  }
}

// Whether a plan has summed up the nodes before this one, and `count` of this one's sites.
spec fn is_summed_up(
  plan: [List<Passage>],
  flow: Flow,
  addresses: [Int],
  assignment: Assignment,
  reached: Int,
  count: Int,
) -> Bool {
  plan.size == assignment.registers and every register, passages in plan {
    passages.size == flow.nodes.size and every number, node in flow.nodes {
      passages[number].sums_up(
        register,
        node.part_of(assignment.of_site),
        node.part_of(addresses),
        if number < reached {
          node.end - node.start
        } else if number == reached {
          count
        } else {
          0
        },
      )
    }
  }
}

// Whether every block gets what it relies on finding in one register, from every jump into it.
pub spec fn is_carried(passages: [Passage], flow: Flow) -> Bool {
  passages.size == flow.nodes.size and every number, passage in passages {
    if passage.entry != nowhere {
      number != flow.nodes.size - 1
        and (passage.entry == passage.first or not passage.is_used)
        and every link in flow.nodes[number].predecessors {
          passages.get(link.node)?.exit == passage.entry
        }
    }
  }
}

pub spec fn is_plan(
  plan: [List<Passage>],
  flow: Flow,
  addresses: [Int],
  assignment: Assignment,
) -> Bool {
  is_summed_up(plan, flow, addresses, assignment, flow.nodes.size, 0)
    and every passages in plan { is_carried(passages, flow) }
}

spec fn has_same_uses(passages: [Passage], others: [Passage]) -> Bool {
  passages.size == others.size and every number, passage in passages {
    passage.is_used == others[number].is_used
      and passage.first == others[number].first
      and passage.last == others[number].last
  }
}

// Whether a block can come to rely on this address, without taking back what another relies on.
spec fn can_receive(passages: [Passage], flow: Flow, number: Int, address: Int) -> Bool {
  0 <= number < flow.nodes.size - 1
    and could_use(passages, number, address)
    and every link in flow.nodes[number].predecessors {
      passages.get(link.node) is some(passage) and passage.can_leave(address)
    }
}

spec fn could_use(passages: [Passage], number: Int, address: Int) -> Bool {
  passages.get(number) is some(passage) and (passage.first == address or not passage.is_used)
}

// Whether the only exits that have changed were free, and now have this address.
spec fn only_adds_exits(passages: [Passage], before: [Passage], address: Int) -> Bool {
  has_same_uses(passages, before) and every number, passage in passages {
    passage.exit == before[number].exit
      or (before[number].exit == nowhere and passage.exit == address)
  }
}
