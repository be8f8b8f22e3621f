// What a plan promises: each passage is right about its block's sites, and whatever a block relies
// on finding is left by every block that leads to it. Moving a load never takes a promise back.

part of carry

// Below, `registers`, `spots` and `forced_steps` have an item for each of one block's sites.

// The last of the first `count` sites that uses a register.
pub spec fn last_use(registers: [u8], count: Int, register: Int) -> Int? {
  decreases max(count, 0)
  claim if result is some(at) {
    0 <= at < count and registers.get(at) is some(used) and used == register
  }

  claim every at, used in registers {
    if (result else -1) < at < count { used != register }
  }

  if count <= 0 { return none }
  if registers.get(count - 1) is some(used) and used == register { return count - 1 }
  last_use(registers, count - 1, register)
}

spec fn is_after(address: Address, spot: Spot, forced_step: Step?, shift: Shift) -> Bool {
  if spot.sets + Int(forced_step is some(:down | :up)) != shift.sets { return address == unknown }
  address.counter == spot.address.counter and address.offset == spot.address.offset - shift.added
}

// Whether a passage is right about its register's part in the first `count` sites.
pub spec fn sums_up(
  passage: Passage,
  register: Int,
  registers: [u8],
  spots: [Spot],
  forced_steps: [Step?],
  shifts: Shifts,
  count: Int,
) -> Bool {
  last = last_use(registers, count, register)
    else return not passage.is_used and passage.first == unknown
  passage.is_used
    and spots.get(last) is some(spot)
    and last < forced_steps.size
    and passage.can_step == (forced_steps[last] is none)
    and is_after(passage.last, spot, forced_steps[last], shifts.of(spot.address.counter))
    and every at, used in registers {
      if used == register and last_use(registers, at, register) is none {
        spots.get(at) is some(first) and is_after(passage.first, first, none, Shift {})
      }
    }
}

// Whether a plan has summed up the nodes before this one, and `count` of this one's sites.
spec fn is_summed_up(
  plan: [List<Passage>],
  flow: Flow,
  spots: [Spot],
  assignment: Assignment,
  reached: Int,
  count: Int,
) -> Bool {
  plan.size == assignment.registers and every register, passages in plan {
    passages.size == flow.nodes.size and every number, node in flow.nodes {
      sums_up(
        passages[number],
        register,
        node.part_of(assignment.of_site),
        node.part_of(spots),
        node.part_of(flow.forced_steps),
        flow.shifts[number],
        if number < reached {
          node.end - node.start
        } else if number == reached {
          count
        } else {
          0
        },
      )
    }
  }
}

// Whether every block gets what it relies on finding in one register, from every jump into it.
pub spec fn is_carried(passages: [Passage], flow: Flow) -> Bool {
  passages.size == flow.nodes.size and every number, passage in passages {
    if passage.entry != unknown {
      number != flow.nodes.size - 1
        and (passage.entry == passage.first or not passage.is_used)
        and every link in flow.nodes[number].predecessors {
          passages.get(link.node)?.exit == passage.entry
        }
    }
  }
}

pub spec fn is_plan(
  plan: [List<Passage>],
  flow: Flow,
  spots: [Spot],
  assignment: Assignment,
) -> Bool {
  is_summed_up(plan, flow, spots, assignment, flow.nodes.size, 0)
    and every passages in plan { is_carried(passages, flow) }
}

spec fn has_same_uses(passages: [Passage], others: [Passage]) -> Bool {
  passages.size == others.size and every number, passage in passages {
    passage.is_used == others[number].is_used
      and passage.can_step == others[number].can_step
      and passage.first == others[number].first
      and passage.last == others[number].last
  }
}
