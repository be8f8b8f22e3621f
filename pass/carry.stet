// Decides which addresses the registers carry from one block into the next.
//
// Left alone, a block loads a register when it first uses it. That load can go if every path into
// the block leaves the address there, by a last step or by a load of its own. This module moves
// loads backward like that, hottest first, wherever they then run less often. Where several
// successors of a branch begin at one address, it also tries moving their loads together. A path
// that doesn't use the register gives way at its branch, if more of them want another address.
//
// A counted address is restated as it moves back past each change of its counter.

part carry_proof

import ./address { Address, Shift, Shifts, Spot, unknown }
import ./code { Step }
import ./flow { Assignment, Flow }
import ./groups { Group, are_found_in, find_groups }
import ./passage { Passage }
import ./region { Member, Region, can_all_receive }

// Returns a passage for each register, and in that for each node.
pub fn plan_carries(flow: Flow, spots: [Spot], assignment: Assignment) -> List<List<Passage>> {
  spec fits = assignment.fits(flow) and spots.size == flow.sites.size
  claim if fits { is_plan(result, flow, spots, assignment) }

  var plan = List.filled(assignment.registers, List.filled(flow.nodes.size, Passage {}))
  for number, node in flow.nodes {
    invariant if fits { is_summed_up(plan, flow, spots, assignment, number, 0) }

    for site in node.start..node.end {
      invariant if fits {
        is_summed_up(plan, flow, spots, assignment, number, site - node.start)
      }

      edit passage = plan[assignment.of_site[site]][number]
      if not passage.is_used { passage.first = spots[site].at_start() }
      passage.is_used = true
      passage.can_step = flow.can_step(site)
      passage.last = flow.shifts[number].at_end(spots[site].departure(flow.forced_steps[site]))
    }
  }

  jumps = flow.nodes.sum(node => node.predecessors.size)
  var region = Region(flow, first_allowance: jumps)
  spec uses = plan
  for edit passages in plan {
    invariant every each, planned in plan {
      is_carried(planned, flow) and has_same_uses(planned, uses[each])
    }

    hoist(edit region, flow, edit passages)
  }

  plan
}

// The cost of the code that would be written for these addresses and registers.
pub fn price(flow: Flow, spots: [Spot], assignment: Assignment) -> Int {
  var total = 0, latest = List.filled(assignment.registers, -1)
  for node in flow.nodes {
    var loads = 0
    for site in node.start..node.end {
      previous = replace(edit latest[assignment.of_site[site]], site)
      is_free = previous >= node.start
        and spots[previous].leads_to(spots[site], flow.forced_steps[previous])
      loads += Int(not is_free)
    }

    total += loads * node.frequency
  }

  total - plan_carries(flow, spots, assignment).sum(passages => saving(flow, passages))
}

// How many fewer loads of one register run than if each block loaded it for itself.
fn saving(flow: Flow, passages: [Passage]) -> Int {
  var total = 0
  for number, passage in passages { total += passage.saving(flow, number) }
  total
}

// Moves one register's loads. A load that moves can get in the way of a group that would have
// gained more, and the other way around. So this makes up to three attempts, and keeps the earliest
// that gains most: single loads first, groups first, and the better of those for each loop.
fn hoist(edit region: Region, flow: Flow, edit passages: List<Passage>) {
  proved require is_carried(passages, flow)
  claim is_carried(passages, flow) and has_same_uses(passages, old passages)

  var gain = hoist_singly(edit region, flow, edit passages)
  branches = find_groups(flow, passages)
  if branches.is_empty() { return }
  gain += hoist_groups(edit region, flow, edit passages, branches)

  groups_first = try_groups_first(edit region, flow, passages, branches) else return
  mixed = try_mixed(edit region, flow, passages, groups_first.passages, branches)
  if groups_first.gain > gain {
    (passages, gain) = (groups_first.passages, groups_first.gain)
  }

  if take mixed is some(attempt) and attempt.gain > gain { passages = attempt.passages }
}

// A register's passages once its loads have moved, and how many loads that saves.
data Attempt { passages: List<Passage>, gain: Int }

// Returns none if no group gains by going first.
fn try_groups_first(
  edit region: Region,
  flow: Flow,
  singles_first: [Passage],
  branches: [List<Group>],
) -> Attempt? {
  proved require is_carried(singles_first, flow)
  proved require every groups in branches { are_found_in(groups, singles_first) }
  claim if result is some(attempt) {
    is_carried(attempt.passages, flow) and has_same_uses(attempt.passages, singles_first)
  }

  var passages = singles_first.map(unmoved)
  var gain = hoist_groups(edit region, flow, edit passages, branches)
  if gain == 0 { return none }
  gain += hoist_singly(edit region, flow, edit passages)
  Attempt { passages, gain }
}

// Lets the groups go first in just those loops where that did better. Returns none if the loops
// agree on which should go first.
fn try_mixed(
  edit region: Region,
  flow: Flow,
  singles_first: [Passage],
  groups_first: [Passage],
  branches: [List<Group>],
) -> Attempt? {
  proved require is_carried(singles_first, flow)
  proved require every groups in branches { are_found_in(groups, singles_first) }
  claim if result is some(attempt) {
    is_carried(attempt.passages, flow) and has_same_uses(attempt.passages, singles_first)
  }

  leads = leads_by_loop(flow, groups_first, singles_first)
  if leads.all((_, lead) => lead <= 0) or leads.all((_, lead) => lead >= 0) { return none }

  early = branches.filter(groups => (leads.get(flow.cycles[groups[0].nodes[0]]) else 0) > 0)
  var passages = singles_first.map(unmoved)
  var gain = hoist_groups(edit region, flow, edit passages, early)
  gain += hoist_singly(edit region, flow, edit passages)
  gain += hoist_groups(edit region, flow, edit passages, branches)
  Attempt { passages, gain }
}

fn unmoved(passage: Passage) -> Passage { Passage { ..passage, entry: unknown, exit: unknown } }

// How much more one plan saves than another, in each outermost loop and outside them all.
fn leads_by_loop(flow: Flow, one: [Passage], other: [Passage]) -> Map<Int?, Int> {
  var leads = Map<Int?, Int>()
  for number, cycle in flow.cycles {
    lead = one[number].saving(flow, number) - other[number].saving(flow, number)
    if lead != 0 { leads.get_or_insert(cycle, 0) += lead }
  }

  leads
}

// Moves each block's first load, if that gains by itself. Returns the total gain.
fn hoist_singly(edit region: Region, flow: Flow, edit passages: [Passage]) -> Int {
  proved require is_carried(passages, flow)
  claim is_carried(passages, flow) and has_same_uses(passages, old passages)

  region.begin_sweep()
  var total = 0, retries = List<Int>()
  for number in flow.hottest_first {
    address = passages[number].wants(flow.shifts[number])
    if address == unknown { continue }

    region.add_allowance(flow.nodes[number].predecessors.size)
    if passages[number].entry != unknown { continue }
    growth = region.grow(flow, passages, [number], address, :yielding)
    total += growth.gain
    carry_into(flow, edit passages, region.members)
    if growth.gave_way and growth.gain == 0 { retries.push(number) }
  }

  // The paths that these gave way to may have been unable to use the branch.
  for number in retries {
    address = passages[number].wants(flow.shifts[number])
    total += region.grow(flow, passages, [number], address, :insisting).gain
    carry_into(flow, edit passages, region.members)
  }

  total
}

// At each branch, moves the loads of the group that gains most. Returns the total gain.
fn hoist_groups(
  edit region: Region,
  flow: Flow,
  edit passages: [Passage],
  branches: [List<Group>],
) -> Int {
  proved require is_carried(passages, flow)
  proved require every groups in branches { are_found_in(groups, passages) }
  claim is_carried(passages, flow) and has_same_uses(passages, old passages)

  region.begin_sweep()
  var total = 0
  for groups in branches {
    var best_gain = 0, members = List<Member>()
    for group in groups {
      // Lone successors come last, and are only tried as rivals to a group that gains.
      if group.nodes.size == 1 and best_gain == 0 { break }
      if group.frequency <= best_gain { continue }
      gain = region.grow(flow, passages, group.nodes, group.address, :yielding).gain
      if gain > best_gain { (best_gain, members) = (gain, region.members) }
    }

    total += best_gain
    carry_into(flow, edit passages, members)
  }

  total
}

// Has these blocks rely on their addresses, and has every block that leads to one of them leave it.
fn carry_into(flow: Flow, edit passages: [Passage], members: [Member]) {
  proved require is_carried(passages, flow) and can_all_receive(passages, flow, members)
  claim is_carried(passages, flow) and has_same_uses(passages, old passages)

  for member in members {
    predecessors = flow.nodes[member.node].predecessors
    for at, link in predecessors {
      // The exits are set before the entry, so that no block ever relies on one that's missing.
      invariant is_carried(passages, flow) and has_same_uses(passages, old passages)
      invariant can_all_receive(passages, flow, members)
      invariant every done in 0..at {
        passages.get(predecessors[done].node)?.exit == member.address
      }

      passages[link.node].exit = member.address
    }

    passages[member.node].entry = member.address
  }
}
