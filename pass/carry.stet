// Decides which addresses the registers carry from one block into the next.
//
// Left alone, a block loads a register when it first uses it. That load can go if every path into
// the block leaves the address there, by a last step or by a load of its own. This module moves
// loads backward like that, hottest first, wherever they then run less often. Where several
// successors of a branch begin at one address, it also tries moving their loads together. A path
// that doesn't use the register gives way at its branch, if more of them want another address.
//
// A counted address is restated as it moves back past each change of its counter.

part carry_proof

import ./address { Address, Shift, Shifts, Spot, unknown }
import ./code { Step }
import ./flow { Assignment, Flow, Node, has_jump }
import ./groups { Group, are_found_in, find_groups }
import ./passage { Passage }
import ./requests { Requests }
import ./votes { Poll }

// Returns a passage for each register, and in that for each node.
pub fn plan_carries(flow: Flow, spots: [Spot], assignment: Assignment) -> List<List<Passage>> {
  spec fits = assignment.fits(flow) and spots.size == flow.sites.size
  claim if fits { is_plan(result, flow, spots, assignment) }

  var plan = List.filled(assignment.registers, List.filled(flow.nodes.size, Passage {}))
  for number, node in flow.nodes {
    invariant if fits { is_summed_up(plan, flow, spots, assignment, number, 0) }

    for site in node.start..node.end {
      invariant if fits {
        is_summed_up(plan, flow, spots, assignment, number, site - node.start)
      }

      edit passage = plan[assignment.of_site[site]][number]
      if not passage.is_used { passage.first = spots[site].at_start() }
      passage.is_used = true
      passage.can_step = flow.can_step(site)
      passage.last = flow.shifts[number].at_end(spots[site].departure(flow.forced_steps[site]))
    }
  }

  jumps = flow.nodes.sum(node => node.predecessors.size)
  var region = Region { requests: Requests(flow.nodes.size), jumps }
  spec uses = plan
  for edit passages in plan {
    invariant every each, planned in plan {
      is_carried(planned, flow) and has_same_uses(planned, uses[each])
    }

    region.hoist(flow, edit passages)
  }

  plan
}

// The cost of the code that would be written for these addresses and registers.
pub fn price(flow: Flow, spots: [Spot], assignment: Assignment) -> Int {
  var total = 0, latest = List.filled(assignment.registers, -1)
  for node in flow.nodes {
    var loads = 0
    for site in node.start..node.end {
      previous = replace(edit latest[assignment.of_site[site]], site)
      is_free = previous >= node.start
        and spots[previous].leads_to(spots[site], flow.forced_steps[previous])
      loads += Int(not is_free)
    }

    total += loads * node.frequency
  }

  total - plan_carries(flow, spots, assignment).sum(passages => saving(flow, passages))
}

// How many fewer loads of one register run than if each block loaded it for itself.
fn saving(flow: Flow, passages: [Passage]) -> Int {
  var total = 0
  for number, passage in passages { total += passage.saving(flow, number) }
  total
}

// Searches that find nothing could each cross the whole routine. So that the time stays linear,
// they share an allowance of jumps to look at. Each load that's tried adds this many.
const allowance_per_load = 24

// A block, and the address that it would rely on finding.
data Member { node: Int, address: Address }

// The blocks that an address would be carried into, which grow backward from those that use it.
type Region {
  members: List<Member> = [],
  frontier: Heap<(Int, Member)> = Heap(),  // Each block that could join, after its priority.
  requests: Requests,
  jumps: Int,  // How many the routine has, which each allowance starts from.
  allowance: Int = 0,
  poll: Poll = Poll.new(),
  may_give_way: Bool = true,
  gave_way: Bool = false,  // Whether any block did in the latest search.
}

// Moves one register's loads. A load that moves can get in the way of a group that would have
// gained more, and the other way around, so this lets each go first.
fn Region.hoist(edit self, flow: Flow, edit passages: List<Passage>) {
  proved require is_carried(passages, flow)
  claim is_carried(passages, flow) and has_same_uses(passages, old passages)

  var gain = @hoist_singly(flow, edit passages)
  branches = find_groups(flow, passages)
  if branches.is_empty() { return }
  gain += @hoist_groups(flow, edit passages, branches)

  var groups_first = passages.map(unmoved)
  var other_gain = @hoist_groups(flow, edit groups_first, branches)
  if other_gain == 0 { return }
  other_gain += @hoist_singly(flow, edit groups_first)
  leads = leads_by_loop(flow, groups_first, passages)
  if other_gain > gain { passages = groups_first }
  if leads.all((_, lead) => lead <= 0) or leads.all((_, lead) => lead >= 0) { return }

  // The loops disagree, so each gets its own way.
  var mixed = passages.map(unmoved)
  early = branches.filter(groups => (leads.get(flow.cycles[groups[0].nodes[0]]) else 0) > 0)
  var mixed_gain = @hoist_groups(flow, edit mixed, early)
  mixed_gain += @hoist_singly(flow, edit mixed)
  mixed_gain += @hoist_groups(flow, edit mixed, branches)
  if mixed_gain > max(gain, other_gain) { passages = mixed }
}

fn unmoved(passage: Passage) -> Passage { Passage { ..passage, entry: unknown, exit: unknown } }

// How much more one plan saves than another, in each outermost loop and outside them all.
fn leads_by_loop(flow: Flow, one: [Passage], other: [Passage]) -> Map<Int?, Int> {
  var leads = Map<Int?, Int>()
  for number, cycle in flow.cycles {
    lead = one[number].saving(flow, number) - other[number].saving(flow, number)
    if lead != 0 { leads.get_or_insert(cycle, 0) += lead }
  }

  leads
}

// Moves each block's first load, if that gains by itself. Returns the total gain.
fn Region.hoist_singly(edit self, flow: Flow, edit passages: [Passage]) -> Int {
  proved require is_carried(passages, flow)
  claim is_carried(passages, flow) and has_same_uses(passages, old passages)

  @allowance = @jumps
  @poll.clear()
  var total = 0, retries = List<Int>()
  for number in flow.hottest_first {
    address = passages[number].wants(flow.shifts[number])
    if address == unknown { continue }

    @allowance += flow.nodes[number].predecessors.size
    if passages[number].entry != unknown { continue }
    total += @grow(flow, passages, [number], address)
    carry_into(flow, edit passages, @members)
    if @gave_way and @members.is_empty() { retries.push(number) }
  }

  // The paths that these gave way to may have been unable to use the branch.
  @may_give_way = false
  for number in retries {
    total += @grow(flow, passages, [number], passages[number].wants(flow.shifts[number]))
    carry_into(flow, edit passages, @members)
  }

  @may_give_way = true
  total
}

// At each branch, moves the loads of the group that gains most. Returns the total gain.
fn Region.hoist_groups(
  edit self,
  flow: Flow,
  edit passages: [Passage],
  branches: [List<Group>],
) -> Int {
  proved require is_carried(passages, flow)
  proved require every groups in branches { are_found_in(groups, passages) }
  claim is_carried(passages, flow) and has_same_uses(passages, old passages)

  @allowance = @jumps
  @poll.clear()
  var total = 0
  for groups in branches {
    var best_gain = 0, members = List<Member>()
    for group in groups {
      // Lone successors come last, and are only tried as rivals to a group that gains.
      if group.nodes.size == 1 and best_gain == 0 { break }
      if group.frequency <= best_gain { continue }
      gain = @grow(flow, passages, group.nodes, group.address)
      if gain > best_gain { (best_gain, members) = (gain, @members) }
    }

    total += best_gain
    carry_into(flow, edit passages, members)
  }

  total
}

// Looks for cheaper places for these blocks' first loads, which are all of this address. Returns
// what the best would save, and leaves its blocks in `members`.
fn Region.grow(
  edit self,
  flow: Flow,
  passages: [Passage],
  targets: [Int],
  address: Address,
) -> Int {
  proved require passages.size == flow.nodes.size
  proved require every target in targets { could_use(passages, Member { node: target, address }) }
  claim can_all_receive(passages, flow, @members)

  @members.clear()
  @frontier.clear()
  @requests.clear()
  @gave_way = false

  // Each block on the frontier has a load, for now. The targets join first, and then the hottest.
  var cost = 0
  for target in targets {
    if passages[target].entry != unknown { continue }
    @frontier.push((Int.max_value(), Member { node: target, address }), is_hotter)
    @allowance += allowance_per_load
    cost += flow.nodes[target].frequency
  }

  // `settled` counts the loads that can't move.
  unmoved_cost = cost
  var settled = 0, best_cost = cost, best_size = 0
  while settled < best_cost {
    invariant every member in @members {
      can_receive(passages, flow, member) and has_asked(@requests, flow, member)
    }

    invariant every item in @frontier.items() { could_use(passages, item.1) }
    invariant @stays_at_if_fixed(address)
    decreases @frontier.size + max(@allowance, 0)

    (_, member) = @frontier.pop(is_hotter) else break
    Node { frequency, predecessors, .. } = flow.nodes[member.node]
    wanted = member.address
    can_join = member.node != flow.prologue()
      and wanted != unknown
      and @spend(predecessors.size)
      and predecessors.all(link => passages[link.node].can_leave(wanted))
      and not (address.is_counted()
        and predecessors.any(link => @requests.clashes(link.node, wanted)))
      and not @gives_way(flow, passages, member)

    if not can_join {
      settled += frequency
      continue
    }

    lost = if passages[member.node].is_used { 0 } else { steps_lost(flow, passages, member) }
    cost += lost - frequency
    settled += lost
    for at, link in predecessors {
      invariant every item in @frontier.items() { could_use(passages, item.1) }
      invariant every each in @members { has_asked(@requests, flow, each) }

      invariant every done in 0..at { @requests.has(predecessors[done].node, wanted) }

      node = link.node
      passage = passages[node]
      was_asked = @requests.add(node, wanted)
      is_free = (passage.exit == wanted) | passage.steps_to(wanted)
      if was_asked | is_free { continue }

      added = flow.nodes[node].frequency
      cost += added
      if passage.is_used {
        settled += added
        if settled >= best_cost { break }
      } else {
        @frontier.push(
          (added, Member { node, address: flow.shifts[node].backward(wanted) }),
          is_hotter,
        )
      }
    }

    if settled >= best_cost { break }
    @members.push(member)
    if cost < best_cost { (best_cost, best_size) = (cost, @members.size) }
  }

  @members.truncate(best_size)
  unmoved_cost - best_cost
}

// A branch can leave only one address, so a block on one of its rarer paths may have to keep its
// load. The way out of a loop always waits for the loop's own loads. A block that doesn't use the
// register waits if more of the paths want another address than it does.
fn Region.gives_way(edit self, flow: Flow, passages: [Passage], member: Member) -> Bool {
  if not @may_give_way { return false }

  Node { frequency, predecessors, .. } = flow.nodes[member.node]
  for link in predecessors {
    if 2 * frequency >= flow.nodes[link.node].frequency { continue }

    var waits = flow.cycles[link.node] is some(cycle) and flow.cycles[member.node] != cycle
    if not waits and not passages[member.node].is_used {
      winner = @poll.winner(flow, passages, @requests, link.node)
      waits = winner.address != member.address and winner.weight > frequency
    }

    if waits {
      @gave_way = true
      return true
    }
  }

  false
}

// How often a free step into the other arm of an if would be lost, if a block relied on its
// address.
fn steps_lost(flow: Flow, passages: [Passage], member: Member) -> Int {
  var total = 0
  for link in flow.nodes[member.node].predecessors {
    [one, other] = flow.nodes[link.node].successors else continue
    arm = if one.node == member.node { other.node } else { one.node }
    (branch, first) = (passages[link.node], passages[arm].first)
    is_free =
      branch.exit == unknown and branch.steps_to(first) and flow.nodes[arm].predecessors.size == 1
    if is_free and first != member.address { total += flow.nodes[arm].frequency }
  }

  total
}

// Has these blocks rely on their addresses, and has every block that leads to one of them leave it.
fn carry_into(flow: Flow, edit passages: [Passage], members: [Member]) {
  proved require is_carried(passages, flow) and can_all_receive(passages, flow, members)
  claim is_carried(passages, flow) and has_same_uses(passages, old passages)

  for member in members {
    predecessors = flow.nodes[member.node].predecessors
    for at, link in predecessors {
      // The exits are set before the entry, so that no block ever relies on one that's missing.
      invariant is_carried(passages, flow) and has_same_uses(passages, old passages)
      invariant can_all_receive(passages, flow, members)
      invariant every done in 0..at {
        passages.get(predecessors[done].node)?.exit == member.address
      }

      passages[link.node].exit = member.address
    }

    passages[member.node].entry = member.address
  }
}

// Takes this many jumps from the allowance, or returns false if it has too few.
fn Region.spend(edit self, jumps: Int) -> Bool {
  if jumps > @allowance { return false }
  @allowance -= jumps
  true
}

fn is_hotter(a: (Int, Member), b: (Int, Member)) -> Bool { a.0 > b.0 }
