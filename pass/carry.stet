// Decides which addresses the registers carry from one block into the next.
//
// Left alone, a block loads a register when it first uses it. That load can go if every path into
// the block leaves the address there, by a last step or by a load of its own. This module moves
// loads backward like that, hottest first, wherever they then run less often. Where several
// successors of a branch begin at one address, it also tries moving their loads together. A path
// that doesn't use the register gives way at its branch, if more of them want another address.
//
// A counted address is restated as it moves back past each change of its counter.

part carry_proof

import ./address { Address, Shift, Shifts, Spot, unknown }
import ./code { Step }
import ./flow { Assignment, Flow, Node, has_jump }
import ./groups { Group, are_found_in, find_groups }
import ./passage { Passage }
import ./requests { Requests }
import ./votes { Poll }

// Returns a passage for each register, and in that for each node.
pub fn plan_carries(flow: Flow, spots: [Spot], assignment: Assignment) -> List<List<Passage>> {
  spec fits = assignment.fits(flow) and spots.size == flow.sites.size
  claim if fits { is_plan(result, flow, spots, assignment) }

  var plan = List.filled(assignment.registers, List.filled(flow.nodes.size, Passage {}))
  for number, node in flow.nodes {
    invariant if fits { is_summed_up(plan, flow, spots, assignment, number, 0) }

    for site in node.start..node.end {
      invariant if fits {
        is_summed_up(plan, flow, spots, assignment, number, site - node.start)
      }

      edit passage = plan[assignment.of_site[site]][number]
      if not passage.is_used { passage.first = spots[site].at_start() }
      passage.is_used = true
      passage.can_step = flow.can_step(site)
      passage.last = flow.shifts[number].at_end(spots[site].departure(flow.forced_steps[site]))
    }
  }

  jumps = flow.nodes.sum(node => node.predecessors.size)
  var region = Region { requests: Requests(flow.nodes.size), jumps }
  spec uses = plan
  for edit passages in plan {
    invariant every each, planned in plan {
      is_carried(planned, flow) and has_same_uses(planned, uses[each])
    }

    region.hoist(flow, edit passages)
  }

  plan
}

// The cost of the code that would be written for these addresses and registers.
pub fn price(flow: Flow, spots: [Spot], assignment: Assignment) -> Int {
  var total = 0, latest = List.filled(assignment.registers, -1)
  for node in flow.nodes {
    var loads = 0
    for site in node.start..node.end {
      previous = replace(edit latest[assignment.of_site[site]], site)
      is_free = previous >= node.start
        and spots[previous].leads_to(spots[site], flow.forced_steps[previous])
      loads += Int(not is_free)
    }

    total += loads * node.frequency
  }

  total - plan_carries(flow, spots, assignment).sum(passages => saving(flow, passages))
}

// How many fewer loads of one register run than if each block loaded it for itself.
fn saving(flow: Flow, passages: [Passage]) -> Int {
  var total = 0
  for number, passage in passages { total += passage.saving(flow, number) }
  total
}

// Searches that find nothing could each cross the whole routine. So that the time stays linear,
// they share an allowance of jumps to look at. Each load that's tried adds this many.
const allowance_per_load = 24

// A block, and the address that it would rely on finding.
data Member { node: Int, address: Address }

// Whether a search lets a block on a rare path give way to the other paths out of its branch.
type Manner = yielding | insisting

// How many loads a region would save, and whether any block stayed out of it to give way.
data Growth { gain: Int, gave_way: Bool }

// What an address's loads cost, as its region grows.
data Costs {
  now: Int,
  settled: Int = 0,  // The part of that which can't move.
  best: Int,         // The least that it has been.
}

fn Costs.could_improve(self) -> Bool { @settled < @best }

// The blocks that an address would be carried into, which grow backward from those that use it.
type Region {
  members: List<Member> = [],
  frontier: Heap<(Int, Member)> = Heap(),  // Each block whose load may move, by priority.
  requests: Requests,
  jumps: Int,  // How many the routine has, which each allowance starts from.
  allowance: Int = 0,
  poll: Poll = Poll.new(),
}

// Moves one register's loads. A load that moves can get in the way of a group that would have
// gained more, and the other way around, so this lets each go first.
fn Region.hoist(edit self, flow: Flow, edit passages: List<Passage>) {
  proved require is_carried(passages, flow)
  claim is_carried(passages, flow) and has_same_uses(passages, old passages)

  var gain = @hoist_singly(flow, edit passages)
  branches = find_groups(flow, passages)
  if branches.is_empty() { return }
  gain += @hoist_groups(flow, edit passages, branches)

  var groups_first = passages.map(unmoved)
  var other_gain = @hoist_groups(flow, edit groups_first, branches)
  if other_gain == 0 { return }
  other_gain += @hoist_singly(flow, edit groups_first)
  leads = leads_by_loop(flow, groups_first, passages)
  if other_gain > gain { passages = groups_first }
  if leads.all((_, lead) => lead <= 0) or leads.all((_, lead) => lead >= 0) { return }

  // The loops disagree, so each gets its own way.
  var mixed = passages.map(unmoved)
  early = branches.filter(groups => (leads.get(flow.cycles[groups[0].nodes[0]]) else 0) > 0)
  var mixed_gain = @hoist_groups(flow, edit mixed, early)
  mixed_gain += @hoist_singly(flow, edit mixed)
  mixed_gain += @hoist_groups(flow, edit mixed, branches)
  if mixed_gain > max(gain, other_gain) { passages = mixed }
}

fn unmoved(passage: Passage) -> Passage { Passage { ..passage, entry: unknown, exit: unknown } }

// How much more one plan saves than another, in each outermost loop and outside them all.
fn leads_by_loop(flow: Flow, one: [Passage], other: [Passage]) -> Map<Int?, Int> {
  var leads = Map<Int?, Int>()
  for number, cycle in flow.cycles {
    lead = one[number].saving(flow, number) - other[number].saving(flow, number)
    if lead != 0 { leads.get_or_insert(cycle, 0) += lead }
  }

  leads
}

// Moves each block's first load, if that gains by itself. Returns the total gain.
fn Region.hoist_singly(edit self, flow: Flow, edit passages: [Passage]) -> Int {
  proved require is_carried(passages, flow)
  claim is_carried(passages, flow) and has_same_uses(passages, old passages)

  @allowance = @jumps
  @poll.clear()
  var total = 0, retries = List<Int>()
  for number in flow.hottest_first {
    address = passages[number].wants(flow.shifts[number])
    if address == unknown { continue }

    @allowance += flow.nodes[number].predecessors.size
    if passages[number].entry != unknown { continue }
    growth = @grow(flow, passages, [number], address, :yielding)
    total += growth.gain
    carry_into(flow, edit passages, @members)
    if growth.gave_way and growth.gain == 0 { retries.push(number) }
  }

  // The paths that these gave way to may have been unable to use the branch.
  for number in retries {
    address = passages[number].wants(flow.shifts[number])
    total += @grow(flow, passages, [number], address, :insisting).gain
    carry_into(flow, edit passages, @members)
  }

  total
}

// At each branch, moves the loads of the group that gains most. Returns the total gain.
fn Region.hoist_groups(
  edit self,
  flow: Flow,
  edit passages: [Passage],
  branches: [List<Group>],
) -> Int {
  proved require is_carried(passages, flow)
  proved require every groups in branches { are_found_in(groups, passages) }
  claim is_carried(passages, flow) and has_same_uses(passages, old passages)

  @allowance = @jumps
  @poll.clear()
  var total = 0
  for groups in branches {
    var best_gain = 0, members = List<Member>()
    for group in groups {
      // Lone successors come last, and are only tried as rivals to a group that gains.
      if group.nodes.size == 1 and best_gain == 0 { break }
      if group.frequency <= best_gain { continue }
      gain = @grow(flow, passages, group.nodes, group.address, :yielding).gain
      if gain > best_gain { (best_gain, members) = (gain, @members) }
    }

    total += best_gain
    carry_into(flow, edit passages, members)
  }

  total
}

// Looks for cheaper places for these blocks' first loads, which are all of this address. The best
// region's blocks are left in `members`.
fn Region.grow(
  edit self,
  flow: Flow,
  passages: [Passage],
  targets: [Int],
  address: Address,
  manner: Manner,
) -> Growth {
  proved require passages.size == flow.nodes.size
  proved require every target in targets { could_use(passages, Member { node: target, address }) }
  claim can_all_receive(passages, flow, @members)

  before = @start_from(flow, passages, targets, address)
  var costs = Costs { now: before, best: before }, best_size = 0, gave_way = false
  while costs.could_improve() {
    invariant every member in @members {
      can_receive(passages, flow, member) and has_asked(@requests, flow, member)
    }

    invariant every item in @frontier.items() { could_use(passages, item.1) }
    invariant @keeps_to(address)
    decreases @frontier.size + max(@allowance, 0)

    (_, member) = @frontier.pop(is_hotter) else break
    if not @can_join(flow, passages, member) {
      costs.settled += flow.nodes[member.node].frequency
    } else if manner == :yielding and @gives_way(flow, passages, member) {
      costs.settled += flow.nodes[member.node].frequency
      gave_way = true
    } else {
      @move_load_back(flow, passages, member, edit costs)
      if not costs.could_improve() { break }
      @members.push(member)
      if costs.now < costs.best { (costs.best, best_size) = (costs.now, @members.size) }
    }
  }

  @members.truncate(best_size)
  Growth { gain: before - costs.best, gave_way }
}

// Empties the region, and has those targets that still have their loads join first. Returns what
// the loads cost.
inline fn Region.start_from(
  edit self,
  flow: Flow,
  passages: [Passage],
  targets: [Int],
  address: Address,
) -> Int {
  @members.clear()
  @frontier.clear()
  @requests.clear()

  var cost = 0
  for target in targets {
    if passages[target].entry != unknown { continue }
    @frontier.push((Int.max_value(), Member { node: target, address }), is_hotter)
    @allowance += allowance_per_load
    cost += flow.nodes[target].frequency
  }

  cost
}

// Whether every block that leads to this one could leave its address. Looking at them comes out of
// the allowance.
inline fn Region.can_join(edit self, flow: Flow, passages: [Passage], member: Member) -> Bool {
  Member { node, address } = member

  // Nothing comes before the prologue, and no address can be carried past a set of its counter.
  if node == flow.prologue() or address == unknown { return false }

  predecessors = flow.nodes[node].predecessors
  if predecessors.size > @allowance { return false }
  @allowance -= predecessors.size

  // A block leaves only one address, and an earlier region may have chosen another.
  if not predecessors.all(link => passages[link.node].can_leave(address)) { return false }

  // So may this one, where two paths back to the block change a counter by different amounts.
  not (address.is_counted() and predecessors.any(link => @requests.clashes(link.node, address)))
}

// Takes away a block's load, and asks its predecessors for the address. Each one that can't leave
// it for free gets a load, which may move on if it doesn't use the register. This stops short if
// the costs can no longer improve.
inline fn Region.move_load_back(
  edit self,
  flow: Flow,
  passages: [Passage],
  member: Member,
  edit costs: Costs,
) {
  Node { frequency, predecessors, .. } = flow.nodes[member.node]
  lost = if passages[member.node].is_used { 0 } else { steps_lost(flow, passages, member) }
  costs.now += lost - frequency
  costs.settled += lost

  wanted = member.address
  for at, link in predecessors {
    invariant every item in @frontier.items() { could_use(passages, item.1) }
    invariant every each in @members { has_asked(@requests, flow, each) }
    invariant every done in 0..at { @requests.has(predecessors[done].node, wanted) }

    (node, passage) = (link.node, passages[link.node])
    was_asked = @requests.add(node, wanted)
    is_free = (passage.exit == wanted) | passage.steps_to(wanted)
    if was_asked | is_free { continue }

    added = flow.nodes[node].frequency
    costs.now += added
    if passage.is_used {
      costs.settled += added
      if not costs.could_improve() { return }
    } else {
      earlier = Member { node, address: flow.shifts[node].backward(wanted) }
      @frontier.push((added, earlier), is_hotter)
    }
  }
}

// A branch can leave only one address, so a block on one of its rarer paths may have to keep its
// load. The way out of a loop always waits for the loop's own loads. A block that doesn't use the
// register waits if more of the paths want another address than it does.
fn Region.gives_way(edit self, flow: Flow, passages: [Passage], member: Member) -> Bool {
  Node { frequency, predecessors, .. } = flow.nodes[member.node]
  for link in predecessors {
    if 2 * frequency >= flow.nodes[link.node].frequency { continue }
    if flow.cycles[link.node] is some(cycle) and flow.cycles[member.node] != cycle { return true }
    if passages[member.node].is_used { continue }

    winner = @poll.winner(flow, passages, @requests, link.node)
    if winner.address != member.address and winner.weight > frequency { return true }
  }

  false
}

// How often a free step into the other arm of an if would be lost, if a block relied on its
// address.
fn steps_lost(flow: Flow, passages: [Passage], member: Member) -> Int {
  var total = 0
  for link in flow.nodes[member.node].predecessors {
    [one, other] = flow.nodes[link.node].successors else continue
    arm = if one.node == member.node { other.node } else { one.node }
    (branch, first) = (passages[link.node], passages[arm].first)
    is_free =
      branch.exit == unknown and branch.steps_to(first) and flow.nodes[arm].predecessors.size == 1
    if is_free and first != member.address { total += flow.nodes[arm].frequency }
  }

  total
}

// Has these blocks rely on their addresses, and has every block that leads to one of them leave it.
fn carry_into(flow: Flow, edit passages: [Passage], members: [Member]) {
  proved require is_carried(passages, flow) and can_all_receive(passages, flow, members)
  claim is_carried(passages, flow) and has_same_uses(passages, old passages)

  for member in members {
    predecessors = flow.nodes[member.node].predecessors
    for at, link in predecessors {
      // The exits are set before the entry, so that no block ever relies on one that's missing.
      invariant is_carried(passages, flow) and has_same_uses(passages, old passages)
      invariant can_all_receive(passages, flow, members)
      invariant every done in 0..at {
        passages.get(predecessors[done].node)?.exit == member.address
      }

      passages[link.node].exit = member.address
    }

    passages[member.node].entry = member.address
  }
}

fn is_hotter(a: (Int, Member), b: (Int, Member)) -> Bool { a.0 > b.0 }
