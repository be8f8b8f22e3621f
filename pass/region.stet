// Finds the cheapest place for a load, by moving it backward from the blocks that need it.
//
// A block that joins the region relies on finding the address in the register, so its load passes
// to the blocks that lead to it. The hottest load moves first, and the cheapest region is kept.

part region_proof

import ./address { Address, unknown }
import ./flow { Flow, Node, has_jump }
import ./passage { Passage }
import ./requests { Requests }
import ./votes { Poll }

// Searches that find nothing could each cross the whole routine. So that the time stays linear,
// they share an allowance of jumps to look at. Each load that's tried adds this many.
const allowance_per_load = 24

// A block, and the address that it would rely on finding.
pub data Member { node: Int, address: Address }

// Whether a search lets a block on a rare path give way to the other paths out of its branch.
pub type Manner = yielding | insisting

// How many loads a region would save, and whether any block stayed out of it to give way.
pub data Growth { gain: Int, gave_way: Bool }

// What an address's loads cost, as its region grows.
data Costs {
  now: Int,
  settled: Int = 0,  // The part of that which can't move.
  best: Int,         // The least that it has been.
}

fn Costs.could_improve(self) -> Bool { @settled < @best }

// The blocks that an address would be carried into, which grow backward from those that use it.
pub type Region {
  pub readonly members: List<Member> = [],
  frontier: Heap<(Int, Member)> = Heap(),  // Each block whose load may move, by priority.
  requests: Requests,
  first_allowance: Int,
  allowance: Int = 0,
  poll: Poll = Poll.new(),
}

pub fn Region.new(flow: Flow, first_allowance: Int) -> Region {
  Region { requests: Requests(flow.nodes.size), first_allowance }
}

// Begins a series of searches, which share one allowance and one count of each branch's votes.
pub fn Region.begin_sweep(edit self) {
  @allowance = @first_allowance
  @poll.clear()
}

pub fn Region.add_allowance(edit self, jumps: Int) { @allowance += jumps }

// Looks for cheaper places for these blocks' first loads, which are all of this address. The best
// region's blocks are left in `members`.
pub fn Region.grow(
  edit self,
  flow: Flow,
  passages: [Passage],
  targets: [Int],
  address: Address,
  manner: Manner,
) -> Growth {
  proved require passages.size == flow.nodes.size
  proved require every target in targets { could_use(passages, Member { node: target, address }) }
  claim can_all_receive(passages, flow, @members)

  before = @start_from(flow, passages, targets, address)
  var costs = Costs { now: before, best: before }, best_size = 0, gave_way = false
  while costs.could_improve() {
    invariant every member in @members {
      can_receive(passages, flow, member) and has_asked(@requests, flow, member)
    }

    invariant every item in @frontier.items() { could_use(passages, item.1) }
    invariant @keeps_to(address)
    decreases @frontier.size + max(@allowance, 0)

    (_, member) = @frontier.pop(is_hotter) else break
    if not @can_join(flow, passages, member) {
      costs.settled += flow.nodes[member.node].frequency
    } else if manner == :yielding and @gives_way(flow, passages, member) {
      costs.settled += flow.nodes[member.node].frequency
      gave_way = true
    } else {
      @move_load_back(flow, passages, member, edit costs)
      if not costs.could_improve() { break }
      @members.push(member)
      if costs.now < costs.best { (costs.best, best_size) = (costs.now, @members.size) }
    }
  }

  @members.truncate(best_size)
  Growth { gain: before - costs.best, gave_way }
}

// Empties the region, and has those targets that still have their loads join first. Returns what
// the loads cost.
inline fn Region.start_from(
  edit self,
  flow: Flow,
  passages: [Passage],
  targets: [Int],
  address: Address,
) -> Int {
  @members.clear()
  @frontier.clear()
  @requests.clear()

  var cost = 0
  for target in targets {
    if passages[target].entry != unknown { continue }
    @frontier.push((Int.max_value(), Member { node: target, address }), is_hotter)
    @allowance += allowance_per_load
    cost += flow.nodes[target].frequency
  }

  cost
}

// Whether every block that leads to this one could leave its address. Looking at them comes out of
// the allowance.
inline fn Region.can_join(edit self, flow: Flow, passages: [Passage], member: Member) -> Bool {
  Member { node, address } = member

  // Nothing comes before the prologue, and no address can be carried past a set of its counter.
  if node == flow.prologue() or address == unknown { return false }

  predecessors = flow.nodes[node].predecessors
  if predecessors.size > @allowance { return false }
  @allowance -= predecessors.size

  // A block leaves only one address, and an earlier region may have chosen another.
  if not predecessors.all(link => passages[link.node].can_leave(address)) { return false }

  // So may this one, where two paths back to the block change a counter by different amounts.
  not (address.is_counted() and predecessors.any(link => @requests.clashes(link.node, address)))
}

// Takes away a block's load, and asks its predecessors for the address. Each one that can't leave
// it for free gets a load, which may move on if it doesn't use the register. This stops short if
// the costs can no longer improve.
inline fn Region.move_load_back(
  edit self,
  flow: Flow,
  passages: [Passage],
  member: Member,
  edit costs: Costs,
) {
  proved require every item in @frontier.items() { could_use(passages, item.1) }
  proved require every each in @members {
    has_asked(@requests, flow, each) and agree(flow, each, member)
  }

  Node { frequency, predecessors, .. } = flow.nodes[member.node]
  lost = if passages[member.node].is_used { 0 } else { steps_lost(flow, passages, member) }
  costs.now += lost - frequency
  costs.settled += lost

  wanted = member.address
  for at, link in predecessors {
    invariant every each in @members { has_asked(@requests, flow, each) }
    invariant every done in 0..at { @requests.has(predecessors[done].node, wanted) }

    (node, passage) = (link.node, passages[link.node])
    was_asked = @requests.add(node, wanted)
    is_free = (passage.exit == wanted) | passage.steps_to(wanted)
    if was_asked | is_free { continue }

    added = flow.nodes[node].frequency
    costs.now += added
    if passage.is_used {
      costs.settled += added
      if not costs.could_improve() { return }
    } else {
      earlier = Member { node, address: flow.shifts[node].backward(wanted) }
      @frontier.push((added, earlier), is_hotter)
    }
  }
}

// A branch can leave only one address, so a block on one of its rarer paths may have to keep its
// load. The way out of a loop always waits for the loop's own loads. A block that doesn't use the
// register waits if more of the paths want another address than it does.
fn Region.gives_way(edit self, flow: Flow, passages: [Passage], member: Member) -> Bool {
  Node { frequency, predecessors, .. } = flow.nodes[member.node]
  for link in predecessors {
    if 2 * frequency >= flow.nodes[link.node].frequency { continue }
    if flow.cycles[link.node] is some(cycle) and flow.cycles[member.node] != cycle { return true }
    if passages[member.node].is_used { continue }

    winner = @poll.winner(flow, passages, @requests, link.node)
    if winner.address != member.address and winner.weight > frequency { return true }
  }

  false
}

// How often a free step into the other arm of an if would be lost, if a block relied on its
// address.
fn steps_lost(flow: Flow, passages: [Passage], member: Member) -> Int {
  var total = 0
  for link in flow.nodes[member.node].predecessors {
    [one, other] = flow.nodes[link.node].successors else continue
    arm = if one.node == member.node { other.node } else { one.node }
    (branch, first) = (passages[link.node], passages[arm].first)
    is_free =
      branch.exit == unknown and branch.steps_to(first) and flow.nodes[arm].predecessors.size == 1
    if is_free and first != member.address { total += flow.nodes[arm].frequency }
  }

  total
}

fn is_hotter(a: (Int, Member), b: (Int, Member)) -> Bool { a.0 > b.0 }
