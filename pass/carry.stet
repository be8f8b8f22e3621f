// Decides which addresses the registers carry from one block into the next.
//
// Left alone, a block loads a register when it first uses it. That load can go if every path into
// the block leaves the address there, by a last step or by a load of its own. This module moves
// loads backward like that, hottest first, wherever they then run less often.

part carry_proof

import ./flow { Assignment, Flow, Node, is_near, nowhere }

// What one register does in one block.
pub data Passage {
  is_used: Bool = false,
  first: Int = nowhere,  // The addresses of the register's first and last sites in the block.
  last: Int = nowhere,
  entry: Int = nowhere,  // What the block relies on finding in the register, or nowhere.
  exit: Int = nowhere,   // What the block has to leave in it, or nowhere.
}

// Whether the block has to end with a load, in order to leave this address in the register.
pub fn Passage.needs_preload(self, address: Int) -> Bool {
  address != nowhere and if @is_used { not is_near(@last, address) } else { @entry != address }
}

// A block that branches can leave only one address in the register.
fn Passage.can_leave(self, address: Int) -> Bool { @exit == nowhere or @exit == address }

// Returns a passage for each register, and in that for each node.
pub fn plan_carries(flow: Flow, addresses: [Int], assignment: Assignment) -> List<List<Passage>> {
  spec fits = assignment.fits(flow) and addresses.size == flow.sites.size
  claim if fits { is_plan(result, flow, addresses, assignment) }

  var plan = List.filled(assignment.registers, List.filled(flow.nodes.size, Passage {}))
  for number, node in flow.nodes {
    invariant if fits { is_summed_up(plan, flow, addresses, assignment, number, 0) }

    for site in node.start..node.end {
      invariant if fits {
        is_summed_up(plan, flow, addresses, assignment, number, site - node.start)
      }

      edit passage = plan[assignment.of_site[site]][number]
      if not passage.is_used { passage.first = addresses[site] }
      passage.is_used = true
      passage.last = addresses[site]
    }
  }

  var region = Region { marks: List.filled(flow.nodes.size, 0) }
  jumps = flow.nodes.sum(node => node.predecessors.size)
  spec uses = plan
  for edit passages in plan {
    invariant every each, planned in plan {
      is_carried(planned, flow) and has_same_uses(planned, uses[each])
    }

    region.allowance = jumps
    for number in flow.hottest_first {
      if passages[number].first != nowhere { region.hoist(flow, edit passages, number) }
    }
  }

  plan
}

// The cost of the code that would be written for these addresses and registers.
pub fn price(flow: Flow, addresses: [Int], assignment: Assignment) -> Int {
  var total = 0, latest = List.filled(assignment.registers, nowhere)
  for node in flow.nodes {
    var loads = 0
    latest.fill(nowhere)
    for site in node.start..node.end {
      loads += Int(
        not is_near(
          replace(edit latest[assignment.of_site[site]], addresses[site]),
          addresses[site],
        )
      )
    }

    total += loads * node.frequency
  }

  for passages in plan_carries(flow, addresses, assignment) {
    for number, passage in passages {
      is_carried_in = passage.is_used and passage.entry != nowhere
      change = Int(passage.needs_preload(passage.exit)) - Int(is_carried_in)
      total += change * flow.nodes[number].frequency
    }
  }

  total
}

// Searches that find nothing could each cross the whole routine. So that the time stays linear,
// they share an allowance of jumps to look at. Each adds the jumps into its own block, and this
// many more.
const allowance_per_load = 24

// The blocks that an address would be carried into, which grow backward from the one that uses it.
type Region {
  members: List<Int> = [],
  frontier: Heap<(Int, Int)> = Heap(),  // Each block that could join, after its frequency.
  marks: List<Int>,  // The latest search that counted each block as a predecessor.
  search: Int = 0,
  allowance: Int = 0,
}

// Moves a block's first load to the cheapest places that it can find, if any are cheaper.
fn Region.hoist(edit self, flow: Flow, edit passages: [Passage], target: Int) {
  proved require is_carried(passages, flow) and passages.get(target)?.first != nowhere
  claim is_carried(passages, flow) and has_same_uses(passages, old passages)

  address = passages[target].first
  @members.clear()
  @frontier.clear()
  @frontier.push((flow.nodes[target].frequency, target), is_hotter)
  @search += 1
  @allowance += flow.nodes[target].predecessors.size + allowance_per_load

  // Each block on the frontier has a load, for now. `settled` counts those that can't move.
  var cost = flow.nodes[target].frequency, settled = 0, best_cost = cost, best_size = 0
  while settled < best_cost {
    invariant every member in @members { can_receive(passages, flow, member, address) }
    invariant every item in @frontier.items() { could_use(passages, item.1, address) }
    decreases @frontier.size + max(@allowance, 0)

    (frequency, number) = @frontier.pop(is_hotter) else break
    predecessors = flow.nodes[number].predecessors
    can_join = number != flow.prologue()
      and @spend(predecessors.size)
      and predecessors.all(link => passages[link.node].can_leave(address))

    if not can_join {
      settled += frequency
      continue
    }

    @members.push(number)
    cost -= frequency
    for link in predecessors {
      invariant every item in @frontier.items() { could_use(passages, item.1, address) }

      predecessor = link.node
      passage = passages[predecessor]
      is_counted = replace(edit @marks[predecessor], @search) == @search
      if is_counted or passage.exit == address or not passage.needs_preload(address) { continue }

      added = flow.nodes[predecessor].frequency
      cost += added
      if passage.is_used {
        settled += added
      } else {
        @frontier.push((added, predecessor), is_hotter)
      }
    }

    if cost < best_cost { (best_cost, best_size) = (cost, @members.size) }
  }

  for member in @members[..best_size] {
    invariant is_carried(passages, flow) and only_adds_exits(passages, old passages, address)

    predecessors = flow.nodes[member].predecessors
    for at, link in predecessors {
      // The exits are set before the entry, so that no block ever relies on one that's missing.
      invariant is_carried(passages, flow) and only_adds_exits(passages, old passages, address)
      invariant every done in 0..at { passages.get(predecessors[done].node)?.exit == address }

      passages[link.node].exit = address
    }

    passages[member].entry = address
  }
}

// Takes this many jumps from the allowance, or returns false if it has too few.
fn Region.spend(edit self, jumps: Int) -> Bool {
  if jumps > @allowance { return false }
  @allowance -= jumps
  true
}

fn is_hotter(a: (Int, Int), b: (Int, Int)) -> Bool { a.0 > b.0 }
