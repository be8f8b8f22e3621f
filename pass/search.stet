// Runs the search, and keeps the cheapest answer that it sees.

import random
import ./carry { price }
import ./chains { heaviest_chains }
import ./code { RegisterCount }
import ./flow { Assignment, Flow }
import ./layout { is_order, shuffling_keeps_order }
import ./pairs { count_pairs }
import ./polish { polish }
import ./routine { Count }
import ./share { Sharer }

// An order for the variables, a register for each site, and the cost of the code for those.
pub data Choice { order: List<Int>, assignment: Assignment, cost: Int }

// Whether a choice has each variable once, and gives each site one of this many registers.
pub spec fn Choice.is_valid(self, flow: Flow, registers: Int) -> Bool {
  is_order(@order, flow.sizes.size)
    and @assignment.fits(flow)
    and @assignment.registers <= registers
}

// Each unit of effort is this many rounds. More rounds from one start gain less than a new start.
pub const rounds = 32

// A start from parked registers or from rings leaves less to share out. It gets one round for every
// eight of the search's, up to this many.
const brief_rounds = 4

// Settling rounds seldom make things worse, so only one in this many needs a price.
const rounds_per_price = 8

// Fitting a routine around its loops takes few rounds, since the loops have had their own. Each
// unit of effort buys this many tries, and a try does this many rounds before it's priced.
const fitting_tries = 2
const rounds_per_try = 2

// Chooses the registers for an order that's given, in `length` rounds for each unit of effort.
pub fn search_registers(
  flow: Flow,
  order: [Int],
  registers: RegisterCount,
  effort: Count,
  length: Count = rounds,
) -> Choice {
  proved require is_order(order, flow.sizes.size)
  claim result.is_valid(flow, registers) and result.order == order
  claim if succeeds and registers > 1 { Sharer.improve.calls.size >= effort * length }

  var sharer = Sharer(flow, order)
  (positions, spots) = (sharer.positions(flow, order), flow.spots_for(order))
  var assignment = sharer.first_guess(flow, positions, registers)
  var best = priced(flow, order, assignment)
  if registers == 1 { return best }

  // Where there are counted sites, half of the rounds go to settling, from each of two starts.
  total = effort * length
  settling = if sharer.has_counted_sites() { total / 4 } else { 0 }
  for _ in 0..total - 2 * settling {
    sharer.improve(flow, positions, edit assignment, :wandering)
    best.keep_cheaper(order, assignment, price(flow, spots, assignment))
  }

  best.try_parking(flow, registers, brief(total), edit sharer)
  if settling > 0 {
    start = Assignment { registers, of_site: best.assignment.of_site }
    best.settle(flow, start, settling, edit sharer)
  }

  from_rings = sharer.guess_from_rings(flow, order, registers)
  best.settle(flow, from_rings, max(settling, brief(total)), edit sharer)
  best
}

fn brief(total: Int) -> Int { min(total / 8, brief_rounds) }

// Chooses an order and the registers, in `length` rounds from each start. The best order depends on
// which sites share a register, and the other way around, so each round improves them in turn.
pub fn search_layout(
  flow: Flow,
  registers: RegisterCount,
  starts: Size,
  length: Count = rounds,
) -> Choice {
  claim result.is_valid(flow, registers)

  // Each start deals once.
  claim if succeeds { deal_variables.calls.size == starts }

  var best = Choice {
    order: flow.declared_order(),
    assignment: flow.on_one_register(),
    cost: Int.max_value(),
  }

  var sharer = Sharer(flow, best.order), rng = random.new(3)
  for start in 0..starts {
    // Each register costs a load to set up, and the rounds seldom give one up. So every other start
    // does its first half with one fewer than the best answer has.
    holds_one_back = start % 2 == 1
    groups = if holds_one_back {
      max(best.assignment.registers_used() - 1, 1)
    } else if start == 0 {
      1
    } else {
      rng.between(1, registers)
    }

    var assignment = deal_variables(flow, groups, edit rng)
    var pairs = count_pairs(flow, assignment), order = heaviest_chains(pairs)
    spec chained = order
    if start > 0 and groups == 1 { rng.shuffle(edit order) }
    proof shuffling_keeps_order(order, chained, flow.sizes.size)

    var positions = sharer.positions(flow, order)
    if not holds_one_back { assignment = sharer.first_guess(flow, positions, registers) }

    for round in 0..length {
      invariant is_order(order, flow.sizes.size) and best.is_valid(flow, registers)
      invariant assignment.fits(flow) and assignment.registers <= registers
      invariant pairs.is_array.size == flow.sizes.size

      if round == length / 2 { assignment.registers = registers }
      if assignment.registers > 1 {
        sharer.improve(flow, positions, edit assignment, :wandering)
        pairs = count_pairs(flow, assignment)
        if round < length / 2 and round % 4 == 0 { order = heaviest_chains(pairs) }
      }

      order = polish(order, pairs, edit rng)
      positions = sharer.positions(flow, order)
      best.keep_cheaper(order, assignment, price(flow, flow.spots_for(order), assignment))
    }
  }

  best.try_parking(flow, registers, brief(starts * length), edit sharer)
  if best.assignment.parked > 0 { best.refine(flow, length, edit sharer, edit rng) }
  best
}

// The search for a layout gives each order few rounds, so its registers can often be bettered.
pub fn search_both(flow: Flow, registers: RegisterCount, effort: Count) -> Choice {
  claim result.is_valid(flow, registers)

  var best = search_layout(flow, registers, effort)
  best.keep(search_registers(flow, best.order, registers, effort))
  best
}

// The rounds fit the registers to the hottest path, which serves badly where many paths are about
// as hot, as in an interpreter's loop. So this tries parking all but 1, 2, 4 and so on of the
// registers on the most used words, which suits every path.
fn Choice.try_parking(
  edit self,
  flow: Flow,
  registers: RegisterCount,
  count: Int,
  edit sharer: Sharer,
) {
  proved require @is_valid(flow, registers)
  claim @is_valid(flow, registers) and @order == old @order

  order = @order
  (positions, spots) = (sharer.positions(flow, order), flow.spots_for(order))
  var free = 1
  while free < registers {
    var assignment = sharer.first_guess(flow, positions, registers, parked: registers - free)
    for _ in 0..count { sharer.improve(flow, positions, edit assignment, :wandering) }
    @keep_cheaper(order, assignment, price(flow, spots, assignment))
    free *= 2
  }
}

// A register can only follow a counter if the whole loop leaves it alone, which seldom happens in
// every loop at once by chance. So this does settling rounds from a start, and keeps any gain.
fn Choice.settle(
  edit self,
  flow: Flow,
  take assignment: Assignment,
  count: Int,
  edit sharer: Sharer,
) {
  proved require @is_valid(flow, assignment.registers) and assignment.fits(flow)
  claim @is_valid(flow, old assignment.registers) and @order == old @order
  claim if succeeds { Sharer.improve.calls.size >= count }

  order = @order
  (positions, spots) = (sharer.positions(flow, order), flow.spots_for(order))
  @keep_cheaper(order, assignment, price(flow, spots, assignment))
  for round in 1..count + 1 {
    sharer.improve(flow, positions, edit assignment, :settling)
    if round % rounds_per_price == 0 or round == count {
      @keep_cheaper(order, assignment, price(flow, spots, assignment))
    }
  }
}

// Does more rounds from this choice, whose order was found for other registers than it has now.
fn Choice.refine(edit self, flow: Flow, count: Int, edit sharer: Sharer, edit rng: random.Rng) {
  proved require @is_valid(flow, @assignment.registers)
  claim @is_valid(flow, old @assignment.registers)

  var order = copy @order, assignment = copy @assignment
  for _ in 0..count {
    invariant is_order(order, flow.sizes.size) and @is_valid(flow, old @assignment.registers)

    order = polish(order, count_pairs(flow, assignment), edit rng)
    positions = sharer.positions(flow, order)
    sharer.improve(flow, positions, edit assignment, :wandering)
    @keep_cheaper(order, assignment, price(flow, flow.spots_for(order), assignment))
  }
}

// Fits the registers of the code between loops to those that the loops have chosen alone.
pub fn Choice.fit_registers_around_loops(edit self, flow: Flow, effort: Count) {
  proved require @is_valid(flow, @assignment.registers)
  claim @is_valid(flow, old @assignment.registers) and @order == old @order

  order = @order
  var sharer = Sharer(flow, order), assignment = copy @assignment
  (positions, spots) = (sharer.positions(flow, order), flow.spots_for(order))
  for _ in 0..fitting_tries * effort {
    for _ in 0..rounds_per_try {
      sharer.improve(flow, positions, edit assignment, :outside_loops)
    }

    @keep_cheaper(order, assignment, price(flow, spots, assignment))
  }
}

// Fits together the order and the registers that loops have chosen alone. Moving a variable can
// change what suits a loop, so here the loops take part too, but only change for the better.
pub fn Choice.fit_layout_around_loops(edit self, flow: Flow, effort: Count) {
  proved require @is_valid(flow, @assignment.registers)
  claim @is_valid(flow, old @assignment.registers)

  var order = copy @order, assignment = copy @assignment
  var sharer = Sharer(flow, order), rng = random.new(4)
  for _ in 0..fitting_tries * effort {
    invariant assignment.fits(flow) and assignment.registers == old @assignment.registers

    positions = sharer.positions(flow, order)
    for _ in 0..rounds_per_try { sharer.improve(flow, positions, edit assignment, :settling) }
    @keep_cheaper(order, assignment, price(flow, flow.spots_for(order), assignment))
    order = polish(order, count_pairs(flow, assignment), edit rng)
  }
}

pub fn priced(flow: Flow, order: [Int], take assignment: Assignment) -> Choice {
  Choice { order, cost: price(flow, flow.spots_for(order), assignment), assignment }
}

// Keeps the cheaper of the two, or this one on a tie.
pub fn Choice.keep(edit self, other: Choice) {
  @keep_cheaper(other.order, other.assignment, other.cost)
}

fn Choice.keep_cheaper(edit self, order: [Int], assignment: Assignment, cost: Int) {
  if cost < @cost { self = Choice { order, assignment, cost } }
}

// Gives each variable one of the registers at random, for all of its sites.
fn deal_variables(flow: Flow, registers: RegisterCount, edit rng: random.Rng) -> Assignment {
  claim result.fits(flow) and result.registers == registers

  homes = List.filled_by(flow.sizes.size, _ => u8(rng.below(registers)))
  Assignment { registers, of_site: flow.sites.map(site => homes[site.variable()]) }
}
