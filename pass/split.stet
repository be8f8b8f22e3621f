// Shares a straight run of accesses between two registers, in the cheapest way, in linear time.
//
// After each access, one register has just been used, so all that matters about the choices so far
// is which one that was, and where the other was left. Staying on the same register costs the same
// in all of those states, so that goes in one running total. Switching makes just one new state,
// from either the cheapest state of all or the cheapest that left the other register near the
// access.

import random
import ./flow { is_near, nowhere }

// An access. Its position stands in for its address, as Flow.positions and Tracks explain. Its side
// says which of the two registers it uses, as 0 or 1.
pub data Visit {
  position: Int,
  weight: Int,
  side: u8,
  can_step: Bool = true,
  drift: Int = 0,  // If it can't step, how far above its position it leaves the register.
}

// Whether a visit's register can go on to this position without a load.
pub inline fn Visit.leads_to(self, to: Int) -> Bool {
  if @can_step { is_near(@position, to) } else { (to != nowhere) & (to == @position + @drift) }
}

// What's asked of one register at the two ends of the run.
pub data Bounds {
  start: Int = nowhere,    // The position that it holds at first, which is too late to step from.
  start_cost: Int = 0,     // The cost of relying on that.
  surcharge: Int = 0,      // What its first use costs otherwise, beyond the load.
  end: Int = nowhere,      // The position that it has to be left at.
  end_cost: Int = 0,       // The cost of a load to put it there.
  may_idle: Bool = false,  // Whether it needs no such load if the run doesn't use it.
}

// The cost of a run, with the sides that it has now.
pub fn cost_of(visits: [Visit], bounds: [Bounds; 2]) -> Int {
  var total = 0, latest: [Visit?; 2] = [none, none]
  for visit in visits {
    total += match replace(edit latest[visit.side], visit) {
      some(previous) => if previous.leads_to(visit.position) { 0 } else { visit.weight }
      none => bounds[visit.side].cost_to_start(visit)
    }
  }

  total + bounds[0].cost_to_end(latest[0]) + bounds[1].cost_to_end(latest[1])
}

fn Bounds.cost_to_start(self, visit: Visit) -> Int {
  if @start != nowhere and @start == visit.position {
    @start_cost
  } else {
    visit.weight + @surcharge
  }
}

// `last` is the register's last visit, or none if the run doesn't use it.
fn Bounds.cost_to_end(self, last: Visit?) -> Int {
  is_there = if last is some(visit) { visit.leads_to(@end) } else { @may_idle }
  if is_there or @end == nowhere { 0 } else { @end_cost }
}

// A way to do the run so far, in which the idle register was last used by visit `left_at`. Its cost
// leaves out the running total.
data State { cost: Int, left_at: Int }

const unused = -1
const no_state = State { cost: 1 << 62, left_at: unused }

// Space that's kept from one run to the next. Each array has an item for each side that may be in
// use.
pub type Splitter {
  cheapest_at: List<[State; 2]>,   // By the idle register's position, plus 1.
  stuck_at: List<[State; 2]>,      // The same, where it can't step from there.
  came_from: List<[Int; 2]> = [],  // For each visit that follows a switch, the state's `left_at`.
  rng: random.Rng,
}

// Every position has to be nowhere, or from 0 to below the limit.
pub fn Splitter.new(position_limit: Int, seed: u64) -> Splitter {
  states = List.filled(position_limit + 2, [no_state; 2])
  Splitter { cheapest_at: states, stuck_at: states, rng: random.new(seed) }
}

// Gives the visits the cheapest sides, unless even those cost more than `limit`. Ties are broken
// at random, so that a search can wander among equally good answers.
pub fn Splitter.split(edit self, edit visits: [Visit], bounds: [Bounds; 2], limit: Int) {
  // Most runs have no visit that can't step, and get a faster copy of the loop.
  if visits.all(visit => visit.can_step) {
    @split_run(edit visits, bounds, limit, may_stick: false)
  } else {
    @split_run(edit visits, bounds, limit, may_stick: true)
  }
}

inline fn Splitter.split_run(
  edit self,
  edit visits: [Visit],
  bounds: [Bounds; 2],
  limit: Int,
  may_stick: Bool,
) {
  if visits.is_empty() { return }
  @came_from.grow_to(visits.size, [unused; 2])

  // These are the states in which the idle register hasn't been used at all.
  alone = [bounds[0].cost_to_start(visits[0]), bounds[1].cost_to_start(visits[0])]
  var cheapest = [no_state; 2], running = 0
  for at in 1..visits.size {
    (previous, visit) = (visits[at - 1].assuming(may_stick), visits[at])
    stay = if previous.leads_to(visit.position) { 0 } else { visit.weight }
    coins = @rng.next()
    var switched = [no_state; 2]
    for side in 0..2 {
      first_use = alone[1 - side] + bounds[side].cost_to_start(visit)
      best = @best_toward(
        visit.position,
        visit.weight,
        1 - side,
        cheapest[1 - side],
        first_use,
        coins,
        may_stick,
      )
      @came_from[at][side] = best.left_at
      switched[side] = State { cost: best.cost - stay, left_at: at - 1 }
    }

    running += stay
    for side in 0..2 {
      cheapest[side] = cheaper(cheapest[side], switched[side], coins >> 4)
      if previous.position != nowhere {
        edit slot = @states_after(previous)[side]
        slot = cheaper(slot, switched[side], coins >> 5)
      }
    }
  }

  var endings = [no_state; 2]
  coins = @rng.next()
  for side in 0..2 {
    idle = bounds[1 - side]
    never_used = alone[side] + idle.cost_to_end(none)
    load = if idle.end == nowhere { 0 } else { idle.end_cost }
    endings[side] = @best_toward(idle.end, load, side, cheapest[side], never_used, coins, may_stick)
    endings[side].cost += running + bounds[side].cost_to_end(visits[visits.size - 1])
  }

  for visit in visits {
    if visit.position != nowhere { @states_after(visit.assuming(may_stick)) = [no_state; 2] }
  }

  side = Int(endings[1].cost < endings[0].cost + Int((coins >> 4) & 1))
  if endings[side].cost <= limit { @retrace(edit visits, side, endings[side].left_at) }
}

// The same visit, in a form that lets the faster copy drop its tests of `can_step`.
inline fn Visit.assuming(self, may_stick: Bool) -> Visit {
  Visit { ..self, can_step: @can_step or not may_stick }
}

// The cheapest states in which the idle register is where this visit leaves it.
inline fn Splitter.states_after(self, visit: Visit) -> edit [State; 2] {
  if visit.can_step {
    @cheapest_at[visit.position + 1]
  } else {
    @stuck_at[visit.position + visit.drift + 1]
  }
}

// The cheapest way to get the idle register to a position, while `side` is in use: by a step, by a
// load from the cheapest state, or at `unused_cost` if it hasn't been used yet.
inline fn Splitter.best_toward(
  self,
  position: Int,
  load_cost: Int,
  side: Int,
  cheapest: State,
  unused_cost: Int,
  coins: u64,
  may_stick: Bool,
) -> State {
  loaded = State { cost: cheapest.cost + load_cost, left_at: cheapest.left_at }
  var best = cheaper(loaded, State { cost: unused_cost, left_at: unused }, coins)
  if position != nowhere {
    for near in 0..3 {
      best = cheaper(best, @cheapest_at[position + near][side], coins >> (near + 1))
    }

    if may_stick {
      best = cheaper(best, @stuck_at[position + 1][side], coins >> 6)
    }
  }

  best
}

// The lowest bit of `coins` breaks a tie.
fn cheaper(one: State, other: State, coins: u64) -> State {
  if other.cost < one.cost + Int(coins & 1) { other } else { one }
}

// Follows the switches back from a final state, and writes down each visit's side.
fn Splitter.retrace(self, edit visits: [Visit], last_side: Int, last_left_at: Int) {
  var side = last_side, left_at = last_left_at
  for at in reverse 0..visits.size {
    if at == left_at {
      left_at = @came_from[at + 1][side]
      side = 1 - side
    }

    visits[at].side = u8(side)
  }
}
