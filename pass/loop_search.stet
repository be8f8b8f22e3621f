// Searches one loop as a routine of its own.

import ./code { RegisterCount }
import ./flow { Assignment, Flow }
import ./layout { is_order }
import ./loops { Alone, Loop, Placement }
import ./routine { Count, Routine }
import ./search { Choice, priced, rounds, search_layout, search_registers }

// Of each unit of effort's rounds, a short search gets this many, and a loop's registers the rest.
pub const short_rounds = 8
pub const loop_rounds = rounds - short_rounds

// The most sites that a small loop has.
pub const small_loop = 64

// An order and registers for the whole routine that have been found already. Each loop keeps its
// part of them, unless it finds better.
pub type Start {
  ranks: List<Int>,  // Each variable's place in the order.
  of_site: List<u8>,
}

pub fn Start.new(order: [Int], take of_site: List<u8>) -> Start {
  var ranks = List.filled(order.size, 0)
  for at, variable in order { ranks[variable] = at }
  Start { ranks, of_site }
}

pub type LoopSearch {
  pub readonly source: Loop,
  pub readonly alone: Alone,
  pub readonly best: Choice,  // It's for the variables and the sites of `alone`.
}
  claim is_order(@best.order, @alone.flow.sizes.size)

// With no start, the loop begins in declaration order and on one register.
pub fn LoopSearch.new(
  routine: Routine,
  flow: Flow,
  take source: Loop,
  placement: Placement,
  start: Start?,
) -> LoopSearch {
  alone = source.alone(routine, flow, placement)
  best = if start is some(known) {
    priced(alone.flow, alone.order_by(known.ranks), source.part_of(known.of_site))
  } else {
    priced(alone.flow, alone.flow.declared_order(), alone.flow.on_one_register())
  }

  LoopSearch { source, alone, best }
}

pub fn LoopSearch.could_gain(self) -> Bool { @alone.could_gain(@best) }

// Whether the loop has found cheaper registers than it has among these for the whole routine.
pub fn LoopSearch.beats(self, whole: Assignment) -> Bool {
  @best.cost < priced(@alone.flow, @best.order, @source.part_of(whole.of_site)).cost
}

// The routine's variables that the loop was free to lay out, in the order that it has chosen.
pub fn LoopSearch.laid_out(self) -> List<Int> {
  @best.order.filter_map(variable => @alone.unplaced.get(variable))
}

// Searches for the registers with one order, unless there's nothing to gain.
pub fn LoopSearch.improve_registers(
  edit self,
  order: [Int],
  registers: RegisterCount,
  effort: Count,
  length: Count,
) {
  proved require is_order(order, @alone.flow.sizes.size)

  usable = min(registers, @alone.flow.sites.size)
  if usable > 1 and @could_gain() {
    @best.keep(search_registers(@alone.flow, order, usable, effort, length))
  }
}

// Tries declaration order, the order that the loop has, and then new ones.
pub fn LoopSearch.improve_layout(edit self, registers: RegisterCount, effort: Count) {
  // Declaration order may suit this loop and not the others, so a small one gives it a full search.
  (sites, current) = (@alone.flow.sites.size, @best.order)
  declared_rounds = if sites <= small_loop { loop_rounds } else { short_rounds }
  @improve_registers(@alone.flow.declared_order(), registers, effort, declared_rounds)
  @improve_registers(current, registers, effort, short_rounds)
  if @alone.unplaced.size < 2 or not @could_gain() { return }

  (starts, length) = starts_and_rounds(sites)
  found = search_layout(@alone.flow, min(registers, sites), starts * effort, length)
  @best.keep(found)
  @improve_registers(found.order, registers, effort, short_rounds)
}

// For each unit of effort. The smaller a loop is, the sooner it gets as far as it can from a start.
fn starts_and_rounds(sites: Int) -> (Int, Int) {
  if sites <= small_loop { (6, 4) } else if sites <= 4 * small_loop { (2, 16) } else { (1, rounds) }
}
