// Searches each of a routine's loops alone, and fits their answers into the whole.
//
// A search of the whole routine only keeps a loop's best answer if every other loop happens to do
// well in the same round, which gets less likely with each loop that's added. But only that search
// sees what the loops have in common, and the code between them. So the two share the rounds.

import ./code { RegisterCount }
import ./flow { Assignment, Flow }
import ./layout { is_order }
import ./loops { Alone, Placement, find_loops }
import ./routine { Count, Routine }
import ./search { Choice, priced, rounds, search_both, search_layout, search_registers }

// An order and registers for the whole routine that have been found already. Each loop keeps its
// part of them, unless it finds better.
pub data Start { order: List<Int>, of_site: List<u8> }

// Of each unit of effort's rounds, a short search gets this many, and a loop's registers the rest.
const short_rounds = 8
const loop_rounds = rounds - short_rounds

// The most sites that a small loop has.
const small_loop = 64

// Chooses the registers for an order that's given.
pub fn search_registers_by_loop(
  routine: Routine,
  flow: Flow,
  order: [Int],
  start: Start?,
  registers: RegisterCount,
  effort: Count,
) -> Choice {
  proved require is_order(order, flow.sizes.size)
  claim result.is_valid(flow, registers) and result.order == order
  claim before search_registers(_, _, _, given, _) { given == effort }

  loops = find_loops(flow)

  // A routine that's just one loop is only searched once: as a loop if it's small, or else whole.
  is_one_loop = loops is [only] and only.sites.size == flow.sites.size
  if loops.is_empty() or registers == 1 or (is_one_loop and flow.sites.size > small_loop) {
    return search_registers(flow, order, registers, effort)
  }

  var placement = Placement(flow), answers = List<(Alone, Choice)>(), searched = 0
  placement.extend(flow, order)
  for each in loops {
    alone = each.alone(routine, flow, placement)
    assignment = if start is some(known) {
      each.part_of(known.of_site)
    } else {
      alone.flow.on_one_register()
    }

    var own = priced(alone.flow, alone.flow.declared_order(), assignment)
    if alone.could_gain(own) { searched += each.sites.size }
    improve_registers(alone, edit own, own.order, registers, effort, loop_rounds)
    answers.push((alone, own))
  }

  var best = if is_one_loop {
    priced(flow, order, flow.on_one_register())
  } else {
    search_registers(flow, order, registers, effort, whole_rounds(flow, searched))
  }

  // On a tie, a loop keeps the registers that the code around it was fitted to.
  var joined = Assignment { registers, of_site: best.assignment.of_site }
  for at, (alone, own) in answers {
    if own.cost < priced(alone.flow, own.order, loops[at].part_of(joined.of_site)).cost {
      loops[at].copy_into(edit joined, own.assignment)
    }
  }

  if joined.of_site != best.assignment.of_site {
    var fitted = priced(flow, order, joined)
    fitted.fit_registers_around_loops(flow, effort)
    best.keep(fitted)
  }

  best
}

// Chooses an order and the registers. The busiest loop lays out its variables first, and each other
// one lays out those of its own that are left.
pub fn search_layout_by_loop(
  routine: Routine,
  flow: Flow,
  start: Start?,
  registers: RegisterCount,
  effort: Count,
) -> Choice {
  claim result.is_valid(flow, registers)
  claim before search_layout(_, _, starts, _) { starts >= effort }

  loops = find_loops(flow)
  if loops.is_empty() { return search_both(flow, registers, effort) }

  var ranks = List.filled(flow.sizes.size, 0)
  if start is some(known) {
    for at, variable in known.order { ranks[variable] = at }
  }

  // `covered` counts the sites that a loop is free to lay out, and `searched` those that it tries
  // to.
  var joined = Assignment { ..flow.on_one_register(), registers }
  var placement = Placement(flow), covered = 0, searched = 0
  for each in loops {
    alone = each.alone(routine, flow, placement)
    var own = if start is some(known) {
      priced(alone.flow, alone.order_by(ranks), each.part_of(known.of_site))
    } else {
      priced(alone.flow, alone.flow.declared_order(), alone.flow.on_one_register())
    }

    if alone.could_gain(own) { searched += each.sites.size - alone.placed_sites }
    improve_layout(alone, edit own, registers, effort)
    each.copy_into(edit joined, own.assignment)
    placement.extend(flow, own.order.filter_map(variable => alone.unplaced.get(variable)))
    covered += each.sites.size - alone.placed_sites
  }

  if covered == flow.sites.size {
    return priced(flow, placement.completed(flow.declared_order()), joined)
  }

  var best = search_layout(flow, registers, effort, whole_rounds(flow, searched))
  var fitted = priced(flow, placement.completed(best.order), joined)
  fitted.fit_layout_around_loops(flow, effort)
  if best.cost < fitted.cost {
    found = Start { order: best.order, of_site: best.assignment.of_site }
    best.keep(
      search_registers_by_loop(routine, flow, found.order, found, registers, effort.ceil_div(4))
    )
  }

  best.keep(fitted)
  best
}

// The more of its sites that have been searched in their loops, the fewer rounds the whole gets.
fn whole_rounds(flow: Flow, searched: Int) -> Int {
  rounds - (rounds - short_rounds) * searched / flow.sites.size
}

// Tries declaration order, the order that a loop has, and then new ones.
fn improve_layout(alone: Alone, edit best: Choice, registers: RegisterCount, effort: Count) {
  proved require is_order(best.order, alone.flow.sizes.size)

  // Declaration order may suit this loop and not the others, so a small one gives it a full search.
  (sites, current) = (alone.flow.sites.size, best.order)
  declared_rounds = if sites <= small_loop { loop_rounds } else { short_rounds }
  improve_registers(
    alone,
    edit best,
    alone.flow.declared_order(),
    registers,
    effort,
    declared_rounds,
  )
  improve_registers(alone, edit best, current, registers, effort, short_rounds)
  if alone.unplaced.size < 2 or not alone.could_gain(best) { return }

  (starts, length) = starts_and_rounds(sites)
  found = search_layout(alone.flow, min(registers, sites), starts * effort, length)
  best.keep(found)
  improve_registers(alone, edit best, found.order, registers, effort, short_rounds)
}

// For each unit of effort. The smaller a loop is, the sooner it gets as far as it can from a start.
fn starts_and_rounds(sites: Int) -> (Int, Int) {
  if sites <= small_loop { (6, 4) } else if sites <= 4 * small_loop { (2, 16) } else { (1, rounds) }
}

// Searches for a loop's registers with one order, unless there's nothing to gain.
fn improve_registers(
  alone: Alone,
  edit best: Choice,
  order: [Int],
  registers: RegisterCount,
  effort: Count,
  length: Count,
) {
  proved require is_order(order, alone.flow.sizes.size)

  usable = min(registers, alone.flow.sites.size)
  if usable > 1 and alone.could_gain(best) {
    best.keep(search_registers(alone.flow, order, usable, effort, length))
  }
}
