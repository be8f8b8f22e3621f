// Searches each of a routine's loops alone, and fits their answers into the whole.
//
// A search of the whole routine only keeps a loop's best answer if every other loop happens to do
// well in the same round, which gets less likely with each loop that's added. But only that search
// sees what the loops have in common, and the code between them. So the two share the rounds.

import ./code { RegisterCount }
import ./flow { Assignment, Flow }
import ./layout { is_order }
import ./loop_search { LoopSearch, Start, loop_rounds, short_rounds, small_loop }
import ./loops { Loop, Placement, find_loops }
import ./routine { Count, Routine }
import ./search { Choice, priced, rounds, search_both, search_layout, search_registers }

// The more of its sites that have been searched in their loops, the fewer rounds the whole gets.
fn whole_rounds(flow: Flow, searched: Int) -> Int {
  rounds - (rounds - short_rounds) * searched / flow.sites.size
}

// Which parts of a routine get a search for their registers.
type Scope = whole_only | loops_only | both

// A routine that's just one loop is only searched once: as a loop if it's small, or else whole.
fn scope_for(flow: Flow, loops: [Loop], registers: RegisterCount) -> Scope {
  if loops.is_empty() or registers == 1 { return :whole_only }
  if loops[0].sites.size < flow.sites.size { return :both }
  if flow.sites.size <= small_loop { :loops_only } else { :whole_only }
}

// Chooses the registers for an order that's given.
pub fn search_registers_by_loop(
  routine: Routine,
  flow: Flow,
  order: [Int],
  start: Start?,
  registers: RegisterCount,
  effort: Count,
) -> Choice {
  proved require is_order(order, flow.sizes.size)
  claim result.is_valid(flow, registers) and result.order == order
  claim before search_registers(_, _, _, given, _) { given == effort }

  loops = find_loops(flow)
  scope = scope_for(flow, loops, registers)
  if scope == :whole_only { return search_registers(flow, order, registers, effort) }

  var placement = Placement(flow), searches = List<LoopSearch>(), searched = 0
  placement.extend(flow, order)
  for source in take loops {
    var own = LoopSearch(routine, flow, source, placement, start)
    if own.could_gain() { searched += own.source.sites.size }
    own.improve_registers(own.best.order, registers, effort, loop_rounds)
    searches.push(own)
  }

  whole = if scope == :both {
    search_registers(flow, order, registers, effort, whole_rounds(flow, searched))
  } else {
    priced(flow, order, flow.on_one_register())
  }

  join_registers(flow, whole, searches, registers, effort)
}

// Gives each loop the registers that it found alone, fits the other code to them, and returns that
// if it's cheaper than `whole`.
fn join_registers(
  flow: Flow,
  take whole: Choice,
  searches: [LoopSearch],
  registers: RegisterCount,
  effort: Count,
) -> Choice {
  proved require whole.is_valid(flow, registers)
  claim result.is_valid(flow, registers) and result.order == (old whole).order

  // On a tie, a loop keeps the registers that the code around it was fitted to.
  var joined = Assignment { registers, of_site: whole.assignment.of_site }
  for own in searches {
    if own.beats(joined) { own.source.copy_into(edit joined, own.best.assignment) }
  }

  if joined.of_site == whole.assignment.of_site { return whole }

  var fitted = priced(flow, whole.order, joined)
  fitted.fit_registers_around_loops(flow, effort)
  whole.keep(fitted)
  whole
}

// Where the whole routine's layout beats the loops' own, its loops get a search for their registers
// with the effort divided by this. A short one will do, since cheapest.stet goes on to give the
// winning order a full one.
const follow_up_divisor = 4

// Chooses an order and the registers.
pub fn search_layout_by_loop(
  routine: Routine,
  flow: Flow,
  start: Start?,
  registers: RegisterCount,
  effort: Count,
) -> Choice {
  claim result.is_valid(flow, registers)
  claim before search_layout(_, _, starts, _) { starts >= effort }

  loops = find_loops(flow)
  if loops.is_empty() { return search_both(flow, registers, effort) }

  LoopLayouts { placement, assignment, covered, searched } =
    lay_out_loops(routine, flow, loops, start, registers, effort)
  if covered == flow.sites.size {
    return priced(flow, placement.completed(flow.declared_order()), assignment)
  }

  var best = search_layout(flow, registers, effort, whole_rounds(flow, searched))
  var fitted = priced(flow, placement.completed(best.order), assignment)
  fitted.fit_layout_around_loops(flow, effort)
  if best.cost < fitted.cost {
    (found, less) = (Start(best.order, best.assignment.of_site), effort.ceil_div(follow_up_divisor))
    best.keep(search_registers_by_loop(routine, flow, best.order, found, registers, less))
  }

  best.keep(fitted)
  best
}

// The layouts and the registers that the loops chose alone, put together.
data LoopLayouts {
  placement: Placement,
  assignment: Assignment,  // A site that's in none of the loops has register 0.
  covered: Int = 0,        // How many sites their loops were free to lay out.
  searched: Int = 0,       // How many of those were in loops that had something to gain.
}

// The busiest loop lays out its variables first, and each other one lays out those of its own that
// are left.
fn lay_out_loops(
  routine: Routine,
  flow: Flow,
  take loops: List<Loop>,
  start: Start?,
  registers: RegisterCount,
  effort: Count,
) -> LoopLayouts {
  claim result.assignment.fits(flow) and result.assignment.registers == registers

  assignment = Assignment { ..flow.on_one_register(), registers }
  var all = LoopLayouts { placement: Placement(flow), assignment }
  for source in take loops {
    var own = LoopSearch(routine, flow, source, all.placement, start)
    free_sites = own.source.sites.size - own.alone.placed_sites
    all.covered += free_sites
    if own.could_gain() { all.searched += free_sites }

    own.improve_layout(registers, effort)
    own.source.copy_into(edit all.assignment, own.best.assignment)
    all.placement.extend(flow, own.laid_out())
  }

  all
}
