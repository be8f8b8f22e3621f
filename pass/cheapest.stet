// Turns the searches' choices into code, and keeps the cheapest.
//
// A search can do worse with more registers, but code for fewer runs on a processor with more. So
// each search is also made with every smaller number, up to a limit. In the same way, it's also
// made for the routine's plain version, if it has one.

part cheapest_proof

import ./apart { search_layout_by_loop, search_registers_by_loop }
import ./check { is_faithful }
import ./code { Code, RegisterCount }
import ./emit { emit }
import ./flow { Flow }
import ./known { is_sure_code }
import ./layout { Layout, is_order }
import ./loop_search { Start }
import ./plain { Plain, each_index_loads, recasting_is_sound, stands_for, with_counters }
import ./processor { is_correct, weighted_loads }
import ./routine { Count, Routine }
import ./search { Choice }

// Beyond this many, only the processor's own number of registers is searched.
const most_retried = 8

fn next_fewer(registers: RegisterCount) -> RegisterCount? {
  RegisterCount.of(min(registers - 1, most_retried))
}

// The cheapest code that's found for an order that's given.
pub fn code_for_order(
  routine: Routine,
  flow: Flow,
  plain: Plain?,
  order: [Int],
  registers: RegisterCount,
  effort: Count,
) -> Code {
  proved require is_ready(routine, flow, plain) and is_order(order, flow.sizes.size)
  claim result.layout.order == order and is_sound(routine, result, registers)

  try_plain(
    routine,
    plain,
    rewrite_with_each_number(routine, flow, order, registers, effort),
    registers,
    effort,
  )
}

// The cheapest code for one version of a routine, and what that code's order gets if it's given.
pub data Found { code: Code, rewritten: Code }

// What's found for a routine, and what its plain version would get.
pub data Cheapest { own: Found, plain: Found? }

// The cheapest code that's found for an order of the search's own.
pub fn code_for_any_order(
  routine: Routine,
  flow: Flow,
  plain: Plain?,
  registers: RegisterCount,
  effort: Count,
) -> Cheapest {
  proved require is_ready(routine, flow, plain)
  decreases registers
  claim is_found(routine, flow, result.own, registers, effort)
  claim if plain is some(other) {
    result.plain is some(rival)
      and is_found(other.routine, other.flow, rival, registers, effort)
      and weighted_loads(routine, result.own.code) <= weighted_loads(other.routine, rival.code)
  }

  claim if code_for_order(
    routine, flow, plain, result.own.code.layout.order, registers, effort,
  ) returns again {
    result.own.code.cost(routine) <= again.cost(routine)
  }

  var with_fewer: Cheapest? = none, found_plain: Found? = none
  if next_fewer(registers) is some(fewer) {
    with_fewer = code_for_any_order(routine, flow, plain, fewer, effort)
  }

  var searched = arrange_with_one_number(routine, flow, with_fewer?.own, registers, effort)
  if plain is some(other) {
    candidate =
      arrange_with_one_number(other.routine, other.flow, with_fewer?.plain, registers, effort)
    rival =
      rewrite_best_order(other.routine, other.flow, with_fewer?.plain, candidate, registers, effort)
    searched = cheaper(routine, searched, recast(routine, other, rival.code, registers))
    found_plain = rival
  }

  var own = rewrite_best_order(routine, flow, with_fewer?.own, searched, registers, effort)
  own.code = cheaper(routine, own.code, try_plain(routine, plain, own.rewritten, registers, effort))
  Cheapest { own, plain: found_plain }
}

// Below, `with_fewer` is what was found with the next smaller number of registers.

// Searches for a layout with just one number of registers.
fn arrange_with_one_number(
  routine: Routine,
  flow: Flow,
  with_fewer: Found?,
  registers: RegisterCount,
  effort: Count,
) -> Code {
  proved require is_ready(routine, flow, none)
  proved require if with_fewer is some(kept) { is_sound(routine, kept.code, registers) }
  claim is_sound(routine, result, registers)
  claim if with_fewer is some(kept) { result.cost(routine) <= kept.code.cost(routine) }

  start = with_fewer.map(kept => start_from(kept.code))
  choice = search_layout_by_loop(routine, flow, start, registers, effort)
  code = checked_code(routine, flow, choice, registers)
  if with_fewer is some(kept) { cheaper(routine, kept.code, code) } else { code }
}

// Tries the order that has won with each number of registers that it hasn't had yet.
fn rewrite_best_order(
  routine: Routine,
  flow: Flow,
  with_fewer: Found?,
  take code: Code,
  registers: RegisterCount,
  effort: Count,
) -> Found {
  proved require is_ready(routine, flow, none) and is_sound(routine, code, registers)
  proved require if with_fewer is some(kept) {
    next_fewer(registers) is some(fewer) and is_found(routine, flow, kept, fewer, effort)
  }

  claim is_found(routine, flow, result, registers, effort)
  claim result.code.cost(routine) <= min((old code).cost(routine), result.rewritten.cost(routine))

  order = code.layout.order
  rewritten = if with_fewer is some(kept) and kept.code.layout.order == order {
    rewrite_with_one_number(routine, flow, order, kept.rewritten, registers, effort)
  } else {
    rewrite_with_each_number(routine, flow, order, registers, effort)
  }

  Found { code: cheaper(routine, code, rewritten), rewritten }
}

// Searches a given order with each number of registers.
fn rewrite_with_each_number(
  routine: Routine,
  flow: Flow,
  order: [Int],
  registers: RegisterCount,
  effort: Count,
) -> Code {
  proved require is_ready(routine, flow, none) and is_order(order, flow.sizes.size)
  decreases registers
  claim result.layout.order == order and is_sound(routine, result, registers)

  var with_fewer: Code? = none
  if next_fewer(registers) is some(fewer) {
    with_fewer = rewrite_with_each_number(routine, flow, order, fewer, effort)
  }

  rewrite_with_one_number(routine, flow, order, with_fewer, registers, effort)
}

// Searches a given order with just one number of registers.
fn rewrite_with_one_number(
  routine: Routine,
  flow: Flow,
  order: [Int],
  with_fewer: Code?,
  registers: RegisterCount,
  effort: Count,
) -> Code {
  proved require is_ready(routine, flow, none) and is_order(order, flow.sizes.size)
  proved require if with_fewer is some(kept) {
    kept.layout.order == order and is_sound(routine, kept, registers)
  }

  claim result.layout.order == order and is_sound(routine, result, registers)
  claim if with_fewer is some(kept) { result.cost(routine) <= kept.cost(routine) }

  start = with_fewer.map(start_from)
  choice = search_registers_by_loop(routine, flow, order, start, registers, effort)
  code = checked_code(routine, flow, choice, registers)
  if with_fewer is some(kept) { cheaper(routine, kept, code) } else { code }
}

// The cheaper of this code, and the plain version's for the same order.
fn try_plain(
  routine: Routine,
  plain: Plain?,
  take code: Code,
  registers: RegisterCount,
  effort: Count,
) -> Code {
  proved require stands_for(plain, routine) and is_sound(routine, code, registers)
  claim result.layout.order == (old code).layout.order and is_sound(routine, result, registers)

  other = plain else return code
  if code.cost(routine) <= other.floor { return code }

  rival = rewrite_with_each_number(other.routine, other.flow, code.layout.order, registers, effort)
  cheaper(routine, code, recast(routine, other, rival, registers))
}

fn start_from(code: Code) -> Start {
  of_site =
    code.blocks.flat_map(block => block.instructions.filter_map(each => each.access?.register))
  Start(code.layout.order, of_site)
}

// The first wins a tie.
fn cheaper(routine: Routine, take one: Code, take other: Code) -> Code {
  if other.cost(routine) < one.cost(routine) { other } else { one }
}

// The code is proved to pass the check. It's still run, as it costs little beside the search.
fn checked_code(routine: Routine, flow: Flow, choice: Choice, registers: RegisterCount) -> Code {
  proved require routine.makes_sense()
    and flow.describes(routine)
    and choice.is_valid(flow, registers)
  claim result.layout.order == choice.order and is_sound(routine, result, registers)

  layout = Layout(routine.variables, choice.order) catch _ {
    impossible("the search lost a variable")
  }

  code = emit(routine, flow, layout, choice.assignment)
  if not is_faithful(routine, code, registers) { impossible("the pass wrote code that's wrong") }
  code
}

// Turns code for the plain version into code for the routine, and checks it in the same way.
fn recast(routine: Routine, _plain: Plain, rival: Code, registers: RegisterCount) -> Code {
  proved require stands_for(_plain, routine) and is_sound(_plain.routine, rival, registers)
  claim result.layout == rival.layout and is_sound(routine, result, registers)
  claim weighted_loads(routine, result) == weighted_loads(_plain.routine, rival)

  code = with_counters(routine, rival)
  proof recasting_is_sound(routine, _plain.routine, rival, code, registers)
  if not is_faithful(routine, code, registers) { impossible("the pass wrote code that's wrong") }
  code
}

// The prover has to show that no call of this is ever reached.
fn impossible(message: Str) -> never {
  proved require false

  panic("{message}")
}
