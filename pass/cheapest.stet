// Turns the searches' choices into code, and keeps the cheapest.
//
// A search can do worse with more registers, but code for fewer runs on a processor with more. So
// each search is also made with every smaller number, up to a limit. In the same way, it's also
// made for the routine's plain version, if it has one.

part cheapest_proof

import ./check { is_faithful }
import ./code { Code, RegisterCount }
import ./emit { emit }
import ./flow { Flow }
import ./known { is_sure_code }
import ./layout { Layout, is_order }
import ./plain { Plain, each_index_loads, recasting_is_sound, stands_for, with_counters }
import ./processor { is_correct, weighted_loads }
import ./routine { Count, Routine }
import ./search { Choice, search_layout, search_registers }

// Beyond this many, only the processor's own number of registers is searched.
const most_retried = 8

fn next_fewer(registers: RegisterCount) -> RegisterCount? {
  RegisterCount.of(min(registers - 1, most_retried))
}

// The cheapest code that's found for an order that's given.
pub fn code_for_order(
  routine: Routine,
  flow: Flow,
  plain: Plain?,
  order: [Int],
  registers: RegisterCount,
  effort: Count,
) -> Code {
  proved require is_ready(routine, flow, plain) and is_order(order, flow.sizes.size)
  decreases registers
  claim result.layout.order == order and is_sound(routine, result, registers)

  fewer =
    next_fewer(registers) else return try_order(routine, flow, plain, order, registers, effort)
  frugal = code_for_order(routine, flow, plain, order, fewer, effort)
  cheaper(routine, frugal, try_order(routine, flow, plain, order, registers, effort))
}

// The cheapest code for a routine, and the code that its plain version would get.
pub data Cheapest { code: Code, plain: Code? }

// The cheapest code that's found for an order of the search's own.
pub fn code_for_any_order(
  routine: Routine,
  flow: Flow,
  plain: Plain?,
  registers: RegisterCount,
  effort: Count,
) -> Cheapest {
  proved require is_ready(routine, flow, plain)
  decreases registers
  claim is_sound(routine, result.code, registers)
  claim if plain is some(other) {
    result.plain is some(rival)
      and is_sound(other.routine, rival, registers)
      and weighted_loads(routine, result.code) <= weighted_loads(other.routine, rival)
  }

  claim if code_for_order(
    routine, flow, plain, result.code.layout.order, registers, effort,
  ) returns again {
    result.code.cost(routine) <= again.cost(routine)
  }

  var frugal: Cheapest? = none, plain_code: Code? = none
  if next_fewer(registers) is some(fewer) {
    frugal = code_for_any_order(routine, flow, plain, fewer, effort)
  }

  var searched = checked_code(routine, flow, search_layout(flow, registers, effort), registers)
  if plain is some(other) {
    candidate = checked_code(
      other.routine,
      other.flow,
      search_layout(other.flow, registers, effort),
      registers,
    )
    rival = choose(other.routine, other.flow, none, frugal?.plain, candidate, registers, effort)
    searched = cheaper(routine, searched, recast(routine, other, rival, registers))
    plain_code = rival
  }

  code = choose(routine, flow, plain, frugal?.code, searched, registers, effort)
  Cheapest { code, plain: plain_code }
}

// Chooses between the code from a search for a layout, and the cheapest for fewer registers.
fn choose(
  routine: Routine,
  flow: Flow,
  plain: Plain?,
  earlier: Code?,
  take searched: Code,
  registers: RegisterCount,
  effort: Count,
) -> Code {
  proved require is_ready(routine, flow, plain) and is_sound(routine, searched, registers)
  proved require if earlier is some(code) { is_sound(routine, code, registers) }

  // The search for a layout gives each order few rounds, so its registers can often be bettered.
  rewritten = try_order(routine, flow, plain, searched.layout.order, registers, effort)
  found = cheaper(routine, searched, rewritten)
  fewer = next_fewer(registers) else return found
  frugal = earlier else return found

  // The order that wins is tried with each number of registers that it hasn't had yet.
  if found.cost(routine) < frugal.cost(routine) {
    cheaper(routine, found, code_for_order(routine, flow, plain, found.layout.order, fewer, effort))
  } else {
    cheaper(
      routine,
      frugal,
      try_order(routine, flow, plain, frugal.layout.order, registers, effort),
    )
  }
}

// Searches with just one number of registers.
fn try_order(
  routine: Routine,
  flow: Flow,
  plain: Plain?,
  order: [Int],
  registers: RegisterCount,
  effort: Count,
) -> Code {
  proved require is_ready(routine, flow, plain) and is_order(order, flow.sizes.size)
  claim result.layout.order == order and is_sound(routine, result, registers)

  code = checked_code(routine, flow, search_registers(flow, order, registers, effort), registers)
  other = plain else return code
  if code.cost(routine) <= other.floor { return code }

  choice = search_registers(other.flow, order, registers, effort)
  rival = checked_code(other.routine, other.flow, choice, registers)
  cheaper(routine, code, recast(routine, other, rival, registers))
}

// The first wins a tie.
fn cheaper(routine: Routine, take one: Code, take other: Code) -> Code {
  if other.cost(routine) < one.cost(routine) { other } else { one }
}

// The code is proved to pass the check. It's still run, as it costs little beside the search.
fn checked_code(routine: Routine, flow: Flow, choice: Choice, registers: RegisterCount) -> Code {
  proved require routine.makes_sense()
    and flow.describes(routine)
    and choice.is_valid(flow, registers)
  claim result.layout.order == choice.order and is_sound(routine, result, registers)

  layout = Layout(routine.variables, choice.order) catch _ {
    impossible("the search lost a variable")
  }

  code = emit(routine, flow, layout, choice.assignment)
  if not is_faithful(routine, code, registers) { impossible("the pass wrote code that's wrong") }
  code
}

// Turns code for the plain version into code for the routine, and checks it in the same way.
fn recast(routine: Routine, _plain: Plain, rival: Code, registers: RegisterCount) -> Code {
  proved require stands_for(_plain, routine) and is_sound(_plain.routine, rival, registers)
  claim result.layout == rival.layout and is_sound(routine, result, registers)
  claim weighted_loads(routine, result) == weighted_loads(_plain.routine, rival)

  code = with_counters(routine, rival)
  proof recasting_is_sound(routine, _plain.routine, rival, code, registers)
  if not is_faithful(routine, code, registers) { impossible("the pass wrote code that's wrong") }
  code
}

// The prover has to show that no call of this is ever reached.
fn impossible(message: Str) -> never {
  proved require false

  panic("{message}")
}
