// Turns the searches' choices into code, and keeps the cheapest.
//
// A search can do worse with more registers, but code for fewer runs on a processor with more. So
// each search is also made with every smaller number, up to a limit.

part cheapest_proof

import ./check { is_faithful }
import ./code { Code, RegisterCount }
import ./emit { emit }
import ./flow { Flow }
import ./layout { Layout, is_order }
import ./processor { is_correct }
import ./routine { Count, Routine }
import ./search { Choice, search_layout, search_registers }

// Beyond this many, only the processor's own number of registers is searched.
const most_retried = 8

fn next_fewer(registers: RegisterCount) -> RegisterCount? {
  RegisterCount.of(min(registers - 1, most_retried))
}

// The cheapest code that's found for an order that's given.
pub fn code_for_order(
  routine: Routine,
  flow: Flow,
  order: [Int],
  registers: RegisterCount,
  effort: Count,
) -> Code {
  proved require routine.makes_sense() and flow.describes(routine)
  proved require is_order(order, flow.sizes.size)
  decreases registers
  claim result.layout.order == order and result.layout.packs(routine.variables)
  claim is_correct(routine, result, registers)

  fewer = next_fewer(registers) else return try_order(routine, flow, order, registers, effort)
  frugal = code_for_order(routine, flow, order, fewer, effort)
  cheaper(routine, frugal, try_order(routine, flow, order, registers, effort))
}

// The cheapest code that's found for an order of the search's own.
pub fn code_for_any_order(
  routine: Routine,
  flow: Flow,
  registers: RegisterCount,
  effort: Count,
) -> Code {
  proved require routine.makes_sense() and flow.describes(routine)
  decreases registers
  claim result.layout.packs(routine.variables) and is_correct(routine, result, registers)
  claim if code_for_order(routine, flow, result.layout.order, registers, effort) returns again {
    result.cost(routine) <= again.cost(routine)
  }

  fewer = next_fewer(registers) else return try_new_order(routine, flow, registers, effort)
  frugal = code_for_any_order(routine, flow, fewer, effort)
  found = try_new_order(routine, flow, registers, effort)

  // The order that wins is tried with each number of registers that it hasn't had yet.
  if found.cost(routine) < frugal.cost(routine) {
    cheaper(routine, found, code_for_order(routine, flow, found.layout.order, fewer, effort))
  } else {
    cheaper(routine, frugal, try_order(routine, flow, frugal.layout.order, registers, effort))
  }
}

// The next two search with just one number of registers.

fn try_order(
  routine: Routine,
  flow: Flow,
  order: [Int],
  registers: RegisterCount,
  effort: Count,
) -> Code {
  proved require routine.makes_sense() and flow.describes(routine)
  proved require is_order(order, flow.sizes.size)

  checked_code(routine, flow, search_registers(flow, order, registers, effort), registers)
}

// The search for a layout gives each order few rounds, so its registers can often be bettered.
fn try_new_order(routine: Routine, flow: Flow, registers: RegisterCount, effort: Count) -> Code {
  proved require routine.makes_sense() and flow.describes(routine)

  searched = checked_code(routine, flow, search_layout(flow, registers, effort), registers)
  rewritten = try_order(routine, flow, searched.layout.order, registers, effort)
  cheaper(routine, searched, rewritten)
}

// The first wins a tie.
fn cheaper(routine: Routine, take one: Code, take other: Code) -> Code {
  if other.cost(routine) < one.cost(routine) { other } else { one }
}

// The code is proved to pass the check. It's still run, as it costs little beside the search.
fn checked_code(routine: Routine, flow: Flow, choice: Choice, registers: RegisterCount) -> Code {
  proved require routine.makes_sense()
    and flow.describes(routine)
    and choice.is_valid(flow, registers)
  claim result.layout.order == choice.order and result.layout.packs(routine.variables)
  claim is_correct(routine, result, registers)

  layout = Layout(routine.variables, choice.order) catch _ {
    impossible("the search lost a variable")
  }

  code = emit(routine, flow, layout, choice.assignment)
  if not is_faithful(routine, code, registers) { impossible("the pass wrote code that's wrong") }
  code
}

// The prover has to show that no call of this is ever reached.
fn impossible(message: Str) -> never {
  proved require false

  panic("{message}")
}
