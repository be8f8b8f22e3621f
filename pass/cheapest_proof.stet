// Why a spare register costs nothing: each call keeps the code for the next smaller number unless
// it has some that's as cheap, and those numbers count down through every one from 8 to 1.

part of cheapest

pub spec fn is_ready(routine: Routine, flow: Flow, plain: Plain?) -> Bool {
  routine.makes_sense() and flow.describes(routine) and stands_for(plain, routine)
}

pub proof fn given_order_never_loses(
  routine: Routine,
  flow: Flow,
  plain: Plain?,
  order: [Int],
  claimed: RegisterCount,
  registers: RegisterCount,
  effort: Count,
) {
  require is_ready(routine, flow, plain), is_order(order, flow.sizes.size)
  require claimed <= min(registers, most_retried)
  decreases registers
  claim if code_for_order(routine, flow, plain, order, registers, effort) returns honest
      and code_for_order(routine, flow, plain, order, claimed, effort) returns modest {
    honest.cost(routine) <= modest.cost(routine)
  }

  if claimed < registers and next_fewer(registers) is some(fewer) {
    given_order_never_loses(routine, flow, plain, order, claimed, fewer, effort)
  }
}

pub proof fn any_order_never_loses(
  routine: Routine,
  flow: Flow,
  plain: Plain?,
  claimed: RegisterCount,
  registers: RegisterCount,
  effort: Count,
) {
  require is_ready(routine, flow, plain), claimed <= min(registers, most_retried)
  decreases registers
  claim if code_for_any_order(routine, flow, plain, registers, effort) returns honest
      and code_for_any_order(routine, flow, plain, claimed, effort) returns modest {
    honest.code.cost(routine) <= modest.code.cost(routine)
  }

  if claimed < registers and next_fewer(registers) is some(fewer) {
    any_order_never_loses(routine, flow, plain, claimed, fewer, effort)
  }
}
