// Why a spare register costs nothing: each call keeps the code for the next smaller number unless
// it has some that's as cheap, and those numbers count down through every one from 8 to 1.

part of cheapest

pub proof fn given_order_never_loses(
  routine: Routine,
  flow: Flow,
  order: [Int],
  claimed: RegisterCount,
  registers: RegisterCount,
  effort: Count,
) {
  require routine.makes_sense(), flow.describes(routine), is_order(order, flow.sizes.size)
  require claimed <= min(registers, most_retried)
  decreases registers
  claim if code_for_order(routine, flow, order, registers, effort) returns honest
      and code_for_order(routine, flow, order, claimed, effort) returns modest {
    honest.cost(routine) <= modest.cost(routine)
  }

  if claimed < registers and next_fewer(registers) is some(fewer) {
    given_order_never_loses(routine, flow, order, claimed, fewer, effort)
  }
}

pub proof fn any_order_never_loses(
  routine: Routine,
  flow: Flow,
  claimed: RegisterCount,
  registers: RegisterCount,
  effort: Count,
) {
  require routine.makes_sense(), flow.describes(routine), claimed <= min(registers, most_retried)
  decreases registers
  claim if code_for_any_order(routine, flow, registers, effort) returns honest
      and code_for_any_order(routine, flow, claimed, effort) returns modest {
    honest.cost(routine) <= modest.cost(routine)
  }

  if claimed < registers and next_fewer(registers) is some(fewer) {
    any_order_never_loses(routine, flow, claimed, fewer, effort)
  }
}
