// Why a spare register costs nothing: each call keeps the code for the next smaller number unless
// it has some that's as cheap, and those numbers count down through every one from 8 to 1.

part of cheapest

pub spec fn is_ready(routine: Routine, flow: Flow, plain: Plain?) -> Bool {
  routine.makes_sense() and flow.describes(routine) and stands_for(plain, routine)
}

pub spec fn is_sound(routine: Routine, code: Code, registers: Int) -> Bool {
  code.layout.packs(routine.variables)
    and is_sure_code(routine, code, registers)
    and is_correct(routine, code, registers)
}

pub spec fn is_found(
  routine: Routine,
  flow: Flow,
  found: Found,
  registers: RegisterCount,
  effort: Count,
) -> Bool {
  order = found.code.layout.order
  is_ready(routine, flow, none)
    and is_sound(routine, found.code, registers)
    and is_sound(routine, found.rewritten, registers)
    and found.rewritten.layout.order == order
    and if rewrite_with_each_number(routine, flow, order, registers, effort) returns again {
      found.rewritten == again
    }
}

pub proof fn given_order_never_loses(
  routine: Routine,
  flow: Flow,
  plain: Plain?,
  order: [Int],
  claimed: RegisterCount,
  registers: RegisterCount,
  effort: Count,
) {
  require is_ready(routine, flow, plain), is_order(order, flow.sizes.size)
  require claimed <= min(registers, most_retried)
  claim if code_for_order(routine, flow, plain, order, registers, effort) returns honest
      and code_for_order(routine, flow, plain, order, claimed, effort) returns modest {
    honest.cost(routine) <= modest.cost(routine)
  }

  one_version_never_loses(routine, flow, order, claimed, registers, effort)
  if plain is some(other) {
    one_version_never_loses(other.routine, other.flow, order, claimed, registers, effort)
    if rewrite_with_each_number(other.routine, other.flow, order, claimed, effort) returns tried {
      each_index_loads(other.routine, tried, claimed, tried.blocks.size)
    }
  }
}

proof fn one_version_never_loses(
  routine: Routine,
  flow: Flow,
  order: [Int],
  claimed: RegisterCount,
  registers: RegisterCount,
  effort: Count,
) {
  require is_ready(routine, flow, none), is_order(order, flow.sizes.size)
  require claimed <= min(registers, most_retried)
  decreases registers
  claim if rewrite_with_each_number(routine, flow, order, registers, effort) returns honest
      and rewrite_with_each_number(routine, flow, order, claimed, effort) returns modest {
    weighted_loads(routine, honest) <= weighted_loads(routine, modest)
  }

  if claimed < registers and next_fewer(registers) is some(fewer) {
    one_version_never_loses(routine, flow, order, claimed, fewer, effort)
  }
}

pub proof fn any_order_never_loses(
  routine: Routine,
  flow: Flow,
  plain: Plain?,
  claimed: RegisterCount,
  registers: RegisterCount,
  effort: Count,
) {
  require is_ready(routine, flow, plain), claimed <= min(registers, most_retried)
  decreases registers
  claim if code_for_any_order(routine, flow, plain, registers, effort) returns honest
      and code_for_any_order(routine, flow, plain, claimed, effort) returns modest {
    honest.own.code.cost(routine) <= modest.own.code.cost(routine)
  }

  if claimed < registers and next_fewer(registers) is some(fewer) {
    any_order_never_loses(routine, flow, plain, claimed, fewer, effort)
  }
}

// Nor does a counter cost anything, since the plain version is searched just as it would be alone.

// Whether these are the arguments that a plain version is searched with, when it's given alone.
spec fn is_alone(version: Plain?, indexed: Routine, own_flow: Flow, own_plain: Plain?) -> Bool {
  version is some(plain)
    and identical(plain.routine, indexed)
    and identical(plain.flow, own_flow)
    and own_plain is none
}

pub proof fn given_order_beats_plain(
  routine: Routine,
  flow: Flow,
  plain: Plain?,
  indexed: Routine,
  own_flow: Flow,
  own_plain: Plain?,
  order: [Int],
  registers: RegisterCount,
  effort: Count,
) {
  require is_ready(routine, flow, plain), is_order(order, flow.sizes.size)
  require is_alone(plain, indexed, own_flow, own_plain)
  claim if code_for_order(routine, flow, plain, order, registers, effort) returns code
      and code_for_order(indexed, own_flow, own_plain, order, registers, effort) returns rival {
    weighted_loads(routine, code) <= weighted_loads(indexed, rival)
  }

  if rewrite_with_each_number(indexed, own_flow, order, registers, effort) returns tried {
    each_index_loads(indexed, tried, registers, tried.blocks.size)
  }
}

pub proof fn any_order_finds_plain(
  routine: Routine,
  flow: Flow,
  plain: Plain?,
  indexed: Routine,
  own_flow: Flow,
  own_plain: Plain?,
  registers: RegisterCount,
  effort: Count,
) {
  require is_ready(routine, flow, plain), is_alone(plain, indexed, own_flow, own_plain)
  decreases registers
  claim if code_for_any_order(routine, flow, plain, registers, effort) returns both
      and code_for_any_order(indexed, own_flow, own_plain, registers, effort) returns alone {
    both.plain == alone.own
  }

  if next_fewer(registers) is some(fewer) {
    any_order_finds_plain(routine, flow, plain, indexed, own_flow, own_plain, fewer, effort)
  }
}
