// Arranges a routine's variables in memory, so that a signal processor's address registers can
// usually reach the next one with a free step.

pub module

import ./pass/cheapest { code_for_any_order, code_for_order }
import ./pass/code as target
import ./pass/flow { Flow }
import ./pass/layout as memory
import ./pass/listing as assembly
import ./pass/plain { is_plain_version, plain_version, plain_version_is_unique }
import ./pass/processor { Run, is_correct, is_cost, is_profile, loads_run }
import ./pass/routine as source

// What the pass is given.
pub type Routine = source.Routine
pub type Variable = source.Variable
pub type Block = source.Block
pub type Instruction = source.Instruction
pub type Operand = source.Operand
pub type Change = source.Change
pub type Offset = source.Offset
pub type RegisterCount = target.RegisterCount
pub type Count = source.Count
pub type Frequency = source.Frequency
pub type Malformed = source.Malformed
pub type Position = source.Position

// What it returns.
pub type Code = target.Code
pub type CodeBlock = target.CodeBlock
pub type CodeInstruction = target.CodeInstruction
pub type Access = target.Access
pub type Load = target.Load
pub type Step = target.Step
pub type Pointer = target.Pointer
pub type Layout = memory.Layout
pub type NotAnOrder = memory.NotAnOrder

// The costs are counts of the address loads that run.
pub data Arrangement {
  code: Code,  // It includes the layout.
  cost: Int,
  declared_cost: Int,  // The cost of what `rewrite` makes of declaration order.
}

// The search takes time in proportion to its effort. It's random, but its seed is fixed, so the
// same arguments always give the same code.
pub const default_effort = 4

// Chooses a layout for a routine's variables, and rewrites the routine for it. The variables stay
// in declaration order unless another order costs less.
pub fn arrange(
  routine: Routine,
  registers: RegisterCount,
  effort: Count = default_effort,
) -> Arrangement fails Malformed uses nothing {
  claim terminates
  claim succeeds == routine.makes_sense()
  claim if fails reason { routine.has_fault(reason) }
  claim if succeeds { result.code.layout.packs(routine.variables) }
  claim if succeeds { is_correct(routine, result.code, registers) }

  // The costs are those of real code, and a new order is only used if it's cheaper.
  claim if succeeds {
    result.code.cost(routine) == result.cost <= result.declared_cost
  }

  claim if succeeds { is_cost(result.cost, routine, result.code) }

  spec unchanged = memory.declaration_order(routine.variables)
  claim if succeeds and rewrite(routine, unchanged, registers, effort) returns baseline {
    result.declared_cost == baseline.cost(routine)
      and (result.cost < result.declared_cost or result.code == baseline)
  }

  // So the processor never runs more loads than it would have.
  claim if succeeds and rewrite(routine, unchanged, registers, effort) returns baseline {
    every calls: List<List<Run>> {
      if is_profile(routine, calls) { loads_run(result.code, calls) <= loads_run(baseline, calls) }
    }
  }

  // A caller gains nothing by handing the layout to `rewrite`.
  claim if succeeds
      and rewrite(routine, result.code.layout.order, registers, effort) returns again {
    result.cost <= again.cost(routine)
  }

  routine.validate()
  (flow, plain) = (Flow(routine), plain_version(routine))
  order = memory.declaration_order(routine.variables)
  declared = code_for_order(routine, flow, plain, order, registers, effort)
  found = code_for_any_order(routine, flow, plain, registers, effort).own.code

  (declared_cost, found_cost) = (declared.cost(routine), found.cost(routine))
  if found_cost < declared_cost {
    Arrangement { code: found, cost: found_cost, declared_cost }
  } else {
    Arrangement { code: declared, cost: declared_cost, declared_cost }
  }
}

// Rewrites a routine for a layout that the caller has chosen. `order` lists the variables from the
// lowest address to the highest.
pub fn rewrite(
  routine: Routine,
  order: [Int],
  registers: RegisterCount,
  effort: Count = default_effort,
) -> Code fails Malformed | NotAnOrder uses nothing {
  claim terminates
  claim succeeds == (routine.makes_sense() and memory.is_order(order, routine.variables.size))
  claim if fails Malformed(reason) { routine.has_fault(reason) }
  claim if fails NotAnOrder(_) { not memory.is_order(order, routine.variables.size) }
  claim if succeeds {
    result.layout.order == order and result.layout.packs(routine.variables)
  }

  claim if succeeds { is_correct(routine, result, registers) }

  routine.validate()
  _ = Layout(routine.variables, order)
  (flow, plain) = (Flow(routine), plain_version(routine))
  code_for_order(routine, flow, plain, order, registers, effort)
}

// Nobody gets cheaper code by claiming fewer registers than they have, for any number up to 8.
pub proof fn spare_registers_cost_nothing(
  routine: Routine,
  order: [Int],
  claimed: RegisterCount,
  registers: RegisterCount,
  effort: Count,
) {
  require claimed <= min(registers, 8)
  claim if arrange(routine, registers, effort) returns honest
      and arrange(routine, claimed, effort) returns modest {
    honest.cost <= modest.cost and honest.declared_cost <= modest.declared_cost
  }

  claim if rewrite(routine, order, registers, effort) returns honest
      and rewrite(routine, order, claimed, effort) returns modest {
    honest.cost(routine) <= modest.cost(routine)
  }

  if routine.makes_sense() and Flow(routine) returns flow and plain_version(routine) returns plain {
    unchanged = memory.declaration_order(routine.variables)
    cheapest.given_order_never_loses(routine, flow, plain, unchanged, claimed, registers, effort)
    cheapest.any_order_never_loses(routine, flow, plain, claimed, registers, effort)
    if memory.is_order(order, routine.variables.size) {
      cheapest.given_order_never_loses(routine, flow, plain, order, claimed, registers, effort)
    }
  }
}

// Nobody gets cheaper code by writing all of their counted accesses as plain run-time indexes.
pub proof fn counters_cost_nothing(
  routine: Routine,
  indexed: Routine,
  order: [Int],
  registers: RegisterCount,
  effort: Count,
) {
  require is_plain_version(indexed, routine)
  claim if arrange(routine, registers, effort) returns named
      and arrange(indexed, registers, effort) returns unnamed {
    named.cost <= unnamed.cost and named.declared_cost <= unnamed.declared_cost
  }

  claim if rewrite(routine, order, registers, effort) returns named
      and rewrite(indexed, order, registers, effort) returns unnamed {
    named.cost(routine) <= unnamed.cost(indexed)
  }

  if routine.makes_sense()
      and Flow(routine) returns flow
      and plain_version(routine) returns plain
      and Flow(indexed) returns own_flow
      and plain_version(indexed) returns own_plain {
    plain_version_is_unique(routine, indexed)
    if plain is not none {
      unchanged = memory.declaration_order(routine.variables)
      cheapest.given_order_beats_plain(
        routine, flow, plain, indexed, own_flow, own_plain, unchanged, registers, effort,
      )
      cheapest.any_order_finds_plain(
        routine, flow, plain, indexed, own_flow, own_plain, registers, effort,
      )
      if memory.is_order(order, routine.variables.size) {
        cheapest.given_order_beats_plain(
          routine, flow, plain, indexed, own_flow, own_plain, order, registers, effort,
        )
      }
    }
  }
}

// The layout and the code as assembly, for people to read. The code has to be for this routine.
pub fn listing(routine: Routine, code: Code) -> Text { assembly.listing(routine, code) }
