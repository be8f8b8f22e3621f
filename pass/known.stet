// What's known of each register, given only what its block expects. This is only for claims.
//
// The check accepts just the code that `is_sure_code` describes, and `emit` writes only such code.

import ./code { Access, Code, CodeBlock, CodeInstruction, Pointer }
import ./processor { is_same_block, is_word_of, loads_fit }
import ./routine { Block, Change, Operand, Routine }

// A register holds this address, plus the counter's present value if there is one.
pub spec data Known { address: Int, counter: Int? }

pub spec fn known_from(pointer: Pointer) -> Known {
  Known { address: pointer.address, counter: pointer.counter }
}

pub spec fn known_after_loads(loads: [Pointer], register: Int, known: Known?) -> Known? {
  last = loads.last() else return known
  if last.register == register { return known_from(last) }
  known_after_loads(loads[..loads.size - 1], register, known)
}

// What's known of the address that an access uses.
pub spec fn known_at_access(access: Access, known: Known?) -> Known? {
  match access.load {
    some(:address(address)) => Known { address, counter: none }
    some(:indexed(_)) => none
    some(:counted(address, counter)) => Known { address, counter }
    none => known
  }
}

// A change leaves the register where it is, which is then that much less far above the counter.
pub spec fn known_after_change(change: Change?, known: Known) -> Known? {
  match change {
    some(:add(counter, amount)) if known.counter == counter => Known {
      ..known,
      address: known.address - amount,
    }
    some(:set(counter)) if known.counter == counter => none
    else => known
  }
}

// After a conditional instruction, all that's known is what's true whether or not it ran.
pub spec fn known_after_instruction(
  instruction: CodeInstruction,
  register: Int,
  known: Known?,
) -> Known? {
  ran = known_if_run(instruction, register, known)
  skipped = if instruction.access is some(access) and access.register == register {
    known_at_access(access, known)
  } else {
    known
  }

  if instruction.is_conditional and ran != skipped { none } else { ran }
}

spec fn known_if_run(instruction: CodeInstruction, register: Int, known: Known?) -> Known? {
  if instruction.access is some(access) and access.register == register {
    used = try known_at_access(access, known)
    known_after_change(instruction.change, Known {
      ..used,
      address: used.address + access.step.distance,
    })
  } else {
    known_after_change(instruction.change, try known)
  }
}

pub spec fn known_after_instructions(
  instructions: [CodeInstruction],
  register: Int,
  known: Known?,
) -> Known? {
  last = instructions.last() else return known
  before = known_after_instructions(instructions[..instructions.size - 1], register, known)
  known_after_instruction(last, register, before)
}

// What's known of a register after the first few of a block's instructions.
pub spec fn known_within(block: CodeBlock, done: [CodeInstruction], register: Int) -> Known? {
  known_after_instructions(done, register, known_after_loads(block.expects, register, none))
}

pub spec fn known_at_exit(block: CodeBlock, register: Int) -> Known? {
  known_after_loads(block.preloads, register, known_within(block, block.instructions, register))
}

// Whether an access is sure to reach its operand, given what's known of its register.
pub spec fn is_sure(operand: Operand, access: Access, addresses: [Int], known: Known?) -> Bool {
  if operand is :indexed(_) {
    access.load is some(:indexed(base)) and is_word_of(operand, 0, addresses, base)
  } else {
    known_at_access(access, known) is some(used) and is_address_of(operand, addresses, used)
  }
}

pub spec fn is_address_of(operand: Operand, addresses: [Int], known: Known) -> Bool {
  is_word_of(operand, 0, addresses, known.address) and match operand {
    :word(_, _) => known.counter is none
    :indexed(_) => false
    :counted(_, counter, _) => known.counter == counter
  }
}

pub spec fn is_sure_at(source: Block, block: CodeBlock, at: Int, addresses: [Int]) -> Bool {
  operand = source.instructions.get(at)?.operand else return true
  access = block.instructions.get(at)?.access else return false
  is_sure(
    operand,
    access,
    addresses,
    known_within(block, block.instructions[..at], access.register),
  )
}

// Whether a block is known to leave all that another one expects.
pub spec fn hands_over(code: Code, block: CodeBlock, successor: Int) -> Bool {
  code.blocks.get(successor) is some(next) and every pointer in next.expects {
    known_at_exit(block, pointer.register) == known_from(pointer)
  }
}

// Whether the prologue and each jump are known to leave all that the next block expects.
pub spec fn is_linked(code: Code) -> Bool {
  code.blocks.size > 0
    and (every pointer in code.blocks[0].expects {
      known_after_loads(code.prologue, pointer.register, none) == known_from(pointer)
    })
    and every block in code.blocks {
      every successor in block.successors { hands_over(code, block, successor) }
    }
}

pub spec fn is_sure_block(source: Block, block: CodeBlock, addresses: [Int]) -> Bool {
  every at in 0..block.instructions.size { is_sure_at(source, block, at, addresses) }
}

pub spec fn is_good_block(
  source: Block,
  block: CodeBlock,
  addresses: [Int],
  registers: Int,
) -> Bool {
  is_same_block(source, block, registers)
    and loads_fit(block.expects, registers)
    and is_sure_block(source, block, addresses)
}

pub spec fn is_sure_code(routine: Routine, code: Code, registers: Int) -> Bool {
  code.blocks.size == routine.blocks.size
    and is_linked(code)
    and loads_fit(code.prologue, registers)
    and every number, block in code.blocks {
      is_good_block(routine.blocks[number], block, code.layout.addresses, registers)
    }
}
