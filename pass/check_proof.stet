// Why code that passes the check is correct on every path.
//
// The check's functions claim that they compute what's defined here: what's known of each register,
// given only what its block expects. The lemmas show that whatever is known like that is true on
// the processor.

part of check

spec fn known_after_loads(loads: [Pointer], register: Int, known: Int?) -> Int? {
  last = loads.last() else return known
  if last.register == register { return last.address }
  known_after_loads(loads[..loads.size - 1], register, known)
}

spec fn known_after_instruction(instruction: CodeInstruction, register: Int, known: Int?) -> Int? {
  access = instruction.access else return known
  if access.register != register { return known }

  match access.load {
    some(:address(address)) => address + access.step.distance
    some(:indexed(_)) => none
    none => (try known) + access.step.distance
  }
}

spec fn known_after_instructions(
  instructions: [CodeInstruction],
  register: Int,
  known: Int?,
) -> Int? {
  last = instructions.last() else return known
  before = known_after_instructions(instructions[..instructions.size - 1], register, known)
  known_after_instruction(last, register, before)
}

// What's known of a register after the first few of a block's instructions.
spec fn known_within(block: CodeBlock, done: [CodeInstruction], register: Int) -> Int? {
  known_after_instructions(done, register, known_after_loads(block.expects, register, none))
}

spec fn known_at_exit(block: CodeBlock, register: Int) -> Int? {
  known_after_loads(block.preloads, register, known_within(block, block.instructions, register))
}

// Whether an access is sure to reach its operand, given what's known of its register.
spec fn is_sure(operand: Operand, access: Access, addresses: [Int], known: Int?) -> Bool {
  match access.load {
    some(:address(address)) => operand is :word(_, _) and is_word_of(operand, 0, addresses, address)
    some(:indexed(base)) => operand is :indexed(_) and is_word_of(operand, 0, addresses, base)
    none => operand is :word(_, _)
      and known is some(address)
      and is_word_of(operand, 0, addresses, address)
  }
}

spec fn is_sure_at(source: Block, block: CodeBlock, at: Int, addresses: [Int]) -> Bool {
  operand = source.instructions.get(at)?.operand else return true
  access = block.instructions.get(at)?.access else return false
  is_sure(
    operand,
    access,
    addresses,
    known_within(block, block.instructions[..at], access.register),
  )
}

// Whether a block is known to leave all that another one expects.
spec fn hands_over(code: Code, block: CodeBlock, successor: Int) -> Bool {
  code.blocks.get(successor) is some(next)
    and every pointer in next.expects { known_at_exit(block, pointer.register) == pointer.address }
}

// Whether the prologue and each jump are known to leave all that the next block expects.
spec fn is_linked(code: Code) -> Bool {
  code.blocks.size > 0
    and (every pointer in code.blocks[0].expects {
      known_after_loads(code.prologue, pointer.register, none) == pointer.address
    })
    and every block in code.blocks {
      every successor in block.successors { hands_over(code, block, successor) }
    }
}

spec fn agrees(known: Int?, value: Int) -> Bool { known is none or known == value }

proof fn loads_agree(loads: [Pointer], register: Int, known: Int?, value: Int) {
  require agrees(known, value)
  claim agrees(known_after_loads(loads, register, known), after_loads(loads, register, value))
}

proof fn instructions_agree(
  instructions: [CodeInstruction],
  indexes: [Int],
  register: Int,
  known: Int?,
  value: Int,
) {
  require agrees(known, value)
  claim agrees(
    known_after_instructions(instructions, register, known),
    after_instructions(instructions, indexes, register, value),
  )

  if instructions.size > 0 {
    instructions_agree(instructions[..instructions.size - 1], indexes, register, known, value)
  }
}

// What a block expects is true after any path to it, by induction on the path.
proof fn entry_agrees(code: Code, path: [Run], number: Int, register: Int, junk: Int) {
  require is_linked(code), 0 <= number < code.blocks.size, leads_to(code, path, number)
  claim agrees(
    known_after_loads(code.blocks[number].expects, register, none),
    after_path(code, path, register, junk),
  )

  if path.last() is some(last) {
    earlier = path[..path.size - 1]
    block = code.blocks[last.block]
    value = after_path(code, earlier, register, junk)
    entry_agrees(code, earlier, last.block, register, junk)
    instructions_agree(
      block.instructions,
      last.indexes,
      register,
      known_after_loads(block.expects, register, none),
      value,
    )

    // So what's known at the last block's exit is true, and it includes all that this one expects.
    prove hands_over(code, block, number)
  } else {
    loads_agree(code.prologue, register, none, junk)
  }
}

proof fn sure_access_reaches(
  source: Block,
  code: Code,
  number: Int,
  at: Int,
  path: [Run],
  indexes: [Int],
  junk: Int,
) {
  require is_linked(code), 0 <= number < code.blocks.size, leads_to(code, path, number)
  require is_sure_at(source, code.blocks[number], at, code.layout.addresses)
  claim reaches(source, code.blocks[number], at, code, path, indexes, junk)

  block = code.blocks[number]
  if block.instructions.get(at)?.access is some(access) {
    register = access.register
    entry_agrees(code, path, number, register, junk)
    instructions_agree(
      block.instructions[..at],
      indexes,
      register,
      known_after_loads(block.expects, register, none),
      after_path(code, path, register, junk),
    )
  }
}

spec fn is_sure_block(source: Block, block: CodeBlock, addresses: [Int]) -> Bool {
  every at in 0..block.instructions.size { is_sure_at(source, block, at, addresses) }
}

proof fn sure_block_reaches(source: Block, code: Code, number: Int, path: [Run]) {
  require is_linked(code), 0 <= number < code.blocks.size, leads_to(code, path, number)
  require is_sure_block(source, code.blocks[number], code.layout.addresses)
  claim always_reaches(source, code.blocks[number], code, path)

  prove every at in 0..code.blocks[number].instructions.size {
    every indexes: List<Int> {
      every junk: Int {
        reaches(source, code.blocks[number], at, code, path, indexes, junk)
      }
    }
  } by {
    sure_access_reaches(source, code, number, at, path, indexes, junk)
  }
}

proof fn sure_code_is_correct(routine: Routine, code: Code, registers: Int) {
  require is_linked(code),
    code.blocks.size == routine.blocks.size,
    loads_fit(code.prologue, registers)
  require every number, block in code.blocks {
    is_same_block(routine.blocks[number], block, registers)
      and is_sure_block(routine.blocks[number], block, code.layout.addresses)
  }

  claim is_correct(routine, code, registers)

  prove every number, block in code.blocks {
    every path: List<Run> {
      if leads_to(code, path, number) { always_reaches(routine.blocks[number], block, code, path) }
    }
  } by {
    sure_block_reaches(routine.blocks[number], code, number, path)
  }
}
