// Why code that passes the check is correct on every path.
//
// The check's functions claim that they compute what known.stet defines. These lemmas show that
// whatever is known like that is true on the processor.

part of check

spec fn agrees(known: Int?, value: Int) -> Bool { known is none or known == value }

proof fn loads_agree(loads: [Pointer], register: Int, known: Int?, value: Int) {
  require agrees(known, value)
  claim agrees(known_after_loads(loads, register, known), after_loads(loads, register, value))
}

proof fn instructions_agree(
  instructions: [CodeInstruction],
  indexes: [Int],
  register: Int,
  known: Int?,
  value: Int,
) {
  require agrees(known, value)
  claim agrees(
    known_after_instructions(instructions, register, known),
    after_instructions(instructions, indexes, register, value),
  )

  if instructions.size > 0 {
    instructions_agree(instructions[..instructions.size - 1], indexes, register, known, value)
  }
}

// What a block expects is true after any path to it, by induction on the path.
proof fn entry_agrees(code: Code, path: [Run], number: Int, register: Int, junk: Int) {
  require is_linked(code), 0 <= number < code.blocks.size, leads_to(code, path, number)
  claim agrees(
    known_after_loads(code.blocks[number].expects, register, none),
    after_path(code, path, register, junk),
  )

  if path.last() is some(last) {
    earlier = path[..path.size - 1]
    block = code.blocks[last.block]
    value = after_path(code, earlier, register, junk)
    entry_agrees(code, earlier, last.block, register, junk)
    instructions_agree(
      block.instructions,
      last.indexes,
      register,
      known_after_loads(block.expects, register, none),
      value,
    )

    // So what's known at the last block's exit is true, and it includes all that this one expects.
    prove hands_over(code, block, number)
  } else {
    loads_agree(code.prologue, register, none, junk)
  }
}

proof fn sure_access_reaches(
  source: Block,
  code: Code,
  number: Int,
  at: Int,
  path: [Run],
  indexes: [Int],
  junk: Int,
) {
  require is_linked(code), 0 <= number < code.blocks.size, leads_to(code, path, number)
  require is_sure_at(source, code.blocks[number], at, code.layout.addresses)
  claim reaches(source, code.blocks[number], at, code, path, indexes, junk)

  block = code.blocks[number]
  if block.instructions.get(at)?.access is some(access) {
    register = access.register
    entry_agrees(code, path, number, register, junk)
    instructions_agree(
      block.instructions[..at],
      indexes,
      register,
      known_after_loads(block.expects, register, none),
      after_path(code, path, register, junk),
    )
  }
}

proof fn sure_block_reaches(source: Block, code: Code, number: Int, path: [Run]) {
  require is_linked(code), 0 <= number < code.blocks.size, leads_to(code, path, number)
  require is_sure_block(source, code.blocks[number], code.layout.addresses)
  claim always_reaches(source, code.blocks[number], code, path)

  prove every at in 0..code.blocks[number].instructions.size {
    every indexes: List<Int> {
      every junk: Int {
        reaches(source, code.blocks[number], at, code, path, indexes, junk)
      }
    }
  } by {
    sure_access_reaches(source, code, number, at, path, indexes, junk)
  }
}

proof fn sure_code_is_correct(routine: Routine, code: Code, registers: Int) {
  require is_sure_code(routine, code, registers)
  claim is_correct(routine, code, registers)

  prove every number, block in code.blocks {
    every path: List<Run> {
      if leads_to(code, path, number) { always_reaches(routine.blocks[number], block, code, path) }
    }
  } by {
    sure_block_reaches(routine.blocks[number], code, number, path)
  }
}
