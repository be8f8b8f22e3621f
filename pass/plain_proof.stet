// Why code for the plain version serves the routine. Only loads of a plain index change, and
// nothing was known of a register after one of those, so whatever was known still is.

part of plain

// Whether two routines are the same, except that the first has a plain index for each counted one.
pub spec fn is_plain_version(plain: Routine, routine: Routine) -> Bool {
  plain.variables == routine.variables
    and plain.counters == routine.counters
    and plain.calls == routine.calls
    and plain.blocks.size == routine.blocks.size
    and every number, block in routine.blocks { is_plain_block(plain.blocks[number], block) }
}

spec fn is_plain_block(plain: Block, block: Block) -> Bool {
  plain.successors == block.successors
    and plain.frequency == block.frequency
    and plain.instructions.size == block.instructions.size
    and every at, instruction in block.instructions {
      is_plain_instruction(plain.instructions[at], instruction)
    }
}

spec fn is_plain_instruction(plain: Instruction, instruction: Instruction) -> Bool {
  plain.operation == instruction.operation
    and plain.change == instruction.change
    and plain.is_conditional == instruction.is_conditional
    and match instruction.operand {
      some(:counted(array, _, _)) => plain.operand is some(:indexed(same)) and same == array
      else => plain.operand == instruction.operand
    }
}

pub spec fn stands_for(version: Plain?, routine: Routine) -> Bool {
  plain = version else return true
  is_plain_version(plain.routine, routine)
    and plain.routine.makes_sense()
    and plain.flow.describes(plain.routine)
    and plain.floor == indexed_loads(plain.routine, plain.routine.blocks.size)
}

pub proof fn plain_version_is_unique(routine: Routine, indexed: Routine) {
  require routine.makes_sense(), is_plain_version(indexed, routine)
  claim not has_counted_access(indexed)
  claim if plain_version(routine) returns version {
    identical(indexed, if version is some(plain) { plain.routine } else { routine })
  }
}

pub spec fn is_recast(code: Code, plain: Code, routine: Routine) -> Bool {
  code.layout == plain.layout
    and code.prologue == plain.prologue
    and code.blocks.size == plain.blocks.size
    and every number, block in code.blocks {
      routine.blocks.get(number) is some(source)
        and is_recast_block(block, plain.blocks[number], source)
    }
}

spec fn is_recast_block(block: CodeBlock, plain: CodeBlock, source: Block) -> Bool {
  block.expects == plain.expects
    and block.preloads == plain.preloads
    and block.successors == plain.successors
    and block.instructions.size == plain.instructions.size
    and every at, instruction in block.instructions {
      source.instructions.get(at) is some(original)
        and is_recast_instruction(instruction, plain.instructions[at], original)
    }
}

spec fn is_recast_instruction(
  instruction: CodeInstruction,
  plain: CodeInstruction,
  source: Instruction,
) -> Bool {
  some(:counted(_, counter, offset)) = source.operand else return instruction == plain
  before = plain.access else return instruction == plain
  some(:indexed(base)) = before.load else return instruction == plain
  access = instruction.access else return false
  some(:counted(address, added)) = access.load else return false
  instruction.operation == plain.operation
    and instruction.change == plain.change
    and instruction.is_conditional == plain.is_conditional
    and access.register == before.register
    and access.step == before.step
    and address == base + offset
    and added == counter
}

proof fn known_is_kept(
  source: Block,
  plain: CodeBlock,
  block: CodeBlock,
  count: Int,
  register: Int,
) {
  require is_recast_block(block, plain, source), 0 <= count <= block.instructions.size
  decreases count

  spec known = known_within(plain, plain.instructions[..count], register)
  claim known is none or known == known_within(block, block.instructions[..count], register)

  if count > 0 { known_is_kept(source, plain, block, count - 1, register) }
}

proof fn loads_keep_known(loads: [Pointer], register: Int, known: Known?) {
  spec loaded = known_after_loads(loads, register, none)
  claim loaded is none or loaded == known_after_loads(loads, register, known)
}

proof fn block_stays_good(
  source: Block,
  plain_source: Block,
  plain: CodeBlock,
  block: CodeBlock,
  addresses: [Int],
  registers: Int,
) {
  require is_plain_block(plain_source, source), is_recast_block(block, plain, source)
  require is_good_block(plain_source, plain, addresses, registers)
  claim is_good_block(source, block, addresses, registers)
  claim every register: Int {
    known_at_exit(plain, register) is none
      or known_at_exit(plain, register) == known_at_exit(block, register)
  } by {
    known_is_kept(source, plain, block, block.instructions.size, register)
    loads_keep_known(block.preloads, register, known_within(block, block.instructions, register))
  }
}

pub proof fn recasting_is_sound(
  routine: Routine,
  plain: Routine,
  rival: Code,
  code: Code,
  registers: Int,
) {
  require is_plain_version(plain, routine),
    is_sure_code(plain, rival, registers),
    is_recast(code, rival, routine)
  claim is_sure_code(routine, code, registers)
  claim weighted_loads(routine, code) == weighted_loads(plain, rival)

  prove every number, block in code.blocks {
    is_good_block(routine.blocks[number], block, code.layout.addresses, registers)
      and every successor in block.successors { hands_over(code, block, successor) }
  } by {
    block_stays_good(
      routine.blocks[number],
      plain.blocks[number],
      rival.blocks[number],
      block,
      code.layout.addresses,
      registers,
    )
  }

  prove every number in 0..code.blocks.size { loads_in(code, number) == loads_in(rival, number) }
}

// How often the first `count` blocks use a plain index.
spec fn indexed_loads(routine: Routine, count: Int) -> Int {
  decreases max(count, 0)

  block = routine.blocks.get(count - 1) else return 0
  indexed_loads(routine, count - 1)
    + block.frequency * block.instructions.count(each => each.operand is some(:indexed(_)))
}

pub proof fn each_index_loads(routine: Routine, code: Code, registers: Int, count: Int) {
  require is_sure_code(routine, code, registers), 0 <= count <= routine.blocks.size
  decreases count
  claim indexed_loads(routine, count) <= range_list(0, count).sum(number => {
    (routine.blocks.get(number)?.frequency else 0) * loads_in(code, number)
  })

  if count > 0 {
    each_index_loads(routine, code, registers, count - 1)
    source = routine.blocks[count - 1]

    prove source.instructions.count(each => each.operand is some(:indexed(_)))
      <= loads_in(code, count - 1)
  }
}
