// Why code for the plain version serves the routine. Only loads of a plain index change, and
// nothing was known of a register after one of those, so whatever was known still is.

part of plain

// Whether two routines are the same, except that the first has a plain index for each counted one.
pub spec fn is_plain_version(plain: Routine, routine: Routine) -> Bool {
  plain.variables == routine.variables
    and plain.counters == routine.counters
    and plain.calls == routine.calls
    and plain.blocks.size == routine.blocks.size
    and every number, block in routine.blocks { is_plain_block(plain.blocks[number], block) }
}

spec fn is_plain_block(plain: Block, block: Block) -> Bool {
  plain.successors == block.successors
    and plain.frequency == block.frequency
    and plain.instructions.size == block.instructions.size
    and every at, instruction in block.instructions {
      is_plain_instruction(plain.instructions[at], instruction)
    }
}

spec fn is_plain_instruction(plain: Instruction, instruction: Instruction) -> Bool {
  plain.operation == instruction.operation
    and plain.change == instruction.change
    and match instruction.operand {
      some(:counted(array, _, _)) => plain.operand is some(:indexed(same)) and same == array
      else => plain.operand == instruction.operand
    }
}

pub spec fn stands_for(version: Plain?, routine: Routine) -> Bool {
  plain = version else return true
  is_plain_version(plain.routine, routine)
    and plain.routine.makes_sense()
    and plain.flow.describes(plain.routine)
    and plain.floor == indexed_loads(plain.routine, plain.routine.blocks.size)
}

pub spec fn is_recast(code: Code, plain: Code, routine: Routine) -> Bool {
  code.layout == plain.layout
    and code.prologue == plain.prologue
    and code.blocks.size == plain.blocks.size
    and every number, block in code.blocks {
      routine.blocks.get(number) is some(source)
        and is_recast_block(block, plain.blocks[number], source)
    }
}

spec fn is_recast_block(block: CodeBlock, plain: CodeBlock, source: Block) -> Bool {
  block.expects == plain.expects
    and block.preloads == plain.preloads
    and block.successors == plain.successors
    and block.instructions.size == plain.instructions.size
    and every at, instruction in block.instructions {
      source.instructions.get(at) is some(original)
        and is_recast_instruction(instruction, plain.instructions[at], original)
    }
}

spec fn is_recast_instruction(
  instruction: CodeInstruction,
  plain: CodeInstruction,
  source: Instruction,
) -> Bool {
  some(:counted(_, counter, offset)) = source.operand else return instruction == plain
  before = plain.access else return instruction == plain
  some(:indexed(base)) = before.load else return instruction == plain
  access = instruction.access else return false
  some(:counted(address, added)) = access.load else return false
  instruction.operation == plain.operation
    and instruction.change == plain.change
    and access.register == before.register
    and access.step == before.step
    and address == base + offset
    and added == counter
}

// How often the first `count` blocks use a plain index.
spec fn indexed_loads(routine: Routine, count: Int) -> Int {
  decreases max(count, 0)

  block = routine.blocks.get(count - 1) else return 0
  indexed_loads(routine, count - 1)
    + block.frequency * block.instructions.count(each => each.operand is some(:indexed(_)))
}
