// A routine as it would be if each counted access were a plain run-time index.
//
// The search can do worse when it has more to choose from. But code for the plain routine serves
// the real one at the same cost, so the pass searches both.

part plain_proof

import ./code { Access, Code, CodeBlock, CodeInstruction, Pointer }
import ./flow { Flow }
import ./known {
  Known, hands_over, is_good_block, is_sure_at, is_sure_code, known_after_instructions,
  known_after_loads, known_at_exit, known_within,
}
import ./processor { loads_in, weighted_loads }
import ./routine { Block, Instruction, Routine }

// No code for the plain routine can cost less than its floor.
pub data Plain { routine: Routine, flow: Flow, floor: Int }

// Returns none if the routine has no counted accesses.
pub fn plain_version(routine: Routine) -> Plain? {
  proved require routine.makes_sense()
  claim stands_for(result, routine) and (result is none) == not has_counted_access(routine)
  claim if result is some(plain) and Flow(plain.routine) returns flow {
    identical(plain.flow, flow)
  }

  if not has_counted_access(routine) { return none }
  plain = with_plain_indexes(routine)
  Plain { routine: plain, flow: Flow(plain), floor: cost_of_indexes(plain) }
}

fn cost_of_indexes(routine: Routine) -> Int {
  claim result == indexed_loads(routine, routine.blocks.size)

  var total = 0
  for block in routine.blocks {
    total += block.frequency * block.instructions.count(each => each.operand is some(:indexed(_)))
  }

  total
}

pub fn has_counted_access(routine: Routine) -> Bool {
  routine.blocks.any(
    block => block.instructions.any(each => each.operand is some(:counted(_, _, _)))
  )
}

pub fn with_plain_indexes(routine: Routine) -> Routine {
  claim is_plain_version(result, routine)

  blocks = routine.blocks.map(block => Block {
    ..block,
    instructions: block.instructions.map(with_plain_index),
  })

  Routine { ..routine, blocks }
}

fn with_plain_index(instruction: Instruction) -> Instruction {
  some(:counted(array, _, _)) = instruction.operand else return instruction
  Instruction { ..instruction, operand: :indexed(array) }
}

// Turns code for the plain version into code for the routine, by having each counted access's load
// add its counter.
pub fn with_counters(routine: Routine, code: Code) -> Code {
  claim is_recast(result, code, routine)

  blocks = List.filled_by(
    code.blocks.size,
    number => block_with_counters(routine.blocks[number], code.blocks[number]),
  )
  Code { ..code, blocks }
}

fn block_with_counters(source: Block, block: CodeBlock) -> CodeBlock {
  claim is_recast_block(result, block, source)

  instructions = List.filled_by(
    block.instructions.size,
    at => with_counter(source.instructions[at], block.instructions[at]),
  )
  CodeBlock { ..block, instructions }
}

fn with_counter(source: Instruction, instruction: CodeInstruction) -> CodeInstruction {
  claim is_recast_instruction(result, instruction, source)

  some(:counted(_, counter, offset)) = source.operand else return instruction
  access = instruction.access else return instruction
  some(:indexed(base)) = access.load else return instruction
  CodeInstruction {
    ..instruction,
    access: Access { ..access, load: :counted(base + offset, counter) },
  }
}
