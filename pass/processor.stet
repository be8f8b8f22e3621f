// What the processor does, and what it means for code to be correct. This is only for claims, and
// shares nothing with the check that's proved against it.
//
// No register affects another, so each function follows just one. `junk` is what that register held
// when the routine was called.

import ./code { Access, Code, CodeBlock, CodeInstruction, Pointer }
import ./routine { Block, Instruction, Operand, Routine }

// One run of a block, with the run-time index of each of its instructions.
pub data Run { block: Int, indexes: List<Int> }

// The code does the routine's operations and jumps with only this many registers, and each access
// reaches its word after any path, whatever the indexes are and whatever the registers first held.
pub spec fn is_correct(routine: Routine, code: Code, registers: Int) -> Bool {
  code.blocks.size == routine.blocks.size
    and loads_fit(code.prologue, registers)
    and every number, block in code.blocks {
      is_same_block(routine.blocks[number], block, registers) and every path: List<Run> {
        if leads_to(code, path, number) {
          always_reaches(routine.blocks[number], block, code, path)
        }
      }
    }
}

pub spec fn loads_fit(loads: [Pointer], registers: Int) -> Bool {
  every load in loads { load.register < registers }
}

pub spec fn is_same_block(source: Block, block: CodeBlock, registers: Int) -> Bool {
  block.successors == source.successors
    and loads_fit(block.preloads, registers)
    and block.instructions.size == source.instructions.size
    and every at, instruction in block.instructions {
      is_same_instruction(source.instructions[at], instruction, registers)
    }
}

pub spec fn is_same_instruction(
  source: Instruction,
  instruction: CodeInstruction,
  registers: Int,
) -> Bool {
  instruction.operation == source.operation and match instruction.access {
    some(access) => source.operand is not none and access.register < registers
    none => source.operand is none
  }
}

// Whether a call can begin with these runs, and then enter this block.
pub spec fn leads_to(code: Code, path: [Run], number: Int) -> Bool {
  last = path.last() else return number == 0
  block = code.blocks.get(last.block) else return false
  block.successors.has(number) and leads_to(code, path[..path.size - 1], last.block)
}

// Whether each of a block's accesses reaches its word, when the block runs after this path.
pub spec fn always_reaches(source: Block, block: CodeBlock, code: Code, path: [Run]) -> Bool {
  every at in 0..block.instructions.size {
    every indexes: List<Int> {
      every junk: Int { reaches(source, block, at, code, path, indexes, junk) }
    }
  }
}

pub spec fn reaches(
  source: Block,
  block: CodeBlock,
  at: Int,
  code: Code,
  path: [Run],
  indexes: [Int],
  junk: Int,
) -> Bool {
  operand = source.instructions.get(at)?.operand else return true
  access = block.instructions.get(at)?.access else return false
  at_entry = after_path(code, path, access.register, junk)
  value = after_instructions(block.instructions[..at], indexes, access.register, at_entry)
  index = indexes.get(at) else 0
  is_word_of(operand, index, code.layout.addresses, accessed(access, index, value))
}

pub spec fn is_word_of(operand: Operand, index: Int, addresses: [Int], address: Int) -> Bool {
  match operand {
    :word(variable, element) => addresses.get(variable) is some(base) and address == base + element
    :indexed(array) => addresses.get(array) is some(base) and address == base + index
  }
}

// The address that an access uses, if its register held this value.
pub spec fn accessed(access: Access, index: Int, value: Int) -> Int {
  match access.load {
    some(:address(address)) => address
    some(:indexed(base)) => base + index
    none => value
  }
}

// Whether these calls, each a path through the blocks, are as many as the routine says, and between
// them run each block as often as it says.
pub spec fn is_profile(routine: Routine, calls: [List<Run>]) -> Bool {
  calls.size == routine.calls
    and every number, block in routine.blocks { times_run(calls, number) == block.frequency }
}

pub spec fn times_run(calls: [List<Run>], number: Int) -> Int {
  calls.sum(path => path.count(run => run.block == number))
}

// The number of loads that the processor runs in these calls.
pub spec fn loads_run(code: Code, calls: [List<Run>]) -> Int {
  calls.sum(path => code.prologue.size + path.sum(run => loads_in(code, run.block)))
}

// The number of loads in one run of a block.
pub spec fn loads_in(code: Code, number: Int) -> Int {
  block = code.blocks.get(number) else return 0
  block.instructions.count(instruction => instruction.access?.load is not none)
    + block.preloads.size
}

// Whether the processor runs just this many loads, in any calls that have the routine's
// frequencies. Frequencies may be guesses that no calls could have, so it also says what the cost
// is in general.
pub spec fn is_cost(cost: Int, routine: Routine, code: Code) -> Bool {
  cost == weighted_loads(routine, code) and every calls: List<List<Run>> {
    if is_profile(routine, calls) { loads_run(code, calls) == cost }
  }
}

pub spec fn weighted_loads(routine: Routine, code: Code) -> Int {
  routine.calls * code.prologue.size + range_list(0, code.blocks.size).sum(number => {
    (routine.blocks.get(number)?.frequency else 0) * loads_in(code, number)
  })
}

// The rest give a register's value after some code.

pub spec fn after_path(code: Code, path: [Run], register: Int, junk: Int) -> Int {
  last = path.last() else return after_loads(code.prologue, register, junk)
  before = after_path(code, path[..path.size - 1], register, junk)
  block = code.blocks.get(last.block) else return before
  after_loads(
    block.preloads,
    register,
    after_instructions(block.instructions, last.indexes, register, before),
  )
}

pub spec fn after_instructions(
  instructions: [CodeInstruction],
  indexes: [Int],
  register: Int,
  value: Int,
) -> Int {
  last = instructions.last() else return value
  at = instructions.size - 1
  before = after_instructions(instructions[..at], indexes, register, value)
  access = last.access else return before
  if access.register != register { return before }

  address = accessed(access, indexes.get(at) else 0, before)
  match access.step {
    :down => address - 1
    :stay => address
    :up => address + 1
  }
}

pub spec fn after_loads(loads: [Pointer], register: Int, value: Int) -> Int {
  last = loads.last() else return value
  if last.register == register { return last.address }
  after_loads(loads[..loads.size - 1], register, value)
}
