// What the processor does, and what it means for code to be correct. This is only for claims, and
// shares nothing with the check that's proved against it.
//
// No register affects another, so each function follows just one.

import ./code { Access, Code, CodeBlock, CodeInstruction, Pointer }
import ./routine { Block, Instruction, Operand, Routine }

// For each of a block's instructions, its run-time index, the value that it sets a counter to, and
// whether its condition fails.
pub data Inputs { indexes: List<Int> = [], settings: List<Int> = [], skips: List<Bool> = [] }

// One run of a block.
pub data Run { block: Int, inputs: Inputs }

// What the register and each counter held when the routine was called.
pub data Start { junk: Int, counters: List<Int> }

// A call, as far as the end of a path.
pub spec data Call { code: Code, start: Start, path: [Run] }

// The code does the routine's operations and jumps with only this many registers, and each access
// reaches its word after any path, whatever the inputs are and however the call starts.
pub spec fn is_correct(routine: Routine, code: Code, registers: Int) -> Bool {
  code.blocks.size == routine.blocks.size
    and loads_fit(code.prologue, registers)
    and every number, block in code.blocks {
      is_same_block(routine.blocks[number], block, registers) and every path: List<Run> {
        if leads_to(code, path, number) {
          always_reaches(routine.blocks[number], block, code, path)
        }
      }
    }
}

pub spec fn loads_fit(loads: [Pointer], registers: Int) -> Bool {
  every load in loads { load.register < registers }
}

pub spec fn is_same_block(source: Block, block: CodeBlock, registers: Int) -> Bool {
  block.successors == source.successors
    and loads_fit(block.preloads, registers)
    and block.instructions.size == source.instructions.size
    and every at, instruction in block.instructions {
      is_same_instruction(source.instructions[at], instruction, registers)
    }
}

pub spec fn is_same_instruction(
  source: Instruction,
  instruction: CodeInstruction,
  registers: Int,
) -> Bool {
  instruction.operation == source.operation
    and instruction.change == source.change
    and instruction.is_conditional == source.is_conditional
    and match instruction.access {
      some(access) => source.operand is not none and access.register < registers
      none => source.operand is none
    }
}

// Whether a call can begin with these runs, and then enter this block.
pub spec fn leads_to(code: Code, path: [Run], number: Int) -> Bool {
  last = path.last() else return number == 0
  block = code.blocks.get(last.block) else return false
  block.successors.has(number) and leads_to(code, path[..path.size - 1], last.block)
}

// Whether each of a block's accesses reaches its word, when the block runs after this path.
pub spec fn always_reaches(source: Block, block: CodeBlock, code: Code, path: [Run]) -> Bool {
  every at in 0..block.instructions.size {
    every inputs: Inputs {
      every start: Start {
        reaches(source, block, at, Call { code, start, path }, inputs)
      }
    }
  }
}

pub spec fn reaches(source: Block, block: CodeBlock, at: Int, call: Call, inputs: Inputs) -> Bool {
  operand = source.instructions.get(at)?.operand else return true
  access = block.instructions.get(at)?.access else return false
  done = block.instructions[..at]
  value = after_instructions(call, done, inputs, access.register, after_path(call, access.register))
  index = match operand {
    :counted(_, counter, _) => counter_within(call, done, inputs, counter)
    :word(_, _) | :indexed(_) => inputs.indexes.get(at) else 0
  }

  is_word_of(
    operand,
    index,
    call.code.layout.addresses,
    accessed(call, done, inputs, access, value),
  )
}

// `index` is the run-time index, or the value of the operand's counter.
pub spec fn is_word_of(operand: Operand, index: Int, addresses: [Int], address: Int) -> Bool {
  match operand {
    :word(variable, element) => addresses.get(variable) is some(base) and address == base + element
    :indexed(array) => addresses.get(array) is some(base) and address == base + index
    :counted(array, _, offset) =>
      addresses.get(array) is some(base) and address == base + index + offset
  }
}

// The address that an access uses after these instructions, if its register held this value.
pub spec fn accessed(
  call: Call,
  done: [CodeInstruction],
  inputs: Inputs,
  access: Access,
  value: Int,
) -> Int {
  match access.load {
    some(:address(address)) => address
    some(:indexed(base)) => base + (inputs.indexes.get(done.size) else 0)
    some(:counted(base, counter)) => base + counter_within(call, done, inputs, counter)
    none => value
  }
}

// Whether these calls, each a path through the blocks, are as many as the routine says, and between
// them run each block as often as it says.
pub spec fn is_profile(routine: Routine, calls: [List<Run>]) -> Bool {
  calls.size == routine.calls
    and every number, block in routine.blocks { times_run(calls, number) == block.frequency }
}

pub spec fn times_run(calls: [List<Run>], number: Int) -> Int {
  calls.sum(path => path.count(run => run.block == number))
}

// The number of loads that the processor runs in these calls.
pub spec fn loads_run(code: Code, calls: [List<Run>]) -> Int {
  calls.sum(path => code.prologue.size + path.sum(run => loads_in(code, run.block)))
}

// The number of loads in one run of a block.
pub spec fn loads_in(code: Code, number: Int) -> Int {
  block = code.blocks.get(number) else return 0
  block.instructions.count(instruction => instruction.access?.load is not none)
    + block.preloads.size
}

// Whether the processor runs just this many loads, in any calls that have the routine's
// frequencies. Frequencies may be guesses that no calls could have, so it also says what the cost
// is in general.
pub spec fn is_cost(cost: Int, routine: Routine, code: Code) -> Bool {
  cost == weighted_loads(routine, code) and every calls: List<List<Run>> {
    if is_profile(routine, calls) { loads_run(code, calls) == cost }
  }
}

pub spec fn weighted_loads(routine: Routine, code: Code) -> Int {
  routine.calls * code.prologue.size + range_list(0, code.blocks.size).sum(number => {
    (routine.blocks.get(number)?.frequency else 0) * loads_in(code, number)
  })
}

spec fn is_skipped(instruction: CodeInstruction, at: Int, inputs: Inputs) -> Bool {
  instruction.is_conditional and inputs.skips.get(at) == true
}

// The next three give a counter's value. `done` has the instructions that have run since the path.

pub spec fn counter_within(
  call: Call,
  done: [CodeInstruction],
  inputs: Inputs,
  counter: Int,
) -> Int {
  after_changes(done, inputs, counter, counter_after_path(call, counter))
}

pub spec fn counter_after_path(call: Call, counter: Int) -> Int {
  decreases call.path.size

  last = call.path.last() else return (call.start.counters.get(counter) else 0)
  before = counter_after_path(Call { ..call, path: call.path[..call.path.size - 1] }, counter)
  block = call.code.blocks.get(last.block) else return before
  after_changes(block.instructions, last.inputs, counter, before)
}

pub spec fn after_changes(
  done: [CodeInstruction],
  inputs: Inputs,
  counter: Int,
  value: Int,
) -> Int {
  last = done.last() else return value
  at = done.size - 1
  before = after_changes(done[..at], inputs, counter, value)
  if is_skipped(last, at, inputs) { return before }
  match last.change {
    some(:add(changed, amount)) if changed == counter => before + amount
    some(:set(changed)) if changed == counter => inputs.settings.get(at) else 0
    else => before
  }
}

// The rest give a register's value after some code.

pub spec fn after_path(call: Call, register: Int) -> Int {
  decreases call.path.size

  last = call.path.last()
    else return after_loads(call, [], Inputs {}, call.code.prologue, register, call.start.junk)

  earlier = Call { ..call, path: call.path[..call.path.size - 1] }
  before = after_path(earlier, register)
  block = call.code.blocks.get(last.block) else return before
  value = after_instructions(earlier, block.instructions, last.inputs, register, before)
  after_loads(earlier, block.instructions, last.inputs, block.preloads, register, value)
}

pub spec fn after_instructions(
  call: Call,
  done: [CodeInstruction],
  inputs: Inputs,
  register: Int,
  value: Int,
) -> Int {
  last = done.last() else return value
  earlier = done[..done.size - 1]
  before = after_instructions(call, earlier, inputs, register, value)
  access = last.access else return before
  if access.register != register { return before }

  // A load is an instruction of its own, so it's never skipped.
  address = accessed(call, earlier, inputs, access, before)
  if is_skipped(last, earlier.size, inputs) { return address }
  match access.step {
    :down => address - 1
    :stay => address
    :up => address + 1
  }
}

pub spec fn after_loads(
  call: Call,
  done: [CodeInstruction],
  inputs: Inputs,
  loads: [Pointer],
  register: Int,
  value: Int,
) -> Int {
  last = loads.last() else return value
  if last.register != register {
    return after_loads(call, done, inputs, loads[..loads.size - 1], register, value)
  }

  counter = last.counter else return last.address
  last.address + counter_within(call, done, inputs, counter)
}
