// Why code that passes the check is correct on every path.
//
// The check's functions claim that they compute what known.stet defines. These lemmas show that
// whatever is known like that is true on the processor.

part of check

spec fn as_known(pointer: Held?) -> Known? {
  held = try pointer
  Known { address: held.address, counter: held.counter }
}

// Whether what's known of a register is true of its value, after a path and some instructions.
spec fn agrees(
  call: Call,
  done: [CodeInstruction],
  inputs: Inputs,
  known: Known?,
  value: Int,
) -> Bool {
  held = known else return true
  counter = held.counter else return value == held.address
  value == held.address + counter_within(call, done, inputs, counter)
}

proof fn loads_agree(
  call: Call,
  done: [CodeInstruction],
  inputs: Inputs,
  loads: [Pointer],
  register: Int,
  known: Known?,
  value: Int,
) {
  require agrees(call, done, inputs, known, value)
  claim agrees(
    call,
    done,
    inputs,
    known_after_loads(loads, register, known),
    after_loads(call, done, inputs, loads, register, value),
  )

  if loads.size > 0 {
    loads_agree(call, done, inputs, loads[..loads.size - 1], register, known, value)
  }
}

proof fn instructions_agree(
  call: Call,
  done: [CodeInstruction],
  inputs: Inputs,
  register: Int,
  known: Known?,
  value: Int,
) {
  require agrees(call, [], inputs, known, value)
  claim agrees(
    call,
    done,
    inputs,
    known_after_instructions(done, register, known),
    after_instructions(call, done, inputs, register, value),
  )

  if done.size > 0 {
    instructions_agree(call, done[..done.size - 1], inputs, register, known, value)
  }
}

// What a block expects is true after any path to it, by induction on the path.
proof fn entry_agrees(call: Call, number: Int, inputs: Inputs, register: Int) {
  require is_linked(call.code), 0 <= number < call.code.blocks.size
  require leads_to(call.code, call.path, number)
  decreases call.path.size
  claim agrees(
    call,
    [],
    inputs,
    known_after_loads(call.code.blocks[number].expects, register, none),
    after_path(call, register),
  )

  if call.path.last() is some(last) {
    earlier = Call { ..call, path: call.path[..call.path.size - 1] }
    block = call.code.blocks[last.block]
    done = block.instructions
    expected = known_after_loads(block.expects, register, none)
    value = after_path(earlier, register)
    entry_agrees(earlier, last.block, last.inputs, register)
    instructions_agree(earlier, done, last.inputs, register, expected, value)
    loads_agree(
      earlier,
      done,
      last.inputs,
      block.preloads,
      register,
      known_within(block, done, register),
      after_instructions(earlier, done, last.inputs, register, value),
    )

    // So what's known at the last block's exit is true, and it includes all that this one expects.
    prove hands_over(call.code, block, number)
  } else {
    loads_agree(call, [], Inputs {}, call.code.prologue, register, none, call.start.junk)
  }
}

proof fn sure_access_reaches(source: Block, call: Call, number: Int, at: Int, inputs: Inputs) {
  require is_linked(call.code), 0 <= number < call.code.blocks.size
  require leads_to(call.code, call.path, number)
  require is_sure_at(source, call.code.blocks[number], at, call.code.layout.addresses)
  claim reaches(source, call.code.blocks[number], at, call, inputs)

  block = call.code.blocks[number]
  if block.instructions.get(at)?.access is some(access) {
    register = access.register
    entry_agrees(call, number, inputs, register)
    instructions_agree(
      call,
      block.instructions[..at],
      inputs,
      register,
      known_after_loads(block.expects, register, none),
      after_path(call, register),
    )
  }
}

proof fn sure_block_reaches(source: Block, code: Code, number: Int, path: [Run]) {
  require is_linked(code), 0 <= number < code.blocks.size, leads_to(code, path, number)
  require is_sure_block(source, code.blocks[number], code.layout.addresses)
  claim always_reaches(source, code.blocks[number], code, path)

  prove every at in 0..code.blocks[number].instructions.size {
    every inputs: Inputs {
      every start: Start {
        reaches(source, code.blocks[number], at, Call { code, start, path }, inputs)
      }
    }
  } by {
    sure_access_reaches(source, Call { code, start, path }, number, at, inputs)
  }
}

proof fn sure_code_is_correct(routine: Routine, code: Code, registers: Int) {
  require is_sure_code(routine, code, registers)
  claim is_correct(routine, code, registers)

  prove every number, block in code.blocks {
    every path: List<Run> {
      if leads_to(code, path, number) { always_reaches(routine.blocks[number], block, code, path) }
    }
  } by {
    sure_block_reaches(routine.blocks[number], code, number, path)
  }
}
