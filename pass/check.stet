// Checks rewritten code against its routine, without trusting anything that the search worked out.
//
// Each block is checked alone. It may assume only the pointers that it says it expects, and has to
// leave those that its successors expect. That covers every path, including around loops.

part check_proof

import ./code { Access, Code, CodeBlock, CodeInstruction, Pointer, RegisterCount }
import ./known {
  Known, known_from, hands_over, is_good_block, is_linked, is_sure, is_sure_at, is_sure_block,
  is_sure_code, known_after_instruction, known_after_instructions, known_after_loads, known_at_exit,
  known_within,
}
import ./processor {
  Call, Inputs, Run, Start, counter_within, after_instructions, after_loads, after_path,
  always_reaches, is_correct, is_same_instruction, is_word_of, leads_to, loads_fit, reaches,
}
import ./routine { Block, Change, Instruction, Operand, Routine }

// Whether the code does the routine's operations, on the words that the code's layout gives their
// operands, with no more than this many registers.
pub fn is_faithful(routine: Routine, code: Code, registers: RegisterCount) -> Bool {
  claim if result { is_correct(routine, code, registers) }
  claim result == is_sure_code(routine, code, registers)

  if code.blocks.size != routine.blocks.size { return false }

  var held = List<Held?>.filled(registers, none)
  if not (set_pointers(edit held, code.prologue) and can_enter(held, code, 0)) { return false }

  for number, block in routine.blocks {
    held.fill(none)
    if not run_block(edit held, block, code.blocks[number], code.layout.addresses) { return false }
    if not block.successors.all(successor => can_enter(held, code, successor)) { return false }
  }

  proof sure_code_is_correct(routine, code, registers)
  true
}

// An address, plus the counter's present value if there is one.
data Held { address: Int, counter: Int? = none }

// Below, `held` has each register's address, or none if that isn't known.

fn can_enter(held: [Held?], code: Code, number: Int) -> Bool {
  0 <= number < code.blocks.size
    and code.blocks[number].expects.all(pointer => holds(held, pointer))
}

fn holds(held: [Held?], pointer: Pointer) -> Bool {
  pointer.register < held.size
    and held[pointer.register] == Held { address: pointer.address, counter: pointer.counter }
}

fn set_pointers(edit held: [Held?], pointers: [Pointer]) -> Bool {
  claim result == loads_fit(pointers, held.size)
  claim if result {
    every register, known in held {
      as_known(known) == known_after_loads(pointers, register, as_known((old held)[register]))
    }
  }

  for pointer in pointers {
    if pointer.register >= held.size { return false }
    held[pointer.register] = Held { address: pointer.address, counter: pointer.counter }
  }

  true
}

fn run_block(edit held: [Held?], source: Block, block: CodeBlock, addresses: [Int]) -> Bool {
  proved require every known in held { known is none }
  claim result == is_good_block(source, block, addresses, held.size)
  claim if result {
    every register, known in held { as_known(known) == known_at_exit(block, register) }
  }

  if block.successors != source.successors { return false }
  if block.instructions.size != source.instructions.size { return false }
  if not set_pointers(edit held, block.expects) { return false }

  for at, instruction in block.instructions {
    invariant every register, known in held {
      as_known(known) == known_within(block, block.instructions[..at], register)
    }

    if not run_instruction(edit held, source.instructions[at], instruction, addresses) {
      return false
    }
  }

  set_pointers(edit held, block.preloads)
}

fn run_instruction(
  edit held: [Held?],
  source: Instruction,
  instruction: CodeInstruction,
  addresses: [Int],
) -> Bool {
  claim result
    == (is_same_instruction(source, instruction, held.size)
      and if source.operand is some(operand) and instruction.access is some(access) {
        is_sure(operand, access, addresses, as_known((old held)[access.register]))
      })

  claim if result {
    every register, known in held {
      as_known(known)
        == known_after_instruction(instruction, register, as_known((old held)[register]))
    }
  }

  if instruction.operation != source.operation { return false }
  if instruction.change != source.change { return false }
  if instruction.is_conditional != source.is_conditional { return false }
  if source.operand is some(operand) {
    access = instruction.access else return false
    if access.register >= held.size { return false }
    if not run_access(edit held[access.register], operand, access, addresses) { return false }
  } else if instruction.access is not none {
    return false
  }

  if instruction.change is not none {
    for register in 0..held.size {
      held[register] = after_instruction(held[register], register, instruction)
    }
  } else if instruction.access is some(Access { register, .. }) {
    held[register] = after_instruction(held[register], register, instruction)
  }

  true
}

// Runs any load, and leaves the register at the access's word.
fn run_access(edit pointer: Held?, operand: Operand, access: Access, addresses: [Int]) -> Bool {
  base = addresses.get(operand.variable()) else return false
  wanted = match operand {
    :word(_, element) => Held { address: base.checked_add(element) else return false }
    :counted(_, counter, offset) => Held {
      address: base.checked_add(offset) else return false,
      counter,
    }
    :indexed(_) => {
      pointer = none
      return access.load == :indexed(base)
    }
  }

  reached: Held? = match access.load {
    some(:address(address)) => Held { address }
    some(:counted(address, counter)) => Held { address, counter }
    some(:indexed(_)) => none
    none => pointer
  }

  if reached != wanted { return false }
  pointer = wanted
  true
}

// Makes an instruction's step and its change. If they may be skipped, they have to cancel out.
fn after_instruction(pointer: Held?, register: Int, instruction: CodeInstruction) -> Held? {
  var stepped = try pointer
  if instruction.access is some(access) and access.register == register {
    stepped.address += access.step.distance
  }

  ran = after_change(stepped, instruction.change)
  if instruction.is_conditional and ran != pointer { none } else { ran }
}

fn after_change(before: Held, change: Change?) -> Held? {
  match change {
    some(:add(counter, amount)) if before.counter == counter => Held {
      ..before,
      address: before.address - amount,
    }
    some(:set(counter)) if before.counter == counter => none
    else => before
  }
}
