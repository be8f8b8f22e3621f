// Why the code passes the check, whatever the layout and the choice of registers.

part of emit

spec fn if_known(address: Int) -> Known? {
  if address == nowhere { none } else { Known { address, counter: none } }
}

// First, one block's accesses.

spec fn Sites.belong_to(self, source: Block, layout: Layout) -> Bool {
  @operands == operands_of(source.instructions)
    and @addresses.size == @operands.size
    and every at, operand in @operands {
      if operand is :word(_, _) {
        @addresses[at] != nowhere and is_word_of(operand, 0, layout.addresses, @addresses[at])
      } else {
        @addresses[at] == nowhere
      }
    }
}

spec fn Sites.agree_with(self, passages: [Passage]) -> Bool {
  @registers.size == @addresses.size
    and (every register in @registers { register < passages.size })
    and every register, passage in passages {
      passage.sums_up(register, @registers, @addresses, @registers.size)
        and (passage.entry == nowhere or passage.entry == passage.first or not passage.is_used)
    }
}

// What's known of a register after the first `count` accesses, if each of those reached its site.
spec fn Sites.held(
  self,
  accesses: [Access],
  passages: [Passage],
  count: Int,
  register: Int,
) -> Known? {
  last =
    last_use(@registers, count, register) else return if_known(try passages.get(register)?.entry)
  used = try if_known(try @addresses.get(last))
  Known { ..used, address: used.address + (try accesses.get(last)).step.distance }
}

// Whether an access has a load, or else finds its address in its register.
spec fn Sites.is_ready(self, accesses: [Access], passages: [Passage], at: Int) -> Bool {
  access = accesses.get(at) else return false
  address = @addresses.get(at) else return false
  access.load is not none
    or (address != nowhere and @held(accesses, passages, at, access.register) == if_known(address))
}

// Whether a register's last step takes it to its exit, if that's in reach.
spec fn Sites.steps_out(self, accesses: [Access], passages: [Passage], register: Int) -> Bool {
  passage = passages.get(register) else return false
  not passage.is_used
    or not is_step(passage.last, passage.exit)
    or @held(accesses, passages, accesses.size, register) == if_known(passage.exit)
}

spec fn is_step(from: Int, to: Int) -> Bool { to >= 0 and -1 <= to - from <= 1 }

spec fn only_drops_loads(accesses: [Access], before: [Access]) -> Bool {
  accesses.size == before.size and every at, access in accesses {
    access.register == before[at].register
      and (access.load is none or access.load == before[at].load)
  }
}

spec fn is_load_for(load: Load?, operand: Operand, layout: Layout) -> Bool {
  load is none or is_sure(operand, Access { register: 0, load }, layout.addresses, none)
}

spec fn Sites.are_reached(self, accesses: [Access], passages: [Passage], layout: Layout) -> Bool {
  accesses.size == @operands.size == @registers.size
    and (every register in 0..passages.size { @steps_out(accesses, passages, register) })
    and every at, access in accesses {
      access.register == @registers[at]
        and is_load_for(access.load, @operands[at], layout)
        and @is_ready(accesses, passages, at)
    }
}

// Next, its instructions.

spec fn sites_before(source: [Instruction], count: Int) -> Int {
  decreases max(count, 0)
  claim result >= 0

  if count <= 0 { return 0 }
  sites_before(source, count - 1) + Int(source.get(count - 1)?.operand is not none)
}

proof fn sites_are_counted(source: [Instruction], count: Int) {
  require 0 <= count <= source.size
  claim sites_before(source, count) == operands_of(source[..count]).size

  if count > 0 { sites_are_counted(source, count - 1) }
}

proof fn site_has_operand(source: [Instruction], at: Int) {
  require 0 <= at < source.size
  claim if source[at].operand is some(operand) {
    operands_of(source).get(sites_before(source, at)) == operand
  }

  sites_are_counted(source, at)
  if at < source.size - 1 {
    shorter = source[..source.size - 1]
    site_has_operand(shorter, at)
  }
}

spec fn has_access_at(
  code: [CodeInstruction],
  source: [Instruction],
  accesses: [Access],
  at: Int,
) -> Bool {
  instruction = code.get(at) else return false
  original = source.get(at) else return false
  instruction.operation == original.operation
    and instruction.change == original.change
    and if original.operand is none {
      instruction.access is none
    } else {
      instruction.access == accesses.get(sites_before(source, at))
    }
}

spec fn has_accesses(code: [CodeInstruction], source: [Instruction], accesses: [Access]) -> Bool {
  code.size == source.size
    and every at in 0..code.size { has_access_at(code, source, accesses, at) }
}

// Then the pointers at its two ends. These lists have an item for each register.

spec fn entries(passages: [Passage]) -> [Known?] {
  passages.map(passage => if_known(passage.entry))
}

spec fn loaded_exits(passages: [Passage]) -> [Known?] {
  passages.map(passage => loaded_exit(passage))
}

spec fn loaded_exit(passage: Passage) -> Known? {
  is_there = if passage.is_used {
    is_step(passage.last, passage.exit)
  } else {
    passage.entry == passage.exit
  }

  if is_there { none } else { if_known(passage.exit) }
}

// Whether some pointers give each register the address that it wants, and leave the others alone.
spec fn sets_just(pointers: [Pointer], wanted: [Known?]) -> Bool {
  (every pointer in pointers {
    pointer.register < wanted.size and wanted[pointer.register] == known_from(pointer)
  })
    and every register, address in wanted {
      address is none or any pointer in pointers { pointer.register == register }
    }
}

proof fn pointers_are_known(pointers: [Pointer], wanted: [Known?], register: Int, known: Known?) {
  require sets_just(pointers, wanted), 0 <= register < wanted.size
  claim known_after_loads(pointers, register, known)
    == if wanted[register] is none { known } else { wanted[register] }
}

// Now the whole block.

spec fn is_made_from(
  block: CodeBlock,
  source: Block,
  accesses: [Access],
  passages: [Passage],
) -> Bool {
  sets_just(block.expects, entries(passages))
    and has_accesses(block.instructions, source.instructions, accesses)
    and sets_just(block.preloads, loaded_exits(passages))
    and block.successors == source.successors
}

// Whether a block expects only its passages' entries, and is known to leave all of their exits.
spec fn keeps_to(block: CodeBlock, passages: [Passage]) -> Bool {
  sets_just(block.expects, entries(passages)) and every register, passage in passages {
    passage.exit == nowhere or known_at_exit(block, register) == if_known(passage.exit)
  }
}

proof fn held_is_known(
  source: Block,
  sites: Sites,
  accesses: [Access],
  passages: [Passage],
  layout: Layout,
  code: [CodeInstruction],
  count: Int,
  register: Int,
) {
  require sites.belong_to(source, layout), sites.are_reached(accesses, passages, layout)
  require has_accesses(code, source.instructions, accesses)
  require 0 <= count <= code.size, 0 <= register < passages.size
  decreases count
  claim known_after_instructions(code[..count], register, if_known(passages[register].entry))
    == sites.held(accesses, passages, sites_before(source.instructions, count), register)

  if count > 0 {
    held_is_known(source, sites, accesses, passages, layout, code, count - 1, register)
  }
}

proof fn block_is_good(
  source: Block,
  sites: Sites,
  accesses: [Access],
  passages: [Passage],
  layout: Layout,
  block: CodeBlock,
) {
  require sites.belong_to(source, layout), sites.agree_with(passages)
  require sites.are_reached(accesses, passages, layout),
    is_made_from(block, source, accesses, passages)
  claim is_good_block(source, block, layout.addresses, passages.size) and keeps_to(block, passages)

  code = block.instructions
  prove every register, passage in passages {
    known_after_loads(block.expects, register, none) == if_known(passage.entry)
  }

  prove every at, instruction in code {
    is_same_instruction(source.instructions[at], instruction, passages.size)
      and is_sure_at(source, block, at, layout.addresses)
  } by {
    site_has_operand(source.instructions, at)
    if instruction.access is some(access) {
      held_is_known(source, sites, accesses, passages, layout, code, at, access.register)
    }
  }

  sites_are_counted(source.instructions, code.size)
  prove every register, passage in passages {
    passage.exit == nowhere or known_at_exit(block, register) == if_known(passage.exit)
  } by {
    held_is_known(source, sites, accesses, passages, layout, code, code.size, register)
  }
}

// Last, the routine.

spec fn passages_at(plan: [List<Passage>], number: Int) -> [Passage] {
  plan.map(passages => passages.get(number) else Passage {})
}

// No word is mistaken for `nowhere`.
proof fn words_have_addresses(routine: Routine, number: Int, layout: Layout) {
  require routine.makes_sense(),
    layout.separates(routine.variables),
    0 <= number < routine.blocks.size
  claim every operand in operands_of(routine.blocks[number].instructions) {
    if operand is :word(variable, element) {
      layout.addresses.get(variable) is some(base) and base + element >= 0
    }
  }
}

proof fn plan_links_blocks(
  routine: Routine,
  flow: Flow,
  addresses: [Int],
  assignment: Assignment,
  plan: [List<Passage>],
  code: Code,
) {
  require routine.makes_sense(), flow.describes(routine), is_plan(plan, flow, addresses, assignment)
  require code.blocks.size == routine.blocks.size
  require sets_just(code.prologue, loaded_exits(passages_at(plan, code.blocks.size)))
  require every number, block in code.blocks {
    block.successors == routine.blocks[number].successors
      and keeps_to(block, passages_at(plan, number))
  }

  claim is_linked(code)

  prologue = code.blocks.size
  prove every pointer in code.blocks[0].expects {
    known_after_loads(code.prologue, pointer.register, none) == known_from(pointer)
  } by {
    pointers_are_known(
      code.prologue,
      loaded_exits(passages_at(plan, prologue)),
      pointer.register,
      none,
    )
  }

  prove every number, block in code.blocks {
    every successor in block.successors { hands_over(code, block, successor) }
  } by {
    prove has_jump(flow.nodes, number, successor) and successor < code.blocks.size
  }
}
