// Why the code passes the check, whatever the layout and the choice of registers.

part of emit

// A spot, in numbers that have no limit.
spec data Held { counter: Int, sets: Int, offset: Int }

spec fn held_at(spot: Spot, step: Int) -> Held? {
  if spot.address == unknown { return none }
  Held { counter: spot.address.counter, sets: spot.sets, offset: spot.address.offset + step }
}

// What's known after these instructions, of a register that's at this spot.
spec fn known_after(held: Held?, done: [Instruction]) -> Known? {
  Held { counter, sets, offset } = try held
  if sets != sets_in(done, counter) { return none }
  Known {
    address: offset - added_in(done, counter),
    counter: if counter >= 0 { counter } else { none },
  }
}

spec fn if_known(address: Address) -> Known? {
  if address == unknown { return none }
  Known {
    address: address.offset,
    counter: if address.counter >= 0 { address.counter } else { none },
  }
}

// First, one block's accesses.

// Whether this is an operand's spot, when it's used after these instructions.
spec fn is_spot_of(spot: Spot, operand: Operand, done: [Instruction], layout: Layout) -> Bool {
  if operand is :indexed(_) { return spot == Spot { address: unknown } }
  known_after(held_at(spot, 0), done) is some(known)
    and is_address_of(operand, layout.addresses, known)
}

spec fn Sites.has_spot_at(self, source: Block, layout: Layout, at: Int) -> Bool {
  instruction = source.instructions.get(at) else return true
  operand = instruction.operand else return true
  site = sites_before(source.instructions, at)
  @spots.get(site) is some(spot)
    and is_spot_of(spot, operand, source.instructions[..at], layout)
    and site < @forced_steps.size
    and @forced_steps[site] == forced_step(instruction)
}

spec fn Sites.belong_to(self, source: Block, layout: Layout) -> Bool {
  @operands == operands_of(source.instructions)
    and @spots.size == @operands.size
    and @shifts.are_of(source.instructions)
    and every at in 0..source.instructions.size { @has_spot_at(source, layout, at) }
}

spec fn Sites.agree_with(self, passages: [Passage]) -> Bool {
  @registers.size == @spots.size == @forced_steps.size
    and (every register in @registers { register < passages.size })
    and every register, passage in passages {
      sums_up(passage, register, @registers, @spots, @forced_steps, @shifts, @registers.size)
        and (passage.entry == unknown or passage.entry == passage.first or not passage.is_used)
    }
}

// Where a register is after the first `count` accesses, if each of those reached its site.
spec fn Sites.held(
  self,
  accesses: [Access],
  passages: [Passage],
  count: Int,
  register: Int,
) -> Held? {
  last = last_use(@registers, count, register)
    else return held_at(Spot { address: try passages.get(register)?.entry }, 0)

  spot = try @spots.get(last)
  if last < @forced_steps.size and @forced_steps[last] is some(step) {
    reached = try held_at(spot, 0)
    return Held { ..reached, sets: reached.sets + Int(step != :stay) }
  }

  held_at(spot, (try accesses.get(last)).step.distance)
}

spec fn Sites.has_forced_steps(self, accesses: [Access]) -> Bool {
  accesses.size == @forced_steps.size and every at, access in accesses {
    @forced_steps[at] is none or @forced_steps[at] == access.step
  }
}

// Whether an access has a load, or else finds its address in its register.
spec fn Sites.is_ready(self, accesses: [Access], passages: [Passage], at: Int) -> Bool {
  access = accesses.get(at) else return false
  spot = @spots.get(at) else return false
  access.load is not none
    or (spot.address != unknown
      and @held(accesses, passages, at, access.register) == held_at(spot, 0))
}

// Whether a register's last step takes it to its exit, if that's in reach.
spec fn Sites.steps_out(self, accesses: [Access], passages: [Passage], register: Int) -> Bool {
  passage = passages.get(register) else return false
  last = last_use(@registers, accesses.size, register) else return true
  not (passage.can_step and is_step(passage.last, passage.exit, 1))
    or (accesses.get(last) is some(access)
      and passage.last.offset + access.step.distance == passage.exit.offset)
}

spec fn is_step(from: Address, to: Address, reach: Int) -> Bool {
  from.counter == to.counter
    and to.counter != unknown.counter
    and -reach <= to.offset - from.offset <= reach
}

spec fn only_drops_loads(accesses: [Access], before: [Access]) -> Bool {
  accesses.size == before.size and every at, access in accesses {
    access.register == before[at].register
      and (access.load is none or access.load == before[at].load)
  }
}

spec fn is_load_for(load: Load?, operand: Operand, layout: Layout) -> Bool {
  load is none or is_sure(operand, Access { register: 0, load }, layout.addresses, none)
}

spec fn Sites.are_reached(self, accesses: [Access], passages: [Passage], layout: Layout) -> Bool {
  accesses.size == @operands.size == @registers.size
    and @has_forced_steps(accesses)
    and (every register in 0..passages.size { @steps_out(accesses, passages, register) })
    and every at, access in accesses {
      access.register == @registers[at]
        and is_load_for(access.load, @operands[at], layout)
        and @is_ready(accesses, passages, at)
    }
}

// Next, its instructions.

spec fn sites_before(source: [Instruction], count: Int) -> Int {
  decreases max(count, 0)
  claim result >= 0

  if count <= 0 { return 0 }
  sites_before(source, count - 1) + Int(source.get(count - 1)?.operand is not none)
}

proof fn sites_are_counted(source: [Instruction], count: Int) {
  require 0 <= count <= source.size
  claim sites_before(source, count) == operands_of(source[..count]).size

  if count > 0 { sites_are_counted(source, count - 1) }
}

proof fn site_has_operand(source: [Instruction], at: Int) {
  require 0 <= at < source.size
  claim if source[at].operand is some(operand) {
    operands_of(source).get(sites_before(source, at)) == operand
  }

  sites_are_counted(source, at)
  if at < source.size - 1 {
    shorter = source[..source.size - 1]
    site_has_operand(shorter, at)
  }
}

spec fn has_access_at(
  code: [CodeInstruction],
  source: [Instruction],
  accesses: [Access],
  at: Int,
) -> Bool {
  instruction = code.get(at) else return false
  original = source.get(at) else return false
  instruction.operation == original.operation
    and instruction.change == original.change
    and instruction.is_conditional == original.is_conditional
    and if original.operand is none {
      instruction.access is none
    } else {
      instruction.access == accesses.get(sites_before(source, at))
    }
}

spec fn has_accesses(code: [CodeInstruction], source: [Instruction], accesses: [Access]) -> Bool {
  code.size == source.size
    and every at in 0..code.size { has_access_at(code, source, accesses, at) }
}

// Then the pointers at its two ends. These lists have an item for each register.

spec fn entries(passages: [Passage]) -> [Known?] {
  passages.map(passage => if_known(passage.entry))
}

spec fn loaded_exits(passages: [Passage], shifts: Shifts) -> [Known?] {
  passages.map(passage => loaded_exit(passage, shifts))
}

spec fn loaded_exit(passage: Passage, shifts: Shifts) -> Known? {
  Passage { entry, exit, .. } = passage
  shift = shifts.of(entry.counter)
  is_there = if passage.is_used {
    is_step(passage.last, exit, Int(passage.can_step))
  } else {
    shift.sets == 0 and entry.counter == exit.counter and entry.offset - shift.added == exit.offset
  }

  if is_there { none } else { if_known(exit) }
}

// Whether some pointers give each register the address that it wants, and leave the others alone.
spec fn sets_just(pointers: [Pointer], wanted: [Known?]) -> Bool {
  (every pointer in pointers {
    pointer.register < wanted.size and wanted[pointer.register] == known_from(pointer)
  })
    and every register, address in wanted {
      address is none or any pointer in pointers { pointer.register == register }
    }
}

proof fn pointers_are_known(pointers: [Pointer], wanted: [Known?], register: Int, known: Known?) {
  require sets_just(pointers, wanted), 0 <= register < wanted.size
  claim known_after_loads(pointers, register, known)
    == if wanted[register] is none { known } else { wanted[register] }
}

// Now the whole block.

spec fn is_made_from(
  block: CodeBlock,
  source: Block,
  accesses: [Access],
  passages: [Passage],
  shifts: Shifts,
) -> Bool {
  sets_just(block.expects, entries(passages))
    and has_accesses(block.instructions, source.instructions, accesses)
    and sets_just(block.preloads, loaded_exits(passages, shifts))
    and block.successors == source.successors
}

// Whether a block expects only its passages' entries, and is known to leave all of their exits.
spec fn keeps_to(block: CodeBlock, passages: [Passage]) -> Bool {
  sets_just(block.expects, entries(passages)) and every register, passage in passages {
    passage.exit == unknown or known_at_exit(block, register) == if_known(passage.exit)
  }
}

proof fn held_is_known(
  source: Block,
  sites: Sites,
  accesses: [Access],
  passages: [Passage],
  layout: Layout,
  code: [CodeInstruction],
  count: Int,
  register: Int,
) {
  require sites.belong_to(source, layout), sites.are_reached(accesses, passages, layout)
  require has_accesses(code, source.instructions, accesses)
  require 0 <= count <= code.size, 0 <= register < passages.size
  decreases count

  spec held = sites.held(accesses, passages, sites_before(source.instructions, count), register)
  claim known_after_instructions(code[..count], register, if_known(passages[register].entry))
    == known_after(held, source.instructions[..count])
  claim if held is some(spot) {
    spot.sets <= sets_in(source.instructions[..count], spot.counter)
  }

  if count > 0 {
    held_is_known(source, sites, accesses, passages, layout, code, count - 1, register)
    site_has_operand(source.instructions, count - 1)
    prove sites.has_spot_at(source, layout, count - 1)
    prove has_access_at(code, source.instructions, accesses, count - 1)
  }
}

proof fn block_is_good(
  source: Block,
  sites: Sites,
  accesses: [Access],
  passages: [Passage],
  layout: Layout,
  block: CodeBlock,
) {
  require sites.belong_to(source, layout), sites.agree_with(passages)
  require sites.are_reached(accesses, passages, layout),
    is_made_from(block, source, accesses, passages, sites.shifts)
  claim is_good_block(source, block, layout.addresses, passages.size) and keeps_to(block, passages)

  code = block.instructions
  prove every register, passage in passages {
    known_after_loads(block.expects, register, none) == if_known(passage.entry)
  }

  prove every at, instruction in code {
    is_same_instruction(source.instructions[at], instruction, passages.size)
      and is_sure_at(source, block, at, layout.addresses)
  } by {
    if instruction.access is some(access) {
      held_is_known(source, sites, accesses, passages, layout, code, at, access.register)
    }
  }

  sites_are_counted(source.instructions, code.size)
  prove every register, passage in passages {
    passage.exit == unknown or known_at_exit(block, register) == if_known(passage.exit)
  } by {
    held_is_known(source, sites, accesses, passages, layout, code, code.size, register)
  }
}

// Last, the routine.

spec fn passages_at(plan: [List<Passage>], number: Int) -> [Passage] {
  plan.map(passages => passages.get(number) else Passage {})
}

proof fn sites_belong(
  routine: Routine,
  flow: Flow,
  number: Int,
  layout: Layout,
  spots: [Spot],
  sites: Sites,
) {
  require routine.makes_sense(), flow.describes(routine), 0 <= number < routine.blocks.size
  require flow.has_spots(layout.addresses, spots), identical(sites.shifts, flow.shifts[number])
  require sites.operands == flow.nodes[number].part_of(flow.sites)
  require sites.spots == flow.nodes[number].part_of(spots)
  require sites.forced_steps == flow.nodes[number].part_of(flow.forced_steps)
  claim sites.belong_to(routine.blocks[number], layout)

  source = routine.blocks[number]
  prove every at in 0..source.instructions.size { sites.has_spot_at(source, layout, at) } by {
    sites_are_counted(source.instructions, at)
  }
}

proof fn plan_links_blocks(
  routine: Routine,
  flow: Flow,
  spots: [Spot],
  assignment: Assignment,
  plan: [List<Passage>],
  code: Code,
) {
  require routine.makes_sense(), flow.describes(routine), is_plan(plan, flow, spots, assignment)
  require code.blocks.size == routine.blocks.size
  require sets_just(code.prologue, loaded_exits(passages_at(plan, code.blocks.size), Shifts {}))
  require every number, block in code.blocks {
    block.successors == routine.blocks[number].successors
      and keeps_to(block, passages_at(plan, number))
  }

  claim is_linked(code)

  prologue = code.blocks.size
  prove every pointer in code.blocks[0].expects {
    known_after_loads(code.prologue, pointer.register, none) == known_from(pointer)
  } by {
    pointers_are_known(
      code.prologue,
      loaded_exits(passages_at(plan, prologue), Shifts {}),
      pointer.register,
      none,
    )
  }

  prove every number, block in code.blocks {
    every successor in block.successors { hands_over(code, block, successor) }
  } by {
    prove has_jump(flow.nodes, number, successor) and successor < code.blocks.size
  }
}
