// Writes the code, once the layout and each site's register have been chosen.

part emit_proof

import ./address { Address, Shifts, Spot, added_in, sets_in, unknown }
import ./carry { is_plan, last_use, plan_carries, sums_up }
import ./code { Access, Code, CodeBlock, CodeInstruction, Load, Pointer, Step }
import ./flow { Assignment, Flow, are_site_shifts, forced_step, has_jump }
import ./known {
  Known, known_from, hands_over, is_address_of, is_good_block, is_linked, is_sure, is_sure_at,
  is_sure_code, known_after_instructions, known_after_loads, known_at_exit,
}
import ./layout { Layout }
import ./passage { Passage }
import ./processor { is_same_instruction, loads_fit }
import ./routine { Block, Instruction, Operand, Routine, operands_of }

pub fn emit(routine: Routine, flow: Flow, take layout: Layout, assignment: Assignment) -> Code {
  proved require routine.makes_sense() and flow.describes(routine)
  proved require layout.separates(routine.variables) and assignment.fits(flow)
  claim result.layout == old layout
  claim is_sure_code(routine, result, assignment.registers)

  spots = flow.spots(layout.addresses)
  plan = plan_carries(flow, spots, assignment)

  var blocks = List<CodeBlock>()
  for number, source in routine.blocks {
    invariant blocks.size == number and every done, block in blocks {
      is_good_block(routine.blocks[done], block, layout.addresses, assignment.registers)
        and keeps_to(block, passages_at(plan, done))
    }

    (start, end) = (flow.nodes[number].start, flow.nodes[number].end)
    sites = Sites {
      operands: flow.sites[start..end],
      registers: assignment.of_site[start..end],
      spots: spots[start..end],
      forced_steps: flow.forced_steps[start..end],
      shifts: flow.shifts[number],
    }

    passages = plan.map(each => each[number])
    prove passages == passages_at(plan, number)
    proof sites_belong(routine, flow, number, layout, spots, sites)
    blocks.push(emit_block(source, sites, passages, layout))
  }

  passages = plan.map(each => each[flow.prologue()])
  code = Code { layout, prologue: preloads(passages, Shifts {}), blocks }
  proof plan_links_blocks(routine, flow, spots, assignment, plan, code)
  code
}

// One block's sites, and what it does to the counters.
data Sites {
  operands: [Operand],
  registers: [u8],
  spots: [Spot],
  forced_steps: [Step?],
  shifts: Shifts,
}

// Below, `passages` has what each register does in one block.

fn emit_block(source: Block, sites: Sites, passages: [Passage], layout: Layout) -> CodeBlock {
  proved require sites.belong_to(source, layout) and sites.agree_with(passages)
  claim is_good_block(source, result, layout.addresses, passages.size)
    and keeps_to(result, passages)

  var accesses = List.filled_by(sites.operands.size, at => Access {
    register: sites.registers[at],
    load: load_for(sites.operands[at], layout),
    step: sites.forced_steps[at] else :stay,
  })

  replace_loads(edit accesses, sites, passages)
  block = CodeBlock {
    expects: expected_pointers(passages),
    instructions: with_accesses(source.instructions, accesses),
    preloads: preloads(passages, sites.shifts),
    successors: source.successors,
  }

  proof block_is_good(source, sites, accesses, passages, layout, block)
  block
}

// Gives each instruction that has an operand the next of the accesses.
fn with_accesses(source: [Instruction], accesses: [Access]) -> List<CodeInstruction> {
  claim has_accesses(result, source, accesses)

  var used = 0, instructions = List<CodeInstruction>()
  for instruction in source {
    access: Access? = if instruction.operand is none { none } else { accesses[used] }
    instructions.push(CodeInstruction {
      operation: instruction.operation,
      access,
      change: instruction.change,
      is_conditional: instruction.is_conditional,
    })

    used += Int(access is not none)
  }

  instructions
}

fn load_for(operand: Operand, layout: Layout) -> Load {
  match operand {
    :word(variable, element) => :address(layout.addresses[variable] + element)
    :indexed(array) => :indexed(layout.addresses[array])
    :counted(array, counter, offset) => :counted(layout.addresses[array] + offset, counter)
  }
}

// A block's accesses all start out with loads. This takes away those that aren't needed.
fn replace_loads(edit accesses: [Access], sites: Sites, passages: [Passage]) {
  proved require sites.agree_with(passages) and accesses.size == sites.registers.size
  proved require sites.has_forced_steps(accesses)
  proved require every at, access in accesses {
    access.register == sites.registers[at] and access.load is not none
  }

  claim only_drops_loads(accesses, old accesses) and sites.has_forced_steps(accesses)
  claim every at in 0..accesses.size { sites.is_ready(accesses, passages, at) }
  claim every register in 0..passages.size { sites.steps_out(accesses, passages, register) }

  spots = sites.spots
  var latest = List<Int?>.filled(passages.size, none)
  for at, spot in spots {
    // A step is only set when its register is next used, so no earlier access relies on it.
    invariant every each in 0..accesses.size { sites.is_ready(accesses, passages, each) }
    invariant every each, last in latest { last == last_use(sites.registers, at, each) }

    register = accesses[at].register
    if replace(edit latest[register], at) is some(previous) {
      forced = sites.forced_steps[previous]
      if not spots[previous].leads_to(spot, forced) { continue }
      accesses[previous].step = forced else step_between(spots[previous].address, spot.address)
      accesses[at].load = none
    } else if passages[register].entry != unknown {
      accesses[at].load = none
    }
  }

  for register, passage in passages {
    if latest[register] is some(last) and passage.last.is_near(passage.exit, passage.can_step) {
      accesses[last].step = sites.forced_steps[last] else step_between(passage.last, passage.exit)
    }
  }
}

fn step_between(from: Address, to: Address) -> Step {
  if to.offset < from.offset { :down } else if to.offset > from.offset { :up } else { :stay }
}

fn pointer_to(register: u8, address: Address) -> Pointer {
  counter: Int? = if address.is_counted() { address.counter } else { none }
  Pointer { register, address: address.offset, counter }
}

fn expected_pointers(passages: [Passage]) -> List<Pointer> {
  claim sets_just(result, entries(passages))

  var pointers = List<Pointer>()
  for register, passage in passages {
    if passage.entry != unknown { pointers.push(pointer_to(u8(register), passage.entry)) }
  }

  pointers
}

fn preloads(passages: [Passage], shifts: Shifts) -> List<Pointer> {
  claim sets_just(result, loaded_exits(passages, shifts))

  var pointers = List<Pointer>()
  for register, passage in passages {
    if passage.needs_preload(shifts, passage.exit) {
      pointers.push(pointer_to(u8(register), passage.exit))
    }
  }

  pointers
}
