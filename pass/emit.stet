// Writes the code, once the layout and each site's register have been chosen.

part emit_proof

import ./carry { Passage, is_plan, last_use, plan_carries }
import ./code { Access, Code, CodeBlock, CodeInstruction, Load, Pointer, Step }
import ./flow { Assignment, Flow, has_jump, is_near, nowhere }
import ./known {
  Known, known_from, hands_over, is_good_block, is_linked, is_sure, is_sure_at, is_sure_code,
  known_after_instructions, known_after_loads, known_at_exit,
}
import ./layout { Layout }
import ./processor { is_same_instruction, is_word_of, loads_fit }
import ./routine { Block, Instruction, Operand, Routine, operands_of }

pub fn emit(routine: Routine, flow: Flow, take layout: Layout, assignment: Assignment) -> Code {
  proved require routine.makes_sense() and flow.describes(routine)
  proved require layout.separates(routine.variables) and assignment.fits(flow)
  claim result.layout == old layout
  claim is_sure_code(routine, result, assignment.registers)

  addresses = flow.addresses(layout)
  plan = plan_carries(flow, addresses, assignment)

  var blocks = List<CodeBlock>()
  for number, source in routine.blocks {
    invariant blocks.size == number and every done, block in blocks {
      is_good_block(routine.blocks[done], block, layout.addresses, assignment.registers)
        and keeps_to(block, passages_at(plan, done))
    }

    (start, end) = (flow.nodes[number].start, flow.nodes[number].end)
    sites = Sites {
      operands: flow.sites[start..end],
      registers: assignment.of_site[start..end],
      addresses: addresses[start..end],
    }

    passages = plan.map(each => each[number])
    prove passages == passages_at(plan, number)
    proof words_have_addresses(routine, number, layout)
    blocks.push(emit_block(source, sites, passages, layout))
  }

  passages = plan.map(each => each[flow.prologue()])
  code = Code { layout, prologue: preloads(passages), blocks }
  proof plan_links_blocks(routine, flow, addresses, assignment, plan, code)
  code
}

// One block's sites.
data Sites { operands: [Operand], registers: [u8], addresses: [Int] }

// Below, `passages` has what each register does in one block.

fn emit_block(source: Block, sites: Sites, passages: [Passage], layout: Layout) -> CodeBlock {
  proved require sites.belong_to(source, layout) and sites.agree_with(passages)
  claim is_good_block(source, result, layout.addresses, passages.size)
    and keeps_to(result, passages)

  var accesses = List.filled_by(sites.operands.size, at => Access {
    register: sites.registers[at],
    load: load_for(sites.operands[at], layout),
  })

  replace_loads(edit accesses, sites, passages)
  block = CodeBlock {
    expects: expected_pointers(passages),
    instructions: with_accesses(source.instructions, accesses),
    preloads: preloads(passages),
    successors: source.successors,
  }

  proof block_is_good(source, sites, accesses, passages, layout, block)
  block
}

// Gives each instruction that has an operand the next of the accesses.
fn with_accesses(source: [Instruction], accesses: [Access]) -> List<CodeInstruction> {
  claim has_accesses(result, source, accesses)

  var used = 0, instructions = List<CodeInstruction>()
  for instruction in source {
    access: Access? = if instruction.operand is none { none } else { accesses[used] }
    instructions.push(CodeInstruction {
      operation: instruction.operation,
      access,
      change: instruction.change,
    })

    used += Int(access is not none)
  }

  instructions
}

fn load_for(operand: Operand, layout: Layout) -> Load {
  match operand {
    :word(variable, element) => :address(layout.addresses[variable] + element)
    :indexed(array) => :indexed(layout.addresses[array])
    :counted(array, counter, offset) => :counted(layout.addresses[array] + offset, counter)
  }
}

// A block's accesses all start out with loads. This takes away those that aren't needed.
fn replace_loads(edit accesses: [Access], sites: Sites, passages: [Passage]) {
  proved require sites.agree_with(passages) and accesses.size == sites.registers.size
  proved require every at, access in accesses {
    access.register == sites.registers[at] and access.load is not none
  }

  claim only_drops_loads(accesses, old accesses)
  claim every at in 0..accesses.size { sites.is_ready(accesses, passages, at) }
  claim every register in 0..passages.size { sites.steps_out(accesses, passages, register) }

  addresses = sites.addresses
  var latest = List<Int?>.filled(passages.size, none)
  for at, address in addresses {
    // A step is only set when its register is next used, so no earlier access relies on it.
    invariant every each in 0..accesses.size { sites.is_ready(accesses, passages, each) }
    invariant every each, last in latest { last == last_use(sites.registers, at, each) }

    register = accesses[at].register
    if replace(edit latest[register], at) is some(previous) {
      if not is_near(addresses[previous], address) { continue }
      accesses[previous].step = step_between(addresses[previous], address)
      accesses[at].load = none
    } else if passages[register].entry != nowhere {
      accesses[at].load = none
    }
  }

  for register, passage in passages {
    if latest[register] is some(last) and is_near(passage.last, passage.exit) {
      accesses[last].step = step_between(passage.last, passage.exit)
    }
  }
}

fn step_between(from: Int, to: Int) -> Step {
  if to < from { :down } else if to > from { :up } else { :stay }
}

fn expected_pointers(passages: [Passage]) -> List<Pointer> {
  claim sets_just(result, entries(passages))

  var pointers = List<Pointer>()
  for register, passage in passages {
    if passage.entry != nowhere {
      pointers.push(Pointer { register: u8(register), address: passage.entry })
    }
  }

  pointers
}

fn preloads(passages: [Passage]) -> List<Pointer> {
  claim sets_just(result, loaded_exits(passages))

  var pointers = List<Pointer>()
  for register, passage in passages {
    if passage.needs_preload(passage.exit) {
      pointers.push(Pointer { register: u8(register), address: passage.exit })
    }
  }

  pointers
}
