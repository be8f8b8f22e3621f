// Writes the code, once the layout and each site's register have been chosen.

import ./carry { Passage, plan_carries }
import ./code { Access, Code, CodeBlock, CodeInstruction, Load, Pointer, Step }
import ./flow { Assignment, Flow, is_near, nowhere }
import ./layout { Layout }
import ./routine { Operand, Routine }

pub fn emit(routine: Routine, flow: Flow, take layout: Layout, assignment: Assignment) -> Code {
  addresses = flow.addresses(layout)
  plan = plan_carries(flow, addresses, assignment)

  var blocks = List<CodeBlock>()
  for number, source in routine.blocks {
    node = flow.nodes[number]
    var accesses = List.filled_by(node.end - node.start, at => Access {
      register: assignment.of_site[node.start + at],
      load: load_for(flow.sites[node.start + at], layout),
    })

    passages = plan.map(each => each[number])
    replace_loads(edit accesses, addresses[node.start..node.end], passages)

    var used = 0, instructions = List<CodeInstruction>()
    for instruction in source.instructions {
      access: Access? = if instruction.operand is none { none } else { accesses[used] }
      instructions.push(CodeInstruction { operation: instruction.operation, access })
      used += Int(access is not none)
    }

    blocks.push(CodeBlock {
      expects: expected_pointers(passages),
      instructions,
      preloads: preloads(passages),
      successors: source.successors,
    })
  }

  Code { layout, prologue: preloads(plan.map(each => each[flow.prologue()])), blocks }
}

fn load_for(operand: Operand, layout: Layout) -> Load {
  match operand {
    :word(variable, element) => :address(layout.addresses[variable] + element)
    :indexed(array) => :indexed(layout.addresses[array])
  }
}

// Below, `passages` has what each register does in one block.

// A block's accesses all start out with loads. This takes away those that aren't needed.
fn replace_loads(edit accesses: [Access], addresses: [Int], passages: [Passage]) {
  var latest = List<Int?>.filled(passages.size, none)
  for at, address in addresses {
    register = accesses[at].register
    if replace(edit latest[register], at) is some(previous) {
      if not is_near(addresses[previous], address) { continue }
      accesses[previous].step = step_between(addresses[previous], address)
      accesses[at].load = none
    } else if passages[register].entry != nowhere {
      accesses[at].load = none
    }
  }

  for register, passage in passages {
    if latest[register] is some(last) and is_near(passage.last, passage.exit) {
      accesses[last].step = step_between(passage.last, passage.exit)
    }
  }
}

fn step_between(from: Int, to: Int) -> Step {
  if to < from { :down } else if to > from { :up } else { :stay }
}

fn expected_pointers(passages: [Passage]) -> List<Pointer> {
  var pointers = List<Pointer>()
  for register, passage in passages {
    if passage.entry != nowhere {
      pointers.push(Pointer { register: u8(register), address: passage.entry })
    }
  }

  pointers
}

fn preloads(passages: [Passage]) -> List<Pointer> {
  var pointers = List<Pointer>()
  for register, passage in passages {
    if passage.needs_preload(passage.exit) {
      pointers.push(Pointer { register: u8(register), address: passage.exit })
    }
  }

  pointers
}
