// Writes the code, once the layout and each site's register have been chosen.

import ./code { Access, Code, CodeBlock, CodeInstruction, Load, RegisterCount, Step }
import ./flow { Flow, Node, is_near }
import ./layout { Layout }
import ./routine { Operand, Routine }

// `assigned` has each site's register.
pub fn emit(
  routine: Routine,
  flow: Flow,
  take layout: Layout,
  assigned: [u8],
  registers: RegisterCount,
) -> Code {
  addresses = flow.addresses(layout)
  var accesses = List.filled_by(flow.sites.size, site => Access {
    register: assigned[site],
    load: load_for(flow.sites[site], layout),
  })

  var blocks = List<CodeBlock>()
  for number, source in routine.blocks {
    node = flow.nodes[number]
    replace_loads(edit accesses, addresses, node, registers)

    var site = node.start, instructions = List<CodeInstruction>()
    for instruction in source.instructions {
      access: Access? = if instruction.operand is none { none } else { accesses[site] }
      instructions.push(CodeInstruction { operation: instruction.operation, access })
      site += Int(access is not none)
    }

    blocks.push(CodeBlock { instructions, successors: source.successors })
  }

  Code { layout, blocks }
}

fn load_for(operand: Operand, layout: Layout) -> Load {
  match operand {
    :word(variable, element) => :address(layout.addresses[variable] + element)
    :indexed(array) => :indexed(layout.addresses[array])
  }
}

// Every access starts out with a load. This takes away those of one block that a step can replace.
fn replace_loads(edit accesses: [Access], addresses: [Int], node: Node, registers: RegisterCount) {
  var latest = List<Int?>.filled(registers, none)
  for site in node.start..node.end {
    register = accesses[site].register
    if latest[register] is some(previous) and is_near(addresses[previous], addresses[site]) {
      accesses[previous].step = step_between(addresses[previous], addresses[site])
      accesses[site].load = none
    }

    latest[register] = site
  }
}

fn step_between(from: Int, to: Int) -> Step {
  if to < from { :down } else if to > from { :up } else { :stay }
}
