// A routine, flattened for the search. Its accesses are numbered in block order, and called sites.

import ./layout { Layout }
import ./routine { Operand, Routine }

// Stands for an address that isn't known, such as an indexed site's. No real address is near it.
pub const nowhere = -2

// Whether a register that's just been used at one address can get to another without a load.
pub fn is_near(from: Int, to: Int) -> Bool { (to >= 0) & (from - to <= 1) & (to - from <= 1) }

// A block. Its sites are start..end.
pub data Node {
  start: Int,
  end: Int,
  frequency: Int,
  successors: List<Int>,
  predecessors: List<Int> = [],
}

pub type Flow {
  pub readonly sizes: List<Int>,  // Each variable's words.
  pub readonly sites: List<Operand>,
  pub readonly nodes: List<Node>,         // The routine's blocks, and then the prologue.
  pub readonly hottest_first: List<Int>,  // The nodes, by falling frequency.
}

// The routine has to be valid.
pub fn Flow.new(routine: Routine) -> Flow {
  var sites = List<Operand>(), nodes = List<Node>()
  for block in routine.blocks {
    start = sites.size
    for instruction in block.instructions {
      if instruction.operand is some(operand) { sites.push(operand) }
    }

    nodes.push(Node {
      start,
      end: sites.size,
      frequency: block.frequency,
      successors: block.successors,
    })
  }

  nodes.push(Node { start: sites.size, end: sites.size, frequency: routine.calls, successors: [0] })
  for number in 0..nodes.size {
    for successor in copy nodes[number].successors { nodes[successor].predecessors.push(number) }
  }

  var hottest_first = List.filled_by(nodes.size, number => number)
  hottest_first.sort_by_int(number => -nodes[number].frequency)
  Flow { sizes: routine.variables.map(variable => Int(variable.size)), sites, nodes, hottest_first }
}

pub fn Flow.prologue(self) -> Int { @nodes.size - 1 }

// The address of each site.
pub fn Flow.addresses(self, layout: Layout) -> List<Int> {
  @sites.map(site => match site {
    :word(variable, element) => layout.addresses[variable] + element
    :indexed(_) => nowhere
  })
}
