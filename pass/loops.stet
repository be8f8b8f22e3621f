// Finds a routine's outermost loops, and makes a routine of each, to be searched alone.

import ./flow { Assignment, Flow, jumps_between }
import ./routine { Routine }
import ./search { Choice }

// Its blocks begin with one that it's entered at. A load just before that costs `entry_cost`.
pub data Loop { blocks: List<Int>, sites: List<Int> = [], accesses: Int = 0, entry_cost: Int }

// Returns the loops that are worth a search of their own, from the one that runs most accesses. Two
// count as one if either jumps straight into the other, since they have to agree on their loads.
pub fn find_loops(flow: Flow) -> List<Loop> {
  cycles = flow.cycles
  components = jumps_between(flow.nodes)
    .filter_edges((from, edge) => cycles[from] is not none and cycles[edge.target] is not none)
    .connected_components()

  var loops = components.to_lists().filter_map(members => loop_of(flow, members))
  loops.sort_by_int(each => -each.accesses)
  loops
}

// Returns none if these nodes aren't a loop, have no sites, or run no more often than the block
// before them.
fn loop_of(flow: Flow, members: [Int]) -> Loop? {
  if flow.cycles[members[0]] is none { return none }

  var head = members[0], entry_cost = 0
  for member in members {
    for link in flow.nodes[member].predecessors {
      cost = flow.nodes[link.node].frequency
      if flow.cycles[link.node] is none and cost >= entry_cost {
        (head, entry_cost) = (member, cost)
      }
    }
  }

  if members.all(member => flow.nodes[member].frequency <= entry_cost) { return none }

  var found = Loop { blocks: members.sorted_by(member => (member != head, member)), entry_cost }
  for block in found.blocks {
    for site in flow.nodes[block].start..flow.nodes[block].end {
      found.sites.push(site)
      found.accesses += flow.nodes[block].frequency
    }
  }

  if found.sites.is_empty() { none } else { found }
}

// The loop's registers, out of those of all of the routine's sites.
pub fn Loop.part_of(self, of_site: [u8]) -> Assignment {
  own = @sites.map(site => of_site[site])
  highest = own.max() else panic("a loop has sites")
  Assignment { registers: Int(highest) + 1, of_site: own }
}

// Gives the loop's sites in the whole routine the registers that it chose alone.
pub fn Loop.copy_into(self, edit whole: Assignment, own: Assignment) {
  require own.of_site.all(register => register < whole.registers)
  claim whole.registers == old whole.registers and whole.of_site.size == old whole.of_site.size
  claim every site, register in whole.of_site {
    register < whole.registers or register == (old whole.of_site)[site]
  }

  for at, site in @sites { whole.of_site[site] = own.of_site[at] }
}

// The first word of each variable that has been laid out so far, and the next word that's free.
pub type Placement { addresses: List<Int?>, next: Int = 0 }

pub fn Placement.new(flow: Flow) -> Placement {
  Placement { addresses: List.filled(flow.sizes.size, none) }
}

pub fn Placement.extend(edit self, flow: Flow, variables: [Int]) {
  for variable in variables {
    @addresses[variable] = @next
    @next += flow.sizes[variable]
  }
}

// The variables that have been placed, and then the others as they come in this order.
pub fn Placement.completed(self, order: [Int]) -> List<Int> {
  claim is_permutation(result, order)

  order.sorted_by(variable => @addresses[variable] else @next)
}

// A loop as a routine of its own, with the same sites in the same order.
pub data Alone {
  flow: Flow,
  unplaced: List<Int>,  // The variables that its first ones stand for, in declaration order.
  placed_sites: Int,    // How many of its sites are fixed words of other variables.
  floor: Int,           // The cost of its run-time indexes, which no search can lower.
}

// The words that have been placed become elements of one array, and are neighbors there just when
// they are in memory. That array's ends are unused, so no other variable can be put beside them.
pub fn Loop.alone(self, routine: Routine, flow: Flow, placement: Placement) -> Alone {
  var own = Routine { calls: @entry_cost }, unplaced = Map<Int, Int>(), placed = List<Int>()
  for operand in @sites.map(site => flow.sites[site]).sorted_by(each => each.variable()) {
    :word(variable, element) = operand else continue
    if placement.addresses[variable] is some(address) {
      placed.push(address + element)
    } else if not unplaced.has(variable) {
      unplaced[variable] = own.declare("", flow.sizes[variable])
    }
  }

  var elements = Map<Int, Int>(), last = 0
  for address in placed.sorted() {
    if elements.has(address) { continue }
    last += if elements.has(address - 1) { 1 } else { 2 }
    elements[address] = last
  }

  memory = own.declare("", last + 2)
  numbers = Map.of_pairs(List.filled_by(@blocks.size, at => (@blocks[at], at)))
  var blocks = @blocks.map(number => routine.blocks[number]), arrays = Map<Int, Int>(), floor = 0
  for edit block in blocks {
    block.successors = block.successors.filter_map(successor => numbers.get(successor))
    for edit instruction in block.instructions {
      edit operand = instruction.operand else continue
      match operand {
        :word(variable, element) => operand = match placement.addresses[variable] {
          some(address) => :word(memory, elements[address + element])
          none => :word(unplaced[variable], element)
        }
        :indexed(_) => {
          operand = :indexed(memory)
          floor += block.frequency
        }
        :counted(array, counter, offset) => {
          if not arrays.has(array) { arrays[array] = own.declare("", flow.sizes[array]) }
          operand = :counted(arrays[array], counter, offset)
        }
      }
    }
  }

  own.blocks = blocks
  Alone { flow: Flow(own), unplaced: unplaced.keys(), placed_sites: placed.size, floor }
}

// An order for its variables, given each one's place in an order for the whole routine.
pub fn Alone.order_by(self, ranks: [Int]) -> List<Int> {
  @flow.declared_order().sorted_by(own => if @unplaced.get(own) is some(variable) {
    ranks[variable]
  } else {
    ranks.size
  })
}

// Whether a choice costs more than the run-time indexes and a load before the loop for each
// register. If it doesn't, another register could only add a load.
pub fn Alone.could_gain(self, choice: Choice) -> Bool {
  entry_cost = @flow.nodes[@flow.prologue()].frequency
  choice.cost > @floor + entry_cost * Set.of(choice.assignment.of_site).size
}
