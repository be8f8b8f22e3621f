// A routine, flattened for the search. Its accesses are numbered in block order, and called sites.

import graph { Graph }
import ./address { Address, Shift, Shifts, Spot, fixed, known_change, unknown }
import ./code { RegisterCount, Step }
import ./edges { Edge, estimate_frequencies }
import ./layout { is_order }
import ./routine { Block, Instruction, Operand, Routine, operands_of }

// Stands for a position that isn't known, such as an indexed site's. No real position is near it.
pub const nowhere = -2

// Whether a register that's just been used at one position can get to another without a load.
pub fn is_near(from: Int, to: Int) -> Bool { (to >= 0) & (from - to <= 1) & (to - from <= 1) }

// The node at the other end of a jump, and how often the jump is taken.
pub data Link { node: Int, frequency: Int }

// A block. Its sites are start..end.
pub data Node {
  start: Int,
  end: Int,
  frequency: Int,
  successors: List<Link> = [],
  predecessors: List<Link> = [],
}

pub type Flow {
  pub readonly sizes: List<Int>,  // Each variable's words.
  pub readonly sites: List<Operand>,
  pub readonly nodes: List<Node>,  // The routine's blocks, and then the prologue.
  pub readonly hottest_first: List<Int>,  // The nodes, by falling frequency.
  pub readonly branches: List<Int>,  // Those of them that have several jumps out.
  pub readonly cycles: List<Int?>,  // A number for the outermost loop that each node is in.
  pub readonly shifts: List<Shifts>,  // What each node does to the counters.
  pub readonly site_shifts: List<Shift>,  // What each site's block has done to its counter by then.
  pub readonly forced_steps: List<Step?>,  // Each site's, or none if it can take any step.
  squeezed: Squeezed,
}
  claim every node in @nodes { 0 <= node.start <= node.end <= @sites.size }
  claim @shifts.size == @nodes.size and @site_shifts.size == @sites.size == @forced_steps.size

// A node's part of a list that has an item for each site.
pub spec fn Node.part_of<T: Exact>(self, items: [T]) -> [T] {
  if 0 <= @start <= @end <= items.size { items[@start..@end] } else { [] }
}

// Whether the flow has each of the routine's variables, accesses, changes and jumps.
pub spec fn Flow.describes(self, routine: Routine) -> Bool {
  @sizes.size == routine.variables.size
    and has_sites(@nodes, @sites, routine.blocks + [Block {}])
    and has_shifts(@nodes, @shifts, @site_shifts, routine.blocks + [Block {}])
    and has_forced_steps(@nodes, @forced_steps, routine.blocks + [Block {}])
    and has_jump(@nodes, routine.blocks.size, 0)
    and every number, block in routine.blocks {
      every successor in block.successors { has_jump(@nodes, number, successor) }
    }
}

spec fn has_sites(nodes: [Node], sites: [Operand], blocks: [Block]) -> Bool {
  nodes.size == blocks.size and every number, node in nodes {
    0 <= node.start <= node.end <= sites.size
      and sites[node.start..node.end] == operands_of(blocks[number].instructions)
  }
}

spec fn has_shifts(nodes: [Node], shifts: [Shifts], site_shifts: [Shift], blocks: [Block]) -> Bool {
  nodes.size == shifts.size == blocks.size and every number, node in nodes {
    0 <= node.start <= node.end <= site_shifts.size
      and shifts[number].are_of(blocks[number].instructions)
      and are_site_shifts(site_shifts[node.start..node.end], blocks[number].instructions)
  }
}

pub spec fn are_site_shifts(shifts: [Shift], instructions: [Instruction]) -> Bool {
  every at, instruction in instructions {
    if instruction.operand is some(:counted(_, counter, _)) {
      shifts.get(operands_of(instructions[..at]).size) is some(shift)
        and shift.is_of(instructions[..at], counter)
    }
  }
}

spec fn has_forced_steps(nodes: [Node], steps: [Step?], blocks: [Block]) -> Bool {
  nodes.size == blocks.size and every number, node in nodes {
    0 <= node.start <= node.end <= steps.size
      and are_forced_steps(steps[node.start..node.end], blocks[number].instructions)
  }
}

pub spec fn are_forced_steps(steps: [Step?], instructions: [Instruction]) -> Bool {
  every at, instruction in instructions {
    if instruction.operand is not none {
      site = operands_of(instructions[..at]).size
      site < steps.size and steps[site] == forced_step(instruction)
    }
  }
}

pub spec fn has_jump(nodes: [Node], from: Int, to: Int) -> Bool {
  nodes.get(to) is some(node) and any link in node.predecessors { link.node == from }
}

spec fn has_edge(edges: [Edge], from: Int, to: Int) -> Bool {
  any edge in edges { edge.from == from and edge.to == to }
}

// The routine has to be valid.
pub fn Flow.new(routine: Routine) -> Flow {
  claim result.describes(routine)

  var sites = List<Operand>(), nodes = List<Node>(), edges = List<Edge>()
  var shifts = List<Shifts>(), site_shifts = List<Shift>(), forced_steps = List<Step?>()
  for number, block in routine.blocks {
    invariant has_sites(nodes, sites, routine.blocks[..number]) and site_shifts.size == sites.size
    invariant has_shifts(nodes, shifts, site_shifts, routine.blocks[..number])
    invariant has_forced_steps(nodes, forced_steps, routine.blocks[..number])
    invariant forced_steps.size == sites.size
    invariant every done in 0..number {
      every successor in routine.blocks[done].successors { has_edge(edges, done, successor) }
    }

    start = sites.size
    spec earlier = sites
    for at, instruction in block.instructions {
      invariant sites == earlier + operands_of(block.instructions[..at])

      if instruction.operand is some(operand) { sites.push(operand) }
    }

    (at_sites, at_end) = find_shifts(block.instructions)
    site_shifts.extend(at_sites)
    shifts.push(at_end)
    forced_steps.extend(find_forced_steps(block.instructions))
    nodes.push(Node { start, end: sites.size, frequency: block.frequency })
    for successor in block.successors { edges.push(Edge { from: number, to: successor }) }
  }

  edges.push(Edge { from: nodes.size, to: 0 })
  nodes.push(Node { start: sites.size, end: sites.size, frequency: routine.calls })
  shifts.push(Shifts {})
  estimate_frequencies(edit edges, nodes.map(node => node.frequency))
  for at, edge in edges {
    invariant has_sites(nodes, sites, routine.blocks + [Block {}])
    invariant has_shifts(nodes, shifts, site_shifts, routine.blocks + [Block {}])
    invariant has_forced_steps(nodes, forced_steps, routine.blocks + [Block {}])
    invariant every done in 0..at { has_jump(nodes, edges[done].from, edges[done].to) }

    nodes[edge.from].successors.push(Link { node: edge.to, frequency: edge.frequency })
    nodes[edge.to].predecessors.push(Link { node: edge.from, frequency: edge.frequency })
  }

  var hottest_first = List.filled_by(nodes.size, number => number)
  hottest_first.sort_by_int(number => -nodes[number].frequency)
  branches = hottest_first.filter(number => nodes[number].successors.size > 1)
  sizes = routine.variables.map(variable => Int(variable.size))
  squeezed = squeeze(sizes, sites)
  cycles = jumps_between(nodes).cycles()
  Flow {
    sizes,
    sites,
    nodes,
    hottest_first,
    branches,
    cycles,
    shifts,
    site_shifts,
    forced_steps,
    squeezed,
  }
}

pub fn jumps_between(nodes: [Node]) -> Graph {
  Graph.of_lists(nodes.map(node => node.successors.map(link => link.node)))
}

// What a block has done to each site's counter by then, and to every counter by its end.
fn find_shifts(instructions: [Instruction]) -> (List<Shift>, Shifts) {
  claim result.0.size == operands_of(instructions).size
  claim are_site_shifts(result.0, instructions) and result.1.are_of(instructions)

  var at_sites = List<Shift>(), shifts = Shifts {}
  for at, instruction in instructions {
    invariant at_sites.size == operands_of(instructions[..at]).size
    invariant are_site_shifts(at_sites, instructions[..at]) and shifts.are_of(instructions[..at])

    if instruction.operand is some(operand) {
      at_sites.push(if operand is :counted(_, counter, _) { shifts.of(counter) } else { Shift {} })
    }

    if known_change(instruction) is some(change) { shifts.apply(change) }
  }

  (at_sites, shifts)
}

fn find_forced_steps(instructions: [Instruction]) -> List<Step?> {
  claim result.size == operands_of(instructions).size and are_forced_steps(result, instructions)

  var steps = List<Step?>()
  for instruction in instructions {
    if instruction.operand is not none { steps.push(forced_step(instruction)) }
  }

  steps
}

// The only step after which an access's register is still known, or none if any will do. A step
// that may be skipped would leave it in either of two places, unless its counter moves with it.
pub fn forced_step(instruction: Instruction) -> Step? {
  if not instruction.is_conditional { return none }
  some(:counted(_, counter, _)) = instruction.operand else return :stay
  match instruction.change {
    some(:add(changed, -1)) if changed == counter => :down
    some(:add(changed, 1)) if changed == counter => :up
    else => :stay
  }
}

// Whether a site's register can step toward its next use.
pub inline fn Flow.can_step(self, site: Int) -> Bool { @forced_steps[site] is none }

pub fn Flow.prologue(self) -> Int { @nodes.size - 1 }

pub fn Flow.declared_order(self) -> List<Int> {
  claim is_order(result, @sizes.size)

  List.filled_by(@sizes.size, variable => variable)
}

// Which of the processor's registers each site uses.
pub data Assignment {
  registers: RegisterCount,
  of_site: List<u8>,
  parked: Size = 0,  // The registers below this each stay on one word, and aren't shared out.
}

// Whether each site has a register, and it's one that the processor has.
pub spec fn Assignment.fits(self, flow: Flow) -> Bool {
  @of_site.size == flow.sites.size and every register in @of_site { register < @registers }
}

pub fn Assignment.registers_used(self) -> Int {
  proved require every register in @of_site { register < @registers }
  claim result <= @registers

  used = Set.of(@of_site)
  proof pigeonhole_in_range(used.keys(), register => Int(register), 0, @registers)
  used.size
}

pub fn Flow.on_one_register(self) -> Assignment {
  Assignment { registers: 1, of_site: List.filled(@sites.size, u8(0)) }
}

pub spec fn Flow.has_spots(self, bases: [Int], spots: [Spot]) -> Bool {
  spots.size == @sites.size
    and every site, spot in spots { is_spot(spot, @sites[site], @site_shifts[site], bases) }
}

spec fn is_spot(spot: Spot, site: Operand, shift: Shift, bases: [Int]) -> Bool {
  Spot { address, sets } = spot
  match site {
    :word(variable, element) =>
      address.counter == fixed and sets == 0 and bases.get(variable) == address.offset - element
    :indexed(_) => address == unknown and sets == 0
    :counted(array, counter, offset) => address.counter == counter
      and sets == shift.sets
      and bases.get(array) == address.offset - offset - shift.added
  }
}

// The spot of each site in its block, given each variable's first word.
pub fn Flow.spots(self, bases: [Int]) -> List<Spot> {
  claim @has_spots(bases, result)

  List.filled_by(@sites.size, site => match @sites[site] {
    :word(variable, element) => Spot { address: Address { offset: bases[variable] + element } }
    :indexed(_) => Spot { address: unknown }
    :counted(array, counter, offset) =>
      Address { counter, offset: bases[array] + offset }.spot(@site_shifts[site])
  })
}

// The same, with the variables in this order.
pub fn Flow.spots_for(self, order: [Int]) -> List<Spot> { @spots(pack(@sizes, order)) }

// Where each variable starts, if they're this wide.
fn pack(widths: [Int], order: [Int]) -> List<Int> {
  var bases = List.filled(widths.size, 0), next = 0
  for variable in order {
    bases[variable] = next
    next += widths[variable]
  }

  bases
}

// Stand-ins for the sites' addresses, with the variables in this order. Two positions are near just
// when the addresses are, but positions are small enough to index a table, however large the
// arrays.
pub fn Flow.positions(self, order: [Int]) -> List<Int> {
  bases = pack(@squeezed.widths, order)
  List.filled_by(@sites.size, site => match @sites[site] {
    :word(variable, _) => bases[variable] + @squeezed.offsets[site]
    :indexed(_) | :counted(_, _, _) => nowhere
  })
}

// Every position is below this.
pub fn Flow.position_limit(self) -> Int { @squeezed.widths.sum() }

// Each variable's width and each site's offset in it, when runs of unused words are cut to one.
data Squeezed { widths: List<Int>, offsets: List<Int> }

fn squeeze(sizes: [Int], sites: [Operand]) -> Squeezed {
  var later_elements = List<(Int, Int)>()
  for site, operand in sites {
    if operand is :word(_, element) and element > 0 { later_elements.push((element, site)) }
  }

  later_elements.sort_by_int(each => each.0)

  // `reached` is the highest element so far of each variable.
  var offsets = List.filled(sites.size, 0), widths = List.filled(sizes.size, 1)
  var reached = List.filled(sizes.size, 0)
  for (element, site) in later_elements {
    variable = sites[site].variable()
    widths[variable] += min(element - replace(edit reached[variable], element), 2)
    offsets[site] = widths[variable] - 1
  }

  for variable, size in sizes { widths[variable] += min(size - 1 - reached[variable], 2) }
  Squeezed { widths, offsets }
}
