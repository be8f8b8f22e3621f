// Made-up routines of any size, for timing the pass and judging its results.

import random
import stepping { Block, Instruction, Routine }

// One block, whose accesses are to any of the variables with the same chance.
pub fn straight_line(variables: Int, accesses: Int, seed: u64) -> Routine {
  var rng = random.new(seed), routine = Routine {}
  for number in 0..variables { _ = routine.declare("v{number}") }
  instructions = List.filled_by(accesses, _ => Instruction.on("add", rng.below(variables)))
  routine.blocks.push(Block { instructions })
  routine
}

// An interpreter's loop: one empty block that branches to each of many short cases, which all jump
// back to it.
pub fn wide_switch(variables: Int, accesses: Int, seed: u64) -> Routine {
  var routine = straight_line(variables, accesses, seed)
  cases = routine.blocks[0].instructions.chunks(4)
    .map(chunk => Block { instructions: chunk, successors: [0], frequency: 10 })
  dispatch = Block {
    successors: List.filled_by(cases.size, at => at + 1),
    frequency: 10 * cases.size,
  }

  routine.blocks = [dispatch] + cases
  routine
}

// One loop of many ifs with elses, whose blocks each have one access.
pub fn many_ifs(variables: Int, accesses: Int, seed: u64) -> Routine {
  count = 3 * max(accesses / 3, 1)
  var routine = straight_line(variables, count, seed), blocks = List<Block>()
  for at, instruction in routine.blocks[0].instructions {
    blocks.push(
      if at % 3 == 0 {
        Block { instructions: [instruction], successors: [at + 1, at + 2], frequency: 1000 }
      } else {
        Block { instructions: [instruction], successors: [at.round_up(3)], frequency: 500 }
      }
    )
  }

  blocks.extend([Block { successors: [0, count + 1], frequency: 1000 }, Block {}])
  routine.blocks = blocks
  routine
}

// Loops and ifs, nested up to three deep, with about this many accesses. Each outermost statement
// works on a few of the variables, and a tenth of them are arrays.
pub fn nested_loops(variables: Int, accesses: Int, seed: u64) -> Routine {
  var builder = Builder { rng: random.new(seed), routine: Routine { calls: 8 } }
  for number in 0..variables {
    _ = builder.routine.declare("v{number}", if builder.rng.below(10) == 0 { 4 } else { 1 })
  }

  _ = builder.add_block([], 8)
  while builder.accesses < accesses {
    builder.in_use = List.filled_by(16, _ => builder.rng.below(variables))
    builder.add_statement(8, 3)
  }

  builder.routine
}

// The routine, with about a third of its instructions marked as conditional.
pub fn with_marks(take routine: Routine, seed: u64) -> Routine {
  var rng = random.new(seed)
  for edit block in routine.blocks {
    for edit instruction in block.instructions { instruction.is_conditional = rng.below(3) == 0 }
  }

  routine
}

type Builder { rng: random.Rng, routine: Routine, in_use: List<Int> = [], accesses: Int = 0 }

// Adds blocks that follow on from the last one so far.
// allow(deep-input): the depth starts at 3, and falls with each call.
fn Builder.add_statement(edit self, frequency: Int, depth: Size) {
  decreases depth

  if depth == 0 { return }

  before = @routine.blocks.size - 1
  if @rng.below(2) == 0 {
    head = @add_block([before], 10 * frequency)
    @add_statement(10 * frequency, @rng.below(depth))
    latch = @routine.blocks.size - 1
    @routine.blocks[latch].successors.push(head)
    _ = @add_block([latch], frequency)
  } else {
    taken = max(frequency * @rng.between(1, 7) / 8, 1)
    _ = @add_block([before], taken)
    @add_statement(taken, depth - 1)
    one = @routine.blocks.size - 1
    other = if @rng.below(2) == 0 {
      before
    } else {
      @add_block([before], max(frequency - taken, 1))
    }

    _ = @add_block([one, other], frequency)
  }
}

fn Builder.add_block(edit self, predecessors: [Int], frequency: Int) -> Int {
  var instructions = List<Instruction>()
  for _ in 0..@rng.between(1, 12) {
    variable = @in_use.get(@rng.below(16)) else break
    size = @routine.variables[variable].size
    instructions.push(
      if size > 1 and @rng.below(5) == 0 {
        Instruction.indexed("add", variable)
      } else {
        Instruction.on("add", variable, @rng.below(size))
      }
    )
  }

  @accesses += instructions.size
  for predecessor in predecessors {
    @routine.blocks[predecessor].successors.push(@routine.blocks.size)
  }

  @routine.blocks.push(Block { instructions, frequency })
  @routine.blocks.size - 1
}
