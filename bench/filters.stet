// Made-up loops over arrays, each with counters of its own.

import random
import stepping { Block, Instruction, Routine }

const arrays = 6
const scalars = 6

// One loop after another, until there are about this many accesses. A loop may hold another, and
// has ifs that skip an access, reset its counter, or fill an array by a second counter.
pub fn counted_loops(accesses: Int, seed: u64) -> Routine {
  var builder = Builder { rng: random.new(seed) }
  for number in 0..arrays { _ = builder.routine.declare("a{number}", 4096) }
  for number in 0..scalars { _ = builder.routine.declare("v{number}") }

  _ = builder.add_block([], 1)
  while builder.accesses < accesses { builder.add_loop(1, 1) }
  builder.routine
}

// The routine as it had to be written before there were counters.
pub fn without_counters(take routine: Routine) -> Routine {
  routine.counters.clear()
  for edit block in routine.blocks {
    for edit instruction in block.instructions {
      if instruction.operand is some(:counted(array, _, _)) {
        instruction.operand = :indexed(array)
      }

      instruction.change = none
    }
  }

  routine
}

type Builder { rng: random.Rng, routine: Routine = Routine {}, accesses: Int = 0 }

fn Builder.last(self) -> Int { @routine.blocks.size - 1 }

// allow(deep-input): the depth starts at 1, and falls with each call.
fn Builder.add_loop(edit self, entries: Int, depth: Size) {
  decreases depth

  (counter, frequency) = (@add_counter(), 100 * entries)
  @push(Instruction { operation: "start" }.then_set(counter))
  head = @add_block([@last()], frequency)
  @add_accesses(counter, @rng.between(0, 3))
  if depth > 0 and @rng.below(2) == 0 { @add_loop(frequency, depth - 1) }
  for _ in 0..@rng.below(3) { @add_if(counter, frequency) }

  @add_accesses(counter, @rng.between(0, 2))
  @push(Instruction { operation: "count" }.then_add(counter, [1, 1, 1, 1, -1, 2][@rng.below(6)]))
  latch = @last()
  @routine.blocks[latch].successors.push(head)
  _ = @add_block([latch], entries)
}

fn Builder.add_if(edit self, counter: Int, frequency: Int) {
  (before, taken) = (@last(), frequency * @rng.between(1, 50) / 100)
  for runs in [taken, frequency - taken] {
    _ = @add_block([before], runs)
    match @rng.below(6) {
      0 => @push(Instruction { operation: "seek" }.then_set(counter))
      1 => {
        filled = @add_counter()
        @push(Instruction.counted("store", @rng.below(arrays), filled).then_add(filled, 1))
      }
      else => @add_accesses(counter, @rng.between(0, 2))
    }
  }

  _ = @add_block([before + 1, before + 2], frequency)
}

// Each counter goes with two of the arrays.
fn Builder.add_accesses(edit self, counter: Int, count: Int) {
  for _ in 0..count {
    array = (counter + @rng.below(2)) % arrays
    @push(match @rng.below(10) {
      0 => Instruction.indexed("add", array)
      1..=3 => Instruction.on("add", arrays + @rng.below(scalars))
      else => Instruction.counted("add", array, counter, [0, 0, 0, 1, -1][@rng.below(5)])
    })
  }
}

fn Builder.add_counter(edit self) -> Int { @routine.declare_counter("i{@routine.counters.size}") }

fn Builder.push(edit self, take instruction: Instruction) {
  @accesses += Int(instruction.operand is not none)
  @routine.blocks[@last()].instructions.push(instruction)
}

fn Builder.add_block(edit self, predecessors: [Int], frequency: Int) -> Int {
  @routine.blocks.push(Block { frequency })
  for predecessor in predecessors { @routine.blocks[predecessor].successors.push(@last()) }
  @last()
}
