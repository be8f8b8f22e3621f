// The rewritten routine, which reaches memory only through address registers. It has the same
// blocks and instructions as the routine, at the same positions.

part cost_proof

import ./layout { Layout }
import ./processor { Run, is_cost, is_profile, loads_in, loads_run, times_run, weighted_loads }
import ./routine { Change, Routine }

// An instruction names its register in one byte.
pub type RegisterCount = Int where 1 <= it <= 256

// What a register does, for free, just after an access through it.
pub table Step | distance: Int {
  down         | -1
  stay         | 0
  up           | 1
}

// An extra instruction, which sets a register just before an access through it.
pub type Load =
  | address(Int)
  | indexed(Int)       // An array's address, to which the instruction adds the run-time index.
  | counted(Int, Int)  // A fixed number, and the counter whose value is added to it.

pub data Access { register: u8, load: Load? = none, step: Step = :stay }

// The access comes before the change. If a conditional instruction is skipped, so are its step and
// its change, but its load still runs.
pub data CodeInstruction {
  operation: Text,
  access: Access? = none,
  change: Change? = none,
  is_conditional: Bool = false,
}

// A register, and an address for it to hold. If there's a counter, its value at that moment is
// added.
pub data Pointer { register: u8, address: Int, counter: Int? = none }

pub data CodeBlock {
  expects: List<Pointer> = [],  // What registers hold on every path into the block. It isn't code.
  instructions: List<CodeInstruction> = [],
  preloads: List<Pointer> = [],  // Loads for later blocks, which run last, just before the jump.
  successors: List<Int> = [],
}

// The prologue's loads run once in each call, before block 0. A jump to block 0 skips them.
pub data Code { layout: Layout, prologue: List<Pointer> = [], blocks: List<CodeBlock> }

pub fn CodeBlock.load_count(self) -> Int {
  @preloads.size
    + @instructions.count(each => each.access is some(access) and access.load is not none)
}

// The number of address loads that run, by the frequencies of the routine that the code is for.
pub fn Code.cost(self, routine: Routine) -> Int {
  require @blocks.size == routine.blocks.size
  claim is_cost(result, routine, self)

  var total = routine.calls * @prologue.size
  for number, block in @blocks {
    invariant total
      == routine.calls * @prologue.size + range_list(0, number).sum(each => {
        (routine.blocks.get(each)?.frequency else 0) * loads_in(self, each)
      })

    prove block.load_count() == loads_in(self, number)
    total += routine.blocks[number].frequency * block.load_count()
  }

  proof weighted_loads_run(routine, self)
  total
}
