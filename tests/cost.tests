// Compares the reported costs with the loads that the model of the processor runs.

import random
import stepping { Routine, arrange, rewrite }
import ./machine { run_path }
import ./samples { as_declared, counted_tangle, marked_tangle, block, scalars, tangled }

// Makes up some calls, and gives the routine their jumps and frequencies. It keeps only those of
// its own jumps that lead to or from a block that never runs.
fn profile(edit routine: Routine, edit rng: random.Rng) -> List<List<Int>> {
  blocks = routine.blocks.size
  routine.calls = rng.below(6)

  // Half of the time, the first call runs every block. Otherwise some may never run.
  var calls = List<List<Int>>()
  if routine.calls > 0 and rng.below(2) == 0 {
    calls.push(List.filled_by(blocks, number => number))
  }

  for _ in calls.size..routine.calls {
    calls.push([0] + List.filled_by(rng.below(40), _ => rng.below(rng.below(blocks) + 1)))
  }

  for number in 0..blocks {
    routine.blocks[number].frequency = calls.sum(path => path.count(each => each == number))
  }

  never_runs = routine.blocks.map(each => each.frequency == 0)
  for edit each in routine.blocks {
    if each.frequency > 0 { each.successors.retain(successor => never_runs[successor]) }
  }

  for path in calls {
    for at in 1..path.size {
      routine.blocks[path[at - 1]].successors.push_unique(path[at])
    }
  }

  calls
}

test "with measured frequencies, both costs are the loads that really run" (seed: u64) {
  var rng = random.new(seed)
  var routine = each(tangled(seed), counted_tangle(seed), marked_tangle(seed))
  calls = profile(edit routine, edit rng)
  registers = rng.between(1, 5)
  arranged = arrange(routine, registers)
  declared = rewrite(routine, as_declared(routine), registers)

  var loads = 0, declared_loads = 0
  for path in calls {
    loads += run_path(routine, arranged.code, registers, path, edit rng)
    declared_loads += run_path(routine, declared, registers, path, edit rng)
  }

  expect (loads, declared_loads) == (arranged.cost, arranged.declared_cost)
  expect loads <= declared_loads
}

test "a profile may have a branch that was never taken" {
  path = [0, 2]
  runs = List.filled_by(3, number => path.count(each => each == number))
  routine = Routine {
    variables: scalars(6),
    blocks: [block("a", [1, 2], runs[0]), block("fafc", [], runs[1]), block("b", [], runs[2])],
  }

  expect arrange(routine, 1).cost == 1
}
