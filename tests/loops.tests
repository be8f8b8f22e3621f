// Loops that share a routine.

import stepping { Routine }
import ./machine { costs }
import ./samples { looped_switch, written }

// One routine after another, each of which has to return from its last block. They share their
// counters, and unless each has its own, the first one's variables.
fn in_a_row(routines: [Routine], has_own_variables: Bool) -> Routine {
  var all = Routine {}
  for routine in routines {
    (blocks, variables) = (all.blocks.size, if has_own_variables { all.variables.size } else { 0 })
    if blocks > 0 { all.blocks[blocks - 1].successors.push(blocks) }
    if blocks == 0 or has_own_variables { all.variables += routine.variables }
    all.counters.grow_to(routine.counters.size, "i")
    all.blocks += routine.blocks
    for edit block in all.blocks[blocks..] {
      for edit successor in block.successors { successor += blocks }
      for edit instruction in block.instructions {
        if edit instruction.operand
            is some(:word(used, _) | :indexed(used) | :counted(used, _, _)) {
          used += variables
        }
      }
    }
  }

  all
}

fn filter_of(instructions: Str) -> Routine {
  written("x[2000] y[2000] a b c", [(1, "set i", [1]), (1000, instructions, [1, 2]), (1, "", [])])
}

test "filters in a row cost at most 6 each" {
  copies = each(1, 2, 50)
  filter = filter_of("x[i], a, x[i-1], b, x[i-2], c, y[i] & i += 1")
  expect costs(in_a_row(List.filled(copies, filter), has_own_variables: false), 6).1 <= 6 * copies
}

test "loops on scalars in a row cost 2 each" {
  set_time_limit(120s)
  (copies, registers) = each((1, 2), (2, 2), (10, 2), (200, 2), (200, 8))
  routines = List.filled(copies, looped_switch(6, "d", ["fc", "ffe"], "bb"))
  expect costs(in_a_row(routines, has_own_variables: true), registers).0 == 2 * copies
}
