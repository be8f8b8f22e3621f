// Loops that use their words in turn, where each register can step between two of them.

import stepping { Routine }
import ./machine { costs }
import ./samples { written }

fn loop_of(variables: [Text], uses: [Text]) -> Routine {
  written(variables.join(" "), [(1000, uses.join(","), [0, 1]), (1, "", [])])
}

fn names(count: Int) -> List<Text> { List.filled_by(count, number => "v{number}") }

fn elements(count: Int) -> List<Text> { List.filled_by(count, number => "h[{number}]") }

test "scalars in turn need a register for each two" {
  registers = each(3, 4, 8)
  words = names(2 * registers)
  expect costs(loop_of(words, words), registers) == (registers, registers)
}

test "so do an array's elements" {
  expect costs(loop_of(["h[8]"], elements(8)), each(4, 8)) == (4, 4)
}
