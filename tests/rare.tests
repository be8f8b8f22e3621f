// Where only a rare path through a loop needs a load, the load goes on that path.

import stepping { Routine, arrange }
import ./machine { costs }
import ./samples { Written, written }

fn if_with_rare_else(head: Str, hot_arm: Str) -> Routine {
  written("a b", [
    (1000, head, [1, 2]),
    (990, hot_arm, [3]),
    (10, "", [3]),
    (1000, "b", [0, 4]),
    (1, "", []),
  ])
}

test "a rare, empty arm gets the load" {
  routine = if_with_rare_else(each("", "a"), "a")
  expect costs(routine, 1) == (11, 11)
  code = arrange(routine, 1).code
  expect code.prologue.size == 1 and code.blocks[2].preloads.size == 1
}

test "it doesn't cost a conditional access in the hot arm a load" {
  expect costs(if_with_rare_else("", "? a"), 1) == (1001, 1001)
}

// A loop over x[i], through any one of these cases, which each run 100 times. The one in block
// `further` adds to i again, and runs `extra` more times.
fn skipping_switch(cases: Int, further: Int, extra: Int = 0) -> Routine {
  (turns, tail) = (100 * cases + extra, cases + 1)
  var blocks: List<Written> = [(turns, "x[i] & i += 1", List.filled_by(cases, at => at + 1))]
  for _ in 0..cases { blocks.push((100, "", [tail])) }
  blocks[further] = (100 + extra, "i += 1", [tail])
  blocks.extend([(turns, "", [0, tail + 1]), (1, "", [])])
  written("x[2000]", blocks)
}

test "so does the one case that moves a counter further, whichever it is" {
  expect costs(skipping_switch(10, each(1..=10)), 1) == (101, 101)
}

test "even if it's the commonest case, or one of 100" {
  expect costs(skipping_switch(10, 6, extra: 1), 1) == (102, 102)
  expect costs(skipping_switch(100, 1), 1) == (101, 101)
}
