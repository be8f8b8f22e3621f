// Where only a rare path through a loop needs a load, the load goes on that path.

import random
import stepping { Routine, arrange }
import ./checked { checked_arrange, costs }
import ./samples { Written, written }

fn if_with_rare_else(head: Str, hot_arm: Str) -> Routine {
  written("a b", [
    (1000, head, [1, 2]),
    (990, hot_arm, [3]),
    (10, "", [3]),
    (1000, "b", [0, 4]),
    (1, "", []),
  ])
}

test "a rare, empty arm gets the load" {
  routine = if_with_rare_else(each("", "a"), "a")
  expect costs(routine, 1) == (11, 11)
  code = arrange(routine, 1).code
  expect code.prologue.size == 1 and code.blocks[2].preloads.size == 1
}

test "a rare, empty arm doesn't cost a conditional access in the hot arm a load" {
  expect costs(if_with_rare_else("", "? a"), 1) == (1001, 1001)
}

// A loop over x[i], through any one of these cases, which each run 100 times. The one in block
// `further` adds to i again, and runs `extra` more times.
fn skipping_switch(cases: Int, further: Int, extra: Int = 0) -> Routine {
  (turns, tail) = (100 * cases + extra, cases + 1)
  var blocks: List<Written> = [(turns, "x[i] & i += 1", List.filled_by(cases, at => at + 1))]
  for _ in 0..cases { blocks.push((100, "", [tail])) }
  blocks[further] = (100 + extra, "i += 1", [tail])
  blocks.extend([(turns, "", [0, tail + 1]), (1, "", [])])
  written("x[2000]", blocks)
}

test "the one case that moves a counter further gets the load, whichever it is" {
  expect costs(skipping_switch(10, each(1..=10)), 1) == (101, 101)
}

test "a case that moves a counter further gets the load, even as the commonest, or one of 100" {
  expect costs(skipping_switch(10, 6, extra: 1), 1) == (102, 102)
  expect costs(skipping_switch(100, 1), 1) == (101, 101)
}

// One way through a branch: how often it's taken, and its instructions.
type Arm = (Int, Text)

// Adds a branch from the last block to these arms, and the block where they meet. The arms come in
// any order, and may have empty blocks before and after their instructions.
fn add_branch(edit blocks: List<Written>, take arms: List<Arm>, after: Str, edit rng: random.Rng) {
  branch = blocks.size - 1
  var ends = List<Int>()
  rng.shuffle(edit arms)
  for (frequency, instructions) in arms {
    length = [1, 1, 2, 3][rng.below(4)]
    busy = rng.below(length)
    var last = branch
    for at in 0..length {
      blocks[replace(edit last, blocks.size)].2.push(blocks.size)
      blocks.push((frequency, if at == busy { instructions } else { "" }, []))
    }

    ends.push(last)
  }

  for end in ends { blocks[end].2.push(blocks.size) }
  blocks.push((1000, after, []))
}

fn looped(take blocks: List<Written>) -> Routine {
  blocks[blocks.size - 1].2 = [0, blocks.size]
  blocks.push((1, "", []))
  written("a b x[2000]", blocks)
}

// Below, the usual paths can all do without a load. So one before the loop for each register, and
// one at the end of each rare path, are enough.

test "rare paths that use nothing never cost the usual ones a load" {
  var rng = random.new(u64(each(0..300))), rare_runs = 0
  registers = rng.between(1, 2)
  other = if registers == 2 { "x[i] & i += 1" } else { "" }
  var blocks: List<Written> = [(1000, "{other}, {["", "a", "b"][rng.below(3)]}", [])]
  for _ in 0..[1, 1, 2, 3, 12][rng.below(5)] {
    (rare, used) = ([10, 100, 250][rng.below(3)], ["a", "b"][rng.below(2)])
    (rare_arms, usual_arms) = ([1, 1, 2, 5][rng.below(4)], [1, 1, 2, 5][rng.below(4)])
    arms = List<Arm>.filled(rare_arms, (rare / rare_arms, ""))
      + List<Arm>.filled(usual_arms, ((1000 - rare) / usual_arms, used))
    after = ["a", "b"][rng.below(2)]
    add_branch(edit blocks, arms, after, edit rng)
    if used != after { rare_runs += rare }
  }

  expect checked_arrange(looped(blocks), registers).declared_cost <= registers + rare_runs
}

test "rare cases that do something else to a counter never cost the usual ones a load" {
  var rng = random.new(u64(each(0..300))), rare_runs = 0
  (registers, switches) = (rng.between(1, 2), rng.between(1, 3))

  // The counter moves by 1 on a usual turn, either beside its access or in the first switch.
  (moved_in_cases, accessed_at) = (rng.below(2), rng.below(switches + 1))
  access = "{if registers == 2 { "a, x[i], b" } else { "x[i]" }}, i += {1 - moved_in_cases}"
  var blocks: List<Written> = [(1000, if accessed_at == 0 { access } else { "" }, [])]
  for switch in 1..=switches {
    (rare, cases) = ([10, 100, 190][rng.below(3)], [1, 3, 9, 18][rng.below(4)])
    usual = if switch == 1 { moved_in_cases } else { 0 }
    odd: List<Text> = ["i += {usual + 1}", "i += {usual - 1}", "i += 7", "set i"]
    var arms = List<Arm>.filled(cases, ((1000 - rare) / cases, "i += {usual}"))
    arms.push((rare, odd[rng.below(odd.size)]))
    add_branch(edit blocks, arms, if accessed_at == switch { access } else { "" }, edit rng)
    rare_runs += rare
  }

  expect checked_arrange(looped(blocks), registers).declared_cost <= registers + rare_runs
}
