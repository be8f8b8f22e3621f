// Loops that use their words in turn, where each register can step between two of them.

import random
import ./checked { checked_arrange, costs }
import ./samples { loop_of, written }

fn names(count: Int) -> List<Text> { List.filled_by(count, number => "v{number}") }

fn elements(count: Int) -> List<Text> { List.filled_by(count, number => "h[{number}]") }

test "scalars in turn need a register for each two" {
  registers = each(3, 4, 8)
  words = names(2 * registers)
  expect costs(loop_of(words.join(" "), words.join(",")), registers) == (registers, registers)
}

test "an array's elements in turn need a register for each two" {
  expect costs(loop_of("h[8]", elements(8).join(",")), each(4, 8)) == (4, 4)
}

// A register can always get from either of two neighbors to the other.
test "with a register for each two neighbors, no loop keeps a load for them" {
  var rng = random.new(u64(each(0..150)))
  (scalars, size) = (rng.between(0, 14), rng.between(1, 14))
  var words = names(scalars) + elements(size), uses = List<Text>()
  if rng.below(2) == 0 { rng.shuffle(edit words) }

  // What comes after each word, the registers that it needs, and its cost.
  kinds: List<(Text, Int, Int)> = [
    ("", 0, 0),
    ("x[i] & i += 1", 1, 1),
    ("sum", 1, 1),
    ("x[?]", 1, 1000 * words.size),
  ]
  (between, taken, cost) = kinds[rng.below(kinds.size)]
  for word in words { uses.extend([word, between]) }

  // The loop has an if in it, and other code comes first.
  (cut, pairs) = (rng.below(uses.size), words.size.ceil_div(2))
  routine = written("{names(scalars).join(" ")} h[{size}] x[2000] sum", [
    (1, words[0], [1]),
    (1000, uses[..cut].join(","), [2, 3]),
    (400, "", [3]),
    (1000, uses[cut..].join(","), [1, 4]),
    (1, "", []),
  ])

  expect checked_arrange(routine, pairs + taken + rng.below(3)).declared_cost <= pairs + cost + 1
}

test "with enough registers, no loop keeps a load for taps that are read along their counter" {
  (stride, registers) = (each(1..=4), each(3..=5))
  taps = List.filled_by(registers * each(stride, stride + 1), tap => "x[i+{tap}]")
  routine = loop_of("x[2000]", "{taps.join(",")}, i += {stride}")
  expect checked_arrange(routine, registers).declared_cost <= registers
}

test "too few registers go to the words that they can free of a load" {
  routine = loop_of("h[12] unused {names(6).join(" ")}", (elements(12) + names(6)).join(","))
  expect checked_arrange(routine, 4).declared_cost == 1003
}
