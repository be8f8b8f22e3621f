// How registers follow counters.

import stepping { Routine, arrange, listing, rewrite }
import ../bench/filters { without_counters }
import ./checked { costs, rewritten_cost }
import ./samples { as_declared, counted_loop, in_a_row, looped_switch, written }

const arrays = "x[4096] y[4096]"

test "the load leaves a loop just where free steps keep up with the counter" {
  (instructions, loads) = each(
    ("x[i], x[i-1], x[i], i += 1", 1),
    ("i += -1, x[i]", 1),
    ("x[i], x[i+1], i += 2", 1),
    ("x[i], i += 2", 1000),
    ("x[i], x[i+1] & set i", 1000),
    ("x[i] & i += 0, set j", 1),
    ("x[i], i += 4294967295, x[i-4294967294], i += -4294967293", 1),
    ("x[i], set i, x[i+1]", 1001),
    ("x[?], i += 1", 1000),
  )

  expect costs(counted_loop(arrays, instructions), each(1, 4)) == (loads, loads)
}

test "a rare path with no access gets the load" {
  routine = written(arrays, [
    (1, "set i", [1]),
    (1000, "", [2, 3]),
    (900, "x[i]", [4]),
    (100, "", [4]),
    (1000, "i += 1", [1, 5]),
    (1, "", []),
  ])

  expect costs(routine, 1) == (101, 101)
  expect arrange(routine, 1).code.blocks.map(each => each.preloads.size) == [1, 0, 0, 1, 0, 0]
}

test "a rare path gets the load even where a hotter access could step along it" {
  routine = written(arrays, [
    (1, "set i", [1]),
    (1000, "x[i]", [2, 3]),
    (900, "x[i]", [4]),
    (100, "", [4]),
    (1000, "i += 1", [1, 5]),
    (1, "", []),
  ])

  expect costs(routine, 1) == (101, 101)
}

test "a load stays in the loop if moving it would lose a hotter step" {
  routine = written(arrays, [
    (1, "set i", [1]),
    (1000, "x[i]", [2, 3]),
    (900, "x[i-1], set i", [3]),
    (1000, "i += 1", [1, 4]),
    (1, "", []),
  ])

  expect costs(routine, 1) == (1000, 1000)
}

test "a load leaves nested loops, as far as its counter keeps in step" {
  (between, loads) = each(("", 1), ("set j", 1), ("i += 3", 10), ("set i", 10))
  routine = written(arrays, [
    (1, "set i", [1]),
    (10, "", [2]),
    (100, "", [3]),
    (1000, "x[i], i += 1", [3, 4]),
    (100, "", [2, 5]),
    (10, between, [1, 6]),
    (1, "", []),
  ])

  expect costs(routine, 1) == (loads, loads)
}

test "a circular buffer loads in the prologue, and where its counter is set" {
  routine = written(arrays, [
    (1000, "x[i], i += 1", [1, 2]),
    (10, "set i", [2]),
    (1000, "", [0, 3]),
    (1, "", []),
  ])

  expect costs(routine, 1) == (11, 11)
  code = arrange(routine, 1).code
  expect code.prologue.size == 1 and code.blocks[1].preloads.size == 1
}

test "an offset isn't checked against its array" {
  expect costs(written("x[8]", [(1, "x[i+100]", [])]), 1) == (1, 1)
}

test "an address may be below 0" {
  expect costs(counted_loop(arrays, "x[i{each(-4..0)}], i += 1"), 1) == (1, 1)
}

test "the listing of a loop over an array" {
  var routine = written("x[8] s", [(8, "x[i-1] & i += 1", [0, 1]), (1, "s", [])])
  routine.blocks[1].instructions[0].operation = "store"
  expect costs(routine, 1) == (2, 2)
  expect listing(routine, arrange(routine, 1).code) == """
    memory:
      0: x[8]
      8: s
    prologue:
      ar0 = -1 + i
    block 0:
      add *ar0+       ; x[i-1]
      ; i += 1
      goto block 0 or block 1
    block 1:
      ar0 = 8
      store *ar0      ; s
      return

    """
}

test "a filter keeps a register on each array that it can spare one for" {
  routine = written("h[32] x[287] y[256] sum gain", [
    (1, "set n", [1]),
    (256, "sum, set i, set j", [2]),
    (8192, "h[i], x[j], sum, i += 1, j += -1", [2, 3]),
    (256, "sum, gain, y[n], n += 1", [1, 4]),
    (1, "", []),
  ])

  (registers, loads) = each((4, 514), (3, 769), (2, 16_641))
  expect costs(routine, registers) == (loads, loads)
  expect arrange(without_counters(routine), 4).cost == 16_641
}

test "several registers follow one counter" {
  (registers, loads) = each((3, 3), (2, 2001), (1, 3000))
  expect costs(counted_loop(arrays, "x[i], x[i+8], y[i], i += 1"), registers) == (loads, loads)
}

test "a register follows a counter that only moves on a side path" {
  routine = written(arrays, [
    (1, "set i, set j", [1]),
    (1000, "x[i]", [2, 3]),
    (300, "y[j], j += 1", [3]),
    (1000, "i += 1", [1, 4]),
    (1, "", []),
  ])

  expect costs(routine, 2) == (2, 2)
}

test "taps that are read against the counter get a register each" {
  taps = each(3..=8)
  instructions = List.filled_by(taps, tap => "x[i-{tap}]").join(",")
  expect costs(counted_loop(arrays, "{instructions}, i += 1"), taps) == (taps, taps)
}

// A loop that runs an inner one ten times around, and then writes y[n].
fn nest_of(inner: Str) -> Routine {
  written(arrays, [
    (1, "", [1]),
    (100, "set i", [2]),
    (1000, inner, [2, 3]),
    (100, "y[n], n += 1", [1, 4]),
    (1, "", []),
  ])
}

test "each of many loops leaves a register alone for a colder path to keep" {
  filling: List<Text> = ["y[j] & j += 1", "y[k] & k += 1", "y[m] & m += 1", "y[n] & n += 1"]
  mixed: List<Text> = ["x[?]", "x[?], y[j] & j += 1", "y[j] & j += 1, x[?]", "x[?]"]
  in_step: List<Text> = ["x[?]", "x[?], y[i]", "y[i], x[?]", "x[?], y[i]"]
  (one_loop, registers, loads) = each(
    (nest_of("x[i], x[i+8], y[i], i += 1"), 4, 301),
    (nest_of("x[i], x[i+8], y[i], i += 2"), 2, 3001),
    (nest_of("x[i], ? y[j] & j += 1, ? y[k] & k += -1, i += 1"), 4, 103),
    (nest_of("x[?], x[?], x[?], x[?], x[?], x[?]"), 2, 6001),
    (looped_switch(arrays, "x[i]", filling, "i += 1"), 5, 5),
    (looped_switch(arrays, "x[i]", mixed, "i += 1"), 3, 1002),
    (looped_switch(arrays, "x[i]", in_step, "i += 1"), 3, 1252),
  )

  times = each(1, 50)
  routine = in_a_row(List.filled(times, one_loop), own: :counters)
  expect rewritten_cost(routine, registers) == times * loads
}

// This runs out of time if any work is done for each counter in each block.
test "thousands of loops with a counter each take linear time" {
  set_time_limit(120s)
  one_loop = counted_loop(arrays, "x[i], y[i], i += 1")
  routine = in_a_row(List.filled(10_000, one_loop), own: :counters)
  expect rewrite(routine, as_declared(routine), 2, effort: 1).cost(routine) == 2 * 10_000
}
