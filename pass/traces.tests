import ./routine { Routine }
import ../tests/samples { block, tangled }

test "a loop's usual path comes first, and the rest hang from it" {
  routine = Routine {
    blocks: [
      block("", [1]),
      block("", [2, 3], 10),
      block("", [4], 2),
      block("", [4], 8),
      block("", [1, 5], 10),
      block(""),
    ],
  }

  traces = find_traces(Flow(routine))
  expect traces.map(trace => trace.nodes) == [[1, 3, 4], [2], [6, 0], [5]]
  expect traces.map(trace => trace.before?.node) == [4, 1, none, 4]
  expect traces.map(trace => trace.after?.node) == [1, 4, 1, none]
  expect traces.map(trace => trace.repeats) == [true, true, false, false]
}

test "a trace goes through an if that's usually taken, though the block after it is hotter" {
  routine = Routine {
    blocks: [block("", [2, 1], 10), block("", [2], 9), block("", [], 10)],
    calls: 10,
  }

  expect find_traces(Flow(routine)).map(trace => trace.nodes) == [[3, 0, 1, 2]]
}

test "each node is in exactly one trace" (seed: u64) {
  flow = Flow(tangled(seed))
  expect find_traces(flow).flat_map(trace => trace.nodes).sorted()
    == List.filled_by(flow.nodes.size, number => number)
}
