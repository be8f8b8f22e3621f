import ./routine { Routine }
import ../tests/samples { block, tangled }

test "a loop's usual path comes first, and the rest hang from it" {
  routine = Routine {
    blocks: [
      block("", [1]),
      block("", [2, 3], 10),
      block("", [4], 2),
      block("", [4], 8),
      block("", [1, 5], 10),
      block(""),
    ],
  }

  expect find_traces(Flow(routine)) == [
    Trace { nodes: [1, 3, 4], before: 4, after: 1, repeats: true },
    Trace { nodes: [2], before: 1, after: 4, repeats: true },
    Trace { nodes: [6, 0], before: none, after: 1, repeats: false },
    Trace { nodes: [5], before: 4, after: none, repeats: false },
  ]
}

test "each node is in exactly one trace" (seed: u64) {
  flow = Flow(tangled(seed))
  expect find_traces(flow).flat_map(trace => trace.nodes).sorted()
    == List.filled_by(flow.nodes.size, number => number)
}
