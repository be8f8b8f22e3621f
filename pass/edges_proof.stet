// Why the estimate ends: each total is right about its unknown edges, so none is settled twice.

part of edges

spec data Unknown { count: Int, sum: Int }

// The unknown edges of a total, among the first `count`.
spec fn unknown_of(total: Int, edges: [Edge], is_known: [Bool], count: Int) -> Unknown {
  decreases max(count, 0)
  claim result.count >= 0 and if result.count == 0 { result.sum == 0 }
  claim if result.count == 1 {
    0 <= result.sum < count and is_known.get(result.sum) == false
  }

  if count <= 0 { return Unknown { count: 0, sum: 0 } }
  rest = unknown_of(total, edges, is_known, count - 1)
  if is_known.get(count - 1) != false or not is_part_of(total, edges, count - 1) { return rest }
  Unknown { count: rest.count + 1, sum: rest.sum + count - 1 }
}

spec fn is_part_of(total: Int, edges: [Edge], number: Int) -> Bool {
  edges.get(number) is some(edge) and (total == 2 * edge.from or total == 2 * edge.to + 1)
}

spec fn tally(totals: [Total], edges: [Edge], is_known: [Bool], count: Int) -> Bool {
  every at, total in totals {
    unknown_of(at, edges, is_known, count)
      == Unknown { count: total.unknown, sum: total.unknown_sum }
  }
}

proof fn settling_keeps_tally(edges: [Edge], is_known: [Bool], number: Int, count: Int) {
  require is_known.get(number) == false
  decreases max(count, 0)
  claim every total: Int {
    unknown_of(total, edges, is_known.with_item_at(number, true), count)
      == if number < count and is_part_of(total, edges, number) {
        Unknown {
          count: unknown_of(total, edges, is_known, count).count - 1,
          sum: unknown_of(total, edges, is_known, count).sum - number,
        }
      } else {
        unknown_of(total, edges, is_known, count)
      }
  }

  if count > 0 { settling_keeps_tally(edges, is_known, number, count - 1) }
}
