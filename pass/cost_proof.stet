// Why adding up the loads block by block gives the number that the processor runs, call by call.

part of code

proof fn weighted_loads_run(routine: Routine, code: Code) {
  require code.blocks.size == routine.blocks.size
  claim is_cost(weighted_loads(routine, code), routine, code)

  prove every calls: List<List<Run>> {
    if is_profile(routine, calls) { loads_run(code, calls) == weighted_loads(routine, code) }
  } by {
    calls_by_block(code, calls)
  }
}

proof fn calls_by_block(code: Code, calls: [List<Run>]) {
  claim loads_run(code, calls)
    == calls.size * code.prologue.size + range_list(0, code.blocks.size)
      .sum(number => times_run(calls, number) * loads_in(code, number))

  if calls.last() is some(path) {
    earlier = calls[..calls.size - 1]
    calls_by_block(code, earlier)
    path_by_block(code, path)
    prove every number in 0..code.blocks.size {
      times_run(calls, number) * loads_in(code, number)
        == times_run(earlier, number) * loads_in(code, number) + share_of(code, path, number)
    }
  }
}

// The loads that one block runs on a path.
spec fn share_of(code: Code, path: [Run], number: Int) -> Int {
  path.count(run => run.block == number) * loads_in(code, number)
}

proof fn path_by_block(code: Code, path: [Run]) {
  claim path.sum(run => loads_in(code, run.block))
    == range_list(0, code.blocks.size).sum(number => share_of(code, path, number))

  if path.last() is some(last) {
    earlier = path[..path.size - 1]
    path_by_block(code, earlier)

    prove every end in 0..code.blocks.size + 1 {
      range_list(0, end).sum(number => share_of(code, path, number))
        == range_list(0, end).sum(number => share_of(code, earlier, number))
          + if 0 <= last.block < end { loads_in(code, last.block) } else { 0 }
    }
  }
}
