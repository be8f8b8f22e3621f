fn visits_at(positions: [Int]) -> List<Visit> {
  positions.map(position => Visit { position, weight: 1, side: 0 })
}

const unbounded = [Bounds {}; 2]

test "two interleaved walks get a register each" {
  var visits = visits_at([0, 7, 1, 6, 2, 5]), splitter = Splitter(8, 1)
  expect cost_of(visits, unbounded) == 6
  splitter.split(edit visits, unbounded, 6)
  expect cost_of(visits, unbounded) == 2
}

test "nothing changes if the best answer is over the limit" {
  var visits = visits_at([0, 7, 1, 6]), splitter = Splitter(8, 1)
  splitter.split(edit visits, unbounded, 1)
  expect visits == visits_at([0, 7, 1, 6])
}

test "a register is left alone if it has to keep its position" {
  bounds = [Bounds { start: 3, end: 3, end_cost: 5, may_idle: true }, Bounds {}]
  var visits = visits_at([0, 7, 0]), splitter = Splitter(8, 1)
  splitter.split(edit visits, bounds, 99)
  expect visits.all(visit => visit.side == 1)
}

fn any_position(edit rng: random.Rng) -> Int {
  if rng.below(8) == 0 { nowhere } else { rng.below(7) }
}

fn any_bounds(edit rng: random.Rng) -> Bounds {
  Bounds {
    start: any_position(edit rng),
    start_cost: rng.below(2),
    surcharge: rng.below(2),
    end: any_position(edit rng),
    end_cost: rng.below(4),
    may_idle: rng.below(2) == 0,
  }
}

test "no other choice of sides is cheaper" (seed: u64) {
  var rng = random.new(seed), splitter = Splitter(7, seed)
  has_marks = each(false, true)
  for size in 1..=8 {
    bounds = [any_bounds(edit rng), any_bounds(edit rng)]
    var visits = List<Visit>(), least = Int.max_value()
    for _ in 0..size {
      visits.push(Visit { position: any_position(edit rng), weight: rng.between(1, 3), side: 0 })
    }

    for edit visit in visits {
      visit.can_step = not has_marks or rng.below(2) == 0
      if not visit.can_step and visit.position != nowhere and rng.below(2) == 0 {
        visit.drift = rng.below(7) - visit.position
      }
    }

    for sides in 0..1 << size {
      for at in 0..size { visits[at].side = u8((sides >> at) & 1) }
      least = min(least, cost_of(visits, bounds))
    }

    splitter.split(edit visits, bounds, least)
    expect cost_of(visits, bounds) == least
  }
}
