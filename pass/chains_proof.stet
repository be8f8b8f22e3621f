// Why the chains have each variable once: no join closes a loop, and each chain has one lower end.

part of chains

// Looking out from a side, the end of its chain, and how many variables away that is.
spec data View { end: Int, distance: Int }

spec fn across(side: Int) -> Int {
  if side % 2 == 0 { side + 1 } else { side - 1 }
}

spec fn first_views(count: Int) -> List<View> {
  range_list(0, count).map(side => View { end: side, distance: 0 })
}

// A view that stopped at either of two ends carries on through the other.
spec fn joined_views(views: [View], one: Int, other: Int) -> List<View> {
  views.map(view => joined_view(views, view, one, other))
}

spec fn joined_view(views: [View], view: View, one: Int, other: Int) -> View {
  if view.end != one and view.end != other { return view }
  beyond = views.get(across(if view.end == one { other } else { one })) else return view
  View { end: beyond.end, distance: view.distance + 1 + beyond.distance }
}

spec fn Chains.is_sound(self) -> Bool {
  @sides.size == 2 * @is_array.size
    and @views.size == @sides.size
    and (every side in 0..@sides.size { @sees_an_end(side) })
    and every side in 0..@sides.size { @sees_past_neighbor(side) }
}

// A variable's two sides see different ends, which know each other and face opposite ways.
spec fn Chains.sees_an_end(self, side: Int) -> Bool {
  view = @views.get(side) else return false
  back = @views.get(across(side)) else return false
  end = @sides.get(view.end) else return false
  far_end = @sides.get(back.end) else return false
  view.distance >= 0
    and view.end != back.end
    and end.neighbor is none
    and end.far_end == back.end
    and end.facing == far_end.facing.opposite
}

spec fn Chains.sees_past_neighbor(self, side: Int) -> Bool {
  view = @views.get(side) else return false
  neighbor = @sides.get(side)?.neighbor else return view.end == side and view.distance == 0
  beyond = @views.get(across(neighbor)) else return false
  @sides.get(neighbor)?.neighbor == side
    and view.end == beyond.end
    and view.distance == beyond.distance + 1
}

proof fn joining_is_sound(before: Chains, after: Chains, one: Int, other: Int, facing: Facing) {
  require before.is_sound(), 0 <= one < before.sides.size, 0 <= other < before.sides.size
  require before.sides[one].neighbor is none, before.sides[other].neighbor is none
  require one != other, before.sides[one].far_end != other
  require after.is_array == before.is_array, after.sides.size == before.sides.size
  require after.views == joined_views(before.views, one, other)
  require every side, now in after.sides {
    if side == before.sides[one].far_end {
      now.neighbor is none
        and now.far_end == before.sides[other].far_end
        and now.facing == facing.opposite
    } else if side == before.sides[other].far_end {
      now.neighbor is none and now.far_end == before.sides[one].far_end and now.facing == facing
    } else if side == one or side == other {
      now.neighbor == one + other - side
    } else {
      now == before.sides[side]
    }
  }

  claim after.is_sound()

  prove before.sees_an_end(one)
    and before.sees_an_end(across(one))
    and before.sees_past_neighbor(one)
  prove before.sees_an_end(other)
    and before.sees_an_end(across(other))
    and before.sees_past_neighbor(other)
  prove every side in 0..after.sides.size { after.sees_an_end(side) } by {
    prove before.sees_an_end(side) and before.sees_an_end(across(side))
  }

  prove every side in 0..after.sides.size { after.sees_past_neighbor(side) } by {
    prove before.sees_past_neighbor(side)
  }
}

// Whether a side looks toward the lower end of its chain.
spec fn Chains.looks_down(self, side: Int) -> Bool {
  view = @views.get(side) else return false
  @is_lower_end(view.end)
}

spec fn Chains.is_lower_end(self, side: Int) -> Bool {
  end = @sides.get(side) else return false
  end.neighbor is none
    and if end.facing == :either { side < end.far_end } else { end.facing == :down }
}

// The side of a variable that a walk up its chain comes in by.
spec fn Chains.bottom(self, variable: Int) -> Int {
  if @looks_down(2 * variable) { 2 * variable } else { 2 * variable + 1 }
}

// Whether the walk has passed a side that looks down. It has begun each chain whose lower end is
// below `limit`, and is at `next` in the last of them.
spec fn Chains.is_passed(self, side: Int, limit: Int, next: Int?) -> Bool {
  view = @views.get(side) else return false
  reached = @views.get(next else -1) else return view.end < limit
  view.end < limit and (view.end != reached.end or view.distance < reached.distance)
}

spec fn Chains.has_walked(self, order: [Int], limit: Int, next: Int?) -> Bool {
  (if next is some(side) { @looks_down(side) and @views.get(side)?.end == limit - 1 } else { true })
    and (every at, variable in order {
      0 <= variable < @is_array.size and not order[..at].has(variable)
    })
    and every variable in 0..@is_array.size {
      order.has(variable) == @is_passed(@bottom(variable), limit, next)
    }
}

spec fn Chains.left_to_walk(self, next: Int?) -> Int {
  side = next else return 0
  1 + (@views.get(across(side))?.distance else 0)
}

// No two sides have the same view, and none is farther from an end than the chain's other end is.
proof fn views_differ(chains: Chains, near: Int, far: Int) {
  require chains.is_sound(), 0 <= near < chains.sides.size, 0 <= far < chains.sides.size
  require chains.views[near].end == chains.views[far].end
  decreases max(chains.views[far].distance, 0)
  claim if chains.views[near].distance == chains.views[far].distance { near == far }
  claim if chains.views[near].distance < chains.views[far].distance {
    chains.sides[across(near)].neighbor is not none
  }

  if chains.sides[far].neighbor is some(before_far) {
    views_differ(chains, near, across(before_far))
    if chains.sides[near].neighbor is some(before_near) {
      views_differ(chains, across(before_near), across(before_far))
    }
  }
}

proof fn walk_starts(chains: Chains, order: [Int], start: Int) {
  require chains.is_sound(), 0 <= start < chains.sides.size, chains.has_walked(order, start, none)
  claim if chains.is_lower_end(start) {
    chains.has_walked(order, start + 1, start)
  } else {
    chains.has_walked(order, start + 1, none)
  }
}

proof fn walk_goes_on(chains: Chains, order: [Int], limit: Int, side: Int) {
  require chains.is_sound(), 0 <= side < chains.sides.size, chains.has_walked(order, limit, side)

  spec next = chains.sides[across(side)].neighbor
  claim chains.has_walked(order + [side / 2], limit, next)
  claim 0 <= chains.left_to_walk(next) < chains.left_to_walk(side)

  prove every variable in 0..chains.is_array.size {
    chains.is_passed(chains.bottom(variable), limit, next)
      == (variable == side / 2 or chains.is_passed(chains.bottom(variable), limit, side))
  } by {
    if chains.views[chains.bottom(variable)].end == limit - 1 {
      views_differ(chains, side, chains.bottom(variable))
    }
  }
}
