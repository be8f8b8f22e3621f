// Counts how often each two variables are used one after the other through the same register.

import ./flow { Assignment, Flow }

// The loads that would be saved if `upper` began just above the last word of `lower`.
pub data Pair { lower: Int, upper: Int, weight: Int }

pub spec fn Pair.is_among(self, variables: Int) -> Bool {
  @lower != @upper and 0 <= @lower < variables and 0 <= @upper < variables
}

pub type Pairs {
  pub readonly is_array: List<Bool>,  // For each variable.
  weights: Map<(u32, u32), Int>,
  // For each variable, the mark of each of its partners. Most pairs that the search asks about were
  // never used together, and this usually says so without a lookup.
  partners: List<u64>,
}
  // A pair is two different variables.
  claim every key, _ in @weights {
    key.0 != key.1 and key.0 < @is_array.size and key.1 < @is_array.size
  }
  claim @partners.size == @is_array.size

fn mark(variable: Int) -> u64 { u64(1) << (variable % 64) }

// Two scalars do as well in either order, so they share one entry.
fn Pairs.key(self, lower: Int, upper: Int) -> (u32, u32) {
  if @is_array[lower] or @is_array[upper] {
    (u32(lower), u32(upper))
  } else {
    (u32(min(lower, upper)), u32(max(lower, upper)))
  }
}

pub inline fn Pairs.weight(self, lower: Int, upper: Int) -> Int {
  if (@partners[lower] & mark(upper)) == 0 { return 0 }
  @weights.get(@key(lower, upper)) else 0
}

fn Pairs.add(edit self, lower: Int, upper: Int, weight: Int) {
  proved require lower != upper

  @weights.get_or_insert(@key(lower, upper), 0) += weight
  @partners[lower] |= mark(upper)
  @partners[upper] |= mark(lower)
}

// The pairs whose weights aren't 0.
pub fn Pairs.list(self) -> List<Pair> {
  claim every pair in result { pair.is_among(@is_array.size) }

  @weights.map((key, weight) => Pair { lower: key.0, upper: key.1, weight })
}

pub fn count_pairs(flow: Flow, assignment: Assignment) -> Pairs {
  claim result.is_array.size == flow.sizes.size

  var pairs = Pairs {
    is_array: flow.sizes.map(size => size > 1),
    weights: Map(),
    partners: List.filled(flow.sizes.size, u64(0)),
  }

  var spans = List.filled(assignment.registers, List<Span?>.filled(flow.nodes.size, none))
  for number, node in flow.nodes {
    for site in node.start..node.end {
      edit slot = spans[assignment.of_site[site]][number]
      if edit slot is some(span) {
        pairs.count(flow, replace(edit span.last, site), site, node.frequency)
      } else {
        slot = Span { first: site, last: site }
      }
    }
  }

  for each in spans { pairs.count_between_blocks(flow, each) }
  pairs
}

// A register's first and last sites in a block.
data Span { first: Int, last: Int }

// Pairs one register's last site in each block with the first ones that can come next. A block that
// doesn't use the register is crossed only from the hottest block that leads to it.
fn Pairs.count_between_blocks(edit self, flow: Flow, spans: [Span?]) {
  var is_crossed = List.filled(spans.size, false), pending = List<Int>()
  for origin in flow.hottest_first {
    span = spans[origin] else continue
    pending.push(origin)
    while pending.pop() is some(number) {
      decreases pending.size + is_crossed.count(each => not each)

      spec left = pending.size + is_crossed.count(each => not each)
      for link in flow.nodes[number].successors {
        invariant pending.size + is_crossed.count(each => not each) == left

        if spans[link.node] is some(next) {
          @count(flow, span.last, next.first, min(link.frequency, flow.nodes[origin].frequency))
        } else if not replace(edit is_crossed[link.node], true) {
          pending.push(link.node)
        }
      }
    }
  }
}

// A layout can only bring two sites together if each is at an end of its variable, and the first
// can step.
fn Pairs.count(edit self, flow: Flow, from: Int, to: Int, weight: Int) {
  :word(one, one_element) = flow.sites[from] else return
  :word(other, other_element) = flow.sites[to] else return
  if one == other or not flow.can_step(from) { return }

  if one_element == flow.sizes[one] - 1 and other_element == 0 {
    @add(one, other, weight)
  } else if other_element == flow.sizes[other] - 1 and one_element == 0 {
    @add(other, one, weight)
  }
}
