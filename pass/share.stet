// Chooses a register for each site, for a layout that's given.
//
// Each round pairs the registers up at random, and shares each pair's sites out again between the
// two, one trace at a time. A trace fits in with the hotter ones that it branches from and rejoins.
// This only estimates costs. Any choice of registers gives correct code.

import random
import ./address { Address, unknown }
import ./code { RegisterCount }
import ./flow { Assignment, Flow, nowhere }
import ./rings { Ranking, Word, find_rings }
import ./split { Bounds, Splitter, Visit, cost_of }
import ./traces { Trace, find_traces, find_trunks }
import ./tracks { Hold, Tracks }

// What a round lets each trace do.
pub type Round =
  | wandering      // It may move among equally good answers, which upsets the colder traces.
  | outside_loops  // The same, but a trace in a loop is left as it is.
  | settling       // It only changes for the better, and gives up any register that it can spare.

// The holds on a pair of registers, before and after a node.
data Borders { entry: [Hold; 2] = [:untouched; 2], exit: [Hold; 2] = [:untouched; 2] }

pub type Sharer {
  traces: List<Trace>,
  is_joined: List<Bool>,  // Whether a colder trace starts or ends at each trace.
  tracks: Tracks,
  splitter: Splitter,
  rng: random.Rng,
  // The rest is working space.
  borders: List<Borders>,
  visits: List<Visit> = [],
  sites: List<Int>,                // It begins with the site of each visit.
  is_stepped_to: List<Bool> = [],  // Whether each visit does without a load.
}

// It can be used for other orders than this, but then misjudges counted steps between two arrays.
pub fn Sharer.new(flow: Flow, order: [Int]) -> Sharer {
  traces = find_traces(flow)
  tracks = Tracks(flow, traces, order)
  Sharer {
    is_joined: find_joined(flow, traces),
    traces,
    splitter: Splitter(tracks.position_limit(), 1),
    tracks,
    rng: random.new(2),
    borders: List.filled(flow.nodes.size, Borders {}),
    sites: List.filled(flow.sites.size, 0),
  }
}

pub fn Sharer.positions(self, flow: Flow, order: [Int]) -> List<Int> {
  @tracks.site_positions(flow, order)
}

pub fn Sharer.has_counted_sites(self) -> Bool { not @tracks.is_empty() }

fn find_joined(flow: Flow, traces: [Trace]) -> List<Bool> {
  var is_linked = List.filled(flow.nodes.size, false), is_joined = List.filled(traces.size, false)
  for number, trace in reverse traces {
    is_joined[number] = trace.nodes.any(member => is_linked[member])
    if trace.before is some(link) { is_linked[link.node] = true }
    if trace.after is some(link) { is_linked[link.node] = true }
  }

  is_joined
}

// Returns a register for each site to start the rounds from. The most used words get the parked
// registers. Any other site gets one that's a step away along the trace, or else the one that's
// been idle longest.
pub fn Sharer.first_guess(
  self,
  flow: Flow,
  positions: [Int],
  registers: RegisterCount,
  parked: Size = 0,
) -> Assignment {
  require parked < registers
  claim result.fits(flow) and result.registers == registers

  homes = park(flow, positions, parked)
  var assigned = List.filled(flow.sites.size, u8(0)), time = 0
  var latest = List.filled(registers - parked, Visit { position: nowhere, weight: 0, side: 0 })
  var used_at = List.filled(latest.size, 0)
  for trace in @traces {
    for member in trace.nodes {
      for site in flow.nodes[member].start..flow.nodes[member].end {
        position = positions[site]
        if 0 <= position < homes.size and homes[position] is some(home) {
          assigned[site] = home
          continue
        }

        free = latest.find_where(each => each.leads_to(position))
          else used_at.find_min_by(each => each)
          else panic("at least one register isn't parked")

        time += 1
        (assigned[site], used_at[free]) = (u8(parked + free), time)
        latest[free] = @visit(flow, site, position)
      }
    }
  }

  Assignment { registers, of_site: assigned, parked }
}

inline fn Sharer.visit(
  self,
  flow: Flow,
  site: Int,
  position: Int,
  weight: Int = 0,
  side: u8 = 0,
) -> Visit {
  can_step = flow.can_step(site)
  drift = if can_step { 0 } else { @tracks.drifts[site] }
  Visit { position, weight, side, can_step, drift }
}

// Parks this many registers on the most used words, and returns the one at each position.
fn park(flow: Flow, positions: [Int], count: Size) -> List<u8?> {
  var uses = List.filled(flow.position_limit(), 0)
  for node in flow.nodes {
    for position in positions[node.start..node.end] {
      if 0 <= position < uses.size { uses[position] += node.frequency }
    }
  }

  var ranked = List.filled_by(uses.size, position => position)
  ranked.sort_by_int(position => -uses[position])

  var homes = List<u8?>.filled(uses.size, none)
  for register, position in ranked.first_items(count) { homes[position] = u8(register) }
  homes
}

// Returns another start for the rounds, in which each loop gives a register each to the rings that
// save most, and the rest share the last one. The rounds can't get there by small gains, since
// eight words in turn need four registers to lose their one load, and gain nothing from two or
// three.
pub fn Sharer.guess_from_rings(
  self,
  flow: Flow,
  order: [Int],
  registers: RegisterCount,
) -> Assignment {
  claim result.fits(flow) and result.registers == registers

  (positions, spots) = (@positions(flow, order), flow.spots_for(order))
  addresses = List.filled_by(spots.size, site => spots[site].after(flow.site_shifts[site]))
  var rankings = List.filled(@traces.size, Ranking {})
  var assigned = List.filled(flow.sites.size, u8(registers - 1))
  for number, trunk in find_trunks(flow, @traces) {
    // A side path keeps to the rings of the hotter traces in its loop, and then adds its own.
    edit ranking = rankings[trunk]
    if @traces[number].repeats {
      (words, visits) = @unranked_words(flow, number, positions, addresses, ranking)
      for ring in find_rings(words, visits, @tracks) { ranking.add(ring) }
    }

    for member in @traces[number].nodes {
      for site in flow.nodes[member].start..flow.nodes[member].end {
        rank = ranking.rank_of.get(addresses[site]) else continue
        if rank < registers { assigned[site] = u8(rank) }
      }
    }
  }

  Assignment { registers, of_site: assigned }
}

// Returns the words of a trace that aren't in a ring yet, and its visits to them.
fn Sharer.unranked_words(
  self,
  flow: Flow,
  number: Int,
  positions: [Int],
  addresses: [Address],
  ranking: Ranking,
) -> (List<Word>, List<Visit>) {
  var words = Map<Address, Word>(), visits = List<Visit>()
  for member in @traces[number].nodes {
    for site in flow.nodes[member].start..flow.nodes[member].end {
      address = addresses[site]
      if address == unknown or ranking.rank_of.has(address) { continue }

      stride = @tracks.stride(number, address.counter)
      words.get_or_insert(address, Word { address, stride }).visits.push(visits.size)
      visits.push(@visit(flow, site, positions[site], flow.nodes[member].frequency))
    }
  }

  (words.values(), visits)
}

// Does one round.
pub fn Sharer.improve(
  edit self,
  flow: Flow,
  positions: [Int],
  edit assignment: Assignment,
  round: Round,
) {
  proved require assignment.fits(flow)
  claim assignment.fits(flow) and assignment.registers == old assignment.registers

  // Unused registers are all alike, so one of them is enough to try.
  var is_used = List.filled(assignment.registers, false), players = List<u8>()
  for register in assignment.of_site { is_used[register] = true }
  if is_used.find(false) is some(spare) { is_used[spare] = true }
  for register in assignment.parked..assignment.registers {
    if is_used[register] { players.push(u8(register)) }
  }

  @rng.shuffle(edit players)
  for at in 0..players.size / 2 {
    pair = [players[2 * at], players[2 * at + 1]]
    @borders.fill(Borders {})
    for number in 0..@traces.size {
      @improve_trace(flow, number, pair, positions, edit assignment, round)
    }
  }
}

fn Sharer.improve_trace(
  edit self,
  flow: Flow,
  number: Int,
  pair: [u8; 2],
  positions: [Int],
  edit assignment: Assignment,
  round: Round,
) {
  proved require assignment.fits(flow)
    and every register in pair { register < assignment.registers }
  claim assignment.fits(flow) and assignment.registers == old assignment.registers

  @gather(flow, number, pair, positions, assignment)

  Trace { before, after, repeats, .. } = @traces[number]
  starts = if before is some(link) { @borders[link.node].exit } else { [Hold.spare; 2] }
  ends = if after is some(link) { @borders[link.node].entry } else { [Hold.spare; 2] }
  end_cost = after?.frequency else 0

  var bounds = [Bounds {}; 2], must_lap = [false; 2], idle = [Hold.spare; 2]
  for side in 0..2 {
    (start, end) = (starts[side], ends[side])
    is_kept = @tracks.keeps(number, start, end)
    bounds[side] = Bounds {
      start: @tracks.at_start(number, start),
      end: @tracks.at_end(number, end),
      end_cost,
      may_idle: is_kept,
    }

    if is_kept { idle[side] = end }

    // In a loop, a register that no hotter trace uses has to lap, or come around to its own start.
    must_lap[side] = repeats and start == :untouched and end == :untouched
  }

  if not @visits.is_empty() and not (repeats and round == :outside_loops) {
    @split_visits(@close_laps(bounds, must_lap, round), must_lap, round)
    for at, visit in @visits { assignment.of_site[@sites[at]] = pair[visit.side] }
  }

  if @is_joined[number] {
    @record_borders(flow, number, @close_laps(bounds, must_lap, round), ends, idle)
  }
}

// Lists a trace's visits by either register of a pair.
fn Sharer.gather(
  edit self,
  flow: Flow,
  number: Int,
  pair: [u8; 2],
  positions: [Int],
  assignment: Assignment,
) {
  @visits.clear()
  for member in @traces[number].nodes {
    node = flow.nodes[member]

    // A branch on the register would be mispredicted, so each site is stored, and then kept or not.
    var count = @visits.size
    for site in node.start..node.end {
      register = assignment.of_site[site]
      @sites[count] = site
      count += Int((register == pair[0]) | (register == pair[1]))
    }

    for site in @sites[@visits.size..count] {
      side = u8(assignment.of_site[site] == pair[1])
      @visits.push(@visit(flow, site, positions[site], node.frequency, side))
    }
  }
}

// The splitter has to be told where a lap starts, so this sometimes tries another place, and keeps
// the answer if it's no worse.
fn Sharer.split_visits(edit self, current: [Bounds; 2], must_lap: [Bool; 2], round: Round) {
  var tried = copy current, is_guess = false
  for side in 0..2 {
    if must_lap[side] and (current[side].start == nowhere or @rng.below(2) == 0) {
      early = @rng.below(@rng.below(@visits.size) + 1)
      tried[side] = @lap_from(@visits[early], current[side].end_cost, round)
      is_guess = true
    }
  }

  limit = if round == :settling {
    cost_of(@visits, current) - 1
  } else if is_guess {
    cost_of(@visits, current)
  } else {
    Int.max_value()
  }

  @splitter.split(edit @visits, tried, limit)
}

// The bounds of a lap that begins at this visit. The start's cost stands for a load before the
// loop, so that a loop takes no register needlessly.
fn Sharer.lap_from(self, first: Visit, end_cost: Int, round: Round) -> Bounds {
  end = @tracks.lap(first.position)
  start = if end == nowhere { nowhere } else { first.position }
  lap = Bounds { start, start_cost: 1, end, end_cost, may_idle: true }

  // When it's settling, a register that doesn't come around has to cost more than its load.
  if round == :settling { Bounds { ..lap, surcharge: 1, end_cost: first.weight } } else { lap }
}

// Has each register that must lap end where its first visit will need it on the next turn.
fn Sharer.close_laps(self, bounds: [Bounds; 2], must_lap: [Bool; 2], round: Round) -> [Bounds; 2] {
  var closed = bounds
  for side in 0..2 {
    if must_lap[side] and @visits.first_where(visit => visit.side == side) is some(first) {
      closed[side] = @lap_from(first, bounds[side].end_cost, round)
    }
  }

  closed
}

// Notes what a trace carries over each of its borders, for the colder traces to keep to.
// `ends` has the holds that it leads to, and `idle` the hold on a register that it doesn't use.
fn Sharer.record_borders(
  edit self,
  flow: Flow,
  number: Int,
  bounds: [Bounds; 2],
  ends: [Hold; 2],
  idle: [Hold; 2],
) {
  var latest: [Visit?; 2] = [none, none], targets = ends
  @is_stepped_to.clear()
  for at, visit in @visits {
    // With no word to lead to, the only end that a register can have is a lap's.
    if latest[visit.side] is none and ends[visit.side] is :untouched | :spare {
      targets[visit.side] = @tracks.hold_for(@sites[at], visit.position)
    }

    @is_stepped_to.push(match replace(edit latest[visit.side], visit) {
      some(previous) => previous.leads_to(visit.position)
      none => visit.position != nowhere and visit.position == bounds[visit.side].start
    })
  }

  var holds = idle, at = @visits.size
  for side in 0..2 {
    last = latest[side] else continue
    holds[side] = if last.leads_to(bounds[side].end) { targets[side] } else { :spare }
  }

  for member in reverse @traces[number].nodes {
    @borders[member].exit = holds
    for edit hold in holds {
      if hold is :counted(address) { hold = :counted(flow.shifts[member].backward(address)) }
    }

    while at > 0 and flow.nodes[member].start <= @sites[at - 1] < flow.nodes[member].end {
      at -= 1
      holds[@visits[at].side] = if @is_stepped_to[at] {
        @tracks.hold_for(@sites[at], @visits[at].position)
      } else {
        :spare
      }
    }

    @borders[member].entry = holds
  }
}
