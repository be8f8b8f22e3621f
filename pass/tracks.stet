// Gives the counted sites positions, so that they're shared among the registers like any others.
//
// Along one trace, what has been done to each counter is known, so each counted site has a spot.
// Each trace's spots get their own positions, above those of the fixed words.

import ./address { Address, Shifts, Spot, unknown }
import ./flow { Flow, nowhere }
import ./traces { Trace }

// What a trace does with a register, at the border between two of its nodes. A counted word has a
// different position in each trace, so here it goes by its address.
pub type Hold =
  | untouched         // It never uses the register.
  | spare             // It will load the register before it next uses it.
  | fixed(Int)        // It needs the register at the fixed word that has this position.
  | counted(Address)  // Or at this address, which is unknown if its counter is about to be set.

pub type Tracks {
  site_spots: List<Spot>,  // Each site's spot in its block.
  elsewhere: Int,  // Stands for any counted address that's near none of a trace's sites.
  shifts: List<Shifts> = [],  // What each trace does to the counters.
  positions: List<Map<Spot, Int>> = [],  // For each trace, those of its spots and their neighbors.
  counted: List<(Int, Int)> = [],  // Each counted site, and its position.
  pub readonly drifts: List<Int>,  // How far above each site's position its departure's is.
  laps: List<Int>,  // What `lap` returns for each position.
}

// The order only matters where a register could step from one array into the next.
pub fn Tracks.new(flow: Flow, traces: [Trace], order: [Int]) -> Tracks {
  elsewhere = flow.position_limit() + 1
  laps = List.filled_by(elsewhere + 1, position => position)
  drifts = List.filled(flow.sites.size, 0)
  var tracks = Tracks { site_spots: flow.spots_for(order), elsewhere, drifts, laps }
  var trace_of = List.filled(flow.nodes.size, 0)
  for number, trace in traces {
    for member in trace.nodes { trace_of[member] = number }
    joined = [trace.before, trace.after].filter_map(end => end.map(link => trace_of[link.node]))
    tracks.add(flow, trace, joined.filter(other => other != number))
  }

  tracks
}

// `hotter` has the traces that this one branches from and rejoins.
fn Tracks.add(edit self, flow: Flow, trace: Trace, hotter: [Int]) {
  var shifts = Shifts {}, sites = List<(Spot, Int)>()
  for member in trace.nodes {
    for site in flow.nodes[member].start..flow.nodes[member].end {
      spot = @site_spots[site]
      if not spot.address.is_counted() { continue }
      moved = spot.address.spot(shifts.of(spot.address.counter))
      sites.push((Spot { ..moved, sets: moved.sets + spot.sets }, site))
    }

    for counter, shift in flow.shifts[member].by_counter { shifts.add(counter, shift) }
  }

  var spots = sites.map(((spot, _)) => spot)
  for (spot, site) in sites {
    if not flow.can_step(site) { spots.push(spot.departure(flow.forced_steps[site])) }
  }

  // With its neighbors on either side, a site is only near the spots that it can step to.
  spots.sort_by(spot => (spot.address.counter, spot.sets, spot.address.offset))
  var positions = Map<Spot, Int>()
  for spot in spots {
    for step in -1..=1 {
      near = Spot {
        ..spot,
        address: Address { ..spot.address, offset: spot.address.offset + step },
      }

      _ = positions.get_or_insert(near, @laps.size + positions.size)
    }
  }

  for (spot, site) in sites {
    position = positions[spot]
    @counted.push((site, position))
    @drifts[site] = positions[spot.departure(flow.forced_steps[site])] - position
  }

  starts = positions.keys().map(spot => spot.at_start())
  @shifts.push(shifts)
  @positions.push(positions)
  for start in starts {
    is_kept = hotter.all(other => @shifts[other].forward(start) == start)
    @laps.push(if is_kept { @at_end(@shifts.size - 1, :counted(start)) } else { nowhere })
  }
}

pub fn Tracks.is_empty(self) -> Bool { @counted.is_empty() }

// Every position is below this.
pub fn Tracks.position_limit(self) -> Int { @laps.size }

// The position of each site, with the variables in this order.
pub fn Tracks.site_positions(self, flow: Flow, order: [Int]) -> List<Int> {
  var positions = flow.positions(order)
  for (site, position) in @counted { positions[site] = position }
  positions
}

// Where a trace in a loop has to leave a register, to find it at this position the next time. It's
// nowhere if the counter is set before that, or is changed by the rest of the loop.
pub fn Tracks.lap(self, position: Int) -> Int {
  if position == nowhere { nowhere } else { @laps[position] }
}

// How far a trace moves this counter, either way.
pub fn Tracks.stride(self, trace: Int, counter: Int) -> Int {
  @shifts[trace].of(counter).added.abs()
}

// The position of a register that's held like this as a trace starts.
pub fn Tracks.at_start(self, trace: Int, hold: Hold) -> Int {
  match hold {
    :untouched | :spare => nowhere
    :fixed(position) => position
    :counted(address) => @position(trace, Spot { address })
  }
}

// The same, as it ends.
pub fn Tracks.at_end(self, trace: Int, hold: Hold) -> Int {
  :counted(address) = hold else return @at_start(trace, hold)
  @position(trace, address.spot(@shifts[trace].of(address.counter)))
}

fn Tracks.position(self, trace: Int, spot: Spot) -> Int {
  if spot.address == unknown { return nowhere }
  @positions[trace].get(spot) else @elsewhere
}

// The hold that would save a site with this position its load, as its block starts.
pub fn Tracks.hold_for(self, site: Int, position: Int) -> Hold {
  if position > @elsewhere { :counted(@site_spots[site].at_start()) } else { :fixed(position) }
}

// Whether a register that a trace doesn't use gets from one hold to the other.
pub fn Tracks.keeps(self, trace: Int, start: Hold, end: Hold) -> Bool {
  :counted(wanted) = end else return start == end
  match start {
    :untouched | :spare => wanted == unknown
    :fixed(_) => false
    :counted(address) => @shifts[trace].forward(address) == wanted
  }
}
