// Finds the rings of a trace in a loop. A ring is some neighboring words that one register can
// serve on every turn, without a load.

import ./address { Address }
import ./split { Visit }
import ./tracks { Tracks }

// A word, how far its counter moves it on each turn, and which of the trace's visits are to it.
pub data Word { address: Address, stride: Int, visits: List<Int> = [] }

// A ring's words, and about how many loads a register of its own would save.
pub data Ring { addresses: List<Address>, saving: Int }

// The rings that a loop has so far, which are ranked from 0 as they're added.
pub data Ranking { rank_of: Map<Address, Int> = Map(), size: Int = 0 }

pub fn Ranking.add(edit self, ring: Ring) {
  for address in ring.addresses { @rank_of[address] = @size }
  @size += 1
}

// So that the time stays linear, a run is never cut into rings of more words than this.
const widest_ring = 16

// Returns rings that have each word once, from the one that saves most. They include the words that
// no register can keep up with.
pub fn find_rings(take words: List<Word>, visits: [Visit], tracks: Tracks) -> List<Ring> {
  words.sort_by(word => word.address)

  var rings = List<Ring>(), start = 0
  for at, word in words {
    if words.get(at + 1) is some(next) and word.address.is_near(next.address, true) { continue }

    // A run of neighbors may keep a load until all of its rings have registers, so they share that
    // saving.
    run = words[replace(edit start, at + 1)..at + 1]
    cost = lap_cost(run, visits, tracks)
    if cost == 0 {
      saving = run.sum(each => each.visits.sum(visit => visits[visit].weight))
      rings.push(Ring { addresses: addresses_of(run), saving })
    } else {
      parts = cut_run(run, visits, tracks)
      for part in parts {
        rings.push(Ring { addresses: part, saving: cost / parts.size })
      }
    }
  }

  rings.sort_by_int(ring => -ring.saving)
  rings
}

// The best way to cut up the start of a run. Its last ring begins at `from`.
data Cuts { cost: Int, rings: Int = 0, from: Int = 0 }

// Cuts a run of neighboring words into as few rings as it can, and returns the words of each.
fn cut_run(run: [Word], visits: [Visit], tracks: Tracks) -> List<List<Address>> {
  stride = run[0].stride
  var best: List<Cuts> = [Cuts { cost: 0 }]
  for end in 1..run.size + 1 {
    best.push(Cuts { cost: Int.max_value() })
    for from in reverse max(end - widest_ring, 0)..end {
      // A register needs a word for each step of the stride. Beyond that, more words only hinder.
      if 1 < end - from < stride { continue }
      cost = lap_cost(run[from..end], visits, tracks)
      cuts = Cuts { cost: best[from].cost + cost, rings: best[from].rings + 1, from }
      if (cuts.cost, cuts.rings) < (best[end].cost, best[end].rings) { best[end] = cuts }
      if cost > 0 and end - from > stride { break }
    }
  }

  var parts = List<List<Address>>(), end = run.size
  for from in reverse 0..run.size {
    if from == best[end].from { parts.push(addresses_of(run[from..replace(edit end, from)])) }
  }

  parts
}

fn addresses_of(words: [Word]) -> List<Address> { words.map(word => word.address) }

// The cost of the loads inside the loop, if one register serves just these words.
fn lap_cost(words: [Word], visits: [Visit], tracks: Tracks) -> Int {
  path = words.flat_map(word => word.visits).sorted()
  first = visits[path[0]]
  var next = Visit { ..first, position: tracks.lap(first.position) }, total = 0
  for at in reverse path {
    if not visits[at].leads_to(next.position) { total += next.weight }
    next = visits[at]
  }

  total
}
