// Finds the address that most of the paths out of a block want it to leave in a register.

import ./address { Address, unknown }
import ./flow { Flow, Node }
import ./passage { Passage }
import ./requests { Requests }

// An address, and how often finding it in the register would save a load.
pub data Vote { address: Address = unknown, weight: Int = 0 }

// A path has no vote if it goes through this many blocks without using the register.
const farthest = 32

// So that the time stays linear, each block's votes are only counted once, until they're cleared.
pub type Poll {
  winners: List<Vote?> = [],
  votes: List<Vote> = [],  // A stack of those for the blocks that are being counted.
}

pub fn Poll.new() -> Poll { Poll {} }

pub fn Poll.clear(edit self) { @winners.clear() }

// A block that has been asked for an address is taken to leave it.
// allow(deep-input): the reach starts at `farthest`, and falls with each call.
pub fn Poll.winner(
  edit self,
  flow: Flow,
  passages: [Passage],
  requests: Requests,
  node: Int,
  reach: Size = farthest,
) -> Vote {
  decreases reach

  Node { frequency, successors, .. } = flow.nodes[node]
  passage = passages[node]
  exit = requests.get(node) else passage.exit
  if exit != unknown { return Vote { address: exit, weight: frequency } }

  @winners.grow_to(flow.nodes.size, none)
  if @winners[node] is some(known) { return known }
  if reach == 0 { return Vote {} }

  // A path that comes back to this block has no vote.
  @winners[node] = Vote {}
  start = @votes.size
  for link in successors {
    var vote = Vote { address: passages[link.node].first, weight: link.frequency }
    if not passages[link.node].is_used {
      later = @winner(flow, passages, requests, link.node, reach - 1)
      vote.address = flow.shifts[link.node].backward(later.address)
      vote.weight = min(vote.weight, later.weight)
    }

    is_possible = if passage.is_used {
      passage.steps_to(vote.address)
    } else {
      vote.address != unknown
    }

    if is_possible { @votes.push(vote) }
  }

  best = heaviest(edit @votes[start..])
  @votes.truncate(start)
  @winners[node] = best
  best
}

// Adds up the votes for each address, and returns the largest total.
fn heaviest(edit votes: [Vote]) -> Vote {
  if votes.size > 2 { votes.sort_by(vote => vote.address) }
  var best = Vote {}, total = Vote {}
  for vote in votes {
    if vote.address == total.address { total.weight += vote.weight } else { total = vote }
    if total.weight > best.weight { best = total }
  }

  best
}
