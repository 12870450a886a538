// Which equipment can reach the internet while some of it has failed. Equipment is known here by
// its number, and the links may form rings.
part proofs/links

import ./mask { Mask, Offset, flags_at }

pub const internet = 0

// `feeds[e]` lists the equipment that has e as an uplink.
pub data Links { feeds: List<List<Size>> }

pub fn Links.size(self) -> Size { @feeds.size }

pub spec data Chain { hops: List<Int> }

// The hops lead from the internet to `end`, each feeds the next, and none has failed.
pub spec fn is_working_path(links: Links, is_failed: [Bool], hops: [Int], end: Int) -> Bool {
  hops.size > 0
    and hops[0] == internet
    and hops[hops.size - 1] == end
    and every hop in hops {
      0 <= hop < min(links.feeds.size, is_failed.size) and not is_failed[hop]
    }
    and every at in 1..hops.size {
      any fed in links.feeds[hops[at - 1]] { fed == hops[at] }
    }
}

pub spec fn has_working_path(links: Links, is_failed: [Bool], end: Int) -> Bool {
  opaque
  any chain: Chain { is_working_path(links, is_failed, chain.hops, end) }
}

// Returns the minutes of a block in which each piece of equipment reaches the internet.
pub fn Links.connected(self, failed: [Mask]) -> List<Mask> {
  require failed.size == @size()
  claim result.size == @size()
  claim every offset: Offset {
    every end in 0..@size() {
      result[end].has(offset) == has_working_path(self, flags_at(failed, offset), end)
    }
  }

  // Equipment is found again whenever it gains a minute, as it may by each of its uplinks.
  var connected = List.filled(@size(), Mask.empty()), found: List<Size> = [internet], done = 0
  connected[internet] = Mask.full().without(failed[internet])
  proof paths_begin(self, failed)
  while done < found.size {
    // Each minute that's marked has a path, and is passed on, or will be from `done` on.
    invariant is_search(self, failed, connected, found, done)

    uplink = found[done]
    served = connected[uplink]
    for at, fed in @feeds[uplink] {
      invariant is_search(self, failed, connected, found, done)
      invariant found[done] == uplink and done < found.size and connected[uplink] == served
      invariant passes_on(served, @feeds[uplink][..at], failed, connected)

      gained = served.without(failed[fed]).without(connected[fed])
      if gained.is_empty() { continue }
      proof paths_grow(self, failed, uplink, fed, gained)
      connected[fed] = connected[fed].union(gained)
      found.push(fed)
    }

    done += 1
  }

  proof every_path_is_found(self, failed, connected)
  connected
}
