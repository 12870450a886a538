// Which equipment can reach the internet while some of it has failed. Equipment is known here by
// its number, and the links may form rings.
part proofs/links

pub const internet = 0

// `feeds[e]` lists the equipment that has e as an uplink.
pub data Links { feeds: List<List<Size>> }

pub fn Links.size(self) -> Size { @feeds.size }

pub spec data Chain { hops: List<Int> }

// The hops lead from the internet to `end`, each feeds the next, and none has failed.
pub spec fn is_working_path(links: Links, is_failed: [Bool], hops: [Int], end: Int) -> Bool {
  hops.size > 0
    and hops[0] == internet
    and hops[hops.size - 1] == end
    and every hop in hops {
      0 <= hop < min(links.feeds.size, is_failed.size) and not is_failed[hop]
    }
    and every at in 1..hops.size {
      any fed in links.feeds[hops[at - 1]] { fed == hops[at] }
    }
}

pub spec fn has_working_path(links: Links, is_failed: [Bool], end: Int) -> Bool {
  opaque
  any chain: Chain { is_working_path(links, is_failed, chain.hops, end) }
}

// Returns a flag for each piece of equipment.
pub fn Links.connected(self, is_failed: [Bool]) -> List<Bool> {
  require is_failed.size == @size()
  claim result.size == @size()
  claim every end in 0..@size() { result[end] == has_working_path(self, is_failed, end) }

  var is_connected = List.filled(@size(), false), found = List<Size>(), done = 0
  if not is_failed[internet] {
    proof path_begins(self, is_failed)
    is_connected[internet] = true
    found.push(internet)
  }

  while done < found.size {
    // All that's found has a path, and the first `done` of them have passed their service on.
    invariant is_search(self, is_failed, is_connected, found, done)

    uplink = found[done]
    for at, fed in @feeds[uplink] {
      invariant is_search(self, is_failed, is_connected, found, done)
      invariant passes_on(@feeds[uplink][..at], is_failed, is_connected)

      if is_failed[fed] or is_connected[fed] { continue }
      proof path_grows(self, is_failed, uplink, fed)
      is_connected[fed] = true
      found.push(fed)
    }

    done += 1
  }

  proof every_path_is_found(self, is_failed, is_connected)
  is_connected
}
