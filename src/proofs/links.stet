part of links

// Each of `feeds` is marked as connected in those of the `served` minutes in which it works.
spec fn passes_on(served: Mask, feeds: [Size], failed: [Mask], connected: [Mask]) -> Bool {
  every fed in feeds {
    fed < failed.size and fed < connected.size and every offset: Offset {
      if served.has(offset) { failed[fed].has(offset) or connected[fed].has(offset) }
    }
  }
}

// The internet is marked whenever it works.
spec fn has_begun(links: Links, failed: [Mask], connected: [Mask]) -> Bool {
  connected.size == links.feeds.size == failed.size and failed.size > 0 and every offset: Offset {
    failed[internet].has(offset) or connected[internet].has(offset)
  }
}

// A search that has still to follow the links from what it has found, after the first `done`.
spec fn is_search(
  links: Links,
  failed: [Mask],
  connected: [Mask],
  found: [Size],
  done: Int,
) -> Bool {
  has_begun(links, failed, connected)
    and 0 <= done <= found.size
    and every each in found { each < connected.size }
    and every each in 0..connected.size {
      every offset: Offset {
        if connected[each].has(offset) { has_working_path(links, flags_at(failed, offset), each) }
      }
    }
    and every each in 0..connected.size {
      connected[each] == Mask.empty()
        or found[done..].has(each)
        or passes_on(connected[each], links.feeds[each], failed, connected)
    }
}

proof fn is_witness(links: Links, is_failed: [Bool], chain: Chain, end: Int) {
  require is_working_path(links, is_failed, chain.hops, end)
  claim has_working_path(links, is_failed, end)
}

proof fn path_begins(links: Links, is_failed: [Bool]) {
  require is_failed.size == links.feeds.size, is_failed.size > 0, not is_failed[internet]
  claim has_working_path(links, is_failed, internet)

  is_witness(links, is_failed, Chain { hops: [internet] }, internet)
}

proof fn paths_begin(links: Links, failed: [Mask]) {
  require failed.size == links.feeds.size, failed.size > 0
  claim every offset: Offset {
    if not failed[internet].has(offset) {
      has_working_path(links, flags_at(failed, offset), internet)
    }
  } by {
    path_begins(links, flags_at(failed, offset))
  }
}

proof fn paths_grow(links: Links, failed: [Mask], uplink: Size, fed: Size, gained: Mask) {
  require failed.size == links.feeds.size, uplink < failed.size, fed < failed.size
  require links.feeds[uplink].has(fed)
  require every offset: Offset {
    if gained.has(offset) {
      has_working_path(links, flags_at(failed, offset), uplink) and not failed[fed].has(offset)
    }
  }

  claim every offset: Offset {
    if gained.has(offset) { has_working_path(links, flags_at(failed, offset), fed) }
  } by {
    path_grows(links, flags_at(failed, offset), uplink, fed)
  }
}

proof fn path_grows(links: Links, is_failed: [Bool], uplink: Size, fed: Size) {
  require is_failed.size == links.feeds.size, uplink < is_failed.size, fed < is_failed.size
  require has_working_path(links, is_failed, uplink), links.feeds[uplink].has(fed)
  require not is_failed[fed]
  claim has_working_path(links, is_failed, fed)

  prove every chain: Chain {
    if is_working_path(links, is_failed, chain.hops, uplink) {
      has_working_path(links, is_failed, fed)
    }
  } by {
    is_witness(links, is_failed, Chain { hops: chain.hops + [fed] }, fed)
  }
}

// The marks include the internet, and no working link leads out of them.
spec fn is_closed(links: Links, failed: [Mask], connected: [Mask]) -> Bool {
  has_begun(links, failed, connected) and every each in 0..connected.size {
    connected[each] == Mask.empty()
      or passes_on(connected[each], links.feeds[each], failed, connected)
  }
}

proof fn hop_is_found(
  links: Links,
  failed: [Mask],
  connected: [Mask],
  offset: Offset,
  hops: [Int],
  end: Int,
  at: Int,
) {
  require is_closed(links, failed, connected)
  require is_working_path(links, flags_at(failed, offset), hops, end), 0 <= at < hops.size
  claim connected[hops[at]].has(offset)

  if at > 0 {
    hop_is_found(links, failed, connected, offset, hops, end, at - 1)
  }
}

proof fn every_path_is_found(links: Links, failed: [Mask], connected: [Mask]) {
  require is_closed(links, failed, connected)
  claim every offset: Offset {
    every end in 0..connected.size {
      if has_working_path(links, flags_at(failed, offset), end) { connected[end].has(offset) }
    }
  }

  prove every offset: Offset {
    every end in 0..connected.size {
      every chain: Chain {
        if is_working_path(links, flags_at(failed, offset), chain.hops, end) {
          connected[end].has(offset)
        }
      }
    }
  } by {
    hop_is_found(links, failed, connected, offset, chain.hops, end, chain.hops.size - 1)
  }
}
