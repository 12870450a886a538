part of links

// Each of `feeds` that works is marked as connected.
spec fn passes_on(feeds: [Size], is_failed: [Bool], is_connected: [Bool]) -> Bool {
  every fed in feeds {
    fed < is_failed.size and fed < is_connected.size and (is_failed[fed] or is_connected[fed])
  }
}

// A search that has followed the links from the first `done` pieces of equipment that it found.
spec fn is_search(
  links: Links,
  is_failed: [Bool],
  is_connected: [Bool],
  found: [Size],
  done: Int,
) -> Bool {
  is_connected.size == links.feeds.size == is_failed.size
    and is_failed.size > 0
    and 0 <= done <= found.size
    and (is_failed[internet] or is_connected[internet])
    and every each in found { each < is_connected.size and is_connected[each] }
    and every each in 0..is_connected.size {
      if is_connected[each] { found.has(each) and has_working_path(links, is_failed, each) }
    }
    and every at in 0..done { passes_on(links.feeds[found[at]], is_failed, is_connected) }
}

proof fn is_witness(links: Links, is_failed: [Bool], chain: Chain, end: Int) {
  require is_working_path(links, is_failed, chain.hops, end)
  claim has_working_path(links, is_failed, end)
}

proof fn path_begins(links: Links, is_failed: [Bool]) {
  require is_failed.size == links.feeds.size, is_failed.size > 0, not is_failed[internet]
  claim has_working_path(links, is_failed, internet)

  is_witness(links, is_failed, Chain { hops: [internet] }, internet)
}

proof fn path_grows(links: Links, is_failed: [Bool], uplink: Size, fed: Size) {
  require is_failed.size == links.feeds.size, uplink < is_failed.size, fed < is_failed.size
  require has_working_path(links, is_failed, uplink), links.feeds[uplink].has(fed)
  require not is_failed[fed]
  claim has_working_path(links, is_failed, fed)

  prove every chain: Chain {
    if is_working_path(links, is_failed, chain.hops, uplink) {
      has_working_path(links, is_failed, fed)
    }
  } by {
    is_witness(links, is_failed, Chain { hops: chain.hops + [fed] }, fed)
  }
}

// The marks include the internet, and no working link leads out of them.
spec fn is_closed(links: Links, is_failed: [Bool], is_connected: [Bool]) -> Bool {
  is_connected.size == links.feeds.size == is_failed.size
    and is_failed.size > 0
    and (is_failed[internet] or is_connected[internet])
    and every each in 0..is_connected.size {
      if is_connected[each] { passes_on(links.feeds[each], is_failed, is_connected) }
    }
}

proof fn hop_is_found(
  links: Links,
  is_failed: [Bool],
  is_connected: [Bool],
  hops: [Int],
  end: Int,
  at: Int,
) {
  require is_closed(links, is_failed, is_connected), is_working_path(links, is_failed, hops, end)
  require 0 <= at < hops.size
  claim is_connected[hops[at]]

  if at > 0 {
    hop_is_found(links, is_failed, is_connected, hops, end, at - 1)
  }
}

proof fn every_path_is_found(links: Links, is_failed: [Bool], is_connected: [Bool]) {
  require is_closed(links, is_failed, is_connected)
  claim every end in 0..is_connected.size {
    if has_working_path(links, is_failed, end) { is_connected[end] }
  }

  prove every end in 0..is_connected.size {
    every chain: Chain {
      if is_working_path(links, is_failed, chain.hops, end) { is_connected[end] }
    }
  } by {
    hop_is_found(links, is_failed, is_connected, chain.hops, end, chain.hops.size - 1)
  }
}
