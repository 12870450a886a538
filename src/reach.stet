// One search of the network, which answers for every subscriber and a block of 64 minutes.
import ./clock { Minute }
import ./events { Events, Excerpt, failures, planned_work, unplanned_failures }
import ./links { Links, has_working_path }
import ./mask { Mask, Offset, block_size, flags_at }
import ./network { Access, Network }
import ./service { Service, service_at }

// For each piece of equipment, the minutes of a block in which it reaches the internet.
pub type Reach {
  by_main_links: List<Mask>,
  by_any_links: List<Mask>,
  but_for_maintenance: List<Mask>,
  by_notices_alone: List<Mask>,
}

pub fn Reach.from(network: Network, current: Excerpt, first: Minute) -> Reach {
  claim every events: Events, offset: Offset {
    if current.is_true_to(events, first + offset) {
      result.is_true_to(network, events, first + offset, offset)
    }
  }

  failed = current.failures_from(network.links.size(), first)
  prove every events: Events, offset: Offset {
    if current.is_true_to(events, first + offset) {
      count = network.links.size()
      flags_at(failed.all, offset) == failures(events, count, first + offset)
        and flags_at(failed.unplanned, offset) == unplanned_failures(events, count, first + offset)
        and flags_at(failed.planned_work, offset) == planned_work(events, count, first + offset)
    }
  }

  by_any_links = network.links.connected(failed.all)
  Reach {
    by_main_links: network.main_links.connected(failed.all),
    // Most failures have no notice, and then this search would only repeat the last.
    but_for_maintenance: if failed.unplanned == failed.all {
      by_any_links
    } else {
      network.links.connected(failed.unplanned)
    },
    by_any_links,
    by_notices_alone: network.links.connected(failed.planned_work),
  }
}

pub fn Reach.connectivity(self, access: Access) -> Connectivity {
  claim every network: Network, events: Events, minute: Minute, offset: Offset {
    if @is_true_to(network, events, minute, offset) {
      result.service(offset) == service_at(network, events, access, minute)
    }
  }

  Connectivity {
    connected: any_tower(@by_any_links, access),
    on_main_route: @by_main_links[access.tower],
    excused: any_tower(@but_for_maintenance, access).without(any_tower(@by_notices_alone, access)),
  }
}

fn any_tower(reached: [Mask], access: Access) -> Mask {
  claim access.tower < reached.size and every tower in access.backup_towers { tower < reached.size }
  claim every offset: Offset {
    result.has(offset)
      == (reached[access.tower].has(offset)
        or any tower in access.backup_towers { reached[tower].has(offset) })
  }

  var minutes = reached[access.tower]
  for tower in access.backup_towers { minutes = minutes.union(reached[tower]) }
  minutes
}

// What one subscriber had in the minutes of a block.
pub type Connectivity { connected: Mask, on_main_route: Mask, excused: Mask }

pub fn Connectivity.service(self, offset: Offset) -> Service {
  if @connected.has(offset) {
    if @on_main_route.has(offset) { :main_route } else { :backup }
  } else if @excused.has(offset) {
    :maintenance
  } else {
    :down
  }
}

// Returns the first offset after `from` whose service may differ, or else the block's size.
pub fn Connectivity.next_change(self, from: Offset) -> Int {
  claim from < result <= block_size
  claim every offset: Offset {
    if from <= offset < result { @service(offset) == @service(from) }
  }

  min(
    @connected.next_change(from),
    min(@on_main_route.next_change(from), @excused.next_change(from)),
  )
}

// What it says of the offset is true of the minute.
pub spec fn Reach.is_true_to(
  self,
  network: Network,
  events: Events,
  minute: Int,
  offset: Offset,
) -> Bool {
  count = network.links.size()
  is_reach(@by_main_links, offset, network.main_links, failures(events, count, minute))
    and is_reach(@by_any_links, offset, network.links, failures(events, count, minute))
    and is_reach(
      @but_for_maintenance,
      offset,
      network.links,
      unplanned_failures(events, count, minute),
    )
    and is_reach(@by_notices_alone, offset, network.links, planned_work(events, count, minute))
}

spec fn is_reach(reached: [Mask], offset: Offset, links: Links, is_failed: [Bool]) -> Bool {
  reached.size == is_failed.size and every end, minutes in reached {
    minutes.has(offset) == has_working_path(links, is_failed, end)
  }
}
