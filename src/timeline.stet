// What service a subscriber had in each minute of a month. This replaces the old module's adding.
part proofs/timeline

import ./blips
import ./clock { Minute, Span }
import ./events { Events, Excerpt, failures, planned_work, unplanned_failures }
import ./links { Links, has_working_path }
import ./mask { Mask, Offset, block_size, flags_at }
import ./network { Access, Network }
import ./service { Service, same_service, service_at }

pub data Stretch { span: Span, service: Service }
pub data Timeline { stretches: List<Stretch> }

// Minutes in which the main route had failed, by what the subscriber had instead.
pub data Tally { backup: Int = 0, maintenance: Int = 0, down: Int = 0 }

pub fn Tally.off_main_route(self) -> Int { @backup + @maintenance + @down }

pub fn Tally.add(edit self, more: Tally) {
  @backup += more.backup
  @maintenance += more.maintenance
  @down += more.down
}

pub fn Timeline.tally(self, span: Span) -> Tally {
  claim is_tally(result, @stretches, span)

  Tally {
    backup: @minutes(:backup, span),
    maintenance: @minutes(:maintenance, span),
    down: @minutes(:down, span),
  }
}

fn Timeline.minutes(self, service: Service, span: Span) -> Int {
  claim result == minutes_during(@stretches, service, span)

  @stretches.sum(each => if each.service == service { each.span.shared_minutes(span) } else { 0 })
}

// Returns the stretches off the main route, cut to the span.
pub fn Timeline.interruptions(self, span: Span) -> List<Stretch> {
  @stretches
    .filter(stretch => stretch.service != :main_route and stretch.span.overlaps(span))
    .map(stretch => Stretch { ..stretch, span: stretch.span.within(span) })
}

// Returns the times that were `down`, cut to the span.
pub fn Timeline.downtime(self, span: Span) -> List<Span> {
  claim result == downtime_during(@stretches, span)

  @stretches
    .filter(stretch => stretch.service == :down and stretch.span.overlaps(span))
    .map(stretch => stretch.span.within(span))
}

pub spec fn downtime_during(stretches: [Stretch], span: Span) -> [Span] {
  stretches
    .filter(stretch => stretch.service == :down and stretch.span.overlaps(span))
    .map(stretch => stretch.span.within(span))
}

pub spec fn minutes_in(stretches: [Stretch], service: Service) -> Int {
  stretches.sum(each => if each.service == service { each.span.end - each.span.start } else { 0 })
}

pub spec fn minutes_during(stretches: [Stretch], service: Service, span: Span) -> Int {
  stretches.sum(each => {
    shared = min(each.span.end, span.end) - max(each.span.start, span.start)
    if each.service == service and shared > 0 { shared } else { 0 }
  })
}

pub spec fn is_tally(tally: Tally, stretches: [Stretch], span: Span) -> Bool {
  tally.backup == minutes_during(stretches, :backup, span)
    and tally.maintenance == minutes_during(stretches, :maintenance, span)
    and tally.down == minutes_during(stretches, :down, span)
}

// The stretches fill `start..end` with no gap or overlap, and each of their minutes follows the
// rule.
pub spec fn describes(
  stretches: [Stretch],
  network: Network,
  events: Events,
  access: Access,
  start: Int,
  end: Int,
) -> Bool {
  last = stretches.last() else return start == end
  last.span.end == end
    and every minute in last.span.start..end {
      service_at(network, events, access, minute) == last.service
    }
    and describes(stretches[..stretches.size - 1], network, events, access, start, last.span.start)
}

// Returns a timeline for each access. One search of the network serves every subscriber for a block
// of minutes, and then until something changes. So a month takes at most 698, however busy it is.
pub fn timelines(
  network: Network,
  events: Events,
  accesses: [Access],
  month: Span,
) -> List<Timeline> {
  claim result.size == accesses.size
  claim every at, access in accesses {
    describes(result[at].stretches, network, events, access, month.start, month.end)
  }

  current = events.during(month)
  var all = List.filled(accesses.size, Draft {}), now = month.start
  while now < month.end {
    invariant all.size == accesses.size and month.start <= now <= month.end
    invariant every at, access in accesses {
      describes(all[at].stretches(), network, events, access, month.start, now)
    }

    last = min(now + block_size, month.end) - 1
    span = Span { start: now, end: current.next_change(last, month.end) }
    reach = Reach.from(network, current, now)
    prove every offset: Offset {
      if now + offset <= last { reach.is_true_to(network, events, now + offset, offset) }
    }

    for at, access in accesses {
      invariant every other in 0..accesses.size {
        end = if other < at { span.end } else { now }
        describes(all[other].stretches(), network, events, accesses[other], month.start, end)
      }

      services = reach.services(access)
      prove every offset: Offset {
        if now + offset <= last {
          services.at(offset) == service_at(network, events, access, now + offset)
        }
      }

      prove every minute in last..span.end {
        service_at(network, events, access, minute) == service_at(network, events, access, last)
      } by {
        same_service(network, access, events, minute, events, last)
      }

      prove are_services_of(services, network, events, access, span)
      all[at].add_block(services, span)
    }

    now = span.end
  }

  var finished = List<Timeline>()
  spec drafts = all
  for at, draft in take all {
    invariant finished.size == at
    invariant every done in 0..at { finished[done].stretches == drafts[done].stretches() }

    finished.push(draft.finish())
  }

  finished
}

// A timeline so far. Most blocks only lengthen its last stretch, and keeping that out of the list
// saves a cache miss for each subscriber in each block.
data Draft { earlier: List<Stretch> = [], last: Stretch? = none }
  where last is not none or earlier.is_empty()

spec fn Draft.stretches(self) -> [Stretch] {
  if @last is some(last) { @earlier + [last] } else { @earlier }
}

fn Draft.finish(take self) -> Timeline {
  claim result.stretches == (old self).stretches()

  var stretches = take @earlier
  if @last is some(last) { stretches.push(last) }
  Timeline { stretches }
}

// The block begins with the span. If the span is longer, the block's last minute stands for the
// rest.
spec fn are_services_of(
  services: Services,
  network: Network,
  events: Events,
  access: Access,
  span: Span,
) -> Bool {
  every minute in span.start..span.end {
    service_at(network, events, access, minute)
      == services.at(min(minute - span.start, block_size - 1))
  }
}

fn Draft.add_block(edit self, services: Services, span: Span) {
  claim every network: Network, events: Events, access: Access, first: Minute {
    if describes((old self).stretches(), network, events, access, first, span.start)
        and are_services_of(services, network, events, access, span) {
      describes(@stretches(), network, events, access, first, span.end)
    }
  }

  var start = span.start
  while start < span.end {
    invariant span.start <= start <= span.end
      and (start == span.end or start - span.start < block_size)
    invariant every network: Network, events: Events, access: Access, first: Minute {
      if describes((old self).stretches(), network, events, access, first, span.start)
          and are_services_of(services, network, events, access, span) {
        describes(@stretches(), network, events, access, first, start)
      }
    }

    offset = start - span.start
    next = services.next_change(offset)
    end = if next == block_size { span.end } else { min(span.start + next, span.end) }
    prove every minute in start..end {
      services.at(min(minute - span.start, block_size - 1)) == services.at(offset)
    }

    @add(Stretch { span: Span { start, end }, service: services.at(offset) })
    start = end
  }
}

spec fn joined(stretches: [Stretch], next: Stretch) -> [Stretch] {
  if stretches.last() is some(last)
      and last.service == next.service
      and last.span.end == next.span.start {
    span = Span { start: last.span.start, end: next.span.end }
    stretches[..stretches.size - 1] + [Stretch { span, service: next.service }]
  } else {
    stretches + [next]
  }
}

fn Draft.add(edit self, next: Stretch) {
  claim @stretches() == joined((old self).stretches(), next)

  if edit @last is some(last)
      and last.service == next.service
      and last.span.end == next.span.start {
    last.span.end = next.span.end
  } else if replace(edit @last, next) is some(previous) {
    @earlier.push(previous)
  }
}

// For each piece of equipment, the minutes of a block in which it reaches the internet.
data Reach {
  by_main_links: List<Mask>,
  by_any_links: List<Mask>,
  but_for_maintenance: List<Mask>,
  by_notices_alone: List<Mask>,
}

spec fn is_reach(reached: [Mask], offset: Offset, links: Links, is_failed: [Bool]) -> Bool {
  reached.size == is_failed.size and every end, minutes in reached {
    minutes.has(offset) == has_working_path(links, is_failed, end)
  }
}

// What it says of the offset is true of the minute.
spec fn Reach.is_true_to(
  self,
  network: Network,
  events: Events,
  minute: Int,
  offset: Offset,
) -> Bool {
  count = network.links.size()
  is_reach(@by_main_links, offset, network.main_links, failures(events, count, minute))
    and is_reach(@by_any_links, offset, network.links, failures(events, count, minute))
    and is_reach(
      @but_for_maintenance,
      offset,
      network.links,
      unplanned_failures(events, count, minute),
    )
    and is_reach(@by_notices_alone, offset, network.links, planned_work(events, count, minute))
}

fn Reach.from(network: Network, current: Excerpt, first: Minute) -> Reach {
  claim every events: Events, offset: Offset {
    if current.is_true_to(events, first + offset) {
      result.is_true_to(network, events, first + offset, offset)
    }
  }

  failed = current.failures_from(network.links.size(), first)
  prove every events: Events, offset: Offset {
    if current.is_true_to(events, first + offset) {
      count = network.links.size()
      flags_at(failed.all, offset) == failures(events, count, first + offset)
        and flags_at(failed.unplanned, offset) == unplanned_failures(events, count, first + offset)
        and flags_at(failed.planned_work, offset) == planned_work(events, count, first + offset)
    }
  }

  by_any_links = network.links.connected(failed.all)
  Reach {
    by_main_links: network.main_links.connected(failed.all),
    // Most failures have no notice, and then this search would only repeat the last.
    but_for_maintenance: if failed.unplanned == failed.all {
      by_any_links
    } else {
      network.links.connected(failed.unplanned)
    },
    by_any_links,
    by_notices_alone: network.links.connected(failed.planned_work),
  }
}

fn Reach.services(self, access: Access) -> Services {
  claim every network: Network, events: Events, minute: Minute, offset: Offset {
    if @is_true_to(network, events, minute, offset) {
      result.at(offset) == service_at(network, events, access, minute)
    }
  }

  Services {
    connected: any_tower(@by_any_links, access),
    on_main_route: @by_main_links[access.tower],
    excused: any_tower(@but_for_maintenance, access).without(any_tower(@by_notices_alone, access)),
  }
}

fn any_tower(reached: [Mask], access: Access) -> Mask {
  claim access.tower < reached.size and every tower in access.backup_towers { tower < reached.size }
  claim every offset: Offset {
    result.has(offset)
      == (reached[access.tower].has(offset)
        or any tower in access.backup_towers { reached[tower].has(offset) })
  }

  var minutes = reached[access.tower]
  for tower in access.backup_towers { minutes = minutes.union(reached[tower]) }
  minutes
}

// What one subscriber had in the minutes of a block.
data Services { connected: Mask, on_main_route: Mask, excused: Mask }

fn Services.at(self, offset: Offset) -> Service {
  if @connected.has(offset) {
    if @on_main_route.has(offset) { :main_route } else { :backup }
  } else if @excused.has(offset) {
    :maintenance
  } else {
    :down
  }
}

// Returns the first offset after `from` whose service may differ, or else the block's size.
fn Services.next_change(self, from: Offset) -> Int {
  claim from < result <= block_size
  claim every offset: Offset {
    if from <= offset < result { @at(offset) == @at(from) }
  }

  min(
    @connected.next_change(from),
    min(@on_main_route.next_change(from), @excused.next_change(from)),
  )
}
