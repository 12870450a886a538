// What service a subscriber had in each minute of a month. This replaces the old module's adding.
part proofs/timeline

import ./blips
import ./clock { Minute, Span }
import ./events { Events, Excerpt, failures, planned_work, unplanned_failures }
import ./links { Links, has_working_path }
import ./mask { Mask, Offset, block_size, flags_at }
import ./network { Access, Network }

// Only the minutes that are `down` can earn credit.
pub type Service = main_route | backup | maintenance | down

pub data Stretch { span: Span, service: Service }
pub data Timeline { stretches: List<Stretch> }

// Minutes in which the main route had failed, by what the subscriber had instead.
pub data Tally { backup: Int = 0, maintenance: Int = 0, down: Int = 0 }

pub fn Tally.off_main_route(self) -> Int { @backup + @maintenance + @down }

pub fn Tally.add(edit self, more: Tally) {
  @backup += more.backup
  @maintenance += more.maintenance
  @down += more.down
}

pub fn Timeline.tally(self, span: Span) -> Tally {
  claim is_tally(result, @stretches, span)

  Tally {
    backup: @minutes(:backup, span),
    maintenance: @minutes(:maintenance, span),
    down: @minutes(:down, span),
  }
}

fn Timeline.minutes(self, service: Service, span: Span) -> Int {
  claim result == minutes_during(@stretches, service, span)

  @stretches.sum(each => if each.service == service { each.span.shared_minutes(span) } else { 0 })
}

// Returns the stretches off the main route, cut to the span.
pub fn Timeline.interruptions(self, span: Span) -> List<Stretch> {
  @stretches
    .filter(stretch => stretch.service != :main_route and stretch.span.overlaps(span))
    .map(stretch => Stretch { ..stretch, span: stretch.span.within(span) })
}

// Returns the times that were `down`, cut to the span.
pub fn Timeline.downtime(self, span: Span) -> List<Span> {
  claim result == downtime_during(@stretches, span)

  @stretches
    .filter(stretch => stretch.service == :down and stretch.span.overlaps(span))
    .map(stretch => stretch.span.within(span))
}

pub spec fn downtime_during(stretches: [Stretch], span: Span) -> [Span] {
  stretches
    .filter(stretch => stretch.service == :down and stretch.span.overlaps(span))
    .map(stretch => stretch.span.within(span))
}

pub spec fn minutes_in(stretches: [Stretch], service: Service) -> Int {
  stretches.sum(each => if each.service == service { each.span.end - each.span.start } else { 0 })
}

pub spec fn minutes_during(stretches: [Stretch], service: Service, span: Span) -> Int {
  stretches.sum(each => {
    shared = min(each.span.end, span.end) - max(each.span.start, span.start)
    if each.service == service and shared > 0 { shared } else { 0 }
  })
}

pub spec fn is_tally(tally: Tally, stretches: [Stretch], span: Span) -> Bool {
  tally.backup == minutes_during(stretches, :backup, span)
    and tally.maintenance == minutes_during(stretches, :maintenance, span)
    and tally.down == minutes_during(stretches, :down, span)
}

pub spec fn is_connected(network: Network, is_failed: [Bool], access: Access) -> Bool {
  has_working_path(network.links, is_failed, access.tower)
    or any tower in access.backup_towers { has_working_path(network.links, is_failed, tower) }
}

// The rule for a single minute.
pub spec fn service_at(network: Network, events: Events, access: Access, minute: Int) -> Service {
  opaque
  count = network.links.size()
  is_failed = failures(events, count, minute)
  if is_connected(network, is_failed, access) {
    if has_working_path(network.main_links, is_failed, access.tower) {
      :main_route
    } else {
      :backup
    }
  } else if is_connected(network, unplanned_failures(events, count, minute), access)
      and not is_connected(network, planned_work(events, count, minute), access) {
    :maintenance
  } else {
    :down
  }
}

// The stretches fill `start..end` with no gap or overlap, and each of their minutes follows the
// rule.
pub spec fn describes(
  stretches: [Stretch],
  network: Network,
  events: Events,
  access: Access,
  start: Int,
  end: Int,
) -> Bool {
  last = stretches.last() else return start == end
  last.span.end == end
    and every minute in last.span.start..end {
      service_at(network, events, access, minute) == last.service
    }
    and describes(stretches[..stretches.size - 1], network, events, access, start, last.span.start)
}

// Returns a timeline for each access. One search of the network serves every subscriber for a block
// of minutes, and then until something changes. So a month takes at most 698, however busy it is.
pub fn timelines(
  network: Network,
  events: Events,
  accesses: [Access],
  month: Span,
) -> List<Timeline> {
  claim result.size == accesses.size
  claim every at, access in accesses {
    describes(result[at].stretches, network, events, access, month.start, month.end)
  }

  current = events.during(month)
  var all = List.filled(accesses.size, Draft {}), now = month.start
  while now < month.end {
    invariant all.size == accesses.size and month.start <= now <= month.end
    invariant every at, access in accesses {
      describes(all[at].stretches(), network, events, access, month.start, now)
    }

    last = min(now + block_size, month.end) - 1
    span = Span { start: now, end: current.next_change(last, month.end) }
    reach = Reach.from(network, current, now)
    for at, access in accesses {
      invariant every other in 0..accesses.size {
        end = if other < at { span.end } else { now }
        describes(all[other].stretches(), network, events, accesses[other], month.start, end)
      }

      all[at].add_block(reach.services(access), span)
    }

    now = span.end
  }

  var finished = List<Timeline>()
  for draft in take all { finished.push(draft.finish()) }
  finished
}

// A timeline so far. Most blocks only lengthen its last stretch, and keeping that out of the list
// saves a cache miss for each subscriber in each block.
data Draft { earlier: List<Stretch> = [], last: Stretch? = none }

spec fn Draft.stretches(self) -> [Stretch] {
  if @last is some(last) { @earlier + [last] } else { @earlier }
}

fn Draft.finish(take self) -> Timeline {
  claim result.stretches == (old self).stretches()

  var stretches = take @earlier
  if @last is some(last) { stretches.push(last) }
  Timeline { stretches }
}

// The block begins with the span. If the span is longer, the block's last minute stands for the
// rest.
fn Draft.add_block(edit self, services: Services, span: Span) {
  var start = span.start
  while start < span.end {
    offset = start - span.start
    next = services.next_change(offset)
    end = if next == block_size { span.end } else { min(span.start + next, span.end) }
    @add(Stretch { span: Span { start, end }, service: services.at(offset) })
    start = end
  }
}

fn Draft.add(edit self, next: Stretch) {
  if edit @last is some(last)
      and last.service == next.service
      and last.span.end == next.span.start {
    last.span.end = next.span.end
  } else if replace(edit @last, next) is some(previous) {
    @earlier.push(previous)
  }
}

// For each piece of equipment, the minutes of a block in which it reaches the internet.
data Reach {
  by_main_links: List<Mask>,
  by_any_links: List<Mask>,
  but_for_maintenance: List<Mask>,
  by_notices_alone: List<Mask>,
}

fn Reach.from(network: Network, current: Excerpt, first: Minute) -> Reach {
  failed = current.failures_from(network.links.size(), first)
  by_any_links = network.links.connected(failed.all)
  Reach {
    by_main_links: network.main_links.connected(failed.all),
    // Most failures have no notice, and then this search would only repeat the last.
    but_for_maintenance: if failed.unplanned == failed.all {
      by_any_links
    } else {
      network.links.connected(failed.unplanned)
    },
    by_any_links,
    by_notices_alone: network.links.connected(failed.planned_work),
  }
}

fn Reach.services(self, access: Access) -> Services {
  Services {
    connected: any_tower(@by_any_links, access),
    on_main_route: @by_main_links[access.tower],
    excused: any_tower(@but_for_maintenance, access).without(any_tower(@by_notices_alone, access)),
  }
}

fn any_tower(reached: [Mask], access: Access) -> Mask {
  var minutes = reached[access.tower]
  for tower in access.backup_towers { minutes = minutes.union(reached[tower]) }
  minutes
}

// What one subscriber had in the minutes of a block.
data Services { connected: Mask, on_main_route: Mask, excused: Mask }

fn Services.at(self, offset: Offset) -> Service {
  if @connected.has(offset) {
    if @on_main_route.has(offset) { :main_route } else { :backup }
  } else if @excused.has(offset) {
    :maintenance
  } else {
    :down
  }
}

// Returns the first offset after `from` whose service may differ, or else the block's size.
fn Services.next_change(self, from: Offset) -> Int {
  min(
    @connected.next_change(from),
    min(@on_main_route.next_change(from), @excused.next_change(from)),
  )
}
