// Makes a month's timelines, a block of minutes at a time. This replaces the old module's adding.
import ./clock { Minute, Span }
import ./events { Events }
import ./mask { Offset, block_size }
import ./network { Access, Network }
import ./reach { Connectivity, Reach }
import ./service { same_service, service_at }
import ./timeline { Stretch, Timeline, describes }

// Returns a timeline for each access. One search of the network serves every subscriber for a block
// of 64 minutes, and then until something changes. The longest month has 31 * 24 * 60 = 44,640
// minutes, or 697.5 blocks, so it takes at most 698 searches, however busy it is.
pub fn timelines(
  network: Network,
  events: Events,
  accesses: [Access],
  month: Span,
) -> List<Timeline> {
  claim result.size == accesses.size
  claim every at, access in accesses {
    describes(result[at].stretches, network, events, access, month.start, month.end)
  }

  current = events.during(month)
  var all = List.filled(accesses.size, Draft {}), now = month.start
  while now < month.end {
    invariant all.size == accesses.size and month.start <= now <= month.end
    invariant every at, access in accesses {
      describes(all[at].stretches(), network, events, access, month.start, now)
    }

    last = min(now + block_size, month.end) - 1
    span = Span { start: now, end: current.next_change(last, month.end) }
    reach = Reach.from(network, current, now)
    prove every offset: Offset {
      if now + offset <= last { reach.is_true_to(network, events, now + offset, offset) }
    }

    for at, access in accesses {
      invariant every other in 0..accesses.size {
        end = if other < at { span.end } else { now }
        describes(all[other].stretches(), network, events, accesses[other], month.start, end)
      }

      connectivity = reach.connectivity(access)
      prove every offset: Offset {
        if now + offset <= last {
          connectivity.service(offset) == service_at(network, events, access, now + offset)
        }
      }

      prove every minute in last..span.end {
        service_at(network, events, access, minute) == service_at(network, events, access, last)
      } by {
        same_service(network, access, events, minute, events, last)
      }

      prove is_connectivity_of(connectivity, network, events, access, span)
      all[at].add_block(connectivity, span)
    }

    now = span.end
  }

  var finished = List<Timeline>()
  spec drafts = all
  for at, draft in take all {
    invariant finished.size == at
    invariant every done in 0..at { finished[done].stretches == drafts[done].stretches() }

    finished.push(draft.finish())
  }

  finished
}

// A timeline so far. Most blocks only lengthen its last stretch, and keeping that out of the list
// saves a cache miss for each subscriber in each block.
data Draft { earlier: List<Stretch> = [], last: Stretch? = none }
  where last is not none or earlier.is_empty()

fn Draft.add_block(edit self, connectivity: Connectivity, span: Span) {
  claim every network: Network, events: Events, access: Access, first: Minute {
    if describes((old self).stretches(), network, events, access, first, span.start)
        and is_connectivity_of(connectivity, network, events, access, span) {
      describes(@stretches(), network, events, access, first, span.end)
    }
  }

  var start = span.start
  while start < span.end {
    invariant span.start <= start <= span.end
      and (start == span.end or start - span.start < block_size)
    invariant every network: Network, events: Events, access: Access, first: Minute {
      if describes((old self).stretches(), network, events, access, first, span.start)
          and is_connectivity_of(connectivity, network, events, access, span) {
        describes(@stretches(), network, events, access, first, start)
      }
    }

    offset = start - span.start
    next = connectivity.next_change(offset)
    end = if next == block_size { span.end } else { min(span.start + next, span.end) }
    prove every minute in start..end {
      connectivity.service(min(minute - span.start, block_size - 1)) == connectivity.service(offset)
    }

    @add(Stretch { span: Span { start, end }, service: connectivity.service(offset) })
    start = end
  }
}

fn Draft.add(edit self, next: Stretch) {
  claim @stretches() == joined((old self).stretches(), next)

  if edit @last is some(last)
      and last.service == next.service
      and last.span.end == next.span.start {
    last.span.end = next.span.end
  } else if replace(edit @last, next) is some(previous) {
    @earlier.push(previous)
  }
}

fn Draft.finish(take self) -> Timeline {
  claim result.stretches == (old self).stretches()

  var stretches = take @earlier
  if @last is some(last) { stretches.push(last) }
  Timeline { stretches }
}

spec fn Draft.stretches(self) -> [Stretch] {
  if @last is some(last) { @earlier + [last] } else { @earlier }
}

// The block begins with the span. If the span is longer, the block's last minute stands for the
// rest.
spec fn is_connectivity_of(
  connectivity: Connectivity,
  network: Network,
  events: Events,
  access: Access,
  span: Span,
) -> Bool {
  every minute in span.start..span.end {
    service_at(network, events, access, minute)
      == connectivity.service(min(minute - span.start, block_size - 1))
  }
}

spec fn joined(stretches: [Stretch], next: Stretch) -> [Stretch] {
  if stretches.last() is some(last)
      and last.service == next.service
      and last.span.end == next.span.start {
    span = Span { start: last.span.start, end: next.span.end }
    stretches[..stretches.size - 1] + [Stretch { span, service: next.service }]
  } else {
    stretches + [next]
  }
}
