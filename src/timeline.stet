// What service one set of towers had over a month, and the questions that can be asked of that.
part proofs/timeline

import ./clock { Span }
import ./events { Events }
import ./network { Access, Network }
import ./outages
import ./service { Service, service_at }

pub data Stretch { span: Span, service: Service }
pub data Timeline { stretches: List<Stretch> }

// Minutes in which the main route had failed, by what the subscriber had instead.
pub data Tally { backup: Int = 0, maintenance: Int = 0, down: Int = 0 }

pub fn Tally.off_main_route(self) -> Int { @backup + @maintenance + @down }

pub fn Tally.add(edit self, more: Tally) {
  @backup += more.backup
  @maintenance += more.maintenance
  @down += more.down
}

pub fn Timeline.tally(self, span: Span) -> Tally {
  claim is_tally(result, @stretches, span)

  Tally {
    backup: @minutes(:backup, span),
    maintenance: @minutes(:maintenance, span),
    down: @minutes(:down, span),
  }
}

fn Timeline.minutes(self, service: Service, span: Span) -> Int {
  claim result == minutes_during(@stretches, service, span)

  @stretches.sum(each => if each.service == service { each.span.shared_minutes(span) } else { 0 })
}

// Returns the stretches off the main route, cut to the span.
pub fn Timeline.interruptions(self, span: Span) -> List<Stretch> {
  @stretches
    .filter(stretch => stretch.service != :main_route and stretch.span.overlaps(span))
    .map(stretch => Stretch { ..stretch, span: stretch.span.within(span) })
}

// Returns the times that were `down`, cut to the span.
pub fn Timeline.downtime(self, span: Span) -> List<Span> {
  claim result == downtime_during(@stretches, span)

  @stretches
    .filter(stretch => stretch.service == :down and stretch.span.overlaps(span))
    .map(stretch => stretch.span.within(span))
}

pub spec fn downtime_during(stretches: [Stretch], span: Span) -> [Span] {
  stretches
    .filter(stretch => stretch.service == :down and stretch.span.overlaps(span))
    .map(stretch => stretch.span.within(span))
}

pub spec fn minutes_during(stretches: [Stretch], service: Service, span: Span) -> Int {
  stretches.sum(each => {
    shared = min(each.span.end, span.end) - max(each.span.start, span.start)
    if each.service == service and shared > 0 { shared } else { 0 }
  })
}

pub spec fn is_tally(tally: Tally, stretches: [Stretch], span: Span) -> Bool {
  tally.backup == minutes_during(stretches, :backup, span)
    and tally.maintenance == minutes_during(stretches, :maintenance, span)
    and tally.down == minutes_during(stretches, :down, span)
}

// The stretches fill `start..end` with no gap or overlap, and each of their minutes follows the
// rule.
pub spec fn describes(
  stretches: [Stretch],
  network: Network,
  events: Events,
  access: Access,
  start: Int,
  end: Int,
) -> Bool {
  last = stretches.last() else return start == end
  last.span.end == end
    and every minute in last.span.start..end {
      service_at(network, events, access, minute) == last.service
    }
    and describes(stretches[..stretches.size - 1], network, events, access, start, last.span.start)
}
