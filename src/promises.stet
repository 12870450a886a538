// What SPEC.md promises, proved of the timelines that the command uses.
import ./clock { Minute, Span }
import ./events { Events, Ticket, failures, has_failed }
import ./links { internet, is_working_path }
import ./network { Access, Listing, Network, is_as_listed, is_listed_uplink }
import ./records { Records }
import ./service { same_service, service_at }
import ./subscribers { Term }
import ./timeline { Stretch, describes, minutes_during }

// The hops lead from the internet to `tower`. Each lists the one before it as its uplink or as a
// backup, and none has a ticket open. Hop n is the nth listing.
spec fn is_listed_path(
  listings: [Listing],
  events: Events,
  minute: Int,
  hops: [Int],
  tower: Int,
) -> Bool {
  hops.size > 0
    and hops[0] == internet
    and hops[hops.size - 1] == tower
    and every hop in hops {
      0 <= hop <= listings.size and not has_failed(events, hop, minute)
    }
    and every at in 1..hops.size {
      hops[at] != internet
        and if hops[at - 1] == internet {
          is_listed_uplink(listings[hops[at] - 1], "internet")
        } else {
          is_listed_uplink(listings[hops[at] - 1], listings[hops[at - 1] - 1].name)
        }
    }
}

// The working paths in the other promises are exactly those that the listings give.
pub proof fn paths_are_as_listed(
  listings: [Listing],
  network: Network,
  events: Events,
  minute: Minute,
  hops: [Int],
  tower: Size,
) {
  require is_as_listed(network, listings)
  claim is_working_path(network.links, failures(events, network.links.size(), minute), hops, tower)
    == is_listed_path(listings, events, minute, hops, tower)
}

// `split` has the same tickets as `whole`, in any order, but with `first` and `second` in place of
// `ticket`.
pub spec fn is_split(
  whole: Events,
  split: Events,
  ticket: Ticket,
  first: Ticket,
  second: Ticket,
) -> Bool {
  first.equipment == ticket.equipment == second.equipment
    and first.span.start == ticket.span.start
    and first.span.end == second.span.start
    and second.span.end == ticket.span.end
    and whole.tickets.has(ticket)
    and split.tickets.has(first)
    and split.tickets.has(second)
    and every each in whole.tickets { each == ticket or split.tickets.has(each) }
    and every each in split.tickets { each == first or each == second or whole.tickets.has(each) }
    and split.windows == whole.windows
}

pub proof fn splitting_keeps_each_minute(
  network: Network,
  whole: Events,
  split: Events,
  ticket: Ticket,
  first: Ticket,
  second: Ticket,
  access: Access,
  month: Span,
) {
  require is_split(whole, split, ticket, first, second)
  claim every minute in month.start..month.end {
    service_at(network, split, access, minute) == service_at(network, whole, access, minute)
  } by {
    same_service(network, access, split, minute, whole, minute)
  }
}

// A row of the subscriber's covers the minute, and that row's towers were down.
pub spec fn is_down(records: Records, terms: [Term], minute: Int) -> Bool {
  any term in terms {
    term.span.start <= minute < term.span.end
      and service_at(records.network, records.events, term.access, minute) == :down
  }
}

pub spec fn down_minutes(
  network: Network,
  events: Events,
  access: Access,
  start: Int,
  end: Int,
) -> Int {
  range_list(start, end).count(minute => service_at(network, events, access, minute) == :down)
}

pub proof fn stretches_add_up_during(
  stretches: [Stretch],
  network: Network,
  events: Events,
  access: Access,
  start: Int,
  end: Int,
  span: Span,
) {
  require describes(stretches, network, events, access, start, end)
  claim start <= end
  claim minutes_during(stretches, :down, span)
    == down_minutes(network, events, access, max(start, span.start), min(end, span.end))

  if stretches.last() is some(last) {
    spec earlier = stretches[..stretches.size - 1]
    stretches_add_up_during(earlier, network, events, access, start, last.span.start, span)
    if span.start <= last.span.start <= span.end {
      range_list_join(max(start, span.start), last.span.start, min(end, span.end))
    }
  }
}

pub proof fn stretches_follow_the_rule(
  stretches: [Stretch],
  network: Network,
  events: Events,
  access: Access,
  start: Int,
  end: Int,
) {
  require describes(stretches, network, events, access, start, end)
  claim every minute in start..end {
    any stretch in stretches { stretch.span.start <= minute < stretch.span.end }
  }

  claim every stretch in stretches {
    every minute in stretch.span.start..stretch.span.end {
      service_at(network, events, access, minute) == stretch.service
    }
  }

  if stretches.last() is some(last) {
    stretches_follow_the_rule(
      stretches[..stretches.size - 1],
      network,
      events,
      access,
      start,
      last.span.start,
    )
  }
}
