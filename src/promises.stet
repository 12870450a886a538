// What SPEC.md promises, proved of the timelines that the command uses.
import ./clock { Minute }
import ./events { Events, Ticket, failures, has_failed }
import ./links { internet, is_working_path }
import ./network { Listing, Network, is_as_listed, is_listed_uplink }

// The hops lead from the internet to `tower`. Each lists the one before it as its uplink or as a
// backup, and none has a ticket open. Hop n is the nth listing.
spec fn is_listed_path(
  listings: [Listing],
  events: Events,
  minute: Int,
  hops: [Int],
  tower: Int,
) -> Bool {
  hops.size > 0
    and hops[0] == internet
    and hops[hops.size - 1] == tower
    and every hop in hops {
      0 <= hop <= listings.size and not has_failed(events, hop, minute)
    }
    and every at in 1..hops.size {
      hops[at] != internet
        and if hops[at - 1] == internet {
          is_listed_uplink(listings[hops[at] - 1], "internet")
        } else {
          is_listed_uplink(listings[hops[at] - 1], listings[hops[at - 1] - 1].name)
        }
    }
}

// The working paths in the other promises are exactly those that the listings give.
pub proof fn paths_are_as_listed(
  listings: [Listing],
  network: Network,
  events: Events,
  minute: Minute,
  hops: [Int],
  tower: Size,
) {
  require is_as_listed(network, listings)
  claim is_working_path(network.links, failures(events, network.links.size(), minute), hops, tower)
    == is_listed_path(listings, events, minute, hops, tower)
}

// `split` has the same tickets as `whole`, in any order, but with `first` and `second` in place of
// `ticket`.
pub spec fn is_split(
  whole: Events,
  split: Events,
  ticket: Ticket,
  first: Ticket,
  second: Ticket,
) -> Bool {
  first.equipment == ticket.equipment == second.equipment
    and first.span.start == ticket.span.start
    and first.span.end == second.span.start
    and second.span.end == ticket.span.end
    and whole.tickets.has(ticket)
    and split.tickets.has(first)
    and split.tickets.has(second)
    and every each in whole.tickets { each == ticket or split.tickets.has(each) }
    and every each in split.tickets { each == first or each == second or whole.tickets.has(each) }
    and split.windows == whole.windows
}
