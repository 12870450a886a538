// Works out the lines of a subscriber's timeline, and which tickets and notices each one names.
// Those are known here by their positions in the month's events.
import ./account { Account }
import ./clock { Span }
import ./events { Excerpt, Notice }
import ./network { Network }
import ./recount { Recount }
import ./subscribers { Term }
import ./timeline { Stretch }

pub data Line {
  stretch: Stretch,
  is_too_short: Bool,
  tickets: List<NamedTicket>,
  notices: List<Size>,
}

pub data NamedTicket { at: Size, is_on_route: Bool }

// Each piece of equipment's tickets and notices.
pub type Index { tickets: List<List<Size>>, notices: List<List<Size>> }

pub fn Index.new(network: Network, events: Excerpt) -> Index {
  empty = List.filled(network.names.size, List<Size>())
  var index = Index { tickets: empty, notices: empty }
  for at, ticket in events.tickets { index.tickets[ticket.equipment].push(at) }
  for at, notice in events.notices { index.notices[notice.window.equipment].push(at) }
  index
}

// Returns a line for each of the account's interruptions, in order of time.
pub fn lines_of(network: Network, recount: Recount, index: Index, account: Account) -> List<Line> {
  too_short = recount.too_short(account)
  var lines = List<Line>()
  for term in account.terms {
    lines.append(term_lines(network, recount, index, term, too_short))
  }

  lines
}

fn term_lines(
  network: Network,
  recount: Recount,
  index: Index,
  term: Term,
  too_short: [Span],
) -> List<Line> {
  var is_on_route = List.filled(network.names.size, false)
  for equipment in network.main_route(term.access.tower) { is_on_route[equipment] = true }

  events = recount.events
  stretches = recount.timeline(term.access).interruptions(term.span)
  serving = network.serving(term.access)
  own_tickets = serving.flat_map(equipment => index.tickets[equipment][..])
  own_notices = serving.flat_map(equipment => index.notices[equipment][..])
  tickets_during = overlapping(stretches, own_tickets, at => events.tickets[at].span)
  notices_during = overlapping(stretches, own_notices, at => events.notices[at].window.span)
  List.filled_by(stretches.size, at => {
    stretch = stretches[at]
    tickets = named_tickets(events, stretch, tickets_during[at], is_on_route)
    notices = named_notices(events, stretch, notices_during[at], tickets)
    Line { stretch, is_too_short: overlaps_any(stretch.span, too_short), tickets, notices }
  })
}

// While a backup works, only the main route's failures matter.
fn named_tickets(
  events: Excerpt,
  stretch: Stretch,
  during: [Size],
  is_on_route: [Bool],
) -> List<NamedTicket> {
  var named =
    during.map(at => NamedTicket { at, is_on_route: is_on_route[events.tickets[at].equipment] })
  if stretch.service == :backup { named.retain(ticket => ticket.is_on_route) }
  named
}

// A notice is named beside its equipment's ticket. But minutes are subtracted only with a notice on
// every path, and some of those may have no ticket.
fn named_notices(
  events: Excerpt,
  stretch: Stretch,
  during: [Size],
  tickets: [NamedTicket],
) -> List<Size> {
  if during.is_empty() { return [] }
  var failed = Set<Size>()
  for ticket in tickets { failed.add(events.tickets[ticket.at].equipment) }
  during.filter(at => {
    Notice { window, standing } = events.notices[at]
    failed.has(window.equipment) or (stretch.service == :maintenance and standing == :counts)
  })
}

// The outages have to be in order.
fn overlaps_any(span: Span, outages: [Span]) -> Bool {
  first = outages.partition_point(outage => outage.end <= span.start)
  outages.get(first) is some(outage) and outage.overlaps(span)
}

// For each stretch, lists those of the events that overlap it, in the order of their positions. The
// stretches have to be in order. A link that keeps dropping makes thousands of both, so this
// doesn't try every pair.
fn overlapping(
  stretches: [Stretch],
  events: [Size],
  span_of: fn(Size) -> Span,
) -> List<List<Size>> {
  var positions = List.filled(stretches.size, List<Size>())
  for position in events {
    span = span_of(position)
    first = stretches.partition_point(stretch => stretch.span.end <= span.start)
    for at in first..stretches.size {
      if not span.overlaps(stretches[at].span) { break }
      positions[at].push(position)
    }
  }

  for edit during in positions { during.sort() }
  positions
}
