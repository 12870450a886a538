// Writes one subscriber's outage timeline, and the steps from the old credit to the new.
import printf
import unicode { Align }
import ./clock { Span }
import ./events { Notice, Standing }
import ./network { Access, Network }
import ./reasons
import ./recount { Account, Recount }
import ./report { number, signed }
import ./service { Service }
import ./subscribers { Term }
import ./timeline { Stretch }

table label(service: Service, is_too_short: Bool) -> Str {
  :main_route  | _     => "connected"
  :backup      | _     => "on backup"
  :maintenance | _     => "maintenance"
  :down        | false => "down"
  :down        | true  => "too short"
}

table verdict(standing: Standing) -> Str {
  :counts       => "announced"
  :late         => "announced late, so ignored"
  :already_down => "already down, so ignored"
}

// Keeps the timelines that it has written for a whole month, since many subscribers share each one.
pub type Writer { timelines: Map<Access, Text>, index: Index }

// For each piece of equipment, the positions of its tickets and notices in the month's events.
data Index { tickets: List<List<Size>>, notices: List<List<Size>> }

pub fn Writer.new(network: Network, recount: Recount) -> Writer {
  empty = List.filled(network.names.size, List<Size>())
  var index = Index { tickets: empty, notices: empty }
  for at, ticket in recount.events.tickets { index.tickets[ticket.equipment].push(at) }
  for at, notice in recount.events.notices { index.notices[notice.window.equipment].push(at) }
  Writer { timelines: Map(), index }
}

pub fn Writer.statement(edit self, network: Network, recount: Recount, account: Account) -> Text {
  last = account.last_term()
  who = printf.replace_control_chars("{account.id} {last.name}".trim())
  var text = "{who}, KSh {number(last.monthly_fee)} a month\n"
  is_whole_month = last.span == clock.month_span(recount.month)
  if not is_whole_month { text.add(service_text(network, account.terms)) }

  if not account.has_interruptions() {
    text.add("  No outages\n")
  } else if is_whole_month {
    text.add(@timelines.get_or_insert_by(last.access, () => {
      timeline_text(network, recount, @index, account)
    }))
  } else {
    text.add(timeline_text(network, recount, @index, account))
  }

  if has_anything_to_explain(account) { text.add(credit_text(recount, account)) }
  text + "\n"
}

pub fn has_anything_to_explain(account: Account) -> Bool {
  account.has_interruptions() or account.old_minutes > 0
}

fn service_text(network: Network, terms: [Term]) -> Text {
  rows = terms.map(term => {
    row: List<Text> = [
      term.span.text(),
      network.names[term.access.tower],
      "KSh",
      number(term.monthly_fee),
    ]
    row
  })

  section("Service", rows, [:left, :left, :left, :right])
}

// What a timeline's lines have named, by position in the month's events. A ticket has whether it
// was on the main route for any of those lines.
data Named { tickets: Map<Size, Bool> = Map(), notices: Set<Size> = Set() }

// Lists the interruptions, and then the tickets and notices that they name.
fn timeline_text(network: Network, recount: Recount, index: Index, account: Account) -> Text {
  too_short = recount.too_short(account)
  var rows = List<List<Text>>(), named = Named {}
  for term in account.terms {
    rows.append(timeline_rows(network, recount, index, term, too_short, edit named))
  }

  ticket_rows = named.tickets.map((at, is_on_route) => {
    ticket = recount.events.tickets[at]
    role = if is_on_route { "main route" } else { "backup path" }
    event_row(ticket.id, network.names[ticket.equipment], ticket.span, role)
  })

  notice_rows = named.notices.keys().map(at => {
    Notice { window, standing } = recount.events.notices[at]
    event_row(window.id, network.names[window.equipment], window.span, verdict(standing))
  })

  section("Timeline", rows, [:left, :right])
    + section("Tickets and notices", ticket_rows + notice_rows, [:left, :left, :left, :right])
}

fn timeline_rows(
  network: Network,
  recount: Recount,
  index: Index,
  term: Term,
  too_short: [Span],
  edit named: Named,
) -> List<List<Text>> {
  var is_on_route = List.filled(network.names.size, false)
  for equipment in network.main_route(term.access.tower) { is_on_route[equipment] = true }
  serving = network.serving(term.access)
  tickets = recount.events.tickets
  notices = recount.events.notices
  interruptions = recount.timeline(term.access).interruptions(term.span)
  own_tickets = serving.flat_map(equipment => index.tickets[equipment][..])
  own_notices = serving.flat_map(equipment => index.notices[equipment][..])
  tickets_during = overlapping(interruptions, own_tickets, at => tickets[at].span)
  notices_during = overlapping(interruptions, own_notices, at => notices[at].window.span)
  too_short_during =
    overlapping(interruptions, List.filled_by(too_short.size, at => at), at => too_short[at])
  var rows = List<List<Text>>()
  for row, stretch in interruptions {
    // While a backup works, only the main route's failures matter.
    var ids = List<Text>(), failed = Set<Size>()
    for at in tickets_during[row] {
      ticket = tickets[at]
      if stretch.service == :backup and not is_on_route[ticket.equipment] { continue }
      ids.push(ticket.id)
      failed.add(ticket.equipment)
      edit was_on_route = named.tickets.get_or_insert(at, false)
      was_on_route = was_on_route or is_on_route[ticket.equipment]
    }

    for at in notices_during[row] {
      // Minutes are subtracted only with a notice on every path, and some may have no ticket.
      Notice { window, standing } = notices[at]
      is_a_reason = stretch.service == :maintenance and standing == :counts
      if not (is_a_reason or failed.has(window.equipment)) { continue }
      ids.push(window.id)
      named.notices.add(at)
    }

    rows.push([
      stretch.span.text(),
      minutes(stretch.span.minutes()),
      label(stretch.service, is_too_short: not too_short_during[row].is_empty()),
      ids.join(", "),
    ])
  }

  rows
}

// For each stretch, lists those of the events that overlap it, in the order of their positions. The
// stretches have to be in order. A link that keeps dropping makes thousands of both, so this
// doesn't try every pair.
fn overlapping(
  stretches: [Stretch],
  events: [Size],
  span_of: fn(Size) -> Span,
) -> List<List<Size>> {
  var positions = List.filled(stretches.size, List<Size>())
  for position in events {
    span = span_of(position)
    first = stretches.partition_point(stretch => stretch.span.end <= span.start)
    for at in first..stretches.size {
      if not span.overlaps(stretches[at].span) { break }
      positions[at].push(position)
    }
  }

  for edit during in positions { during.sort() }
  positions
}

fn event_row(id: Str, equipment: Str, span: Span, role: Str) -> List<Text> {
  [id, equipment, span.text(), minutes(span.minutes()), role]
}

fn credit_text(recount: Recount, account: Account) -> Text {
  old_credit = recount.old_credit(account)
  var rows: List<List<Text>> = [
    ["Old calculation", minutes(account.old_minutes), "KSh", number(old_credit)],
  ]

  for step in recount.steps(account) {
    reason = reasons.label(step.reason, recount.ignore_under)
    rows.push([reason, "{signed(step.minutes)} min", "", signed(step.shillings)])
  }

  if recount.fee_step(account) is some(shillings) {
    rows.push(["Month's fee of KSh {number(account.month_fee)}", "", "", signed(shillings)])
  }

  new_credit = recount.new_credit(account)
  rows.push(["New calculation", minutes(account.new_minutes()), "KSh", number(new_credit)])
  section("Credit", rows, [:left, :right, :left, :right])
}

fn minutes(count: Int) -> Text { "{number(count)} min" }

fn section(title: Str, rows: [List<Text>], alignments: [Align]) -> Text {
  var text = "  {title}\n"
  for line in unicode.format_table(rows, alignments).lines() { text.add("    {line}\n") }
  text
}
