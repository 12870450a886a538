// Writes one subscriber's outage timeline, and the steps from the old credit to the new.
import printf
import unicode { Align }
import ./clock { Span }
import ./events { Excerpt, Notice, Standing }
import ./network { Access, Network }
import ./recount { Account, Recount }
import ./report { number, signed }
import ./timeline { Service, Stretch, Timeline }

table label(service: Service) -> Str {
  :main_route  => "connected"
  :backup      => "on backup"
  :maintenance => "maintenance"
  :down        => "down"
}

table verdict(standing: Standing) -> Str {
  :counts       => "announced"
  :late         => "announced late, so ignored"
  :already_down => "already down, so ignored"
}

// Keeps the timelines that it has written, since many subscribers share each one.
pub type Writer { timelines: Map<Access, Text> }

pub fn Writer.new() -> Writer { Writer { timelines: Map() } }

pub fn Writer.statement(edit self, network: Network, recount: Recount, account: Account) -> Text {
  last = account.last_term()
  who = printf.replace_control_chars("{account.id} {last.name}".trim())
  heading = "{who}, KSh {number(last.monthly_fee)} a month\n"
  if not account.has_interruptions() { return "{heading}  No outages\n\n" }

  outages = @timelines.get_or_insert_by(last.access, () => {
    timeline_text(network, recount.events, last.access, recount.timeline(last.access))
  })

  "{heading}{outages}{credit_text(recount, account)}\n"
}

// Lists the interruptions, and then the tickets and notices that they name.
fn timeline_text(network: Network, events: Excerpt, access: Access, line: Timeline) -> Text {
  is_on_route = network.main_route(access.tower)
  is_serving = network.serving(access)
  tickets = events.tickets.filter(ticket => is_serving[ticket.equipment])
  notices = events.notices.filter(notice => is_serving[notice.window.equipment])
  interruptions = line.stretches.filter(stretch => stretch.service != :main_route)
  tickets_during = overlapping(interruptions, tickets.map(ticket => ticket.span))
  notices_during = overlapping(interruptions, notices.map(notice => notice.window.span))

  var rows = List<List<Text>>(), named_tickets = Set<Size>(), named_notices = Set<Size>()
  for row, stretch in interruptions {
    // While a backup works, only the main route's failures matter.
    var ids = List<Text>(), failed = Set<Size>()
    for at in tickets_during[row] {
      ticket = tickets[at]
      if stretch.service == :backup and not is_on_route[ticket.equipment] { continue }
      ids.push(ticket.id)
      failed.add(ticket.equipment)
      named_tickets.add(at)
    }

    for at in notices_during[row] {
      // Minutes are subtracted only with a notice on every path, and some may have no ticket.
      Notice { window, standing } = notices[at]
      is_a_reason = stretch.service == :maintenance and standing == :counts
      if not (is_a_reason or failed.has(window.equipment)) { continue }
      ids.push(window.id)
      named_notices.add(at)
    }

    rows.push([
      stretch.span.text(),
      minutes(stretch.span.minutes()),
      label(stretch.service),
      ids.join(", "),
    ])
  }

  ticket_rows = named_tickets.keys().map(at => {
    ticket = tickets[at]
    role = if is_on_route[ticket.equipment] { "main route" } else { "backup path" }
    event_row(ticket.id, network.names[ticket.equipment], ticket.span, role)
  })

  notice_rows = named_notices.keys().map(at => {
    Notice { window, standing } = notices[at]
    event_row(window.id, network.names[window.equipment], window.span, verdict(standing))
  })

  section("Timeline", rows, [:left, :right])
    + section("Tickets and notices", ticket_rows + notice_rows, [:left, :left, :left, :right])
}

// For each stretch, lists the positions of the spans that overlap it. The stretches have to be in
// order. A link that keeps dropping makes thousands of both, so this doesn't try every pair.
fn overlapping(stretches: [Stretch], spans: [Span]) -> List<List<Size>> {
  var positions = List.filled(stretches.size, List<Size>())
  for position, span in spans {
    first = stretches.partition_point(stretch => stretch.span.end <= span.start)
    for at in first..stretches.size {
      if not span.overlaps(stretches[at].span) { break }
      positions[at].push(position)
    }
  }

  positions
}

fn event_row(id: Str, equipment: Str, span: Span, role: Str) -> List<Text> {
  [id, equipment, span.text(), minutes(span.minutes()), role]
}

fn credit_text(recount: Recount, account: Account) -> Text {
  old_credit = recount.old_credit(account)
  var rows: List<List<Text>> = [
    ["Old calculation", minutes(account.old_minutes), "KSh", number(old_credit)],
  ]

  for step in recount.steps(account) {
    rows.push([step.reason.label, "{signed(step.minutes)} min", "", signed(step.shillings)])
  }

  new_credit = recount.new_credit(account)
  rows.push(["New calculation", minutes(account.new_minutes()), "KSh", number(new_credit)])
  section("Credit", rows, [:left, :right, :left, :right])
}

fn minutes(count: Int) -> Text { "{number(count)} min" }

fn section(title: Str, rows: [List<Text>], alignments: [Align]) -> Text {
  var text = "  {title}\n"
  for line in unicode.format_table(rows, alignments).lines() { text.add("    {line}\n") }
  text
}
