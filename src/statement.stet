// Writes one subscriber's outage timeline, and the steps from the old credit to the new.
import printf
import unicode { Align }
import ./account { Account }
import ./clock { Span }
import ./events { Excerpt, Notice, Standing }
import ./lines { Index, Line, lines_of }
import ./network { Access, Network }
import ./reasons
import ./recount { Recount }
import ./report { number, signed }
import ./service { Service }
import ./steps { fee_step, steps_of }
import ./subscribers { Term }
import ./timeline { Stretch }

table label(service: Service, is_too_short: Bool) -> Str {
  :main_route  | _     => "connected"
  :backup      | _     => "on backup"
  :maintenance | _     => "maintenance"
  :down        | false => "down"
  :down        | true  => "too short"
}

table verdict(standing: Standing) -> Str {
  :counts       => "announced"
  :late         => "announced late, so ignored"
  :already_down => "already down, so ignored"
}

// Keeps the timelines that it has written for a whole month, since many subscribers share each one.
pub type Writer { timelines: Map<Access, Text>, index: Index }

pub fn Writer.new(network: Network, recount: Recount) -> Writer {
  Writer { timelines: Map(), index: Index(network, recount.events) }
}

pub fn Writer.statement(edit self, network: Network, recount: Recount, account: Account) -> Text {
  last = account.last_term()
  who = printf.replace_control_chars("{account.id} {last.name}".trim())
  var text = "{who}, KSh {number(last.monthly_fee)} a month\n"
  if not account.is_whole_month { text.add(service_text(network, account.terms)) }

  if not account.has_interruptions() {
    text.add("  No outages\n")
  } else if account.is_whole_month {
    text.add(@timelines.get_or_insert_by(last.access, () => {
      timeline_text(network, recount, @index, account)
    }))
  } else {
    text.add(timeline_text(network, recount, @index, account))
  }

  if has_anything_to_explain(account) { text.add(credit_text(recount, account)) }
  text + "\n"
}

pub fn has_anything_to_explain(account: Account) -> Bool {
  account.has_interruptions() or account.old_minutes > 0
}

fn service_text(network: Network, terms: [Term]) -> Text {
  rows = terms.map(term => {
    row: List<Text> = [
      term.span.text(),
      network.names[term.access.tower],
      "KSh",
      number(term.monthly_fee),
    ]
    row
  })

  section("Service", rows, [:left, :left, :left, :right])
}

// Lists the interruptions, and then the tickets and notices that they name.
fn timeline_text(network: Network, recount: Recount, index: Index, account: Account) -> Text {
  lines = lines_of(network, recount, index, account)
  events = recount.events
  event_rows = ticket_rows(network, events, lines) + notice_rows(network, events, lines)
  section("Timeline", lines.map(line => timeline_row(events, line)), [:left, :right])
    + section("Tickets and notices", event_rows, [:left, :left, :left, :right])
}

fn timeline_row(events: Excerpt, line: Line) -> List<Text> {
  var ids = line.tickets.map(ticket => events.tickets[ticket.at].id[..])
  for at in line.notices { ids.push(events.notices[at].window.id) }
  Stretch { span, service } = line.stretch
  [span.text(), minutes(span.minutes()), label(service, line.is_too_short), ids.join(", ")]
}

// Lists each ticket once, as on the main route if it was so for any line that names it.
fn ticket_rows(network: Network, events: Excerpt, lines: [Line]) -> List<List<Text>> {
  var named = Map<Size, Bool>()
  for line in lines {
    for ticket in line.tickets {
      edit was_on_route = named.get_or_insert(ticket.at, false)
      was_on_route = was_on_route or ticket.is_on_route
    }
  }

  named.map((at, is_on_route) => {
    ticket = events.tickets[at]
    role = if is_on_route { "main route" } else { "backup path" }
    event_row(ticket.id, network.names[ticket.equipment], ticket.span, role)
  })
}

fn notice_rows(network: Network, events: Excerpt, lines: [Line]) -> List<List<Text>> {
  var named = Set<Size>()
  for line in lines { named.extend(line.notices) }
  named.keys().map(at => {
    Notice { window, standing } = events.notices[at]
    event_row(window.id, network.names[window.equipment], window.span, verdict(standing))
  })
}

fn event_row(id: Str, equipment: Str, span: Span, role: Str) -> List<Text> {
  [id, equipment, span.text(), minutes(span.minutes()), role]
}

fn credit_text(recount: Recount, account: Account) -> Text {
  old_credit = recount.prices.old_credit(account)
  var rows: List<List<Text>> = [
    ["Old calculation", minutes(account.old_minutes), "KSh", number(old_credit)],
  ]

  for step in steps_of(recount.prices, account) {
    reason = reasons.label(step.reason, recount.ignore_under)
    rows.push([reason, "{signed(step.minutes)} min", "", signed(step.shillings)])
  }

  if fee_step(recount.prices, account) is some(shillings) {
    rows.push(["Month's fee of KSh {number(account.month_fee)}", "", "", signed(shillings)])
  }

  new_credit = recount.prices.new_credit(account)
  rows.push(["New calculation", minutes(account.new_minutes()), "KSh", number(new_credit)])
  section("Credit", rows, [:left, :right, :left, :right])
}

fn minutes(count: Int) -> Text { "{number(count)} min" }

fn section(title: Str, rows: [List<Text>], alignments: [Align]) -> Text {
  var text = "  {title}\n"
  for line in unicode.format_table(rows, alignments).lines() { text.add("    {line}\n") }
  text
}
