// The lines that the command should print for a world of the model, with one space between words.
// Subscribers are known by their position.
import ./clock { Span }
import ./model {
  Customer, Event, Period, Row, World, credit, month_end, notice_id, subscriber_id, ticket_id,
}
import ./reasons { Reason }

pub fn has_statement(world: World, at: Int) -> Bool {
  has_outages(world, at) or world.figures(at).old > 0
}

fn has_outages(world: World, at: Int) -> Bool {
  world.rows_of(at).any(row => not world.interruptions(row).is_empty())
}

pub fn statement(world: World, at: Int) -> List<Text> {
  (rows, last) = (world.rows_of(at), world.last_row(at))
  var lines: List<Text> = [
    "{subscriber_id(at)} {last.name}, KSh {last.customer.plan.fee.with_commas()} a month",
  ]

  if not rows.any(row => row.covers(0) and row.covers(month_end - 1)) {
    lines.push("Service")
    for row in rows {
      span = Span { start: max(row.start, 0), end: min(row.end, month_end) }
      lines.push(
        "{span.text()} {row.customer.tower.name} KSh {row.customer.plan.fee.with_commas()}"
      )
    }
  }

  if has_outages(world, at) {
    lines.append(timeline(world, rows, world.too_short(at)))
  } else {
    lines.push("No outages")
  }

  if has_statement(world, at) { lines.append(steps(world, at)) }
  lines + [""]
}

fn timeline(world: World, rows: [Row], too_short: [Int]) -> List<Text> {
  var lines: List<Text> = ["Timeline"], tickets = Map<Int, Text>(), notices = Map<Int, Text>()
  periods =
    rows.flat_map(row => world.interruptions(row).map(period => (copy row.customer, period)))
  for (account, period) in periods {
    var ids = List<Text>()
    for at, ticket in world.tickets {
      if not is_named(world, account, period, ticket) { continue }
      is_main = periods.any(((towers, other)) => {
        is_named(world, towers, other, ticket) and world.is_on_route(towers.tower, ticket.site)
      })

      role = if is_main { "main route" } else { "backup path" }
      ids.push(ticket_id(at))
      tickets[at] = "{ticket_id(at)} {event_text(ticket)} {role}"
    }

    for at, notice in world.notices {
      has_failed = world.tickets.any(ticket => {
        ticket.site == notice.work.site and is_named(world, account, period, ticket)
      })

      is_a_reason = period.service == :maintenance
        and world.counts(notice)
        and world.is_on_any_path(account, notice.work.site)
      if not ((has_failed or is_a_reason) and notice.work.overlaps(period)) { continue }
      role = if world.counts(notice) {
        "announced"
      } else if notice.is_in_time() {
        "already down, so ignored"
      } else {
        "announced late, so ignored"
      }

      ids.push(notice_id(at))
      notices[at] = "{notice_id(at)} {event_text(notice.work)} {role}"
    }

    label = match period.service {
      :backup => "on backup"
      :down if too_short.has(period.start) => "too short"
      else => period.service.name
    }

    lines.push("{span_text(period.start, period.end)} {label} {ids.join(", ")}")
  }

  lines + ["Tickets and notices"] + tickets.values() + notices.values()
}

fn is_named(world: World, account: Customer, period: Period, ticket: Event) -> Bool {
  if not ticket.overlaps(period) { return false }
  if period.service == :backup { return world.is_on_route(account.tower, ticket.site) }
  world.is_on_any_path(account, ticket.site)
}

fn event_text(event: Event) -> Text { "{event.site.name} {span_text(event.start(), event.end())}" }

fn span_text(start: Int, end: Int) -> Text {
  "{Span { start, end }.text()} {(end - start).with_commas()} min"
}

fn steps(world: World, at: Int) -> List<Text> {
  figures = world.figures(at)
  (fee, month_fee) = (world.last_row(at).customer.plan.fee, world.month_fee(at))
  var lines: List<Text> = ["Credit", total_line("Old", fee, figures.old)], minutes = figures.old
  for reason in Reason.all {
    change = figures.changes.get(reason) else continue
    shillings = credit(fee, minutes + change) - credit(fee, minutes)
    label = match (reason, world.ignore_under) {
      (:too_short, some(threshold)) => "Outages under {threshold} min"
      else => reasons.label(reason, world.ignore_under)
    }

    lines.push("{label} {signed(change)} min {signed(shillings)}")
    minutes += change
  }

  if month_fee != fee {
    shillings = credit(month_fee, figures.new) - credit(fee, minutes)
    lines.push("Month's fee of KSh {month_fee.with_commas()} {signed(shillings)}")
  }

  lines + [total_line("New", month_fee, figures.new)]
}

fn total_line(which: Str, fee: Int, minutes: Int) -> Text {
  "{which} calculation {minutes.with_commas()} min KSh {credit(fee, minutes).with_commas()}"
}

pub fn comparison(world: World, shown: [Int]) -> List<Text> {
  ending = if world.ignore_under is some(n) { ", ignoring outages under {n} min" } else { "" }
  var old_total = 0, new_total = 0
  var lines: List<Text> = [
    "Outage credits for January 1970, in KSh{ending}",
    "Subscriber Name Fee Old min New min Old credit New credit Difference",
  ]

  for at in shown {
    (last, month_fee, figures) = (world.last_row(at), world.month_fee(at), world.figures(at))
    old_credit = credit(last.customer.plan.fee, figures.old)
    new_credit = credit(month_fee, figures.new)
    cells = [month_fee, figures.old, figures.new].map(each => each.with_commas()).join(" ")
    lines.push("{subscriber_id(at)} {last.name} {cells} {credit_cells(old_credit, new_credit)}")
    old_total += old_credit
    new_total += new_credit
  }

  lines + ["Total {credit_cells(old_total, new_total)}"]
}

fn credit_cells(old_credit: Int, new_credit: Int) -> Text {
  "{old_credit.with_commas()} {new_credit.with_commas()} {signed(new_credit - old_credit)}"
}

fn signed(amount: Int) -> Text { "{if amount > 0 { "+" } else { "" }}{amount.with_commas()}" }
