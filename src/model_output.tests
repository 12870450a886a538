// The lines that the command should print for a world of the model, with one space between words.
// Subscribers are known by their position.
import ./clock { Span }
import ./model { Customer, Event, Period, World, notice_id, subscriber_id, ticket_id }
import ./reasons { Reason }

pub fn statement(world: World, at: Int) -> List<Text> {
  account = world.accounts[at]
  heading: List<Text> = [
    "{subscriber_id(at)} Name{at}, KSh {account.plan.fee.with_commas()} a month",
  ]
  if world.interruptions(account).is_empty() { return heading + ["No outages", ""] }
  heading + timeline(world, account) + steps(world, account) + [""]
}

fn timeline(world: World, account: Customer) -> List<Text> {
  var lines: List<Text> = ["Timeline"], tickets = Map<Int, Text>(), notices = Map<Int, Text>()
  for period in world.interruptions(account) {
    var ids = List<Text>()
    for at, ticket in world.tickets {
      if not is_named(world, account, period, ticket) { continue }
      role = if world.is_on_route(account.tower, ticket.site) {
        "main route"
      } else {
        "backup path"
      }

      ids.push(ticket_id(at))
      tickets[at] = "{ticket_id(at)} {event_text(ticket)} {role}"
    }

    for at, notice in world.notices {
      has_failed = world.tickets.any(ticket => {
        ticket.site == notice.work.site and is_named(world, account, period, ticket)
      })

      is_a_reason = period.service == :maintenance
        and world.counts(notice)
        and world.is_on_any_path(account, notice.work.site)
      if not ((has_failed or is_a_reason) and notice.work.overlaps(period)) { continue }
      role = if world.counts(notice) {
        "announced"
      } else if notice.is_in_time() {
        "already down, so ignored"
      } else {
        "announced late, so ignored"
      }

      ids.push(notice_id(at))
      notices[at] = "{notice_id(at)} {event_text(notice.work)} {role}"
    }

    label = if period.service == :backup { "on backup" } else { period.service.name }
    lines.push("{hours_text(period.start, period.end)} {label} {ids.join(", ")}")
  }

  lines + ["Tickets and notices"] + tickets.values() + notices.values()
}

fn is_named(world: World, account: Customer, period: Period, ticket: Event) -> Bool {
  if not ticket.overlaps(period) { return false }
  if period.service == :backup { return world.is_on_route(account.tower, ticket.site) }
  world.is_on_any_path(account, ticket.site)
}

fn event_text(event: Event) -> Text { "{event.site.name} {hours_text(event.start(), event.end())}" }

fn hours_text(start: Int, end: Int) -> Text {
  "{Span { start: start * 60, end: end * 60 }.text()} {((end - start) * 60).with_commas()} min"
}

fn steps(world: World, account: Customer) -> List<Text> {
  figures = world.figures(account)
  var lines: List<Text> = ["Credit", total_line("Old", account, figures.old)], minutes = figures.old
  for reason in Reason.all {
    change = figures.changes.get(reason) else continue
    shillings = account.credit(minutes + change) - account.credit(minutes)
    lines.push("{reason.label} {signed(change)} min {signed(shillings)}")
    minutes += change
  }

  lines + [total_line("New", account, figures.new)]
}

fn total_line(which: Str, account: Customer, minutes: Int) -> Text {
  "{which} calculation {minutes.with_commas()} min KSh {account.credit(minutes).with_commas()}"
}

pub fn comparison(world: World, shown: [Int]) -> List<Text> {
  var old_total = 0, new_total = 0
  var lines: List<Text> = [
    "Outage credits for January 1970, in KSh",
    "Subscriber Name Fee Old min New min Old credit New credit Difference",
  ]

  for at in shown {
    account = world.accounts[at]
    figures = world.figures(account)
    (old_credit, new_credit) = (account.credit(figures.old), account.credit(figures.new))
    cells = [account.plan.fee, figures.old, figures.new].map(each => each.with_commas()).join(" ")
    lines.push("{subscriber_id(at)} Name{at} {cells} {credit_cells(old_credit, new_credit)}")
    old_total += old_credit
    new_total += new_credit
  }

  lines + ["Total {credit_cells(old_total, new_total)}"]
}

fn credit_cells(old_credit: Int, new_credit: Int) -> Text {
  "{old_credit.with_commas()} {new_credit.with_commas()} {signed(new_credit - old_credit)}"
}

fn signed(amount: Int) -> Text { "{if amount > 0 { "+" } else { "" }}{amount.with_commas()}" }
