// Explains how the old module's minutes become the new ones.
part proofs/reasons

import ./clock { Span }
import ./events { Ticket }
import ./legacy { WrongAnswer }
import ./outages { Threshold }
import ./timeline { Tally }

pub type Reason =
  | after_month
  | before_month
  | overlap
  | no_service
  | other_tower
  | backup
  | maintenance
  | too_short

pub table label(reason: Reason, ignore_under: Threshold?) -> Text {
  :after_month  | _             => "Ticket time after the month ended"
  :before_month | _             => "Tickets opened before the month"
  :overlap      | _             => "Overlapping tickets counted once"
  :no_service   | _             => "Not in service at the time"
  :other_tower  | _             => "On another tower at the time"
  :backup       | _             => "Connected by a backup path"
  :maintenance  | _             => "Announced maintenance"
  :too_short    | some(minutes) => "Outages under {minutes} min"
  :too_short    | none          => panic("only --ignore-under makes an outage too short")
}

pub data Change { reason: Reason, minutes: Int }

// What the old module counts of a ticket on the main route: all of it, in the month that it opened.
pub spec fn old_share(ticket: Ticket, month: Span) -> Int {
  if month.start <= ticket.span.start < month.end { ticket.span.end - ticket.span.start } else { 0 }
}

// The minutes by which a ticket of this month outlasts it.
spec fn spill_after(ticket: Ticket, month: Span) -> Int {
  if month.start <= ticket.span.start < month.end { max(ticket.span.end - month.end, 0) } else { 0 }
}

// This month's minutes of a ticket from an earlier one.
spec fn spill_in(ticket: Ticket, month: Span) -> Int {
  if ticket.span.start < month.start {
    max(min(ticket.span.end, month.end) - month.start, 0)
  } else {
    0
  }
}

spec fn minutes_for(changes: [Change], reason: Reason) -> Int {
  changes.sum(change => if change.reason == reason { change.minutes } else { 0 })
}

// The minutes of a main route's tickets. This month's are `inside` it or `after` it.
pub data TicketMinutes { inside: Int, after: Int, carried_over: Int }

pub spec fn is_total_of(total: TicketMinutes, tickets: [Ticket], month: Span) -> Bool {
  total.inside + total.after == tickets.sum(ticket => old_share(ticket, month))
    and total.after == tickets.sum(ticket => spill_after(ticket, month))
    and total.carried_over == tickets.sum(ticket => spill_in(ticket, month))
}

pub spec fn are_totals_of(totals: [TicketMinutes], tickets: [Ticket], month: Span) -> Bool {
  every equipment, total in totals {
    is_total_of(total, tickets.filter(ticket => ticket.equipment == equipment), month)
  }
}

// Returns a total for each of `count` pieces of equipment, so that no route has to go through all
// the tickets.
pub fn equipment_minutes(tickets: [Ticket], count: Size, month: Span) -> List<TicketMinutes> {
  claim result.size == count and are_totals_of(result, tickets, month)

  var totals = List.filled(count, TicketMinutes { inside: 0, after: 0, carried_over: 0 })
  for at, ticket in tickets {
    invariant totals.size == count and are_totals_of(totals, tickets[..at], month)

    edit total = totals[ticket.equipment]
    shared = ticket.span.shared_minutes(month)
    if month.has(ticket.span.start) {
      total.inside += shared
      total.after += ticket.span.minutes() - shared
    } else {
      total.carried_over += shared
    }
  }

  totals
}

pub spec fn tickets_on(route: [Size], tickets: [Ticket]) -> [Ticket] {
  tickets.filter(ticket => route.has(ticket.equipment))
}

// `route` is the main route that the old module added up, and `totals` has each piece of
// equipment's.
pub fn route_minutes(old_minutes: Int, route: [Size], totals: [TicketMinutes]) -> TicketMinutes {
  proved require route.all_distinct(equipment => equipment)
  claim every tickets: List<Ticket> {
    every month: Span {
      if are_totals_of(totals, tickets, month) {
        // The old total is accepted exactly when it's the sum of the tickets.
        succeeds
            == (old_minutes == tickets_on(route, tickets).sum(ticket => old_share(ticket, month)))
          and if succeeds { is_total_of(result, tickets_on(route, tickets), month) }
      }
    }
  }

  var inside = 0, after = 0, carried_over = 0
  for at, equipment in route {
    invariant every tickets: List<Ticket>, month: Span {
      if are_totals_of(totals, tickets, month) {
        is_total_of(
          TicketMinutes { inside, after, carried_over },
          tickets_on(route[..at], tickets),
          month,
        )
      }
    }

    prove every tickets: List<Ticket>, month: Span {
      adds_its_own(route[..at], equipment, tickets, month)
    } by {
      equipment_adds_its_own(route[..at], equipment, tickets, month)
    }

    inside += totals[equipment].inside
    after += totals[equipment].after
    carried_over += totals[equipment].carried_over
  }

  // If the old module's adding is ever edited, these reasons are no longer the true ones.
  if old_minutes != inside + after { fail WrongAnswer.unexplained }

  TicketMinutes { inside, after, carried_over }
}

// How long the last row's main route had failed: in the whole month, and while any row applied.
pub data LastRoute { in_month: Int, in_service: Int }

pub spec fn are_reasons_for(
  changes: [Change],
  tickets: TicketMinutes,
  failed_in_month: Int,
  failed_in_service: Int,
  own: Tally,
  too_short_minutes: Int,
) -> Bool {
  minutes_for(changes, :after_month) == -tickets.after
    and minutes_for(changes, :before_month) == tickets.carried_over
    and minutes_for(changes, :no_service) == failed_in_service - failed_in_month
    and minutes_for(changes, :other_tower)
      == own.backup + own.maintenance + own.down - failed_in_service
    and minutes_for(changes, :backup) == -own.backup
    and minutes_for(changes, :maintenance) == -own.maintenance
    and minutes_for(changes, :too_short) == -too_short_minutes
}

// Returns the changes that aren't zero. `tickets` are on the last row's main route, and `own` has
// each row's minutes on its own towers. `too_short_minutes` are among those that it has as down.
pub fn explain(
  tickets: TicketMinutes,
  failed: LastRoute,
  own: Tally,
  too_short_minutes: Int,
) -> List<Change> {
  // Nothing is left unexplained.
  claim tickets.inside + tickets.after + result.sum(change => change.minutes)
    == own.down - too_short_minutes

  // The overlap is whatever these leave, so a mistake in one of them would hide there.
  claim are_reasons_for(result, tickets, failed.in_month, failed.in_service, own, too_short_minutes)

  changes: List<Change> = [
    Change { reason: :after_month, minutes: -tickets.after },
    Change { reason: :before_month, minutes: tickets.carried_over },
    Change { reason: :overlap, minutes: failed.in_month - tickets.inside - tickets.carried_over },
    Change { reason: :no_service, minutes: failed.in_service - failed.in_month },
    // The last row's own time is in both totals, so this leaves the earlier rows'.
    Change { reason: :other_tower, minutes: own.off_main_route() - failed.in_service },
    Change { reason: :backup, minutes: -own.backup },
    Change { reason: :maintenance, minutes: -own.maintenance },
    Change { reason: :too_short, minutes: -too_short_minutes },
  ]

  without_zeros(changes)
}

fn without_zeros(changes: [Change]) -> List<Change> {
  claim result.sum(change => change.minutes) == changes.sum(change => change.minutes)
  claim every reason: Reason { minutes_for(result, reason) == minutes_for(changes, reason) }

  changes.filter(change => change.minutes != 0)
}
