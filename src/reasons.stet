// Explains how the old module's minutes become the new ones.
import ./clock { Span }
import ./events { Ticket }
import ./legacy { WrongAnswer }
import ./timeline { Timeline, minutes_in }

pub table Reason | label: Str {
  after_month    | "Ticket time after the month ended"
  before_month   | "Tickets opened before the month"
  overlap        | "Overlapping tickets counted once"
  backup         | "Connected by a backup path"
  maintenance    | "Announced maintenance"
}

pub data Change { reason: Reason, minutes: Int }

// What the old module counts of a ticket on the main route: all of it, in the month that it opened.
pub spec fn old_share(ticket: Ticket, month: Span) -> Int {
  if month.start <= ticket.span.start < month.end { ticket.span.end - ticket.span.start } else { 0 }
}

// The minutes by which a ticket of this month outlasts it.
spec fn spill_after(ticket: Ticket, month: Span) -> Int {
  if month.start <= ticket.span.start < month.end { max(ticket.span.end - month.end, 0) } else { 0 }
}

// This month's minutes of a ticket from an earlier one.
spec fn spill_in(ticket: Ticket, month: Span) -> Int {
  if ticket.span.start < month.start {
    max(min(ticket.span.end, month.end) - month.start, 0)
  } else {
    0
  }
}

spec fn minutes_for(changes: [Change], reason: Reason) -> Int {
  changes.sum(change => if change.reason == reason { change.minutes } else { 0 })
}

pub spec fn are_reasons_for(
  changes: [Change],
  tickets: [Ticket],
  timeline: Timeline,
  month: Span,
) -> Bool {
  minutes_for(changes, :backup) == -minutes_in(timeline.stretches, :backup)
    and minutes_for(changes, :maintenance) == -minutes_in(timeline.stretches, :maintenance)
    and minutes_for(changes, :after_month) == -tickets.sum(ticket => spill_after(ticket, month))
    and minutes_for(changes, :before_month) == tickets.sum(ticket => spill_in(ticket, month))
}

// Returns the changes that aren't zero. `tickets` are those on the subscriber's main route.
pub fn explain(
  old_minutes: Int,
  tickets: [Ticket],
  timeline: Timeline,
  month: Span,
) -> List<Change> {
  // Nothing is left unexplained.
  claim if succeeds {
    old_minutes + result.sum(change => change.minutes) == minutes_in(timeline.stretches, :down)
  }

  // The old total is accepted exactly when it's the sum of the tickets.
  claim succeeds == (old_minutes == tickets.sum(ticket => old_share(ticket, month)))

  // The overlap is whatever these leave, so a mistake in one of them would hide there.
  claim if succeeds { are_reasons_for(result, tickets, timeline, month) }

  var inside = 0, after = 0, carried_over = 0
  for at, ticket in tickets {
    invariant inside + after == tickets[..at].sum(each => old_share(each, month))
    invariant after == tickets[..at].sum(each => spill_after(each, month))
    invariant carried_over == tickets[..at].sum(each => spill_in(each, month))

    shared = ticket.span.shared_minutes(month)
    if month.has(ticket.span.start) {
      inside += shared
      after += ticket.span.minutes() - shared
    } else {
      carried_over += shared
    }
  }

  // If the old module's adding is ever edited, these reasons are no longer the true ones.
  if old_minutes != inside + after { fail WrongAnswer.unexplained }

  tally = timeline.tally(month)
  changes: List<Change> = [
    Change { reason: :after_month, minutes: -after },
    Change { reason: :before_month, minutes: carried_over },
    Change { reason: :overlap, minutes: tally.off_main_route() - inside - carried_over },
    Change { reason: :backup, minutes: -tally.backup },
    Change { reason: :maintenance, minutes: -tally.maintenance },
  ]

  changes.filter(change => change.minutes != 0)
}
