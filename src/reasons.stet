// Explains how the old module's minutes become the new ones.
import ./clock { Span }
import ./events { Ticket }
import ./legacy { WrongAnswer }
import ./timeline { Timeline, minutes_in }

pub table Reason | label: Str {
  after_month    | "Ticket time after the month ended"
  before_month   | "Tickets opened before the month"
  overlap        | "Overlapping tickets counted once"
  backup         | "Connected by a backup path"
  maintenance    | "Announced maintenance"
}

pub data Change { reason: Reason, minutes: Int }

// Returns the changes that aren't zero. `tickets` are those on the subscriber's main route.
pub fn explain(
  old_minutes: Int,
  tickets: [Ticket],
  timeline: Timeline,
  month: Span,
) -> List<Change> {
  // Nothing is left unexplained.
  claim if succeeds {
    old_minutes + result.sum(change => change.minutes) == minutes_in(timeline.stretches, :down)
  }

  var inside = 0, after = 0, carried_over = 0
  for ticket in tickets {
    shared = ticket.span.shared_minutes(month)
    if month.has(ticket.span.start) {
      inside += shared
      after += ticket.span.minutes() - shared
    } else {
      carried_over += shared
    }
  }

  // If the old module's adding is ever edited, these reasons are no longer the true ones.
  if old_minutes != inside + after { fail WrongAnswer.unexplained }

  backup = timeline.minutes(:backup)
  maintenance = timeline.minutes(:maintenance)
  off_main_route = backup + maintenance + timeline.minutes(:down)
  changes: List<Change> = [
    Change { reason: :after_month, minutes: -after },
    Change { reason: :before_month, minutes: carried_over },
    Change { reason: :overlap, minutes: off_main_route - inside - carried_over },
    Change { reason: :backup, minutes: -backup },
    Change { reason: :maintenance, minutes: -maintenance },
  ]

  changes.filter(change => change.minutes != 0)
}
