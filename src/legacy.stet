// Calls the provider's old Python module, legacy/outage_credits.py, and checks its answers.
// legacy.py answers the port.
import time
import ./clock
import ./events { Ticket }
import ./network { Network }

// Money is in whole shillings.
pub type Shillings = Int where it >= 0

pub data Downtime { minutes: Int, monthly_fee: Shillings }

// Times are written as in 2026-11-03 14:05.
pub data OldTicket { equipment: Text, opened: Text, closed: Text }

// From this many minutes on, the credit is `percent / divisor` percent of the fee.
pub data Band { minutes: Int, percent: Int, divisor: Int = 1 }

pub port Legacy {
  downtime_minutes(
    towers: [Text],
    uplinks: Map<Text, Text>,
    tickets: [OldTicket],
    year: Int,
    month: Int,
  ) readonly -> List<Int>

  credit_shillings(downtimes: [Downtime]) readonly -> List<Int>

  // The bands as the provider wrote them. Only the tests ask, to work out what credits to expect.
  scale() readonly -> List<Band>
}

pub table WrongAnswer | message: Str {
  wrong_count         | "gave the wrong number of answers"
  credit_out_of_range | "gave a credit that's negative or above the monthly fee"
  unexplained         | "gave a downtime that isn't the sum of the main route's tickets"
}

// Returns the minutes that the old module adds up for a subscriber on each of the towers.
pub fn old_minutes(
  network: Network,
  tickets: [Ticket],
  towers: [Size],
  month: time.YearMonth,
) -> List<Int> {
  claim if succeeds { result.size == towers.size }

  names = network.names
  var uplinks = Map<Text, Text>()
  for equipment in 1..names.size {
    uplinks[names[equipment]] = names[network.main_uplink(equipment)]
  }

  old_tickets = tickets.map(ticket => OldTicket {
    equipment: names[ticket.equipment],
    opened: clock.text(ticket.span.start),
    closed: clock.text(ticket.span.end),
  })

  tower_names = towers.map(tower => copy names[tower])
  answers = Legacy.downtime_minutes(tower_names, uplinks, old_tickets, month.year, month.month)
  if answers.size != towers.size { fail WrongAnswer.wrong_count }
  answers
}

// Python has answered as `scale` says, wherever a downtime stood in its list. The proofs can't see
// into Python, so this is the condition of those about shillings.
pub spec fn has_priced_by(scale: Map<Downtime, Int>) -> Bool {
  every Legacy.credit_shillings(downtimes) returned answers {
    answers.size == downtimes.size
      and every at, downtime in downtimes { scale.get(downtime) == answers[at] }
  }
}

// Returns the credit that the old scale gives for each downtime.
pub fn credits(downtimes: [Downtime]) -> List<Int> {
  // Whatever Python says, nobody is charged for an outage or credited more than they pay.
  claim if succeeds {
    result.size == downtimes.size
      and every at, credit in result { 0 <= credit <= downtimes[at].monthly_fee }
  }

  claim every scale: Map<Downtime, Int> {
    if succeeds and has_priced_by(scale) {
      every at, downtime in downtimes { scale.get(downtime) == result[at] }
    }
  }

  answers = Legacy.credit_shillings(downtimes)
  if answers.size != downtimes.size { fail WrongAnswer.wrong_count }
  for at, credit in answers {
    if not 0 <= credit <= downtimes[at].monthly_fee { fail WrongAnswer.credit_out_of_range }
  }

  answers
}
