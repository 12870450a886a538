// Works out the month once for each combination of towers, since many subscribers share one.
part proofs/history

import time
import ./clock { Span }
import ./events { Excerpt, Ticket }
import ./legacy
import ./network { Access, Network }
import ./outages { Threshold, too_short_in, total_minutes }
import ./reasons { TicketMinutes, is_total_of, old_share }
import ./records { Records }
import ./search
import ./timeline { Tally, Timeline, describes, downtime_during, is_tally }

// What happened over the whole month to anyone with the same towers.
pub data History {
  timeline: Timeline,
  tally: Tally,
  too_short_minutes: Int,
  old_minutes: Int,
  tickets: TicketMinutes,
} where old_minutes == tickets.inside + tickets.after

pub fn histories_of(
  accesses: [Access],
  records: Records,
  current: Excerpt,
  month: time.YearMonth,
  ignore_under: Threshold?,
) -> Map<Access, History> {
  proved require current.tickets
    == records.events.tickets.filter(ticket => ticket.span.overlaps(clock.month_span(month)))
  claim if succeeds {
    every access, history in result {
      is_history_of(history, records, access, clock.month_span(month))
        and has_too_short_minutes(history, clock.month_span(month), ignore_under)
    }
  }

  span = clock.month_span(month)
  towers = accesses.map(access => access.tower)
  old_minutes = legacy.old_minutes(records.network, records.events.tickets, towers, month)
  totals = reasons.equipment_minutes(current.tickets, records.network.names.size, span)

  var histories = Map<Access, History>()
  for at, line in take search.timelines(records.network, records.events, accesses, span) {
    // Each history so far is the one for its own towers.
    invariant every access, history in histories {
      is_history_of(history, records, access, span)
        and has_too_short_minutes(history, span, ignore_under)
    }

    route = records.network.main_route(towers[at])
    tickets = reasons.route_minutes(old_minutes[at], route, totals)
    prove reasons.tickets_on(route, current.tickets)
      == on_main_route(records.network, current.tickets, towers[at])
    proof current_tickets_are_enough(tickets, records, towers[at], span)
    prove old_minutes[at] == old_total(records.network, records.events.tickets, towers[at], span)
    histories[accesses[at]] = History {
      tally: line.tally(span),
      too_short_minutes: too_short_minutes_of(line, span, ignore_under),
      timeline: line,
      old_minutes: old_minutes[at],
      tickets,
    }
  }

  histories
}

fn too_short_minutes_of(line: Timeline, month: Span, ignore_under: Threshold?) -> Int {
  claim result == total_minutes(too_short_in(downtime_during(line.stretches, month), ignore_under))

  threshold = ignore_under else return 0
  outages.too_short(line.downtime(month), threshold).sum(outage => outage.minutes())
}

// The timeline is the one for these towers. The old minutes are from the main tower's route.
pub spec fn is_history_of(history: History, records: Records, access: Access, month: Span) -> Bool {
  stretches = history.timeline.stretches
  tickets = records.events.tickets
  describes(stretches, records.network, records.events, access, month.start, month.end)
    and is_tally(history.tally, stretches, month)
    and history.old_minutes == old_total(records.network, tickets, access.tower, month)
    and has_all_tickets(history.tickets, records, access.tower, month)
}

pub spec fn has_too_short_minutes(history: History, month: Span, ignore_under: Threshold?) -> Bool {
  history.too_short_minutes
    == total_minutes(too_short_in(downtime_during(history.timeline.stretches, month), ignore_under))
}

pub spec fn old_total(network: Network, tickets: [Ticket], tower: Size, month: Span) -> Int {
  tickets.sum(ticket => {
    if network.is_on_main_route(tower, ticket.equipment) { old_share(ticket, month) } else { 0 }
  })
}

spec fn has_all_tickets(total: TicketMinutes, records: Records, tower: Size, month: Span) -> Bool {
  opaque
  is_total_of(total, on_main_route(records.network, records.events.tickets, tower), month)
}

spec fn on_main_route(network: Network, tickets: [Ticket], tower: Size) -> [Ticket] {
  tickets.filter(ticket => network.is_on_main_route(tower, ticket.equipment))
}
