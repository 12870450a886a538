import ./events { Events }
import ./samples { access, number, sample_network, ticket, window }
import ./search

const month = Span { start: 0, end: 100 }

// Lake is under maintenance in the minutes 60 to 67.
fn changes_at_lake(old_minutes: Int, tickets: [Ticket]) -> List<(Reason, Int)> {
  events = Events { tickets, windows: [window(:lake, 60, 67)] }
  all = search.timelines(sample_network(), events, [access(:lake)], month)
  own = all[0].tally(month)
  failed = LastRoute { in_month: own.off_main_route(), in_service: own.off_main_route() }
  route = sample_network().main_route(number(:lake))
  total = route_minutes(old_minutes, route, equipment_minutes(tickets, 5, month))
  explain(total, failed, own, too_short_minutes: 0).map(change => (change.reason, change.minutes))
}

test "a lone failure needs no explanation" {
  expect changes_at_lake(10, [ticket(:lake, 10, 20)]) == []
}

test "each reason gets its own minutes" {
  tickets = [
    ticket(:lake, -30, 3),
    ticket(:fibre, 10, 25),
    ticket(:lake, 20, 30),
    ticket(:lake, 60, 70),
    ticket(:lake, 90, 120),
  ]

  expect changes_at_lake(65, tickets)
    == [(:after_month, -20), (:before_month, 3), (:overlap, -5), (:backup, -10), (:maintenance, -7)]
}

test "a ticket off the main route adds to no reason" {
  off_route = [ticket(:hill, -30, 130), ticket(:microwave, 90, 120)]
  expect changes_at_lake(10, [ticket(:lake, 10, 20)] + off_route) == []
}

test "an old total that the tickets don't give isn't explained away" {
  expect changes_at_lake(each(9, 11), [ticket(:lake, 10, 20)]) fails :unexplained
}

test "time out of service and on another tower come between the overlap and the backups" {
  tickets = TicketMinutes { inside: 100, after: 0, carried_over: 0 }
  failed = LastRoute { in_month: 90, in_service: 60 }
  changes = explain(tickets, failed, Tally { backup: 5, down: 75 }, too_short_minutes: 0)
  expect changes.map(change => (change.reason, change.minutes))
    == [(:overlap, -10), (:no_service, -30), (:other_tower, 20), (:backup, -5)]
}

test "short outages come after maintenance" {
  tickets = TicketMinutes { inside: 100, after: 0, carried_over: 0 }
  failed = LastRoute { in_month: 100, in_service: 100 }
  changes = explain(tickets, failed, Tally { maintenance: 30, down: 70 }, too_short_minutes: 7)
  expect changes.map(change => (change.reason, change.minutes))
    == [(:maintenance, -30), (:too_short, -7)]
}
