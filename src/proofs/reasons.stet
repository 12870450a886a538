part of reasons

// One more piece of equipment on a route adds just its own tickets to each total.
spec fn adds_its_own(route: [Size], equipment: Size, tickets: [Ticket], month: Span) -> Bool {
  (before, after) = (tickets_on(route, tickets), tickets_on(route + [equipment], tickets))
  own = tickets.filter(ticket => ticket.equipment == equipment)
  after.sum(each => old_share(each, month))
      == before.sum(each => old_share(each, month)) + own.sum(each => old_share(each, month))
    and after.sum(each => spill_after(each, month))
      == before.sum(each => spill_after(each, month)) + own.sum(each => spill_after(each, month))
    and after.sum(each => spill_in(each, month))
      == before.sum(each => spill_in(each, month)) + own.sum(each => spill_in(each, month))
}

proof fn equipment_adds_its_own(route: [Size], equipment: Size, tickets: [Ticket], month: Span) {
  require not route.has(equipment)
  claim adds_its_own(route, equipment, tickets, month)

  if tickets.size > 0 {
    equipment_adds_its_own(route, equipment, tickets[..tickets.size - 1], month)
  }
}
