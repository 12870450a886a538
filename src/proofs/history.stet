part of history

// A ticket that has no minute in the month adds to none of its reasons.
proof fn current_tickets_are_enough(
  total: TicketMinutes,
  records: Records,
  tower: Size,
  month: Span,
) {
  spec current = records.events.tickets.filter(ticket => ticket.span.overlaps(month))

  require is_total_of(total, on_main_route(records.network, current, tower), month)

  claim has_all_tickets(total, records, tower, month)
}
