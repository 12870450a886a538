// Lemmas on what tickets and notices do to the service in one minute.
part of promises

proof fn cut_off_is_down(network: Network, events: Events, access: Access, minute: Int) {
  require is_cut_off(network, events, access, minute)
  claim service_at(network, events, access, minute) == :down
}

proof fn maintenance_was_warned_of(network: Network, events: Events, access: Access, minute: Int) {
  claim if service_at(network, events, access, minute) == :maintenance {
    was_warned(network, events, access, minute)
  }
}

proof fn stays_down(network: Network, fewer: Events, more: Events, access: Access, minute: Int) {
  require every ticket in fewer.tickets { more.tickets.has(ticket) }
  require more.windows == fewer.windows
  claim if service_at(network, fewer, access, minute) == :down {
    service_at(network, more, access, minute) == :down
  }

  // Another ticket can stop a notice from counting, but can't make one count.
  prove every window in more.windows {
    if has_worked_since(more, window) { has_worked_since(fewer, window) }
  }

  spec count = network.links.size()
  repairs_keep_service(
    network,
    access,
    failures(more, count, minute),
    failures(fewer, count, minute),
  )
  repairs_keep_service(
    network,
    access,
    unplanned_failures(more, count, minute),
    unplanned_failures(fewer, count, minute),
  )
  repairs_keep_service(
    network,
    access,
    planned_work(fewer, count, minute),
    planned_work(more, count, minute),
  )
}

proof fn repairs_keep_service(network: Network, access: Access, before: [Bool], after: [Bool]) {
  require before.size == after.size,
    every at, flag in after {
      if flag { before[at] }
    }

  claim if is_connected(network, before, access) { is_connected(network, after, access) }
}

proof fn splitting_keeps_each_minute(
  network: Network,
  whole: Events,
  split: Events,
  ticket: Ticket,
  first: Ticket,
  second: Ticket,
  access: Access,
  month: Span,
) {
  require is_split(whole, split, ticket, first, second)
  claim every minute in month.start..month.end {
    service_at(network, split, access, minute) == service_at(network, whole, access, minute)
  } by {
    same_service(network, access, split, minute, whole, minute)
  }
}
