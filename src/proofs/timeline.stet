part of timeline

pub proof fn same_service(
  network: Network,
  access: Access,
  first: Events,
  first_minute: Int,
  second: Events,
  second_minute: Int,
) {
  require events.agree(first, first_minute, second, second_minute)
  claim service_at(network, first, access, first_minute)
    == service_at(network, second, access, second_minute)

  count = network.links.size()
  prove identical(failures(first, count, first_minute), failures(second, count, second_minute))
  prove identical(
    unplanned_failures(first, count, first_minute),
    unplanned_failures(second, count, second_minute),
  )
}

proof fn may_add(
  stretches: [Stretch],
  next: Stretch,
  network: Network,
  events: Events,
  access: Access,
  start: Int,
) {
  require describes(stretches, network, events, access, start, next.span.start)
  require every minute in next.span.start..next.span.end {
    service_at(network, events, access, minute) == next.service
  }

  claim describes(joined(stretches, next), network, events, access, start, next.span.end)
}
