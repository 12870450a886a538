part of timeline

pub proof fn downtime_follows_the_rule(
  stretches: [Stretch],
  network: Network,
  events: Events,
  access: Access,
  start: Int,
  end: Int,
  span: Span,
) {
  require describes(stretches, network, events, access, start, end)

  spec downtime = downtime_during(stretches, span)
  claim start <= end and outages.is_sorted(downtime)
  claim every each in downtime { span.start <= each.start and each.end <= min(end, span.end) }
  claim every minute: Int {
    outages.covers(downtime, minute)
      == (start <= minute < end
        and span.start <= minute < span.end
        and service_at(network, events, access, minute) == :down)
  }

  if stretches.last() is some(last) {
    spec earlier = stretches[..stretches.size - 1]
    downtime_follows_the_rule(earlier, network, events, access, start, last.span.start, span)
    if last.service == :down and last.span.overlaps(span) {
      prove downtime == downtime_during(earlier, span) + [last.span.within(span)]
    }
  }
}

pub spec fn down_minutes(
  network: Network,
  events: Events,
  access: Access,
  start: Int,
  end: Int,
) -> Int {
  range_list(start, end).count(minute => service_at(network, events, access, minute) == :down)
}

pub proof fn stretches_add_up_during(
  stretches: [Stretch],
  network: Network,
  events: Events,
  access: Access,
  start: Int,
  end: Int,
  span: Span,
) {
  require describes(stretches, network, events, access, start, end)
  claim start <= end
  claim minutes_during(stretches, :down, span)
    == down_minutes(network, events, access, max(start, span.start), min(end, span.end))

  if stretches.last() is some(last) {
    spec earlier = stretches[..stretches.size - 1]
    stretches_add_up_during(earlier, network, events, access, start, last.span.start, span)
    if span.start <= last.span.start <= span.end {
      range_list_join(max(start, span.start), last.span.start, min(end, span.end))
    }
  }
}

pub proof fn stretches_follow_the_rule(
  stretches: [Stretch],
  network: Network,
  events: Events,
  access: Access,
  start: Int,
  end: Int,
) {
  require describes(stretches, network, events, access, start, end)
  claim every minute in start..end {
    any stretch in stretches { stretch.span.start <= minute < stretch.span.end }
  }

  claim every stretch in stretches {
    every minute in stretch.span.start..stretch.span.end {
      service_at(network, events, access, minute) == stretch.service
    }
  }

  if stretches.last() is some(last) {
    stretches_follow_the_rule(
      stretches[..stretches.size - 1],
      network,
      events,
      access,
      start,
      last.span.start,
    )
  }
}
