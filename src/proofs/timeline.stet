part of timeline

pub proof fn downtime_follows_the_rule(
  stretches: [Stretch],
  network: Network,
  events: Events,
  access: Access,
  start: Int,
  end: Int,
  span: Span,
) {
  require describes(stretches, network, events, access, start, end)

  spec downtime = downtime_during(stretches, span)
  claim start <= end and outages.is_sorted(downtime)
  claim every each in downtime { span.start <= each.start and each.end <= min(end, span.end) }
  claim every minute: Int {
    outages.covers(downtime, minute)
      == (start <= minute < end
        and span.start <= minute < span.end
        and service_at(network, events, access, minute) == :down)
  }

  if stretches.last() is some(last) {
    spec earlier = stretches[..stretches.size - 1]
    downtime_follows_the_rule(earlier, network, events, access, start, last.span.start, span)
    if last.service == :down and last.span.overlaps(span) {
      prove downtime == downtime_during(earlier, span) + [last.span.within(span)]
    }
  }
}
