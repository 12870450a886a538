// What SPEC.md promises, carried from the timelines to each subscriber's credit in shillings.
// `Recount.new` claims what these require: that the recount covers the records, and that it's
// priced by whatever scale Python's answers follow.
import ./clock { Minute, Span }
import ./events { Ticket, failures }
import ./legacy { Downtime }
import ./links { is_working_path }
import ./promises { down_minutes, is_split }
import ./records { Records, Subscriber }
import ./recount { Recount, old_total }

// The new minutes are a count of the month's minutes, each taken once, in which this subscriber was
// down. The old minutes are the sum of their main route's tickets. Both credits are the scale's, at
// this subscriber's fee.
pub proof fn each_minute_is_paid_for_once(
  recount: Recount,
  records: Records,
  month: Span,
  scale: Map<Downtime, Int>,
  subscriber: Subscriber,
) {
  require recount.covers(records, month), recount.is_priced_by(scale)
  require records.subscribers.has(subscriber)

  spec history = recount.history(subscriber)
  spec monthly_fee = subscriber.monthly_fee
  claim history.new_minutes
    == down_minutes(records.network, records.events, subscriber.access, month.start, month.end)
  claim history.new_minutes <= month.end - month.start
  claim history.old_minutes
    == old_total(records.network, records.events.tickets, subscriber.access.tower, month)
  claim scale.get(Downtime { minutes: history.new_minutes, monthly_fee })
    == recount.new_credit(subscriber)
  claim scale.get(Downtime { minutes: history.old_minutes, monthly_fee })
    == recount.old_credit(subscriber)

  promises.stretches_add_up(
    history.timeline.stretches, records.network, records.events, subscriber.access, month.start,
    month.end,
  )
}

// A minute in which one path works is in the subscriber's timeline, and only as connected.
pub proof fn a_working_path_earns_nothing(
  recount: Recount,
  records: Records,
  month: Span,
  subscriber: Subscriber,
  minute: Minute,
  hops: [Int],
  tower: Size,
) {
  require recount.covers(records, month), records.subscribers.has(subscriber)
  require month.start <= minute < month.end
  require tower == subscriber.access.tower or subscriber.access.backup_towers.has(tower)
  require is_working_path(
    records.network.links,
    failures(records.events, records.network.links.size(), minute),
    hops,
    tower,
  )

  spec stretches = recount.history(subscriber).timeline.stretches
  claim any stretch in stretches { stretch.span.start <= minute < stretch.span.end }
  claim every stretch in stretches {
    if stretch.span.start <= minute < stretch.span.end { stretch.service is :main_route | :backup }
  }

  promises.stretches_follow_the_rule(
    stretches, records.network, records.events, subscriber.access, month.start, month.end,
  )
}

pub proof fn splitting_a_ticket_keeps_the_credit(
  before: Recount,
  after: Recount,
  whole: Records,
  split: Records,
  ticket: Ticket,
  first: Ticket,
  second: Ticket,
  month: Span,
  scale: Map<Downtime, Int>,
  subscriber: Subscriber,
) {
  require is_split(whole.events, split.events, ticket, first, second)
  require identical(whole.network, split.network)
  require whole.subscribers.has(subscriber), split.subscribers.has(subscriber)
  require before.covers(whole, month), before.is_priced_by(scale)
  require after.covers(split, month), after.is_priced_by(scale)
  claim after.new_credit(subscriber) == before.new_credit(subscriber)

  promises.splitting_keeps_each_minute(
    whole.network, whole.events, split.events, ticket, first, second, subscriber.access, month,
  )
  each_minute_is_paid_for_once(before, whole, month, scale, subscriber)
  each_minute_is_paid_for_once(after, split, month, scale, subscriber)
}
