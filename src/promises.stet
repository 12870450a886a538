// What SPEC.md and NOTES.md promise, proved of each subscriber's account. The lemmas are in
// proofs/. `Recount.new` claims what these require: that the recount accounts for each subscriber
// with service in the month, and that it's priced by whatever scale Python's answers follow.
part proofs/promised_fees, proofs/promised_minutes, proofs/promised_service

import ./account { Account }
import ./clock { Minute, Span }
import ./events {
  Events, Ticket, Window, failures, has_failed, has_worked_since, planned_work, unplanned_failures,
}
import ./history { old_total }
import ./legacy { Downtime, Shillings }
import ./links { Chain, internet, is_working_path }
import ./network { Access, Listing, Network, is_as_listed, is_listed_uplink }
import ./outages { Threshold, covers, covers_all, is_in_run, too_short_in }
import ./records { Records }
import ./recount { Recount, downtime_follows_the_terms, terms_add_up }
import ./service { is_connected, is_down, same_service, service_at }
import ./subscribers {
  Subscriber, Term, counts_in, cut_to, fee_minutes, is_in_order, is_rounded_share,
}
import ./timeline { down_minutes }

// The new minutes are a count of the month's minutes, each taken once, in which this subscriber was
// in service and down, in an outage that was long enough. So however many failures overlap, they're
// never more than the month has.
pub proof fn no_minute_is_credited_twice(
  recount: Recount,
  records: Records,
  month: Span,
  subscriber: Subscriber,
  account: Account,
) {
  require recount.accounts_for(records, month, subscriber, account)
  claim account.new_minutes()
    == credited_minutes(records, subscriber.terms, month, recount.ignore_under)
  claim account.new_minutes() <= month.end - month.start

  new_minutes_are_counted(recount, records, month, subscriber, account)
}

spec fn credited_minutes(
  records: Records,
  terms: [Term],
  month: Span,
  ignore_under: Threshold?,
) -> Int {
  range_list(month.start, month.end)
    .count(minute => is_credited(records, terms, month, ignore_under, minute))
}

spec fn is_credited(
  records: Records,
  terms: [Term],
  month: Span,
  ignore_under: Threshold?,
  minute: Int,
) -> Bool {
  length = ignore_under else return is_down(records, terms, minute)
  any start in minute - length + 1..=minute { is_down_for(records, terms, month, start, length) }
}

// These minutes are all in the month, and the subscriber was down in each, on whichever row.
spec fn is_down_for(records: Records, terms: [Term], month: Span, start: Int, length: Int) -> Bool {
  every minute in start..start + length {
    month.start <= minute < month.end and is_down(records, terms, minute)
  }
}

// Whatever failed, nobody has more new minutes than minutes of service.
pub proof fn no_minute_outside_service_is_credited(
  recount: Recount,
  records: Records,
  month: Span,
  subscriber: Subscriber,
  account: Account,
) {
  require recount.accounts_for(records, month, subscriber, account)
  claim account.new_minutes() <= range_list(month.start, month.end).count(minute => {
    any term in subscriber.terms {
      term.span.start <= minute < term.span.end
        and not is_connected(
          records.network,
          failures(records.events, records.network.links.size(), minute),
          term.access,
        )
    }
  })

  new_minutes_are_counted(recount, records, month, subscriber, account)
}

// A minute in which one path works is in the row's timeline, and only as connected.
pub proof fn a_working_path_earns_nothing(
  recount: Recount,
  records: Records,
  month: Span,
  subscriber: Subscriber,
  account: Account,
  term: Term,
  minute: Minute,
  hops: [Int],
  tower: Size,
) {
  require recount.accounts_for(records, month, subscriber, account), account.terms.has(term)
  require month.start <= minute < month.end
  require tower == term.access.tower or term.access.backup_towers.has(tower)
  require is_working_path(
    records.network.links,
    failures(records.events, records.network.links.size(), minute),
    hops,
    tower,
  )

  spec stretches = recount.timeline(term.access).stretches
  claim any stretch in stretches { stretch.span.start <= minute < stretch.span.end }
  claim every stretch in stretches {
    if stretch.span.start <= minute < stretch.span.end { stretch.service is :main_route | :backup }
  }

  timeline.stretches_follow_the_rule(
    stretches, records.network, records.events, term.access, month.start, month.end,
  )
}

// The working paths in the other promises are exactly those that the listings give.
pub proof fn paths_are_as_listed(
  listings: [Listing],
  network: Network,
  events: Events,
  minute: Minute,
  hops: [Int],
  tower: Size,
) {
  require is_as_listed(network, listings)
  claim is_working_path(network.links, failures(events, network.links.size(), minute), hops, tower)
    == is_listed_path(listings, events, minute, hops, tower)
}

// The hops lead from the internet to `tower`. Each lists the one before it as its uplink or as a
// backup, and none has a ticket open. Hop n is the nth listing.
spec fn is_listed_path(
  listings: [Listing],
  events: Events,
  minute: Int,
  hops: [Int],
  tower: Int,
) -> Bool {
  hops.size > 0
    and hops[0] == internet
    and hops[hops.size - 1] == tower
    and every hop in hops {
      0 <= hop <= listings.size and not has_failed(events, hop, minute)
    }
    and every at in 1..hops.size {
      hops[at] != internet
        and if hops[at - 1] == internet {
          is_listed_uplink(listings[hops[at] - 1], "internet")
        } else {
          is_listed_uplink(listings[hops[at] - 1], listings[hops[at - 1] - 1].name)
        }
    }
}

// Nobody loses a minute's credit to a late notice, to a notice for what had already failed, to work
// on other equipment, or to a backup that had failed too.
pub proof fn an_unannounced_outage_is_credited(
  recount: Recount,
  records: Records,
  month: Span,
  subscriber: Subscriber,
  account: Account,
  term: Term,
  minute: Minute,
) {
  require recount.accounts_for(records, month, subscriber, account), account.terms.has(term)
  require month.start <= minute < month.end
  require is_cut_off(records.network, records.events, term.access, minute)

  spec stretches = recount.timeline(term.access).stretches
  claim any stretch in stretches {
    stretch.span.start <= minute < stretch.span.end and stretch.service == :down
  }

  cut_off_is_down(records.network, records.events, term.access, minute)
  timeline.stretches_follow_the_rule(
    stretches, records.network, records.events, term.access, month.start, month.end,
  )
}

// Each way from the internet to one of the towers has a hop with a ticket open, and with no notice
// that's an excuse. There may be notices for anything else.
spec fn is_cut_off(network: Network, events: Events, access: Access, minute: Int) -> Bool {
  nothing_failed = range_list(0, network.links.size()).map(_ => false)
  every chain: Chain {
    every tower in [access.tower] + access.backup_towers {
      if is_working_path(network.links, nothing_failed, chain.hops, tower) {
        any hop in chain.hops {
          has_failed(events, hop, minute) and every window in events.windows {
            if window.equipment == hop and window.span.start <= minute < window.span.end {
              is_no_excuse(events, window)
            }
          }
        }
      }
    }
  }
}

// The work was announced less than 48 hours ahead, or its equipment was down without a break from
// then into the window. This is the owner's wording, so it doesn't call the rule that it checks.
spec fn is_no_excuse(events: Events, window: Window) -> Bool {
  window.span.start - window.announced < 48 * 60
    or every minute in window.announced..=window.span.start {
      has_failed(events, window.equipment, minute)
    }
}

// Nobody loses a minute's credit to maintenance unless they were told that they'd have no service,
// and no notice excuses more than 14 days.
pub proof fn maintenance_takes_a_notice_on_every_path(
  recount: Recount,
  records: Records,
  month: Span,
  subscriber: Subscriber,
  account: Account,
  term: Term,
  minute: Minute,
) {
  require recount.accounts_for(records, month, subscriber, account), account.terms.has(term)

  spec stretches = recount.timeline(term.access).stretches
  claim every stretch in stretches {
    if stretch.span.start <= minute < stretch.span.end and stretch.service == :maintenance {
      was_warned(records.network, records.events, term.access, minute)
    }
  }

  maintenance_was_warned_of(records.network, records.events, term.access, minute)
  timeline.stretches_follow_the_rule(
    stretches, records.network, records.events, term.access, month.start, month.end,
  )
}

// Each way from the internet to one of the towers has a hop that's inside the window of a notice,
// in its first 14 days, and that notice is an excuse. So it was given at least 48 hours ahead.
spec fn was_warned(network: Network, events: Events, access: Access, minute: Int) -> Bool {
  nothing_failed = range_list(0, network.links.size()).map(_ => false)
  every chain: Chain {
    every tower in [access.tower] + access.backup_towers {
      if is_working_path(network.links, nothing_failed, chain.hops, tower) {
        any hop in chain.hops {
          any window in events.windows {
            window.equipment == hop
              and window.span.start <= minute < window.span.end
              and minute < window.span.start + 14 * 24 * 60
              and not is_no_excuse(events, window)
          }
        }
      }
    }
  }
}

// Someone who was cut off for as long as the option asks, or at all without it, is credited with
// every minute of that time, however many tickets and rows it spans.
pub proof fn a_long_enough_outage_is_credited_in_full(
  recount: Recount,
  records: Records,
  month: Span,
  subscriber: Subscriber,
  account: Account,
  outage: Span,
) {
  require recount.accounts_for(records, month, subscriber, account)
  require month.start <= outage.start and outage.end <= month.end
  require if recount.ignore_under is some(threshold) { outage.minutes() >= threshold }
  require every minute in outage.start..outage.end {
    any term in subscriber.terms {
      term.span.start <= minute < term.span.end
        and is_cut_off(records.network, records.events, term.access, minute)
    }
  }

  claim every minute in outage.start..outage.end {
    is_credited(records, subscriber.terms, month, recount.ignore_under, minute)
  }

  claim account.new_minutes() >= outage.minutes()

  prove every minute in outage.start..outage.end {
    every term in subscriber.terms {
      if is_cut_off(records.network, records.events, term.access, minute) {
        service_at(records.network, records.events, term.access, minute) == :down
      }
    }
  } by {
    cut_off_is_down(records.network, records.events, term.access, minute)
  }

  a_long_run_is_counted(records, subscriber.terms, month, recount.ignore_under, outage)
  new_minutes_are_counted(recount, records, month, subscriber, account)
}

// The outages that a statement marks as too short are exactly the minutes that were down and aren't
// credited.
pub proof fn too_short_is_what_goes_uncredited(
  recount: Recount,
  records: Records,
  month: Span,
  subscriber: Subscriber,
  account: Account,
  minute: Minute,
) {
  require recount.accounts_for(records, month, subscriber, account)
  require month.start <= minute < month.end
  claim if recount.too_short(account) returns found {
    covers(found, minute)
      == (is_down(records, subscriber.terms, minute)
        and not is_credited(records, subscriber.terms, month, recount.ignore_under, minute))
  }

  too_short_follows_the_rule(recount, records, month, subscriber, account)
}

// The option can only take minutes away, and only from the new calculation.
pub proof fn ignoring_outages_adds_nothing(
  plain: Recount,
  ignoring: Recount,
  records: Records,
  month: Span,
  scale: Map<Downtime, Int>,
  subscriber: Subscriber,
  was: Account,
  now: Account,
) {
  require plain.ignore_under is none
  require plain.accounts_for(records, month, subscriber, was)
  require ignoring.accounts_for(records, month, subscriber, now)
  claim now.new_minutes() <= was.new_minutes()
  claim now.old_minutes == was.old_minutes
  claim if plain.is_priced_by(scale) and ignoring.is_priced_by(scale) {
    ignoring.prices.old_credit(now) == plain.prices.old_credit(was)
  }

  no_minute_is_credited_twice(plain, records, month, subscriber, was)
  no_minute_is_credited_twice(ignoring, records, month, subscriber, now)
}

// The old minutes are the sum of the last row's main route's tickets. Both credits are the scale's,
// the new at the month's fee and the old at the last row's.
pub proof fn both_credits_follow_one_scale(
  recount: Recount,
  records: Records,
  month: Span,
  scale: Map<Downtime, Int>,
  subscriber: Subscriber,
  account: Account,
) {
  require recount.accounts_for(records, month, subscriber, account), recount.is_priced_by(scale)

  spec last = account.last_term()
  claim account.old_minutes
    == old_total(records.network, records.events.tickets, last.access.tower, month)
  claim scale.get(Downtime { minutes: account.new_minutes(), monthly_fee: account.month_fee })
    == recount.prices.new_credit(account)
  claim scale.get(Downtime { minutes: account.old_minutes, monthly_fee: last.monthly_fee })
    == recount.prices.old_credit(account)

  new_minutes_are_counted(recount, records, month, subscriber, account)
}

// The month's fee is each row's fee times its minutes in the month, rounded once. The name, and the
// fee and tower for the old credit, are the last row's.
pub proof fn fees_follow_the_rows(
  recount: Recount,
  records: Records,
  month: Span,
  subscriber: Subscriber,
  account: Account,
) {
  require recount.accounts_for(records, month, subscriber, account)
  claim is_rounded_share(account.month_fee, fee_minutes_in(subscriber.terms, month), month)
  claim any row in subscriber.terms {
    is_last_row(row, subscriber.terms, month) and is_alike(row, account.last_term())
  }

  cutting_keeps_the_fee(subscriber.terms, month)
  cutting_keeps_the_last_row(subscriber.terms, month)
}

spec fn fee_minutes_in(terms: [Term], month: Span) -> Int {
  terms.sum(term => {
    term.monthly_fee * max(min(term.span.end, month.end) - max(term.span.start, month.start), 0)
  })
}

// `row` is the latest in time of those with a minute in the month.
spec fn is_last_row(row: Term, terms: [Term], month: Span) -> Bool {
  counts_in(row, month) and every other in terms {
    if counts_in(other, month) { other.span.start <= row.span.start }
  }
}

spec fn is_alike(one: Term, other: Term) -> Bool {
  one.name == other.name and one.monthly_fee == other.monthly_fee and one.access == other.access
}

// However many rows someone has, their new credit is never more than their dearest plan's fee.
pub proof fn more_rows_never_multiply_the_fee(
  recount: Recount,
  records: Records,
  month: Span,
  subscriber: Subscriber,
  account: Account,
  highest: Shillings,
) {
  require recount.accounts_for(records, month, subscriber, account)
  require every term in subscriber.terms { term.monthly_fee <= highest }
  claim recount.prices.new_credit(account) <= account.month_fee <= highest

  fees_follow_the_rows(recount, records, month, subscriber, account)
  no_minute_is_charged_twice(subscriber.terms, month, highest)
}

// The minutes stay the same whatever Python answers. Only the shillings depend on it.
pub proof fn splitting_a_ticket_keeps_the_minutes_and_credit(
  before: Recount,
  after: Recount,
  whole: Records,
  split: Records,
  ticket: Ticket,
  first: Ticket,
  second: Ticket,
  month: Span,
  scale: Map<Downtime, Int>,
  subscriber: Subscriber,
  was: Account,
  now: Account,
) {
  require is_split(whole.events, split.events, ticket, first, second)
  require identical(whole.network, split.network), before.ignore_under == after.ignore_under
  require before.accounts_for(whole, month, subscriber, was)
  require after.accounts_for(split, month, subscriber, now)
  claim now.new_minutes() == was.new_minutes()
  claim if before.is_priced_by(scale) and after.is_priced_by(scale) {
    after.prices.new_credit(now) == before.prices.new_credit(was)
  }

  prove every term in subscriber.terms {
    every minute in month.start..month.end {
      service_at(split.network, split.events, term.access, minute)
        == service_at(whole.network, whole.events, term.access, minute)
    }
  } by {
    splitting_keeps_each_minute(
      whole.network, whole.events, split.events, ticket, first, second, term.access, month,
    )
  }

  more_downtime_earns_no_less(
    whole, subscriber.terms, split, subscriber.terms, month, after.ignore_under,
  )
  more_downtime_earns_no_less(
    split, subscriber.terms, whole, subscriber.terms, month, after.ignore_under,
  )
  one_fee_is_nearest(was.month_fee, now.month_fee, fee_minutes(was.terms), month)
  no_minute_is_credited_twice(before, whole, month, subscriber, was)
  no_minute_is_credited_twice(after, split, month, subscriber, now)

  // The same minutes at the same fee have the same price.
  if before.is_priced_by(scale) and after.is_priced_by(scale) {
    both_credits_follow_one_scale(before, whole, month, scale, subscriber, was)
    both_credits_follow_one_scale(after, split, month, scale, subscriber, now)
  }
}

// `split` has the same tickets as `whole`, in any order, but with `first` and `second` in place of
// `ticket`.
spec fn is_split(
  whole: Events,
  split: Events,
  ticket: Ticket,
  first: Ticket,
  second: Ticket,
) -> Bool {
  first.equipment == ticket.equipment == second.equipment
    and first.span.start == ticket.span.start
    and first.span.end == second.span.start
    and second.span.end == ticket.span.end
    and whole.tickets.has(ticket)
    and split.tickets.has(first)
    and split.tickets.has(second)
    and every each in whole.tickets { each == ticket or split.tickets.has(each) }
    and every each in split.tickets { each == first or each == second or whole.tickets.has(each) }
    and split.windows == whole.windows
}

pub proof fn splitting_a_row_keeps_both_credits(
  before: Recount,
  after: Recount,
  records_before: Records,
  records_after: Records,
  whole: Subscriber,
  split: Subscriber,
  at: Size,
  first: Term,
  second: Term,
  month: Span,
  scale: Map<Downtime, Int>,
  was: Account,
  now: Account,
) {
  require is_row_split(whole.terms, split.terms, at, first, second)
  require identical(records_before.network, records_after.network)
  require records_before.events == records_after.events, before.ignore_under == after.ignore_under
  require before.accounts_for(records_before, month, whole, was), before.is_priced_by(scale)
  require after.accounts_for(records_after, month, split, now), after.is_priced_by(scale)
  claim after.prices.old_credit(now) == before.prices.old_credit(was)
  claim after.prices.new_credit(now) == before.prices.new_credit(was)

  splitting_keeps_the_minutes(
    records_before, records_after, whole.terms, split.terms, at, first, second, month,
    after.ignore_under,
  )
  splitting_keeps_the_fee(whole.terms, split.terms, at, first, second, month)
  splitting_keeps_the_last_row(whole.terms, split.terms, at, first, second, month)

  // Both months' fees round the same total.
  fees_follow_the_rows(before, records_before, month, whole, was)
  fees_follow_the_rows(after, records_after, month, split, now)
  one_fee_is_nearest(was.month_fee, now.month_fee, fee_minutes_in(whole.terms, month), month)
  no_minute_is_credited_twice(before, records_before, month, whole, was)
  both_credits_follow_one_scale(before, records_before, month, scale, whole, was)
  no_minute_is_credited_twice(after, records_after, month, split, now)
  both_credits_follow_one_scale(after, records_after, month, scale, split, now)
}

// `split` has the rows of `whole`, but with `first` and `second` in place of the one at `at`.
spec fn is_row_split(whole: [Term], split: [Term], at: Size, first: Term, second: Term) -> Bool {
  at < whole.size
    and split == whole[..at] + [first, second] + whole[at + 1..]
    and is_alike(first, whole[at])
    and is_alike(second, whole[at])
    and first.span.start == whole[at].span.start
    and first.span.end == second.span.start
    and second.span.end == whole[at].span.end
}

// Reporting another failure never costs a subscriber minutes, whatever notices there are.
pub proof fn more_tickets_never_mean_fewer_minutes(
  before: Recount,
  after: Recount,
  fewer: Records,
  more: Records,
  month: Span,
  subscriber: Subscriber,
  was: Account,
  now: Account,
) {
  require every ticket in fewer.events.tickets { more.events.tickets.has(ticket) }
  require more.events.windows == fewer.events.windows, identical(more.network, fewer.network)
  require before.accounts_for(fewer, month, subscriber, was)
  require after.accounts_for(more, month, subscriber, now),
    before.ignore_under == after.ignore_under
  claim now.new_minutes() >= was.new_minutes()

  prove every minute in month.start..month.end {
    every term in subscriber.terms {
      if service_at(fewer.network, fewer.events, term.access, minute) == :down {
        service_at(fewer.network, more.events, term.access, minute) == :down
      }
    }
  } by {
    stays_down(fewer.network, fewer.events, more.events, term.access, minute)
  }

  more_downtime_earns_no_less(
    fewer, subscriber.terms, more, subscriber.terms, month, after.ignore_under,
  )
  new_minutes_are_counted(before, fewer, month, subscriber, was)
  new_minutes_are_counted(after, more, month, subscriber, now)
}
