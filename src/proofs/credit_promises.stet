part of credit_promises

spec fn minutes_down(records: Records, terms: [Term], month: Span) -> Int {
  range_list(month.start, month.end).count(minute => is_down(records, terms, minute))
}

proof fn new_minutes_are_counted(
  recount: Recount,
  records: Records,
  month: Span,
  subscriber: Subscriber,
  account: Account,
) {
  require recount.accounts_for(records, month, subscriber, account)
  claim account.tally.down - account.too_short_minutes
    == credited_minutes(records, subscriber.terms, month, recount.ignore_under)
  claim account.tally.down == minutes_down(records, subscriber.terms, month)
  claim account.too_short_minutes >= 0

  terms_add_up(recount, records, month, subscriber, account)
  terms_share_no_minute(records, subscriber.terms, month)
  too_short_follows_the_rule(recount, records, month, subscriber, account)
  down_is_credited_or_too_short(
    records,
    subscriber.terms,
    month,
    recount.ignore_under,
    too_short_in(recount.downtime(account), recount.ignore_under),
    month.end,
  )
}

spec fn marks_the_uncredited(
  found: [Span],
  records: Records,
  terms: [Term],
  month: Span,
  ignore_under: Threshold?,
) -> Bool {
  every minute in month.start..month.end {
    covers(found, minute)
      == (is_down(records, terms, minute)
        and not is_credited(records, terms, month, ignore_under, minute))
  }
}

proof fn too_short_follows_the_rule(
  recount: Recount,
  records: Records,
  month: Span,
  subscriber: Subscriber,
  account: Account,
) {
  require recount.accounts_for(records, month, subscriber, account)

  spec found = too_short_in(recount.downtime(account), recount.ignore_under)
  claim marks_the_uncredited(found, records, subscriber.terms, month, recount.ignore_under)
  claim account.too_short_minutes
    == range_list(month.start, month.end).count(minute => covers(found, minute))

  downtime_follows_the_terms(recount, records, month, subscriber, account)
  if recount.ignore_under is some(threshold) {
    short_runs_go_uncredited(recount.downtime(account), records, subscriber.terms, month, threshold)
  }
}

proof fn short_runs_go_uncredited(
  downtime: [Span],
  records: Records,
  terms: [Term],
  month: Span,
  threshold: Threshold,
) {
  require outages.is_sorted(downtime)
  require every minute: Int {
    covers(downtime, minute)
      == (month.start <= minute < month.end and is_down(records, terms, minute))
  }

  spec found = too_short_in(downtime, threshold)
  claim marks_the_uncredited(found, records, terms, month, threshold)
  claim outages.total_minutes(found)
    == range_list(month.start, month.end).count(minute => covers(found, minute))

  outages.short_runs_are_too_short(downtime, threshold)
  prove every start: Int {
    covers_all(downtime, start, threshold) == is_down_for(records, terms, month, start, threshold)
  }

  prove every span in found { covers(found, span.start) and covers(found, span.end - 1) }
  outages.spans_add_up(found, month.start, month.end)
}

proof fn down_is_credited_or_too_short(
  records: Records,
  terms: [Term],
  month: Span,
  ignore_under: Threshold?,
  found: [Span],
  end: Int,
) {
  require marks_the_uncredited(found, records, terms, month, ignore_under), end <= month.end

  spec minutes = range_list(month.start, end)
  claim minutes.count(minute => is_down(records, terms, minute))
    == minutes.count(minute => is_credited(records, terms, month, ignore_under, minute))
      + minutes.count(minute => covers(found, minute))

  decreases end - month.start

  if end > month.start {
    down_is_credited_or_too_short(records, terms, month, ignore_under, found, end - 1)
  }
}

proof fn more_downtime_earns_no_less(
  before: Records,
  terms_before: [Term],
  after: Records,
  terms_after: [Term],
  month: Span,
  ignore_under: Threshold?,
) {
  require every minute in month.start..month.end {
    if is_down(before, terms_before, minute) { is_down(after, terms_after, minute) }
  }

  claim credited_minutes(before, terms_before, month, ignore_under)
    <= credited_minutes(after, terms_after, month, ignore_under)

  prove every minute in month.start..month.end {
    if is_credited(before, terms_before, month, ignore_under, minute) {
      is_credited(after, terms_after, month, ignore_under, minute)
    }
  }
}

proof fn a_long_run_is_counted(
  records: Records,
  terms: [Term],
  month: Span,
  ignore_under: Threshold?,
  outage: Span,
) {
  require month.start <= outage.start and outage.end <= month.end
  require if ignore_under is some(threshold) { outage.minutes() >= threshold }
  require every minute in outage.start..outage.end { is_down(records, terms, minute) }
  claim every minute in outage.start..outage.end {
    is_credited(records, terms, month, ignore_under, minute)
  }

  claim credited_minutes(records, terms, month, ignore_under) >= outage.minutes()

  if ignore_under is some(length) {
    prove every minute in outage.start..outage.end {
      is_credited(records, terms, month, ignore_under, minute)
    } by {
      prove is_down_for(records, terms, month, min(minute, outage.end - length), length)
    }
  }

  prove range_list(outage.start, outage.end)
      .count(minute => is_credited(records, terms, month, ignore_under, minute))
    == outage.minutes()
}

proof fn earlier_terms_have_ended(terms: [Term], at: Int) {
  require is_in_order(terms), 0 <= at < terms.size
  claim every term in terms[..at] { term.span.end <= terms[at].span.start }

  if at > 0 { earlier_terms_have_ended(terms, at - 1) }
}

proof fn terms_share_no_minute(records: Records, terms: [Term], month: Span) {
  require is_in_order(terms)
  claim minutes_down(records, terms, month) == cut_to(terms, month).sum(term => {
    down_minutes(records.network, records.events, term.access, term.span.start, term.span.end)
  })

  if terms.last() is some(last) {
    spec earlier = terms[..terms.size - 1]
    terms_share_no_minute(records, earlier, month)

    // The last term's minutes haven't been counted yet.
    earlier_terms_have_ended(terms, terms.size - 1)
    one_more_term(records, earlier, last, month)
  }
}

proof fn cutting_one_more(earlier: [Term], last: Term, month: Span) {
  claim cut_to(earlier + [last], month)
    == if counts_in(last, month) {
      cut_to(earlier, month) + [Term { ..last, span: last.span.within(month) }]
    } else {
      cut_to(earlier, month)
    }
}

proof fn one_more_term(records: Records, earlier: [Term], last: Term, month: Span) {
  require every term in earlier { term.span.end <= last.span.start }

  spec inside = last.span.within(month)
  claim minutes_down(records, earlier + [last], month)
    == minutes_down(records, earlier, month)
      + down_minutes(records.network, records.events, last.access, inside.start, inside.end)

  range_list_join(month.start, inside.start, month.end)
  range_list_join(inside.start, inside.end, month.end)
  prove range_list(month.start, inside.start)
      .count(minute => is_down(records, earlier + [last], minute))
    == range_list(month.start, inside.start).count(minute => is_down(records, earlier, minute))
  prove range_list(inside.start, inside.end)
      .count(minute => is_down(records, earlier + [last], minute))
    == down_minutes(records.network, records.events, last.access, inside.start, inside.end)
  prove range_list(inside.end, month.end)
      .count(minute => is_down(records, earlier + [last], minute))
    == 0
  prove range_list(inside.start, month.end).count(minute => is_down(records, earlier, minute)) == 0
}

proof fn cutting_keeps_the_fee(terms: [Term], month: Span) {
  claim fee_minutes(cut_to(terms, month)) == fee_minutes_in(terms, month)

  if terms.last() is some(last) {
    spec earlier = terms[..terms.size - 1]
    cutting_keeps_the_fee(earlier, month)
    cutting_one_more(earlier, last, month)
    prove terms == earlier + [last]
  }
}

proof fn cutting_keeps_the_last_row(terms: [Term], month: Span) {
  require is_in_order(terms)
  claim if cut_to(terms, month).last() is some(cut) {
    any row in terms { is_last_row(row, terms, month) and is_alike(row, cut) }
  }

  if terms.last() is some(last) {
    spec earlier = terms[..terms.size - 1]
    cutting_keeps_the_last_row(earlier, month)
    earlier_terms_have_ended(terms, terms.size - 1)
  }
}

proof fn no_minute_is_charged_twice(terms: [Term], month: Span, highest: Shillings) {
  require is_in_order(terms), every term in terms { term.monthly_fee <= highest }

  spec end = if terms.last() is some(last) { last.span.within(month).end } else { month.start }
  claim fee_minutes_in(terms, month) <= highest * (end - month.start)

  if terms.last() is some(last) {
    spec earlier = terms[..terms.size - 1]
    no_minute_is_charged_twice(earlier, month, highest)
    spec inside = last.span.within(month)
    prove fee_minutes_in(earlier, month) <= highest * (inside.start - month.start)
  }
}

proof fn one_fee_is_nearest(one: Int, other: Int, total: Int, month: Span) {
  require is_rounded_share(one, total, month), is_rounded_share(other, total, month)
  claim one == other
}

proof fn splitting_keeps_the_minutes(
  before: Records,
  after: Records,
  whole: [Term],
  split: [Term],
  at: Size,
  first: Term,
  second: Term,
  month: Span,
  ignore_under: Threshold?,
) {
  require is_row_split(whole, split, at, first, second)
  require identical(before.network, after.network), before.events == after.events
  claim credited_minutes(after, split, month, ignore_under)
    == credited_minutes(before, whole, month, ignore_under)

  more_downtime_earns_no_less(before, whole, after, split, month, ignore_under)
  more_downtime_earns_no_less(after, split, before, whole, month, ignore_under)
}

proof fn splitting_keeps_the_fee(
  whole: [Term],
  split: [Term],
  at: Size,
  first: Term,
  second: Term,
  month: Span,
) {
  require is_row_split(whole, split, at, first, second)
  claim fee_minutes_in(split, month) == fee_minutes_in(whole, month)

  prove fee_minutes_in([first, second], month) == fee_minutes_in([whole[at]], month)
}

proof fn splitting_keeps_the_last_row(
  whole: [Term],
  split: [Term],
  at: Size,
  first: Term,
  second: Term,
  month: Span,
) {
  require is_row_split(whole, split, at, first, second)
  claim if cut_to(whole, month).last() is some(was) and cut_to(split, month).last() is some(now) {
    is_alike(was, now)
  }

  spec (earlier, later) = (whole[..at], whole[at + 1..])
  prove cut_to(whole, month) == cut_to(earlier + [whole[at]], month) + cut_to(later, month)
  prove cut_to(split, month) == cut_to(earlier + [first] + [second], month) + cut_to(later, month)
  cutting_one_more(earlier + [first], second, month)
}
