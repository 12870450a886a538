// Lemmas that count a subscriber's minutes.
part of promises

spec fn minutes_down(records: Records, terms: [Term], month: Span) -> Int {
  range_list(month.start, month.end).count(minute => is_down(records, terms, minute))
}

proof fn new_minutes_are_counted(
  recount: Recount,
  records: Records,
  month: Span,
  subscriber: Subscriber,
  account: Account,
) {
  require recount.accounts_for(records, month, subscriber, account)
  claim account.tally.down - account.too_short_minutes
    == credited_minutes(records, subscriber.terms, month, recount.ignore_under)
  claim account.tally.down == minutes_down(records, subscriber.terms, month)
  claim account.too_short_minutes >= 0

  terms_add_up(recount, records, month, subscriber, account)
  terms_share_no_minute(records, subscriber.terms, month)
  too_short_follows_the_rule(recount, records, month, subscriber, account)
  down_is_credited_or_too_short(
    records,
    subscriber.terms,
    month,
    recount.ignore_under,
    too_short_in(recount.downtime(account), recount.ignore_under),
    month.end,
  )
}

spec fn marks_the_uncredited(
  found: [Span],
  records: Records,
  terms: [Term],
  month: Span,
  ignore_under: Threshold?,
) -> Bool {
  every minute in month.start..month.end {
    covers(found, minute)
      == (is_down(records, terms, minute)
        and not is_credited(records, terms, month, ignore_under, minute))
  }
}

proof fn too_short_follows_the_rule(
  recount: Recount,
  records: Records,
  month: Span,
  subscriber: Subscriber,
  account: Account,
) {
  require recount.accounts_for(records, month, subscriber, account)

  spec found = too_short_in(recount.downtime(account), recount.ignore_under)
  claim marks_the_uncredited(found, records, subscriber.terms, month, recount.ignore_under)
  claim account.too_short_minutes
    == range_list(month.start, month.end).count(minute => covers(found, minute))

  downtime_follows_the_terms(recount, records, month, subscriber, account)
  if recount.ignore_under is some(threshold) {
    short_runs_go_uncredited(recount.downtime(account), records, subscriber.terms, month, threshold)
  }
}

proof fn short_runs_go_uncredited(
  downtime: [Span],
  records: Records,
  terms: [Term],
  month: Span,
  threshold: Threshold,
) {
  require outages.is_sorted(downtime)
  require every minute: Int {
    covers(downtime, minute)
      == (month.start <= minute < month.end and is_down(records, terms, minute))
  }

  spec found = too_short_in(downtime, threshold)
  claim marks_the_uncredited(found, records, terms, month, threshold)
  claim outages.total_minutes(found)
    == range_list(month.start, month.end).count(minute => covers(found, minute))

  outages.short_runs_are_too_short(downtime, threshold)
  prove every start: Int {
    covers_all(downtime, start, threshold) == is_down_for(records, terms, month, start, threshold)
  }

  prove every span in found { covers(found, span.start) and covers(found, span.end - 1) }
  outages.spans_add_up(found, month.start, month.end)
}

proof fn down_is_credited_or_too_short(
  records: Records,
  terms: [Term],
  month: Span,
  ignore_under: Threshold?,
  found: [Span],
  end: Int,
) {
  require marks_the_uncredited(found, records, terms, month, ignore_under), end <= month.end

  spec minutes = range_list(month.start, end)
  claim minutes.count(minute => is_down(records, terms, minute))
    == minutes.count(minute => is_credited(records, terms, month, ignore_under, minute))
      + minutes.count(minute => covers(found, minute))

  decreases end - month.start

  if end > month.start {
    down_is_credited_or_too_short(records, terms, month, ignore_under, found, end - 1)
  }
}

proof fn more_downtime_earns_no_less(
  before: Records,
  terms_before: [Term],
  after: Records,
  terms_after: [Term],
  month: Span,
  ignore_under: Threshold?,
) {
  require every minute in month.start..month.end {
    if is_down(before, terms_before, minute) { is_down(after, terms_after, minute) }
  }

  claim credited_minutes(before, terms_before, month, ignore_under)
    <= credited_minutes(after, terms_after, month, ignore_under)

  prove every minute in month.start..month.end {
    if is_credited(before, terms_before, month, ignore_under, minute) {
      is_credited(after, terms_after, month, ignore_under, minute)
    }
  }
}

proof fn a_long_run_is_counted(
  records: Records,
  terms: [Term],
  month: Span,
  ignore_under: Threshold?,
  outage: Span,
) {
  require month.start <= outage.start and outage.end <= month.end
  require if ignore_under is some(threshold) { outage.minutes() >= threshold }
  require every minute in outage.start..outage.end { is_down(records, terms, minute) }
  claim every minute in outage.start..outage.end {
    is_credited(records, terms, month, ignore_under, minute)
  }

  claim credited_minutes(records, terms, month, ignore_under) >= outage.minutes()

  if ignore_under is some(length) {
    prove every minute in outage.start..outage.end {
      is_credited(records, terms, month, ignore_under, minute)
    } by {
      prove is_down_for(records, terms, month, min(minute, outage.end - length), length)
    }
  }

  prove range_list(outage.start, outage.end)
      .count(minute => is_credited(records, terms, month, ignore_under, minute))
    == outage.minutes()
}

proof fn earlier_terms_have_ended(terms: [Term], at: Int) {
  require is_in_order(terms), 0 <= at < terms.size
  claim every term in terms[..at] { term.span.end <= terms[at].span.start }

  if at > 0 { earlier_terms_have_ended(terms, at - 1) }
}

proof fn terms_share_no_minute(records: Records, terms: [Term], month: Span) {
  require is_in_order(terms)
  claim minutes_down(records, terms, month) == cut_to(terms, month).sum(term => {
    down_minutes(records.network, records.events, term.access, term.span.start, term.span.end)
  })

  if terms.last() is some(last) {
    spec earlier = terms[..terms.size - 1]
    terms_share_no_minute(records, earlier, month)

    // The last term's minutes haven't been counted yet.
    earlier_terms_have_ended(terms, terms.size - 1)
    one_more_term(records, earlier, last, month)
  }
}

proof fn one_more_term(records: Records, earlier: [Term], last: Term, month: Span) {
  require every term in earlier { term.span.end <= last.span.start }

  spec inside = last.span.within(month)
  claim minutes_down(records, earlier + [last], month)
    == minutes_down(records, earlier, month)
      + down_minutes(records.network, records.events, last.access, inside.start, inside.end)

  range_list_join(month.start, inside.start, month.end)
  range_list_join(inside.start, inside.end, month.end)
  prove range_list(month.start, inside.start)
      .count(minute => is_down(records, earlier + [last], minute))
    == range_list(month.start, inside.start).count(minute => is_down(records, earlier, minute))
  prove range_list(inside.start, inside.end)
      .count(minute => is_down(records, earlier + [last], minute))
    == down_minutes(records.network, records.events, last.access, inside.start, inside.end)
  prove range_list(inside.end, month.end)
      .count(minute => is_down(records, earlier + [last], minute))
    == 0
  prove range_list(inside.start, month.end).count(minute => is_down(records, earlier, minute)) == 0
}

proof fn splitting_keeps_the_minutes(
  before: Records,
  after: Records,
  whole: [Term],
  split: [Term],
  at: Size,
  first: Term,
  second: Term,
  month: Span,
  ignore_under: Threshold?,
) {
  require is_row_split(whole, split, at, first, second)
  require identical(before.network, after.network), before.events == after.events
  claim credited_minutes(after, split, month, ignore_under)
    == credited_minutes(before, whole, month, ignore_under)

  more_downtime_earns_no_less(before, whole, after, split, month, ignore_under)
  more_downtime_earns_no_less(after, split, before, whole, month, ignore_under)
}
