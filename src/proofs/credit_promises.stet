part of credit_promises

proof fn new_minutes_are_counted(
  recount: Recount,
  records: Records,
  month: Span,
  subscriber: Subscriber,
  account: Account,
) {
  require recount.accounts_for(records, month, subscriber, account)
  claim account.tally.down == credited_minutes(records, subscriber.terms, month)

  terms_add_up(recount, records, month, subscriber, account)
  terms_share_no_minute(records, subscriber.terms, month)
}

proof fn earlier_terms_have_ended(terms: [Term], at: Int) {
  require is_in_order(terms), 0 <= at < terms.size
  claim every term in terms[..at] { term.span.end <= terms[at].span.start }

  if at > 0 { earlier_terms_have_ended(terms, at - 1) }
}

proof fn terms_share_no_minute(records: Records, terms: [Term], month: Span) {
  require is_in_order(terms)
  claim credited_minutes(records, terms, month) == cut_to(terms, month).sum(term => {
    down_minutes(records.network, records.events, term.access, term.span.start, term.span.end)
  })

  if terms.last() is some(last) {
    spec earlier = terms[..terms.size - 1]
    terms_share_no_minute(records, earlier, month)

    // The last term's minutes haven't been counted yet.
    earlier_terms_have_ended(terms, terms.size - 1)
    one_more_term(records, earlier, last, month)
  }
}

proof fn cutting_one_more(earlier: [Term], last: Term, month: Span) {
  claim cut_to(earlier + [last], month)
    == if counts_in(last, month) {
      cut_to(earlier, month) + [Term { ..last, span: last.span.within(month) }]
    } else {
      cut_to(earlier, month)
    }
}

proof fn one_more_term(records: Records, earlier: [Term], last: Term, month: Span) {
  require every term in earlier { term.span.end <= last.span.start }

  spec inside = last.span.within(month)
  claim credited_minutes(records, earlier + [last], month)
    == credited_minutes(records, earlier, month)
      + down_minutes(records.network, records.events, last.access, inside.start, inside.end)

  range_list_join(month.start, inside.start, month.end)
  range_list_join(inside.start, inside.end, month.end)
  prove range_list(month.start, inside.start)
      .count(minute => is_credited(records, earlier + [last], minute))
    == range_list(month.start, inside.start).count(minute => is_credited(records, earlier, minute))
  prove range_list(inside.start, inside.end)
      .count(minute => is_credited(records, earlier + [last], minute))
    == down_minutes(records.network, records.events, last.access, inside.start, inside.end)
  prove range_list(inside.end, month.end)
      .count(minute => is_credited(records, earlier + [last], minute))
    == 0
  prove range_list(inside.start, month.end).count(minute => is_credited(records, earlier, minute))
    == 0
}

proof fn cutting_keeps_the_fee(terms: [Term], month: Span) {
  claim fee_minutes(cut_to(terms, month)) == fee_minutes_in(terms, month)

  if terms.last() is some(last) {
    spec earlier = terms[..terms.size - 1]
    cutting_keeps_the_fee(earlier, month)
    cutting_one_more(earlier, last, month)
    prove terms == earlier + [last]
  }
}

proof fn cutting_keeps_the_last_row(terms: [Term], month: Span) {
  require is_in_order(terms)
  claim if cut_to(terms, month).last() is some(cut) {
    any row in terms { is_last_row(row, terms, month) and is_alike(row, cut) }
  }

  if terms.last() is some(last) {
    spec earlier = terms[..terms.size - 1]
    cutting_keeps_the_last_row(earlier, month)
    earlier_terms_have_ended(terms, terms.size - 1)
  }
}

proof fn no_minute_is_charged_twice(terms: [Term], month: Span, highest: Shillings) {
  require is_in_order(terms), every term in terms { term.monthly_fee <= highest }

  spec end = if terms.last() is some(last) { last.span.within(month).end } else { month.start }
  claim fee_minutes_in(terms, month) <= highest * (end - month.start)

  if terms.last() is some(last) {
    spec earlier = terms[..terms.size - 1]
    no_minute_is_charged_twice(earlier, month, highest)
    spec inside = last.span.within(month)
    prove fee_minutes_in(earlier, month) <= highest * (inside.start - month.start)
  }
}

proof fn one_fee_is_nearest(one: Int, other: Int, total: Int, month: Span) {
  require is_rounded_share(one, total, month), is_rounded_share(other, total, month)
  claim one == other
}

proof fn splitting_keeps_the_minutes(
  before: Records,
  after: Records,
  whole: [Term],
  split: [Term],
  at: Size,
  first: Term,
  second: Term,
  month: Span,
) {
  require is_row_split(whole, split, at, first, second)
  require identical(before.network, after.network), before.events == after.events
  claim credited_minutes(after, split, month) == credited_minutes(before, whole, month)
}

proof fn splitting_keeps_the_fee(
  whole: [Term],
  split: [Term],
  at: Size,
  first: Term,
  second: Term,
  month: Span,
) {
  require is_row_split(whole, split, at, first, second)
  claim fee_minutes_in(split, month) == fee_minutes_in(whole, month)

  prove fee_minutes_in([first, second], month) == fee_minutes_in([whole[at]], month)
}

proof fn splitting_keeps_the_last_row(
  whole: [Term],
  split: [Term],
  at: Size,
  first: Term,
  second: Term,
  month: Span,
) {
  require is_row_split(whole, split, at, first, second)
  claim if cut_to(whole, month).last() is some(was) and cut_to(split, month).last() is some(now) {
    is_alike(was, now)
  }

  spec (earlier, later) = (whole[..at], whole[at + 1..])
  prove cut_to(whole, month) == cut_to(earlier + [whole[at]], month) + cut_to(later, month)
  prove cut_to(split, month) == cut_to(earlier + [first] + [second], month) + cut_to(later, month)
  cutting_one_more(earlier + [first], second, month)
}
