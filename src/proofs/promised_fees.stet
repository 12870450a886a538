// Lemmas on the month's fee and the last row.
part of promises

proof fn cutting_one_more(earlier: [Term], last: Term, month: Span) {
  claim cut_to(earlier + [last], month)
    == if counts_in(last, month) {
      cut_to(earlier, month) + [Term { ..last, span: last.span.within(month) }]
    } else {
      cut_to(earlier, month)
    }
}

proof fn cutting_keeps_the_fee(terms: [Term], month: Span) {
  claim fee_minutes(cut_to(terms, month)) == fee_minutes_in(terms, month)

  if terms.last() is some(last) {
    spec earlier = terms[..terms.size - 1]
    cutting_keeps_the_fee(earlier, month)
    cutting_one_more(earlier, last, month)
    prove terms == earlier + [last]
  }
}

proof fn cutting_keeps_the_last_row(terms: [Term], month: Span) {
  require is_in_order(terms)
  claim if cut_to(terms, month).last() is some(cut) {
    any row in terms { is_last_row(row, terms, month) and is_alike(row, cut) }
  }

  if terms.last() is some(last) {
    spec earlier = terms[..terms.size - 1]
    cutting_keeps_the_last_row(earlier, month)
    earlier_terms_have_ended(terms, terms.size - 1)
  }
}

proof fn no_minute_is_charged_twice(terms: [Term], month: Span, highest: Shillings) {
  require is_in_order(terms), every term in terms { term.monthly_fee <= highest }

  spec end = if terms.last() is some(last) { last.span.within(month).end } else { month.start }
  claim fee_minutes_in(terms, month) <= highest * (end - month.start)

  if terms.last() is some(last) {
    spec earlier = terms[..terms.size - 1]
    no_minute_is_charged_twice(earlier, month, highest)
    spec inside = last.span.within(month)
    prove fee_minutes_in(earlier, month) <= highest * (inside.start - month.start)
  }
}

proof fn one_fee_is_nearest(one: Int, other: Int, total: Int, month: Span) {
  require is_rounded_share(one, total, month), is_rounded_share(other, total, month)
  claim one == other
}

proof fn splitting_keeps_the_fee(
  whole: [Term],
  split: [Term],
  at: Size,
  first: Term,
  second: Term,
  month: Span,
) {
  require is_row_split(whole, split, at, first, second)
  claim fee_minutes_in(split, month) == fee_minutes_in(whole, month)

  prove fee_minutes_in([first, second], month) == fee_minutes_in([whole[at]], month)
}

proof fn splitting_keeps_the_last_row(
  whole: [Term],
  split: [Term],
  at: Size,
  first: Term,
  second: Term,
  month: Span,
) {
  require is_row_split(whole, split, at, first, second)
  claim if cut_to(whole, month).last() is some(was) and cut_to(split, month).last() is some(now) {
    is_alike(was, now)
  }

  spec (earlier, later) = (whole[..at], whole[at + 1..])
  prove cut_to(whole, month) == cut_to(earlier + [whole[at]], month) + cut_to(later, month)
  prove cut_to(split, month) == cut_to(earlier + [first] + [second], month) + cut_to(later, month)
  cutting_one_more(earlier + [first], second, month)
}
