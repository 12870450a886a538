part of recount

// The downtime that's searched for outages is each term's, by its own towers, in order of time.
pub proof fn downtime_follows_the_terms(
  recount: Recount,
  records: Records,
  month: Span,
  subscriber: Subscriber,
  account: Account,
) {
  require recount.accounts_for(records, month, subscriber, account)

  spec downtime = recount.downtime(account)
  claim account.too_short_minutes == total_minutes(too_short_in(downtime, recount.ignore_under))
  claim outages.is_sorted(downtime)
  claim every minute: Int {
    outages.covers(downtime, minute)
      == (month.start <= minute < month.end and is_down(records, subscriber.terms, minute))
  }

  downtime_of_terms(recount.histories, records, subscriber.terms, month)
}

proof fn downtime_of_terms(
  histories: Map<Access, History>,
  records: Records,
  terms: [Term],
  month: Span,
) {
  require subscribers.is_in_order(terms)
  require every term in subscribers.cut_to(terms, month) {
    describes(
      stretches_of(histories, term.access),
      records.network,
      records.events,
      term.access,
      month.start,
      month.end,
    )
  }

  spec downtime = own_downtime(histories, subscribers.cut_to(terms, month))
  claim outages.is_sorted(downtime)
  claim every minute: Int {
    outages.covers(downtime, minute)
      == (month.start <= minute < month.end and is_down(records, terms, minute))
  }

  claim if terms.last() is some(last) {
    every span in downtime { span.end <= last.span.end }
  }

  if terms.last() is some(last) {
    spec earlier = terms[..terms.size - 1]
    spec cut = subscribers.cut_to(earlier, month)
    if subscribers.counts_in(last, month) {
      spec inside = last.span.within(month)
      spec stretches = stretches_of(histories, last.access)
      prove subscribers.cut_to(terms, month) == cut + [Term { ..last, span: inside }]
      downtime_of_terms(histories, records, earlier, month)
      timeline.downtime_follows_the_rule(
        stretches, records.network, records.events, last.access, month.start, month.end, inside,
      )
    } else {
      prove subscribers.cut_to(terms, month) == cut
      downtime_of_terms(histories, records, earlier, month)
    }
  }
}

// Each term adds the minutes of its span in which its own towers were down.
pub proof fn terms_add_up(
  recount: Recount,
  records: Records,
  month: Span,
  subscriber: Subscriber,
  account: Account,
) {
  require recount.accounts_for(records, month, subscriber, account)
  claim account.tally.down == account.terms.sum(term => {
    down_minutes(records.network, records.events, term.access, term.span.start, term.span.end)
  })

  prove every term in account.terms {
    minutes_during(stretches_of(recount.histories, term.access), :down, term.span)
      == down_minutes(records.network, records.events, term.access, term.span.start, term.span.end)
  } by {
    prove month.start <= term.span.start and term.span.end <= month.end
    timeline.stretches_add_up_during(
      stretches_of(recount.histories, term.access),
      records.network,
      records.events,
      term.access,
      month.start,
      month.end,
      term.span,
    )
  }
}
