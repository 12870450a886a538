part of recount

// Each term adds the minutes of its span in which its own towers were down.
pub proof fn terms_add_up(
  recount: Recount,
  records: Records,
  month: Span,
  subscriber: Subscriber,
  account: Account,
) {
  require recount.accounts_for(records, month, subscriber, account)
  claim account.tally.down == account.terms.sum(term => {
    down_minutes(records.network, records.events, term.access, term.span.start, term.span.end)
  })

  prove every term in account.terms {
    minutes_during(stretches_of(recount.histories, term.access), :down, term.span)
      == down_minutes(records.network, records.events, term.access, term.span.start, term.span.end)
  } by {
    prove month.start <= term.span.start and term.span.end <= month.end
    promises.stretches_add_up_during(
      stretches_of(recount.histories, term.access),
      records.network,
      records.events,
      term.access,
      month.start,
      month.end,
      term.span,
    )
  }
}
