// Works out a month both ways, and prices both with the old scale.
part proofs/recount

import time
import ./clock { Span }
import ./events { Excerpt }
import ./history { History, has_too_short_minutes, histories_of, is_history_of }
import ./legacy { Downtime, Shillings, has_priced_by }
import ./network { Access }
import ./outages { Threshold, too_short_in, total_minutes }
import ./promises { down_minutes }
import ./reasons { Change, LastRoute, Reason, are_reasons_for }
import ./records { Records }
import ./service { Service }
import ./subscribers { Subscriber, Term, fee_minutes, is_rounded_share }
import ./timeline { Stretch, Tally, Timeline, describes, downtime_during, is_tally, minutes_during }

// One subscriber's month. The terms are cut to it, and are in order of time.
pub type Account {
  pub readonly id: Text,
  pub readonly terms: List<Term>,
  pub readonly month_fee: Shillings,
  pub readonly old_minutes: Int,
  pub readonly tally: Tally,
  pub readonly too_short_minutes: Int,  // These are down, but in outages too short to earn credit.
  pub readonly changes: List<Change>,
}
  claim @terms.size > 0
  // The changes account for the whole difference in minutes.
  claim @old_minutes + @changes.sum(change => change.minutes) == @tally.down - @too_short_minutes

pub fn Account.last_term(self) -> read Term { @terms[@terms.size - 1] }

pub fn Account.new_minutes(self) -> Int { @tally.down - @too_short_minutes }

pub fn Account.has_interruptions(self) -> Bool { @tally.off_main_route() > 0 }

pub type Recount {
  pub readonly month: time.YearMonth,
  pub readonly ignore_under: Threshold?,
  pub readonly events: Excerpt,
  pub readonly accounts: List<Account>,
  histories: Map<Access, History>,
  credits: Map<Downtime, Int>,
}
  // No credit is negative, or more than the fee that it's for.
  claim every downtime, credit in @credits { 0 <= credit <= downtime.monthly_fee }

// The minutes of one kind, each term by the timeline of its own towers.
spec fn own_minutes(histories: Map<Access, History>, terms: [Term], service: Service) -> Int {
  terms.sum(term => minutes_during(stretches_of(histories, term.access), service, term.span))
}

spec fn own_downtime(histories: Map<Access, History>, terms: [Term]) -> [Span] {
  terms.flat_map(term => downtime_during(stretches_of(histories, term.access), term.span))
}

spec fn stretches_of(histories: Map<Access, History>, access: Access) -> [Stretch] {
  history = histories.get(access) else return []
  history.timeline.stretches
}

spec fn failed_minutes(history: History, span: Span) -> Int {
  minutes_during(history.timeline.stretches, :backup, span)
    + minutes_during(history.timeline.stretches, :maintenance, span)
    + minutes_during(history.timeline.stretches, :down, span)
}

// The new minutes come from each term's own towers, and the old minutes from the last term's.
spec fn has_own_figures(account: Account, histories: Map<Access, History>, month: Span) -> Bool {
  terms = account.terms
  last = histories.get(account.last_term().access) else return false
  is_rounded_share(account.month_fee, fee_minutes(terms), month)
    and every term in terms { histories.has(term.access) }
    and account.old_minutes == last.old_minutes
    and account.tally.backup == own_minutes(histories, terms, :backup)
    and account.tally.maintenance == own_minutes(histories, terms, :maintenance)
    and account.tally.down == own_minutes(histories, terms, :down)
    and are_reasons_for(
      account.changes,
      last.tickets,
      failed_minutes(last, month),
      terms.sum(term => failed_minutes(last, term.span)),
      account.tally,
      account.too_short_minutes,
    )
}

spec fn is_account_of(
  account: Account,
  subscriber: Subscriber,
  histories: Map<Access, History>,
  month: Span,
  ignore_under: Threshold?,
) -> Bool {
  opaque
  account.id == subscriber.id
    and account.terms == subscribers.cut_to(subscriber.terms, month)
    and has_own_figures(account, histories, month)
    and account.too_short_minutes
      == total_minutes(too_short_in(own_downtime(histories, account.terms), ignore_under))
}

spec fn has_credits(credits: Map<Downtime, Int>, account: Account) -> Bool {
  monthly_fee = account.last_term().monthly_fee
  credits.has(Downtime { minutes: account.old_minutes, monthly_fee })
    and credits.has(Downtime { minutes: account.new_minutes(), monthly_fee: account.month_fee })
}

// The account has this subscriber's terms, the figures for their towers, and both credits.
pub spec fn Recount.accounts_for(
  self,
  records: Records,
  month: Span,
  subscriber: Subscriber,
  account: Account,
) -> Bool {
  is_account_of(account, subscriber, @histories, month, @ignore_under)
    and has_credits(@credits, account)
    and every access, history in @histories { is_history_of(history, records, access, month) }
}

spec fn served_in(all: [Subscriber], month: Span) -> [Subscriber] {
  all.filter(subscriber => subscriber.has_service_in(month))
}

// There's one account for each subscriber who had service in the month, in the records' order.
pub spec fn Recount.covers(self, records: Records, month: Span) -> Bool {
  served = served_in(records.subscribers, month)
  @accounts.size == served.size
    and every at, subscriber in served { @accounts_for(records, month, subscriber, @accounts[at]) }
}

pub spec fn Recount.is_priced_by(self, scale: Map<Downtime, Int>) -> Bool {
  every downtime, credit in @credits { scale.get(downtime) == credit }
}

pub fn Recount.new(
  records: Records,
  month: time.YearMonth,
  ignore_under: Threshold? = none,
) -> Recount {
  claim if succeeds {
    result.month == month
      and result.ignore_under == ignore_under
      and result.covers(records, clock.month_span(month))
  }

  // The old credits and the new come from the same scale, which is Python's.
  claim every scale: Map<Downtime, Int> {
    if succeeds and has_priced_by(scale) { result.is_priced_by(scale) }
  }

  span = clock.month_span(month)
  current = records.events.during(span)
  var accesses = Set<Access>()
  for subscriber in records.subscribers {
    for term in subscriber.terms {
      if term.span.overlaps(span) { accesses.add(term.access) }
    }
  }

  histories = histories_of(accesses.keys(), records, current, month, ignore_under)
  var accounts = List<Account>()
  for at, subscriber in records.subscribers {
    invariant accounts.size == served_in(records.subscribers[..at], span).size

    // Each subscriber so far who had service has their own account.
    invariant every done, each in served_in(records.subscribers[..at], span) {
      is_account_of(accounts[done], each, histories, span, ignore_under)
    }

    if subscriber.has_service_in(span) {
      accounts.push(account_of(subscriber, histories, span, ignore_under))
    }
  }

  Recount { month, ignore_under, events: current, credits: price(accounts), accounts, histories }
}

// An outage may go on from one term into the next, so the terms are taken together.
fn too_short_of(
  terms: [Term],
  histories: Map<Access, History>,
  ignore_under: Threshold?,
) -> List<Span> {
  claim result == too_short_in(own_downtime(histories, terms), ignore_under)

  threshold = ignore_under else return []
  downtime = terms.flat_map(term => {
    history = histories.get(term.access) else panic("every access has a history")
    history.timeline.downtime(term.span)
  })

  outages.too_short(downtime, threshold)
}

fn account_of(
  subscriber: Subscriber,
  histories: Map<Access, History>,
  month: Span,
  ignore_under: Threshold?,
) -> Account {
  proved require every _, history in histories {
    is_tally(history.tally, history.timeline.stretches, month)
      and has_too_short_minutes(history, month, ignore_under)
  }

  claim is_account_of(result, subscriber, histories, month, ignore_under)

  terms = subscriber.terms_in(month)
  last = histories.get(terms[terms.size - 1].access) else panic("every access has a history")
  var own = Tally {}, failed = LastRoute { in_month: last.tally.off_main_route(), in_service: 0 }
  for at, term in terms {
    invariant every each in terms[..at] { histories.has(each.access) }
    invariant own.backup == own_minutes(histories, terms[..at], :backup)
    invariant own.maintenance == own_minutes(histories, terms[..at], :maintenance)
    invariant own.down == own_minutes(histories, terms[..at], :down)
    invariant failed.in_service == terms[..at].sum(each => failed_minutes(last, each.span))
    invariant failed.in_month == failed_minutes(last, month)

    history = histories.get(term.access) else panic("every access has a history")
    own.add(history.tally_during(term.span, month))
    failed.in_service += last.tally_during(term.span, month).off_main_route()
  }

  too_short_minutes = if terms.size == 1 and terms[0].span == month {
    last.too_short_minutes
  } else {
    too_short_of(terms, histories, ignore_under).sum(outage => outage.minutes())
  }

  Account {
    id: subscriber.id,
    month_fee: subscribers.month_fee(terms, month),
    terms,
    old_minutes: last.old_minutes,
    tally: own,
    too_short_minutes,
    changes: reasons.explain(last.tickets, failed, own, too_short_minutes),
  }
}

// Prices the old minutes and the total after each change at the last term's fee, and the new
// minutes at the month's.
fn price(accounts: [Account]) -> Map<Downtime, Int> {
  claim if succeeds {
    every downtime, credit in result { 0 <= credit <= downtime.monthly_fee }
  }

  claim if succeeds {
    every account in accounts { has_credits(result, account) }
  }

  claim every scale: Map<Downtime, Int> {
    if succeeds and has_priced_by(scale) {
      every downtime, credit in result { scale.get(downtime) == credit }
    }
  }

  var needed = Set<Downtime>()
  for at, account in accounts {
    invariant every each in accounts[..at] {
      needed.has(Downtime { minutes: each.old_minutes, monthly_fee: each.last_term().monthly_fee })
        and needed.has(Downtime { minutes: each.new_minutes(), monthly_fee: each.month_fee })
    }

    monthly_fee = account.last_term().monthly_fee
    var minutes = account.old_minutes
    needed.add(Downtime { minutes, monthly_fee })
    needed.add(Downtime { minutes: account.new_minutes(), monthly_fee: account.month_fee })
    for change in account.changes {
      minutes += change.minutes
      needed.add(Downtime { minutes, monthly_fee })
    }
  }

  downtimes = needed.keys()
  var credits = Map<Downtime, Int>()
  for at, credit in legacy.credits(downtimes) { credits[downtimes[at]] = credit }
  credits
}

// Returns the whole month's timeline for the towers of one of the accounts' terms.
pub fn Recount.timeline(self, access: Access) -> read Timeline {
  (@histories.get(access) else panic("a term in the month has these towers")).timeline
}

pub spec fn Recount.downtime(self, account: Account) -> [Span] {
  own_downtime(@histories, account.terms)
}

// Returns the account's outages that were too short to earn credit, in order of time.
pub fn Recount.too_short(self, account: Account) -> List<Span> {
  claim result == too_short_in(@downtime(account), @ignore_under)

  too_short_of(account.terms, @histories, @ignore_under)
}

pub fn Recount.old_credit(self, account: Account) -> Int {
  claim 0 <= result <= account.last_term().monthly_fee

  @credit_at_last_fee(account, account.old_minutes)
}

pub fn Recount.new_credit(self, account: Account) -> Int {
  claim 0 <= result <= account.month_fee

  @credits.get(Downtime { minutes: account.new_minutes(), monthly_fee: account.month_fee })
    else panic("the new minutes were priced")
}

// A change, and the shillings by which it moves one subscriber's credit.
pub data Step { reason: Reason, minutes: Int, shillings: Int }

// The scale has bands, so a step's shillings depend on the steps before it.
pub fn Recount.steps(self, account: Account) -> List<Step> {
  // The steps lead all the way from the old credit to where `fee_step` begins.
  claim @old_credit(account) + result.sum(step => step.shillings)
    == @credit_at_last_fee(account, account.new_minutes())
  claim result.map(step => Change { reason: step.reason, minutes: step.minutes }) == account.changes

  // No step takes another's shillings: after each, the credit is the one for the minutes so far.
  claim every done in 0..=result.size { @adds_up(account, result[..done]) }

  var steps = List<Step>(), total = account.old_minutes, credit = @old_credit(account)
  for at, change in account.changes {
    invariant total == account.old_minutes + account.changes[..at].sum(each => each.minutes)
    invariant credit == @credit_at_last_fee(account, total)
    invariant credit == @old_credit(account) + steps.sum(step => step.shillings)
    invariant steps.map(step => Change { reason: step.reason, minutes: step.minutes })
      == account.changes[..at]

    total += change.minutes
    before = replace(edit credit, @credit_at_last_fee(account, total))
    steps.push(Step { reason: change.reason, minutes: change.minutes, shillings: credit - before })
  }

  steps
}

// Returns the shillings by which the month's fee moves the credit after all the other steps, if it
// isn't the fee that they're priced at.
pub fn Recount.fee_step(self, account: Account) -> Int? {
  claim (result is none) == (account.month_fee == account.last_term().monthly_fee)

  // It leaves nothing between the other steps and the new credit.
  claim @credit_at_last_fee(account, account.new_minutes()) + (result else 0)
    == @new_credit(account)

  rest = @new_credit(account) - @credit_at_last_fee(account, account.new_minutes())
  if account.month_fee == account.last_term().monthly_fee { none } else { rest }
}

spec fn Recount.adds_up(self, account: Account, steps: [Step]) -> Bool {
  minutes = account.old_minutes + steps.sum(step => step.minutes)
  Int.min_value() <= minutes <= Int.max_value()
    and @old_credit(account) + steps.sum(step => step.shillings)
      == @credit_at_last_fee(account, minutes)
}

// `minutes` has to be the account's old minutes, or the total after one of the changes.
fn Recount.credit_at_last_fee(self, account: Account, minutes: Int) -> Int {
  @credits.get(Downtime { minutes, monthly_fee: account.last_term().monthly_fee })
    else panic("each running total was priced")
}
