// Works out a month both ways, and prices both with the old scale.
part proofs/recount

import time
import ./account { Account, is_account_of, own_downtime, stretches_of, too_short_of }
import ./clock { Span }
import ./events { Excerpt }
import ./history { History, histories_of, is_history_of }
import ./legacy { Downtime, has_priced_by }
import ./network { Access }
import ./outages { Threshold, too_short_in, total_minutes }
import ./promises { down_minutes }
import ./reasons { Change, Reason }
import ./records { Records }
import ./subscribers { Subscriber, Term }
import ./timeline { Timeline, describes, minutes_during }

pub type Recount {
  pub readonly month: time.YearMonth,
  pub readonly ignore_under: Threshold?,
  pub readonly events: Excerpt,
  pub readonly accounts: List<Account>,
  histories: Map<Access, History>,
  credits: Map<Downtime, Int>,
}
  // No credit is negative, or more than the fee that it's for.
  claim every downtime, credit in @credits { 0 <= credit <= downtime.monthly_fee }

spec fn has_credits(credits: Map<Downtime, Int>, account: Account) -> Bool {
  monthly_fee = account.last_term().monthly_fee
  credits.has(Downtime { minutes: account.old_minutes, monthly_fee })
    and credits.has(Downtime { minutes: account.new_minutes(), monthly_fee: account.month_fee })
}

// The account has this subscriber's terms, the figures for their towers, and both credits.
pub spec fn Recount.accounts_for(
  self,
  records: Records,
  month: Span,
  subscriber: Subscriber,
  account: Account,
) -> Bool {
  is_account_of(account, subscriber, @histories, month, @ignore_under)
    and has_credits(@credits, account)
    and every access, history in @histories { is_history_of(history, records, access, month) }
}

spec fn served_in(all: [Subscriber], month: Span) -> [Subscriber] {
  all.filter(subscriber => subscriber.has_service_in(month))
}

// There's one account for each subscriber who had service in the month, in the records' order.
pub spec fn Recount.covers(self, records: Records, month: Span) -> Bool {
  served = served_in(records.subscribers, month)
  @accounts.size == served.size
    and every at, subscriber in served { @accounts_for(records, month, subscriber, @accounts[at]) }
}

pub spec fn Recount.is_priced_by(self, scale: Map<Downtime, Int>) -> Bool {
  every downtime, credit in @credits { scale.get(downtime) == credit }
}

pub fn Recount.new(
  records: Records,
  month: time.YearMonth,
  ignore_under: Threshold? = none,
) -> Recount {
  claim if succeeds {
    result.month == month
      and result.ignore_under == ignore_under
      and result.covers(records, clock.month_span(month))
  }

  // The old credits and the new come from the same scale, which is Python's.
  claim every scale: Map<Downtime, Int> {
    if succeeds and has_priced_by(scale) { result.is_priced_by(scale) }
  }

  span = clock.month_span(month)
  current = records.events.during(span)
  var accesses = Set<Access>()
  for subscriber in records.subscribers {
    for term in subscriber.terms {
      if term.span.overlaps(span) { accesses.add(term.access) }
    }
  }

  histories = histories_of(accesses.keys(), records, current, month, ignore_under)
  var accounts = List<Account>()
  for at, subscriber in records.subscribers {
    invariant accounts.size == served_in(records.subscribers[..at], span).size

    // Each subscriber so far who had service has their own account.
    invariant every done, each in served_in(records.subscribers[..at], span) {
      is_account_of(accounts[done], each, histories, span, ignore_under)
    }

    if subscriber.has_service_in(span) {
      accounts.push(Account(subscriber, histories, span, ignore_under))
    }
  }

  Recount { month, ignore_under, events: current, credits: price(accounts), accounts, histories }
}

// Prices the old minutes and the total after each change at the last term's fee, and the new
// minutes at the month's.
fn price(accounts: [Account]) -> Map<Downtime, Int> {
  claim if succeeds {
    every downtime, credit in result { 0 <= credit <= downtime.monthly_fee }
  }

  claim if succeeds {
    every account in accounts { has_credits(result, account) }
  }

  claim every scale: Map<Downtime, Int> {
    if succeeds and has_priced_by(scale) {
      every downtime, credit in result { scale.get(downtime) == credit }
    }
  }

  var needed = Set<Downtime>()
  for at, account in accounts {
    invariant every each in accounts[..at] {
      needed.has(Downtime { minutes: each.old_minutes, monthly_fee: each.last_term().monthly_fee })
        and needed.has(Downtime { minutes: each.new_minutes(), monthly_fee: each.month_fee })
    }

    monthly_fee = account.last_term().monthly_fee
    var minutes = account.old_minutes
    needed.add(Downtime { minutes, monthly_fee })
    needed.add(Downtime { minutes: account.new_minutes(), monthly_fee: account.month_fee })
    for change in account.changes {
      minutes += change.minutes
      needed.add(Downtime { minutes, monthly_fee })
    }
  }

  downtimes = needed.keys()
  var credits = Map<Downtime, Int>()
  for at, credit in legacy.credits(downtimes) { credits[downtimes[at]] = credit }
  credits
}

// Returns the whole month's timeline for the towers of one of the accounts' terms.
pub fn Recount.timeline(self, access: Access) -> read Timeline {
  (@histories.get(access) else panic("a term in the month has these towers")).timeline
}

pub spec fn Recount.downtime(self, account: Account) -> [Span] {
  own_downtime(@histories, account.terms)
}

// Returns the account's outages that were too short to earn credit, in order of time.
pub fn Recount.too_short(self, account: Account) -> List<Span> {
  claim result == too_short_in(@downtime(account), @ignore_under)

  too_short_of(account.terms, @histories, @ignore_under)
}

pub fn Recount.old_credit(self, account: Account) -> Int {
  claim 0 <= result <= account.last_term().monthly_fee

  @credit_at_last_fee(account, account.old_minutes)
}

pub fn Recount.new_credit(self, account: Account) -> Int {
  claim 0 <= result <= account.month_fee

  @credits.get(Downtime { minutes: account.new_minutes(), monthly_fee: account.month_fee })
    else panic("the new minutes were priced")
}

// A change, and the shillings by which it moves one subscriber's credit.
pub data Step { reason: Reason, minutes: Int, shillings: Int }

// The scale has bands, so a step's shillings depend on the steps before it.
pub fn Recount.steps(self, account: Account) -> List<Step> {
  // The steps lead all the way from the old credit to where `fee_step` begins.
  claim @old_credit(account) + result.sum(step => step.shillings)
    == @credit_at_last_fee(account, account.new_minutes())
  claim result.map(step => Change { reason: step.reason, minutes: step.minutes }) == account.changes

  // No step takes another's shillings: after each, the credit is the one for the minutes so far.
  claim every done in 0..=result.size { @adds_up(account, result[..done]) }

  var steps = List<Step>(), total = account.old_minutes, credit = @old_credit(account)
  for at, change in account.changes {
    invariant total == account.old_minutes + account.changes[..at].sum(each => each.minutes)
    invariant credit == @credit_at_last_fee(account, total)
    invariant credit == @old_credit(account) + steps.sum(step => step.shillings)
    invariant steps.map(step => Change { reason: step.reason, minutes: step.minutes })
      == account.changes[..at]

    total += change.minutes
    before = replace(edit credit, @credit_at_last_fee(account, total))
    steps.push(Step { reason: change.reason, minutes: change.minutes, shillings: credit - before })
  }

  steps
}

// Returns the shillings by which the month's fee moves the credit after all the other steps, if it
// isn't the fee that they're priced at.
pub fn Recount.fee_step(self, account: Account) -> Int? {
  claim (result is none) == (account.month_fee == account.last_term().monthly_fee)

  // It leaves nothing between the other steps and the new credit.
  claim @credit_at_last_fee(account, account.new_minutes()) + (result else 0)
    == @new_credit(account)

  rest = @new_credit(account) - @credit_at_last_fee(account, account.new_minutes())
  if account.month_fee == account.last_term().monthly_fee { none } else { rest }
}

spec fn Recount.adds_up(self, account: Account, steps: [Step]) -> Bool {
  minutes = account.old_minutes + steps.sum(step => step.minutes)
  Int.min_value() <= minutes <= Int.max_value()
    and @old_credit(account) + steps.sum(step => step.shillings)
      == @credit_at_last_fee(account, minutes)
}

// `minutes` has to be the account's old minutes, or the total after one of the changes.
fn Recount.credit_at_last_fee(self, account: Account, minutes: Int) -> Int {
  @credits.get(Downtime { minutes, monthly_fee: account.last_term().monthly_fee })
    else panic("each running total was priced")
}
