// Works out a month both ways, and prices both with the old scale.
part proofs/recount

import time
import ./account { Account, is_account_of, own_downtime, stretches_of, too_short_of }
import ./clock { Span }
import ./events { Excerpt }
import ./history { History, histories_of, is_history_of }
import ./legacy { Downtime, has_priced_by }
import ./network { Access }
import ./outages { Threshold, too_short_in, total_minutes }
import ./prices { Prices }
import ./records { Records }
import ./service { is_down }
import ./subscribers { Subscriber, Term }
import ./timeline { Timeline, describes, down_minutes, minutes_during }

pub type Recount {
  pub readonly month: time.YearMonth,
  pub readonly ignore_under: Threshold?,
  pub readonly events: Excerpt,
  pub readonly accounts: List<Account>,
  pub readonly prices: Prices,
  histories: Map<Access, History>,
}

pub fn Recount.new(
  records: Records,
  month: time.YearMonth,
  ignore_under: Threshold? = none,
) -> Recount {
  claim if succeeds {
    result.month == month
      and result.ignore_under == ignore_under
      and result.covers(records, clock.month_span(month))
  }

  // The old credits and the new come from the same scale, which is Python's.
  claim every scale: Map<Downtime, Int> {
    if succeeds and has_priced_by(scale) { result.is_priced_by(scale) }
  }

  span = clock.month_span(month)
  current = records.events.during(span)
  var accesses = Set<Access>()
  for subscriber in records.subscribers {
    for term in subscriber.terms {
      if term.span.overlaps(span) { accesses.add(term.access) }
    }
  }

  histories = histories_of(accesses.keys(), records, current, month, ignore_under)
  var accounts = List<Account>()
  for at, subscriber in records.subscribers {
    invariant accounts.size == served_in(records.subscribers[..at], span).size

    // Each subscriber so far who had service has their own account.
    invariant every done, each in served_in(records.subscribers[..at], span) {
      is_account_of(accounts[done], each, histories, span, ignore_under)
    }

    if subscriber.has_service_in(span) {
      accounts.push(Account(subscriber, histories, span, ignore_under))
    }
  }

  Recount { month, ignore_under, events: current, prices: Prices(accounts), accounts, histories }
}

// Returns the whole month's timeline for the towers of one of the accounts' terms.
pub fn Recount.timeline(self, access: Access) -> read Timeline {
  (@histories.get(access) else panic("a term in the month has these towers")).timeline
}

// Returns the account's outages that were too short to earn credit, in order of time.
pub fn Recount.too_short(self, account: Account) -> List<Span> {
  claim result == too_short_in(@downtime(account), @ignore_under)

  too_short_of(account.terms, @histories, @ignore_under)
}

// There's one account for each subscriber who had service in the month, in the records' order.
pub spec fn Recount.covers(self, records: Records, month: Span) -> Bool {
  served = served_in(records.subscribers, month)
  @accounts.size == served.size
    and every at, subscriber in served { @accounts_for(records, month, subscriber, @accounts[at]) }
}

// The account has this subscriber's terms, the figures for their towers, and both credits.
pub spec fn Recount.accounts_for(
  self,
  records: Records,
  month: Span,
  subscriber: Subscriber,
  account: Account,
) -> Bool {
  is_account_of(account, subscriber, @histories, month, @ignore_under)
    and @prices.has_credits(account)
    and every access, history in @histories { is_history_of(history, records, access, month) }
}

spec fn served_in(all: [Subscriber], month: Span) -> [Subscriber] {
  all.filter(subscriber => subscriber.has_service_in(month))
}

pub spec fn Recount.is_priced_by(self, scale: Map<Downtime, Int>) -> Bool { @prices.follows(scale) }

pub spec fn Recount.downtime(self, account: Account) -> [Span] {
  own_downtime(@histories, account.terms)
}
