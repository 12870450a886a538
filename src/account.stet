// Puts one subscriber's month together from the histories of their towers.
import ./clock { Span }
import ./history { History, has_too_short_minutes }
import ./legacy { Shillings }
import ./network { Access }
import ./outages { Threshold, too_short_in, total_minutes }
import ./reasons { Change, LastRoute, are_reasons_for }
import ./service { Service }
import ./subscribers { Subscriber, Term, fee_minutes, is_rounded_share }
import ./timeline { Stretch, Tally, downtime_during, is_tally, minutes_during }

// One subscriber's month. The terms are cut to it, and are in order of time.
pub type Account {
  pub readonly id: Text,
  pub readonly terms: List<Term>,
  pub readonly is_whole_month: Bool,  // One term covers the month.
  pub readonly month_fee: Shillings,
  pub readonly old_minutes: Int,
  pub readonly tally: Tally,
  pub readonly too_short_minutes: Int,  // These are down, but in outages too short to earn credit.
  pub readonly changes: List<Change>,
}
  claim @terms.size > 0
  // The changes account for the whole difference in minutes.
  claim @old_minutes + @changes.sum(change => change.minutes) == @tally.down - @too_short_minutes

pub fn Account.last_term(self) -> read Term { @terms[@terms.size - 1] }

pub fn Account.new_minutes(self) -> Int { @tally.down - @too_short_minutes }

pub fn Account.has_interruptions(self) -> Bool { @tally.off_main_route() > 0 }

pub fn Account.new(
  subscriber: Subscriber,
  histories: Map<Access, History>,
  month: Span,
  ignore_under: Threshold?,
) -> Account {
  proved require every _, history in histories {
    is_tally(history.tally, history.timeline.stretches, month)
      and has_too_short_minutes(history, month, ignore_under)
  }

  claim is_account_of(result, subscriber, histories, month, ignore_under)

  terms = subscriber.terms_in(month)
  last = history_of(terms[terms.size - 1], histories)

  // Most subscribers have one term for the whole month. Its timeline may be long, and is the same
  // for everyone on those towers, so their accounts and statements don't go through it again.
  is_whole_month = terms.size == 1 and terms[0].span == month
  minutes = if is_whole_month {
    whole_month_minutes(last)
  } else {
    minutes_by_term(terms, histories, last, ignore_under)
  }

  prove are_minutes_of(minutes, terms, histories, last, ignore_under)
  failed = LastRoute {
    in_month: last.tally.off_main_route(),
    in_service: minutes.last_route_failed,
  }

  Account {
    id: subscriber.id,
    is_whole_month,
    month_fee: subscribers.month_fee(terms, month),
    terms,
    old_minutes: last.old_minutes,
    tally: minutes.own,
    too_short_minutes: minutes.too_short,
    changes: reasons.explain(last.tickets, failed, minutes.own, minutes.too_short),
  }
}

fn history_of(term: Term, histories: Map<Access, History>) -> read History {
  histories.get(term.access) else panic("every access has a history")
}

// A subscriber's minutes while they were in service.
data Minutes {
  own: Tally,  // Each term has its own towers'.
  too_short: Int,
  last_route_failed: Int,  // These are by the last term's main route, as the old minutes are.
}

fn whole_month_minutes(history: History) -> Minutes {
  Minutes {
    own: history.tally,
    too_short: history.too_short_minutes,
    last_route_failed: history.tally.off_main_route(),
  }
}

fn minutes_by_term(
  terms: [Term],
  histories: Map<Access, History>,
  last: History,
  ignore_under: Threshold?,
) -> Minutes {
  claim are_minutes_of(result, terms, histories, last, ignore_under)

  var own = Tally {}, last_route_failed = 0
  for at, term in terms {
    invariant every each in terms[..at] { histories.has(each.access) }
    invariant own.backup == own_minutes(histories, terms[..at], :backup)
    invariant own.maintenance == own_minutes(histories, terms[..at], :maintenance)
    invariant own.down == own_minutes(histories, terms[..at], :down)
    invariant last_route_failed == terms[..at].sum(each => failed_minutes(last, each.span))

    own.add(history_of(term, histories).timeline.tally(term.span))
    last_route_failed += last.timeline.tally(term.span).off_main_route()
  }

  too_short = too_short_of(terms, histories, ignore_under).sum(outage => outage.minutes())
  Minutes { own, too_short, last_route_failed }
}

// An outage may go on from one term into the next, so the terms are taken together.
pub fn too_short_of(
  terms: [Term],
  histories: Map<Access, History>,
  ignore_under: Threshold?,
) -> List<Span> {
  claim result == too_short_in(own_downtime(histories, terms), ignore_under)

  threshold = ignore_under else return []
  var downtime = List<Span>()
  for at, term in terms {
    invariant downtime == own_downtime(histories, terms[..at])

    downtime.append(history_of(term, histories).timeline.downtime(term.span))
  }

  outages.too_short(downtime, threshold)
}

pub spec fn is_account_of(
  account: Account,
  subscriber: Subscriber,
  histories: Map<Access, History>,
  month: Span,
  ignore_under: Threshold?,
) -> Bool {
  opaque
  account.id == subscriber.id
    and account.terms == subscribers.cut_to(subscriber.terms, month)
    and has_own_figures(account, histories, month)
    and account.too_short_minutes
      == total_minutes(too_short_in(own_downtime(histories, account.terms), ignore_under))
}

// The new minutes come from each term's own towers, and the old minutes from the last term's.
spec fn has_own_figures(account: Account, histories: Map<Access, History>, month: Span) -> Bool {
  terms = account.terms
  last = histories.get(account.last_term().access) else return false
  is_rounded_share(account.month_fee, fee_minutes(terms), month)
    and every term in terms { histories.has(term.access) }
    and account.old_minutes == last.old_minutes
    and account.tally.backup == own_minutes(histories, terms, :backup)
    and account.tally.maintenance == own_minutes(histories, terms, :maintenance)
    and account.tally.down == own_minutes(histories, terms, :down)
    and are_reasons_for(
      account.changes,
      last.tickets,
      failed_minutes(last, month),
      terms.sum(term => failed_minutes(last, term.span)),
      account.tally,
      account.too_short_minutes,
    )
}

spec fn are_minutes_of(
  minutes: Minutes,
  terms: [Term],
  histories: Map<Access, History>,
  last: History,
  ignore_under: Threshold?,
) -> Bool {
  every term in terms { histories.has(term.access) }
    and minutes.own.backup == own_minutes(histories, terms, :backup)
    and minutes.own.maintenance == own_minutes(histories, terms, :maintenance)
    and minutes.own.down == own_minutes(histories, terms, :down)
    and minutes.too_short
      == total_minutes(too_short_in(own_downtime(histories, terms), ignore_under))
    and minutes.last_route_failed == terms.sum(term => failed_minutes(last, term.span))
}

// The minutes of one kind, each term by the timeline of its own towers.
spec fn own_minutes(histories: Map<Access, History>, terms: [Term], service: Service) -> Int {
  terms.sum(term => minutes_during(stretches_of(histories, term.access), service, term.span))
}

pub spec fn own_downtime(histories: Map<Access, History>, terms: [Term]) -> [Span] {
  terms.flat_map(term => downtime_during(stretches_of(histories, term.access), term.span))
}

pub spec fn stretches_of(histories: Map<Access, History>, access: Access) -> [Stretch] {
  history = histories.get(access) else return []
  history.timeline.stretches
}

spec fn failed_minutes(history: History, span: Span) -> Int {
  minutes_during(history.timeline.stretches, :backup, span)
    + minutes_during(history.timeline.stretches, :maintenance, span)
    + minutes_during(history.timeline.stretches, :down, span)
}
