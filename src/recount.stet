// Works out a month both ways, and prices both with the old scale.
import time
import ./clock { Span }
import ./events { Excerpt, Ticket }
import ./legacy { Downtime, has_priced_by }
import ./network { Access, Network }
import ./reasons {
  Change, LastRoute, Reason, TicketMinutes, are_reasons_for, is_total_of, old_share,
}
import ./records { Records, Subscriber }
import ./timeline { Tally, Timeline, describes, is_tally, minutes_in }

// What happened to everyone who has the same towers.
pub data History {
  timeline: Timeline,
  tally: Tally,
  tickets: TicketMinutes,
  old_minutes: Int,
  new_minutes: Int,
  changes: List<Change>,
}

pub type Recount {
  pub readonly month: time.YearMonth,
  pub readonly events: Excerpt,
  histories: Map<Access, History>,
  credits: Map<Downtime, Int>,
}
  // The changes account for the whole difference in minutes.
  claim every _, history in @histories { is_explained(history) }
  // No credit is negative, or more than the monthly fee.
  claim every downtime, credit in @credits { 0 <= credit <= downtime.monthly_fee }

spec fn is_explained(history: History) -> Bool {
  history.old_minutes + history.changes.sum(change => change.minutes) == history.new_minutes
}

// The timeline is the one for these towers, and the new minutes are those that it has as down. The
// old minutes are from the main tower's route.
spec fn is_history_of(history: History, records: Records, access: Access, month: Span) -> Bool {
  describes(
    history.timeline.stretches, records.network, records.events, access, month.start, month.end,
  )
    and history.new_minutes == minutes_in(history.timeline.stretches, :down)
    and history.old_minutes
      == old_total(records.network, records.events.tickets, access.tower, month)
}

pub spec fn old_total(network: Network, tickets: [Ticket], tower: Size, month: Span) -> Int {
  tickets.sum(ticket => {
    if network.is_on_main_route(tower, ticket.equipment) { old_share(ticket, month) } else { 0 }
  })
}

// The changes come from the history's own timeline, and all the tickets on the tower's main route.
spec fn has_own_reasons(history: History, records: Records, tower: Size, month: Span) -> Bool {
  opaque
  tickets = on_main_route(records.network, records.events.tickets, tower)
  failed = history.tally.off_main_route()
  is_total_of(history.tickets, tickets, month)
    and is_tally(history.tally, history.timeline.stretches, month)
    and are_reasons_for(
      history.changes,
      history.tickets,
      LastRoute { in_month: failed, in_service: failed },
      history.tally,
    )
}

spec fn on_main_route(network: Network, tickets: [Ticket], tower: Size) -> [Ticket] {
  tickets.filter(ticket => network.is_on_main_route(tower, ticket.equipment))
}

// A ticket that has no minute in the month adds to none of its reasons.
proof fn current_tickets_are_enough(history: History, records: Records, tower: Size, month: Span) {
  spec current = records.events.tickets.filter(ticket => ticket.span.overlaps(month))
  spec tickets = on_main_route(records.network, current, tower)

  require is_total_of(history.tickets, tickets, month)

  claim is_total_of(
    history.tickets,
    on_main_route(records.network, records.events.tickets, tower),
    month,
  )
}

// Each subscriber has the history of their own towers, and a credit at their own fee for the old
// minutes and for the new.
pub spec fn Recount.covers(self, records: Records, month: Span) -> Bool {
  every subscriber in records.subscribers {
    @histories.get(subscriber.access) is some(history)
      and is_history_of(history, records, subscriber.access, month)
      and has_own_reasons(history, records, subscriber.access.tower, month)
      and has_credits(@credits, history, subscriber)
  }
}

spec fn has_credits(credits: Map<Downtime, Int>, history: History, subscriber: Subscriber) -> Bool {
  credits.has(Downtime { minutes: history.old_minutes, monthly_fee: subscriber.monthly_fee })
    and credits.has(Downtime { minutes: history.new_minutes, monthly_fee: subscriber.monthly_fee })
}

pub spec fn Recount.is_priced_by(self, scale: Map<Downtime, Int>) -> Bool {
  every downtime, credit in @credits { scale.get(downtime) == credit }
}

pub fn Recount.new(records: Records, month: time.YearMonth) -> Recount {
  claim if succeeds {
    result.month == month and result.covers(records, clock.month_span(month))
  }

  // The old credits and the new come from the same scale, which is Python's.
  claim every scale: Map<Downtime, Int> {
    if succeeds and has_priced_by(scale) { result.is_priced_by(scale) }
  }

  span = clock.month_span(month)
  current = records.events.during(span)
  accesses = Set.of(records.subscribers.map(subscriber => subscriber.access)).keys()
  towers = accesses.map(access => access.tower)
  old_minutes = legacy.old_minutes(records.network, records.events.tickets, towers, month)

  var histories = Map<Access, History>()
  for at, line in take timeline.timelines(records.network, records.events, accesses, span) {
    invariant every access, history in histories {
      is_history_of(history, records, access, span) and is_explained(history)
    }

    invariant every access, history in histories {
      has_own_reasons(history, records, access.tower, span)
    }

    is_on_route = records.network.main_route(towers[at])
    on_route = current.tickets.filter(ticket => is_on_route[ticket.equipment])
    tickets = reasons.ticket_minutes(old_minutes[at], on_route, span)
    tally = line.tally(span)
    failed = LastRoute { in_month: tally.off_main_route(), in_service: tally.off_main_route() }
    history = History {
      tally,
      tickets,
      old_minutes: old_minutes[at],
      new_minutes: tally.down,
      changes: reasons.explain(tickets, failed, tally),
      timeline: line,
    }

    proof current_tickets_are_enough(history, records, towers[at], span)
    histories[accesses[at]] = history
  }

  Recount { month, events: current, credits: price(records.subscribers, histories), histories }
}

// Prices the old minutes and the total after each change, the last of which is the new minutes.
fn price(subscribers: [Subscriber], histories: Map<Access, History>) -> Map<Downtime, Int> {
  proved require every _, history in histories { is_explained(history) }
  claim if succeeds {
    every downtime, credit in result { 0 <= credit <= downtime.monthly_fee }
  }

  claim if succeeds {
    every subscriber in subscribers {
      histories.get(subscriber.access) is some(history) and has_credits(result, history, subscriber)
    }
  }

  claim every scale: Map<Downtime, Int> {
    if succeeds and has_priced_by(scale) {
      every downtime, credit in result { scale.get(downtime) == credit }
    }
  }

  var needed = Set<Downtime>()
  for at, subscriber in subscribers {
    invariant every each in subscribers[..at] {
      histories.get(each.access) is some(its)
        and needed.has(Downtime { minutes: its.old_minutes, monthly_fee: each.monthly_fee })
        and needed.has(Downtime { minutes: its.new_minutes, monthly_fee: each.monthly_fee })
    }

    history = histories.get(subscriber.access) else panic("every access has a history")
    var minutes = history.old_minutes
    needed.add(Downtime { minutes, monthly_fee: subscriber.monthly_fee })
    spec needed_before = needed
    for done, change in history.changes {
      invariant minutes == history.old_minutes + history.changes[..done].sum(each => each.minutes)
      invariant needed.has(Downtime { minutes, monthly_fee: subscriber.monthly_fee })
      invariant every downtime in needed_before { needed.has(downtime) }

      minutes += change.minutes
      needed.add(Downtime { minutes, monthly_fee: subscriber.monthly_fee })
    }
  }

  downtimes = needed.keys()
  var credits = Map<Downtime, Int>()
  for at, credit in legacy.credits(downtimes) { credits[downtimes[at]] = credit }
  credits
}

pub fn Recount.history(self, subscriber: Subscriber) -> read History {
  @histories.get(subscriber.access) else panic("the subscriber is in the records")
}

pub fn Recount.old_credit(self, subscriber: Subscriber) -> Int {
  claim 0 <= result <= subscriber.monthly_fee

  @credit(subscriber, @history(subscriber).old_minutes)
}

pub fn Recount.new_credit(self, subscriber: Subscriber) -> Int {
  claim 0 <= result <= subscriber.monthly_fee

  @credit(subscriber, @history(subscriber).new_minutes)
}

// A change, and the shillings by which it moves one subscriber's credit.
pub data Step { reason: Reason, minutes: Int, shillings: Int }

// The scale has bands, so a step's shillings depend on the steps before it.
pub fn Recount.steps(self, subscriber: Subscriber) -> List<Step> {
  // The steps lead all the way from the old credit to the new.
  claim @old_credit(subscriber) + result.sum(step => step.shillings) == @new_credit(subscriber)
  claim result.map(step => Change { reason: step.reason, minutes: step.minutes })
    == @history(subscriber).changes

  // No step takes another's shillings: after each, the credit is the one for the minutes so far.
  claim every done in 0..=result.size { @adds_up(subscriber, result[..done]) }

  history = @history(subscriber)
  var steps = List<Step>(), total = history.old_minutes, credit = @old_credit(subscriber)
  for at, change in history.changes {
    invariant total == history.old_minutes + history.changes[..at].sum(each => each.minutes)
    invariant credit == @credit(subscriber, total)
    invariant credit == @old_credit(subscriber) + steps.sum(step => step.shillings)
    invariant steps.map(step => Change { reason: step.reason, minutes: step.minutes })
      == history.changes[..at]
    invariant total == history.old_minutes + steps.sum(step => step.minutes)
    invariant every done in 0..=steps.size { @adds_up(subscriber, steps[..done]) }

    total += change.minutes
    before = replace(edit credit, @credit(subscriber, total))
    steps.push(Step { reason: change.reason, minutes: change.minutes, shillings: credit - before })
  }

  steps
}

spec fn Recount.adds_up(self, subscriber: Subscriber, steps: [Step]) -> Bool {
  minutes = @history(subscriber).old_minutes + steps.sum(step => step.minutes)
  Int.min_value() <= minutes <= Int.max_value()
    and @old_credit(subscriber) + steps.sum(step => step.shillings) == @credit(subscriber, minutes)
}

// `minutes` has to be the subscriber's old minutes, or the total after one of the changes.
fn Recount.credit(self, subscriber: Subscriber, minutes: Int) -> Int {
  @credits.get(Downtime { minutes, monthly_fee: subscriber.monthly_fee })
    else panic("each running total was priced")
}
