// Works out a month both ways, and prices both with the old scale.
import time
import ./clock
import ./events { Events }
import ./legacy { Downtime }
import ./network { Access }
import ./reasons { Change, Reason }
import ./records { Records, Subscriber }
import ./timeline { Timeline }

// What happened to everyone who has the same towers.
pub data History { timeline: Timeline, old_minutes: Int, new_minutes: Int, changes: List<Change> }

pub type Recount {
  pub readonly month: time.YearMonth,
  pub readonly events: Events,  // only those that fall in the month
  histories: Map<Access, History>,
  credits: Map<Downtime, Int>,
}
  // The changes account for the whole difference in minutes.
  claim every _, history in @histories { is_explained(history) }
  // No credit is negative, or more than the monthly fee.
  claim every downtime, credit in @credits { 0 <= credit <= downtime.monthly_fee }

spec fn is_explained(history: History) -> Bool {
  history.old_minutes + history.changes.sum(change => change.minutes) == history.new_minutes
}

pub fn Recount.new(records: Records, month: time.YearMonth) -> Recount {
  span = clock.month_span(month)
  current = records.events.during(span)
  accesses = Set.of(records.subscribers.map(subscriber => subscriber.access)).keys()
  towers = accesses.map(access => access.tower)
  old_minutes = legacy.old_minutes(records.network, records.events.tickets, towers, month)

  var histories = Map<Access, History>()
  for at, line in take timeline.timelines(records.network, records.events, accesses, span) {
    is_on_route = records.network.main_route(towers[at])
    tickets = current.tickets.filter(ticket => is_on_route[ticket.equipment])
    histories[accesses[at]] = History {
      old_minutes: old_minutes[at],
      new_minutes: line.minutes(:down),
      changes: reasons.explain(old_minutes[at], tickets, line, span),
      timeline: line,
    }
  }

  Recount { month, events: current, credits: price(records.subscribers, histories), histories }
}

// Prices the old minutes and the total after each change, the last of which is the new minutes.
fn price(subscribers: [Subscriber], histories: Map<Access, History>) -> Map<Downtime, Int> {
  claim if succeeds {
    every downtime, credit in result { 0 <= credit <= downtime.monthly_fee }
  }

  var needed = Set<Downtime>()
  for subscriber in subscribers {
    history = histories.get(subscriber.access) else panic("every access has a history")
    var minutes = history.old_minutes
    needed.add(Downtime { minutes, monthly_fee: subscriber.monthly_fee })
    for change in history.changes {
      minutes += change.minutes
      needed.add(Downtime { minutes, monthly_fee: subscriber.monthly_fee })
    }
  }

  downtimes = needed.keys()
  var credits = Map<Downtime, Int>()
  for at, credit in legacy.credits(downtimes) { credits[downtimes[at]] = credit }
  credits
}

pub fn Recount.history(self, subscriber: Subscriber) -> read History {
  @histories.get(subscriber.access) else panic("the subscriber is in the records")
}

pub fn Recount.old_credit(self, subscriber: Subscriber) -> Int {
  claim 0 <= result <= subscriber.monthly_fee

  @credit(subscriber, @history(subscriber).old_minutes)
}

pub fn Recount.new_credit(self, subscriber: Subscriber) -> Int {
  claim 0 <= result <= subscriber.monthly_fee

  @credit(subscriber, @history(subscriber).new_minutes)
}

// A change, and the shillings by which it moves one subscriber's credit.
pub data Step { reason: Reason, minutes: Int, shillings: Int }

// The scale has bands, so a step's shillings depend on the steps before it.
pub fn Recount.steps(self, subscriber: Subscriber) -> List<Step> {
  // The steps lead all the way from the old credit to the new.
  claim @old_credit(subscriber) + result.sum(step => step.shillings) == @new_credit(subscriber)
  claim result.map(step => Change { reason: step.reason, minutes: step.minutes })
    == @history(subscriber).changes

  history = @history(subscriber)
  var steps = List<Step>(), total = history.old_minutes, credit = @old_credit(subscriber)
  for at, change in history.changes {
    invariant total == history.old_minutes + history.changes[..at].sum(each => each.minutes)
    invariant credit == @credit(subscriber, total)
    invariant credit == @old_credit(subscriber) + steps.sum(step => step.shillings)
    invariant steps.map(step => Change { reason: step.reason, minutes: step.minutes })
      == history.changes[..at]

    total += change.minutes
    before = replace(edit credit, @credit(subscriber, total))
    steps.push(Step { reason: change.reason, minutes: change.minutes, shillings: credit - before })
  }

  steps
}

// `minutes` has to be the subscriber's old minutes, or the total after one of the changes.
fn Recount.credit(self, subscriber: Subscriber, minutes: Int) -> Int {
  @credits.get(Downtime { minutes, monthly_fee: subscriber.monthly_fee })
    else panic("each running total was priced")
}
