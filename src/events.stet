// Outage tickets and maintenance windows, and what they say about any one minute.
import ./clock { Minute, Span }

pub data Ticket { id: Text, equipment: Size, span: Span }

// A window takes nothing down by itself. It only excuses its equipment's tickets.
pub data Window { id: Text, equipment: Size, span: Span, announced: Minute }

pub data Events { tickets: List<Ticket>, windows: List<Window> }

pub fn Window.was_announced_in_time(self) -> Bool { @announced <= @span.start }

pub spec fn has_failed(events: Events, equipment: Int, minute: Int) -> Bool {
  any ticket in events.tickets {
    ticket.equipment == equipment and ticket.span.start <= minute < ticket.span.end
  }
}

pub spec fn is_excused(events: Events, equipment: Int, minute: Int) -> Bool {
  any window in events.windows {
    window.equipment == equipment
      and window.announced <= window.span.start <= minute < window.span.end
  }
}

// These two have a flag for each of `count` pieces of equipment.
pub spec fn failures(events: Events, count: Size, minute: Int) -> [Bool] {
  range_list(0, count).map(equipment => has_failed(events, equipment, minute))
}

pub spec fn unplanned_failures(events: Events, count: Size, minute: Int) -> [Bool] {
  range_list(0, count).map(equipment => {
    has_failed(events, equipment, minute) and not is_excused(events, equipment, minute)
  })
}

// The two records agree on which equipment had failed, and on which was excused.
pub spec fn agree(first: Events, first_minute: Int, second: Events, second_minute: Int) -> Bool {
  every equipment: Size {
    has_failed(first, equipment, first_minute) == has_failed(second, equipment, second_minute)
      and is_excused(first, equipment, first_minute) == is_excused(second, equipment, second_minute)
  }
}

pub data Failures { all: List<Bool>, unplanned: List<Bool> }

pub fn Events.failures_at(self, count: Size, minute: Minute) -> Failures {
  claim result.all == failures(self, count, minute)
  claim result.unplanned == unplanned_failures(self, count, minute)

  var all = List.filled(count, false)
  for ticket in @tickets {
    if ticket.span.has(minute) { all[ticket.equipment] = true }
  }

  var unplanned = all
  for window in @windows {
    if window.was_announced_in_time() and window.span.has(minute) {
      unplanned[window.equipment] = false
    }
  }

  Failures { all, unplanned }
}

// Returns the first minute after `now` in which something begins or ends, or else `limit`.
pub fn Events.next_change(self, now: Minute, limit: Minute) -> Minute {
  require now < limit
  claim now < result <= limit
  claim every minute in now..result { agree(self, minute, self, now) }

  var next = limit
  for at, ticket in @tickets {
    invariant every each in @tickets[..at] { has_no_edge(each.span, now, next) }

    next = next_edge(ticket.span, now, next)
  }

  for at, window in @windows {
    invariant every each in @windows[..at] { has_no_edge(each.span, now, next) }

    next = next_edge(window.span, now, next)
  }

  next
}

spec fn has_no_edge(span: Span, now: Int, next: Int) -> Bool {
  not now < span.start < next and not now < span.end < next
}

fn next_edge(span: Span, now: Minute, limit: Minute) -> Minute {
  if now < span.start {
    min(span.start, limit)
  } else if now < span.end {
    min(span.end, limit)
  } else {
    limit
  }
}

// Leaves out what has no minute in the span, since the files may go back for years.
pub fn Events.during(self, span: Span) -> Events {
  claim every minute in span.start..span.end { agree(result, minute, self, minute) }
  claim result.tickets == @tickets.filter(ticket => ticket.span.overlaps(span))

  Events {
    tickets: @tickets.filter(ticket => ticket.span.overlaps(span)),
    windows: @windows.filter(window => window.span.overlaps(span)),
  }
}
