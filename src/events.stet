// Outage tickets and maintenance windows, and what they say about any one minute.
import ./clock { Minute, Span }
import ./mask { Mask, Offset }

const notice_period = 48 * 60
pub const longest_window = 14 * 24 * 60

pub data Ticket { id: Text, equipment: Size, span: Span }

// A window takes nothing down by itself. It only excuses its equipment's tickets.
pub data Window { id: Text, equipment: Size, span: Span, announced: Minute }
  where span.end - span.start <= longest_window

pub data Events { tickets: List<Ticket>, windows: List<Window> }

// A notice that doesn't count excuses nothing.
pub type Standing = counts | late | already_down
pub data Notice { window: Window, standing: Standing }

// The events of one month. Its notices are already judged, since that takes earlier tickets too.
pub data Excerpt { tickets: List<Ticket>, notices: List<Notice> }

pub spec fn has_failed(events: Events, equipment: Int, minute: Int) -> Bool {
  any ticket in events.tickets {
    ticket.equipment == equipment and ticket.span.start <= minute < ticket.span.end
  }
}

// The equipment worked in some minute from the announcement to the window's first, both included.
pub spec fn has_worked_since(events: Events, window: Window) -> Bool {
  any minute in window.announced..=window.span.start {
    not has_failed(events, window.equipment, minute)
  }
}

// This has its own 48 hours, so that the proof checks `notice_period`.
pub spec fn standing_of(events: Events, window: Window) -> Standing {
  if window.announced + 48 * 60 > window.span.start {
    :late
  } else if has_worked_since(events, window) {
    :counts
  } else {
    :already_down
  }
}

pub spec fn is_excused(events: Events, equipment: Int, minute: Int) -> Bool {
  any window in events.windows {
    window.equipment == equipment
      and window.span.start <= minute < window.span.end
      and standing_of(events, window) == :counts
  }
}

// These three have a flag for each of `count` pieces of equipment.
pub spec fn failures(events: Events, count: Size, minute: Int) -> [Bool] {
  range_list(0, count).map(equipment => has_failed(events, equipment, minute))
}

pub spec fn unplanned_failures(events: Events, count: Size, minute: Int) -> [Bool] {
  range_list(0, count).map(equipment => {
    has_failed(events, equipment, minute) and not is_excused(events, equipment, minute)
  })
}

// What would be down if all the work that counts took its equipment down, and nothing else failed.
pub spec fn planned_work(events: Events, count: Size, minute: Int) -> [Bool] {
  range_list(0, count).map(equipment => is_excused(events, equipment, minute))
}

// The two records agree on which equipment had failed, and on which was excused.
pub spec fn agree(first: Events, first_minute: Int, second: Events, second_minute: Int) -> Bool {
  every equipment: Size {
    has_failed(first, equipment, first_minute) == has_failed(second, equipment, second_minute)
      and is_excused(first, equipment, first_minute) == is_excused(second, equipment, second_minute)
  }
}

pub spec fn Excerpt.has_failed(self, equipment: Int, minute: Int) -> Bool {
  any ticket in @tickets {
    ticket.equipment == equipment and ticket.span.start <= minute < ticket.span.end
  }
}

pub spec fn Excerpt.is_excused(self, equipment: Int, minute: Int) -> Bool {
  any notice in @notices {
    notice.window.equipment == equipment
      and notice.window.span.start <= minute < notice.window.span.end
      and notice.standing == :counts
  }
}

// The excerpt says of the minute what the whole record does.
pub spec fn Excerpt.is_true_to(self, events: Events, minute: Int) -> Bool {
  every equipment: Size {
    @has_failed(equipment, minute) == has_failed(events, equipment, minute)
      and @is_excused(equipment, minute) == is_excused(events, equipment, minute)
  }
}

// These have a mask for each piece of equipment.
pub data Failures { all: List<Mask>, unplanned: List<Mask>, planned_work: List<Mask> }

// Covers the block that begins at `first`.
pub fn Excerpt.failures_from(self, count: Size, first: Minute) -> Failures {
  claim result.all.size == result.unplanned.size == result.planned_work.size == count
  claim every offset: Offset {
    every equipment in 0..count {
      result.all[equipment].has(offset) == @has_failed(equipment, first + offset)
        and result.planned_work[equipment].has(offset) == @is_excused(equipment, first + offset)
        and result.unplanned[equipment].has(offset)
          == (@has_failed(equipment, first + offset) and not @is_excused(equipment, first + offset))
    }
  }

  var all = List.filled(count, Mask.empty()), planned = List.filled(count, Mask.empty())
  for at, ticket in @tickets {
    invariant all.size == count and every equipment, minutes in all {
      every offset: Offset {
        minutes.has(offset) == any each in @tickets[..at] {
          each.equipment == equipment and each.span.start <= first + offset < each.span.end
        }
      }
    }

    all[ticket.equipment] = all[ticket.equipment].union(Mask.of(ticket.span, first))
  }

  for at, notice in @notices {
    invariant planned.size == count and every equipment, minutes in planned {
      every offset: Offset {
        minutes.has(offset) == any each in @notices[..at] {
          each.window.equipment == equipment
            and each.window.span.start <= first + offset < each.window.span.end
            and each.standing == :counts
        }
      }
    }

    Window { equipment, span, .. } = notice.window
    if notice.standing == :counts {
      planned[equipment] = planned[equipment].union(Mask.of(span, first))
    }
  }

  unplanned = List.filled_by(count, equipment => all[equipment].without(planned[equipment]))
  Failures { all, unplanned, planned_work: planned }
}

// Returns the first minute after `now` in which something begins or ends, or else `limit`.
pub fn Excerpt.next_change(self, now: Minute, limit: Minute) -> Minute {
  require now < limit
  claim now < result <= limit
  claim every minute in now..result {
    every equipment: Size {
      @has_failed(equipment, minute) == @has_failed(equipment, now)
        and @is_excused(equipment, minute) == @is_excused(equipment, now)
    }
  }

  var next = limit
  for at, ticket in @tickets {
    invariant every each in @tickets[..at] { has_no_edge(each.span, now, next) }

    next = next_edge(ticket.span, now, next)
  }

  for at, notice in @notices {
    invariant every each in @notices[..at] { has_no_edge(each.window.span, now, next) }

    next = next_edge(notice.window.span, now, next)
  }

  next
}

spec fn has_no_edge(span: Span, now: Int, next: Int) -> Bool {
  not now < span.start < next and not now < span.end < next
}

fn next_edge(span: Span, now: Minute, limit: Minute) -> Minute {
  if now < span.start {
    min(span.start, limit)
  } else if now < span.end {
    min(span.end, limit)
  } else {
    limit
  }
}

// Leaves out what has no minute in the span, since the files may go back for years.
pub fn Events.during(self, span: Span) -> Excerpt {
  claim every minute in span.start..span.end { result.is_true_to(self, minute) }
  claim result.tickets == @tickets.filter(ticket => ticket.span.overlaps(span))
  claim every notice in result.notices { notice.standing == standing_of(self, notice.window) }

  Excerpt {
    tickets: @tickets.filter(ticket => ticket.span.overlaps(span)),
    notices: @judge(@windows.filter(window => window.span.overlaps(span))),
  }
}

fn Events.judge(self, windows: [Window]) -> List<Notice> {
  claim result == windows.map(window => Notice { window, standing: standing_of(self, window) })

  earliest = windows.map(window => window.announced).min() else return []
  by_equipment = tickets_by_equipment(@tickets.filter(ticket => ticket.span.end > earliest))
  var notices = List<Notice>()
  for window in windows {
    tickets = by_equipment.get(window.equipment) else []
    standing: Standing = if window.span.start - window.announced < notice_period {
      :late
    } else if first_working_minute(tickets, window.announced) <= window.span.start {
      :counts
    } else {
      :already_down
    }

    prove standing == standing_of(self, window)
    notices.push(Notice { window, standing })
  }

  notices
}

spec fn is_in_order(tickets: [Ticket]) -> Bool {
  tickets.sorted((a, b) => a.span.start < b.span.start)
}

fn tickets_by_equipment(tickets: [Ticket]) -> Map<Size, List<Ticket>> {
  claim every ticket in tickets {
    result.get(ticket.equipment) is some(its) and its.has(ticket)
  }

  claim every equipment, its in result {
    is_in_order(its)
      and every ticket in its { ticket.equipment == equipment and tickets.has(ticket) }
  }

  var groups = tickets.group_by(ticket => ticket.equipment)
  for _, edit its in groups { its.sort_by_int(ticket => ticket.span.start) }
  groups
}

// Returns the first minute from `from` on that no ticket covers.
fn first_working_minute(tickets: [Ticket], from: Minute) -> Minute {
  proved require is_in_order(tickets)
  claim from <= result and every ticket in tickets { not ticket.span.has(result) }
  claim every minute in from..result {
    any ticket in tickets { ticket.span.start <= minute < ticket.span.end }
  }

  var first = from
  for ticket in tickets {
    if ticket.span.start > first { break }
    first = max(first, ticket.span.end)
  }

  first
}
