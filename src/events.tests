const two_days = 48 * 60

fn ticket(start: Minute, end: Minute, equipment: Size = 1) -> Ticket {
  Ticket { id: "T", equipment, span: Span { start, end } }
}

// There's work on equipment 1 in the minutes 20 to 40.
fn sample(announced: Minute = -two_days, tickets: [Ticket] = [ticket(10, 30)]) -> Events {
  window = Window { id: "M", equipment: 1, span: Span { start: 20, end: 40 }, announced }
  Events { tickets, windows: [window] }
}

fn Events.current(self) -> Excerpt { @during(Span { start: 0, end: 100 }) }

fn flags(masks: [Mask], offset: Offset) -> List<Bool> { masks.map(each => each.has(offset)) }

test "a ticket covers its first minute, and not its last" {
  failed = sample().current().failures_from(2, 0).all
  expect flags(failed, each(10, 29)) == [false, true]
  expect flags(failed, each(9, 30)) == [false, false]
}

fn unplanned(announced: Minute, minute: Offset) -> List<Bool> {
  flags(sample(announced).current().failures_from(2, 0).unplanned, minute)
}

test "a window excuses a failure only if it was announced 48 hours before it began" {
  expect unplanned(20 - two_days, 25) == [false, false]
  expect unplanned(21 - two_days, 25) == [false, true]
  expect unplanned(20 - two_days, 19) == [false, true]
}

fn standing_after(tickets: [Ticket]) -> Standing {
  sample(-two_days, tickets).current().notices[0].standing
}

test standing_after {
  [ticket(-two_days, 21)]                           => :already_down
  [ticket(1 - two_days, 21)]                        => :counts
  [ticket(-two_days, 20), ticket(21, 40)]           => :counts
  [ticket(-9, 40), ticket(-9999, -9)]               => :already_down
  [ticket(-8, 40), ticket(-9999, -9)]               => :counts
  [ticket(-9999, 5), ticket(-9, -8), ticket(5, 40)] => :already_down
  [ticket(-9, 40), ticket(-9999, -9, equipment: 2)] => :counts
}

test "a notice that fails both tests is late" {
  expect sample(15).current().notices[0].standing == :late
}

expect [0, 10, 20, 30].map(now => sample().current().next_change(now, 35)) == [10, 20, 30, 35]

test "only what falls in a span is kept" {
  notices: List<Notice> = [Notice { window: sample().windows[0], standing: :counts }]
  expect sample().during(Span { start: 30, end: 50 }) == Excerpt { tickets: [], notices }
  expect sample().during(Span { start: 40, end: 50 }) == Excerpt { tickets: [], notices: [] }
}
