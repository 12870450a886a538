fn sample(announced: Minute) -> Events {
  Events {
    tickets: [Ticket { id: "T", equipment: 1, span: Span { start: 10, end: 30 } }],
    windows: [Window { id: "M", equipment: 1, span: Span { start: 20, end: 40 }, announced }],
  }
}

test "a ticket covers its first minute, and not its last" {
  expect sample(0).failures_at(2, each(10, 29)).all == [false, true]
  expect sample(0).failures_at(2, each(9, 30)).all == [false, false]
}

test "a window excuses a failure only if it was announced by the time that it began" {
  expect sample(20).failures_at(2, 25).unplanned == [false, false]
  expect sample(21).failures_at(2, 25).unplanned == [false, true]
  expect sample(20).failures_at(2, 19).unplanned == [false, true]
}

expect [0, 10, 20, 30].map(now => sample(0).next_change(now, 35)) == [10, 20, 30, 35]

test "only what falls in a span is kept" {
  expect sample(0).during(Span { start: 30, end: 50 }) == Events { ..sample(0), tickets: [] }
}
