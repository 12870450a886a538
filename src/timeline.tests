import ./samples { access, sample_network, ticket, window }
import ./search { timelines }

test "a tally has only the minutes inside its span" {
  tickets = [ticket(:fibre, 10, 40), ticket(:lake, 30, 60)]
  events = Events { tickets, windows: [window(:lake, 45, 60)] }
  line = timelines(sample_network(), events, [access(:lake)], Span { start: 0, end: 100 })[0]
  expect line.tally(Span { start: 0, end: 100 }) == Tally { backup: 20, down: 15, maintenance: 15 }
  expect line.tally(Span { start: 29, end: 47 }) == Tally { backup: 1, down: 15, maintenance: 2 }
  expect line.tally(Span { start: 60, end: 100 }) == Tally {}
}

test "downtime leaves out backups, maintenance and what's outside its span" {
  tickets = [ticket(:fibre, 10, 40), ticket(:lake, 30, 70)]
  events = Events { tickets, windows: [window(:lake, 45, 60)] }
  line = timelines(sample_network(), events, [access(:lake)], Span { start: 0, end: 100 })[0]
  expect line.downtime(Span { start: 0, end: 62 })
    == [Span { start: 30, end: 45 }, Span { start: 60, end: 62 }]
  expect line.downtime(Span { start: 45, end: 60 }) == []
}
