import time
import ./events { Events, Ticket, Window }
import ./legacy { Legacy }
import ./records { Records }
import ./samples { access, sample_network, term, ticket, window }
import ./scale { ExampleScale }
import ./subscribers { Subscriber }

with Legacy = ExampleScale {}

// Returns the lines of one section of a subscriber's statement, without the dates or the padding.
fn lines_under(
  title: Str,
  towers: Access,
  tickets: [Ticket],
  windows: [Window] = [],
) -> List<Text> {
  lines_for_terms(title, [term(towers, 0, 50_000)], tickets, windows)
}

fn lines_for_terms(
  title: Str,
  terms: [Term],
  tickets: [Ticket],
  windows: [Window] = [],
) -> List<Text> {
  subscriber = Subscriber { id: "S", terms }
  given = Records {
    network: sample_network(),
    subscribers: [subscriber],
    events: Events { tickets, windows },
  }

  recount = Recount(given, time.YearMonth { year: 1970, month: 1 })
  var writer = Writer(given.network, recount), lines = List<Text>(), is_inside = false
  for line in writer.statement(given.network, recount, recount.accounts[0]).lines() {
    if not line.starts_with("    ") {
      is_inside = line.trim() == title
    } else if is_inside {
      lines.push(line.words().filter(word => word != "1970-01-01").join(" "))
    }
  }

  lines
}

test "a down line names the tickets behind a backup tower" {
  tickets = [ticket(:fibre, 10, 40), ticket(:microwave, 20, 30)]
  expect lines_under("Timeline", access(:hill, [:lake]), tickets) == [
    "00:10 to 00:20 10 min on backup T10",
    "00:20 to 00:30 10 min down T10, T20",
    "00:30 to 00:40 10 min on backup T10",
  ]

  expect lines_under("Tickets and notices", access(:hill, [:lake]), tickets) == [
    "T10 fibre 00:10 to 00:40 30 min main route",
    "T20 microwave 00:20 to 00:30 10 min backup path",
  ]
}

test "a down line leaves out a ticket that's on none of the subscriber's paths" {
  expect lines_under("Timeline", access(:hill), [
    ticket(:fibre, 10, 40),
    ticket(:microwave, 20, 30),
  ]) == ["00:10 to 00:40 30 min down T10"]
}

test "a line on backup names only the main route's tickets" {
  tickets = [ticket(:hill, 10, 40), ticket(:microwave, 20, 30)]
  expect lines_under("Timeline", access(:hill, [:lake]), tickets)
    == ["00:10 to 00:40 30 min on backup T10"]
}

test "only a maintenance line names a notice with no ticket, and only one that counts" {
  late = Window { ..window(:fibre, 6, 50), announced: 0 }
  windows = [window(:fibre, 5, 50), late, window(:microwave, 7, 50), window(:hill, 30, 50)]
  expect lines_under("Timeline", access(:hill), [ticket(:hill, 10, 40)], windows)
    == ["00:10 to 00:30 20 min down T10", "00:30 to 00:40 10 min maintenance T10, M5, M30"]
}

test "the service is listed unless one term covers the whole month" {
  expect lines_for_terms(
    "Service",
    [term(access(:hill), -9, 0), term(access(:lake), 0, 44_640)],
    [],
  ) == []
  expect lines_for_terms(
    "Service",
    [term(access(:hill), -9, 30), term(access(:lake), 40, 50_000, 20)],
    [],
  ) == ["00:00 to 00:30 hill KSh 1,000", "00:40 to 1970-01-31 24:00 lake KSh 20"]
}

test "a line ends where its term does, and what both lines name is listed once" {
  terms = [term(access(:hill), 15, 20), term(access(:hill), 20, 35)]
  (tickets, windows) = ([ticket(:hill, 10, 40)], [window(:hill, 5, 50)])
  expect lines_for_terms("Timeline", terms, tickets, windows)
    == ["00:15 to 00:20 5 min maintenance T10, M5", "00:20 to 00:35 15 min maintenance T10, M5"]
  expect lines_for_terms("Tickets and notices", terms, tickets, windows)
    == ["T10 hill 00:10 to 00:40 30 min main route", "M5 hill 00:05 to 00:50 45 min announced"]
}

test "a ticket is on the main route if it's so for any line that names it" {
  tickets = [ticket(:hill, 10, 40), ticket(:lake, 11, 40)]
  terms = [term(access(:hill, [:lake]), 0, 20), term(access(:lake, [:hill]), each(20, 40), 99)]
  expect lines_for_terms("Tickets and notices", terms, tickets) == [
    "T10 hill 00:10 to 00:40 30 min main route",
    "T11 lake 00:11 to 00:40 29 min {if terms[1].span.start == 20 { "main route" } else { "backup path" }}",
  ]
}

test "old minutes are explained even with no timeline line" {
  expect lines_for_terms("Credit", [term(access(:hill), 22_320, 50_000)], [ticket(:hill, 0, 60)])
    == [
      "Old calculation 60 min KSh 50",
      "Not in service at the time -60 min -50",
      "Month's fee of KSh 500 0",
      "New calculation 0 min KSh 0",
    ]
}
