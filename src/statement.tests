import time
import ./events { Events, Ticket, Window }
import ./records { Records }
import ./samples { access, sample_network, term, ticket, window }
import ./subscribers { Subscriber }

// Returns the lines of one section of a subscriber's statement, without the dates or the padding.
fn lines_under(
  title: Str,
  towers: Access,
  tickets: [Ticket],
  windows: [Window] = [],
) -> List<Text> {
  subscriber = Subscriber { id: "S", terms: [term(towers, 0, 50_000)] }
  given = Records {
    network: sample_network(),
    subscribers: [subscriber],
    events: Events { tickets, windows },
  }

  recount = Recount(given, time.YearMonth { year: 1970, month: 1 })
  var writer = Writer(), lines = List<Text>(), is_inside = false
  for line in writer.statement(given.network, recount, recount.accounts[0]).lines() {
    if not line.starts_with("    ") {
      is_inside = line.trim() == title
    } else if is_inside {
      lines.push(line.words().filter(word => word != "1970-01-01").join(" "))
    }
  }

  lines
}

test "a down line names the tickets behind a backup tower" {
  tickets = [ticket(:fibre, 10, 40), ticket(:microwave, 20, 30)]
  expect lines_under("Timeline", access(:hill, [:lake]), tickets) == [
    "00:10 to 00:20 10 min on backup T10",
    "00:20 to 00:30 10 min down T10, T20",
    "00:30 to 00:40 10 min on backup T10",
  ]

  expect lines_under("Tickets and notices", access(:hill, [:lake]), tickets) == [
    "T10 fibre 00:10 to 00:40 30 min main route",
    "T20 microwave 00:20 to 00:30 10 min backup path",
  ]
}

test "a down line leaves out a ticket that's on none of the subscriber's paths" {
  expect lines_under("Timeline", access(:hill), [
    ticket(:fibre, 10, 40),
    ticket(:microwave, 20, 30),
  ]) == ["00:10 to 00:40 30 min down T10"]
}

test "a line on backup names only the main route's tickets" {
  tickets = [ticket(:hill, 10, 40), ticket(:microwave, 20, 30)]
  expect lines_under("Timeline", access(:hill, [:lake]), tickets)
    == ["00:10 to 00:40 30 min on backup T10"]
}

test "only a maintenance line names a notice with no ticket, and only one that counts" {
  late = Window { ..window(:fibre, 6, 50), announced: 0 }
  windows = [window(:fibre, 5, 50), late, window(:microwave, 7, 50), window(:hill, 30, 50)]
  expect lines_under("Timeline", access(:hill), [ticket(:hill, 10, 40)], windows)
    == ["00:10 to 00:30 20 min down T10", "00:30 to 00:40 10 min maintenance T10, M5, M30"]
}
