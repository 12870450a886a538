import ./events { Ticket, Window }
import ./samples { access, sample_network, ticket, window }

// Lists the stretches of a month that's 100 minutes long, apart from those on the main route.
fn interruptions(towers: Access, tickets: [Ticket], windows: [Window] = []) -> Text {
  all = timelines(sample_network(), Events { tickets, windows }, [towers], Span {
    start: 0,
    end: 100,
  })

  all[0].stretches
    .filter(stretch => stretch.service != :main_route)
    .map(stretch => "{stretch.service.name} {stretch.span.start}..{stretch.span.end}")
    .join(", ")
}

test "overlapping tower and backbone failures make one outage" {
  tickets = [ticket(:hill, 20, 50), ticket(:fibre, 10, 30), ticket(:hill, 20, 50)]
  expect interruptions(access(:hill), tickets) == "down 10..50"
}

test "adjoining tickets make one outage, and a minute between them makes two" {
  expect interruptions(access(:hill), [ticket(:hill, 10, 20), ticket(:hill, 20, 30)])
    == "down 10..30"
  expect interruptions(access(:hill), [ticket(:hill, 10, 20), ticket(:hill, 21, 30)])
    == "down 10..20, down 21..30"
}

test "a backup link keeps a subscriber connected until it fails too" {
  expect interruptions(access(:lake), [ticket(:fibre, 10, 40), ticket(:microwave, 30, 60)])
    == "backup 10..30, down 30..40"
}

test "a backup tower helps only while its own path is complete" {
  tickets = [ticket(:lake, 10, 40), ticket(:fibre, 30, 60)]
  expect interruptions(access(:lake, [:hill]), tickets)
    == "backup 10..30, down 30..40, backup 40..60"
}

test "work that overruns its window is credited from then on" {
  expect interruptions(access(:hill), [ticket(:hill, 10, 40)], [window(:hill, 0, 30)])
    == "maintenance 10..30, down 30..40"
}

test "work on one thing doesn't excuse the failure of another" {
  tickets = [ticket(:hill, 10, 40), ticket(:fibre, 20, 30)]
  expect interruptions(access(:hill), tickets, [window(:hill, 10, 40)])
    == "maintenance 10..20, down 20..30, maintenance 30..40"
}

test "work on one path doesn't excuse the failure of the other" {
  tickets = [ticket(:fibre, 10, 40), ticket(:microwave, 20, 30)]
  expect interruptions(access(:lake), tickets, [window(each(:fibre, :microwave), 20, 30)])
    == "backup 10..20, down 20..30, backup 30..40"
}

test "work on both paths excuses only the minutes in both windows" {
  tickets = [ticket(:fibre, 10, 40), ticket(:microwave, 20, 30)]
  windows = [window(:fibre, 10, 25), window(:microwave, 22, 30)]
  expect interruptions(access(:lake), tickets, windows)
    == "backup 10..20, down 20..22, maintenance 22..25, down 25..30, backup 30..40"
}

test "only minutes of the month count" {
  tickets = [ticket(:hill, -50, 5), ticket(:hill, 50, 50), ticket(:hill, 95, 200)]
  expect interruptions(access(:hill), tickets) == "down 0..5, down 95..100"
}

test "an outage is the same wherever it falls among the blocks that are searched" {
  (start, end) = (each(0, 1, 62, 63, 64, 65), each(66, 99, 100))
  expect interruptions(access(:hill), [ticket(:hill, start, end)]) == "down {start}..{end}"
  expect interruptions(access(:hill), [ticket(:hill, start - 9, start + 1)])
    == "down {max(start - 9, 0)}..{start + 1}"
}
