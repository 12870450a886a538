// Compares the recount with the slow model, from the CSV text on.
import ./events { Events, Ticket }
import ./legacy { Legacy }
import ./model { Customer, Event, Figures, Site, Switch, World, credit }
import ./rows { File }
import ./samples { access, sample_network, term, ticket, window }
import ./scale { ExampleScale }
import ./steps { Step, fee_step, steps_of }

data Outcome { account: Account, timelines: List<Timeline>, old_credit: Int, new_credit: Int }

// Returns an outcome for each subscriber, in the order of the file.
fn recounted(ignore_under: Threshold?, contents: fn(File) -> Text) -> List<Outcome> {
  parsed = records.parse(contents)
  recount = Recount(parsed, time.YearMonth { year: 1970, month: 1 }, ignore_under)
  recount.accounts.map(account => Outcome {
    account,
    timelines: account.terms.map(each => copy recount.timeline(each.access)),
    old_credit: recount.prices.old_credit(account),
    new_credit: recount.prices.new_credit(account),
  })
}

test "each subscriber's minutes, reasons and credits match the model's" (drawn: World) {
  world = drawn.corrected()
  outcomes = recounted(world.ignore_under, file => world.csv(file))
  expect outcomes.size == world.served().size
  for at, who in world.served() {
    actual = outcomes[at].account
    changes = Map.of(actual.changes, change => (change.reason, change.minutes))
    expected = world.figures(who)
    expect Figures { old: actual.old_minutes, new: actual.new_minutes(), changes } == expected
    expect outcomes[at].old_credit == credit(world.last_row(who).customer.plan.fee, expected.old)
    expect outcomes[at].new_credit == credit(world.month_fee(who), expected.new)
  }
}

test "splitting a ticket at any minute leaves each new credit as it was" (
  drawn: World,
  ticket: Event,
  position: u16,
) {
  world = drawn.corrected()
  cut = clock.text(ticket.start() + position % (ticket.end() - ticket.start() + 1))
  halves = "X,{ticket.site.name},{clock.text(ticket.start())},{cut}\n"
    + "Y,{ticket.site.name},{cut},{clock.text(ticket.end())}"
  whole = recounted(world.ignore_under, file => {
    world.csv(file) + if file == :tickets { "\nX,{ticket.cells()}" } else { "" }
  })

  split = recounted(world.ignore_under, file => {
    world.csv(file) + if file == :tickets { "\n{halves}" } else { "" }
  })

  for at, before in whole {
    expect split[at].timelines == before.timelines
    expect split[at].new_credit == before.new_credit
  }
}

test "splitting a row at any minute leaves both credits as they were" (
  drawn: World,
  first: Switch,
  choice: u8,
  position: u16,
) {
  world = drawn.corrected()
  dated = World { ..world, switches: world.switches + [first] }
  var lines = dated.csv(:subscribers).lines().map(line => line.split(',').map(cell => copy cell))
  at = 1 + Int(choice) % (lines.size - 1)
  start = clock.parse(lines[at][5]) else -5000
  end = clock.parse(lines[at][6]) else 50_000
  cut = clock.text(start + 1 + position % (end - start - 1))
  var second_half = copy lines[at]
  lines[at][6] = cut
  second_half[5] = cut
  lines.push(second_half)

  whole = recounted(world.ignore_under, file => dated.csv(file))
  split = recounted(world.ignore_under, file => {
    if file == :subscribers {
      lines.map(cells => cells.join(",")).join("\n")
    } else {
      dated.csv(file)
    }
  })

  expect split.map(outcome => (outcome.old_credit, outcome.new_credit))
    == whole.map(outcome => (outcome.old_credit, outcome.new_credit))
}

test "ignoring short outages raises nobody's minutes, and leaves the old credits alone" (
  drawn: World,
  threshold: Threshold,
) {
  world = drawn.corrected()
  ignoring = recounted(threshold, file => world.csv(file))
  for at, plain in recounted(none, file => world.csv(file)) {
    expect ignoring[at].account.new_minutes() <= plain.account.new_minutes()
    expect ignoring[at].account.old_minutes == plain.account.old_minutes
    expect ignoring[at].old_credit == plain.old_credit
  }
}

// Generated tickets seldom fail enough at once to reach a second backup, so this tries them all.
test "every set of failures matches the model, however many backups there are" (
  main_choices: [u8; 4],
  has_backup: [[Bool; 5]; 4],
  accounts: [Customer; 5],
) {
  var backups = List<(Site, Site?)>()
  for site in Site.all {
    for at, is_linked in has_backup[Int(site)] {
      if is_linked {
        backups.push((site, if at < 4 { Site.all[at] } else { none }))
      }
    }
  }

  for set in 0..16 {
    failed = Site.all.filter(site => ((set >> Int(site)) & 1) == 1)
    tickets = failed.map(site => Event { site, one: 3, other: 4 })
    world = World { main_choices, backups, accounts, tickets, notices: [] }
    expect recounted(world.ignore_under, file => world.csv(file))
        .map(outcome => outcome.account.new_minutes())
      == accounts.map(account => if world.is_online(account, failed) { 0 } else { 60 })
  }
}

test "in any month, a ticket across midnight is shared with the month beside it" {
  (year, month) = (each(1969, 2027, 2028), each(1..=12))
  (next_year, next_month) = if month == 12 { (year + 1, 1) } else { (year, month + 1) }
  start = clock.parse("{year}-{month.zero_pad(2)}-01 00:00") else panic("a time")
  end = clock.parse("{next_year}-{next_month.zero_pad(2)}-01 00:00") else panic("a time")
  tickets: List<Ticket> = [
    ticket(:hill, start - 1, start + 20),
    ticket(:hill, end - 300, end + 4000),
  ]
  subscriber = Subscriber { id: "S", terms: [term(access(:hill), start - 9999, end + 9999)] }
  given = Records {
    network: sample_network(),
    subscribers: [subscriber],
    events: Events { tickets, windows: [] },
  }

  recount = Recount(given, time.YearMonth { year, month })
  expect recount.accounts[0].old_minutes == 4300 and recount.accounts[0].new_minutes() == 320
}

test "each term is judged by its own towers, and the old credit by the last one's"
    with Legacy = ExampleScale {} {
  terms = [
    term(access(:hill), -500, 1000, 4464),
    term(access(:lake), 2000, 22_320 + 2000, 2000),
    term(access(:hill), 50_000, 60_000, 9000),
  ]
  tickets: List<Ticket> = [ticket(:fibre, 900, 2100), ticket(:hill, 3000, 4000)]
  given = Records {
    network: sample_network(),
    subscribers: [
      Subscriber { id: "left", terms: [term(access(:hill), -9, 0)] },
      Subscriber { id: "moved", terms },
    ],
    events: Events { tickets: tickets + [ticket(:hill, 0, 200)], windows: [] },
  }

  recount = Recount(given, time.YearMonth { year: 1970, month: 1 })
  [account] = recount.accounts else panic("only one had service in the month")
  expect account.month_fee == 1100 and account.old_minutes == 1200 and account.new_minutes() == 300
  expect steps_of(recount.prices, account) == [
    Step { reason: :no_service, minutes: -1000, shillings: -300 },
    Step { reason: :other_tower, minutes: 200, shillings: 100 },
    Step { reason: :backup, minutes: -100, shillings: 0 },
  ]
  expect recount.prices.old_credit(account) == 400 and recount.prices.new_credit(account) == 110
  expect fee_step(recount.prices, account) == -90
}

// Returns one subscriber's new minutes in January 1970, ignoring outages under 5 minutes.
fn new_minutes(terms: [Term], tickets: [Ticket], windows: [events.Window] = []) -> Int {
  given = Records {
    network: sample_network(),
    subscribers: [Subscriber { id: "S", terms }],
    events: Events { tickets, windows },
  }

  Recount(given, time.YearMonth { year: 1970, month: 1 }, ignore_under: 5).accounts[0].new_minutes()
}

test "an outage is measured whole, whatever tickets and rows it's made of" {
  tickets = [ticket(:hill, 10, 12), ticket(:fibre, 12, 15), ticket(:hill, 20, 24)]
  expect new_minutes([term(access(:hill), 0, 44_640)], tickets) == 5

  cut = each(9..=25)
  terms = [term(access(:hill), 0, cut), term(access(:hill), cut, 44_640)]
  expect new_minutes(terms, tickets) == 5
}

test "an outage goes on through a move, but only if the new tower is down too" {
  terms = [term(access(:hill), 0, 13), term(access(:lake), 13, 99)]
  expect new_minutes(terms, [ticket(:hill, 10, 13), ticket(:lake, 0, 15)]) == 5
  expect new_minutes(terms, [ticket(:hill, 10, 99), ticket(:lake, 14, 18)]) == 0
}

test "a minute on a backup, under maintenance or out of service ends an outage" {
  whole = [term(access(:lake), 0, 44_640)]
  on_backup = [ticket(:fibre, 10, 19), ticket(:microwave, 10, 14), ticket(:microwave, 15, 19)]
  expect new_minutes(whole, on_backup) == 0

  failure = [ticket(:lake, 10, 19)]
  expect new_minutes(whole, failure) == 9
  expect new_minutes(whole, failure, [window(:lake, 14, 15)]) == 0
  expect new_minutes([term(access(:lake), 0, 14), term(access(:lake), 15, 99)], failure) == 0
}

test "another month's minutes don't lengthen an outage" {
  tickets = [ticket(:hill, -100, 4), ticket(:hill, 44_636, 50_000)]
  expect new_minutes([term(access(:hill), -999, 99_999)], tickets) == 0
}
