// Compares the recount with the slow model, from the CSV text on.
import ./events { Events }
import ./model { Account, Event, Site, Figures, World, stamp }
import ./records { File }
import ./samples { access, sample_network, ticket }

data Outcome { history: History, old_credit: Int, new_credit: Int }

// Returns an outcome for each subscriber, in the order of the file.
fn recounted(contents: fn(File) -> Text) -> List<Outcome> {
  parsed = records.parse(contents)
  recount = Recount(parsed, time.YearMonth { year: 1970, month: 1 })
  parsed.subscribers.map(subscriber => Outcome {
    history: recount.history(subscriber),
    old_credit: recount.old_credit(subscriber),
    new_credit: recount.new_credit(subscriber),
  })
}

test "each subscriber's minutes, reasons and credits match the model's" (world: World) {
  outcomes = recounted(file => world.csv(file))
  for at, account in world.accounts {
    history = outcomes[at].history
    changes = Map.of(history.changes, change => (change.reason, change.minutes))
    expected = world.figures(account)
    expect Figures { old: history.old_minutes, new: history.new_minutes, changes } == expected
    expect outcomes[at].old_credit == account.credit(expected.old)
    expect outcomes[at].new_credit == account.credit(expected.new)
  }
}

test "splitting a ticket at any minute leaves each new credit as it was" (
  world: World,
  ticket: Event,
  position: u16,
) {
  cut = clock.text(ticket.start() * 60 + position % ((ticket.end() - ticket.start()) * 60 + 1))
  halves = "X,{ticket.site.name},{stamp(ticket.start())},{cut}\n"
    + "Y,{ticket.site.name},{cut},{stamp(ticket.end())}"
  whole = recounted(file => {
    world.csv(file) + if file == :tickets { "\nX,{ticket.cells()}" } else { "" }
  })

  split = recounted(file => {
    world.csv(file) + if file == :tickets { "\n{halves}" } else { "" }
  })

  for at, before in whole {
    expect split[at].history.timeline == before.history.timeline
    expect split[at].new_credit == before.new_credit
  }
}

// Generated tickets seldom fail enough at once to reach a second backup, so this tries them all.
test "every set of failures matches the model, however many backups there are" (
  main_choices: [u8; 4],
  has_backup: [[Bool; 5]; 4],
  accounts: [Account; 5],
) {
  var backups = List<(Site, Site?)>()
  for site in Site.all {
    for at, is_linked in has_backup[Int(site)] {
      if is_linked {
        backups.push((site, if at < 4 { Site.all[at] } else { none }))
      }
    }
  }

  for set in 0..16 {
    failed = Site.all.filter(site => ((set >> Int(site)) & 1) == 1)
    tickets = failed.map(site => Event { site, one: 3, other: 4 })
    world = World { main_choices, backups, accounts, tickets, notices: [] }
    expect recounted(file => world.csv(file)).map(outcome => outcome.history.new_minutes)
      == accounts.map(account => if world.is_online(account, failed) { 0 } else { 60 })
  }
}

test "in any month, a ticket across midnight is shared with the month beside it" {
  (year, month) = (each(1969, 2027, 2028), each(1..=12))
  (next_year, next_month) = if month == 12 { (year + 1, 1) } else { (year, month + 1) }
  start = clock.parse("{year}-{month.zero_pad(2)}-01 00:00") else panic("a time")
  end = clock.parse("{next_year}-{next_month.zero_pad(2)}-01 00:00") else panic("a time")
  tickets: List<events.Ticket> = [
    ticket(:hill, start - 1, start + 20),
    ticket(:hill, end - 300, end + 4000),
  ]
  subscriber = Subscriber { id: "S", name: "", monthly_fee: 1000, access: access(:hill) }
  given = Records {
    network: sample_network(),
    subscribers: [subscriber],
    events: Events { tickets, windows: [] },
  }

  recount = Recount(given, time.YearMonth { year, month })
  history = recount.history(subscriber)
  expect history.old_minutes == 4300 and history.new_minutes == 320
}
