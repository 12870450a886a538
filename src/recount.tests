// Compares the recount with the slow model, from the CSV text on.
import ./model { Account, Event, Site, Tally, World, stamp }
import ./records { File }

data Outcome { history: History, old_credit: Int, new_credit: Int }

// Returns an outcome for each subscriber, in the order of the file.
fn recounted(contents: fn(File) -> Text) -> List<Outcome> {
  parsed = records.parse(contents)
  recount = Recount(parsed, time.YearMonth { year: 1970, month: 1 })
  parsed.subscribers.map(subscriber => {
    history = recount.history(subscriber)
    Outcome {
      history,
      old_credit: recount.credit(subscriber, history.old_minutes),
      new_credit: recount.credit(subscriber, history.new_minutes),
    }
  })
}

test "each subscriber's minutes, reasons and credits match the model's" (world: World) {
  outcomes = recounted(file => world.csv(file))
  for at, account in world.accounts {
    history = outcomes[at].history
    changes = Map.of(history.changes, change => (change.reason, change.minutes))
    expected = world.tally(account)
    expect Tally { old: history.old_minutes, new: history.new_minutes, changes } == expected
    expect outcomes[at].old_credit == account.credit(expected.old)
    expect outcomes[at].new_credit == account.credit(expected.new)
  }
}

test "splitting a ticket at any minute leaves each new credit as it was" (
  world: World,
  ticket: Event,
  position: u16,
) {
  cut = clock.text(ticket.start() * 60 + position % ((ticket.end() - ticket.start()) * 60 + 1))
  halves = "X,{ticket.site.name},{stamp(ticket.start())},{cut}\n"
    + "Y,{ticket.site.name},{cut},{stamp(ticket.end())}"
  whole = recounted(file => {
    world.csv(file) + if file == :tickets { "\nX,{ticket.cells()}" } else { "" }
  })

  split = recounted(file => {
    world.csv(file) + if file == :tickets { "\n{halves}" } else { "" }
  })

  for at, before in whole {
    expect split[at].history.timeline == before.history.timeline
    expect split[at].new_credit == before.new_credit
  }
}

// Generated tickets seldom fail enough at once to reach a second backup, so this tries them all.
test "every set of failures matches the model, however many backups there are" (
  main_choices: [u8; 4],
  has_backup: [[Bool; 5]; 4],
  accounts: [Account; 5],
) {
  var backups = List<(Site, Site?)>()
  for site in Site.all {
    for at, is_linked in has_backup[Int(site)] {
      if is_linked {
        backups.push((site, if at < 4 { Site.all[at] } else { none }))
      }
    }
  }

  for set in 0..16 {
    failed = Site.all.filter(site => ((set >> Int(site)) & 1) == 1)
    tickets = failed.map(site => Event { site, one: 1, other: 2 })
    world = World { main_choices, backups, accounts, tickets, notices: [] }
    expect recounted(file => world.csv(file)).map(outcome => outcome.history.new_minutes)
      == accounts.map(account => if world.is_online(account, failed) { 0 } else { 60 })
  }
}
