// These tests run the real main, and the real Python module, on generated files.
import server/scenarios { CommandResult, run_command, write_file }
import ./main
import ./model { Customer, Event, Lead, Notice, Site, Slot, Switch, World, subscriber_id }
import ./model_output
import ./outages { Threshold }
import ./rows { File }
import ./runs/month { long_window_refusal, refusal }

// Returns the lines that the command prints for January 1970, without their padding.
fn printed(world: World, options: Str) -> List<Text> {
  ignoring = if world.ignore_under is some(minutes) { "--ignore-under {minutes}" } else { "" }
  result = run_command("in 1970-01 {options} {ignoring}")
  expect result.exit_code == 0 and result.stderr == ""
  result.stdout.lines().map(line => line.words().list().join(" "))
}

fn write_files(world: World) {
  for file in File.all { write_file("in/{file.name}.csv", world.csv(file)) }
}

fn check_against_model(drawn: World) {
  scenarios.run(main.main, autostart: false, () => {
    if drawn.notices.find_where(notice => notice.is_too_long()) is some(at) {
      write_files(drawn)
      expect run_command("in 1970-01") == long_window_refusal(line: at + 2)
    }

    world = drawn.corrected()
    write_files(world)
    served = world.served()
    explained = served.filter(at => model_output.has_statement(world, at))
    comparison = model_output.comparison(world, served)
    expect printed(world, "")
      == explained.flat_map(at => model_output.statement(world, at)) + comparison
    expect printed(world, "--summary") == comparison
    for at in 0..world.accounts.size {
      if served.has(at) {
        expect printed(world, "--subscriber {subscriber_id(at)}")
          == model_output.statement(world, at) + model_output.comparison(world, [at])
      } else {
        expect run_command("in 1970-01 --subscriber {subscriber_id(at)}")
          == refusal(1, "\"{subscriber_id(at)}\" had no service in 1970-01")
      }
    }

    if served.has(2) {
      expect printed(world, "--summary --subscriber {subscriber_id(2)}")
        == model_output.comparison(world, [2])
    }
  })
}

test "every line that's printed matches the model's" (world: World) with scenarios {
  check_against_model(world)
}

test "files without dates match the model" (world: World) with scenarios {
  check_against_model(World { ..world, switches: [] })
}

// Generated switches seldom fall on one subscriber during their outages, so here they all do.
test "a subscriber with many rows matches the model" (
  world: World,
  switches: [(Slot, Customer?); 6],
  tickets: [Event; 6],
) with scenarios {
  check_against_model(World {
    ..world,
    tickets: copy tickets[..],
    switches: switches.map(((slot, to)) => Switch { who: 2, slot, to }),
  })
}

// Generated outages are seldom short and cut by a row's end, so here tickets and rows begin at the
// times that are minutes apart.
test "short outages across rows match the model" (
  world: World,
  periods: [(Site?, Customer?, Bool); 5],
  threshold: Threshold,
) with scenarios {
  var tickets = List<Event>(), switches = List<Switch>()
  for at, (failed, to, has_switch) in periods {
    if failed is some(site) { tickets.push(Event { site, one: at + 3, other: at + 4 }) }
    if has_switch { switches.push(Switch { who: 2, slot: at + 3, to }) }
  }

  for ignore_under in [threshold, 1 + threshold % 8] {
    check_against_model(World { ..world, tickets, switches, ignore_under })
  }
}

// Generated tickets seldom follow one another on a notice's own site, so here they all do.
test "a notice is judged as the model judges it, by every ticket on its site" (
  spans: [(Slot, Slot); 3],
  window: (Slot, Slot),
  lead: Lead,
) with scenarios {
  check_against_model(World {
    main_choices: [0; 4],
    backups: [],
    accounts: [Customer { plan: :home, tower: :a, backup_towers: [] }; 5],
    tickets: spans.map(((one, other)) => Event { site: :a, one, other }),
    notices: [Notice { work: Event { site: :a, one: window.0, other: window.1 }, lead }],
  })
}

// Generated notices seldom cover several paths at once, so here each site draws a ticket and a
// notice for each of the month's first periods.
test "any mix of failures and notices on a subscriber's paths matches the model" (
  world: World,
  periods: [[(Bool, Lead?); 4]; 13],
) with scenarios {
  set_time_limit(120s)
  var tickets = List<Event>(), notices = List<Notice>()
  for at, sites in periods {
    for site in Site.all {
      (has_failed, notice) = sites[Int(site)]
      work = Event { site, one: at + 3, other: at + 4 }
      if has_failed { tickets.push(work) }
      if notice is some(lead) { notices.push(Notice { work, lead }) }
    }
  }

  check_against_model(World { ..world, tickets, notices })
}
