// These tests run the real main, and the real Python module, on sample/ and on generated files.
import server/scenarios { CommandResult, run_command, write_file }
import ./legacy { Legacy }
import ./model { World, subscriber_id }
import ./model_output

const sample = embed "../sample/"

fn with_sample(scene: fn()) {
  scenarios.run(main, autostart: false, () => {
    for (name, contents) in sample { write_file("in/{name}", contents) }
    scene()
  })
}

fn refusal(exit_code: u8, message: Str) -> CommandResult {
  CommandResult { exit_code, stderr: "outage-credits: {message}\n" }
}

test "the old and the new credits are compared" with scenarios {
  expected = """
    Outage credits for November 2026, in KSh
    Subscriber  Name                Fee  Old min  New min  Old credit  New credit  Difference
    S-101       Amina Wanjiru     2,999      440      230         300         150        -150
    S-102       Otieno Hardware   6,500      450       90         650         325        -325
    S-103       Karen Clinic     12,000       45        0           0           0           0
    S-104       Juma Mwangi       2,000       45      345           0         200        +200
    S-105       Faith Chebet      2,999        0        0           0           0           0
    Total                                                         950         675        -275

    """
  with_sample(() => {
    expect run_command("in 2026-11 --summary") == CommandResult { stdout: expected }
  })
}

test "the largest fees add up exactly" with scenarios {
  with_sample(() => {
    row = ",,9223372036854775807,ruiru-tower,\n"
    write_file(
      "in/subscribers.csv",
      "subscriber,name,monthly_fee,tower,backup_towers\nA{row}B{row}",
    )
    write_file(
      "in/tickets.csv",
      "ticket,equipment,start,end\nT,ruiru-tower,0001-01-01 00:00,9999-12-31 23:59",
    )
    expect run_command("in 9999-12").stdout.ends_with(" +18,446,744,073,709,551,614\n")
  })
}

test "bad input prints no credits" with scenarios {
  with_sample(() => {
    expect run_command("in November").exit_code == 2
    expect run_command("out 2026-11") == refusal(2, `"out/network.csv": no such file or folder`)
    write_file("in/tickets.csv", "ticket,equipment,start,end\nT,ruiru,,\n")
    expect run_command("in 2026-11")
      == refusal(1, `tickets.csv, line 2: "ruiru" isn't equipment in network.csv`)
  })
}

const sample_output: [u8] = embed "../test/sample.out"

test "each subscriber with an interruption gets a timeline and an explanation" with scenarios {
  with_sample(() => {
    result = run_command("in 2026-11")
    expect result.exit_code == 0 and result.stdout.bytes == sample_output
  })
}

test "one subscriber can be looked up, even with no outages" with scenarios {
  with_sample(() => {
    shown = run_command("in 2026-11 --subscriber S-105").stdout
    expect shown.starts_with(
      "S-105 Faith Chebet, KSh 2,999 a month\n  No outages\n\nOutage credits"
    )
    expect not shown.contains("S-101")
    expect run_command("in 2026-11 --subscriber S-9")
      == refusal(1, `"S-9" isn't in subscribers.csv`)
  })
}

test "a subscriber is looked up by their whole id, in its own case" with scenarios {
  with_sample(() => {
    id = each("S-10", "101", "S-1011", "s-101")
    expect run_command("in 2026-11 --subscriber {id}")
      == refusal(1, "\"{id}\" isn't in subscribers.csv")
  })
}

test "an id that begins another doesn't bring the other up" with scenarios {
  with_sample(() => {
    header = "subscriber,name,monthly_fee,tower,backup_towers"
    write_file("in/subscribers.csv", "{header}\nS-101,,1,ruiru-tower,\nS-10,,1,ruiru-tower,\n")
    shown = run_command("in 2026-11 --subscriber S-10").stdout
    expect shown.starts_with("S-10, KSh 1 a month") and not shown.contains("S-101")
  })
}

test "one wrong row stops the run, even from another month or another subscriber" with scenarios {
  with_sample(() => {
    write_file(
      "in/tickets.csv",
      "ticket,equipment,start,end\nT,ruiru-tower,2019-05-02 10:00,2019-05-01 10:00\n",
    )
    expect run_command("in 2026-11 {each("", "--summary", "--subscriber S-105")}")
      == refusal(1, "tickets.csv, line 2: end is before start")
  })
}

test "a row that's pasted again with a zero-width space isn't credited again" with scenarios {
  with_sample(() => {
    header = "subscriber,name,monthly_fee,tower,backup_towers"
    row = "S-101,Amina Wanjiru,2999,ruiru-tower,"
    write_file("in/subscribers.csv", "{header}\n{row}\n\u{200b}{row}\n")
    result = run_command("in 2026-11 --summary")
    expect result.stdout == "" and result.exit_code == 1
    expect result.stderr.starts_with("outage-credits: subscribers.csv, line 3: ")
    expect result.stderr.ends_with("S-101\" is listed twice\n")
  })
}

test "the comparison is headed by the month that was asked for" with scenarios {
  names = "January February March April May June July August September October November December"
  month = each(1..=12)
  with_sample(() => {
    expect run_command("in 2027-{month.zero_pad(2)}").stdout.lines()[0]
      == "Outage credits for {names.words().list()[month - 1]} 2027, in KSh"
  })
}

test "a wrong answer from Python prints no credits" with scenarios {
  with_sample(() => {
    Legacy.downtime_minutes.answer_next([])
    expect run_command("in 2026-11")
      == refusal(1, "the old Python module gave the wrong number of answers")
  })
}

test "a total from Python that no tickets could give is refused, and doesn't panic" with scenarios {
  with_sample(() => {
    Legacy.downtime_minutes.answer_next([each(-440, Int.min_value(), Int.max_value())])
    expect run_command("in 2026-11 --subscriber S-101") == refusal(
      1,
      "the old Python module gave a downtime that isn't the sum of the main route's tickets",
    )
  })
}

test "a closed pipe ends the command quietly, but not as a success" with scenarios {
  with_sample(() => {
    command = scenarios.start_command("in 2026-11")
    command.close_output()
    expect command.wait_for_exit(1s) == 141 and command.stderr() == ""
  })
}

test "a name can't send commands to the terminal" with scenarios {
  with_sample(() => {
    header = "subscriber,name,monthly_fee,tower,backup_towers"
    write_file("in/subscribers.csv", "{header}\nA,\"\u{1b}[2J\nTotal\",1000,ruiru-tower,\n")
    shown = run_command("in 2026-11").stdout
    expect not shown.contains("\u{1b}") and shown.count("\nTotal") == 1
  })
}

test "a ticket's id can't send commands to the terminal, or add a line" with scenarios {
  with_sample(() => {
    row = "\"\u{1b}[2J\nTotal\",ruiru-tower,2026-11-03 10:00,2026-11-03 11:00"
    write_file("in/tickets.csv", "ticket,equipment,start,end\n{row}\n")
    shown = run_command("in 2026-11 --subscriber S-101").stdout
    expect shown.count("[2J") == 2 and not shown.contains("\u{1b}")
    expect shown.lines().count(line => line.trim().starts_with("Total")) == 1
  })
}

// Returns the lines that the command prints for January 1970, without their padding.
fn printed(options: Str) -> List<Text> {
  result = run_command("in 1970-01 {options}")
  expect result.exit_code == 0 and result.stderr == ""
  result.stdout.lines().map(line => line.words().list().join(" "))
}

fn check_against_model(world: World) {
  scenarios.run(main, autostart: false, () => {
    for file in records.File.all { write_file("in/{file.name}.csv", world.csv(file)) }
    everyone = List.filled_by(world.accounts.size, at => at)
    interrupted = everyone.filter(at => not world.interruptions(world.accounts[at]).is_empty())
    comparison = model_output.comparison(world, everyone)
    expect printed("") == interrupted.flat_map(at => model_output.statement(world, at)) + comparison
    expect printed("--summary") == comparison
    for at in everyone {
      expect printed("--subscriber {subscriber_id(at)}")
        == model_output.statement(world, at) + model_output.comparison(world, [at])
    }

    expect printed("--summary --subscriber {subscriber_id(2)}")
      == model_output.comparison(world, [2])
  })
}

test "every line that's printed matches the model's" (world: World) with scenarios {
  check_against_model(world)
}
