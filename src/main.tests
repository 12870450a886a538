// Runs the real main on sample/: what it prints, looking a subscriber up, and how it fails. The
// files in runs/ each do the same for one group of rules.
import server/scenarios { CommandResult, run_command }
import ./legacy { Legacy }
import ./runs/month { Month, refusal, sample }
import ./scale { ExampleScale }

with Legacy = ExampleScale {}

const sample_output: [u8] = embed "../test/sample.out"

// These don't end a row, so a cell may have them, but a terminal may start a new line at one.
const other_new_lines: List<Text> = ["\u{b}", "\u{c}", "\u{85}", "\u{2028}"]

test "each subscriber with an interruption gets a timeline and an explanation" with scenarios {
  result = sample().run("2026-11")
  expect result.exit_code == 0 and result.stdout.bytes == sample_output
}

test "the old and the new credits are compared" with scenarios {
  expected = """
    Outage credits for November 2026, in KSh
    Subscriber  Name                Fee  Old min  New min  Old credit  New credit  Difference
    S-101       Amina Wanjiru     2,999      440      230         300         150        -150
    S-102       Otieno Hardware   6,500      450       90         650         325        -325
    S-103       Karen Clinic     12,000       45        0           0           0           0
    S-104       Juma Mwangi       2,000       45      345           0         200        +200
    S-105       Faith Chebet      2,999        0        0           0           0           0
    Total                                                         950         675        -275

    """
  expect sample().run("2026-11 --summary") == CommandResult { stdout: expected }
}

test "the comparison is headed by the month that was asked for" with scenarios {
  names = "January February March April May June July August September October November December"
  month = each(1..=12)
  expect sample().run("2027-{month.zero_pad(2)}").stdout.lines()[0]
    == "Outage credits for {names.words().list()[month - 1]} 2027, in KSh"
}

test "the largest fees add up exactly" with scenarios {
  row = ",,9223372036854775807,ruiru-tower,"
  month = Month {
    ..sample(),
    subscribers: ["A{row}", "B{row}"],
    tickets: ["T,ruiru-tower,0001-01-01 00:00,9999-12-31 23:59"],
  }

  expect month.run("9999-12").stdout.ends_with(" +18,446,744,073,709,551,614\n")
}

test "one subscriber can be looked up, even with no outages" with scenarios {
  shown = sample().run("2026-11 --subscriber S-105").stdout
  expect shown.starts_with("S-105 Faith Chebet, KSh 2,999 a month\n  No outages\n\nOutage credits")
  expect not shown.contains("S-101")
  expect sample().run("2026-11 --subscriber S-9") == refusal(1, `"S-9" isn't in subscribers.csv`)
}

test "a subscriber is looked up by their whole id, in its own case" with scenarios {
  id = each("S-10", "101", "S-1011", "s-101")
  expect sample().run("2026-11 --subscriber {id}")
    == refusal(1, "\"{id}\" isn't in subscribers.csv")
}

test "an id that begins another doesn't bring the other up" with scenarios {
  month = Month { ..sample(), subscribers: ["S-101,,1,ruiru-tower,", "S-10,,1,ruiru-tower,"] }
  shown = month.run("2026-11 --subscriber S-10").stdout
  expect shown.starts_with("S-10, KSh 1 a month") and not shown.contains("S-101")
}

test "a name can't send commands to the terminal" with scenarios {
  new_line = each(other_new_lines)
  row = "A,\u{1b}[2J{new_line}Total,1000,ruiru-tower,"
  shown = Month { ..sample(), subscribers: [row] }.run("2026-11").stdout
  expect not shown.contains("\u{1b}") and not shown.contains(new_line)
  expect shown.count("\nTotal") == 1
}

test "a ticket's id can't send commands to the terminal, or add a line" with scenarios {
  new_line = each(other_new_lines)
  row = "\u{1b}[2J{new_line}Total,ruiru-tower,2026-11-03 10:00,2026-11-03 11:00"
  shown = Month { ..sample(), tickets: [row] }.run("2026-11 --subscriber S-101").stdout
  expect shown.count("[2J") == 2 and not shown.contains("\u{1b}") and not shown.contains(new_line)
  expect shown.lines().count(line => line.trim().starts_with("Total")) == 1
}

test "bad input prints no credits" with scenarios {
  expect sample().run("November").exit_code == 2
  sample().set_up(() => {
    expect run_command("out 2026-11") == refusal(2, `"out/network.csv": no such file or folder`)
  })

  expect Month { ..sample(), tickets: ["T,ruiru,,"] }.run("2026-11")
    == refusal(1, `tickets.csv, line 2: "ruiru" isn't equipment in network.csv`)
}

test "a wrong answer from Python prints no credits" with scenarios {
  Legacy.downtime_minutes.answer_next([])
  expect sample().run("2026-11")
    == refusal(1, "the old Python module gave the wrong number of answers")
}

test "a total from Python that no tickets could give is refused, and doesn't panic" with scenarios {
  Legacy.downtime_minutes.answer_next([each(-440, Int.min_value(), Int.max_value())])
  expect sample().run("2026-11 --subscriber S-101") == refusal(
    1,
    "the old Python module gave a downtime that isn't the sum of the main route's tickets",
  )
}

test "a closed pipe ends the command quietly, but not as a success" with scenarios {
  sample().set_up(() => {
    command = scenarios.start_command("in 2026-11")
    command.close_output()
    expect command.wait_for_exit(1s) == 141 and command.stderr() == ""
  })
}
