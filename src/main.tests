// These tests run the real main on sample/ and on the tickets' examples.
import server/scenarios { CommandResult, run_command }
import ./legacy { Legacy }
import ./runs/month {
  Headers, Month, dated_header, five_hours, refusal, sample, two_backbones, undated_header,
}
import ./scale { ExampleScale }

with Legacy = ExampleScale {}

test "the old and the new credits are compared" with scenarios {
  expected = """
    Outage credits for November 2026, in KSh
    Subscriber  Name                Fee  Old min  New min  Old credit  New credit  Difference
    S-101       Amina Wanjiru     2,999      440      230         300         150        -150
    S-102       Otieno Hardware   6,500      450       90         650         325        -325
    S-103       Karen Clinic     12,000       45        0           0           0           0
    S-104       Juma Mwangi       2,000       45      345           0         200        +200
    S-105       Faith Chebet      2,999        0        0           0           0           0
    Total                                                         950         675        -275

    """
  expect sample().run("2026-11 --summary") == CommandResult { stdout: expected }
}

test "the largest fees add up exactly" with scenarios {
  row = ",,9223372036854775807,ruiru-tower,"
  month = Month {
    ..sample(),
    subscribers: ["A{row}", "B{row}"],
    tickets: ["T,ruiru-tower,0001-01-01 00:00,9999-12-31 23:59"],
  }

  expect month.run("9999-12").stdout.ends_with(" +18,446,744,073,709,551,614\n")
}

test "bad input prints no credits" with scenarios {
  expect sample().run("November").exit_code == 2
  sample().set_up(() => {
    expect run_command("out 2026-11") == refusal(2, `"out/network.csv": no such file or folder`)
  })

  expect Month { ..sample(), tickets: ["T,ruiru,,"] }.run("2026-11")
    == refusal(1, `tickets.csv, line 2: "ruiru" isn't equipment in network.csv`)
}

const sample_output: [u8] = embed "../test/sample.out"

test "each subscriber with an interruption gets a timeline and an explanation" with scenarios {
  result = sample().run("2026-11")
  expect result.exit_code == 0 and result.stdout.bytes == sample_output
}

test "one subscriber can be looked up, even with no outages" with scenarios {
  shown = sample().run("2026-11 --subscriber S-105").stdout
  expect shown.starts_with("S-105 Faith Chebet, KSh 2,999 a month\n  No outages\n\nOutage credits")
  expect not shown.contains("S-101")
  expect sample().run("2026-11 --subscriber S-9") == refusal(1, `"S-9" isn't in subscribers.csv`)
}

test "a subscriber is looked up by their whole id, in its own case" with scenarios {
  id = each("S-10", "101", "S-1011", "s-101")
  expect sample().run("2026-11 --subscriber {id}")
    == refusal(1, "\"{id}\" isn't in subscribers.csv")
}

test "an id that begins another doesn't bring the other up" with scenarios {
  month = Month { ..sample(), subscribers: ["S-101,,1,ruiru-tower,", "S-10,,1,ruiru-tower,"] }
  shown = month.run("2026-11 --subscriber S-10").stdout
  expect shown.starts_with("S-10, KSh 1 a month") and not shown.contains("S-101")
}

test "one wrong row stops the run, even from another month or another subscriber" with scenarios {
  month = Month { ..sample(), tickets: ["T,ruiru-tower,2019-05-02 10:00,2019-05-01 10:00"] }
  expect month.run("2026-11 {each("", "--summary", "--subscriber S-105")}")
    == refusal(1, "tickets.csv, line 2: end is before start")
}

test "a row that's pasted again with a zero-width space isn't credited again" with scenarios {
  row = "S-101,Amina Wanjiru,2999,ruiru-tower,"
  result = Month { ..sample(), subscribers: [row, "\u{200b}{row}"] }.run("2026-11 --summary")
  expect result.stdout == "" and result.exit_code == 1
  expect result.stderr.starts_with("outage-credits: subscribers.csv, line 3: ")
  expect result.stderr.ends_with("S-101\" is listed twice\n")
}

test "the comparison is headed by the month that was asked for" with scenarios {
  names = "January February March April May June July August September October November December"
  month = each(1..=12)
  expect sample().run("2027-{month.zero_pad(2)}").stdout.lines()[0]
    == "Outage credits for {names.words().list()[month - 1]} 2027, in KSh"
}

test "a wrong answer from Python prints no credits" with scenarios {
  Legacy.downtime_minutes.answer_next([])
  expect sample().run("2026-11")
    == refusal(1, "the old Python module gave the wrong number of answers")
}

test "a total from Python that no tickets could give is refused, and doesn't panic" with scenarios {
  Legacy.downtime_minutes.answer_next([each(-440, Int.min_value(), Int.max_value())])
  expect sample().run("2026-11 --subscriber S-101") == refusal(
    1,
    "the old Python module gave a downtime that isn't the sum of the main route's tickets",
  )
}

test "a closed pipe ends the command quietly, but not as a success" with scenarios {
  sample().set_up(() => {
    command = scenarios.start_command("in 2026-11")
    command.close_output()
    expect command.wait_for_exit(1s) == 141 and command.stderr() == ""
  })
}

// These don't end a row, so a cell may have them, but a terminal may start a new line at one.
const other_new_lines: List<Text> = ["\u{b}", "\u{c}", "\u{85}", "\u{2028}"]

test "a name can't send commands to the terminal" with scenarios {
  new_line = each(other_new_lines)
  row = "A,\u{1b}[2J{new_line}Total,1000,ruiru-tower,"
  shown = Month { ..sample(), subscribers: [row] }.run("2026-11").stdout
  expect not shown.contains("\u{1b}") and not shown.contains(new_line)
  expect shown.count("\nTotal") == 1
}

test "a ticket's id can't send commands to the terminal, or add a line" with scenarios {
  new_line = each(other_new_lines)
  row = "\u{1b}[2J{new_line}Total,ruiru-tower,2026-11-03 10:00,2026-11-03 11:00"
  shown = Month { ..sample(), tickets: [row] }.run("2026-11 --subscriber S-101").stdout
  expect shown.count("[2J") == 2 and not shown.contains("\u{1b}") and not shown.contains(new_line)
  expect shown.lines().count(line => line.trim().starts_with("Total")) == 1
}

test "two stray quotes don't make subscribers vanish" with scenarios {
  month = Month {
    subscribers: [`S-1,"Amina,2999,ruiru,`, "S-2,Otieno,6500,kiambu,", `S-3,Juma",2000,karen,`],
    tickets: ["T-1,ruiru,2026-11-03 10:00,2026-11-03 15:00"],
  }

  expect month.run("2026-11")
    == refusal(1, "subscribers.csv, line 2: name has a line break in it, so look for a stray quote")
}

test "a ticket's note may have a line break" with scenarios {
  expected = """
    Outage credits for November 2026, in KSh
    Subscriber  Name      Fee  Old min  New min  Old credit  New credit  Difference
    S-1         Amina   2,999      300      300         300         300           0
    S-2         Otieno  6,500        0        0           0           0           0
    S-3         Juma    2,000        0        0           0           0           0
    Total                                               300         300           0

    """
  month = Month {
    headers: Headers { tickets: "ticket,equipment,start,end,note" },
    subscribers: ["S-1,Amina,2999,ruiru,", "S-2,Otieno,6500,kiambu,", "S-3,Juma,2000,karen,"],
    tickets: ["T-1,ruiru,2026-11-03 10:00,2026-11-03 15:00,\"Power cut.\nGenerator sent.\""],
  }

  expect month.run("2026-11 --summary") == CommandResult { stdout: expected }
}

test "equipment can't have a name that a list of backups would read as two" with scenarios {
  month = Month {
    subscribers: ["S-1,Amina,2999,ruiru,", "S-2,Otieno,6500,kiambu,", "S-3,Juma,2000,karen,"],
    tickets: ["T-1,ruiru,2026-11-03 10:00,2026-11-03 15:00"],
    network: two_backbones + ["fibre;microwave,internet,"],
  }

  expect month.run("2026-11") == refusal(
    1,
    "network.csv, line 7: equipment can't have ; in its name, which separates backups",
  )
}

test "someone who left isn't credited because their dates have a slightly different heading"
    with scenarios {
  (headings, wrong, right) = each(
    ("Service Start,Service End", "Service Start", "service_start"),
    ("service_start,Service-End Date", "Service-End Date", "service_end"),
  )
  month = Month {
    headers: Headers { subscribers: "{undated_header},{headings}" },
    subscribers: ["S-1,Amina,3000,ruiru,,,2026-06-01 00:00", "S-2,Brian,3000,ruiru,,,"],
    tickets: five_hours,
  }

  expect month.run("2026-11 --summary")
    == refusal(1, "subscribers.csv, line 1: the heading \"{wrong}\" has to be {right}")
}

test "beside service_end, a heading that begins like it is just another column" with scenarios {
  expected = """
    Outage credits for November 2026, in KSh
    Subscriber  Name             Fee  Old min  New min  Old credit  New credit  Difference
    S-2         Brian          3,000      300      300         300         300           0
    S-3         Otieno, Chege  2,000      300      300         200         200           0
    Total                                                      500         500           0

    """
  month = Month {
    headers: Headers { subscribers: "{dated_header},service_end_reason" },
    subscribers: [
      "S-1,Amina,3000,ruiru,,,2026-06-01 00:00,\"Moved away,\nto Nakuru\"",
      "S-2,\"Brian\n\",3000,ruiru,,,,",
      "S-3,\"Otieno, Chege\",2000,ruiru,,,,",
    ],
    tickets: five_hours,
  }

  expect month.run("2026-11 --summary") == CommandResult { stdout: expected }
}

test "ditto marks don't lose a ticket" with scenarios {
  month = Month {
    subscribers: ["S-1,Amina,3000,ruiru,"],
    tickets: [
      "T-1,ruiru,2026-11-03 10:00,2026-11-03 10:05",
      `",ruiru,2026-11-04 10:00,2026-11-08 10:00`,
      `",ruiru,2026-11-09 10:00,2026-11-09 10:05`,
    ],
  }

  expect month.run("2026-11")
    == refusal(1, "tickets.csv, line 3: ticket has a line break in it, so look for a stray quote")
}

test "ditto marks don't lose a subscriber" with scenarios {
  month = Month {
    subscribers: ["S-1,Amina,3000,ruiru,", `",Brian,3000,ruiru,`, `",Chege,3000,ruiru,`],
    tickets: five_hours,
  }

  expect month.run("2026-11") == refusal(
    1,
    "subscribers.csv, line 3: subscriber has a line break in it, so look for a stray quote",
  )
}
