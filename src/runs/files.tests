// Runs the real main on files that are odd, damaged or wrong.
import server/scenarios { CommandResult, run_command }
import ../legacy { Legacy }
import ../scale { ExampleScale }
import ./month {
  Headers, Month, dated_header, five_hours, one_has_left, refusal, sample, two_backbones,
  undated_header, with_dates,
}

with Legacy = ExampleScale {}

test "one wrong row stops the run, even from another month or another subscriber" with scenarios {
  month = Month { ..sample(), tickets: ["T,ruiru-tower,2019-05-02 10:00,2019-05-01 10:00"] }
  expect month.run("2026-11 {each("", "--summary", "--subscriber S-105")}")
    == refusal(1, "tickets.csv, line 2: end is before start")
}

test "a row that's pasted again with a zero-width space isn't credited again" with scenarios {
  row = "S-101,Amina Wanjiru,2999,ruiru-tower,"
  result = Month { ..sample(), subscribers: [row, "\u{200b}{row}"] }.run("2026-11 --summary")
  expect result.stdout == "" and result.exit_code == 1
  expect result.stderr.starts_with("outage-credits: subscribers.csv, line 3: ")
  expect result.stderr.ends_with("S-101\" is listed twice\n")
}

test "equipment can't have a name that a list of backups would read as two" with scenarios {
  month = Month {
    subscribers: ["S-1,Amina,2999,ruiru,", "S-2,Otieno,6500,kiambu,", "S-3,Juma,2000,karen,"],
    tickets: ["T-1,ruiru,2026-11-03 10:00,2026-11-03 15:00"],
    network: two_backbones + ["fibre;microwave,internet,"],
  }

  expect month.run("2026-11") == refusal(
    1,
    "network.csv, line 7: equipment can't have ; in its name, which separates backups",
  )
}

test "someone who left isn't credited because their dates have a slightly different heading"
    with scenarios {
  (headings, wrong, right) = each(
    ("Service Start,Service End", "Service Start", "service_start"),
    ("service_start,Service-End Date", "Service-End Date", "service_end"),
  )
  month = Month {
    headers: Headers { subscribers: "{undated_header},{headings}" },
    subscribers: ["S-1,Amina,3000,ruiru,,,2026-06-01 00:00", "S-2,Brian,3000,ruiru,,,"],
    tickets: five_hours,
  }

  expect month.run("2026-11 --summary")
    == refusal(1, "subscribers.csv, line 1: the heading \"{wrong}\" has to be {right}")
}

test "beside service_end, a heading that begins like it is just another column" with scenarios {
  expected = """
    Outage credits for November 2026, in KSh
    Subscriber  Name             Fee  Old min  New min  Old credit  New credit  Difference
    S-2         Brian          3,000      300      300         300         300           0
    S-3         Otieno, Chege  2,000      300      300         200         200           0
    Total                                                      500         500           0

    """
  month = Month {
    headers: Headers { subscribers: "{dated_header},service_end_reason" },
    subscribers: [
      "S-1,Amina,3000,ruiru,,,2026-06-01 00:00,\"Moved away,\nto Nakuru\"",
      "S-2,\"Brian\n\",3000,ruiru,,,,",
      "S-3,\"Otieno, Chege\",2000,ruiru,,,,",
    ],
    tickets: five_hours,
  }

  expect month.run("2026-11 --summary") == CommandResult { stdout: expected }
}

test "a ticket's note may have a line break" with scenarios {
  expected = """
    Outage credits for November 2026, in KSh
    Subscriber  Name      Fee  Old min  New min  Old credit  New credit  Difference
    S-1         Amina   2,999      300      300         300         300           0
    S-2         Otieno  6,500        0        0           0           0           0
    S-3         Juma    2,000        0        0           0           0           0
    Total                                               300         300           0

    """
  month = Month {
    headers: Headers { tickets: "ticket,equipment,start,end,note" },
    subscribers: ["S-1,Amina,2999,ruiru,", "S-2,Otieno,6500,kiambu,", "S-3,Juma,2000,karen,"],
    tickets: ["T-1,ruiru,2026-11-03 10:00,2026-11-03 15:00,\"Power cut.\nGenerator sent.\""],
  }

  expect month.run("2026-11 --summary") == CommandResult { stdout: expected }
}

test "two stray quotes don't make subscribers vanish" with scenarios {
  month = Month {
    subscribers: [`S-1,"Amina,2999,ruiru,`, "S-2,Otieno,6500,kiambu,", `S-3,Juma",2000,karen,`],
    tickets: ["T-1,ruiru,2026-11-03 10:00,2026-11-03 15:00"],
  }

  expect month.run("2026-11")
    == refusal(1, "subscribers.csv, line 2: name has a line break in it, so look for a stray quote")
}

test "ditto marks don't lose a ticket" with scenarios {
  month = Month {
    subscribers: ["S-1,Amina,3000,ruiru,"],
    tickets: [
      "T-1,ruiru,2026-11-03 10:00,2026-11-03 10:05",
      `",ruiru,2026-11-04 10:00,2026-11-08 10:00`,
      `",ruiru,2026-11-09 10:00,2026-11-09 10:05`,
    ],
  }

  expect month.run("2026-11")
    == refusal(1, "tickets.csv, line 3: ticket has a line break in it, so look for a stray quote")
}

test "ditto marks don't lose a subscriber" with scenarios {
  month = Month {
    subscribers: ["S-1,Amina,3000,ruiru,", `",Brian,3000,ruiru,`, `",Chege,3000,ruiru,`],
    tickets: five_hours,
  }

  expect month.run("2026-11") == refusal(
    1,
    "subscribers.csv, line 3: subscriber has a line break in it, so look for a stray quote",
  )
}

test "a spreadsheet's export is read, and tickets may share an id" with scenarios {
  expected = """
    S-1 Wanjiru, Amina, KSh 2,990 a month
      Timeline
        2026-11-03 10:00 to 11:00  60 min  on backup  T-1, T-1
        2026-11-03 11:00 to 12:00  60 min  down       T-1, T-1, T-2
      Tickets and notices
        T-1  ruiru      2026-11-03 10:00 to 12:00  120 min  main route
        T-1  fibre      2026-11-03 10:30 to 12:00   90 min  main route
        T-2  microwave  2026-11-03 11:00 to 12:00   60 min  backup path
      Credit
        Old calculation                   210 min  KSh  150
        Overlapping tickets counted once  -90 min         0
        Connected by a backup path        -60 min         0
        New calculation                    60 min  KSh  150

    Outage credits for November 2026, in KSh
    Subscriber  Name              Fee  Old min  New min  Old credit  New credit  Difference
    S-1         Wanjiru, Amina  2,990      210       60         150         150           0
    Total                                                       150         150           0

    """
  month = Month {
    headers: Headers {
      subscribers: "\u{feff}Tower,Backup_Towers,Subscriber,Phone,Name,Monthly_Fee\r",
      tickets: "End,Start,Equipment,Ticket\r",
    },
    subscribers: [" ruiru ,kiambu; karen,S-1,0700 000000,\"Wanjiru, Amina\",2990\r", ",,,,,\r"],
    tickets: [
      "2026-11-03 12:00:00,2026-11-03 10:00:00,ruiru,T-1\r",
      "2026-11-03 12:00:00,2026-11-03 10:30:00,fibre,T-1\r",
      "2026-11-03 12:00:00,2026-11-03 11:00:00,microwave,T-2\r",
    ],
  }

  expect month.run("2026-11") == CommandResult { stdout: expected }
}

test "a missing file isn't taken for an empty one" with scenarios {
  Month { headers: with_dates, subscribers: one_has_left, tickets: five_hours }.set_up(() => {
    scenarios.main_host().edit_disk(disk => { _ = disk.files.swap_remove("in/maintenance.csv") })
    expect run_command("in 2026-11") == refusal(2, `"in/maintenance.csv": no such file or folder`)
  })
}
