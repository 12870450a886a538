// Runs the real main on notices that count, that are ignored and that are refused.
import server/scenarios { CommandResult }
import ../legacy { Legacy }
import ../scale { ExampleScale }
import ./month { Month, five_hours, long_window_refusal }

with Legacy = ExampleScale {}

test "a notice that's written after a failure doesn't take its credit away" with scenarios {
  expected = """
    S-1 Amina, KSh 2,999 a month
      Timeline
        2026-11-03 10:00 to 2026-11-07 10:00  5,760 min  down  T-1, M-1
      Tickets and notices
        T-1  ruiru  2026-11-03 10:00 to 2026-11-07 10:00  5,760 min  main route
        M-1  ruiru  2026-11-03 10:30 to 2026-11-07 10:00  5,730 min  announced late, so ignored
      Credit
        Old calculation  5,760 min  KSh  2,999
        New calculation  5,760 min  KSh  2,999

    Outage credits for November 2026, in KSh
    Subscriber  Name     Fee  Old min  New min  Old credit  New credit  Difference
    S-1         Amina  2,999    5,760    5,760       2,999       2,999           0
    Total                                            2,999       2,999           0

    """
  month = Month {
    subscribers: ["S-1,Amina,2999,ruiru,"],
    tickets: ["T-1,ruiru,2026-11-03 10:00,2026-11-07 10:00"],
    notices: ["M-1,ruiru,2026-11-03 10:30,2026-11-07 10:00,2026-11-03 10:30"],
  }

  expect month.run("2026-11") == CommandResult { stdout: expected }
}

test "48 hours of notice are enough, and a minute less isn't" with scenarios {
  expected = """
    S-1 Amina, KSh 2,999 a month
      Timeline
        2026-11-10 01:00 to 05:00  240 min  maintenance  T-1, M-1
        2026-11-20 01:00 to 05:00  240 min  down         T-2, M-2
      Tickets and notices
        T-1  ruiru  2026-11-10 01:00 to 05:00  240 min  main route
        T-2  ruiru  2026-11-20 01:00 to 05:00  240 min  main route
        M-1  ruiru  2026-11-10 01:00 to 05:00  240 min  announced
        M-2  ruiru  2026-11-20 01:00 to 05:00  240 min  announced late, so ignored
      Credit
        Old calculation         480 min  KSh  300
        Announced maintenance  -240 min         0
        New calculation         240 min  KSh  300

    Outage credits for November 2026, in KSh
    Subscriber  Name     Fee  Old min  New min  Old credit  New credit  Difference
    S-1         Amina  2,999      480      240         300         300           0
    Total                                              300         300           0

    """
  month = Month {
    subscribers: ["S-1,Amina,2999,ruiru,"],
    tickets: [
      "T-1,ruiru,2026-11-10 01:00,2026-11-10 05:00",
      "T-2,ruiru,2026-11-20 01:00,2026-11-20 05:00",
    ],
    notices: [
      "M-1,ruiru,2026-11-10 01:00,2026-11-10 05:00,2026-11-08 01:00",
      "M-2,ruiru,2026-11-20 01:00,2026-11-20 05:00,2026-11-18 01:01",
    ],
  }

  expect month.run("2026-11") == CommandResult { stdout: expected }
}

test "a notice is ignored unless its equipment worked for a minute since, in any month"
    with scenarios {
  expected = """
    S-1 Amina, KSh 2,999 a month
      Timeline
        2026-11-01 00:00 to 2026-11-04 10:00  4,920 min  down  T-2, M-1
      Tickets and notices
        T-2  ruiru  2026-10-31 08:00 to 2026-11-04 10:00  5,880 min  main route
        M-1  ruiru  2026-11-01 10:30 to 2026-11-04 10:00  4,290 min  already down, so ignored
      Credit
        Old calculation                       0 min  KSh       0
        Tickets opened before the month  +4,920 min       +2,999
        New calculation                   4,920 min  KSh   2,999

    S-3 Juma, KSh 2,000 a month
      Timeline
        2026-11-01 00:00 to 10:30               630 min  down         T-4
        2026-11-01 10:30 to 2026-11-04 10:00  4,290 min  maintenance  T-4, M-2
      Tickets and notices
        T-4  karen  2026-10-31 08:01 to 2026-11-04 10:00  5,879 min  main route
        M-2  karen  2026-11-01 10:30 to 2026-11-04 10:00  4,290 min  announced
      Credit
        Old calculation                       0 min  KSh       0
        Tickets opened before the month  +4,920 min       +2,000
        Announced maintenance            -4,290 min       -1,800
        New calculation                     630 min  KSh     200

    Outage credits for November 2026, in KSh
    Subscriber  Name     Fee  Old min  New min  Old credit  New credit  Difference
    S-1         Amina  2,999        0    4,920           0       2,999      +2,999
    S-3         Juma   2,000        0      630           0         200        +200
    Total                                                0       3,199      +3,199

    """
  month = Month {
    subscribers: [
      "S-1,Amina,2999,ruiru,",
      "S-3,Juma,2000,karen,",
    ],
    tickets: [
      "T-1,ruiru,2026-10-30 10:00,2026-10-31 08:00",
      "T-2,ruiru,2026-10-31 08:00,2026-11-04 10:00",
      "T-3,karen,2026-10-30 10:00,2026-10-31 08:00",
      "T-4,karen,2026-10-31 08:01,2026-11-04 10:00",
    ],
    notices: [
      "M-1,ruiru,2026-11-01 10:30,2026-11-04 10:00,2026-10-30 10:30",
      "M-2,karen,2026-11-01 10:30,2026-11-04 10:00,2026-10-30 10:30",
    ],
  }

  expect month.run("2026-11") == CommandResult { stdout: expected }
}

test "work on the backup doesn't excuse a failure of the main link" with scenarios {
  expected = """
    S-2 Otieno, KSh 6,500 a month
      Timeline
        2026-11-15 01:30 to 05:30  240 min  down  T-1, T-2, M-1
      Tickets and notices
        T-1  microwave  2026-11-15 01:00 to 06:00  300 min  backup path
        T-2  fibre      2026-11-15 01:30 to 05:30  240 min  main route
        M-1  microwave  2026-11-15 01:00 to 06:00  300 min  announced
      Credit
        Old calculation  240 min  KSh  650
        New calculation  240 min  KSh  650

    S-3 Juma, KSh 2,000 a month
      Timeline
        2026-11-15 01:00 to 06:00  300 min  maintenance  T-1, M-1
      Tickets and notices
        T-1  microwave  2026-11-15 01:00 to 06:00  300 min  main route
        M-1  microwave  2026-11-15 01:00 to 06:00  300 min  announced
      Credit
        Old calculation         300 min  KSh   200
        Announced maintenance  -300 min       -200
        New calculation           0 min  KSh     0

    Outage credits for November 2026, in KSh
    Subscriber  Name      Fee  Old min  New min  Old credit  New credit  Difference
    S-2         Otieno  6,500      240      240         650         650           0
    S-3         Juma    2,000      300        0         200           0        -200
    Total                                               850         650        -200

    """
  month = Month {
    subscribers: [
      "S-2,Otieno,6500,kiambu,",
      "S-3,Juma,2000,karen,",
    ],
    tickets: [
      "T-1,microwave,2026-11-15 01:00,2026-11-15 06:00",
      "T-2,fibre,2026-11-15 01:30,2026-11-15 05:30",
    ],
    notices: ["M-1,microwave,2026-11-15 01:00,2026-11-15 06:00,2026-11-10 09:00"],
  }

  expect month.run("2026-11") == CommandResult { stdout: expected }
}

test "a minute is maintenance only once every path has a notice, with a ticket or not"
    with scenarios {
  expected = """
    S-1 Amina, KSh 2,999 a month
      Timeline
        2026-11-15 01:00 to 06:00  300 min  maintenance  T-1, M-1
      Tickets and notices
        T-1  ruiru  2026-11-15 01:00 to 06:00  300 min  main route
        M-1  ruiru  2026-11-15 01:00 to 06:00  300 min  announced
      Credit
        Old calculation         300 min  KSh   300
        Announced maintenance  -300 min       -300
        New calculation           0 min  KSh     0

    S-4 Clinic, KSh 12,000 a month
      Timeline
        2026-11-15 01:00 to 02:00   60 min  on backup    T-1, M-1
        2026-11-15 02:00 to 04:00  120 min  down         T-1, T-2, M-1
        2026-11-15 04:00 to 05:00   60 min  maintenance  T-1, T-2, M-1, M-2
        2026-11-15 05:00 to 06:00   60 min  on backup    T-1, M-1
      Tickets and notices
        T-1  ruiru      2026-11-15 01:00 to 06:00  300 min  main route
        T-2  microwave  2026-11-15 02:00 to 05:00  180 min  backup path
        M-1  ruiru      2026-11-15 01:00 to 06:00  300 min  announced
        M-2  karen      2026-11-15 04:00 to 06:00  120 min  announced
      Credit
        Old calculation              300 min  KSh  1,200
        Connected by a backup path  -120 min        -600
        Announced maintenance        -60 min           0
        New calculation              120 min  KSh    600

    Outage credits for November 2026, in KSh
    Subscriber  Name       Fee  Old min  New min  Old credit  New credit  Difference
    S-1         Amina    2,999      300        0         300           0        -300
    S-4         Clinic  12,000      300      120       1,200         600        -600
    Total                                              1,500         600        -900

    """
  month = Month {
    subscribers: [
      "S-1,Amina,2999,ruiru,",
      "S-4,Clinic,12000,ruiru,karen",
    ],
    tickets: [
      "T-1,ruiru,2026-11-15 01:00,2026-11-15 06:00",
      "T-2,microwave,2026-11-15 02:00,2026-11-15 05:00",
    ],
    notices: [
      "M-1,ruiru,2026-11-15 01:00,2026-11-15 06:00,2026-11-10 09:00",
      "M-2,karen,2026-11-15 04:00,2026-11-15 06:00,2026-11-10 09:00",
    ],
  }

  expect month.run("2026-11") == CommandResult { stdout: expected }
}

test "a window of exactly 14 days counts, and a ticket may be longer" with scenarios {
  expected = """
    S-1 Amina, KSh 3,000 a month
      Timeline
        2026-11-03 00:57 to 01:00                  3 min  too short    T-1
        2026-11-03 01:00 to 2026-11-17 01:00  20,160 min  maintenance  T-1, M-1
        2026-11-17 01:00 to 01:03                  3 min  too short    T-1
      Tickets and notices
        T-1  ruiru  2026-11-03 00:57 to 2026-11-17 01:03  20,166 min  main route
        M-1  ruiru  2026-11-03 01:00 to 2026-11-17 01:00  20,160 min  announced
      Credit
        Old calculation         20,166 min  KSh   3,000
        Announced maintenance  -20,160 min       -3,000
        Outages under 5 min         -6 min            0
        New calculation              0 min  KSh       0

    Outage credits for November 2026, in KSh, ignoring outages under 5 min
    Subscriber  Name     Fee  Old min  New min  Old credit  New credit  Difference
    S-1         Amina  3,000   20,166        0       3,000           0      -3,000
    Total                                            3,000           0      -3,000

    """
  month = Month {
    subscribers: ["S-1,Amina,3000,ruiru,"],
    tickets: ["T-1,ruiru,2026-11-03 00:57,2026-11-17 01:03"],
    notices: ["M-1,ruiru,2026-11-03 01:00,2026-11-17 01:00,2026-10-20 09:00"],
  }

  expect month.run("2026-11 --ignore-under 5") == CommandResult { stdout: expected }
}

test "a window a minute over 14 days is refused, even if it's late and in another month"
    with scenarios {
  month = Month {
    subscribers: ["S-1,Amina,3000,ruiru,"],
    tickets: five_hours,
    notices: ["M-1,karen,2026-08-03 01:00,2026-08-17 01:01,2026-08-03 00:00"],
  }

  expect month.run("2026-11") == long_window_refusal(line: 2)
}

test "a notice with a mistyped year doesn't excuse every later failure" with scenarios {
  month = Month {
    subscribers: ["S-1,Amina,3000,ruiru,"],
    tickets: ["T-1,ruiru,2026-11-03 10:00,2026-11-09 10:00"],
    notices: ["M-1,ruiru,2026-10-03 01:00,2062-10-03 05:00,2026-09-20 09:00"],
  }

  expect month.run("2026-11") == long_window_refusal(line: 2)
}
