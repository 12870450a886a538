// Runs the real main on subscribers who join, leave, move or change plan.
import server/scenarios { CommandResult }
import ../legacy { Legacy }
import ../scale { ExampleScale }
import ./month { Headers, Month, five_hours, one_has_left, refusal, with_dates }

with Legacy = ExampleScale {}

test "someone who joined or left is credited only for their time in service" with scenarios {
  expected = """
    S-1 Amina, KSh 2,999 a month
      Service
        2026-11-16 00:00 to 2026-11-30 24:00  ruiru  KSh  2,999
      Timeline
        2026-11-20 08:00 to 09:30  90 min  down  T-2
      Tickets and notices
        T-2  fibre  2026-11-20 08:00 to 09:30  90 min  main route
      Credit
        Old calculation              1,530 min  KSh   900
        Not in service at the time  -1,440 min       -750
        Month's fee of KSh 1,500                      -75
        New calculation                 90 min  KSh    75

    S-2 Otieno, KSh 6,000 a month
      Service
        2026-11-01 00:00 to 2026-11-03 12:00  ruiru  KSh  6,000
      Timeline
        2026-11-03 10:00 to 12:00  120 min  down  T-1
      Tickets and notices
        T-1  ruiru  2026-11-03 10:00 to 2026-11-04 10:00  1,440 min  main route
      Credit
        Old calculation              1,530 min  KSh   1,800
        Not in service at the time  -1,410 min       -1,500
        Month's fee of KSh 500                         -275
        New calculation                120 min  KSh      25

    S-3 Juma, KSh 3,000 a month
      Service
        2026-11-21 00:00 to 2026-11-30 24:00  ruiru  KSh  3,000
      No outages
      Credit
        Old calculation              1,530 min  KSh   900
        Not in service at the time  -1,530 min       -900
        Month's fee of KSh 1,000                        0
        New calculation                  0 min  KSh     0

    S-5 Wekesa, KSh 2,000 a month
      Timeline
        2026-11-03 10:00 to 2026-11-04 10:00  1,440 min  down  T-1
        2026-11-20 08:00 to 09:30                90 min  down  T-2
      Tickets and notices
        T-1  ruiru  2026-11-03 10:00 to 2026-11-04 10:00  1,440 min  main route
        T-2  fibre  2026-11-20 08:00 to 09:30                90 min  main route
      Credit
        Old calculation  1,530 min  KSh  600
        New calculation  1,530 min  KSh  600

    Outage credits for November 2026, in KSh
    Subscriber  Name      Fee  Old min  New min  Old credit  New credit  Difference
    S-1         Amina   1,500    1,530       90         900          75        -825
    S-2         Otieno    500    1,530      120       1,800          25      -1,775
    S-3         Juma    1,000    1,530        0         900           0        -900
    S-5         Wekesa  2,000    1,530    1,530         600         600           0
    Total                                             4,200         700      -3,500

    """
  month = Month {
    headers: with_dates,
    subscribers: [
      "S-1,Amina,2999,ruiru,,2026-11-16 00:00,",
      "S-2,Otieno,6000,ruiru,,,2026-11-03 12:00",
      "S-3,Juma,3000,ruiru,,2026-11-21 00:00,",
      "S-4,Faith,2999,ruiru,,,2026-11-01 00:00",
      "S-5,Wekesa,2000,ruiru,,2025-03-01 00:00,",
    ],
    tickets: [
      "T-1,ruiru,2026-11-03 10:00,2026-11-04 10:00",
      "T-2,fibre,2026-11-20 08:00,2026-11-20 09:30",
    ],
  }

  expect month.run("2026-11") == CommandResult { stdout: expected }
}

test "someone who moved keeps their old tower's outages" with scenarios {
  expected = """
    S-1 Amina Wanjiru, KSh 2,999 a month
      Service
        2026-11-01 00:00 to 2026-11-10 24:00  ruiru  KSh  2,999
        2026-11-11 00:00 to 2026-11-30 24:00  karen  KSh  2,999
      Timeline
        2026-11-03 10:00 to 13:20  200 min  down  T-1
        2026-11-20 08:00 to 08:40   40 min  down  T-3
      Tickets and notices
        T-1  ruiru      2026-11-03 10:00 to 13:20  200 min  main route
        T-3  microwave  2026-11-20 08:00 to 08:40   40 min  main route
      Credit
        Old calculation                100 min  KSh   150
        On another tower at the time  +140 min       +150
        New calculation                240 min  KSh   300

    Outage credits for November 2026, in KSh
    Subscriber  Name             Fee  Old min  New min  Old credit  New credit  Difference
    S-1         Amina Wanjiru  2,999      100      240         150         300        +150
    Total                                                      150         300        +150

    """
  month = Month {
    headers: with_dates,
    subscribers: [
      "S-1,Amina Wanjiru,2999,karen,,2026-11-11 00:00,",
      "S-1,Amina,2999,ruiru,,,2026-11-11 00:00",
    ],
    tickets: [
      "T-1,ruiru,2026-11-03 10:00,2026-11-03 13:20",
      "T-2,karen,2026-11-05 10:00,2026-11-05 11:00",
      "T-3,microwave,2026-11-20 08:00,2026-11-20 08:40",
      "T-4,ruiru,2026-11-25 08:00,2026-11-25 20:00",
    ],
  }

  expect month.run("2026-11") == CommandResult { stdout: expected }
}

test "a change of plan is credited at the month's fee, by each row's backups" with scenarios {
  expected = """
    S-1 Karen Clinic, KSh 12,000 a month
      Service
        2026-11-01 00:00 to 2026-11-15 24:00  karen  KSh   3,000
        2026-11-16 00:00 to 2026-11-30 24:00  karen  KSh  12,000
      Timeline
        2026-11-08 01:00 to 03:00  120 min  maintenance  T-1, M-1
        2026-11-15 20:00 to 24:00  240 min  down         T-2, T-3
        2026-11-16 00:00 to 09:00  540 min  on backup    T-2
      Tickets and notices
        T-1  karen      2026-11-08 01:00 to 03:00             120 min  main route
        T-2  microwave  2026-11-15 20:00 to 2026-11-16 09:00  780 min  main route
        T-3  karen      2026-11-15 21:00 to 22:00              60 min  main route
        M-1  karen      2026-11-08 01:00 to 03:00             120 min  announced
      Credit
        Old calculation                    960 min  KSh   2,400
        Overlapping tickets counted once   -60 min            0
        Connected by a backup path        -540 min       -1,200
        Announced maintenance             -120 min            0
        Month's fee of KSh 7,500                           -450
        New calculation                    240 min  KSh     750

    Outage credits for November 2026, in KSh
    Subscriber  Name            Fee  Old min  New min  Old credit  New credit  Difference
    S-1         Karen Clinic  7,500      960      240       2,400         750      -1,650
    Total                                                   2,400         750      -1,650

    """
  month = Month {
    headers: with_dates,
    subscribers: [
      "S-1,Karen Clinic,3000,karen,,,2026-11-16 00:00",
      "S-1,Karen Clinic,12000,karen,ruiru,2026-11-16 00:00,",
    ],
    tickets: [
      "T-1,karen,2026-11-08 01:00,2026-11-08 03:00",
      "T-2,microwave,2026-11-15 20:00,2026-11-16 09:00",
      "T-3,karen,2026-11-15 21:00,2026-11-15 22:00",
    ],
    notices: ["M-1,karen,2026-11-08 01:00,2026-11-08 03:00,2026-11-02 09:00"],
  }

  expect month.run("2026-11") == CommandResult { stdout: expected }
}

test "a gap and a move are each explained, and a later month's row is left out" with scenarios {
  expected = """
    S-1 Otieno, KSh 6,500 a month
      Service
        2026-11-01 00:00 to 2026-11-10 12:00  kiambu  KSh  4,000
        2026-11-10 18:00 to 2026-11-30 24:00  karen   KSh  6,500
      Timeline
        2026-11-10 09:00 to 11:00  120 min  on backup  T-2
        2026-11-10 11:00 to 12:00   60 min  down       T-2, T-3
        2026-11-10 18:00 to 21:00  180 min  down       T-3
        2026-11-30 23:00 to 24:00   60 min  down       T-4
      Tickets and notices
        T-2  fibre      2026-11-10 09:00 to 13:00             240 min  main route
        T-3  microwave  2026-11-10 11:00 to 21:00             600 min  main route
        T-4  karen      2026-11-30 23:00 to 2026-12-01 02:00  180 min  main route
      Credit
        Old calculation                     780 min  KSh  1,300
        Ticket time after the month ended  -120 min        -650
        Tickets opened before the month     +60 min        +650
        Not in service at the time         -360 min        -650
        On another tower at the time        +60 min           0
        Connected by a backup path         -120 min           0
        Month's fee of KSh 5,654                            -85
        New calculation                     300 min  KSh    565

    Outage credits for November 2026, in KSh
    Subscriber  Name      Fee  Old min  New min  Old credit  New credit  Difference
    S-1         Otieno  5,654      780      300       1,300         565        -735
    Total                                             1,300         565        -735

    """
  month = Month {
    headers: with_dates,
    subscribers: [
      "S-1,Otieno,4000,kiambu,,,2026-11-10 12:00",
      "S-1,Otieno,6500,karen,,2026-11-10 18:00,2026-12-05 00:00",
      "S-1,Otieno Hardware,9000,ruiru,,2026-12-05 00:00,",
    ],
    tickets: [
      "T-1,microwave,2026-10-31 22:00,2026-11-01 01:00",
      "T-2,fibre,2026-11-10 09:00,2026-11-10 13:00",
      "T-3,microwave,2026-11-10 11:00,2026-11-10 21:00",
      "T-4,karen,2026-11-30 23:00,2026-12-01 02:00",
    ],
  }

  expect month.run("2026-11 --subscriber S-1") == CommandResult { stdout: expected }
}

test "subscribers keep the order of their first rows, even those from another month"
    with scenarios {
  expected = """
    Outage credits for February 2027, in KSh
    Subscriber  Name     Fee  Old min  New min  Old credit  New credit  Difference
    S-2         Juma   1,500    4,320    4,320       2,999       1,500      -1,499
    S-1         Amina  2,999    4,320    4,320       2,999       2,999           0
    S-3         Faith    200    4,320    2,880       2,800         100      -2,700
    Total                                            8,798       4,599      -4,199

    """
  month = Month {
    headers: with_dates,
    subscribers: [
      "S-2,Juma,1500,karen,,,2027-01-01 00:00",
      "S-1,Amina,2999,ruiru,,,2027-02-15 00:00",
      "S-1,Amina,2999,ruiru,,2027-02-15 00:00,",
      "S-2,Juma,2999,ruiru,,2027-02-15 00:00,",
      "S-3,Faith,2800,ruiru,,2027-02-27 00:00,",
      "S-4,Wekesa,2800,ruiru,,2027-03-01 00:00,",
    ],
    tickets: ["T-1,fibre,2027-02-26 00:00,2027-03-01 00:00"],
  }

  expect month.run("2027-02 --summary") == CommandResult { stdout: expected }
}

test "someone with no outages still has their service listed" with scenarios {
  expected = """
    S-1 Amina, KSh 3,000 a month
      Service
        2026-11-21 00:00 to 2026-11-30 24:00  ruiru  KSh  3,000
      No outages

    Outage credits for November 2026, in KSh
    Subscriber  Name     Fee  Old min  New min  Old credit  New credit  Difference
    S-1         Amina  1,000        0        0           0           0           0
    Total                                                0           0           0

    """
  month = Month {
    headers: Headers {
      subscribers: "subscriber,service_start,name,monthly_fee,tower,backup_towers",
    },
    subscribers: ["S-1,2026-11-21 00:00,Amina,3000,ruiru,"],
    tickets: ["T-1,karen,2026-11-03 10:00,2026-11-03 13:20"],
  }

  expect month.run("2026-11 --subscriber S-1") == CommandResult { stdout: expected }
}

test "asking for someone with no service in the month is a mistake" with scenarios {
  row = "S-1,Faith,2999,ruiru,,{each(",2026-11-01 00:00", "2026-12-01 00:00,")}"
  month = Month { headers: with_dates, subscribers: [row, "S-2,,1,ruiru,,,"] }
  expect month.run("2026-11 --subscriber S-1 {each("", "--summary")}")
    == refusal(1, `"S-1" had no service in 2026-11`)
}

test "someone who has left isn't confused with an id that begins like theirs" with scenarios {
  month = Month { headers: with_dates, subscribers: one_has_left, tickets: five_hours }
  expect month.run("2026-11 --subscriber S-1") == refusal(1, `"S-1" had no service in 2026-11`)
  expect month.run("2026-11 --subscriber s-10") == refusal(1, `"s-10" isn't in subscribers.csv`)
}

test "two rows that share a minute are refused, in any month" with scenarios {
  month = Month {
    headers: with_dates,
    subscribers: [
      "S-1,Amina,2999,karen,,2026-09-11 00:00,",
      "S-2,Juma,2000,karen,,,",
      "S-1,Amina,2999,ruiru,,,2026-09-11 00:01",
    ],
  }

  expect month.run("2026-11")
    == refusal(1, `subscribers.csv, line 4: "S-1" already has a row for some of this time`)
}

test "a row with no minutes is refused" with scenarios {
  month = Month {
    headers: with_dates,
    subscribers: [
      "S-1,Amina,2999,karen,,,",
      "S-2,Juma,2000,karen,,2026-11-11 00:00,2026-11-11 00:00",
    ],
  }

  expect month.run("2026-11")
    == refusal(1, "subscribers.csv, line 3: service_end has to be after service_start")
}
