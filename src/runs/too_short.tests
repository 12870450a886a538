// Runs the real main on outages that `--ignore-under` leaves out.
import server/scenarios { CommandResult }
import ../legacy { Legacy }
import ../scale { ExampleScale }
import ./month { Month, sample, two_backbones, with_dates }

with Legacy = ExampleScale {}

const four_outages: List<Text> = [
  "T-1,ruiru,2026-11-03 10:00,2026-11-03 10:04",
  "T-2,fibre,2026-11-05 08:00,2026-11-05 08:03",
  "T-3,ruiru,2026-11-09 14:00,2026-11-09 14:05",
  "T-4,ruiru,2026-11-20 09:00,2026-11-20 09:50",
]

test "outages under the threshold earn nothing, and one that long is credited in full"
    with scenarios {
  expected = """
    S-1 Amina, KSh 3,000 a month
      Timeline
        2026-11-03 10:00 to 10:04   4 min  too short  T-1
        2026-11-05 08:00 to 08:03   3 min  too short  T-2
        2026-11-09 14:00 to 14:05   5 min  down       T-3
        2026-11-20 09:00 to 09:50  50 min  down       T-4
      Tickets and notices
        T-1  ruiru  2026-11-03 10:00 to 10:04   4 min  main route
        T-2  fibre  2026-11-05 08:00 to 08:03   3 min  main route
        T-3  ruiru  2026-11-09 14:00 to 14:05   5 min  main route
        T-4  ruiru  2026-11-20 09:00 to 09:50  50 min  main route
      Credit
        Old calculation      62 min  KSh   150
        Outages under 5 min  -7 min       -150
        New calculation      55 min  KSh     0

    Outage credits for November 2026, in KSh, ignoring outages under 5 min
    Subscriber  Name      Fee  Old min  New min  Old credit  New credit  Difference
    S-1         Amina   3,000       62       55         150           0        -150
    S-3         Chebet  2,000        0        0           0           0           0
    Total                                               150           0        -150

    """
  month = Month {
    subscribers: ["S-1,Amina,3000,ruiru,", "S-3,Chebet,2000,karen,"],
    tickets: four_outages,
  }

  expect month.run("2026-11 --ignore-under 5") == CommandResult { stdout: expected }
}

test "without the option, short outages are credited" with scenarios {
  expected = """
    S-1 Amina, KSh 3,000 a month
      Timeline
        2026-11-03 10:00 to 10:04   4 min  down  T-1
        2026-11-05 08:00 to 08:03   3 min  down  T-2
        2026-11-09 14:00 to 14:05   5 min  down  T-3
        2026-11-20 09:00 to 09:50  50 min  down  T-4
      Tickets and notices
        T-1  ruiru  2026-11-03 10:00 to 10:04   4 min  main route
        T-2  fibre  2026-11-05 08:00 to 08:03   3 min  main route
        T-3  ruiru  2026-11-09 14:00 to 14:05   5 min  main route
        T-4  ruiru  2026-11-20 09:00 to 09:50  50 min  main route
      Credit
        Old calculation  62 min  KSh  150
        New calculation  62 min  KSh  150

    Outage credits for November 2026, in KSh
    Subscriber  Name      Fee  Old min  New min  Old credit  New credit  Difference
    S-1         Amina   3,000       62       62         150         150           0
    S-3         Chebet  2,000        0        0           0           0           0
    Total                                               150         150           0

    """
  month = Month {
    subscribers: ["S-1,Amina,3000,ruiru,", "S-3,Chebet,2000,karen,"],
    tickets: four_outages,
  }

  expect month.run("2026-11") == CommandResult { stdout: expected }
}

test "a summary leaves short outages out too" with scenarios {
  expected = """
    Outage credits for November 2026, in KSh, ignoring outages under 60 min
    Subscriber  Name      Fee  Old min  New min  Old credit  New credit  Difference
    S-1         Amina   3,000      118        0         150           0        -150
    S-3         Chebet  2,000       60       60         100         100           0
    Total                                               250         100        -150

    """
  month = Month {
    subscribers: ["S-1,Amina,3000,ruiru,", "S-3,Chebet,2000,karen,"],
    tickets: [
      "T-1,ruiru,2026-11-03 10:00,2026-11-03 10:59",
      "T-2,ruiru,2026-11-04 10:00,2026-11-04 10:59",
      "T-3,karen,2026-11-03 10:00,2026-11-03 11:00",
    ],
  }

  expect month.run("2026-11 --ignore-under 60 --summary") == CommandResult { stdout: expected }
}

test "only the title changes if no outage is too short" with scenarios {
  plain = sample().run("2026-11").stdout
  expect sample().run("2026-11 --ignore-under 1").stdout
    == plain.replace("in KSh\n", "in KSh, ignoring outages under 1 min\n")
}

test "the threshold has to be a whole number from 1 to 60" with scenarios {
  wrong = each("0", "61", "-5", "2.5", "5m", "five", "99999999999999999999", "")
  result = sample().run("2026-11 --ignore-under {wrong}")
  expect result.exit_code == 2 and result.stdout == "" and result.stderr.contains("ignore-under")
}

test "time on a backup doesn't lengthen an outage, and is shown however short" with scenarios {
  expected = """
    S-2 Baraka, KSh 6,500 a month
      Timeline
        2026-11-03 10:00 to 11:57  117 min  on backup  T-1
        2026-11-03 11:57 to 12:00    3 min  too short  T-1, T-2
        2026-11-12 06:00 to 06:02    2 min  on backup  T-3
      Tickets and notices
        T-1  fibre      2026-11-03 10:00 to 12:00  120 min  main route
        T-2  microwave  2026-11-03 11:57 to 13:00   63 min  backup path
        T-3  fibre      2026-11-12 06:00 to 06:02    2 min  main route
      Credit
        Old calculation              122 min  KSh   325
        Connected by a backup path  -119 min       -325
        Outages under 5 min           -3 min          0
        New calculation                0 min  KSh     0

    Outage credits for November 2026, in KSh, ignoring outages under 5 min
    Subscriber  Name      Fee  Old min  New min  Old credit  New credit  Difference
    S-2         Baraka  6,500      122        0         325           0        -325
    Total                                               325           0        -325

    """
  month = Month {
    subscribers: ["S-1,Amina,3000,ruiru,", "S-2,Baraka,6500,kiambu,"],
    tickets: [
      "T-1,fibre,2026-11-03 10:00,2026-11-03 12:00",
      "T-2,microwave,2026-11-03 11:57,2026-11-03 13:00",
      "T-3,fibre,2026-11-12 06:00,2026-11-12 06:02",
    ],
  }

  expect month.run("2026-11 --ignore-under 5 --subscriber S-2")
    == CommandResult { stdout: expected }
}

test "maintenance and the next month don't lengthen an outage" with scenarios {
  expected = """
    S-1 Amina, KSh 3,000 a month
      Timeline
        2026-11-15 01:00 to 03:00  120 min  maintenance  T-1, M-1
        2026-11-15 03:00 to 03:03    3 min  too short    T-1
        2026-11-30 23:58 to 24:00    2 min  too short    T-2
      Tickets and notices
        T-1  ruiru  2026-11-15 01:00 to 03:03             123 min  main route
        T-2  fibre  2026-11-30 23:58 to 2026-12-01 02:00  122 min  main route
        M-1  ruiru  2026-11-15 01:00 to 03:00             120 min  announced
      Credit
        Old calculation                     245 min  KSh   300
        Ticket time after the month ended  -120 min       -150
        Announced maintenance              -120 min       -150
        Outages under 5 min                  -5 min          0
        New calculation                       0 min  KSh     0

    Outage credits for November 2026, in KSh, ignoring outages under 5 min
    Subscriber  Name     Fee  Old min  New min  Old credit  New credit  Difference
    S-1         Amina  3,000      245        0         300           0        -300
    Total                                              300           0        -300

    """
  month = Month {
    subscribers: ["S-1,Amina,3000,ruiru,"],
    tickets: [
      "T-1,ruiru,2026-11-15 01:00,2026-11-15 03:03",
      "T-2,fibre,2026-11-30 23:58,2026-12-01 02:00",
    ],
    notices: ["M-1,ruiru,2026-11-15 01:00,2026-11-15 03:00,2026-11-10 09:00"],
  }

  expect month.run("2026-11 --ignore-under 5") == CommandResult { stdout: expected }
}

test "time out of service doesn't lengthen an outage, and the month's fee comes last"
    with scenarios {
  expected = """
    S-1 Amina, KSh 3,000 a month
      Service
        2026-11-16 00:00 to 2026-11-30 24:00  ruiru  KSh  3,000
      Timeline
        2026-11-16 00:00 to 00:08    8 min  too short  T-1
        2026-11-22 10:00 to 13:55  235 min  down       T-2
      Tickets and notices
        T-1  ruiru  2026-11-15 22:00 to 2026-11-16 00:08  128 min  main route
        T-2  fibre  2026-11-22 10:00 to 13:55             235 min  main route
      Credit
        Old calculation              363 min  KSh   300
        Not in service at the time  -120 min          0
        Outages under 10 min          -8 min       -150
        Month's fee of KSh 1,500                    -75
        New calculation              235 min  KSh    75

    Outage credits for November 2026, in KSh, ignoring outages under 10 min
    Subscriber  Name     Fee  Old min  New min  Old credit  New credit  Difference
    S-1         Amina  1,500      363      235         300          75        -225
    Total                                              300          75        -225

    """
  month = Month {
    headers: with_dates,
    subscribers: ["S-1,Amina,3000,ruiru,,2026-11-16 00:00,"],
    tickets: [
      "T-1,ruiru,2026-11-15 22:00,2026-11-16 00:08",
      "T-2,fibre,2026-11-22 10:00,2026-11-22 13:55",
    ],
  }

  expect month.run("2026-11 --ignore-under 10") == CommandResult { stdout: expected }
}

test "an outage across two rows is judged whole, and each row has its own line" with scenarios {
  (threshold, label) = each((5, "down"), (6, "too short"))
  month = Month {
    headers: with_dates,
    subscribers: [
      "S-1,Amina,3000,ruiru,,,2026-11-03 10:03",
      "S-1,Amina,3000,karen,,2026-11-03 10:03,",
    ],
    tickets: [
      "T-1,ruiru,2026-11-03 10:00,2026-11-03 11:00",
      "T-2,karen,2026-11-03 09:00,2026-11-03 10:05",
    ],
  }

  result = month.run("2026-11 --ignore-under {threshold}")
  expect result.stdout.contains("10:00 to 10:03  3 min  {label}  T-1\n")
  expect result.stdout.contains("10:03 to 10:05  2 min  {label}  T-2\n")
}

test "a router's blips join its tower's outages, and its backups'" with scenarios {
  expected = """
    S-1 Amina, KSh 3,000 a month
      Timeline
        2026-11-03 09:57 to 10:57  60 min  down  T-1, T-2
      Tickets and notices
        T-1  router-1  2026-11-03 09:57 to 10:00   3 min  main route
        T-2  fibre     2026-11-03 10:00 to 10:57  57 min  main route
      Credit
        Old calculation  60 min  KSh  150
        New calculation  60 min  KSh  150

    S-2 Brian, KSh 3,000 a month
      Timeline
        2026-11-03 10:00 to 10:20  20 min  on backup  T-2
        2026-11-03 10:20 to 10:26   6 min  down       T-2, T-3, T-4
        2026-11-03 10:26 to 10:57  31 min  on backup  T-2
      Tickets and notices
        T-2  fibre      2026-11-03 10:00 to 10:57  57 min  main route
        T-3  router-2   2026-11-03 10:20 to 10:23   3 min  main route
        T-4  microwave  2026-11-03 10:23 to 10:26   3 min  backup path
      Credit
        Old calculation                    60 min  KSh   150
        Overlapping tickets counted once   -3 min       -150
        Connected by a backup path        -51 min          0
        New calculation                     6 min  KSh     0

    S-3 Chege, KSh 3,000 a month
      Timeline
        2026-11-03 10:00 to 10:23  23 min  on backup  T-2
        2026-11-03 10:23 to 10:26   3 min  too short  T-2, T-4
        2026-11-03 10:26 to 10:57  31 min  on backup  T-2
        2026-11-09 08:00 to 08:03   3 min  on backup  T-5
      Tickets and notices
        T-2  fibre      2026-11-03 10:00 to 10:57  57 min  main route
        T-4  microwave  2026-11-03 10:23 to 10:26   3 min  backup path
        T-5  router-3   2026-11-09 08:00 to 08:03   3 min  main route
      Credit
        Old calculation              60 min  KSh   150
        Connected by a backup path  -57 min       -150
        Outages under 5 min          -3 min          0
        New calculation               0 min  KSh     0

    Outage credits for November 2026, in KSh, ignoring outages under 5 min
    Subscriber  Name     Fee  Old min  New min  Old credit  New credit  Difference
    S-1         Amina  3,000       60       60         150         150           0
    S-2         Brian  3,000       60        6         150           0        -150
    S-3         Chege  3,000       60        0         150           0        -150
    Total                                              450         150        -300

    """
  month = Month {
    network: two_backbones + ["router-1,ruiru,", "router-2,kiambu,", "router-3,ruiru,"],
    subscribers: [
      "S-1,Amina,3000,router-1,",
      "S-2,Brian,3000,router-2,",
      "S-3,Chege,3000,router-3,karen",
    ],
    tickets: [
      "T-1,router-1,2026-11-03 09:57,2026-11-03 10:00",
      "T-2,fibre,2026-11-03 10:00,2026-11-03 10:57",
      "T-3,router-2,2026-11-03 10:20,2026-11-03 10:23",
      "T-4,microwave,2026-11-03 10:23,2026-11-03 10:26",
      "T-5,router-3,2026-11-09 08:00,2026-11-09 08:03",
    ],
  }

  expect month.run("2026-11 --ignore-under 5") == CommandResult { stdout: expected }
}

test "one failure is too short only for those who had too little of it in service" with scenarios {
  expected = """
    S-1 Amina, KSh 3,000 a month
      Timeline
        2026-11-03 10:00 to 10:06   6 min  down       T-1
        2026-11-09 08:00 to 08:54  54 min  down       T-2
        2026-11-20 09:00 to 09:04   4 min  too short  T-3
      Tickets and notices
        T-1  ruiru  2026-11-03 10:00 to 10:06   6 min  main route
        T-2  fibre  2026-11-09 08:00 to 08:54  54 min  main route
        T-3  ruiru  2026-11-20 09:00 to 09:04   4 min  main route
      Credit
        Old calculation      64 min  KSh  150
        Outages under 5 min  -4 min         0
        New calculation      60 min  KSh  150

    S-2 Brian, KSh 3,000 a month
      Service
        2026-11-01 00:00 to 2026-11-03 10:03  ruiru  KSh  3,000
        2026-11-03 10:03 to 2026-11-30 24:00  ruiru  KSh  3,000
      Timeline
        2026-11-03 10:00 to 10:03   3 min  down       T-1
        2026-11-03 10:03 to 10:06   3 min  down       T-1
        2026-11-09 08:00 to 08:54  54 min  down       T-2
        2026-11-20 09:00 to 09:04   4 min  too short  T-3
      Tickets and notices
        T-1  ruiru  2026-11-03 10:00 to 10:06   6 min  main route
        T-2  fibre  2026-11-09 08:00 to 08:54  54 min  main route
        T-3  ruiru  2026-11-20 09:00 to 09:04   4 min  main route
      Credit
        Old calculation      64 min  KSh  150
        Outages under 5 min  -4 min         0
        New calculation      60 min  KSh  150

    S-3 Chege, KSh 3,000 a month
      Service
        2026-11-03 10:03 to 2026-11-30 24:00  ruiru  KSh  3,000
      Timeline
        2026-11-03 10:03 to 10:06   3 min  too short  T-1
        2026-11-09 08:00 to 08:54  54 min  down       T-2
        2026-11-20 09:00 to 09:04   4 min  too short  T-3
      Tickets and notices
        T-1  ruiru  2026-11-03 10:00 to 10:06   6 min  main route
        T-2  fibre  2026-11-09 08:00 to 08:54  54 min  main route
        T-3  ruiru  2026-11-20 09:00 to 09:04   4 min  main route
      Credit
        Old calculation             64 min  KSh   150
        Not in service at the time  -3 min          0
        Outages under 5 min         -7 min       -150
        Month's fee of KSh 2,758                    0
        New calculation             54 min  KSh     0

    S-4 Dalia, KSh 6,500 a month
      Timeline
        2026-11-03 10:00 to 10:06   6 min  down       T-1
        2026-11-09 08:00 to 08:54  54 min  down       T-2
        2026-11-20 09:00 to 09:04   4 min  too short  T-3
      Tickets and notices
        T-1  ruiru  2026-11-03 10:00 to 10:06   6 min  main route
        T-2  fibre  2026-11-09 08:00 to 08:54  54 min  main route
        T-3  ruiru  2026-11-20 09:00 to 09:04   4 min  main route
      Credit
        Old calculation      64 min  KSh  325
        Outages under 5 min  -4 min         0
        New calculation      60 min  KSh  325

    Outage credits for November 2026, in KSh, ignoring outages under 5 min
    Subscriber  Name     Fee  Old min  New min  Old credit  New credit  Difference
    S-1         Amina  3,000       64       60         150         150           0
    S-2         Brian  3,000       64       60         150         150           0
    S-3         Chege  2,758       64       54         150           0        -150
    S-4         Dalia  6,500       64       60         325         325           0
    Total                                              775         625        -150

    """
  month = Month {
    headers: with_dates,
    subscribers: [
      "S-1,Amina,3000,ruiru,,,",
      "S-2,Brian,3000,ruiru,,,2026-11-03 10:03",
      "S-2,Brian,3000,ruiru,,2026-11-03 10:03,",
      "S-3,Chege,3000,ruiru,,2026-11-03 10:03,",
      "S-4,Dalia,6500,ruiru,,2026-11-01 00:00,2026-12-01 00:00",
    ],
    tickets: [
      "T-1,ruiru,2026-11-03 10:00,2026-11-03 10:06",
      "T-2,fibre,2026-11-09 08:00,2026-11-09 08:54",
      "T-3,ruiru,2026-11-20 09:00,2026-11-20 09:04",
    ],
  }

  expect month.run("2026-11 --ignore-under 5") == CommandResult { stdout: expected }
}
