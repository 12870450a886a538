# Outage Credits Recounted

This command works out what an internet provider owes each subscriber for a month's downtime, and
explains how that differs from the old calculation.

The old calculation is a Python module that adds up the outage tickets on a subscriber's main route,
so a tower and a backbone that fail together count twice. The command instead follows every tower and
backup link to find the minutes when no path worked, and subtracts announced maintenance. It still
uses the module's scale to turn minutes into shillings.

**That scale's figures are stand-ins.** Put in [your own](#setting-your-own-scale) before you credit
anyone.

## Running a month

You need Stet, Python 3.11 or later and a C compiler. From this folder, build the command, and then
run it on the files in sample/ for November 2026:

    stet release -o out/outage-credits
    out/outage-credits sample 2026-11 --subscriber S-101

It prints Amina's statement, and then a comparison of her old and new credit:

    S-101 Amina Wanjiru, KSh 2,999 a month
      Timeline
        2026-11-03 10:00 to 13:30  210 min  down         T-2, T-3
        2026-11-15 01:00 to 03:00  120 min  maintenance  T-5, M-1
        2026-11-15 03:00 to 03:20   20 min  down         T-5
      Tickets and notices
        T-2  thika-fibre  2026-11-03 10:00 to 12:30  150 min  main route
        T-3  ruiru-tower  2026-11-03 11:00 to 13:30  150 min  main route
        T-5  ruiru-tower  2026-11-15 01:00 to 03:20  140 min  main route
        M-1  ruiru-tower  2026-11-15 01:00 to 03:00  120 min  announced
      Credit
        Old calculation                    440 min  KSh   300
        Overlapping tickets counted once   -90 min          0
        Announced maintenance             -120 min       -150
        New calculation                    230 min  KSh   150

    Outage credits for November 2026, in KSh
    Subscriber  Name             Fee  Old min  New min  Old credit  New credit  Difference
    S-101       Amina Wanjiru  2,999      440      230         300         150        -150
    Total                                                      300         150        -150

Two of her tickets overlapped for 90 minutes, and 120 minutes were announced maintenance. Only the
minutes marked `down` are credited, so she has 230 where the old calculation gave her 440.

Leave out `--subscriber` to see everyone. Add `--summary` to print only the comparison, or
`--ignore-under 5` to give no credit for outages under five minutes. To run the command on another
machine, copy the whole of out/.

## Preparing your files

Make a folder with these four CSV files in UTF-8, like those in sample/. Other columns are ignored.

| File | Each row is | Columns |
|-|-|-|
| network.csv | a piece of equipment | `equipment`, `uplink`, `backup_uplinks` |
| subscribers.csv | a subscriber's plan | `subscriber`, `name`, `monthly_fee`, `tower`, `backup_towers`, and optionally `service_start`, `service_end` |
| tickets.csv | a failure | `ticket`, `equipment`, `start`, `end` |
| maintenance.csv | a notice of planned work | `notice`, `equipment`, `start`, `end`, `announced` |

Equipment is anything that can fail, such as a tower, a router or a link. Its uplink is other
equipment, or `internet`. A subscriber's *main route* is their tower and the uplinks above it. Separate
several backups with `;`, which a name therefore can't have.

Write fees in whole shillings, and times in Kenyan time, as in `2026-11-03 14:05`. A period includes
its start and not its end. Keep earlier months' tickets in the file, since they help to decide whether
a notice counts. If a ticket is still open, end it at the first minute of the next month, and correct
it before you run that month.

A row that the command can't make sense of stops the run, and the message gives its file and line.
But there are three mistakes that it can't catch:

- **A ticket with a mistyped year** is taken as written. An end typed as 2062 for 2026 credits the
  whole fee every month.
- **Dates under the wrong heading** are ignored with no warning, if the heading is something like
  `End date` or `sevice_end`. Only a close one, such as `Service-End Date`, is refused.
- **Two stray `"` in a column of notes,** such as ditto marks, lose the rows between them. They're
  noticed only in the columns above, where a cell is refused if it has a line break inside it, or
  both a line break and a comma.

## Setting your own scale

The stand-in scale gives these shares of the monthly fee, and half a shilling rounds up.

| Downtime in the month, at least | 1 h | 4 h | 12 h | 24 h | 48 h | 72 h |
|-|-|-|-|-|-|-|
| Share of the monthly fee | 5% | 10% | 20% | 30% | 50% | 100% |

Edit `SCALE` in legacy/outage_credits.py, and then **run `stet release` again,** as above. That one
edit is enough, but editing the copy of the file in out/ does nothing.

You can have any number of bands, in any order, each starting at its own minute. A share may have
decimals, so `(90, 2.5)` gives 2.5% from 90 minutes on. The release fails if a share is outside 0 to
100%, or is lower than the one for less downtime.

## The finer rules

Read these when your month needs them. [NOTES.md](NOTES.md) has the remaining details.

### Announced maintenance

A notice counts if it was announced at least 48 hours before its window starts, and its equipment
worked for at least one minute from the announcement to the window's first minute, both included.
Otherwise it excuses nothing, and the statement says that it was `announced late` or `already down`.

Work on one path doesn't excuse a failure of another. A minute without service is `maintenance` only
if the subscriber would have had a path but for the equipment under notices that count, and each of
their paths, main or backup, has such equipment. That equipment needn't have a ticket.

A window longer than 14 days is refused, so list longer work as several notices. Announce them all
before the work begins, or a later one may be ignored because its equipment was already down.

### Joining, leaving, moving and changing plan

Give a subscriber a row for each period, with its own fee and towers. A blank date means no bound, and
two of their rows can't share a minute. Here Amina moves and changes plan on 11 November:

    subscriber,name,monthly_fee,tower,backup_towers,service_start,service_end
    S-1,Amina,2999,ruiru-tower,,,2026-11-11 00:00
    S-1,Amina,6500,karen-tower,,2026-11-11 00:00,

The new calculation judges each minute by the towers of the row that covers it. It puts all those
minutes through the scale once, at the *month's fee*, which is the comparison's `Fee`. That's each
row's fee times its share of the month, added up and then rounded half up. The bands don't shrink for
someone who had only part of a month.

The old calculation knows no dates. It takes the tower and the full fee of the *last row*, which is
the latest with a minute in the month. Someone who has no such row is left out.

### Leaving out short outages

`--ignore-under` takes a whole number of minutes from 1 to 60. An outage that's shorter is shown as
`too short` and earns nothing, while one that lasts at least that long is credited in full. The old
calculation still counts every ticket.

An outage is an unbroken run of one subscriber's minutes without service, however many tickets and
adjoining rows it spans, even on different towers. Time on a backup, under maintenance, outside their
rows or in another month ends it.

## What's proved

The compiler proves these for every network and every set of subscribers, tickets and notices, in any
run that reaches a result. The main promises are in src/promises.stet.

- No minute is credited twice, however many failures overlap.
- A subscriber with one complete working path is counted as connected. The paths and main routes are
  exactly those that the listed uplinks and backups give.
- A minute is credited exactly when the subscriber was in service with no working path, unless the
  rules above make it maintenance or too short.
- Nobody loses a minute to maintenance unless notices given 48 hours ahead covered every path. No
  notice excuses more than 14 days, and one that doesn't count excuses nothing.
- With the same options, splitting a ticket into two adjoining tickets never changes the new minutes,
  and adding a ticket never lowers them. `--ignore-under` never raises them.
- Exactly the subscribers with a row in the month get a result, each from their own rows. Each row
  gets its own towers' timeline, with no gap or overlap.
- The month's fee and the last row are as described above, and the month's fee is never more than the
  highest of the rows' fees.
- The steps under `Credit` add up to the whole difference between the two credits. Each has the minutes
  that its reason names, except that the overlap gets whatever is left. Each moves the credit to the
  one for the minutes so far, at the last row's fee, apart from a last step for the month's fee.

The proofs can't see into Python. So these hold provided that it always gives the same credit for the
same minutes and fee, which is only tested:

- The old and the new credit come from one scale.
- Splitting a ticket never changes the new credit, and splitting a row into two adjoining rows that
  are otherwise alike never changes either credit.
- `--ignore-under` never changes the old credit.

Python's answers are checked on every run. The command prints no credits if there are too few or too
many, if a credit is negative or above its fee, or if the old minutes aren't the sum of the main
route's tickets that were opened in the month. It also checks that each subscriber's rows are in order
and share no minute.

## What's only tested

The proofs begin once the rows have been read and gathered by subscriber, and end before anything is
printed. So they can't notice a row that was lost to stray quotes, or dates that were ignored. These
parts are only tested:

- Reading the files and the options, which includes the times, where a month begins and ends,
  gathering each subscriber's rows, and what's refused.
- The Python module, and so the scale's bands and rounding. The tests take their figures from `SCALE`,
  so they can't tell whether yours are the right ones.
- That the minutes left for the overlap are those that the old module counted more than once, and the
  order of the steps, which decides how many shillings each one shows.
- The exit codes and all the printing, including the totals, how a timeline's lines are cut and
  labeled, and which tickets and notices they name.

The tests compare every printed line with a slow model's, on small generated networks. The scripts in
test/ check 50,000 subscribers against a separate calculation, and check that busy months stay fast.
Run them all with `stet test --scripts`. slow/own_scale.py, which is run by hand, checks that they
pass with other scales, and still catch a wrong band edge or rounding.

## Exit codes

| Code | What happened |
|-|-|
| 1 | A file has a mistake, the subscriber is unknown or had no service in the month, or Python's answer failed a check. |
| 2 | An argument is wrong, or a file can't be read. |
| 3 | Output was lost, as on a full disk. |
| 101 | The Python module crashed, or answered with something other than a 64-bit integer, such as a float. No credits are printed. |
| 141 | The pipe was closed, as after `head`. There's no message. |

## Large months

A month with 50,000 subscribers and 5,000 tickets takes a second or two. Ten times that provider takes
about 6 seconds, or 12 if one subscriber in five has dates. Brief tickets, or *blips*, add little:
100,000 on 50,000 routers, or 324,000 on 900 towers, take about 3 seconds.

Memory is the tighter limit, since a timeline is kept for each combination of towers. 8,000 outages on
a link that feeds 900 towers take about 1 GB, or 320 MB with `--summary`. A subscriber with their own
router has their own timeline, so 324,000 blips on the towers above 50,000 routers take about 1 GB and
8 seconds, even with `--summary`.

## Finding your way in the code

Start with src/service.stet, which has the rule for one minute. A run then goes through src/ in this
order:

1. rows.stet reads the CSV files, and records.stet says what their rows mean.
2. search.stet makes a timeline for each combination of towers, and history.stet adds it up.
3. account.stet puts each subscriber's month together, and prices.stet asks Python for the shillings.
   recount.stet runs this stage and the one before.
4. statement.stet prints each subscriber's lines and steps, and report.stet prints the comparison.

The tests in src/runs/ show whole months with their output, grouped by rule.
