# Outage Credits Recounted

Works out what an internet provider owes each subscriber for a month's downtime, and explains how
that differs from the old calculation.

The old Python module, legacy/outage_credits.py, adds up the tickets on a subscriber's main route,
so a tower and a backbone that fail together count twice. This command follows every tower and
backup link to find the minutes when no path worked, and subtracts announced maintenance. It calls
the Python module for the old minutes, and to turn both totals into shillings.

## Running it

Building needs Python 3.11 or later and a C compiler. Ship the whole of out/.

    stet release -o out/outage-credits
    out/outage-credits sample 2026-11                     # timelines, then the comparison
    out/outage-credits sample 2026-11 --summary           # only the comparison
    out/outage-credits sample 2026-11 --ignore-under 5    # no credit for shorter outages
    out/outage-credits sample 2026-11 --subscriber S-101

The last of those prints:

    S-101 Amina Wanjiru, KSh 2,999 a month
      Timeline
        2026-11-03 10:00 to 13:30  210 min  down         T-2, T-3
        2026-11-15 01:00 to 03:00  120 min  maintenance  T-5, M-1
        2026-11-15 03:00 to 03:20   20 min  down         T-5
      Tickets and notices
        T-2  thika-fibre  2026-11-03 10:00 to 12:30  150 min  main route
        T-3  ruiru-tower  2026-11-03 11:00 to 13:30  150 min  main route
        T-5  ruiru-tower  2026-11-15 01:00 to 03:20  140 min  main route
        M-1  ruiru-tower  2026-11-15 01:00 to 03:00  120 min  announced
      Credit
        Old calculation                    440 min  KSh   300
        Overlapping tickets counted once   -90 min          0
        Announced maintenance             -120 min       -150
        New calculation                    230 min  KSh   150

    Outage credits for November 2026, in KSh
    Subscriber  Name             Fee  Old min  New min  Old credit  New credit  Difference
    S-101       Amina Wanjiru  2,999      440      230         300         150        -150
    Total                                                      300         150        -150

Only the minutes marked `down` are credited. The exit code is 1 for a mistake in the files, a
subscriber who is unknown or had no service in the month, or an answer from Python that fails the
checks below, 2 for a wrong argument or a file that can't be read, and 3 if output was lost, as on a
full disk. A closed pipe, as after `| head`, ends it quietly with 141. If the Python module crashes,
or answers with a float or anything else that isn't a 64-bit integer, it says why, ends with 101 and
prints no credits.

## Joining, leaving, moving and changing plan

A subscriber may have several rows in subscribers.csv, in any order, each with its own fee and towers
from `service_start` to `service_end`. A blank or a missing column means no bound. An end has to be
after its start, and two rows of one subscriber can't share a minute, in any month.

    subscriber,name,monthly_fee,tower,backup_towers,service_start,service_end
    S-1,Amina,2999,ruiru-tower,,,2026-11-11 00:00
    S-1,Amina,6500,karen-tower,,2026-11-11 00:00,

Only rows with a minute in the month count, and a subscriber with none is left out. The others appear
in the order that their ids first do. Their *last row* is the latest that counts, and gives their name.

- **The new credit** judges each minute by the towers of the row that covers it. All those minutes go
  through the scale once, at the *month's fee*, which is the comparison's `Fee`. That's each row's
  fee times its minutes in the month, summed, divided by the month's minutes and rounded half up. The
  bands don't shrink.
- **The old credit** knows no dates. It takes the last row's tower and full fee for the whole month.
- **A statement** is headed by the last row's fee, and lists the rows under `Service` unless one
  covers the whole month. Its timeline covers only time in service.
- **The reasons** are priced at the last row's fee, and those for the month's ends and the overlap go
  by its main route. `Not in service at the time` subtracts the minutes in which that route had
  failed and no row applied. `On another tower at the time` is the minutes in which the earlier rows'
  own main routes had failed, less those of their time in which the last row's had. If the month's
  fee differs, a last step such as `Month's fee of KSh 1,500` gives the remaining shillings.

## Announced maintenance

A notice's window can be at most 14 days long. A longer one is refused, in any month and whether or not
it would count. **List longer work as several notices.** Announce them all before the work begins,
since one that's announced while its equipment is down may fail the second test below.

A notice counts only if it passes both of these tests. Otherwise all of it excuses nothing.

- It was announced at least 48 hours before its window starts. If not, it's shown as
  `announced late, so ignored`.
- Its own equipment worked for at least one minute from the announcement to the window's first
  minute, both included. If not, it's shown as `already down, so ignored`. This goes by every ticket
  on that equipment, so keep earlier months' tickets in tickets.csv.

A minute without service is subtracted as `maintenance` only if both of these hold. Otherwise it's
`down`. So work on one path doesn't excuse a failure of another.

- The subscriber would have had a path, had the equipment under notices that count been working.
- Each of their paths, main or backup, has equipment that's inside the window of a notice that
  counts. That equipment needn't have a ticket.

## Leaving out short outages

With `--ignore-under MINUTES`, a whole number from 1 to 60, an outage that's shorter earns nothing.
One that lasts exactly that long, or longer, is credited in full. The option works with `--summary`
and `--subscriber`, and the old minutes and the old credit still count every ticket.

An outage is an unbroken run of one subscriber's `down` minutes, however many tickets and adjoining
rows it spans. Time on a backup, under maintenance, out of service or in another month ends it.

With `--ignore-under 5`, the timeline shows an ignored outage as `too short`, and the step
`Outages under 5 min` subtracts its minutes, after maintenance and before the month's fee. The
comparison's title ends in `ignoring outages under 5 min`, even if nothing was ignored.

## The files

The folder has four CSV files in UTF-8, like those in sample/. Other columns are ignored.

| File | Columns |
|-|-|
| network.csv | `equipment`, `uplink`, `backup_uplinks` |
| subscribers.csv | `subscriber`, `name`, `monthly_fee`, `tower`, `backup_towers`, and optionally `service_start`, `service_end` |
| tickets.csv | `ticket`, `equipment`, `start`, `end` |
| maintenance.csv | `notice`, `equipment`, `start`, `end`, `announced` |

- Equipment is anything that can fail: a tower, a router or a link. Its uplink is other equipment,
  or `internet`. Separate several backups with `;`, which a name therefore can't have. Backups may
  form rings.
- Times are Kenyan time, as in `2026-11-03 14:05`. A span includes its start and not its end.
- If subscribers.csv has no `service_end` column, a heading whose letters alone, in any case, begin
  with `serviceend` is refused, such as `service_ends` or `Service-End Date`. The same goes for
  `service_start`. That's the limit of the check: dates under any other heading, such as `End date` or
  `sevice_end`, are ignored like any other column, with no warning.
- In these columns, a cell is refused if it has a line break between other characters, or has both a
  comma and a line break, even at its edge. Two stray `"`, such as ditto marks, would otherwise join
  the rows between them. Other columns may have line breaks, as ticket notes do, so stray quotes there
  can't be noticed, and the rows between them are lost.
- A ticket of any length is taken as written, so watch for a mistyped year. An end typed as 2062 for
  2026 credits the whole fee every month.
- Fees and credits are whole shillings. Half a shilling rounds up.

| Downtime in the month, at least | 1 h | 4 h | 12 h | 24 h | 48 h | 72 h |
|-|-|-|-|-|-|-|
| Share of the monthly fee | 5% | 10% | 20% | 30% | 50% | 100% |

These figures are stand-ins. Replace them before real use, in `SCALE` in legacy/outage_credits.py, and
then **release again**, as under "Running it". Editing the copy of that file in out/ does nothing.

That one edit is enough. There may be any number of bands, in any order, each starting at its own
minute. A share is from 0 to 100%, and may have decimals, as in `(90, 2.5)`. The release fails if a
share is outside that range, or is lower than the one for less downtime.

## What's proved

These rules hold for every network and every set of subscribers, tickets and notices, in any run that
gets as far as a result. The proofs begin once the rows have been read and gathered by subscriber, and
end with the figures before they're printed. So they can't notice a row that was lost to stray quotes
in a column of notes, or dates that were ignored under a heading that isn't close enough to be refused.

A rule about splitting or adding compares two runs with the same `--ignore-under`, or both without it.

**Each subscriber's minutes** (src/credit_promises.stet, src/promises.stet, src/timeline.stet and
src/events.stet):

- Exactly the subscribers with a row in the month get a result, each from their own rows.
- Each minute is judged by the towers of the row that covers it. No minute outside a subscriber's
  service is credited.
- Each row gets the timeline of its own towers, with no gap or overlap.
- No minute is credited twice, however many failures overlap.
- A subscriber with one complete working path is counted as connected.
- A notice counts exactly when it passes the two tests under "Announced maintenance".
- A minute in service is down exactly when no path worked, unless it meets both conditions for
  `maintenance` in that section.
- A minute is subtracted as maintenance only if notices given 48 hours ahead covered every path.
- No notice excuses more than 14 days.
- If every path has a failure that no notice excuses, the minute is down, whatever other notices there
  are. A notice that was late, or whose equipment was already down, excuses nothing.
- Without `--ignore-under`, exactly the minutes that are down are credited. With it, exactly those in
  an outage that lasts at least that long, as "Leaving out short outages" measures it.
- `--ignore-under` never raises anyone's new minutes.
- Splitting a ticket into two adjoining tickets never changes the new minutes.
- Adding a ticket never lowers the new minutes.

**The network** (src/network.stet): its links are exactly the listed uplinks and backups, and a main
route is exactly the tower and the main uplinks above it.

**Each subscriber's shillings** (src/credit_promises.stet and src/recount.stet):

- The month's fee and the last row are as "Joining, leaving, moving and changing plan" describes. The
  month's fee is never more than the highest of the rows' fees.
- The steps add up to the whole difference from the old credit to the new.
- After each step but the one for the month's fee, the credit is the one for the minutes so far, at the
  last row's fee.

The proofs can't see into Python. The next four rules hold provided that it always gives the same
credit for the same minutes and fee, which is only tested.

- The old and the new credit come from one scale. The old is for the old minutes at the last row's fee,
  and the new is for the new minutes at the month's fee.
- Splitting a ticket never changes the new credit.
- Splitting a row into two adjoining rows, otherwise alike, never changes either credit.
- `--ignore-under` never changes the old credit.

**The minutes beside each reason** (src/reasons.stet and src/recount.stet):

- Those for backups, maintenance and short outages are the minutes that the subscriber spent that way
  while in service.
- Those for the month's two ends are the minutes by which tickets on the last row's main route ran past
  its end, or ran into it from an earlier month.
- Those for time out of service and on another tower are as "Joining, leaving, moving and changing
  plan" describes.
- The overlap gets whatever minutes are left.

## What's checked on every run

The command stops before it prints a credit unless all of these hold.

- Python gave as many answers as it was asked for.
- No credit is negative, no old credit is above the last row's fee, and no new credit is above the
  month's fee.
- Each subscriber's old minutes are the sum of the tickets on their last row's main route that were
  opened in the month.
- Each subscriber's rows share no minute, and have been put in order of time.

## What's only tested

- Reading the files, which includes turning times into minutes, where each month begins and ends, that
  valid files are accepted, and the refusals of stray quotes, close headings and long windows.
- The Python module, and so the scale's bands and rounding. The tests take the figures from `SCALE`,
  so they can't tell whether those are the right ones. slow/own_scale.py, which is run by hand, checks
  that they pass with other scales, and still catch a wrong band edge or rounding.
- Gathering the rows by subscriber, in the order that the ids first appear, and the refusals of
  overlapping rows and of ids that look alike.
- That the minutes left for the overlap are those that the old module counted more than once.
- The order of the reasons. Since the scale has bands, that decides how many shillings each one shows.
- `--subscriber`, `--summary`, reading `--ignore-under`, the exit codes and all the printing,
  including the totals, cutting a timeline's lines to their rows, marking them `too short`, and which
  tickets and notices a line names.

The tests compare every printed line with a slow model's, on generated networks with five subscribers
who share towers and have different fees, backups and dates, with and without `--ignore-under`.
test/large.py compares each subscriber's minutes, credits, timeline and steps with a separate
calculation, for 50,000 subscribers and 5,000 tickets: without dates, with them, and with
`--ignore-under 60` too. The command does each in a second or two. test/flapping.py checks that a link
with thousands of tickets doesn't make each line slower to print, and test/blips.py that months with
100,000 blips or more take under ten seconds, on networks of several shapes.

## Larger months

The whole network is searched once for every 64 minutes in which something changes, so more tickets
add little time. 100,000 blips on 50,000 routers, or 324,000 on 900 towers, take about 3 seconds, with
backup uplinks or without. Ten times large.py's equipment, subscribers and tickets takes about 6
seconds, or 12 if one subscriber in five has dates.

A timeline is kept in memory for each combination of towers, so 8,000 outages on a link that feeds 900
towers take about 1 GB, or 320 MB with `--summary`. A subscriber with their own router has their own
timeline, so 324,000 blips on the towers above 50,000 routers take about 1 GB, and 8 seconds, even
with `--summary`.
