# Notes

## Rules that must always hold
In each minute, a subscriber's paths are those of the row of subscribers.csv that covers it.

1. No minute is credited twice, however many failures overlap.
2. A subscriber with one complete working path is counted as connected.
3. Every minute in service with no working path is credited, unless announced maintenance caused it,
   or `--ignore-under` was given and its outage was too short. No minute outside service is credited.
4. A minute is lost to maintenance only if notices given 48 hours ahead covered every one of the
   subscriber's paths. No notice excuses more than 14 days, or equipment that was down without a break
   from its announcement into its window.
5. Splitting a ticket into two adjoining tickets never changes the new credit. Splitting a
   subscriber's row into two adjoining rows, otherwise alike, never changes either credit.
6. Adding a ticket never lowers the new minutes.
7. `--ignore-under` never raises anyone's new minutes, and never changes their old credit.
8. The old and the new credit come from the same scale. The old is never more than the last row's
   fee, and the new is never more than the month's fee.
9. The reasons given account for the whole difference from the old credit.
10. No row is lost to stray quotes in a column that the command reads.

## Other rules

### Reading the files
- One wrong row stops the run before any credit is printed, even if it's from another month or is a
  notice that wouldn't count.
- A file can't be a link to somewhere outside the folder.
- Names and ids have to match exactly, including their case.
- Each row is a ticket or a notice of its own, even if rows share an id. Equipment can't share a name.
- Two subscribers' ids or two equipment names are refused if they differ only in invisible characters,
  in the kind or number of spaces between words, or in how an accent is encoded, whatever the rows'
  dates.
- A subscriber's rows may be in any order. Each has to end after it starts, and a missing date column
  is read as blank. If rows overlap, the message gives the first line that shares a minute with one
  above it.
- If subscribers.csv has no `service_end` column, a heading whose letters alone, in any case, begin
  with `serviceend` is refused, such as `service_ends`. The same goes for `service_start`.
- The line breaks that a cell is refused for are LF and CR, since only those can end a row. In a cell
  with no comma, they're trimmed from its ends. A column that's ignored may have them anywhere. The
  message gives the line where the row begins.
- In the files, midnight is 00:00 of the next day, though a timeline prints it as 24:00.

### Counting the minutes
- The network is taken to be the same all month. Main uplinks have to lead to the internet. A backup
  is taken to work at once, and in the direction that's listed. Backups may form rings.
- A maintenance window takes nothing down by itself. Only a ticket says that equipment was down.
- A minute belongs to the month that it falls in, so a ticket that crosses a month's end is shared
  between the two months. The new credit can therefore be higher than the old.

### Printing
- Subscribers appear in the order that their ids first do. The last row gives their name, and the fee
  at the head of their statement.
- A statement lists the rows that have a minute in the month under `Service`, unless one covers all of
  it. Its timeline covers only time in service.
- A subscriber with no timeline line and no old minutes appears only in the comparison, unless
  they're asked for. Then their statement has no `Credit`, even if their month's fee differs.
- Adjoining rows aren't joined, even if they're alike. Each has its own `Service` line, and a
  timeline line ends where its row does. So a `down` line may be shorter than `--ignore-under`.
- A timeline line names each ticket that overlaps it on its row's towers or anything that
  their main and backup uplinks lead to, or for `on backup`, only those on the main route. It names
  each notice that overlaps it and is for the same equipment as one of those tickets. A
  `maintenance` line also names each notice that counts and overlaps it, on those towers or anything
  that their uplinks lead to, even with no ticket.
- Each ticket and notice is listed once below the timeline, in the order that they're first named. A
  ticket is `main route` if it's on the main route for any line that names it. A notice that was
  late, and whose equipment was already down too, is shown as late.
- The reasons come in this order: the month's two ends, the overlap, time out of service, time on
  another tower, backups, maintenance, and `Outages under 5 min` or the like. Each shows the shillings
  by which it moves the credit from the line above. The scale has bands, so that may be 0. If the
  month's fee isn't the last row's, a last step such as `Month's fee of KSh 1,500` gives the rest.
- The reasons for the month's ends and the overlap go by the last row's main route.
  `Not in service at the time` subtracts the minutes in which that route had failed and no row applied.
  `On another tower at the time` is the minutes in which the earlier rows' own main routes had failed,
  less those of their time in which the last row's had.
- With `--ignore-under 5`, the comparison's title ends in `ignoring outages under 5 min`, even if
  nothing was ignored.
