# Notes

## Rules that must always hold
In each minute, a subscriber's paths are those of the row of subscribers.csv that covers it.

1. No minute is credited twice, however many failures overlap.
2. A subscriber with one complete working path is counted as connected.
3. Every minute in service with no working path is credited, unless announced maintenance caused it,
   or `--ignore-under` was given and its outage was too short. No minute outside service is credited.
4. A minute is lost to maintenance only if notices given 48 hours ahead covered every one of the
   subscriber's paths. No notice excuses more than 14 days, or equipment that was down without a break
   from its announcement into its window.
5. Splitting a ticket into two adjoining tickets never changes the new credit. Splitting a
   subscriber's row into two adjoining rows, otherwise alike, never changes either credit.
6. Adding a ticket never lowers the new minutes.
7. `--ignore-under` never raises anyone's new minutes, and never changes their old credit.
8. The old and the new credit come from the same scale. The old is never more than the last row's
   fee, and the new is never more than the month's fee.
9. The reasons given account for the whole difference from the old credit.
10. No row is lost to stray quotes in a column that the command reads.

## Other rules

### Reading the files
- One wrong row, even from another month, stops the run before any credit is printed.
- A file can't be a link to somewhere outside the folder.
- Names and ids have to match exactly, including their case.
- Each row is a ticket or a notice of its own, even if rows share an id. Equipment can't share a name.
- Two subscribers' ids or two equipment names are refused if they differ only in invisible characters,
  in the kind or number of spaces between words, or in how an accent is encoded, whatever the rows'
  dates.
- If several of a subscriber's rows overlap, the message gives the first line that shares a minute
  with one above it.
- The line breaks that a cell is refused for are LF and CR, since only those can end a row. In a cell
  with no comma, they're trimmed from its ends. The message gives the line where the row begins.
- A ticket needs an end. For one that's still open, write the first minute of the next month, and
  correct it before that month is run.
- In the files, midnight is 00:00 of the next day, though a timeline prints it as 24:00.

### Counting the minutes
- The network is taken to be the same all month. Main uplinks have to lead to the internet. A backup
  is taken to work at once, and in the direction that's listed.
- A maintenance window takes nothing down by itself. Only a ticket says that equipment was down.
- A minute belongs to the month that it falls in, so a ticket that crosses a month's end is shared
  between the two months. The new credit can therefore be higher than the old.

### Printing a statement
- A subscriber with no timeline line and no old minutes appears only in the comparison, unless
  they're asked for. Then their statement has no `Credit`, even if their month's fee differs.
- Adjoining rows aren't joined, even if they're alike. Each has its own `Service` line, and a
  timeline line ends where its row does. So a `down` line may be shorter than `--ignore-under`.
- A timeline line names each ticket that overlaps it on its row's towers or anything that
  their main and backup uplinks lead to, or for `on backup`, only those on the main route. It names
  each notice that overlaps it and is for the same equipment as one of those tickets. A
  `maintenance` line also names each notice that counts and overlaps it, on those towers or anything
  that their uplinks lead to, even with no ticket.
- Each ticket and notice is listed once below the timeline, in the order that they're first named. A
  ticket is `main route` if it's on the main route for any line that names it. A notice that was
  late, and whose equipment was already down too, is shown as late.
- The reasons are applied in a fixed order, and each shows the shillings by which it moves the
  credit from the line above. The scale has bands, so that may be 0.
