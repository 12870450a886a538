# Reviews

## 2027-01-07, at 64ddc0c

**No bug found.**

### For the owner to decide

Each of these follows README.md or NOTES.md, but can give a wrong credit with exit code 0 and no
warning. Worst first. The subscriber pays KSh 3,000 on tower `a`, and the month is 2026-11.

1. **A date column under a slightly different heading is ignored.** With the headings
   `Service Start,Service End`, someone who left on 2026-06-01 gets KSh 300 for five hours in
   November. With `service_start,service_end` they're left out. `service-end` and `service_ends` are
   ignored too. Should a heading that's this close be refused?
2. **A notice of any length is taken as written.** README.md warns only of a ticket's mistyped year.
   A notice for `a` from 2026-10-03 to 2062-10-03, announced in time, excuses every later failure of
   `a`. Six days down in November earn 0, and not 3,000. `--summary` doesn't show why. A ticket that
   ends in 2062 does the opposite, and still credits the whole fee in May 2027. Should there be a
   longest window or ticket?
3. **Ditto marks lose a row, even in the usual order of columns.** These rows of tickets.csv give 10
   minutes and KSh 0. With `T-1` in place of each `"`, they give 5,770 minutes and 3,000.

       T-1,a,2026-11-03 10:00,2026-11-03 10:05
       ",a,2026-11-04 10:00,2026-11-08 10:00
       ",a,2026-11-09 10:00,2026-11-09 10:05

   The same happens under `notice` and `subscriber`. You settled that a line break at a cell's edge
   stays trimmed, but that question named only files that have `name` first or last. Should it stay
   trimmed in an id too? Two stray quotes in a column of notes lose the same four days, as README.md
   warns.
4. **A failure that begins after an announcement loses the whole window.** Work from 3 November 01:00
   to 8 November 03:00 is announced on 30 October. The tower fails on the 1st, two days before the
   work, and stays down until the 9th. The window's 7,320 minutes are subtracted, so the credit is
   1,500, and not 3,000. Should a notice excuse equipment that was already down when its window began?
5. **`--ignore-under` drops the short ends of a long outage.** With 60, a failure from 28 October to
   1 November 00:59 is `too short` in November. With another 210 minutes that month, the credit falls
   from 300 to 150. The ticket asks for that. Likewise, with 5, a failure that begins 3 minutes before
   a window and ends 3 after it loses all 6, which is the open question in NOTES.md.
6. **A ticket that's still open has to be corrected by hand.** If its end stays at 2026-12-01 00:00,
   as NOTES.md says to write it for November, four more days down earn 0 in December, and not 3,000.
7. **A file that's cut short can still be valid.** If `monthly_fee` is the last column, and the file
   ends inside the last row's `3000`, at `30`, the credit is 3, and not 300.

### What was tried

- 3,000 random months against a separate calculation, written for this review. They had rings of
  backups, rows with dates, notices a minute to each side of 48 hours, tickets at the month's ends,
  leap years, and seven values of `--ignore-under` or none. Every subscriber's minutes, fee and
  credits agreed, as did each timeline line's start, length and label, and the steps added up.
- Arguments at and past their limits, the years 1 and 9999, the largest fee, a full disk, and files
  and folders reached through links.
- Files with a byte order mark, CRLF, bare CR, UTF-16, control characters, odd times and fees,
  repeated rows and headers, and no rows. Each was read correctly or refused.
- 50,000 subscribers with 300,000 tickets over five years, with a chain of 3,000 links, and each with
  their own backup towers. Each took under 6 s. The slowest case was 8,000 outages on a link that feeds
  everyone, when everyone also has two rows: 18 s with `--summary`, or 27 s with `--ignore-under 5`
  too, against 1.4 s without dates.

A failing Python module wasn't tried, and the gate wasn't run.
