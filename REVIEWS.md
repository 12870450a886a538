# Reviews

## 2027-01-07, at 64ddc0c

**No bug found.**

### For the owner to decide

Each of these follows README.md or NOTES.md, but can give a wrong credit with exit code 0 and no
warning. Worst first. The subscriber pays KSh 3,000 on tower `a`, and the month is 2026-11.

1. **A date column under a slightly different heading is ignored.** With the headings
   `Service Start,Service End`, someone who left on 2026-06-01 gets KSh 300 for five hours in
   November. With `service_start,service_end` they're left out. `service-end` and `service_ends` are
   ignored too. Should a heading that's this close be refused?
2. **A notice of any length is taken as written.** README.md warns only of a ticket's mistyped year.
   A notice for `a` from 2026-10-03 to 2062-10-03, announced in time, excuses every later failure of
   `a`. Six days down in November earn 0, and not 3,000. `--summary` doesn't show why. A ticket that
   ends in 2062 does the opposite, and still credits the whole fee in May 2027. Should there be a
   longest window or ticket?
3. **Ditto marks lose a row, even in the usual order of columns.** These rows of tickets.csv give 10
   minutes and KSh 0. With `T-1` in place of each `"`, they give 5,770 minutes and 3,000.

       T-1,a,2026-11-03 10:00,2026-11-03 10:05
       ",a,2026-11-04 10:00,2026-11-08 10:00
       ",a,2026-11-09 10:00,2026-11-09 10:05

   The same happens under `notice` and `subscriber`. You settled that a line break at a cell's edge
   stays trimmed, but that question named only files that have `name` first or last. Should it stay
   trimmed in an id too? Two stray quotes in a column of notes lose the same four days, as README.md
   warns.
4. **A failure that begins after an announcement loses the whole window.** Work from 3 November 01:00
   to 8 November 03:00 is announced on 30 October. The tower fails on the 1st, two days before the
   work, and stays down until the 9th. The window's 7,320 minutes are subtracted, so the credit is
   1,500, and not 3,000. Should a notice excuse equipment that was already down when its window began?
5. **`--ignore-under` drops the short ends of a long outage.** With 60, a failure from 28 October to
   1 November 00:59 is `too short` in November. With another 210 minutes that month, the credit falls
   from 300 to 150. The ticket asks for that. Likewise, with 5, a failure that begins 3 minutes before
   a window and ends 3 after it loses all 6, which is the open question in NOTES.md.
6. **A ticket that's still open has to be corrected by hand.** If its end stays at 2026-12-01 00:00,
   as NOTES.md says to write it for November, four more days down earn 0 in December, and not 3,000.
7. **A file that's cut short can still be valid.** If `monthly_fee` is the last column, and the file
   ends inside the last row's `3000`, at `30`, the credit is 3, and not 300.

### What was tried

- 3,000 random months against a separate calculation, written for this review. They had rings of
  backups, rows with dates, notices a minute to each side of 48 hours, tickets at the month's ends,
  leap years, and seven values of `--ignore-under` or none. Every subscriber's minutes, fee and
  credits agreed, as did each timeline line's start, length and label, and the steps added up.
- Arguments at and past their limits, the years 1 and 9999, the largest fee, a full disk, and files
  and folders reached through links.
- Files with a byte order mark, CRLF, bare CR, UTF-16, control characters, odd times and fees,
  repeated rows and headers, and no rows. Each was read correctly or refused.
- 50,000 subscribers with 300,000 tickets over five years, with a chain of 3,000 links, and each with
  their own backup towers. Each took under 6 s. The slowest case was 8,000 outages on a link that feeds
  everyone, when everyone also has two rows: 18 s with `--summary`, or 27 s with `--ignore-under 5`
  too, against 1.4 s without dates.

A failing Python module wasn't tried, and the gate wasn't run.

## 2027-01-07, second review, at c3748d3

**One bug: a month with many blips takes up to two minutes.** No wrong answer was found.

### The bug

The input is 50,000 subscribers on 900 towers, each with their own router, which drops for 3 minutes
twice in the month. README.md counts a router as equipment, and the ticket says that monitoring opens
a ticket for every blip.

- network.csv has `core` on `internet`, `t0` to `t899` on `core`, and `r0` to `r49999`, with `r{i}`
  on `t{i % 900}`.
- Subscriber `S{i}` pays 3,000 on `r{i}`. There are no backups, dates or notices.
- Ticket `n`, from 0 to 99,999, is on `r{n % 50000}`. It starts `n * 7919 % 43190` minutes into
  2026-11, and lasts 3.

This should take a few seconds. The command reads the same files for December in 1.1 s, and a plain
Python script, which needn't handle backups here, finds everyone's November minutes in 1.4 s.

The released program took **113 s** with `--summary --ignore-under 5`, and **65 s** to look up one
subscriber, with `--subscriber S7 --summary`. Its answers were right.

README.md warns of 90 s for a provider ten times this size. But tickets alone do it too. With the same
subscribers straight on the 900 towers, and evenly spread blips of 3 minutes:

| Blips for each tower, a day | Tickets | `--summary --ignore-under 5` |
|-|-|-|
| 1 | 27,000 | 4.5 s |
| 4 | 108,000 | 30 s |
| 12 | 324,000 | 96 s, and 84 s for one subscriber. The Python script takes 3.7 s. |

### For the owner to decide

1. **Replacing the scale, as README.md says to, stops the release.** With `(60, 5)` changed to
   `(60, 3)` in `SCALE`, `stet release` fails, and says that out/ still has the previous release.
   21 of the 139 tests depend on the stand-in figures, which README.md doesn't mention. Editing the
   copy of outage_credits.py in the shipped folder instead changes nothing, with no warning. Every
   real user has to take this step. Should it need only the one edit?

The rest follow the rules as written, but can give a wrong credit with exit code 0 and no warning. The
subscriber pays KSh 3,000 on tower `a`, and the month is 2026-11.

2. **A statement never shows when a notice was announced.** A tower fails on 3 November at 10:00 for
   four days, and a notice for that time is written at 10:30. If `announced` has the day and month
   swapped, as `2026-03-11 10:30`, the credit is 0, and not 3,000. The statement says only
   `announced`, so nobody who reads it can see the slip. Should it give the time?
3. **A postponed notice still excuses its first date.** `M1` is listed for 3 to 6 November, and again,
   announced later, for 20 to 23 November. A real failure in the first three days earns 0, and not
   3,000. Should two notices with one id, for the same equipment, be refused?
4. **A row that ends at 23:59 leaves a minute out of service.** One row ends at 2026-11-15 23:59, and
   the next starts at 2026-11-16 00:00. A failure of exactly 72 hours across them earns 1,500, and not
   3,000. With `--ignore-under 60`, one from 23:30 to 00:40 is two that are `too short`, and earns 0,
   and not 150. Should a gap of one minute be refused?
5. **Ids that differ only in case are two subscribers.** If a change of plan on the 16th is entered
   under `s1` for `S1`, 72 hours down, half on each side, earn 450 twice, and not 3,000. Without
   dates, the person is credited twice. The same goes for `S–1`, with an en dash, and `S-1`. Should
   these be refused, like other ids that look alike?
6. **A comma in a fee can pass in a file that's typed by hand.** Under headings that end in
   `monthly_fee,note`, a row that ends in `3,000`, with no cell for the note, has a fee of 3. Five
   hours down earn 0, and not 300.

### What was tried

- A failing Python module, in a copy of the project: exceptions, exits, a kill, endless recursion,
  and answers that were out of range or of the wrong type. Each ended as README.md says, with no
  credits printed. `True` is taken as 1. A slow module and one that prints both gave a normal result.
- `stet release`, and the shipped folder: moved, linked, on the PATH, with no environment, in another
  time zone, with a decoy outage_credits.py in the current folder and on PYTHONPATH, and 20 runs at
  once. All gave the sample's output. Without its Python, the program says what's missing.
- 1,500 random months against a separate calculation of whole statements. That covers what the first
  review didn't compare: the tickets and notices on each line, their order and roles, and each
  reason's minutes and shillings. All agreed, as did the totals and `--subscriber`.
- Output sent into tickets.csv, a pipe or a folder in a file's place, Windows-1252 text, closed
  standard streams, odd folder names, quotes inside names, wide scripts, and repeated tickets. Each
  was read correctly or refused. If an option is given twice, the last is taken.
- 50,000 subscribers with a row for each day (18 s, 807 MB), with nightly notices on all equipment
  (3 s), and with 2,000,000 tickets over ten years (16 s).

A file that's replaced in the middle of a run wasn't tried. What README.md calls proved wasn't checked
again, as the issue asked, and the gate wasn't run.
