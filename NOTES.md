# Notes

## Open questions
- **Should a line break at the very start or end of a used cell be refused too?** Only one between
  other characters is, and the rest are trimmed. So two stray quotes can still join two neighboring
  rows if `name` is the file's first or last column, and one of the two names is just the `"`.
  Refusing those would also refuse a name that was pasted with a line break after it.

## Rules that must always hold
1. No minute is credited twice, however many failures overlap.
2. A subscriber with one complete working path is counted as connected.
3. Splitting an outage ticket into two adjoining tickets never changes the new credit.
4. Every minute with no working path is credited, unless announced maintenance caused it.
5. The old and the new credit come from the same scale, and neither is more than the monthly fee.
6. The reasons given account for the whole difference from the old credit.
7. Adding a ticket never lowers the new minutes.
8. A notice never excuses equipment that was down without a break from its announcement into its
   window.
9. A subscriber loses a minute's credit to maintenance only if notices given 48 hours ahead covered
   every one of their paths in that minute.

## Other rules
- A maintenance window takes nothing down by itself. Only a ticket says that equipment was down.
- A notice that was late, and whose equipment was already down too, is shown as late.
- A minute belongs to the month that it falls in, so a ticket that crosses a month's end is shared
  between the two months. The new credit can therefore be higher than the old.
- A ticket needs an end. For one that's still open, write the first minute of the next month, and
  correct it before that month is run.
- In the files, midnight is 00:00 of the next day, though a timeline prints it as 24:00.
- A file can't be a link to somewhere outside the folder.
- Tickets may share an id, as the halves of a split one might. Subscribers and equipment may not,
  even with a difference in invisible characters, in the kind or number of spaces between words, or
  in how an accent is encoded.
- Names and ids have to match exactly, including their case.
- Main uplinks have to lead to the internet. A backup is taken to work at once, and in the direction
  that's listed.
- The line breaks that a cell is refused for are LF and CR, since only those can end a row. Like
  spaces, they're trimmed from its ends first. The message gives the line where the row begins.
- One wrong row, even from another month, stops the run before any credit is printed.
- The network and the subscribers are taken to be the same all month.
- A subscriber whose main route never failed appears only in the comparison, unless they're asked for.
- A timeline line names each ticket that overlaps it on the subscriber's towers or anything that
  their main and backup uplinks lead to, or for `on backup`, only those on the main route. It names
  each notice that overlaps it and is for the same equipment as one of those tickets. A
  `maintenance` line also names each notice that counts and overlaps it, on those towers or anything
  that their uplinks lead to, even with no ticket.
- The reasons are applied in a fixed order, and each shows the shillings by which it moves the
  credit from the line above. The scale has bands, so that may be 0.
