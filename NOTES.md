# Notes

## Open questions
- **Which minutes does maintenance excuse?** The spec only says to subtract it. Here a minute
  without service is subtracted if the subscriber would have had a path, had the equipment under
  announced maintenance been working. So work on a tower doesn't excuse a backbone failure at the
  same time. But if the main link fails while the backup is off for announced work, those minutes
  are subtracted. Should they be credited?
- **How much notice makes maintenance "announced"?** The spec gives no period, so any notice up to
  the minute that the work begins will do. A window that was announced later excuses nothing.
- **Is the credit scale right?** The spec gives no figures, so those in legacy/outage_credits.py
  are made up. So is the old way of adding: whole tickets on the main route, in the month that they
  were opened.

## Rules that must always hold
1. No minute is credited twice, however many failures overlap.
2. A subscriber with one complete working path is counted as connected.
3. Splitting an outage ticket into two adjoining tickets never changes the new credit.
4. Every minute with no working path is credited, unless announced maintenance caused it.
5. The old and the new credit come from the same scale, and neither is more than the monthly fee.
6. The reasons given account for the whole difference from the old credit.
