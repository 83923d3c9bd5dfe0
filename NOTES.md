# Notes

## Open questions
SPEC.md is a brief, so these were decided here. Each would change the numbers.

1. **A guest holds two rooms for weeks, and gives one up. Was it a duplicate?** The events can't
   say. It counts as a lost room, unless the other was booked around the time of the cancellation,
   or was booked later at a lower rate.
2. **Does a booking for quite different dates replace a canceled one?** Here it doesn't: the two
   have to share a night. Otherwise a weekly traveler's next trip would hide every real
   cancellation.
3. **Is a move to another hotel of the chain lost business?** Here it's a replacement, and is
   reported apart from repricing.
4. **Does the booking office send amendments, early departures or several currencies?** None is in
   the format. An amendment has to come as a cancellation and a new booking, and all rates have to
   be in one currency.

## Rules that must always hold
1. A replaced booking never counts as a lost stay.
2. Two rooms that were both occupied are never merged as duplicates.
3. For every night, bookings added minus bookings removed equal the final rooms held.
4. Each replacement is used only once: one new room never stands in for two canceled rooms on the
   same night.
5. A stranger's booking never hides a cancellation. Only the same guest, or a member of the group,
   can replace a booking.
6. The order of the rows in the file never changes a report.
