// Helpers for writing events in tests.
import time
import ./bookings { Day, Lot }
import ./events
import ./links { Ledger }
import ./matching { ShiftLimits }

// Drawn events have few values, so that they often overlap.
pub type Few = Int where 1 <= it <= 3
pub type Price = Int where 80 <= it <= 120
pub type Hotel = lis | opo

pub const header = "time,event,booking,guest,hotel,arrival,departure,rate,rooms,group"

// Returns a file with these rows. A row may leave off its empty cells at the end.
pub fn file_of(rows: Str) -> Text {
  var file = "{header}\n"
  for row in rows.lines() { file.add("{row}{",".repeat(9 - row.count(","))}\n") }
  file
}

pub fn lots_of(rows: Str) -> List<Lot> { events.read_lots(file_of(rows)) }

pub fn day(date: Str) -> Day {
  (time.Date.parse(date) else panic("not a date")).day_number()
}

// Returns the time that's this long after the start of 2027.
pub fn at(after: Duration) -> Text {
  time.format((time.parse("2027-01-01T00:00:00Z") else panic("that's a time")) + after)
}

pub fn day_at(after: Duration) -> Int { day("2027-01-01") + after.seconds() / 86_400 }

pub fn ledger_of(rows: Str, shift_limits: ShiftLimits? = none) -> Ledger {
  matching.link_replacements(lots_of(rows), 72h, shift_limits)
}

// Says whether a lot was on the books at a moment, counting those of its booking and its release.
pub fn was_held_at(lot: Lot, moment: Moment) -> Bool {
  lot.booking.booked.moment <= moment <= (lot.released()?.moment else moment)
}
