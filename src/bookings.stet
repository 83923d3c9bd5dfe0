// Bookings, and what became of their rooms.
import time

pub type Money = Decimal(2)
pub type Rate = Money where it >= 0, "can't be negative"
pub type Rooms = Int where it >= 1, "must be at least 1"

// A night is named by the day on which it begins.
pub type Day = time.DayNumber

// When something happened. `moment` orders events, and `day` is the date as the office wrote it.
pub data Stamp { moment: Moment, day: Day }

// Anything longer is a placeholder or a slip, and the reports would count it night by night.
pub const max_nights = 1000

// A block holds a group's rooms until its members book their own.
pub data Booking {
  code: Text,
  guest: Text,
  hotel: Text,
  group: Text?,
  is_block: Bool,
  arrival: Day,
  departure: Day,
  rate: Rate,
  booked: Stamp,
} where arrival < departure <= arrival + max_nights

// Rooms that stay to the end may check out at several times, and have the one with the last date.
pub data Visit { checked_in: Stamp, checked_out: Stamp? = none }

pub type Outcome =
  | open
  | occupied(Visit)
  | canceled(Stamp)
  | no_show(Stamp)
  | left_early(Stamp)  // These nights were given back, and count as canceled.

// The rooms of one booking that ended the same way at the same time. Most bookings are one lot,
// but one that's canceled or checked in a few rooms at a time is several. Rooms that leave early
// are two lots, for the nights kept and those given back, each with its own dates in `booking`.
// `given_back` and `kept_nights` lead from one to the other.
pub data Lot { booking: Frozen<Booking>, rooms: Rooms, outcome: Outcome }

// Returns when the rooms were given up, or none if they're held to the end.
pub fn Lot.released(self) -> Stamp? {
  match @outcome {
    :open | :occupied(_) => none
    :canceled(stamp) | :no_show(stamp) | :left_early(stamp) => stamp
  }
}

pub fn Lot.is_held(self) -> Bool {
  claim result == (@outcome is :open | :occupied(_))

  @released() is none
}

pub fn Lot.was_occupied(self) -> Bool { @outcome is :occupied(_) | :left_early(_) }

// Returns the position of the nights that a lot gave back, if its rooms left early.
pub fn given_back(lots: [Lot], id: Size) -> Size? {
  if lots.get(id + 1)?.outcome is some(:left_early(_)) { id + 1 } else { none }
}

// Returns the position of the nights that were kept, if a lot is nights that were given back.
pub fn kept_nights(lots: [Lot], id: Size) -> Size? {
  require id < lots.size
  claim if result is some(kept) { given_back(lots, kept) == id }

  if id > 0 and lots[id].outcome is :left_early(_) { id - 1 } else { none }
}

// Says whether two rooms were occupied side by side: `id` is nights that were given back, and
// `other` is part of a room that has one of the kept nights and had checked in before that
// check-out. Those nights never go on as that room, whichever was booked first.
pub fn stood_beside(lots: [Lot], id: Size, other: Size) -> Bool {
  require id < lots.size, other < lots.size

  kept = kept_nights(lots, id) else return false
  room = kept_nights(lots, other) else other
  :occupied(leaving) = lots[kept].outcome else return false
  :occupied(staying) = lots[room].outcome else return false
  check_out = leaving.checked_out else return false
  staying.checked_in.moment < check_out.moment
    and lots[room].booking.arrival < lots[id].booking.arrival
    and lots[kept].booking.arrival < lots[other].booking.departure
}

// Returns a lot's booking, with any nights that it gave back.
pub fn as_booked(lots: [Lot], id: Size) -> Frozen<Booking> {
  rest = given_back(lots, id) else return lots[id].booking
  Frozen.of(Booking { ..lots[id].booking.value, departure: lots[rest].booking.departure })
}

pub fn Booking.nights(self) -> Int { @departure - @arrival }

// Returns what this many of the booking's rooms cost, over all of its nights.
pub fn Booking.value_of(self, rooms: Int) -> Money { @rate * (rooms * @nights()) }

pub fn Booking.covers(self, night: Int) -> Bool {
  claim result == (@arrival <= night < @departure)

  night >= @arrival and night < @departure
}

// Returns the day on which something counts as ending this booking. That's never before the day of
// the booking, though the date of a later event can be if it was written in another time zone.
pub fn Booking.end_day(self, end: Stamp) -> Day { max(@booked.day, end.day) }
