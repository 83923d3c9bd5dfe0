// How the rooms for each night built up, day by day.
import ./bookings { Day }
import ./demand
import ./links { Ledger }
import ./nights { Night }

// A day on which something changed. `on_books` and `wanted` are the rooms at the end of that day.
pub data Point { day: Day, added: Int = 0, removed: Int = 0, on_books: Int = 0, wanted: Int = 0 }

pub data Curve { night: Night, points: List<Point> }

// Returns the last point on or before this day, or none if nothing had been booked by then.
pub fn Curve.as_of(self, day: Int) -> Point? {
  @points[..@points.partition_point(point => point.day <= day)].last()
}

data Change { added: Int = 0, removed: Int = 0, wanted: Int = 0 }

type Changes { by_night: Map<Night, Map<Day, Change>> = Map() }

fn Changes.at(edit self, night: Night, day: Day) -> edit Change {
  @by_night.get_or_insert(night, Map()).get_or_insert(day, Change {})
}

fn running_totals(changes: Map<Day, Change>) -> List<Point> {
  var points = List<Point>(), on_books = 0, wanted = 0
  for day in changes.keys().sorted() {
    change = changes[day]
    on_books += change.added - change.removed
    wanted += change.wanted
    points.push(Point { day, added: change.added, removed: change.removed, on_books, wanted })
  }

  points
}

// Returns a curve for each night that was ever booked, in order of hotel and date.
pub fn curves(ledger: Ledger) -> List<Curve> {
  var changes = Changes {}
  for lot in ledger.lots {
    booking = lot.booking
    for day in booking.arrival..booking.departure {
      night = Night { hotel: booking.hotel, day }
      changes.at(night, booking.booked.day).added += lot.rooms
      if lot.released() is some(end) {
        changes.at(night, booking.end_day(end)).removed += lot.rooms
      }
    }
  }

  for want in demand.wants(ledger) {
    night = Night { hotel: ledger.lots[want.last_lot].booking.hotel, day: want.night }
    changes.at(night, want.since).wanted += want.rooms
    if want.until is some(day) { changes.at(night, day).wanted -= want.rooms }
  }

  changes.by_night
    .map((night, by_day) => Curve { night, points: running_totals(by_day) })
    .sorted_by(curve => curve.night)
}
