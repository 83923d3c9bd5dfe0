// What a booking's check-outs make of the rooms that checked in.
import ./bookings { Booking, Lot, Rooms, Stamp }

pub data CheckOut { stamp: Stamp, rooms: Rooms }

// Removes the check-outs of up to this many rooms from the end of `waiting`, and returns them.
fn take_rooms(edit waiting: List<CheckOut>, rooms: Rooms) -> List<CheckOut> {
  var taken = List<CheckOut>(), left: Int = rooms
  while left > 0 and waiting.pop() is some(next) {
    if next.rooms > left { waiting.push(CheckOut { ..next, rooms: next.rooms - left }) }
    leaving = min(next.rooms, left)
    taken.push(CheckOut { ..next, rooms: leaving })
    left -= leaving
  }

  taken
}

// Returns what becomes of a lot that checked in, when these of its rooms leave.
fn leave(lot: Lot, checked_in: Stamp, leavers: [CheckOut]) -> List<Lot> {
  booking = lot.booking.value
  var parts = List<Lot>(), staying: Int = lot.rooms, last_event = checked_in
  for CheckOut { stamp, rooms } in leavers {
    // A room always keeps its first night.
    cut = max(stamp.day, booking.arrival + 1)
    if cut >= booking.departure {
      if stamp.day > last_event.day { last_event = stamp }
      continue
    }

    kept = Frozen.of(Booking { ..booking, departure: cut })
    rest = Frozen.of(Booking { ..booking, arrival: cut })
    parts.push(Lot { booking: kept, rooms, outcome: :occupied(checked_in) })
    parts.push(Lot { booking: rest, rooms, outcome: :left_early(stamp) })
    staying -= rooms
  }

  if staying > 0 {
    parts.insert(0, Lot { ..lot, rooms: staying, outcome: :occupied(last_event) })
  }

  parts
}

// Both lists are one booking's, in order of time. The rooms that checked in first leave first.
pub fn apply(take lots: List<Lot>, leavers: [CheckOut]) -> List<Lot> {
  if leavers.is_empty() { return lots }
  var parts = List<Lot>(), waiting = leavers.reversed()
  for lot in lots {
    if lot.outcome is :occupied(checked_in) {
      parts.append(leave(lot, checked_in, take_rooms(edit waiting, lot.rooms)))
    } else {
      parts.push(lot)
    }
  }

  parts
}
