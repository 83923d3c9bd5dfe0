// What a booking's check-outs make of the rooms that checked in.
import ./bookings { Booking, Lot, Rooms, Stamp, Visit }

pub data CheckOut { stamp: Stamp, rooms: Rooms }

spec fn rooms_on(lots: [Lot], night: Int) -> Int {
  lots.sum(lot => if lot.booking.arrival <= night < lot.booking.departure { lot.rooms } else { 0 })
}

spec fn rooms_held_on(lots: [Lot], night: Int) -> Int {
  lots.sum(lot => if lot.is_held() and lot.booking.covers(night) { lot.rooms } else { 0 })
}

spec fn rooms_gone_by(leavers: [CheckOut], night: Int) -> Int {
  leavers.sum(leaver => if leaver.stamp.day <= night { leaver.rooms } else { 0 })
}

// Removes the check-outs of up to this many rooms from the end of `waiting`, and returns them.
fn take_rooms(edit waiting: List<CheckOut>, rooms: Rooms) -> List<CheckOut> {
  claim result.sum(leaver => leaver.rooms) <= rooms

  var taken = List<CheckOut>(), left: Int = rooms
  while left > 0 and waiting.pop() is some(next) {
    if next.rooms > left { waiting.push(CheckOut { ..next, rooms: next.rooms - left }) }
    leaving = min(next.rooms, left)
    taken.push(CheckOut { ..next, rooms: leaving })
    left -= leaving
  }

  taken
}

// Returns what becomes of a lot that checked in, when these of its rooms leave.
fn leave(lot: Lot, checked_in: Stamp, leavers: [CheckOut]) -> List<Lot> {
  proved require leavers.sum(leaver => leaver.rooms) <= lot.rooms

  // No room night is dropped or counted twice.
  claim every night: Int {
    rooms_on(result, night) == if lot.booking.covers(night) { lot.rooms } else { 0 }
  }

  // A room keeps the nights before its check-out's date, and its first, and no others.
  claim every night in lot.booking.arrival..lot.booking.departure {
    rooms_held_on(result, night)
      == lot.rooms - if night == lot.booking.arrival { 0 } else { rooms_gone_by(leavers, night) }
  }

  // Each part is still that booking's, and none is canceled or missed.
  claim every piece in result {
    piece.booking.code == lot.booking.code and piece.outcome is :occupied(_) | :left_early(_)
  }

  booking = lot.booking.value
  var parts = List<Lot>(), staying: Int = lot.rooms, visit = Visit { checked_in }
  for at, leaver in leavers {
    invariant lot.rooms - leavers[..at].sum(gone => gone.rooms) <= staying
    invariant every night: Int {
      rooms_on(parts, night) == if booking.covers(night) { lot.rooms - staying } else { 0 }
    }

    invariant every night in booking.arrival..booking.departure {
      rooms_held_on(parts, night) + staying
        == lot.rooms
          - if night == booking.arrival { 0 } else { rooms_gone_by(leavers[..at], night) }
    }

    CheckOut { stamp, rooms } = leaver

    // A room always keeps its first night.
    cut = max(stamp.day, booking.arrival + 1)
    if cut >= booking.departure {
      if stamp.day >= (visit.checked_out else stamp).day { visit.checked_out = stamp }
      continue
    }

    kept = Frozen.of(Booking { ..booking, departure: cut })
    rest = Frozen.of(Booking { ..booking, arrival: cut })
    parts.push(Lot {
      booking: kept,
      rooms,
      outcome: :occupied(Visit { checked_in, checked_out: stamp }),
    })

    parts.push(Lot { booking: rest, rooms, outcome: :left_early(stamp) })
    staying -= rooms
  }

  if staying > 0 {
    parts.insert(0, Lot { ..lot, rooms: staying, outcome: :occupied(visit) })
  }

  parts
}

// Both lists are one booking's, in order of time. The rooms that checked in first leave first.
pub fn apply(take lots: List<Lot>, leavers: [CheckOut]) -> List<Lot> {
  claim every night: Int { rooms_on(result, night) == rooms_on(lots, night) }

  if leavers.is_empty() { return lots }
  var parts = List<Lot>(), waiting = leavers.reversed()
  for lot in lots {
    if lot.outcome is :occupied(visit) {
      parts.append(leave(lot, visit.checked_in, take_rooms(edit waiting, lot.rooms)))
    } else {
      parts.push(lot)
    }
  }

  parts
}
