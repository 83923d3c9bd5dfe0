// A slow model of shifting, as README.md and NOTES.md have it. It takes the links and stays as
// given, and tries every pair of lots.
import graph
import /src/bookings { Booking, Lot, Stamp }
import /src/links { Ledger }
import /src/matching { ShiftLimits }
import /src/samples { was_held_at }
import /src/stays

// Returns the lots that a room is: itself, and any nights that it gave back.
pub fn parts_of(lots: [Lot], id: Size) -> List<Size> {
  if id + 1 < lots.size and lots[id + 1].outcome is :left_early(_) { [id, id + 1] } else { [id] }
}

fn whole_booking(lots: [Lot], id: Size) -> Booking {
  departure = parts_of(lots, id).map(each_part => lots[each_part].booking.departure).max()
  Booking { ..lots[id].booking.value, departure: departure else panic("a room has a part") }
}

fn is_shift_by_terms(ledger: Ledger, from: Size, to: Size, limits: ShiftLimits) -> Bool {
  :canceled(canceled) | :left_early(canceled) = ledger.lots[from].outcome else return false
  before = ledger.lots[from].booking
  after = whole_booking(ledger.lots, to)
  if ledger.lots[to].outcome is :left_early(_) { return false }

  // The tangles have only one group.
  (before.guest, before.hotel, before.is_block) == (after.guest, after.hotel, after.is_block)
    and List
      .filled_by(after.nights(), night => after.arrival + night)
      .all(night => not before.covers(night))
    and before.arrival - limits.days <= after.arrival <= before.arrival + limits.days
    and after.booked.moment > before.booked.moment
    and was_held_at(ledger.lots[to], max(canceled.moment, after.booked.moment))
    and canceled.moment - limits.window <= after.booked.moment <= canceled.moment + limits.window
}

fn may_shift(
  ledger: Ledger,
  all_stays: [stays.Stay],
  from: Size,
  to: Size,
  limits: ShiftLimits,
) -> Bool {
  after = whole_booking(ledger.lots, to)
  stay = all_stays.first_where(stay => stay.lots.has(from)) else panic("each lot has a stay")
  is_back_to_back = stay.lots.any(id => {
    other = ledger.lots[id].booking
    is_arrival = ledger.lots[id].outcome is not :left_early(_)
    (other.guest, other.hotel) == (after.guest, after.hotel)
      and ((is_arrival and other.arrival == after.departure) or other.departure == after.arrival)
  })

  is_shift_by_terms(ledger, from, to, limits)
    and (stay.lots.all(id => ledger.lots[id].outcome is :canceled(_))
      or (stay.lots.has(to) and is_back_to_back))
}

// Returns how many of a lot's rooms stand in for nothing on any night, and aren't duplicates.
// `back` has the lot that each of its rooms came back through, and those rooms don't count.
pub fn free_rooms(ledger: Ledger, id: Size, back: [Size] = []) -> Int {
  lot = ledger.lots[id]
  var standing_in = 0, duplicates = 0
  parts = parts_of(ledger.lots, id)
  for night in lot.booking.arrival..whole_booking(ledger.lots, id).departure {
    links = ledger.links.filter(link => link.covers(night))
    returned = back.count(through => ledger.lots[through].booking.covers(night))
    standing_in = max(
      standing_in,
      links.sum(link => {
        if parts.has(link.replacement) and ledger.kind(link) is not :duplicate {
          link.rooms
        } else {
          0
        }
      }) - returned,
    )

    duplicates = max(duplicates, links.sum(link => {
      if link.original == id and ledger.kind(link) is :duplicate { link.rooms } else { 0 }
    }))
  }

  lot.rooms - standing_in - duplicates
}

// Returns how many of one lot's rooms were rebooked as another.
fn rooms_rebooked(ledger: Ledger, first: Size, last: Size) -> Int {
  parts_of(ledger.lots, last)
      .map(id => ledger.links.sum(link => if (link.original, link.replacement) == (first, id) {
        link.rooms
      } else {
        0
      }))
      .max()
    else 0
}

// Says whether a lot was held for an hour or less, beside an older room that it could duplicate.
fn is_brief_duplicate(lots: [Lot], id: Size) -> Bool {
  lot = lots[id]
  made = lot.booking.booked.moment
  end = lot.released() else return false
  end.moment - made <= 1h and lots.any(kept => {
    older = kept.booking
    older.guest == lot.booking.guest
      and older.booked.moment < made
      and max(older.arrival, lot.booking.arrival) < min(older.departure, lot.booking.departure)
      and (lot.booking.is_block or not older.is_block)
      and not (lot.was_occupied() and kept.was_occupied())
      and (kept.released().map(gone => gone.moment > end.moment) else true)
  })
}

fn ids_of(lots: [Lot]) -> List<Size> { List.filled_by(lots.size, id => Size(id)) }

// Returns how many of a lot's rooms set out for `last` by way of `through`, which goes on as that
// directly. It's the first lot itself, or the last of some brief duplicates in the way.
fn rooms_by_way_of(ledger: Ledger, first: Size, through: Size, last: Size) -> Int {
  if rooms_rebooked(ledger, through, last) == 0 { return 0 }
  if first == through { return rooms_rebooked(ledger, first, last) }
  if not is_brief_duplicate(ledger.lots, through) { return 0 }

  way = graph.reachable([through], id => {
    incoming = ledger.links.filter(link => link.replacement == id).map(link => link.original)
    incoming.filter(earlier => is_brief_duplicate(ledger.lots, earlier))
  })

  onward = ledger.links.filter(link => link.original == first and way.has(link.replacement))
  nights = onward.map(link => link.arrival)
  nights.map(night => onward.filter(link => link.covers(night)).sum(link => link.rooms)).max()
    else 0
}

// Says whether a trip's times and terms let it shift from one lot to another, and back to a third.
fn may_come_back(
  ledger: Ledger,
  first: Size,
  between: Size,
  last: Size,
  limits: ShiftLimits,
) -> Bool {
  is_shift_by_terms(ledger, first, between, limits)
    and is_shift_by_terms(ledger, between, last, limits)
    and ids_of(ledger.lots).any(through => rooms_by_way_of(ledger, first, through, last) > 0)
}

// Returns the two lots of each room that would have shifted if nothing had replaced it, for the
// trips that may have come back. What did replace them is in no stay that goes ahead.
pub fn unmade_shifts(ledger: Ledger, limits: ShiftLimits) -> List<(Size, Size)> {
  ids = ids_of(ledger.lots)
  firsts = ids.filter(
    first => ids.any(
      between => ids.any(last => may_come_back(ledger, first, between, last, limits))
    )
  )

  if firsts.is_empty() { return [] }
  var lots = ledger.lots
  for id in graph.reachable(firsts, from => ledger.replacements(from)) {
    stamp = lots[id].booking.booked
    if lots[id].is_held() {
      lots[id].outcome = :canceled(Stamp { ..stamp, moment: stamp.moment + 9000h })
    }
  }

  var unlinked = Ledger(lots)
  for link in ledger.links.filter(link => not firsts.has(link.original)) {
    unlinked.link(link.original, link.replacement, link.rooms, link.handover)
  }

  shifted_rooms(unlinked, limits, []).filter(room => firsts.has(room.0))
}

// A room that came back from its first lot to its last, which directly stands in for `through`.
data RoundTrip { first: Size, through: Size, last: Size }

// Rooms that have shifted or would have, one at a time.
type Shifting {
  ledger: read Ledger,
  shifted: List<(Size, Size)> = [],
  waiting: List<(Size, Size)> = [],  // These would have shifted, and may come back.
  passed: List<Size> = [],           // Those that did come back each used a room of one of these.
  back: List<RoundTrip> = [],
}

// Returns the rooms that are waiting in one lot, and could still come back to another.
fn Shifting.coming_back(self, from: Size, last: Size) -> List<RoundTrip> {
  var coming = List<RoundTrip>()
  for through in ids_of(@ledger.lots) {
    var firsts = @waiting.filter(room => room.1 == from).map(room => room.0)
    for trip in coming {
      _ = firsts.remove(firsts.find(trip.first) else panic("it's waiting"))
    }

    for first in firsts {
      trips = @back.filter(trip => trip.last == last) + coming
      if trips.count(trip => trip.first == first) < rooms_by_way_of(@ledger, first, through, last)
          and trips.count(trip => trip.through == through)
            < rooms_rebooked(@ledger, through, last) {
        coming.push(RoundTrip { first, through, last })
      }
    }
  }

  coming
}

// Says whether one more room can go from one lot to another, and lets it come back if it can.
fn Shifting.takes_room(edit self, from: Size, to: Size) -> Bool {
  back = @back.filter(trip => trip.last == to).map(trip => trip.through)
  coming = @coming_back(from, to)
  promised = @waiting.count(room => room.1 == to) + @passed.count(id => id == to)
  if promised > free_rooms(@ledger, to, back) { return false }
  taken = promised + @shifted.count(room => room.1 == to)
  if taken >= free_rooms(@ledger, to, back + coming.map(trip => trip.through)) { return false }
  if coming.first() is some(trip) {
    _ = @waiting.remove(@waiting.find((trip.first, from)) else panic("it was waiting"))
    @back.push(trip)
    @passed.push(from)
  }

  true
}

// Says whether a shift would lead nights that were given back to a room that was in beside them.
fn Shifting.merges_rooms(self, from: Size, to: Size) -> Bool {
  lots = @ledger.lots
  steps = @ledger.links.map(link => (link.original, link.replacement)) + @shifted
  earlier = graph.reachable([from], id => steps.filter(step => step.1 == id).map(step => step.0))
  later = graph.reachable([to], id => steps.filter(step => step.0 == id).map(step => step.1))
  earlier.any(
    given => lots[given].outcome is :left_early(left) and later.any(id => {
      room = if lots[id].outcome is :left_early(_) { id - 1 } else { id }
      other = whole_booking(lots, room)
      kept = lots[given - 1].booking
      lots[room].outcome is :occupied(visit)
        and visit.checked_in.moment < left.moment
        and max(other.arrival, kept.arrival) < min(other.departure, kept.departure)
    })
  )
}

// Returns the two lots of each room that shifts.
pub fn shifted_rooms(
  ledger: Ledger,
  limits: ShiftLimits,
  unmade: [(Size, Size)],
) -> List<(Size, Size)> {
  lots = ledger.lots
  all_stays = stays.join(ledger, 72h)
  var pairs = List<(Int, Int, Size, Size)>(), model = Shifting { ledger }
  for from, before in lots {
    for to, after in lots {
      if not may_shift(ledger, all_stays, from, to, limits) { continue }
      canceled = before.released() else panic("it was canceled")
      seconds = (after.booking.booked.moment - canceled.moment).seconds()
      pairs.push((seconds.abs(), (after.booking.arrival - before.booking.arrival).abs(), from, to))
    }
  }

  for (from, to) in unmade.sorted_by(room => room.0) {
    if model.takes_room(from, to) { model.waiting.push((from, to)) }
  }

  // The second time, no room is kept for a trip that didn't come back.
  for _ in 0..2 {
    for (_, _, from, to) in pairs.sorted() {
      while model.shifted.count(room => room.0 == from) < ledger.lost_rooms(from)
          and not model.merges_rooms(from, to)
          and model.takes_room(from, to) {
        model.shifted.push((from, to))
      }
    }

    model.waiting = []
  }

  model.shifted
}
