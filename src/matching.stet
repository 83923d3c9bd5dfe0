// Decides which bookings replaced which.
import ./bookings { Booking, Lot }
import ./links { Ledger, LotId }

// Things that a guest does this close together are taken as one decision.
const one_sitting = 1h

pub fn time_between(a: Moment, b: Moment) -> Duration {
  if a < b { b - a } else { a - b }
}

fn shared_nights(a: Booking, b: Booking) -> Int {
  min(a.departure, b.departure) - max(a.arrival, b.arrival)
}

fn is_same_room_request(a: Booking, b: Booking) -> Bool {
  a.hotel == b.hotel and a.arrival == b.arrival and a.departure == b.departure
}

// Says whether `later` was still held when `earlier` was given up. Ties go by the order of booking,
// so two lots never replace each other.
fn outlasts(lots: [Lot], later: LotId, earlier: LotId) -> Bool {
  earlier_end = lots[earlier].released() else return false
  later_end = lots[later].released() else return true
  (later_end.moment, later) > (earlier_end.moment, earlier)
}

// Two rooms that were booked together, kept for a while and given up together are two lost rooms.
fn came_and_went_together(a: Lot, b: Lot) -> Bool {
  a_end = a.released() else return false
  b_end = b.released() else return false
  time_between(a.booking.booked.moment, b.booking.booked.moment) <= one_sitting
    and time_between(a_end.moment, b_end.moment) <= one_sitting
    and a_end.moment - b.booking.booked.moment > one_sitting
}

// A guest who finds a better price often keeps the old booking until its deadline, or forgets it.
fn is_price_drop(original: Booking, candidate: Booking) -> Bool {
  candidate.hotel == original.hotel
    and candidate.rate < original.rate
    and candidate.booked.moment - original.booked.moment > one_sitting
}

// Says whether the same guest's other booking can be taken as the replacement for a lot.
fn is_rebooking(lots: [Lot], original_id: LotId, candidate_id: LotId, window: Duration) -> Bool {
  original = lots[original_id]
  candidate = lots[candidate_id]
  released = original.released() else return false
  booked = candidate.booking.booked.moment
  is_timely = time_between(booked, released.moment) <= window
    or (booked < released.moment and is_price_drop(original.booking, candidate.booking))
  is_timely
    and candidate.booking.code != original.booking.code
    and outlasts(lots, candidate_id, original_id)
    and not came_and_went_together(original, candidate)
}

// Some lots in order of arrival, so that those that overlap a booking are quick to find.
type Calendar { ids: List<LotId> = [], most_nights: Int = 0 }

fn Calendar.overlapping(self, lots: [Lot], booking: Booking) -> List<LotId> {
  from = @ids.partition_point(id => lots[id].booking.arrival + @most_nights <= booking.arrival)
  to = @ids.partition_point(id => lots[id].booking.arrival < booking.departure)
  @ids[from..to].filter(id => lots[id].booking.departure > booking.arrival)
}

type Finder { window: Duration, by_guest: Map<Text, Calendar> = Map() }

fn Finder.new(lots: [Lot], window: Duration) -> Finder {
  var finder = Finder { window }, ids = List.filled_by(lots.size, id => LotId(id))
  ids.sort_by_int(id => lots[id].booking.arrival)
  for id in ids {
    booking = lots[id].booking
    edit calendar = finder.by_guest.get_or_insert(booking.guest, Calendar {})
    calendar.ids.push(id)
    calendar.most_nights = max(calendar.most_nights, booking.nights())
  }

  finder
}

// Returns the lots that could have replaced this one.
fn Finder.candidates(self, lots: [Lot], original: LotId) -> List<LotId> {
  booking = lots[original].booking
  own = @by_guest[booking.guest].overlapping(lots, booking)
  own.filter(id => is_rebooking(lots, original, id, @window))
}

// Sorts the likeliest replacement first.
fn rank(lots: [Lot], original_id: LotId, candidate_id: LotId) -> (Bool, Int, Int, Duration, Int) {
  original = lots[original_id].booking
  candidate = lots[candidate_id].booking
  released = lots[original_id].released() else panic("only a released lot has candidates")
  (
    candidate.hotel != original.hotel,
    -shared_nights(original, candidate),
    candidate.nights(),
    time_between(candidate.booked.moment, released.moment),
    candidate_id,
  )
}

// Returns the released lots, in the order in which they choose their replacements. Those that could
// only be replaced by their own hotel and dates go first, so that a loose match can't take their
// room. Then the latest goes first, so that in a chain of rebookings none skips over the next.
fn choosing_order(lots: [Lot], finder: Finder) -> List<LotId> {
  var turns = List<(Bool, Int, Int)>()
  for id, lot in lots {
    released = lot.released() else continue
    has_loose_match = finder.candidates(lots, id)
      .any(other => not is_same_room_request(lot.booking, lots[other].booking))
    turns.push((has_loose_match, -released.moment.micros(), -id))
  }

  turns.sort()
  turns.map(turn => LotId(-turn.2))
}

// Links each released lot to its replacements. `window` is how long before or after a cancellation
// its replacement may be booked.
pub fn link_replacements(lots: [Lot], window: Duration) -> Ledger {
  finder = Finder(lots, window)
  var ledger = Ledger(copy lots)
  for original in choosing_order(lots, finder) {
    for candidate in finder.candidates(lots, original).sorted_by(id => rank(lots, original, id)) {
      ledger.link(original, candidate)
    }
  }

  ledger
}
