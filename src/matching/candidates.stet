// Which lots could have replaced a released one, and which of them is likeliest.
part of matching

// Things that a guest does this close together are taken as one decision.
const one_sitting = 1h

fn time_between(a: Moment, b: Moment) -> Duration {
  if a < b { b - a } else { a - b }
}

fn shared_nights(a: Booking, b: Booking) -> Int {
  min(a.departure, b.departure) - max(a.arrival, b.arrival)
}

fn is_same_room_request(a: Booking, b: Booking) -> Bool {
  a.hotel == b.hotel and a.arrival == b.arrival and a.departure == b.departure
}

// Says whether `later` was still held when `earlier` was given up. Ties go by the order of booking,
// so two lots never replace each other.
fn View.outlasts(self, later: LotId, earlier: LotId) -> Bool {
  earlier_end = @lots[earlier].released() else return false
  later_end = @lots[later].released() else return true
  (later_end.moment, later) > (earlier_end.moment, earlier)
}

// Two rooms that were booked together, kept for a while and given up together are two lost rooms.
fn came_and_went_together(a: Lot, b: Lot) -> Bool {
  a_end = a.released() else return false
  b_end = b.released() else return false
  time_between(a.booking.booked.moment, b.booking.booked.moment) <= one_sitting
    and time_between(a_end.moment, b_end.moment) <= one_sitting
    and a_end.moment - max(a.booking.booked.moment, b.booking.booked.moment) > one_sitting
}

// A guest who finds a better price often keeps the old booking until its deadline, or forgets it.
fn is_price_drop(original: Lot, candidate: Booking) -> Bool {
  released = original.released() else return false
  candidate.guest == original.booking.guest
    and candidate.hotel == original.booking.hotel
    and candidate.rate < original.booking.rate
    and candidate.booked.moment - original.booking.booked.moment > one_sitting
    and candidate.booked.moment < released.moment
}

// Only a block goes on as a block.
fn may_stand_in_for(candidate: Booking, original: Booking) -> Bool {
  candidate.code != original.code and (original.is_block or not candidate.is_block)
}

// Says whether a lot may go on as another of the same guest's, leaving aside when that was booked.
fn View.may_go_on_as(self, original_id: LotId, candidate_id: LotId) -> Bool {
  original = @lots[original_id]
  candidate = @lots[candidate_id]
  @outlasts(candidate_id, original_id)
    and may_stand_in_for(candidate.booking, original.booking)
    and not came_and_went_together(original, candidate)
    and not is_newer_and_both_occupied(original, candidate)
    and not stood_beside(@lots, original_id, candidate_id)
    and not is_drop_given_back(candidate, original)
    and @is_kept_for(original_id, candidate_id)
}

fn is_rebooking(original: Lot, release: Release, candidate: Booking, window: Duration) -> Bool {
  release.first - window <= candidate.booked.moment <= release.last + window
    or is_price_drop(original, candidate)
}

// Returns the lots that could have replaced this one.
fn View.candidates(self, original: LotId) -> List<LotId> {
  lot = @lots[original]
  release = @release(original)
  var found = @guests_offers(original)
  found.retain(
    id => @may_go_on_as(original, id) and is_rebooking(lot, release, @lots[id].booking, @window)
  )

  found += @members(lot.booking).filter(id => not stood_beside(@lots, original, id))
  found
}

// Says whether a link to this candidate would carry a booking on, and not just make it a duplicate.
fn comes_after(candidate: Booking, original: Booking) -> Bool {
  candidate.booked.moment >= original.booked.moment
    or (original.is_block and not candidate.is_block)
}

fn View.later_candidates(self, original: LotId) -> List<LotId> {
  @candidates(original).filter(id => comes_after(@lots[id].booking, @lots[original].booking))
}

// Sorts the likeliest replacement first.
data Rank {
  is_other_hotel: Bool,
  is_single_booking: Bool,  // A block that's booked again takes its members with it.
  was_given_up_first: Bool,
  is_earlier_member: Bool,  // It may have come from an earlier block.
  missed_nights: Int,
  nights: Int,
  time_from_release: Duration,
  nights_given_back: Int,
  id: LotId,
}

Rank is Ordered

fn View.rank(self, original_id: LotId, id: LotId) -> Rank {
  original = @lots[original_id].booking
  candidate = @lots[id].booking
  released = @lots[original_id].released() else panic("only a released lot has candidates")
  Rank {
    is_other_hotel: candidate.hotel != original.hotel,
    is_single_booking: not candidate.is_block,
    was_given_up_first: not @outlasts(id, original_id),
    is_earlier_member: original.is_block and candidate.booked.moment < original.booked.moment,
    missed_nights: original.nights() - shared_nights(original, candidate),
    nights: candidate.nights(),
    time_from_release: time_between(candidate.booked.moment, released.moment),
    nights_given_back: given_back(@lots, id).map(rest => @lots[rest].booking.nights()) else 0,
    id,
  }
}

// Returns the released lots, in the order in which they choose their replacements:
// - Blocks go last, so that a member who rebooks doesn't take a second room from the block.
// - Lots whose candidates all have their own hotel and dates go first, so that a loose match can't
//   take their room.
// - Then the latest goes first, so that in a chain of rebookings none skips over the next.
fn View.choosing_order(self) -> List<LotId> {
  var turns = List<(Bool, Bool, Int, Int)>()
  for id, lot in @lots {
    released = lot.released() else continue
    has_loose_match = lot.booking.is_block
      or @candidates(id).any(other => not is_same_room_request(lot.booking, @lots[other].booking))
    turns.push((lot.booking.is_block, has_loose_match, -released.moment.micros(), -id))
  }

  turns.sort()
  turns.map(turn => LotId(-turn.3))
}

fn View.likeliest_first(self, original: LotId, candidates: [LotId]) -> List<LotId> {
  candidates.sorted_by(id => @rank(original, id))
}

// Returns the lots that could have replaced this one, and not as a duplicate, likeliest first.
fn View.choices(self, id: LotId) -> List<LotId> { @likeliest_first(id, @later_candidates(id)) }
