// Decides which bookings replaced which.
import graph
import ./bookings {
  Booking, Day, Lot, Rooms, Stamp, as_booked, given_back, kept_nights, stood_beside,
}
import ./links {
  Handover, Ledger, Link, LotId, Shift, Usage, is_for_other_dates, is_member_of,
  is_newer_and_both_occupied, would_duplicate_occupied,
}
import ./stays

part matching/contests
part matching/draft
part matching/duplicates
part matching/early_drops
part matching/forgiveness
part matching/giving_way
part matching/price_drops
part matching/returning
part matching/room_counts
part matching/second_rooms
part matching/second_tries
part matching/shifting
part matching/side_by_side
part matching/uncut
part matching/view

// Things that a guest does this close together are taken as one decision.
const one_sitting = 1h

pub fn time_between(a: Moment, b: Moment) -> Duration {
  if a < b { b - a } else { a - b }
}

fn shared_nights(a: Booking, b: Booking) -> Int {
  min(a.departure, b.departure) - max(a.arrival, b.arrival)
}

fn is_same_room_request(a: Booking, b: Booking) -> Bool {
  a.hotel == b.hotel and a.arrival == b.arrival and a.departure == b.departure
}

// Says whether `later` was still held when `earlier` was given up. Ties go by the order of booking,
// so two lots never replace each other.
fn View.outlasts(self, later: LotId, earlier: LotId) -> Bool {
  earlier_end = @lots[earlier].released() else return false
  later_end = @lots[later].released() else return true
  (later_end.moment, later) > (earlier_end.moment, earlier)
}

// Two rooms that were booked together, kept for a while and given up together are two lost rooms.
fn came_and_went_together(a: Lot, b: Lot) -> Bool {
  a_end = a.released() else return false
  b_end = b.released() else return false
  time_between(a.booking.booked.moment, b.booking.booked.moment) <= one_sitting
    and time_between(a_end.moment, b_end.moment) <= one_sitting
    and a_end.moment - max(a.booking.booked.moment, b.booking.booked.moment) > one_sitting
}

// A guest who finds a better price often keeps the old booking until its deadline, or forgets it.
fn is_price_drop(original: Lot, candidate: Booking) -> Bool {
  released = original.released() else return false
  candidate.guest == original.booking.guest
    and candidate.hotel == original.booking.hotel
    and candidate.rate < original.booking.rate
    and candidate.booked.moment - original.booking.booked.moment > one_sitting
    and candidate.booked.moment < released.moment
}

// Only a block goes on as a block.
fn may_stand_in_for(candidate: Booking, original: Booking) -> Bool {
  candidate.code != original.code and (original.is_block or not candidate.is_block)
}

// Says whether a lot may go on as another of the same guest's, leaving aside when that was booked.
fn View.may_go_on_as(self, original_id: LotId, candidate_id: LotId) -> Bool {
  original = @lots[original_id]
  candidate = @lots[candidate_id]
  @outlasts(candidate_id, original_id)
    and may_stand_in_for(candidate.booking, original.booking)
    and not came_and_went_together(original, candidate)
    and not is_newer_and_both_occupied(original, candidate)
    and not stood_beside(@lots, original_id, candidate_id)
    and not is_drop_given_back(candidate, original)
    and @is_kept_for(original_id, candidate_id)
}

fn is_rebooking(original: Lot, release: Release, candidate: Booking, window: Duration) -> Bool {
  release.first - window <= candidate.booked.moment <= release.last + window
    or is_price_drop(original, candidate)
}

// Returns the lots that could have replaced this one.
fn View.candidates(self, original: LotId) -> List<LotId> {
  release = @release(original)
  var found = @guests_lots(original).filter(id => @may_go_on_as(original, id))
  found.retain(id => is_rebooking(@lots[original], release, @lots[id].booking, @window))
  found += @members(@lots[original].booking).filter(id => not stood_beside(@lots, original, id))
  found.retain(id => not @passed_over.has(id))
  found
}

// Says whether a link to this candidate would carry a booking on, and not just make it a duplicate.
fn comes_after(candidate: Booking, original: Booking) -> Bool {
  candidate.booked.moment >= original.booked.moment
    or (original.is_block and not candidate.is_block)
}

fn View.later_candidates(self, original: LotId) -> List<LotId> {
  @candidates(original).filter(id => comes_after(@lots[id].booking, @lots[original].booking))
}

// Sorts the likeliest replacement first.
data Rank {
  is_other_hotel: Bool,
  is_single_booking: Bool,  // A block that's booked again takes its members with it.
  was_given_up_first: Bool,
  is_earlier_member: Bool,  // It may have come from an earlier block.
  missed_nights: Int,
  nights: Int,
  time_from_release: Duration,
  nights_given_back: Int,
  id: LotId,
}

Rank is Ordered

fn View.rank(self, original_id: LotId, id: LotId) -> Rank {
  original = @lots[original_id].booking
  candidate = @lots[id].booking
  released = @lots[original_id].released() else panic("only a released lot has candidates")
  Rank {
    is_other_hotel: candidate.hotel != original.hotel,
    is_single_booking: not candidate.is_block,
    was_given_up_first: not @outlasts(id, original_id),
    is_earlier_member: original.is_block and candidate.booked.moment < original.booked.moment,
    missed_nights: original.nights() - shared_nights(original, candidate),
    nights: candidate.nights(),
    time_from_release: time_between(candidate.booked.moment, released.moment),
    nights_given_back: given_back(@lots, id).map(rest => @lots[rest].booking.nights()) else 0,
    id,
  }
}

// Returns the released lots, in the order in which they choose their replacements:
// - Blocks go last, so that a member who rebooks doesn't take a second room from the block.
// - Lots whose candidates all have their own hotel and dates go first, so that a loose match can't
//   take their room.
// - Then the latest goes first, so that in a chain of rebookings none skips over the next.
fn View.choosing_order(self) -> List<LotId> {
  var turns = List<(Bool, Bool, Int, Int)>()
  for id, lot in @lots {
    released = lot.released() else continue
    has_loose_match = lot.booking.is_block
      or @candidates(id).any(other => not is_same_room_request(lot.booking, @lots[other].booking))
    turns.push((lot.booking.is_block, has_loose_match, -released.moment.micros(), -id))
  }

  turns.sort()
  turns.map(turn => LotId(-turn.3))
}

fn View.likeliest_first(self, original: LotId, candidates: [LotId]) -> List<LotId> {
  candidates.sorted_by(id => @rank(original, id))
}

// Returns the lots that could have replaced this one, and not as a duplicate, likeliest first.
fn View.choices(self, id: LotId) -> List<LotId> { @likeliest_first(id, @later_candidates(id)) }

// Returns the links that the lots make when each takes the likeliest rooms that are still free.
fn first_choices(view: View, order: [LotId]) -> List<Link> {
  // Price drops come first, so that no booking skips over one to take its replacement.
  drops = links_down(view)
  var ledger = Ledger.with_links(view.lots, drops)
  for id in order {
    for next in view.likeliest_first(id, view.candidates(id)) { ledger.link(id, next) }
  }

  ledger.links
}

// Some linked lots, which the ledger has as they were read.
data Matched { ledger: Ledger, view: View, order: List<LotId> }

// The last two parameters are for a second try.
fn find_links(
  take as_read: List<Lot>,
  window: Duration,
  take passed_over: Set<LotId> = Set(),
  weighs_all_drops: Bool = false,
) -> Matched {
  claim identical(result.ledger.lots, as_read)

  var view = View(as_read, window)
  view.passed_over = passed_over
  view.followers.retain(id => not view.passed_over.has(id))
  order = view.choosing_order()
  choosers = order.filter(id => not view.passed_over.has(id))
  settled = settle_contests(view, choosers, first_choices(view, choosers), weighs_all_drops)
  is_cut = has_early_check_out(as_read)
  var ledger =
    Ledger.with_links(if is_cut { view.lots } else { as_read }, settled, view.sitting_ends())

  // Duplicates come second, so that none takes a room from the booking that it really replaced.
  for ids in [choosers, order.filter(id => view.passed_over.has(id))] {
    if ids.is_empty() { continue }
    first_duplicate = ledger.links.size
    link_duplicates(edit ledger, view, ids)
    forgive_duplicates(edit ledger, view, ids, first_duplicate)
  }

  found = trim_false_duplicates(ledger, view)
  if is_cut or found != ledger.links {
    ledger = Ledger.with_links(as_read, cut_links(as_read, found), view.sitting_ends())
  }

  Matched { ledger, view, order }
}

// Links each released lot to its replacements. `window` is how long before or after a cancellation
// its replacement may be booked. With `shift_limits`, lost rooms are then followed to other dates.
pub fn link_replacements(
  take as_read: List<Lot>,
  window: Duration,
  shift_limits: ShiftLimits? = none,
) -> Ledger {
  // The ledger has the lots as they were read, and not as a sitting makes them look.
  claim identical(result.lots, as_read)

  matched = find_links(as_read, window)
  better = better_links(matched)
  Matched { ledger: first, view, .. } = take matched
  var ledger = if better is some(links) {
    Ledger.with_links(first.lots, links, view.sitting_ends())
  } else {
    first
  }

  if shift_limits is some(limits) { shift_trips(edit ledger, view, limits) }

  ledger
}
