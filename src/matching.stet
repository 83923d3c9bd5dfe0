// Decides which bookings replaced which.
import graph
import ./bookings {
  Booking, Day, Lot, Rooms, Stamp, as_booked, given_back, kept_nights, stood_beside,
}
import ./links {
  Handover, Ledger, Link, LotId, Shift, Usage, is_for_other_dates, is_member_of,
  is_newer_and_both_occupied, would_duplicate_occupied,
}
import ./stays

part matching/contests
part matching/duplicates
part matching/forgiveness
part matching/giving_way
part matching/price_drops
part matching/returning
part matching/second_tries
part matching/shifting
part matching/side_by_side
part matching/uncut

// Things that a guest does this close together are taken as one decision.
const one_sitting = 1h

pub fn time_between(a: Moment, b: Moment) -> Duration {
  if a < b { b - a } else { a - b }
}

fn shared_nights(a: Booking, b: Booking) -> Int {
  min(a.departure, b.departure) - max(a.arrival, b.arrival)
}

// Returns the rooms in these links on the fullest of the nights that two bookings share.
fn most_rooms(links: [Link], a: Booking, b: Booking) -> Int {
  var most = 0
  for night in max(a.arrival, b.arrival)..min(a.departure, b.departure) {
    most = max(most, rooms_on(links, night))
  }

  most
}

fn most_rooms_on_any_night(links: [Link]) -> Int {
  Set.of(links.map(link => link.arrival)).map(night => rooms_on(links, night)).max() else 0
}

fn rooms_on(links: [Link], night: Int) -> Int {
  links.sum(link => if link.covers(night) { link.rooms } else { 0 })
}

fn is_same_room_request(a: Booking, b: Booking) -> Bool {
  a.hotel == b.hotel and a.arrival == b.arrival and a.departure == b.departure
}

// Says whether `later` was still held when `earlier` was given up. Ties go by the order of booking,
// so two lots never replace each other.
fn outlasts(lots: [Lot], later: LotId, earlier: LotId) -> Bool {
  earlier_end = lots[earlier].released() else return false
  later_end = lots[later].released() else return true
  (later_end.moment, later) > (earlier_end.moment, earlier)
}

// Two rooms that were booked together, kept for a while and given up together are two lost rooms.
fn came_and_went_together(a: Lot, b: Lot) -> Bool {
  a_end = a.released() else return false
  b_end = b.released() else return false
  time_between(a.booking.booked.moment, b.booking.booked.moment) <= one_sitting
    and time_between(a_end.moment, b_end.moment) <= one_sitting
    and a_end.moment - max(a.booking.booked.moment, b.booking.booked.moment) > one_sitting
}

// A guest who finds a better price often keeps the old booking until its deadline, or forgets it.
fn is_price_drop(original: Lot, candidate: Booking) -> Bool {
  released = original.released() else return false
  candidate.guest == original.booking.guest
    and candidate.hotel == original.booking.hotel
    and candidate.rate < original.booking.rate
    and candidate.booked.moment - original.booking.booked.moment > one_sitting
    and candidate.booked.moment < released.moment
}

// Only a block goes on as a block.
fn may_stand_in_for(candidate: Booking, original: Booking) -> Bool {
  candidate.code != original.code and (original.is_block or not candidate.is_block)
}

// Says whether a lot may go on as another of the same guest's, leaving aside when that was booked.
fn may_go_on_as(lots: [Lot], original_id: LotId, candidate_id: LotId) -> Bool {
  original = lots[original_id]
  candidate = lots[candidate_id]
  outlasts(lots, candidate_id, original_id)
    and may_stand_in_for(candidate.booking, original.booking)
    and not came_and_went_together(original, candidate)
    and not is_newer_and_both_occupied(original, candidate)
    and not stood_beside(lots, original_id, candidate_id)
    and not is_drop_given_back(candidate, original)
    and is_kept_for(lots, original_id, candidate_id)
}

// When a lot was given up. That's one moment, unless it went in a sitting with others.
data Release { first: Moment, last: Moment }

fn is_rebooking(original: Lot, release: Release, candidate: Booking, window: Duration) -> Bool {
  release.first - window <= candidate.booked.moment <= release.last + window
    or is_price_drop(original, candidate)
}

// Some lots in order of arrival, so that those that overlap a booking are quick to find.
type Calendar { ids: List<LotId> = [], most_nights: Int = 0 }

fn Calendar.overlapping(self, lots: [Lot], booking: Booking) -> List<LotId> {
  from = @ids.partition_point(id => lots[id].booking.arrival + @most_nights <= booking.arrival)
  to = @ids.partition_point(id => lots[id].booking.arrival < booking.departure)
  @ids[from..to].filter(
    id => lots[id].booking.departure > booking.arrival and uncut_lot_of(lots, id) is none
  )
}

fn Calendar.add(edit self, id: LotId, booking: Booking) {
  @ids.push(id)
  @most_nights = max(@most_nights, booking.nights())
}

type Finder {
  window: Duration,
  by_guest: Map<Text, Calendar> = Map(),
  members_by_group: Map<Text, Calendar> = Map(),
  sittings: Map<LotId, Release> = Map(),
  passed_over: Set<LotId> = Set(),  // In a second try, these may only be duplicates.
}

fn Finder.new(lots: [Lot], window: Duration) -> Finder {
  var finder = Finder { window }, ids = List.filled_by(lots.size, id => LotId(id))
  ids.sort_by_int(id => lots[id].booking.arrival)
  for id in ids {
    booking = lots[id].booking
    finder.by_guest.get_or_insert(booking.guest, Calendar {}).add(id, booking)
    if not booking.is_block and booking.group is some(group) {
      finder.members_by_group.get_or_insert(group, Calendar {}).add(id, booking)
    }
  }

  finder
}

// The group's code says where a member's room came from, so it may be booked at any time.
fn Finder.members(self, lots: [Lot], block: Booking) -> List<LotId> {
  if not block.is_block { return [] }
  calendar = @members_by_group.get(block.group else panic("a block has a group")) else return []
  calendar.overlapping(lots, block)
}

fn Finder.guests_other_lots(self, lots: [Lot], original: LotId) -> List<LotId> {
  booking = lots[original].booking
  @by_guest[booking.guest].overlapping(lots, booking).filter(id => may_go_on_as(lots, original, id))
}

fn released_at(lot: Lot) -> Moment { (lot.released() else panic("the lot was released")).moment }

fn Finder.release(self, lots: [Lot], id: LotId) -> Release {
  moment = released_at(lots[id])
  @sittings.get(id) else Release { first: moment, last: moment }
}

fn Finder.sitting_ends(self) -> Map<LotId, Moment> {
  Map.of_pairs(@sittings.map((id, sitting) => (id, sitting.last)))
}

// Returns the lots that could have replaced this one.
fn Finder.candidates(self, lots: [Lot], original: LotId) -> List<LotId> {
  release = @release(lots, original)
  var found = @guests_other_lots(lots, original)
  found.retain(id => is_rebooking(lots[original], release, lots[id].booking, @window))
  found += @members(lots, lots[original].booking).filter(id => not stood_beside(lots, original, id))
  found.retain(id => not @passed_over.has(id))
  found
}

// Says whether a link to this candidate would carry a booking on, and not just make it a duplicate.
fn comes_after(candidate: Booking, original: Booking) -> Bool {
  candidate.booked.moment >= original.booked.moment
    or (original.is_block and not candidate.is_block)
}

fn Finder.later_candidates(self, lots: [Lot], original: LotId) -> List<LotId> {
  @candidates(lots, original).filter(id => comes_after(lots[id].booking, lots[original].booking))
}

// Sorts the likeliest replacement first.
data Rank {
  is_other_hotel: Bool,
  is_single_booking: Bool,  // A block that's booked again takes its members with it.
  was_given_up_first: Bool,
  is_earlier_member: Bool,  // It may have come from an earlier block.
  missed_nights: Int,
  nights: Int,
  time_from_release: Duration,
  nights_given_back: Int,
  id: LotId,
}

Rank is Ordered

fn rank(lots: [Lot], original_id: LotId, id: LotId) -> Rank {
  original = lots[original_id].booking
  candidate = lots[id].booking
  released = lots[original_id].released() else panic("only a released lot has candidates")
  Rank {
    is_other_hotel: candidate.hotel != original.hotel,
    is_single_booking: not candidate.is_block,
    was_given_up_first: not outlasts(lots, id, original_id),
    is_earlier_member: original.is_block and candidate.booked.moment < original.booked.moment,
    missed_nights: original.nights() - shared_nights(original, candidate),
    nights: candidate.nights(),
    time_from_release: time_between(candidate.booked.moment, released.moment),
    nights_given_back: given_back(lots, id).map(rest => lots[rest].booking.nights()) else 0,
    id,
  }
}

// Returns the released lots, in the order in which they choose their replacements:
// - Blocks go last, so that a member who rebooks doesn't take a second room from the block.
// - Lots whose candidates all have their own hotel and dates go first, so that a loose match can't
//   take their room.
// - Then the latest goes first, so that in a chain of rebookings none skips over the next.
fn choosing_order(lots: [Lot], finder: Finder) -> List<LotId> {
  var turns = List<(Bool, Bool, Int, Int)>()
  for id, lot in lots {
    released = lot.released() else continue
    has_loose_match = lot.booking.is_block
      or finder.candidates(lots, id)
        .any(other => not is_same_room_request(lot.booking, lots[other].booking))
    turns.push((lot.booking.is_block, has_loose_match, -released.moment.micros(), -id))
  }

  turns.sort()
  turns.map(turn => LotId(-turn.3))
}

fn likeliest_first(lots: [Lot], original: LotId, candidates: [LotId]) -> List<LotId> {
  candidates.sorted_by(id => rank(lots, original, id))
}

// Returns the links that the lots make when each takes the likeliest rooms that are still free.
fn first_choices(lots: [Lot], finder: Finder, followers: [LotId], order: [LotId]) -> List<Link> {
  // Price drops come first, so that no booking skips over one to take its replacement.
  drops = links_down(lots, finder, followers)
  var ledger = Ledger.with_links(copy lots, drops)
  for id in order {
    for next in likeliest_first(lots, id, finder.candidates(lots, id)) { ledger.link(id, next) }
  }

  ledger.links
}

// Some linked lots. The ledger has them as they were read, and `lots` as matching saw them.
data Matched { ledger: Ledger, lots: List<Lot>, finder: Finder, order: List<LotId> }

// The last two parameters are for a second try.
fn find_links(
  take booked: List<Lot>,
  window: Duration,
  take passed_over: Set<LotId> = Set(),
  weighs_all_drops: Bool = false,
) -> Matched {
  claim identical(result.ledger.lots, booked)

  is_cut = booked.any(lot => lot.outcome is :left_early(_))
  whole = if is_cut { uncut_for_matching(booked, window) } else { booked }
  var finder = Finder(whole, window)
  var followers = finder.followers_lots(whole)
  finder.sittings = find_sittings(whole, finder, followers)
  finder.passed_over = passed_over
  lots = released_by_sitting(whole, finder.sittings)
  order = choosing_order(lots, finder)
  choosers = order.filter(id => not finder.passed_over.has(id))
  followers.retain(id => not finder.passed_over.has(id))
  chosen = first_choices(lots, finder, followers, choosers)
  settled = settle_contests(lots, finder, choosers, chosen, weighs_all_drops)
  var ledger = Ledger.with_links(whole, settled, finder.sitting_ends())

  // Duplicates come second, so that none takes a room from the booking that it really replaced.
  for ids in [choosers, order.filter(id => finder.passed_over.has(id))] {
    if ids.is_empty() { continue }
    first_duplicate = ledger.links.size
    link_duplicates(edit ledger, lots, finder, ids)
    forgive_duplicates(edit ledger, lots, finder, ids, first_duplicate)
  }

  found = without_false_duplicates(ledger, lots, finder)
  if is_cut or found != ledger.links { ledger = cut_ledger(booked, finder.sitting_ends(), found) }
  Matched { ledger, lots, finder, order }
}

// Links each released lot to its replacements. `window` is how long before or after a cancellation
// its replacement may be booked. With `shift_limits`, lost rooms are then followed to other dates.
pub fn link_replacements(
  take booked: List<Lot>,
  window: Duration,
  shift_limits: ShiftLimits? = none,
) -> Ledger {
  // The ledger has the lots as they were read, and not as a sitting makes them look.
  claim identical(result.lots, booked)

  matched = find_links(booked, window)
  better = better_links(matched)
  Matched { ledger: first, lots, finder, .. } = take matched
  var ledger = if better is some(links) {
    Ledger.with_links(first.lots, links, finder.sitting_ends())
  } else {
    first
  }

  if shift_limits is some(limits) { shift_trips(edit ledger, lots, finder, limits) }

  ledger
}
