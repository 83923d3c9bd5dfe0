// A room that leaves early is two lots, but it was booked as one, and stands in for one room at
// most. So if its kept nights could replace anything, matching sees that lot uncut, with all of its
// nights, and nothing chooses the one that was given back. The links that it finds are then cut in
// two.
part of matching

fn has_early_check_out(as_read: [Lot]) -> Bool { as_read.any(lot => lot.outcome is :left_early(_)) }

// Says whether a lot is a group's, or shares a night with another booking that its guest gave up.
fn may_be_chosen(as_read: [Lot], by_guest: Calendars, id: LotId) -> Bool {
  booking = as_read[id].booking
  booking.group is not none
    or by_guest[booking.guest].overlapping(as_read, booking)
      .any(other => not as_read[other].is_held() and as_read[other].booking.code != booking.code)
}

// Returns the lots, with all of their nights for those that left early and that `is_wanted` picks.
fn uncut(lots: [Lot], is_wanted: fn(LotId) -> Bool) -> List<Lot> {
  List.filled_by(lots.size, id => {
    is_uncut = given_back(lots, id) is not none and is_wanted(id)
    if is_uncut { Lot { ..lots[id], booking: as_booked(lots, id) } } else { lots[id] }
  })
}

fn uncut_for_matching(as_read: [Lot]) -> List<Lot> {
  if not has_early_check_out(as_read) { return as_read }
  by_guest = calendars_by_guest(as_read, by_arrival(as_read))
  uncut(as_read, id => may_be_chosen(as_read, by_guest, id))
}

// Returns the uncut lot that has this one's nights too, if they were given back and there is one.
fn uncut_lot_of(lots: [Lot], id: LotId) -> LotId? {
  kept = try kept_nights(lots, id)
  if lots[kept].booking.departure > lots[id].booking.arrival { kept } else { none }
}

// Says whether `drop` is a price drop's nights that were given back, no more than an hour before
// the first booking was given up. That counts as outlasting it.
fn is_drop_given_back(first: Lot, drop: Lot) -> Bool {
  drop.outcome is :left_early(_)
    and is_price_drop(first, drop.booking)
    and released_at(first) - released_at(drop) <= one_sitting
}

// Says whether a lot may go on as an uncut one, given that its last nights were given back. One
// that has none of the kept nights needs those to last, as it would a canceled booking.
fn View.is_kept_for(self, original_id: LotId, candidate_id: LotId) -> Bool {
  rest_id = given_back(@lots, candidate_id) else return true
  original = @lots[original_id]
  rest = @lots[rest_id]
  original.booking.arrival < rest.booking.arrival
    or (@outlasts(rest_id, original_id) and not came_and_went_together(original, rest))
    or is_drop_given_back(original, rest)
}

// Returns a link to an uncut lot as one for the kept nights and one for the rest, if it has both.
// The lots may be as read or a view's, since both have the nights given back as they were.
fn cut_link(lots: [Lot], link: Link) -> List<Link> {
  rest = given_back(lots, link.replacement) else return [link]
  cut = lots[rest].booking.arrival
  [
    Link { ..link, departure: min(link.departure, cut) },
    Link { ..link, replacement: rest, arrival: max(link.arrival, cut) },
  ].filter(piece => piece.arrival < piece.departure)
}

// Groups links by their replacement, so that nights that were given back have theirs too.
fn View.by_replacement(self, links: [Link]) -> Map<LotId, List<Link>> {
  links.flat_map(link => cut_link(@lots, link)).group_by(link => link.replacement)
}

// Says whether a link would hide nights that were given back, in a way that the ledger can't see.
// It may lead back to both parts of their own room, or only to duplicates of other occupied ones.
fn Routes.hides_given_back(self, id: LotId, first: LotId) -> Bool {
  kept = kept_nights(@lots, id) else return false
  lot = @lots[id]
  reached = graph.reachable([first], next => {
    if would_duplicate_occupied(lot, @lots[next]) { [] } else { @replacements(next) }
  })

  if reached.has(id) { return reached.has(kept) }
  reached.any(next => would_duplicate_occupied(lot, @lots[next]))
    and reached.all(next => would_duplicate_occupied(lot, @lots[next]) or @links_from.has(next))
}

// Returns links for the lots as they were read, in place of those that were found for uncut ones.
// That leaves out the rooms that would hide nights given back, or merge occupied rooms.
fn cut_links(as_read: [Lot], found: [Link]) -> List<Link> {
  links = found.flat_map(link => cut_link(as_read, link))
  var routes = Routes(as_read, links)
  links.filter_map(link => {
    if routes.hides_given_back(link.original, link.replacement) { return none }
    Link { ..link, rooms: try Rooms.of(routes.admit(link.original, link.replacement, link.rooms)) }
  })
}
