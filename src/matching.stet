// Decides which bookings replaced which.
import graph
import ./bookings {
  Booking, Day, Lot, Rooms, Stamp, as_booked, given_back, kept_nights, stood_beside,
}
import ./links {
  Handover, Ledger, Link, LotId, Shift, Usage, is_for_other_dates, is_member_of,
  is_newer_and_both_occupied, would_duplicate_occupied,
}
import ./stays

part matching/candidates
part matching/contests
part matching/draft
part matching/duplicates
part matching/early_drops
part matching/forgiveness
part matching/giving_way
part matching/price_drops
part matching/returning
part matching/room_counts
part matching/second_rooms
part matching/second_tries
part matching/shifting
part matching/side_by_side
part matching/uncut
part matching/view

// Returns the links that the lots make when each takes the likeliest rooms that are still free.
fn first_choices(view: View, order: [LotId]) -> List<Link> {
  // Price drops come first, so that no booking skips over one to take its replacement.
  drops = price_drop_links(view)
  var ledger = Ledger.with_links(view.lots, drops)
  for id in order {
    for next in view.likeliest_first(id, view.candidates(id)) { ledger.link(id, next) }
  }

  ledger.links
}

// Some linked lots, which the ledger has as they were read.
data Matched { ledger: Ledger, view: View, order: List<LotId> }

// The last two parameters are for a second try.
fn find_links(
  take as_read: List<Lot>,
  window: Duration,
  take passed_over: Set<LotId> = Set(),
  weighs_all_drops: Bool = false,
) -> Matched {
  claim identical(result.ledger.lots, as_read)

  var view = View(as_read, window)
  view.passed_over = passed_over
  view.followers.retain(id => not view.passed_over.has(id))
  order = view.choosing_order()
  choosers = order.filter(id => not view.passed_over.has(id))
  settled = settle_contests(view, choosers, first_choices(view, choosers), weighs_all_drops)
  is_cut = has_early_check_out(as_read)
  var ledger =
    Ledger.with_links(if is_cut { view.lots } else { as_read }, settled, view.sitting_ends())

  // Duplicates come second, so that none takes a room from the booking that it really replaced.
  for ids in [choosers, order.filter(id => view.passed_over.has(id))] {
    if ids.is_empty() { continue }
    first_duplicate = ledger.links.size
    link_duplicates(edit ledger, view, ids)
    forgive_duplicates(edit ledger, view, ids, first_duplicate)
  }

  found = trim_false_duplicates(ledger, view)
  if is_cut or found != ledger.links {
    ledger = Ledger.with_links(as_read, cut_links(as_read, found), view.sitting_ends())
  }

  Matched { ledger, view, order }
}

// Links each released lot to its replacements. `window` is how long before or after a cancellation
// its replacement may be booked. With `shift_limits`, lost rooms are then followed to other dates.
pub fn link_replacements(
  take as_read: List<Lot>,
  window: Duration,
  shift_limits: ShiftLimits? = none,
) -> Ledger {
  // The ledger has the lots as they were read, and not as a sitting makes them look.
  claim identical(result.lots, as_read)

  matched = find_links(as_read, window)
  better = better_links(matched)
  Matched { ledger: first, view, .. } = take matched
  var ledger = if better is some(links) {
    Ledger.with_links(first.lots, links, view.sitting_ends())
  } else {
    first
  }

  if shift_limits is some(limits) { shift_trips(edit ledger, view, limits) }

  ledger
}
