// Decides which bookings replaced which. Every pass sees the lots through a `View`, and most take
// the released ones in the order of `View.choosing_order`. These are the passes, and their files:
//
//  1. Chains of price drops are linked, so that no booking skips over one. (price_drops)
//  2. Each lot takes the likeliest rooms that are still free. (candidates)
//  3. A lot that's left short takes rooms back from those that fit them worse. (contests)
//  4. One that would still be lost moves others on to rooms that suit them as well. (contests)
//     Links that this makes wrong are undone, and it's repeated. (early_drops, second_rooms)
//  5. Nights given back are parted from rooms that were occupied beside them. (side_by_side)
//  6. Members' duplicates give way to their blocks. (giving_way)
//  7. What's left is linked as duplicates: of unused rooms, and then of rooms in use. (duplicates,
//     forgiveness) Those that would hide a second room are trimmed. (second_rooms)
//  8. Links to rooms that left early are cut at the check-out. (uncut)
//  9. Guests who still lose a room go through 1 to 8 again in other ways. (second_tries)
// 10. With --shift, lost rooms are followed to other dates. (shifting, returning)
//
// The passes only propose links. The ledger, in links.stet, refuses any that would break a rule.
import graph
import ./bookings {
  Booking, Day, Lot, Rooms, Stamp, as_booked, given_back, kept_nights, stood_beside,
}
import ./links {
  Handover, Ledger, Link, LotId, Shift, Usage, is_for_other_dates, is_member_of,
  is_newer_and_both_occupied, would_duplicate_occupied,
}
import ./stays

part matching/candidates
part matching/contests
part matching/draft
part matching/duplicates
part matching/early_drops
part matching/forgiveness
part matching/giving_way
part matching/price_drops
part matching/returning
part matching/room_counts
part matching/second_rooms
part matching/second_tries
part matching/shifting
part matching/side_by_side
part matching/uncut
part matching/view

// Links each released lot to its replacements. `window` is how long before or after a cancellation
// its replacement may be booked. With `shift_limits`, lost rooms are then followed to other dates.
pub fn link_replacements(
  take as_read: List<Lot>,
  window: Duration,
  shift_limits: ShiftLimits? = none,
) -> Ledger {
  // The ledger has the lots as they were read, and not as the view has them.
  claim identical(result.lots, as_read)

  view = View(as_read, window)
  order = view.choosing_order()
  settled = settled_links(first_draft(view, order), order)
  var ledger = finished_ledger(as_read, view, settled, [order])
  if links_after_second_tries(ledger, view, order) is some(better) {
    ledger = Ledger.with_links(ledger.lots, better, view.sitting_ends())
  }

  if shift_limits is some(limits) { shift_trips(edit ledger, view, limits) }

  ledger
}

// Passes 1 and 2.
fn first_choices(view: View, order: [LotId]) -> List<Link> {
  drops = price_drop_links(view)
  var scratch = Ledger.with_links(view.lots, drops)
  for id in order {
    for next in view.likeliest_first(id, view.candidates(id)) { scratch.link(id, next) }
  }

  scratch.links
}

// Passes 1 to 3.
fn first_draft(view: View, order: [LotId]) -> Draft {
  var draft = Draft(view, first_choices(view, order))
  draft.prefer_better_fits(order, id => view.choices(id))
  draft
}

// Passes 4 to 6.
fn settled_links(take draft: Draft, order: [LotId]) -> List<Link> {
  draft.settle(order)
  if draft.part_occupied_rooms(order) {
    draft.settle(order.filter(id => draft.view.lots[id].outcome is not :left_early(_)))
  }

  forgiven = draft.give_way_to_blocks(order)
  draft.links() + forgiven
}

// Passes 7 and 8. Duplicates come after the settled links, so that none takes a room from the
// booking that it really replaced. Each round's lots have their turn before the next round's.
fn finished_ledger(
  take as_read: List<Lot>,
  view: View,
  settled: [Link],
  rounds: [List<LotId>],
) -> Ledger {
  claim identical(result.lots, as_read)

  // Links to uncut lots need a ledger of those. If there are none, one ledger can serve to the end.
  has_uncut = has_early_check_out(as_read)
  var ledger =
    Ledger.with_links(if has_uncut { view.lots } else { as_read }, settled, view.sitting_ends())
  for order in rounds {
    if order.is_empty() { continue }
    first_duplicate = ledger.links.size
    link_duplicates(edit ledger, view, order)
    forgive_duplicates(edit ledger, view, order, first_duplicate)
  }

  found = trim_false_duplicates(ledger, view)
  if not has_uncut and found == ledger.links { return ledger }
  Ledger.with_links(as_read, cut_links(as_read, found), view.sitting_ends())
}
