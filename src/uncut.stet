// A room that leaves early is two lots, but it was booked as one, and is chosen as one. So matching
// sees the kept lot with all of its nights, and nothing chooses the lot that was given back. The
// links that it finds are then cut in two.
part of matching

fn uncut(lots: [Lot]) -> List<Lot> {
  List.filled_by(lots.size, id => Lot { ..lots[id], booking: as_booked(lots, id) })
}

// Says whether a lot may go on as an uncut one, given that its last nights were given back. One
// that has none of the kept nights needs those to last, as it would a canceled booking.
fn is_kept_for(lots: [Lot], original_id: LotId, candidate_id: LotId) -> Bool {
  rest_id = given_back(lots, candidate_id) else return true
  original = lots[original_id]
  rest = lots[rest_id]
  original.booking.arrival < rest.booking.arrival
    or (outlasts(lots, rest_id, original_id) and not came_and_went_together(original, rest))
    or (is_price_drop(original, rest.booking)
      and released_at(original) - released_at(rest) <= one_sitting)
}

// Returns a link to an uncut lot as one for the kept nights and one for the rest, if it has both.
fn cut_link(lots: [Lot], link: Link) -> List<Link> {
  rest = given_back(lots, link.replacement) else return [link]
  cut = lots[rest].booking.arrival
  [
    Link { ..link, departure: min(link.departure, cut) },
    Link { ..link, replacement: rest, arrival: max(link.arrival, cut) },
  ].filter(piece => piece.arrival < piece.departure)
}

// Groups links by their replacement, so that nights that were given back have theirs too.
fn by_replacement(lots: [Lot], links: [Link]) -> Map<LotId, List<Link>> {
  links.flat_map(link => cut_link(lots, link)).group_by(link => link.replacement)
}

// Returns a ledger of the lots as they were read, with the links that were found for the uncut
// ones.
fn cut_ledger(
  take lots: List<Lot>,
  take sitting_ends: Map<LotId, Moment>,
  found: [Link],
) -> Ledger {
  claim identical(result.lots, lots)

  links = found.flat_map(link => cut_link(lots, link))
  links_from = links.group_by(link => link.original)
  onward = Map.of_pairs(links_from.map((id, from) => (id, from.map(link => link.replacement))))
  var ledger = Ledger(lots, sitting_ends)
  for Link { original, replacement, rooms, is_spare, is_forgiven, .. } in links {
    // Nights that were given back are lost, if what replaced them only went on as their own
    // booking.
    if ledger.lots[original].outcome is :left_early(_)
        and graph.reachable([replacement], id => onward.get(id) else []).has(original) {
      continue
    }

    ledger.link(original, replacement, rooms, is_spare, is_forgiven)
  }

  ledger
}
