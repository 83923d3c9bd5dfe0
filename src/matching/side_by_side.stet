// Nights that are given back never go on as a room that was occupied beside them. The ledger
// refuses a direct link, and this follows the nights through other bookings.
part of matching

// Where each lot's rooms go. The lots are the ones that the links were made for: a view's in a
// draft, and as read once the links are cut.
type Routes {
  lots: [Lot],
  links_from: Map<LotId, List<Link>>,
  admitted: Map<LotId, Int> = Map(),  // for the lots that have a room which no such nights may take
}

fn Routes.new(lots: [Lot], links: [Link]) -> Routes {
  Routes { lots, links_from: links.group_by(link => link.original) }
}

fn Routes.replacements(self, id: LotId) -> List<LotId> {
  (@links_from.get(id) else return []).map(link => link.replacement)
}

// Returns how many of a lot's rooms may come to one that stood beside `given`, on any of their
// nights and however many links on.
fn Routes.rooms_beside(self, given: LotId, id: LotId) -> Int {
  if stood_beside(@lots, given, id) { return @lots[id].rooms }
  var onward = Walk { links: @links_from, direction: :onward, avoided: given }
  onward.rooms_of_lot(id, link => stood_beside(@lots, given, link.replacement))
}

// Returns how many of these rooms of a lot may go on as `next`, and counts them as having done so.
fn Routes.admit(edit self, id: LotId, next: LotId, rooms: Int) -> Int {
  if @lots[id].outcome is not :left_early(_) { return rooms }
  beside = @rooms_beside(id, next)
  if beside == 0 { return rooms }

  edit admitted = @admitted.get_or_insert(next, 0)
  more = min(rooms, max(@lots[next].rooms - beside - admitted, 0))
  admitted += more
  more
}

// Unlinks the nights given back that would come to a room that stood beside them, and lets them
// choose again. Says whether there were any.
fn Draft.part_occupied_rooms(edit self, order: [LotId]) -> Bool {
  leavers = order.filter(id => @view.lots[id].outcome is :left_early(_) and @from.has(id))
  if leavers.is_empty() { return false }

  var routes = Routes(@view.lots, @links()), parted = Set<LotId>()
  for at in leavers.flat_map(id => @from[id]) {
    Proposal { original, replacement, rooms, .. } = @proposals[at]
    refused = rooms - routes.admit(original, replacement, rooms)
    if refused == 0 { continue }
    @add_rooms(at, -refused)
    _ = parted.add(original)
  }

  for id in parted {
    for next in @view.choices(id) {
      free = @free_rooms(id, next)
      if free > 0 { _ = @link(id, next, routes.admit(id, next, free)) }
    }
  }

  not parted.is_empty()
}

// The shifts that one guest's rooms have made so far, in both directions.
type Shifted { to: Map<LotId, List<LotId>> = Map(), from: Map<LotId, List<LotId>> = Map() }

fn Shifted.add(edit self, original: LotId, replacement: LotId) {
  @to.get_or_insert(original, []).push(replacement)
  @from.get_or_insert(replacement, []).push(original)
}

// Says whether a shift would lead nights that were given back to a room that stood beside them.
fn Shifter.would_merge_rooms(self, ledger: Ledger, shifted: Shifted, pair: Pair) -> Bool {
  earlier = graph.reachable([pair.original], id => {
    links: List<Link> = (@links_to.get(id) else []) + (@spare_links_to.get(id) else [])
    links.map(link => link.original) + (shifted.from.get(id) else [])
  })

  given = earlier.keys().filter(id => @view.lots[id].outcome is :left_early(_))
  if given.is_empty() { return false }
  graph
    .reachable([pair.replacement], id => ledger.replacements(id) + (shifted.to.get(id) else []))
    .any(other => given.any(id => stood_beside(@view.lots, id, other)))
}
