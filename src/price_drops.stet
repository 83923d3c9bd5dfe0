// Guests who follow the price down keep old bookings, and give them up in any order.
part of matching

// Returns a released lot's price drops that were given up too.
fn Finder.released_drops(self, lots: [Lot], original: LotId) -> List<LotId> {
  first = lots[original]
  @by_guest[first.booking.guest].overlapping(lots, first.booking).filter(
    id => is_price_drop(first, lots[id].booking)
      and may_stand_in_for(lots[id].booking, first.booking)
      and not lots[id].is_held()
  )
}

// Finds the lots that were given up within one hour together with their price drops, and returns
// the whole sitting's release for each.
fn find_sittings(lots: [Lot], finder: Finder) -> Map<LotId, Release> {
  var together = graph.UnionFind.new(), ids = Set<LotId>()
  for id, lot in lots {
    if lot.is_held() { continue }
    for drop in finder.released_drops(lots, id) {
      if time_between(released_at(lot), released_at(lots[drop])) > one_sitting { continue }
      if together.union(id, drop) { ids.extend([id, drop]) }
    }
  }

  var sittings = Map<LotId, Release>()
  for _, sitting in ids.keys().group_by(id => together.find(id)) {
    moments = sitting.map(id => released_at(lots[id])).sorted()
    release = Release { first: moments[0], last: moments[moments.size - 1] }
    if release.last - release.first > one_sitting { continue }
    for id in sitting { sittings[id] = release }
  }

  sittings
}

// Returns the lots as matching sees them, with all of a sitting's canceled at its end. That hides
// the order of their cancellations from every rule.
fn released_by_sitting(take lots: List<Lot>, sittings: Map<LotId, Release>) -> List<Lot> {
  var seen = lots
  for id, release in sittings {
    stamp = seen[id].released() else panic("a sitting's lots were released")
    seen[id].outcome = :canceled(Stamp { ..stamp, moment: release.last })
  }

  seen
}
