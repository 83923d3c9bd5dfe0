// The likeliest links can lose a room that other links would keep. So the guests who lost one are
// linked again in another way, and those links are used wherever they lose less.
part of matching

// Some links, and the rooms that each released lot loses by them.
data Linking { links: List<Link>, lost: Map<LotId, Int> }

fn Linking.new(ledger: Ledger, order: [LotId]) -> Linking {
  Linking { links: ledger.links, lost: Map.of(order, id => (id, ledger.lost_rooms(id))) }
}

data Saving { rooms: Int = 0, room_nights: Int = 0 }

// Takes the links of a second try, for each set of linked lots that loses fewer rooms and nights by
// them. Says whether there was one.
fn Linking.improve(edit self, lots: [Lot], other: Linking) -> Bool {
  var sets = graph.UnionFind.new(), savings = Map<Size, Saving>()
  for link in @links { _ = sets.union(link.original, link.replacement) }
  for link in other.links { _ = sets.union(link.original, link.replacement) }
  for id, _ in other.lost {
    if lots[id].outcome is :left_early(_) { _ = sets.union(id - 1, id) }
  }

  for id, rooms in other.lost {
    edit saving = savings.get_or_insert(sets.find(id), Saving {})
    saving.rooms += @lost[id] - rooms
    saving.room_nights += (@lost[id] - rooms) * lots[id].booking.nights()
  }

  savings.retain((_, saving) => saving.rooms > 0 and saving.room_nights > 0)
  @links.retain(link => not savings.has(sets.find(link.original)))
  @links.append(other.links.filter(link => savings.has(sets.find(link.original))))
  for id, rooms in other.lost {
    if savings.has(sets.find(id)) { @lost[id] = rooms }
  }

  not savings.is_empty()
}

// Returns the guests who lost a room that another of their bookings could have replaced.
fn Finder.losers(self, lots: [Lot], order: [LotId], lost: fn(LotId) -> Int) -> Set<Text> {
  var guests = Set<Text>()
  for id in order {
    guest = lots[id].booking.guest
    if lost(id) == 0 or guests.has(guest) { continue }
    if (@onward(lots, id) + @duplicated(lots, id)).any(
      other => lots[other].booking.guest == guest
    ) {
      _ = guests.add(guest)
    }
  }

  guests
}

// Returns the released lots that could be linked to these, by way of their guests and groups.
fn Finder.parties(self, lots: [Lot], order: [LotId], ids: [LotId]) -> List<LotId> {
  var sets = graph.UnionFind.new(), by_group = Map<Text, LotId>()
  for _, calendar in @by_guest {
    for id in calendar.ids {
      _ = sets.union(calendar.ids[0], id)
      if lots[id].booking.group is some(group) {
        _ = sets.union(by_group.get_or_insert(group, id), id)
      }
    }
  }

  wanted = Set.of(ids.map(id => sets.find(id)))
  order.filter(id => wanted.has(sets.find(id)))
}

fn Finder.has_price_drop(self, lots: [Lot], id: LotId) -> Bool {
  @onward(lots, id).any(next => is_price_drop(lots[id], lots[next].booking))
}

// Returns links that lose less than a ledger's, if it finds any.
fn better_links(ledger: Ledger, views: Views, finder: Finder, order: [LotId]) -> List<Link>? {
  lots = views.by_sitting
  losers = finder.losers(lots, order, id => ledger.lost_rooms(id))
  falling =
    order.filter(id => losers.has(lots[id].booking.guest) and finder.has_price_drop(lots, id))
  if falling.is_empty() { return none }

  ids = finder.parties(lots, order, falling)
  var best = Linking(ledger, ids)
  other = Linking(find_links(views, finder, ids, weighs_all_drops: true), ids)
  if best.improve(ledger.lots, other) { best.links } else { none }
}

// Returns a ledger with these links, which another ledger of the same lots has accepted.
fn relinked(take lots: List<Lot>, finder: Finder, links: [Link]) -> Ledger {
  claim identical(result.lots, lots)

  var ledger = Ledger(lots, finder.sitting_ends())
  for Link { original, replacement, rooms, is_spare, is_forgiven, .. } in links {
    ledger.link(original, replacement, rooms, is_spare, is_forgiven)
  }

  ledger
}
