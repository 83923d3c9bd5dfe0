// The likeliest links can lose a room that other links would keep. So the guests who lost one are
// linked again in another way, and those links are used wherever they lose less.
part of matching

// Why a second try takes a lot for a duplicate. A real booking can look like one, such as a price
// drop that's soon replaced, so the surest reason is tried by itself first.
type Suspicion =
  | surest      // It's both of the others, and in no sitting of price drops.
  | brief       // It was held for no longer than an hour.
  | no_cheaper  // It cost as much as the kept room, or more.

// Another way to link a guest's lots. It may link the rest as if her suspected duplicates had never
// been made, and it may weigh all of her price drops.
data Remedy { suspicion: Suspicion?, weighs_all_drops: Bool }

// Returns the remedies in the order in which they're tried.
fn remedies() -> List<Remedy> {
  var all: List<Remedy> = [Remedy { suspicion: none, weighs_all_drops: true }]
  for suspicion in Suspicion.all {
    for weighs_all_drops in [false, true] { all.push(Remedy { suspicion, weighs_all_drops }) }
  }

  all
}

fn View.is_suspect(self, id: LotId, suspicion: Suspicion) -> Bool {
  match suspicion {
    :surest =>
      @held_for(id) <= one_sitting and not @sittings.has(id) and @is_suspect(id, :no_cheaper)
    :brief => @may_be_brief_duplicate(id)
    :no_cheaper => @duplicated(id).any(kept => @lots[id].booking.rate >= @lots[kept].booking.rate)
  }
}

// Some links, and the rooms that each released lot loses by them.
data Linking { links: List<Link>, lost: Map<LotId, Int> }

// Makes passes 1 to 8 by a remedy. The suspects choose nothing and are nobody's choice, so all that
// they can be is duplicates, once the other lots' duplicates are linked.
fn Remedy.link(self, take as_read: List<Lot>, window: Duration, suspects: Set<LotId>) -> Linking {
  var view = View(as_read, window)
  view.withdraw(suspects)
  order = view.choosing_order()
  choosers = order.filter(id => not suspects.has(id))
  var draft = first_draft(view, choosers)
  if @weighs_all_drops { draft.weigh_all_drops(choosers) }
  settled = settled_links(draft, choosers)
  ledger = finished_ledger(as_read, view, settled, [choosers, order.filter(id => suspects.has(id))])
  Linking { links: ledger.links, lost: Map.of(order, id => (id, ledger.lost_rooms(id))) }
}

// Links just these of the lots, which are in order and whole parties, as if the file had no others.
fn Remedy.link_only(
  self,
  ids: [LotId],
  as_read: [Lot],
  window: Duration,
  suspects: Set<LotId>,
) -> Linking {
  positions = List.filled_by(ids.size, at => LotId(at))
  Linking { links, lost } =
    @link(ids.map(id => as_read[id]), window, Set.of(positions.filter(at => suspects.has(ids[at]))))

  Linking {
    links: links.map(link => Link {
      ..link,
      original: ids[link.original],
      replacement: ids[link.replacement],
    }),
    lost: Map.of_pairs(lost.map((at, rooms) => (ids[at], rooms))),
  }
}

data Saving { rooms: Int = 0, room_nights: Int = 0 }

// Takes the links of a second try, for each set of linked lots that loses fewer rooms and nights by
// them. Says whether there was one.
fn Linking.improve(edit self, as_read: [Lot], other: Linking) -> Bool {
  var sets = graph.UnionFind.new(), savings = Map<Size, Saving>()
  for link in @links { _ = sets.union(link.original, link.replacement) }
  for link in other.links { _ = sets.union(link.original, link.replacement) }
  for id, _ in other.lost {
    if kept_nights(as_read, id) is some(kept) { _ = sets.union(kept, id) }
  }

  for id, rooms in other.lost {
    edit saving = savings.get_or_insert(sets.find(id), Saving {})
    saving.rooms += @lost[id] - rooms
    saving.room_nights += (@lost[id] - rooms) * as_read[id].booking.nights()
  }

  savings.retain((_, saving) => saving.rooms > 0 and saving.room_nights > 0)
  @links.retain(link => not savings.has(sets.find(link.original)))
  @links.append(other.links.filter(link => savings.has(sets.find(link.original))))
  for id, rooms in other.lost {
    if savings.has(sets.find(id)) { @lost[id] = rooms }
  }

  not savings.is_empty()
}

// Says whether another of its guest's bookings could have replaced a lot.
fn View.had_a_choice(self, id: LotId) -> Bool {
  (@onward(id) + @duplicated(id)).any(
    other => @lots[other].booking.guest == @lots[id].booking.guest
  )
}

// Returns a number for each lot, which is the same for those that share a guest or a group.
fn View.parties(self) -> List<Size> {
  var sets = graph.UnionFind.new(), by_group = Map<Text, LotId>()
  for _, calendar in @by_guest {
    for id in calendar.ids {
      _ = sets.union(calendar.ids[0], id)
      if @lots[id].booking.group is some(group) {
        _ = sets.union(by_group.get_or_insert(group, id), id)
      }
    }
  }

  sets.labels(@lots.size)
}

// Keeps the lots that are in a party with one of `chosen`.
fn in_parties_of(party_of: [Size], ids: [LotId], chosen: [LotId]) -> List<LotId> {
  parties = Set.of(chosen.map(id => party_of[id]))
  ids.filter(id => parties.has(party_of[id]))
}

fn View.has_price_drop(self, id: LotId) -> Bool {
  @onward(id).any(next => is_price_drop(@lots[id], @lots[next].booking))
}

// Keeps all the lots of each guest who has one that passes a test.
fn View.of_guests_with(self, ids: [LotId], passes: fn(LotId) -> Bool) -> List<LotId> {
  guests = Set.of(ids.filter(passes).map(id => @lots[id].booking.guest))
  ids.filter(id => guests.has(@lots[id].booking.guest))
}

// Returns links that lose less than a finished ledger's, if it finds any.
fn links_after_second_tries(ledger: Ledger, view: View, order: [LotId]) -> List<Link>? {
  losers = view.of_guests_with(order, id => ledger.lost_rooms(id) > 0 and view.had_a_choice(id))
  if losers.is_empty() { return none }

  party_of = view.parties()
  involved = in_parties_of(party_of, List.filled_by(view.lots.size, id => LotId(id)), losers)
  var best = Linking {
    links: ledger.links,
    lost: Map.of(involved, id => (id, ledger.lost_rooms(id))),
  }

  var has_improved = false
  for remedy in remedies() {
    var ids = view.of_guests_with(losers, id => best.lost[id] > 0), suspects = Set<LotId>()
    if remedy.weighs_all_drops {
      ids = view.of_guests_with(ids, id => view.has_price_drop(id))
    }

    if remedy.suspicion is some(suspicion) {
      ids.retain(id => view.is_suspect(id, suspicion))
      suspects = Set.of(ids)
    }

    if ids.is_empty() { continue }
    parties = in_parties_of(party_of, involved, ids)
    other = remedy.link_only(parties, ledger.lots, view.window, suspects)
    if best.improve(ledger.lots, other) { has_improved = true }
  }

  if has_improved { best.links } else { none }
}
