// A duplicate doesn't use up the kept room. So once all the other links are made, a room that would
// be lost may still be the duplicate of one that's in use.
part of matching

// Says whether two released lots were held at the same moment, if only as one was booked.
fn were_held_together(a: Lot, b: Lot) -> Bool {
  a.booking.booked.moment <= released_at(b) and b.booking.booked.moment <= released_at(a)
}

// Returns the most rooms in these links whose originals were held at the same moment, on any of
// these nights.
fn View.most_rooms_at_once(self, links: [Link], nights: Nights) -> Int {
  var changes = List<(Moment, Int, Link)>(), most = 0
  for link in links {
    changes.push((@lots[link.original].booking.booked.moment, link.rooms, link))
    changes.push((released_at(@lots[link.original]), -link.rooms, link))
  }

  changes.sort_by(((moment, rooms, _)) => (moment, rooms < 0))
  for night in nights.arrival..nights.departure {
    var held = 0
    for (_, rooms, link) in changes {
      if link.covers(night) { held += rooms }
      most = max(most, held)
    }
  }

  most
}

// Returns how many of a lot's rooms couldn't have been a duplicate of `kept`, or stand in for one
// that couldn't. `back` is a new walk, which then has the lots on the way that could.
fn View.real_rooms(self, id: LotId, kept: LotId, edit back: Walk) -> Int {
  if not @could_duplicate(id, kept) { return @lots[id].rooms }
  back.rooms_of_lot(id, link => not @could_duplicate(link.original, kept))
}

type Forgiver {
  view: read View,
  links_to: Map<LotId, List<Link>>,  // This leaves out the links that it makes itself.
  duplicates_of: Map<LotId, List<Link>>,
}

// Returns how many of the kept rooms had no duplicate while a lot was held.
fn Forgiver.rooms_without_duplicate(self, id: LotId, kept: LotId) -> Int {
  duplicates = @duplicates_of.get(kept) else return @view.lots[kept].rooms
  rivals = duplicates.filter(link => were_held_together(@view.lots[link.original], @view.lots[id]))
  nights = Nights.of_both(@view.lots[id].booking, @view.lots[kept].booking)
  @view.lots[kept].rooms - @view.most_rooms_at_once(rivals, nights)
}

// Links a lot to the rooms that it was a duplicate of, whatever their use. `linked` has the links
// that `link_duplicates` made for it.
fn Forgiver.forgive(edit self, edit ledger: Ledger, id: LotId, take linked: List<Link>) {
  claim identical(ledger.lots, old ledger.lots)

  lot = @view.lots[id]
  lost = ledger.lost_rooms(id)
  for kept in @view.likeliest_first(id, @view.duplicated(id)) {
    // A loss goes by the fullest night. So on others, some rooms are free that aren't lost.
    free = ledger.rooms_left(id, @view.lots[kept].booking)
    not_lost = max(free - lost, 0)
    var rooms = min(free, @rooms_without_duplicate(id, kept))
    if rooms <= not_lost { continue }

    rooms = min(rooms, @view.spare_rooms(@links_to, id, kept, linked) else rooms)
    var back = Walk { links: @links_to, direction: :back }
    real = @view.real_rooms(id, kept, edit back)
    if real > 0 {
      spare = linked.filter(link => link.handover is not :ordinary)
      nights = Nights.of_both(lot.booking, @view.lots[kept].booking)
      rooms = min(rooms, lot.rooms - real - most_rooms_on(spare, nights))
    }

    if rooms <= not_lost { continue }
    count = ledger.links.size
    ledger.link(id, kept, rooms, if real > 0 { :forgiven_spare } else { :forgiven })
    link = ledger.links.get(count) else continue
    linked.push(link)
    @duplicates_of.get_or_insert(kept, []).push(link)
  }
}

// Links the lost rooms that were duplicates of rooms in use. `link_duplicates` made the ledger's
// links from `first_duplicate` on.
fn forgive_duplicates(edit ledger: Ledger, view: View, order: [LotId], first_duplicate: Size) {
  claim identical(ledger.lots, old ledger.lots)

  var forgiver = Forgiver {
    view,
    links_to: view.by_replacement(ledger.links),
    duplicates_of: ledger.links
      .filter(link => view.could_duplicate(link.original, link.replacement))
      .group_by(link => link.replacement),
  }

  links_from = ledger.links[first_duplicate..].group_by(link => link.original)
  for id in order {
    if ledger.lost_rooms(id) > 0 {
      forgiver.forgive(edit ledger, id, links_from.get(id) else [])
    }
  }
}
