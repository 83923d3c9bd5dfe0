// A booking that's soon given up, by a guest who already had a room, was only a duplicate. The
// booking that she already had is the kept one. Every duplicate is given up within the window of
// being booked, and a brief one within an hour.
part of matching

// Says whether a released lot could have been a duplicate of `kept`.
fn View.could_duplicate(self, id: LotId, kept: LotId) -> Bool {
  booking = @lots[id].booking
  older = @lots[kept].booking
  older.booked.moment < booking.booked.moment
    and @may_go_on_as(id, kept)
    and @held_for(id) <= @window
    and shared_nights(booking, older) > 0
    and booking.guest == older.guest
}

fn View.held_for(self, id: LotId) -> Duration {
  @release(id).first - @lots[id].booking.booked.moment
}

// Returns the lots that a released one could have been a duplicate of.
fn View.duplicated(self, id: LotId) -> List<LotId> {
  if @held_for(id) > @window { return [] }  // This only saves looking through them.
  @guests_lots(id).filter(kept => @could_duplicate(id, kept))
}

fn View.may_be_brief_duplicate(self, id: LotId) -> Bool {
  @held_for(id) <= one_sitting and not @duplicated(id).is_empty()
}

// Links each lot to the unused rooms that it was a duplicate of.
fn link_duplicates(edit ledger: Ledger, view: View, order: [LotId]) {
  claim identical(ledger.lots, old ledger.lots)

  links_to = view.by_replacement(ledger.links)
  for id in order {
    first_new = ledger.links.size
    for kept in view.likeliest_first(id, view.duplicated(id)) {
      spare = view.spare_rooms(links_to, id, kept, ledger.links[first_new..])
      ledger.link(id, kept, spare, if spare is none { :ordinary } else { :spare })
    }
  }
}
