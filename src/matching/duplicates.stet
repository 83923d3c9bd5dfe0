// A booking that's soon given up, by a guest who already had a room, was only a duplicate. The
// booking that she already had is the kept one. Every duplicate is given up within the window of
// being booked, and a brief one within an hour.
part of matching

fn View.could_duplicate(self, id: LotId, kept: LotId) -> Bool {
  booking = @lots[id].booking
  older = @lots[kept].booking
  older.booked.moment < booking.booked.moment
    and @may_go_on_as(id, kept)
    and @held_for(id) <= @window
    and shared_nights(booking, older) > 0
    and booking.guest == older.guest
}

fn View.held_for(self, id: LotId) -> Duration {
  @release(id).first - @lots[id].booking.booked.moment
}

// Returns the lots that a released one could have been a duplicate of.
fn View.duplicated(self, id: LotId) -> List<LotId> {
  if @held_for(id) > @window { return [] }  // This only saves looking through them.
  @guests_lots(id).filter(kept => @could_duplicate(id, kept))
}

fn View.may_be_brief_duplicate(self, id: LotId) -> Bool {
  @held_for(id) <= one_sitting and not @duplicated(id).is_empty()
}

// Says whether a released lot was a room of its own beside another, which could neither have
// replaced it nor had it as a duplicate.
fn View.was_second_room(self, id: LotId, beside: LotId) -> Bool {
  lot = @lots[id]
  other = @lots[beside].booking
  if shared_nights(lot.booking, other) <= 0 or stood_beside(@lots, id, beside) { return true }
  if is_member_of(other, lot.booking) { return false }
  if other.guest != lot.booking.guest or not @may_go_on_as(id, beside) { return true }
  not is_rebooking(lot, @release(id), other, @window) and not @could_duplicate(id, beside)
}

// Returns the links by which second rooms beside `kept` came to a duplicate of it, directly or
// through other bookings that were made after `kept`.
fn View.second_rooms(
  self,
  links_to: Map<LotId, List<Link>>,
  duplicate: LotId,
  kept: LotId,
) -> List<Link> {
  var found = List<Link>(), seen = Set.of([duplicate]), waiting: List<LotId> = [duplicate]
  while waiting.pop() is some(id) {
    for link in links_to.get(id) else continue {
      if link.original == kept { continue }
      original = @lots[link.original].booking

      // A duplicate's own duplicate needn't have any of the kept nights.
      counts =
        comes_after(@lots[id].booking, original) or shared_nights(original, @lots[kept].booking) > 0
      if counts and @was_second_room(link.original, kept) {
        found.push(link)
      } else if original.booked.moment > @lots[kept].booking.booked.moment
          and seen.add(link.original) {
        waiting.push(link.original)
      }
    }
  }

  found
}

// Returns how many more of a lot's rooms may be duplicates of `kept`, after those in `linked`. That
// leaves out any that stand in for a second room, whose loss would otherwise be hidden. It's none
// if there are no such rooms.
fn View.spare_rooms(
  self,
  links_to: Map<LotId, List<Link>>,
  id: LotId,
  kept: LotId,
  linked: [Link],
) -> Int? {
  second_rooms = @second_rooms(links_to, id, kept)
  if second_rooms.is_empty() { return none }
  @lots[id].rooms
    - most_rooms_on_any_night(second_rooms)
    - most_rooms_on(linked, Nights.of_both(@lots[id].booking, @lots[kept].booking))
}

// Says whether a lot stands in for a second room beside `kept`. That leaves out nights given back
// by `kept` or by a later room, since those lose their own link instead.
fn View.has_second_room(self, links_to: Map<LotId, List<Link>>, id: LotId, kept: LotId) -> Bool {
  @second_rooms(links_to, id, kept).any(
    link => link.original != given_back(@lots, kept)
      and not is_newer_and_both_occupied(@lots[link.original], @lots[kept])
  )
}

// A booking that's only days old is chosen like any replacement, before it's known what its
// duplicate stands in for. Unlinks those that would hide a second room, and says whether there were
// any. `link_duplicates` then links their spare rooms.
fn Draft.unlink_false_duplicates(edit self) -> Bool {
  links_to = @links_to_released()
  hiding = @duplicates().filter(at => {
    Proposal { original, replacement, .. } = @proposals[at]
    @view.has_second_room(links_to, original, replacement)
  })

  not @unlink(hiding).is_empty()
}

// Links each lot to the unused rooms that it was a duplicate of.
fn link_duplicates(edit ledger: Ledger, view: View, order: [LotId]) {
  claim identical(ledger.lots, old ledger.lots)

  links_to = view.by_replacement(ledger.links)
  for id in order {
    first_new = ledger.links.size
    for kept in view.likeliest_first(id, view.duplicated(id)) {
      spare = view.spare_rooms(links_to, id, kept, ledger.links[first_new..])
      ledger.link(id, kept, spare, if spare is none { :ordinary } else { :spare })
    }
  }
}

// A duplicate can get a duplicate of its own later, which brings a second room with it. Returns a
// ledger's links without the rooms that would hide one.
fn without_false_duplicates(ledger: Ledger, view: View) -> List<Link> {
  links_to = view.by_replacement(ledger.links.filter(link => link.handover is :ordinary))
  var spare_links = Map<LotId, List<Link>>()
  ledger.links.filter_map(link => {
    Link { original, replacement, .. } = link
    if ledger.kind(link) is not :duplicate
        or not view.has_second_room(links_to, original, replacement) {
      return link
    }

    edit linked = spare_links.get_or_insert(original, [])
    spare = view.spare_rooms(links_to, original, replacement, linked) else link.rooms
    handover: Handover = if link.handover.is_forgiven { :forgiven_spare } else { :spare }
    kept = Link { ..link, rooms: try Rooms.of(min(spare, link.rooms)), handover }
    linked.push(kept)
    kept
  })
}
