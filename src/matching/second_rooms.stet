// One rule: a room that stands in for another is a duplicate only of a booking that could have
// replaced that one too. Otherwise the other was a second room, and the duplicate is a false one
// that would hide its loss.
//
// The passes that link duplicates keep the rule by asking `spare_rooms` first. Two kinds of link
// can't ask, since what they stand in for isn't known until later, and the last two functions here
// mend one each. Neither can do the other's job: the first frees rooms while lost ones can still
// take them, and the second sees links that are made after that.
part of matching

// Returns the links by which each released lot stands in for others.
fn View.links_behind(self, links: [Link]) -> Map<LotId, List<Link>> {
  @by_replacement(
    links.filter(
      link => link.handover is :ordinary
        and (not @lots[link.replacement].is_held()
          or given_back(@lots, link.replacement) is not none)
    )
  )
}

// Says whether a released lot was a room of its own beside another, which could neither have
// replaced it nor had it as a duplicate.
fn View.was_second_room(self, id: LotId, beside: LotId) -> Bool {
  lot = @lots[id]
  other = @lots[beside].booking
  if shared_nights(lot.booking, other) <= 0 or stood_beside(@lots, id, beside) { return true }
  if is_member_of(other, lot.booking) { return false }
  if other.guest != lot.booking.guest or not @may_go_on_as(id, beside) { return true }
  not is_rebooking(lot, @release(id), other, @window) and not @could_duplicate(id, beside)
}

// Returns the links by which second rooms beside `kept` came to a duplicate of it, directly or
// through other bookings that were made after `kept`.
fn View.second_rooms(
  self,
  links_to: Map<LotId, List<Link>>,
  duplicate: LotId,
  kept: LotId,
) -> List<Link> {
  var found = List<Link>(), seen = Set.of([duplicate]), waiting: List<LotId> = [duplicate]
  while waiting.pop() is some(id) {
    for link in links_to.get(id) else continue {
      if link.original == kept { continue }
      original = @lots[link.original].booking

      // A duplicate's own duplicate needn't have any of the kept nights.
      counts =
        comes_after(@lots[id].booking, original) or shared_nights(original, @lots[kept].booking) > 0
      if counts and @was_second_room(link.original, kept) {
        found.push(link)
      } else if original.booked.moment > @lots[kept].booking.booked.moment
          and seen.add(link.original) {
        waiting.push(link.original)
      }
    }
  }

  found
}

// Returns how many more of a lot's rooms may be duplicates of `kept`, after those in `linked`. That
// leaves out any that stand in for a second room, whose loss would otherwise be hidden. It's none
// if there are no such rooms.
fn View.spare_rooms(
  self,
  links_to: Map<LotId, List<Link>>,
  id: LotId,
  kept: LotId,
  linked: [Link],
) -> Int? {
  second_rooms = @second_rooms(links_to, id, kept)
  if second_rooms.is_empty() { return none }
  @lots[id].rooms
    - most_rooms_on_any_night(second_rooms)
    - most_rooms_on(linked, Nights.of_both(@lots[id].booking, @lots[kept].booking))
}

// Says whether a lot stands in for a second room beside `kept`. That leaves out nights given back
// by `kept` or by a later room, since those lose their own link instead.
fn View.is_false_duplicate(self, links_to: Map<LotId, List<Link>>, id: LotId, kept: LotId) -> Bool {
  @second_rooms(links_to, id, kept).any(
    link => link.original != given_back(@lots, kept)
      and not is_newer_and_both_occupied(@lots[link.original], @lots[kept])
  )
}

// A kept booking that's only days old is chosen like any replacement. Unlinks the false duplicates
// among those, and says whether there were any. `link_duplicates` later links their spare rooms.
fn Draft.unlink_false_duplicates(edit self) -> Bool {
  links_to = @view.links_behind(@links())
  false_ones = @duplicates().filter(
    at => @view.is_false_duplicate(links_to, @proposals[at].original, @proposals[at].replacement)
  )

  not @unlink(false_ones).is_empty()
}

// A duplicate can get a duplicate of its own later, which brings a second room with it. Returns a
// ledger's links, with only the spare rooms of those that have become false.
fn trim_false_duplicates(ledger: Ledger, view: View) -> List<Link> {
  links_to = view.links_behind(ledger.links)
  var spare_links = Map<LotId, List<Link>>()
  ledger.links.filter_map(link => {
    Link { original, replacement, .. } = link
    if ledger.kind(link) is not :duplicate
        or not view.is_false_duplicate(links_to, original, replacement) {
      return link
    }

    edit linked = spare_links.get_or_insert(original, [])
    spare = view.spare_rooms(links_to, original, replacement, linked) else link.rooms
    handover: Handover = if link.handover.is_forgiven { :forgiven_spare } else { :spare }
    trimmed = Link { ..link, rooms: try Rooms.of(min(spare, link.rooms)), handover }
    linked.push(trimmed)
    trimmed
  })
}
