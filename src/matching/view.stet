// The lots as matching sees them, and the indexes that find a lot's neighbors among them.
part of matching

// Some lots in order of arrival, so that those that overlap a booking are quick to find.
type Calendar { ids: List<LotId> = [], most_nights: Int = 0 }

// A calendar for each guest or group, by its code.
type Calendars = Map<Text, Calendar>

fn Calendar.add(edit self, id: LotId, booking: Booking) {
  @ids.push(id)
  @most_nights = max(@most_nights, booking.nights())
}

fn Calendar.overlapping(self, indexed: [Lot], booking: Booking) -> List<LotId> {
  from = @ids.partition_point(id => indexed[id].booking.arrival + @most_nights <= booking.arrival)
  to = @ids.partition_point(id => indexed[id].booking.arrival < booking.departure)
  @ids[from..to].filter(
    id => indexed[id].booking.departure > booking.arrival and uncut_lot_of(indexed, id) is none
  )
}

fn by_arrival(indexed: [Lot]) -> List<LotId> {
  var ids = List.filled_by(indexed.size, id => LotId(id))
  ids.sort_by_int(id => indexed[id].booking.arrival)
  ids
}

fn calendars_by_guest(indexed: [Lot], arrivals: [LotId]) -> Calendars {
  var calendars: Calendars = Map()
  for id in arrivals {
    booking = indexed[id].booking
    calendars.get_or_insert(booking.guest, Calendar {}).add(id, booking)
  }

  calendars
}

fn members_by_group(indexed: [Lot], arrivals: [LotId]) -> Calendars {
  var calendars: Calendars = Map()
  for id in arrivals {
    booking = indexed[id].booking
    if not booking.is_block and booking.group is some(group) {
      calendars.get_or_insert(group, Calendar {}).add(id, booking)
    }
  }

  calendars
}

fn without(calendars: Calendars, ids: Set<LotId>) -> Frozen<Calendars> {
  var rest = copy calendars
  for _, edit calendar in rest { calendar.ids.retain(id => not ids.has(id)) }
  Frozen.of(rest)
}

// When a lot was given up. That's one moment, unless it went in a sitting with others.
data Release { first: Moment, last: Moment }

// A view's lots have the same ids as those that were read, and differ from them in two ways:
// - A room that left early is uncut, if its kept nights could replace anything (see uncut.stet).
// - A booking and its price drops that were given up within an hour are a sitting, and all count as
//   canceled at its end. That hides the order of their cancellations from every rule.
//
// Shifting takes a view in which every room is uncut. A list of the lots as they were read is
// called `as_read` in this module, and a function that takes plain `lots` works on either.
type View {
  lots: List<Lot>,
  window: Duration,
  by_guest: Frozen<Calendars>,
  offers_by_guest: Frozen<Calendars>,  // This and the next have the lots that may be replacements.
  members_by_group: Frozen<Calendars>,
  followers: List<LotId> = [],  // These are the released lots that price drops can affect.
  sittings: Map<LotId, Release> = Map(),
}

fn View.new(as_read: [Lot], window: Duration) -> View {
  lots = uncut_for_matching(as_read)
  arrivals = by_arrival(lots)
  by_guest = Frozen.of(calendars_by_guest(lots, arrivals))
  members = Frozen.of(members_by_group(lots, arrivals))
  var view = View { lots, window, by_guest, offers_by_guest: by_guest, members_by_group: members }
  view.followers = view.find_followers()
  view.sittings = view.find_sittings()
  for id, release in view.sittings { cancel_at(edit view.lots[id], release.last) }

  view
}

fn cancel_at(edit lot: Lot, moment: Moment) {
  end = Stamp { ..(lot.released() else panic("a sitting's lots were released")), moment }
  lot.outcome = if lot.was_occupied() { :left_early(end) } else { :canceled(end) }
}

// Makes these lots nobody's replacement. They can still be duplicates, and have them.
fn View.withdraw(edit self, ids: Set<LotId>) {
  if ids.is_empty() { return }
  @offers_by_guest = without(@offers_by_guest, ids)
  @members_by_group = without(@members_by_group, ids)
  @followers.retain(id => not ids.has(id))
}

fn released_at(lot: Lot) -> Moment { (lot.released() else panic("the lot was released")).moment }

fn View.release(self, id: LotId) -> Release {
  moment = released_at(@lots[id])
  @sittings.get(id) else Release { first: moment, last: moment }
}

// Returns the same guest's lots that share a night with this one, which is among them.
fn View.guests_lots(self, id: LotId) -> List<LotId> {
  booking = @lots[id].booking
  @by_guest[booking.guest].overlapping(@lots, booking)
}

// Returns those of them that may be replacements.
fn View.guests_offers(self, id: LotId) -> List<LotId> {
  booking = @lots[id].booking
  @offers_by_guest[booking.guest].overlapping(@lots, booking)
}

// The group's code says where a member's room came from, so it may be booked at any time.
fn View.members(self, block: Booking) -> List<LotId> {
  if not block.is_block { return [] }
  calendar = @members_by_group.get(block.group else panic("a block has a group")) else return []
  calendar.overlapping(@lots, block)
}

fn View.sitting_ends(self) -> Map<LotId, Moment> {
  Map.of_pairs(@sittings.map((id, sitting) => (id, sitting.last)))
}
