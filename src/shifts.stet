// The ledger's rules for rooms that went on at other dates. A shift is no link: it takes a room out
// of the losses, and nothing that follows the links sees it.
part of links

// Some rooms of `original`, which would have been lost, went on as rooms of `replacement`.
pub data Shift { original: LotId, replacement: LotId, rooms: Rooms }

spec fn may_shift(original: Lot, replacement: Lot) -> Bool {
  before = original.booking
  after = replacement.booking
  original.outcome is :canceled(_) | :left_early(_)
    and replacement.outcome is not :left_early(_)
    and before.guest == after.guest
    and before.hotel == after.hotel
    and ((before.is_block and after.is_block and before.group == after.group)
      or (not before.is_block and not after.is_block))
    and max(before.arrival, after.arrival) >= min(before.departure, after.departure)
    and before.booked.moment < after.booked.moment
}

spec fn rooms_shifted_out(shifts: [Shift], lot: Int) -> Int {
  shifts.sum(shift => if shift.original == lot { shift.rooms } else { 0 })
}

spec fn rooms_shifted_in(shifts: [Shift], lot: Int) -> Int {
  shifts.sum(shift => if shift.replacement == lot { shift.rooms } else { 0 })
}

// Says whether a lot has a room that's held or lost: one that's neither replaced nor shifted.
pub spec fn has_room_left(lots: [Lot], links: [Link], shifts: [Shift], id: LotId) -> Bool {
  id < lots.size and every night in lots[id].booking.arrival..lots[id].booking.departure {
    rooms_passed_on(links, id, night) + rooms_shifted_out(shifts, id) < lots[id].rooms
  }
}

// Says whether every link and shift from one of these lots goes to another of them.
spec fn is_closed(links: [Link], shifts: [Shift], group: [LotId]) -> Bool {
  keeps_to(links, group) and every shift in shifts {
    if group.has(shift.original) { group.has(shift.replacement) }
  }
}

// Says whether these lots lead only to one another, and none has a room that's held or lost.
pub spec fn is_dead_end(lots: [Lot], links: [Link], shifts: [Shift], group: [LotId]) -> Bool {
  group.size > 0 and is_closed(links, shifts, group) and every id in group {
    id < lots.size and not has_room_left(lots, links, shifts, id)
  }
}

// Says whether a chain of links and shifts leads from one lot to the other.
spec fn leads_to(links: [Link], shifts: [Shift], from: LotId, to: LotId) -> Bool {
  every group: List<LotId> {
    if group.has(from) and is_closed(links, shifts, group) { group.has(to) }
  }
}

// Says whether `after` is a later booking of the same kind, for other nights at the same hotel.
pub fn is_for_other_dates(after: Booking, before: Booking) -> Bool {
  after.guest == before.guest
    and after.hotel == before.hotel
    and after.is_block == before.is_block
    and (not before.is_block or after.group == before.group)
    and (after.departure <= before.arrival or before.departure <= after.arrival)
    and after.booked.moment > before.booked.moment
}

// Says whether a shift that's added would lead to a room that's held or lost.
fn Ledger.leads_to_a_room(self, shift: Shift) -> Bool {
  require shift.original < @lots.size, shift.replacement < @lots.size
  require not @lots[shift.original].is_held()
  claim if @lots[shift.replacement].is_held() { result }
  claim if result {
    any id in 0..@lots.size {
      leads_to(@links, @shifts, shift.replacement, id)
        and has_room_left(@lots, @links, @shifts + [shift], id)
    }
  }

  if @lots[shift.replacement].is_held() { return true }
  var seen = Set.of([shift.replacement]), waiting: List<LotId> = [shift.replacement]
  while waiting.pop() is some(id) {
    invariant every other in waiting {
      other < @lots.size and leads_to(@links, @shifts, shift.replacement, other)
    }

    leaving = if id == shift.original { shift.rooms } else { 0 }
    if @lots[id].is_held() or @lost_rooms(id) > leaving { return true }
    for next in @replacements(id) + (@shifted_to.get(id) else []) {
      if seen.add(next) { waiting.push(next) }
    }
  }

  false
}

// Shifts as many of a lot's lost rooms as it can, which may be none. `taken` is how many of the
// replacement's rooms aren't free for that, apart from those that have taken a shift.
pub fn Ledger.shift(edit self, original: LotId, replacement: LotId, taken: Int = 0) {
  require original < @lots.size, replacement < @lots.size, taken >= 0

  // A shift changes no booking and no link.
  claim identical(@lots, old @lots) and @links == old @links

  // A fair proposal of a held lot gets all the lost rooms that it has room for.
  claim if may_shift(@lots[original], @lots[replacement])
      and not were_side_by_side(@lots, original, replacement)
      and @lots[replacement].is_held() {
    spec free = @lots[replacement].rooms - taken - rooms_shifted_in(old @shifts, replacement)
    rooms_shifted_out(@shifts, original)
      == rooms_shifted_out(old @shifts, original)
        + max(min((old self).lost_rooms(original), free), 0)
  }

  before = @lots[original]
  after = @lots[replacement]
  if before.outcome is not :canceled(_) | :left_early(_) { return }
  if not is_for_other_dates(after.booking, before.booking) { return }
  if stood_beside(@lots, original, replacement) { return }

  // A room that's left early takes its one shift with the nights that it kept.
  if after.outcome is :left_early(_) { return }

  free = after.rooms - (@shifted_in.get(replacement) else 0) - taken
  if free < 1 { return }
  rooms = Rooms.of(min(free, @lost_rooms(original))) else return
  shift = Shift { original, replacement, rooms }
  if not @leads_to_a_room(shift) { return }

  @shifted_out.get_or_insert(original, 0) += rooms
  @shifted_in.get_or_insert(replacement, 0) += rooms
  @shifted_to.get_or_insert(original, []).push(replacement)
  @shifts.push(shift)
}
