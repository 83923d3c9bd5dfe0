// The ledger's rules for rooms that went on at other dates. A shift is no link: it takes a room out
// of the losses, and nothing that follows the links sees it.
part of links

// Some rooms of `original`, which would have been lost, went on as rooms of `replacement`.
pub data Shift { original: LotId, replacement: LotId, rooms: Rooms }

// Says whether `after` is a later booking of the same kind, for other nights at the same hotel.
pub fn is_for_other_dates(after: Booking, before: Booking) -> Bool {
  after.guest == before.guest
    and after.hotel == before.hotel
    and after.is_block == before.is_block
    and (not before.is_block or after.group == before.group)
    and (after.departure <= before.arrival or before.departure <= after.arrival)
    and after.booked.moment > before.booked.moment
}

// Says whether a shift that's added would lead to a room that's held or lost.
fn Ledger.leads_to_a_room(self, shift: Shift) -> Bool {
  require shift.replacement < @lots.size

  var seen = Set.of([shift.replacement]), waiting: List<LotId> = [shift.replacement]
  while waiting.pop() is some(id) {
    leaving = if id == shift.original { shift.rooms } else { 0 }
    if @lots[id].is_held() or @lost_rooms(id) > leaving { return true }
    for next in @replacements(id) + (@shifted_to.get(id) else []) {
      if seen.add(next) { waiting.push(next) }
    }
  }

  false
}

// Shifts as many of a lot's lost rooms as it can, which may be none. `taken` is how many of the
// replacement's rooms aren't free for that, apart from those that have taken a shift.
pub fn Ledger.shift(edit self, original: LotId, replacement: LotId, taken: Int = 0) {
  require original < @lots.size, replacement < @lots.size, taken >= 0

  before = @lots[original]
  after = @lots[replacement]
  if before.outcome is not :canceled(_) or not is_for_other_dates(after.booking, before.booking) {
    return
  }

  free = after.rooms - (@shifted_in.get(replacement) else 0) - taken
  if free < 1 { return }
  rooms = Rooms.of(min(free, @lost_rooms(original))) else return
  shift = Shift { original, replacement, rooms }
  if not @leads_to_a_room(shift) { return }

  @shifted_out.get_or_insert(original, 0) += rooms
  @shifted_in.get_or_insert(replacement, 0) += rooms
  @shifted_to.get_or_insert(original, []).push(replacement)
  @shifts.push(shift)
}
