// The links from rooms that were given up to the rooms that replaced them. The matching module
// proposes each link, and this one keeps the rules that no link may break.
import graph
import ./bookings { Booking, Day, Lot, Rooms, stood_beside }

part shifts, proofs/circles

// A position in `Ledger.lots`.
pub type LotId = Size

// How a link hands its original's rooms over. Every link but an ordinary one is a duplicate's.
// - Spare rooms are the original's newest, and not those that it took over from other bookings.
// - Forgiven rooms are duplicates of rooms that may be in use, and don't use those up.
pub table Handover | is_spare: Bool | is_forgiven: Bool {
  ordinary         | false          | false
  spare            | true           | false
  forgiven         | false          | true
  forgiven_spare   | true           | true
}

// Some rooms of `original` went on as rooms of `replacement`, on all the nights that the two share.
pub data Link {
  original: LotId,
  replacement: LotId,
  rooms: Rooms,
  arrival: Day,
  departure: Day,
  handover: Handover = :ordinary,
}

pub fn Link.covers(self, night: Int) -> Bool { @arrival <= night < @departure }

spec fn Link.involves(self, lot: LotId) -> Bool { @original == lot or @replacement == lot }

spec fn may_replace(replacement: Lot, original: Lot) -> Bool {
  before = original.booking
  after = replacement.booking
  original.outcome is :canceled(_) | :no_show(_) | :left_early(_)
    and (before.guest == after.guest
      or (before.is_block and before.group is not none and before.group == after.group))
    and before.arrival < after.departure
    and after.arrival < before.departure
}

spec fn both_occupied(a: Lot, b: Lot) -> Bool {
  a.outcome is :occupied(_) | :left_early(_) and b.outcome is :occupied(_) | :left_early(_)
}

// Says whether `given` is nights that were given back, and `other` is part of a room that shares
// one of the kept nights and had checked in before that check-out.
spec fn were_side_by_side(lots: [Lot], given: LotId, other: LotId) -> Bool {
  if given < 1 or given >= lots.size or other >= lots.size { return false }
  kept = lots[given - 1]
  room = if other > 0 and lots[other].outcome is :left_early(_) {
    lots[other - 1]
  } else {
    lots[other]
  }

  lots[given].outcome is :left_early(_)
    and kept.outcome is :occupied(leaving)
    and leaving.checked_out is some(check_out)
    and room.outcome is :occupied(staying)
    and staying.checked_in.moment < check_out.moment
    and room.booking.arrival < lots[given].booking.arrival
    and kept.booking.arrival < lots[other].booking.departure
}

// A link to an older booking is a duplicate's, unless it splits a block.
spec fn is_duplicate(original: Booking, replacement: Booking, is_forgiven: Bool) -> Bool {
  is_forgiven
    or (replacement.booked.moment < original.booked.moment
      and not is_member_of(replacement, original))
}

pub spec fn rooms_passed_on(links: [Link], lot: Int, night: Int) -> Int {
  links.sum(link => if link.original == lot and link.arrival <= night < link.departure {
    link.rooms
  } else {
    0
  })
}

pub spec fn rooms_taken_over(links: [Link], lot: Int, night: Int) -> Int {
  links.sum(link => if link.replacement == lot and link.arrival <= night < link.departure {
    link.rooms
  } else {
    0
  })
}

// Like `rooms_taken_over`, but without the duplicates that were forgiven.
spec fn rooms_used_up(links: [Link], lot: Int, night: Int) -> Int {
  links.sum(
    link => if link.replacement == lot and link.covers(night) and not link.handover.is_forgiven {
      link.rooms
    } else {
      0
    }
  )
}

// Says whether every link from one of these lots goes to another of them.
pub spec fn keeps_to(links: [Link], group: [LotId]) -> Bool {
  every link in links {
    if group.has(link.original) { group.has(link.replacement) }
  }
}

pub spec fn is_replaced(links: [Link], lot: Int) -> Bool {
  any link in links { link.original == lot }
}

// Says whether these lots are all replaced, and only by one another.
pub spec fn is_circle(links: [Link], group: [LotId]) -> Bool {
  group.size > 0 and keeps_to(links, group) and every id in group { is_replaced(links, id) }
}

pub spec fn keeps_to_on(night: Int, links: [Link], group: [LotId]) -> Bool {
  every link in links {
    if link.arrival <= night < link.departure and group.has(link.original) {
      group.has(link.replacement)
    }
  }
}

// Says whether all the rooms of these lots are passed on for a night, and only to one another.
pub spec fn is_circle_on(night: Int, lots: [Lot], links: [Link], group: [LotId]) -> Bool {
  group.size > 0
    and every id in group {
      id < lots.size and rooms_passed_on(links, id, night) == lots[id].rooms
    }
    and keeps_to_on(night, links, group)
}

// Says whether no chain of links leads from one lot to the other.
spec fn never_leads(links: [Link], from: LotId, to: LotId) -> Bool {
  any group: List<LotId> {
    group.has(from) and not group.has(to) and keeps_to(links, group)
  }
}

// Says whether a chain of links leads from one lot to the other on a night.
spec fn leads_on(night: Int, links: [Link], from: LotId, to: LotId) -> Bool {
  every group: List<LotId> {
    if group.has(from) and keeps_to_on(night, links, group) { group.has(to) }
  }
}

// Says whether a link that's added would lead on a night to a room that isn't passed on.
spec fn has_way_out(night: Int, ledger: Ledger, link: Link) -> Bool {
  any id in 0..ledger.lots.size {
    leads_on(night, ledger.links, link.replacement, id)
      and rooms_passed_on(ledger.links + [link], id, night) < ledger.lots[id].rooms
  }
}

// A link may lead back to a lot that has already been replaced, and has a way out on every night.
spec fn may_go_back(ledger: Ledger, link: Link) -> Bool {
  is_replaced(ledger.links, link.original)
    and every night in link.arrival..link.departure { has_way_out(night, ledger, link) }
}

// How many of each lot's rooms are in links on each night.
pub type Usage { rooms: Map<(Int, Int), Int> }

pub fn Usage.new() -> Usage {
  claim every lot: Int, night: Int { result.on(lot, night) == 0 }

  Usage { rooms: Map() }
}

pub fn Usage.on(self, lot: Int, night: Int) -> Int { @rooms.get((lot, night)) else 0 }

// Returns the most rooms that are in use on any one of these nights.
pub fn Usage.peak(self, lot: LotId, arrival: Day, departure: Day) -> Int {
  claim result >= 0
  claim every night: Int {
    if arrival <= night < departure { @on(lot, night) <= result }
  }

  claim result == 0 or any night in arrival..departure { @on(lot, night) == result }

  var most = 0
  for night in arrival..departure { most = max(most, @on(lot, night)) }

  most
}

pub fn Usage.add(edit self, lot: LotId, arrival: Day, departure: Day, rooms: Int) {
  claim every id: Int, night: Int {
    @on(id, night)
      == (old self).on(id, night)
        + if id == lot and arrival <= night < departure { rooms } else { 0 }
  }

  for night in arrival..departure { @rooms[(lot, night)] = @on(lot, night) + rooms }
}

// The ledger that matching returns, and that every report reads, has the lots as they were read.
// Matching also tries links out in scratch ledgers, of the lots as it sees them.
pub type Ledger {
  pub readonly lots: List<Lot>,
  pub readonly links: List<Link> = [],
  pub readonly shifts: List<Shift> = [],  // These are made after all the links.
  sitting_ends: Map<LotId, Moment>,       // for the lots that were given up in one hour with others
  passed_on: Usage = Usage(),
  taken_over: Usage = Usage(),
  replaced_by: Map<LotId, List<LotId>> = Map(),
  shifted_to: Map<LotId, List<LotId>> = Map(),
  shifted_out: Map<LotId, Int> = Map(),
  shifted_in: Map<LotId, Int> = Map(),
}
  claim every link in @links { link.original < @lots.size and link.replacement < @lots.size }

  // Only nights that were given up are ever replaced, and never those that a guest kept.
  claim every link in @links {
    @lots[link.original].outcome is :canceled(_) | :no_show(_) | :left_early(_)
  }

  // Two rooms that were both occupied are never merged as duplicates, even if one left early.
  claim every link in @links {
    not (both_occupied(@lots[link.original], @lots[link.replacement])
      and is_duplicate(
        @lots[link.original].booking,
        @lots[link.replacement].booking,
        link.handover.is_forgiven,
      ))
  }

  // Nights that are given back never go on as a room that was occupied beside them.
  claim every link in @links {
    not were_side_by_side(@lots, link.original, link.replacement)
  }
  claim every shift in @shifts {
    not were_side_by_side(@lots, shift.original, shift.replacement)
  }

  // A stranger's booking never hides a cancellation.
  claim every link in @links {
    spec original = @lots[link.original].booking
    spec replacement = @lots[link.replacement].booking
    original.guest == replacement.guest
      or (original.is_block and original.group is not none and original.group == replacement.group)
  }

  // A link covers exactly the nights that its two bookings share, and there's at least one.
  claim every link in @links {
    spec original = @lots[link.original].booking
    spec replacement = @lots[link.replacement].booking
    link.arrival == max(original.arrival, replacement.arrival)
      and link.departure == min(original.departure, replacement.departure)
      and link.arrival < link.departure
  }

  // On any night, each room is used as a replacement only once, and is replaced only once.
  claim every id in 0..@lots.size {
    every night: Int { rooms_used_up(@links, id, night) <= @lots[id].rooms }
  }
  claim every id in 0..@lots.size {
    every night: Int { rooms_passed_on(@links, id, night) <= @lots[id].rooms }
  }

  // Only a duplicate is let off that: a booking that the same guest made after the one she kept.
  claim every link in @links {
    spec duplicate = @lots[link.original].booking
    spec kept = @lots[link.replacement].booking
    if link.handover.is_forgiven {
      duplicate.guest == kept.guest
        and duplicate.booked.moment > kept.booked.moment
        and link.rooms <= @lots[link.replacement].rooms
    }
  }

  // From any lot, the links lead to one that nothing replaced, whose rooms are held or lost.
  claim every group: List<LotId> { not is_circle(@links, group) }

  // On each night too, they lead to a room that isn't passed on.
  claim every night: Day {
    every group: List<LotId> { not is_circle_on(night, @lots, @links, group) }
  }

  // Only a canceled room shifts, and only to its guest's later booking for other nights there.
  claim every shift in @shifts {
    shift.original < @lots.size
      and shift.replacement < @lots.size
      and may_shift(@lots[shift.original], @lots[shift.replacement])
  }

  // No room is both replaced and shifted, or shifted twice, and each new room takes one at most.
  claim every id in 0..@lots.size {
    every night: Int {
      rooms_passed_on(@links, id, night) + rooms_shifted_out(@shifts, id) <= @lots[id].rooms
    }
  }
  claim every id in 0..@lots.size { rooms_shifted_in(@shifts, id) <= @lots[id].rooms }

  // Shifts make no circle either: with the links, they lead to a room that's held or lost.
  claim @shifts.is_empty()
    or every group: List<LotId> { not is_dead_end(@lots, @links, @shifts, group) }

  claim every id: LotId {
    (@shifted_out.get(id) else 0) == rooms_shifted_out(@shifts, id)
  }
  claim every id: LotId {
    (@shifted_in.get(id) else 0) == rooms_shifted_in(@shifts, id)
  }
  claim every id, replacements in @shifted_to {
    every next in replacements {
      any shift in @shifts { shift.original == id and shift.replacement == next }
    }
  }
  claim every link in @links {
    (@replaced_by.get(link.original) else []).has(link.replacement)
  }
  claim every id, replacements in @replaced_by {
    every next in replacements {
      any link in @links { link.original == id and link.replacement == next }
    }
  }
  claim every id: Int, night: Int {
    @passed_on.on(id, night) == rooms_passed_on(@links, id, night)
  }
  claim every id: Int, night: Int {
    @taken_over.on(id, night) == rooms_taken_over(@links, id, night)
  }

pub fn Ledger.new(take lots: List<Lot>, take sitting_ends: Map<LotId, Moment> = Map()) -> Ledger {
  claim identical(result.lots, lots) and result.links.is_empty()

  Ledger { lots, sitting_ends }
}

// Returns when a lot counts as given up, or none if it's held. A sitting's lots go at its end.
pub fn Ledger.given_up(self, id: LotId) -> Moment? {
  require id < @lots.size
  claim result == match @lots[id].outcome {
    :open | :occupied(_) => none
    :canceled(stamp) | :no_show(stamp) | :left_early(stamp) =>
      some(@sitting_ends.get(id) else stamp.moment)
  }

  released = try @lots[id].released()
  @sitting_ends.get(id) else released.moment
}

fn is_group_of(block: Booking, member: Booking) -> Bool {
  block.is_block and block.group is not none and block.group == member.group
}

pub fn is_member_of(member: Booking, block: Booking) -> Bool {
  is_group_of(block, member) and not member.is_block
}

fn is_booked_again(duplicate: Booking, kept: Booking) -> Bool {
  duplicate.guest == kept.guest and duplicate.booked.moment > kept.booked.moment
}

// Says whether two rooms were both occupied, at any time, and the first was booked after the other.
pub fn is_newer_and_both_occupied(lot: Lot, older: Lot) -> Bool {
  lot.was_occupied()
    and older.was_occupied()
    and older.booking.booked.moment < lot.booking.booked.moment
}

// Says whether a link would make one occupied room the duplicate of another, which is never
// allowed. A block that's split to an older member is no duplicate.
pub fn would_duplicate_occupied(lot: Lot, replacement: Lot) -> Bool {
  is_newer_and_both_occupied(lot, replacement)
    and not is_member_of(replacement.booking, lot.booking)
}

pub type Kind = rebooked | split | duplicate | moved

pub fn Ledger.kind(self, link: Link) -> Kind {
  claim if link.handover.is_forgiven { result is :duplicate }
  claim if not link.handover.is_forgiven {
    (result is :duplicate)
      == is_duplicate(@lots[link.original].booking, @lots[link.replacement].booking, false)
  }

  if link.handover.is_forgiven { return :duplicate }
  original = @lots[link.original].booking
  replacement = @lots[link.replacement].booking
  if is_member_of(replacement, original) { return :split }
  if replacement.booked.moment < original.booked.moment { return :duplicate }
  if replacement.hotel == original.hotel { :rebooked } else { :moved }
}

pub fn Ledger.replacements(self, id: LotId) -> List<LotId> { @replaced_by.get(id) else [] }

// Returns how many of a lot's rooms stand in for others, on the fullest of a booking's nights.
pub fn Ledger.rooms_in_use(self, id: LotId, during: Booking) -> Int {
  @taken_over.peak(id, during.arrival, during.departure)
}

// Returns how many of a lot's rooms aren't passed on, on any of a booking's nights.
pub fn Ledger.rooms_left(self, id: LotId, during: Booking) -> Int {
  @lots[id].rooms - @passed_on.peak(id, during.arrival, during.departure)
}

fn Ledger.finds_way_out(self, link: Link, night: Day) -> Bool {
  require link.replacement < @lots.size, @lots[link.replacement].booking.covers(night)
  claim if result { has_way_out(night, self, link) }

  var seen = Set.of([link.replacement]), waiting: List<LotId> = [link.replacement]
  while waiting.pop() is some(id) {
    invariant every other in waiting {
      other < @lots.size
        and @lots[other].booking.covers(night)
        and leads_on(night, @links, link.replacement, other)
    }

    leaving = if id == link.original { link.rooms } else { 0 }
    if @passed_on.on(id, night) < @lots[id].rooms - leaving { return true }
    for next in @replacements(id) {
      if @lots[next].booking.covers(night) and seen.add(next) { waiting.push(next) }
    }
  }

  false
}

// Returns a link with the rooms that it can have without going around in a circle, if there are
// any. If it leads back to its original, that's only the rooms that stand in for nothing.
fn Ledger.outside_circle(self, link: Link) -> Link? {
  require link.original < @lots.size, link.replacement < @lots.size
  require @lots[link.replacement].booking.arrival <= link.arrival
  require link.departure <= @lots[link.replacement].booking.departure
  claim if result is some(allowed) {
    allowed == Link { ..link, rooms: allowed.rooms }
      and allowed.rooms <= link.rooms
      and (never_leads(@links, link.replacement, link.original) or may_go_back(self, allowed))
  }

  claim if link.original != link.replacement
      and @links.all(other => other.replacement != link.original) {
    result == link
  }

  Link { original, replacement, .. } = link
  if original == replacement { return none }
  lot = @lots[original]
  taken_over = @rooms_in_use(original, lot.booking)
  if taken_over == 0 {
    proof nothing_leads_to(self, replacement, original)
    return link
  }

  onward = graph.reachable([replacement], id => @replacements(id))
  if not onward.has(original) {
    prove every old_link in @links { @replacements(old_link.original).has(old_link.replacement) }
    prove every id in onward.keys() {
      every next in @replacements(id) { onward.has(next) }
    }

    prove every old_link in @links {
      if onward.has(old_link.original) { onward.has(old_link.replacement) }
    }

    prove keeps_to(@links, onward.keys())
    proof stays_within(@links, onward.keys(), replacement, original)
    return link
  }

  passed_on = @passed_on.peak(original, lot.booking.arrival, lot.booking.departure)
  if passed_on < taken_over { return none }
  spare = Link { ..link, rooms: try Rooms.of(min(link.rooms, lot.rooms - passed_on)) }
  for night in link.arrival..link.departure {
    invariant every done in link.arrival..night { has_way_out(done, self, spare) }

    if not @finds_way_out(spare, night) { return none }
  }

  spare
}

// Links as many rooms as the two lots have free on all the nights that they share, up to `limit`.
// That may be none. A forgiven duplicate doesn't need the kept rooms to be free.
pub fn Ledger.link(
  edit self,
  original: LotId,
  replacement: LotId,
  limit: Int? = none,
  handover: Handover = :ordinary,
) {
  require original < @lots.size, replacement < @lots.size, @shifts.is_empty()
  claim identical(@lots, old @lots)

  // No link is ever changed or taken back, and only the one that was asked for is added.
  claim @links == old @links
    or (@links.last() is some(added)
      and @links == old @links + [added]
      and added.original == original
      and added.replacement == replacement
      and added.handover == handover
      and added.rooms <= (limit else added.rooms))

  // A fair proposal for two lots that are in no link yet gets all the rooms that they both have.
  claim if limit is none
      and (if handover.is_forgiven {
        is_booked_again(@lots[original].booking, @lots[replacement].booking)
      })
      and may_replace(@lots[replacement], @lots[original])
      and not (both_occupied(@lots[original], @lots[replacement])
        and is_duplicate(@lots[original].booking, @lots[replacement].booking, handover.is_forgiven))
      and not were_side_by_side(@lots, original, replacement)
      and original != replacement
      and (old @links).all(link => not link.involves(original) and not link.involves(replacement)) {
    @links.size == (old @links).size + 1
      and @links[@links.size - 1].rooms == min(@lots[original].rooms, @lots[replacement].rooms)
  }

  before = @lots[original]
  after = @lots[replacement]
  is_forgiven = handover.is_forgiven
  if before.is_held() { return }
  if before.booking.guest != after.booking.guest
      and not is_group_of(before.booking, after.booking) {
    return
  }

  if stood_beside(@lots, original, replacement) { return }
  if is_forgiven and not is_booked_again(before.booking, after.booking) { return }
  if is_forgiven and is_newer_and_both_occupied(before, after) { return }
  if would_duplicate_occupied(before, after) { return }

  arrival = max(before.booking.arrival, after.booking.arrival)
  departure = min(before.booking.departure, after.booking.departure)
  in_use = if is_forgiven { 0 } else { @taken_over.peak(replacement, arrival, departure) }
  free = min(before.rooms - @passed_on.peak(original, arrival, departure), after.rooms - in_use)
  spec is_first = @links.all(link => not link.involves(original) and not link.involves(replacement))
  prove if is_first { free == min(before.rooms, after.rooms) }
  if arrival >= departure or free < 1 { return }
  rooms = min(free, limit else free)
  if rooms < 1 { return }

  proposed = Link { original, replacement, rooms, arrival, departure, handover }
  link = @outside_circle(proposed) else return
  prove if is_first { link.rooms == rooms }
  prove every night: Int {
    rooms_used_up(@links, replacement, night) <= rooms_taken_over(@links, replacement, night)
  }

  prove every group: List<LotId> { not is_circle(@links + [link], group) } by {
    closes_no_circle(self, link, group)
  }

  prove every group: List<LotId>, night: Day {
    not is_circle_on(night, @lots, @links + [link], group)
  } by {
    closes_no_circle_on(night, self, link, group)
  }

  @passed_on.add(original, arrival, departure, link.rooms)
  @taken_over.add(replacement, arrival, departure, link.rooms)
  @replaced_by.get_or_insert(original, []).push(replacement)
  @links.push(link)
}

// Returns a ledger to which these links were proposed in turn. A ledger never takes a link back, so
// this is how some links are changed and the rest kept.
pub fn Ledger.with_links(
  take lots: List<Lot>,
  links: [Link],
  take sitting_ends: Map<LotId, Moment> = Map(),
) -> Ledger {
  claim identical(result.lots, lots)

  var ledger = Ledger(lots, sitting_ends)
  for link in links {
    ledger.link(link.original, link.replacement, link.rooms, link.handover)
  }

  ledger
}

// Returns how many of a lot's rooms were given up, and not replaced on even one night.
pub fn Ledger.unreplaced_rooms(self, id: LotId) -> Int {
  require id < @lots.size
  claim result >= 0
  claim if @lots[id].outcome is :open | :occupied(_) { result == 0 }

  // A room that was replaced is never among them.
  claim every night: Int {
    if @lots[id].booking.covers(night) {
      result + rooms_passed_on(@links, id, night) <= @lots[id].rooms
    }
  }

  // Every other room that was given up is.
  claim if not @lots[id].is_held() {
    any night in @lots[id].booking.arrival..@lots[id].booking.departure {
      result + rooms_passed_on(@links, id, night) == @lots[id].rooms
    }
  }

  claim every link in @links {
    if link.original == id { result <= @lots[id].rooms - link.rooms }
  }

  // A cancellation that nothing replaced is never hidden.
  claim if not @lots[id].is_held() and @links.all(link => link.original != id) {
    result == @lots[id].rooms
  }

  prove every at in 0..@links.size {
    @links[at].rooms <= rooms_passed_on(@links, @links[at].original, @links[at].arrival)
  }

  lot = @lots[id]
  if lot.is_held() { return 0 }
  lot.rooms - @passed_on.peak(id, lot.booking.arrival, lot.booking.departure)
}

// Returns how many of a lot's rooms were given up, and neither replaced nor shifted.
pub fn Ledger.lost_rooms(self, id: LotId) -> Int {
  require id < @lots.size
  claim result >= 0
  claim if @lots[id].outcome is :open | :occupied(_) { result == 0 }

  // A room that was replaced or shifted is never lost.
  claim every night: Int {
    if @lots[id].booking.covers(night) {
      result + rooms_passed_on(@links, id, night) + rooms_shifted_out(@shifts, id)
        <= @lots[id].rooms
    }
  }

  // Every other room that was given up is lost.
  claim if not @lots[id].is_held() {
    any night in @lots[id].booking.arrival..@lots[id].booking.departure {
      result + rooms_passed_on(@links, id, night) + rooms_shifted_out(@shifts, id)
        == @lots[id].rooms
    }
  }

  claim (@lots[id].is_held() or result > 0) == has_room_left(@lots, @links, @shifts, id)

  @unreplaced_rooms(id) - (@shifted_out.get(id) else 0)
}
