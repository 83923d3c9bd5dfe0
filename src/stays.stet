// Joins lots into intended stays.
import graph
import ./bookings { Booking, Day, Lot, given_back }
import ./links { Ledger, LotId, has_room_left, is_circle, is_dead_end, is_replaced }

// One party's visit: the bookings that replaced one another, were shifted or ran back to back, in
// order of booking.
pub data Stay { lots: List<LotId> }

pub table Result | label: Str | is_lost: Bool {
  stayed         | "stayed"   | false
  expected       | "expected" | false
  no_show        | "no-show"  | true
  canceled       | "canceled" | true
}

pub fn Stay.result(self, lots: [Lot]) -> Result {
  require every id in @lots { id < lots.size }

  // A stay is lost just when none of its rooms is held, or was left early.
  claim result.is_lost
    == @lots.all(id => not lots[id].is_held() and lots[id].outcome is not :left_early(_))

  // It's truly canceled just when all of them were canceled.
  claim (result is :canceled) == @lots.all(id => lots[id].outcome is :canceled(_))

  if @lots.any(id => lots[id].was_occupied()) { return :stayed }
  if @lots.any(id => lots[id].outcome is :open) { return :expected }
  if @lots.any(id => lots[id].outcome is :no_show(_)) { :no_show } else { :canceled }
}

// Returns the lots that say where and when the stay finally was: those that are held, or in a lost
// stay those that lost rooms. There's at least one, since no room goes around in a circle.
pub fn Stay.final_lots(self, ledger: Ledger) -> List<Lot> {
  require every id in @lots { id < ledger.lots.size }
  claim if any id in @lots { has_room_left(ledger.lots, ledger.links, ledger.shifts, id) } {
    result.size > 0
  }

  held = @lots.filter(id => ledger.lots[id].is_held())
  ids = if held.is_empty() { @lots.filter(id => ledger.lost_rooms(id) > 0) } else { held }
  ids.map(id => ledger.lots[id])
}

pub fn Stay.hotel(self, ledger: Ledger) -> Text { @final_lots(ledger)[0].booking.hotel }

// Says whether `next` is the same guest's at the same hotel, and arrives on the day that `first`
// leaves. Neither may have been given up more than the window before the other was made.
spec fn runs_into(ledger: Ledger, window: Duration, first: LotId, next: LotId) -> Bool {
  if first >= ledger.lots.size or next >= ledger.lots.size { return false }
  before = ledger.lots[first].booking
  after = ledger.lots[next].booking
  before.guest == after.guest
    and before.hotel == after.hotel
    and before.departure == after.arrival
    and (if ledger.given_up(first) is some(end) { after.booked.moment - end <= window })
    and (if ledger.given_up(next) is some(end) { before.booked.moment - end <= window })
}

// Says whether there's a reason for two lots to be in one stay.
spec fn are_tied(ledger: Ledger, window: Duration, a: LotId, b: LotId) -> Bool {
  if a >= ledger.lots.size or b >= ledger.lots.size { return false }
  ledger.lots[a].booking.code == ledger.lots[b].booking.code
    or runs_into(ledger, window, a, b)
    or any link in ledger.links { link.original == a and link.replacement == b }
    or any shift in ledger.shifts { shift.original == a and shift.replacement == b }
}

// Says whether none of these lots is tied to any but another of them.
spec fn stands_apart(ledger: Ledger, window: Duration, group: [Int]) -> Bool {
  every a: LotId, b: LotId {
    if are_tied(ledger, window, a, b) { group.has(a) == group.has(b) }
  }
}

fn was_gone_before(ledger: Ledger, gone: LotId, other: LotId, window: Duration) -> Bool {
  given_up = ledger.given_up(gone) else return false
  ledger.lots[other].booking.booked.moment - given_up > window
}

// Some rooms that were one lot's, and later another's.
data Passage { from: LotId, to: LotId, rooms: Int }

// Returns the rooms that went on to a lot with the same end, by one link or by way of other lots.
fn same_end_passages(ledger: Ledger, has_same_end: fn(LotId, LotId) -> Bool) -> List<Passage> {
  lots = ledger.lots
  var passages = List<Passage>()
  var sent = List.filled(lots.size, 0), received = List.filled(lots.size, 0)
  for link in ledger.links {
    if not has_same_end(link.original, link.replacement) { continue }
    passages.push(Passage { from: link.original, to: link.replacement, rooms: link.rooms })
    sent[link.original] += link.rooms
    received[link.replacement] += link.rooms
  }

  for from, lot in lots {
    if lot.is_held() { continue }
    var away = lot.rooms - ledger.unreplaced_rooms(from) - sent[from]
    if away == 0 { continue }

    detours = ledger.replacements(from).filter(id => not has_same_end(from, id))
    reached = graph.reachable(detours, id => if has_same_end(from, id) {
      []
    } else {
      ledger.replacements(id)
    })

    for to in reached {
      if to == from or not has_same_end(from, to) { continue }
      rooms = min(away, ledger.rooms_in_use(to, lots[to].booking) - received[to])
      if rooms == 0 { continue }
      passages.push(Passage { from, to, rooms })
      away -= rooms
      received[to] += rooms
    }
  }

  passages
}

// The rooms that aren't paired yet, at one end of their bookings. A room that was rebooked with the
// same end, at once or later, is still one room, so the lots that it went through draw on one pool.
type Unpaired { by_lot: List<Int>, pools: List<Size>, by_pool: List<Int> }

fn Unpaired.new(ledger: Ledger, end_of: fn(Booking) -> Day) -> Unpaired {
  by_lot = ledger.lots.map(lot => Int(lot.rooms))
  passages = same_end_passages(ledger, (from, to) => {
    before = ledger.lots[from].booking
    after = ledger.lots[to].booking
    end_of(before) == end_of(after) and before.guest == after.guest and before.hotel == after.hotel
  })

  var sets = graph.UnionFind.new(), by_pool = List.filled(by_lot.size, 0)
  for passage in passages { _ = sets.union(passage.from, passage.to) }
  pools = sets.labels(by_lot.size)
  for id, rooms in by_lot { by_pool[pools[id]] += rooms }
  for passage in passages { by_pool[pools[passage.from]] -= passage.rooms }

  Unpaired { by_lot, pools, by_pool }
}

fn Unpaired.rooms(self, id: LotId) -> Int { min(@by_lot[id], @by_pool[@pools[id]]) }

fn Unpaired.remove(edit self, id: LotId, rooms: Int) {
  @by_lot[id] -= rooms
  @by_pool[@pools[id]] -= rooms
}

// A room whose last nights were given back and replaced already runs on into their replacement.
fn pair_at_check_outs(ledger: Ledger, edit leaving: Unpaired, edit arriving: Unpaired) {
  for kept, lot in ledger.lots {
    rest = given_back(ledger.lots, kept) else continue
    replaced = lot.rooms - ledger.unreplaced_rooms(rest)
    leaving.remove(kept, min(replaced, leaving.rooms(kept)))
    arriving.remove(rest, min(replaced, arriving.rooms(rest)))
  }
}

// Pairs each lot with those of the same guest that arrive at its hotel on the day it leaves, room
// for room. Held lots are paired first, so that a canceled room doesn't come between them. At an
// early check-out only those are, or it could hide another room's cancellation.
fn back_to_back(ledger: Ledger, window: Duration) -> List<(LotId, LotId)> {
  claim every (first, next) in result { runs_into(ledger, window, first, next) }

  lots = ledger.lots
  var arrivals = Map<(Text, Text, Day), List<LotId>>()
  for id, lot in lots {
    invariant every key, ids in arrivals {
      every other in ids {
        other < lots.size
          and key.0 == lots[other].booking.guest
          and key.1 == lots[other].booking.hotel
          and key.2 == lots[other].booking.arrival
      }
    }

    arrivals.get_or_insert((lot.booking.guest, lot.booking.hotel, lot.booking.arrival), []).push(id)
  }

  var pairs = List<(LotId, LotId)>()
  var leaving = Unpaired(ledger, booking => booking.departure)
  var arriving = Unpaired(ledger, booking => booking.arrival)
  pair_at_check_outs(ledger, edit leaving, edit arriving)
  for held_only in [true, false] {
    for first_id, first in lots {
      if held_only and not first.is_held() { continue }
      if not held_only and given_back(lots, first_id) is not none { continue }
      booking = first.booking
      next_ids = arrivals.get((booking.guest, booking.hotel, booking.departure)) else continue
      for next_id in next_ids {
        if leaving.rooms(first_id) == 0 { break }
        rooms = min(leaving.rooms(first_id), arriving.rooms(next_id))
        next = lots[next_id]
        if rooms == 0 or (held_only and not next.is_held()) { continue }
        if next.outcome is :left_early(_) { continue }
        if was_gone_before(ledger, first_id, next_id, window) { continue }
        if was_gone_before(ledger, next_id, first_id, window) { continue }

        pairs.push((first_id, next_id))
        leaving.remove(first_id, rooms)
        arriving.remove(next_id, rooms)
      }
    }
  }

  pairs
}

// Returns the pairs of lots that are one booking's, run back to back, or are the ends of a shift.
fn neighbors(ledger: Ledger, window: Duration) -> List<(LotId, LotId)> {
  claim every (a, b) in result { are_tied(ledger, window, a, b) }
  claim every id in 1..ledger.lots.size {
    if ledger.lots[id - 1].booking.code == ledger.lots[id].booking.code { result.has((id - 1, id)) }
  }

  claim every shift in ledger.shifts { result.has((shift.original, shift.replacement)) }

  var pairs = back_to_back(ledger, window)
  for shift in ledger.shifts { pairs.push((shift.original, shift.replacement)) }
  for id in 1..ledger.lots.size {
    if ledger.lots[id - 1].booking.code == ledger.lots[id].booking.code { pairs.push((id - 1, id)) }
  }

  pairs
}

// Says whether each lot's set is wholly inside any group that stands apart, or wholly outside it.
spec fn joins_only_tied(sets: graph.UnionFind, ledger: Ledger, window: Duration) -> Bool {
  every group: List<Int> {
    if stands_apart(ledger, window, group) {
      every id: Int { group.has(id) == group.has(sets.smallest_in_set(id)) }
    }
  }
}

// Returns a number for each lot, which is the same for the lots of one stay.
fn stay_numbers(ledger: Ledger, window: Duration) -> List<Size> {
  claim result.size == ledger.lots.size
  claim every link in ledger.links { result[link.original] == result[link.replacement] }
  claim every shift in ledger.shifts { result[shift.original] == result[shift.replacement] }
  claim every id in 1..ledger.lots.size {
    if ledger.lots[id - 1].booking.code == ledger.lots[id].booking.code {
      result[id - 1] == result[id]
    }
  }

  claim every group: List<Int> {
    if stands_apart(ledger, window, group) {
      every id, number in result { group.has(id) == group.has(number) }
    }
  }

  var sets = graph.UnionFind.new()
  pairs = neighbors(ledger, window)
  for (a, b) in pairs { _ = sets.union(a, b) }

  for link in ledger.links {
    invariant joins_only_tied(sets, ledger, window)

    prove are_tied(ledger, window, link.original, link.replacement)
    _ = sets.union(link.original, link.replacement)
  }

  sets.labels(ledger.lots.size)
}

// Returns the stays in the order in which they were first booked.
pub fn join(ledger: Ledger, window: Duration) -> List<Stay> {
  // No lot is left out.
  claim every id in 0..ledger.lots.size {
    any stay in result { stay.lots.has(id) }
  }

  // No lot is counted twice, and no stay is made up.
  claim every at, stay in result {
    every later in result[at + 1..] {
      every id in stay.lots { not later.lots.has(id) }
    }
  }

  claim every stay in result {
    stay.lots.size > 0 and every id in stay.lots { id < ledger.lots.size }
  }

  // Lots share a stay only through a chain of ties, so no cancellation hides in an unrelated stay.
  // A lot with no ties stands apart by itself, and so is a stay of its own.
  claim every group: List<Int> {
    if stands_apart(ledger, window, group) {
      every stay in result {
        every a in stay.lots {
          every b in stay.lots { group.has(a) == group.has(b) }
        }
      }
    }
  }

  // A booking's lots, which are next to each other, are in one stay.
  claim every stay in result {
    every id in 1..ledger.lots.size {
      if ledger.lots[id - 1].booking.code == ledger.lots[id].booking.code {
        stay.lots.has(id - 1) == stay.lots.has(id)
      }
    }
  }

  // Each stay has a lot that nothing replaced.
  claim every stay in result {
    any id in stay.lots { not is_replaced(ledger.links, id) }
  }

  // It has a room that isn't shifted either, so a lost stay has always lost a room.
  claim every stay in result {
    any id in stay.lots { has_room_left(ledger.lots, ledger.links, ledger.shifts, id) }
  }

  // A replaced booking is never a stay of its own, so it isn't lost while its replacement is held.
  claim every stay in result {
    every link in ledger.links {
      stay.lots.has(link.original) == stay.lots.has(link.replacement)
    }
  }

  // Nor is a shifted one.
  claim every stay in result {
    every shift in ledger.shifts {
      stay.lots.has(shift.original) == stay.lots.has(shift.replacement)
    }
  }

  numbers = stay_numbers(ledger, window)
  ids = List.filled_by(numbers.size, id => LotId(id))

  groups = ids.group_by(id => numbers[id])
  prove every number, lots in groups {
    every id in 0..numbers.size { lots.has(id) == (numbers[id] == number) }
  }

  all_stays = groups.map((_, lots) => Stay { lots })

  // No link leaves a stay, so if all of its lots were replaced, it would be a circle.
  prove every stay in all_stays { not is_circle(ledger.links, stay.lots) }
  prove every stay in all_stays {
    not is_dead_end(ledger.lots, ledger.links, ledger.shifts, stay.lots)
  }

  all_stays
}
