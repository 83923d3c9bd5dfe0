// Joins lots into intended stays.
import graph
import ./bookings { Booking, Day, Lot }
import ./links { Ledger, LotId }

// One party's visit: the bookings that replaced one another or ran back to back, in order of
// booking.
pub data Stay { lots: List<LotId> }

pub table Result | label: Str | is_lost: Bool {
  stayed         | "stayed"   | false
  expected       | "expected" | false
  no_show        | "no-show"  | true
  canceled       | "canceled" | true
}

pub fn Stay.result(self, lots: [Lot]) -> Result {
  require every id in @lots { id < lots.size }

  // A stay is lost just when none of its rooms is held.
  claim result.is_lost == @lots.all(id => not lots[id].is_held())

  if @lots.any(id => lots[id].outcome is :occupied(_)) { return :stayed }
  if @lots.any(id => lots[id].outcome is :open) { return :expected }
  if @lots.any(id => lots[id].outcome is :no_show(_)) { :no_show } else { :canceled }
}

// Returns the lots that say where and when the stay finally was: those that are held, or in a lost
// stay those that nothing replaced. There's at least one, since no room goes around in a circle.
pub fn Stay.final_lots(self, ledger: Ledger) -> List<Lot> {
  held = @lots.filter(id => ledger.lots[id].is_held())
  ids = if held.is_empty() { @lots.filter(id => ledger.lost_rooms(id) > 0) } else { held }
  ids.map(id => ledger.lots[id])
}

pub fn Stay.hotel(self, ledger: Ledger) -> Text { @final_lots(ledger)[0].booking.hotel }

fn was_gone_before(ledger: Ledger, gone: LotId, other: LotId, window: Duration) -> Bool {
  given_up = ledger.given_up(gone) else return false
  ledger.lots[other].booking.booked.moment - given_up > window
}

// The rooms that aren't paired yet, at one end of their bookings. A room that was rebooked with the
// same end is still one room, so the lots that it went through draw on one pool.
type Unpaired { by_lot: List<Int>, pools: List<Size>, by_pool: List<Int> }

fn Unpaired.new(ledger: Ledger, end_of: fn(Booking) -> Day) -> Unpaired {
  by_lot = ledger.lots.map(lot => Int(lot.rooms))
  same_end = ledger.links.filter(link => {
    original = ledger.lots[link.original].booking
    replacement = ledger.lots[link.replacement].booking
    end_of(original) == end_of(replacement)
      and original.guest == replacement.guest
      and original.hotel == replacement.hotel
  })

  var sets = graph.UnionFind.new(), by_pool = List.filled(by_lot.size, 0)
  for link in same_end { _ = sets.union(link.original, link.replacement) }
  pools = sets.labels(by_lot.size)
  for id, rooms in by_lot { by_pool[pools[id]] += rooms }
  for link in same_end { by_pool[pools[link.original]] -= link.rooms }

  Unpaired { by_lot, pools, by_pool }
}

fn Unpaired.rooms(self, id: LotId) -> Int { min(@by_lot[id], @by_pool[@pools[id]]) }

fn Unpaired.remove(edit self, id: LotId, rooms: Int) {
  @by_lot[id] -= rooms
  @by_pool[@pools[id]] -= rooms
}

// Pairs each lot with those of the same guest that arrive at its hotel on the day it leaves, room
// for room. Held lots are paired first, so that a canceled room doesn't come between them.
fn back_to_back(ledger: Ledger, window: Duration) -> List<(LotId, LotId)> {
  lots = ledger.lots
  var arrivals = Map<(Text, Text, Day), List<LotId>>()
  for id, lot in lots {
    arrivals.get_or_insert((lot.booking.guest, lot.booking.hotel, lot.booking.arrival), []).push(id)
  }

  var pairs = List<(LotId, LotId)>()
  var leaving = Unpaired(ledger, booking => booking.departure)
  var arriving = Unpaired(ledger, booking => booking.arrival)
  for held_only in [true, false] {
    for first_id, first in lots {
      if held_only and not first.is_held() { continue }
      booking = first.booking
      next_ids = arrivals.get((booking.guest, booking.hotel, booking.departure)) else continue
      for next_id in next_ids {
        if leaving.rooms(first_id) == 0 { break }
        rooms = min(leaving.rooms(first_id), arriving.rooms(next_id))
        next = lots[next_id]
        if rooms == 0 or (held_only and not next.is_held()) { continue }
        if was_gone_before(ledger, first_id, next_id, window) { continue }
        if was_gone_before(ledger, next_id, first_id, window) { continue }

        pairs.push((first_id, next_id))
        leaving.remove(first_id, rooms)
        arriving.remove(next_id, rooms)
      }
    }
  }

  pairs
}

// Returns a number for each lot, which is the same for the lots of one stay.
fn stay_numbers(ledger: Ledger, window: Duration) -> List<Size> {
  claim result.size == ledger.lots.size
  claim every link in ledger.links { result[link.original] == result[link.replacement] }

  var sets = graph.UnionFind.new()
  for id in 1..ledger.lots.size {
    if ledger.lots[id - 1].booking.code == ledger.lots[id].booking.code {
      _ = sets.union(id - 1, id)
    }
  }

  for (first, next) in back_to_back(ledger, window) { _ = sets.union(first, next) }
  for at, link in ledger.links {
    invariant every done in ledger.links[..at] {
      sets.smallest_in_set(done.original) == sets.smallest_in_set(done.replacement)
    }

    _ = sets.union(link.original, link.replacement)
  }

  sets.labels(ledger.lots.size)
}

// Returns the stays in the order in which they were first booked.
pub fn join(ledger: Ledger, window: Duration) -> List<Stay> {
  // No lot is left out.
  claim every id in 0..ledger.lots.size {
    any stay in result { stay.lots.has(id) }
  }

  // A replaced booking is never a stay of its own, so it isn't lost while its replacement is held.
  claim every stay in result {
    every link in ledger.links {
      stay.lots.has(link.original) == stay.lots.has(link.replacement)
    }
  }

  numbers = stay_numbers(ledger, window)
  ids = List.filled_by(numbers.size, id => LotId(id))

  groups = ids.group_by(id => numbers[id])
  prove every number, lots in groups {
    every id in 0..numbers.size { lots.has(id) == (numbers[id] == number) }
  }

  groups.map((_, lots) => Stay { lots })
}
