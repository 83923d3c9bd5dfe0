// What is forgiven as a duplicate, and what never is.
import graph
import random
import /src/bookings { Booking, Lot }
import /src/links { Ledger }
import /src/samples { at, ledger_of, lots_of, was_held_at }
import ./plans { Tangle, When, few, rows_of }

fn were_held_at_once(a: Lot, b: Lot) -> Bool {
  was_held_at(a, b.booking.booked.moment) or was_held_at(b, a.booking.booked.moment)
}

test "a guest's only extra room isn't lost, if she gives it up within the window" (
  tangle: Tangle,
  booked: When,
  held: When,
) {
  // Ann keeps K, which is older than X and has its nights. Any other bookings come and go.
  if held.after > 72h { return }
  made = 2h + booked.after * 4
  rows = """
    {at(1h)},book,K,ann,lis,2027-03-01,2027-03-07,2
    {at(made)},book,X,ann,lis,2027-03-02,2027-03-04,2
    {at(made + held.after)},cancel,X
    """
  extra = lots_of(rows)[1]
  others = tangle.plans().filter(
    plan => plan.guest is :bob
      or not lots_of(rows_of([plan]).join("\n")).any(lot => were_held_at_once(lot, extra))
  )

  ledger = ledger_of(([rows] + rows_of(others)).join("\n"))
  id = ledger.lots.find_where(lot => lot.booking.code == "X") else panic("X was booked")
  expect ledger.lost_rooms(id) == 0 or ledger.links.any(link => link.replacement == id)
}

test "a kept room never has two duplicates at once, or replaces two rooms" (tangle: Tangle) {
  expect_each_room_used_once(ledger_of(rows_of(tangle.plans()).join("\n")))
}

pub fn expect_each_room_used_once(ledger: Ledger) {
  lots = ledger.lots
  for id, kept in lots {
    for night in kept.booking.arrival..kept.booking.departure {
      incoming = ledger.links.filter(link => link.replacement == id and link.covers(night))
      replaced = incoming.filter(link => ledger.kind(link) is not :duplicate)
      expect replaced.sum(link => link.rooms) <= kept.rooms

      duplicates = incoming.filter(link => ledger.kind(link) is :duplicate)
      for moment in lots.map(lot => lot.booking.booked.moment) {
        held = duplicates.filter(link => was_held_at(lots[link.original], moment))
        expect held.sum(link => link.rooms) <= kept.rooms
      }
    }
  }
}

// Says whether `kept` could have replaced a released lot, in README.md's words.
fn could_have_replaced(kept: Booking, lot: Lot) -> Bool {
  first = lot.booking
  released = (lot.released() else panic("it was replaced")).moment
  if kept.departure <= first.arrival or first.departure <= kept.arrival { return false }
  if first.is_block and not kept.is_block and kept.group == first.group { return true }

  // The extra hour is for price drops that are given up together.
  is_rebooking = released - 73h <= kept.booked.moment <= released + 73h
  is_price_drop = kept.hotel == first.hotel
    and kept.rate < first.rate
    and first.booked.moment + 1h < kept.booked.moment < released + 1h
  is_duplicate = kept.booked.moment < first.booked.moment and released - first.booked.moment <= 72h
  kept.guest == first.guest
    and kept.code != first.code
    and (is_rebooking or is_price_drop or is_duplicate)
}

// Ann has a few single rooms, for a week's nights or some of them.
fn single_rooms(seed: u64) -> Text {
  var rng = random.new(seed), rows = ""
  for code in 0..rng.between(4, 7) {
    arrival = rng.between(1, 5)
    dates = "2027-03-0{arrival},2027-03-0{arrival + rng.between(1, 4)}"
    booked = 12h * rng.below(16) + 1m * code
    rows.add("{at(booked)},book,{code},ann,lis,{dates},{few(edit rng)}\n")
    if rng.chance(0.8) {
      rows.add("{at(booked + 12h * rng.below(10))},cancel,{code}\n")
    }
  }

  rows
}

test "a room that was rebooked never ends as a duplicate of one that couldn't have replaced it" (
  seeds: [u64; 8],
) {
  for seed in seeds {
    ledger = ledger_of(single_rooms(seed))
    for duplicate in ledger.links.filter(link => ledger.kind(link) is :duplicate) {
      kept = ledger.lots[duplicate.replacement].booking

      // A booking that's older than the kept one, and that it could have replaced, ends the search.
      incoming = ledger.links.filter(link => not link.handover.is_forgiven)
      later = graph.reachable(
        [duplicate.original],
        id => incoming
          .filter(link => link.replacement == id and link.original > duplicate.replacement)
          .map(link => link.original),
      )
      for link in incoming.filter(link => later.has(link.replacement)) {
        expect ledger.kind(link) is :duplicate
          or could_have_replaced(kept, ledger.lots[link.original])
      }
    }
  }
}
