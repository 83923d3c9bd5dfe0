// Which rooms shift, and what shifting leaves alone.
import graph
import /src/links { Ledger }
import /src/listings
import /src/matching { ShiftLimits }
import /src/samples { day, ledger_of }
import /src/stays
import ../models/shift_model { free_rooms, parts_of, shifted_rooms, unmade_shifts }
import ../reports { listed_bookings, listed_nights, listed_shifts }
import ./leaving_plans { LeavingTangle, rows_with }
import ./plans { Plan, When, rows_of }
import ./shifting_plans { ShiftingTangle }

test "shifting only takes rooms out of the losses" (tangle: ShiftingTangle) {
  rows = rows_of(tangle.plans()).join("\n")
  before = ledger_of(rows)
  after = ledger_of(rows, tangle.limits())
  everything = listings.Filter {}
  expect before.shifts.is_empty() and after.links == before.links
  expect listings.list_pace(after, everything) == listings.list_pace(before, everything)

  nights_before = listed_nights(before)
  nights_after = listed_nights(after)
  unchanged = ["hotel", "night", "added", "removed", "held", "repricing_loss"]
  expect nights_after.columns(unchanged) == nights_before.columns(unchanged)

  shifts = listed_shifts(after)
  expect nights_after.total("lost_revenue") + shifts.total("value")
    == nights_before.total("lost_revenue")

  shifted = listed_bookings(after).only("verdict", ["shifted"])
  in_both = ["stay", "booking", "replaced_by", "arrival", "rooms"]
  expect shifts.columns(in_both) == shifted.columns(in_both)

  // The stays are the old ones, joined by nothing but the shifts.
  var sets = graph.UnionFind.new()
  for stay in stays.join(before, 72h) {
    for id in stay.lots { _ = sets.union(stay.lots[0], id) }
  }

  for shift in after.shifts { _ = sets.union(shift.original, shift.replacement) }
  ids = List.filled_by(after.lots.size, id => Size(id))
  expect stays.join(after, 72h).map(stay => stay.lots) == ids.group_by(id => sets.find(id)).values()
}

// Returns the lots that a lot went on as, directly or by way of those held for an hour or less.
fn reached_briefly(ledger: Ledger, id: Size) -> Set<Size> {
  graph.reachable(ledger.replacements(id), next => {
    lot = ledger.lots[next]
    is_brief = lot.released() is some(end) and end.moment - lot.booking.booked.moment <= 1h
    if is_brief { ledger.replacements(next) } else { [] }
  })
}

// The model knows no price drops, and no duplicates that stand in for other bookings.
test "the rooms that shift are those of a model that tries every pair" (tangle: ShiftingTangle) {
  expect_modeled_shifts_of(tangle)
}

fn expect_modeled_shifts_of(tangle: ShiftingTangle) {
  rows = rows_of(tangle.plans().map(plan => Plan { ..plan, rate: 1 }))
  expect_modeled_shifts(rows.join("\n"), tangle.limits())
}

// Few tangles have what the next three tests need, so they name some that do.
test "the model's rooms shift when a no-show was rebooked" {
  expect_modeled_shifts_of(ShiftingTangle { seed: 14350811951438433385, days: 1, window: :days })
}

test "the model's rooms shift when a room stands in for two bookings in turn" {
  expect_modeled_shifts_of(ShiftingTangle { seed: 16416, days: 2, window: :week })
}

test "the model's rooms shift when a brief duplicate is in a trip's way back" {
  expect_modeled_shifts_of(
    each(
      ShiftingTangle { seed: 494, days: 3, window: :week },
      ShiftingTangle { seed: 3853, days: 2, window: :days },
      ShiftingTangle { seed: 9742, days: 2, window: :hours },
    )
  )
}

fn expect_modeled_shifts(rows: Str, limits: ShiftLimits) {
  before = ledger_of(rows)
  duplicates = before.links.filter(link => before.kind(link) is :duplicate)
  if duplicates.any(link => before.links.any(other => other.replacement == link.original)) {
    return
  }

  shifted = ledger_of(rows, limits).shifts
    .flat_map(shift => List.filled(shift.rooms, (shift.original, shift.replacement)))
  expect shifted.sorted() == shifted_rooms(before, limits, unmade_shifts(before, limits)).sorted()
}

test "a room that takes a shift stands in for no other trip, and is no duplicate" (
  tangle: ShiftingTangle,
) {
  ledger = ledger_of(rows_of(tangle.plans()).join("\n"), tangle.limits())
  for id in ledger.shifts.map(shift => shift.replacement) {
    expect ledger.shifts.filter(shift => shift.replacement == id).sum(shift => shift.rooms)
      <= free_rooms(ledger, id) + rooms_back(ledger, id)
  }
}

// Returns how many of the rooms that shifted to a lot may be ones that it stands in for. Such a
// room was first booked for other nights than the one that shifted, and before it.
fn rooms_back(ledger: Ledger, id: Size) -> Int {
  lots = ledger.lots
  ledger.shifts.filter(shift => shift.replacement == id).sum(shift => {
    between = lots[shift.original].booking
    rebooked = List.filled_by(shift.original, first => {
      booking = lots[first].booking
      is_apart = booking.departure <= between.arrival or between.departure <= booking.arrival
      is_replaced = reached_briefly(ledger, first).has_any(Set.of(parts_of(lots, id)))
      if is_apart and is_replaced and lots[first].outcome is not :no_show(_) {
        lots[first].rooms - ledger.unreplaced_rooms(first)
      } else {
        0
      }
    })

    min(shift.rooms, rebooked.sum())
  })
}

test "with check-outs, the rooms that shift are those of the model" (
  tangle: LeavingTangle,
  window: When,
) {
  rows = rows_with(tangle.plans().map(plan => Plan { ..plan, rate: 1 }), tangle.leavers())
  expect_modeled_shifts(rows.join("\n"), ShiftLimits { days: 3, window: window.after })
}

test "a room that's left early takes one shift at most, and none if it's in use" (
  tangle: LeavingTangle,
  window: When,
) {
  ledger = ledger_of(tangle.rows().join("\n"), ShiftLimits { days: 3, window: window.after })
  for code, plan in tangle.plans() {
    ids = List
      .filled_by(ledger.lots.size, id => Size(id))
      .filter(id => ledger.lots[id].booking.code == "{code}")
    shifted = ledger.shifts.filter(shift => ids.has(shift.replacement)).sum(shift => shift.rooms)
      - ids.sum(id => rooms_back(ledger, id))
    for night in day("2027-01-01")..day("2027-01-06") {
      in_use = ledger.links.filter(
        link => ids.has(link.replacement)
          and link.covers(night)
          and ledger.kind(link) is not :duplicate
      )
      expect shifted + in_use.sum(link => link.rooms) <= plan.rooms()
    }
  }
}
