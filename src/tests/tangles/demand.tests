// The rooms that were wanted, and their repricing.
import graph
import /src/demand
import /src/links { Ledger }
import /src/pace
import /src/samples { day, day_at, ledger_of }
import /src/stays
import /src/totals
import ../models/demand_model { wishes }
import ../reports { figure, listed_nights }
import ./duplicates { expect_each_room_used_once }
import ./leaving_plans { LeavingTangle, rows_with }
import ./plans { Tangle, rows_of }

test "the rooms wanted on each day are those of a model that follows each room" (tangle: Tangle) {
  expect_modeled_demand(ledger_of(rows_of(tangle.plans()).join("\n")))
}

fn expect_modeled_demand(ledger: Ledger) {
  for curve in pace.curves(ledger) {
    expected = wishes(ledger, curve.night.hotel, curve.night.day)
    for today in day_at(0s)..=day_at(400h) {
      expect (curve.as_of(today)?.wanted else 0)
        == expected.count(wish => wish.since <= today < (wish.until else today + 1))
    }
  }
}

// No rule says which of two rooms that were booked at once is the longer wanted, so none are here.
test "each night's repricing is that of a model that follows each room" (tangle: Tangle) {
  expect_modeled_repricing(ledger_of(rows_of(tangle.plans(), apart: 1s).join("\n")))
}

fn expect_modeled_repricing(ledger: Ledger) {
  by_night = listed_nights(ledger)
  var losses = List<Int>()
  for row in by_night.rows {
    expected = wishes(ledger, by_night.cell(row, "hotel"), day(by_night.cell(row, "night")))
    expect figure(by_night.cell(row, "repricing_loss")) == expected.sum(wish => wish.repricing)
    losses.extend(expected.map(wish => wish.repricing))
  }

  sums = totals.add_up(ledger, stays.join(ledger, 72h))
  for (amount, rooms) in [
    (sums.rates_fell, losses.filter(loss => loss > 0)),
    (sums.rates_rose, losses.filter(loss => loss < 0)),
  ] {
    expect (amount.room_nights, amount.value.units) == (rooms.size, rooms.sum())
  }
}

// This one doesn't look at how rooms are followed, so it can't share a mistake with the model.
test "a booked night was wanted by the day of its booking" (tangle: Tangle) {
  ledger = ledger_of(rows_of(tangle.plans()).join("\n"))
  wants = demand.wants(ledger)
  for id, lot in ledger.lots {
    booking = lot.booking
    duplicates = ledger.links.sum(link => if link.original == id and link.replacement < id {
      link.rooms
    } else {
      0
    })

    // Its rooms may also have been rebooked, and only then forgiven as duplicates.
    onward = graph.reachable(ledger.replacements(id), next => ledger.replacements(next))
    forgiven = ledger.links.filter(
      link => link.handover.is_forgiven and link.original != id and onward.has(link.original)
    )

    for night in booking.arrival..booking.departure {
      unwanted = duplicates + forgiven.sum(link => if link.covers(night) { link.rooms } else { 0 })
      by_then = wants.filter(
        want => want.night == night
          and want.since <= booking.booked.day
          and ledger.lots[want.last_lot].booking.hotel == booking.hotel
      )
      expect by_then.sum(want => want.rooms) >= max(1, lot.rooms - unwanted)
    }
  }
}

test "with check-outs, demand and repricing are still the model's, and each room is used once" (
  tangle: LeavingTangle,
) {
  ledger = ledger_of(rows_with(tangle.plans(), tangle.leavers(), apart: 1s).join("\n"))
  expect_modeled_demand(ledger)
  expect_modeled_repricing(ledger)
  expect_each_room_used_once(ledger)
}
