// What becomes of nights that are given back.
import graph
import random
import /src/links { LotId }
import /src/matching { ShiftLimits }
import /src/pace
import /src/samples { Few, at, day, day_at, ledger_of }
import ../reports { figure, given_up, listed_nights }
import ./leaving_plans { LeavingTangle }
import ./plans { Plan, Tangle, few, on_books, rows_of }

test "a check-out removes the nights that it gives back on its day, and no others" (
  tangle: LeavingTangle,
) {
  ledger = ledger_of(tangle.rows().join("\n"))
  for curve in pace.curves(ledger) {
    night = curve.night
    in_march = night.day + day("2027-03-01") - day("2027-01-01")
    for today in day_at(0s)..=day_at(600h) {
      expect (curve.as_of(today)?.on_books else 0)
        == on_books(tangle.plans(), night.hotel, in_march, today)
          - tangle.given_back(night.hotel, night.day, today)
    }

    expect curve.points.last()?.wanted == curve.points.last()?.on_books
  }

  by_night = listed_nights(ledger)
  for row in by_night.rows {
    expect figure(by_night.cell(row, "lost")) <= figure(by_night.cell(row, "removed"))
  }
}

// The other bookings are made later, and have no kept night.
test "nights that are given back fare as a canceled booking for those nights does" (
  tangle: Tangle,
  rooms: Few,
  rate: Few,
) {
  others = rows_of(tangle.plans().map(plan => Plan { ..plan, role: :alone }))
  made = "2026-12-01,book"
  left = [
    "{made},A,ann,lis,2027-02-28,2027-03-04,{rate},{rooms}",
    "2026-12-02,check_in,A",
    "2027-01-03,check_out,A",
  ]
  canceled = ["{made},A,ann,lis,2027-03-01,2027-03-04,{rate},{rooms}", "2027-01-03,cancel,A"]
  headings = ["booking", "arrival", "departure", "verdict", "replaced_by", "rooms"]
  expect given_up((left + others).join("\n")).columns(headings).sorted()
    == given_up((canceled + others).join("\n")).columns(headings).sorted()
}

// One room, as the front desk saw it. Its nights are days of January, and its times are in hours.
data Occupant { arrival: Int, departure: Int, checked_in: Int?, checked_out: Int? }

fn Occupant.was_beside(self, leaver: Occupant) -> Bool {
  left = leaver.checked_out else return false
  last_kept = max(left / 24, leaver.arrival)
  @checked_in is some(hour)
    and hour < left
    and @arrival <= last_kept
    and leaver.arrival < @departure
}

data Family { rooms: List<Occupant> = [], rows: Text = "" }

// Ann has a few single rooms, some of them a group's, and soon leaves or cancels most of them.
fn drawn_family(seed: u64) -> Family {
  var rng = random.new(seed), family = Family {}
  for code in 0..rng.between(3, 7) {
    arrival = rng.between(1, 3)
    departure = arrival + rng.between(1, 4)
    booked = 6 * rng.below(8)
    ended = booked + 6 * rng.below(8)
    event = if rng.chance(0.15) { "block" } else { "book" }
    group = if event == "block" or rng.chance(0.3) { "G" } else { "" }
    terms = "ann,lis,2027-01-0{arrival},2027-01-0{departure},{few(edit rng)},1,{group}"
    family.rows.add("{at(1h * booked)},{event},{code},{terms}\n")

    var room = Occupant { arrival, departure, checked_in: none, checked_out: none }
    if rng.chance(0.6) {
      room.checked_in = ended
      if rng.chance(0.8) { room.checked_out = ended + 12 * rng.below(8) }
    } else if rng.chance(0.9) {
      family.rows.add("{at(1h * ended)},cancel,{code}\n")
    }

    if room.checked_in is some(hour) { family.rows.add("{at(1h * hour)},check_in,{code}\n") }
    if room.checked_out is some(hour) { family.rows.add("{at(1h * hour)},check_out,{code}\n") }
    family.rooms.push(room)
  }

  family
}

fn expect_rooms_to_stay_apart(family: Family) {
  ledger = ledger_of(family.rows, ShiftLimits { days: 5, window: 72h })
  rooms = ledger.lots.map(lot => family.rooms[figure(lot.booking.code)])
  for id, lot in ledger.lots {
    if lot.outcome is not :left_early(_) { continue }
    for night in lot.booking.arrival..lot.booking.departure {
      links = ledger.links.filter(link => link.covers(night))
      reached = graph.reachable([LotId(id)], from => {
        links.filter(link => link.original == from).map(link => link.replacement)
          + ledger.shifts.filter(shift => shift.original == from).map(shift => shift.replacement)
      })

      expect reached.all(other => other == id or not rooms[other].was_beside(rooms[id]))
    }
  }
}

test "nights that are given back never go on as a room that was in beside them, by any way" (
  seeds: [u64; 8],
) {
  for seed in seeds { expect_rooms_to_stay_apart(drawn_family(seed)) }
}

test "nights that are given back don't shift to a room beside them that's left early too" {
  expect_rooms_to_stay_apart(drawn_family(11779))
}

test "nights that are given back don't come to a room beside them past a duplicate that gave way" {
  expect_rooms_to_stay_apart(drawn_family(4911400138194484609))
}
