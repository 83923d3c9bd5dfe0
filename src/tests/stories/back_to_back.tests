// Drawn stories of bookings that run into one another.
import /src/samples { Few, Hotel, at }
import ../reports { stays_of }
import ./times { Days, Delay }
import ./trips { Row, date, expect_stays }

// One of a run of bookings, each for the nights after the last. Its times are in days.
data Leg { nights: Few, booked: Days, kept_for: Days? }

fn Leg.was_gone_before(self, other: Leg) -> Bool {
  @kept_for is some(days) and @booked + days + 3 < other.booked
}

data Placed { code: Text, arrival: Int, leg: Leg }

// Returns the stay that these legs make, at 100 a night.
fn row_of_run(run: [Placed], rooms: Int) -> Row {
  held = run.filter(placed => placed.leg.kept_for is none)
  final = if held.is_empty() { copy run } else { held }
  last = final[final.size - 1]
  held_nights = rooms * held.sum(placed => placed.leg.nights)
  lost_nights = rooms * run.sum(placed => placed.leg.nights) - held_nights
  Row {
    stay: run.sorted_by(placed => placed.leg.booked)[0].code,
    arrival: final[0].arrival,
    departure: last.arrival + last.leg.nights,
    result: if held.is_empty() { "canceled" } else { "expected" },
    bookings: run.size,
    held_nights,
    lost_nights,
    lost_revenue: 100 * lost_nights,
  }
}

test "back-to-back bookings are one stay, unless one was gone before its neighbor was made" (
  legs: List<Leg>,
  rooms: Few,
) {
  var events = "", runs = List<List<Placed>>(), night = 0
  for number, leg in legs {
    code = number.zero_pad(4)
    dates = "{date(night)},{date(night + leg.nights)}"
    events.add("{at(24h * leg.booked)},book,{code},ann,lis,{dates},100,{rooms}\n")
    if leg.kept_for is some(days) {
      events.add("{at(24h * (leg.booked + days))},cancel,{code}\n")
    }

    if number == 0
        or leg.was_gone_before(legs[number - 1])
        or legs[number - 1].was_gone_before(leg) {
      runs.push([])
    }

    runs[runs.size - 1].push(Placed { code, arrival: night, leg })
    night += leg.nights
  }

  expect_stays(events, runs.map(run => row_of_run(run, rooms)))
}

// One room for one half of a trip, which is rebooked a few times and then kept or canceled.
data Half { rebookings: Rebookings, is_canceled: Bool }

type Rebookings = List<Step> where it.size <= 4

// A half is booked again. All but its last booking may be for other dates or another hotel.
data Step { delay: Delay, detour: Detour? }

data Detour { hotel: Hotel, arrives: Shift, leaves: Shift }

type Shift = Int where -1 <= it <= 1

// A half has four nights, so all of its bookings share the middle two.
fn Detour.terms(self, place: Int) -> Text {
  "ann,{@hotel},{date(4 * place + @arrives)},{date(4 * place + 4 + @leaves)},100"
}

test "rebooking a half of a back-to-back trip doesn't join it to a second room" (
  rebookings: [Rebookings; 2],
  second_room: [Half?; 2],
) {
  var halves = List<(Int, Half)>()
  for place in 0..2 {
    halves.push((place, Half { rebookings: rebookings[place], is_canceled: false }))
    if second_room[place] is some(half) { halves.push((place, half)) }
  }

  // Her cancellations are ten days apart, so it's plain what each new booking replaces.
  var events = "", now = 0s
  for number, (place, half) in halves {
    terms = "ann,lis,{date(4 * place)},{date(4 * place + 4)},100"
    events.add("{at(0s)},book,{number}-0,{terms}\n")
    for step, Step { delay, detour } in half.rebookings {
      now += 240h
      changed = if step + 1 < half.rebookings.size and detour is some(other) {
        other.terms(place)
      } else {
        terms
      }

      events.add("{at(now)},cancel,{number}-{step}\n")
      events.add("{at(now + delay.length)},book,{number}-{step + 1},{changed}\n")
    }

    now += 240h
    if half.is_canceled {
      events.add("{at(now)},cancel,{number}-{half.rebookings.size}\n")
    }
  }

  var expected: List<Text> = ["expected 8 0"]
  lost = 4 * second_room.count(half => half?.is_canceled else false)
  held = 4 * second_room.count(half => half is not none) - lost
  if held + lost > 0 {
    expected.push("{if held > 0 { "expected" } else { "canceled" }} {held} {lost}")
  }

  expect stays_of(events).columns(["result", "held_nights", "lost_nights"]).sorted()
    == expected.sorted()
}
