// Drawn stories of trips that shift to other dates.
import /src/matching { ShiftLimits }
import /src/samples { Few, Price, at }
import ../reports { stays_of }
import ./times { Delay, Pause }
import ./trips { Finish, Row, date }

// She cancels a booking, and makes another around then, for the same dates or the next ones.
table Move     | days: Int {
  same_dates   | 0
  back_to_back | 2
  week_later   | 7
  month_later  | 30
}

data Rescheduling { move: Move, delay: Delay, rate: Price }

test "a trip that's rebooked and shifted any number of times is one stay" (
  steps: List<Rescheduling>,
  rooms: Few,
  goes_earlier: Bool,
  finish: Finish,
) {
  var arrival = 0, rate = 100, first_rate = 100
  var events = "{at(0s)},book,0,ann,lis,{date(0)},{date(2)},{rate},{rooms}\n"
  for number, step in steps {
    canceled = 240h * (number + 1)
    arrival += if goes_earlier { -step.move.days } else { step.move.days }
    rate = step.rate
    if step.move is not :same_dates { first_rate = rate }
    terms = "ann,lis,{date(arrival)},{date(arrival + 2)},{rate},{rooms}"
    events.add("{at(canceled)},cancel,{number}\n")
    events.add("{at(canceled + step.delay.length)},book,{number + 1},{terms}\n")
  }

  events.add("{at(240h * (steps.size + 1))},{finish.event},{steps.size}\n")
  kept_nights = if finish.is_held { 2 * rooms } else { 0 }
  stay = Row {
    stay: "0",
    arrival,
    departure: arrival + 2,
    result: finish.result,
    bookings: steps.size + 1,
    held_nights: kept_nights,
    lost_nights: 2 * rooms - kept_nights,
    lost_revenue: (2 * rooms - kept_nights) * rate,
    repricing: kept_nights * (first_rate - rate),
  }

  expect stays_of(events, ShiftLimits { days: 30, window: 72h }).rows == [stay.cells()]
}

test "a trip that goes back and forth between two weeks is one stay, and hides no other" (
  pauses: List<Pause>,
  rooms: Few,
  second_trip: Few?,
) {
  weeks = [0, 7].map(arrival => "ann,lis,{date(arrival)},{date(arrival + 2)},100")
  var now = 500h, events = "{at(0s)},book,0,{weeks[0]},{rooms}\n"
  for step, pause in pauses {
    now += pause.length
    events.add("{at(now)},cancel,{step}\n")
    events.add("{at(now + 5m)},book,{step + 1},{weeks[(step + 1) % 2]},{rooms}\n")
  }

  var expected: List<Text> = ["0 expected 0"]
  if second_trip is some(other_rooms) {
    events.add("{at(1h)},book,other,ann,lis,{date(14)},{date(16)},100,{other_rooms}\n")
    events.add("{at(now - 10m)},cancel,other\n")
    expected.push("other canceled {2 * other_rooms}")
  }

  expect stays_of(events, ShiftLimits { days: 30, window: 1h })
      .columns(["stay", "result", "lost_nights"])
    == expected
}
