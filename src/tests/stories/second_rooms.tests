// Drawn stories of lost rooms that mustn't be taken for duplicates.
import /src/pace
import /src/samples { Few, Price, at, day_at, ledger_of }
import ../reports { stays_of }
import ./times { Delay, DuplicateSpell, Lag, Pause, Spell }
import ./trips { Row, Terms, date, expect_stays }

// She makes a booking around the time that she cancels the last, and cancels it after a pause.
data Attempt { delay: Delay, rate: Price, pause: Pause }

type Attempts = List<Attempt> where it.size <= 4

test "rooms that were held beside others for weeks are lost, however they were rebooked first" (
  rooms: Few,
  kept_rooms: Few,
  lag: Lag,
  attempts: Attempts,
  books_kept_rooms_again: Bool,
) {
  trip = "ann,lis,{date(0)},{date(2)}"
  var booked = 0s, canceled = 500h, canceled_before = 0s, rate = 100, spare_rooms = 0
  var events = """
    {at(lag.length)},book,kept,{trip},120,{kept_rooms}
    {at(booked)},book,0,{trip},{rate},{rooms}
    {at(canceled)},cancel,0

    """
  for step, attempt in attempts {
    booked = max(canceled + attempt.delay.length, booked + 2h)
    replaces_just_one = booked - canceled_before > 72h
    canceled_before = canceled
    canceled = max(canceled, booked) + attempt.pause.length
    rate = attempt.rate

    // Her last booking may also duplicate the rooms that she keeps, unless those extra rooms could
    // as well be the replacement of an earlier booking.
    is_last_and_in_window = step == attempts.size - 1 and canceled - booked <= 72h
    if books_kept_rooms_again and is_last_and_in_window and replaces_just_one {
      spare_rooms = kept_rooms
    }

    events.add("{at(booked)},book,{step + 1},{trip},{rate},{rooms + spare_rooms}\n")
    events.add("{at(canceled)},cancel,{step + 1}\n")
  }

  kept = Row {
    stay: "kept",
    arrival: 0,
    departure: 2,
    result: "expected",
    bookings: 1,
    held_nights: 2 * kept_rooms,
  }

  lost = Row {
    ..kept,
    stay: "0",
    result: "canceled",
    bookings: attempts.size + 1,
    held_nights: 0,
    lost_nights: 2 * rooms,
    lost_revenue: 2 * rooms * rate,
  }

  if spare_rooms == 0 {
    expect_stays(events, [kept, lost])
  } else {
    expect_stays(events, [
      Row {
        ..lost,
        result: kept.result,
        bookings: lost.bookings + 1,
        held_nights: kept.held_nights,
      },
    ])
  }

  for curve in pace.curves(ledger_of(events)) {
    for point in curve.points {
      expect point.wanted == kept_rooms + if point.day < day_at(canceled) { rooms } else { 0 }
    }
  }
}

test "a trip that's called off is lost, though its last booking runs into another trip" (
  rooms: Few,
  other: Terms,
  other_booked: Spell,
  rebookings: Few,
  held: DuplicateSpell,
) {
  // Only the last of the trip's bookings has any of the other trip's nights.
  var now = 500h, events = "{at(0s)},book,0,ann,lis,{date(0)},{date(2)},100,{rooms}\n"
  for step in 1..=rebookings {
    now += 240h
    departure = if step == rebookings { 11 } else { 2 }
    events.add("{at(now)},cancel,{step - 1}\n")
    events.add("{at(now)},book,{step},ann,lis,{date(0)},{date(departure)},100,{rooms}\n")
  }

  events.add("{at(now + held.length)},cancel,{rebookings}\n")
  events.add("{at(now - other_booked.length)},book,other,ann,{other.cells(10)},{rooms}\n")

  expect stays_of(events).columns(["stay", "result", "lost_nights"])
    == ["0 canceled {11 * rooms}", "other expected 0"]
}

test "a guest who rebooks her rooms apart and gives one part up has lost it, however soon" (
  kept_rooms: Few,
  lost_rooms: Few,
  retries: List<DuplicateSpell>,
  spare_rooms: Few?,
) {
  // A's rooms go on as `kept` and as 0, which she rebooks a few times. The last of those may also
  // duplicate the kept rooms.
  trip = "ann,lis,{date(0)},{date(2)}"
  var now = 501h
  var events = """
    {at(0s)},book,A,{trip},100,{kept_rooms + lost_rooms}
    {at(500h)},cancel,A
    {at(500h)},book,kept,{trip},100,{kept_rooms}

    """
  spells = [DuplicateSpell(:window)] + retries
  for step, held in spells {
    spare = if step > 0 and step == retries.size { min(spare_rooms else 0, kept_rooms) } else { 0 }
    events.add("{at(now)},book,{step},{trip},100,{lost_rooms + spare}\n")
    now += held.length
    events.add("{at(now)},cancel,{step}\n")
    now += 72h
  }

  expect_stays(events, [
    Row {
      stay: "A",
      arrival: 0,
      departure: 2,
      result: "expected",
      bookings: 2 + spells.size,
      held_nights: 2 * kept_rooms,
      lost_nights: 2 * lost_rooms,
      lost_revenue: 200 * lost_rooms,
    },
  ])

  for curve in pace.curves(ledger_of(events)) {
    for point in curve.points {
      expect point.wanted == kept_rooms + if point.day < day_at(now - 72h) { lost_rooms } else { 0 }
    }
  }
}
