// Drawn stories of guests who cancel and book again.
import /src/pace
import /src/samples { Few, Price, at, day_at, ledger_of }
import /src/stays
import /src/totals
import ../reports { stays_of }
import ./times { Delay, Pause }
import ./trips { Finish, Row, Terms, date, expect_stays }

// She cancels a booking, and makes another around then. It may be for a week later.
data Change { terms: Terms, delay: Delay, is_postponed: Bool }

test "a guest who changes dates or hotels is one stay for as long as a night is shared" (
  first: Terms,
  changes: List<Change>,
  rooms: Few,
  finish: Finish,
) {
  var events = "", expected = List<Row>(), terms = first, booked = 0s, middle = 0
  var stay = 0, first_rates = Map<Int, Int>()
  for code in 0..=changes.size {
    ended = 240h * (code + 1)
    next = changes.get(code)
    ending: Finish = if next is none { finish } else { :cancels }
    events.add("{at(booked)},book,{code},ann,{terms.cells(middle)},{rooms}\n")
    events.add("{at(ended)},{ending.event},{code}\n")

    // A night keeps its first rate for as long as each booking in turn has it at the same hotel.
    nights = List.filled_by(terms.nights(), night => terms.arrival(middle) + night)
    first_rates = Map.of(nights, night => (night, first_rates.get(night) else Int(terms.rate)))
    if next?.is_postponed else true {
      room_nights = rooms * terms.nights()
      kept = if ending.is_held { rooms } else { 0 }
      expected.push(Row {
        stay: "{stay}",
        hotel: terms.hotel,
        arrival: terms.arrival(middle),
        departure: terms.departure(middle),
        result: ending.result,
        bookings: code + 1 - stay,
        held_nights: kept * terms.nights(),
        lost_nights: room_nights - kept * terms.nights(),
        lost_revenue: (room_nights - kept * terms.nights()) * terms.rate,
        repricing: kept * nights.sum(night => first_rates[night] - terms.rate),
      })

      stay = code + 1
      middle += 7
    }

    change = next else break
    if change.terms.hotel != terms.hotel { first_rates = Map() }
    terms = change.terms
    booked = ended + change.delay.length
  }

  expect_stays(events, expected)
}

// Another of a guest's bookings, which she cancels around the time that she rebooks a stay.
type Rival = later_duplicate | at_other_hotel | with_fewer_nights

data Rivalry { rival: Rival, terms: Terms, delay: Delay, rooms: Few }

test "a stay that's rebooked isn't lost, whatever else the guest cancels around then" (
  terms: Terms,
  rooms: Few,
  delay: Delay,
  rivalry: Rivalry,
) {
  // A has all five nights, and B, which replaces it, has some or all of them.
  first = Terms { ..terms, before: 3, after: 3, rate: 80 }
  rebooked = 500h + delay.length
  var other = Terms { ..rivalry.terms, hotel: terms.hotel, rate: 80 }
  var booked = 0s, canceled = rebooked + rivalry.delay.length
  match rivalry.rival {
    :later_duplicate => {
      booked = 500h + 73h
      canceled = booked + 5m
    }
    :at_other_hotel => other.hotel = if terms.hotel is :lis { :opo } else { :lis }
    :with_fewer_nights => {
      if terms.before == 1 { return }
      other.before = 1
    }
  }

  events = """
    {at(0s)},book,A,ann,{first.cells(0)},{rooms}
    {at(500h)},cancel,A
    {at(rebooked)},book,B,ann,{terms.cells(0)},{rooms}
    {at(booked)},book,C,ann,{other.cells(0)},{rivalry.rooms}
    {at(canceled)},cancel,C
    """
  rebooked_stay = Row {
    stay: "A",
    hotel: terms.hotel,
    arrival: terms.arrival(0),
    departure: terms.departure(0),
    result: "expected",
    bookings: 2,
    held_nights: rooms * terms.nights(),
    repricing: rooms * terms.nights() * (first.rate - terms.rate),
  }

  // A duplicate is in B's stay, and only loses the rooms that B doesn't have.
  if rivalry.rival is :later_duplicate {
    extra_nights = max(rivalry.rooms - rooms, 0) * other.nights()
    return expect_stays(events, [
      Row {
        ..rebooked_stay,
        bookings: 3,
        lost_nights: extra_nights,
        lost_revenue: extra_nights * other.rate,
      },
    ])
  }

  lost_nights = rivalry.rooms * other.nights()
  expect_stays(events, [
    rebooked_stay,
    Row {
      stay: "C",
      hotel: other.hotel,
      arrival: other.arrival(0),
      departure: other.departure(0),
      result: "canceled",
      bookings: 1,
      lost_nights,
      lost_revenue: lost_nights * other.rate,
    },
  ])
}

// She cancels a booking some hours after she could first have, and books it again within the
// window.
data Swap { wait: Hours, delay: Offset, rate: Price }

type Hours = Int where 0 <= it <= 150
type Offset = Int where -72 <= it <= 72
type Swaps = List<Swap> where 1 <= it.size <= 3

// Some rooms that she books together, and rebooks together.
data Holding { rooms: Few, swaps: Swaps }

type Holdings = List<Holding> where 2 <= it.size <= 5

test "a guest who rebooks each of her rooms loses none, however the rebookings overlap" (
  holdings: Holdings,
) {
  trip = "ann,lis,{date(0)},{date(2)}"
  var events = ""
  for number, holding in holdings {
    var now = 500h
    events.add("{at(0s)},book,{number}-0,{trip},100,{holding.rooms}\n")
    for step, swap in holding.swaps {
      canceled = now + 74h + 1h * swap.wait
      rebooked = canceled + 1h * swap.delay
      events.add("{at(canceled)},cancel,{number}-{step}\n")
      events.add("{at(rebooked)},book,{number}-{step + 1},{trip},{swap.rate},{holding.rooms}\n")
      now = max(canceled, rebooked)
    }
  }

  for stay in stays_of(events).columns(["result", "lost_nights"]) { expect stay == "expected 0" }
}

data NextBooking { pause: Pause, delay: Delay, rate: Price }
data Story { rate: Price, rebookings: List<NextBooking>, gives_up: Bool }

test "guests who rebook any number of times are each one stay" (stories: List<Story>) {
  var rows = "", lost = 0, lost_value = 0, repricing = 0, periods = List<(Int, Int?)>()
  for guest, story in stories {
    terms = "g{guest},LIS,2037-03-01,2037-03-03"
    var now = 24h * guest, rate: Int = story.rate
    rows.add("{at(now)},book,{guest}-0,{terms},{rate}\n")
    for count, step in story.rebookings {
      // The pause runs until the earlier of the cancellation and the new booking.
      canceled = now + step.pause.length - min(step.delay.length, 0s)
      rebooked = canceled + step.delay.length
      now = max(canceled, rebooked)
      rate = step.rate
      rows.add("{at(rebooked)},book,{guest}-{count + 1},{terms},{rate}\n")
      rows.add("{at(canceled)},cancel,{guest}-{count}\n")
    }

    if story.gives_up {
      rows.add("{at(now + 24h)},cancel,{guest}-{story.rebookings.size}\n")
      lost += 1
      lost_value += 2 * rate
    } else {
      repricing += 2 * (story.rate - rate)
    }

    periods.push((day_at(24h * guest), if story.gives_up { day_at(now + 24h) } else { none }))
  }

  ledger = ledger_of(rows)
  sums = totals.add_up(ledger, stays.join(ledger, 72h))
  expect sums.chain.stays == stories.size and sums.chain.canceled_stays == lost
  expect sums.of_fate(:canceled).value.units == 100 * lost_value
  expect (sums.rates_fell.value + sums.rates_rose.value).units == 100 * repricing
  for curve in pace.curves(ledger) {
    for point in curve.points {
      expect point.wanted == periods.count(
        ((from, to)) => from <= point.day and (to is none or to is some(end) and point.day < end)
      )
    }
  }
}
