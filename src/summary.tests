// Tests of the whole analysis on generated events. What they expect is worked out from how the
// events were made, and not by any of the program's code.
import random
import ./samples { Few, Price, at, day_at, ledger_of }
import ./stays
import ./tests/reports { stays_of }
import ./tests/stories/times { Delay, Minute, Parting, Pause, deadline }

data Rebooking { pause: Pause, delay: Delay, rate: Price }
data Story { rate: Price, rebookings: List<Rebooking>, gives_up: Bool }

test "guests who rebook any number of times are each one stay" (stories: List<Story>) {
  var rows = "", lost = 0, lost_value = 0, repricing = 0, periods = List<(Int, Int?)>()
  for guest, story in stories {
    terms = "g{guest},LIS,2037-03-01,2037-03-03"
    var now = 24h * guest, rate: Int = story.rate
    rows.add("{at(now)},book,{guest}-0,{terms},{rate}\n")
    for count, step in story.rebookings {
      // The pause runs until the earlier of the cancellation and the new booking.
      canceled = now + step.pause.length - min(step.delay.length, 0s)
      rebooked = canceled + step.delay.length
      now = max(canceled, rebooked)
      rate = step.rate
      rows.add("{at(rebooked)},book,{guest}-{count + 1},{terms},{rate}\n")
      rows.add("{at(canceled)},cancel,{guest}-{count}\n")
    }

    if story.gives_up {
      rows.add("{at(now + 24h)},cancel,{guest}-{story.rebookings.size}\n")
      lost += 1
      lost_value += 2 * rate
    } else {
      repricing += 2 * (story.rate - rate)
    }

    periods.push((day_at(24h * guest), if story.gives_up { day_at(now + 24h) } else { none }))
  }

  ledger = ledger_of(rows)
  sums = totals.add_up(ledger, stays.join(ledger, 72h))
  expect sums.chain.stays == stories.size and sums.chain.canceled_stays == lost
  expect sums.of_fate(:canceled).value.units == 100 * lost_value
  expect (sums.rates_fell.value + sums.rates_rose.value).units == 100 * repricing
  for curve in pace.curves(ledger) {
    for point in curve.points {
      expect point.wanted == periods.count(
        ((from, to)) => from <= point.day and (to is none or to is some(end) and point.day < end)
      )
    }
  }
}

type Cut = Int where 1 <= it <= 5

// She makes a booking, pauses, and makes the next for a lower rate. She may never cancel the first.
data Drop { pause: Pause, cut: Cut, parting: Parting? }

type Drops = List<Drop> where 1 <= it.size <= 12
type Finish = stays(more_rooms: Few?) | rebooks_higher(Delay) | calls_off(Minute)

const trip = "ann,LIS,2027-09-01,2027-09-03"
const beside_trip: [Str; 2] = ["ann,LIS,2027-08-30,2027-09-01", "ann,LIS,2027-09-03,2027-09-05"]

test "a guest who follows the price down is one stay, whenever she gives up each booking" (
  drops: Drops,
  rooms: Few,
  finish: Finish,
) {
  var rows = "", now = 0s, rate = 200
  for code, drop in drops {
    rows.add("{at(now)},book,{code},{trip},{rate},{rooms}\n")
    now += drop.pause.length
    rate -= drop.cut
    rows.add(match drop.parting {
      some(parting) => "{at(parting.when(now))},cancel,{code}\n"
      none if finish is :calls_off(_) => "{at(deadline)},cancel,{code}\n"
      none => "2027-09-02,no_show,{code}\n"
    })
  }

  last = drops.size
  more_rooms = if finish is :stays(some(more)) { more } else { 0 }
  rows.add("{at(now)},book,{last},{trip},{rate},{rooms + more_rooms}\n")
  match finish {
    :stays(_) => rows.add("2027-09-01,check_in,{last}\n")
    :calls_off(minute) => rows.add("{at(deadline + 1m * minute)},cancel,{last}\n")
    :rebooks_higher(delay) => {
      rate = 210
      rows.add("{at(now + 600h)},cancel,{last}\n")
      rows.add("{at(now + 600h + delay.length)},book,{last + 1},{trip},{rate},{rooms}\n")
    }
  }

  ledger = ledger_of(rows)
  sums = totals.add_up(ledger, stays.join(ledger, 72h))
  is_lost = finish is :calls_off(_)
  expect sums.chain.stays == 1
  expect sums.of_fate(:fewer_rooms).room_nights == 0
  expect sums.of_fate(:canceled).value.units == if is_lost { 200 * rooms * rate } else { 0 }
  expect (sums.rates_fell.value + sums.rates_rose.value).units
    == if is_lost { 0 } else { 200 * rooms * (200 - rate) }
  expect ledger.links.all(link => link.replacement == link.original + 1)
  for curve in pace.curves(ledger) {
    before_last = curve.points.filter(point => point.day < day_at(now))
    expect before_last.all(point => point.wanted == rooms)
  }
}

data Step { pause: Pause, cut: Cut, rooms: Few, canceled: Minute }

type Steps = List<Step> where 2 <= it.size <= 6

// When another of her bookings is made, counting from the hour in which she cancels.
table Near      | after: Duration {
  weeks_before  | -500h
  window_before | -72h
  same_hour     | 0s
  window_after  | 72h
}

data Other { near: Near, minute: Minute, rate: Price, rooms: Few, is_canceled: Bool }

test "the order of an hour's cancellations changes no stay, loss or repricing" (
  steps: Steps,
  others: List<Other>,
  back_to_back: List<Other>,
  seed: u64,
) {
  var booked = "", now = deadline - 1m, rate = 90
  for code, step in reverse steps {
    now -= step.pause.length
    rate += step.cut
    booked.add("{at(now)},book,{code},{trip},{rate},{step.rooms}\n")
  }

  for code, other in others + back_to_back {
    made = at(deadline + other.near.after + 1m * other.minute)
    terms = if code < others.size { trip } else { beside_trip[code % 2] }
    booked.add("{made},book,other-{code},{terms},{other.rate},{other.rooms}\n")
    if other.is_canceled { booked.add("{at(deadline + 500h)},cancel,other-{code}\n") }
  }

  var minutes = steps.map(step => step.canceled), rng = random.new(seed)
  rng.shuffle(edit minutes)
  reports = [minutes, minutes.sorted()].map(order => {
    var rows = copy booked
    for code, minute in order { rows.add("{at(deadline + 1m * minute)},cancel,{code}\n") }
    stays_of(rows)
  })

  expect reports[0] == reports[1]
}
