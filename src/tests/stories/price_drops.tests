// Drawn stories of guests who follow the price down.
import random
import /src/pace
import /src/samples { Few, Price, at, day_at, ledger_of }
import /src/stays
import /src/totals
import ../reports { stays_of }
import ./times { Delay, Lag, Minute, Parting, Pause, deadline }
import ./trips { Row, date, expect_stays }

// The price falls, and she books both rooms again. She parts with each old booking in its own way.
data Fall { pause: LongerPause, cut: Few, partings: [Parting; 2] }

// She has both rooms before the price falls, or nothing would say which drop was whose.
type LongerPause = Pause where it is not :two_hours

type Falls = List<Fall> where 1 <= it.size <= 6

test "two rooms that are booked separately and both follow the price down are two stays" (
  falls: Falls,
  lag: Lag,
  called_off: [Minute; 2]?,
) {
  var events = "", expected = List<Row>()
  trip = "ann,lis,{date(0)},{date(2)}"
  for room in 0..2 {
    var now = lag.length * room, rate = 200
    for step, fall in falls {
      events.add("{at(now)},book,{room}-{step},{trip},{rate}\n")
      now += fall.pause.length
      rate -= fall.cut
      events.add("{at(fall.partings[room].when(now))},cancel,{room}-{step}\n")
    }

    events.add("{at(now)},book,{room}-{falls.size},{trip},{rate}\n")
    row = Row { stay: "{room}-0", arrival: 0, departure: 2, result: "", bookings: falls.size + 1 }
    if called_off is some(minutes) {
      events.add("{at(deadline + 1m * minutes[room])},cancel,{room}-{falls.size}\n")
      expected.push(Row { ..row, result: "canceled", lost_nights: 2, lost_revenue: 2 * rate })
    } else {
      expected.push(Row { ..row, result: "expected", held_nights: 2, repricing: 2 * (200 - rate) })
    }
  }

  expect_stays(events, expected)
}

// Returns the events of some rooms that follow the price down, each at its own times and rates, and
// are all kept. Their codes begin with `name`. A block's are each for a group of its own.
fn falling_rooms(edit rng: random.Rng, name: Str, are_blocks: Bool = false) -> Text {
  var now = 48h * rng.below(8) + 1m * rng.below(90), rate = 200 - 10 * rng.below(3), events = ""
  rooms = if rng.chance(0.8) { 1 } else { 2 }
  (event, group) = if are_blocks { ("block", name) } else { ("book", "") }
  falls = rng.between(1, 4)
  for step in 0..=falls {
    events.add(
      "{at(now)},{event},{name}-{step},ann,lis,{date(0)},{date(2)},{rate},{rooms},{group}\n"
    )
    if step == falls { break }

    now += Pause.all[rng.below(Pause.all.size)].length
    rate -= 10 * rng.between(1, 2)
    partings: [Parting; 4] = [:at_once, :next_day, :weeks_later, :at_deadline(rng.below(61))]
    events.add("{at(partings[rng.below(4)].when(now))},cancel,{name}-{step}\n")
  }

  events
}

test "rooms that follow the price down, each in its own way, and are all kept lose nothing" (
  seeds: [u64; 4],
  are_blocks: Bool,
) {
  for seed in seeds {
    var rng = random.new(seed), events = ""
    for room in 0..rng.between(2, 4) { events.add(falling_rooms(edit rng, "{room}", are_blocks)) }

    for stay in stays_of(events).columns(["result", "lost_nights"]) { expect stay == "expected 0" }
  }
}

test "of a price drop's rooms, the one that lasts carries on the first booking's rate" (
  rooms: Few,
  extra_rooms: Few,
  rate: Price,
  kept: Delay,
  extra: Delay,
) {
  // B is cheaper than A and has more rooms. She gives it up long before A, and books its rooms
  // again as two bookings, of which she keeps one.
  trip = "ann,lis,{date(0)},{date(2)}"
  rebooked = 24h * 20
  events = """
    {at(0s)},book,A,{trip},70,{rooms}
    {at(240h)},book,B,{trip},60,{rooms + extra_rooms}
    {at(rebooked)},cancel,B
    {at(rebooked + kept.length)},book,kept,{trip},{rate},{rooms}
    {at(rebooked + extra.length)},book,extra,{trip},{rate},{extra_rooms}
    {at(24h * 40)},cancel,extra
    {at(deadline)},cancel,A
    """
  expect_stays(events, [
    Row {
      stay: "A",
      arrival: 0,
      departure: 2,
      result: "expected",
      bookings: 4,
      held_nights: 2 * rooms,
      lost_nights: 2 * extra_rooms,
      lost_revenue: 2 * extra_rooms * rate,
      repricing: 2 * rooms * (70 - rate),
    },
  ])
}

test "an early price drop carries on only the rooms that another booking leaves to it" (
  rooms: Few,
  rival_rooms: Few,
  rebooked_rooms: Few,
  delays: [Delay; 2],
) {
  // B is a price drop of A, and goes long before it. C could replace B, but is at D's hotel.
  nights = "{date(0)},{date(2)}"
  events = """
    {at(0s)},book,A,ann,lis,{nights},120,{rooms}
    {at(24h)},book,D,ann,opo,{date(0)},{date(3)},100,{rival_rooms}
    {at(240h)},book,B,ann,lis,{nights},100,{rooms}
    {at(500h)},book,C,ann,opo,{nights},100,{rebooked_rooms}
    {at(500h + delays[0].length)},cancel,D
    {at(500h + delays[1].length)},cancel,B
    {at(deadline)},cancel,A
    """
  lasting = (rebooked_rooms - rival_rooms).clamp(0, rooms)
  expect ledger_of(events).lost_rooms(0) == rooms - lasting
}

type Cut = Int where 1 <= it <= 5

// She makes a booking, pauses, and makes the next for a lower rate. She may never cancel the first.
data Drop { pause: Pause, cut: Cut, parting: Parting? }

type Drops = List<Drop> where 1 <= it.size <= 12
type LastAct = stays(more_rooms: Few?) | rebooks_higher(Delay) | calls_off(Minute)

const september = "ann,LIS,2027-09-01,2027-09-03"

const beside_september: [Str; 2] = [
  "ann,LIS,2027-08-30,2027-09-01", "ann,LIS,2027-09-03,2027-09-05",
]

test "a guest who follows the price down is one stay, whenever she gives up each booking" (
  drops: Drops,
  rooms: Few,
  finish: LastAct,
) {
  var rows = "", now = 0s, rate = 200
  for code, drop in drops {
    rows.add("{at(now)},book,{code},{september},{rate},{rooms}\n")
    now += drop.pause.length
    rate -= drop.cut
    rows.add(match drop.parting {
      some(parting) => "{at(parting.when(now))},cancel,{code}\n"
      none if finish is :calls_off(_) => "{at(deadline)},cancel,{code}\n"
      none => "2027-09-02,no_show,{code}\n"
    })
  }

  last = drops.size
  more_rooms = if finish is :stays(some(more)) { more } else { 0 }
  rows.add("{at(now)},book,{last},{september},{rate},{rooms + more_rooms}\n")
  match finish {
    :stays(_) => rows.add("2027-09-01,check_in,{last}\n")
    :calls_off(minute) => rows.add("{at(deadline + 1m * minute)},cancel,{last}\n")
    :rebooks_higher(delay) => {
      rate = 210
      rows.add("{at(now + 600h)},cancel,{last}\n")
      rows.add("{at(now + 600h + delay.length)},book,{last + 1},{september},{rate},{rooms}\n")
    }
  }

  ledger = ledger_of(rows)
  sums = totals.add_up(ledger, stays.join(ledger, 72h))
  is_lost = finish is :calls_off(_)
  expect sums.chain.stays == 1
  expect sums.of_fate(:fewer_rooms).room_nights == 0
  expect sums.of_fate(:canceled).value.units == if is_lost { 200 * rooms * rate } else { 0 }
  expect (sums.rates_fell.value + sums.rates_rose.value).units
    == if is_lost { 0 } else { 200 * rooms * (200 - rate) }
  expect ledger.links.all(link => link.replacement == link.original + 1)
  for curve in pace.curves(ledger) {
    before_last = curve.points.filter(point => point.day < day_at(now))
    expect before_last.all(point => point.wanted == rooms)
  }
}

data Descent { pause: Pause, cut: Cut, rooms: Few, canceled: Minute }

type Descents = List<Descent> where 2 <= it.size <= 6

// When another of her bookings is made, counting from the hour in which she cancels.
table Near      | after: Duration {
  weeks_before  | -500h
  window_before | -72h
  same_hour     | 0s
  window_after  | 72h
}

data Other { near: Near, minute: Minute, rate: Price, rooms: Few, is_canceled: Bool }

test "the order of an hour's cancellations changes no stay, loss or repricing" (
  steps: Descents,
  others: List<Other>,
  back_to_back: List<Other>,
  seed: u64,
) {
  var booked = "", now = deadline - 1m, rate = 90
  for code, step in reverse steps {
    now -= step.pause.length
    rate += step.cut
    booked.add("{at(now)},book,{code},{september},{rate},{step.rooms}\n")
  }

  for code, other in others + back_to_back {
    made = at(deadline + other.near.after + 1m * other.minute)
    terms = if code < others.size { september } else { beside_september[code % 2] }
    booked.add("{made},book,other-{code},{terms},{other.rate},{other.rooms}\n")
    if other.is_canceled { booked.add("{at(deadline + 500h)},cancel,other-{code}\n") }
  }

  var minutes = steps.map(step => step.canceled), rng = random.new(seed)
  rng.shuffle(edit minutes)
  reports = [minutes, minutes.sorted()].map(order => {
    var rows = copy booked
    for code, minute in order { rows.add("{at(deadline + 1m * minute)},cancel,{code}\n") }
    stays_of(rows)
  })

  expect reports[0] == reports[1]
}
