// Drawn stories whose right stays are known from how they're told, and not from the program's code.
import random
import time
import ./matching { ShiftLimits }
import ./pace
import ./samples { Few, Hotel, Price, at, day, day_at, ledger_of }
import ./tests/reports { stays_of }
import ./tests/stories/times { Delay, Minute, Parting, Pause, deadline }

// Nights are numbered from the start of 2037, which is long after every story's last event.
fn date(night: Int) -> Text { "{time.Date.from_day_number(day("2037-01-01") + night)}" }

// A row of the `stays` report.
data Row {
  stay: Text,
  guest: Text = "ann",
  hotel: Hotel = :lis,
  arrival: Int,
  departure: Int,
  result: Text,
  bookings: Int,
  held_nights: Int = 0,
  lost_nights: Int = 0,
  lost_revenue: Int = 0,
  repricing: Int = 0,
}

fn Row.cells(self) -> List<Text> {
  [
    @stay,
    @guest,
    @hotel.name,
    date(@arrival),
    date(@departure),
    @result,
    "{@bookings}",
    "{@held_nights}",
    "{@lost_nights}",
    "{@lost_revenue}.00",
    "{@repricing}.00",
  ]
}

fn expect_stays(events: Str, expected: [Row]) {
  expect stays_of(events).rows.sorted() == expected.map(row => row.cells()).sorted()
}

table Finish | event: Str | result: Str | is_held: Bool {
  checks_in  | "check_in" | "stayed"    | true
  cancels    | "cancel"   | "canceled"  | false
  misses     | "no_show"  | "no-show"   | false
}

// A booking's nights begin up to two days before the middle night of its trip, and end up to two
// days after it.
data Terms { hotel: Hotel, before: Few, after: Few, rate: Price }

fn Terms.arrival(self, middle: Int) -> Int { middle + 1 - @before }
fn Terms.departure(self, middle: Int) -> Int { middle + @after }
fn Terms.nights(self) -> Int { @before + @after - 1 }

fn Terms.cells(self, middle: Int) -> Text {
  "{@hotel},{date(@arrival(middle))},{date(@departure(middle))},{@rate}"
}

// She cancels a booking, and makes another around then. It may be for a week later.
data Change { terms: Terms, delay: Delay, is_postponed: Bool }

test "a guest who changes dates or hotels is one stay for as long as a night is shared" (
  first: Terms,
  changes: List<Change>,
  rooms: Few,
  finish: Finish,
) {
  var events = "", expected = List<Row>(), terms = first, booked = 0s, middle = 0
  var stay = 0, first_rates = Map<Int, Int>()
  for code in 0..=changes.size {
    ended = 240h * (code + 1)
    next = changes.get(code)
    ending: Finish = if next is none { finish } else { :cancels }
    events.add("{at(booked)},book,{code},ann,{terms.cells(middle)},{rooms}\n")
    events.add("{at(ended)},{ending.event},{code}\n")

    // A night keeps its first rate for as long as each booking in turn has it at the same hotel.
    nights = List.filled_by(terms.nights(), night => terms.arrival(middle) + night)
    first_rates = Map.of(nights, night => (night, first_rates.get(night) else Int(terms.rate)))
    if next?.is_postponed else true {
      room_nights = rooms * terms.nights()
      kept = if ending.is_held { rooms } else { 0 }
      expected.push(Row {
        stay: "{stay}",
        hotel: terms.hotel,
        arrival: terms.arrival(middle),
        departure: terms.departure(middle),
        result: ending.result,
        bookings: code + 1 - stay,
        held_nights: kept * terms.nights(),
        lost_nights: room_nights - kept * terms.nights(),
        lost_revenue: (room_nights - kept * terms.nights()) * terms.rate,
        repricing: kept * nights.sum(night => first_rates[night] - terms.rate),
      })

      stay = code + 1
      middle += 7
    }

    change = next else break
    if change.terms.hotel != terms.hotel { first_rates = Map() }
    terms = change.terms
    booked = ended + change.delay.length
  }

  expect_stays(events, expected)
}

// She cancels a booking, and makes another around then, for the same dates or the next ones.
table Move     | days: Int {
  same_dates   | 0
  back_to_back | 2
  week_later   | 7
  month_later  | 30
}

data Rescheduling { move: Move, delay: Delay, rate: Price }

test "a trip that's rebooked and shifted any number of times is one stay" (
  steps: List<Rescheduling>,
  rooms: Few,
  goes_earlier: Bool,
  finish: Finish,
) {
  var arrival = 0, rate = 100, first_rate = 100
  var events = "{at(0s)},book,0,ann,lis,{date(0)},{date(2)},{rate},{rooms}\n"
  for number, step in steps {
    canceled = 240h * (number + 1)
    arrival += if goes_earlier { -step.move.days } else { step.move.days }
    rate = step.rate
    if step.move is not :same_dates { first_rate = rate }
    terms = "ann,lis,{date(arrival)},{date(arrival + 2)},{rate},{rooms}"
    events.add("{at(canceled)},cancel,{number}\n")
    events.add("{at(canceled + step.delay.length)},book,{number + 1},{terms}\n")
  }

  events.add("{at(240h * (steps.size + 1))},{finish.event},{steps.size}\n")
  kept_nights = if finish.is_held { 2 * rooms } else { 0 }
  stay = Row {
    stay: "0",
    arrival,
    departure: arrival + 2,
    result: finish.result,
    bookings: steps.size + 1,
    held_nights: kept_nights,
    lost_nights: 2 * rooms - kept_nights,
    lost_revenue: (2 * rooms - kept_nights) * rate,
    repricing: kept_nights * (first_rate - rate),
  }

  expect stays_of(events, ShiftLimits { days: 30, window: 72h }).rows == [stay.cells()]
}

test "a trip that goes back and forth between two weeks is one stay, and hides no other" (
  pauses: List<Pause>,
  rooms: Few,
  second_trip: Few?,
) {
  weeks = [0, 7].map(arrival => "ann,lis,{date(arrival)},{date(arrival + 2)},100")
  var now = 500h, events = "{at(0s)},book,0,{weeks[0]},{rooms}\n"
  for step, pause in pauses {
    now += pause.length
    events.add("{at(now)},cancel,{step}\n")
    events.add("{at(now + 5m)},book,{step + 1},{weeks[(step + 1) % 2]},{rooms}\n")
  }

  var expected: List<Text> = ["0 expected 0"]
  if second_trip is some(other_rooms) {
    events.add("{at(1h)},book,other,ann,lis,{date(14)},{date(16)},100,{other_rooms}\n")
    events.add("{at(now - 10m)},cancel,other\n")
    expected.push("other canceled {2 * other_rooms}")
  }

  expect stays_of(events, ShiftLimits { days: 30, window: 1h })
      .columns(["stay", "result", "lost_nights"])
    == expected
}

// When a member books. The block is made on day 1, and its last rooms are released on day 50.
table Joining    | after: Duration {
  before_block   | 0s
  early          | 24h * 10
  around_release | 24h * 50
  late           | 24h * 80
}

data Rebooking { delay: Delay, rate: Price }

data Member {
  joins: Joining,
  before: Few,
  after: Few,
  rate: Price,
  rooms: Few,
  rebooking: Rebooking?,
  finish: Finish,
}

test "a group is one stay, which loses its unclaimed rooms and the members who drop out" (
  members: List<Member>,
  spare_rooms: Few,
  is_released_by_member: Bool,
) {
  // Mia always comes, and stays for all of the block's nights.
  block = Terms { hotel: :lis, before: 3, after: 3, rate: 100 }
  var events = """
    {at(24h)},block,G,choir,{block.cells(0)},{members.sum(member => member.rooms) + spare_rooms},CHOIR
    {at(48h)},book,mia,mia,{block.cells(0)},1,CHOIR
    {at(24h * 50 + 1m)},cancel,G
    {at(24h * 50)},book,X,xia,{block.cells(0)},1,BAND
    {at(24h * 50)},book,Y,yan,{block.cells(0)},1

    """
  unclaimed = (spare_rooms - 1) * block.nights()
  var group = Row {
    stay: "G",
    guest: "choir",
    arrival: -2,
    departure: 3,
    result: "expected",
    bookings: 2,
    held_nights: block.nights(),
    lost_nights: unclaimed,
    lost_revenue: unclaimed * block.rate,
  }

  for number, member in members {
    var terms = Terms { ..block, before: member.before, after: member.after, rate: member.rate }
    var code = "M{number}", first_rate = block.rate
    booked = member.joins.after + 1s * number
    events.add("{at(booked)},book,{code},m{number},{terms.cells(0)},{member.rooms},CHOIR\n")
    group.bookings += 1
    if member.joins is :before_block {
      first_rate = member.rate
      if group.stay == "G" { group = Row { ..group, stay: code, guest: "m{number}" } }
    }

    if is_released_by_member {
      events.add("{at(24h * 40 + 1m * number)},cancel,G,,,,,,{member.rooms}\n")
    }

    if member.rebooking is some(rebooking) {
      events.add("{at(booked + 240h)},cancel,{code}\n")
      code = "{code}-again"
      terms.rate = rebooking.rate
      rebooked = at(booked + 240h + rebooking.delay.length)
      events.add("{rebooked},book,{code},m{number},{terms.cells(0)},{member.rooms},CHOIR\n")
      group.bookings += 1
    }

    events.add("{at(booked + 480h)},{member.finish.event},{code}\n")
    room_nights = member.rooms * terms.nights()
    if member.finish.is_held {
      group.result = "stayed"
      group.held_nights += room_nights
      group.repricing += room_nights * (first_rate - terms.rate)
    } else {
      group.lost_nights += room_nights
      group.lost_revenue += room_nights * terms.rate
    }
  }

  stranger = Row {
    stay: "",
    arrival: -2,
    departure: 3,
    result: "expected",
    bookings: 1,
    held_nights: 5,
  }

  expect_stays(events, [
    group,
    Row { ..stranger, stay: "X", guest: "xia" },
    Row { ..stranger, stay: "Y", guest: "yan" },
  ])
}

// One of a group's blocks. Each of its members takes one room, for some of its nights.
data Allotment { members: Guests, spare_rooms: Few?, released: Days, is_released_by_room: Bool }
data Guest { before: Few, after: Few }

type Guests = List<Guest> where it.size <= 5

test "each of a group's hotels loses the rooms that its own members didn't take" (
  allotments: [Allotment; 2],
) {
  var events = "", expected = List<Row>()
  for place, allotment in allotments {
    block = Terms { hotel: Hotel.all[place], before: 3, after: 3, rate: 100 }
    rooms = allotment.members.size + (allotment.spare_rooms else 0)
    if rooms == 0 { continue }

    code = "G{place}"
    events.add("{at(0s)},block,{code},choir,{block.cells(0)},{rooms},CHOIR\n")
    released = 500h + 24h * allotment.released
    if allotment.is_released_by_room {
      for room in 1..rooms {
        events.add("{at(released - 10h * room)},cancel,{code},,,,,,1\n")
      }
    }

    events.add("{at(released)},cancel,{code}\n")
    stayed =
      allotment.members.map(guest => Terms { ..block, before: guest.before, after: guest.after })
    for number, terms in stayed {
      events.add("{at(48h)},book,{code}-{number},m{place}-{number},{terms.cells(0)},1,CHOIR\n")
    }

    lost_nights = (rooms - stayed.size) * block.nights()
    expected.push(Row {
      stay: code,
      guest: "choir",
      hotel: block.hotel,
      arrival: stayed.map(terms => terms.arrival(0)).min() else block.arrival(0),
      departure: stayed.map(terms => terms.departure(0)).max() else block.departure(0),
      result: if stayed.is_empty() { "canceled" } else { "expected" },
      bookings: 1 + stayed.size,
      held_nights: stayed.sum(terms => terms.nights()),
      lost_nights,
      lost_revenue: lost_nights * block.rate,
    })
  }

  expect_stays(events, expected)
}

// Another of a guest's bookings, which she cancels around the time that she rebooks a stay.
type Rival = later_duplicate | at_other_hotel | with_fewer_nights

data Rivalry { rival: Rival, terms: Terms, delay: Delay, rooms: Few }

test "a stay that's rebooked isn't lost, whatever else the guest cancels around then" (
  terms: Terms,
  rooms: Few,
  delay: Delay,
  rivalry: Rivalry,
) {
  // A has all five nights, and B, which replaces it, has some or all of them.
  first = Terms { ..terms, before: 3, after: 3, rate: 80 }
  rebooked = 500h + delay.length
  var other = Terms { ..rivalry.terms, hotel: terms.hotel, rate: 80 }
  var booked = 0s, canceled = rebooked + rivalry.delay.length
  match rivalry.rival {
    :later_duplicate => {
      booked = 500h + 73h
      canceled = booked + 5m
    }
    :at_other_hotel => other.hotel = if terms.hotel is :lis { :opo } else { :lis }
    :with_fewer_nights => {
      if terms.before == 1 { return }
      other.before = 1
    }
  }

  events = """
    {at(0s)},book,A,ann,{first.cells(0)},{rooms}
    {at(500h)},cancel,A
    {at(rebooked)},book,B,ann,{terms.cells(0)},{rooms}
    {at(booked)},book,C,ann,{other.cells(0)},{rivalry.rooms}
    {at(canceled)},cancel,C
    """
  rebooked_stay = Row {
    stay: "A",
    hotel: terms.hotel,
    arrival: terms.arrival(0),
    departure: terms.departure(0),
    result: "expected",
    bookings: 2,
    held_nights: rooms * terms.nights(),
    repricing: rooms * terms.nights() * (first.rate - terms.rate),
  }

  // A duplicate is in B's stay, and only loses the rooms that B doesn't have.
  if rivalry.rival is :later_duplicate {
    extra_nights = max(rivalry.rooms - rooms, 0) * other.nights()
    return expect_stays(events, [
      Row {
        ..rebooked_stay,
        bookings: 3,
        lost_nights: extra_nights,
        lost_revenue: extra_nights * other.rate,
      },
    ])
  }

  lost_nights = rivalry.rooms * other.nights()
  expect_stays(events, [
    rebooked_stay,
    Row {
      stay: "C",
      hotel: other.hotel,
      arrival: other.arrival(0),
      departure: other.departure(0),
      result: "canceled",
      bookings: 1,
      lost_nights,
      lost_revenue: lost_nights * other.rate,
    },
  ])
}

// How long after her first room she books the second.
table Lag   | length: Duration {
  same_time | 0s
  minutes   | 5m
  hours     | 2h
}

// The price falls, and she books both rooms again. She parts with each old booking in its own way.
data Fall { pause: LongerPause, cut: Few, partings: [Parting; 2] }

// She has both rooms before the price falls, or nothing would say which drop was whose.
type LongerPause = Pause where it is not :two_hours

type Falls = List<Fall> where 1 <= it.size <= 6

test "two rooms that are booked separately and both follow the price down are two stays" (
  falls: Falls,
  lag: Lag,
  called_off: [Minute; 2]?,
) {
  var events = "", expected = List<Row>()
  trip = "ann,lis,{date(0)},{date(2)}"
  for room in 0..2 {
    var now = lag.length * room, rate = 200
    for step, fall in falls {
      events.add("{at(now)},book,{room}-{step},{trip},{rate}\n")
      now += fall.pause.length
      rate -= fall.cut
      events.add("{at(fall.partings[room].when(now))},cancel,{room}-{step}\n")
    }

    events.add("{at(now)},book,{room}-{falls.size},{trip},{rate}\n")
    row = Row { stay: "{room}-0", arrival: 0, departure: 2, result: "", bookings: falls.size + 1 }
    if called_off is some(minutes) {
      events.add("{at(deadline + 1m * minutes[room])},cancel,{room}-{falls.size}\n")
      expected.push(Row { ..row, result: "canceled", lost_nights: 2, lost_revenue: 2 * rate })
    } else {
      expected.push(Row { ..row, result: "expected", held_nights: 2, repricing: 2 * (200 - rate) })
    }
  }

  expect_stays(events, expected)
}

// Returns the events of some rooms that follow the price down, each at its own times and rates, and
// are all kept. Their codes begin with `name`. A block's are each for a group of its own.
fn falling_rooms(edit rng: random.Rng, name: Str, are_blocks: Bool = false) -> Text {
  var now = 48h * rng.below(8) + 1m * rng.below(90), rate = 200 - 10 * rng.below(3), events = ""
  rooms = if rng.chance(0.8) { 1 } else { 2 }
  (event, group) = if are_blocks { ("block", name) } else { ("book", "") }
  falls = rng.between(1, 4)
  for step in 0..=falls {
    events.add(
      "{at(now)},{event},{name}-{step},ann,lis,{date(0)},{date(2)},{rate},{rooms},{group}\n"
    )
    if step == falls { break }

    now += Pause.all[rng.below(Pause.all.size)].length
    rate -= 10 * rng.between(1, 2)
    partings: [Parting; 4] = [:at_once, :next_day, :weeks_later, :at_deadline(rng.below(61))]
    events.add("{at(partings[rng.below(4)].when(now))},cancel,{name}-{step}\n")
  }

  events
}

test "rooms that follow the price down, each in its own way, and are all kept lose nothing" (
  seeds: [u64; 4],
  are_blocks: Bool,
) {
  for seed in seeds {
    var rng = random.new(seed), events = ""
    for room in 0..rng.between(2, 4) { events.add(falling_rooms(edit rng, "{room}", are_blocks)) }

    for stay in stays_of(events).columns(["result", "lost_nights"]) { expect stay == "expected 0" }
  }
}

// She cancels a booking some hours after she could first have, and books it again within the
// window.
data Swap { wait: Hours, delay: Offset, rate: Price }

type Hours = Int where 0 <= it <= 150
type Offset = Int where -72 <= it <= 72
type Swaps = List<Swap> where 1 <= it.size <= 3

// Some rooms that she books together, and rebooks together.
data Holding { rooms: Few, swaps: Swaps }

type Holdings = List<Holding> where 2 <= it.size <= 5

test "a guest who rebooks each of her rooms loses none, however the rebookings overlap" (
  holdings: Holdings,
) {
  trip = "ann,lis,{date(0)},{date(2)}"
  var events = ""
  for number, holding in holdings {
    var now = 500h
    events.add("{at(0s)},book,{number}-0,{trip},100,{holding.rooms}\n")
    for step, swap in holding.swaps {
      canceled = now + 74h + 1h * swap.wait
      rebooked = canceled + 1h * swap.delay
      events.add("{at(canceled)},cancel,{number}-{step}\n")
      events.add("{at(rebooked)},book,{number}-{step + 1},{trip},{swap.rate},{holding.rooms}\n")
      now = max(canceled, rebooked)
    }
  }

  for stay in stays_of(events).columns(["result", "lost_nights"]) { expect stay == "expected 0" }
}

// One of a run of bookings, each for the nights after the last. Its times are in days.
data Leg { nights: Few, booked: Days, kept_for: Days? }

type Days = Int where 0 <= it <= 9

fn Leg.was_gone_before(self, other: Leg) -> Bool {
  @kept_for is some(days) and @booked + days + 3 < other.booked
}

data Placed { code: Text, arrival: Int, leg: Leg }

// Returns the stay that these legs make, at 100 a night.
fn row_of_run(run: [Placed], rooms: Int) -> Row {
  held = run.filter(placed => placed.leg.kept_for is none)
  final = if held.is_empty() { copy run } else { held }
  last = final[final.size - 1]
  held_nights = rooms * held.sum(placed => placed.leg.nights)
  lost_nights = rooms * run.sum(placed => placed.leg.nights) - held_nights
  Row {
    stay: run.sorted_by(placed => placed.leg.booked)[0].code,
    arrival: final[0].arrival,
    departure: last.arrival + last.leg.nights,
    result: if held.is_empty() { "canceled" } else { "expected" },
    bookings: run.size,
    held_nights,
    lost_nights,
    lost_revenue: 100 * lost_nights,
  }
}

test "back-to-back bookings are one stay, unless one was gone before its neighbor was made" (
  legs: List<Leg>,
  rooms: Few,
) {
  var events = "", runs = List<List<Placed>>(), night = 0
  for number, leg in legs {
    code = number.zero_pad(4)
    dates = "{date(night)},{date(night + leg.nights)}"
    events.add("{at(24h * leg.booked)},book,{code},ann,lis,{dates},100,{rooms}\n")
    if leg.kept_for is some(days) {
      events.add("{at(24h * (leg.booked + days))},cancel,{code}\n")
    }

    if number == 0
        or leg.was_gone_before(legs[number - 1])
        or legs[number - 1].was_gone_before(leg) {
      runs.push([])
    }

    runs[runs.size - 1].push(Placed { code, arrival: night, leg })
    night += leg.nights
  }

  expect_stays(events, runs.map(run => row_of_run(run, rooms)))
}

// One room for one half of a trip, which is rebooked a few times and then kept or canceled.
data Half { rebookings: Rebookings, is_canceled: Bool }

type Rebookings = List<Step> where it.size <= 4

// A half is booked again. All but its last booking may be for other dates or another hotel.
data Step { delay: Delay, detour: Detour? }

data Detour { hotel: Hotel, arrives: Shift, leaves: Shift }

type Shift = Int where -1 <= it <= 1

// A half has four nights, so all of its bookings share the middle two.
fn Detour.terms(self, place: Int) -> Text {
  "ann,{@hotel},{date(4 * place + @arrives)},{date(4 * place + 4 + @leaves)},100"
}

test "rebooking a half of a back-to-back trip doesn't join it to a second room" (
  rebookings: [Rebookings; 2],
  second_room: [Half?; 2],
) {
  var halves = List<(Int, Half)>()
  for place in 0..2 {
    halves.push((place, Half { rebookings: rebookings[place], is_canceled: false }))
    if second_room[place] is some(half) { halves.push((place, half)) }
  }

  // Her cancellations are ten days apart, so it's plain what each new booking replaces.
  var events = "", now = 0s
  for number, (place, half) in halves {
    terms = "ann,lis,{date(4 * place)},{date(4 * place + 4)},100"
    events.add("{at(0s)},book,{number}-0,{terms}\n")
    for step, Step { delay, detour } in half.rebookings {
      now += 240h
      changed = if step + 1 < half.rebookings.size and detour is some(other) {
        other.terms(place)
      } else {
        terms
      }

      events.add("{at(now)},cancel,{number}-{step}\n")
      events.add("{at(now + delay.length)},book,{number}-{step + 1},{changed}\n")
    }

    now += 240h
    if half.is_canceled {
      events.add("{at(now)},cancel,{number}-{half.rebookings.size}\n")
    }
  }

  var expected: List<Text> = ["expected 8 0"]
  lost = 4 * second_room.count(half => half?.is_canceled else false)
  held = 4 * second_room.count(half => half is not none) - lost
  if held + lost > 0 {
    expected.push("{if held > 0 { "expected" } else { "canceled" }} {held} {lost}")
  }

  expect stays_of(events).columns(["result", "held_nights", "lost_nights"]).sorted()
    == expected.sorted()
}

test "of a price drop's rooms, the one that lasts carries on the first booking's rate" (
  rooms: Few,
  extra_rooms: Few,
  rate: Price,
  kept: Delay,
  extra: Delay,
) {
  // B is cheaper than A and has more rooms. She gives it up long before A, and books its rooms
  // again as two bookings, of which she keeps one.
  trip = "ann,lis,{date(0)},{date(2)}"
  rebooked = 24h * 20
  events = """
    {at(0s)},book,A,{trip},70,{rooms}
    {at(240h)},book,B,{trip},60,{rooms + extra_rooms}
    {at(rebooked)},cancel,B
    {at(rebooked + kept.length)},book,kept,{trip},{rate},{rooms}
    {at(rebooked + extra.length)},book,extra,{trip},{rate},{extra_rooms}
    {at(24h * 40)},cancel,extra
    {at(deadline)},cancel,A
    """
  expect_stays(events, [
    Row {
      stay: "A",
      arrival: 0,
      departure: 2,
      result: "expected",
      bookings: 4,
      held_nights: 2 * rooms,
      lost_nights: 2 * extra_rooms,
      lost_revenue: 2 * extra_rooms * rate,
      repricing: 2 * rooms * (70 - rate),
    },
  ])
}

// She makes a booking around the time that she cancels the last, and cancels it after a pause.
data Attempt { delay: Delay, rate: Price, pause: Pause }

type Attempts = List<Attempt> where it.size <= 4

test "rooms that were held beside others for weeks are lost, however they were rebooked first" (
  rooms: Few,
  kept_rooms: Few,
  lag: Lag,
  attempts: Attempts,
  books_kept_rooms_again: Bool,
) {
  trip = "ann,lis,{date(0)},{date(2)}"
  var booked = 0s, canceled = 500h, canceled_before = 0s, rate = 100, spare_rooms = 0
  var events = """
    {at(lag.length)},book,kept,{trip},120,{kept_rooms}
    {at(booked)},book,0,{trip},{rate},{rooms}
    {at(canceled)},cancel,0

    """
  for step, attempt in attempts {
    booked = max(canceled + attempt.delay.length, booked + 2h)
    replaces_just_one = booked - canceled_before > 72h
    canceled_before = canceled
    canceled = max(canceled, booked) + attempt.pause.length
    rate = attempt.rate

    // Her last booking may also duplicate the rooms that she keeps, unless those extra rooms could
    // as well be the replacement of an earlier booking.
    is_last_and_in_window = step == attempts.size - 1 and canceled - booked <= 72h
    if books_kept_rooms_again and is_last_and_in_window and replaces_just_one {
      spare_rooms = kept_rooms
    }

    events.add("{at(booked)},book,{step + 1},{trip},{rate},{rooms + spare_rooms}\n")
    events.add("{at(canceled)},cancel,{step + 1}\n")
  }

  kept = Row {
    stay: "kept",
    arrival: 0,
    departure: 2,
    result: "expected",
    bookings: 1,
    held_nights: 2 * kept_rooms,
  }

  lost = Row {
    ..kept,
    stay: "0",
    result: "canceled",
    bookings: attempts.size + 1,
    held_nights: 0,
    lost_nights: 2 * rooms,
    lost_revenue: 2 * rooms * rate,
  }

  if spare_rooms == 0 {
    expect_stays(events, [kept, lost])
  } else {
    expect_stays(events, [
      Row {
        ..lost,
        result: kept.result,
        bookings: lost.bookings + 1,
        held_nights: kept.held_nights,
      },
    ])
  }

  for curve in pace.curves(ledger_of(events)) {
    for point in curve.points {
      expect point.wanted == kept_rooms + if point.day < day_at(canceled) { rooms } else { 0 }
    }
  }
}

test "a trip that's called off is lost, though its last booking runs into another trip" (
  rooms: Few,
  other: Terms,
  other_booked: Spell,
  rebookings: Few,
  held: DuplicateSpell,
) {
  // Only the last of the trip's bookings has any of the other trip's nights.
  var now = 500h, events = "{at(0s)},book,0,ann,lis,{date(0)},{date(2)},100,{rooms}\n"
  for step in 1..=rebookings {
    now += 240h
    departure = if step == rebookings { 11 } else { 2 }
    events.add("{at(now)},cancel,{step - 1}\n")
    events.add("{at(now)},book,{step},ann,lis,{date(0)},{date(departure)},100,{rooms}\n")
  }

  events.add("{at(now + held.length)},cancel,{rebookings}\n")
  events.add("{at(now - other_booked.length)},book,other,ann,{other.cells(10)},{rooms}\n")

  expect stays_of(events).columns(["stay", "result", "lost_nights"])
    == ["0 canceled {11 * rooms}", "other expected 0"]
}

// Returns the events of a guest who books some rooms at 130, and rebooks them at each of these
// rates in turn. She's done by day 50.
fn rebooked_rooms(rooms: Few, rates: Rates) -> Text {
  trip = "ann,lis,{date(0)},{date(2)}"
  var events = "{at(0s)},book,0,{trip},130,{rooms}\n"
  for step, rate in rates {
    events.add("{at(240h * (step + 1))},cancel,{step}\n")
    events.add("{at(240h * (step + 1))},book,{step + 1},{trip},{rate},{rooms}\n")
  }

  events
}

type Rates = List<Price> where it.size <= 3

// All but the last of these are within the window.
table Spell | length: Duration {
  minutes   | 5m
  hours     | 5h
  window    | 72h
  longer    | 73h
}

// She books her nights again, a while after she canceled the last such booking, and soon cancels.
data Duplicate { after: Spell, held: DuplicateSpell, hotel: Hotel, rate: Price, rooms: Few }

type DuplicateSpell = Spell where it is not :longer

test "duplicates that come one at a time change nothing, however often the guest has rebooked" (
  rooms: Few,
  rates: Rates,
  duplicates: List<Duplicate>,
) {
  var events = rebooked_rooms(rooms, rates), now = 24h * 50
  for number, duplicate in duplicates {
    now += duplicate.after.length
    terms = "{duplicate.hotel},{date(0)},{date(2)},{duplicate.rate},{min(duplicate.rooms, rooms)}"
    events.add("{at(now)},book,duplicate-{number},ann,{terms}\n")
    now += duplicate.held.length
    events.add("{at(now)},cancel,duplicate-{number}\n")
  }

  expect_stays(events, [
    Row {
      stay: "0",
      arrival: 0,
      departure: 2,
      result: "expected",
      bookings: 1 + rates.size + duplicates.size,
      held_nights: 2 * rooms,
      repricing: 2 * rooms * (130 - (rates.last() else 130)),
    },
  ])
}

// One of a room's bookings, which is held from one time until another.
data Spanned { terms: Terms, from: Duration, until: Duration? = none }

// Returns the bookings of a room that's rebooked in any way, or follows the price down.
fn restless_room(edit rng: random.Rng) -> List<Spanned> {
  var terms = Terms { hotel: :lis, before: 2, after: 2, rate: 110 }, now = 100h + 1m * rng.below(90)
  var spans: List<Spanned> = [Spanned { terms, from: now }]
  for step in 0..rng.between(1, 4) {
    now += 4h + 24h * rng.below(6)
    if rng.chance(0.4) {
      terms.rate -= 5
      partings: [Parting; 4] = [:at_once, :next_day, :weeks_later, :at_deadline(rng.below(61))]
      spans[step].until = partings[rng.below(4)].when(now)
    } else {
      terms.after = rng.between(1, 3)
      if rng.chance(0.1) { terms.hotel = :opo }
      spans[step].until = now + 10m * rng.between(-12, 12)
    }

    spans.push(Spanned { terms, from: now })
  }

  if rng.chance(0.2) { spans[spans.size - 1].until = deadline + 2h }
  spans
}

fn true_cancellations(spans: [Spanned]) -> Int {
  var events = ""
  for code, Spanned { terms, from, until } in spans {
    events.add("{at(from)},book,{code},ann,{terms.cells(0)}\n")
    if until is some(end) { events.add("{at(end)},cancel,{code}\n") }
  }

  stays_of(events).only("result", ["canceled"]).rows.size
}

test "five-minute duplicates add no true cancellation, whatever is rebooked around them" (
  seeds: [u64; 4],
) {
  for seed in seeds {
    var rng = random.new(seed), duplicates = List<Spanned>(), now = 100h
    real = restless_room(edit rng)
    for _ in 0..rng.between(1, 4) {
      now += 10m + 4h * rng.below(30)
      kept = real.filter(span => span.from < now and now + 5m < (span.until else deadline))
      original = rng.choice(kept) else continue
      duplicates.push(Spanned { ..original, from: now, until: now + 5m })
    }

    expect true_cancellations(real + duplicates) <= true_cancellations(real)
  }
}

// Some bookings that she makes minutes apart, and cancels hours later, each for a few rooms.
type Burst = List<Few> where it.size <= 4

test "of the duplicates that are held at once, each kept room forgives one" (
  rooms: Few,
  rates: Rates,
  bursts: List<Burst>,
) {
  var events = rebooked_rooms(rooms, rates), lost_rooms = 0
  for number, burst in bursts {
    for place, extra_rooms in burst {
      booked = 24h * 50 + 240h * number + 1m * place
      code = "{number}-{place}"
      events.add("{at(booked)},book,{code},ann,lis,{date(0)},{date(2)},100,{extra_rooms}\n")
      events.add("{at(booked + 5h)},cancel,{code}\n")
    }

    lost_rooms += max(burst.sum() - rooms, 0)
  }

  ledger = ledger_of(events)
  expect List.filled_by(ledger.lots.size, id => ledger.lost_rooms(id)).sum() == lost_rooms
}

test "a guest who rebooks her rooms apart and gives one part up has lost it, however soon" (
  kept_rooms: Few,
  lost_rooms: Few,
  retries: List<DuplicateSpell>,
  spare_rooms: Few?,
) {
  // A's rooms go on as `kept` and as 0, which she rebooks a few times. The last of those may also
  // duplicate the kept rooms.
  trip = "ann,lis,{date(0)},{date(2)}"
  var now = 501h
  var events = """
    {at(0s)},book,A,{trip},100,{kept_rooms + lost_rooms}
    {at(500h)},cancel,A
    {at(500h)},book,kept,{trip},100,{kept_rooms}

    """
  spells = [DuplicateSpell(:window)] + retries
  for step, held in spells {
    spare = if step > 0 and step == retries.size { min(spare_rooms else 0, kept_rooms) } else { 0 }
    events.add("{at(now)},book,{step},{trip},100,{lost_rooms + spare}\n")
    now += held.length
    events.add("{at(now)},cancel,{step}\n")
    now += 72h
  }

  expect_stays(events, [
    Row {
      stay: "A",
      arrival: 0,
      departure: 2,
      result: "expected",
      bookings: 2 + spells.size,
      held_nights: 2 * kept_rooms,
      lost_nights: 2 * lost_rooms,
      lost_revenue: 200 * lost_rooms,
    },
  ])

  for curve in pace.curves(ledger_of(events)) {
    for point in curve.points {
      expect point.wanted == kept_rooms + if point.day < day_at(now - 72h) { lost_rooms } else { 0 }
    }
  }
}

test "a guest who swaps her own booking for one at her group's rate keeps her stay" (
  own: Terms,
  swapped: Terms,
  rooms: Few,
  delay: Delay,
  released: Joining,
) {
  block = Terms { ..swapped, before: 3, after: 3 }
  events = """
    {at(0s)},block,G,choir,{block.cells(0)},{rooms},CHOIR
    {at(24h)},book,A,ann,{own.cells(0)},{rooms}
    {at(500h)},cancel,A
    {at(500h + delay.length)},book,M,ann,{swapped.cells(0)},{rooms},CHOIR
    {at(released.after)},cancel,G
    """

  expect stays_of(events).columns(["stay", "result", "bookings", "lost_nights"])
    == ["G canceled 1 {rooms * block.nights()}", "A expected 2 0"]
}

// A member's booking, and how many of its rooms she books again a minute later and soon cancels.
data Doubling { before: Few, after: Few, rooms: Few, extra_rooms: Few?, has_code: Bool }

test "members' duplicates take no room from their block, and lose none" (
  members: List<Doubling>,
  spare_rooms: Few,
  released: Joining,
  is_released_by_member: Bool,
) {
  if members.is_empty() { return }
  block = Terms { hotel: :lis, before: 3, after: 3, rate: 100 }
  rooms = members.sum(member => member.rooms) + spare_rooms
  var events = "{at(0s)},block,G,choir,{block.cells(0)},{rooms},CHOIR\n", bookings = 1
  events.add("{at(released.after + 1m)},cancel,G\n")
  for number, member in members {
    terms = "m{number},{Terms { ..block, before: member.before, after: member.after }.cells(0)}"
    events.add("{at(500h)},book,M{number},{terms},{member.rooms},CHOIR\n")
    if is_released_by_member {
      events.add("{at(released.after)},cancel,G,,,,,,{member.rooms}\n")
    }

    bookings += 1

    extra_rooms = min(member.extra_rooms else continue, member.rooms)
    group = if member.has_code { "CHOIR" } else { "" }
    events.add("{at(500h + 1m)},book,X{number},{terms},{extra_rooms},{group}\n")
    events.add("{at(500h + 5m)},cancel,X{number}\n")
    bookings += 1
  }

  expect stays_of(events).columns(["stay", "result", "bookings", "lost_nights"])
    == ["G expected {bookings} {spare_rooms * block.nights()}"]
  ledger = ledger_of(events)
  for id, lot in ledger.lots { expect lot.booking.is_block or ledger.lost_rooms(id) == 0 }

  for curve in pace.curves(ledger) {
    for point in curve.points { expect point.wanted <= rooms }
  }
}

// A block's rooms, whose first nights go to one member. The rest may go to another.
data Sharing { rooms: Few, first_nights: Few, has_second_member: Bool, released: Days }

test "members who share a block's rooms in turn add nothing to their hotel's demand" (
  sharings: [Sharing; 2],
) {
  var events = ""
  for place, Sharing { rooms, first_nights, has_second_member, released } in sharings {
    hotel = Hotel.all[place]
    events.add("{at(0s)},block,G{place},choir,{hotel},{date(0)},{date(4)},100,{rooms},CHOIR\n")
    events.add("{at(500h + 24h * released)},cancel,G{place}\n")
    var parts: List<(Int, Int)> = [(0, first_nights)]
    if has_second_member { parts.push((first_nights, 4)) }
    for (arrival, departure) in parts {
      code = "M{place}-{arrival}"
      terms = "{hotel},{date(arrival)},{date(departure)},100,{rooms}"
      events.add("{at(48h)},book,{code},guest-{code},{terms},CHOIR\n")
    }
  }

  for curve in pace.curves(ledger_of(events)) {
    sharing = sharings[if curve.night.hotel == "lis" { 0 } else { 1 }]
    for point in curve.points {
      if point.day < day_at(500h) { expect point.wanted == sharing.rooms }
    }
  }
}

test "an early price drop carries on only the rooms that another booking leaves to it" (
  rooms: Few,
  rival_rooms: Few,
  rebooked_rooms: Few,
  delays: [Delay; 2],
) {
  // B is a price drop of A, and goes long before it. C could replace B, but is at D's hotel.
  nights = "{date(0)},{date(2)}"
  events = """
    {at(0s)},book,A,ann,lis,{nights},120,{rooms}
    {at(24h)},book,D,ann,opo,{date(0)},{date(3)},100,{rival_rooms}
    {at(240h)},book,B,ann,lis,{nights},100,{rooms}
    {at(500h)},book,C,ann,opo,{nights},100,{rebooked_rooms}
    {at(500h + delays[0].length)},cancel,D
    {at(500h + delays[1].length)},cancel,B
    {at(deadline)},cancel,A
    """
  lasting = (rebooked_rooms - rival_rooms).clamp(0, rooms)
  expect ledger_of(events).lost_rooms(0) == rooms - lasting
}
