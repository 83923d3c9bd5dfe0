// Drawn stories of groups' blocks and their members.
import /src/pace
import /src/samples { Few, Hotel, Price, at, day_at, ledger_of }
import ../reports { stays_of }
import ./times { Days, Delay }
import ./trips { Finish, Row, Terms, date, expect_stays }

// When a member books. The block is made on day 1, and its last rooms are released on day 50.
table Joining    | after: Duration {
  before_block   | 0s
  early          | 24h * 10
  around_release | 24h * 50
  late           | 24h * 80
}

data Rebooking { delay: Delay, rate: Price }

data Member {
  joins: Joining,
  before: Few,
  after: Few,
  rate: Price,
  rooms: Few,
  rebooking: Rebooking?,
  finish: Finish,
}

test "a group is one stay, which loses its unclaimed rooms and the members who drop out" (
  members: List<Member>,
  spare_rooms: Few,
  is_released_by_member: Bool,
) {
  // Mia always comes, and stays for all of the block's nights.
  block = Terms { hotel: :lis, before: 3, after: 3, rate: 100 }
  var events = """
    {at(24h)},block,G,choir,{block.cells(0)},{members.sum(member => member.rooms) + spare_rooms},CHOIR
    {at(48h)},book,mia,mia,{block.cells(0)},1,CHOIR
    {at(24h * 50 + 1m)},cancel,G
    {at(24h * 50)},book,X,xia,{block.cells(0)},1,BAND
    {at(24h * 50)},book,Y,yan,{block.cells(0)},1

    """
  unclaimed = (spare_rooms - 1) * block.nights()
  var group = Row {
    stay: "G",
    guest: "choir",
    arrival: -2,
    departure: 3,
    result: "expected",
    bookings: 2,
    held_nights: block.nights(),
    lost_nights: unclaimed,
    lost_revenue: unclaimed * block.rate,
  }

  for number, member in members {
    var terms = Terms { ..block, before: member.before, after: member.after, rate: member.rate }
    var code = "M{number}", first_rate = block.rate
    booked = member.joins.after + 1s * number
    events.add("{at(booked)},book,{code},m{number},{terms.cells(0)},{member.rooms},CHOIR\n")
    group.bookings += 1
    if member.joins is :before_block {
      first_rate = member.rate
      if group.stay == "G" { group = Row { ..group, stay: code, guest: "m{number}" } }
    }

    if is_released_by_member {
      events.add("{at(24h * 40 + 1m * number)},cancel,G,,,,,,{member.rooms}\n")
    }

    if member.rebooking is some(rebooking) {
      events.add("{at(booked + 240h)},cancel,{code}\n")
      code = "{code}-again"
      terms.rate = rebooking.rate
      rebooked = at(booked + 240h + rebooking.delay.length)
      events.add("{rebooked},book,{code},m{number},{terms.cells(0)},{member.rooms},CHOIR\n")
      group.bookings += 1
    }

    events.add("{at(booked + 480h)},{member.finish.event},{code}\n")
    room_nights = member.rooms * terms.nights()
    if member.finish.is_held {
      group.result = "stayed"
      group.held_nights += room_nights
      group.repricing += room_nights * (first_rate - terms.rate)
    } else {
      group.lost_nights += room_nights
      group.lost_revenue += room_nights * terms.rate
    }
  }

  stranger = Row {
    stay: "",
    arrival: -2,
    departure: 3,
    result: "expected",
    bookings: 1,
    held_nights: 5,
  }

  expect_stays(events, [
    group,
    Row { ..stranger, stay: "X", guest: "xia" },
    Row { ..stranger, stay: "Y", guest: "yan" },
  ])
}

// One of a group's blocks. Each of its members takes one room, for some of its nights.
data Allotment { members: Guests, spare_rooms: Few?, released: Days, is_released_by_room: Bool }
data Guest { before: Few, after: Few }

type Guests = List<Guest> where it.size <= 5

test "each of a group's hotels loses the rooms that its own members didn't take" (
  allotments: [Allotment; 2],
) {
  var events = "", expected = List<Row>()
  for place, allotment in allotments {
    block = Terms { hotel: Hotel.all[place], before: 3, after: 3, rate: 100 }
    rooms = allotment.members.size + (allotment.spare_rooms else 0)
    if rooms == 0 { continue }

    code = "G{place}"
    events.add("{at(0s)},block,{code},choir,{block.cells(0)},{rooms},CHOIR\n")
    released = 500h + 24h * allotment.released
    if allotment.is_released_by_room {
      for room in 1..rooms {
        events.add("{at(released - 10h * room)},cancel,{code},,,,,,1\n")
      }
    }

    events.add("{at(released)},cancel,{code}\n")
    stayed =
      allotment.members.map(guest => Terms { ..block, before: guest.before, after: guest.after })
    for number, terms in stayed {
      events.add("{at(48h)},book,{code}-{number},m{place}-{number},{terms.cells(0)},1,CHOIR\n")
    }

    lost_nights = (rooms - stayed.size) * block.nights()
    expected.push(Row {
      stay: code,
      guest: "choir",
      hotel: block.hotel,
      arrival: stayed.map(terms => terms.arrival(0)).min() else block.arrival(0),
      departure: stayed.map(terms => terms.departure(0)).max() else block.departure(0),
      result: if stayed.is_empty() { "canceled" } else { "expected" },
      bookings: 1 + stayed.size,
      held_nights: stayed.sum(terms => terms.nights()),
      lost_nights,
      lost_revenue: lost_nights * block.rate,
    })
  }

  expect_stays(events, expected)
}

test "a guest who swaps her own booking for one at her group's rate keeps her stay" (
  own: Terms,
  swapped: Terms,
  rooms: Few,
  delay: Delay,
  released: Joining,
) {
  block = Terms { ..swapped, before: 3, after: 3 }
  events = """
    {at(0s)},block,G,choir,{block.cells(0)},{rooms},CHOIR
    {at(24h)},book,A,ann,{own.cells(0)},{rooms}
    {at(500h)},cancel,A
    {at(500h + delay.length)},book,M,ann,{swapped.cells(0)},{rooms},CHOIR
    {at(released.after)},cancel,G
    """

  expect stays_of(events).columns(["stay", "result", "bookings", "lost_nights"])
    == ["G canceled 1 {rooms * block.nights()}", "A expected 2 0"]
}

// A member's booking, and how many of its rooms she books again a minute later and soon cancels.
data Doubling { before: Few, after: Few, rooms: Few, extra_rooms: Few?, has_code: Bool }

test "members' duplicates take no room from their block, and lose none" (
  members: List<Doubling>,
  spare_rooms: Few,
  released: Joining,
  is_released_by_member: Bool,
) {
  if members.is_empty() { return }
  block = Terms { hotel: :lis, before: 3, after: 3, rate: 100 }
  rooms = members.sum(member => member.rooms) + spare_rooms
  var events = "{at(0s)},block,G,choir,{block.cells(0)},{rooms},CHOIR\n", bookings = 1
  events.add("{at(released.after + 1m)},cancel,G\n")
  for number, member in members {
    terms = "m{number},{Terms { ..block, before: member.before, after: member.after }.cells(0)}"
    events.add("{at(500h)},book,M{number},{terms},{member.rooms},CHOIR\n")
    if is_released_by_member {
      events.add("{at(released.after)},cancel,G,,,,,,{member.rooms}\n")
    }

    bookings += 1

    extra_rooms = min(member.extra_rooms else continue, member.rooms)
    group = if member.has_code { "CHOIR" } else { "" }
    events.add("{at(500h + 1m)},book,X{number},{terms},{extra_rooms},{group}\n")
    events.add("{at(500h + 5m)},cancel,X{number}\n")
    bookings += 1
  }

  expect stays_of(events).columns(["stay", "result", "bookings", "lost_nights"])
    == ["G expected {bookings} {spare_rooms * block.nights()}"]
  ledger = ledger_of(events)
  for id, lot in ledger.lots { expect lot.booking.is_block or ledger.lost_rooms(id) == 0 }

  for curve in pace.curves(ledger) {
    for point in curve.points { expect point.wanted <= rooms }
  }
}

// A block's rooms, whose first nights go to one member. The rest may go to another.
data Sharing { rooms: Few, first_nights: Few, has_second_member: Bool, released: Days }

test "members who share a block's rooms in turn add nothing to their hotel's demand" (
  sharings: [Sharing; 2],
) {
  var events = ""
  for place, Sharing { rooms, first_nights, has_second_member, released } in sharings {
    hotel = Hotel.all[place]
    events.add("{at(0s)},block,G{place},choir,{hotel},{date(0)},{date(4)},100,{rooms},CHOIR\n")
    events.add("{at(500h + 24h * released)},cancel,G{place}\n")
    var parts: List<(Int, Int)> = [(0, first_nights)]
    if has_second_member { parts.push((first_nights, 4)) }
    for (arrival, departure) in parts {
      code = "M{place}-{arrival}"
      terms = "{hotel},{date(arrival)},{date(departure)},100,{rooms}"
      events.add("{at(48h)},book,{code},guest-{code},{terms},CHOIR\n")
    }
  }

  for curve in pace.curves(ledger_of(events)) {
    sharing = sharings[if curve.night.hotel == "lis" { 0 } else { 1 }]
    for point in curve.points {
      if point.day < day_at(500h) { expect point.wanted == sharing.rooms }
    }
  }
}
