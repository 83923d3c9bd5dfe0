// Drawn stories of duplicates, which lose nothing.
import random
import /src/samples { Few, Hotel, Price, at, ledger_of }
import ../reports { stays_of }
import ./times { DuplicateSpell, Parting, Spell, deadline }
import ./trips { Row, Terms, date, expect_stays }

// Returns the events of a guest who books some rooms at 130, and rebooks them at each of these
// rates in turn. She's done by day 50.
fn rebooked_rooms(rooms: Few, rates: Rates) -> Text {
  trip = "ann,lis,{date(0)},{date(2)}"
  var events = "{at(0s)},book,0,{trip},130,{rooms}\n"
  for step, rate in rates {
    events.add("{at(240h * (step + 1))},cancel,{step}\n")
    events.add("{at(240h * (step + 1))},book,{step + 1},{trip},{rate},{rooms}\n")
  }

  events
}

type Rates = List<Price> where it.size <= 3

// She books her nights again, a while after she canceled the last such booking, and soon cancels.
data Duplicate { after: Spell, held: DuplicateSpell, hotel: Hotel, rate: Price, rooms: Few }

test "duplicates that come one at a time change nothing, however often the guest has rebooked" (
  rooms: Few,
  rates: Rates,
  duplicates: List<Duplicate>,
) {
  var events = rebooked_rooms(rooms, rates), now = 24h * 50
  for number, duplicate in duplicates {
    now += duplicate.after.length
    terms = "{duplicate.hotel},{date(0)},{date(2)},{duplicate.rate},{min(duplicate.rooms, rooms)}"
    events.add("{at(now)},book,duplicate-{number},ann,{terms}\n")
    now += duplicate.held.length
    events.add("{at(now)},cancel,duplicate-{number}\n")
  }

  expect_stays(events, [
    Row {
      stay: "0",
      arrival: 0,
      departure: 2,
      result: "expected",
      bookings: 1 + rates.size + duplicates.size,
      held_nights: 2 * rooms,
      repricing: 2 * rooms * (130 - (rates.last() else 130)),
    },
  ])
}

// One of a room's bookings, which is held from one time until another.
data Spanned { terms: Terms, from: Duration, until: Duration? = none }

// Returns the bookings of a room that's rebooked in any way, or follows the price down.
fn restless_room(edit rng: random.Rng) -> List<Spanned> {
  var terms = Terms { hotel: :lis, before: 2, after: 2, rate: 110 }, now = 100h + 1m * rng.below(90)
  var spans: List<Spanned> = [Spanned { terms, from: now }]
  for step in 0..rng.between(1, 4) {
    now += 4h + 24h * rng.below(6)
    if rng.chance(0.4) {
      terms.rate -= 5
      partings: [Parting; 4] = [:at_once, :next_day, :weeks_later, :at_deadline(rng.below(61))]
      spans[step].until = partings[rng.below(4)].when(now)
    } else {
      terms.after = rng.between(1, 3)
      if rng.chance(0.1) { terms.hotel = :opo }
      spans[step].until = now + 10m * rng.between(-12, 12)
    }

    spans.push(Spanned { terms, from: now })
  }

  if rng.chance(0.2) { spans[spans.size - 1].until = deadline + 2h }
  spans
}

fn true_cancellations(spans: [Spanned]) -> Int {
  var events = ""
  for code, Spanned { terms, from, until } in spans {
    events.add("{at(from)},book,{code},ann,{terms.cells(0)}\n")
    if until is some(end) { events.add("{at(end)},cancel,{code}\n") }
  }

  stays_of(events).only("result", ["canceled"]).rows.size
}

test "five-minute duplicates add no true cancellation, whatever is rebooked around them" (
  seeds: [u64; 4],
) {
  for seed in seeds {
    var rng = random.new(seed), duplicates = List<Spanned>(), now = 100h
    real = restless_room(edit rng)
    for _ in 0..rng.between(1, 4) {
      now += 10m + 4h * rng.below(30)
      kept = real.filter(span => span.from < now and now + 5m < (span.until else deadline))
      original = rng.choice(kept) else continue
      duplicates.push(Spanned { ..original, from: now, until: now + 5m })
    }

    expect true_cancellations(real + duplicates) <= true_cancellations(real)
  }
}

// Some bookings that she makes minutes apart, and cancels hours later, each for a few rooms.
type Burst = List<Few> where it.size <= 4

test "of the duplicates that are held at once, each kept room forgives one" (
  rooms: Few,
  rates: Rates,
  bursts: List<Burst>,
) {
  var events = rebooked_rooms(rooms, rates), lost_rooms = 0
  for number, burst in bursts {
    for place, extra_rooms in burst {
      booked = 24h * 50 + 240h * number + 1m * place
      code = "{number}-{place}"
      events.add("{at(booked)},book,{code},ann,lis,{date(0)},{date(2)},100,{extra_rooms}\n")
      events.add("{at(booked + 5h)},cancel,{code}\n")
    }

    lost_rooms += max(burst.sum() - rooms, 0)
  }

  ledger = ledger_of(events)
  expect List.filled_by(ledger.lots.size, id => ledger.lost_rooms(id)).sum() == lost_rooms
}
