// Tests of the whole analysis on tangled bookings, which are drawn from few guests, dates and
// times. Nobody knows their right links, so these expect what has to hold whichever links are
// chosen.
import random
import ./listings
import ./pace
import ./samples { at, day, day_at, ledger_of }
import ./stays
import ./summary
import ./totals { Fate }

type Few = Int where 1 <= it <= 3
type Who = ann | bob
type Hotel = lis | opo
type Role = alone | member | block

table When | after: Duration {
  at_once  | 0s
  minutes  | 10m
  hours    | 5h
  days     | 48h
  week     | 168h
}

type Event = cancel | no_show | check_in

data Ending { event: Event, when: When, rooms: Few }

data Plan {
  guest: Who,
  hotel: Hotel,
  role: Role,
  arrival: Few,
  nights: Few,
  rate: Few,
  booked: When,
  ending: Ending,
  other_ending: Ending?,
  open_rooms: Few?,
}

fn Plan.endings(self) -> List<Ending> {
  if @other_ending is some(other) { [@ending, other] } else { [@ending] }
}

fn Plan.rooms(self) -> Int {
  @endings().sum(ending => ending.rooms) + (@open_rooms else 0)
}

fn rows_of(plans: [Plan]) -> List<Text> {
  var rows = List<Text>()
  for code, plan in plans {
    event = if plan.role is :block { "block" } else { "book" }
    group = if plan.role is :alone { "" } else { "G" }
    dates = "2027-03-0{plan.arrival},2027-03-0{plan.arrival + plan.nights}"
    terms = "{plan.guest},{plan.hotel},{dates},{plan.rate},{plan.rooms()},{group}"
    rows.push("{at(plan.booked.after)},{event},{code},{terms}")
    for ending in plan.endings() {
      rows.push(
        "{at(plan.booked.after + ending.when.after)},{ending.event},{code},,,,,,{ending.rooms}"
      )
    }
  }

  rows
}

// Returns the rooms on the books for a night, at the end of a day.
fn on_books(plans: [Plan], hotel: Str, night: Int, today: Int) -> Int {
  date = night - day("2027-03-01") + 1
  plans.sum(plan => {
    if plan.hotel.name != hotel or not plan.arrival <= date < plan.arrival + plan.nights {
      return 0
    }

    if day_at(plan.booked.after) > today { return 0 }
    plan.rooms() - plan.endings().sum(ending => {
      is_gone =
        ending.event is not :check_in and day_at(plan.booked.after + ending.when.after) <= today
      if is_gone { ending.rooms } else { 0 }
    })
  })
}

test "every night's build-up ends at the rooms that were held" (plans: List<Plan>) {
  for curve in pace.curves(ledger_of(rows_of(plans).join("\n"))) {
    night = curve.night
    for point in curve.points {
      expect point.on_books == on_books(plans, night.hotel, night.day, point.day)
      expect point.wanted >= 0
    }

    held = on_books(plans, night.hotel, night.day, night.day)
    expect curve.points.sum(point => point.added - point.removed) == held
    expect curve.points.last()?.wanted == held
  }
}

test "every booked room night has one fate, and every lost stay lost something" (
  plans: List<Plan>,
) {
  ledger = ledger_of(rows_of(plans).join("\n"))
  all_stays = stays.join(ledger, 72h)
  sums = totals.add_up(ledger, all_stays)
  amounts = Fate.all.map(fate => sums.of_fate(fate))
  expect amounts.all(amount => amount.room_nights >= 0)
  expect amounts.sum(amount => amount.room_nights) == plans.sum(plan => plan.rooms() * plan.nights)
  expect amounts.sum(amount => amount.value.units)
    == plans.sum(plan => plan.rooms() * plan.nights * plan.rate * 100)
  expect sums.chain.bookings == plans.size
  for stay in all_stays {
    expect not stay.result(ledger.lots).is_lost or stay.lots.any(id => ledger.lost_rooms(id) > 0)
  }
}

fn every_report(rows: [Text]) -> List<Text> {
  ledger = ledger_of(rows.join("\n"))
  all_stays = stays.join(ledger, 72h)
  everything = listings.Filter {}
  [
    summary.report(ledger, all_stays),
    listings.list_stays(ledger, all_stays, everything).as_csv(),
    listings.list_bookings(ledger, all_stays, everything).as_csv(),
    listings.list_nights(ledger, everything).as_csv(),
    listings.list_pace(ledger, everything).as_csv(),
  ]
}

test "the order of the rows changes no report" (plans: List<Plan>, seed: u64) {
  var rows = rows_of(plans), rng = random.new(seed)
  expected = every_report(rows)
  rng.shuffle(edit rows)
  expect every_report(rows) == expected
}
