// Draws tangled bookings, from few guests, dates and times. Nobody knows their right links, so the
// tests in this folder expect what has to hold whichever links are chosen.
import random
import /src/samples { Few, Hotel, at, day, day_at }

pub type Who = ann | bob
pub type Role = alone | member | block

pub table When | after: Duration {
  at_once      | 0s
  minutes      | 10m
  hours        | 5h
  days         | 48h
  week         | 168h
}

pub type Event = cancel | no_show | check_in

pub data Ending { event: Event, when: When, rooms: Few }

pub data Plan {
  guest: Who,
  hotel: Hotel,
  role: Role,
  arrival: Few,
  nights: Few,
  rate: Few,
  booked: When,
  ending: Ending,
  other_ending: Ending?,
  open_rooms: Few?,
}

pub fn Plan.endings(self) -> List<Ending> {
  if @other_ending is some(other) { [@ending, other] } else { [@ending] }
}

pub fn Plan.rooms(self) -> Int {
  @endings().sum(ending => ending.rooms) + (@open_rooms else 0)
}

// `apart` is added to each booking's times after the first, so that no two are made at once.
pub fn rows_of(plans: [Plan], apart: Duration = 0s) -> List<Text> {
  var rows = List<Text>()
  for code, plan in plans {
    event = if plan.role is :block { "block" } else { "book" }
    group = if plan.role is :alone { "" } else { "G" }
    dates = "2027-03-0{plan.arrival},2027-03-0{plan.arrival + plan.nights}"
    terms = "{plan.guest},{plan.hotel},{dates},{plan.rate},{plan.rooms()},{group}"
    booked = plan.booked.after + apart * code
    rows.push("{at(booked)},{event},{code},{terms}")
    for ending in plan.endings() {
      rows.push("{at(booked + ending.when.after)},{ending.event},{code},,,,,,{ending.rooms}")
    }
  }

  rows
}

// Returns the rooms on the books for a night, at the end of a day.
pub fn on_books(plans: [Plan], hotel: Str, night: Int, today: Int) -> Int {
  date = night - day("2027-03-01") + 1
  plans.sum(plan => {
    if plan.hotel.name != hotel or not plan.arrival <= date < plan.arrival + plan.nights {
      return 0
    }

    if day_at(plan.booked.after) > today { return 0 }
    plan.rooms() - plan.endings().sum(ending => {
      is_gone =
        ending.event is not :check_in and day_at(plan.booked.after + ending.when.after) <= today
      if is_gone { ending.rooms } else { 0 }
    })
  })
}

// Price drops and their duplicates are rare among drawn plans, so half the tangles are made of
// them.
pub type Tangle = drawn(List<Plan>) | price_drops(seed: u64)

pub fn few(edit rng: random.Rng) -> Few { Few(rng.between(1, 3)) }

pub fn Tangle.plans(self) -> List<Plan> {
  var rng = match self {
    :drawn(plans) => return plans
    :price_drops(seed) => random.new(seed)
  }

  // Ann keeps a dear booking for a week, and makes cheaper ones on its first and third days.
  dear = Plan {
    guest: :ann,
    hotel: :lis,
    role: :alone,
    arrival: 1,
    nights: 3,
    rate: 3,
    booked: :at_once,
    ending: Ending { event: :cancel, when: :week, rooms: 1 },
    other_ending: none,
    open_rooms: none,
  }

  var plans: List<Plan> = [dear]
  for _ in 0..rng.between(2, 5) {
    plans.push(Plan {
      ..dear,
      arrival: Few(rng.between(1, 2)),
      nights: few(edit rng),
      rate: few(edit rng),
      booked: if rng.chance(0.5) { :hours } else { :days },
      ending: Ending {
        event: if rng.chance(0.8) { :cancel } else { :check_in },
        when: When.all[rng.below(When.all.size)],
        rooms: few(edit rng),
      },
    })
  }

  plans
}
