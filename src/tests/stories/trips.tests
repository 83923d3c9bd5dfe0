// What the stories share. A story is drawn events whose right stays are known from how it's told,
// and not from any of the program's code.
import time
import /src/samples { Few, Hotel, Price, day }
import ../reports { stays_of }

// Nights are numbered from the start of 2037, which is long after every story's last event.
pub fn date(night: Int) -> Text { "{time.Date.from_day_number(day("2037-01-01") + night)}" }

// A row of the `stays` report.
pub data Row {
  stay: Text,
  guest: Text = "ann",
  hotel: Hotel = :lis,
  arrival: Int,
  departure: Int,
  result: Text,
  bookings: Int,
  held_nights: Int = 0,
  lost_nights: Int = 0,
  lost_revenue: Int = 0,
  repricing: Int = 0,
}

pub fn Row.cells(self) -> List<Text> {
  [
    @stay,
    @guest,
    @hotel.name,
    date(@arrival),
    date(@departure),
    @result,
    "{@bookings}",
    "{@held_nights}",
    "{@lost_nights}",
    "{@lost_revenue}.00",
    "{@repricing}.00",
  ]
}

pub fn expect_stays(events: Str, expected: [Row]) {
  expect stays_of(events).rows.sorted() == expected.map(row => row.cells()).sorted()
}

pub table Finish | event: Str | result: Str | is_held: Bool {
  checks_in      | "check_in" | "stayed"    | true
  cancels        | "cancel"   | "canceled"  | false
  misses         | "no_show"  | "no-show"   | false
}

// A booking's nights begin up to two days before the middle night of its trip, and end up to two
// days after it.
pub data Terms { hotel: Hotel, before: Few, after: Few, rate: Price }

pub fn Terms.arrival(self, middle: Int) -> Int { middle + 1 - @before }
pub fn Terms.departure(self, middle: Int) -> Int { middle + @after }
pub fn Terms.nights(self) -> Int { @before + @after - 1 }

pub fn Terms.cells(self, middle: Int) -> Text {
  "{@hotel},{date(@arrival(middle))},{date(@departure(middle))},{@rate}"
}
