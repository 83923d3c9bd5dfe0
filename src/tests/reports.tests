// Helpers for reading what the program made of some events.
import ../links { Ledger, LotId }
import ../listings
import ../matching { ShiftLimits }
import ../samples { ledger_of }
import ../sheet { Sheet }
import ../stays

// Describes where some rooms went, as in "A>B B>C*2", where *2 stands for two rooms.
fn arrows(ledger: Ledger, steps: [(LotId, LotId, Int)]) -> Text {
  steps
    .map(((from, to, rooms)) => {
      "{ledger.lots[from].booking.code}>{ledger.lots[to].booking.code}{times(rooms)}"
    })
    .sorted()
    .join(" ")
}

fn times(rooms: Int) -> Text {
  if rooms == 1 { "" } else { "*{rooms}" }
}

pub fn links_in(rows: Str) -> Text {
  ledger = ledger_of(rows)
  arrows(ledger, ledger.links.map(link => (link.original, link.replacement, Int(link.rooms))))
}

pub fn shifts_in(rows: Str, window: Duration = 1h) -> Text {
  ledger = ledger_of(rows, ShiftLimits { days: 30, window })
  arrows(ledger, ledger.shifts.map(shift => (shift.original, shift.replacement, Int(shift.rooms))))
}

// A report's rows, whose cells are read by their headings.
pub data Listing { headings: List<Text>, rows: List<List<Text>> }

fn listing_of(sheet: Sheet) -> Listing { Listing { headings: sheet.headings, rows: sheet.rows } }

// Reads a printed count, or an amount of money in cents.
pub fn figure(cell: Str) -> Int {
  cell.replace(",", "").replace(".", "").to_int() else panic("that's a figure")
}

pub fn Listing.cell(self, row: [Text], heading: Str) -> Text {
  row[@headings.find_where(each_heading => each_heading == heading) else panic("that's a column")]
}

// Returns some of a row's cells, with spaces between them.
fn Listing.cells(self, row: [Text], headings: [Str]) -> Text {
  headings.map(heading => @cell(row, heading)).join(" ")
}

// Returns a line for each row, which has just these columns.
pub fn Listing.columns(self, headings: [Str]) -> List<Text> {
  @rows.map(row => @cells(row, headings))
}

pub fn Listing.total(self, heading: Str) -> Int { @rows.sum(row => figure(@cell(row, heading))) }

// Keeps the rows that have one of these values in a column.
pub fn Listing.only(self, heading: Str, values: [Str]) -> Listing {
  Listing { ..self, rows: @rows.filter(row => values.has(@cell(row, heading))) }
}

pub fn listed_stays(ledger: Ledger) -> Listing {
  listing_of(listings.list_stays(ledger, stays.join(ledger, 72h), listings.Filter {}))
}

pub fn listed_bookings(ledger: Ledger) -> Listing {
  listing_of(listings.list_bookings(ledger, stays.join(ledger, 72h), listings.Filter {}))
}

pub fn listed_shifts(ledger: Ledger) -> Listing {
  listing_of(listings.list_shifts(ledger, stays.join(ledger, 72h), listings.Filter {}))
}

pub fn listed_nights(ledger: Ledger) -> Listing {
  listing_of(listings.list_nights(ledger, listings.Filter {}))
}

pub fn stays_of(rows: Str, shift_limits: ShiftLimits? = none) -> Listing {
  listed_stays(ledger_of(rows, shift_limits))
}

// Returns the rows of `bookings` for the rooms that were given up.
pub fn given_up(rows: Str) -> Listing {
  listed_bookings(ledger_of(rows)).only("status", ["canceled", "no-show", "left early"])
}

// Says what became of each of those, as in "A rebooked B, B lost*2".
pub fn verdicts(rows: Str) -> Text {
  gone = given_up(rows)
  gone.rows
    .map(row => {
      verdict = gone.cells(row, ["booking", "verdict", "replaced_by"])
      "{verdict.trim()}{times(figure(gone.cell(row, "rooms")))}"
    })
    .sorted()
    .join(", ")
}
