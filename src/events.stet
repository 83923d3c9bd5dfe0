// Reads the booking office's events, and works out how each booking's rooms ended.
import csv
import time
import ./bookings { Booking, Lot, Outcome, Rate, Rooms, Stamp, Visit, max_nights }
import ./check_outs { CheckOut }

pub data BadInput { line: Int, message: Text }

type Kind = book | block | cancel | no_show | check_in | check_out

data Row {
  time: Text,
  event: Kind,
  booking: Text,
  guest: Text?,
  hotel: Text?,
  arrival: time.Date?,
  departure: time.Date?,
  rate: Rate?,
  rooms: Rooms?,
  group: Text?,
}

Row is csv.Csv

const optional_columns: [Str; 2] = ["rooms", "group"]

// Any event but a booking, which waits until all the bookings have been read. A check-out has no
// outcome, since its rooms have had theirs.
data Ending { line: Int, stamp: Stamp, outcome: Outcome?, row: Row }

// Reads a date, or a date and a time. A time with no offset is taken as it's written.
fn parse_stamp(text: Str) -> Stamp? {
  date = try time.Date.parse(text.first_bytes(10))
  moment = if text.size == 10 {
    date.start_of_day()
  } else if text.get(10) is some(' ' | 'T')
      and time.TimeOfDay.parse(text.bytes[11..]) is some(clock) {
    date.at(clock)
  } else {
    try time.parse(text)
  }

  Stamp { moment, day: date.day_number() }
}

fn missing(line: Int, what: Str) -> BadInput {
  BadInput { line, message: "a booking needs {what}" }
}

// Returns a new booking, with all of its rooms still open.
fn new_booking(row: Row, booked: Stamp, line: Int) -> Lot {
  guest = row.guest else fail missing(line, "a guest")
  hotel = row.hotel else fail missing(line, "a hotel")
  arrival = (row.arrival else fail missing(line, "an arrival date")).day_number()
  departure = (row.departure else fail missing(line, "a departure date")).day_number()
  rate = row.rate else fail missing(line, "a rate")
  is_block = row.event is :block
  if row.booking.is_empty() { fail missing(line, "a code") }
  if departure <= arrival { fail missing(line, "a departure after its arrival") }
  if departure - arrival > max_nights {
    message = "a booking can't be for more than {max_nights.with_commas()} nights"
    fail BadInput { line, message }
  }

  if is_block and row.group is none { fail BadInput { line, message: "a block needs a group" } }

  booking = Booking {
    code: row.booking,
    guest,
    hotel,
    group: row.group,
    is_block,
    arrival,
    departure,
    rate,
    booked,
  }

  Lot { booking: Frozen.of(booking), rooms: row.rooms else 1, outcome: :open }
}

// An ending may repeat its booking's details. Other dates would mean that only some of the nights
// end, which the format can't say.
fn agrees_with(row: Row, booking: Booking) -> Bool {
  (row.guest is none or row.guest == booking.guest)
    and (row.hotel is none or row.hotel == booking.hotel)
    and (row.arrival is none or row.arrival?.day_number() == booking.arrival)
    and (row.departure is none or row.departure?.day_number() == booking.departure)
}

// `rooms_in` is how many have checked in, and haven't left.
fn Ending.check_out(self, rooms_in: Int) -> CheckOut {
  code = @row.booking
  if rooms_in == 0 {
    fail BadInput { line: @line, message: "{code} has no rooms checked in" }
  }

  rooms: Int = @row.rooms else rooms_in
  if rooms > rooms_in {
    fail BadInput { line: @line, message: "{code} has only {rooms_in} of its rooms checked in" }
  }

  CheckOut { stamp: @stamp, rooms }
}

data Division { lots: List<Lot>, leavers: List<CheckOut> }

// Divides a booking's rooms among its endings. Any that are left stay open.
fn divide(whole: Lot, endings: [Ending]) -> Division {
  // No room is dropped or counted twice.
  claim if succeeds { result.lots.sum(lot => lot.rooms) == whole.rooms }

  var lots = List<Lot>(), open_rooms: Int = whole.rooms
  var leavers = List<CheckOut>(), rooms_in = 0
  for ending in endings {
    // Each room is either in a lot already, or still open.
    invariant open_rooms >= 0 and lots.sum(lot => lot.rooms) + open_rooms == whole.rooms

    Ending { line, stamp, row, .. } = ending
    if stamp.moment < whole.booking.booked.moment {
      fail BadInput { line, message: "this is dated before {row.booking} was booked" }
    }

    if not agrees_with(row, whole.booking) {
      fail BadInput { line, message: "{row.booking} was booked for another guest, hotel or dates" }
    }

    outcome = ending.outcome else {
      check_out = ending.check_out(rooms_in)
      leavers.push(check_out)
      rooms_in -= check_out.rooms
      continue
    }

    if open_rooms == 0 {
      fail BadInput { line, message: "{row.booking} was already canceled, missed or checked in" }
    }

    rooms: Int = row.rooms else open_rooms
    if rooms > open_rooms {
      fail BadInput { line, message: "{row.booking} has only {open_rooms} of its rooms left" }
    }

    lots.push(Lot { booking: whole.booking, rooms, outcome })
    open_rooms -= rooms
    if outcome is :occupied(_) { rooms_in += rooms }
  }

  if open_rooms > 0 { lots.push(Lot { ..whole, rooms: open_rooms }) }
  Division { lots, leavers }
}

// The events that have been read so far, by the code of their booking.
type Journal {
  booked: Map<Text, Lot> = Map(),
  endings: Map<Text, List<Ending>> = Map(),
  room_nights: Int = 0,
  cents: Int = 0,
}

// Every figure in a report is at most the file's total room nights or its total value, so testing
// those two here means that none can overflow.
fn Journal.add_to_totals(edit self, lot: Lot) -> Bool {
  room_nights = lot.rooms.checked_mul(lot.booking.nights()) else return false
  cents = room_nights.checked_mul(lot.booking.rate.units) else return false
  @room_nights = @room_nights.checked_add(room_nights) else return false
  @cents = @cents.checked_add(cents) else return false
  true
}

fn Journal.add_booking(edit self, take lot: Lot, line: Int) {
  code = lot.booking.code
  if @booked.has(code) { fail BadInput { line, message: "{code} is booked twice" } }
  if not @add_to_totals(lot) {
    fail BadInput { line, message: "the rooms and rates are too large to add up" }
  }

  @booked[code] = lot
}

fn Journal.add(edit self, take row: Row, line: Int) {
  stamp = parse_stamp(row.time)
    else fail BadInput { line, message: "the time must be like 2027-03-01 or 2027-03-01 14:30" }
  outcome: Outcome? = match row.event {
    :book | :block => return @add_booking(new_booking(row, stamp, line), line)
    :cancel => :canceled(stamp)
    :no_show => :no_show(stamp)
    :check_in => :occupied(Visit { checked_in: stamp })
    :check_out => none
  }

  edit endings = @endings.get_or_insert(row.booking, [])
  endings.push(Ending { line, stamp, outcome, row })
}

fn Journal.lots(edit self) -> List<Lot> {
  for code, edit endings in @endings {
    if not @booked.has(code) {
      fail BadInput { line: endings[0].line, message: "no event books \"{code}\"" }
    }

    // Of two endings at the same time, a check-out goes last, and otherwise one that counts its
    // rooms goes before one for all the rest.
    endings.sort_by(
      ending => (
        ending.stamp.moment,
        ending.row.event is :check_out,
        ending.row.rooms is none,
        ending.row.rooms else 0,
        Int(ending.row.event),
        ending.row.time[..],
      )
    )
  }

  var lots = List<Lot>()
  for code, whole in @booked {
    if @endings.get(code) is some(endings) {
      Division { lots: divided, leavers } = divide(whole, endings)
      lots.append(check_outs.apply(divided, leavers))
    } else {
      lots.push(whole)
    }
  }

  lots.sort_by(lot => (lot.booking.booked.moment, lot.booking.code[..]))
  lots
}

// Returns the lots in the order in which they were booked, whatever the order of the rows.
pub fn read_lots(text: Str) -> List<Lot> {
  options = csv.RecordOptions { allow_missing: optional_columns, trim_cells: true }
  var reader = csv.named_reader(text, ','), journal = Journal {}
  reader.rename_columns(name => name.trim().lower_ascii())

  // Otherwise an export that failed and left an empty file would pass for a quiet season.
  for name in csv.column_names<Row>() {
    if not reader.names.has(name) and not optional_columns.has(name) {
      fail BadInput { line: 1, message: "there's no column called {name}" }
    }
  }

  while reader.next() { journal.add(reader.decode<Row>(options), reader.line) }
  journal.lots()
}
