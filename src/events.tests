import ./samples { day, lots_of }

const two_rooms = "2027-01-05 10:00,book,A,ann,LIS,2027-03-01,2027-03-04,99.50,2"

fn outcomes(rows: Str) -> List<Text> {
  lots_of(rows).map(lot => match lot.outcome {
    :open => "{lot.booking.code} {lot.rooms} open"
    :occupied(_) => "{lot.booking.code} {lot.rooms} occupied"
    :canceled(_) => "{lot.booking.code} {lot.rooms} canceled"
    :no_show(_) => "{lot.booking.code} {lot.rooms} no-show"
    :left_early(_) => "{lot.booking.code} {lot.rooms} left early"
  })
}

// Returns what's wrong with a row that follows `two_rooms`.
fn refusal(rows: Str) -> Text {
  _ = lots_of("{two_rooms}\n{rows}") catch BadInput(e) { return "{e.line}: {e.message}" }
  "accepted"
}

test "columns are found by name, and rooms and group are optional" {
  lots = read_lots("""
    Event, Booking,time,hotel,guest,rate,arrival,departure,channel
    book, A ,2027-01-05,LIS,ann,99.5,2027-03-01,2027-03-04,web
    """)
  expect lots.size == 1 and lots[0].rooms == 1 and lots[0].outcome is :open
  expect lots[0].booking.value == Booking {
    code: "A",
    guest: "ann",
    hotel: "LIS",
    group: none,
    is_block: false,
    arrival: day("2027-03-01"),
    departure: day("2027-03-04"),
    rate: 99.50,
    booked: parse_stamp("2027-01-05 00:00") else panic("that's a time"),
  }
}

test "a booking is divided among its endings, in order of time" {
  expect outcomes("""
    2027-03-02,no_show,A
    2027-03-01,check_in,A,,,,,,5
    2027-02-01,cancel,A,ann,LIS,2027-03-01,2027-03-04,90,3
    2027-01-06,book,A,ann,LIS,2027-03-01,2027-03-04,90,10
    2027-01-07,cancel,B,,,,,,1
    2027-01-05,book,B,bob,LIS,2027-03-01,2027-03-04,90,3
    """)
    == ["B 1 canceled", "B 2 open", "A 3 canceled", "A 5 occupied", "A 2 no-show"]
}

test "at the same time, an ending for all the rest comes last" {
  expect outcomes("{two_rooms}\n2027-03-01,check_in,A\n2027-03-01,no_show,A,,,,,,1")
    == ["A 1 no-show", "A 1 occupied"]
}

test "an offset moves the moment, but not the day" {
  late = parse_stamp("2027-01-05T23:30:00-08:00") else panic("that's a time")
  expect late.day == day("2027-01-05")
  expect late.moment == parse_stamp("2027-01-06T07:30")?.moment
  expect parse_stamp(each("", "2027-02-30", "2027-01-05 ", "2027-01-05x10:00", "2027-01-0é"))
    is none
}

test "a booking that lacks something is refused" {
  expect refusal("2027-01-05,book,,b,L,2027-03-01,2027-03-02,9") == "3: a booking needs a code"
  expect refusal("2027-01-05,book,B,,L,2027-03-01,2027-03-02,9") == "3: a booking needs a guest"
  expect refusal("2027-01-05,book,B,b,,2027-03-01,2027-03-02,9") == "3: a booking needs a hotel"
  expect refusal("2027-01-05,book,B,b,L,,2027-03-02,9") == "3: a booking needs an arrival date"
  expect refusal("2027-01-05,book,B,b,L,2027-03-01,,9") == "3: a booking needs a departure date"
  expect refusal("2027-01-05,book,B,b,L,2027-03-01,2027-03-02") == "3: a booking needs a rate"
  expect refusal("2027-01-05,block,B,b,L,2027-03-01,2027-03-02,9") == "3: a block needs a group"
  expect refusal("2027-01-05,book,B,b,L,2027-03-01,2027-03-01,9")
    == "3: a booking needs a departure after its arrival"
  expect refusal("soon,cancel,A") == "3: the time must be like 2027-03-01 or 2027-03-01 14:30"
}

test "events that contradict each other are refused" {
  expect refusal(two_rooms) == "3: A is booked twice"
  expect refusal("2027-01-06,cancel,B") == "3: no event books \"B\""
  expect refusal("2027-01-04,cancel,A") == "3: this is dated before A was booked"
  expect refusal("2027-01-06,cancel,A,,,,,,3") == "3: A has only 2 of its rooms left"
  expect refusal("2027-03-02,cancel,A\n2027-03-01,check_in,A")
    == "3: A was already canceled, missed or checked in"
  expect refusal("2027-01-06,cancel,A,{each("bob", ",OPO", ",,2027-03-02", ",,,2027-03-03")}")
    == "3: A was booked for another guest, hotel or dates"
}

test "numbers that are out of range are refused" {
  start = "2027-01-05,book,B,b,L,2027-03-01,2027-03-02"
  expect lots_of("{start},{each("-1,1", "1.005,1", "9,0", "9,1.5")}") fails csv.RecordError { .. }
  expect refusal(
    "{start},{each("0,9223372036854775807", "92233720368547758.07", "90000000000000000,2")}"
  ) == "3: the rooms and rates are too large to add up"
}

test "a placeholder departure is refused" {
  expect refusal("2027-01-05,book,B,b,L,2027-03-01,9999-12-31,100\n2027-01-06,cancel,B")
    == "3: a booking can't be for more than 1,000 nights"
}

test "a booking or block is accepted just if it has 1 to 1,000 nights" (
  arrival: u16,
  nights: u16,
  is_block: Bool,
) {
  event = if is_block { "block" } else { "book" }
  length = each(Int(nights), 1000, 1001)
  dates = [Int(arrival), arrival + length].map(day => "{time.Date.from_day_number(day)}")
  expect refusal("2027-01-05,{event},B,b,L,{dates.join(",")},9,1,G") == match length {
    0 => "3: a booking needs a departure after its arrival"
    1..=1000 => "accepted"
    else => "3: a booking can't be for more than 1,000 nights"
  }
}

test "a check-out needs rooms that have checked in by then, and haven't left" {
  one_in = "2027-03-01 15:00,check_in,A,,,,,,1"
  none_in = "A has no rooms checked in"
  expect refusal("2027-03-04,check_out,A") == "3: {none_in}"
  expect refusal("2027-03-01 14:59,check_out,A\n{one_in}") == "3: {none_in}"
  expect refusal("2027-03-01,{each("cancel", "no_show")},A\n2027-03-04,check_out,A")
    == "4: {none_in}"
  expect refusal("{one_in}\n2027-03-04,check_out,A\n2027-03-05,check_out,A") == "5: {none_in}"
  expect refusal("{one_in}\n2027-03-04,check_out,A,,,,,,2")
    == "4: A has only 1 of its rooms checked in"
  expect refusal("{one_in}\n2027-03-02,check_out,A\n2027-03-03,check_in,A\n2027-03-04,check_out,A")
    == "accepted"
}

test "a check-out counts the rooms that check in at the same moment" {
  expect refusal("2027-03-01,check_out,A,,,,,,{each("", "1", "2")}\n2027-03-01,check_in,A")
    == "accepted"
}

test "a check-out is checked against its booking, and frees no room to be canceled" {
  expect refusal("2027-03-04,check_out,B") == "3: no event books \"B\""
  expect refusal("2027-03-01,check_in,A\n2027-03-02,check_out,A,,,,2027-03-02")
    == "4: A was booked for another guest, hotel or dates"
  expect refusal("2027-03-01,check_in,A\n2027-03-02,check_out,A\n2027-03-03,cancel,A")
    == "5: A was already canceled, missed or checked in"
}
