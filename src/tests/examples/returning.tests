// Examples of trips that shift and come back.
import server/scenarios
import /src/main { report_of }
import ../reports { shifts_in }
import ./rows { first_week, five_nights, second_week }

// A is changed to B on January 20, and the next day B is changed to C, for A's dates.
fn there_and_back(rooms: [Int; 3] = [1, 1, 1], ends_a: Str = "cancel") -> Text {
  """
    2027-01-01,book,A,{first_week},{rooms[0]}
    2027-01-20 10:00,{ends_a},A
    2027-01-20 10:05,book,B,{second_week},{rooms[1]}
    2027-01-21 10:00,cancel,B
    2027-01-21 10:05,book,C,{first_week},{rooms[2]}
    """
}

test "a trip comes back room for room" {
  (rooms, expected) = each(
    ([2, 2, 2], "B>C*2"),
    ([2, 1, 2], "B>C"),
    ([1, 2, 1], "B>C"),
    ([2, 2, 1], "B>C"),
    ([1, 3, 2], "B>C*2"),
  )
  expect shifts_in(there_and_back(rooms)) == expected
}

test "a room that comes back leaves the new booking's free room to another trip" {
  other = "2027-01-01,book,Z,ann,LIS,2027-03-20,2027-03-22,100\n2027-01-21 10:30,cancel,Z"
  expect shifts_in("{there_and_back()}\n{other}") == "B>C"
  expect shifts_in("{there_and_back([1, 1, 2])}\n{other}") == "B>C Z>C"
}

test "a trip only comes back if its first booking would have shifted there" {
  expect shifts_in(there_and_back(ends_a: "no_show")) == ""
  other = each(
    "2027-01-01,book,K,ann,LIS,2027-02-27,2027-03-01,100",         // Its stay goes ahead.
    "2027-01-20 10:01,book,K,ann,LIS,2027-03-20,2027-03-22,100",   // It had a nearer booking.
    "2027-01-01,book,Z,{second_week}\n2027-01-18 09:00,cancel,Z",  // B stands in for another.
  )
  expect shifts_in("{there_and_back()}\n{other}") == ""
}

test "the booking in between takes one shifted room, whether that comes back or not" {
  rival = "2027-01-01,book,Z,ann,LIS,2027-03-20,2027-03-22,100"
  expect shifts_in("{there_and_back()}\n{rival}\n2027-01-20 10:04,cancel,Z") == "Z>B"
  expect shifts_in("{there_and_back()}\n{rival}\n2027-01-20 10:30,cancel,Z") == "B>C"

  // B goes on to a nearer booking, so its room isn't needed for A.
  nearer = "2027-01-21 10:01,book,D,ann,LIS,2027-03-25,2027-03-27,100"
  expect shifts_in("{there_and_back()}\n{rival}\n2027-01-20 10:30,cancel,Z\n{nearer}") == "B>D Z>B"
}

test "a trip comes back to a booking that's then left early, and a block comes back too" {
  expect shifts_in("{there_and_back()}\n2027-03-01,check_in,C\n2027-03-02,check_out,C") == "B>C"
  expect shifts_in(there_and_back().replace(",book,", ",block,").replace(",100,1", ",100,1,G"))
    == "B>C"
}

test "a trip doesn't come back to a booking whose rooms are all in use, and a duplicate too" {
  expect shifts_in("""
    2027-01-01,book,A,{first_week},2
    2027-01-20 10:00,cancel,A
    2027-01-20 10:05,book,B,{second_week},2
    2027-01-15 10:00,book,K,ann,LIS,2027-03-03,2027-03-05,90
    2027-01-21 10:00,cancel,B
    2027-01-21 10:05,book,C,{first_week},2
    2027-01-21 12:00,cancel,C
    """)
    == ""
}

test "a trip comes back, though a five-minute duplicate is linked between its first and last" {
  duplicate = each(
    "2027-01-21 11:00,book,X,{first_week}\n2027-01-21 11:05,cancel,X",
    "2027-01-19 11:00,book,X,ann,LIS,2027-03-01,2027-03-04,90\n2027-01-19 11:05,cancel,X",
  )
  expect shifts_in("{there_and_back()}\n{duplicate}") == "B>C"
}

test "a trip doesn't come back by way of a booking that she really held beside it" {
  expect shifts_in("""
    {there_and_back()}
    2027-01-20 15:00,book,X,{first_week}
    2027-01-21 09:00,cancel,X
    """)
    == ""
}

test "a trip that shifts and comes back is one stay, and a second trip is still lost"
    with scenarios {
  rows = """
    2027-01-05 10:00,book,A,ann,{five_nights},120
    2027-02-01 10:00,cancel,A
    2027-02-01 10:05,book,B,ann,LIS,2027-03-08,2027-03-13,110
    2027-02-02 10:00,cancel,B
    2027-02-02 10:05,book,C,ann,{five_nights},120
    2027-01-06 10:00,book,D,bob,{five_nights},100
    2027-01-20 10:00,book,E,bob,LIS,2027-03-08,2027-03-13,100
    2027-02-01 10:00,cancel,D
    2027-02-02 10:00,cancel,E
    2027-02-02 10:05,book,F,bob,{five_nights},100
    """
  expect report_of("bookings --shift 30 --csv", rows) == """
    stay,booking,guest,hotel,arrival,departure,status,verdict,replaced_by,rooms,rate
    A,A,ann,LIS,2027-03-01,2027-03-06,canceled,rebooked,C,1,120.00
    A,B,ann,LIS,2027-03-08,2027-03-13,canceled,shifted,C,1,110.00
    A,C,ann,LIS,2027-03-01,2027-03-06,open,held,,1,120.00
    D,D,bob,LIS,2027-03-01,2027-03-06,canceled,rebooked,F,1,100.00
    D,F,bob,LIS,2027-03-01,2027-03-06,open,held,,1,100.00
    E,E,bob,LIS,2027-03-08,2027-03-13,canceled,lost,,1,100.00
    """
}

test "a trip comes back past a duplicate, but not after it has shifted twice" with scenarios {
  rows = """
    2027-01-01 10:00,book,A,ann,LIS,2027-03-01,2027-03-04,100
    2027-01-20 10:00,cancel,A
    2027-01-20 10:05,book,B,ann,LIS,2027-03-08,2027-03-11,100
    2027-01-21 10:00,cancel,B
    2027-01-21 10:05,book,C,ann,LIS,2027-03-01,2027-03-04,100
    2027-01-21 11:00,book,X,ann,LIS,2027-03-01,2027-03-04,100
    2027-01-21 11:05,cancel,X
    2027-01-02 10:00,book,D,bob,LIS,2027-03-01,2027-03-04,100
    2027-01-20 10:00,cancel,D
    2027-01-20 10:05,book,E,bob,LIS,2027-03-08,2027-03-11,100
    2027-01-21 10:00,cancel,E
    2027-01-21 10:05,book,F,bob,LIS,2027-03-15,2027-03-18,90
    2027-01-22 10:00,cancel,F
    2027-01-22 10:05,book,G,bob,LIS,2027-03-01,2027-03-04,100
    """
  expect report_of("stays --shift 30 --csv", rows) == """
    stay,guest,hotel,arrival,departure,result,bookings,held_nights,lost_nights,lost_revenue,repricing_loss
    A,ann,LIS,2027-03-01,2027-03-04,expected,4,3,0,0.00,0.00
    D,bob,LIS,2027-03-01,2027-03-04,expected,2,3,0,0.00,0.00
    E,bob,LIS,2027-03-15,2027-03-18,canceled,2,0,3,270.00,0.00
    """
}
