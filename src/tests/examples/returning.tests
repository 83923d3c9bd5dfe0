// Examples of trips that shift and come back.
import ../reports { shifts_in }
import ./rows { first_week, second_week }

// A is changed to B on January 20, and the next day B is changed to C, for A's dates.
fn there_and_back(rooms: [Int; 3] = [1, 1, 1], ends_a: Str = "cancel") -> Text {
  """
    2027-01-01,book,A,{first_week},{rooms[0]}
    2027-01-20 10:00,{ends_a},A
    2027-01-20 10:05,book,B,{second_week},{rooms[1]}
    2027-01-21 10:00,cancel,B
    2027-01-21 10:05,book,C,{first_week},{rooms[2]}
    """
}

test "a trip comes back room for room" {
  (rooms, expected) = each(
    ([2, 2, 2], "B>C*2"),
    ([2, 1, 2], "B>C"),
    ([1, 2, 1], "B>C"),
    ([2, 2, 1], "B>C"),
    ([1, 3, 2], "B>C*2"),
  )
  expect shifts_in(there_and_back(rooms)) == expected
}

test "a room that comes back leaves the new booking's free room to another trip" {
  other = "2027-01-01,book,Z,ann,LIS,2027-03-20,2027-03-22,100\n2027-01-21 10:30,cancel,Z"
  expect shifts_in("{there_and_back()}\n{other}") == "B>C"
  expect shifts_in("{there_and_back([1, 1, 2])}\n{other}") == "B>C Z>C"
}

test "a trip only comes back if its first booking would have shifted there" {
  expect shifts_in(there_and_back(ends_a: "no_show")) == ""
  other = each(
    "2027-01-01,book,K,ann,LIS,2027-02-27,2027-03-01,100",         // Its stay goes ahead.
    "2027-01-20 10:01,book,K,ann,LIS,2027-03-20,2027-03-22,100",   // It had a nearer booking.
    "2027-01-01,book,Z,{second_week}\n2027-01-18 09:00,cancel,Z",  // B stands in for another.
  )
  expect shifts_in("{there_and_back()}\n{other}") == ""
}

test "the booking in between takes one shifted room, whether that comes back or not" {
  rival = "2027-01-01,book,Z,ann,LIS,2027-03-20,2027-03-22,100"
  expect shifts_in("{there_and_back()}\n{rival}\n2027-01-20 10:04,cancel,Z") == "Z>B"
  expect shifts_in("{there_and_back()}\n{rival}\n2027-01-20 10:30,cancel,Z") == "B>C"

  // B goes on to a nearer booking, so its room isn't needed for A.
  nearer = "2027-01-21 10:01,book,D,ann,LIS,2027-03-25,2027-03-27,100"
  expect shifts_in("{there_and_back()}\n{rival}\n2027-01-20 10:30,cancel,Z\n{nearer}") == "B>D Z>B"
}

test "a trip comes back to a booking that's then left early, and a block comes back too" {
  expect shifts_in("{there_and_back()}\n2027-03-01,check_in,C\n2027-03-02,check_out,C") == "B>C"
  expect shifts_in(there_and_back().replace(",book,", ",block,").replace(",100,1", ",100,1,G"))
    == "B>C"
}

test "a trip doesn't come back to a booking whose rooms are all in use, and a duplicate too" {
  expect shifts_in("""
    2027-01-01,book,A,{first_week},2
    2027-01-20 10:00,cancel,A
    2027-01-20 10:05,book,B,{second_week},2
    2027-01-15 10:00,book,K,ann,LIS,2027-03-03,2027-03-05,90
    2027-01-21 10:00,cancel,B
    2027-01-21 10:05,book,C,{first_week},2
    2027-01-21 12:00,cancel,C
    """)
    == ""
}

test "a trip comes back, though a five-minute duplicate is linked between its first and last" {
  duplicate = each(
    "2027-01-21 11:00,book,X,{first_week}\n2027-01-21 11:05,cancel,X",
    "2027-01-19 11:00,book,X,ann,LIS,2027-03-01,2027-03-04,90\n2027-01-19 11:05,cancel,X",
  )
  expect shifts_in("{there_and_back()}\n{duplicate}") == "B>C"
}

test "a trip doesn't come back by way of a booking that she really held beside it" {
  expect shifts_in("""
    {there_and_back()}
    2027-01-20 15:00,book,X,{first_week}
    2027-01-21 09:00,cancel,X
    """)
    == ""
}
