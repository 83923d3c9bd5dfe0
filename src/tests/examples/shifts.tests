// Examples of which rooms shift to other dates.
import server/scenarios
import /src/main { report_of, run_tool }
import /src/samples { file_of }
import ../reports { shifts_in }
import ./rows { first_week, second_week, shorter_and_longer }

const canceled_a = "2027-01-01,book,A,{first_week}\n2027-01-20 10:00,cancel,A"

// Returns the shifts when A is canceled at 10:00 on January 20, beside these other events.
fn shifts_beside(others: Str, window: Duration = 1h) -> Text {
  shifts_in("{canceled_a}\n{others}", window)
}

test "the new booking is made within the shift window, before or after" {
  expect shifts_beside("2027-01-20 {each("09:00", "11:00")},book,B,{second_week}") == "A>B"
  expect shifts_beside("2027-01-20 {each("08:59:59", "11:00:01")},book,B,{second_week}") == ""
  expect shifts_beside("2027-01-20 10:00,book,B,{second_week}", 0s) == "A>B"
  expect shifts_beside("2027-01-30 10:00,book,B,{second_week}", 240h) == "A>B"
}

test "the new booking arrives at most so many days before or after" {
  booking = "2027-01-20 10:05,book,B,ann,LIS"
  expect shifts_beside("{booking},{each("2027-01-30,2027-01-31", "2027-03-31,2027-05-01")},9")
    == "A>B"
  expect shifts_beside("{booking},{each("2027-01-29,2027-02-28", "2027-04-01,2027-04-02")},9") == ""
}

test "the new booking outlasts the old one" {
  booked = "2027-01-20 09:30,book,B,{second_week}"
  expect shifts_beside("{booked}\n2027-01-20 09:59,cancel,B") == ""
  expect shifts_beside("{booked}\n2027-01-20 {each("10:00", "10:01")},cancel,B") == "A>B"
}

test "a room that stands in for another on even one night takes no shift" {
  (rooms, expected) = each((1, ""), (2, "A>C"))
  expect shifts_beside("""
    2027-01-02,book,B,ann,LIS,2027-03-10,2027-03-12,100
    2027-01-20 10:05,book,C,{second_week},{rooms}
    2027-01-20 12:00,cancel,B
    """)
    == expected
}

test "a room that has duplicates takes a shift, and they take none" {
  expect shifts_beside("""
    2027-01-02,book,Z,{first_week}
    2027-01-20 10:00,cancel,Z
    2027-01-20 09:30,book,B,{second_week}
    2027-01-20 10:01,book,C,{second_week}
    2027-01-20 10:05,cancel,C
    2027-01-20 10:06,book,D,{second_week}
    2027-01-20 10:10,cancel,D
    """)
    == "A>B"
}

test "a room that's rebooked as a duplicate takes no shift" {
  expect shifts_beside("""
    2027-01-02,book,K,{second_week}
    2027-01-20 10:05,book,B,{second_week}
    2027-01-20 10:10,cancel,B
    2027-01-20 10:12,book,C,{second_week}
    2027-01-20 10:15,cancel,C
    """)
    == ""
}

test "a room whose duplicate replaced a real booking takes no shift" {
  expect shifts_beside("""
    2027-01-02,book,Z,{second_week}
    2027-01-20 10:05,book,B,{second_week}
    2027-01-20 10:10,book,C,{second_week}
    2027-01-20 10:11,cancel,Z
    2027-01-20 10:15,cancel,C
    """)
    == ""
}

test "a room takes a shift though its duplicate's other room replaced a real booking" {
  expect shifts_beside("""
    2027-01-02,book,Z,{second_week}
    2027-01-20 10:05,book,B,{second_week}
    2027-01-30 10:00,cancel,Z
    2027-01-30 10:00,book,C,{second_week},2
    2027-01-31 10:00,cancel,C
    """)
    == "A>B"
}

test "a room takes a shift though its own price drop has a duplicate of it" {
  expect shifts_beside("""
    2027-01-20 10:05,book,B,{second_week}
    2027-01-25 10:00,book,C,ann,LIS,2027-03-08,2027-03-11,90,2
    2027-01-26 10:00,book,D,ann,LIS,2027-03-08,2027-03-11,80
    2027-01-26 10:05,cancel,C
    2027-02-25 10:00,cancel,B
    """)
    == "A>B"
}

test "a room that's rebooked takes a shift, and its replacement takes no other" {
  expect shifts_beside("""
    2027-01-02,book,Z,{first_week}
    2027-01-20 10:00,cancel,Z
    2027-01-20 10:05,book,B,{second_week}
    2027-01-20 10:10,book,C,{second_week}
    2027-01-20 10:11,cancel,B
    """)
    == "A>B"
}

test "a stay that goes ahead shifts a room only to a booking that's back to back with it" {
  kept = "2027-01-02,book,K,ann,LIS,2027-03-04,2027-03-06,100"
  booking = "2027-01-20 10:05,book,B,ann,LIS"
  expect shifts_beside("{booking},{each("2027-02-27,2027-03-01", "2027-03-04,2027-03-05")},9")
    == "A>B"
  expect shifts_beside("{kept}\n{booking},2027-03-06,2027-03-08,9") == "A>B"
  expect shifts_beside("{kept}\n{booking},2027-03-07,2027-03-08,9") == ""
  expect shifts_beside("{kept}\n2027-03-05,no_show,K\n{booking},2027-03-07,2027-03-08,9") == ""
}

test "a booking that's in the stay only by its group takes no shift" {
  expect shifts_in("""
    2027-01-01,block,G,choir,LIS,2027-03-01,2027-03-11,100,1,CHOIR
    2027-01-02,book,A,{first_week},1,CHOIR
    2027-01-20 10:00,cancel,A
    2027-01-20 10:05,book,B,{second_week},2,CHOIR
    2027-02-01,cancel,G
    """)
    == ""
}

test "the least time goes first, then the fewest days, the earlier old and the earlier new" {
  third_week = "ann,LIS,2027-03-15,2027-03-18,100"
  expect shifts_beside(
    "2027-01-20 09:50,book,B,{second_week}\n2027-01-20 10:09,book,C,{third_week}"
  ) == "A>C"
  expect shifts_beside(
    "2027-01-20 09:50,book,B,{third_week}\n2027-01-20 10:10,book,C,{second_week}"
  ) == "A>C"
  expect shifts_beside("""
    2026-12-01,book,Z,{third_week}
    2027-01-20 10:00,cancel,Z
    2027-01-20 10:05,book,B,{second_week}
    """)
    == "Z>B"
  expect shifts_beside(
    "2027-01-20 09:50,book,C,{second_week}\n2027-01-20 10:10,book,B,{second_week}"
  ) == "A>C"
}

test "price drops that are given up within an hour shift together, in either order" {
  (first, last) = each(("A", "B"), ("B", "A"))
  (booked, expected) = each(("08:59", ""), ("09:00", "B>C"), ("11:40", "B>C"), ("11:41", ""))
  expect shifts_in("""
    2027-01-01,book,A,{first_week}
    2027-01-10,book,B,ann,LIS,2027-03-01,2027-03-04,90
    2027-01-20 10:00,cancel,{first}
    2027-01-20 10:40,cancel,{last}
    2027-01-20 {booked},book,C,{second_week}
    """)
    == expected
}

test "a booking that's made among an hour's cancellations is the nearest in time to them" {
  expect shifts_beside("""
    2027-01-10,book,B,ann,LIS,2027-03-01,2027-03-04,90
    2027-01-20 10:15,book,C,{second_week}
    2027-01-20 10:40,cancel,B
    2027-01-20 10:41,book,D,{second_week}
    """)
    == "B>C"
}

const b_leaves_early = "2027-03-08,check_in,B\n2027-03-09,check_out,B"

test "a room that's left early still takes one shift, and none from a booking for its nights" {
  new_trip = "2027-01-20 10:05,book,B,{second_week}\n{b_leaves_early}"
  canceled_c = "2027-01-20 10:06,cancel,C"
  expect shifts_beside("{new_trip}\n2027-01-02,book,C,{first_week}\n{canceled_c}") == "C>B"
  expect shifts_beside("""
    {new_trip}
    2027-01-02,book,C,ann,LIS,2027-03-10,2027-03-11,100,2
    {canceled_c}
    """)
    == ""
}

test "nights that are given back shift only to a booking that's back to back" {
  (dates, expected) = each(("2027-03-11,2027-03-13", "B>C"), ("2027-03-12,2027-03-14", ""))
  expect shifts_in("""
    2027-01-20,book,B,{second_week}
    {b_leaves_early}
    2027-03-09 00:30,book,C,ann,LIS,{dates},100
    """)
    == expected
}

test "nights that are given back don't shift to a room beside them, even by way of a rebooking" {
  rows = """
    2027-01-20,book,A,ann,LIS,2027-03-06,2027-03-08,100,2
    2027-01-20,book,B,{second_week}
    2027-03-08 09:00,check_in,B
    2027-03-08 10:00,check_out,B
    2027-03-08 09:50,book,D,ann,LIS,2027-03-08,2027-03-09,100
    """
  rebooked = "2027-03-08 09:40,book,C,ann,LIS,2027-03-09,2027-03-11,100\n2027-03-08 10:10,cancel,C"
  (others, shift) = each(("", "B>D"), (rebooked, "C>D"))
  expect shifts_in("{rows}\n2027-03-08 10:00,check_in,D\n{others}") == shift
  expect shifts_in("{rows}\n2027-03-08 09:59,check_in,D\n{others}") == ""
}

test "a trip that's booked again for other dates is shifted" with scenarios {
  rows = """
    2027-01-05 10:00,book,A1,ann,LIS,2027-03-01,2027-03-04,120
    2027-01-20 10:00,cancel,A1
    2027-01-20 10:05,book,A2,ann,LIS,2027-03-08,2027-03-11,110
    2027-01-06 10:00,book,B1,bob,LIS,2027-03-31,2027-04-02,100
    2027-01-20 09:00,book,B2,bob,LIS,2027-03-01,2027-03-03,100
    2027-01-20 10:00,cancel,B1
    2027-01-07 10:00,book,C1,cy,LIS,2027-03-01,2027-03-03,100
    2027-01-20 10:00,cancel,C1
    2027-01-20 10:06,book,C2,cy,LIS,2027-04-01,2027-04-03,100
    2027-01-08 10:00,book,D1,dee,LIS,2027-03-01,2027-03-03,100
    2027-01-20 10:00,cancel,D1
    2027-01-20 11:01,book,D2,dee,LIS,2027-03-08,2027-03-10,100
    2027-01-09 10:00,book,E1,eve,LIS,2027-03-01,2027-03-03,100
    2027-01-20 10:00,cancel,E1
    2027-01-20 10:07,book,E2,eve,OPO,2027-03-08,2027-03-10,100
    2027-01-10 10:00,book,F1,fay,LIS,2027-03-01,2027-03-03,100
    2027-03-02 06:00,no_show,F1
    2027-03-02 06:30,book,F2,fay,LIS,2027-03-08,2027-03-10,100
    """
  expect report_of("bookings --shift 30 --csv", rows) == """
    stay,booking,guest,hotel,arrival,departure,status,verdict,replaced_by,rooms,rate
    A1,A1,ann,LIS,2027-03-01,2027-03-04,canceled,shifted,A2,1,120.00
    A1,A2,ann,LIS,2027-03-08,2027-03-11,open,held,,1,110.00
    B1,B1,bob,LIS,2027-03-31,2027-04-02,canceled,shifted,B2,1,100.00
    B1,B2,bob,LIS,2027-03-01,2027-03-03,open,held,,1,100.00
    C1,C1,cy,LIS,2027-03-01,2027-03-03,canceled,lost,,1,100.00
    D1,D1,dee,LIS,2027-03-01,2027-03-03,canceled,lost,,1,100.00
    E1,E1,eve,LIS,2027-03-01,2027-03-03,canceled,lost,,1,100.00
    F1,F1,fay,LIS,2027-03-01,2027-03-03,no-show,lost,,1,100.00
    C2,C2,cy,LIS,2027-04-01,2027-04-03,open,held,,1,100.00
    E2,E2,eve,OPO,2027-03-08,2027-03-10,open,held,,1,100.00
    D2,D2,dee,LIS,2027-03-08,2027-03-10,open,held,,1,100.00
    F2,F2,fay,LIS,2027-03-08,2027-03-10,open,held,,1,100.00
    """
}

test "a shifted room's stay is the new booking's, whose nights start at their own rate"
    with scenarios {
  rows = """
    2027-01-05 10:00,book,A1,ann,LIS,2027-03-01,2027-03-04,120
    2027-01-12 10:00,book,A2,ann,LIS,2027-03-01,2027-03-04,100
    2027-01-25 10:00,book,A3,ann,LIS,2027-03-08,2027-03-11,150
    2027-01-25 10:50,cancel,A1
    2027-01-25 11:30,cancel,A2
    2027-02-05 10:00,book,A4,ann,LIS,2027-03-08,2027-03-11,140
    2027-02-05 10:05,cancel,A3
    2027-01-06 10:00,book,B1,bob,LIS,2027-03-01,2027-03-04,100
    2027-01-20 10:00,cancel,B1
    2027-01-20 10:05,book,B2,bob,LIS,2027-03-08,2027-03-10,90
    2027-02-20 10:00,cancel,B2
    2027-01-07 10:00,book,C1,cy,LIS,2027-03-01,2027-03-03,100
    2027-01-08 10:00,book,C2,cy,LIS,2027-03-08,2027-03-10,100
    2027-01-20 10:00,cancel,C1
    2027-01-20 10:05,book,C3,cy,LIS,2027-03-08,2027-03-10,95
    2027-01-20 10:30,cancel,C2
    2027-01-09 10:00,book,D1,dee,LIS,2027-03-01,2027-03-03,100,2
    2027-01-21 10:00,cancel,D1,,,,,,1
    2027-01-21 10:05,book,D2,dee,LIS,2027-03-08,2027-03-10,100
    2027-01-10 10:00,book,E1,eve,LIS,2027-03-01,2027-03-03,100
    2027-01-22 10:00,cancel,E1
    2027-01-22 10:05,book,E2,eve,LIS,2027-03-03,2027-03-05,100
    """
  expect report_of("stays --shift 30 --csv", rows) == """
    stay,guest,hotel,arrival,departure,result,bookings,held_nights,lost_nights,lost_revenue,repricing_loss
    A1,ann,LIS,2027-03-08,2027-03-11,expected,4,3,0,0.00,30.00
    B1,bob,LIS,2027-03-08,2027-03-10,canceled,2,0,2,180.00,0.00
    C1,cy,LIS,2027-03-01,2027-03-03,canceled,1,0,2,200.00,0.00
    C2,cy,LIS,2027-03-08,2027-03-10,expected,2,2,0,0.00,10.00
    D1,dee,LIS,2027-03-01,2027-03-03,expected,1,2,2,200.00,0.00
    E1,eve,LIS,2027-03-03,2027-03-05,expected,2,2,0,0.00,0.00
    D2,dee,LIS,2027-03-08,2027-03-10,expected,1,2,0,0.00,0.00
    """
}

test "a shifted room is lost on none of its nights" with scenarios {
  expect report_of("nights --shift 7 --csv", shorter_and_longer) == """
    hotel,night,added,removed,held,lost,lost_revenue,repricing_loss
    LIS,2027-03-01,3,3,0,1,100.00,0.00
    LIS,2027-03-02,2,2,0,1,80.00,0.00
    LIS,2027-03-03,1,1,0,0,0.00,0.00
    LIS,2027-03-04,1,0,1,0,0.00,0.00
    LIS,2027-03-05,2,0,2,0,0.00,0.00
    """
}

test "shifts go room for room, and a trip can shift again" with scenarios {
  rows = """
    2027-01-05 10:00,book,A1,ann,LIS,2027-03-01,2027-03-04,120
    2027-01-20 10:00,cancel,A1
    2027-01-20 10:05,book,A2,ann,LIS,2027-03-08,2027-03-11,110
    2027-01-20 10:30,cancel,A2
    2027-01-20 10:32,book,A3,ann,LIS,2027-03-15,2027-03-17,130
    2027-01-06 10:00,book,B1,bob,LIS,2027-03-10,2027-03-12,100,3
    2027-01-21 10:00,cancel,B1
    2027-01-21 10:05,book,B2,bob,LIS,2027-03-03,2027-03-07,90,2
    2027-01-07 10:00,block,K1,org,OPO,2027-03-01,2027-03-03,80,10,CHOIR
    2027-01-22 10:00,cancel,K1
    2027-01-22 10:01,book,X,org,OPO,2027-03-08,2027-03-10,80
    2027-01-22 10:02,block,Y,org,OPO,2027-03-15,2027-03-17,80,10,BAND
    2027-01-22 10:20,block,K2,org,OPO,2027-03-22,2027-03-24,85,8,CHOIR
    2027-01-08 10:00,book,C1,cy,LIS,2027-03-01,2027-03-03,100
    2027-01-23 10:00,book,C2,cy,LIS,2027-03-08,2027-03-10,100
    2027-01-23 10:01,book,C3,cy,LIS,2027-03-08,2027-03-10,100
    2027-01-23 10:02,cancel,C1
    2027-01-23 10:10,cancel,C3
    """
  expect report_of("shifts --shift 30 --csv", rows) == """
    stay,booking,replaced_by,guest,hotel,arrival,departure,new_arrival,new_departure,days,rooms,value,new_value
    A1,A1,A2,ann,LIS,2027-03-01,2027-03-04,2027-03-08,2027-03-11,7,1,360.00,330.00
    A1,A2,A3,ann,LIS,2027-03-08,2027-03-11,2027-03-15,2027-03-17,7,1,330.00,260.00
    B1,B1,B2,bob,LIS,2027-03-10,2027-03-12,2027-03-03,2027-03-07,-7,2,400.00,720.00
    K1,K1,K2,org,OPO,2027-03-01,2027-03-03,2027-03-22,2027-03-24,21,8,1280.00,1360.00
    C1,C1,C2,cy,LIS,2027-03-01,2027-03-03,2027-03-08,2027-03-10,7,1,200.00,200.00
    """
}

test "a trip shifts to a booking as it was made, though that's then left early" with scenarios {
  input = file_of("""
    2027-01-01,book,A,ann,LIS,2027-03-01,2027-03-04,100
    2027-01-09,cancel,A
    2027-01-09,book,B,ann,LIS,2027-03-08,2027-03-11,90
    2027-03-08,check_in,B
    2027-03-09,check_out,B
    """)
  expect run_tool("shifts - --shift 7 --csv", input: input).stdout.lines()[1..]
    == ["A,A,B,ann,LIS,2027-03-01,2027-03-04,2027-03-08,2027-03-11,7,1,300.00,270.00"]
  summary_lines = run_tool("summary - --shift 7", input: input).stdout.lines()
  expect summary_lines.has("Shifted to other dates                     3  300.00")
  expect summary_lines.has("Lost from stays that went ahead            2  180.00")
}
