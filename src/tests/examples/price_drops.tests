// Examples of guests who follow the price down.
import server/scenarios
import /src/main { report_of }
import ../reports { links_in }
import ./rows { a_at_deadline, booked_a, five_nights, links_beside, march }

test "a later, cheaper booking at the hotel replaces one that was kept for weeks" {
  expect links_beside("2027-01-10,book,B,ann,{march},99.99") == "A>B"
  expect links_beside("2027-01-10,book,B,ann,OPO,2027-03-01,2027-03-04,80") == ""
  expect links_beside("2027-01-01 09:05,book,B,ann,{march},80") == ""
  expect links_beside("2027-02-10,book,B,ann,{march},80") == ""
  expect links_in("{booked_a}\n2027-01-10,book,B,ann,{march},80\n2027-03-02,no_show,A") == "A>B"
}

test "a price drop is made over an hour after the first booking" {
  expect links_beside("2027-01-01 10:00,book,B,ann,{march},80") == ""
  expect links_beside("2027-01-01 10:01,book,B,ann,{march},80") == "A>B"
}

const fell_to_90 = "{booked_a}\n2027-01-10,book,B,ann,{march},90"

test "a price drop that's canceled up to an hour before the first booking replaces it" {
  canceled = "{fell_to_90}\n2027-02-25 10:00,cancel,B"
  expect links_in("{canceled}\n2027-02-25 11:00,cancel,A") == "A>B"
  expect links_in("{canceled}\n2027-02-25 11:01,cancel,A") == ""

  // A third booking that's canceled in between doesn't stretch the hour.
  expect links_in("""
    {canceled}
    2027-02-25 11:01,cancel,A
    2026-12-01,book,Z,ann,{march},120
    2027-02-25 10:30,cancel,Z
    """)
    == "Z>A"

  // Nor does one for other nights, which is canceled in a sitting with the drop.
  expect links_in("""
    2027-01-01,book,A,ann,LIS,2027-03-01,2027-03-02,100
    2027-01-02,book,Z,ann,LIS,2027-03-02,2027-03-04,100
    2027-01-10,book,B,ann,{march},90
    2027-02-25 10:00,cancel,B
    2027-02-25 10:30,cancel,Z
    2027-02-25 11:01,cancel,A
    """)
    == "Z>B"
}

test "a fresh price drop that's canceled with the first booking isn't its duplicate" {
  expect links_in("""
    {fell_to_90}
    2027-01-11 10:00,cancel,B
    2027-01-11 10:02,cancel,A
    """)
    == "A>B"
}

test "the window counts from any of an hour's cancellations" {
  (first, second) = each(("A", "B"), ("B", "A"))
  last = each("10:30", "11:00")
  expect links_in("""
    {fell_to_90}
    2027-02-20 10:00,cancel,{first}
    2027-02-20 {last},cancel,{second}
    {each("2027-02-17 10:00", "2027-02-23 {last}")},book,C,ann,{march},130
    """)
    == "A>B B>C"
}

// Returns the links when A is kept until its deadline, and B, a price drop, goes a month earlier.
fn links_after_drop(rest: Str, rooms: Int = 1) -> Text {
  links_in("""
    {booked_a},{rooms}
    2027-02-25 11:00,cancel,A
    2027-01-10,book,B,ann,{march},90,{rooms}
    2027-01-25,cancel,B
    {rest}
    """)
}

test "an early price drop replaces the first booking if whatever finally replaced it lasts" {
  booked_c = "2027-01-26,book,C,ann,{each("LIS", "OPO")},2027-03-01,2027-03-04,130"
  expect links_after_drop(booked_c) == "A>B B>C"
  expect links_after_drop("{booked_c}\n2027-02-25 10:00,cancel,C") == "A>B B>C"
  expect links_after_drop("{booked_c}\n2027-02-25 09:59,cancel,C") == "B>C"
  expect links_after_drop("{booked_c}\n2027-02-10,cancel,C\n2027-02-10,book,D,ann,{march},140")
    == "A>B B>C C>D"
}

test "a price drop that lasts by itself replaces the first booking, however its replacement ends" {
  expect links_in("""
    {a_at_deadline}
    2027-01-10,book,B,ann,{march},90
    2027-02-25 10:00,cancel,B
    2027-01-20,book,C,ann,{march},85
    2027-02-25 09:00,cancel,C
    """)
    == "A>B B>C"
}

test "an early price drop for other dates is followed before the booking that it led to" {
  expect links_in("""
    {a_at_deadline}
    2027-01-10,book,B,ann,LIS,2027-02-28,2027-03-02,90
    2027-01-10 00:05,cancel,B
    2027-01-10 02:00,book,C,ann,{march},80
    """)
    == "A>B B>C"
}

test "only the rooms that last replace the first booking's" {
  booked_c = "2027-01-25,book,C,ann,{march},130"
  expect links_after_drop(booked_c, rooms: 2) == "A>B B>C"
  expect links_after_drop("{booked_c},2", rooms: 2) == "A>B*2 B>C*2"
  expect links_after_drop("{booked_c},2\n2027-02-01,cancel,C,,,,,,1", rooms: 2) == "A>B B>C B>C"
}

test "a price drop's rooms carry the first booking on through a booking for each" {
  expect links_after_drop(
    "2027-01-25,book,C,ann,{march},130\n2027-01-26,book,D,ann,{march},130",
    rooms: 2,
  ) == "A>B*2 B>C B>D"
}

test "a room that goes on as back-to-back bookings lasts as long as the last of them" {
  expect links_after_drop("""
    2027-01-25,book,C,ann,LIS,2027-03-01,2027-03-02,130
    2027-01-25,book,D,ann,LIS,2027-03-02,2027-03-04,130
    2027-02-05,cancel,{each("C", "D")}
    """)
    == "A>B B>C B>D"
}

test "a room that goes on as two back-to-back bookings is one room" {
  expect links_after_drop(
    """
      2027-01-25,book,C,ann,LIS,2027-03-01,2027-03-02,130
      2027-01-25,book,D,ann,LIS,2027-03-02,2027-03-04,130
      """,
    rooms: 2,
  ) == "A>B B>C B>D"
}

test "one lasting room doesn't carry on two first bookings through two drops" {
  expect links_in("""
    {booked_a},2
    2027-02-25,cancel,A
    2027-01-10,book,B1,ann,{march},90
    2027-01-10,book,B2,ann,{march},90
    2027-01-20,cancel,B1
    2027-01-20,cancel,B2
    2027-01-20,book,C,ann,{march},130,2
    2027-02-01,cancel,C
    2027-02-01,book,D,ann,{march},140
    """)
    == "A>B2 B1>C B2>C C>D"
}

test "a price drop that nothing replaced, or that was only a duplicate, carries nothing on" {
  expect links_after_drop("2027-01-29,book,C,ann,{march},130") == ""
  day_old = "{a_at_deadline}\n2027-01-10,book,B,ann,{march},90\n2027-01-11,cancel,B"
  expect links_in(day_old) == "B>A"
  expect links_in("{day_old}\n2027-01-09,book,Z,ann,{march},100") == "B>Z"
  expect links_in("{day_old}\n2027-01-09,book,Z,ann,{march},95") == "A>Z B>A"
}

test "a day-old price drop's spare room is still a duplicate" {
  expect links_in("""
    {a_at_deadline}
    2027-01-10,book,B,ann,{march},90,2
    2027-01-11,cancel,B
    2027-01-11,book,C,ann,{march},80
    """)
    == "A>B B>A B>C"
}

test "the next one down is preferred to a later booking with a room to spare" {
  expect links_in("""
    {fell_to_90}
    2027-01-20,book,C,ann,{march},80,2
    2027-02-20 10:00,cancel,A
    {each("2027-01-20", "2027-02-20 09:58", "2027-02-20 10:02", "2027-02-25")},cancel,B
    """)
    == "A>B B>C"
}

test "the next one down is the dearest drop that was replaced, and not one that's just kept" {
  rebooked_c =
    "2027-01-20,book,C,ann,{march},80\n2027-01-30,cancel,C\n2027-01-30,book,E,ann,{march},130"
  expect links_in("{a_at_deadline}\n{rebooked_c}\n2027-01-10,book,B,ann,{march},90") == "A>C C>E"
  expect links_in("""
    {a_at_deadline}
    {rebooked_c}
    2027-01-10,book,B,ann,{march},90
    2027-01-12,cancel,B
    2027-01-12,book,D,ann,{march},130
    """)
    == "A>B B>D C>E"
}

test "the next one down isn't preferred if it shares fewer nights" {
  expect links_beside("""
    2027-01-10,book,B,ann,LIS,2027-03-02,2027-03-04,90
    2027-02-01 15:00,cancel,B
    2027-02-01 11:00,book,C,ann,{march},130,2
    """)
    == "A>C B>C"
}

test "the next one down isn't taken from the room that it was booked for" {
  expect links_in("""
    {booked_a},2
    2027-01-10,book,B,ann,{march},90
    2027-01-10 00:05,cancel,A,,,,,,1
    2027-02-01,book,C,ann,{march},80,2
    2027-02-01 00:05,cancel,B
    {each("2027-02-01 00:03", "2027-02-01 00:07", "2027-02-25")},cancel,A
    """)
    == "A>B A>C B>C"
}

test "the next one down isn't taken from its duplicate" {
  expect links_in("""
    {fell_to_90}
    2027-01-10 00:01,book,C,ann,{march},80
    2027-01-10 00:06,cancel,A
    2027-01-10 00:06,cancel,C
    2027-01-10 03:00,book,D,ann,{march},70
    2027-02-25,cancel,B
    """)
    == "A>C B>D C>B"
}

test "a price drop doesn't take the room of a closer match" {
  expect links_after_drop("""
    2026-12-20,book,X,ann,LIS,2027-03-03,2027-03-06,85
    2027-01-24,cancel,X
    2027-01-25,book,C,ann,LIS,2027-03-03,2027-03-06,130
    """)
    == "X>C"
}

test "a price drop that gives way to another room no longer carries the first booking on" {
  rows = """
    2027-01-01,book,X,ann,{march},70
    2027-01-22,cancel,X
    2027-01-24,book,C,ann,{march},130
    2027-01-27,book,D,ann,{march},130
    """
  expect links_after_drop(rows) == "A>B B>D X>C"
  expect links_after_drop("{rows}\n2027-02-05,cancel,D") == "B>D X>C"
}

test "a price drop replaces an older booking that is canceled two minutes after it" with scenarios {
  rows = """
    2027-01-01 09:00,book,A,ann,{march},120
    2027-01-10 09:00,book,B,ann,{march},100
    2027-01-25 09:00,book,C,ann,{march},90
    2027-02-25 10:00,cancel,B
    2027-02-25 10:02,cancel,A
    2027-03-01 15:00,check_in,C
    """
  expect report_of("stays --csv", rows) == """
    stay,guest,hotel,arrival,departure,result,bookings,held_nights,lost_nights,lost_revenue,repricing_loss
    A,ann,LIS,2027-03-01,2027-03-04,stayed,3,3,0,0.00,90.00
    """
}

test "each booking is shown as replaced by the next one down" with scenarios {
  rows = """
    2027-01-01 09:00,book,A,ann,{march},120
    2027-01-10 09:00,book,B,ann,{march},100
    2027-01-25 09:00,book,C,ann,{march},90
    2027-02-05 09:00,book,D,ann,{march},85
    2027-02-25 10:00,cancel,C
    2027-02-25 10:02,cancel,A
    2027-02-25 10:04,cancel,B
    2027-03-01 15:00,check_in,D
    """
  expect report_of("bookings --csv", rows) == """
    stay,booking,guest,hotel,arrival,departure,status,verdict,replaced_by,rooms,rate
    A,A,ann,LIS,2027-03-01,2027-03-04,canceled,rebooked,B,1,120.00
    A,B,ann,LIS,2027-03-01,2027-03-04,canceled,rebooked,C,1,100.00
    A,C,ann,LIS,2027-03-01,2027-03-04,canceled,rebooked,D,1,90.00
    A,D,ann,LIS,2027-03-01,2027-03-04,occupied,held,,1,85.00
    """
}

test "a room that follows the price down is wanted once" with scenarios {
  rows = """
    2027-01-01 09:00,book,A,ann,{march},120
    2027-01-10 09:00,book,B,ann,{march},100
    2027-01-25 09:00,book,C,ann,{march},90
    2027-01-25 09:05,cancel,B
    2027-02-25 10:00,cancel,A
    2027-03-01 15:00,check_in,C
    """
  expect report_of("pace --night 2027-03-01 --csv", rows) == """
    hotel,night,date,days_before,added,removed,on_books,wanted
    LIS,2027-03-01,2027-01-01,59,1,0,1,1
    LIS,2027-03-01,2027-01-10,50,1,0,2,1
    LIS,2027-03-01,2027-01-25,35,1,1,2,1
    LIS,2027-03-01,2027-02-25,4,0,1,1,1
    """
}

test "a missed booking is repriced if its price drop was replaced long before" with scenarios {
  rows = """
    2027-01-01 09:00,book,A,ann,{march},120
    2027-01-10 09:00,book,B,ann,{march},100
    2027-01-25 09:00,book,C,ann,{march},90
    2027-01-25 09:05,cancel,B
    2027-03-01 15:00,check_in,C
    2027-03-02 06:00,no_show,A
    """
  expect report_of("nights --csv", rows) == """
    hotel,night,added,removed,held,lost,lost_revenue,repricing_loss
    LIS,2027-03-01,3,2,1,0,0.00,30.00
    LIS,2027-03-02,3,2,1,0,0.00,30.00
    LIS,2027-03-03,3,2,1,0,0.00,30.00
    """
}

test "a trip that's called off within an hour is one cancellation" with scenarios {
  rows = """
    2027-01-01 09:00,book,A,ann,{march},120
    2027-01-10 09:00,book,B,ann,{march},100
    2027-02-25 10:00,cancel,B
    2027-02-25 11:00,cancel,A
    2027-01-02 09:00,book,X,bob,{march},120
    2027-01-11 09:00,book,Y,bob,{march},100
    2027-02-25 10:00,cancel,Y
    2027-02-25 11:01,cancel,X
    """
  expect report_of("stays --csv", rows) == """
    stay,guest,hotel,arrival,departure,result,bookings,held_nights,lost_nights,lost_revenue,repricing_loss
    A,ann,LIS,2027-03-01,2027-03-04,canceled,2,0,3,300.00,0.00
    X,bob,LIS,2027-03-01,2027-03-04,canceled,1,0,3,360.00,0.00
    Y,bob,LIS,2027-03-01,2027-03-04,canceled,1,0,3,300.00,0.00
    """
}

test "a trip that's called off is lost at its last rate" with scenarios {
  rows = """
    2027-01-01 09:00,book,A,ann,{march},120
    2027-01-10 09:00,book,B,ann,{march},100
    2027-01-25 09:00,book,C,ann,{march},90
    2027-01-25 09:05,cancel,B
    2027-02-25 10:00,cancel,C
    2027-02-25 10:02,cancel,A
    """
  expect report_of("stays --csv", rows) == """
    stay,guest,hotel,arrival,departure,result,bookings,held_nights,lost_nights,lost_revenue,repricing_loss
    A,ann,LIS,2027-03-01,2027-03-04,canceled,3,0,3,270.00,0.00
    """
}

test "a price drop replaces the first booking room for room" with scenarios {
  rows = """
    2027-01-01 09:00,book,A,ann,{march},120,2
    2027-01-10 09:00,book,B,ann,{march},100
    2027-01-25 09:00,book,C,ann,{march},90
    2027-01-25 09:05,cancel,B
    2027-02-25 10:00,cancel,A
    2027-03-01 15:00,check_in,C
    """
  expect report_of("stays --csv", rows) == """
    stay,guest,hotel,arrival,departure,result,bookings,held_nights,lost_nights,lost_revenue,repricing_loss
    A,ann,LIS,2027-03-01,2027-03-04,stayed,3,3,3,360.00,90.00
    """
}

test "a first booking that's kept stays apart from the cheaper ones" with scenarios {
  rows = """
    2027-01-01 09:00,book,A,ann,{march},120
    2027-01-10 09:00,book,B,ann,{march},100
    2027-01-25 09:00,book,C,ann,{march},90
    2027-01-25 09:05,cancel,B
    2027-03-01 15:00,check_in,A
    2027-03-01 15:00,check_in,C
    """
  expect report_of("stays --csv", rows) == """
    stay,guest,hotel,arrival,departure,result,bookings,held_nights,lost_nights,lost_revenue,repricing_loss
    A,ann,LIS,2027-03-01,2027-03-04,stayed,1,3,0,0.00,0.00
    B,ann,LIS,2027-03-01,2027-03-04,stayed,2,3,0,0.00,30.00
    """
}

test "a price drop whose replacement went to another room hides no cancellation" with scenarios {
  rows = """
    2027-01-01 09:00,book,A,ann,{march},120
    2027-01-02 09:00,book,D,ann,OPO,2027-03-01,2027-03-05,100
    2027-01-10 10:00,book,B,ann,{march},100
    2027-01-20 10:00,book,C,ann,OPO,2027-03-01,2027-03-04,100
    2027-01-20 10:05,cancel,D
    2027-01-21 10:05,cancel,B
    2027-02-25 10:00,cancel,A
    """
  expect report_of("stays --csv", rows) == """
    stay,guest,hotel,arrival,departure,result,bookings,held_nights,lost_nights,lost_revenue,repricing_loss
    A,ann,LIS,2027-03-01,2027-03-04,canceled,1,0,3,360.00,0.00
    D,ann,OPO,2027-03-01,2027-03-04,expected,2,3,0,0.00,0.00
    B,ann,LIS,2027-03-01,2027-03-04,canceled,1,0,3,300.00,0.00
    """
}

test "two rooms that follow the price down at their own pace lose nothing" with scenarios {
  (first, second) = each(("K", "A"), ("A", "K"))
  rows = """
    2027-01-01 10:00,book,A,ann,{five_nights},200
    2027-01-05 10:00,book,B,ann,{five_nights},180
    2027-01-10 10:00,book,K,ann,{five_nights},200
    2027-01-15 10:00,book,L,ann,{five_nights},180
    2027-01-25 10:00,book,C,ann,{five_nights},160
    2027-01-25 10:05,cancel,B
    2027-02-25 10:00,cancel,{first}
    2027-02-25 10:05,cancel,{second}
    """
  expect report_of("stays --csv", rows) == """
    stay,guest,hotel,arrival,departure,result,bookings,held_nights,lost_nights,lost_revenue,repricing_loss
    A,ann,LIS,2027-03-01,2027-03-06,expected,3,5,0,0.00,200.00
    K,ann,LIS,2027-03-01,2027-03-06,expected,2,5,0,0.00,100.00
    """
}
