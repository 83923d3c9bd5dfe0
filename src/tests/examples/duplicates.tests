// Examples of duplicates, and of which are forgiven.
import server/scenarios
import /src/main { report_of }
import ../reports { links_in }
import ./rows { a_at_deadline, booked_a, five_nights, links_beside, march }

test "a double booking that's soon canceled is linked to the one that's kept" {
  twice = "{booked_a}\n2027-01-01 09:01,book,B,ann,{march},100"
  expect links_in("{twice}\n2027-01-02,cancel,B") == "B>A"
  expect links_in("{twice}\n2027-03-01,check_in,A\n2027-03-01,check_in,B") == ""
  expect links_in("{twice}\n2027-01-02,cancel,A\n2027-01-02,cancel,B") == ""
}

test "two rooms are both lost only if made within an hour, kept over one and given up within one" {
  (booked_b, canceled_a, canceled_b, expected) = each(
    ("10:00", "12:00", "13:00", ""),
    ("10:01", "12:00", "13:00", "A>B"),
    ("10:00", "12:00", "13:01", "A>B"),
    ("10:00", "11:01", "11:30", ""),
    ("10:00", "11:00", "11:30", "A>B"),
  )
  expect links_in("""
    {booked_a}
    2027-01-01 {booked_b},book,B,ann,{march},100
    2027-01-01 {canceled_a},cancel,A
    2027-01-01 {canceled_b},cancel,B
    """)
    == expected
}

test "a booking that goes within the window is a duplicate, even of a room that's already in use" {
  second = "{booked_a}\n2027-02-10,book,B,ann,{march},90"
  expect links_in("{second}\n2027-02-13,cancel,B") == "B>A"
  expect links_in("{second}\n2027-02-13 00:01,cancel,B") == ""
  expect links_in("""
    {second}
    2027-02-11,cancel,B
    2026-12-01,book,Z,ann,{march},120
    2027-01-01,cancel,Z
    """)
    == "B>A Z>A"
}

test "a duplicate doesn't take a booking from the one that it replaced" {
  expect links_beside("""
    2027-02-03 12:00,book,B,ann,{march},90
    2027-02-05 12:00,book,C,ann,{march},90
    2027-02-05 12:05,cancel,C
    """)
    == "A>B C>B"
}

// Returns the links when A has been rebooked as B, beside these other bookings.
fn links_after_rebooking(rest: Str) -> Text {
  links_in("{booked_a}\n2027-01-12,cancel,A\n2027-01-12,book,B,ann,{march},100\n{rest}")
}

test "duplicates that touch for a moment need a kept room each" {
  (booked_d, expected) = each(("10:05", "A>B C>D D>B"), ("10:06", "A>B C>B C>D D>B"))
  expect links_after_rebooking("""
    2027-02-01 10:00,book,C,ann,{march},100,2
    2027-02-01 10:05,cancel,C
    2027-02-01 {booked_d},book,D,ann,{march},100
    2027-02-01 10:10,cancel,D
    """)
    == expected
}

test "a duplicate that's canceled as it's booked still takes a kept room for that moment" {
  expect links_after_rebooking("""
    2027-02-01,book,C,ann,{march},100,2
    2027-02-01,cancel,C,,,,,,1
    2027-02-01,cancel,C
    """)
    == "A>B C>B"
}

test "duplicates for different nights may be held at once" {
  expect links_after_rebooking("""
    2027-02-01,book,C,ann,LIS,2027-03-01,2027-03-02,100
    2027-02-01,book,D,ann,LIS,2027-03-02,2027-03-04,100
    2027-02-02,cancel,C
    2027-02-02,cancel,D
    """)
    == "A>B C>B D>B"
}

test "a duplicate of two back-to-back rebookings is forgiven on the nights of both" {
  expect links_beside("""
    2027-02-01,book,B1,ann,LIS,2027-03-01,2027-03-02,100
    2027-02-01,book,B2,ann,LIS,2027-03-02,2027-03-04,100
    2027-02-20,book,C,ann,{march},100
    2027-02-21,cancel,C
    """)
    == "A>B1 A>B2 C>B1 C>B2"
}

test "a room isn't forgiven if one that it stands in for had none of the kept nights" {
  expect links_after_rebooking("""
    2027-02-01,book,C,ann,LIS,2027-03-04,2027-03-06,100
    2027-02-02,cancel,C
    2027-02-03,book,D,ann,LIS,2027-03-03,2027-03-06,100
    2027-02-04,cancel,D
    """)
    == "A>B C>D"
}

test "a day-old price drop's spare room is forgiven, though the first booking was a rebooking" {
  expect links_after_rebooking("""
    2027-02-25,cancel,B
    2027-01-20,book,C,ann,{march},90,2
    2027-01-21,cancel,C
    2027-01-21,book,D,ann,{march},80
    """)
    == "A>B B>C C>B C>D"
}

test "a member's duplicate is forgiven, though her room came from a block" {
  expect links_in("""
    2027-01-01,book,M,mia,{march},90,1,CHOIR
    2027-01-09,block,G,choir,{march},90,1,CHOIR
    2027-01-10 10:00,book,N,mia,{march},90
    2027-01-10 10:05,cancel,N
    2027-01-11,cancel,G
    """)
    == "G>M N>M"
}

test "a day-old block's unclaimed room isn't a duplicate of the organizer's own" {
  expect links_in("""
    {booked_a},1,CHOIR
    2027-02-01,block,G,ann,{march},90,2,CHOIR
    2027-02-02,cancel,G
    """)
    == "G>A"
}

test "two duplicates that came in turn leave a second kept room to one that spans them" {
  expect links_in("""
    {booked_a},2
    2027-01-01 09:05,book,B,ann,{march},100,2
    2027-01-01 09:05,cancel,B,,,,,,1
    2027-01-04 09:05,cancel,B
    2027-01-01 11:05,book,C,ann,{march},80,2
    2027-01-02 11:05,cancel,C
    """)
    == "B>A B>A C>A C>B"
}

test "a rebooking's one spare room is forgiven beside only one kept room" {
  rows = """
    2027-01-01,book,K1,ann,{march},100
    2027-01-01,book,K2,ann,{march},100
    2026-11-01,book,A,ann,{march},100
    2027-01-03,cancel,A
    2027-01-03,book,C,ann,{march},100,2
    2027-01-06,cancel,C
    """
  expect links_in("{rows}\n2026-12-01,book,Z,ann,{march},100,2\n2026-12-30,cancel,Z")
    == "A>C C>K1 Z>K1 Z>K2"

  // A later duplicate doesn't put the kept rooms in use.
  expect links_in("{rows}\n2027-01-20,book,D,ann,{march},100,2\n2027-01-20,cancel,D")
    == "A>C C>K1 C>K2 D>K1 D>K2"
}

test "a five-minute duplicate is no second room, though the first goes within the hour" {
  expect links_in("""
    {booked_a}
    2027-01-01 10:00,book,B,ann,{march},100
    2027-01-01 10:05,cancel,B
    2027-01-01 11:00,cancel,A
    """)
    == "B>A"
}

test "a duplicate is passed over by itself, beside a price drop that's as brief" {
  expect links_in("""
    {a_at_deadline}
    2027-01-10 10:00,book,B,ann,{march},90
    2027-01-10 10:05,cancel,B
    2027-01-10 10:06,book,C,ann,LIS,2027-03-02,2027-03-04,110
    2027-01-11 10:00,book,X,ann,{march},100
    2027-01-11 {each("10:05", "15:00")},cancel,X
    """)
    == "A>B B>C X>A"
}

test "a room that's lost for another reason than the kept room's use isn't forgiven" {
  // A's two rooms could have gone on as K2, but not as K1.
  expect links_in("""
    {booked_a},2
    2027-01-01 09:00,book,K1,ann,{march},100
    2027-01-05 04:00,book,K2,ann,{march},100
    2027-01-05 04:05,book,C,ann,{march},110,3
    2027-01-07 22:40,cancel,A
    2027-01-08 04:05,cancel,C
    """)
    == "A>C*2 C>K2"
}

test "a link that would forgive no lost room isn't made" {
  expect links_after_rebooking("""
    2027-02-01,book,C,ann,LIS,2027-03-03,2027-03-06,100,2
    2027-02-02,cancel,C
    2027-02-02,book,D,ann,LIS,2027-03-05,2027-03-06,100
    """)
    == "A>B C>D"
}

test "a duplicate doesn't take a replacement from a booking that would then be lost" {
  expect links_beside("""
    2027-01-31 12:00,book,B,ann,OPO,2027-03-01,2027-03-04,100
    2027-01-31 12:05,cancel,B
    2027-02-01 12:00,book,C,ann,OPO,2027-03-01,2027-03-05,100
    """)
    == "A>C B>A"
}

const ann_rebooks = """
  2027-01-05 10:00,book,A,ann,{march},120
  2027-01-12 10:00,book,B,ann,{march},100
  2027-01-12 10:05,cancel,A
  """

test "a duplicate is forgiven after a rebooking, or after another duplicate" with scenarios {
  rows = """
    {ann_rebooks}
    2027-02-01 10:00,book,C,ann,{march},100
    2027-02-01 10:05,cancel,C
    2027-03-01 15:00,check_in,B
    2027-01-06 10:00,book,E,bob,{march},100
    2027-02-01 11:00,book,F,bob,{march},100
    2027-02-01 11:05,cancel,F
    2027-02-10 11:00,book,G,bob,{march},90
    2027-02-10 11:05,cancel,G
    """
  expect report_of("bookings --csv", rows) == """
    stay,booking,guest,hotel,arrival,departure,status,verdict,replaced_by,rooms,rate
    A,A,ann,LIS,2027-03-01,2027-03-04,canceled,rebooked,B,1,120.00
    A,B,ann,LIS,2027-03-01,2027-03-04,occupied,held,,1,100.00
    A,C,ann,LIS,2027-03-01,2027-03-04,canceled,duplicate,B,1,100.00
    E,E,bob,LIS,2027-03-01,2027-03-04,open,held,,1,100.00
    E,F,bob,LIS,2027-03-01,2027-03-04,canceled,duplicate,E,1,100.00
    E,G,bob,LIS,2027-03-01,2027-03-04,canceled,duplicate,E,1,90.00
    """
}

test "a rebooked guest's duplicate is never wanted" with scenarios {
  rows = """
    {ann_rebooks}
    2027-02-01 10:00,book,C,ann,{march},90
    2027-02-03 10:00,cancel,C
    """
  expect report_of("pace --night 2027-03-01 --csv", rows) == """
    hotel,night,date,days_before,added,removed,on_books,wanted
    LIS,2027-03-01,2027-01-05,55,1,0,1,1
    LIS,2027-03-01,2027-01-12,48,1,1,1,1
    LIS,2027-03-01,2027-02-01,28,1,0,2,1
    LIS,2027-03-01,2027-02-03,26,0,1,1,1
    """
}

test "a duplicate of a duplicate is forgiven, but not more rooms than are kept" with scenarios {
  rows = """
    {ann_rebooks}
    2027-02-01 10:00,book,C,ann,{march},100
    2027-02-01 10:05,cancel,C
    2027-02-02 10:00,book,D,ann,{march},100
    2027-02-02 10:05,cancel,D
    2027-01-06 10:00,book,E,bob,{march},120
    2027-01-13 10:00,book,F,bob,{march},100
    2027-01-13 10:05,cancel,E
    2027-02-05 10:00,book,G,bob,{march},100,3
    2027-02-06 10:00,cancel,G
    """
  expect report_of("stays --csv", rows) == """
    stay,guest,hotel,arrival,departure,result,bookings,held_nights,lost_nights,lost_revenue,repricing_loss
    A,ann,LIS,2027-03-01,2027-03-04,expected,4,3,0,0.00,60.00
    E,bob,LIS,2027-03-01,2027-03-04,expected,3,3,6,600.00,60.00
    """
}

test "one of two rebooked rooms is lost, and so is one of two duplicates at once" with scenarios {
  rows = """
    2027-01-05 10:00,book,A,ann,{march},120,2
    2027-01-20 10:00,book,B,ann,{march},100
    2027-01-22 10:00,book,C,ann,{march},100
    2027-01-22 10:05,cancel,A
    2027-01-24 10:00,cancel,C
    2027-01-06 10:00,book,E,bob,{march},100
    2027-01-06 10:01,book,F,bob,{march},100
    2027-01-06 10:02,book,G,bob,{march},100
    2027-01-06 15:00,cancel,F
    2027-01-06 15:01,cancel,G
    """
  expect report_of("stays --csv", rows) == """
    stay,guest,hotel,arrival,departure,result,bookings,held_nights,lost_nights,lost_revenue,repricing_loss
    A,ann,LIS,2027-03-01,2027-03-04,expected,3,3,3,300.00,60.00
    E,bob,LIS,2027-03-01,2027-03-04,expected,2,3,0,0.00,0.00
    F,bob,LIS,2027-03-01,2027-03-04,canceled,1,0,3,300.00,0.00
    """
}

// Returns the stays of a guest who books A, and does these things too.
fn stays_after_a(rows: Str) -> List<Text> {
  report = report_of("stays --csv", "2027-01-01 10:00,book,A,ann,{five_nights},200\n{rows}")
  report.lines()[1..].map(line => Text(line))
}

const five_minutes = "2027-01-10 10:00,book,X,ann,{five_nights},200\n2027-01-10 10:05,cancel,X"

test "a five-minute duplicate doesn't take the rebooking that follows it" with scenarios {
  expect stays_after_a("""
    {five_minutes}
    2027-01-11 10:00,book,B,ann,{five_nights},200
    2027-01-11 10:05,cancel,A
    2027-01-13 11:00,book,C,ann,LIS,2027-03-01,2027-03-07,200
    2027-01-13 11:05,cancel,B
    """)
    == ["A,ann,LIS,2027-03-01,2027-03-07,expected,4,6,0,0.00,0.00"]
}

test "a five-minute duplicate doesn't come between two price drops" with scenarios {
  expect stays_after_a("""
    2027-01-10 10:00,book,B,ann,{five_nights},180
    2027-01-20 10:00,book,C,ann,{five_nights},160
    2027-02-20 10:00,book,X,ann,{five_nights},160
    2027-02-20 10:05,cancel,X
    2027-02-20 10:10,cancel,B
    2027-02-25 10:00,cancel,A
    """)
    == ["A,ann,LIS,2027-03-01,2027-03-06,expected,4,5,0,0.00,200.00"]
}

test "duplicates before and after a rebooking lose nothing" with scenarios {
  expect stays_after_a("""
    {five_minutes}
    2027-01-11 10:00,book,B,ann,{five_nights},180
    2027-01-12 10:00,cancel,A
    2027-01-14 11:00,book,Y,ann,{five_nights},180
    2027-01-14 11:05,cancel,Y
    """)
    == ["A,ann,LIS,2027-03-01,2027-03-06,expected,4,5,0,0.00,100.00"]
}

test "duplicates held for hours, before and after a rebooking, lose nothing" with scenarios {
  rows = """
    2027-01-01 10:00,book,A,ann,LIS,2027-03-01,2027-03-04,200
    2027-01-10 10:00,book,X,ann,LIS,2027-03-01,2027-03-04,200
    2027-01-10 15:00,cancel,X
    2027-01-11 10:00,book,B,ann,LIS,2027-03-01,2027-03-04,180
    2027-01-12 10:00,cancel,A
    2027-01-14 11:00,book,Y,ann,LIS,2027-03-01,2027-03-04,180
    2027-01-14 16:00,cancel,Y
    """
  expect report_of("stays --csv", rows) == """
    stay,guest,hotel,arrival,departure,result,bookings,held_nights,lost_nights,lost_revenue,repricing_loss
    A,ann,LIS,2027-03-01,2027-03-04,expected,4,3,0,0.00,60.00
    """
}
