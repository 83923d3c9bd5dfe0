import ./samples { ledger_of }
import ./tests/reports { links_in }

const march = "LIS,2027-03-01,2027-03-04"
const booked_a = "2027-01-01 09:00,book,A,ann,{march},100"

// Returns the links when A is canceled at noon on February 1, beside one other booking.
fn links_beside(other: Str) -> Text { links_in("{booked_a}\n2027-02-01 12:00,cancel,A\n{other}") }

test "a replacement is booked within the window, before or after" {
  inside = each("2027-01-29 12:00", "2027-02-01 12:00", "2027-02-04 12:00")
  expect links_beside("{inside},book,B,ann,{march},100") == "A>B"
  outside = each("2027-01-29 11:59", "2027-02-04 12:01")
  expect links_beside("{outside},book,B,ann,{march},100") == ""
}

test "a later, cheaper booking at the hotel replaces one that was kept for weeks" {
  expect links_beside("2027-01-10,book,B,ann,{march},99.99") == "A>B"
  expect links_beside("2027-01-10,book,B,ann,OPO,2027-03-01,2027-03-04,80") == ""
  expect links_beside("2027-01-01 09:05,book,B,ann,{march},80") == ""
  expect links_beside("2027-02-10,book,B,ann,{march},80") == ""
  expect links_in("{booked_a}\n2027-01-10,book,B,ann,{march},80\n2027-03-02,no_show,A") == "A>B"
}

test "a price drop is made over an hour after the first booking" {
  expect links_beside("2027-01-01 10:00,book,B,ann,{march},80") == ""
  expect links_beside("2027-01-01 10:01,book,B,ann,{march},80") == "A>B"
}

test "a replacement is the same guest's, and shares a night" {
  expect links_beside("2027-02-01,book,B,bob,{march},80") == ""
  expect links_beside("2027-02-01,book,B,ann,LIS,2027-03-04,2027-03-05,80") == ""
  expect links_beside("2027-02-01,book,B,ann,LIS,2027-02-01,2027-03-02,80") == "A>B"
  expect links_beside("2027-02-01,book,B,ann,OPO,2027-03-03,2027-03-09,80") == "A>B"
}

test "the same hotel and the same dates are preferred" {
  expect links_beside("""
    2027-02-01 12:00,book,B,ann,OPO,2027-03-01,2027-03-04,80
    2027-02-01 12:01,book,C,ann,LIS,2027-03-01,2027-03-09,80
    2027-02-03 12:00,book,D,ann,{march},80
    """)
    == "A>D"
}

test "the most shared nights win, and then the fewest others, before the nearest in time" {
  nearest = "2027-02-01 12:00,book,B,ann,LIS"
  later = "2027-02-03,book,C,ann,LIS"
  expect links_beside("{nearest},2027-03-01,2027-03-03,100\n{later},2027-03-01,2027-03-09,100")
    == "A>C"
  expect links_beside("{nearest},2027-02-27,2027-03-03,100\n{later},2027-02-28,2027-03-03,100")
    == "A>C"
  expect links_beside("{nearest},2027-02-28,2027-03-03,100\n{later},2027-02-28,2027-03-03,100")
    == "A>B"
}

test "a booking for the nights before or after doesn't keep an exact match from choosing first" {
  neighbor = each("2027-02-27,2027-03-01", "2027-03-04,2027-03-06")
  expect links_beside("""
    2027-01-01,book,B,ann,LIS,2027-03-02,2027-03-03,100
    2027-02-01 18:00,cancel,B
    2027-02-01 12:00,book,C,ann,{march},100
    2027-02-01 12:00,book,D,ann,LIS,{neighbor},100
    """)
    == "A>C"
}

test "a booking with other dates isn't skipped over on the way back to the first ones" {
  expect links_beside("""
    2027-02-01 12:00,book,B,ann,LIS,2027-03-01,2027-03-03,100
    2027-02-01 15:00,cancel,B
    2027-02-01 15:00,book,C,ann,{march},100
    """)
    == "A>B B>C"
}

test "one booking can be replaced by two that are back to back" {
  expect links_beside("""
    2027-02-01,book,B,ann,LIS,2027-03-01,2027-03-02,80
    2027-02-01,book,C,ann,LIS,2027-03-02,2027-03-04,90
    """)
    == "A>B A>C"
}

test "one replacement doesn't cover two canceled rooms" {
  expect links_beside("""
    2027-01-01,book,B,ann,LIS,2027-03-01,2027-03-02,100
    2027-02-01 12:01,cancel,B
    2027-02-01 12:02,book,C,ann,{march},80
    """)
    == "A>C"
}

test "a chain of rebookings isn't cut short" {
  expect links_in("""
    {booked_a}
    2027-02-01 10:00,book,B,ann,LIS,2027-03-01,{each("2027-03-04", "2027-03-05")},90
    2027-02-01 10:50,cancel,A
    2027-02-01 11:00,book,C,ann,{march},80
    2027-02-01 11:30,cancel,B
    """)
    == "A>B B>C"
}

test "a chain is followed when only dates are given" {
  expect links_in("""
    {booked_a}
    2027-02-01,cancel,A
    2027-02-01,book,B,ann,{march},90
    2027-02-01,cancel,B
    2027-02-01,book,C,ann,{march},80
    """)
    == "A>B B>C"
}

test "a double booking that's soon canceled is linked to the one that's kept" {
  twice = "{booked_a}\n2027-01-01 09:01,book,B,ann,{march},100"
  expect links_in("{twice}\n2027-01-02,cancel,B") == "B>A"
  expect links_in("{twice}\n2027-03-01,check_in,A\n2027-03-01,check_in,B") == ""
  expect links_in("{twice}\n2027-01-02,cancel,A\n2027-01-02,cancel,B") == ""
}

test "two rooms are both lost only if made within an hour, kept over one and given up within one" {
  (booked_b, canceled_a, canceled_b, expected) = each(
    ("10:00", "12:00", "13:00", ""),
    ("10:01", "12:00", "13:00", "A>B"),
    ("10:00", "12:00", "13:01", "A>B"),
    ("10:00", "11:01", "11:30", ""),
    ("10:00", "11:00", "11:30", "A>B"),
  )
  expect links_in("""
    {booked_a}
    2027-01-01 {booked_b},book,B,ann,{march},100
    2027-01-01 {canceled_a},cancel,A
    2027-01-01 {canceled_b},cancel,B
    """)
    == expected
}

test "a booking that goes within the window is a duplicate, even of a room that's already in use" {
  second = "{booked_a}\n2027-02-10,book,B,ann,{march},90"
  expect links_in("{second}\n2027-02-13,cancel,B") == "B>A"
  expect links_in("{second}\n2027-02-13 00:01,cancel,B") == ""
  expect links_in("""
    {second}
    2027-02-11,cancel,B
    2026-12-01,book,Z,ann,{march},120
    2027-01-01,cancel,Z
    """)
    == "B>A Z>A"
}

test "a second room that's rebooked and soon given up isn't a duplicate of the first" {
  expect links_in("""
    {booked_a}
    2027-01-01 09:05,book,B,ann,{march},100
    2027-02-10 10:00,cancel,B
    2027-02-10 10:05,book,C,ann,{march},90
    2027-02-12 10:00,cancel,C
    """)
    == "B>C"
}

test "a rebooking is still a duplicate of a booking that could have replaced the first one itself" {
  expect links_beside("""
    2027-01-10,book,B,ann,{march},90
    2027-02-01 12:00,book,C,ann,{march},90
    2027-02-02,cancel,C
    """)
    == "A>C C>B"
}

test "only a rebooking's spare room is a duplicate of a booking for other nights" {
  expect links_beside("""
    {each("2027-01-01", "2027-01-31")},book,K,ann,LIS,2027-03-08,2027-03-10,100,2
    2027-02-01 12:00,book,B,ann,LIS,2027-03-01,2027-03-09,100,2
    2027-02-02,cancel,B
    """)
    == "A>B B>K"
}

test "a duplicate's own duplicate needn't have the kept nights, unless it stands in for a room" {
  rows = """
    2027-01-01,book,K,ann,LIS,2027-03-08,2027-03-10,100
    {each("2027-01-30", "2027-02-01")},book,B,ann,LIS,2027-03-01,2027-03-09,100
    2027-02-01 12:00,book,C,ann,{march},100
    2027-02-01 12:05,cancel,C
    2027-02-02,cancel,B
    """
  expect links_in(rows) == "B>K C>B"
  expect links_beside(rows) == "A>C C>B"
}

test "a rebooking that can't be a days-old booking's duplicate takes its next choice" {
  expect links_in("""
    2027-01-01 00:05,book,K,ann,LIS,2027-03-02,2027-03-05,90
    2027-01-01 00:55,book,A,ann,LIS,2027-03-05,2027-03-10,100
    2027-01-01 00:55,cancel,A
    2027-01-01 01:50,book,B,ann,LIS,2027-03-03,2027-03-08,100
    2027-01-02 01:50,cancel,B
    2027-01-04 00:55,book,C,ann,OPO,2027-03-02,2027-03-08,100
    """)
    == "A>B B>C"
}

test "a booking is no duplicate if its own duplicate stands in for a second room" {
  // D could be C's duplicate, and C could be K's. But D stands in for A, which was held beside K.
  expect links_in("""
    2027-01-04 00:01,book,A,ann,LIS,2027-03-05,2027-03-07,100
    2027-01-05 20:40,book,K,ann,LIS,2027-03-02,2027-03-08,110
    2027-01-08 20:41,cancel,A
    2027-01-08 20:42,book,B,ann,OPO,2027-03-05,2027-03-06,100
    2027-01-08 20:43,cancel,B
    2027-01-08 20:53,book,C,ann,LIS,2027-03-02,2027-03-08,100
    2027-01-08 21:42,book,D,ann,LIS,2027-03-04,2027-03-07,80
    2027-01-08 23:42,cancel,D
    2027-01-11 20:53,cancel,C
    2027-01-15 20:40,cancel,K
    """)
    == "A>B B>D D>C"
}

test "a rebooking's one spare room is a duplicate of only one other room" {
  expect links_beside("""
    2027-01-01 09:00,book,B1,ann,{march},100
    2027-01-01 09:00,book,B2,ann,{march},100
    2027-02-01 12:00,book,C,ann,{march},100,2
    2027-02-02,cancel,C
    """)
    == "A>C C>B1"
}

test "a duplicate doesn't take a booking from the one that it replaced" {
  expect links_beside("""
    2027-02-03 12:00,book,B,ann,{march},90
    2027-02-05 12:00,book,C,ann,{march},90
    2027-02-05 12:05,cancel,C
    """)
    == "A>B C>B"
}

// Returns the links when A has been rebooked as B, beside these other bookings.
fn links_after_rebooking(rest: Str) -> Text {
  links_in("{booked_a}\n2027-01-12,cancel,A\n2027-01-12,book,B,ann,{march},100\n{rest}")
}

test "duplicates that touch for a moment need a kept room each" {
  (booked_d, expected) = each(("10:05", "A>B C>D D>B"), ("10:06", "A>B C>B C>D D>B"))
  expect links_after_rebooking("""
    2027-02-01 10:00,book,C,ann,{march},100,2
    2027-02-01 10:05,cancel,C
    2027-02-01 {booked_d},book,D,ann,{march},100
    2027-02-01 10:10,cancel,D
    """)
    == expected
}

test "a duplicate that's canceled as it's booked still takes a kept room for that moment" {
  expect links_after_rebooking("""
    2027-02-01,book,C,ann,{march},100,2
    2027-02-01,cancel,C,,,,,,1
    2027-02-01,cancel,C
    """)
    == "A>B C>B"
}

test "duplicates for different nights may be held at once" {
  expect links_after_rebooking("""
    2027-02-01,book,C,ann,LIS,2027-03-01,2027-03-02,100
    2027-02-01,book,D,ann,LIS,2027-03-02,2027-03-04,100
    2027-02-02,cancel,C
    2027-02-02,cancel,D
    """)
    == "A>B C>B D>B"
}

test "a duplicate of two back-to-back rebookings is forgiven on the nights of both" {
  expect links_beside("""
    2027-02-01,book,B1,ann,LIS,2027-03-01,2027-03-02,100
    2027-02-01,book,B2,ann,LIS,2027-03-02,2027-03-04,100
    2027-02-20,book,C,ann,{march},100
    2027-02-21,cancel,C
    """)
    == "A>B1 A>B2 C>B1 C>B2"
}

test "a room isn't forgiven if one that it stands in for had none of the kept nights" {
  expect links_after_rebooking("""
    2027-02-01,book,C,ann,LIS,2027-03-04,2027-03-06,100
    2027-02-02,cancel,C
    2027-02-03,book,D,ann,LIS,2027-03-03,2027-03-06,100
    2027-02-04,cancel,D
    """)
    == "A>B C>D"
}

test "a day-old price drop's spare room is forgiven, though the first booking was a rebooking" {
  expect links_after_rebooking("""
    2027-02-25,cancel,B
    2027-01-20,book,C,ann,{march},90,2
    2027-01-21,cancel,C
    2027-01-21,book,D,ann,{march},80
    """)
    == "A>B B>C C>B C>D"
}

test "a member's duplicate is forgiven, though her room came from a block" {
  expect links_in("""
    2027-01-01,book,M,mia,{march},90,1,CHOIR
    2027-01-09,block,G,choir,{march},90,1,CHOIR
    2027-01-10 10:00,book,N,mia,{march},90
    2027-01-10 10:05,cancel,N
    2027-01-11,cancel,G
    """)
    == "G>M N>M"
}

test "a day-old block's unclaimed room isn't a duplicate of the organizer's own" {
  expect links_in("""
    {booked_a},1,CHOIR
    2027-02-01,block,G,ann,{march},90,2,CHOIR
    2027-02-02,cancel,G
    """)
    == "G>A"
}

test "two duplicates that came in turn leave a second kept room to one that spans them" {
  expect links_in("""
    {booked_a},2
    2027-01-01 09:05,book,B,ann,{march},100,2
    2027-01-01 09:05,cancel,B,,,,,,1
    2027-01-04 09:05,cancel,B
    2027-01-01 11:05,book,C,ann,{march},80,2
    2027-01-02 11:05,cancel,C
    """)
    == "B>A B>A C>A C>B"
}

test "a rebooking's one spare room is forgiven beside only one kept room" {
  rows = """
    2027-01-01,book,K1,ann,{march},100
    2027-01-01,book,K2,ann,{march},100
    2026-11-01,book,A,ann,{march},100
    2027-01-03,cancel,A
    2027-01-03,book,C,ann,{march},100,2
    2027-01-06,cancel,C
    """
  expect links_in("{rows}\n2026-12-01,book,Z,ann,{march},100,2\n2026-12-30,cancel,Z")
    == "A>C C>K1 Z>K1 Z>K2"

  // A later duplicate doesn't put the kept rooms in use.
  expect links_in("{rows}\n2027-01-20,book,D,ann,{march},100,2\n2027-01-20,cancel,D")
    == "A>C C>K1 C>K2 D>K1 D>K2"
}

test "a five-minute duplicate is no second room, though the first goes within the hour" {
  expect links_in("""
    {booked_a}
    2027-01-01 10:00,book,B,ann,{march},100
    2027-01-01 10:05,cancel,B
    2027-01-01 11:00,cancel,A
    """)
    == "B>A"
}

test "a duplicate is passed over by itself, beside a price drop that's as brief" {
  expect links_in("""
    {a_at_deadline}
    2027-01-10 10:00,book,B,ann,{march},90
    2027-01-10 10:05,cancel,B
    2027-01-10 10:06,book,C,ann,LIS,2027-03-02,2027-03-04,110
    2027-01-11 10:00,book,X,ann,{march},100
    2027-01-11 {each("10:05", "15:00")},cancel,X
    """)
    == "A>B B>C X>A"
}

test "a room that's lost for another reason than the kept room's use isn't forgiven" {
  // A's two rooms could have gone on as K2, but not as K1.
  expect links_in("""
    {booked_a},2
    2027-01-01 09:00,book,K1,ann,{march},100
    2027-01-05 04:00,book,K2,ann,{march},100
    2027-01-05 04:05,book,C,ann,{march},110,3
    2027-01-07 22:40,cancel,A
    2027-01-08 04:05,cancel,C
    """)
    == "A>C*2 C>K2"
}

test "a link that would forgive no lost room isn't made" {
  expect links_after_rebooking("""
    2027-02-01,book,C,ann,LIS,2027-03-03,2027-03-06,100,2
    2027-02-02,cancel,C
    2027-02-02,book,D,ann,LIS,2027-03-05,2027-03-06,100
    """)
    == "A>B C>D"
}

test "another hotel's cancellation doesn't take a booking from the one that it replaced" {
  expect links_beside("""
    2027-02-01 12:01,book,B,ann,LIS,2027-02-28,2027-03-04,100
    2027-01-01,book,C,ann,OPO,2027-03-03,2027-03-06,100
    2027-02-03,cancel,C
    """)
    == "A>B"
}

test "a duplicate doesn't take a replacement from a booking that would then be lost" {
  expect links_beside("""
    2027-01-31 12:00,book,B,ann,OPO,2027-03-01,2027-03-04,100
    2027-01-31 12:05,cancel,B
    2027-02-01 12:00,book,C,ann,OPO,2027-03-01,2027-03-05,100
    """)
    == "A>C B>A"
}

test "a booking doesn't take a replacement from the one that it went on as" {
  expect links_in("""
    {booked_a},2
    2027-02-01 12:00,cancel,A
    2027-02-01 12:00,book,B,ann,LIS,2027-03-01,2027-03-03,100
    2027-02-01 15:00,cancel,B
    2027-02-01 15:00,book,C,ann,{march},100
    """)
    == "A>B B>C"
}

test "a booking's own rooms don't replace each other" {
  expect links_in("{booked_a},3\n2027-01-01 10:00,cancel,A,,,,,,1") == ""
}

test "two rooms that are rebooked each get their own replacement" {
  expect links_in("""
    {booked_a}
    2027-01-01 09:01,book,B,ann,{march},100
    2027-01-02 09:00,book,C,ann,{march},80,2
    2027-01-02 09:01,cancel,A
    2027-01-02 09:02,cancel,B
    """)
    == "A>C B>C"
}

test "the nearest booking is left to a room that has no other replacement" {
  expect links_beside("""
    2027-01-01 09:05,book,B,ann,{march},100
    2027-02-03 12:00,book,C,ann,{march},90
    2027-02-04 12:00,cancel,B
    2027-02-06 12:00,book,D,ann,{march},90
    """)
    == "A>C B>D"
}

const fell_to_90 = "{booked_a}\n2027-01-10,book,B,ann,{march},90"

test "a price drop that's canceled up to an hour before the first booking replaces it" {
  canceled = "{fell_to_90}\n2027-02-25 10:00,cancel,B"
  expect links_in("{canceled}\n2027-02-25 11:00,cancel,A") == "A>B"
  expect links_in("{canceled}\n2027-02-25 11:01,cancel,A") == ""

  // A third booking that's canceled in between doesn't stretch the hour.
  expect links_in("""
    {canceled}
    2027-02-25 11:01,cancel,A
    2026-12-01,book,Z,ann,{march},120
    2027-02-25 10:30,cancel,Z
    """)
    == "Z>A"

  // Nor does one for other nights, which is canceled in a sitting with the drop.
  expect links_in("""
    2027-01-01,book,A,ann,LIS,2027-03-01,2027-03-02,100
    2027-01-02,book,Z,ann,LIS,2027-03-02,2027-03-04,100
    2027-01-10,book,B,ann,{march},90
    2027-02-25 10:00,cancel,B
    2027-02-25 10:30,cancel,Z
    2027-02-25 11:01,cancel,A
    """)
    == "Z>B"
}

test "a fresh price drop that's canceled with the first booking isn't its duplicate" {
  expect links_in("""
    {fell_to_90}
    2027-01-11 10:00,cancel,B
    2027-01-11 10:02,cancel,A
    """)
    == "A>B"
}

test "the window counts from any of an hour's cancellations" {
  (first, second) = each(("A", "B"), ("B", "A"))
  last = each("10:30", "11:00")
  expect links_in("""
    {fell_to_90}
    2027-02-20 10:00,cancel,{first}
    2027-02-20 {last},cancel,{second}
    {each("2027-02-17 10:00", "2027-02-23 {last}")},book,C,ann,{march},130
    """)
    == "A>B B>C"
}

const a_at_deadline = "{booked_a}\n2027-02-25 11:00,cancel,A"

// Returns the links when A is kept until its deadline, and B, a price drop, goes a month earlier.
fn links_after_drop(rest: Str, rooms: Int = 1) -> Text {
  links_in("""
    {booked_a},{rooms}
    2027-02-25 11:00,cancel,A
    2027-01-10,book,B,ann,{march},90,{rooms}
    2027-01-25,cancel,B
    {rest}
    """)
}

test "an early price drop replaces the first booking if whatever finally replaced it lasts" {
  booked_c = "2027-01-26,book,C,ann,{each("LIS", "OPO")},2027-03-01,2027-03-04,130"
  expect links_after_drop(booked_c) == "A>B B>C"
  expect links_after_drop("{booked_c}\n2027-02-25 10:00,cancel,C") == "A>B B>C"
  expect links_after_drop("{booked_c}\n2027-02-25 09:59,cancel,C") == "B>C"
  expect links_after_drop("{booked_c}\n2027-02-10,cancel,C\n2027-02-10,book,D,ann,{march},140")
    == "A>B B>C C>D"
}

test "a price drop that lasts by itself replaces the first booking, however its replacement ends" {
  expect links_in("""
    {a_at_deadline}
    2027-01-10,book,B,ann,{march},90
    2027-02-25 10:00,cancel,B
    2027-01-20,book,C,ann,{march},85
    2027-02-25 09:00,cancel,C
    """)
    == "A>B B>C"
}

test "an early price drop for other dates is followed before the booking that it led to" {
  expect links_in("""
    {a_at_deadline}
    2027-01-10,book,B,ann,LIS,2027-02-28,2027-03-02,90
    2027-01-10 00:05,cancel,B
    2027-01-10 02:00,book,C,ann,{march},80
    """)
    == "A>B B>C"
}

test "only the rooms that last replace the first booking's" {
  booked_c = "2027-01-25,book,C,ann,{march},130"
  expect links_after_drop(booked_c, rooms: 2) == "A>B B>C"
  expect links_after_drop("{booked_c},2", rooms: 2) == "A>B*2 B>C*2"
  expect links_after_drop("{booked_c},2\n2027-02-01,cancel,C,,,,,,1", rooms: 2) == "A>B B>C B>C"
}

test "a price drop's rooms carry the first booking on through a booking for each" {
  expect links_after_drop(
    "2027-01-25,book,C,ann,{march},130\n2027-01-26,book,D,ann,{march},130",
    rooms: 2,
  ) == "A>B*2 B>C B>D"
}

test "a room that goes on as back-to-back bookings lasts as long as the last of them" {
  expect links_after_drop("""
    2027-01-25,book,C,ann,LIS,2027-03-01,2027-03-02,130
    2027-01-25,book,D,ann,LIS,2027-03-02,2027-03-04,130
    2027-02-05,cancel,{each("C", "D")}
    """)
    == "A>B B>C B>D"
}

test "a room that goes on as two back-to-back bookings is one room" {
  expect links_after_drop(
    """
      2027-01-25,book,C,ann,LIS,2027-03-01,2027-03-02,130
      2027-01-25,book,D,ann,LIS,2027-03-02,2027-03-04,130
      """,
    rooms: 2,
  ) == "A>B B>C B>D"
}

test "one lasting room doesn't carry on two first bookings through two drops" {
  expect links_in("""
    {booked_a},2
    2027-02-25,cancel,A
    2027-01-10,book,B1,ann,{march},90
    2027-01-10,book,B2,ann,{march},90
    2027-01-20,cancel,B1
    2027-01-20,cancel,B2
    2027-01-20,book,C,ann,{march},130,2
    2027-02-01,cancel,C
    2027-02-01,book,D,ann,{march},140
    """)
    == "A>B2 B1>C B2>C C>D"
}

test "a price drop that nothing replaced, or that was only a duplicate, carries nothing on" {
  expect links_after_drop("2027-01-29,book,C,ann,{march},130") == ""
  day_old = "{a_at_deadline}\n2027-01-10,book,B,ann,{march},90\n2027-01-11,cancel,B"
  expect links_in(day_old) == "B>A"
  expect links_in("{day_old}\n2027-01-09,book,Z,ann,{march},100") == "B>Z"
  expect links_in("{day_old}\n2027-01-09,book,Z,ann,{march},95") == "A>Z B>A"
}

test "a day-old price drop's spare room is still a duplicate" {
  expect links_in("""
    {a_at_deadline}
    2027-01-10,book,B,ann,{march},90,2
    2027-01-11,cancel,B
    2027-01-11,book,C,ann,{march},80
    """)
    == "A>B B>A B>C"
}

test "the next one down is preferred to a later booking with a room to spare" {
  expect links_in("""
    {fell_to_90}
    2027-01-20,book,C,ann,{march},80,2
    2027-02-20 10:00,cancel,A
    {each("2027-01-20", "2027-02-20 09:58", "2027-02-20 10:02", "2027-02-25")},cancel,B
    """)
    == "A>B B>C"
}

test "the next one down is the dearest drop that was replaced, and not one that's just kept" {
  rebooked_c =
    "2027-01-20,book,C,ann,{march},80\n2027-01-30,cancel,C\n2027-01-30,book,E,ann,{march},130"
  expect links_in("{a_at_deadline}\n{rebooked_c}\n2027-01-10,book,B,ann,{march},90") == "A>C C>E"
  expect links_in("""
    {a_at_deadline}
    {rebooked_c}
    2027-01-10,book,B,ann,{march},90
    2027-01-12,cancel,B
    2027-01-12,book,D,ann,{march},130
    """)
    == "A>B B>D C>E"
}

test "the next one down isn't preferred if it shares fewer nights" {
  expect links_beside("""
    2027-01-10,book,B,ann,LIS,2027-03-02,2027-03-04,90
    2027-02-01 15:00,cancel,B
    2027-02-01 11:00,book,C,ann,{march},130,2
    """)
    == "A>C B>C"
}

test "the next one down isn't taken from the room that it was booked for" {
  expect links_in("""
    {booked_a},2
    2027-01-10,book,B,ann,{march},90
    2027-01-10 00:05,cancel,A,,,,,,1
    2027-02-01,book,C,ann,{march},80,2
    2027-02-01 00:05,cancel,B
    {each("2027-02-01 00:03", "2027-02-01 00:07", "2027-02-25")},cancel,A
    """)
    == "A>B A>C B>C"
}

test "the next one down isn't taken from its duplicate" {
  expect links_in("""
    {fell_to_90}
    2027-01-10 00:01,book,C,ann,{march},80
    2027-01-10 00:06,cancel,A
    2027-01-10 00:06,cancel,C
    2027-01-10 03:00,book,D,ann,{march},70
    2027-02-25,cancel,B
    """)
    == "A>C B>D C>B"
}

test "a price drop doesn't take the room of a closer match" {
  expect links_after_drop("""
    2026-12-20,book,X,ann,LIS,2027-03-03,2027-03-06,85
    2027-01-24,cancel,X
    2027-01-25,book,C,ann,LIS,2027-03-03,2027-03-06,130
    """)
    == "X>C"
}

test "a price drop that gives way to another room no longer carries the first booking on" {
  rows = """
    2027-01-01,book,X,ann,{march},70
    2027-01-22,cancel,X
    2027-01-24,book,C,ann,{march},130
    2027-01-27,book,D,ann,{march},130
    """
  expect links_after_drop(rows) == "A>B B>D X>C"
  expect links_after_drop("{rows}\n2027-02-05,cancel,D") == "B>D X>C"
}

test "four rooms whose rebookings overlap, some of them as price drops, are all replaced" {
  ledger = ledger_of("""
    2027-01-01,book,A,ann,{march},100
    2027-01-01,book,B,ann,{march},100
    2027-01-01,book,C,ann,{march},100
    2027-01-01,book,D,ann,{march},100
    2027-01-24 22:00,cancel,A
    2027-01-26 15:00,book,A1,ann,{march},100
    2027-01-29 17:00,cancel,A1
    2027-01-29 17:00,book,A2,ann,{march},80
    2027-01-29 18:00,cancel,B
    2027-01-29 18:00,book,B1,ann,{march},80
    2027-02-01 20:00,cancel,B1
    2027-02-03 03:00,book,B2,ann,{march},80
    2027-01-24 22:00,cancel,C
    2027-01-24 22:00,book,C1,ann,{march},80
    2027-01-28 05:00,cancel,C1
    2027-01-26 15:00,book,C2,ann,{march},100
    2027-01-30 16:00,cancel,D
    2027-01-31 13:00,book,D1,ann,{march},80
    """)
  for id in 0..ledger.lots.size { expect ledger.lost_rooms(id) == 0 }
}

const block_of_three = "2027-01-01,block,G,choir,{march},90,3,CHOIR"

fn member(date: Str, code: Str) -> Text { "{date},book,{code},guest-{code},{march},90,1,CHOIR" }

test "a block is followed into its members' rooms, whenever they book" {
  expect links_in("""
    {block_of_three}
    {member("2027-01-10", "M")}
    2027-02-01,cancel,G
    {member("2027-02-20", "N")}
    2027-02-01,book,X,xia,{march},90
    2027-02-01,book,Y,yan,{march},90,1,BAND
    """)
    == "G>M G>N"
}

test "a block that's released a room at a time is followed too" {
  expect links_in("""
    {block_of_three}
    2027-01-10,cancel,G,,,,,,1
    {member("2027-01-10", "M")}
    2027-01-20,cancel,G,,,,,,1
    {member("2027-01-20", "N")}
    """)
    == "G>M G>N"
}

test "a block has no more rooms to give than it held, and gives them to those who stayed on" {
  expect links_in("""
    {block_of_three}
    {member("2027-01-10", "M")}
    {member("2027-01-11", "N")}
    {member("2027-01-12", "O")}
    {member("2027-01-13", "P")}
    2027-01-20,cancel,P
    2027-02-01,cancel,G
    """)
    == "G>M G>N G>O"
}

test "a group's other block doesn't take the members who fit this one better" {
  other = each("OPO,2027-03-01,2027-03-04", "LIS,2027-03-03,2027-03-06")
  expect links_in("""
    {block_of_three}
    2027-01-01,block,H,choir,{other},90,3,CHOIR
    {member("2027-01-10", "M")}
    {member("2027-01-10", "N")}
    2027-02-01,cancel,G
    2027-02-02,cancel,H
    """)
    == "G>M G>N"
}

test "a block that gives back another hotel's member takes back its own" {
  expect links_in("""
    2027-01-01,block,G,choir,{march},90,1,CHOIR
    2027-01-01,block,H,choir,OPO,2027-03-01,2027-03-04,90,1,CHOIR
    2027-01-01,block,I,choir,FAO,2027-03-01,2027-03-04,90,1,CHOIR
    {member("2027-01-10", "M")}
    2027-01-11,book,N,ned,OPO,2027-03-01,2027-03-04,90,1,CHOIR
    2027-02-01,cancel,G
    2027-02-02,cancel,H
    2027-02-03,cancel,I
    """)
    == "G>M H>N"
}

test "members don't replace each other, and one who rebooks takes one room from the block" {
  expect links_in("""
    {block_of_three}
    {member("2027-01-10", "M")}
    {member("2027-01-10", "N")}
    2027-01-20,cancel,M
    2027-01-20,cancel,N
    2027-01-20,book,M2,guest-M,{march},70,1,CHOIR
    {member("2027-01-20", "O")}
    2027-02-01,cancel,G
    """)
    == "G>M G>N G>O M>M2"
}

test "a block that's booked again passes on the rooms that were left" {
  expect links_in("""
    {block_of_three}
    {member("2027-01-10", "M")}
    2027-01-20,cancel,G
    2027-01-20,block,H,choir,{march},80,2,CHOIR
    {member("2027-01-21", "N")}
    {member("2027-02-20", "O")}
    2027-01-22,cancel,H
    """)
    == "G>H*2 G>M H>N H>O"
}

test "a block that's booked again takes a member with it, and doesn't leave her to the old one" {
  expect links_in("""
    {block_of_three}
    2027-01-20,cancel,G
    2027-01-18,block,H,choir,{march},90,3,CHOIR
    {member("2027-01-20", "M")}
    2027-02-01,cancel,H
    """)
    == "G>H*3 H>M"
  expect links_in("""
    {block_of_three}
    2027-01-20,cancel,G
    2027-01-18,block,H,choir,{march},90,3,CHOIR
    {member("2027-01-20", "M")}
    """)
    == "G>H*3"
}

test "a block's price drop lasts through a member who booked before it" {
  expect links_in("""
    {block_of_three}
    {member("2027-01-05", "M")}
    2027-01-10,block,H,choir,{march},80,3,CHOIR
    2027-01-20,cancel,H
    2027-02-25,cancel,G
    """)
    == "G>H H>M"
}

test "a block follows the price down into its members' rooms" {
  expect links_in("""
    {block_of_three}
    2027-01-10,block,H,choir,{march},80,3,CHOIR
    {member("2027-01-15", "M")}
    {member("2027-01-15", "N")}
    2027-01-20,cancel,H
    2027-01-22,cancel,N
    2027-02-25,cancel,G
    """)
    == "G>H H>M H>N"
}

test "a member's cheaper room isn't a price drop of the block" {
  expect links_in("""
    2027-01-01,block,G,ann,{march},90,1,CHOIR
    2027-01-10,book,M,mia,{march},80,1,CHOIR
    2027-01-11,cancel,M
    2027-01-11,book,M2,mia,{march},70,1,CHOIR
    {member("2027-01-20", "N")}
    2027-02-01,cancel,G
    2027-01-01,book,A,ann,OPO,2027-05-01,2027-05-02,100
    2027-01-10,book,B,ann,OPO,2027-05-01,2027-05-02,90
    2027-02-01,cancel,A
    2027-02-01,cancel,B
    """)
    == "A>B G>N M>M2"
}

test "a block doesn't hide its organizer's own cancellation" {
  expect links_beside("2027-02-01,block,G,ann,{march},90,3,CHOIR") == ""
  expect links_beside("""
    2027-01-10,block,G,ann,{march},90,1,CHOIR
    {each("2027-01-20", "2027-02-01 11:30")},cancel,G
    {member("2027-01-20", "M")}
    """)
    == "G>M"
}

// Mia books M, and then X for the same nights, which she cancels four minutes later.
fn member_with_duplicate(group: Str = "", rooms: Int = 1) -> Text {
  """
    2027-01-20 10:00,book,M,mia,{march},90,{rooms},CHOIR
    2027-01-20 10:01,book,X,mia,{march},90,{rooms},{group}
    2027-01-20 10:05,cancel,X
    """
}

test "a member's duplicate gives way to her block, with the group's code or without" {
  expect links_in("""
    2027-01-01,block,G,choir,{march},90,{each(1, 3)},CHOIR
    {member_with_duplicate(each("", "CHOIR"))}
    {each("2027-01-10", "2027-01-20 10:02", "2027-02-01")},cancel,G
    """)
    == "G>M X>M"
}

test "a duplicate that gives one of its rooms to a block is still one link" {
  expect links_in("""
    2027-01-01,block,G,choir,{march},90,1,CHOIR
    {member_with_duplicate(rooms: 2)}
    2027-02-01,cancel,G
    """)
    == "G>M X>M*2"
}

test "a duplicate that gives way isn't taken for a rebooking instead" {
  expect links_in("""
    {block_of_three}
    {member_with_duplicate()}
    2027-01-22,book,Y,mia,{march},90
    2027-02-01,cancel,G
    """)
    == "G>M X>M"
}

test "a duplicate gives way though it was rebooked as another" {
  expect links_in("""
    {block_of_three}
    {member_with_duplicate()}
    2027-01-20 10:06,book,Y,mia,{march},90
    2027-01-20 10:10,cancel,Y
    2027-02-01,cancel,G
    """)
    == "G>M X>Y Y>M"
}

test "a block prefers a member with a duplicate to one who canceled" {
  expect links_in("""
    2027-01-01,block,G,choir,{march},90,1,CHOIR
    {member_with_duplicate()}
    {member("2027-01-10", "N")}
    2027-01-15,cancel,N
    2027-02-01,cancel,G
    """)
    == "G>M X>M"
}

test "a block prefers a member with a duplicate to a block at another hotel" {
  expect links_in("""
    2027-01-31,block,G,choir,{march},90,1,CHOIR
    {member_with_duplicate()}
    2027-02-01,cancel,G
    {each("2027-01-30", "2027-02-01")},block,H,choir,OPO,2027-03-01,2027-03-04,90,1,CHOIR
    """)
    == "G>M X>M"
}

test "a duplicate gives way to the block at its member's hotel" {
  expect links_in("""
    {block_of_three}
    2027-01-01,block,H,choir,OPO,2027-03-01,2027-03-04,90,3,CHOIR
    {member_with_duplicate()}
    2027-02-01,cancel,G
    {each("2027-01-31", "2027-02-02")},cancel,H
    """)
    == "G>M X>M"
}

test "a duplicate that stands in for the member's own booking doesn't give way" {
  expect links_in("""
    {block_of_three}
    2027-01-05,book,A,mia,{march},90
    2027-01-20 10:02,cancel,A
    {member_with_duplicate()}
    2027-02-01,cancel,G
    """)
    == "A>X X>M"
}

test "a block that has none of the member's nights doesn't end as her duplicate" {
  expect links_in("""
    2027-01-01,block,G,choir,LIS,2027-03-04,2027-03-06,90,1,CHOIR
    2027-01-20 10:00,book,M,mia,{march},90,1,CHOIR
    2027-01-20 10:01,book,X,mia,LIS,2027-03-03,2027-03-06,90,1,CHOIR
    2027-01-20 10:05,cancel,X
    2027-02-01,cancel,G
    """)
    == "G>X"
}
