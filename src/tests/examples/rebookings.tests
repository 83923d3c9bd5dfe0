// Examples of which booking replaces a canceled one.
import /src/samples { ledger_of }
import ../reports { links_in }
import ./rows { booked_a, links_beside, march }

test "a replacement is booked within the window, before or after" {
  inside = each("2027-01-29 12:00", "2027-02-01 12:00", "2027-02-04 12:00")
  expect links_beside("{inside},book,B,ann,{march},100") == "A>B"
  outside = each("2027-01-29 11:59", "2027-02-04 12:01")
  expect links_beside("{outside},book,B,ann,{march},100") == ""
}

test "a replacement is the same guest's, and shares a night" {
  expect links_beside("2027-02-01,book,B,bob,{march},80") == ""
  expect links_beside("2027-02-01,book,B,ann,LIS,2027-03-04,2027-03-05,80") == ""
  expect links_beside("2027-02-01,book,B,ann,LIS,2027-02-01,2027-03-02,80") == "A>B"
  expect links_beside("2027-02-01,book,B,ann,OPO,2027-03-03,2027-03-09,80") == "A>B"
}

test "the same hotel and the same dates are preferred" {
  expect links_beside("""
    2027-02-01 12:00,book,B,ann,OPO,2027-03-01,2027-03-04,80
    2027-02-01 12:01,book,C,ann,LIS,2027-03-01,2027-03-09,80
    2027-02-03 12:00,book,D,ann,{march},80
    """)
    == "A>D"
}

test "the most shared nights win, and then the fewest others, before the nearest in time" {
  nearest = "2027-02-01 12:00,book,B,ann,LIS"
  later = "2027-02-03,book,C,ann,LIS"
  expect links_beside("{nearest},2027-03-01,2027-03-03,100\n{later},2027-03-01,2027-03-09,100")
    == "A>C"
  expect links_beside("{nearest},2027-02-27,2027-03-03,100\n{later},2027-02-28,2027-03-03,100")
    == "A>C"
  expect links_beside("{nearest},2027-02-28,2027-03-03,100\n{later},2027-02-28,2027-03-03,100")
    == "A>B"
}

test "a booking for the nights before or after doesn't keep an exact match from choosing first" {
  neighbor = each("2027-02-27,2027-03-01", "2027-03-04,2027-03-06")
  expect links_beside("""
    2027-01-01,book,B,ann,LIS,2027-03-02,2027-03-03,100
    2027-02-01 18:00,cancel,B
    2027-02-01 12:00,book,C,ann,{march},100
    2027-02-01 12:00,book,D,ann,LIS,{neighbor},100
    """)
    == "A>C"
}

test "a booking with other dates isn't skipped over on the way back to the first ones" {
  expect links_beside("""
    2027-02-01 12:00,book,B,ann,LIS,2027-03-01,2027-03-03,100
    2027-02-01 15:00,cancel,B
    2027-02-01 15:00,book,C,ann,{march},100
    """)
    == "A>B B>C"
}

test "one booking can be replaced by two that are back to back" {
  expect links_beside("""
    2027-02-01,book,B,ann,LIS,2027-03-01,2027-03-02,80
    2027-02-01,book,C,ann,LIS,2027-03-02,2027-03-04,90
    """)
    == "A>B A>C"
}

test "one replacement doesn't cover two canceled rooms" {
  expect links_beside("""
    2027-01-01,book,B,ann,LIS,2027-03-01,2027-03-02,100
    2027-02-01 12:01,cancel,B
    2027-02-01 12:02,book,C,ann,{march},80
    """)
    == "A>C"
}

test "a chain of rebookings isn't cut short" {
  expect links_in("""
    {booked_a}
    2027-02-01 10:00,book,B,ann,LIS,2027-03-01,{each("2027-03-04", "2027-03-05")},90
    2027-02-01 10:50,cancel,A
    2027-02-01 11:00,book,C,ann,{march},80
    2027-02-01 11:30,cancel,B
    """)
    == "A>B B>C"
}

test "a chain is followed when only dates are given" {
  expect links_in("""
    {booked_a}
    2027-02-01,cancel,A
    2027-02-01,book,B,ann,{march},90
    2027-02-01,cancel,B
    2027-02-01,book,C,ann,{march},80
    """)
    == "A>B B>C"
}

test "another hotel's cancellation doesn't take a booking from the one that it replaced" {
  expect links_beside("""
    2027-02-01 12:01,book,B,ann,LIS,2027-02-28,2027-03-04,100
    2027-01-01,book,C,ann,OPO,2027-03-03,2027-03-06,100
    2027-02-03,cancel,C
    """)
    == "A>B"
}

test "a booking doesn't take a replacement from the one that it went on as" {
  expect links_in("""
    {booked_a},2
    2027-02-01 12:00,cancel,A
    2027-02-01 12:00,book,B,ann,LIS,2027-03-01,2027-03-03,100
    2027-02-01 15:00,cancel,B
    2027-02-01 15:00,book,C,ann,{march},100
    """)
    == "A>B B>C"
}

test "a booking's own rooms don't replace each other" {
  expect links_in("{booked_a},3\n2027-01-01 10:00,cancel,A,,,,,,1") == ""
}

test "two rooms that are rebooked each get their own replacement" {
  expect links_in("""
    {booked_a}
    2027-01-01 09:01,book,B,ann,{march},100
    2027-01-02 09:00,book,C,ann,{march},80,2
    2027-01-02 09:01,cancel,A
    2027-01-02 09:02,cancel,B
    """)
    == "A>C B>C"
}

test "the nearest booking is left to a room that has no other replacement" {
  expect links_beside("""
    2027-01-01 09:05,book,B,ann,{march},100
    2027-02-03 12:00,book,C,ann,{march},90
    2027-02-04 12:00,cancel,B
    2027-02-06 12:00,book,D,ann,{march},90
    """)
    == "A>C B>D"
}

test "four rooms whose rebookings overlap, some of them as price drops, are all replaced" {
  ledger = ledger_of("""
    2027-01-01,book,A,ann,{march},100
    2027-01-01,book,B,ann,{march},100
    2027-01-01,book,C,ann,{march},100
    2027-01-01,book,D,ann,{march},100
    2027-01-24 22:00,cancel,A
    2027-01-26 15:00,book,A1,ann,{march},100
    2027-01-29 17:00,cancel,A1
    2027-01-29 17:00,book,A2,ann,{march},80
    2027-01-29 18:00,cancel,B
    2027-01-29 18:00,book,B1,ann,{march},80
    2027-02-01 20:00,cancel,B1
    2027-02-03 03:00,book,B2,ann,{march},80
    2027-01-24 22:00,cancel,C
    2027-01-24 22:00,book,C1,ann,{march},80
    2027-01-28 05:00,cancel,C1
    2027-01-26 15:00,book,C2,ann,{march},100
    2027-01-30 16:00,cancel,D
    2027-01-31 13:00,book,D1,ann,{march},80
    """)
  for id in 0..ledger.lots.size { expect ledger.lost_rooms(id) == 0 }
}
