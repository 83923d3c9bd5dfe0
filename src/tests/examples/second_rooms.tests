// Examples of lost rooms that mustn't be taken for duplicates.
import server/scenarios
import /src/main { report_of, run_tool }
import /src/samples { file_of }
import ../reports { links_in }
import ./rows { booked_a, five_nights, links_beside, march }

test "a second room that's rebooked and soon given up isn't a duplicate of the first" {
  expect links_in("""
    {booked_a}
    2027-01-01 09:05,book,B,ann,{march},100
    2027-02-10 10:00,cancel,B
    2027-02-10 10:05,book,C,ann,{march},90
    2027-02-12 10:00,cancel,C
    """)
    == "B>C"
}

test "a rebooking is still a duplicate of a booking that could have replaced the first one itself" {
  expect links_beside("""
    2027-01-10,book,B,ann,{march},90
    2027-02-01 12:00,book,C,ann,{march},90
    2027-02-02,cancel,C
    """)
    == "A>C C>B"
}

test "only a rebooking's spare room is a duplicate of a booking for other nights" {
  expect links_beside("""
    {each("2027-01-01", "2027-01-31")},book,K,ann,LIS,2027-03-08,2027-03-10,100,2
    2027-02-01 12:00,book,B,ann,LIS,2027-03-01,2027-03-09,100,2
    2027-02-02,cancel,B
    """)
    == "A>B B>K"
}

test "a duplicate's own duplicate needn't have the kept nights, unless it stands in for a room" {
  rows = """
    2027-01-01,book,K,ann,LIS,2027-03-08,2027-03-10,100
    {each("2027-01-30", "2027-02-01")},book,B,ann,LIS,2027-03-01,2027-03-09,100
    2027-02-01 12:00,book,C,ann,{march},100
    2027-02-01 12:05,cancel,C
    2027-02-02,cancel,B
    """
  expect links_in(rows) == "B>K C>B"
  expect links_beside(rows) == "A>C C>B"
}

test "a rebooking that can't be a days-old booking's duplicate takes its next choice" {
  expect links_in("""
    2027-01-01 00:05,book,K,ann,LIS,2027-03-02,2027-03-05,90
    2027-01-01 00:55,book,A,ann,LIS,2027-03-05,2027-03-10,100
    2027-01-01 00:55,cancel,A
    2027-01-01 01:50,book,B,ann,LIS,2027-03-03,2027-03-08,100
    2027-01-02 01:50,cancel,B
    2027-01-04 00:55,book,C,ann,OPO,2027-03-02,2027-03-08,100
    """)
    == "A>B B>C"
}

test "a booking is no duplicate if its own duplicate stands in for a second room" {
  // D could be C's duplicate, and C could be K's. But D stands in for A, which was held beside K.
  expect links_in("""
    2027-01-04 00:01,book,A,ann,LIS,2027-03-05,2027-03-07,100
    2027-01-05 20:40,book,K,ann,LIS,2027-03-02,2027-03-08,110
    2027-01-08 20:41,cancel,A
    2027-01-08 20:42,book,B,ann,OPO,2027-03-05,2027-03-06,100
    2027-01-08 20:43,cancel,B
    2027-01-08 20:53,book,C,ann,LIS,2027-03-02,2027-03-08,100
    2027-01-08 21:42,book,D,ann,LIS,2027-03-04,2027-03-07,80
    2027-01-08 23:42,cancel,D
    2027-01-11 20:53,cancel,C
    2027-01-15 20:40,cancel,K
    """)
    == "A>B B>D D>C"
}

test "a rebooking's one spare room is a duplicate of only one other room" {
  expect links_beside("""
    2027-01-01 09:00,book,B1,ann,{march},100
    2027-01-01 09:00,book,B2,ann,{march},100
    2027-02-01 12:00,book,C,ann,{march},100,2
    2027-02-02,cancel,C
    """)
    == "A>C C>B1"
}

test "a trip that's rebooked and called off doesn't disappear into another" with scenarios {
  rows = """
    2027-01-01 10:00,book,K,ann,OPO,2027-03-09,2027-03-12,100
    2027-01-05 10:00,book,A,ann,{five_nights},200
    2027-02-01 10:00,cancel,A
    2027-02-01 10:05,book,B,ann,LIS,2027-03-01,2027-03-10,180
    2027-02-02 12:00,cancel,B
    """
  expect report_of("stays --csv", rows) == """
    stay,guest,hotel,arrival,departure,result,bookings,held_nights,lost_nights,lost_revenue,repricing_loss
    K,ann,OPO,2027-03-09,2027-03-12,expected,1,3,0,0.00,0.00
    A,ann,LIS,2027-03-01,2027-03-10,canceled,2,0,9,1620.00,0.00
    """
}

test "a rebooking that soon goes doesn't hide the loss of a recent booking's room" with scenarios {
  input = file_of("""
    2027-01-10 10:00,book,A,ann,{five_nights},200,2
    2027-01-11 10:00,cancel,A,,,,,,1
    2027-01-11 10:05,book,B,ann,{five_nights},150
    2027-01-11 12:00,cancel,B
    """)
  expect run_tool("stays - --csv", input: input).stdout.lines()[1..]
    == ["A,ann,LIS,2027-03-01,2027-03-06,expected,2,5,5,750.00,0.00"]
}
