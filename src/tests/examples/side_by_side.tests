// Examples of rooms that were occupied side by side, which are never merged.
import server/scenarios
import /src/main { report_of }
import ./rows { five_nights, march }

// Ann has two rooms side by side, and leaves the older and dearer one early.
const two_rooms = """
  2027-01-10 10:00,book,A,ann,{five_nights},150
  2027-01-20 10:00,book,B,ann,{five_nights},100
  2027-03-01 15:00,check_in,A
  2027-03-01 15:00,check_in,B
  2027-03-03 10:00,check_out,A
  """

test "two rooms that were occupied side by side are two stays" with scenarios {
  rows = """
    {two_rooms}
    2027-03-01 14:00,book,C,bob,{five_nights},100
    2027-03-01 14:05,book,D,bob,{five_nights},100
    2027-03-01 14:10,check_in,C
    2027-03-01 14:10,check_in,D
    2027-03-04 10:00,check_out,C
    """
  expect report_of("stays --csv", rows) == """
    stay,guest,hotel,arrival,departure,result,bookings,held_nights,lost_nights,lost_revenue,repricing_loss
    A,ann,LIS,2027-03-01,2027-03-03,stayed,1,2,3,450.00,0.00
    B,ann,LIS,2027-03-01,2027-03-06,stayed,1,5,0,0.00,0.00
    C,bob,LIS,2027-03-01,2027-03-04,stayed,1,3,2,200.00,0.00
    D,bob,LIS,2027-03-01,2027-03-06,stayed,1,5,0,0.00,0.00
    """
}

test "two rooms that are both left early were both wanted" with scenarios {
  rows = "{two_rooms}\n2027-03-03 10:01,check_out,B"
  expect report_of("pace --night 2027-03-04 --csv", rows) == """
    hotel,night,date,days_before,added,removed,on_books,wanted
    LIS,2027-03-04,2027-01-10,53,1,0,1,1
    LIS,2027-03-04,2027-01-20,43,1,0,2,2
    LIS,2027-03-04,2027-03-03,1,0,2,0,0
    """
}

test "a block's nights given back don't go to the members who stayed beside it" with scenarios {
  rows = """
    2027-01-05 10:00,block,K,org,{march},100,5,G
    2027-01-11 10:00,book,M1,m1,{march},100,1,G
    2027-01-12 10:00,book,M2,m2,{march},100,1,G
    2027-01-13 10:00,book,M3,m3,{march},100,1,G
    2027-02-01 10:00,cancel,K,,,,,,2
    2027-03-01 15:00,check_in,K
    2027-03-01 15:00,check_in,M1
    2027-03-01 15:00,check_in,M2
    2027-03-01 15:00,check_in,M3
    2027-03-03 10:00,check_out,K,,,,,,2
    """
  expect report_of("nights --csv", rows) == """
    hotel,night,added,removed,held,lost,lost_revenue,repricing_loss
    LIS,2027-03-01,8,2,6,0,0.00,0.00
    LIS,2027-03-02,8,2,6,0,0.00,0.00
    LIS,2027-03-03,8,4,4,2,200.00,0.00
    """
}

test "a room that checks in no sooner, or has no kept night, replaces those given back"
    with scenarios {
  rows = """
    2027-01-10 10:00,book,A1,ann,{five_nights},150
    2027-03-01 15:00,check_in,A1
    2027-03-03 09:50,book,A2,ann,LIS,2027-03-03,2027-03-06,100
    2027-03-03 09:55,check_in,A2
    2027-03-03 10:00,check_out,A1
    2027-01-11 10:00,book,B1,bob,{five_nights},150
    2027-03-01 15:00,check_in,B1
    2027-03-01 15:40,check_out,B1
    2027-03-01 15:45,book,B2,bob,{five_nights},100
    2027-03-01 15:50,check_in,B2
    2027-01-12 10:00,book,C1,cy,{five_nights},150
    2027-03-01 15:00,check_in,C1
    2027-03-01 15:35,book,C2,cy,{five_nights},100
    2027-03-01 15:40,check_in,C2
    2027-03-01 15:40,check_out,C1
    """
  expect report_of("stays --csv", rows) == """
    stay,guest,hotel,arrival,departure,result,bookings,held_nights,lost_nights,lost_revenue,repricing_loss
    A1,ann,LIS,2027-03-01,2027-03-06,stayed,2,5,0,0.00,150.00
    B1,bob,LIS,2027-03-01,2027-03-06,stayed,2,6,0,0.00,200.00
    C1,cy,LIS,2027-03-01,2027-03-06,stayed,2,6,0,0.00,200.00
    """
}

test "nights given back pass over a price drop that leads to the room beside them" with scenarios {
  rows = """
    2027-01-01 10:00,book,A,ann,LIS,2027-03-01,2027-03-05,200
    2027-01-10 10:00,book,B,ann,LIS,2027-03-01,2027-03-05,150
    2027-01-20 10:00,book,K,ann,LIS,2027-03-01,2027-03-05,100
    2027-01-20 10:05,cancel,B
    2027-03-01 15:00,check_in,A
    2027-03-01 15:00,check_in,K
    2027-03-03 10:00,check_out,A
    2027-03-03 12:00,book,C,ann,LIS,2027-03-03,2027-03-05,210
    """
  expect report_of("bookings --csv", rows) == """
    stay,booking,guest,hotel,arrival,departure,status,verdict,replaced_by,rooms,rate
    A,A,ann,LIS,2027-03-01,2027-03-03,occupied,held,,1,200.00
    A,A,ann,LIS,2027-03-03,2027-03-05,left early,rebooked,C,1,200.00
    A,C,ann,LIS,2027-03-03,2027-03-05,open,held,,1,210.00
    B,B,ann,LIS,2027-03-01,2027-03-05,canceled,rebooked,K,1,150.00
    B,K,ann,LIS,2027-03-01,2027-03-05,occupied,held,,1,100.00
    """
}
