// The columns and rows of each listing, and its filters.
import server/scenarios
import ./main { prints, report_of, run_tool }
import ./samples { file_of }
import ./tests/examples/rows { shorter_and_longer }

test "`nights` counts each night at each hotel" with scenarios {
  expect run_tool("nights spring.csv") == prints("""
    hotel  night       added  removed  held  lost  lost_revenue  repricing_loss
    LIS    2027-03-01     10        6     4     1        110.00           35.00
    LIS    2027-03-02     12        8     4     2        250.00           35.00
    LIS    2027-03-03      4        3     1     1        140.00           35.00
    OPO    2027-03-01      3        0     3     0          0.00            0.00
    OPO    2027-03-02      4        1     3     1         90.00            0.00
    OPO    2027-03-03      1        0     1     0          0.00            0.00
    """)
}

test "`stays` lists each stay, or those for one hotel and night" with scenarios {
  expect run_tool("stays spring.csv --csv") == prints("""
    stay,guest,hotel,arrival,departure,result,bookings,held_nights,lost_nights,lost_revenue,repricing_loss
    R100,g-choir,LIS,2027-03-01,2027-03-03,stayed,4,6,2,220.00,0.00
    R101,g-ann,LIS,2027-03-01,2027-03-04,stayed,3,3,0,0.00,105.00
    R102,g-bob,LIS,2027-03-02,2027-03-04,canceled,1,0,2,280.00,0.00
    R105,g-cy,OPO,2027-03-01,2027-03-04,stayed,2,3,0,0.00,0.00
    R106,g-dee,OPO,2027-03-01,2027-03-03,stayed,1,2,0,0.00,0.00
    R107,g-dee,OPO,2027-03-01,2027-03-03,stayed,1,2,0,0.00,0.00
    R110,g-eve,OPO,2027-03-02,2027-03-03,no-show,2,0,1,90.00,0.00
    """)
  expect run_tool("stays spring.csv --csv --hotel OPO --night 2027-03-03") == prints("""
    stay,guest,hotel,arrival,departure,result,bookings,held_nights,lost_nights,lost_revenue,repricing_loss
    R105,g-cy,OPO,2027-03-01,2027-03-04,stayed,2,3,0,0.00,0.00
    """)
}

test "`bookings` says what became of each booking" with scenarios {
  expect run_tool("bookings spring.csv --csv") == prints("""
    stay,booking,guest,hotel,arrival,departure,status,verdict,replaced_by,rooms,rate
    R100,R100,g-choir,LIS,2027-03-01,2027-03-03,canceled,split,R103,1,110.00
    R100,R100,g-choir,LIS,2027-03-01,2027-03-03,canceled,split,R104,1,110.00
    R100,R100,g-choir,LIS,2027-03-01,2027-03-03,canceled,split,R109,1,110.00
    R100,R100,g-choir,LIS,2027-03-01,2027-03-03,canceled,lost,,1,110.00
    R100,R103,g-mia,LIS,2027-03-01,2027-03-03,occupied,held,,1,110.00
    R100,R104,g-ned,LIS,2027-03-01,2027-03-03,occupied,held,,1,110.00
    R100,R109,g-oda,LIS,2027-03-01,2027-03-03,occupied,held,,1,110.00
    R101,R101,g-ann,LIS,2027-03-01,2027-03-04,canceled,rebooked,R108,1,150.00
    R101,R108,g-ann,LIS,2027-03-01,2027-03-04,canceled,rebooked,R111,1,130.00
    R101,R111,g-ann,LIS,2027-03-01,2027-03-04,occupied,held,,1,115.00
    R102,R102,g-bob,LIS,2027-03-02,2027-03-04,canceled,lost,,1,140.00
    R105,R105,g-cy,OPO,2027-03-01,2027-03-02,occupied,held,,1,95.00
    R105,R112,g-cy,OPO,2027-03-02,2027-03-04,occupied,held,,1,105.00
    R106,R106,g-dee,OPO,2027-03-01,2027-03-03,occupied,held,,1,100.00
    R107,R107,g-dee,OPO,2027-03-01,2027-03-03,occupied,held,,1,100.00
    R110,R110,g-eve,LIS,2027-03-02,2027-03-03,canceled,moved,R113,1,135.00
    R110,R113,g-eve,OPO,2027-03-02,2027-03-03,no-show,lost,,1,90.00
    """)
  expect run_tool("bookings spring.csv --csv --hotel LIS --night 2027-03-03") == prints("""
    stay,booking,guest,hotel,arrival,departure,status,verdict,replaced_by,rooms,rate
    R101,R101,g-ann,LIS,2027-03-01,2027-03-04,canceled,rebooked,R108,1,150.00
    R101,R108,g-ann,LIS,2027-03-01,2027-03-04,canceled,rebooked,R111,1,130.00
    R101,R111,g-ann,LIS,2027-03-01,2027-03-04,occupied,held,,1,115.00
    R102,R102,g-bob,LIS,2027-03-02,2027-03-04,canceled,lost,,1,140.00
    """)
}

test "`pace` shows how a night built up" with scenarios {
  expect run_tool("pace spring.csv --hotel LIS --night 2027-03-02") == prints("""
    hotel  night       date        days_before  added  removed  on_books  wanted
    LIS    2027-03-02  2026-12-01           91      4        0         4       4
    LIS    2027-03-02  2026-12-20           72      1        0         5       5
    LIS    2027-03-02  2027-01-04           57      1        0         6       6
    LIS    2027-03-02  2027-01-10           51      1        0         7       6
    LIS    2027-03-02  2027-01-11           50      1        0         8       6
    LIS    2027-03-02  2027-01-20           41      1        1         8       6
    LIS    2027-03-02  2027-01-25           36      1        0         9       6
    LIS    2027-03-02  2027-02-01           29      0        4         5       5
    LIS    2027-03-02  2027-02-05           25      1        0         6       6
    LIS    2027-03-02  2027-02-10           20      0        1         5       5
    LIS    2027-03-02  2027-02-12           18      1        1         5       5
    LIS    2027-03-02  2027-02-24            6      0        1         4       4
    """)
}

test "a shift is listed for a night of either booking" with scenarios {
  rows = """
    2027-01-05 10:00,book,A1,ann,LIS,2027-03-01,2027-03-03,100
    2027-01-20 10:00,cancel,A1
    2027-01-22 10:00,book,A2,ann,LIS,2027-03-08,2027-03-10,100
    2027-01-06 10:00,book,B1,bob,LIS,2027-03-08,2027-03-10,100
    2027-01-20 09:00,book,B2,bob,LIS,2027-03-22,2027-03-24,100
    2027-01-20 10:00,cancel,B1
    2027-01-20 11:00,book,B3,bob,LIS,2027-03-15,2027-03-17,100
    2027-01-07 10:00,book,C1,cy,LIS,2027-03-01,2027-03-03,100
    2027-01-08 10:00,book,C2,cy,LIS,2027-03-22,2027-03-24,110
    2027-01-20 10:00,cancel,C1
    2027-01-21 09:00,book,C3,cy,LIS,2027-03-08,2027-03-10,100
    2027-01-21 10:00,cancel,C2
    2027-01-09 10:00,book,D1,dee,LIS,2027-03-01,2027-03-03,100
    2027-01-20 10:00,cancel,D1
    2027-01-20 10:05,book,D2,dee,LIS,2027-03-06,2027-03-08,100
    2027-01-10 10:00,book,E1,eve,LIS,2027-03-08,2027-03-10,100
    2027-01-10 10:05,book,E2,eve,LIS,2027-03-15,2027-03-17,100
    2027-01-11 10:00,cancel,E2
    """
  expect report_of("shifts --shift 30 --shift-window 2d --night 2027-03-08 --csv", rows) == """
    stay,booking,replaced_by,guest,hotel,arrival,departure,new_arrival,new_departure,days,rooms,value,new_value
    A1,A1,A2,ann,LIS,2027-03-01,2027-03-03,2027-03-08,2027-03-10,7,1,200.00,200.00
    B1,B1,B3,bob,LIS,2027-03-08,2027-03-10,2027-03-15,2027-03-17,7,1,200.00,200.00
    C2,C2,C3,cy,LIS,2027-03-22,2027-03-24,2027-03-08,2027-03-10,-14,1,220.00,200.00
    """
}

test "shifts are listed as a table, and for one hotel" with scenarios {
  input = file_of(shorter_and_longer)
  expect run_tool("shifts - --shift 7 --hotel LIS", input: input) == prints("""
    stay  booking  replaced_by  guest  hotel  arrival     departure   new_arrival  new_departure  days  rooms   value  new_value
    A1    A1       A2           ann    LIS    2027-03-01  2027-03-04  2027-03-05   2027-03-06        4      1  360.00     110.00
    B1    B1       B2           bob    LIS    2027-03-01  2027-03-02  2027-03-04   2027-03-06        3      1  100.00     180.00
    """)
  expect run_tool("shifts - --shift 7 --hotel OPO", input: input).stdout.lines().size == 1
}
