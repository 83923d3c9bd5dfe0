// Examples of how the reports show rooms that check out.
import server/scenarios
import /src/main { report_of, run_tool }
import /src/samples { file_of }

test "leaving on time changes only the summary's last event" with scenarios {
  rows = """
    2027-01-05,book,A,ann,LIS,2027-03-01,2027-03-03,100,3
    2027-03-01,check_in,A
    """
  left = file_of("{rows}\n2027-03-03,check_out,A,,,,,,1\n2027-03-04,check_out,A,,,,,,1")
  for report in ["stays", "bookings", "nights", "pace"] {
    expect run_tool("{report} -", input: left) == run_tool("{report} -", input: file_of(rows))
  }

  expect run_tool("summary -", input: left).stdout.contains("Nights up to 2027-03-04")
}

test "the bookings show the nights that were kept, and then those given back" with scenarios {
  rows = """
    2027-01-05 10:00,book,A1,ann,LIS,2027-03-01,2027-03-05,120
    2027-03-01 15:00,check_in,A1
    2027-03-03 10:00,check_out,A1
    2027-01-06 10:00,book,B1,bob,LIS,2027-03-01,2027-03-03,100
    2027-03-01 16:00,check_in,B1
    2027-03-03 09:00,check_out,B1
    2027-01-07 10:00,book,C1,cy,LIS,2027-03-01,2027-03-04,90
    2027-03-01 14:00,check_in,C1
    2027-03-01 18:00,check_out,C1
    2027-01-08 10:00,book,D1,dee,OPO,2027-03-01,2027-03-02,80
    2027-03-01,check_out,D1
    2027-03-01,check_in,D1
    2027-01-09 10:00,book,E1,eve,OPO,2027-03-01,2027-03-03,80
    2027-03-01 20:00,check_in,E1
    2027-03-04 08:00,check_out,E1
    """
  expect report_of("bookings --csv", rows) == """
    stay,booking,guest,hotel,arrival,departure,status,verdict,replaced_by,rooms,rate
    A1,A1,ann,LIS,2027-03-01,2027-03-03,occupied,held,,1,120.00
    A1,A1,ann,LIS,2027-03-03,2027-03-05,left early,lost,,1,120.00
    B1,B1,bob,LIS,2027-03-01,2027-03-03,occupied,held,,1,100.00
    C1,C1,cy,LIS,2027-03-01,2027-03-02,occupied,held,,1,90.00
    C1,C1,cy,LIS,2027-03-02,2027-03-04,left early,lost,,1,90.00
    D1,D1,dee,OPO,2027-03-01,2027-03-02,occupied,held,,1,80.00
    E1,E1,eve,OPO,2027-03-01,2027-03-03,occupied,held,,1,80.00
    """
}

test "nights that are given back are removed and lost" with scenarios {
  rows = """
    2027-01-05 10:00,book,A1,ann,LIS,2027-03-01,2027-03-05,100,4
    2027-02-01 10:00,cancel,A1,,,,,,1
    2027-03-01 15:00,check_in,A1
    2027-03-02 10:00,check_out,A1,,,,,,1
    2027-03-04 10:00,check_out,A1
    """
  expect report_of("nights --csv", rows) == """
    hotel,night,added,removed,held,lost,lost_revenue,repricing_loss
    LIS,2027-03-01,4,1,3,1,100.00,0.00
    LIS,2027-03-02,4,2,2,2,200.00,0.00
    LIS,2027-03-03,4,2,2,2,200.00,0.00
    LIS,2027-03-04,4,4,0,4,400.00,0.00
    """
}

test "nights that are given back and rebooked for less are repriced" with scenarios {
  rows = """
    2027-01-05 10:00,book,A1,ann,LIS,2027-03-01,2027-03-05,120
    2027-03-01 15:00,check_in,A1
    2027-03-03 09:00,book,A2,ann,LIS,2027-03-03,2027-03-05,90
    2027-03-03 10:00,check_out,A1
    2027-01-07 10:00,book,C1,cy,LIS,2027-03-01,2027-03-05,150
    2027-02-01 10:00,cancel,C1
    2027-02-01 10:05,book,C2,cy,LIS,2027-03-01,2027-03-05,130
    2027-03-01 14:00,check_in,C2
    2027-03-04 08:00,check_out,C2
    """
  expect report_of("stays --csv", rows) == """
    stay,guest,hotel,arrival,departure,result,bookings,held_nights,lost_nights,lost_revenue,repricing_loss
    A1,ann,LIS,2027-03-01,2027-03-05,stayed,2,4,0,0.00,60.00
    C1,cy,LIS,2027-03-01,2027-03-04,stayed,2,3,1,130.00,60.00
    """
}

test "nights that are given back leave the pace on the day of the check-out" with scenarios {
  rows = """
    2027-01-05 10:00,book,A1,ann,LIS,2027-03-01,2027-03-05,120
    2027-03-01 15:00,check_in,A1
    2027-03-03 09:00,book,A2,ann,LIS,2027-03-03,2027-03-05,90
    2027-03-03 10:00,check_out,A1
    2027-01-06 10:00,book,B1,bob,LIS,2027-03-01,2027-03-05,100
    2027-03-01 16:00,check_in,B1
    2027-03-02 09:00,check_out,B1
    2027-03-02 09:30,book,B2,bob,OPO,2027-03-02,2027-03-05,95
    2027-01-07 10:00,book,C1,cy,LIS,2027-03-01,2027-03-05,150
    2027-02-01 10:00,cancel,C1
    2027-02-01 10:05,book,C2,cy,LIS,2027-03-01,2027-03-05,130
    2027-03-01 14:00,check_in,C2
    2027-03-04 08:00,check_out,C2
    """
  expect report_of("pace --night 2027-03-04 --csv", rows) == """
    hotel,night,date,days_before,added,removed,on_books,wanted
    LIS,2027-03-04,2027-01-05,58,1,0,1,1
    LIS,2027-03-04,2027-01-06,57,1,0,2,2
    LIS,2027-03-04,2027-01-07,56,1,0,3,3
    LIS,2027-03-04,2027-02-01,31,1,1,3,3
    LIS,2027-03-04,2027-03-02,2,0,1,2,2
    LIS,2027-03-04,2027-03-03,1,1,1,2,2
    LIS,2027-03-04,2027-03-04,0,0,1,1,1
    OPO,2027-03-04,2027-03-02,2,1,0,1,1
    """
}
