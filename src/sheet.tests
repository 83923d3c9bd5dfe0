// How tables and CSV write unusual cells.
import server/scenarios
import ./main { prints, run_tool }
import ./samples { file_of }

test "a shift's code can't run as a formula, and its days stay a plain number" with scenarios {
  input = file_of("""
    2027-01-01,book,=A,ann,LIS,2027-03-08,2027-03-09,9
    2027-01-09,cancel,=A
    2027-01-09,book,B,ann,LIS,2027-03-01,2027-03-02,9
    """)
  row = run_tool("shifts - --shift 7 --csv", input: input).stdout.lines()[1]
  expect row.count("'=A") == 2 and row.ends_with(",-7,1,9.00,9.00")
}

test "in CSV, a row with a negative number has all its cells in quotes" with scenarios {
  expect run_tool("nights export.csv --hotel LIS --csv") == prints("""
    hotel,night,added,removed,held,lost,lost_revenue,repricing_loss
    "LIS","2027-03-01","4","2","2","0","0.00","-10.00"
    "LIS","2027-03-02","4","2","2","0","0.00","-10.00"
    "LIS","2027-03-03","3","1","2","0","0.00","-10.00"
    LIS,2027-03-04,1,0,1,0,0.00,0.00
    """)
}

test "a code can't run as a spreadsheet's formula, or control the terminal" with scenarios {
  input = file_of("2027-01-01,book,A,ann,=H\u{1b}[2J,2027-03-01,2027-03-02,9")
  expect run_tool("nights - --csv", input: input).stdout.contains("'=H")
  expect not run_tool("nights -", input: input).stdout.contains("\u{1b}")
}
