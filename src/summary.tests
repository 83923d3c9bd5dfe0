// What the summary prints.
import server/scenarios
import ./main { prints, report_of, run_tool }
import ./samples { file_of, header }
import ./tests/examples/rows { shorter_and_longer }

test "the summary has the cancellation rates, the fates, repricing and the build-up"
    with scenarios {
  expect run_tool("summary spring.csv") == prints("""
    Hotel       Bookings  Canceled  Looks like  Stays  Truly canceled  True rate  No-shows
    LIS                9         5       55.6%      3               1      33.3%         0
    OPO                5         0        0.0%      4               0       0.0%         1
    All hotels        14         5       35.7%      7               1      14.3%         1

    What became of the bookings      Room nights     Value
    Held to the end                           16  1,710.00
    Rebooked at the same hotel                 6    840.00
    Split into group members' rooms            6    660.00
    Duplicates                                 0      0.00
    Moved to another hotel                     1    135.00
    Dropped when dates changed                 0      0.00
    Lost from stays that went ahead            2    220.00
    Lost to no-shows                           1     90.00
    Lost to true cancellations                 2    280.00
    All booked                                34  3,935.00

    Repricing              Room nights  Revenue lost
    Kept at a lower rate             3        105.00
    Kept at a higher rate            0          0.00
    Net                              3        105.00

    Nights up to 2027-03-03  On the books  Really wanted  Share of final
    180 days before                     0              0            0.0%
    90 days before                      8              8           50.0%
    60 days before                     11             11           68.8%
    30 days before                     24             18          112.5%
    14 days before                     15             15           93.8%
    7 days before                      17             17          106.3%
    1 day before                       17             17          106.3%
    On the day                         17             17          106.3%
    Finally held                       16             16          100.0%
    """)
}

test "a summary with no bookings, or only future ones" with scenarios {
  expect run_tool("summary -", input: header) == prints("There are no bookings.")
  future = file_of("2027-01-01,book,A,ann,LIS,2027-03-01,2027-03-02,9")
  expect run_tool("summary -", input: future).stdout
    .contains("No booked night had come by 2027-01-01")
}

test "the summary counts a shifted room for the nights of the shorter booking" with scenarios {
  expect report_of("summary --shift 7", shorter_and_longer) == """
    Hotel       Bookings  Canceled  Looks like  Stays  Truly canceled  True rate  No-shows
    LIS                5         3       60.0%      3               1      33.3%         0
    All hotels         5         3       60.0%      3               1      33.3%         0
    
    What became of the bookings      Room nights   Value
    Held to the end                            3  290.00
    Rebooked at the same hotel                 0    0.00
    Split into group members' rooms            0    0.00
    Duplicates                                 0    0.00
    Moved to another hotel                     0    0.00
    Shifted to other dates                     2  220.00
    Dropped when dates changed                 2  240.00
    Lost from stays that went ahead            1  100.00
    Lost to no-shows                           0    0.00
    Lost to true cancellations                 1   80.00
    All booked                                 9  930.00
    
    Repricing              Room nights  Revenue lost
    Kept at a lower rate             0          0.00
    Kept at a higher rate            0          0.00
    Net                              0          0.00
    
    No booked night had come by 2027-01-22. `rebooked pace` shows the build-up so far.
    """
}

test "with --shift, the summary has a line for shifts even if there are none" with scenarios {
  lines = run_tool("summary spring.csv --shift 365").stdout.lines()
  expect lines.count(line => line.starts_with("Shifted")) == 1
  expect lines.filter(line => not line.starts_with("Shifted"))
    == run_tool("summary spring.csv").stdout.lines()
}

test "the summary has nights that are given back as lost from a stay that went ahead"
    with scenarios {
  rows = """
    2027-01-05 10:00,book,A1,ann,LIS,2027-03-01,2027-03-05,120
    2027-03-01 15:00,check_in,A1
    2027-03-03 10:00,check_out,A1
    2027-01-06 10:00,book,B1,bob,LIS,2027-03-01,2027-03-04,100
    2027-03-01 16:00,check_in,B1
    2027-03-04 09:00,check_out,B1
    2027-01-07 10:00,book,C1,cy,LIS,2027-03-01,2027-03-03,90
    2027-02-20 10:00,cancel,C1
    """
  expect report_of("summary", rows) == """
    Hotel       Bookings  Canceled  Looks like  Stays  Truly canceled  True rate  No-shows
    LIS                3         1       33.3%      3               1      33.3%         0
    All hotels         3         1       33.3%      3               1      33.3%         0
    
    What became of the bookings      Room nights   Value
    Held to the end                            5  540.00
    Rebooked at the same hotel                 0    0.00
    Split into group members' rooms            0    0.00
    Duplicates                                 0    0.00
    Moved to another hotel                     0    0.00
    Dropped when dates changed                 0    0.00
    Lost from stays that went ahead            2  240.00
    Lost to no-shows                           0    0.00
    Lost to true cancellations                 2  180.00
    All booked                                 9  960.00
    
    Repricing              Room nights  Revenue lost
    Kept at a lower rate             0          0.00
    Kept at a higher rate            0          0.00
    Net                              0          0.00
    
    Nights up to 2027-03-04  On the books  Really wanted  Share of final
    180 days before                     0              0            0.0%
    90 days before                      0              0            0.0%
    60 days before                      0              0            0.0%
    30 days before                      9              9          180.0%
    14 days before                      9              9          180.0%
    7 days before                       7              7          140.0%
    1 day before                        6              6          120.0%
    On the day                          5              5          100.0%
    Finally held                        5              5          100.0%
    """
}

test percent {
  1, 3   => "33.3%"
  2, 3   => "66.7%"
  17, 16 => "106.3%"
  0, 5   => "0.0%"
  0, 0   => "-"
}
