// These tests run the real main on a simulated machine.
import server/scenarios { CommandResult, run_command, start_command }
import ./samples { file_of, header }

const spring: [u8] = embed "../examples/spring.csv"

// Its columns have capitals and another order, one is unknown, and its rows aren't in order of
// time.
const export = """
  Booking,Event,Time,Channel,Hotel,Guest,Rate,Arrival,Departure
  B,book,2027-01-20 10:05,web,LIS,ann,110,2027-03-01,2027-03-04
  A,cancel,2027-01-20 10:00,web,,,,,
  A,book,2027-01-05 10:00,web,LIS,ann,100,2027-03-01,2027-03-04
  C,book,2027-01-06 10:00,phone,LIS,bob,90,2027-03-01,2027-03-03
  C,cancel,2027-02-01 10:00,phone,,,,,
  D,book,2027-02-01 10:05,phone,OPO,bob,80.5,2027-03-01,2027-03-03
  D,no_show,2027-03-02 06:00,desk,,,,,
  E,book,2027-01-07 10:00,web,LIS,cy,100,2027-03-01,2027-03-03
  F,book,2027-02-10 10:00,web,LIS,cy,120,2027-03-03,2027-03-05
  """

fn with_tool(scene: fn()) {
  scenarios.run(
    main,
    autostart: false,
    files: [("spring.csv", spring), ("export.csv", export)],
    scene,
  )
}

// Runs the tool on a new machine, which has spring.csv and export.csv.
pub fn run_tool(arguments: Str, input: Str = "") -> CommandResult {
  var result = CommandResult {}
  with_tool(() => { result = run_command(arguments, input) })
  result
}

// Returns what a report prints for these events, without the last newline. It has to succeed.
pub fn report_of(arguments: Str, rows: Str) -> Text {
  (report, options) = arguments.cut(' ')
  CommandResult { exit_code, stdout, stderr } =
    run_tool("{report} - {options else ""}", file_of(rows))
  expect exit_code == 0 and stderr == ""
  stdout.strip_suffix("\n") else panic("a report ends with a newline")
}

pub fn prints(lines: Str) -> CommandResult { CommandResult { stdout: "{lines}\n" } }

pub fn refuses(exit_code: u8, message: Str) -> CommandResult {
  CommandResult { exit_code, stderr: "rebooked: {message}\n" }
}

test "`nights` counts each night at each hotel" with scenarios {
  expect run_tool("nights spring.csv") == prints("""
    hotel  night       added  removed  held  lost  lost_revenue  repricing_loss
    LIS    2027-03-01     10        6     4     1        110.00           35.00
    LIS    2027-03-02     12        8     4     2        250.00           35.00
    LIS    2027-03-03      4        3     1     1        140.00           35.00
    OPO    2027-03-01      3        0     3     0          0.00            0.00
    OPO    2027-03-02      4        1     3     1         90.00            0.00
    OPO    2027-03-03      1        0     1     0          0.00            0.00
    """)
}

test "`stays` lists each stay, or those for one hotel and night" with scenarios {
  expect run_tool("stays spring.csv --csv") == prints("""
    stay,guest,hotel,arrival,departure,result,bookings,held_nights,lost_nights,lost_revenue,repricing_loss
    R100,g-choir,LIS,2027-03-01,2027-03-03,stayed,4,6,2,220.00,0.00
    R101,g-ann,LIS,2027-03-01,2027-03-04,stayed,3,3,0,0.00,105.00
    R102,g-bob,LIS,2027-03-02,2027-03-04,canceled,1,0,2,280.00,0.00
    R105,g-cy,OPO,2027-03-01,2027-03-04,stayed,2,3,0,0.00,0.00
    R106,g-dee,OPO,2027-03-01,2027-03-03,stayed,1,2,0,0.00,0.00
    R107,g-dee,OPO,2027-03-01,2027-03-03,stayed,1,2,0,0.00,0.00
    R110,g-eve,OPO,2027-03-02,2027-03-03,no-show,2,0,1,90.00,0.00
    """)
  expect run_tool("stays spring.csv --csv --hotel OPO --night 2027-03-03") == prints("""
    stay,guest,hotel,arrival,departure,result,bookings,held_nights,lost_nights,lost_revenue,repricing_loss
    R105,g-cy,OPO,2027-03-01,2027-03-04,stayed,2,3,0,0.00,0.00
    """)
}

test "`bookings` says what became of each booking" with scenarios {
  expect run_tool("bookings spring.csv --csv") == prints("""
    stay,booking,guest,hotel,arrival,departure,status,verdict,replaced_by,rooms,rate
    R100,R100,g-choir,LIS,2027-03-01,2027-03-03,canceled,split,R103,1,110.00
    R100,R100,g-choir,LIS,2027-03-01,2027-03-03,canceled,split,R104,1,110.00
    R100,R100,g-choir,LIS,2027-03-01,2027-03-03,canceled,split,R109,1,110.00
    R100,R100,g-choir,LIS,2027-03-01,2027-03-03,canceled,lost,,1,110.00
    R100,R103,g-mia,LIS,2027-03-01,2027-03-03,occupied,held,,1,110.00
    R100,R104,g-ned,LIS,2027-03-01,2027-03-03,occupied,held,,1,110.00
    R100,R109,g-oda,LIS,2027-03-01,2027-03-03,occupied,held,,1,110.00
    R101,R101,g-ann,LIS,2027-03-01,2027-03-04,canceled,rebooked,R108,1,150.00
    R101,R108,g-ann,LIS,2027-03-01,2027-03-04,canceled,rebooked,R111,1,130.00
    R101,R111,g-ann,LIS,2027-03-01,2027-03-04,occupied,held,,1,115.00
    R102,R102,g-bob,LIS,2027-03-02,2027-03-04,canceled,lost,,1,140.00
    R105,R105,g-cy,OPO,2027-03-01,2027-03-02,occupied,held,,1,95.00
    R105,R112,g-cy,OPO,2027-03-02,2027-03-04,occupied,held,,1,105.00
    R106,R106,g-dee,OPO,2027-03-01,2027-03-03,occupied,held,,1,100.00
    R107,R107,g-dee,OPO,2027-03-01,2027-03-03,occupied,held,,1,100.00
    R110,R110,g-eve,LIS,2027-03-02,2027-03-03,canceled,moved,R113,1,135.00
    R110,R113,g-eve,OPO,2027-03-02,2027-03-03,no-show,lost,,1,90.00
    """)
  expect run_tool("bookings spring.csv --csv --hotel LIS --night 2027-03-03") == prints("""
    stay,booking,guest,hotel,arrival,departure,status,verdict,replaced_by,rooms,rate
    R101,R101,g-ann,LIS,2027-03-01,2027-03-04,canceled,rebooked,R108,1,150.00
    R101,R108,g-ann,LIS,2027-03-01,2027-03-04,canceled,rebooked,R111,1,130.00
    R101,R111,g-ann,LIS,2027-03-01,2027-03-04,occupied,held,,1,115.00
    R102,R102,g-bob,LIS,2027-03-02,2027-03-04,canceled,lost,,1,140.00
    """)
}

test "`pace` shows how a night built up" with scenarios {
  expect run_tool("pace spring.csv --hotel LIS --night 2027-03-02") == prints("""
    hotel  night       date        days_before  added  removed  on_books  wanted
    LIS    2027-03-02  2026-12-01           91      4        0         4       4
    LIS    2027-03-02  2026-12-20           72      1        0         5       5
    LIS    2027-03-02  2027-01-04           57      1        0         6       6
    LIS    2027-03-02  2027-01-10           51      1        0         7       6
    LIS    2027-03-02  2027-01-11           50      1        0         8       6
    LIS    2027-03-02  2027-01-20           41      1        1         8       6
    LIS    2027-03-02  2027-01-25           36      1        0         9       6
    LIS    2027-03-02  2027-02-01           29      0        4         5       5
    LIS    2027-03-02  2027-02-05           25      1        0         6       6
    LIS    2027-03-02  2027-02-10           20      0        1         5       5
    LIS    2027-03-02  2027-02-12           18      1        1         5       5
    LIS    2027-03-02  2027-02-24            6      0        1         4       4
    """)
}

test "the summary has the cancellation rates, the fates, repricing and the build-up"
    with scenarios {
  expect run_tool("summary spring.csv") == prints("""
    Hotel       Bookings  Canceled  Looks like  Stays  Truly canceled  True rate  No-shows
    LIS                9         5       55.6%      3               1      33.3%         0
    OPO                5         0        0.0%      4               0       0.0%         1
    All hotels        14         5       35.7%      7               1      14.3%         1

    What became of the bookings      Room nights     Value
    Held to the end                           16  1,710.00
    Rebooked at the same hotel                 6    840.00
    Split into group members' rooms            6    660.00
    Duplicates                                 0      0.00
    Moved to another hotel                     1    135.00
    Dropped when dates changed                 0      0.00
    Lost from stays that went ahead            2    220.00
    Lost to no-shows                           1     90.00
    Lost to true cancellations                 2    280.00
    All booked                                34  3,935.00

    Repricing              Room nights  Revenue lost
    Kept at a lower rate             3        105.00
    Kept at a higher rate            0          0.00
    Net                              3        105.00

    Nights up to 2027-03-03  On the books  Really wanted  Share of final
    180 days before                     0              0            0.0%
    90 days before                      8              8           50.0%
    60 days before                     11             11           68.8%
    30 days before                     24             18          112.5%
    14 days before                     15             15           93.8%
    7 days before                      17             17          106.3%
    1 day before                       17             17          106.3%
    On the day                         17             17          106.3%
    Finally held                       16             16          100.0%
    """)
}

test "a summary with no bookings, or only future ones" with scenarios {
  expect run_tool("summary -", input: header) == prints("There are no bookings.")
  future = file_of("2027-01-01,book,A,ann,LIS,2027-03-01,2027-03-02,9")
  expect run_tool("summary -", input: future).stdout
    .contains("No booked night had come by 2027-01-01")
}

test "a shorter window finds fewer replacements" with scenarios {
  expect run_tool("nights spring.csv --window 1m --hotel LIS --night 2027-03-03 --csv")
    == prints("""
      hotel,night,added,removed,held,lost,lost_revenue,repricing_loss
      LIS,2027-03-03,4,3,1,2,290.00,15.00
      """)
}

const march = "LIS,2027-03-01,2027-03-04"

test "the window is three days by default, and applies to back-to-back bookings too"
    with scenarios {
  input = file_of("""
    2027-01-01,book,A,ann,{march},100
    2027-01-10,cancel,A
    2027-01-13,book,B,ann,LIS,2027-03-04,2027-03-05,100
    2027-01-01,book,X,bob,{march},100
    2027-01-10,cancel,X
    2027-01-13 00:01,book,Y,bob,LIS,2027-03-04,2027-03-05,100
    """)
  for (option, count) in [("", 3), (" --window 71h", 4), (" --window 73h", 2)] {
    for report in ["stays", "bookings"] {
      rows = run_tool("{report} - --csv{option}", input: input).stdout.lines()
      expect Set.of(rows[1..].map(row => row.cut(',').0)).size == count
    }

    summary_text = run_tool("summary -{option}", input: input).stdout
    expect summary_text.lines()[1].words().get(4) == "{count}"
  }
}

test "the older booking is canceled two minutes after the cheaper one" with scenarios {
  rows = """
    2027-01-01 09:00,book,A,ann,{march},120
    2027-01-10 09:00,book,B,ann,{march},100
    2027-01-25 09:00,book,C,ann,{march},90
    2027-02-25 10:00,cancel,B
    2027-02-25 10:02,cancel,A
    2027-03-01 15:00,check_in,C
    """
  expect report_of("stays --csv", rows) == """
    stay,guest,hotel,arrival,departure,result,bookings,held_nights,lost_nights,lost_revenue,repricing_loss
    A,ann,LIS,2027-03-01,2027-03-04,stayed,3,3,0,0.00,90.00
    """
}

test "each booking is shown as replaced by the next one down" with scenarios {
  rows = """
    2027-01-01 09:00,book,A,ann,{march},120
    2027-01-10 09:00,book,B,ann,{march},100
    2027-01-25 09:00,book,C,ann,{march},90
    2027-02-05 09:00,book,D,ann,{march},85
    2027-02-25 10:00,cancel,C
    2027-02-25 10:02,cancel,A
    2027-02-25 10:04,cancel,B
    2027-03-01 15:00,check_in,D
    """
  expect report_of("bookings --csv", rows) == """
    stay,booking,guest,hotel,arrival,departure,status,verdict,replaced_by,rooms,rate
    A,A,ann,LIS,2027-03-01,2027-03-04,canceled,rebooked,B,1,120.00
    A,B,ann,LIS,2027-03-01,2027-03-04,canceled,rebooked,C,1,100.00
    A,C,ann,LIS,2027-03-01,2027-03-04,canceled,rebooked,D,1,90.00
    A,D,ann,LIS,2027-03-01,2027-03-04,occupied,held,,1,85.00
    """
}

test "a room that follows the price down is wanted once" with scenarios {
  rows = """
    2027-01-01 09:00,book,A,ann,{march},120
    2027-01-10 09:00,book,B,ann,{march},100
    2027-01-25 09:00,book,C,ann,{march},90
    2027-01-25 09:05,cancel,B
    2027-02-25 10:00,cancel,A
    2027-03-01 15:00,check_in,C
    """
  expect report_of("pace --night 2027-03-01 --csv", rows) == """
    hotel,night,date,days_before,added,removed,on_books,wanted
    LIS,2027-03-01,2027-01-01,59,1,0,1,1
    LIS,2027-03-01,2027-01-10,50,1,0,2,1
    LIS,2027-03-01,2027-01-25,35,1,1,2,1
    LIS,2027-03-01,2027-02-25,4,0,1,1,1
    """
}

test "the first booking is missed, long after the next was replaced" with scenarios {
  rows = """
    2027-01-01 09:00,book,A,ann,{march},120
    2027-01-10 09:00,book,B,ann,{march},100
    2027-01-25 09:00,book,C,ann,{march},90
    2027-01-25 09:05,cancel,B
    2027-03-01 15:00,check_in,C
    2027-03-02 06:00,no_show,A
    """
  expect report_of("nights --csv", rows) == """
    hotel,night,added,removed,held,lost,lost_revenue,repricing_loss
    LIS,2027-03-01,3,2,1,0,0.00,30.00
    LIS,2027-03-02,3,2,1,0,0.00,30.00
    LIS,2027-03-03,3,2,1,0,0.00,30.00
    """
}

test "a trip that's called off within an hour is one cancellation" with scenarios {
  rows = """
    2027-01-01 09:00,book,A,ann,{march},120
    2027-01-10 09:00,book,B,ann,{march},100
    2027-02-25 10:00,cancel,B
    2027-02-25 11:00,cancel,A
    2027-01-02 09:00,book,X,bob,{march},120
    2027-01-11 09:00,book,Y,bob,{march},100
    2027-02-25 10:00,cancel,Y
    2027-02-25 11:01,cancel,X
    """
  expect report_of("stays --csv", rows) == """
    stay,guest,hotel,arrival,departure,result,bookings,held_nights,lost_nights,lost_revenue,repricing_loss
    A,ann,LIS,2027-03-01,2027-03-04,canceled,2,0,3,300.00,0.00
    X,bob,LIS,2027-03-01,2027-03-04,canceled,1,0,3,360.00,0.00
    Y,bob,LIS,2027-03-01,2027-03-04,canceled,1,0,3,300.00,0.00
    """
}

test "a trip that's called off is lost at its last rate" with scenarios {
  rows = """
    2027-01-01 09:00,book,A,ann,{march},120
    2027-01-10 09:00,book,B,ann,{march},100
    2027-01-25 09:00,book,C,ann,{march},90
    2027-01-25 09:05,cancel,B
    2027-02-25 10:00,cancel,C
    2027-02-25 10:02,cancel,A
    """
  expect report_of("stays --csv", rows) == """
    stay,guest,hotel,arrival,departure,result,bookings,held_nights,lost_nights,lost_revenue,repricing_loss
    A,ann,LIS,2027-03-01,2027-03-04,canceled,3,0,3,270.00,0.00
    """
}

test "a price drop replaces the first booking room for room" with scenarios {
  rows = """
    2027-01-01 09:00,book,A,ann,{march},120,2
    2027-01-10 09:00,book,B,ann,{march},100
    2027-01-25 09:00,book,C,ann,{march},90
    2027-01-25 09:05,cancel,B
    2027-02-25 10:00,cancel,A
    2027-03-01 15:00,check_in,C
    """
  expect report_of("stays --csv", rows) == """
    stay,guest,hotel,arrival,departure,result,bookings,held_nights,lost_nights,lost_revenue,repricing_loss
    A,ann,LIS,2027-03-01,2027-03-04,stayed,3,3,3,360.00,90.00
    """
}

test "a first booking that's kept stays apart from the cheaper ones" with scenarios {
  rows = """
    2027-01-01 09:00,book,A,ann,{march},120
    2027-01-10 09:00,book,B,ann,{march},100
    2027-01-25 09:00,book,C,ann,{march},90
    2027-01-25 09:05,cancel,B
    2027-03-01 15:00,check_in,A
    2027-03-01 15:00,check_in,C
    """
  expect report_of("stays --csv", rows) == """
    stay,guest,hotel,arrival,departure,result,bookings,held_nights,lost_nights,lost_revenue,repricing_loss
    A,ann,LIS,2027-03-01,2027-03-04,stayed,1,3,0,0.00,0.00
    B,ann,LIS,2027-03-01,2027-03-04,stayed,2,3,0,0.00,30.00
    """
}

const ann_rebooks = """
  2027-01-05 10:00,book,A,ann,{march},120
  2027-01-12 10:00,book,B,ann,{march},100
  2027-01-12 10:05,cancel,A
  """

test "a duplicate is forgiven after a rebooking, or after another duplicate" with scenarios {
  rows = """
    {ann_rebooks}
    2027-02-01 10:00,book,C,ann,{march},100
    2027-02-01 10:05,cancel,C
    2027-03-01 15:00,check_in,B
    2027-01-06 10:00,book,E,bob,{march},100
    2027-02-01 11:00,book,F,bob,{march},100
    2027-02-01 11:05,cancel,F
    2027-02-10 11:00,book,G,bob,{march},90
    2027-02-10 11:05,cancel,G
    """
  expect report_of("bookings --csv", rows) == """
    stay,booking,guest,hotel,arrival,departure,status,verdict,replaced_by,rooms,rate
    A,A,ann,LIS,2027-03-01,2027-03-04,canceled,rebooked,B,1,120.00
    A,B,ann,LIS,2027-03-01,2027-03-04,occupied,held,,1,100.00
    A,C,ann,LIS,2027-03-01,2027-03-04,canceled,duplicate,B,1,100.00
    E,E,bob,LIS,2027-03-01,2027-03-04,open,held,,1,100.00
    E,F,bob,LIS,2027-03-01,2027-03-04,canceled,duplicate,E,1,100.00
    E,G,bob,LIS,2027-03-01,2027-03-04,canceled,duplicate,E,1,90.00
    """
}

test "a rebooked guest's duplicate is never wanted" with scenarios {
  rows = """
    {ann_rebooks}
    2027-02-01 10:00,book,C,ann,{march},90
    2027-02-03 10:00,cancel,C
    """
  expect report_of("pace --night 2027-03-01 --csv", rows) == """
    hotel,night,date,days_before,added,removed,on_books,wanted
    LIS,2027-03-01,2027-01-05,55,1,0,1,1
    LIS,2027-03-01,2027-01-12,48,1,1,1,1
    LIS,2027-03-01,2027-02-01,28,1,0,2,1
    LIS,2027-03-01,2027-02-03,26,0,1,1,1
    """
}

test "a duplicate of a duplicate is forgiven, but not more rooms than are kept" with scenarios {
  rows = """
    {ann_rebooks}
    2027-02-01 10:00,book,C,ann,{march},100
    2027-02-01 10:05,cancel,C
    2027-02-02 10:00,book,D,ann,{march},100
    2027-02-02 10:05,cancel,D
    2027-01-06 10:00,book,E,bob,{march},120
    2027-01-13 10:00,book,F,bob,{march},100
    2027-01-13 10:05,cancel,E
    2027-02-05 10:00,book,G,bob,{march},100,3
    2027-02-06 10:00,cancel,G
    """
  expect report_of("stays --csv", rows) == """
    stay,guest,hotel,arrival,departure,result,bookings,held_nights,lost_nights,lost_revenue,repricing_loss
    A,ann,LIS,2027-03-01,2027-03-04,expected,4,3,0,0.00,60.00
    E,bob,LIS,2027-03-01,2027-03-04,expected,3,3,6,600.00,60.00
    """
}

test "one of two rebooked rooms is lost, and so is one of two duplicates at once" with scenarios {
  rows = """
    2027-01-05 10:00,book,A,ann,{march},120,2
    2027-01-20 10:00,book,B,ann,{march},100
    2027-01-22 10:00,book,C,ann,{march},100
    2027-01-22 10:05,cancel,A
    2027-01-24 10:00,cancel,C
    2027-01-06 10:00,book,E,bob,{march},100
    2027-01-06 10:01,book,F,bob,{march},100
    2027-01-06 10:02,book,G,bob,{march},100
    2027-01-06 15:00,cancel,F
    2027-01-06 15:01,cancel,G
    """
  expect report_of("stays --csv", rows) == """
    stay,guest,hotel,arrival,departure,result,bookings,held_nights,lost_nights,lost_revenue,repricing_loss
    A,ann,LIS,2027-03-01,2027-03-04,expected,3,3,3,300.00,60.00
    E,bob,LIS,2027-03-01,2027-03-04,expected,2,3,0,0.00,0.00
    F,bob,LIS,2027-03-01,2027-03-04,canceled,1,0,3,300.00,0.00
    """
}

test "a block doesn't take the room that a guest swapped her own booking for" with scenarios {
  rows = """
    2027-01-02 09:00,block,K,org,{march},80,2,G
    2027-01-05 10:00,book,A,ann,LIS,2027-03-01,2027-03-03,120
    2027-01-20 10:00,book,M1,ann,{march},80,,G
    2027-01-20 10:05,cancel,A
    2027-01-21 10:00,book,M2,bob,{march},80,,G
    2027-02-01 10:00,cancel,K
    """
  expect report_of("stays --csv", rows) == """
    stay,guest,hotel,arrival,departure,result,bookings,held_nights,lost_nights,lost_revenue,repricing_loss
    K,org,LIS,2027-03-01,2027-03-04,expected,2,3,3,240.00,0.00
    A,ann,LIS,2027-03-01,2027-03-04,expected,2,3,0,0.00,80.00
    """
}

test "a member's duplicate gives way to the released block" with scenarios {
  rows = """
    2027-01-02 09:00,block,K,org,{march},80,2,G
    2027-01-20 10:00,book,M1,ann,{march},80,1,G
    2027-01-20 10:01,book,X,ann,{march},80
    2027-01-20 10:05,cancel,X
    2027-01-20 10:00,book,M2,bob,{march},80,1,G
    2027-02-01 10:00,cancel,K
    """
  expect report_of("bookings --csv", rows) == """
    stay,booking,guest,hotel,arrival,departure,status,verdict,replaced_by,rooms,rate
    K,K,org,LIS,2027-03-01,2027-03-04,canceled,split,M1,1,80.00
    K,K,org,LIS,2027-03-01,2027-03-04,canceled,split,M2,1,80.00
    K,M1,ann,LIS,2027-03-01,2027-03-04,open,held,,1,80.00
    K,M2,bob,LIS,2027-03-01,2027-03-04,open,held,,1,80.00
    K,X,ann,LIS,2027-03-01,2027-03-04,canceled,duplicate,M1,1,80.00
    """
}

test "a block's rooms stay wanted when only one of a booking's two rooms gives way" with scenarios {
  rows = """
    2027-01-02 09:00,block,K,org,{march},80,3,G
    2027-01-20 10:00,book,M,ann,{march},80,1,G
    2027-01-20 10:01,book,X,ann,{march},80,2,G
    2027-01-20 10:05,cancel,X
    2027-02-01 10:00,cancel,K
    """
  expect report_of("pace --night 2027-03-01 --csv", rows) == """
    hotel,night,date,days_before,added,removed,on_books,wanted
    LIS,2027-03-01,2027-01-02,58,3,0,3,3
    LIS,2027-03-01,2027-01-20,40,3,2,4,2
    LIS,2027-03-01,2027-02-01,28,0,3,1,1
    """
}

test "a member with other nights takes a room from her own hotel's block" with scenarios {
  rows = """
    2027-01-02 09:00,block,K1,org,{march},80,1,G
    2027-01-02 09:00,block,K2,org,OPO,2027-03-01,2027-03-04,80,1,G
    2027-01-20 10:00,book,M1,ann,LIS,2027-03-01,2027-03-03,80,,G
    2027-01-21 10:00,book,M2,bob,LIS,2027-03-03,2027-03-04,80,,G
    2027-01-22 10:00,book,M3,cy,OPO,2027-03-01,2027-03-03,80,,G
    2027-02-01 10:00,cancel,K1
    2027-02-02 10:00,cancel,K2
    """
  expect report_of("pace --night 2027-03-03 --hotel LIS --csv", rows) == """
    hotel,night,date,days_before,added,removed,on_books,wanted
    LIS,2027-03-03,2027-01-02,60,1,0,1,1
    LIS,2027-03-03,2027-01-21,41,1,0,2,1
    LIS,2027-03-03,2027-02-01,30,0,1,1,1
    """
}

test "a price drop whose replacement went to another room hides no cancellation" with scenarios {
  rows = """
    2027-01-01 09:00,book,A,ann,{march},120
    2027-01-02 09:00,book,D,ann,OPO,2027-03-01,2027-03-05,100
    2027-01-10 10:00,book,B,ann,{march},100
    2027-01-20 10:00,book,C,ann,OPO,2027-03-01,2027-03-04,100
    2027-01-20 10:05,cancel,D
    2027-01-21 10:05,cancel,B
    2027-02-25 10:00,cancel,A
    """
  expect report_of("stays --csv", rows) == """
    stay,guest,hotel,arrival,departure,result,bookings,held_nights,lost_nights,lost_revenue,repricing_loss
    A,ann,LIS,2027-03-01,2027-03-04,canceled,1,0,3,360.00,0.00
    D,ann,OPO,2027-03-01,2027-03-04,expected,2,3,0,0.00,0.00
    B,ann,LIS,2027-03-01,2027-03-04,canceled,1,0,3,300.00,0.00
    """
}

test "a trip that's booked again for other dates is shifted" with scenarios {
  rows = """
    2027-01-05 10:00,book,A1,ann,LIS,2027-03-01,2027-03-04,120
    2027-01-20 10:00,cancel,A1
    2027-01-20 10:05,book,A2,ann,LIS,2027-03-08,2027-03-11,110
    2027-01-06 10:00,book,B1,bob,LIS,2027-03-31,2027-04-02,100
    2027-01-20 09:00,book,B2,bob,LIS,2027-03-01,2027-03-03,100
    2027-01-20 10:00,cancel,B1
    2027-01-07 10:00,book,C1,cy,LIS,2027-03-01,2027-03-03,100
    2027-01-20 10:00,cancel,C1
    2027-01-20 10:06,book,C2,cy,LIS,2027-04-01,2027-04-03,100
    2027-01-08 10:00,book,D1,dee,LIS,2027-03-01,2027-03-03,100
    2027-01-20 10:00,cancel,D1
    2027-01-20 11:01,book,D2,dee,LIS,2027-03-08,2027-03-10,100
    2027-01-09 10:00,book,E1,eve,LIS,2027-03-01,2027-03-03,100
    2027-01-20 10:00,cancel,E1
    2027-01-20 10:07,book,E2,eve,OPO,2027-03-08,2027-03-10,100
    2027-01-10 10:00,book,F1,fay,LIS,2027-03-01,2027-03-03,100
    2027-03-02 06:00,no_show,F1
    2027-03-02 06:30,book,F2,fay,LIS,2027-03-08,2027-03-10,100
    """
  expect report_of("bookings --shift 30 --csv", rows) == """
    stay,booking,guest,hotel,arrival,departure,status,verdict,replaced_by,rooms,rate
    A1,A1,ann,LIS,2027-03-01,2027-03-04,canceled,shifted,A2,1,120.00
    A1,A2,ann,LIS,2027-03-08,2027-03-11,open,held,,1,110.00
    B1,B1,bob,LIS,2027-03-31,2027-04-02,canceled,shifted,B2,1,100.00
    B1,B2,bob,LIS,2027-03-01,2027-03-03,open,held,,1,100.00
    C1,C1,cy,LIS,2027-03-01,2027-03-03,canceled,lost,,1,100.00
    D1,D1,dee,LIS,2027-03-01,2027-03-03,canceled,lost,,1,100.00
    E1,E1,eve,LIS,2027-03-01,2027-03-03,canceled,lost,,1,100.00
    F1,F1,fay,LIS,2027-03-01,2027-03-03,no-show,lost,,1,100.00
    C2,C2,cy,LIS,2027-04-01,2027-04-03,open,held,,1,100.00
    E2,E2,eve,OPO,2027-03-08,2027-03-10,open,held,,1,100.00
    D2,D2,dee,LIS,2027-03-08,2027-03-10,open,held,,1,100.00
    F2,F2,fay,LIS,2027-03-08,2027-03-10,open,held,,1,100.00
    """
}

test "a shifted room's stay is the new booking's, whose nights start at their own rate"
    with scenarios {
  rows = """
    2027-01-05 10:00,book,A1,ann,LIS,2027-03-01,2027-03-04,120
    2027-01-12 10:00,book,A2,ann,LIS,2027-03-01,2027-03-04,100
    2027-01-25 10:00,book,A3,ann,LIS,2027-03-08,2027-03-11,150
    2027-01-25 10:50,cancel,A1
    2027-01-25 11:30,cancel,A2
    2027-02-05 10:00,book,A4,ann,LIS,2027-03-08,2027-03-11,140
    2027-02-05 10:05,cancel,A3
    2027-01-06 10:00,book,B1,bob,LIS,2027-03-01,2027-03-04,100
    2027-01-20 10:00,cancel,B1
    2027-01-20 10:05,book,B2,bob,LIS,2027-03-08,2027-03-10,90
    2027-02-20 10:00,cancel,B2
    2027-01-07 10:00,book,C1,cy,LIS,2027-03-01,2027-03-03,100
    2027-01-08 10:00,book,C2,cy,LIS,2027-03-08,2027-03-10,100
    2027-01-20 10:00,cancel,C1
    2027-01-20 10:05,book,C3,cy,LIS,2027-03-08,2027-03-10,95
    2027-01-20 10:30,cancel,C2
    2027-01-09 10:00,book,D1,dee,LIS,2027-03-01,2027-03-03,100,2
    2027-01-21 10:00,cancel,D1,,,,,,1
    2027-01-21 10:05,book,D2,dee,LIS,2027-03-08,2027-03-10,100
    2027-01-10 10:00,book,E1,eve,LIS,2027-03-01,2027-03-03,100
    2027-01-22 10:00,cancel,E1
    2027-01-22 10:05,book,E2,eve,LIS,2027-03-03,2027-03-05,100
    """
  expect report_of("stays --shift 30 --csv", rows) == """
    stay,guest,hotel,arrival,departure,result,bookings,held_nights,lost_nights,lost_revenue,repricing_loss
    A1,ann,LIS,2027-03-08,2027-03-11,expected,4,3,0,0.00,30.00
    B1,bob,LIS,2027-03-08,2027-03-10,canceled,2,0,2,180.00,0.00
    C1,cy,LIS,2027-03-01,2027-03-03,canceled,1,0,2,200.00,0.00
    C2,cy,LIS,2027-03-08,2027-03-10,expected,2,2,0,0.00,10.00
    D1,dee,LIS,2027-03-01,2027-03-03,expected,1,2,2,200.00,0.00
    E1,eve,LIS,2027-03-03,2027-03-05,expected,2,2,0,0.00,0.00
    D2,dee,LIS,2027-03-08,2027-03-10,expected,1,2,0,0.00,0.00
    """
}

const shorter_and_longer = """
  2027-01-05 10:00,book,A1,ann,LIS,2027-03-01,2027-03-04,120
  2027-01-20 10:00,cancel,A1
  2027-01-20 10:05,book,A2,ann,LIS,2027-03-05,2027-03-06,110
  2027-01-06 10:00,book,B1,bob,LIS,2027-03-01,2027-03-02,100,2
  2027-01-21 10:00,cancel,B1
  2027-01-21 10:05,book,B2,bob,LIS,2027-03-04,2027-03-06,90
  2027-01-07 10:00,book,C1,cy,LIS,2027-03-02,2027-03-03,80
  2027-01-22 10:00,cancel,C1
  """

test "the summary counts a shifted room for the nights of the shorter booking" with scenarios {
  expect report_of("summary --shift 7", shorter_and_longer) == """
    Hotel       Bookings  Canceled  Looks like  Stays  Truly canceled  True rate  No-shows
    LIS                5         3       60.0%      3               1      33.3%         0
    All hotels         5         3       60.0%      3               1      33.3%         0
    
    What became of the bookings      Room nights   Value
    Held to the end                            3  290.00
    Rebooked at the same hotel                 0    0.00
    Split into group members' rooms            0    0.00
    Duplicates                                 0    0.00
    Moved to another hotel                     0    0.00
    Shifted to other dates                     2  220.00
    Dropped when dates changed                 2  240.00
    Lost from stays that went ahead            1  100.00
    Lost to no-shows                           0    0.00
    Lost to true cancellations                 1   80.00
    All booked                                 9  930.00
    
    Repricing              Room nights  Revenue lost
    Kept at a lower rate             0          0.00
    Kept at a higher rate            0          0.00
    Net                              0          0.00
    
    No booked night had come by 2027-01-22. `rebooked pace` shows the build-up so far.
    """
}

test "a shifted room is lost on none of its nights" with scenarios {
  expect report_of("nights --shift 7 --csv", shorter_and_longer) == """
    hotel,night,added,removed,held,lost,lost_revenue,repricing_loss
    LIS,2027-03-01,3,3,0,1,100.00,0.00
    LIS,2027-03-02,2,2,0,1,80.00,0.00
    LIS,2027-03-03,1,1,0,0,0.00,0.00
    LIS,2027-03-04,1,0,1,0,0.00,0.00
    LIS,2027-03-05,2,0,2,0,0.00,0.00
    """
}

test "with --shift, the summary has a line for shifts even if there are none" with scenarios {
  lines = run_tool("summary spring.csv --shift 365").stdout.lines()
  expect lines.count(line => line.starts_with("Shifted")) == 1
  expect lines.filter(line => not line.starts_with("Shifted"))
    == run_tool("summary spring.csv").stdout.lines()
}

test "the shift window is separate from the window" with scenarios {
  input = file_of(shorter_and_longer)
  for (options, count) in [("--window 1m", 2), ("--shift-window 4m", 0)] {
    output = run_tool("bookings - --shift 7 {options}", input: input).stdout
    expect output.count("shifted") == count
  }
}

test "a wrong option for shifts is named, before the file is read" with scenarios {
  report = each("summary", "pace")
  for (options, name) in [
    ("--shift 0", "--shift"),
    ("--shift 366", "--shift"),
    ("--shift 1.5", "--shift"),
    ("--shift=-7", "--shift"),
    ("--shift", "--shift"),
    ("--shift 7 --shift-window soon", "--shift-window"),
    ("--shift 7 --shift-window=-1h", "--shift-window"),
    ("--shift-window 1h", "--shift-window needs --shift"),
  ] {
    result = run_tool("{report} missing.csv {options}")
    expect result.exit_code == 2 and result.stdout == "" and result.stderr.contains(name)
  }
}

test "shifts go room for room, and a trip can shift again" with scenarios {
  rows = """
    2027-01-05 10:00,book,A1,ann,LIS,2027-03-01,2027-03-04,120
    2027-01-20 10:00,cancel,A1
    2027-01-20 10:05,book,A2,ann,LIS,2027-03-08,2027-03-11,110
    2027-01-20 10:30,cancel,A2
    2027-01-20 10:32,book,A3,ann,LIS,2027-03-15,2027-03-17,130
    2027-01-06 10:00,book,B1,bob,LIS,2027-03-10,2027-03-12,100,3
    2027-01-21 10:00,cancel,B1
    2027-01-21 10:05,book,B2,bob,LIS,2027-03-03,2027-03-07,90,2
    2027-01-07 10:00,block,K1,org,OPO,2027-03-01,2027-03-03,80,10,CHOIR
    2027-01-22 10:00,cancel,K1
    2027-01-22 10:01,book,X,org,OPO,2027-03-08,2027-03-10,80
    2027-01-22 10:02,block,Y,org,OPO,2027-03-15,2027-03-17,80,10,BAND
    2027-01-22 10:20,block,K2,org,OPO,2027-03-22,2027-03-24,85,8,CHOIR
    2027-01-08 10:00,book,C1,cy,LIS,2027-03-01,2027-03-03,100
    2027-01-23 10:00,book,C2,cy,LIS,2027-03-08,2027-03-10,100
    2027-01-23 10:01,book,C3,cy,LIS,2027-03-08,2027-03-10,100
    2027-01-23 10:02,cancel,C1
    2027-01-23 10:10,cancel,C3
    """
  expect report_of("shifts --shift 30 --csv", rows) == """
    stay,booking,replaced_by,guest,hotel,arrival,departure,new_arrival,new_departure,days,rooms,value,new_value
    A1,A1,A2,ann,LIS,2027-03-01,2027-03-04,2027-03-08,2027-03-11,7,1,360.00,330.00
    A1,A2,A3,ann,LIS,2027-03-08,2027-03-11,2027-03-15,2027-03-17,7,1,330.00,260.00
    B1,B1,B2,bob,LIS,2027-03-10,2027-03-12,2027-03-03,2027-03-07,-7,2,400.00,720.00
    K1,K1,K2,org,OPO,2027-03-01,2027-03-03,2027-03-22,2027-03-24,21,8,1280.00,1360.00
    C1,C1,C2,cy,LIS,2027-03-01,2027-03-03,2027-03-08,2027-03-10,7,1,200.00,200.00
    """
}

test "a shift is listed for a night of either booking" with scenarios {
  rows = """
    2027-01-05 10:00,book,A1,ann,LIS,2027-03-01,2027-03-03,100
    2027-01-20 10:00,cancel,A1
    2027-01-22 10:00,book,A2,ann,LIS,2027-03-08,2027-03-10,100
    2027-01-06 10:00,book,B1,bob,LIS,2027-03-08,2027-03-10,100
    2027-01-20 09:00,book,B2,bob,LIS,2027-03-22,2027-03-24,100
    2027-01-20 10:00,cancel,B1
    2027-01-20 11:00,book,B3,bob,LIS,2027-03-15,2027-03-17,100
    2027-01-07 10:00,book,C1,cy,LIS,2027-03-01,2027-03-03,100
    2027-01-08 10:00,book,C2,cy,LIS,2027-03-22,2027-03-24,110
    2027-01-20 10:00,cancel,C1
    2027-01-21 09:00,book,C3,cy,LIS,2027-03-08,2027-03-10,100
    2027-01-21 10:00,cancel,C2
    2027-01-09 10:00,book,D1,dee,LIS,2027-03-01,2027-03-03,100
    2027-01-20 10:00,cancel,D1
    2027-01-20 10:05,book,D2,dee,LIS,2027-03-06,2027-03-08,100
    2027-01-10 10:00,book,E1,eve,LIS,2027-03-08,2027-03-10,100
    2027-01-10 10:05,book,E2,eve,LIS,2027-03-15,2027-03-17,100
    2027-01-11 10:00,cancel,E2
    """
  expect report_of("shifts --shift 30 --shift-window 2d --night 2027-03-08 --csv", rows) == """
    stay,booking,replaced_by,guest,hotel,arrival,departure,new_arrival,new_departure,days,rooms,value,new_value
    A1,A1,A2,ann,LIS,2027-03-01,2027-03-03,2027-03-08,2027-03-10,7,1,200.00,200.00
    B1,B1,B3,bob,LIS,2027-03-08,2027-03-10,2027-03-15,2027-03-17,7,1,200.00,200.00
    C2,C2,C3,cy,LIS,2027-03-22,2027-03-24,2027-03-08,2027-03-10,-14,1,220.00,200.00
    """
}

test "shifts are listed as a table, and for one hotel" with scenarios {
  input = file_of(shorter_and_longer)
  expect run_tool("shifts - --shift 7 --hotel LIS", input: input) == prints("""
    stay  booking  replaced_by  guest  hotel  arrival     departure   new_arrival  new_departure  days  rooms   value  new_value
    A1    A1       A2           ann    LIS    2027-03-01  2027-03-04  2027-03-05   2027-03-06        4      1  360.00     110.00
    B1    B1       B2           bob    LIS    2027-03-01  2027-03-02  2027-03-04   2027-03-06        3      1  100.00     180.00
    """)
  expect run_tool("shifts - --shift 7 --hotel OPO", input: input).stdout.lines().size == 1
}

test "the shifts report needs --shift" with scenarios {
  result = run_tool("shifts - --csv", input: file_of(shorter_and_longer))
  expect result.exit_code == 2 and result.stdout == "" and result.stderr.contains("--shift")
}

test "a shift's code can't run as a formula, and its days stay a plain number" with scenarios {
  input = file_of("""
    2027-01-01,book,=A,ann,LIS,2027-03-08,2027-03-09,9
    2027-01-09,cancel,=A
    2027-01-09,book,B,ann,LIS,2027-03-01,2027-03-02,9
    """)
  row = run_tool("shifts - --shift 7 --csv", input: input).stdout.lines()[1]
  expect row.count("'=A") == 2 and row.ends_with(",-7,1,9.00,9.00")
}

test "a check-out before the check-in is refused" with scenarios {
  input = file_of("""
    2027-01-05 10:00,book,A1,ann,LIS,2027-03-01,2027-03-05,120
    2027-03-01 15:00,check_in,A1
    2027-03-01 10:00,check_out,A1
    """)
  expect run_tool("stays - --csv", input: input) == refuses(1, "line 4: A1 has no rooms checked in")
}

test "a check-out of more rooms than are in is refused" with scenarios {
  input = file_of("""
    2027-01-05 10:00,book,A1,ann,LIS,2027-03-01,2027-03-05,120,3
    2027-03-01 15:00,check_in,A1,,,,,,2
    2027-03-02 10:00,check_out,A1,,,,,,1
    2027-03-03 10:00,check_out,A1,,,,,,2
    """)
  expect run_tool("stays - --csv", input: input)
    == refuses(1, "line 5: A1 has only 1 of its rooms checked in")
}

test "leaving on time changes only the summary's last event" with scenarios {
  rows = """
    2027-01-05,book,A,ann,LIS,2027-03-01,2027-03-03,100,3
    2027-03-01,check_in,A
    """
  left = file_of("{rows}\n2027-03-03,check_out,A,,,,,,1\n2027-03-04,check_out,A,,,,,,1")
  for report in ["stays", "bookings", "nights", "pace"] {
    expect run_tool("{report} -", input: left) == run_tool("{report} -", input: file_of(rows))
  }

  expect run_tool("summary -", input: left).stdout.contains("Nights up to 2027-03-04")
}

test "the bookings show the nights that were kept, and then those given back" with scenarios {
  rows = """
    2027-01-05 10:00,book,A1,ann,LIS,2027-03-01,2027-03-05,120
    2027-03-01 15:00,check_in,A1
    2027-03-03 10:00,check_out,A1
    2027-01-06 10:00,book,B1,bob,LIS,2027-03-01,2027-03-03,100
    2027-03-01 16:00,check_in,B1
    2027-03-03 09:00,check_out,B1
    2027-01-07 10:00,book,C1,cy,LIS,2027-03-01,2027-03-04,90
    2027-03-01 14:00,check_in,C1
    2027-03-01 18:00,check_out,C1
    2027-01-08 10:00,book,D1,dee,OPO,2027-03-01,2027-03-02,80
    2027-03-01,check_out,D1
    2027-03-01,check_in,D1
    2027-01-09 10:00,book,E1,eve,OPO,2027-03-01,2027-03-03,80
    2027-03-01 20:00,check_in,E1
    2027-03-04 08:00,check_out,E1
    """
  expect report_of("bookings --csv", rows) == """
    stay,booking,guest,hotel,arrival,departure,status,verdict,replaced_by,rooms,rate
    A1,A1,ann,LIS,2027-03-01,2027-03-03,occupied,held,,1,120.00
    A1,A1,ann,LIS,2027-03-03,2027-03-05,left early,lost,,1,120.00
    B1,B1,bob,LIS,2027-03-01,2027-03-03,occupied,held,,1,100.00
    C1,C1,cy,LIS,2027-03-01,2027-03-02,occupied,held,,1,90.00
    C1,C1,cy,LIS,2027-03-02,2027-03-04,left early,lost,,1,90.00
    D1,D1,dee,OPO,2027-03-01,2027-03-02,occupied,held,,1,80.00
    E1,E1,eve,OPO,2027-03-01,2027-03-03,occupied,held,,1,80.00
    """
}

test "nights that are given back are removed and lost" with scenarios {
  rows = """
    2027-01-05 10:00,book,A1,ann,LIS,2027-03-01,2027-03-05,100,4
    2027-02-01 10:00,cancel,A1,,,,,,1
    2027-03-01 15:00,check_in,A1
    2027-03-02 10:00,check_out,A1,,,,,,1
    2027-03-04 10:00,check_out,A1
    """
  expect report_of("nights --csv", rows) == """
    hotel,night,added,removed,held,lost,lost_revenue,repricing_loss
    LIS,2027-03-01,4,1,3,1,100.00,0.00
    LIS,2027-03-02,4,2,2,2,200.00,0.00
    LIS,2027-03-03,4,2,2,2,200.00,0.00
    LIS,2027-03-04,4,4,0,4,400.00,0.00
    """
}

test "nights that are given back and rebooked for less are repriced" with scenarios {
  rows = """
    2027-01-05 10:00,book,A1,ann,LIS,2027-03-01,2027-03-05,120
    2027-03-01 15:00,check_in,A1
    2027-03-03 09:00,book,A2,ann,LIS,2027-03-03,2027-03-05,90
    2027-03-03 10:00,check_out,A1
    2027-01-07 10:00,book,C1,cy,LIS,2027-03-01,2027-03-05,150
    2027-02-01 10:00,cancel,C1
    2027-02-01 10:05,book,C2,cy,LIS,2027-03-01,2027-03-05,130
    2027-03-01 14:00,check_in,C2
    2027-03-04 08:00,check_out,C2
    """
  expect report_of("stays --csv", rows) == """
    stay,guest,hotel,arrival,departure,result,bookings,held_nights,lost_nights,lost_revenue,repricing_loss
    A1,ann,LIS,2027-03-01,2027-03-05,stayed,2,4,0,0.00,60.00
    C1,cy,LIS,2027-03-01,2027-03-04,stayed,2,3,1,130.00,60.00
    """
}

test "nights that are given back leave the pace on the day of the check-out" with scenarios {
  rows = """
    2027-01-05 10:00,book,A1,ann,LIS,2027-03-01,2027-03-05,120
    2027-03-01 15:00,check_in,A1
    2027-03-03 09:00,book,A2,ann,LIS,2027-03-03,2027-03-05,90
    2027-03-03 10:00,check_out,A1
    2027-01-06 10:00,book,B1,bob,LIS,2027-03-01,2027-03-05,100
    2027-03-01 16:00,check_in,B1
    2027-03-02 09:00,check_out,B1
    2027-03-02 09:30,book,B2,bob,OPO,2027-03-02,2027-03-05,95
    2027-01-07 10:00,book,C1,cy,LIS,2027-03-01,2027-03-05,150
    2027-02-01 10:00,cancel,C1
    2027-02-01 10:05,book,C2,cy,LIS,2027-03-01,2027-03-05,130
    2027-03-01 14:00,check_in,C2
    2027-03-04 08:00,check_out,C2
    """
  expect report_of("pace --night 2027-03-04 --csv", rows) == """
    hotel,night,date,days_before,added,removed,on_books,wanted
    LIS,2027-03-04,2027-01-05,58,1,0,1,1
    LIS,2027-03-04,2027-01-06,57,1,0,2,2
    LIS,2027-03-04,2027-01-07,56,1,0,3,3
    LIS,2027-03-04,2027-02-01,31,1,1,3,3
    LIS,2027-03-04,2027-03-02,2,0,1,2,2
    LIS,2027-03-04,2027-03-03,1,1,1,2,2
    LIS,2027-03-04,2027-03-04,0,0,1,1,1
    OPO,2027-03-04,2027-03-02,2,1,0,1,1
    """
}

test "the summary has nights that are given back as lost from a stay that went ahead"
    with scenarios {
  rows = """
    2027-01-05 10:00,book,A1,ann,LIS,2027-03-01,2027-03-05,120
    2027-03-01 15:00,check_in,A1
    2027-03-03 10:00,check_out,A1
    2027-01-06 10:00,book,B1,bob,LIS,2027-03-01,2027-03-04,100
    2027-03-01 16:00,check_in,B1
    2027-03-04 09:00,check_out,B1
    2027-01-07 10:00,book,C1,cy,LIS,2027-03-01,2027-03-03,90
    2027-02-20 10:00,cancel,C1
    """
  expect report_of("summary", rows) == """
    Hotel       Bookings  Canceled  Looks like  Stays  Truly canceled  True rate  No-shows
    LIS                3         1       33.3%      3               1      33.3%         0
    All hotels         3         1       33.3%      3               1      33.3%         0
    
    What became of the bookings      Room nights   Value
    Held to the end                            5  540.00
    Rebooked at the same hotel                 0    0.00
    Split into group members' rooms            0    0.00
    Duplicates                                 0    0.00
    Moved to another hotel                     0    0.00
    Dropped when dates changed                 0    0.00
    Lost from stays that went ahead            2  240.00
    Lost to no-shows                           0    0.00
    Lost to true cancellations                 2  180.00
    All booked                                 9  960.00
    
    Repricing              Room nights  Revenue lost
    Kept at a lower rate             0          0.00
    Kept at a higher rate            0          0.00
    Net                              0          0.00
    
    Nights up to 2027-03-04  On the books  Really wanted  Share of final
    180 days before                     0              0            0.0%
    90 days before                      0              0            0.0%
    60 days before                      0              0            0.0%
    30 days before                      9              9          180.0%
    14 days before                      9              9          180.0%
    7 days before                       7              7          140.0%
    1 day before                        6              6          120.0%
    On the day                          5              5          100.0%
    Finally held                        5              5          100.0%
    """
}

test "a trip shifts to a booking as it was made, though that's then left early" with scenarios {
  input = file_of("""
    2027-01-01,book,A,ann,LIS,2027-03-01,2027-03-04,100
    2027-01-09,cancel,A
    2027-01-09,book,B,ann,LIS,2027-03-08,2027-03-11,90
    2027-03-08,check_in,B
    2027-03-09,check_out,B
    """)
  expect run_tool("shifts - --shift 7 --csv", input: input).stdout.lines()[1..]
    == ["A,A,B,ann,LIS,2027-03-01,2027-03-04,2027-03-08,2027-03-11,7,1,300.00,270.00"]
  summary_lines = run_tool("summary - --shift 7", input: input).stdout.lines()
  expect summary_lines.has("Shifted to other dates                     3  300.00")
  expect summary_lines.has("Lost from stays that went ahead            2  180.00")
}

const five_nights = "LIS,2027-03-01,2027-03-06"

test "a trip that's rebooked and called off doesn't disappear into another" with scenarios {
  rows = """
    2027-01-01 10:00,book,K,ann,OPO,2027-03-09,2027-03-12,100
    2027-01-05 10:00,book,A,ann,{five_nights},200
    2027-02-01 10:00,cancel,A
    2027-02-01 10:05,book,B,ann,LIS,2027-03-01,2027-03-10,180
    2027-02-02 12:00,cancel,B
    """
  expect report_of("stays --csv", rows) == """
    stay,guest,hotel,arrival,departure,result,bookings,held_nights,lost_nights,lost_revenue,repricing_loss
    K,ann,OPO,2027-03-09,2027-03-12,expected,1,3,0,0.00,0.00
    A,ann,LIS,2027-03-01,2027-03-10,canceled,2,0,9,1620.00,0.00
    """
}

test "a rebooking that soon goes doesn't hide the loss of a recent booking's room" with scenarios {
  input = file_of("""
    2027-01-10 10:00,book,A,ann,{five_nights},200,2
    2027-01-11 10:00,cancel,A,,,,,,1
    2027-01-11 10:05,book,B,ann,{five_nights},150
    2027-01-11 12:00,cancel,B
    """)
  expect run_tool("stays - --csv", input: input).stdout.lines()[1..]
    == ["A,ann,LIS,2027-03-01,2027-03-06,expected,2,5,5,750.00,0.00"]
}

// Ann has two rooms side by side, and leaves the older and dearer one early.
const two_rooms = """
  2027-01-10 10:00,book,A,ann,{five_nights},150
  2027-01-20 10:00,book,B,ann,{five_nights},100
  2027-03-01 15:00,check_in,A
  2027-03-01 15:00,check_in,B
  2027-03-03 10:00,check_out,A
  """

test "two rooms that were occupied side by side are two stays" with scenarios {
  rows = """
    {two_rooms}
    2027-03-01 14:00,book,C,bob,{five_nights},100
    2027-03-01 14:05,book,D,bob,{five_nights},100
    2027-03-01 14:10,check_in,C
    2027-03-01 14:10,check_in,D
    2027-03-04 10:00,check_out,C
    """
  expect report_of("stays --csv", rows) == """
    stay,guest,hotel,arrival,departure,result,bookings,held_nights,lost_nights,lost_revenue,repricing_loss
    A,ann,LIS,2027-03-01,2027-03-03,stayed,1,2,3,450.00,0.00
    B,ann,LIS,2027-03-01,2027-03-06,stayed,1,5,0,0.00,0.00
    C,bob,LIS,2027-03-01,2027-03-04,stayed,1,3,2,200.00,0.00
    D,bob,LIS,2027-03-01,2027-03-06,stayed,1,5,0,0.00,0.00
    """
}

test "two rooms that are both left early were both wanted" with scenarios {
  rows = "{two_rooms}\n2027-03-03 10:01,check_out,B"
  expect report_of("pace --night 2027-03-04 --csv", rows) == """
    hotel,night,date,days_before,added,removed,on_books,wanted
    LIS,2027-03-04,2027-01-10,53,1,0,1,1
    LIS,2027-03-04,2027-01-20,43,1,0,2,2
    LIS,2027-03-04,2027-03-03,1,0,2,0,0
    """
}

test "a block's nights given back don't go to the members who stayed beside it" with scenarios {
  rows = """
    2027-01-05 10:00,block,K,org,{march},100,5,G
    2027-01-11 10:00,book,M1,m1,{march},100,1,G
    2027-01-12 10:00,book,M2,m2,{march},100,1,G
    2027-01-13 10:00,book,M3,m3,{march},100,1,G
    2027-02-01 10:00,cancel,K,,,,,,2
    2027-03-01 15:00,check_in,K
    2027-03-01 15:00,check_in,M1
    2027-03-01 15:00,check_in,M2
    2027-03-01 15:00,check_in,M3
    2027-03-03 10:00,check_out,K,,,,,,2
    """
  expect report_of("nights --csv", rows) == """
    hotel,night,added,removed,held,lost,lost_revenue,repricing_loss
    LIS,2027-03-01,8,2,6,0,0.00,0.00
    LIS,2027-03-02,8,2,6,0,0.00,0.00
    LIS,2027-03-03,8,4,4,2,200.00,0.00
    """
}

test "a room that checks in no sooner, or has no kept night, replaces those given back"
    with scenarios {
  rows = """
    2027-01-10 10:00,book,A1,ann,{five_nights},150
    2027-03-01 15:00,check_in,A1
    2027-03-03 09:50,book,A2,ann,LIS,2027-03-03,2027-03-06,100
    2027-03-03 09:55,check_in,A2
    2027-03-03 10:00,check_out,A1
    2027-01-11 10:00,book,B1,bob,{five_nights},150
    2027-03-01 15:00,check_in,B1
    2027-03-01 15:40,check_out,B1
    2027-03-01 15:45,book,B2,bob,{five_nights},100
    2027-03-01 15:50,check_in,B2
    2027-01-12 10:00,book,C1,cy,{five_nights},150
    2027-03-01 15:00,check_in,C1
    2027-03-01 15:35,book,C2,cy,{five_nights},100
    2027-03-01 15:40,check_in,C2
    2027-03-01 15:40,check_out,C1
    """
  expect report_of("stays --csv", rows) == """
    stay,guest,hotel,arrival,departure,result,bookings,held_nights,lost_nights,lost_revenue,repricing_loss
    A1,ann,LIS,2027-03-01,2027-03-06,stayed,2,5,0,0.00,150.00
    B1,bob,LIS,2027-03-01,2027-03-06,stayed,2,6,0,0.00,200.00
    C1,cy,LIS,2027-03-01,2027-03-06,stayed,2,6,0,0.00,200.00
    """
}

test "two rooms that follow the price down at their own pace lose nothing" with scenarios {
  (first, second) = each(("K", "A"), ("A", "K"))
  rows = """
    2027-01-01 10:00,book,A,ann,{five_nights},200
    2027-01-05 10:00,book,B,ann,{five_nights},180
    2027-01-10 10:00,book,K,ann,{five_nights},200
    2027-01-15 10:00,book,L,ann,{five_nights},180
    2027-01-25 10:00,book,C,ann,{five_nights},160
    2027-01-25 10:05,cancel,B
    2027-02-25 10:00,cancel,{first}
    2027-02-25 10:05,cancel,{second}
    """
  expect report_of("stays --csv", rows) == """
    stay,guest,hotel,arrival,departure,result,bookings,held_nights,lost_nights,lost_revenue,repricing_loss
    A,ann,LIS,2027-03-01,2027-03-06,expected,3,5,0,0.00,200.00
    K,ann,LIS,2027-03-01,2027-03-06,expected,2,5,0,0.00,100.00
    """
}

// Returns the stays of a guest who books A, and does these things too.
fn stays_after_a(rows: Str) -> List<Text> {
  report = report_of("stays --csv", "2027-01-01 10:00,book,A,ann,{five_nights},200\n{rows}")
  report.lines()[1..].map(line => Text(line))
}

const five_minutes = "2027-01-10 10:00,book,X,ann,{five_nights},200\n2027-01-10 10:05,cancel,X"

test "a five-minute duplicate doesn't take the rebooking that follows it" with scenarios {
  expect stays_after_a("""
    {five_minutes}
    2027-01-11 10:00,book,B,ann,{five_nights},200
    2027-01-11 10:05,cancel,A
    2027-01-13 11:00,book,C,ann,LIS,2027-03-01,2027-03-07,200
    2027-01-13 11:05,cancel,B
    """)
    == ["A,ann,LIS,2027-03-01,2027-03-07,expected,4,6,0,0.00,0.00"]
}

test "a five-minute duplicate doesn't come between two price drops" with scenarios {
  expect stays_after_a("""
    2027-01-10 10:00,book,B,ann,{five_nights},180
    2027-01-20 10:00,book,C,ann,{five_nights},160
    2027-02-20 10:00,book,X,ann,{five_nights},160
    2027-02-20 10:05,cancel,X
    2027-02-20 10:10,cancel,B
    2027-02-25 10:00,cancel,A
    """)
    == ["A,ann,LIS,2027-03-01,2027-03-06,expected,4,5,0,0.00,200.00"]
}

test "duplicates before and after a rebooking lose nothing" with scenarios {
  expect stays_after_a("""
    {five_minutes}
    2027-01-11 10:00,book,B,ann,{five_nights},180
    2027-01-12 10:00,cancel,A
    2027-01-14 11:00,book,Y,ann,{five_nights},180
    2027-01-14 11:05,cancel,Y
    """)
    == ["A,ann,LIS,2027-03-01,2027-03-06,expected,4,5,0,0.00,100.00"]
}

test "a trip that shifts and comes back is one stay, and a second trip is still lost"
    with scenarios {
  rows = """
    2027-01-05 10:00,book,A,ann,{five_nights},120
    2027-02-01 10:00,cancel,A
    2027-02-01 10:05,book,B,ann,LIS,2027-03-08,2027-03-13,110
    2027-02-02 10:00,cancel,B
    2027-02-02 10:05,book,C,ann,{five_nights},120
    2027-01-06 10:00,book,D,bob,{five_nights},100
    2027-01-20 10:00,book,E,bob,LIS,2027-03-08,2027-03-13,100
    2027-02-01 10:00,cancel,D
    2027-02-02 10:00,cancel,E
    2027-02-02 10:05,book,F,bob,{five_nights},100
    """
  expect report_of("bookings --shift 30 --csv", rows) == """
    stay,booking,guest,hotel,arrival,departure,status,verdict,replaced_by,rooms,rate
    A,A,ann,LIS,2027-03-01,2027-03-06,canceled,rebooked,C,1,120.00
    A,B,ann,LIS,2027-03-08,2027-03-13,canceled,shifted,C,1,110.00
    A,C,ann,LIS,2027-03-01,2027-03-06,open,held,,1,120.00
    D,D,bob,LIS,2027-03-01,2027-03-06,canceled,rebooked,F,1,100.00
    D,F,bob,LIS,2027-03-01,2027-03-06,open,held,,1,100.00
    E,E,bob,LIS,2027-03-08,2027-03-13,canceled,lost,,1,100.00
    """
}

test "an office's own export is read, and a dearer rebooking is negative repricing" with scenarios {
  expect run_tool("stays export.csv") == prints("""
    stay  guest  hotel  arrival     departure   result    bookings  held_nights  lost_nights  lost_revenue  repricing_loss
    A     ann    LIS    2027-03-01  2027-03-04  expected         2            3            0          0.00          -30.00
    C     bob    OPO    2027-03-01  2027-03-03  no-show          2            0            2        161.00            0.00
    E     cy     LIS    2027-03-01  2027-03-05  expected         2            4            0          0.00            0.00
    """)
}

test "in CSV, a row with a negative number has all its cells in quotes" with scenarios {
  expect run_tool("nights export.csv --hotel LIS --csv") == prints("""
    hotel,night,added,removed,held,lost,lost_revenue,repricing_loss
    "LIS","2027-03-01","4","2","2","0","0.00","-10.00"
    "LIS","2027-03-02","4","2","2","0","0.00","-10.00"
    "LIS","2027-03-03","3","1","2","0","0.00","-10.00"
    LIS,2027-03-04,1,0,1,0,0.00,0.00
    """)
}

test "the window is measured across time zones, and a day is the date as written" with scenarios {
  rows = """
    2027-01-05 10:00,book,A,ann,LIS,2027-03-01,2027-03-04,100
    2027-02-01T23:30:00-08:00,cancel,A
    2027-02-02T20:30:00+01:00,book,B,ann,LIS,2027-03-01,2027-03-04,100
    2027-01-05 11:00,book,C,bob,LIS,2027-03-01,2027-03-04,100
    2027-02-01T23:30:00-08:00,cancel,C
    2027-02-02T20:31:00+01:00,book,D,bob,LIS,2027-03-01,2027-03-04,100
    """
  expect report_of("pace --window 12h --night 2027-03-01 --csv", rows) == """
    hotel,night,date,days_before,added,removed,on_books,wanted
    LIS,2027-03-01,2027-01-05,55,2,0,2,2
    LIS,2027-03-01,2027-02-01,28,0,2,0,1
    LIS,2027-03-01,2027-02-02,27,2,0,2,2
    """
}

test "duplicates held for hours, before and after a rebooking, lose nothing" with scenarios {
  rows = """
    2027-01-01 10:00,book,A,ann,LIS,2027-03-01,2027-03-04,200
    2027-01-10 10:00,book,X,ann,LIS,2027-03-01,2027-03-04,200
    2027-01-10 15:00,cancel,X
    2027-01-11 10:00,book,B,ann,LIS,2027-03-01,2027-03-04,180
    2027-01-12 10:00,cancel,A
    2027-01-14 11:00,book,Y,ann,LIS,2027-03-01,2027-03-04,180
    2027-01-14 16:00,cancel,Y
    """
  expect report_of("stays --csv", rows) == """
    stay,guest,hotel,arrival,departure,result,bookings,held_nights,lost_nights,lost_revenue,repricing_loss
    A,ann,LIS,2027-03-01,2027-03-04,expected,4,3,0,0.00,60.00
    """
}

test "a trip comes back past a duplicate, but not after it has shifted twice" with scenarios {
  rows = """
    2027-01-01 10:00,book,A,ann,LIS,2027-03-01,2027-03-04,100
    2027-01-20 10:00,cancel,A
    2027-01-20 10:05,book,B,ann,LIS,2027-03-08,2027-03-11,100
    2027-01-21 10:00,cancel,B
    2027-01-21 10:05,book,C,ann,LIS,2027-03-01,2027-03-04,100
    2027-01-21 11:00,book,X,ann,LIS,2027-03-01,2027-03-04,100
    2027-01-21 11:05,cancel,X
    2027-01-02 10:00,book,D,bob,LIS,2027-03-01,2027-03-04,100
    2027-01-20 10:00,cancel,D
    2027-01-20 10:05,book,E,bob,LIS,2027-03-08,2027-03-11,100
    2027-01-21 10:00,cancel,E
    2027-01-21 10:05,book,F,bob,LIS,2027-03-15,2027-03-18,90
    2027-01-22 10:00,cancel,F
    2027-01-22 10:05,book,G,bob,LIS,2027-03-01,2027-03-04,100
    """
  expect report_of("stays --shift 30 --csv", rows) == """
    stay,guest,hotel,arrival,departure,result,bookings,held_nights,lost_nights,lost_revenue,repricing_loss
    A,ann,LIS,2027-03-01,2027-03-04,expected,4,3,0,0.00,0.00
    D,bob,LIS,2027-03-01,2027-03-04,expected,2,3,0,0.00,0.00
    E,bob,LIS,2027-03-15,2027-03-18,canceled,2,0,3,270.00,0.00
    """
}

test "nights given back pass over a price drop that leads to the room beside them" with scenarios {
  rows = """
    2027-01-01 10:00,book,A,ann,LIS,2027-03-01,2027-03-05,200
    2027-01-10 10:00,book,B,ann,LIS,2027-03-01,2027-03-05,150
    2027-01-20 10:00,book,K,ann,LIS,2027-03-01,2027-03-05,100
    2027-01-20 10:05,cancel,B
    2027-03-01 15:00,check_in,A
    2027-03-01 15:00,check_in,K
    2027-03-03 10:00,check_out,A
    2027-03-03 12:00,book,C,ann,LIS,2027-03-03,2027-03-05,210
    """
  expect report_of("bookings --csv", rows) == """
    stay,booking,guest,hotel,arrival,departure,status,verdict,replaced_by,rooms,rate
    A,A,ann,LIS,2027-03-01,2027-03-03,occupied,held,,1,200.00
    A,A,ann,LIS,2027-03-03,2027-03-05,left early,rebooked,C,1,200.00
    A,C,ann,LIS,2027-03-03,2027-03-05,open,held,,1,210.00
    B,B,ann,LIS,2027-03-01,2027-03-05,canceled,rebooked,K,1,150.00
    B,K,ann,LIS,2027-03-01,2027-03-05,occupied,held,,1,100.00
    """
}

test "of a duplicate's two rooms, one gives way to a later block and one is its member"
    with scenarios {
  rows = """
    2027-01-10 10:00,book,M,mia,LIS,2027-03-01,2027-03-04,100,1,G
    2027-01-10 10:01,book,X,mia,LIS,2027-03-01,2027-03-04,100,2,G
    2027-01-10 10:05,cancel,X
    2027-01-20 10:00,block,K,org,LIS,2027-03-01,2027-03-04,100,3,G
    2027-02-01 10:00,cancel,K
    """
  expect report_of("bookings --csv", rows) == """
    stay,booking,guest,hotel,arrival,departure,status,verdict,replaced_by,rooms,rate
    M,M,mia,LIS,2027-03-01,2027-03-04,open,held,,1,100.00
    M,X,mia,LIS,2027-03-01,2027-03-04,canceled,duplicate,M,1,100.00
    M,X,mia,LIS,2027-03-01,2027-03-04,canceled,lost,,1,100.00
    M,K,org,LIS,2027-03-01,2027-03-04,canceled,split,M,1,100.00
    M,K,org,LIS,2027-03-01,2027-03-04,canceled,split,X,1,100.00
    M,K,org,LIS,2027-03-01,2027-03-04,canceled,lost,,1,100.00
    """
}

test "a code can't run as a spreadsheet's formula, or control the terminal" with scenarios {
  input = file_of("2027-01-01,book,A,ann,=H\u{1b}[2J,2027-03-01,2027-03-02,9")
  expect run_tool("nights - --csv", input: input).stdout.contains("'=H")
  expect not run_tool("nights -", input: input).stdout.contains("\u{1b}")
}

test "each mistake has its message and exit code" with scenarios {
  with_tool(() => {
    expect run_command("nights missing.csv")
      == refuses(2, "\"missing.csv\": no such file or folder")
    expect run_command("nights spring.csv --window=-1h").exit_code == 2
    expect run_command("nights -", input: "") == refuses(1, "line 1: there's no column called time")
    expect run_command("nights -", input: file_of("2027-01-01,cancel,A"))
      == refuses(1, "line 2: no event books \"A\"")
    expect run_command("nights -", input: file_of("2027-01-01,book,A,a,L,2027-03-01,2027-03-02,-9"))
      == refuses(1, "rate: can't be negative, on line 2")
    expect run_command("nights -", input: "{header}\n1,2\n").exit_code == 1
    scenarios.write_file("latin.csv", [u8(0xe9)])
    expect run_command("nights latin.csv") == refuses(1, "the events aren't UTF-8 text")
  })
}

test "a booking may be for 1,000 nights, and no more" with scenarios {
  input = file_of("""
    2027-01-05 10:00,book,A,ann,LIS,2027-03-01,2029-11-25,100
    2027-01-06 10:00,book,B,bob,LIS,2027-03-01,2029-11-26,100
    """)
  expect run_tool("stays - --csv", input: input)
    == refuses(1, "line 3: a booking can't be for more than 1,000 nights")
}

// Changes one byte of a valid input, or truncates the input there.
test "damaged input is refused or analyzed, and never crashes" (position: u16, new_byte: u8?) {
  var input = copy spring
  index = Int(position) % input.size
  if new_byte is some(byte) { input[index] = byte } else { input.truncate(index) }
  lots = events.read_lots(input.utf8_lossy()) catch _ { return }
  ledger = matching.link_replacements(lots, default_window)
  _ = summary.report(ledger, stays.join(ledger, default_window))
}

test "a reader that goes away ends the tool with 141" with scenarios {
  with_tool(() => {
    process = start_command("nights spring.csv")
    process.close_output()
    expect process.wait_for_exit(1m) == 141
  })
}
