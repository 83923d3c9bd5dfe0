// The command line: its options, its mistakes and its exit codes. The tests run the real main on a
// simulated machine, and other files do that through `run_tool` and `report_of`.
import server/scenarios { CommandResult, run_command, start_command }
import ./samples { file_of, header }
import ./tests/examples/rows { march, shorter_and_longer }

const spring: [u8] = embed "../examples/spring.csv"
const readme: [u8] = embed "../README.md"

// Its columns have capitals and another order, one is unknown, and its rows aren't in order of
// time.
const export = """
  Booking,Event,Time,Channel,Hotel,Guest,Rate,Arrival,Departure
  B,book,2027-01-20 10:05,web,LIS,ann,110,2027-03-01,2027-03-04
  A,cancel,2027-01-20 10:00,web,,,,,
  A,book,2027-01-05 10:00,web,LIS,ann,100,2027-03-01,2027-03-04
  C,book,2027-01-06 10:00,phone,LIS,bob,90,2027-03-01,2027-03-03
  C,cancel,2027-02-01 10:00,phone,,,,,
  D,book,2027-02-01 10:05,phone,OPO,bob,80.5,2027-03-01,2027-03-03
  D,no_show,2027-03-02 06:00,desk,,,,,
  E,book,2027-01-07 10:00,web,LIS,cy,100,2027-03-01,2027-03-03
  F,book,2027-02-10 10:00,web,LIS,cy,120,2027-03-03,2027-03-05
  """

fn with_tool(scene: fn()) {
  scenarios.run(
    main,
    autostart: false,
    files: [("spring.csv", spring), ("export.csv", export)],
    scene,
  )
}

// Runs the tool on a new machine, which has spring.csv and export.csv.
pub fn run_tool(arguments: Str, input: Str = "") -> CommandResult {
  var result = CommandResult {}
  with_tool(() => { result = run_command(arguments, input) })
  result
}

// Returns what a report prints for these events, without the last newline. It has to succeed.
pub fn report_of(arguments: Str, rows: Str) -> Text {
  (report, options) = arguments.cut(' ')
  CommandResult { exit_code, stdout, stderr } =
    run_tool("{report} - {options else ""}", file_of(rows))
  expect exit_code == 0 and stderr == ""
  stdout.strip_suffix("\n") else panic("a report ends with a newline")
}

pub fn prints(lines: Str) -> CommandResult { CommandResult { stdout: "{lines}\n" } }

pub fn refuses(exit_code: u8, message: Str) -> CommandResult {
  CommandResult { exit_code, stderr: "rebooked: {message}\n" }
}

test "README.md's examples print what it shows" with scenarios {
  arguments = each("summary spring.csv", "bookings spring.csv --hotel LIS --night 2027-03-03")
  lines = run_tool(arguments).stdout.lines().map(line => "    {line}".trim_end() + "\n")
  command = "    $ tmp/main {arguments.replace("spring.csv", "examples/spring.csv")}\n"
  expect lines.size > 0 and readme.contains("{command}{lines.join("")}\n")
}

test "a shorter window finds fewer replacements" with scenarios {
  expect run_tool("nights spring.csv --window 1m --hotel LIS --night 2027-03-03 --csv")
    == prints("""
      hotel,night,added,removed,held,lost,lost_revenue,repricing_loss
      LIS,2027-03-03,4,3,1,2,290.00,15.00
      """)
}

test "the window is three days by default, and applies to back-to-back bookings too"
    with scenarios {
  input = file_of("""
    2027-01-01,book,A,ann,{march},100
    2027-01-10,cancel,A
    2027-01-13,book,B,ann,LIS,2027-03-04,2027-03-05,100
    2027-01-01,book,X,bob,{march},100
    2027-01-10,cancel,X
    2027-01-13 00:01,book,Y,bob,LIS,2027-03-04,2027-03-05,100
    """)
  for (option, count) in [("", 3), (" --window 71h", 4), (" --window 73h", 2)] {
    for report in ["stays", "bookings"] {
      rows = run_tool("{report} - --csv{option}", input: input).stdout.lines()
      expect Set.of(rows[1..].map(row => row.cut(',').0)).size == count
    }

    summary_text = run_tool("summary -{option}", input: input).stdout
    expect summary_text.lines()[1].words().get(4) == "{count}"
  }
}

test "the shift window is separate from the window" with scenarios {
  input = file_of(shorter_and_longer)
  for (options, count) in [("--window 1m", 2), ("--shift-window 4m", 0)] {
    output = run_tool("bookings - --shift 7 {options}", input: input).stdout
    expect output.count("shifted") == count
  }
}

test "a wrong option for shifts is named, before the file is read" with scenarios {
  report = each("summary", "pace")
  for (options, name) in [
    ("--shift 0", "--shift"),
    ("--shift 366", "--shift"),
    ("--shift 1.5", "--shift"),
    ("--shift=-7", "--shift"),
    ("--shift", "--shift"),
    ("--shift 7 --shift-window soon", "--shift-window"),
    ("--shift 7 --shift-window=-1h", "--shift-window"),
    ("--shift-window 1h", "--shift-window needs --shift"),
  ] {
    result = run_tool("{report} missing.csv {options}")
    expect result.exit_code == 2 and result.stdout == "" and result.stderr.contains(name)
  }
}

test "the shifts report needs --shift" with scenarios {
  result = run_tool("shifts - --csv", input: file_of(shorter_and_longer))
  expect result.exit_code == 2 and result.stdout == "" and result.stderr.contains("--shift")
}

test "a check-out before the check-in is refused" with scenarios {
  input = file_of("""
    2027-01-05 10:00,book,A1,ann,LIS,2027-03-01,2027-03-05,120
    2027-03-01 15:00,check_in,A1
    2027-03-01 10:00,check_out,A1
    """)
  expect run_tool("stays - --csv", input: input) == refuses(1, "line 4: A1 has no rooms checked in")
}

test "a check-out of more rooms than are in is refused" with scenarios {
  input = file_of("""
    2027-01-05 10:00,book,A1,ann,LIS,2027-03-01,2027-03-05,120,3
    2027-03-01 15:00,check_in,A1,,,,,,2
    2027-03-02 10:00,check_out,A1,,,,,,1
    2027-03-03 10:00,check_out,A1,,,,,,2
    """)
  expect run_tool("stays - --csv", input: input)
    == refuses(1, "line 5: A1 has only 1 of its rooms checked in")
}

test "an office's own export is read, and a dearer rebooking is negative repricing" with scenarios {
  expect run_tool("stays export.csv") == prints("""
    stay  guest  hotel  arrival     departure   result    bookings  held_nights  lost_nights  lost_revenue  repricing_loss
    A     ann    LIS    2027-03-01  2027-03-04  expected         2            3            0          0.00          -30.00
    C     bob    OPO    2027-03-01  2027-03-03  no-show          2            0            2        161.00            0.00
    E     cy     LIS    2027-03-01  2027-03-05  expected         2            4            0          0.00            0.00
    """)
}

test "the window is measured across time zones, and a day is the date as written" with scenarios {
  rows = """
    2027-01-05 10:00,book,A,ann,LIS,2027-03-01,2027-03-04,100
    2027-02-01T23:30:00-08:00,cancel,A
    2027-02-02T20:30:00+01:00,book,B,ann,LIS,2027-03-01,2027-03-04,100
    2027-01-05 11:00,book,C,bob,LIS,2027-03-01,2027-03-04,100
    2027-02-01T23:30:00-08:00,cancel,C
    2027-02-02T20:31:00+01:00,book,D,bob,LIS,2027-03-01,2027-03-04,100
    """
  expect report_of("pace --window 12h --night 2027-03-01 --csv", rows) == """
    hotel,night,date,days_before,added,removed,on_books,wanted
    LIS,2027-03-01,2027-01-05,55,2,0,2,2
    LIS,2027-03-01,2027-02-01,28,0,2,0,1
    LIS,2027-03-01,2027-02-02,27,2,0,2,2
    """
}

test "each mistake has its message and exit code" with scenarios {
  with_tool(() => {
    expect run_command("nights missing.csv")
      == refuses(2, "\"missing.csv\": no such file or folder")
    expect run_command("nights spring.csv --window=-1h").exit_code == 2
    expect run_command("nights -", input: "") == refuses(1, "line 1: there's no column called time")
    expect run_command("nights -", input: file_of("2027-01-01,cancel,A"))
      == refuses(1, "line 2: no event books \"A\"")
    expect run_command("nights -", input: file_of("2027-01-01,book,A,a,L,2027-03-01,2027-03-02,-9"))
      == refuses(1, "rate: can't be negative, on line 2")
    expect run_command("nights -", input: "{header}\n1,2\n").exit_code == 1
    scenarios.write_file("latin.csv", [u8(0xe9)])
    expect run_command("nights latin.csv") == refuses(1, "the events aren't UTF-8 text")
  })
}

test "a booking may be for 1,000 nights, and no more" with scenarios {
  input = file_of("""
    2027-01-05 10:00,book,A,ann,LIS,2027-03-01,2029-11-25,100
    2027-01-06 10:00,book,B,bob,LIS,2027-03-01,2029-11-26,100
    """)
  expect run_tool("stays - --csv", input: input)
    == refuses(1, "line 3: a booking can't be for more than 1,000 nights")
}

// Changes one byte of a valid input, or truncates the input there.
test "damaged input is refused or analyzed, and never crashes" (position: u16, new_byte: u8?) {
  var input = copy spring
  index = Int(position) % input.size
  if new_byte is some(byte) { input[index] = byte } else { input.truncate(index) }
  lots = events.read_lots(input.utf8_lossy()) catch _ { return }
  ledger = matching.link_replacements(lots, default_window)
  _ = summary.report(ledger, stays.join(ledger, default_window))
}

test "a reader that goes away ends the tool with 141" with scenarios {
  with_tool(() => {
    process = start_command("nights spring.csv")
    process.close_output()
    expect process.wait_for_exit(1m) == 141
  })
}
