import time
import ./samples { ledger_of, lots_of }

fn month_day(day: Day) -> Text { "{time.Date.from_day_number(day)}"[5..] }

// Describes each want, as in "B 03-01 x1 01-01..end 20.00", which ends with the loss to repricing.
fn describe_wants(ledger: Ledger) -> List<Text> {
  wants(ledger)
    .map(want => {
      code = ledger.lots[want.last_lot].booking.code
      period = "{month_day(want.since)}..{want.until.map(day => month_day(day)) else "end"}"
      "{code} {month_day(want.night)} x{want.rooms} {period} {want.repricing_loss(ledger.lots)}"
    })
    .sorted()
}

fn wants_in(rows: Str) -> List<Text> { describe_wants(ledger_of(rows)) }

const one_night = "LIS,2027-03-01,2027-03-02"
const canceled_a = "2027-01-01,book,A,ann,{one_night},100\n2027-02-01,cancel,A"

test "a rebooked room is wanted once, with no gap and no overlap" {
  expect wants_in("{canceled_a}\n{each("2027-01-30", "2027-02-03")},book,B,ann,{one_night},80")
    == ["B 03-01 x1 01-01..end 20.00"]
}

test "repricing compares the first rate with the last, and only for a room that's kept" {
  chain = "{canceled_a}\n2027-02-01,book,B,ann,{one_night},80\n2027-02-10,cancel,B"
  expect wants_in(chain) == ["B 03-01 x1 01-01..02-10 0.00"]
  expect wants_in("{chain}\n2027-02-10,book,C,ann,{one_night},105")
    == ["C 03-01 x1 01-01..end -5.00"]
}

test "a rebooking on the same day is repriced, when only dates are given" {
  expect wants_in("""
    2027-01-01,book,A,ann,{one_night},100
    2027-01-01,cancel,A
    2027-01-01,book,B,ann,{one_night},80
    """)
    == ["B 03-01 x1 01-01..end 20.00"]
}

test "nights that a rebooking drops or adds aren't repriced" {
  expect wants_in("""
    2027-01-01,book,A,ann,LIS,2027-03-01,2027-03-03,100
    2027-02-01,cancel,A
    2027-02-01,book,B,ann,LIS,2027-03-02,2027-03-04,80
    """)
    == ["A 03-01 x1 01-01..02-01 0.00", "B 03-02 x1 01-01..end 20.00", "B 03-03 x1 02-01..end 0.00"]
}

test "a room is followed through a booking that was given up before the one it replaced" {
  var ledger = Ledger(lots_of("""
    {canceled_a}
    2027-01-10,book,B,ann,{one_night},90,2
    2027-01-20,cancel,B
    2027-01-20,book,C,ann,{one_night},80
    """))
  ledger.link(0, 1)
  ledger.link(1, 2)
  expect describe_wants(ledger) == ["B 03-01 x1 01-10..01-20 0.00", "C 03-01 x1 01-01..end 20.00"]
  ledger.link(1, 0)
  expect describe_wants(ledger) == ["C 03-01 x1 01-01..end 20.00"]
}

test "a price drop's spare room is the duplicate, on a night that its replacement leaves off too" {
  expect wants_in("""
    2027-01-01,book,A,ann,LIS,2027-03-01,2027-03-03,100
    2027-02-25,cancel,A
    2027-01-10,book,B,ann,LIS,2027-03-01,2027-03-03,90,2
    2027-01-11,cancel,B
    2027-01-11,book,C,ann,{one_night},80
    """)
    == ["B 03-02 x1 01-01..01-11 0.00", "C 03-01 x1 01-01..end 20.00"]
}

test "a room is followed through bookings that were made at once, whatever their codes" {
  (drop, next) = each(("B", "C"), ("C", "B"))
  expect wants_in("""
    2027-01-01,book,A,ann,{one_night},100
    2027-02-25,cancel,A
    2027-01-10,book,{drop},ann,{one_night},90
    2027-01-10,cancel,{drop}
    2027-01-10,book,{next},ann,{one_night},110,2
    2027-01-11,cancel,{next}
    2027-01-14,book,D,ann,{one_night},120
    """)
    == ["D 03-01 x1 01-01..end -20.00"]
}

test "a room is followed into an older booking, if their circle is only on another night" {
  var ledger = Ledger(lots_of("""
    2027-01-01,book,Z,ann,{one_night},120,2
    2027-01-02,book,A,ann,LIS,2027-03-01,2027-03-03,100
    2027-01-03,book,B,ann,LIS,2027-03-02,2027-03-03,90
    2027-01-04,book,C,ann,LIS,2027-03-01,2027-03-03,90,2
    2027-01-05,book,D,ann,LIS,2027-03-01,2027-03-03,80
    {["Z", "A", "B", "C"].map(code => "2027-02-01,cancel,{code}").join("\n")}
    """))
  for (original, replacement) in [(1, 2), (2, 3), (3, 4), (3, 1), (0, 3)] {
    ledger.link(original, replacement)
  }

  expect describe_wants(ledger) == [
    "A 03-01 x1 01-01..02-01 0.00",
    "D 03-01 x1 01-01..end 40.00",
    "D 03-02 x1 01-02..end 20.00",
  ]
}

test "a duplicate changes nothing" {
  expect wants_in("""
    2027-01-01,book,A,ann,{one_night},100
    2027-02-01,book,B,ann,{one_night},150
    2027-02-02,cancel,B
    """)
    == ["A 03-01 x1 01-01..end 0.00"]
}

test "only the spare room of a rebooking is a duplicate of the guest's other room" {
  expect wants_in("""
    {canceled_a}
    2027-01-02,book,B,ann,{one_night},120
    2027-02-01,book,C,ann,{one_night},80,2
    2027-02-02,cancel,C
    """)
    == ["B 03-01 x1 01-02..end 0.00", "C 03-01 x1 01-01..02-02 0.00"]
}

test "a move hands the demand to the other hotel" {
  expect wants_in("{canceled_a}\n2027-01-30,book,B,ann,OPO,2027-03-01,2027-03-02,80")
    == ["A 03-01 x1 01-01..01-30 0.00", "B 03-01 x1 01-30..end 0.00"]
}

test "a group's rooms are wanted from the day of its block" {
  expect wants_in("""
    2027-01-01,block,G,choir,{one_night},90,5,CHOIR
    2027-01-10,book,M,mia,{one_night},85,2,CHOIR
    2027-01-11,book,N,ned,{one_night},90,1,CHOIR
    2027-01-20,cancel,N
    2027-02-01,cancel,G
    """)
    == [
      "G 03-01 x2 01-01..02-01 0.00",
      "M 03-01 x2 01-01..end 10.00",
      "N 03-01 x1 01-01..01-20 0.00",
    ]
}
