import ./samples { ledger_of }

// Returns each stay's bookings and result, as in "A+B stayed".
fn stays_in(rows: Str) -> List<Text> {
  ledger = ledger_of(rows)
  join(ledger, 72h).map(stay => {
    var codes = stay.lots.map(id => ledger.lots[id].booking.code)
    codes.dedup()
    "{codes.join("+")} {stay.result(ledger.lots).label}"
  })
}

const first_half = "2027-01-01,book,A,ann,LIS,2027-03-01,2027-03-03,100"
const second_half = "LIS,2027-03-03,2027-03-05,100"

test "a chain of rebookings is one stay, which is lost only if the last is given up" {
  chain = """
    {first_half}
    2027-01-10,cancel,A
    2027-01-10,book,B,ann,LIS,2027-03-01,2027-03-03,90
    """
  expect stays_in(chain) == ["A+B expected"]
  expect stays_in("{chain}\n2027-03-01,check_in,B") == ["A+B stayed"]
  expect stays_in("{chain}\n2027-02-01,cancel,B") == ["A+B canceled"]
  expect stays_in("{chain}\n2027-03-02,no_show,B") == ["A+B no-show"]
}

test "back-to-back bookings are one stay, whichever was booked first" {
  booked = each("2026-12-01", "2027-03-02")
  expect stays_in("{first_half}\n{booked},book,B,ann,{second_half}").size == 1
}

test "another guest, another hotel or a night between makes two stays" {
  other =
    each("bob,{second_half}", "ann,OPO,2027-03-03,2027-03-05,9", "ann,LIS,2027-03-04,2027-03-05,9")
  expect stays_in("{first_half}\n2027-01-02,book,B,{other}") == ["A expected", "B expected"]
}

test "a canceled booking joins the next nights only if they were booked by then, or soon after" {
  canceled = "{first_half}\n2027-01-10,cancel,A"
  expect stays_in("{canceled}\n2027-01-13,book,B,ann,{second_half}") == ["A+B expected"]
  expect stays_in("{canceled}\n2027-01-14,book,B,ann,{second_half}") == ["A canceled", "B expected"]
}

test "a canceled booking joins the nights before it only if they were booked by then, or soon after" {
  canceled = "2027-01-01,book,A,ann,LIS,2027-03-04,2027-03-06,100\n2027-01-05,cancel,A"
  earlier_nights = "book,B,ann,LIS,2027-03-01,2027-03-04,100"
  expect stays_in("{canceled}\n2027-01-08,{earlier_nights}") == ["A+B expected"]
  expect stays_in("{canceled}\n{each("2027-01-08 00:01", "2027-02-01")},{earlier_nights}")
    == ["A canceled", "B expected"]
}

test "the window for the next nights runs from the last of an hour's cancellations" {
  (first, second) = each(("A", "B"), ("B", "A"))
  called_off = """
    {first_half}
    2027-01-05,book,B,ann,LIS,2027-03-01,2027-03-03,90,2
    2027-01-10 10:00,cancel,{first}
    2027-01-10 10:30,cancel,{second}
    2027-01-13 10:30,book,C,ann,{second_half}
    """
  expect stays_in("{called_off}\n2027-01-13 10:30,book,D,ann,{second_half}") == ["A+B+C+D expected"]
  expect stays_in("{called_off}\n2027-01-13 10:31,book,D,ann,{second_half}")
    == ["A+B+C expected", "D expected"]
}

test "two rooms aren't joined through the one that stays on" {
  rows = """
    {first_half}
    2027-01-02,book,B,ann,LIS,2027-03-01,2027-03-03,100
    2027-01-03,book,C,ann,{second_half}
    """
  expect stays_in(rows) == ["A+C expected", "B expected"]
  expect stays_in("{rows}\n2027-02-01,cancel,A") == ["A canceled", "B+C expected"]
}

test "a room that was rebooked is still one room, and doesn't hide a second one's cancellation" {
  rebooked = """
    {first_half}
    2027-01-01,book,C,ann,{second_half}
    2027-01-02,book,D,ann,{second_half}
    2027-01-20,cancel,A
    2027-01-20,book,B,ann,LIS,2027-03-01,2027-03-03,90
    """
  expect stays_in("{rebooked}\n2027-02-10,cancel,D") == ["A+C+B expected", "D canceled"]
  expect stays_in(rebooked) == ["A+C+B expected", "D expected"]
}

test "a room whose departure is changed and changed back doesn't hide a second one's cancellation" {
  expect stays_in("""
    {first_half}
    2027-01-01,book,X,ann,{second_half}
    2027-01-01,book,Y,ann,{second_half}
    2027-01-10,cancel,A
    2027-01-10,book,B,ann,LIS,2027-03-01,2027-03-02,100
    2027-01-20,cancel,B
    2027-01-20,book,C,ann,LIS,2027-03-01,2027-03-03,100
    2027-02-10,cancel,Y
    """)
    == ["A+X+B+C expected", "Y canceled"]
}

test "two rooms that move away and back each still join their own next nights" {
  expect stays_in("""
    {first_half},2
    2027-01-01,book,X,ann,{second_half}
    2027-01-01,book,Y,ann,{second_half}
    2027-01-01,book,Z,ann,{second_half}
    2027-01-10,cancel,A
    2027-01-10,book,B,ann,OPO,2027-03-01,2027-03-03,100,2
    2027-01-20,cancel,B
    2027-01-20,book,C,ann,LIS,2027-03-01,2027-03-03,100
    2027-01-20,book,D,ann,LIS,2027-03-01,2027-03-03,100
    """)
    == ["A+X+Y+B+C+D expected", "Z expected"]
}

test "rebooking a room doesn't part it from the nights after it that were canceled earlier" {
  expect stays_in("""
    {first_half}
    2027-01-01,book,C,ann,{second_half}
    2027-01-10,cancel,C
    2027-02-01,cancel,A
    2027-02-01,book,B,ann,LIS,2027-03-01,2027-03-03,90
    """)
    == ["A+C+B expected"]
}

test "a room that moved to another hotel, or to a member, still joins its own next nights" {
  expect stays_in("""
    {first_half}
    2027-01-01,book,C,ann,{second_half}
    2027-01-20,cancel,A
    2027-01-20,book,B,ann,OPO,2027-03-01,2027-03-03,90
    2027-01-21,book,D,ann,OPO,2027-03-03,2027-03-05,90
    """)
    == ["A+C+B+D expected"]
  expect stays_in("""
    2027-01-01,block,G,choir,LIS,2027-03-01,2027-03-03,100,1,CHOIR
    2027-01-01,block,H,choir,{second_half},1,CHOIR
    2027-01-02,book,M,mia,LIS,2027-03-01,2027-03-03,100,1,CHOIR
    2027-01-03,book,N,mia,{second_half}
    2027-02-01,cancel,G
    """)
    == ["G+H+M+N expected"]
}

test "a booking that loses some of its rooms is still one stay" {
  expect stays_in("{first_half},3\n2027-02-01,cancel,A,,,,,,2") == ["A expected"]
}

test "a group is one stay" {
  expect stays_in("""
    2027-01-01,block,G,choir,{second_half},3,CHOIR
    2027-01-02,book,M,mia,{second_half},1,CHOIR
    2027-01-03,book,N,ned,{second_half},1,CHOIR
    2027-02-01,cancel,G
    """)
    == ["G+M+N expected"]
}

test "a shifted room's stay goes on as the new booking's, and ends as that does" {
  (ending, result) = each(("", Result.expected), ("2027-02-01,cancel,B", Result.canceled))
  var ledger = ledger_of("""
    {first_half}
    2027-01-10,cancel,A
    2027-01-10,book,B,ann,LIS,2027-03-08,2027-03-10,90
    {ending}
    """)
  ledger.shift(0, 1)
  [stay] = join(ledger, 72h) else panic("they're one stay")
  expect stay.result(ledger.lots) == result
  expect stay.final_lots(ledger).map(lot => lot.booking.code) == ["B"]
}

const left_early = """
  2027-01-02,book,A,ann,LIS,2027-03-01,2027-03-05,100
  2027-03-01,check_in,A
  2027-03-03,check_out,A
  """

test "an early check-out joins no room that ends that day, and no canceled one that begins" {
  before = "2027-01-01,book,B,ann,LIS,2027-03-01,2027-03-03,100"
  after = "2027-01-01,book,B,ann,{second_half}"
  expect stays_in("{left_early}\n{before}") == ["B expected", "A stayed"]
  expect stays_in("{left_early}\n{each(before, after)}\n2027-02-01,cancel,B")
    == ["B canceled", "A stayed"]
}

test "a guest who leaves early for another booking of hers has one stay, room for room" {
  rows = "{left_early}\n2027-01-01,book,B,ann,{second_half}"
  expect stays_in(rows) == ["B+A stayed"]
  expect stays_in("{rows}\n2027-03-03,book,C,ann,{second_half}") == ["B expected", "A+C stayed"]
}

test "rebooking the last nights doesn't hide a second room's cancellation" {
  expect stays_in("""
    {left_early}
    2027-03-03,book,C,ann,{second_half}
    2027-01-01,book,B,ann,LIS,2027-03-01,2027-03-03,100
    2027-03-02,no_show,B
    """)
    == ["B no-show", "A+C stayed"]
}

test "nights that are given back are still back to back with the next booking" {
  expect stays_in("{left_early}\n2027-01-03,book,B,ann,LIS,2027-03-05,2027-03-07,100")
    == ["A+B stayed"]
}
