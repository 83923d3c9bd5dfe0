import ./samples { day, ledger_of }

const one_night = "LIS,2027-03-01,2027-03-02"

// Returns the rooms on the books and wanted at the end of each of these days in January.
fn january(rows: Str, days: [Int]) -> List<(Int, Int)> {
  curve = curves(ledger_of(rows))[0]
  days.map(number => {
    point = curve.as_of(day("2027-01-01") + number - 1) else return (0, 0)
    (point.on_books, point.wanted)
  })
}

test "demand stays level while a rebooking leaves a gap or an overlap" {
  expect january(
    """
      2027-01-02,book,A,ann,{one_night},100
      2027-01-05,cancel,A
      2027-01-07,book,B,ann,{one_night},90
      2027-01-10,book,C,ann,{one_night},80
      2027-01-12,cancel,B
      2027-01-20,cancel,C
      """,
    [1, 2, 5, 7, 10, 12, 20],
  ) == [(0, 0), (1, 1), (0, 1), (1, 1), (2, 1), (1, 1), (0, 0)]
}

test "a cancellation that's written in another time zone doesn't come before its booking" {
  expect january(
    """
      2027-01-03T00:30:00+02:00,book,A,ann,{one_night},100
      2027-01-02T23:00:00Z,cancel,A
      """,
    [2, 3],
  ) == [(0, 0), (0, 0)]
}
