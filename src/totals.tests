import ./samples { ledger_of }
import ./stays

fn totals_of(rows: Str) -> Totals {
  ledger = ledger_of(rows)
  add_up(ledger, stays.join(ledger, 72h))
}

fn fates(totals: Totals) -> List<Text> {
  Fate.all
    .filter(fate => totals.of_fate(fate).room_nights != 0)
    .map(fate => "{fate.name} {totals.of_fate(fate).room_nights} {totals.of_fate(fate).value}")
}

const rebooked_shorter = """
  2027-01-01,book,A,ann,LIS,2027-03-01,2027-03-04,100
  2027-01-10,cancel,A
  2027-01-10,book,B,ann,LIS,2027-03-02,2027-03-04,80
  """

test "a shorter, cheaper rebooking drops a night and reprices the rest" {
  totals = totals_of(rebooked_shorter)
  expect totals.chain == Counts { bookings: 2, canceled_bookings: 1, stays: 1 }
  expect fates(totals) == ["held 2 160.00", "rebooked 2 200.00", "dropped 1 100.00"]
  expect totals.rates_fell == Amount { room_nights: 2, value: 40 }
}

test "a stay that's canceled twice is lost once, at its last rate" {
  totals = totals_of("{rebooked_shorter}\n2027-02-01,cancel,B")
  expect totals.chain == Counts { bookings: 2, canceled_bookings: 2, stays: 1, canceled_stays: 1 }
  expect fates(totals) == ["rebooked 2 200.00", "dropped 1 100.00", "canceled 2 160.00"]
  expect totals.rates_fell == Amount {}
}

test "a booking that keeps some rooms isn't canceled, but the others are lost" {
  totals =
    totals_of("2027-01-01,book,A,ann,LIS,2027-03-01,2027-03-03,100,3\n2027-01-10,cancel,A,,,,,,2")
  expect totals.chain == Counts { bookings: 1, stays: 1 }
  expect fates(totals) == ["held 2 200.00", "fewer_rooms 4 400.00"]
}

test "a duplicate, and a rebooking at a higher rate" {
  totals = totals_of("""
    2027-01-01,book,A,ann,LIS,2027-03-01,2027-03-02,100
    2027-01-05,book,B,ann,LIS,2027-03-01,2027-03-02,90
    2027-01-05,cancel,B
    2027-01-20,cancel,A
    2027-01-20,book,C,ann,LIS,2027-03-01,2027-03-02,125
    """)
  expect fates(totals) == ["held 1 125.00", "rebooked 1 100.00", "duplicate 1 90.00"]
  expect totals.rates_rose == Amount { room_nights: 1, value: -25 }
}
