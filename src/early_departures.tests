// Examples of how a booking that's left early is linked.
import ./listings
import ./samples { ledger_of }
import ./stays

const march = "ann,LIS,2027-03-01,2027-03-05"
const last_nights = "ann,LIS,2027-03-03,2027-03-05"
const leaves_a = "2027-03-01 15:00,check_in,A\n2027-03-03 10:00,check_out,A"

// Returns the rows of `bookings` that aren't held, as in "A rebooked B, B lost*2".
fn verdicts(rows: Str) -> Text {
  ledger = ledger_of(rows)
  listings.list_bookings(ledger, stays.join(ledger, 72h), listings.Filter {}).rows
    .filter(row => row[7] != "held")
    .map(
      row => "{"{row[1]} {row[7]} {row[8]}".trim()}{if row[9] == "1" { "" } else { "*{row[9]}" }}"
    )
    .sorted()
    .join(", ")
}

test "nights that are given back are replaced as canceled ones are" {
  left = "2027-01-01,book,A,{march},100\n{leaves_a}"
  expect verdicts("{left}\n2027-03-06 10:00,book,B,{last_nights},100") == "A rebooked B"
  expect verdicts("{left}\n2027-03-06 10:01,book,B,{last_nights},100") == "A lost"
  expect verdicts("{left}\n2027-02-01,book,B,{last_nights},90") == "A rebooked B"
  expect verdicts("{left}\n2027-03-03,book,B,ann,OPO,2027-03-04,2027-03-09,90") == "A moved B"
  expect verdicts("{left}\n2027-03-03,book,B,bob,LIS,2027-03-03,2027-03-05,90") == "A lost"
}

test "two rooms that were both occupied aren't duplicates, though one leaves early" {
  rows = """
    {each("2027-01-01", "2027-03-01 09:00")},book,K,{march},100
    2027-03-01 14:00,book,A,{march},100
    {leaves_a}
    """
  expect verdicts(rows) == "A duplicate K"
  expect verdicts("{rows}\n2027-03-01 15:00,check_in,K") == "A lost"
}

test "nor are they by way of a rebooking" {
  expect verdicts("""
    2027-01-01,book,K,{march},100
    2027-03-01,check_in,K
    2027-03-01 14:00,book,A,{march},100
    {leaves_a}
    2027-03-03 10:00,book,B,{last_nights},100
    2027-03-03 10:05,cancel,B
    """)
    == "A rebooked B, B lost"
}
