// Examples of how a booking that's left early is linked.
import /src/samples { ledger_of }
import ../reports { verdicts }

const march = "ann,LIS,2027-03-01,2027-03-05"
const last_nights = "ann,LIS,2027-03-03,2027-03-05"
const leaves_a = "2027-03-01 15:00,check_in,A\n2027-03-03 10:00,check_out,A"

test "nights that are given back are replaced as canceled ones are" {
  left = "2027-01-01,book,A,{march},100\n{leaves_a}"
  expect verdicts("{left}\n2027-03-06 10:00,book,B,{last_nights},100") == "A rebooked B"
  expect verdicts("{left}\n2027-03-06 10:01,book,B,{last_nights},100") == "A lost"
  expect verdicts("{left}\n2027-02-01,book,B,{last_nights},90") == "A rebooked B"
  expect verdicts("{left}\n2027-03-03,book,B,ann,OPO,2027-03-04,2027-03-09,90") == "A moved B"
  expect verdicts("{left}\n2027-03-03,book,B,bob,LIS,2027-03-03,2027-03-05,90") == "A lost"
}

test "two rooms that were both occupied aren't duplicates, though one leaves early" {
  rows = """
    {each("2027-01-01", "2027-03-01 09:00")},book,K,{march},100
    2027-03-01 14:00,book,A,{march},100
    {leaves_a}
    """
  expect verdicts(rows) == "A duplicate K"
  expect verdicts("{rows}\n2027-03-01 15:00,check_in,K") == "A lost"
}

test "nights that are given back aren't an occupied room's duplicate by way of a rebooking" {
  expect verdicts("""
    2027-01-01,book,K,{march},100
    2027-03-01,check_in,K
    2027-03-01 14:00,book,A,{march},100
    {leaves_a}
    2027-03-03 10:00,book,B,{last_nights},100
    2027-03-03 10:05,cancel,B
    """)
    == "A rebooked B, B lost"
}

test "nights that are given back are lost if their rebooking is first taken for a duplicate" {
  expect verdicts("""
    2027-03-01 09:00,book,K,{march},100
    2027-03-01 15:00,check_in,K
    2027-03-01 14:00,book,A,{march},100
    {leaves_a}
    2027-03-03 10:00,book,B,{last_nights},100
    2027-03-03 10:05,cancel,B
    """)
    == "A lost, B duplicate K"
}

// A is booked as C is canceled, and is left on March 3.
fn rebooked_as_a(old_terms: Str, rooms: Int = 1) -> Text {
  """
    2027-01-01,book,C,{old_terms},120
    2027-02-01,cancel,C
    2027-02-01,book,A,{march},100,{rooms}
    {leaves_a},,,,,,1
    """
}

test "a booking that was rebooked as one that's left early has one row" {
  terms = each(march, last_nights, "ann,LIS,2027-03-01,2027-03-03")
  expect verdicts(rebooked_as_a(terms)) == "A lost, C rebooked A"
}

test "a booking that's left early is still the closest match" {
  expect verdicts("{rebooked_as_a(march)}\n2027-02-01,book,B,ann,LIS,2027-03-01,2027-03-04,100")
    == "A lost, C rebooked A"
}

test "a room that's left early doesn't stand in for a second one" {
  expect verdicts("""
    {rebooked_as_a("ann,LIS,2027-03-01,2027-03-03")}
    2027-01-01,book,D,{march},120
    2027-02-01,cancel,D
    """)
    == "A lost, C lost, D rebooked A"
}

test "of a booking's rooms, the one that stays longest carries on the first" {
  ledger = ledger_of("{rebooked_as_a(march, rooms: 2)}\n2027-03-04,check_out,A")
  expect ledger.links.map(link => link.departure - link.arrival) == [3, 1]
}

test "nights that are given back replace a booking only if they outlast it, or nearly as a drop" {
  (rate, canceled, expected) = each(
    (100, "09:59", "A lost, C rebooked A"),
    (100, "10:01", "A duplicate C, C lost"),
    (120, "11:00", "A lost, C rebooked A"),
    (120, "11:01", "A duplicate C, C lost"),
  )
  expect verdicts("""
    2027-03-01 09:00,book,C,{last_nights},{rate}
    2027-03-01 14:00,book,A,{march},100
    {leaves_a}
    2027-03-03 {canceled},cancel,C
    """)
    == expected
}

test "nights that are given back aren't hidden by a booking that leads back to them" {
  expect verdicts("""
    2027-01-01,book,C,{march},120
    2027-03-01 14:00,book,A,{march},100
    {leaves_a}
    2027-03-03 12:00,no_show,C
    """)
    == "A lost, C rebooked A"
}

test "nights that stand in for a second room aren't a duplicate of the first" {
  expect verdicts("""
    2027-01-01,book,K,{march},100
    2027-01-01,book,C,{march},100
    2027-03-01 14:00,cancel,C
    2027-03-01 14:00,book,A,{march},100
    {leaves_a}
    """)
    == "A lost, C rebooked A"
}

test "a member who leaves early takes one room of her block, and loses the nights herself" {
  expect verdicts("""
    2027-01-01,block,G,choir,LIS,2027-03-01,2027-03-05,100,2,CHOIR
    2027-01-02,book,A,{march},100,1,CHOIR
    {each("2027-02-01", "2027-03-04")},cancel,G
    {leaves_a}
    """)
    == "A lost, G lost, G split A"
}

test "nights that are given back are replaced, though a spare room of that is their duplicate" {
  expect verdicts("""
    2027-01-01,book,A,{march},100
    {leaves_a}
    2027-03-01,book,B,{last_nights},120
    2027-03-01 05:00,book,C,{last_nights},110,2
    2027-03-01 05:00,cancel,C
    2027-03-01 05:00,book,D,{last_nights},120
    2027-03-01 10:00,cancel,D
    2027-03-03 10:00,book,E,{last_nights},120
    2027-03-08,cancel,B
    """)
    == "A rebooked B, B rebooked C, C duplicate A, C rebooked D, D rebooked E"
}

// K is cheaper than A, and has been in beside it since March 1.
const beside_k = """
  2027-01-01,book,A,{march},200
  2027-01-20,book,K,{march},100
  2027-03-01 15:00,check_in,K
  {leaves_a}
  """

test "a room stood beside another from its check-in, whenever it checks out" {
  expect verdicts("{beside_k}\n2027-03-05 10:00,check_out,K") == "A lost"
}

test "nights that are given back don't come to a room beside them by a price drop or a duplicate" {
  expect verdicts("{beside_k}\n2027-01-10,book,B,{march},150\n2027-01-20,cancel,B")
    == "A lost, B rebooked K"
  expect verdicts("""
    {beside_k}
    2027-03-03 10:05,book,B,{last_nights},180
    2027-03-03 12:00,cancel,B
    """)
    == "A rebooked B, B lost"
}

test "nights that can't go on as the room beside them take their next choice" {
  expect verdicts("""
    {beside_k}
    2027-01-10,book,B,{march},150
    2027-01-20,cancel,B
    2027-03-04,book,C,{last_nights},210
    """)
    == "A rebooked C, B rebooked K"
}

test "of a price drop's rooms, only the one that wasn't beside them carries those nights on" {
  expect verdicts("""
    {beside_k}
    2027-01-02,book,Z,{march},200
    2027-03-01 15:00,check_in,Z
    2027-03-03 09:00,check_out,Z
    2027-01-10,book,B,{march},150,2
    2027-01-20,cancel,B
    2027-01-20,book,C,{last_nights},160
    """)
    == "A rebooked B, B rebooked C, B rebooked K, Z lost"
}

test "a check-out in a sitting of price drops still has its own moment" {
  expect verdicts("""
    2027-01-01,book,A,{march},200
    {leaves_a}
    2027-01-10,book,B,{march},150
    2027-03-03 10:30,cancel,B
    2027-03-03 10:05,book,C,{march},150
    2027-03-03 10:10,check_in,C
    """)
    == "A rebooked B, B rebooked C"
}
