import ./samples { lots_of }

// Proposes these links in turn, and returns the rooms that each got.
fn rooms_linked(rows: Str, proposals: [(Int, Int)]) -> List<Int> {
  var ledger = Ledger(lots_of(rows)), rooms = List<Int>()
  for (original, replacement) in proposals {
    links_before = ledger.links.size
    ledger.link(original, replacement)
    rooms.push(ledger.links[links_before..].sum(link => link.rooms))
  }

  rooms
}

test "a replacement's room is used once on each night" {
  rows = """
    2027-01-01,book,A,ann,LIS,2027-03-01,2027-03-03,100
    2027-01-02,book,B,ann,LIS,2027-03-02,2027-03-05,100
    2027-01-03,book,C,ann,LIS,2027-03-03,2027-03-05,100
    2027-01-04,book,D,ann,LIS,2027-03-01,2027-03-05,80
    2027-01-04,cancel,A
    2027-01-04,cancel,B
    2027-01-04,cancel,C
    """
  expect rooms_linked(rows, [(0, 3), (1, 3), (2, 3), (0, 3)]) == [1, 0, 1, 0]
}

test "held rooms, strangers and other nights are never linked" {
  rows = """
    2027-01-01,book,A,ann,LIS,2027-03-01,2027-03-03,100
    2027-01-02,book,B,ann,LIS,2027-03-01,2027-03-03,100
    2027-01-03,book,C,bob,LIS,2027-03-01,2027-03-03,100
    2027-01-04,book,D,ann,LIS,2027-03-03,2027-03-05,100
    2027-01-04,cancel,A
    2027-03-01,check_in,B
    """
  expect rooms_linked(rows, [(1, 0), (0, 2), (0, 3), (0, 1)]) == [0, 0, 0, 1]
}

test "no room goes around in a circle, but a spare one may be a duplicate of the first booking" {
  rows = """
    2027-01-01,book,A,ann,LIS,2027-03-01,2027-03-03,100
    2027-01-02,book,B,ann,LIS,2027-03-01,2027-03-03,90,2
    2027-01-03,book,C,ann,LIS,2027-03-01,2027-03-03,80
    2027-01-04,cancel,A
    2027-01-04,cancel,B
    2027-01-04,cancel,C
    """
  expect rooms_linked(rows, [(0, 1), (1, 0)]) == [1, 0]
  expect rooms_linked(rows, [(0, 1), (1, 2), (2, 0), (1, 0)]) == [1, 1, 0, 1]
}

test "only a guest's later booking is forgiven, and only for as many rooms as she keeps" {
  var ledger = Ledger(lots_of("""
    2027-01-01,book,A,ann,LIS,2027-03-01,2027-03-03,100,2
    2027-01-02,book,B,ann,LIS,2027-03-01,2027-03-03,90
    2027-01-03,book,C,ann,LIS,2027-03-01,2027-03-03,80,2
    2027-01-04,cancel,A
    2027-01-04,cancel,C
    """))
  ledger.link(0, 1)
  ledger.link(0, 1, handover: :forgiven)
  ledger.link(2, 1, handover: :forgiven)
  expect ledger.lost_rooms(0) == 1 and ledger.lost_rooms(2) == 1
}

test "a forgiven duplicate doesn't close a circle on a night" {
  var ledger = Ledger(lots_of("""
    2027-01-01,book,A,ann,LIS,2027-03-01,2027-03-02,100
    2027-01-02,book,B,ann,LIS,2027-03-01,2027-03-02,90,2
    2027-01-03,book,C,ann,LIS,2027-03-01,2027-03-02,80
    2027-01-04,cancel,A
    2027-01-04,cancel,B
    2027-01-04,cancel,C
    """))
  ledger.link(1, 2)
  ledger.link(2, 0, handover: :forgiven)
  ledger.link(1, 0, handover: :forgiven)
  ledger.link(0, 1)
  expect ledger.lost_rooms(0) == 1
}

test "a lot never replaces itself" {
  expect rooms_linked(
    "2027-01-01,book,A,ann,LIS,2027-03-01,2027-03-03,100,2\n2027-01-04,cancel,A",
    [(0, 0)],
  ) == [0]
}

test "the rooms that nothing replaced are lost" {
  var ledger = Ledger(lots_of("""
    2027-01-01,book,A,ann,LIS,2027-03-01,2027-03-05,100,5
    2027-01-04,book,B,ann,LIS,2027-03-02,2027-03-03,80,3
    2027-01-04,cancel,A
    """))
  expect ledger.lost_rooms(0) == 5
  ledger.link(0, 1)
  expect ledger.lost_rooms(0) == 2 and ledger.lost_rooms(1) == 0
}

test "a link to a booking that was made at the same time is a rebooking" {
  var ledger = Ledger(lots_of("""
    2027-01-01,book,A,ann,LIS,2027-03-01,2027-03-05,100
    2027-01-01,book,B,ann,LIS,2027-03-01,2027-03-05,90
    2027-01-01,cancel,A
    """))
  ledger.link(0, 1)
  expect ledger.kind(ledger.links[0]) == :rebooked
}

test "a link to an older booking is a duplicate" {
  var ledger = Ledger(lots_of("""
    2027-01-01,book,A,ann,LIS,2027-03-01,2027-03-05,100
    2027-01-02,book,B,ann,{each("LIS", "OPO")},2027-03-01,2027-03-05,100
    2027-01-02,cancel,B
    """))
  ledger.link(1, 0)
  expect ledger.kind(ledger.links[0]) == :duplicate
}

const first_week = "ann,LIS,2027-03-01,2027-03-03,100"
const second_week = "ann,LIS,2027-03-08,2027-03-10,100"

test "only rooms that would be lost are shifted, and each new room takes one" {
  var ledger = Ledger(lots_of("""
    2027-01-01,book,A,{first_week},4
    2027-01-02,book,B,ann,LIS,2027-03-02,2027-03-03,100
    2027-01-03,book,C,{second_week},2
    2027-01-04,book,D,{second_week},5
    2027-01-04,cancel,A
    """))
  ledger.link(0, 1)
  ledger.shift(0, 2, taken: 1)
  expect ledger.lost_rooms(0) == 2
  for replacement in [2, 2, 3, 3] { ledger.shift(0, replacement) }
  expect ledger.shifts.map(shift => (shift.replacement, shift.rooms)) == [(2, 1), (2, 1), (3, 1)]
  expect ledger.lost_rooms(0) == 0 and ledger.unreplaced_rooms(0) == 3
}

test "a room isn't shifted to a stranger, another hotel, a block, its own nights or the past" {
  other = each(
    "2027-01-03,book,B,bob,LIS,2027-03-08,2027-03-10,100",
    "2027-01-03,book,B,ann,OPO,2027-03-08,2027-03-10,100",
    "2027-01-03,block,B,{second_week},1,G",
    "2027-01-03,book,B,ann,LIS,2027-03-02,2027-03-10,100",
    "2027-01-02,book,B,{second_week}",
  )
  var ledger = Ledger(lots_of("2027-01-02,book,A,{first_week},1,G\n2027-01-03,cancel,A\n{other}"))
  ledger.shift(0, 1)
  expect ledger.shifts.is_empty()
}

test "a no-show isn't shifted" {
  var ledger = Ledger(lots_of("""
    2027-01-01,book,A,{first_week}
    2027-03-02,no_show,A
    2027-03-02,book,B,{second_week}
    """))
  ledger.shift(0, 1)
  expect ledger.shifts.is_empty()
}

test "a shift doesn't close a circle, unless a room is left in it" {
  spare_rooms = each(0, 1)
  var ledger = Ledger(lots_of("""
    2027-01-01,book,A,{first_week}
    2027-01-02,book,B,{second_week},{1 + spare_rooms}
    2027-01-03,book,C,ann,LIS,2027-03-01,2027-03-10,90
    2027-01-04,cancel,A
    2027-01-04,cancel,B
    2027-01-04,cancel,C
    """))
  ledger.link(1, 2)
  ledger.link(2, 0)
  ledger.shift(0, 1)
  expect ledger.shifts.size == spare_rooms
  expect ledger.lost_rooms(0) + ledger.lost_rooms(1) == 1
}

test "nights that are given back are a duplicate only of a room that wasn't occupied" {
  (check_in, lost) = each(("", 0), ("2027-03-01,check_in,A", 1))
  var ledger = Ledger(lots_of("""
    2027-01-01,book,A,{first_week}
    2027-03-01,book,B,{first_week}
    2027-03-01,check_in,B
    2027-03-02,check_out,B
    {check_in}
    """))
  ledger.link(2, 0, handover: each(:ordinary, :forgiven))
  expect ledger.lost_rooms(2) == lost
}
