import ./samples { day, lots_of }

// Returns the lots of three rooms for March 1 to 5, as in "1-3 kept*2".
fn lots_after(events: Str) -> List<Text> {
  lots_of("2027-01-05,book,A,ann,LIS,2027-03-01,2027-03-05,100,3\n{events}").map(lot => {
    dates = [lot.booking.arrival, lot.booking.departure].map(end => "{end - day("2027-02-28")}")
    "{dates.join("-")} {if lot.is_held() { "kept" } else { "gone" }}*{lot.rooms}"
  })
}

test "a room keeps the nights before the check-out's date, and always its first" {
  (left, cut) = each(("02-28", 2), ("03-01", 2), ("03-02", 2), ("03-03 23:59", 3), ("03-04", 4))
  expect lots_after("2027-02-28,check_in,A\n2027-{left},check_out,A")
    == ["1-{cut} kept*3", "{cut}-5 gone*3"]
}

test "a check-out's date is the one that's written" {
  expect lots_after("2027-03-01,check_in,A\n2027-03-04T23:00:00-08:00,check_out,A")
    == ["1-4 kept*3", "4-5 gone*3"]
  expect lots_after("2027-03-01,check_in,A\n2027-03-05T01:00:00+09:00,check_out,A")
    == ["1-5 kept*3"]
}

test "the rooms that stay come first, and then each early check-out's" {
  expect lots_after("""
    2027-03-01,check_in,A
    2027-03-05,check_out,A
    2027-03-04,check_out,A,,,,,,1
    2027-03-02,check_out,A,,,,,,1
    """)
    == ["1-5 kept*1", "1-2 kept*1", "2-5 gone*1", "1-4 kept*1", "4-5 gone*1"]
}

test "a check-out may take rooms from several check-ins, but not from a later one" {
  expect lots_after("""
    2027-03-01,check_in,A,,,,,,1
    2027-03-02,check_in,A,,,,,,1
    2027-03-03,check_out,A
    2027-03-04,check_in,A
    """)
    == ["1-3 kept*1", "3-5 gone*1", "1-3 kept*1", "3-5 gone*1", "1-5 kept*1"]
  expect lots_after("""
    2027-03-01,check_in,A,,,,,,1
    2027-03-02,check_in,A
    2027-03-03,check_out,A,,,,,,2
    """)
    == ["1-3 kept*1", "3-5 gone*1", "1-5 kept*1", "1-3 kept*1", "3-5 gone*1"]
}
