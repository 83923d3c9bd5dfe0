import ./samples { day, lots_of }

test "each night counts the bookings that cover it, at its own hotel" {
  tallies = count(lots_of("""
    2027-01-01,book,A,ann,LIS,2027-03-01,2027-03-03,100,5
    2027-01-02,book,B,bob,LIS,2027-03-02,2027-03-04,100
    2027-01-03,book,C,cy,OPO,2027-03-02,2027-03-03,100
    2027-02-01,cancel,A,,,,,,2
    2027-03-03,no_show,B
    """))
  lisbon = ["01", "02", "03", "04"].map(date => tallies.on(Night {
    hotel: "LIS",
    day: day("2027-03-{date}"),
  }))

  expect lisbon == [
    Tally { added: 5, removed: 2, held: 3 },
    Tally { added: 6, removed: 3, held: 3 },
    Tally { added: 1, removed: 1, held: 0 },
    Tally {},
  ]
}
