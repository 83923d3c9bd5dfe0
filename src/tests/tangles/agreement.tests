// The reports add up and agree with each other, in any order of the rows.
import random
import /src/listings
import /src/matching { ShiftLimits }
import /src/pace
import /src/samples { day, ledger_of }
import /src/stays
import /src/summary
import /src/totals { Fate }
import ../reports { figure, listed_bookings, listed_nights, listed_stays }
import ./leaving_plans { Leaver, LeavingTangle, rows_with }
import ./plans { Plan, When, on_books, rows_of }
import ./shifting_plans { ShiftingTangle }

test "every night's build-up ends at the rooms that were held" (plans: List<Plan>) {
  for curve in pace.curves(ledger_of(rows_of(plans).join("\n"))) {
    night = curve.night
    for point in curve.points {
      expect point.on_books == on_books(plans, night.hotel, night.day, point.day)
      expect point.wanted >= 0
    }

    held = on_books(plans, night.hotel, night.day, night.day)
    expect curve.points.sum(point => point.added - point.removed) == held
    expect curve.points.last()?.wanted == held
  }
}

test "every booked room night has one fate, and every lost stay lost something" (
  plans: List<Plan>,
) {
  expect_one_fate_each(plans, rows_of(plans))
}

fn expect_one_fate_each(plans: [Plan], rows: [Text], shift_limits: ShiftLimits? = none) {
  ledger = ledger_of(rows.join("\n"), shift_limits)
  all_stays = stays.join(ledger, 72h)
  sums = totals.add_up(ledger, all_stays)
  amounts = Fate.all.map(fate => sums.of_fate(fate))
  expect amounts.all(amount => amount.room_nights >= 0)
  expect amounts.sum(amount => amount.room_nights) == plans.sum(plan => plan.rooms() * plan.nights)
  expect amounts.sum(amount => amount.value.units)
    == plans.sum(plan => plan.rooms() * plan.nights * plan.rate * 100)
  expect sums.chain.bookings == plans.size
  for stay in all_stays {
    expect not stay.result(ledger.lots).is_lost or stay.lots.any(id => ledger.lost_rooms(id) > 0)
  }
}

fn every_report(rows: [Text], shift_limits: ShiftLimits? = none) -> List<Text> {
  ledger = ledger_of(rows.join("\n"), shift_limits)
  all_stays = stays.join(ledger, 72h)
  everything = listings.Filter {}
  [
    summary.report(ledger, all_stays, shows_shifts: shift_limits is not none),
    listings.list_shifts(ledger, all_stays, everything).as_csv(),
    listings.list_stays(ledger, all_stays, everything).as_csv(),
    listings.list_bookings(ledger, all_stays, everything).as_csv(),
    listings.list_nights(ledger, everything).as_csv(),
    listings.list_pace(ledger, everything).as_csv(),
  ]
}

test "the order of the rows changes no report" (plans: List<Plan>, seed: u64) {
  var rows = rows_of(plans), rng = random.new(seed)
  expected = every_report(rows)
  rng.shuffle(edit rows)
  expect every_report(rows) == expected
}

// Returns the counts and amounts on the summary's line that has this label.
fn summary_line(report: Str, label: Str) -> List<Int> {
  line =
    report.lines().first_where(line => line.starts_with("{label}  ")) else panic("no such line")
  line[label.size..].words().filter(word => word != "-" and not word.ends_with("%")).map(figure)
}

test "the stays, the nights and the summary agree on what was held, lost and repriced" (
  plans: List<Plan>,
) {
  expect_reports_to_agree(plans, rows_of(plans))
}

fn expect_reports_to_agree(plans: [Plan], rows: [Text], shift_limits: ShiftLimits? = none) {
  if plans.is_empty() { return }
  ledger = ledger_of(rows.join("\n"), shift_limits)
  by_stay = listed_stays(ledger)
  by_night = listed_nights(ledger)
  report = summary.report(ledger, stays.join(ledger, 72h))

  expect by_night.total("held") == by_stay.total("held_nights")
  expect by_night.total("lost") == by_stay.total("lost_nights")
  expect by_night.total("lost_revenue") == by_stay.total("lost_revenue")
  expect by_night.total("repricing_loss") == by_stay.total("repricing_loss")
  expect summary_line(report, "Held to the end")[0] == by_stay.total("held_nights")
  expect summary_line(report, "Net")[1] == by_stay.total("repricing_loss")
  for (label, ended) in [
    ("Lost from stays that went ahead", by_stay.only("result", ["stayed", "expected"])),
    ("Lost to no-shows", by_stay.only("result", ["no-show"])),
    ("Lost to true cancellations", by_stay.only("result", ["canceled"])),
  ] {
    expect summary_line(report, label) == [ended.total("lost_nights"), ended.total("lost_revenue")]
  }

  for hotel in Set.of(plans.map(plan => plan.hotel)) {
    booked = plans.filter(plan => plan.hotel == hotel)
    there = by_stay.only("hotel", [hotel.name])
    expect summary_line(report, hotel.name) == [
      booked.size,
      booked.count(
        plan => plan.open_rooms is none and plan.endings().all(end => end.event is :cancel)
      ),
      there.rows.size,
      there.only("result", ["canceled"]).rows.size,
      there.only("result", ["no-show"]).rows.size,
    ]
  }
}

test "each night's row balances, and loses the rooms that the bookings show as lost" (
  plans: List<Plan>,
) {
  ledger = ledger_of(rows_of(plans).join("\n"))
  by_night = listed_nights(ledger)
  by_booking = listed_bookings(ledger)
  lost = by_booking.only("verdict", ["lost"])
  expect by_night.total("added") == plans.sum(plan => plan.rooms() * plan.nights)
  for row in by_night.rows {
    hotel = by_night.cell(row, "hotel")
    night = by_night.cell(row, "night")
    var rooms = 0, revenue = 0
    for booking in lost.only("hotel", [hotel]).rows {
      if not lost.cell(booking, "arrival") <= night < lost.cell(booking, "departure") { continue }
      rooms += figure(lost.cell(booking, "rooms"))
      revenue += figure(lost.cell(booking, "rooms")) * figure(lost.cell(booking, "rate"))
    }

    held = on_books(plans, hotel, day(night), day(night))
    expect figure(by_night.cell(row, "added")) - figure(by_night.cell(row, "removed")) == held
    expect figure(by_night.cell(row, "held")) == held
    expect figure(by_night.cell(row, "lost")) == rooms
    expect figure(by_night.cell(row, "lost_revenue")) == revenue
  }
}

test "with shifts, the reports still add up and agree, in any order of the rows" (
  tangle: ShiftingTangle,
) {
  rows = rows_of(tangle.plans())
  expect_one_fate_each(tangle.plans(), rows, tangle.limits())
  expect_reports_to_agree(tangle.plans(), rows, tangle.limits())
  expect every_report(rows.reversed(), tangle.limits()) == every_report(rows, tangle.limits())
}

test "with check-outs, the reports still add up and agree, in any order of the rows" (
  tangle: LeavingTangle,
  shift_window: When?,
) {
  limits = shift_window.map(window => ShiftLimits { days: 3, window: window.after })
  rows = tangle.rows()
  expect_one_fate_each(tangle.plans(), rows, limits)
  expect_reports_to_agree(tangle.plans(), rows, limits)
  expect every_report(rows.reversed(), limits) == every_report(rows, limits)
}

test "check-outs after the departure change no listing" (tangle: LeavingTangle) {
  late = tangle.leavers().map(leaver => Leaver { ..leaver, after: leaver.after + 120h })
  expect every_report(rows_with(tangle.plans(), late))[1..]
    == every_report(rows_with(tangle.plans(), []))[1..]
}
