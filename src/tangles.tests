// Tests of the whole analysis on tangled bookings, which are drawn from few guests, dates and
// times. Nobody knows their right links, so these expect what has to hold whichever links are
// chosen.
import graph
import random
import ./bookings { Booking, Lot, Stamp }
import ./demand
import ./links { Ledger, Link, LotId }
import ./listings
import ./matching { ShiftLimits }
import ./pace
import ./samples { Few, Hotel, at, day, day_at, ledger_of, lots_of }
import ./stays
import ./summary
import ./tests/reports {
  figure, given_up, listed_bookings, listed_nights, listed_shifts, listed_stays,
}
import ./totals { Fate }

type Who = ann | bob
type Role = alone | member | block

table When | after: Duration {
  at_once  | 0s
  minutes  | 10m
  hours    | 5h
  days     | 48h
  week     | 168h
}

type Event = cancel | no_show | check_in

data Ending { event: Event, when: When, rooms: Few }

data Plan {
  guest: Who,
  hotel: Hotel,
  role: Role,
  arrival: Few,
  nights: Few,
  rate: Few,
  booked: When,
  ending: Ending,
  other_ending: Ending?,
  open_rooms: Few?,
}

fn Plan.endings(self) -> List<Ending> {
  if @other_ending is some(other) { [@ending, other] } else { [@ending] }
}

fn Plan.rooms(self) -> Int {
  @endings().sum(ending => ending.rooms) + (@open_rooms else 0)
}

// `apart` is added to each booking's times after the first, so that no two are made at once.
fn rows_of(plans: [Plan], apart: Duration = 0s) -> List<Text> {
  var rows = List<Text>()
  for code, plan in plans {
    event = if plan.role is :block { "block" } else { "book" }
    group = if plan.role is :alone { "" } else { "G" }
    dates = "2027-03-0{plan.arrival},2027-03-0{plan.arrival + plan.nights}"
    terms = "{plan.guest},{plan.hotel},{dates},{plan.rate},{plan.rooms()},{group}"
    booked = plan.booked.after + apart * code
    rows.push("{at(booked)},{event},{code},{terms}")
    for ending in plan.endings() {
      rows.push("{at(booked + ending.when.after)},{ending.event},{code},,,,,,{ending.rooms}")
    }
  }

  rows
}

// Returns the rooms on the books for a night, at the end of a day.
fn on_books(plans: [Plan], hotel: Str, night: Int, today: Int) -> Int {
  date = night - day("2027-03-01") + 1
  plans.sum(plan => {
    if plan.hotel.name != hotel or not plan.arrival <= date < plan.arrival + plan.nights {
      return 0
    }

    if day_at(plan.booked.after) > today { return 0 }
    plan.rooms() - plan.endings().sum(ending => {
      is_gone =
        ending.event is not :check_in and day_at(plan.booked.after + ending.when.after) <= today
      if is_gone { ending.rooms } else { 0 }
    })
  })
}

test "every night's build-up ends at the rooms that were held" (plans: List<Plan>) {
  for curve in pace.curves(ledger_of(rows_of(plans).join("\n"))) {
    night = curve.night
    for point in curve.points {
      expect point.on_books == on_books(plans, night.hotel, night.day, point.day)
      expect point.wanted >= 0
    }

    held = on_books(plans, night.hotel, night.day, night.day)
    expect curve.points.sum(point => point.added - point.removed) == held
    expect curve.points.last()?.wanted == held
  }
}

test "every booked room night has one fate, and every lost stay lost something" (
  plans: List<Plan>,
) {
  expect_one_fate_each(plans, rows_of(plans))
}

fn expect_one_fate_each(plans: [Plan], rows: [Text], shift_limits: ShiftLimits? = none) {
  ledger = ledger_of(rows.join("\n"), shift_limits)
  all_stays = stays.join(ledger, 72h)
  sums = totals.add_up(ledger, all_stays)
  amounts = Fate.all.map(fate => sums.of_fate(fate))
  expect amounts.all(amount => amount.room_nights >= 0)
  expect amounts.sum(amount => amount.room_nights) == plans.sum(plan => plan.rooms() * plan.nights)
  expect amounts.sum(amount => amount.value.units)
    == plans.sum(plan => plan.rooms() * plan.nights * plan.rate * 100)
  expect sums.chain.bookings == plans.size
  for stay in all_stays {
    expect not stay.result(ledger.lots).is_lost or stay.lots.any(id => ledger.lost_rooms(id) > 0)
  }
}

fn every_report(rows: [Text], shift_limits: ShiftLimits? = none) -> List<Text> {
  ledger = ledger_of(rows.join("\n"), shift_limits)
  all_stays = stays.join(ledger, 72h)
  everything = listings.Filter {}
  [
    summary.report(ledger, all_stays, shows_shifts: shift_limits is not none),
    listings.list_shifts(ledger, all_stays, everything).as_csv(),
    listings.list_stays(ledger, all_stays, everything).as_csv(),
    listings.list_bookings(ledger, all_stays, everything).as_csv(),
    listings.list_nights(ledger, everything).as_csv(),
    listings.list_pace(ledger, everything).as_csv(),
  ]
}

test "the order of the rows changes no report" (plans: List<Plan>, seed: u64) {
  var rows = rows_of(plans), rng = random.new(seed)
  expected = every_report(rows)
  rng.shuffle(edit rows)
  expect every_report(rows) == expected
}

// Returns the counts and amounts on the summary's line that has this label.
fn summary_line(report: Str, label: Str) -> List<Int> {
  line =
    report.lines().first_where(line => line.starts_with("{label}  ")) else panic("no such line")
  line[label.size..].words().filter(word => word != "-" and not word.ends_with("%")).map(figure)
}

test "the stays, the nights and the summary agree on what was held, lost and repriced" (
  plans: List<Plan>,
) {
  expect_reports_to_agree(plans, rows_of(plans))
}

fn expect_reports_to_agree(plans: [Plan], rows: [Text], shift_limits: ShiftLimits? = none) {
  if plans.is_empty() { return }
  ledger = ledger_of(rows.join("\n"), shift_limits)
  by_stay = listed_stays(ledger)
  by_night = listed_nights(ledger)
  report = summary.report(ledger, stays.join(ledger, 72h))

  expect by_night.total("held") == by_stay.total("held_nights")
  expect by_night.total("lost") == by_stay.total("lost_nights")
  expect by_night.total("lost_revenue") == by_stay.total("lost_revenue")
  expect by_night.total("repricing_loss") == by_stay.total("repricing_loss")
  expect summary_line(report, "Held to the end")[0] == by_stay.total("held_nights")
  expect summary_line(report, "Net")[1] == by_stay.total("repricing_loss")
  for (label, ended) in [
    ("Lost from stays that went ahead", by_stay.only("result", ["stayed", "expected"])),
    ("Lost to no-shows", by_stay.only("result", ["no-show"])),
    ("Lost to true cancellations", by_stay.only("result", ["canceled"])),
  ] {
    expect summary_line(report, label) == [ended.total("lost_nights"), ended.total("lost_revenue")]
  }

  for hotel in Set.of(plans.map(plan => plan.hotel)) {
    booked = plans.filter(plan => plan.hotel == hotel)
    there = by_stay.only("hotel", [hotel.name])
    expect summary_line(report, hotel.name) == [
      booked.size,
      booked.count(
        plan => plan.open_rooms is none and plan.endings().all(end => end.event is :cancel)
      ),
      there.rows.size,
      there.only("result", ["canceled"]).rows.size,
      there.only("result", ["no-show"]).rows.size,
    ]
  }
}

test "each night's row balances, and loses the rooms that the bookings show as lost" (
  plans: List<Plan>,
) {
  ledger = ledger_of(rows_of(plans).join("\n"))
  by_night = listed_nights(ledger)
  by_booking = listed_bookings(ledger)
  lost = by_booking.only("verdict", ["lost"])
  expect by_night.total("added") == plans.sum(plan => plan.rooms() * plan.nights)
  for row in by_night.rows {
    hotel = by_night.cell(row, "hotel")
    night = by_night.cell(row, "night")
    var rooms = 0, revenue = 0
    for booking in lost.only("hotel", [hotel]).rows {
      if not lost.cell(booking, "arrival") <= night < lost.cell(booking, "departure") { continue }
      rooms += figure(lost.cell(booking, "rooms"))
      revenue += figure(lost.cell(booking, "rooms")) * figure(lost.cell(booking, "rate"))
    }

    held = on_books(plans, hotel, day(night), day(night))
    expect figure(by_night.cell(row, "added")) - figure(by_night.cell(row, "removed")) == held
    expect figure(by_night.cell(row, "held")) == held
    expect figure(by_night.cell(row, "lost")) == rooms
    expect figure(by_night.cell(row, "lost_revenue")) == revenue
  }
}

// Price drops and their duplicates are rare among drawn plans, so half the tangles are made of
// them.
type Tangle = drawn(List<Plan>) | price_drops(seed: u64)

fn few(edit rng: random.Rng) -> Few { Few(rng.between(1, 3)) }

fn Tangle.plans(self) -> List<Plan> {
  var rng = match self {
    :drawn(plans) => return plans
    :price_drops(seed) => random.new(seed)
  }

  // Ann keeps a dear booking for a week, and makes cheaper ones on its first and third days.
  dear = Plan {
    guest: :ann,
    hotel: :lis,
    role: :alone,
    arrival: 1,
    nights: 3,
    rate: 3,
    booked: :at_once,
    ending: Ending { event: :cancel, when: :week, rooms: 1 },
    other_ending: none,
    open_rooms: none,
  }

  var plans: List<Plan> = [dear]
  for _ in 0..rng.between(2, 5) {
    plans.push(Plan {
      ..dear,
      arrival: Few(rng.between(1, 2)),
      nights: few(edit rng),
      rate: few(edit rng),
      booked: if rng.chance(0.5) { :hours } else { :days },
      ending: Ending {
        event: if rng.chance(0.8) { :cancel } else { :check_in },
        when: When.all[rng.below(When.all.size)],
        rooms: few(edit rng),
      },
    })
  }

  plans
}

// A slow model of demand, which takes the links as given and follows one room at a time.

fn is_move(ledger: Ledger, link: Link) -> Bool {
  ledger.lots[link.original].booking.hotel != ledger.lots[link.replacement].booking.hotel
}

// Says whether a link leads back to the first booking of a circle. Those are a lot's spare rooms,
// which are duplicates of a booking that it replaced.
fn goes_back(ledger: Ledger, link: Link, night: Int) -> Bool {
  if link.replacement > link.original or is_move(ledger, link) { return false }
  onward = ledger.links.filter(
    next => next.covers(night) and not is_move(ledger, next) and next.replacement > link.replacement
  )
  graph
    .reachable(
      [link.replacement],
      id => onward.filter(next => next.original == id).map(next => next.replacement),
    )
    .has(link.original)
}

// One of a lot's rooms on one night. `left_by` is a position among the ledger's links.
data Room { first: Booking, left_by: Int? }

fn rooms_of(ledger: Ledger, id: Int, night: Int, edit known: Map<Int, List<Room>>) -> List<Room> {
  if known.get(id) is some(rooms) { return rooms }
  lot = ledger.lots[id]
  var firsts = List<Booking>(), onward = List<Int?>(), back = List<Int?>()
  for number, link in ledger.links {
    if not link.arrival <= night < link.departure { continue }
    if link.original == id {
      edit exits = if link.handover.is_spare or goes_back(ledger, link, night) {
        back
      } else {
        onward
      }

      exits.grow_by(link.rooms, number)
    }

    if link.replacement != id or is_move(ledger, link) or goes_back(ledger, link, night) {
      continue
    }

    // A duplicate of a room in use is neither repriced nor wanted.
    if link.handover.is_forgiven { continue }

    for room in rooms_of(ledger, link.original, night, edit known) {
      if room.left_by == number and room.first.booked.moment <= lot.booking.booked.moment {
        firsts.push(room.first)
      }
    }
  }

  // The longest wanted rooms leave by the first links, and only the newest go back or are spare.
  firsts.grow_to(lot.rooms, lot.booking.value)
  firsts.sort_by(first => first.booked.moment)
  onward.grow_to(lot.rooms - back.size, none)
  onward.append(back.reversed())
  known[id] = List.filled_by(lot.rooms, room => Room { first: firsts[room], left_by: onward[room] })
  known[id]
}

// A room that's wanted from one day until another, or to the end, and the cents that it lost.
data Wish { since: Int, until: Int?, repricing: Int }

fn wishes(ledger: Ledger, hotel: Str, night: Int) -> List<Wish> {
  var found = List<Wish>(), known = Map<Int, List<Room>>()
  for id, lot in ledger.lots {
    booking = lot.booking
    if booking.hotel != hotel or not booking.arrival <= night < booking.departure { continue }
    for room in rooms_of(ledger, id, night, edit known) {
      until: Int? = match (room.left_by.map(number => ledger.links[number]), lot.outcome) {
        (some(link), _) if is_move(ledger, link) => ledger.lots[link.replacement].booking.booked.day
        (some(_), _) => continue
        (none, :canceled(stamp) | :no_show(stamp) | :left_early(stamp)) => stamp.day
        (none, :open | :occupied(_)) => none
      }

      repricing = if until is none { room.first.rate.units - booking.rate.units } else { 0 }
      found.push(Wish { since: room.first.booked.day, until, repricing })
    }
  }

  found
}

test "the rooms wanted on each day are those of a model that follows each room" (tangle: Tangle) {
  expect_modeled_demand(ledger_of(rows_of(tangle.plans()).join("\n")))
}

fn expect_modeled_demand(ledger: Ledger) {
  for curve in pace.curves(ledger) {
    expected = wishes(ledger, curve.night.hotel, curve.night.day)
    for today in day_at(0s)..=day_at(400h) {
      expect (curve.as_of(today)?.wanted else 0)
        == expected.count(wish => wish.since <= today < (wish.until else today + 1))
    }
  }
}

// No rule says which of two rooms that were booked at once is the longer wanted, so none are here.
test "each night's repricing is that of a model that follows each room" (tangle: Tangle) {
  expect_modeled_repricing(ledger_of(rows_of(tangle.plans(), apart: 1s).join("\n")))
}

fn expect_modeled_repricing(ledger: Ledger) {
  by_night = listed_nights(ledger)
  var losses = List<Int>()
  for row in by_night.rows {
    expected = wishes(ledger, by_night.cell(row, "hotel"), day(by_night.cell(row, "night")))
    expect figure(by_night.cell(row, "repricing_loss")) == expected.sum(wish => wish.repricing)
    losses.extend(expected.map(wish => wish.repricing))
  }

  sums = totals.add_up(ledger, stays.join(ledger, 72h))
  for (amount, rooms) in [
    (sums.rates_fell, losses.filter(loss => loss > 0)),
    (sums.rates_rose, losses.filter(loss => loss < 0)),
  ] {
    expect (amount.room_nights, amount.value.units) == (rooms.size, rooms.sum())
  }
}

// This one doesn't look at how rooms are followed, so it can't share a mistake with the model.
test "a booked night was wanted by the day of its booking" (tangle: Tangle) {
  ledger = ledger_of(rows_of(tangle.plans()).join("\n"))
  wants = demand.wants(ledger)
  for id, lot in ledger.lots {
    booking = lot.booking
    duplicates = ledger.links.sum(link => if link.original == id and link.replacement < id {
      link.rooms
    } else {
      0
    })

    // Its rooms may also have been rebooked, and only then forgiven as duplicates.
    onward = graph.reachable(ledger.replacements(id), next => ledger.replacements(next))
    forgiven = ledger.links.filter(
      link => link.handover.is_forgiven and link.original != id and onward.has(link.original)
    )

    for night in booking.arrival..booking.departure {
      unwanted = duplicates + forgiven.sum(link => if link.covers(night) { link.rooms } else { 0 })
      by_then = wants.filter(
        want => want.night == night
          and want.since <= booking.booked.day
          and ledger.lots[want.last_lot].booking.hotel == booking.hotel
      )
      expect by_then.sum(want => want.rooms) >= max(1, lot.rooms - unwanted)
    }
  }
}

// Says whether a lot was on the books at a moment, counting those of its booking and its release.
fn was_held_at(lot: Lot, moment: Moment) -> Bool {
  lot.booking.booked.moment <= moment <= (lot.released()?.moment else moment)
}

fn were_held_at_once(a: Lot, b: Lot) -> Bool {
  was_held_at(a, b.booking.booked.moment) or was_held_at(b, a.booking.booked.moment)
}

test "a guest's only extra room isn't lost, if she gives it up within the window" (
  tangle: Tangle,
  booked: When,
  held: When,
) {
  // Ann keeps K, which is older than X and has its nights. Any other bookings come and go.
  if held.after > 72h { return }
  made = 2h + booked.after * 4
  rows = """
    {at(1h)},book,K,ann,lis,2027-03-01,2027-03-07,2
    {at(made)},book,X,ann,lis,2027-03-02,2027-03-04,2
    {at(made + held.after)},cancel,X
    """
  extra = lots_of(rows)[1]
  others = tangle.plans().filter(
    plan => plan.guest is :bob
      or not lots_of(rows_of([plan]).join("\n")).any(lot => were_held_at_once(lot, extra))
  )

  ledger = ledger_of(([rows] + rows_of(others)).join("\n"))
  id = ledger.lots.find_where(lot => lot.booking.code == "X") else panic("X was booked")
  expect ledger.lost_rooms(id) == 0 or ledger.links.any(link => link.replacement == id)
}

test "a kept room never has two duplicates at once, or replaces two rooms" (tangle: Tangle) {
  expect_each_room_used_once(ledger_of(rows_of(tangle.plans()).join("\n")))
}

fn expect_each_room_used_once(ledger: Ledger) {
  lots = ledger.lots
  for id, kept in lots {
    for night in kept.booking.arrival..kept.booking.departure {
      incoming = ledger.links.filter(link => link.replacement == id and link.covers(night))
      replaced = incoming.filter(link => ledger.kind(link) is not :duplicate)
      expect replaced.sum(link => link.rooms) <= kept.rooms

      duplicates = incoming.filter(link => ledger.kind(link) is :duplicate)
      for moment in lots.map(lot => lot.booking.booked.moment) {
        held = duplicates.filter(link => was_held_at(lots[link.original], moment))
        expect held.sum(link => link.rooms) <= kept.rooms
      }
    }
  }
}

// Says whether `kept` could have replaced a released lot, in README.md's words.
fn could_have_replaced(kept: Booking, lot: Lot) -> Bool {
  first = lot.booking
  released = (lot.released() else panic("it was replaced")).moment
  if kept.departure <= first.arrival or first.departure <= kept.arrival { return false }
  if first.is_block and not kept.is_block and kept.group == first.group { return true }

  // The extra hour is for price drops that are given up together.
  is_rebooking = released - 73h <= kept.booked.moment <= released + 73h
  is_price_drop = kept.hotel == first.hotel
    and kept.rate < first.rate
    and first.booked.moment + 1h < kept.booked.moment < released + 1h
  is_duplicate = kept.booked.moment < first.booked.moment and released - first.booked.moment <= 72h
  kept.guest == first.guest
    and kept.code != first.code
    and (is_rebooking or is_price_drop or is_duplicate)
}

// Ann has a few single rooms, for a week's nights or some of them.
fn single_rooms(seed: u64) -> Text {
  var rng = random.new(seed), rows = ""
  for code in 0..rng.between(4, 7) {
    arrival = rng.between(1, 5)
    dates = "2027-03-0{arrival},2027-03-0{arrival + rng.between(1, 4)}"
    booked = 12h * rng.below(16) + 1m * code
    rows.add("{at(booked)},book,{code},ann,lis,{dates},{few(edit rng)}\n")
    if rng.chance(0.8) {
      rows.add("{at(booked + 12h * rng.below(10))},cancel,{code}\n")
    }
  }

  rows
}

test "a room that was rebooked never ends as a duplicate of one that couldn't have replaced it" (
  seeds: [u64; 8],
) {
  for seed in seeds {
    ledger = ledger_of(single_rooms(seed))
    for duplicate in ledger.links.filter(link => ledger.kind(link) is :duplicate) {
      kept = ledger.lots[duplicate.replacement].booking

      // A booking that's older than the kept one, and that it could have replaced, ends the search.
      incoming = ledger.links.filter(link => not link.handover.is_forgiven)
      later = graph.reachable(
        [duplicate.original],
        id => incoming
          .filter(link => link.replacement == id and link.original > duplicate.replacement)
          .map(link => link.original),
      )
      for link in incoming.filter(link => later.has(link.replacement)) {
        expect ledger.kind(link) is :duplicate
          or could_have_replaced(kept, ledger.lots[link.original])
      }
    }
  }
}

// Shifts are rare among drawn plans too, so these are mostly Ann's short bookings, soon canceled.
data ShiftingTangle { seed: u64, days: Few, window: When }

fn ShiftingTangle.limits(self) -> ShiftLimits { ShiftLimits { days: @days, window: @window.after } }

fn drawn_ending(edit rng: random.Rng) -> Ending {
  Ending {
    event: if rng.chance(0.8) { :cancel } else { Event.all[rng.below(Event.all.size)] },
    when: When.all[rng.below(When.all.size)],
    rooms: if rng.chance(0.6) { 1 } else { few(edit rng) },
  }
}

fn ShiftingTangle.plans(self) -> List<Plan> {
  var rng = random.new(@seed), plans = List<Plan>()
  for _ in 0..rng.between(3, 9) {
    plans.push(Plan {
      guest: if rng.chance(0.9) { :ann } else { :bob },
      hotel: if rng.chance(0.9) { :lis } else { :opo },
      role: if rng.chance(0.6) { :alone } else { Role.all[rng.below(Role.all.size)] },
      arrival: few(edit rng),
      nights: if rng.chance(0.8) { 1 } else { few(edit rng) },
      rate: few(edit rng),
      booked: When.all[rng.below(When.all.size)],
      ending: drawn_ending(edit rng),
      other_ending: if rng.chance(0.2) { drawn_ending(edit rng) } else { none },
      open_rooms: if rng.chance(0.1) { few(edit rng) } else { none },
    })
  }

  plans
}

test "with shifts, the reports still add up and agree, in any order of the rows" (
  tangle: ShiftingTangle,
) {
  rows = rows_of(tangle.plans())
  expect_one_fate_each(tangle.plans(), rows, tangle.limits())
  expect_reports_to_agree(tangle.plans(), rows, tangle.limits())
  expect every_report(rows.reversed(), tangle.limits()) == every_report(rows, tangle.limits())
}

test "shifting only takes rooms out of the losses" (tangle: ShiftingTangle) {
  rows = rows_of(tangle.plans()).join("\n")
  before = ledger_of(rows)
  after = ledger_of(rows, tangle.limits())
  everything = listings.Filter {}
  expect before.shifts.is_empty() and after.links == before.links
  expect listings.list_pace(after, everything) == listings.list_pace(before, everything)

  nights_before = listed_nights(before)
  nights_after = listed_nights(after)
  unchanged = ["hotel", "night", "added", "removed", "held", "repricing_loss"]
  expect nights_after.columns(unchanged) == nights_before.columns(unchanged)

  shifts = listed_shifts(after)
  expect nights_after.total("lost_revenue") + shifts.total("value")
    == nights_before.total("lost_revenue")

  shifted = listed_bookings(after).only("verdict", ["shifted"])
  in_both = ["stay", "booking", "replaced_by", "arrival", "rooms"]
  expect shifts.columns(in_both) == shifted.columns(in_both)

  // The stays are the old ones, joined by nothing but the shifts.
  var sets = graph.UnionFind.new()
  for stay in stays.join(before, 72h) {
    for id in stay.lots { _ = sets.union(stay.lots[0], id) }
  }

  for shift in after.shifts { _ = sets.union(shift.original, shift.replacement) }
  ids = List.filled_by(after.lots.size, id => Size(id))
  expect stays.join(after, 72h).map(stay => stay.lots) == ids.group_by(id => sets.find(id)).values()
}

// Returns the lots that a room is: itself, and any nights that it gave back.
fn parts_of(lots: [Lot], id: Size) -> List<Size> {
  if id + 1 < lots.size and lots[id + 1].outcome is :left_early(_) { [id, id + 1] } else { [id] }
}

fn whole_booking(lots: [Lot], id: Size) -> Booking {
  departure = parts_of(lots, id).map(each_part => lots[each_part].booking.departure).max()
  Booking { ..lots[id].booking.value, departure: departure else panic("a room has a part") }
}

fn is_shift_by_terms(ledger: Ledger, from: Size, to: Size, limits: ShiftLimits) -> Bool {
  :canceled(canceled) | :left_early(canceled) = ledger.lots[from].outcome else return false
  before = ledger.lots[from].booking
  after = whole_booking(ledger.lots, to)
  if ledger.lots[to].outcome is :left_early(_) { return false }

  // The tangles have only one group.
  (before.guest, before.hotel, before.is_block) == (after.guest, after.hotel, after.is_block)
    and List
      .filled_by(after.nights(), night => after.arrival + night)
      .all(night => not before.covers(night))
    and before.arrival - limits.days <= after.arrival <= before.arrival + limits.days
    and after.booked.moment > before.booked.moment
    and was_held_at(ledger.lots[to], max(canceled.moment, after.booked.moment))
    and canceled.moment - limits.window <= after.booked.moment <= canceled.moment + limits.window
}

fn may_shift(
  ledger: Ledger,
  all_stays: [stays.Stay],
  from: Size,
  to: Size,
  limits: ShiftLimits,
) -> Bool {
  after = whole_booking(ledger.lots, to)
  stay = all_stays.first_where(stay => stay.lots.has(from)) else panic("each lot has a stay")
  is_back_to_back = stay.lots.any(id => {
    other = ledger.lots[id].booking
    is_arrival = ledger.lots[id].outcome is not :left_early(_)
    (other.guest, other.hotel) == (after.guest, after.hotel)
      and ((is_arrival and other.arrival == after.departure) or other.departure == after.arrival)
  })

  is_shift_by_terms(ledger, from, to, limits)
    and (stay.lots.all(id => ledger.lots[id].outcome is :canceled(_))
      or (stay.lots.has(to) and is_back_to_back))
}

// Returns how many of a lot's rooms stand in for nothing on any night, and aren't duplicates.
// `back` has the lot that each of its rooms came back through, and those rooms don't count.
fn free_rooms(ledger: Ledger, id: Size, back: [Size] = []) -> Int {
  lot = ledger.lots[id]
  var standing_in = 0, duplicates = 0
  parts = parts_of(ledger.lots, id)
  for night in lot.booking.arrival..whole_booking(ledger.lots, id).departure {
    links = ledger.links.filter(link => link.covers(night))
    returned = back.count(through => ledger.lots[through].booking.covers(night))
    standing_in = max(
      standing_in,
      links.sum(link => {
        if parts.has(link.replacement) and ledger.kind(link) is not :duplicate {
          link.rooms
        } else {
          0
        }
      }) - returned,
    )

    duplicates = max(duplicates, links.sum(link => {
      if link.original == id and ledger.kind(link) is :duplicate { link.rooms } else { 0 }
    }))
  }

  lot.rooms - standing_in - duplicates
}

// Returns how many of one lot's rooms were rebooked as another.
fn rooms_rebooked(ledger: Ledger, first: Size, last: Size) -> Int {
  parts_of(ledger.lots, last)
      .map(id => ledger.links.sum(link => if (link.original, link.replacement) == (first, id) {
        link.rooms
      } else {
        0
      }))
      .max()
    else 0
}

// Says whether a lot was held for an hour or less, beside an older room that it could duplicate.
fn is_brief_duplicate(lots: [Lot], id: Size) -> Bool {
  lot = lots[id]
  made = lot.booking.booked.moment
  end = lot.released() else return false
  end.moment - made <= 1h and lots.any(kept => {
    older = kept.booking
    older.guest == lot.booking.guest
      and older.booked.moment < made
      and max(older.arrival, lot.booking.arrival) < min(older.departure, lot.booking.departure)
      and (lot.booking.is_block or not older.is_block)
      and not (lot.was_occupied() and kept.was_occupied())
      and (kept.released().map(gone => gone.moment > end.moment) else true)
  })
}

fn ids_of(lots: [Lot]) -> List<Size> { List.filled_by(lots.size, id => Size(id)) }

// Returns how many of a lot's rooms set out for `last` by way of `through`, which goes on as that
// directly. It's the first lot itself, or the last of some brief duplicates in the way.
fn rooms_by_way_of(ledger: Ledger, first: Size, through: Size, last: Size) -> Int {
  if rooms_rebooked(ledger, through, last) == 0 { return 0 }
  if first == through { return rooms_rebooked(ledger, first, last) }
  if not is_brief_duplicate(ledger.lots, through) { return 0 }

  way = graph.reachable([through], id => {
    incoming = ledger.links.filter(link => link.replacement == id).map(link => link.original)
    incoming.filter(earlier => is_brief_duplicate(ledger.lots, earlier))
  })

  onward = ledger.links.filter(link => link.original == first and way.has(link.replacement))
  nights = onward.map(link => link.arrival)
  nights.map(night => onward.filter(link => link.covers(night)).sum(link => link.rooms)).max()
    else 0
}

// Says whether a trip's times and terms let it shift from one lot to another, and back to a third.
fn may_come_back(
  ledger: Ledger,
  first: Size,
  between: Size,
  last: Size,
  limits: ShiftLimits,
) -> Bool {
  is_shift_by_terms(ledger, first, between, limits)
    and is_shift_by_terms(ledger, between, last, limits)
    and ids_of(ledger.lots).any(through => rooms_by_way_of(ledger, first, through, last) > 0)
}

// Returns the two lots of each room that would have shifted if nothing had replaced it, for the
// trips that may have come back. What did replace them is in no stay that goes ahead.
fn unmade_shifts(ledger: Ledger, limits: ShiftLimits) -> List<(Size, Size)> {
  ids = ids_of(ledger.lots)
  firsts = ids.filter(
    first => ids.any(
      between => ids.any(last => may_come_back(ledger, first, between, last, limits))
    )
  )

  if firsts.is_empty() { return [] }
  var lots = ledger.lots
  for id in graph.reachable(firsts, from => ledger.replacements(from)) {
    stamp = lots[id].booking.booked
    if lots[id].is_held() {
      lots[id].outcome = :canceled(Stamp { ..stamp, moment: stamp.moment + 9000h })
    }
  }

  var unlinked = Ledger(lots)
  for link in ledger.links.filter(link => not firsts.has(link.original)) {
    unlinked.link(link.original, link.replacement, link.rooms, link.handover)
  }

  shifted_rooms(unlinked, limits, []).filter(room => firsts.has(room.0))
}

// A room that came back from its first lot to its last, which directly stands in for `through`.
data RoundTrip { first: Size, through: Size, last: Size }

// Rooms that have shifted or would have, one at a time.
type Shifting {
  ledger: read Ledger,
  shifted: List<(Size, Size)> = [],
  waiting: List<(Size, Size)> = [],  // These would have shifted, and may come back.
  passed: List<Size> = [],           // Those that did come back each used a room of one of these.
  back: List<RoundTrip> = [],
}

// Returns the rooms that are waiting in one lot, and could still come back to another.
fn Shifting.coming_back(self, from: Size, last: Size) -> List<RoundTrip> {
  var coming = List<RoundTrip>()
  for through in ids_of(@ledger.lots) {
    var firsts = @waiting.filter(room => room.1 == from).map(room => room.0)
    for trip in coming {
      _ = firsts.remove(firsts.find(trip.first) else panic("it's waiting"))
    }

    for first in firsts {
      trips = @back.filter(trip => trip.last == last) + coming
      if trips.count(trip => trip.first == first) < rooms_by_way_of(@ledger, first, through, last)
          and trips.count(trip => trip.through == through)
            < rooms_rebooked(@ledger, through, last) {
        coming.push(RoundTrip { first, through, last })
      }
    }
  }

  coming
}

// Says whether one more room can go from one lot to another, and lets it come back if it can.
fn Shifting.takes_room(edit self, from: Size, to: Size) -> Bool {
  back = @back.filter(trip => trip.last == to).map(trip => trip.through)
  coming = @coming_back(from, to)
  promised = @waiting.count(room => room.1 == to) + @passed.count(id => id == to)
  if promised > free_rooms(@ledger, to, back) { return false }
  taken = promised + @shifted.count(room => room.1 == to)
  if taken >= free_rooms(@ledger, to, back + coming.map(trip => trip.through)) { return false }
  if coming.first() is some(trip) {
    _ = @waiting.remove(@waiting.find((trip.first, from)) else panic("it was waiting"))
    @back.push(trip)
    @passed.push(from)
  }

  true
}

// Says whether a shift would lead nights that were given back to a room that was in beside them.
fn Shifting.merges_rooms(self, from: Size, to: Size) -> Bool {
  lots = @ledger.lots
  steps = @ledger.links.map(link => (link.original, link.replacement)) + @shifted
  earlier = graph.reachable([from], id => steps.filter(step => step.1 == id).map(step => step.0))
  later = graph.reachable([to], id => steps.filter(step => step.0 == id).map(step => step.1))
  earlier.any(
    given => lots[given].outcome is :left_early(left) and later.any(id => {
      room = if lots[id].outcome is :left_early(_) { id - 1 } else { id }
      other = whole_booking(lots, room)
      kept = lots[given - 1].booking
      lots[room].outcome is :occupied(visit)
        and visit.checked_in.moment < left.moment
        and max(other.arrival, kept.arrival) < min(other.departure, kept.departure)
    })
  )
}

// Returns the two lots of each room that shifts.
fn shifted_rooms(
  ledger: Ledger,
  limits: ShiftLimits,
  unmade: [(Size, Size)],
) -> List<(Size, Size)> {
  lots = ledger.lots
  all_stays = stays.join(ledger, 72h)
  var pairs = List<(Int, Int, Size, Size)>(), model = Shifting { ledger }
  for from, before in lots {
    for to, after in lots {
      if not may_shift(ledger, all_stays, from, to, limits) { continue }
      canceled = before.released() else panic("it was canceled")
      seconds = (after.booking.booked.moment - canceled.moment).seconds()
      pairs.push((seconds.abs(), (after.booking.arrival - before.booking.arrival).abs(), from, to))
    }
  }

  for (from, to) in unmade.sorted_by(room => room.0) {
    if model.takes_room(from, to) { model.waiting.push((from, to)) }
  }

  // The second time, no room is kept for a trip that didn't come back.
  for _ in 0..2 {
    for (_, _, from, to) in pairs.sorted() {
      while model.shifted.count(room => room.0 == from) < ledger.lost_rooms(from)
          and not model.merges_rooms(from, to)
          and model.takes_room(from, to) {
        model.shifted.push((from, to))
      }
    }

    model.waiting = []
  }

  model.shifted
}

// Returns the lots that a lot went on as, directly or by way of those held for an hour or less.
fn reached_briefly(ledger: Ledger, id: Size) -> Set<Size> {
  graph.reachable(ledger.replacements(id), next => {
    lot = ledger.lots[next]
    is_brief = lot.released() is some(end) and end.moment - lot.booking.booked.moment <= 1h
    if is_brief { ledger.replacements(next) } else { [] }
  })
}

// The model knows no price drops, and no duplicates that stand in for other bookings.
test "the rooms that shift are those of a model that tries every pair" (tangle: ShiftingTangle) {
  expect_modeled_shifts_of(tangle)
}

fn expect_modeled_shifts_of(tangle: ShiftingTangle) {
  rows = rows_of(tangle.plans().map(plan => Plan { ..plan, rate: 1 }))
  expect_modeled_shifts(rows.join("\n"), tangle.limits())
}

// Few tangles have what the next three tests need, so they name some that do.
test "the model's rooms shift when a no-show was rebooked" {
  expect_modeled_shifts_of(ShiftingTangle { seed: 14350811951438433385, days: 1, window: :days })
}

test "the model's rooms shift when a room stands in for two bookings in turn" {
  expect_modeled_shifts_of(ShiftingTangle { seed: 16416, days: 2, window: :week })
}

test "the model's rooms shift when a brief duplicate is in a trip's way back" {
  expect_modeled_shifts_of(
    each(
      ShiftingTangle { seed: 494, days: 3, window: :week },
      ShiftingTangle { seed: 3853, days: 2, window: :days },
      ShiftingTangle { seed: 9742, days: 2, window: :hours },
    )
  )
}

fn expect_modeled_shifts(rows: Str, limits: ShiftLimits) {
  before = ledger_of(rows)
  duplicates = before.links.filter(link => before.kind(link) is :duplicate)
  if duplicates.any(link => before.links.any(other => other.replacement == link.original)) {
    return
  }

  shifted = ledger_of(rows, limits).shifts
    .flat_map(shift => List.filled(shift.rooms, (shift.original, shift.replacement)))
  expect shifted.sorted() == shifted_rooms(before, limits, unmade_shifts(before, limits)).sorted()
}

test "a room that takes a shift stands in for no other trip, and is no duplicate" (
  tangle: ShiftingTangle,
) {
  ledger = ledger_of(rows_of(tangle.plans()).join("\n"), tangle.limits())
  for id in ledger.shifts.map(shift => shift.replacement) {
    expect ledger.shifts.filter(shift => shift.replacement == id).sum(shift => shift.rooms)
      <= free_rooms(ledger, id) + rooms_back(ledger, id)
  }
}

// Returns how many of the rooms that shifted to a lot may be ones that it stands in for. Such a
// room was first booked for other nights than the one that shifted, and before it.
fn rooms_back(ledger: Ledger, id: Size) -> Int {
  lots = ledger.lots
  ledger.shifts.filter(shift => shift.replacement == id).sum(shift => {
    between = lots[shift.original].booking
    rebooked = List.filled_by(shift.original, first => {
      booking = lots[first].booking
      is_apart = booking.departure <= between.arrival or between.departure <= booking.arrival
      is_replaced = reached_briefly(ledger, first).has_any(Set.of(parts_of(lots, id)))
      if is_apart and is_replaced and lots[first].outcome is not :no_show(_) {
        lots[first].rooms - ledger.unreplaced_rooms(first)
      } else {
        0
      }
    })

    min(shift.rooms, rebooked.sum())
  })
}

// Check-outs, in tangles whose nights are in the same week as their events.

// Some of a plan's rooms check out, this long after the start of the year.
data Leaver { code: Int, after: Duration, rooms: Int }

data LeavingTangle { seed: u64 }

fn LeavingTangle.plans(self) -> List<Plan> {
  var rng = random.new(@seed)
  ShiftingTangle { seed: @seed, days: 1, window: :at_once }.plans().map(plan => Plan {
    ..plan,
    nights: few(edit rng),
    ending: if rng.chance(0.4) { Ending { ..plan.ending, event: :check_in } } else { plan.ending },
  })
}

fn LeavingTangle.leavers(self) -> List<Leaver> {
  var rng = random.new(@seed +% 1), leavers = List<Leaver>()
  for code, plan in @plans() {
    for ending in plan.endings().filter(ending => ending.event is :check_in) {
      var rooms_in: Int = ending.rooms
      while rooms_in > 0 and rng.chance(0.8) {
        after = plan.booked.after + ending.when.after + When.all[rng.below(When.all.size)].after
        rooms = rng.between(1, rooms_in)
        leavers.push(Leaver { code, after, rooms })
        rooms_in -= rooms
      }
    }
  }

  leavers
}

fn rows_with(plans: [Plan], leavers: [Leaver], apart: Duration = 0s) -> List<Text> {
  rows_of(plans, apart).map(row => row.replace(",2027-03-", ",2027-01-")) + leavers.map(
    each_one => "{at(each_one.after + apart * each_one.code)},check_out,{each_one.code},,,,,,{each_one.rooms}"
  )
}

fn LeavingTangle.rows(self) -> List<Text> { rows_with(@plans(), @leavers()) }

// Returns the rooms that had been given back for a night, by the end of a day.
fn LeavingTangle.given_back(self, hotel: Str, night: Int, today: Int) -> Int {
  plans = @plans()
  date = night - day("2027-01-01") + 1
  @leavers().sum(leaver => {
    plan = plans[leaver.code]
    is_given_back = plan.hotel.name == hotel
      and plan.arrival < date < plan.arrival + plan.nights
      and day_at(leaver.after) <= min(night, today)
    if is_given_back { leaver.rooms } else { 0 }
  })
}

test "with check-outs, the reports still add up and agree, in any order of the rows" (
  tangle: LeavingTangle,
  shift_window: When?,
) {
  limits = shift_window.map(window => ShiftLimits { days: 3, window: window.after })
  rows = tangle.rows()
  expect_one_fate_each(tangle.plans(), rows, limits)
  expect_reports_to_agree(tangle.plans(), rows, limits)
  expect every_report(rows.reversed(), limits) == every_report(rows, limits)
}

test "a check-out removes the nights that it gives back on its day, and no others" (
  tangle: LeavingTangle,
) {
  ledger = ledger_of(tangle.rows().join("\n"))
  for curve in pace.curves(ledger) {
    night = curve.night
    in_march = night.day + day("2027-03-01") - day("2027-01-01")
    for today in day_at(0s)..=day_at(600h) {
      expect (curve.as_of(today)?.on_books else 0)
        == on_books(tangle.plans(), night.hotel, in_march, today)
          - tangle.given_back(night.hotel, night.day, today)
    }

    expect curve.points.last()?.wanted == curve.points.last()?.on_books
  }

  by_night = listed_nights(ledger)
  for row in by_night.rows {
    expect figure(by_night.cell(row, "lost")) <= figure(by_night.cell(row, "removed"))
  }
}

test "with check-outs, demand and repricing are still the model's, and each room is used once" (
  tangle: LeavingTangle,
) {
  ledger = ledger_of(rows_with(tangle.plans(), tangle.leavers(), apart: 1s).join("\n"))
  expect_modeled_demand(ledger)
  expect_modeled_repricing(ledger)
  expect_each_room_used_once(ledger)
}

test "with check-outs, the rooms that shift are those of the model" (
  tangle: LeavingTangle,
  window: When,
) {
  rows = rows_with(tangle.plans().map(plan => Plan { ..plan, rate: 1 }), tangle.leavers())
  expect_modeled_shifts(rows.join("\n"), ShiftLimits { days: 3, window: window.after })
}

test "check-outs after the departure change no listing" (tangle: LeavingTangle) {
  late = tangle.leavers().map(leaver => Leaver { ..leaver, after: leaver.after + 120h })
  expect every_report(rows_with(tangle.plans(), late))[1..]
    == every_report(rows_with(tangle.plans(), []))[1..]
}

test "a room that's left early takes one shift at most, and none if it's in use" (
  tangle: LeavingTangle,
  window: When,
) {
  ledger = ledger_of(tangle.rows().join("\n"), ShiftLimits { days: 3, window: window.after })
  for code, plan in tangle.plans() {
    ids = List
      .filled_by(ledger.lots.size, id => Size(id))
      .filter(id => ledger.lots[id].booking.code == "{code}")
    shifted = ledger.shifts.filter(shift => ids.has(shift.replacement)).sum(shift => shift.rooms)
      - ids.sum(id => rooms_back(ledger, id))
    for night in day("2027-01-01")..day("2027-01-06") {
      in_use = ledger.links.filter(
        link => ids.has(link.replacement)
          and link.covers(night)
          and ledger.kind(link) is not :duplicate
      )
      expect shifted + in_use.sum(link => link.rooms) <= plan.rooms()
    }
  }
}

// The other bookings are made later, and have no kept night.
test "nights that are given back fare as a canceled booking for those nights does" (
  tangle: Tangle,
  rooms: Few,
  rate: Few,
) {
  others = rows_of(tangle.plans().map(plan => Plan { ..plan, role: :alone }))
  made = "2026-12-01,book"
  left = [
    "{made},A,ann,lis,2027-02-28,2027-03-04,{rate},{rooms}",
    "2026-12-02,check_in,A",
    "2027-01-03,check_out,A",
  ]
  canceled = ["{made},A,ann,lis,2027-03-01,2027-03-04,{rate},{rooms}", "2027-01-03,cancel,A"]
  headings = ["booking", "arrival", "departure", "verdict", "replaced_by", "rooms"]
  expect given_up((left + others).join("\n")).columns(headings).sorted()
    == given_up((canceled + others).join("\n")).columns(headings).sorted()
}

// One room, as the front desk saw it. Its nights are days of January, and its times are in hours.
data Occupant { arrival: Int, departure: Int, checked_in: Int?, checked_out: Int? }

fn Occupant.was_beside(self, leaver: Occupant) -> Bool {
  left = leaver.checked_out else return false
  last_kept = max(left / 24, leaver.arrival)
  @checked_in is some(hour)
    and hour < left
    and @arrival <= last_kept
    and leaver.arrival < @departure
}

data Family { rooms: List<Occupant> = [], rows: Text = "" }

// Ann has a few single rooms, some of them a group's, and soon leaves or cancels most of them.
fn drawn_family(seed: u64) -> Family {
  var rng = random.new(seed), family = Family {}
  for code in 0..rng.between(3, 7) {
    arrival = rng.between(1, 3)
    departure = arrival + rng.between(1, 4)
    booked = 6 * rng.below(8)
    ended = booked + 6 * rng.below(8)
    event = if rng.chance(0.15) { "block" } else { "book" }
    group = if event == "block" or rng.chance(0.3) { "G" } else { "" }
    terms = "ann,lis,2027-01-0{arrival},2027-01-0{departure},{few(edit rng)},1,{group}"
    family.rows.add("{at(1h * booked)},{event},{code},{terms}\n")

    var room = Occupant { arrival, departure, checked_in: none, checked_out: none }
    if rng.chance(0.6) {
      room.checked_in = ended
      if rng.chance(0.8) { room.checked_out = ended + 12 * rng.below(8) }
    } else if rng.chance(0.9) {
      family.rows.add("{at(1h * ended)},cancel,{code}\n")
    }

    if room.checked_in is some(hour) { family.rows.add("{at(1h * hour)},check_in,{code}\n") }
    if room.checked_out is some(hour) { family.rows.add("{at(1h * hour)},check_out,{code}\n") }
    family.rooms.push(room)
  }

  family
}

fn expect_rooms_to_stay_apart(family: Family) {
  ledger = ledger_of(family.rows, ShiftLimits { days: 5, window: 72h })
  rooms = ledger.lots.map(lot => family.rooms[figure(lot.booking.code)])
  for id, lot in ledger.lots {
    if lot.outcome is not :left_early(_) { continue }
    for night in lot.booking.arrival..lot.booking.departure {
      links = ledger.links.filter(link => link.covers(night))
      reached = graph.reachable([LotId(id)], from => {
        links.filter(link => link.original == from).map(link => link.replacement)
          + ledger.shifts.filter(shift => shift.original == from).map(shift => shift.replacement)
      })

      expect reached.all(other => other == id or not rooms[other].was_beside(rooms[id]))
    }
  }
}

test "nights that are given back never go on as a room that was in beside them, by any way" (
  seeds: [u64; 8],
) {
  for seed in seeds { expect_rooms_to_stay_apart(drawn_family(seed)) }
}

test "nights that are given back don't shift to a room beside them that's left early too" {
  expect_rooms_to_stay_apart(drawn_family(11779))
}

test "nights that are given back don't come to a room beside them past a duplicate that gave way" {
  expect_rooms_to_stay_apart(drawn_family(4911400138194484609))
}
