// The reports that have a row for each night, stay, booking or shift.
import time
import ./bookings { Booking, Day, Lot, Money, as_booked }
import ./demand
import ./links { Ledger, Link, LotId, Shift }
import ./nights { Night }
import ./pace
import ./sheet { Sheet }
import ./stays { Stay }

// Chooses which rows to list. It's applied after linking, so it never changes a row's figures.
pub data Filter { hotel: Text? = none, night: Day? = none }

fn Filter.keeps_night(self, night: Night) -> Bool {
  (@hotel is none or @hotel == night.hotel) and (@night is none or @night == night.day)
}

fn Filter.keeps_booking(self, booking: Booking) -> Bool {
  (@hotel is none or @hotel == booking.hotel) and (@night.map(day => booking.covers(day)) else true)
}

fn date(day: Day) -> Text { "{time.Date.from_day_number(day)}" }

data Losses { rooms: Int = 0, revenue: Money = 0, repricing: Money = 0 }

fn losses_by_night(ledger: Ledger) -> Map<Night, Losses> {
  var by_night = Map<Night, Losses>()
  for id, lot in ledger.lots {
    rooms = ledger.lost_rooms(id)
    for day in lot.booking.arrival..lot.booking.departure {
      edit losses = by_night.get_or_insert(Night { hotel: lot.booking.hotel, day }, Losses {})
      losses.rooms += rooms
      losses.revenue += lot.booking.rate * rooms
    }
  }

  for want in demand.wants(ledger) {
    night = Night { hotel: ledger.lots[want.last_lot].booking.hotel, day: want.night }
    by_night[night].repricing += want.repricing_loss(ledger.lots)
  }

  by_night
}

pub fn list_nights(ledger: Ledger, filter: Filter) -> Sheet {
  var sheet = Sheet {
    headings: [
      "hotel", "night", "added", "removed", "held", "lost", "lost_revenue", "repricing_loss",
    ],
    text_columns: 2,
  }

  tallies = nights.count(ledger.lots)
  all_losses = losses_by_night(ledger)
  for night in tallies.by_night.keys().filter(night => filter.keeps_night(night)).sorted() {
    tally = tallies.on(night)
    losses = all_losses[night]
    sheet.rows.push([
      night.hotel,
      date(night.day),
      "{tally.added}",
      "{tally.removed}",
      "{tally.held}",
      "{losses.rooms}",
      "{losses.revenue}",
      "{losses.repricing}",
    ])
  }

  sheet
}

pub fn list_pace(ledger: Ledger, filter: Filter) -> Sheet {
  var sheet = Sheet {
    headings: ["hotel", "night", "date", "days_before", "added", "removed", "on_books", "wanted"],
    text_columns: 3,
  }

  for curve in pace.curves(ledger) {
    if not filter.keeps_night(curve.night) { continue }
    for point in curve.points {
      sheet.rows.push([
        curve.night.hotel,
        date(curve.night.day),
        date(point.day),
        "{curve.night.day - point.day}",
        "{point.added}",
        "{point.removed}",
        "{point.on_books}",
        "{point.wanted}",
      ])
    }
  }

  sheet
}

// A stay is named after its first booking.
fn first_booking(stay: Stay, ledger: Ledger) -> read Booking {
  ledger.lots[stay.lots[0]].booking.value
}

pub fn list_stays(ledger: Ledger, all_stays: [Stay], filter: Filter) -> Sheet {
  var sheet = Sheet {
    headings: [
      "stay", "guest", "hotel", "arrival", "departure", "result", "bookings", "held_nights",
      "lost_nights", "lost_revenue", "repricing_loss",
    ],
    text_columns: 6,
  }

  lots = ledger.lots
  var repricing = List.filled(lots.size, Money.units(0))
  for want in demand.wants(ledger) { repricing[want.last_lot] += want.repricing_loss(lots) }
  for stay in all_stays {
    if not stay.lots.any(id => filter.keeps_booking(lots[id].booking)) { continue }
    first = first_booking(stay, ledger)
    final = stay.final_lots(ledger)
    sheet.rows.push([
      first.code,
      first.guest,
      stay.hotel(ledger),
      date(final.map(lot => lot.booking.arrival).min() else panic("a stay has a final lot")),
      date(final.map(lot => lot.booking.departure).max() else panic("a stay has a final lot")),
      stay.result(lots).label,
      "{stay.lots.chunks_by(id => lots[id].booking.code).size}",
      "{final.sum(lot => if lot.is_held() { lot.rooms * lot.booking.nights() } else { 0 })}",
      "{stay.lots.sum(id => ledger.lost_rooms(id) * lots[id].booking.nights())}",
      "{stay.lots.sum(id => lots[id].booking.value_of(ledger.lost_rooms(id)))}",
      "{stay.lots.sum(id => repricing[id])}",
    ])
  }

  sheet
}

fn status(lot: Lot) -> Str {
  match lot.outcome {
    :open => "open"
    :occupied(_) => "occupied"
    :canceled(_) => "canceled"
    :no_show(_) => "no-show"
    :left_early(_) => "left early"
  }
}

// Returns each lot's shifts, in the order in which they're listed.
fn shifts_by_lot(ledger: Ledger) -> Map<LotId, List<Shift>> {
  ledger.shifts.sorted_by(shift => shift.replacement).group_by(shift => shift.original)
}

// A lot has a row for each of its links and shifts, and one for its rooms that are held or lost.
pub fn list_bookings(ledger: Ledger, all_stays: [Stay], filter: Filter) -> Sheet {
  var sheet = Sheet {
    headings: [
      "stay", "booking", "guest", "hotel", "arrival", "departure", "status", "verdict",
      "replaced_by", "rooms", "rate",
    ],
    text_columns: 9,
  }

  links_from = ledger.links.group_by(link => link.original)
  shifts_from = shifts_by_lot(ledger)
  no_links = List<Link>()
  no_shifts = List<Shift>()
  for stay in all_stays {
    for id in stay.lots {
      lot = ledger.lots[id]
      booking = lot.booking
      if not filter.keeps_booking(booking) { continue }

      var verdicts = List<(Text, Text, Int)>()
      for link in (links_from.get(id) else no_links).sorted_by(link => link.replacement) {
        // A link that runs on into nights given back has had its row, with those that were kept.
        next = ledger.lots[link.replacement]
        if next.outcome is :left_early(_) and booking.arrival < next.booking.arrival { continue }
        verdicts.push((ledger.kind(link).name, next.booking.code, link.rooms))
      }

      for shift in shifts_from.get(id) else no_shifts {
        verdicts.push(("shifted", ledger.lots[shift.replacement].booking.code, shift.rooms))
      }

      lost_rooms = ledger.lost_rooms(id)
      if lost_rooms > 0 { verdicts.push(("lost", "", lost_rooms)) }
      if lot.is_held() { verdicts.push(("held", "", lot.rooms)) }
      for (verdict, replaced_by, rooms) in verdicts {
        sheet.rows.push([
          first_booking(stay, ledger).code,
          booking.code,
          booking.guest,
          booking.hotel,
          date(booking.arrival),
          date(booking.departure),
          status(lot),
          verdict,
          replaced_by,
          "{rooms}",
          "{booking.rate}",
        ])
      }
    }
  }

  sheet
}

pub fn list_shifts(ledger: Ledger, all_stays: [Stay], filter: Filter) -> Sheet {
  var sheet = Sheet {
    headings: [
      "stay", "booking", "replaced_by", "guest", "hotel", "arrival", "departure", "new_arrival",
      "new_departure", "days", "rooms", "value", "new_value",
    ],
    text_columns: 9,
    bare_columns: 4,
  }

  shifts_from = shifts_by_lot(ledger)
  for stay in all_stays {
    for id in stay.lots {
      for shift in shifts_from.get(id) else continue {
        before = ledger.lots[id].booking
        after = as_booked(ledger.lots, shift.replacement)
        if not filter.keeps_booking(before) and not filter.keeps_booking(after) { continue }
        sheet.rows.push([
          first_booking(stay, ledger).code,
          before.code,
          after.code,
          before.guest,
          before.hotel,
          date(before.arrival),
          date(before.departure),
          date(after.arrival),
          date(after.departure),
          "{after.arrival - before.arrival}",
          "{shift.rooms}",
          "{before.value_of(shift.rooms)}",
          "{after.value_of(shift.rooms)}",
        ])
      }
    }
  }

  sheet
}
