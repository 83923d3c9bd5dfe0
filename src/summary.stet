// The report for the whole chain.
import time
import ./bookings { Day, Lot }
import ./links { Ledger }
import ./pace
import ./sheet { Sheet }
import ./stays { Stay }
import ./totals { Amount, Counts, Fate, Totals }

const days_before: [Int; 8] = [180, 90, 60, 30, 14, 7, 1, 0]

fn percent(share: Int, whole: Int) -> Text {
  if whole == 0 { "-" } else { "{(100.0 * F64(share) / F64(whole)).to_fixed(1)}%" }
}

fn counts_row(label: Str, counts: Counts) -> List<Text> {
  [
    label,
    counts.bookings.with_commas(),
    counts.canceled_bookings.with_commas(),
    percent(counts.canceled_bookings, counts.bookings),
    counts.stays.with_commas(),
    counts.canceled_stays.with_commas(),
    percent(counts.canceled_stays, counts.stays),
    counts.no_shows.with_commas(),
  ]
}

fn cancellations(sums: Totals) -> Sheet {
  Sheet {
    headings: [
      "Hotel", "Bookings", "Canceled", "Looks like", "Stays", "Truly canceled", "True rate",
      "No-shows",
    ],
    text_columns: 1,
    rows: sums.by_hotel.keys().sorted().map(hotel => counts_row(hotel, sums.by_hotel[hotel]))
      + [counts_row("All hotels", sums.chain)],
  }
}

fn amount_row(label: Str, amount: Amount) -> List<Text> {
  [label, amount.room_nights.with_commas(), amount.value.text().with_commas()]
}

fn fates(sums: Totals, shows_shifts: Bool) -> Sheet {
  Sheet {
    headings: ["What became of the bookings", "Room nights", "Value"],
    text_columns: 1,
    rows: Fate.all
        .filter(fate => shows_shifts or fate is not :shifted)
        .map(fate => amount_row(fate.label, sums.of_fate(fate)))
      + [amount_row("All booked", sums.booked)],
  }
}

fn repricing(sums: Totals) -> Sheet {
  net = Amount {
    room_nights: sums.rates_fell.room_nights + sums.rates_rose.room_nights,
    value: sums.rates_fell.value + sums.rates_rose.value,
  }

  Sheet {
    headings: ["Repricing", "Room nights", "Revenue lost"],
    text_columns: 1,
    rows: [
      amount_row("Kept at a lower rate", sums.rates_fell),
      amount_row("Kept at a higher rate", sums.rates_rose),
      amount_row("Net", net),
    ],
  }
}

fn last_event_day(lot: Lot) -> Day {
  match lot.outcome {
    :open => lot.booking.booked.day
    :occupied(visit) => max(
      lot.booking.end_day(visit.checked_in),
      lot.booking.end_day(visit.checked_out else visit.checked_in),
    )
    :canceled(stamp) | :no_show(stamp) | :left_early(stamp) => lot.booking.end_day(stamp)
  }
}

// Nights after `today` are left out, since they're still filling.
fn build_up(ledger: Ledger, today: Day) -> Text {
  date = time.Date.from_day_number(today)
  curves = pace.curves(ledger).filter(curve => curve.night.day <= today)
  if curves.is_empty() {
    return "No booked night had come by {date}. `rebooked pace` shows the build-up so far.\n"
  }

  finally_held = curves.sum(curve => curve.points[curve.points.size - 1].on_books)
  var sheet = Sheet {
    headings: ["Nights up to {date}", "On the books", "Really wanted", "Share of final"],
    text_columns: 1,
  }

  for days in days_before {
    points = curves.filter_map(curve => curve.as_of(curve.night.day - days))
    wanted = points.sum(point => point.wanted)
    sheet.rows.push([
      if days == 0 { "On the day" } else { "{days.with_noun("day", "days")} before" },
      points.sum(point => point.on_books).with_commas(),
      wanted.with_commas(),
      percent(wanted, finally_held),
    ])
  }

  held = finally_held.with_commas()
  sheet.rows.push(["Finally held", held, held, percent(finally_held, finally_held)])
  sheet.as_table()
}

pub fn report(ledger: Ledger, all_stays: [Stay], shows_shifts: Bool = false) -> Text {
  today = ledger.lots.map(lot => last_event_day(lot)).max() else return "There are no bookings.\n"
  sums = totals.add_up(ledger, all_stays)
  [
    cancellations(sums).as_table(),
    fates(sums, shows_shifts).as_table(),
    repricing(sums).as_table(),
    build_up(ledger, today),
  ].join("\n")
}
