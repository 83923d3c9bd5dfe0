// The reports that have a row for each night, stay or booking.
import time
import ./bookings { Day, Money }
import ./demand
import ./links { Ledger }
import ./nights { Night }
import ./sheet { Sheet }

// Chooses which rows to list. It's applied after linking, so it never changes a row's figures.
pub data Filter { hotel: Text? = none, night: Day? = none }

fn Filter.keeps_night(self, night: Night) -> Bool {
  (@hotel is none or @hotel == night.hotel) and (@night is none or @night == night.day)
}

fn date(day: Day) -> Text { "{time.Date.from_day_number(day)}" }

data Losses { rooms: Int = 0, revenue: Money = 0, repricing: Money = 0 }

fn losses_by_night(ledger: Ledger) -> Map<Night, Losses> {
  var by_night = Map<Night, Losses>()
  for id, lot in ledger.lots {
    rooms = ledger.lost_rooms(id)
    for day in lot.booking.arrival..lot.booking.departure {
      edit losses = by_night.get_or_insert(Night { hotel: lot.booking.hotel, day }, Losses {})
      losses.rooms += rooms
      losses.revenue += lot.booking.rate * rooms
    }
  }

  for want in demand.wants(ledger) {
    night = Night { hotel: ledger.lots[want.last_lot].booking.hotel, day: want.night }
    by_night[night].repricing += want.repricing_loss(ledger.lots)
  }

  by_night
}

pub fn list_nights(ledger: Ledger, filter: Filter) -> Sheet {
  var sheet = Sheet {
    headings: [
      "hotel", "night", "added", "removed", "held", "lost", "lost_revenue", "repricing_loss",
    ],
    text_columns: 2,
  }

  tallies = nights.count(ledger.lots)
  all_losses = losses_by_night(ledger)
  for night in tallies.by_night.keys().filter(night => filter.keeps_night(night)).sorted() {
    tally = tallies.on(night)
    losses = all_losses[night]
    sheet.rows.push([
      night.hotel,
      date(night.day),
      "{tally.added}",
      "{tally.removed}",
      "{tally.held}",
      "{losses.rooms}",
      "{losses.revenue}",
      "{losses.repricing}",
    ])
  }

  sheet
}
