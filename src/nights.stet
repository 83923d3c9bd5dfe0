// Counts the rooms that were added, removed and finally held for each night at each hotel.
import ./bookings { Day, Lot }

pub data Night { hotel: Text, day: Day }

pub Night is Ordered

pub data Tally { added: Int = 0, removed: Int = 0, held: Int = 0 }

spec fn rooms_on(lot: Lot, night: Night) -> Int {
  if lot.booking.hotel == night.hotel and lot.booking.arrival <= night.day < lot.booking.departure {
    lot.rooms
  } else {
    0
  }
}

spec fn removed_on(lot: Lot, night: Night) -> Int {
  if lot.outcome is :canceled(_) | :no_show(_) | :left_early(_) { rooms_on(lot, night) } else { 0 }
}

spec fn held_on(lot: Lot, night: Night) -> Int {
  if lot.outcome is :open | :occupied(_) { rooms_on(lot, night) } else { 0 }
}

pub type Tallies { pub readonly by_night: Map<Night, Tally> = Map() }

pub fn Tallies.on(self, night: Night) -> Tally { @by_night.get(night) else Tally {} }

fn Tallies.add(edit self, lot: Lot) {
  claim every night: Night {
    @on(night).added == (old self).on(night).added + rooms_on(lot, night)
      and @on(night).removed == (old self).on(night).removed + removed_on(lot, night)
      and @on(night).held == (old self).on(night).held + held_on(lot, night)
  }

  for day in lot.booking.arrival..lot.booking.departure {
    invariant every night: Night {
      if night.day < day {
        @on(night).added == (old self).on(night).added + rooms_on(lot, night)
          and @on(night).removed == (old self).on(night).removed + removed_on(lot, night)
          and @on(night).held == (old self).on(night).held + held_on(lot, night)
      } else {
        @on(night) == (old self).on(night)
      }
    }

    edit tally = @by_night.get_or_insert(Night { hotel: lot.booking.hotel, day }, Tally {})
    tally.added += lot.rooms
    if lot.is_held() { tally.held += lot.rooms } else { tally.removed += lot.rooms }
  }
}

pub fn count(lots: [Lot]) -> Tallies {
  // For every night, the rooms added minus the rooms removed are the rooms finally held.
  claim every night: Night {
    result.on(night).added - result.on(night).removed == result.on(night).held
  }

  // Each of the three counts every booking that it should, and no other.
  claim every night: Night {
    result.on(night).added == lots.sum(lot => rooms_on(lot, night))
      and result.on(night).removed == lots.sum(lot => removed_on(lot, night))
      and result.on(night).held == lots.sum(lot => held_on(lot, night))
  }

  var tallies = Tallies {}
  for lot in lots { tallies.add(lot) }

  tallies
}
