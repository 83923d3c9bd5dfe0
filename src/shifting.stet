// Once all the links are made, a room that would be lost may have gone on at other dates.
part of matching

pub type ShiftDays = Int where 1 <= it <= 365, "must be from 1 to 365"

// How far a trip may shift, and how long before or after its cancellation it may be booked again.
pub data ShiftLimits { days: ShiftDays, window: Duration }

// Sorts the likeliest shift first. Lots are numbered in the order in which they were booked.
data Pair { time_apart: Duration, days: Int, original: LotId, replacement: LotId }

Pair is Ordered

fn Release.time_from(self, moment: Moment) -> Duration {
  max(max(@first - moment, moment - @last), 0s)
}

// The links and stays, as they were before any shift.
type Shifter {
  finder: read Finder,
  lots: [Lot],
  limits: ShiftLimits,
  stay_of: List<Size>,
  is_truly_canceled: List<Bool>,  // by stay
  links_from: Map<LotId, List<Link>>,
  links_to: Map<LotId, List<Link>>,  // This leaves out spare rooms, which stand in for nothing.
}

fn Shifter.new(ledger: Ledger, lots: [Lot], finder: Finder, limits: ShiftLimits) -> Shifter {
  from lots, finder

  all_stays = stays.join(ledger, finder.window)
  var stay_of = List.filled(lots.size, Size(0))
  for number, stay in all_stays {
    for id in stay.lots { stay_of[id] = number }
  }

  Shifter {
    finder,
    lots,
    limits,
    stay_of,
    is_truly_canceled: all_stays.map(stay => stay.result(ledger.lots) is :canceled),
    links_from: ledger.links.group_by(link => link.original),
    links_to: ledger.links
      .filter(link => not link.is_spare and not link.is_forgiven)
      .group_by(link => link.replacement),
  }
}

// Returns how many of a lot's rooms stand in for others on its fullest night. A duplicate isn't one
// of those, but a real booking that it replaced is.
fn Shifter.rooms_standing_in(self, ledger: Ledger, id: LotId) -> Int {
  var real = List<Link>(), known = Map.of_pairs([(id, 0)])
  var incoming: List<Link> = @links_to.get(id) else []
  if given_back(@lots, id) is some(rest) { incoming += @links_to.get(rest) else [] }
  for link in incoming {
    rooms = if ledger.kind(link) is :duplicate {
      min(link.rooms, @finder.real_rooms(@lots, @links_to, link.original, id, edit known))
    } else {
      link.rooms
    }

    if rooms > 0 { real.push(Link { ..link, rooms }) }
  }

  most_rooms(real, @lots[id].booking, @lots[id].booking)
}

// Returns how many of a lot's rooms end as duplicates of a booking that `first` could have
// duplicated, however many links on. `first` is this lot, or one that went on as it.
fn Shifter.duplicate_rooms(
  self,
  ledger: Ledger,
  id: LotId,
  first: LotId,
  edit known: Map<LotId, Int>,
) -> Int {
  if known.get(id) is some(rooms) { return rooms }

  known[id] = 0  // A link that comes back here brings no more.
  var duplicates = List<Link>()
  for link in @links_from.get(id) else return 0 {
    is_duplicate =
      ledger.kind(link) is :duplicate and @finder.could_duplicate(@lots, first, link.replacement)
    rooms = if is_duplicate {
      link.rooms
    } else {
      min(link.rooms, @duplicate_rooms(ledger, link.replacement, first, edit known))
    }

    if rooms > 0 { duplicates.push(Link { ..link, rooms }) }
  }

  known[id] = most_rooms(duplicates, @lots[id].booking, @lots[id].booking)
  known[id]
}

// Returns how many of a lot's rooms can't take a shifted room.
fn Shifter.rooms_taken(self, ledger: Ledger, id: LotId) -> Int {
  var known = Map<LotId, Int>()
  @rooms_standing_in(ledger, id) + @duplicate_rooms(ledger, id, id, edit known)
}

// Says whether a lot is back to back with another of its guest's `ids`, in its own stay.
fn Shifter.is_back_to_back(self, ledger: Ledger, id: LotId, ids: [LotId]) -> Bool {
  booking = @lots[id].booking
  ids.any(other_id => {
    other = ledger.lots[other_id].booking
    arrives = ledger.lots[other_id].outcome is not :left_early(_)
    @stay_of[other_id] == @stay_of[id]
      and other.hotel == booking.hotel
      and (other.departure == booking.arrival or (arrives and booking.departure == other.arrival))
  })
}

// Returns the pairs that a released lot makes with its guest's `ids`, by their times and terms.
fn Shifter.pairs(self, original: LotId, ids: [LotId]) -> List<Pair> {
  before = @lots[original].booking
  release = @finder.release(@lots, original)
  from = ids.partition_point(id => @lots[id].booking.booked.moment < release.first - @limits.window)
  to = ids.partition_point(id => @lots[id].booking.booked.moment <= release.last + @limits.window)
  var pairs = List<Pair>()
  for replacement in ids[from..to] {
    after = @lots[replacement].booking
    days = (after.arrival - before.arrival).abs()
    if days <= @limits.days
        and is_for_other_dates(after, before)
        and outlasts(@lots, replacement, original) {
      pairs.push(Pair {
        time_apart: release.time_from(after.booked.moment),
        days,
        original,
        replacement,
      })
    }
  }

  pairs
}

// Shifts one guest's lost rooms. `ids` has all of her lots, in order of booking.
fn Shifter.shift_rooms(self, edit ledger: Ledger, ids: [LotId]) {
  claim identical(ledger.lots, old ledger.lots) and ledger.links == old ledger.links

  var pairs = ids.filter(id => ledger.lost_rooms(id) > 0).flat_map(id => @pairs(id, ids))
  pairs.sort()

  var taken = Map<LotId, Int>(), back_to_back = Map<LotId, Bool>(), shifted = Shifted {}
  for pair in pairs {
    Pair { original, replacement, .. } = pair
    stay = @stay_of[original]
    may_shift = @is_truly_canceled[stay]
      or (@stay_of[replacement] == stay
        and back_to_back.get_or_insert_by(
          replacement,
          () => @is_back_to_back(ledger, replacement, ids),
        )
        and not @would_merge_rooms(ledger, shifted, pair))
    if not may_shift { continue }

    rooms_taken = taken.get_or_insert_by(replacement, () => @rooms_taken(ledger, replacement))
    count = ledger.shifts.size
    ledger.shift(original, replacement, rooms_taken)
    if ledger.shifts.size > count { shifted.add(original, replacement) }
  }
}

fn shift_trips(edit ledger: Ledger, lots: [Lot], finder: Finder, limits: ShiftLimits) {
  // Shifting changes no booking and no link.
  claim identical(ledger.lots, old ledger.lots) and ledger.links == old ledger.links

  // A trip shifts to a booking as it was made.
  whole = uncut(lots, _ => true)
  shifter = Shifter(ledger, whole, finder, limits)
  for _, calendar in finder.by_guest {
    if calendar.ids.size > 1 { shifter.shift_rooms(edit ledger, calendar.ids.sorted()) }
  }
}
