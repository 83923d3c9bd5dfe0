// Once all the links are made, a room that would be lost may have gone on at other dates.
part of matching

pub type ShiftDays = Int where 1 <= it <= 365, "must be from 1 to 365"

// How far a trip may shift, and how long before or after its cancellation it may be booked again.
pub data ShiftLimits { days: ShiftDays, window: Duration }

// Sorts the likeliest shift first. Lots are numbered in the order in which they were booked.
data Pair { time_apart: Duration, days: Int, original: LotId, replacement: LotId }

Pair is Ordered

fn Release.time_from(self, moment: Moment) -> Duration {
  max(max(@first - moment, moment - @last), 0s)
}

// The links and stays, as they were before any shift.
type Shifter {
  view: read View,
  limits: ShiftLimits,
  stay_of: List<Size>,
  is_truly_canceled: List<Bool>,  // by stay
  links_from: Map<LotId, List<Link>>,
  links_to: Map<LotId, List<Link>>,  // This leaves out spare rooms, which stand in for nothing.
  spare_links_to: Map<LotId, List<Link>>,
  brief_duplicates: Set<LotId>,  // These are only the ones that are linked between two other lots.
}

fn Shifter.new(ledger: Ledger, view: View, limits: ShiftLimits) -> Shifter {
  from view

  all_stays = stays.join(ledger, view.window)
  var stay_of = List.filled(view.lots.size, Size(0))
  for number, stay in all_stays {
    for id in stay.lots { stay_of[id] = number }
  }

  links_from = ledger.links.group_by(link => link.original)
  links_to =
    ledger.links.filter(link => link.handover is :ordinary).group_by(link => link.replacement)
  brief_duplicates =
    Set.of(links_from.keys().filter(id => links_to.has(id) and view.may_be_brief_duplicate(id)))
  Shifter {
    view,
    limits,
    stay_of,
    is_truly_canceled: all_stays.map(stay => stay.result(ledger.lots) is :canceled),
    links_from,
    links_to,
    brief_duplicates,
    spare_links_to: ledger.links
      .filter(link => link.handover is not :ordinary)
      .group_by(link => link.replacement),
  }
}

// Returns the links to a lot, and to any nights that it gave back.
fn Shifter.links_into(self, id: LotId) -> List<Link> {
  var incoming: List<Link> = @links_to.get(id) else []
  if given_back(@view.lots, id) is some(rest) { incoming += @links_to.get(rest) else [] }
  incoming
}

// Returns how many of a lot's rooms stand in for others on its fullest night, apart from those that
// came `back`. A duplicate isn't one of those, but a real booking that it replaced is.
fn Shifter.rooms_standing_in(self, ledger: Ledger, id: LotId, back: [Return]) -> Int {
  var real = List<Link>(), walk = Walk { links: @links_to, direction: :back, avoided: id }
  for link in @links_into(id) {
    rooms = if ledger.kind(link) is :duplicate {
      walk.rooms_of_link(link, earlier => not @view.could_duplicate(earlier.original, id))
    } else {
      link.rooms
    }

    if rooms > 0 { real.push(Link { ..link, rooms }) }
  }

  var most = 0
  for night in @view.lots[id].booking.arrival..@view.lots[id].booking.departure {
    returned = rooms_of(back, trip => @view.lots[trip.through].booking.covers(night))
    most = max(most, rooms_on(real, night) - returned)
  }

  most
}

// Returns how many of a lot's rooms end as duplicates of a booking that it could have duplicated
// itself, however many links on.
fn Shifter.duplicate_rooms(self, ledger: Ledger, id: LotId) -> Int {
  var onward = Walk { links: @links_from, direction: :onward }
  onward.rooms_of_lot(
    id,
    link => ledger.kind(link) is :duplicate and @view.could_duplicate(id, link.replacement),
  )
}

// Returns how many of a lot's rooms can't take a shifted room.
fn Shifter.rooms_taken(self, ledger: Ledger, id: LotId, back: [Return]) -> Int {
  @rooms_standing_in(ledger, id, back) + @duplicate_rooms(ledger, id)
}

// Says whether a lot is back to back with another of its guest's `ids`, in its own stay.
fn Shifter.is_back_to_back(self, ledger: Ledger, id: LotId, ids: [LotId]) -> Bool {
  booking = @view.lots[id].booking
  ids.any(other_id => {
    other = ledger.lots[other_id].booking
    arrives = ledger.lots[other_id].outcome is not :left_early(_)
    @stay_of[other_id] == @stay_of[id]
      and other.hotel == booking.hotel
      and (other.departure == booking.arrival or (arrives and booking.departure == other.arrival))
  })
}

// Returns the pair that a released lot makes with another, if their times and terms allow a shift.
fn Shifter.pair(self, original: LotId, replacement: LotId) -> Pair? {
  if @view.lots[original].outcome is :no_show(_) { return none }
  before = @view.lots[original].booking
  after = @view.lots[replacement].booking
  days = (after.arrival - before.arrival).abs()
  if days > @limits.days or not is_for_other_dates(after, before) { return none }

  time_apart = @view.release(original).time_from(after.booked.moment)
  if time_apart > @limits.window or not @view.outlasts(replacement, original) { return none }
  Pair { time_apart, days, original, replacement }
}

// Returns the pairs that a released lot makes with its guest's `ids`.
fn Shifter.pairs(self, original: LotId, ids: [LotId]) -> List<Pair> {
  release = @view.release(original)
  from =
    ids.partition_point(id => @view.lots[id].booking.booked.moment < release.first - @limits.window)
  to = ids.partition_point(
    id => @view.lots[id].booking.booked.moment <= release.last + @limits.window
  )
  ids[from..to].filter_map(replacement => @pair(original, replacement))
}

// Shifts one guest's lost rooms. `ids` has all of her lots, in order of booking, and `unmade` the
// shifts that her rebooked rooms would have made.
fn Shifter.shift_rooms(self, edit ledger: Ledger, ids: [LotId], unmade: [Shift]) {
  claim identical(ledger.lots, old ledger.lots) and ledger.links == old ledger.links

  var pairs = ids.filter(id => ledger.lost_rooms(id) > 0).flat_map(id => @pairs(id, ids))
  pairs.sort()

  var returns = Returns(self, ledger, unmade), shifted = Shifted {}
  @shift_pairs(edit ledger, ids, pairs, edit returns, edit shifted)
  if returns.stop_waiting() {
    @shift_pairs(edit ledger, ids, pairs, edit returns, edit shifted)
  }
}

fn Shifter.shift_pairs(
  self,
  edit ledger: Ledger,
  ids: [LotId],
  pairs: [Pair],
  edit returns: Returns,
  edit shifted: Shifted,
) {
  claim identical(ledger.lots, old ledger.lots) and ledger.links == old ledger.links

  var taken = Map<LotId, Int>(), back_to_back = Map<LotId, Bool>()
  for pair in pairs {
    Pair { original, replacement, .. } = pair
    stay = @stay_of[original]
    may_shift = @is_truly_canceled[stay]
      or (@stay_of[replacement] == stay
        and back_to_back.get_or_insert_by(
          replacement,
          () => @is_back_to_back(ledger, replacement, ids),
        )
        and not @would_merge_rooms(ledger, shifted, pair))
    if not may_shift { continue }

    offered = returns.offered(self, original, replacement)
    rooms_taken: Int = if offered.is_empty() {
      taken.get_or_insert_by(replacement, () => returns.rooms_taken(self, ledger, replacement, []))
    } else {
      returns.rooms_taken(self, ledger, replacement, offered)
    }

    count = ledger.shifts.size
    ledger.shift(original, replacement, rooms_taken)
    shift = ledger.shifts.get(count) else continue
    shifted.add(original, replacement)
    returns.accept(original, replacement, offered, shift.rooms)
    if not offered.is_empty() { _ = taken.swap_remove(replacement) }
  }
}

fn shift_trips(edit ledger: Ledger, view: View, limits: ShiftLimits) {
  // Shifting changes no booking and no link.
  claim identical(ledger.lots, old ledger.lots) and ledger.links == old ledger.links

  // A trip shifts to a booking as it was made.
  as_made = View { ..view, lots: uncut(view.lots, _ => true) }
  shifter = Shifter(ledger, as_made, limits)
  guests = view.by_guest.filter_map((_, calendar) => if calendar.ids.size > 1 {
    calendar.ids.sorted()
  } else {
    none
  })

  unmade = shifter.unmade_shifts(ledger, guests)
  for ids in guests {
    shifter.shift_rooms(edit ledger, ids, unmade.get(view.lots[ids[0]].booking.guest) else [])
  }
}
