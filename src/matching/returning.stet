// A trip can shift and come back so soon that its first booking is rebooked as its last. The
// booking in between then shifts to that too, though its room is in use, if the first would have
// shifted to the one in between had nothing replaced it.
part of matching

// Some rooms of a booking that was rebooked, which went to other dates and came back. `through` is
// the lot that the last booking directly stands in for: the first, or a brief duplicate in its way.
data Return { first: LotId, through: LotId, rooms: Int }

fn rooms_of(trips: [Return], counts: fn(Return) -> Bool) -> Int {
  trips.sum(trip => if counts(trip) { trip.rooms } else { 0 })
}

// The shifts that one guest's rebooked rooms would have made, and what has come of them.
type Returns {
  waiting: Map<LotId, Map<LotId, Int>> = Map(),  // by the lot in between, and then by the first
  promised: Map<LotId, Int> = Map(),  // A lot's rooms that are kept for those, and take no other.
  made: Map<LotId, List<Return>> = Map(),  // by the lot that they came back to
}

// Says whether a lot was rebooked as one that it could have come back to by two shifts.
fn Shifter.may_return(self, id: LotId, ids: [LotId]) -> Bool {
  links = @links_from.get(id) else return false
  away =
    @pairs(id, ids).map(pair => pair.replacement).filter(other => not @view.lots[other].is_held())
  if away.is_empty() { return false }

  lasts = graph.reachable(links.map(link => link.replacement), next => {
    if @brief_duplicates.has(next) { @links_from[next].map(link => link.replacement) } else { [] }
  })

  lasts.any(reached => {
    last = uncut_lot_of(@view.lots, reached) else reached
    away.any(between => @pair(between, last) is not none)
  })
}

// Returns the lots, with those of `ids` that are held marked as canceled after every real event. So
// they still outlast any booking, but no longer make a stay go ahead.
fn as_never_kept(lots: [Lot], ids: Set<LotId>) -> List<Lot> {
  List.filled_by(lots.size, id => {
    lot = lots[id]
    if not lot.is_held() or not ids.has(id) { return lot }
    Lot { ..lot, outcome: :canceled(Stamp { moment: end_of_time, day: lot.booking.departure }) }
  })
}

// Returns the shifts that the lots which may have come back would have made, if nothing had
// replaced them. They're grouped by guest, and in order of booking.
fn Shifter.unmade_shifts(self, ledger: Ledger, guests: [List<LotId>]) -> Map<Text, List<Shift>> {
  firsts = Set.of(guests.flat_map(ids => ids.filter(id => @may_return(id, ids))))
  if firsts.is_empty() { return Map() }

  // Whether a room may shift depends on its stay, so this needs the stays that there would have
  // been. Dropping the first bookings' links isn't enough for that, since their replacements are
  // still there for the same nights, and `stays.join` pairs held rooms first. If the guest keeps
  // the nights before the trip, the replacement would be joined to those in the first booking's
  // place. That would be left as a true cancellation, and be free to shift. A lot can't be taken
  // out, since its id is its position, so the replacements are marked as canceled.
  replacements = graph.reachable(firsts.keys(), id => ledger.replacements(id))
  links = ledger.links.filter(link => not firsts.has(link.original))
  var unlinked =
    Ledger.with_links(as_never_kept(ledger.lots, replacements), links, @view.sitting_ends())
  supposed = View { ..@view, lots: as_never_kept(@view.lots, replacements) }
  shifter = Shifter(unlinked, supposed, @limits)
  for ids in guests {
    if ids.any(id => firsts.has(id)) { shifter.shift_rooms(edit unlinked, ids, []) }
  }

  unlinked.shifts
    .filter(shift => firsts.has(shift.original))
    .sorted_by(shift => shift.original)
    .group_by(shift => @view.lots[shift.original].booking.guest)
}

// A rebooked room may itself have been on its way back, so each shift is only kept for the rooms
// that it would really have found free.
fn Returns.new(shifter: Shifter, ledger: Ledger, unmade: [Shift]) -> Returns {
  var returns = Returns {}
  for Shift { original, replacement, rooms } in unmade {
    offered = returns.offered(shifter, original, replacement)
    free = shifter.view.lots[replacement].rooms
      - returns.rooms_taken(shifter, ledger, replacement, offered)
    shifted = min(rooms, free)
    if shifted <= 0 { continue }

    returns.accept(original, replacement, offered, shifted)
    returns.waiting.get_or_insert(replacement, Map()).get_or_insert(original, 0) += shifted
    returns.promised.get_or_insert(replacement, 0) += shifted
  }

  returns
}

// Returns the rooms that `last` stands in for, and that could still come back to it from `between`.
fn Returns.offered(self, shifter: Shifter, between: LotId, last: LotId) -> List<Return> {
  waiting = @waiting.get(between) else return []
  var trips: List<Return> = @made.get(last) else []
  count = trips.size
  by_original = shifter.links_into(last).group_by(link => link.original)
  for through in by_original.keys().sorted() {
    behind = graph.reachable([through], id => {
      if shifter.brief_duplicates.has(id) {
        shifter.links_to[id].map(link => link.original)
      } else {
        []
      }
    })

    for first in behind.keys().filter(id => waiting.has(id)).sorted() {
      // Both ends of the way need a room that no other trip has come back by.
      onward = if first == through {
        by_original[through]
      } else {
        shifter.links_from[first].filter(link => behind.has(link.replacement))
      }

      rooms = [
        waiting[first] - rooms_of(trips[count..], trip => trip.first == first),
        most_rooms_on_any_night(onward) - rooms_of(trips, trip => trip.first == first),
        most_rooms_on_any_night(by_original[through])
          - rooms_of(trips, trip => trip.through == through),
      ].sorted()[0]
      if rooms > 0 { trips.push(Return { first, through, rooms }) }
    }
  }

  trips.split_off(count)
}

// Returns how many of a lot's rooms can't take a shifted room, if these come back to it.
fn Returns.rooms_taken(
  self,
  shifter: Shifter,
  ledger: Ledger,
  id: LotId,
  offered: [Return],
) -> Int {
  made: List<Return> = @made.get(id) else []
  promised = @promised.get(id) else 0
  taken = shifter.rooms_taken(ledger, id, made) + promised

  // If it's more than full, the rooms that would come back may be its duplicates.
  if offered.is_empty() or taken > shifter.view.lots[id].rooms { return taken }
  shifter.rooms_taken(ledger, id, made + offered) + promised
}

// Records that this many rooms have shifted, and that those which were offered went first.
fn Returns.accept(edit self, between: LotId, last: LotId, offered: [Return], shifted: Int) {
  var left = shifted
  for offer in offered {
    rooms = min(offer.rooms, left)
    left -= rooms
    @waiting[between][offer.first] -= rooms
    @made.get_or_insert(last, []).push(Return { ..offer, rooms })
  }
}

// Frees the rooms that were kept for trips which didn't come back, and says whether there were any.
fn Returns.stop_waiting(edit self) -> Bool {
  var has_freed = false
  for between, firsts in replace(edit @waiting, Map()) {
    rooms = firsts.values().sum()
    @promised[between] -= rooms
    if rooms > 0 { has_freed = true }
  }

  has_freed
}
