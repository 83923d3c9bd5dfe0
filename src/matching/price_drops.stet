// Guests who follow the price down keep old bookings, and give them up in any order.
part of matching

// Returns a released lot's price drops that were given up too.
fn View.released_drops(self, original: LotId) -> List<LotId> {
  first = @lots[original]
  @guests_offers(original).filter(
    id => is_price_drop(first, @lots[id].booking)
      and may_stand_in_for(@lots[id].booking, first.booking)
      and not @lots[id].is_held()
      and not stood_beside(@lots, original, id)
  )
}

// Says whether a price drop was given up before a lot or with it, or could be skipped over.
fn View.has_drop_to_follow(self, original: LotId) -> Bool {
  drops = @released_drops(original)
  drops.any(id => released_at(@lots[id]) - released_at(@lots[original]) <= one_sitting)
    or (not drops.is_empty() and @candidates(original).size > 1)
}

// Returns the released lots of the guests who have such a drop, and of their blocks' members. The
// rules in this file take longer than the others, and can't affect anyone else.
fn View.find_followers(self) -> List<LotId> {
  released = List.filled_by(@lots.size, id => LotId(id)).filter(id => not @lots[id].is_held())
  var guests = Set<Text>()
  for id in released {
    if @has_drop_to_follow(id) { guests.add(@lots[id].booking.guest) }
  }

  for id in released.filter(id => guests.has(@lots[id].booking.guest)) {
    for member in @members(@lots[id].booking) { guests.add(@lots[member].booking.guest) }
  }

  released.filter(id => guests.has(@lots[id].booking.guest))
}

// Finds the lots that were given up within one hour together with their price drops, and returns
// the whole sitting's release for each.
fn View.find_sittings(self) -> Map<LotId, Release> {
  var together = graph.UnionFind.new(), ids = Set<LotId>()
  for id in @followers {
    for drop in @released_drops(id) {
      if time_between(released_at(@lots[id]), released_at(@lots[drop])) > one_sitting { continue }
      if together.union(id, drop) { ids.extend([id, drop]) }
    }
  }

  var sittings = Map<LotId, Release>()
  for _, sitting in ids.keys().group_by(id => together.find(id)) {
    moments = sitting.map(id => released_at(@lots[id])).sorted()
    release = Release { first: moments[0], last: moments[moments.size - 1] }
    if release.last - release.first > one_sitting { continue }
    for id in sitting { sittings[id] = release }
  }

  sittings
}

const end_of_time = Moment.epoch() + Duration.from_ms(Int.max_value())

// A sitting counts from its start here, so that it doesn't stretch the hour that a drop is allowed.
fn View.held_until(self, id: LotId) -> Moment {
  if @lots[id].is_held() { end_of_time } else { @release(id).first }
}

// Returns the price drops that didn't outlast a lot.
fn View.early_drops(self, original: LotId) -> List<LotId> {
  @released_drops(original).filter(id => not @outlasts(id, original))
}

// Returns the lots that could have carried this one on. That leaves out the guest's older bookings,
// since a duplicate of one carries nothing on.
fn View.onward(self, original: LotId) -> List<LotId> {
  @later_candidates(original) + @early_drops(original)
}

// Like `choosing_order`, but each lot comes after all that could carry it on, so that it's known by
// then how those end.
fn View.chaining_order(self) -> List<LotId> {
  var loose = Set<LotId>(), depths = Map<LotId, Int>()
  for id in reverse @followers.sorted_by(
    id => (@lots[id].booking.booked.moment, released_at(@lots[id]))
  ) {
    onward = @onward(id)
    depths[id] = 1 + (onward.filter_map(next => depths.get(next)).max() else 0)
    if @lots[id].booking.is_block
        or onward.any(
          next => loose.has(next)
            or not is_same_room_request(@lots[id].booking, @lots[next].booking)
        ) {
      loose.add(id)
    }
  }

  @followers.sorted_by(
    id => (
      @lots[id].booking.is_block,
      loose.has(id),
      depths[id],
      -released_at(@lots[id]).micros(),
      -id,
    )
  )
}

// Some of a lot's rooms, and when the booking that finally held them was given up.
data End { rooms: Int, until: Moment }

// Finds chains of price drops by linking them in a scratch ledger, to see how each lot's rooms
// would end. A lot's ends are in order from the last, and the first to take over its rooms gets
// those that last longest.
type Chains {
  view: read View,
  ledger: Ledger,
  ends: Map<LotId, List<End>> = Map(),
  firsts: List<LotId> = [],  // These have an early price drop that lasts, or could skip over one.
}

fn Chains.own_end(self, id: LotId) -> End {
  End { rooms: @view.lots[id].rooms, until: @view.held_until(id) }
}

fn Chains.ends_of(self, id: LotId) -> List<End> { @ends.get(id) else [@own_end(id)] }

// Returns how many of a price drop's rooms, or what finally replaced them, lasted until an hour
// before the first booking was given up.
fn Chains.lasting_rooms(self, drop: LotId, original: LotId) -> Int {
  needed = released_at(@view.lots[original]) - one_sitting
  own = @own_end(drop)
  if own.until >= needed { return own.rooms }
  @ends_of(drop).sum(end => if end.until >= needed { end.rooms } else { 0 })
}

// Returns the ends of the rooms that the latest link took over.
fn Chains.ends_taken(self, link: Link) -> List<End> {
  to = @ledger.rooms_in_use(link.replacement, @view.lots[link.original].booking)
  var taken = List<End>(), at = 0
  for end in @ends_of(link.replacement) {
    rooms = min(at + end.rooms, to) - max(at, to - link.rooms)
    if rooms > 0 { taken.push(End { ..end, rooms }) }
    at += end.rooms
  }

  taken
}

// Returns a lot's ends, given its own and its links'. A room that went on as several back-to-back
// bookings counts once, and ends with the last of them to be given up.
fn room_ends(own: End, parts: [(Link, End)]) -> List<End> {
  var ends = List<End>(), by_night = Map<Int, Int>(), replaced = 0
  for (link, end) in parts.sorted_by(((_, end)) => -end.until.micros()) {
    counted = replaced
    for night in link.arrival..link.departure {
      by_night.get_or_insert(night, 0) += end.rooms
      replaced = max(replaced, by_night[night])
    }

    ends.push(End { ..end, rooms: replaced - counted })
  }

  ends.push(End { ..own, rooms: own.rooms - replaced })
  ends.filter(end => end.rooms > 0).sorted_by(end => -end.until.micros())
}

// Links a lot to these candidates in turn, and records how its rooms end.
fn Chains.choose(edit self, original: LotId, candidates: [LotId], early_drops: Set<LotId>) {
  lot = @view.lots[original]
  var parts = List<(Link, End)>()
  for id in candidates {
    limit: Int? = if early_drops.has(id) {
      @lasting_rooms(id, original) - @ledger.rooms_in_use(id, lot.booking)
    } else {
      none
    }

    count = @ledger.links.size
    @ledger.link(original, id, limit)
    link = @ledger.links.get(count) else continue
    for end in @ends_taken(link) { parts.push((link, end)) }
  }

  @ends[original] = room_ends(@own_end(original), parts)
}

// Returns the dearest price drop that has been replaced in its turn and has a room free, unless it
// shares fewer nights than the likeliest candidate does.
fn Chains.next_down(self, original: LotId, ranked: [LotId]) -> LotId? {
  first = @view.lots[original]
  nights = shared_nights(first.booking, @view.lots[try ranked.first()].booking)
  ranked
    .filter(
      id => is_price_drop(first, @view.lots[id].booking)
        and shared_nights(first.booking, @view.lots[id].booking) >= nights
        and @ledger.rooms_in_use(id, first.booking) < @lasting_rooms(id, original)
        and not @ledger.replacements(id).is_empty()
    )
    .max_by(id => (@view.lots[id].booking.rate, -id))
}

// Links the lots in this order. Those that `may_skip` go by rank alone, and the rest prefer the
// next price drop down.
fn build_chains(view: View, order: [LotId], may_skip: fn(Lot) -> Bool) -> Chains {
  var chains = Chains { view, ledger: Ledger(view.lots) }
  for id in order {
    var ranked = view.likeliest_first(id, view.onward(id))
    early_drops = Set.of(view.early_drops(id))
    if early_drops.any(drop => chains.lasting_rooms(drop, id) > 0) { chains.firsts.push(id) }
    if not may_skip(view.lots[id]) and chains.next_down(id, ranked) is some(drop) {
      if chains.ledger.replacements(drop).any(next => ranked.has(next)) { chains.firsts.push(id) }
      ranked.retain(next => next != drop)
      ranked.insert(0, drop)
    }

    chains.choose(id, ranked, early_drops)
  }

  chains
}

// Returns how many rooms each guest would lose by these links, once the duplicates were added.
fn losses(take ledger: Ledger, view: View, order: [LotId]) -> Map<Text, Int> {
  link_duplicates(edit ledger, view, order)
  var lost = Map<Text, Int>()
  for id in order {
    lost.get_or_insert(view.lots[id].booking.guest, 0) += ledger.lost_rooms(id)
  }

  lost
}

// A guest with several rooms may need the next one down for another of them. So it's only preferred
// for the guests who lose no more rooms that way.
fn best_chains(view: View, order: [LotId]) -> Chains {
  skipped = losses(build_chains(view, order, _ => true).ledger, view, order)
  stepping = build_chains(view, order, _ => false)
  var harmed = losses(stepping.ledger, view, order)
  harmed.retain((guest, rooms) => rooms > skipped[guest])
  if harmed.is_empty() { return stepping }
  build_chains(view, order, lot => harmed.has(lot.booking.guest))
}

// Returns the links of the chains' first bookings, and of all that carry those on. The rest are
// thrown away, so a drop that led nowhere changes nothing.
fn price_drop_links(view: View) -> List<Link> {
  chains = best_chains(view, view.chaining_order())
  chained = graph.reachable(chains.firsts, id => chains.ledger.replacements(id))

  // A lot's longest wanted rooms go by its first link, so that has to be the one that lasts.
  chains.ledger.links
    .filter(link => chained.has(link.original))
    .sorted_by(link => -chains.ends_of(link.replacement)[0].until.micros())
}
