// Lots choose their replacements in turn, so one can take a room that another should have had. This
// settles those contests on a draft of the links, since a ledger never takes a link back.
part of matching

// A link in a draft, which may be left with no rooms.
data Proposal { original: LotId, replacement: LotId, rooms: Int = 0 }

type Draft {
  finder: read Finder,
  lots: [Lot],
  proposals: List<Proposal> = [],
  from: Map<LotId, List<Size>> = Map(),  // Both of these hold positions in `proposals`.
  to: Map<LotId, List<Size>> = Map(),
  passed_on: Usage = Usage(),
  taken_over: Usage = Usage(),
  must_last: Set<LotId>,  // An early price drop only counts because these lots' links last.
}

fn Draft.new(lots: [Lot], finder: Finder, links: [Link]) -> Draft {
  early_drops = links
    .filter(link => is_price_drop(lots[link.original], lots[link.replacement].booking))
    .filter(link => not outlasts(lots, link.replacement, link.original))
    .map(link => link.replacement)

  var draft = Draft { finder, lots, must_last: Set() }
  for link in links {
    draft.add_rooms(draft.propose(link.original, link.replacement), link.rooms)
  }

  draft.must_last = graph.reachable(early_drops, id => draft.replacements(id))
  draft
}

// Adds a proposal with no rooms yet, and returns its position.
fn Draft.propose(edit self, original: LotId, replacement: LotId) -> Size {
  at = @proposals.size
  @proposals.push(Proposal { original, replacement })
  @from.get_or_insert(original, []).push(at)
  @to.get_or_insert(replacement, []).push(at)
  at
}

fn Draft.nights(self, original: LotId, replacement: LotId) -> (Day, Day) {
  before = @lots[original].booking
  after = @lots[replacement].booking
  (max(before.arrival, after.arrival), min(before.departure, after.departure))
}

// Adds rooms to a proposal, or takes them away if the number is negative.
fn Draft.add_rooms(edit self, at: Size, rooms: Int) {
  Proposal { original, replacement, .. } = @proposals[at]
  (arrival, departure) = @nights(original, replacement)
  @passed_on.add(original, arrival, departure, rooms)
  @taken_over.add(replacement, arrival, departure, rooms)
  @proposals[at].rooms += rooms
}

fn Draft.replacements(self, id: LotId) -> List<LotId> {
  positions = @from.get(id) else return []
  positions.filter(at => @proposals[at].rooms > 0).map(at => @proposals[at].replacement)
}

// Returns the positions of the proposals that use a lot's rooms on any of these nights.
fn Draft.takers(self, id: LotId, nights: (Day, Day)) -> List<Size> {
  positions = @to.get(id) else return []
  positions.filter(at => {
    (arrival, departure) = @nights(@proposals[at].original, id)
    @proposals[at].rooms > 0 and arrival < nights.1 and nights.0 < departure
  })
}

// Returns how many of a lot's rooms aren't replaced on any of these nights.
fn Draft.unreplaced(self, id: LotId, nights: (Day, Day)) -> Int {
  @lots[id].rooms - @passed_on.peak(id, nights.0, nights.1)
}

// Returns how many of a lot's rooms stand in for nothing on all of these nights.
fn Draft.unused(self, id: LotId, nights: (Day, Day)) -> Int {
  @lots[id].rooms - @taken_over.peak(id, nights.0, nights.1)
}

fn Draft.lost_rooms(self, id: LotId) -> Int { @unreplaced(id, @nights(id, id)) }

// Links as many rooms as the two lots have free, up to `limit`, and returns how many that is.
fn Draft.link(edit self, original: LotId, replacement: LotId, limit: Int? = none) -> Int {
  nights = @nights(original, replacement)
  free = min(@unreplaced(original, nights), @unused(replacement, nights))
  rooms = min(free, limit else free)
  if rooms == 0 { return 0 }

  known = @to.get(replacement)?.first_where(at => @proposals[at].original == original)
  @add_rooms(known else @propose(original, replacement), rooms)
  rooms
}

// Returns the lots that could have replaced this one, and not as a duplicate, likeliest first.
fn Draft.choices(self, id: LotId) -> List<LotId> {
  likeliest_first(@lots, id, @finder.later_candidates(@lots, id))
}

// Sorts first the lot that a replacement was likeliest made for.
data Fit {
  is_block: Bool,  // A member who rebooks doesn't take a second room from the block.
  is_duplicate: Bool,
  is_other_hotel: Bool,
  added_nights: Int,
}

Fit is Ordered

fn Draft.fit(self, original_id: LotId, replacement_id: LotId) -> Fit {
  original = @lots[original_id].booking
  replacement = @lots[replacement_id].booking
  Fit {
    is_block: original.is_block,
    is_duplicate: not comes_after(replacement, original),
    is_other_hotel: replacement.hotel != original.hotel,
    added_nights: replacement.nights() - shared_nights(original, replacement),
  }
}

// Gives a lot the rooms of a replacement that went to worse fits, other than its own `successors`.
// Returns the lots that lost rooms by that.
fn Draft.take_back(
  edit self,
  id: LotId,
  replacement: LotId,
  successors: Set<LotId>,
) -> List<LotId> {
  worse = @takers(replacement, @nights(id, replacement)).filter(at => {
    rival = @proposals[at].original
    @fit(rival, replacement) > @fit(id, replacement)
      and not successors.has(rival)
      and not @must_last.has(rival)
  })

  if worse.is_empty() { return [] }
  rivals = worse.map(at => @proposals[at])
  for at in worse { @add_rooms(at, -@proposals[at].rooms) }
  _ = @link(id, replacement)

  var displaced = List<LotId>()
  for rival in rivals.sorted_by(rival => @fit(rival.original, replacement)) {
    if @link(rival.original, replacement, rival.rooms) < rival.rooms {
      displaced.push(rival.original)
    }
  }

  displaced
}

// A block can be short of members on some nights, though it has lost no room.
fn Draft.is_short(self, id: LotId) -> Bool {
  lot = @lots[id]
  if not lot.booking.is_block { return @lost_rooms(id) > 0 }
  for night in lot.booking.arrival..lot.booking.departure {
    if @passed_on.on(id, night) < lot.rooms { return true }
  }

  false
}

// Lets each lot that's short take back rooms, and then each that it displaces choose again. This
// ends, because a replacement's room only ever passes to a better fit.
fn Draft.prefer_better_fits(edit self, order: [LotId]) {
  var waiting = copy order
  while not waiting.is_empty() {
    var displaced = Set<LotId>()
    for id in waiting {
      // One that may have been only a duplicate isn't worth another's loss.
      if not @is_short(id) or not @finder.duplicated(@lots, id).is_empty() { continue }
      successors = graph.reachable([id], other => @replacements(other))
      for next in @choices(id) {
        rivals = @take_back(id, next, successors)
        displaced.extend(rivals)
        if not rivals.is_empty() and not @is_short(id) { break }
      }
    }

    waiting = displaced.keys()
    for id in waiting {
      for next in @choices(id) { _ = @link(id, next) }
    }
  }
}

// Returns what to link in place of these links, which the lots chose in this order.
fn settle_contests(lots: [Lot], finder: Finder, order: [LotId], links: [Link]) -> List<Proposal> {
  var draft = Draft(lots, finder, links)
  draft.prefer_better_fits(order)
  draft.proposals
}
