// Lots choose their replacements in turn, so one can take a room that another should have had. This
// settles those contests on a draft of the links, since a ledger never takes a link back.
part of matching

// A link in a draft, which may be left with no rooms.
data Proposal { original: LotId, replacement: LotId, rooms: Int = 0 }

type Draft {
  view: read View,
  proposals: List<Proposal> = [],
  from: Map<LotId, List<Size>> = Map(),  // Both of these hold positions in `proposals`.
  to: Map<LotId, List<Size>> = Map(),
  passed_on: Usage = Usage(),
  taken_over: Usage = Usage(),
  set_aside: Set<LotId> = Set(),  // These are duplicates that are giving way, and nobody's choice.
  follows_drops: Bool = false,    // Any price drop is a choice then, and blocks choose again too.
}

fn Draft.new(view: View, links: [Link]) -> Draft {
  var draft = Draft { view }
  for link in links {
    draft.add_rooms(draft.propose(link.original, link.replacement), link.rooms)
  }

  draft
}

// Adds a proposal with no rooms yet, and returns its position.
fn Draft.propose(edit self, original: LotId, replacement: LotId) -> Size {
  at = @proposals.size
  @proposals.push(Proposal { original, replacement })
  @from.get_or_insert(original, []).push(at)
  @to.get_or_insert(replacement, []).push(at)
  at
}

fn Draft.nights(self, original: LotId, replacement: LotId) -> Nights {
  Nights.of_both(@view.lots[original].booking, @view.lots[replacement].booking)
}

// Adds rooms to a proposal, or takes them away if the number is negative.
fn Draft.add_rooms(edit self, at: Size, rooms: Int) {
  Proposal { original, replacement, .. } = @proposals[at]
  Nights { arrival, departure } = @nights(original, replacement)
  @passed_on.add(original, arrival, departure, rooms)
  @taken_over.add(replacement, arrival, departure, rooms)
  @proposals[at].rooms += rooms
}

// Returns a proposal as a link, unless it has no rooms.
fn Draft.as_link(self, proposal: Proposal, handover: Handover = :ordinary) -> Link? {
  Proposal { original, replacement, rooms } = proposal
  Nights { arrival, departure } = @nights(original, replacement)
  Link { original, replacement, rooms: try Rooms.of(rooms), arrival, departure, handover }
}

fn Draft.links(self) -> List<Link> { @proposals.filter_map(proposal => @as_link(proposal)) }

fn Draft.replacements(self, id: LotId) -> List<LotId> {
  positions = @from.get(id) else return []
  positions.filter(at => @proposals[at].rooms > 0).map(at => @proposals[at].replacement)
}

// Returns the positions of the proposals that are duplicates.
fn Draft.duplicates(self) -> List<Size> {
  List.filled_by(@proposals.size, at => Size(at)).filter(at => {
    Proposal { original, replacement, rooms, .. } = @proposals[at]
    rooms > 0 and not comes_after(@view.lots[replacement].booking, @view.lots[original].booking)
  })
}

// Returns the positions of the proposals that use a lot's rooms on any of these nights.
fn Draft.takers(self, id: LotId, nights: Nights) -> List<Size> {
  positions = @to.get(id) else return []
  positions.filter(at => {
    Nights { arrival, departure } = @nights(@proposals[at].original, id)
    @proposals[at].rooms > 0 and arrival < nights.departure and nights.arrival < departure
  })
}

// Returns how many of a lot's rooms aren't replaced on any of these nights.
fn Draft.unreplaced(self, id: LotId, nights: Nights) -> Int {
  @view.lots[id].rooms - @passed_on.peak(id, nights.arrival, nights.departure)
}

// Returns how many of a lot's rooms stand in for nothing on all of these nights.
fn Draft.unused(self, id: LotId, nights: Nights) -> Int {
  @view.lots[id].rooms - @taken_over.peak(id, nights.arrival, nights.departure)
}

fn Draft.lost_rooms(self, id: LotId) -> Int { @unreplaced(id, @nights(id, id)) }

fn Draft.free_rooms(self, original: LotId, replacement: LotId) -> Int {
  nights = @nights(original, replacement)
  min(@unreplaced(original, nights), @unused(replacement, nights))
}

// Links as many rooms as the two lots have free, up to `limit`, and returns how many that is.
fn Draft.link(edit self, original: LotId, replacement: LotId, limit: Int? = none) -> Int {
  free = @free_rooms(original, replacement)
  rooms = min(free, limit else free)
  if rooms == 0 { return 0 }

  known = @to.get(replacement)?.first_where(at => @proposals[at].original == original)
  @add_rooms(known else @propose(original, replacement), rooms)
  rooms
}

// Returns the lots that could have replaced this one, and not as a duplicate, likeliest first.
fn Draft.choices(self, id: LotId) -> List<LotId> {
  var candidates = @view.later_candidates(id)
  if @follows_drops {
    candidates.retain(next => not is_member_of(@view.lots[next].booking, @view.lots[id].booking))
    candidates.append(@view.early_drops(id))
  }

  candidates.retain(next => not @set_aside.has(next))
  @view.likeliest_first(id, candidates)
}

// Sorts first the lot that a replacement was likeliest made for.
data Fit {
  is_block: Bool,  // A member who rebooks doesn't take a second room from the block.
  is_duplicate: Bool,
  is_other_hotel: Bool,
  added_nights: Int,
}

Fit is Ordered

fn Draft.fit(self, original_id: LotId, replacement_id: LotId) -> Fit {
  original = @view.lots[original_id].booking
  replacement = @view.lots[replacement_id].booking
  Fit {
    is_block: original.is_block,
    is_duplicate: not comes_after(replacement, original),
    is_other_hotel: replacement.hotel != original.hotel,
    added_nights: replacement.nights() - shared_nights(original, replacement),
  }
}

// Gives a lot the rooms of a replacement that went to worse fits, other than its own `successors`.
// Returns the lots that lost rooms by that.
fn Draft.take_back(
  edit self,
  id: LotId,
  replacement: LotId,
  successors: Set<LotId>,
) -> List<LotId> {
  worse = @takers(replacement, @nights(id, replacement)).filter(at => {
    rival = @proposals[at].original
    @fit(rival, replacement) > @fit(id, replacement) and not successors.has(rival)
  })

  if worse.is_empty() { return [] }
  rivals = worse.map(at => @proposals[at])
  for at in worse { @add_rooms(at, -@proposals[at].rooms) }
  _ = @link(id, replacement)

  var displaced = List<LotId>()
  for rival in rivals.sorted_by(rival => @fit(rival.original, replacement)) {
    if @link(rival.original, replacement, rival.rooms) < rival.rooms {
      displaced.push(rival.original)
    }
  }

  displaced
}

// A block can be short of members on some nights, though it has lost no room.
fn Draft.is_short(self, id: LotId) -> Bool {
  lot = @view.lots[id]
  if not lot.booking.is_block { return @lost_rooms(id) > 0 }
  for night in lot.booking.arrival..lot.booking.departure {
    if @passed_on.on(id, night) < lot.rooms { return true }
  }

  false
}

// Lets each lot that's short take back rooms, and then each that it displaces choose again. This
// ends, because a replacement's room only ever passes to a better fit.
fn Draft.prefer_better_fits(edit self, order: [LotId]) {
  var waiting = copy order
  while not waiting.is_empty() {
    var displaced = Set<LotId>()
    for id in waiting {
      // One that may have been only a duplicate isn't worth another's loss.
      if not @is_short(id) or not @view.duplicated(id).is_empty() { continue }
      successors = graph.reachable([id], other => @replacements(other))
      for next in @choices(id) {
        rivals = @take_back(id, next, successors)
        displaced.extend(rivals)
        if not rivals.is_empty() and not @is_short(id) { break }
      }
    }

    waiting = displaced.keys()
    for id in waiting {
      for next in @choices(id) { _ = @link(id, next) }
    }
  }
}

// Returns the lots that would do as well as a proposal's replacement, apart from when they were
// booked. A block has none, since it has already taken every member that it could.
fn Draft.alternatives(self, proposal: Proposal) -> List<LotId> {
  Proposal { original, replacement, .. } = proposal
  if @view.lots[original].booking.is_block and not @follows_drops { return [] }
  @choices(original).filter(
    other => @view.lots[other].booking.hotel == @view.lots[replacement].booking.hotel
      and @nights(original, other) == @nights(original, replacement)
  )
}

// Tries to leave `wanted` rooms of a lot unused on some nights, by moving their takers to other
// replacements. Room is made in those in the same way.
fn Draft.make_room(
  edit self,
  id: LotId,
  nights: Nights,
  wanted: Int,
  edit tried: Set<(LotId, Nights)>,
) {
  if @unused(id, nights) >= wanted or not tried.add((id, nights)) { return }
  for at in @takers(id, nights) {
    taker = @proposals[at].original
    taken = @nights(taker, id)
    others = @alternatives(@proposals[at]).filter(other => other != id)
    for other in others.sorted_by(other => @unused(other, taken) == 0) {
      needed = min(wanted - @unused(id, nights), @proposals[at].rooms)
      if needed <= 0 { break }
      if tried.has((other, taken)) { continue }

      @make_room(other, taken, needed, edit tried)
      moved = min(min(needed, @proposals[at].rooms), @unused(other, taken))
      @add_rooms(at, -moved)
      _ = @link(taker, other, moved)
    }

    if @unused(id, nights) >= wanted { return }
  }
}

// Says whether it found a replacement for any of a lot's lost rooms.
fn Draft.find_room(edit self, id: LotId, edit tried: Set<(LotId, Nights)>) -> Bool {
  for next in @choices(id).sorted_by(next => @unused(next, @nights(id, next)) == 0) {
    @make_room(next, @nights(id, next), @lost_rooms(id), edit tried)
    if @link(id, next) > 0 { return true }
  }

  false
}

// Replaces the lost rooms whose replacements went to lots that have another as good.
fn Draft.replace_lost_rooms(edit self, order: [LotId]) {
  // A search that failed would fail again, until one succeeds and changes the links.
  var tried = Set<(LotId, Nights)>()
  for id in order {
    if @view.lots[id].booking.is_block and not @follows_drops { continue }
    while @lost_rooms(id) > 0 and @find_room(id, edit tried) { tried = Set() }
  }
}

// Returns the most of a lot's rooms that it, or what it goes on as, can hold until a moment.
fn Draft.rooms_lasting(self, id: LotId, until: Moment, edit known: Map<LotId, Int>) -> Int {
  if @view.held_until(id) >= until { return @view.lots[id].rooms }
  if known.get(id) is some(rooms) { return rooms }

  var lasting = 0
  for at in @from.get(id) else return 0 {
    Proposal { replacement, rooms, .. } = @proposals[at]
    if comes_after(@view.lots[replacement].booking, @view.lots[id].booking) {
      lasting += min(rooms, @rooms_lasting(replacement, until, edit known))
    }
  }

  known[id] = lasting
  lasting
}

// Says whether a proposal is of a price drop that was given up early. That only counts while what
// replaced it lasts.
fn Draft.is_early_drop(self, proposal: Proposal) -> Bool {
  Proposal { original, replacement, .. } = proposal
  is_price_drop(@view.lots[original], @view.lots[replacement].booking)
    and not @view.outlasts(replacement, original)
    and not is_member_of(@view.lots[replacement].booking, @view.lots[original].booking)
}

// Unlinks the early price drops that no longer last, and says whether there were any.
fn Draft.unlink_lapsed_drops(edit self) -> Bool {
  var has_changed = false
  for at in 0..@proposals.size {
    if not @is_early_drop(@proposals[at]) { continue }
    Proposal { original, replacement, rooms, .. } = @proposals[at]
    var known = Map<LotId, Int>()
    lasting =
      @rooms_lasting(replacement, released_at(@view.lots[original]) - one_sitting, edit known)
    if lasting < rooms {
      @add_rooms(at, lasting - rooms)
      has_changed = true
    }
  }

  has_changed
}

// Says whether a proposal is of an early price drop, any of whose rooms might not last.
fn Draft.may_lapse(self, proposal: Proposal) -> Bool {
  if proposal.rooms == 0 or not @is_early_drop(proposal) { return false }
  until = released_at(@view.lots[proposal.original]) - one_sitting
  graph.first_reachable(
    [proposal.replacement],
    id => @view.held_until(id) < until and @lost_rooms(id) > 0,
    id => if @view.held_until(id) < until { @replacements(id) } else { [] },
  ) is not none
}

// Replaces lost rooms as if every price drop will be carried on, and none is a duplicate. If all of
// a guest's rooms are kept, that's true, and this finds a replacement for each of her bookings.
fn Draft.weigh_all_drops(edit self, order: [LotId]) {
  _ = @unlink(@duplicates())
  @follows_drops = true
  @replace_lost_rooms(order)
  @follows_drops = false

  // Otherwise, it keeps only the early drops that are sure to last.
  positions = List.filled_by(@proposals.size, at => Size(at))
  while not @unlink(positions.filter(at => @may_lapse(@proposals[at]))).is_empty() {}
}

// Replaces these lots' lost rooms, and does so again whenever that undoes another link.
fn Draft.settle(edit self, order: [LotId]) {
  @replace_lost_rooms(order)
  while @unlink_lapsed_drops() or @unlink_false_duplicates() { @replace_lost_rooms(order) }
}

// Returns what to link in place of these links, which the lots chose in this order.
fn settle_contests(
  view: View,
  order: [LotId],
  links: [Link],
  weighs_all_drops: Bool,
) -> List<Link> {
  var draft = Draft(view, links)
  draft.prefer_better_fits(order)
  if weighs_all_drops { draft.weigh_all_drops(order) }
  draft.settle(order)
  if draft.part_occupied_rooms(order) {
    draft.settle(order.filter(id => view.lots[id].outcome is not :left_early(_)))
  }

  forgiven = draft.give_way_to_blocks(order)
  draft.links() + forgiven
}
