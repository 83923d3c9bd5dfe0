// Lots choose their replacements in turn, so one can take a room that another should have had. This
// settles those contests on a draft of the links. Where a function takes `choices`, that returns
// the replacements that a lot may move to, likeliest first.
part of matching

// Sorts first the lot that a replacement was likeliest made for.
data Fit {
  is_block: Bool,  // A member who rebooks doesn't take a second room from the block.
  is_duplicate: Bool,
  is_other_hotel: Bool,
  added_nights: Int,
}

Fit is Ordered

fn Draft.fit(self, original_id: LotId, replacement_id: LotId) -> Fit {
  original = @view.lots[original_id].booking
  replacement = @view.lots[replacement_id].booking
  Fit {
    is_block: original.is_block,
    is_duplicate: not comes_after(replacement, original),
    is_other_hotel: replacement.hotel != original.hotel,
    added_nights: replacement.nights() - shared_nights(original, replacement),
  }
}

// Gives a lot the rooms of a replacement that went to worse fits, other than its own `successors`.
// Returns the lots that lost rooms by that.
fn Draft.take_back(
  edit self,
  id: LotId,
  replacement: LotId,
  successors: Set<LotId>,
) -> List<LotId> {
  worse = @takers(replacement, @nights(id, replacement)).filter(at => {
    rival = @proposals[at].original
    @fit(rival, replacement) > @fit(id, replacement) and not successors.has(rival)
  })

  if worse.is_empty() { return [] }
  rivals = worse.map(at => @proposals[at])
  for at in worse { @add_rooms(at, -@proposals[at].rooms) }
  _ = @link(id, replacement)

  var displaced = List<LotId>()
  for rival in rivals.sorted_by(rival => @fit(rival.original, replacement)) {
    if @link(rival.original, replacement, rival.rooms) < rival.rooms {
      displaced.push(rival.original)
    }
  }

  displaced
}

// A block can be short of members on some nights, though it has lost no room.
fn Draft.is_short(self, id: LotId) -> Bool {
  lot = @view.lots[id]
  if not lot.booking.is_block { return @lost_rooms(id) > 0 }
  for night in lot.booking.arrival..lot.booking.departure {
    if @passed_on.on(id, night) < lot.rooms { return true }
  }

  false
}

// Lets each lot that's short take back rooms, and then each that it displaces choose again. This
// ends, because a replacement's room only ever passes to a better fit.
fn Draft.prefer_better_fits(edit self, order: [LotId], choices: fn(LotId) -> List<LotId>) {
  var waiting = copy order
  while not waiting.is_empty() {
    var displaced = Set<LotId>()
    for id in waiting {
      // One that may have been only a duplicate isn't worth another's loss.
      if not @is_short(id) or not @view.duplicated(id).is_empty() { continue }
      successors = graph.reachable([id], other => @replacements(other))
      for next in choices(id) {
        rivals = @take_back(id, next, successors)
        displaced.extend(rivals)
        if not rivals.is_empty() and not @is_short(id) { break }
      }
    }

    waiting = displaced.keys()
    for id in waiting {
      for next in choices(id) { _ = @link(id, next) }
    }
  }
}

// Returns the lots that would do as well as a proposal's replacement, apart from when they were
// booked.
fn Draft.alternatives(self, proposal: Proposal, choices: fn(LotId) -> List<LotId>) -> List<LotId> {
  Proposal { original, replacement, .. } = proposal
  choices(original).filter(
    other => @view.lots[other].booking.hotel == @view.lots[replacement].booking.hotel
      and @nights(original, other) == @nights(original, replacement)
  )
}

// Tries to leave `wanted` rooms of a lot unused on some nights, by moving their takers to other
// replacements. Room is made in those in the same way.
fn Draft.make_room(
  edit self,
  id: LotId,
  nights: Nights,
  wanted: Int,
  choices: fn(LotId) -> List<LotId>,
  edit tried: Set<(LotId, Nights)>,
) {
  if @unused(id, nights) >= wanted or not tried.add((id, nights)) { return }
  for at in @takers(id, nights) {
    taker = @proposals[at].original
    taken = @nights(taker, id)
    others = @alternatives(@proposals[at], choices).filter(other => other != id)
    for other in others.sorted_by(other => @unused(other, taken) == 0) {
      needed = min(wanted - @unused(id, nights), @proposals[at].rooms)
      if needed <= 0 { break }
      if tried.has((other, taken)) { continue }

      @make_room(other, taken, needed, choices, edit tried)
      moved = min(min(needed, @proposals[at].rooms), @unused(other, taken))
      @add_rooms(at, -moved)
      _ = @link(taker, other, moved)
    }

    if @unused(id, nights) >= wanted { return }
  }
}

// Says whether it found a replacement for any of a lot's lost rooms.
fn Draft.find_room(
  edit self,
  id: LotId,
  choices: fn(LotId) -> List<LotId>,
  edit tried: Set<(LotId, Nights)>,
) -> Bool {
  for next in choices(id).sorted_by(next => @unused(next, @nights(id, next)) == 0) {
    @make_room(next, @nights(id, next), @lost_rooms(id), choices, edit tried)
    if @link(id, next) > 0 { return true }
  }

  false
}

// Replaces the lost rooms whose replacements went to lots that have another as good.
fn Draft.replace_lost_rooms(edit self, order: [LotId], choices: fn(LotId) -> List<LotId>) {
  // A search that failed would fail again, until one succeeds and changes the links.
  var tried = Set<(LotId, Nights)>()
  for id in order {
    while @lost_rooms(id) > 0 and @find_room(id, choices, edit tried) { tried = Set() }
  }
}

// A block has no second choice, since it has already taken every member that it could.
fn View.second_choices(self, id: LotId) -> List<LotId> {
  if @lots[id].booking.is_block { [] } else { @choices(id) }
}

// Replaces these lots' lost rooms, and does so again whenever that undoes another link.
fn Draft.settle(edit self, order: [LotId]) {
  view = @view
  loop {
    @replace_lost_rooms(order, id => view.second_choices(id))
    if not @unlink_lapsed_drops() and not @unlink_false_duplicates() { return }
  }
}
