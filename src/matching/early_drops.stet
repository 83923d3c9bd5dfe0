// An early drop is a price drop that was given up before the first booking. It replaces that only
// if what it went on as lasts, so a change to a draft's other links can undo it or make it
// possible.
part of matching

// Returns the most of a lot's rooms that it, or what it goes on as, can hold until a moment.
fn Draft.rooms_lasting(self, id: LotId, until: Moment, edit known: Map<LotId, Int>) -> Int {
  if @view.held_until(id) >= until { return @view.lots[id].rooms }
  if known.get(id) is some(rooms) { return rooms }

  var lasting = 0
  for at in @from.get(id) else return 0 {
    Proposal { replacement, rooms, .. } = @proposals[at]
    if comes_after(@view.lots[replacement].booking, @view.lots[id].booking) {
      lasting += min(rooms, @rooms_lasting(replacement, until, edit known))
    }
  }

  known[id] = lasting
  lasting
}

// Says whether a proposal is of a price drop that was given up early. That only counts while what
// replaced it lasts.
fn Draft.is_early_drop(self, proposal: Proposal) -> Bool {
  Proposal { original, replacement, .. } = proposal
  is_price_drop(@view.lots[original], @view.lots[replacement].booking)
    and not @view.outlasts(replacement, original)
    and not is_member_of(@view.lots[replacement].booking, @view.lots[original].booking)
}

// Unlinks the early price drops that no longer last, and says whether there were any.
fn Draft.unlink_lapsed_drops(edit self) -> Bool {
  var has_changed = false
  for at in 0..@proposals.size {
    if not @is_early_drop(@proposals[at]) { continue }
    Proposal { original, replacement, rooms, .. } = @proposals[at]
    var known = Map<LotId, Int>()
    lasting =
      @rooms_lasting(replacement, released_at(@view.lots[original]) - one_sitting, edit known)
    if lasting < rooms {
      @add_rooms(at, lasting - rooms)
      has_changed = true
    }
  }

  has_changed
}

// Says whether a proposal is of an early price drop, any of whose rooms might not last.
fn Draft.may_lapse(self, proposal: Proposal) -> Bool {
  if proposal.rooms == 0 or not @is_early_drop(proposal) { return false }
  until = released_at(@view.lots[proposal.original]) - one_sitting
  graph.first_reachable(
    [proposal.replacement],
    id => @view.held_until(id) < until and @lost_rooms(id) > 0,
    id => if @view.held_until(id) < until { @replacements(id) } else { [] },
  ) is not none
}

// Like `choices`, but with every price drop, and without a block's members.
fn View.choices_with_early_drops(self, id: LotId) -> List<LotId> {
  own = @later_candidates(id)
    .filter(next => not is_member_of(@lots[next].booking, @lots[id].booking))
  @likeliest_first(id, own + @early_drops(id))
}

// Replaces lost rooms as if every price drop will be carried on, and none is a duplicate. If all of
// a guest's rooms are kept, that's true, and this finds a replacement for each of her bookings.
fn Draft.weigh_all_drops(edit self, order: [LotId]) {
  _ = @unlink(@duplicates())
  view = @view
  @replace_lost_rooms(order, id => view.choices_with_early_drops(id))

  // Otherwise, it keeps only the early drops that are sure to last.
  positions = List.filled_by(@proposals.size, at => Size(at))
  while not @unlink(positions.filter(at => @may_lapse(@proposals[at]))).is_empty() {}
}
