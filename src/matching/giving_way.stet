// Blocks choose last, so a member's duplicate can take her room first. It gives that room up to her
// group's block, and is then forgiven.
part of matching

// Returns the positions of the proposals that are duplicates of members of these groups.
fn Draft.members_duplicates(self, groups: Set<Text>) -> List<Size> {
  @duplicates().filter(at => {
    kept = @view.lots[@proposals[at].replacement].booking
    not kept.is_block and kept.group is some(group) and groups.has(group)
  })
}

// Some duplicates that are giving way. `ids` has their lots, and those of the duplicates that were
// rebooked as them.
data Yielding { duplicates: List<Proposal> = [], ids: Set<LotId> = Set() }

// Unlinks the rooms of these duplicates that stand in for no real booking, and returns them.
fn Draft.unlink_spare_rooms(edit self, positions: [Size]) -> Yielding {
  links_to = @view.links_behind(@links())
  var yielding = Yielding {}
  for at in positions {
    Proposal { original, replacement, rooms, .. } = @proposals[at]
    var back = Walk { links: links_to, direction: :back }
    spare = rooms - @view.real_rooms(original, replacement, edit back)
    if spare <= 0 { continue }

    @add_rooms(at, -spare)
    yielding.ids.extend(back.counts.keys())
    yielding.duplicates.push(Proposal { original, replacement, rooms: spare })
  }

  yielding
}

fn View.choices_except(self, id: LotId, others: Set<LotId>) -> List<LotId> {
  @likeliest_first(id, @later_candidates(id).filter(next => not others.has(next)))
}

// Lets these blocks choose again, from the likeliest of the freed members on. None may take a
// duplicate that's giving way for a member.
fn Draft.choose_again(edit self, blocks: [LotId], freed: Set<LotId>, duplicates: Set<LotId>) {
  for block in blocks {
    linked = @from.get(block) else continue
    ranked = @view.likeliest_first(block, @view.candidates(block))
    first_freed = ranked.find_where(id => freed.has(id)) else continue
    less_likely = Set.of(ranked[first_freed + 1..]).difference(duplicates)
    _ = @unlink(linked.filter(at => less_likely.has(@proposals[at].replacement)))
  }

  view = @view
  for block in blocks {
    for next in view.choices_except(block, duplicates) { _ = @link(block, next) }
  }

  @prefer_better_fits(blocks, id => view.choices_except(id, duplicates))
}

// Gives released blocks the rooms that their members' duplicates took. Returns the duplicates that
// lost their rooms by that, which have to be linked after all the draft's proposals.
fn Draft.give_way_to_blocks(edit self, order: [LotId]) -> List<Link> {
  blocks = order.filter(id => @view.lots[id].booking.is_block)
  positions = @members_duplicates(Set.of(blocks.filter_map(id => @view.lots[id].booking.group)))
  if positions.is_empty() { return [] }

  // A duplicate that has the group's code may have been taken for a member of its own.
  mistaken = @unlink(positions.flat_map(at => {
    id = @proposals[at].original
    @takers(id, @nights(id, id))
      .filter(taker => @view.lots[@proposals[taker].original].booking.is_block)
  }))

  Yielding { duplicates, ids } = @unlink_spare_rooms(positions)
  freed = Set.of(duplicates.map(duplicate => duplicate.replacement))
  groups = Set.of(freed.filter_map(id => @view.lots[id].booking.group))
  @choose_again(
    blocks.filter(id => @view.lots[id].booking.group is some(group) and groups.has(group)),
    freed,
    ids,
  )

  var forgiven = List<Proposal>(), forgiven_rooms = Map<LotId, Int>()
  for Proposal { original, replacement, rooms, .. } in duplicates {
    if @unused(replacement, @nights(original, replacement)) >= rooms {
      _ = @link(original, replacement, rooms)
    } else {
      forgiven.push(Proposal { original, replacement, rooms })
      forgiven_rooms.get_or_insert(original, 0) += rooms
    }
  }

  // A block keeps only those of a duplicate's rooms that haven't given way.
  for Proposal { original, replacement, rooms, .. } in mistaken {
    free = @unused(replacement, @nights(original, replacement))
    left = min(rooms, free - (forgiven_rooms.get(replacement) else 0))
    if left > 0 { _ = @link(original, replacement, left) }
  }

  forgiven.filter_map(duplicate => @as_link(duplicate, :forgiven_spare))
}
