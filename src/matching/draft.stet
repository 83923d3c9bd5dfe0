// Links that can still be changed. A ledger never takes a link back, so the passes that have to do
// that work on a draft, and its links then go into a ledger.
part of matching

// A link in a draft, which may be left with no rooms.
data Proposal { original: LotId, replacement: LotId, rooms: Int = 0 }

type Draft {
  view: read View,
  proposals: List<Proposal> = [],
  from: Map<LotId, List<Size>> = Map(),  // Both of these hold positions in `proposals`.
  to: Map<LotId, List<Size>> = Map(),
  passed_on: Usage = Usage(),
  taken_over: Usage = Usage(),
}

fn Draft.new(view: View, links: [Link]) -> Draft {
  var draft = Draft { view }
  for link in links {
    draft.add_rooms(draft.propose(link.original, link.replacement), link.rooms)
  }

  draft
}

// Adds a proposal with no rooms yet, and returns its position.
fn Draft.propose(edit self, original: LotId, replacement: LotId) -> Size {
  at = @proposals.size
  @proposals.push(Proposal { original, replacement })
  @from.get_or_insert(original, []).push(at)
  @to.get_or_insert(replacement, []).push(at)
  at
}

fn Draft.nights(self, original: LotId, replacement: LotId) -> Nights {
  Nights.of_both(@view.lots[original].booking, @view.lots[replacement].booking)
}

// Adds rooms to a proposal, or takes them away if the number is negative.
fn Draft.add_rooms(edit self, at: Size, rooms: Int) {
  Proposal { original, replacement, .. } = @proposals[at]
  Nights { arrival, departure } = @nights(original, replacement)
  @passed_on.add(original, arrival, departure, rooms)
  @taken_over.add(replacement, arrival, departure, rooms)
  @proposals[at].rooms += rooms
}

// Returns a proposal as a link, unless it has no rooms.
fn Draft.as_link(self, proposal: Proposal, handover: Handover = :ordinary) -> Link? {
  Proposal { original, replacement, rooms } = proposal
  Nights { arrival, departure } = @nights(original, replacement)
  Link { original, replacement, rooms: try Rooms.of(rooms), arrival, departure, handover }
}

fn Draft.links(self) -> List<Link> { @proposals.filter_map(proposal => @as_link(proposal)) }

fn Draft.replacements(self, id: LotId) -> List<LotId> {
  positions = @from.get(id) else return []
  positions.filter(at => @proposals[at].rooms > 0).map(at => @proposals[at].replacement)
}

// Returns the positions of the proposals that are duplicates.
fn Draft.duplicates(self) -> List<Size> {
  List.filled_by(@proposals.size, at => Size(at)).filter(at => {
    Proposal { original, replacement, rooms, .. } = @proposals[at]
    rooms > 0 and not comes_after(@view.lots[replacement].booking, @view.lots[original].booking)
  })
}

// Returns the positions of the proposals that use a lot's rooms on any of these nights.
fn Draft.takers(self, id: LotId, nights: Nights) -> List<Size> {
  positions = @to.get(id) else return []
  positions.filter(at => {
    Nights { arrival, departure } = @nights(@proposals[at].original, id)
    @proposals[at].rooms > 0 and arrival < nights.departure and nights.arrival < departure
  })
}

// Returns how many of a lot's rooms aren't replaced on any of these nights.
fn Draft.unreplaced(self, id: LotId, nights: Nights) -> Int {
  @view.lots[id].rooms - @passed_on.peak(id, nights.arrival, nights.departure)
}

// Returns how many of a lot's rooms stand in for nothing on all of these nights.
fn Draft.unused(self, id: LotId, nights: Nights) -> Int {
  @view.lots[id].rooms - @taken_over.peak(id, nights.arrival, nights.departure)
}

fn Draft.lost_rooms(self, id: LotId) -> Int { @unreplaced(id, @nights(id, id)) }

fn Draft.free_rooms(self, original: LotId, replacement: LotId) -> Int {
  nights = @nights(original, replacement)
  min(@unreplaced(original, nights), @unused(replacement, nights))
}

// Links as many rooms as the two lots have free, up to `limit`, and returns how many that is.
fn Draft.link(edit self, original: LotId, replacement: LotId, limit: Int? = none) -> Int {
  free = @free_rooms(original, replacement)
  rooms = min(free, limit else free)
  if rooms == 0 { return 0 }

  known = @to.get(replacement)?.first_where(at => @proposals[at].original == original)
  @add_rooms(known else @propose(original, replacement), rooms)
  rooms
}

// Takes all the rooms out of these proposals, and returns them as they were.
fn Draft.unlink(edit self, positions: [Size]) -> List<Proposal> {
  var unlinked = List<Proposal>()
  for at in positions {
    unlinked.push(@proposals[at])
    @add_rooms(at, -@proposals[at].rooms)
  }

  unlinked
}
