// Counts the rooms in some links, night by night and from one link to the next.
part of matching

// From one night until the day after the last.
data Nights { arrival: Day, departure: Day }

fn Nights.of_both(a: Booking, b: Booking) -> Nights {
  Nights { arrival: max(a.arrival, b.arrival), departure: min(a.departure, b.departure) }
}

fn rooms_on(links: [Link], night: Int) -> Int {
  links.sum(link => if link.covers(night) { link.rooms } else { 0 })
}

// Returns the rooms in these links on the fullest of some nights.
fn most_rooms_on(links: [Link], nights: Nights) -> Int {
  var most = 0
  for night in nights.arrival..nights.departure { most = max(most, rooms_on(links, night)) }

  most
}

// The count only rises on a night when a link begins, so only those are tried.
fn most_rooms_on_any_night(links: [Link]) -> Int {
  Set.of(links.map(link => link.arrival)).map(night => rooms_on(links, night)).max() else 0
}

// A walk goes on to what replaced a lot, or back to what it replaced.
type Direction = onward | back

// Follows a lot's rooms through any number of links, to count those that come to a link of some
// kind. It remembers each lot's count, so one walk has to look for the same kind throughout.
type Walk {
  links: read Map<LotId, List<Link>>,  // by the lot that the walk leaves along them
  direction: Direction,
  avoided: LotId? = none,  // Rooms that come to this lot aren't counted, or followed further.
  counts: Map<LotId, Int> = Map(),
}

// Returns how many of a lot's rooms come to a link that `is_goal` picks, on their fullest night.
fn Walk.rooms_of_lot(edit self, id: LotId, is_goal: fn(Link) -> Bool) -> Int {
  if @counts.get(id) is some(rooms) { return rooms }

  @counts[id] = 0  // A link that comes back here brings no more.
  var arriving = List<Link>()
  links = @links
  for link in links.get(id) else return 0 {
    rooms = @rooms_of_link(link, is_goal)
    if rooms > 0 { arriving.push(Link { ..link, rooms }) }
  }

  @counts[id] = most_rooms_on_any_night(arriving)
  @counts[id]
}

fn Walk.rooms_of_link(edit self, link: Link, is_goal: fn(Link) -> Bool) -> Int {
  next = match @direction {
    :onward => link.replacement
    :back => link.original
  }

  if next == @avoided { return 0 }
  if is_goal(link) { link.rooms } else { min(link.rooms, @rooms_of_lot(next, is_goal)) }
}
