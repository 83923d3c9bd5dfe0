// Follows each wanted room, night by night, through the bookings that held it.
import graph
import ./bookings { Booking, Day, Lot, Money, Rate, Rooms, Stamp }
import ./links { Ledger, Link, LotId }

// Rooms that were wanted for one night at one hotel, from their first booking to their last.
pub data Want {
  last_lot: LotId,
  night: Day,
  rooms: Rooms,
  first_rate: Rate,
  since: Day,
  until: Day?,  // This is none if they're held to the end.
}

// Returns how much less the rooms finally earn than at their first rate, which is negative if the
// rate went up. Rooms that were given up would have earned nothing at either rate.
pub fn Want.repricing_loss(self, lots: [Lot]) -> Money {
  if @until is none { (@first_rate - lots[@last_lot].booking.rate) * @rooms } else { 0 }
}

// Some of a lot's rooms on one night, with the booking in which they were first wanted.
data Strand { rooms: Rooms, origin: Frozen<Booking> }

// Returns all of a lot's rooms on one night, with the longest wanted last.
fn strands_of(lot: Lot, take inherited: List<Strand>) -> List<Strand> {
  // A duplicate is younger than the booking that it's linked to, and so isn't its origin.
  inherited.retain(strand => strand.origin.booked.moment <= lot.booking.booked.moment)
  own = Size(lot.rooms - inherited.sum(strand => strand.rooms))
  if own > 0 {
    inherited.insert(0, Strand { rooms: own, origin: lot.booking })
  }

  inherited.sort_by(strand => -strand.origin.booked.moment.micros())
  inherited
}

// Removes this many rooms from the end of the strands, and returns them.
fn take_rooms(edit strands: List<Strand>, rooms: Rooms) -> List<Strand> {
  var taken = List<Strand>(), needed: Int = rooms
  while needed > 0 {
    strand = strands.pop() else panic("a lot passes on no more rooms than it has")
    if strand.rooms > needed {
      strands.push(Strand { ..strand, rooms: strand.rooms - needed })
    }

    taken.push(Strand { ..strand, rooms: min(strand.rooms, needed) })
    needed -= strand.rooms
  }

  taken
}

fn take_newest(edit strands: List<Strand>, rooms: Rooms) -> List<Strand> {
  strands.reverse()
  taken = take_rooms(edit strands, rooms)
  strands.reverse()
  taken
}

fn Strand.ended(self, last_lot: LotId, night: Day, end: Stamp?) -> Want {
  since = @origin.booked.day
  until = end.map(stamp => @origin.end_day(stamp))
  Want { last_lot, night, rooms: @rooms, first_rate: @origin.rate, since, until }
}

// Orders some lots so that each comes after those whose rooms it takes over on a night. Where a
// lot's spare rooms are duplicates of a booking that it replaced, that circle begins at its first
// booking.
fn untangled(ledger: Ledger, ids: [LotId], night: Day) -> List<LotId> {
  covering = Set.of(ids.filter(id => ledger.lots[id].booking.covers(night)))
  var edges = List<(LotId, LotId)>(), order = List<LotId>()
  for id in covering {
    for next in ledger.replacements(id) {
      if covering.has(next) and ledger.lots[next].booking.hotel == ledger.lots[id].booking.hotel {
        edges.push((next, id))
      }
    }
  }

  for component in graph.strongly_connected_components(covering.keys(), edges) {
    circle = component.sorted()
    order.push(circle[0])
    order.append(untangled(ledger, circle[1..], night))
  }

  order
}

// Numbers the lots so that each comes after those that it replaced. A circle's lots share a number.
fn flow_labels(ledger: Ledger) -> List<u32> {
  edges = ledger.links.map(link => (Int(link.replacement), Int(link.original)))
  replaced = graph.Graph.from_edges(ledger.lots.size, edges) else panic("links join lots")
  replaced.strongly_connected_components().labels
}

// Visits each night of each lot, after the same night of the lots that it replaced.
fn in_flow_order(ledger: Ledger, visit: fn(LotId, Day)) {
  lots = ledger.lots
  labels = flow_labels(ledger)
  var ids = List.filled_by(labels.size, id => LotId(id))
  ids.sort_by_int(id => labels[id])
  for circle in ids.chunks_by(id => labels[id]) {
    if circle is [id] {
      for night in lots[id].booking.arrival..lots[id].booking.departure { visit(id, night) }
      continue
    }

    arrival = circle.map(id => lots[id].booking.arrival).min() else panic("a circle has lots")
    departure = circle.map(id => lots[id].booking.departure).max() else panic("a circle has lots")
    for night in arrival..departure {
      for id in untangled(ledger, circle, night) { visit(id, night) }
    }
  }
}

pub fn wants(ledger: Ledger) -> List<Want> {
  lots = ledger.lots
  links_from = ledger.links.group_by(link => link.original)
  no_links = List<Link>()
  var inherited = Map<(LotId, Day), List<Strand>>(), found = List<Want>()
  var last_night_done = List.filled(lots.size, Int.min_value())
  in_flow_order(ledger, (id, night) => {
    lot = lots[id]
    last_night_done[id] = night
    var strands = strands_of(lot, inherited.swap_remove((id, night)) else [])
    for link in links_from.get(id) else no_links {
      if not link.covers(night) { continue }
      replacement = lots[link.replacement].booking
      is_move = replacement.hotel != lot.booking.hotel

      // A link that goes back holds duplicates of a room whose demand has been counted already.
      goes_back = not is_move and last_night_done[link.replacement] >= night
      passed = if goes_back or link.handover.is_spare {
        take_newest(edit strands, link.rooms)
      } else {
        take_rooms(edit strands, link.rooms)
      }

      if is_move {
        // The other hotel's demand begins with its own booking, so this one's ends there.
        for strand in passed { found.push(strand.ended(id, night, replacement.booked)) }
      } else if not goes_back and not link.handover.is_forgiven {
        inherited.get_or_insert((link.replacement, night), []).append(passed)
      }
    }

    for strand in strands { found.push(strand.ended(id, night, lot.released())) }
  })

  found
}
