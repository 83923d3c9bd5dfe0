// A slow model of demand, which takes the links as given and follows one room at a time.
import graph
import /src/bookings { Booking }
import /src/links { Ledger, Link }

fn is_move(ledger: Ledger, link: Link) -> Bool {
  ledger.lots[link.original].booking.hotel != ledger.lots[link.replacement].booking.hotel
}

// Says whether a link leads back to the first booking of a circle. Those are a lot's spare rooms,
// which are duplicates of a booking that it replaced.
fn goes_back(ledger: Ledger, link: Link, night: Int) -> Bool {
  if link.replacement > link.original or is_move(ledger, link) { return false }
  onward = ledger.links.filter(
    next => next.covers(night) and not is_move(ledger, next) and next.replacement > link.replacement
  )
  graph
    .reachable(
      [link.replacement],
      id => onward.filter(next => next.original == id).map(next => next.replacement),
    )
    .has(link.original)
}

// One of a lot's rooms on one night. `left_by` is a position among the ledger's links.
data Room { first: Booking, left_by: Int? }

fn rooms_of(ledger: Ledger, id: Int, night: Int, edit known: Map<Int, List<Room>>) -> List<Room> {
  if known.get(id) is some(rooms) { return rooms }
  lot = ledger.lots[id]
  var firsts = List<Booking>(), onward = List<Int?>(), back = List<Int?>()
  for number, link in ledger.links {
    if not link.arrival <= night < link.departure { continue }
    if link.original == id {
      edit exits = if link.handover.is_spare or goes_back(ledger, link, night) {
        back
      } else {
        onward
      }

      exits.grow_by(link.rooms, number)
    }

    if link.replacement != id or is_move(ledger, link) or goes_back(ledger, link, night) {
      continue
    }

    // A duplicate of a room in use is neither repriced nor wanted.
    if link.handover.is_forgiven { continue }

    for room in rooms_of(ledger, link.original, night, edit known) {
      if room.left_by == number and room.first.booked.moment <= lot.booking.booked.moment {
        firsts.push(room.first)
      }
    }
  }

  // The longest wanted rooms leave by the first links, and only the newest go back or are spare.
  firsts.grow_to(lot.rooms, lot.booking.value)
  firsts.sort_by(first => first.booked.moment)
  onward.grow_to(lot.rooms - back.size, none)
  onward.append(back.reversed())
  known[id] = List.filled_by(lot.rooms, room => Room { first: firsts[room], left_by: onward[room] })
  known[id]
}

// A room that's wanted from one day until another, or to the end, and the cents that it lost.
pub data Wish { since: Int, until: Int?, repricing: Int }

pub fn wishes(ledger: Ledger, hotel: Str, night: Int) -> List<Wish> {
  var found = List<Wish>(), known = Map<Int, List<Room>>()
  for id, lot in ledger.lots {
    booking = lot.booking
    if booking.hotel != hotel or not booking.arrival <= night < booking.departure { continue }
    for room in rooms_of(ledger, id, night, edit known) {
      until: Int? = match (room.left_by.map(number => ledger.links[number]), lot.outcome) {
        (some(link), _) if is_move(ledger, link) => ledger.lots[link.replacement].booking.booked.day
        (some(_), _) => continue
        (none, :canceled(stamp) | :no_show(stamp) | :left_early(stamp)) => stamp.day
        (none, :open | :occupied(_)) => none
      }

      repricing = if until is none { room.first.rate.units - booking.rate.units } else { 0 }
      found.push(Wish { since: room.first.booked.day, until, repricing })
    }
  }

  found
}
