// Adds up the whole chain's cancellations, losses and repricing.
import ./bookings { Money, as_booked }
import ./demand
import ./links { Kind, Ledger }
import ./stays { Result, Stay }

pub data Counts {
  bookings: Int = 0,
  canceled_bookings: Int = 0,
  stays: Int = 0,
  canceled_stays: Int = 0,
  no_shows: Int = 0,
}

// What became of a booked room night. Each one has exactly one of these.
pub table Fate | label: Str {
  held         | "Held to the end"
  rebooked     | "Rebooked at the same hotel"
  split        | "Split into group members' rooms"
  duplicate    | "Duplicates"
  moved        | "Moved to another hotel"
  shifted      | "Shifted to other dates"
  dropped      | "Dropped when dates changed"
  fewer_rooms  | "Lost from stays that went ahead"
  no_show      | "Lost to no-shows"
  canceled     | "Lost to true cancellations"
}

table fate_of_link(kind: Kind) -> Fate {
  :rebooked  => :rebooked
  :split     => :split
  :duplicate => :duplicate
  :moved     => :moved
}

table fate_of_loss(result: Result) -> Fate {
  :stayed or :expected => :fewer_rooms
  :no_show             => :no_show
  :canceled            => :canceled
}

pub data Amount { room_nights: Int = 0, value: Money = 0 }

fn Amount.add(edit self, room_nights: Int, each_worth: Money) {
  @room_nights += room_nights
  @value += each_worth * room_nights
}

pub data Totals {
  by_hotel: Map<Text, Counts> = Map(),
  chain: Counts = Counts {},
  booked: Amount = Amount {},
  by_fate: Map<Fate, Amount> = Map(),
  rates_fell: Amount = Amount {},
  rates_rose: Amount = Amount {},
}

pub fn Totals.of_fate(self, fate: Fate) -> Amount { @by_fate.get(fate) else Amount {} }

fn Totals.count(edit self, hotel: Str, change: fn(edit Counts)) {
  change(edit @by_hotel.get_or_insert(hotel, Counts {}))
  change(edit @chain)
}

fn Totals.add_fate(edit self, fate: Fate, room_nights: Int, rate: Money) {
  @by_fate.get_or_insert(fate, Amount {}).add(room_nights, rate)
}

fn Totals.count_stay(edit self, ledger: Ledger, stay: Stay) {
  result = stay.result(ledger.lots)
  @count(stay.hotel(ledger), counts => {
    counts.stays += 1
    if result is :canceled { counts.canceled_stays += 1 }
    if result is :no_show { counts.no_shows += 1 }
  })

  for ids in stay.lots.chunks_by(id => ledger.lots[id].booking.code) {
    is_canceled = ids.all(id => ledger.lots[id].outcome is :canceled(_))
    @count(ledger.lots[ids[0]].booking.hotel, counts => {
      counts.bookings += 1
      if is_canceled { counts.canceled_bookings += 1 }
    })
  }
}

fn Totals.add_room_nights(edit self, ledger: Ledger, all_stays: [Stay]) {
  var replaced = List.filled(ledger.lots.size, 0)
  for link in ledger.links {
    room_nights = link.rooms * (link.departure - link.arrival)
    replaced[link.original] += room_nights
    @add_fate(fate_of_link(ledger.kind(link)), room_nights, ledger.lots[link.original].booking.rate)
  }

  for shift in ledger.shifts {
    before = ledger.lots[shift.original].booking
    room_nights =
      shift.rooms * min(before.nights(), as_booked(ledger.lots, shift.replacement).nights())
    replaced[shift.original] += room_nights
    @add_fate(:shifted, room_nights, before.rate)
  }

  for stay in all_stays {
    loss = fate_of_loss(stay.result(ledger.lots))
    for id in stay.lots {
      lot = ledger.lots[id]
      booked = lot.rooms * lot.booking.nights()
      lost = ledger.lost_rooms(id) * lot.booking.nights()
      rest: Fate = if lot.is_held() { :held } else { :dropped }
      @booked.add(booked, lot.booking.rate)
      @add_fate(loss, lost, lot.booking.rate)
      @add_fate(rest, booked - lost - replaced[id], lot.booking.rate)
    }
  }
}

fn Totals.add_repricing(edit self, ledger: Ledger) {
  for want in demand.wants(ledger) {
    loss = want.repricing_loss(ledger.lots)
    if loss == 0 { continue }
    edit amount = if loss > 0 { @rates_fell } else { @rates_rose }
    amount.room_nights += want.rooms
    amount.value += loss
  }
}

pub fn add_up(ledger: Ledger, all_stays: [Stay]) -> Totals {
  var totals = Totals {}
  for stay in all_stays { totals.count_stay(ledger, stay) }
  totals.add_room_nights(ledger, all_stays)
  totals.add_repricing(ledger)
  totals
}
