// Draws tangles with check-outs.
import random
import /src/samples { at, day, day_at }
import ./plans { Ending, Plan, When, few, rows_of }
import ./shifting_plans { ShiftingTangle }

// Some of a plan's rooms check out, this long after the start of the year.
pub data Leaver { code: Int, after: Duration, rooms: Int }

// A tangle whose nights are in the same week as its events, so that check-outs can be early.
pub data LeavingTangle { seed: u64 }

pub fn LeavingTangle.plans(self) -> List<Plan> {
  var rng = random.new(@seed)
  ShiftingTangle { seed: @seed, days: 1, window: :at_once }.plans().map(plan => Plan {
    ..plan,
    nights: few(edit rng),
    ending: if rng.chance(0.4) { Ending { ..plan.ending, event: :check_in } } else { plan.ending },
  })
}

pub fn LeavingTangle.leavers(self) -> List<Leaver> {
  var rng = random.new(@seed +% 1), leavers = List<Leaver>()
  for code, plan in @plans() {
    for ending in plan.endings().filter(ending => ending.event is :check_in) {
      var rooms_in: Int = ending.rooms
      while rooms_in > 0 and rng.chance(0.8) {
        after = plan.booked.after + ending.when.after + When.all[rng.below(When.all.size)].after
        rooms = rng.between(1, rooms_in)
        leavers.push(Leaver { code, after, rooms })
        rooms_in -= rooms
      }
    }
  }

  leavers
}

pub fn rows_with(plans: [Plan], leavers: [Leaver], apart: Duration = 0s) -> List<Text> {
  rows_of(plans, apart).map(row => row.replace(",2027-03-", ",2027-01-")) + leavers.map(
    each_one => "{at(each_one.after + apart * each_one.code)},check_out,{each_one.code},,,,,,{each_one.rooms}"
  )
}

pub fn LeavingTangle.rows(self) -> List<Text> { rows_with(@plans(), @leavers()) }

// Returns the rooms that had been given back for a night, by the end of a day.
pub fn LeavingTangle.given_back(self, hotel: Str, night: Int, today: Int) -> Int {
  plans = @plans()
  date = night - day("2027-01-01") + 1
  @leavers().sum(leaver => {
    plan = plans[leaver.code]
    is_given_back = plan.hotel.name == hotel
      and plan.arrival < date < plan.arrival + plan.nights
      and day_at(leaver.after) <= min(night, today)
    if is_given_back { leaver.rooms } else { 0 }
  })
}
