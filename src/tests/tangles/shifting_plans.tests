// Draws tangles in which rooms often shift.
import random
import /src/matching { ShiftLimits }
import /src/samples { Few }
import ./plans { Ending, Event, Plan, Role, When, few }

// Shifts are rare among drawn plans too, so these are mostly Ann's short bookings, soon canceled.
pub data ShiftingTangle { seed: u64, days: Few, window: When }

pub fn ShiftingTangle.limits(self) -> ShiftLimits {
  ShiftLimits { days: @days, window: @window.after }
}

fn drawn_ending(edit rng: random.Rng) -> Ending {
  Ending {
    event: if rng.chance(0.8) { :cancel } else { Event.all[rng.below(Event.all.size)] },
    when: When.all[rng.below(When.all.size)],
    rooms: if rng.chance(0.6) { 1 } else { few(edit rng) },
  }
}

pub fn ShiftingTangle.plans(self) -> List<Plan> {
  var rng = random.new(@seed), plans = List<Plan>()
  for _ in 0..rng.between(3, 9) {
    plans.push(Plan {
      guest: if rng.chance(0.9) { :ann } else { :bob },
      hotel: if rng.chance(0.9) { :lis } else { :opo },
      role: if rng.chance(0.6) { :alone } else { Role.all[rng.below(Role.all.size)] },
      arrival: few(edit rng),
      nights: if rng.chance(0.8) { 1 } else { few(edit rng) },
      rate: few(edit rng),
      booked: When.all[rng.below(When.all.size)],
      ending: drawn_ending(edit rng),
      other_ending: if rng.chance(0.2) { drawn_ending(edit rng) } else { none },
      open_rooms: if rng.chance(0.1) { few(edit rng) } else { none },
    })
  }

  plans
}
