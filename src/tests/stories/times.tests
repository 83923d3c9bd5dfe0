// The times that the stories draw.

// How long a guest waits before her next step.
pub table Pause | length: Duration {
  two_hours     | 2h
  four_hours    | 4h
  one_day       | 24h
  weeks         | 240h
}

// How long after a cancellation its replacement is booked.
pub table Delay | length: Duration {
  same_time     | 0s
  minute_before | -1m
  minute_after  | 1m
  hours_before  | -2h
  hours_after   | 2h
  window_before | -72h
  window_after  | 72h
}

pub type Minute = Int where 0 <= it <= 60

pub const deadline = 24h * 200

// When a guest cancels a booking, once she has made a cheaper one.
pub type Parting = at_once | next_day | weeks_later | at_deadline(Minute)

pub fn Parting.when(self, replaced: Duration) -> Duration {
  match self {
    :at_once => replaced + 5m
    :next_day => replaced + 24h
    :weeks_later => replaced + 500h
    :at_deadline(minute) => deadline + 1m * minute
  }
}

// How long after her first room she books the second.
pub table Lag | length: Duration {
  same_time   | 0s
  minutes     | 5m
  hours       | 2h
}

pub type Days = Int where 0 <= it <= 9

// All but the last of these are within the window.
pub table Spell | length: Duration {
  minutes       | 5m
  hours         | 5h
  window        | 72h
  longer        | 73h
}

pub type DuplicateSpell = Spell where it is not :longer
