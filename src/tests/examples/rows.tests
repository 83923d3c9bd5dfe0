// Events that several files of examples begin with.
import ../reports { links_in }

pub const march = "LIS,2027-03-01,2027-03-04"
pub const booked_a = "2027-01-01 09:00,book,A,ann,{march},100"

// Returns the links when A is canceled at noon on February 1, beside one other booking.
pub fn links_beside(other: Str) -> Text {
  links_in("{booked_a}\n2027-02-01 12:00,cancel,A\n{other}")
}

pub const a_at_deadline = "{booked_a}\n2027-02-25 11:00,cancel,A"

pub const first_week = "ann,LIS,2027-03-01,2027-03-04,100"
pub const second_week = "ann,LIS,2027-03-08,2027-03-11,100"
