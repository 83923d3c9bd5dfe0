// Events that several files of examples begin with.
import ../reports { links_in }

pub const march = "LIS,2027-03-01,2027-03-04"
pub const five_nights = "LIS,2027-03-01,2027-03-06"
pub const booked_a = "2027-01-01 09:00,book,A,ann,{march},100"

// Returns the links when A is canceled at noon on February 1, beside one other booking.
pub fn links_beside(other: Str) -> Text {
  links_in("{booked_a}\n2027-02-01 12:00,cancel,A\n{other}")
}

pub const a_at_deadline = "{booked_a}\n2027-02-25 11:00,cancel,A"

pub const first_week = "ann,LIS,2027-03-01,2027-03-04,100"
pub const second_week = "ann,LIS,2027-03-08,2027-03-11,100"

// With --shift, Ann's trip gets shorter, one of Bob's two rooms gets longer, and Cy's is lost.
pub const shorter_and_longer = """
  2027-01-05 10:00,book,A1,ann,LIS,2027-03-01,2027-03-04,120
  2027-01-20 10:00,cancel,A1
  2027-01-20 10:05,book,A2,ann,LIS,2027-03-05,2027-03-06,110
  2027-01-06 10:00,book,B1,bob,LIS,2027-03-01,2027-03-02,100,2
  2027-01-21 10:00,cancel,B1
  2027-01-21 10:05,book,B2,bob,LIS,2027-03-04,2027-03-06,90
  2027-01-07 10:00,book,C1,cy,LIS,2027-03-02,2027-03-03,80
  2027-01-22 10:00,cancel,C1
  """
