// Examples of groups' blocks, their members and the members' duplicates.
import server/scenarios
import /src/main { report_of }
import ../reports { links_in }
import ./rows { links_beside, march }

const block_of_three = "2027-01-01,block,G,choir,{march},90,3,CHOIR"

fn member(date: Str, code: Str) -> Text { "{date},book,{code},guest-{code},{march},90,1,CHOIR" }

test "a block is followed into its members' rooms, whenever they book" {
  expect links_in("""
    {block_of_three}
    {member("2027-01-10", "M")}
    2027-02-01,cancel,G
    {member("2027-02-20", "N")}
    2027-02-01,book,X,xia,{march},90
    2027-02-01,book,Y,yan,{march},90,1,BAND
    """)
    == "G>M G>N"
}

test "a block that's released a room at a time is followed too" {
  expect links_in("""
    {block_of_three}
    2027-01-10,cancel,G,,,,,,1
    {member("2027-01-10", "M")}
    2027-01-20,cancel,G,,,,,,1
    {member("2027-01-20", "N")}
    """)
    == "G>M G>N"
}

test "a block has no more rooms to give than it held, and gives them to those who stayed on" {
  expect links_in("""
    {block_of_three}
    {member("2027-01-10", "M")}
    {member("2027-01-11", "N")}
    {member("2027-01-12", "O")}
    {member("2027-01-13", "P")}
    2027-01-20,cancel,P
    2027-02-01,cancel,G
    """)
    == "G>M G>N G>O"
}

test "a group's other block doesn't take the members who fit this one better" {
  other = each("OPO,2027-03-01,2027-03-04", "LIS,2027-03-03,2027-03-06")
  expect links_in("""
    {block_of_three}
    2027-01-01,block,H,choir,{other},90,3,CHOIR
    {member("2027-01-10", "M")}
    {member("2027-01-10", "N")}
    2027-02-01,cancel,G
    2027-02-02,cancel,H
    """)
    == "G>M G>N"
}

test "a block that gives back another hotel's member takes back its own" {
  expect links_in("""
    2027-01-01,block,G,choir,{march},90,1,CHOIR
    2027-01-01,block,H,choir,OPO,2027-03-01,2027-03-04,90,1,CHOIR
    2027-01-01,block,I,choir,FAO,2027-03-01,2027-03-04,90,1,CHOIR
    {member("2027-01-10", "M")}
    2027-01-11,book,N,ned,OPO,2027-03-01,2027-03-04,90,1,CHOIR
    2027-02-01,cancel,G
    2027-02-02,cancel,H
    2027-02-03,cancel,I
    """)
    == "G>M H>N"
}

test "members don't replace each other, and one who rebooks takes one room from the block" {
  expect links_in("""
    {block_of_three}
    {member("2027-01-10", "M")}
    {member("2027-01-10", "N")}
    2027-01-20,cancel,M
    2027-01-20,cancel,N
    2027-01-20,book,M2,guest-M,{march},70,1,CHOIR
    {member("2027-01-20", "O")}
    2027-02-01,cancel,G
    """)
    == "G>M G>N G>O M>M2"
}

test "a block that's booked again passes on the rooms that were left" {
  expect links_in("""
    {block_of_three}
    {member("2027-01-10", "M")}
    2027-01-20,cancel,G
    2027-01-20,block,H,choir,{march},80,2,CHOIR
    {member("2027-01-21", "N")}
    {member("2027-02-20", "O")}
    2027-01-22,cancel,H
    """)
    == "G>H*2 G>M H>N H>O"
}

test "a block that's booked again takes a member with it, and doesn't leave her to the old one" {
  expect links_in("""
    {block_of_three}
    2027-01-20,cancel,G
    2027-01-18,block,H,choir,{march},90,3,CHOIR
    {member("2027-01-20", "M")}
    2027-02-01,cancel,H
    """)
    == "G>H*3 H>M"
  expect links_in("""
    {block_of_three}
    2027-01-20,cancel,G
    2027-01-18,block,H,choir,{march},90,3,CHOIR
    {member("2027-01-20", "M")}
    """)
    == "G>H*3"
}

test "a block's price drop lasts through a member who booked before it" {
  expect links_in("""
    {block_of_three}
    {member("2027-01-05", "M")}
    2027-01-10,block,H,choir,{march},80,3,CHOIR
    2027-01-20,cancel,H
    2027-02-25,cancel,G
    """)
    == "G>H H>M"
}

test "a block follows the price down into its members' rooms" {
  expect links_in("""
    {block_of_three}
    2027-01-10,block,H,choir,{march},80,3,CHOIR
    {member("2027-01-15", "M")}
    {member("2027-01-15", "N")}
    2027-01-20,cancel,H
    2027-01-22,cancel,N
    2027-02-25,cancel,G
    """)
    == "G>H H>M H>N"
}

test "a member's cheaper room isn't a price drop of the block" {
  expect links_in("""
    2027-01-01,block,G,ann,{march},90,1,CHOIR
    2027-01-10,book,M,mia,{march},80,1,CHOIR
    2027-01-11,cancel,M
    2027-01-11,book,M2,mia,{march},70,1,CHOIR
    {member("2027-01-20", "N")}
    2027-02-01,cancel,G
    2027-01-01,book,A,ann,OPO,2027-05-01,2027-05-02,100
    2027-01-10,book,B,ann,OPO,2027-05-01,2027-05-02,90
    2027-02-01,cancel,A
    2027-02-01,cancel,B
    """)
    == "A>B G>N M>M2"
}

test "a block doesn't hide its organizer's own cancellation" {
  expect links_beside("2027-02-01,block,G,ann,{march},90,3,CHOIR") == ""
  expect links_beside("""
    2027-01-10,block,G,ann,{march},90,1,CHOIR
    {each("2027-01-20", "2027-02-01 11:30")},cancel,G
    {member("2027-01-20", "M")}
    """)
    == "G>M"
}

// Mia books M, and then X for the same nights, which she cancels four minutes later.
fn member_with_duplicate(group: Str = "", rooms: Int = 1) -> Text {
  """
    2027-01-20 10:00,book,M,mia,{march},90,{rooms},CHOIR
    2027-01-20 10:01,book,X,mia,{march},90,{rooms},{group}
    2027-01-20 10:05,cancel,X
    """
}

test "a member's duplicate gives way to her block, with the group's code or without" {
  expect links_in("""
    2027-01-01,block,G,choir,{march},90,{each(1, 3)},CHOIR
    {member_with_duplicate(each("", "CHOIR"))}
    {each("2027-01-10", "2027-01-20 10:02", "2027-02-01")},cancel,G
    """)
    == "G>M X>M"
}

test "a duplicate that gives one of its rooms to a block is still one link" {
  expect links_in("""
    2027-01-01,block,G,choir,{march},90,1,CHOIR
    {member_with_duplicate(rooms: 2)}
    2027-02-01,cancel,G
    """)
    == "G>M X>M*2"
}

test "a duplicate that gives way isn't taken for a rebooking instead" {
  expect links_in("""
    {block_of_three}
    {member_with_duplicate()}
    2027-01-22,book,Y,mia,{march},90
    2027-02-01,cancel,G
    """)
    == "G>M X>M"
}

test "a duplicate gives way though it was rebooked as another" {
  expect links_in("""
    {block_of_three}
    {member_with_duplicate()}
    2027-01-20 10:06,book,Y,mia,{march},90
    2027-01-20 10:10,cancel,Y
    2027-02-01,cancel,G
    """)
    == "G>M X>Y Y>M"
}

test "a block prefers a member with a duplicate to one who canceled" {
  expect links_in("""
    2027-01-01,block,G,choir,{march},90,1,CHOIR
    {member_with_duplicate()}
    {member("2027-01-10", "N")}
    2027-01-15,cancel,N
    2027-02-01,cancel,G
    """)
    == "G>M X>M"
}

test "a block prefers a member with a duplicate to a block at another hotel" {
  expect links_in("""
    2027-01-31,block,G,choir,{march},90,1,CHOIR
    {member_with_duplicate()}
    2027-02-01,cancel,G
    {each("2027-01-30", "2027-02-01")},block,H,choir,OPO,2027-03-01,2027-03-04,90,1,CHOIR
    """)
    == "G>M X>M"
}

test "a duplicate gives way to the block at its member's hotel" {
  expect links_in("""
    {block_of_three}
    2027-01-01,block,H,choir,OPO,2027-03-01,2027-03-04,90,3,CHOIR
    {member_with_duplicate()}
    2027-02-01,cancel,G
    {each("2027-01-31", "2027-02-02")},cancel,H
    """)
    == "G>M X>M"
}

test "a duplicate that stands in for the member's own booking doesn't give way" {
  expect links_in("""
    {block_of_three}
    2027-01-05,book,A,mia,{march},90
    2027-01-20 10:02,cancel,A
    {member_with_duplicate()}
    2027-02-01,cancel,G
    """)
    == "A>X X>M"
}

test "a block that has none of the member's nights doesn't end as her duplicate" {
  expect links_in("""
    2027-01-01,block,G,choir,LIS,2027-03-04,2027-03-06,90,1,CHOIR
    2027-01-20 10:00,book,M,mia,{march},90,1,CHOIR
    2027-01-20 10:01,book,X,mia,LIS,2027-03-03,2027-03-06,90,1,CHOIR
    2027-01-20 10:05,cancel,X
    2027-02-01,cancel,G
    """)
    == "G>X"
}

test "a block doesn't take the room that a guest swapped her own booking for" with scenarios {
  rows = """
    2027-01-02 09:00,block,K,org,{march},80,2,G
    2027-01-05 10:00,book,A,ann,LIS,2027-03-01,2027-03-03,120
    2027-01-20 10:00,book,M1,ann,{march},80,,G
    2027-01-20 10:05,cancel,A
    2027-01-21 10:00,book,M2,bob,{march},80,,G
    2027-02-01 10:00,cancel,K
    """
  expect report_of("stays --csv", rows) == """
    stay,guest,hotel,arrival,departure,result,bookings,held_nights,lost_nights,lost_revenue,repricing_loss
    K,org,LIS,2027-03-01,2027-03-04,expected,2,3,3,240.00,0.00
    A,ann,LIS,2027-03-01,2027-03-04,expected,2,3,0,0.00,80.00
    """
}

test "a member's duplicate gives way to the released block" with scenarios {
  rows = """
    2027-01-02 09:00,block,K,org,{march},80,2,G
    2027-01-20 10:00,book,M1,ann,{march},80,1,G
    2027-01-20 10:01,book,X,ann,{march},80
    2027-01-20 10:05,cancel,X
    2027-01-20 10:00,book,M2,bob,{march},80,1,G
    2027-02-01 10:00,cancel,K
    """
  expect report_of("bookings --csv", rows) == """
    stay,booking,guest,hotel,arrival,departure,status,verdict,replaced_by,rooms,rate
    K,K,org,LIS,2027-03-01,2027-03-04,canceled,split,M1,1,80.00
    K,K,org,LIS,2027-03-01,2027-03-04,canceled,split,M2,1,80.00
    K,M1,ann,LIS,2027-03-01,2027-03-04,open,held,,1,80.00
    K,M2,bob,LIS,2027-03-01,2027-03-04,open,held,,1,80.00
    K,X,ann,LIS,2027-03-01,2027-03-04,canceled,duplicate,M1,1,80.00
    """
}

test "a block's rooms stay wanted when only one of a booking's two rooms gives way" with scenarios {
  rows = """
    2027-01-02 09:00,block,K,org,{march},80,3,G
    2027-01-20 10:00,book,M,ann,{march},80,1,G
    2027-01-20 10:01,book,X,ann,{march},80,2,G
    2027-01-20 10:05,cancel,X
    2027-02-01 10:00,cancel,K
    """
  expect report_of("pace --night 2027-03-01 --csv", rows) == """
    hotel,night,date,days_before,added,removed,on_books,wanted
    LIS,2027-03-01,2027-01-02,58,3,0,3,3
    LIS,2027-03-01,2027-01-20,40,3,2,4,2
    LIS,2027-03-01,2027-02-01,28,0,3,1,1
    """
}

test "a member with other nights takes a room from her own hotel's block" with scenarios {
  rows = """
    2027-01-02 09:00,block,K1,org,{march},80,1,G
    2027-01-02 09:00,block,K2,org,OPO,2027-03-01,2027-03-04,80,1,G
    2027-01-20 10:00,book,M1,ann,LIS,2027-03-01,2027-03-03,80,,G
    2027-01-21 10:00,book,M2,bob,LIS,2027-03-03,2027-03-04,80,,G
    2027-01-22 10:00,book,M3,cy,OPO,2027-03-01,2027-03-03,80,,G
    2027-02-01 10:00,cancel,K1
    2027-02-02 10:00,cancel,K2
    """
  expect report_of("pace --night 2027-03-03 --hotel LIS --csv", rows) == """
    hotel,night,date,days_before,added,removed,on_books,wanted
    LIS,2027-03-03,2027-01-02,60,1,0,1,1
    LIS,2027-03-03,2027-01-21,41,1,0,2,1
    LIS,2027-03-03,2027-02-01,30,0,1,1,1
    """
}

test "of a duplicate's two rooms, one gives way to a later block and one is its member"
    with scenarios {
  rows = """
    2027-01-10 10:00,book,M,mia,LIS,2027-03-01,2027-03-04,100,1,G
    2027-01-10 10:01,book,X,mia,LIS,2027-03-01,2027-03-04,100,2,G
    2027-01-10 10:05,cancel,X
    2027-01-20 10:00,block,K,org,LIS,2027-03-01,2027-03-04,100,3,G
    2027-02-01 10:00,cancel,K
    """
  expect report_of("bookings --csv", rows) == """
    stay,booking,guest,hotel,arrival,departure,status,verdict,replaced_by,rooms,rate
    M,M,mia,LIS,2027-03-01,2027-03-04,open,held,,1,100.00
    M,X,mia,LIS,2027-03-01,2027-03-04,canceled,duplicate,M,1,100.00
    M,X,mia,LIS,2027-03-01,2027-03-04,canceled,lost,,1,100.00
    M,K,org,LIS,2027-03-01,2027-03-04,canceled,split,M,1,100.00
    M,K,org,LIS,2027-03-01,2027-03-04,canceled,split,X,1,100.00
    M,K,org,LIS,2027-03-01,2027-03-04,canceled,lost,,1,100.00
    """
}
