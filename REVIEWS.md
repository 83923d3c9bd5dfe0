# Reviews

Of the bugs below, only the second review's fifth is still open. The first review's first question
is settled, since rooms that were occupied side by side are never merged. The owner has kept the
program's answers to the other questions.

## 2027-01-09, after check-outs (de731dc)
Tried: about 50 stories by hand, mostly check-outs meeting rebookings, duplicates, blocks and shifts.
Several hundred thousand drawn guests, with and without their check-outs, with the rows shuffled, and
with one row for several rooms split into a row for each. Damaged, repeated and oddly written rows,
odd options, and a full disk. A million bookings with 500,000 check-outs (16 s, 1 GB), and 2,000
rooms in one block or under one guest's code (6 s at worst).

The order of the rows and leaving on time never changed a report, `stays` and `nights` always agreed
on lost revenue and repricing, and shifts never changed `pace`.

### Bugs
In each, a loss disappears with no warning. Run `tmp/main stays FILE` and `tmp/main bookings FILE`,
with this header on each file:

    time,event,booking,guest,hotel,arrival,departure,rate,rooms

**1. A brief rebooking hides the loss of one of a recent booking's two rooms.**

    2027-01-10 10:00,book,A,ann,LIS,2027-03-01,2027-03-06,200,2
    2027-01-11 10:00,cancel,A,,,,,,1
    2027-01-11 10:05,book,B,ann,LIS,2027-03-01,2027-03-06,150,1
    2027-01-11 12:00,cancel,B,,,,,,

- Right: she had two rooms and has one, so 5 nights are lost, for 750.00. NOTES.md says that
  "rebooking a second room just before canceling it doesn't hide its loss". That's the answer if A
  is booked on January 1, and without B the 5 nights are lost too.
- Seen: 0 nights and 0.00 lost. A is `rebooked` as B, and B is a `duplicate` of A.

It's the same when one of the two rooms leaves early:

    2027-03-01 10:00,book,A,ann,LIS,2027-03-01,2027-03-06,200,2
    2027-03-01 15:00,check_in,A,,,,,,
    2027-03-03 10:00,check_out,A,,,,,,1
    2027-03-03 10:05,book,B,ann,LIS,2027-03-03,2027-03-06,150,1
    2027-03-03 12:00,cancel,B,,,,,,

- Right: 3 nights are lost, for 450.00, as they are if A is booked in January. SPEC.md never merges
  two occupied rooms as duplicates, and NOTES.md adds "directly or by way of a rebooking".
- Seen: 0 nights and 0.00 lost, with the same two verdicts.

**2. Two rooms that check out on a row each lose half as much as they do on one row.**

    2027-02-28 10:00,book,A,ann,LIS,2027-03-01,2027-03-06,100,1
    2027-03-01 10:00,book,B,ann,LIS,2027-03-01,2027-03-06,100,2
    2027-03-01 15:00,check_in,B,,,,,,
    2027-03-02 10:00,check_out,B,,,,,,1
    2027-03-02 10:00,check_out,B,,,,,,1
    2027-03-02 23:00,no_show,A,,,,,,

- Right: two occupied rooms give back four nights each, and nothing is held for those nights. So 8
  are lost, for 800.00, which is the answer with one `check_out` for both rooms.
- Seen: 4 nights and 400.00, and the same if the second leaves five minutes later. A is `rebooked`
  as B, and the nights that B's second room gave back are a `duplicate` of A. So the two occupied
  rooms are merged.

**3. A true cancellation is hidden in another trip, with which it shares no night.**

    2027-01-01 10:00,book,K,ann,OPO,2027-03-09,2027-03-12,100,1
    2027-01-05 10:00,book,A,ann,LIS,2027-03-01,2027-03-06,200,1
    2027-02-01 10:00,cancel,A,,,,,,
    2027-02-01 10:05,book,B,ann,LIS,2027-03-01,2027-03-10,180,1
    2027-02-02 12:00,cancel,B,,,,,,

- Right: the trip to LIS is a true cancellation, as it is without B (1,000.00 lost) or without K
  (1,620.00). NOTES.md says that a room that stands in for another "is a duplicate only of a booking
  that could have replaced that one too", and K couldn't have replaced A.
- Seen: one `expected` stay at OPO, with nothing lost. A is `rebooked` as B, and B is a `duplicate`
  of K.

**4. Nights given back end as a duplicate of a family's other occupied room, by way of a rebooking.**

    2027-01-01,book,A,ann,LIS,2027-03-01,2027-03-06,200,1
    2027-01-05,book,K,ann,LIS,2027-03-01,2027-03-06,150,1
    2027-03-01 15:00,check_in,A,,,,,,
    2027-03-01 15:00,check_in,K,,,,,,
    2027-03-03 10:00,check_out,A,,,,,,
    2027-03-03 10:05,book,B,ann,LIS,2027-03-03,2027-03-06,180,1
    2027-03-03 12:00,cancel,B,,,,,,

- Right: 3 nights are lost, since NOTES.md rules out such a duplicate "directly or by way of a
  rebooking". But this hangs on the first question below, which hides the loss even without B.
- Seen: 0 nights lost, and 150.00 of repricing. A is `rebooked` as B, and B is a `duplicate` of K.

### For the owner to decide
These follow the rules as they're written, but could mislead.

1. **Should two occupied rooms ever be merged as a rebooking?** NOTES.md's first question names a
   dearer, older room, but it happens at equal rates too, if the other room was booked in the three
   days before the check-out. A family walks in on March 1, and takes two rooms at 100 until March 6,
   booked five minutes apart. If the second leaves on March 3, 300.00 is lost. If the first does,
   nothing is, and `pace` says that only one room was ever wanted for those nights. If both were
   booked at the same moment, as with dates and no times, neither room's leaving is a loss. I'd
   count these as lost, which seems to be what SPEC.md's rule on occupied rooms is for.
2. **May a block's nights given back be split to a member who booked long before?** A block has three
   rooms at 100 for March 1 to 6, and releases one in February for a member who comes on March 3.
   Nothing is lost. If one of its other rooms then leaves on March 3, those 3 nights take the member,
   and the room that was released in February is lost instead, for 5 nights.
3. **May a night that a guest kept show a lost room of her own?** She has March 1 to 6, books March 2
   to 6 for less on the 2nd, and cancels that the next noon. It's a duplicate. But if she checks out
   that morning, it's lost whole: 4 nights, with March 2, though she gave back only 3.
4. **Should a guest who leaves early and books next week be shifted?** With `--shift 30` she isn't,
   unless the new booking is back to back. A canceled booking of the same nights would be.
5. **Should a repeated row be refused?** A `cancel` of 1 of 3 rooms that's exported twice cancels two.
6. **Will the front desk's `check_out` rows be accepted?** One with a date and no time stops the run if
   the check-in has a time that day. So does one that has the actual day of leaving as its `departure`.

One panic is out of any real file's reach: more than 2^56 rooms in one booking, at a rate of 0.

## 2027-01-09, second review, away from check-outs (6349fbd)
Tried: drawn stories with known answers that mix rebookings, price drops, duplicates, other dates,
moves and shifts, for one room, two rooms and groups. Drawn guests with an unrelated trip added, the
rooms tripled, the codes swapped, or an hour's cancellations reordered. Files with dates and no
times, and odd times, rates and CSV. Blocks that are amended for each member, repriced, or held for a
season. A block of 2,000 rooms took 5 s at worst, and one of 4,000 took 28 s.

Nothing panicked, and `pace` never wanted fewer rooms than were booked and finally held. One room's
rebookings, price drops, moves and shifts were followed as the rules say, until a duplicate came in.

### Bugs
The first review found losses that are hidden. These are losses that never happened, and bugs 1 to 4
each show a true cancellation for a guest who's still coming. Run `tmp/main stays FILE` and
`tmp/main bookings FILE`, with this header on each file:

    time,event,booking,guest,hotel,arrival,departure,rate,rooms

**1. After a five-minute duplicate, a guest who rebooks and then adds a night is a true cancellation.**

    2027-01-01 10:00,book,A,ann,LIS,2027-03-01,2027-03-06,200,1
    2027-01-10 10:00,book,X,ann,LIS,2027-03-01,2027-03-06,200,1
    2027-01-10 10:05,cancel,X,,,,,,
    2027-01-11 10:00,book,B,ann,LIS,2027-03-01,2027-03-06,200,1
    2027-01-11 10:05,cancel,A,,,,,,
    2027-01-13 11:00,book,C,ann,LIS,2027-03-01,2027-03-07,200,1
    2027-01-13 11:05,cancel,B,,,,,,

- Right: one stay with nothing lost, as it is without X, or if C leaves on March 6. B was booked five
  minutes before A was canceled, and SPEC.md says that a replaced booking is never a lost stay.
  NOTES.md says that a booking that would be lost takes its replacement "from a duplicate".
- Seen: two stays. A is `canceled` with 1,000.00 lost, and X is `rebooked` as B.

**2. Two rooms follow the price down, and both are kept, but there's a third stay that's canceled.**

    2027-01-01 10:00,book,A,ann,LIS,2027-03-01,2027-03-06,200,1
    2027-01-05 10:00,book,B,ann,LIS,2027-03-01,2027-03-06,180,1
    2027-01-10 10:00,book,K,ann,LIS,2027-03-01,2027-03-06,200,1
    2027-01-15 10:00,book,L,ann,LIS,2027-03-01,2027-03-06,180,1
    2027-01-25 10:00,book,C,ann,LIS,2027-03-01,2027-03-06,160,1
    2027-01-25 10:05,cancel,B,,,,,,
    2027-02-25 10:00,cancel,K,,,,,,
    2027-02-25 10:05,cancel,A,,,,,,

- Right: two stays with nothing lost, A to B to C and K to L, as each is when it's alone in the file.
  README.md says that price drops go "room for room and for any number of drops". It allows a false
  loss only "with other dates or hotels", and here they're all the same.
- Seen: three stays. B is `canceled` with 900.00 lost, and `pace` wants three rooms from January 10
  to 25. It's the same if A is canceled before K.

**3. A five-minute duplicate is a true cancellation, for a guest who has followed the price down.**

    2027-01-01 10:00,book,A,ann,LIS,2027-03-01,2027-03-06,200,1
    2027-01-10 10:00,book,B,ann,LIS,2027-03-01,2027-03-06,180,1
    2027-01-20 10:00,book,C,ann,LIS,2027-03-01,2027-03-06,160,1
    2027-02-20 10:00,book,X,ann,LIS,2027-03-01,2027-03-06,160,1
    2027-02-20 10:05,cancel,X,,,,,,
    2027-02-20 10:10,cancel,B,,,,,,
    2027-02-25 10:00,cancel,A,,,,,,

- Right: one stay with nothing lost, as it is without X, or if A is canceled at 10:15 on February 20.
  C is a price drop of B and is kept, so by README.md A goes on as B, and B as C.
- Seen: two stays. A is `rebooked` as C, B is `rebooked` as X, and that stay is `canceled` with 800.00
  lost. `pace` wants two rooms from January 10 to February 20.

**4. A duplicate before a rebooking and another after it make a true cancellation.**

    2027-01-01 10:00,book,A,ann,LIS,2027-03-01,2027-03-06,200,1
    2027-01-10 10:00,book,X,ann,LIS,2027-03-01,2027-03-06,200,1
    2027-01-10 10:05,cancel,X,,,,,,
    2027-01-11 10:00,book,B,ann,LIS,2027-03-01,2027-03-06,180,1
    2027-01-12 10:00,cancel,A,,,,,,
    2027-01-14 11:00,book,Y,ann,LIS,2027-03-01,2027-03-06,180,1
    2027-01-14 11:05,cancel,Y,,,,,,

- Right: one stay with nothing lost and 100.00 of repricing, as it is without X or without Y.
  README.md says that a duplicate is "forgiven after a rebooking or an earlier duplicate too".
- Seen: two stays. X is `rebooked` as B, A is `rebooked` as Y, and that stay is `canceled` with 900.00
  lost.

**5. A guest's trip in March changes the repricing of her trip in June.**

    2027-01-01 10:00,book,A,ann,LIS,2027-03-01,2027-03-06,150,1
    2027-01-05 10:00,book,B,ann,LIS,2027-03-01,2027-03-06,120,1
    2027-01-05 12:00,book,C,ann,LIS,2027-03-01,2027-03-06,200,1
    2027-01-05 14:00,cancel,A,,,,,,
    2027-01-05 14:05,cancel,C,,,,,,
    2027-01-10 10:00,cancel,B,,,,,,
    2027-01-10 10:05,book,E,ann,LIS,2027-03-01,2027-03-06,120,1
    2027-02-01 10:00,book,P,ann,LIS,2027-06-01,2027-06-06,200,1
    2027-02-10 10:00,book,Q,ann,LIS,2027-06-01,2027-06-06,150,1
    2027-02-20 10:00,book,R,ann,LIS,2027-06-01,2027-06-06,100,2
    2027-02-20 10:05,cancel,Q,,,,,,
    2027-02-25 10:00,cancel,P,,,,,,

- Right: June has 500.00 of repricing, with P replaced by Q and Q by R, as it does without the first
  seven rows. Those share no night with it, and end three weeks before it's booked. README.md says
  that each booking is "replaced by the next one down", and no room would be lost by that in June.
- Seen: 750.00, with both P and Q `rebooked` as R.

### For the owner to decide
These follow the rules as they're written, but could mislead. The first review's are still open.

1. **Is a group's second block more rooms, or the same ones?** An organizer blocks two rooms at 200,
   and two at 120 the next day. One member books at each rate, and both blocks are released a month
   later. The second counts as a price drop of the first, so nothing is lost, 400.00 is repricing,
   and `pace` never wants more than two. I'd count two unclaimed rooms. If both blocks are at 200 and
   the second takes both members, the first is a true cancellation, though the group is coming.
2. **Should two minutes at the wrong hotel erase repricing?** A guest cancels LIS at 200, books OPO,
   cancels that two minutes later, and books LIS at 150 for the same five nights. That's two moves and
   no repricing. Without the slip it's 250.00.
3. **Is a room still wanted if its member cancels while the block holds it?** A block of three has a
   member cancel on January 15, and is released on February 1. `pace` wants two in between, where it
   wants three if she never booked.
4. **Should a placeholder for a guest's code be refused?** An empty one is, but `NULL`, `N/A` and `-`
   each count as one guest. So one such stranger's booking replaces another's, with no warning.
