# Reviews

## 2027-01-09, after check-outs (de731dc)
Tried: about 50 stories by hand, mostly check-outs meeting rebookings, duplicates, blocks and shifts.
Several hundred thousand drawn guests, with and without their check-outs, with the rows shuffled, and
with one row for several rooms split into a row for each. Damaged, repeated and oddly written rows,
odd options, and a full disk. A million bookings with 500,000 check-outs (16 s, 1 GB), and 2,000
rooms in one block or under one guest's code (6 s at worst).

The order of the rows and leaving on time never changed a report, `stays` and `nights` always agreed
on lost revenue and repricing, and shifts never changed `pace`.

### Bugs
In each, a loss disappears with no warning. Run `tmp/main stays FILE` and `tmp/main bookings FILE`,
with this header on each file:

    time,event,booking,guest,hotel,arrival,departure,rate,rooms

**1. A brief rebooking hides the loss of one of a recent booking's two rooms.**

    2027-01-10 10:00,book,A,ann,LIS,2027-03-01,2027-03-06,200,2
    2027-01-11 10:00,cancel,A,,,,,,1
    2027-01-11 10:05,book,B,ann,LIS,2027-03-01,2027-03-06,150,1
    2027-01-11 12:00,cancel,B,,,,,,

- Right: she had two rooms and has one, so 5 nights are lost, for 750.00. NOTES.md says that
  "rebooking a second room just before canceling it doesn't hide its loss". That's the answer if A
  is booked on January 1, and without B the 5 nights are lost too.
- Seen: 0 nights and 0.00 lost. A is `rebooked` as B, and B is a `duplicate` of A.

It's the same when one of the two rooms leaves early:

    2027-03-01 10:00,book,A,ann,LIS,2027-03-01,2027-03-06,200,2
    2027-03-01 15:00,check_in,A,,,,,,
    2027-03-03 10:00,check_out,A,,,,,,1
    2027-03-03 10:05,book,B,ann,LIS,2027-03-03,2027-03-06,150,1
    2027-03-03 12:00,cancel,B,,,,,,

- Right: 3 nights are lost, for 450.00, as they are if A is booked in January. SPEC.md never merges
  two occupied rooms as duplicates, and NOTES.md adds "directly or by way of a rebooking".
- Seen: 0 nights and 0.00 lost, with the same two verdicts.

**2. Two rooms that check out on a row each lose half as much as they do on one row.**

    2027-02-28 10:00,book,A,ann,LIS,2027-03-01,2027-03-06,100,1
    2027-03-01 10:00,book,B,ann,LIS,2027-03-01,2027-03-06,100,2
    2027-03-01 15:00,check_in,B,,,,,,
    2027-03-02 10:00,check_out,B,,,,,,1
    2027-03-02 10:00,check_out,B,,,,,,1
    2027-03-02 23:00,no_show,A,,,,,,

- Right: two occupied rooms give back four nights each, and nothing is held for those nights. So 8
  are lost, for 800.00, which is the answer with one `check_out` for both rooms.
- Seen: 4 nights and 400.00, and the same if the second leaves five minutes later. A is `rebooked`
  as B, and the nights that B's second room gave back are a `duplicate` of A. So the two occupied
  rooms are merged.

**3. A true cancellation is hidden in another trip, with which it shares no night.**

    2027-01-01 10:00,book,K,ann,OPO,2027-03-09,2027-03-12,100,1
    2027-01-05 10:00,book,A,ann,LIS,2027-03-01,2027-03-06,200,1
    2027-02-01 10:00,cancel,A,,,,,,
    2027-02-01 10:05,book,B,ann,LIS,2027-03-01,2027-03-10,180,1
    2027-02-02 12:00,cancel,B,,,,,,

- Right: the trip to LIS is a true cancellation, as it is without B (1,000.00 lost) or without K
  (1,620.00). NOTES.md says that a room that stands in for another "is a duplicate only of a booking
  that could have replaced that one too", and K couldn't have replaced A.
- Seen: one `expected` stay at OPO, with nothing lost. A is `rebooked` as B, and B is a `duplicate`
  of K.

**4. Nights given back end as a duplicate of a family's other occupied room, by way of a rebooking.**

    2027-01-01,book,A,ann,LIS,2027-03-01,2027-03-06,200,1
    2027-01-05,book,K,ann,LIS,2027-03-01,2027-03-06,150,1
    2027-03-01 15:00,check_in,A,,,,,,
    2027-03-01 15:00,check_in,K,,,,,,
    2027-03-03 10:00,check_out,A,,,,,,
    2027-03-03 10:05,book,B,ann,LIS,2027-03-03,2027-03-06,180,1
    2027-03-03 12:00,cancel,B,,,,,,

- Right: 3 nights are lost, since NOTES.md rules out such a duplicate "directly or by way of a
  rebooking". But this hangs on the first question below, which hides the loss even without B.
- Seen: 0 nights lost, and 150.00 of repricing. A is `rebooked` as B, and B is a `duplicate` of K.

### For the owner to decide
These follow the rules as they're written, but could mislead.

1. **Should two occupied rooms ever be merged as a rebooking?** NOTES.md's first question names a
   dearer, older room, but it happens at equal rates too, if the other room was booked in the three
   days before the check-out. A family walks in on March 1, and takes two rooms at 100 until March 6,
   booked five minutes apart. If the second leaves on March 3, 300.00 is lost. If the first does,
   nothing is, and `pace` says that only one room was ever wanted for those nights. If both were
   booked at the same moment, as with dates and no times, neither room's leaving is a loss. I'd
   count these as lost, which seems to be what SPEC.md's rule on occupied rooms is for.
2. **May a block's nights given back be split to a member who booked long before?** A block has three
   rooms at 100 for March 1 to 6, and releases one in February for a member who comes on March 3.
   Nothing is lost. If one of its other rooms then leaves on March 3, those 3 nights take the member,
   and the room that was released in February is lost instead, for 5 nights.
3. **May a night that a guest kept show a lost room of her own?** She has March 1 to 6, books March 2
   to 6 for less on the 2nd, and cancels that the next noon. It's a duplicate. But if she checks out
   that morning, it's lost whole: 4 nights, with March 2, though she gave back only 3.
4. **Should a guest who leaves early and books next week be shifted?** With `--shift 30` she isn't,
   unless the new booking is back to back. A canceled booking of the same nights would be.
5. **Should a repeated row be refused?** A `cancel` of 1 of 3 rooms that's exported twice cancels two.
6. **Will the front desk's `check_out` rows be accepted?** One with a date and no time stops the run if
   the check-in has a time that day. So does one that has the actual day of leaving as its `departure`.

One panic is out of any real file's reach: more than 2^56 rooms in one booking, at a rate of 0.
