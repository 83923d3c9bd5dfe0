# Canceled or Just Rebooked

A hotel chain's cancellation rate looks worse than it is, because guests cancel and book again
whenever prices fall. `rebooked` is a command that reads the booking office's events, and works out
which canceled bookings were only replaced by others. It joins those into the stays that the guests
really intended. It then reports how many stays were truly canceled, how much revenue was lost to
lower rates, and how many rooms were really wanted at each point before arrival.

It's proved that no room is counted twice or dropped when bookings are joined, and that a replaced
room is never counted as lost. That the program picks the right replacement, and every amount of
money, are only tested. [What's proved and what's tested](#whats-proved-and-whats-tested) has the
details, and [Known limits](#known-limits) says where an answer can mislead.

## An example
Run `stet build` in this folder, which writes the program to tmp/main. Then ask for a summary of
[examples/spring.csv](examples/spring.csv), which has 14 bookings at two hotels.

    $ tmp/main summary examples/spring.csv
    Hotel       Bookings  Canceled  Looks like  Stays  Truly canceled  True rate  No-shows
    LIS                9         5       55.6%      3               1      33.3%         0
    OPO                5         0        0.0%      4               0       0.0%         1
    All hotels        14         5       35.7%      7               1      14.3%         1

    What became of the bookings      Room nights     Value
    Held to the end                           16  1,710.00
    Rebooked at the same hotel                 6    840.00
    Split into group members' rooms            6    660.00
    Duplicates                                 0      0.00
    Moved to another hotel                     1    135.00
    Dropped when dates changed                 0      0.00
    Lost from stays that went ahead            2    220.00
    Lost to no-shows                           1     90.00
    Lost to true cancellations                 2    280.00
    All booked                                34  3,935.00

    Repricing              Room nights  Revenue lost
    Kept at a lower rate             3        105.00
    Kept at a higher rate            0          0.00
    Net                              3        105.00

    Nights up to 2027-03-03  On the books  Really wanted  Share of final
    180 days before                     0              0            0.0%
    90 days before                      8              8           50.0%
    60 days before                     11             11           68.8%
    30 days before                     24             18          112.5%
    14 days before                     15             15           93.8%
    7 days before                      17             17          106.3%
    1 day before                       17             17          106.3%
    On the day                         17             17          106.3%
    Finally held                       16             16          100.0%

The first table says that 5 of the 14 bookings had all their rooms canceled, which looks like a rate
of 35.7%. But those bookings were only 7 stays, and just one stay was called off. The second table
accounts for every room night, which is one room for one night. The third shows **repricing**, which
is the revenue lost on rooms that were kept at another rate than they were first booked at. The last
compares the rooms that were on the books before each night with those that guests really wanted,
where a room that was booked twice counts once.

The `bookings` report shows the reasons. Here Ann rebooked twice for less, which cost the hotel
35.00 on each of three nights, and Bob's was the true cancellation.

    $ tmp/main bookings examples/spring.csv --hotel LIS --night 2027-03-03
    stay  booking  guest  hotel  arrival     departure   status    verdict   replaced_by  rooms    rate
    R101  R101     g-ann  LIS    2027-03-01  2027-03-04  canceled  rebooked  R108             1  150.00
    R101  R108     g-ann  LIS    2027-03-01  2027-03-04  canceled  rebooked  R111             1  130.00
    R101  R111     g-ann  LIS    2027-03-01  2027-03-04  occupied  held                       1  115.00
    R102  R102     g-bob  LIS    2027-03-02  2027-03-04  canceled  lost                       1  140.00

## Running it
Give the program the name of a report and a file of events, or `-` to read standard input. To ship
it, run `stet release -o out/rebooked`.

| Report | What it shows |
|-|-|
| `summary FILE` | It prints the four tables above. |
| `stays FILE` | It lists each intended stay, how it ended, and what it lost. |
| `bookings FILE` | It lists each booking with what replaced it. |
| `shifts FILE` | It lists each booking that went on at other dates, with the old and new dates and values. It needs `--shift`. |
| `nights FILE` | It counts the rooms added, removed, held and lost for each night at each hotel. |
| `pace FILE` | It counts the rooms on the books and really wanted for each night, after each day that changed them. |

Every report but the summary takes `--hotel CODE` and `--night DATE` to choose rows, and `--csv` to
write CSV. Every report takes `--window TIME`, `--shift DAYS` and `--shift-window TIME`, which are
explained below. A time is written like `12h` or `3d`.

The program exits with 1 for a mistake in the events, 2 for a wrong option or a file that it can't
read, and 3 if its output was lost. A million bookings take about 10 seconds and 1 GB.

## The events
The file is CSV with a header. Its rows and columns may be in any order, and other columns are
ignored. A **block** is a booking that holds rooms for a group, and the group's **members** are the
guests who then book their own rooms with its code.

| Column | What it holds |
|-|-|
| `time` | This is written like `2027-01-20`, `2027-01-20 21:30` or `2027-01-20T21:30:00+01:00`. |
| `event` | This is `book`, `block`, `cancel`, `no_show`, `check_in` or `check_out`. |
| `booking` | This is the booking's code. Any event but a `book` or a `block` needs nothing more. |
| `guest`, `hotel` | These are codes. A guest's code has to stand for one guest, and not for an agency. |
| `arrival`, `departure` | These are dates, such as `2027-03-01`. A booking or block of more than 1,000 nights is refused as a mistake. |
| `rate` | This is the price of one room for one night, with up to two decimals. |
| `rooms` (optional) | This is how many are booked, 1 by default. On other events, it's how many end that way, by default all that are left. On a `check_out`, it's how many leave, by default all that are in. |
| `group` (optional) | This is the group's code, on its block and on its members' bookings. |

## How bookings are joined
A room is **held** from its booking until it's **given up**, which means canceled or missed (a
no-show). One booking **outlasts** another if it's given up no sooner, or never. The **window** is 3
days, unless `--window` sets another length.

A booking that's given up is **replaced** by one of the same guest's that shares a night with it and
outlasts it, in any of three cases:

- The other was booked within the window of the cancellation, before or after.
- The other is a **price drop**. That means that it was booked at the same hotel for a lower rate,
  over an hour after the first and while that was still held.
- The guest already had the other, and gave up the new one within the window of booking it. The new
  one is then a **duplicate**, and the older one is the **kept** booking.

Each such replacement is a **link**. Links go room for room, so one room replaces one room. A room
**stands in for** the room that it replaced, and for any that that one replaced before. A room
that's given up and that nothing replaces is **lost**. A replacement at another hotel of the chain
is reported as a move, and not as repricing.

A duplicate doesn't use up the kept room. So it's **forgiven**, and isn't lost, even if the kept
room already stands in for another or had an earlier duplicate. It's in the kept booking's stay,
with nothing lost, repriced or wanted. Duplicates that are held at the same moment need a kept room
each, and a guest who rebooks two rooms and soon cancels one has still lost a room. Five-minute
duplicates that are made one at a time add no true cancellation, whatever is rebooked before or
after them, apart from the rare cases under Known limits.

A price drop needn't outlast the first booking. It's enough that it, or the booking that finally
replaced it, lasts until an hour before the first is given up. That holds for any number of drops,
and each booking is shown as replaced by the next cheaper one. A booking and its price drops that
are all given up within one hour count as given up together.

A block that's canceled is also replaced by its members' bookings, whenever they were made. If a
member's duplicate could have her room too, the block gets it.

A **stay** is the bookings that are linked, along with the same guest's **back-to-back** bookings at
that hotel, where one begins on the day that another ends. A stay is **truly canceled** if all of
its rooms were canceled in the end. Repricing is the first rate minus the last, for each room night
that was kept at the same hotel. A room is **really wanted** from its first booking until its last
is given up, and counts once through any gap or overlap between them.

[NOTES.md](NOTES.md) has the finer rules, such as which of several bookings is the replacement.

## Check-outs
A `check_out` is for rooms that have checked in by then, the same moment included, and haven't left.
If there are none, or too few, it's a mistake in the events. So is a `cancel` of a room that has
checked in. Leaving on or after the departure date changes nothing but the date that the summary's
last table runs up to.

A room that leaves earlier keeps the nights before the check-out's date, and always its first night.
The others are **given back**, and count as canceled at the check-out. `nights` and `pace` have them
as removed, and they fare as a canceled booking for those nights would, except that two occupied
rooms are never duplicates. So a guest who checks out and rebooks her last nights for less has been
repriced.

Another room was occupied **side by side** with one that leaves early if it shares one of the kept
nights, and had checked in before that check-out. The nights that are given back are never replaced
by such a room, directly or through other bookings. That goes for a block and its members too.

`bookings` shows the kept nights as `occupied`, and then the others as `left early`, each with its
own dates. It's still one booking in one stay, and isn't counted as canceled. Its lost nights are
"Lost from stays that went ahead", at the booking's rate.

## Trips that shift to other dates
A guest may cancel a trip and book it again for another week. With `--shift DAYS`, from 1 to 365,
the program follows her there. The links and stays above are found first, and are kept. Then a
canceled room (not a no-show) that would be lost is **shifted** to a new booking if all of these
hold:

- The new booking is the same guest's at the same hotel, and both are blocks of one group or neither
  is a block.
- It shares no night with the old one, and arrives at most DAYS before or after it.
- It was made later than the old one, and outlasts it.
- It was made within the **shift window** of the cancellation, before or after. That's 1 hour,
  unless `--shift-window` sets another length.
- Its room stands in for nothing and isn't a duplicate, though it may have one.
- The old room's stay was a true cancellation, or already had the new booking, back to back.

That goes room for room, and a trip can shift again. The pair with the least time between the
cancellation and the new booking goes first, then the one with the fewest days, the earlier-made old
booking and the earlier-made new one.

A trip can **come back**. If A is changed to B for other dates, and B to C within the window of A's
cancellation, A is rebooked as C. B is then shifted to C although C stands in for A, provided that A
would have shifted to B if nothing had replaced it. That goes room for room too.

A shifted room is lost on none of its nights, and the two stays become one. If the new booking is
canceled too, that's one true cancellation, at the new booking's value. A shift isn't repricing, and
doesn't change `pace`. `bookings` shows it as `shifted`. The summary has it under "Shifted to other
dates" for the nights of the shorter booking, at the old rate, and the old booking's other nights
are dropped. In `shifts`, `--night` keeps a row if either booking covers that night.

## Known limits
The events can't always settle which booking replaced which.

- When a guest rebooks several rooms, the wrong one can show as lost or repriced. With other dates
  or hotels, a loss can be false.
- One of a guest's trips can change the repricing of another.
- If a guest has two rooms and rebooks one within the window of booking it, that one can be taken
  for a duplicate. A later cancellation of the other room can then be hidden.
- A five-minute duplicate can add a true cancellation in rare cases: if it's cheaper than the kept
  room and so looks like a price drop, if a real booking is held as briefly, or if the guest has
  several rooms.
- A booking at the wrong hotel, even for two minutes, makes two moves out of a rebooking, and so
  erases its repricing.
- A guest may book her remaining nights again and cancel them after checking out early. That booking
  is then lost whole, even for a night that she kept in the first room.

Groups have some limits of their own.

- A group's second, cheaper block counts as a price drop of the first, though it may have been more
  rooms. If both have one rate and the second takes all the members, the first is a true
  cancellation, though the group is coming.
- If a member cancels while the block still holds her room, `pace` stops wanting that room. It would
  still be wanted if she had never booked.
- A block's nights given back can be replaced by a member who booked long before. The room that was
  released for her is then lost instead.

So do shifts.

- A regular guest who cancels one trip while booking another looks the same as one who shifts it,
  and that happens more often with a longer shift window.
- A trip that shifts twice, or is rebooked in between, and then comes back within the window shows a
  true cancellation.
- A move to other dates at another hotel stays lost.
- A guest who leaves early and books another week isn't shifted, unless the new booking is back to
  back with her stay.
- In rare tangles with an early check-out, a room shifts differently than the rules above say. It
  happens in about one of 18,000 that the tests draw, and most often another new booking is chosen.

The input is taken at its word.

- A repeated row can count twice. A `cancel` of one of three rooms that's exported twice cancels
  two.
- A placeholder for a guest's code, such as `NULL`, `N/A` or `-`, counts as one guest, so strangers
  who share it can replace each other's bookings.
- A date with no time is midnight, so such a check-in or check-out is refused if the event before it
  has a time that day.
- A `check_out` that gives the actual day of leaving as its `departure` is refused if that isn't the
  booked one.
- A booking of more than 2^56 rooms at a rate of 0 crashes the program.

Thousands of bookings for one guest or one block are slow, because every pair is weighed. A block of
4,000 rooms can take half a minute. With `--shift`, 5,000 bookings that are canceled and 5,000 that
are made within an hour, all under one guest's code, take 10 seconds and 1.5 GB.

## What's proved and what's tested
These are proved for any bookings, whichever links and shifts are found:

- A room that checks out keeps its first night and those before the check-out's date, and gives back
  the others. No room night is dropped or counted twice by that, or by a booking's other events.
  Below, nights that are given back count as a canceled room, apart from how their stay ends.
- Only a canceled or missed room is ever replaced. Its replacement shares a night with it, and is
  the same guest's or, for a block, the same group's.
- An occupied room is never directly the duplicate of an older one that was occupied too. Nights
  given back are never directly replaced by, or shifted to, a room that shares one of the kept
  nights and had checked in before that check-out. That they don't come to one through other
  bookings is only tested, and so is recording the check-in and the check-out.
- On any night, each room is replaced at most once, and directly replaces at most one other, apart
  from duplicates. Those are the same guest's later bookings, and none of their rows in `bookings`
  has more rooms than the booking that's kept.
- Only a canceled room that nothing replaced is shifted, and only once. It goes to the same guest's
  later booking for other nights at the same hotel, and a block only to one of its own group. Each
  new room takes one shifted room at most, and shifting changes no booking and no link. If the new
  room is left early, "other nights" is proved only of those that it kept.
- A room that was shifted, or replaced for even one night, is never among a booking's lost rooms.
  Its other canceled or missed rooms always are.
- Links and shifts always lead to a room that's held or lost, so a lost stay has always lost a room.
  They can lead back to another room of the booking that they started from.
- Every room is in exactly one stay, and a replaced or shifted room is in the same stay as the
  booking that it went on as.
- Bookings share a stay only through a chain of links, shifts and back-to-back bookings, so a
  canceled booking with no such tie is a true cancellation. Back-to-back bookings are one guest's at
  one hotel, and neither was given up more than the window before the other was made. For that,
  price drops that are canceled within an hour count as given up together.
- A stay is lost just when none of its rooms is held or was left early, and truly canceled just when
  all were canceled. A room is never removed or lost for a night that it's held.
- For every night at every hotel, rooms added minus rooms removed equal the rooms held, and each of
  the three counts just the bookings that it should.

Nothing proves that the right links and shifts are found, or that any are. A missing link shows a
rebooked stay as lost, and a wrong one between a guest's own bookings can hide a loss or a true
cancellation. No amount of money is proved.

The rest is only tested, in four ways that each have a folder in src/tests. **Examples** are written
by hand. **Stories** are drawn at random, in such a way that their right stays are known.
**Tangles** are random bookings that overlap densely, where a test can only expect what holds for
any links. **Models** are slow, plain versions of a rule, which the program has to agree with on
tangles.

- Reading the file, the options and the exit codes are tested by examples, drawn lengths of stay and
  damaged files. Which rooms a check-out is for, and when one is refused, have only examples.
- Finding the replacements and the price drops is tested by examples and stories, with one room or
  several, changed dates and hotels, and groups. So are choosing among several replacements, telling
  a duplicate from a second room, giving a block its members' rooms, and joining back-to-back
  bookings room for room.
- Examples and stories test that five-minute duplicates add no true cancellation, and that two to
  four rooms or blocks which follow the price down, and are all kept, lose nothing.
- Examples, stories and tangles test that duplicates are forgiven one at a time for each kept room,
  that no room stands in for two by way of a duplicate, and that a rebooked room ends only as a
  duplicate of a booking that could have replaced it.
- Examples and tangles test that nights given back fare as a canceled booking does, that a room
  that's left early stands in for one at most, and that leaving on time changes nothing. They also
  test that those nights don't come to a room beside them through other bookings, though bookings of
  several rooms have only examples for that.
- Which rooms shift, and that a trip comes back, are tested by examples, stories and a model that
  tries every pair. The model follows a trip back through duplicates held for up to an hour. It
  leaves out price drops, and duplicates that stand in for other bookings, which have only examples.
- Tangles test that shifting changes neither `pace` nor repricing, and joins stays only by its
  shifts.
- Repricing and the rooms really wanted are tested by stories, and by a model that follows each room
  and takes the links as given.
- Lost revenue, and adding up and printing the reports, are tested by examples and stories. Tangles
  test that the reports agree with each other.
- Drawn events are run in two orders, to test that neither the order of the rows nor that of an
  hour's cancellations of price drops matters.

No test knows the right links for bookings that are more tangled than the stories. Whether a link is
what the guest really meant is an inference, which nothing can check.

## The code
src/events.stet reads the file, src/matching.stet finds the links and shifts, and src/stays.stet
joins them into stays. The top of src/matching.stet lists its passes in order. They only propose
links, and src/links.stet refuses any that would break a proved rule. To check a change, run
`stet prove --thorough` and then `stet test --thorough --scripts`.
