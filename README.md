# Canceled or Just Rebooked

`rebooked` joins a hotel chain's reservations, cancellations and replacements into intended stays.
It reports the true cancellations, the revenue lost to repricing, and the rooms that were really
wanted at each point before arrival.

## Running it
Build it with `stet build`, which writes tmp/main, or ship it with `stet release -o out/rebooked`.

    $ tmp/main summary examples/spring.csv
    Hotel       Bookings  Canceled  Looks like  Stays  Truly canceled  True rate  No-shows
    LIS                9         5       55.6%      3               1      33.3%         0
    OPO                5         0        0.0%      4               0       0.0%         1
    All hotels        14         5       35.7%      7               1      14.3%         1
    ...

| Report | What it shows |
|-|-|
| `summary FILE` | The cancellation rate as it looks and as it is, what became of every booked room night, repricing, and the build-up of demand |
| `stays FILE` | Each intended stay, how it ended, and what it lost |
| `bookings FILE` | Each booking, with what replaced it, so that you can check any link |
| `shifts FILE` | Each booking that was shifted to other dates, with the old and new dates and values. It needs `--shift` |
| `nights FILE` | The rooms added, removed, held and lost for each night at each hotel |
| `pace FILE` | The rooms on the books and really wanted for each night, after each day that changed them |

All but the summary take `--hotel CODE`, `--night DATE` and `--csv`. All take `--window TIME`,
`--shift DAYS` and `--shift-window TIME`, which are explained below. FILE may be `-` for standard
input.

    tmp/main pace examples/spring.csv --hotel LIS --night 2027-03-02
    tmp/main bookings examples/spring.csv --window 12h --csv
    tmp/main summary examples/spring.csv --shift 30

It exits with 1 for a mistake in the events, 2 for a wrong option or a file that it can't read, and
3 if its output was lost. A million bookings take about 10 seconds and 1 GB.

## The events
The file is CSV with a header, as in [examples/spring.csv](examples/spring.csv). Rows and columns may
be in any order, and other columns are ignored.

| Column | What it holds |
|-|-|
| `time` | `2027-01-20`, `2027-01-20 21:30` or `2027-01-20T21:30:00+01:00` |
| `event` | `book`, `block` (a group's booking), `cancel`, `no_show`, `check_in` or `check_out` |
| `booking` | The booking's code. Any event but a `book` or a `block` needs nothing more |
| `guest`, `hotel` | Their codes. A guest's code has to stand for one guest, and not for an agency |
| `arrival`, `departure` | Dates, such as `2027-03-01`. A booking or block of more than 1,000 nights is refused as a mistake |
| `rate` | The price of one room for one night, with up to two decimals |
| `rooms` (optional) | How many are booked, 1 by default. On other events, how many end that way, by default all that are left. On a `check_out`, how many leave, by default all that are in |
| `group` (optional) | The group's code, on its block and on its members' bookings |

A repeated row can count twice: a `cancel` of one of three rooms that's exported twice cancels two.
A placeholder for a guest's code, such as `NULL`, `N/A` or `-`, counts as one guest, so strangers
who share it can replace each other's bookings.

## How bookings are joined
A booking that's canceled or missed is **replaced** by one of the same guest's that shares a night
with it and outlasts it, if

- that was booked within the window of the cancellation, before or after (3 days by default), or
- that's a **price drop**: booked at the same hotel for a lower rate, over an hour after the first
  and while that was still held, or
- the guest already had that one, and gave up the new one within the window, as a duplicate.

A **duplicate** doesn't use up the room that's kept, so it's forgiven after a rebooking or an earlier
duplicate too. It's in the kept booking's stay, with nothing lost, repriced or wanted. Duplicates
that are held at the same moment need a kept room each, and a guest who rebooks two rooms and soon
cancels one has still lost a room. A room that stands in for another is a duplicate only of a
booking that could have replaced that one too.

Five-minute duplicates that are made one at a time add no true cancellation, whatever is rebooked
before or after them. They still can in rare cases: if one is cheaper than the kept room and so
looks like a price drop, if a real booking is held as briefly, or if the guest has several rooms.

A price drop needn't outlast the first booking. It's enough that it, or the booking that finally
replaced it, lasts until an hour before the first is given up. That goes room for room and for any
number of drops, and each booking is shown as replaced by the next one down. Rooms with the same
hotel and dates that follow the price down, and are all kept, lose nothing.

A released **block** is also replaced by its members' bookings, room for room, whenever they were
made, and a member's duplicate gives way to it. A guest's **back-to-back** bookings at one hotel are
one stay. A stay is **truly canceled** if all of its rooms were canceled in the end. **Repricing**
is the first rate minus the last, for each room night that was kept at the same hotel. A room is
**really wanted** from its first booking until its last is given up, and counts once through any gap
or overlap between them.

The events can't always settle which booking replaced which. When a guest rebooks several rooms, the
wrong one can show as lost or repriced, and with other dates or hotels a loss can be false.
[NOTES.md](NOTES.md) has the finer rules and the open questions.

## Check-outs
A `check_out` is for rooms that have checked in by then, the same moment included, and haven't left.
If there are none, or too few, it's a mistake in the events. So is a `cancel` of a room that has
checked in. Leaving on or after the departure date changes nothing but the summary's last event.

A room that leaves earlier keeps the nights before the check-out's date, and always its first night.
The others are **given back**, and count as canceled at the check-out. `nights` and `pace` have them
as removed, and they're replaced, shifted or lost as a canceled booking for those nights would be,
except that two occupied rooms are never duplicates. So a guest who checks out and rebooks her last
nights for less has been repriced.

Two rooms that were occupied **side by side** are never merged. Nights that are given back never go
on as a room that shares one of the kept nights and had checked in before that check-out, directly
or through other bookings. That goes for a block and its members too.

`bookings` shows the kept nights as `occupied`, and then the others as `left early`, each with its
own dates. It's still one booking in one stay, and isn't counted as canceled. Its lost nights are
"Lost from stays that went ahead", at the booking's rate.

## Trips that shift to other dates
With `--shift DAYS`, from 1 to 365, the links and stays above are found first, and are kept. Then a
canceled room (not a no-show) that would be lost is **shifted** to another booking if

- that's the same guest's at the same hotel, and both are blocks of one group or neither is a block,
- it shares no night with the old one, and arrives at most DAYS before or after it,
- it was made later than the old one, and outlasts it,
- it was made within `--shift-window` of the cancellation, before or after (1 hour by default),
- its room stands in for nothing and isn't a duplicate, though it may have one, and
- the old room's stay was a true cancellation, or already had the new booking, back to back.

That goes room for room, and a trip can shift again. The pair with the least time between the
cancellation and the new booking goes first, then the one with the fewest days, the earlier-made old
booking and the earlier-made new one.

A trip can **come back**. If A is changed to B for other dates, and B to C within the window of A's
cancellation, A is rebooked as C. B is then shifted to C although C stands in for A, provided that A
would have shifted to B if nothing had replaced it. That goes room for room too.

A shifted room is lost on none of its nights, and the two stays become one. If the new booking is
canceled too, that's one true cancellation, at the new booking's value. A shift isn't repricing, and
doesn't change `pace`. `bookings` shows it as `shifted`. The summary has it under "Shifted to other
dates" for the nights of the shorter booking, at the old rate, and the old booking's other nights
are dropped. In `shifts`, `--night` keeps a row if either booking covers that night.

A regular guest who cancels one trip while booking another looks the same as one who shifts it, and
that happens more often with a longer shift window. A move to other dates at another hotel stays
lost.

Every pair of one guest's bookings in the shift window is weighed. So 5,000 that are canceled and
5,000 that are made within an hour, all under one guest's code, take 10 seconds and 1.5 GB.

## What's proved and what's tested
Proved, for any bookings and whichever links and shifts are found:

- A room that checks out keeps its first night and those before the check-out's date, and gives back
  the others. No room night is dropped or counted twice by that, or by a booking's other events.
  Below, nights that are given back count as a canceled room, apart from how their stay ends.
- Only a canceled or missed room is ever replaced. Its replacement shares a night with it, and is
  the same guest's or, for a block, the same group's.
- An occupied room is never directly the duplicate of an older one that was occupied too. Nights
  given back are never directly replaced by, or shifted to, a room that shares one of the kept
  nights and had checked in before that check-out. That they don't come to one through other
  bookings is only tested, and so is recording the check-in and the check-out.
- On any night, each room is replaced at most once, and directly replaces at most one other, apart
  from duplicates. Those are the same guest's later bookings, and none of their rows in `bookings`
  has more rooms than the booking that's kept.
- Only a canceled room that nothing replaced is shifted, and only once. It goes to the same guest's
  later booking for other nights at the same hotel, and a block only to one of its own group. Each
  new room takes one shifted room at most, and shifting changes no booking and no link. If the new
  room is left early, "other nights" is proved only of those that it kept.
- A room that was shifted, or replaced for even one night, is never among a booking's lost rooms.
  Its other canceled or missed rooms always are.
- Links and shifts always lead to a room that's held or lost, so a lost stay has always lost a room.
  They can lead back to another room of the booking that they started from.
- Every room is in exactly one stay, and a replaced or shifted room is in the same stay as the
  booking that it went on as.
- Bookings share a stay only through a chain of links, shifts and back-to-back bookings, so a
  canceled booking with no such tie is a true cancellation. Back-to-back bookings are one guest's at
  one hotel, and neither was given up more than the window before the other was made. For that,
  price drops that are canceled within an hour count as given up together.
- A stay is lost just when none of its rooms is held or was left early, and truly canceled just when
  all were canceled. A room is never removed or lost for a night that it's held.
- For every night at every hotel, rooms added minus rooms removed equal the rooms held, and each of
  the three counts just the bookings that it should.

Nothing proves that the right links and shifts are found, or that any are. A missing link shows a
rebooked stay as lost, and a wrong one between a guest's own bookings can hide a loss or a true
cancellation. No amount of money is proved. [REVIEWS.md](REVIEWS.md) has one known bug that's still
open, in which one of a guest's trips changes the repricing of another.

Only tested:

| What | How |
|-|-|
| Reading the file, the options and the exit codes | Examples, drawn lengths of stay, and damaged files |
| Which rooms a check-out is for, and that one with too few rooms in is refused | Examples |
| Finding the replacements, the price drops and an hour's cancellations | Examples, and drawn stories whose right stays are known: rebookings, price drops for one room or two, changed dates and hotels, and groups |
| Which booking gets a replacement that several could have, and telling a duplicate from a second room | Examples, and drawn stories of several rooms that are rebooked in turn, a room that's lost beside a kept one, a group at two hotels, a member with a booking of her own, and a rival for a price drop's replacement |
| That duplicates are forgiven, one at a time for each kept room, and that no room stands in for two by way of a duplicate | Examples, drawn stories, and tangled bookings |
| That five-minute duplicates add no true cancellation | Examples, and a drawn room's rebookings and price drops, with duplicates and without |
| That a rebooked room ends only as a duplicate of a booking that could have replaced it | Examples, drawn trips, and tangled single rooms |
| That rooms which follow the price down and are all kept lose nothing | Examples, and two to four drawn rooms or blocks |
| That nights given back don't come to a room beside them through other bookings | Examples, and tangled single rooms with shifts. Bookings of several rooms have only examples |
| That a trip comes back | Examples, drawn trips that go back and forth, and the model of shifts. A duplicate in its way has only examples |
| That a duplicate gives way to a block | Examples and drawn groups |
| Which rooms shift: the days, the shift window, outlasting, the old stay, that the new room is free, and the order of the pairs | Examples, drawn trips, and a model that tries every pair of tangled bookings. Price drops, and duplicates that stand in for other bookings, have only examples |
| That shifting changes neither `pace` nor repricing, and joins stays only by its shifts | Tangled bookings, with shifts and without |
| That nights given back fare as a canceled booking does, that a room that's left early stands in for one at most, and that leaving on time changes nothing | Examples, tangled bookings with check-outs, and the same bookings beside a canceled one in its place |
| That back-to-back bookings are joined, and room for room | Examples and drawn stories |
| Repricing and the rooms really wanted | Those stories, and a model that follows each room through tangled bookings, with the links taken as given |
| Lost revenue, and adding up and printing the reports | Those stories, and that the reports agree with each other on tangled bookings |
| That neither the order of the rows nor that of an hour's cancellations of price drops matters | Drawn events, in two orders |

No test knows the right links for bookings that are more tangled than those stories. Whether a link
is what the guest really meant is an inference, which nothing can check.
