# Notes

README.md explains the terms, and has the main rules and the known limits.

## Rules that must always hold
1. A replaced or shifted room is never a lost stay, and each new room is used only once. Apart from
   duplicates, one room never stands in for two on the same night, directly or through other
   bookings, and it takes one shifted room at most. A trip that shifts and comes back is one room.
2. Two rooms that were both occupied are never merged as duplicates, and two that were occupied side
   by side are never merged at all, directly or through other bookings.
3. For every night, bookings added minus bookings removed equal the final rooms held.
4. No cancellation is hidden by a stranger's booking, by a circle of links or shifts, or in a stay
   that it has no tie to. Only the same guest, or a member of the group, can replace a booking.
5. A true cancellation never ends as a duplicate of a booking that couldn't have replaced it. A room
   that stands in for another is a duplicate only of a booking that could have replaced that one
   too, and so shares a night with it.
6. A booking that's made and canceled within the window, beside an older room (not a block) that the
   guest keeps for those nights, is no true cancellation, if it's for one room, stands in for
   nothing and is her only extra booking at the time.
7. Rooms with the same hotel and dates that follow the price down, and are all kept, lose nothing.
8. When a guest has followed the price down for the same nights, and cancels the bookings within one
   hour, the order of those cancellations changes no stay, lost revenue or repricing.
9. The order of the rows in the file never changes a report.
10. The stays, the nights and the summary agree on the rooms and revenue that were lost, and on
    repricing.
11. Shifting only takes rooms out of the losses. It never changes another link, `pace`, repricing,
    or any night's rooms added, removed or held.
12. A night that a guest kept is never removed or lost, and her stay is never a true cancellation.

## Other rules
Replacements
- One shared night is enough, so a fortnight that's rebooked as one night loses no revenue.
- Of several possible replacements, the same hotel wins, then the closest dates, and then the
  booking nearest in time to the cancellation. A block prefers members who hadn't already canceled.
- A price drop that was replaced in its turn comes before those, the dearest first, unless it shares
  fewer nights or the guest would then lose more rooms.
- If the guest keeps two cheaper bookings, neither is the next one down, and the nearest in time to
  the cancellation wins.
- A price drop that was only a duplicate of an older booking doesn't carry the first booking on.
- Of several canceled bookings that one booking could replace, one that would be lost takes it from
  a duplicate, from one at another hotel, or from one that has fewer of its nights. A group's blocks
  share its members in the same way. One that may itself be a duplicate takes nothing that way.
- A booking gives up the nearest replacement to one that would be lost, if it has another at the
  same hotel that shares the same nights. It doesn't settle for fewer nights or another hotel.
- Those choices give way if other price drops, at the same hotel and for the same nights, would lose
  fewer rooms. That's sure to be found only if all of those rooms are kept.
- If two rooms fit one replacement equally well, it goes to the next price down, or else to the
  later cancellation.
- For a booking and its price drops that are given up together, the window runs from before the
  first of those cancellations until after the last, for back-to-back bookings too.
- One booking can replace several that are back to back, and the reverse, since each room is used
  once on each night.
- Rooms that are still held are never merged. So a block and its members both count until the
  block's rooms are canceled.
- Only a block can be replaced by a block. Members never replace each other.

Duplicates
- Two bookings that were made within an hour of each other, held together for over an hour and given
  up within an hour of each other are two lost rooms, and not duplicates.
- A duplicate of a room in use is forgiven last, and only if a room would be lost. So one that's
  already linked for some of its nights keeps the others as "dropped when dates changed".
- A duplicate of a room in use is forgiven only if the room that it stands in for, and each before
  that, could have been a duplicate of it too. A room doesn't stand in for its own duplicates, but
  does for what they replaced.
- If a guest would lose a room, she's linked again as if her duplicates had never been made, and
  that's used where it loses fewer rooms and fewer nights. Those are the ones held for up to an
  hour, or that cost no less than the kept room.
- When a block takes a member's room from her duplicate, that's still a duplicate. One that stands
  in for a real booking doesn't give way, since her room would then stand in for two.
- A duplicate with the group's code that never took the member's room may be taken by a block that
  has rooms to spare, and then shows as a member who canceled.
- A duplicate is timed by its own booking, and not by the one that it replaced. So a guest who keeps
  one room, holds two more for an afternoon, and rebooks and soon cancels one of those the next day
  loses nothing.
- A booking has a row for each link, so it can have two as a duplicate of the same booking.
- Duplicates need a kept room each only on the nights that they share. Two that touch, as one is
  booked at the moment that the other is canceled, are held at once. The one that's canceled later
  usually wins.

Shifts
- The time between a cancellation and a new booking is counted from the nearer end of an hour's
  cancellations of price drops, and is nothing for a booking that's made among them.
- A booking that's made at the same moment as the old one isn't later. One that's given up at the
  same moment outlasts it.
- A room isn't shifted to a booking whose links only lead back to it, since nothing would be lost.
- A trip doesn't shift to a room that's a duplicate, or in use, even by way of other bookings. A
  booking that's rebooked as a duplicate counts as one, and a room stands in for whatever its
  duplicate replaced.
- A trip only comes back to a booking that replaced its first one directly, or by way of duplicates
  that were held for up to an hour. The booking in between then has its room kept for that first
  one, so no other canceled room shifts to it.
- The new booking may be back to back with any of the guest's bookings in the stay. So if she
  cancels March 1 to 3, keeps 3 to 5 and adds 5 to 7, the first nights are shifted to the last.
- A booking's `shifted` rows come after its other links, and before its lost rooms. Rooms that end
  at different times have a row each, in the old booking or the new.

Check-outs
- The rooms that checked in first leave first. A room's first night is its booking's, however late
  or early it checked in.
- Nights that are given back can be a duplicate of a room that never checked in.
- If nights given back would come to a room that stood beside them (rule 2), they take their next
  choice or are lost. But if their rebooking would only be that room's duplicate, it's usually the
  rebooking that's lost.
- Of a rebooking's several rooms, they only take one that can't come to such a room on any night.
  They aren't shifted with a booking if any of its rooms could.
- A booking that begins on the day of an early check-out is back to back with the nights that were
  kept if it's held, and the nights given back went on as nothing else. A canceled one isn't.
- A booking that's left early is chosen by its dates as booked, and as one room, if it has a group
  or its guest gave up another booking for a kept night. It always takes a shift that way.
- Of equally likely replacements, the one that gives back the fewest nights wins.
- A room that's left early replaces a booking that has none of the kept nights only if the nights
  given back outlast that, or are a price drop that lasts until an hour before.
- Nights that are given back aren't replaced by a booking that leads back to them (rule 4).
- In `bookings`, a check-in's rooms that stay to the end come first, and then two rows for each
  early check-out. What they replaced has a row for those that stay, and one for each check-out.
- A stay whose last nights move to another hotel counts at the hotel of the nights that were kept.

Stays
- A block and the members who took its rooms are one stay. Its unclaimed rooms, and those of the
  members who then cancel, are "lost from stays that went ahead".
- Other members are stays of their own, and count as more demand: while the block is still held, if
  later members filled it, or if their nights fit none of the parts in which it was released.
- Back-to-back bookings are paired room for room, and not if one was given up more than the window
  before the other was made. A room that was rebooked with the same arrival or departure, or came
  back to it later, is still one room there, and so are a room and its duplicate.
- A stay is named after its first booking, and counts at the hotel where it ended up.
- A lost stay is a no-show if any of its bookings was one, and then isn't a true cancellation.
- A booking with no check-in, cancellation or no-show counts as held, even after its dates.

Figures
- Lost rooms are valued at their last rate, and have no repricing loss.
- Nights that a replacement leaves off are "dropped when dates changed", and aren't in the lost
  rooms or lost revenue. Nights that it adds are new demand.
- If a price drop's rooms go different ways, the one that lasts carries on the first booking's rate
  and demand. One that's a duplicate of that first booking is the spare room, on every night.
- If two rooms were booked at the same moment, were rebooked as one booking and only one is kept,
  the first rate is usually that of the one whose code sorts last.
- After a move, the first hotel's demand ends on the day that the other hotel was booked.
- The build-up uses hindsight, and counts rooms at the end of each day. In the summary it leaves out
  nights after the last event.
- In CSV, a row with a negative number has all its cells in quotes, except in `shifts`.

Input
- There are no amendments or currencies. An amendment has to come as a
  cancellation and a new booking, and all rates have to be in one currency.
- An event's day is its date as written. For ordering, a time with no offset is read as UTC.
- The first contradiction stops the run, with its line: a code that's booked twice, an event for a
  booking that isn't in the file or isn't made yet, more rooms ended than were booked, more checked
  out than are in, or an ending with another guest, hotel or dates.
- A file whose total value or room nights don't fit in 64 bits is refused.
