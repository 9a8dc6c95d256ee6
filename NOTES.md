# Notes

## Rules that always hold

1. **The plan never overfills the recorder,** now or at any later time. That holds when two people
   save together, and after any report or correction. A picture may fill it exactly.
2. **Data goes down oldest first,** and only during a contact. A picture is delivered only when all
   of it has been sent.
3. **Contacts never overlap,** since the satellite talks to one station at a time.
4. **Nobody harms another picture without having been shown it,** and ticked to accept what would
   happen to it. To *harm* a picture is to make it late or later still, push it past the last
   contact, bump it, or leave it not recorded. That includes a picture of their own desk, and one
   that was shown as delivered. Any desk may harm any other in this way, and none has priority.
5. **A forecast lists each other picture that has no contact and would wait for more data,** with
   how much more, and then never says that nothing would be made late. Those are the pictures that
   have no contact both before and after the change, and whose *backlog* grows: how much of it, and
   of all older ones, no entered contact sends. They need no tick, never stop a save, and aren't
   logged.
6. **People see and change only what their role allows.** All that the coordinator can do to a
   picture is bump it, or by a report leave it not recorded or put it back.

   | Who | Sees | Changes |
   |-|-|-|
   | A visitor, or someone who has joined and is waiting | Nothing of the plan | Nothing |
   | An observer | The whole plan and its activity | Nothing |
   | A farming, mapping or flood planner | The same | Their own desk's pictures |
   | The ground coordinator | The same | Contacts, their reports, and the recorder's capacity |
   | The mission lead | The same, and everyone's email address | All of those, and people's roles |

7. **A report is the only way to alter the past.** Otherwise nobody adds, changes or removes a
   picture that has been taken, or a contact that has begun. A report leaves its contact's station,
   time, length and rate as they were, and what was on board before it began. A capacity holds from
   the minute when it's set, and changes nothing that's shown for an earlier one.
8. **No contact is shown as sending more than was reported,** and no picture is delivered on data
   that a report says never arrived.
9. **Nobody replaces a report that was made since they opened the form without being told of it,**
   whether or not they had typed anything, and even if the amount is back to what it was. The form
   gives the newer amount, and has a tick to replace it, which covers only that report.
10. **Every change to the plan is logged** under the name of whoever made it, with the promises that
    it broke, and the log is never rewritten.
11. **Whoever changes a picture so that it misses its own promise, or misses it by more, is named
    for that.** The log lists it first among the broken promises, and it needs no tick. Each lateness
    is from the promise that it had at the time, and having no contact is worse than any. A new
    picture isn't listed, nor is one that was out of the plan and is planned again.
12. **A pasted list is saved whole or not at all,** and pasting it a second time changes nothing.
13. **A suggested time never changes by itself once its form has been typed in.** A form that comes
    back with what was typed has the time that it showed, which is refused if it has passed.
14. **An invitation stops working when its sender stops being a lead,** by being disabled or given
    another role. Its sender is whoever sent it last, whatever its own role is or becomes. Restoring
    the lead doesn't bring it back, and its address can be invited afresh.

## Other rules

### Times and sizes
- All times are UTC, in whole minutes, and any seconds are dropped. The current minute counts as past.
- Sizes are in gigabytes, to one decimal place.
- Nothing is planned or promised more than 90 days ahead, and a contact lasts at most 180 minutes.

### Pictures
- A picture takes up all of its room in the minute that it's taken. If a contact is under way, it can
  start down at once. A contact frees room steadily, even for a picture that it doesn't finish.
- Pictures in the same minute go down in the order that they were first added, even if one was moved
  there later.
- A promise is the time that the planner enters, and has to be later than the picture is taken. A
  picture that arrives in that very minute is on time.
- A picture that fits may be added or changed though it will itself be late, or have no contact yet,
  once the form has said so. If it would miss its promise by more than the form showed, the save is
  refused until its planner looks again.
- The forecast for a picture that doesn't fit has only its refusal, and no lists.
- A withdrawal is stopped if the picture has been changed, bumped, left not recorded or planned again
  since it was shown.

### Room
- The recorder holds 300 GB until the coordinator says otherwise. It can't be set below what's on
  board at that moment, and the last capacity that's set in a minute wins.
- The coordinator isn't refused when a change or a report leaves too little room for what's to come.
  Each picture that would find no room at its time is *bumped*, oldest first: it leaves the plan, and
  waits for its desk to plan it again.

### Pasted lists
- A row *matches* a contact that was saved before the paste if their stations are the same and their
  starts are at most 10 minutes apart. If two qualify, it's the nearer, or on a tie the earlier.
- A matched contact takes the row's start, minutes and rate, and keeps its own spelling of the
  station. If all three are the same already, it's *unchanged*. A row with no match is added.
- A row is refused if its time has passed, even if it's unchanged. So is one that matches a contact
  that has begun, or the same contact as an earlier row.
- Overlaps are judged on the contacts as the whole list would leave them. The refusal names the row
  that overlaps, or the second if two rows do, even if that one is unchanged.
- Of several bad rows, the first is named. A bad row still matches its contact if its station and its
  start can be read, so no earlier row is blamed for overlapping that contact's old time.
- Blank rows are skipped, but count toward the number of a row that's refused.
- A list's forecast and its tick are for the list as a whole. Its chart is of the time around its
  first row.
- The message after a save gives how many were added, updated and unchanged. The log gets one entry
  with those counts, or none if nothing was added or updated.

### Reports
- A *report* is how much a contact's station received, from 0 up to its minutes times its rate. It
  can be made or corrected from the minute when the contact ends until the same minute seven days
  later, and the latest stands.
- Saving the same amount again does nothing. A first report is saved and logged even if it moves
  nothing.
- A reported contact sends at its rate until it has sent that much, and then nothing. Time when it
  had nothing to send doesn't count toward that. What it didn't send keeps its place in the queue,
  and every arrival, chart, total and check for room follows, for past days too.
- Each report goes afresh through the pictures whose time is after the contact's first minute, oldest
  first. One whose time has passed, and that finds no room under the capacity of its own minute, is
  *not recorded*. It's out of the plan as a bumped one is, and its page says why. A tick for a bump
  doesn't cover that.
- One that was not recorded and now finds room is put back at its own time, even if that takes the
  room of a newer one. The form names these, with when each arrives. They need no tick and aren't
  logged as broken promises, even if they're late.
- A report is refused if the recorder would still hold more now than it can, and the refusal says how
  much. Once the capacity has been raised and the report saved, an earlier minute may be overfilled.
- A report's form that's reloaded, or come back to, after a newer report starts afresh from that
  report. What had been typed is only quoted in a notice.
- The log gives a report's contact, its amount, any amount that it replaces, and the pictures put back.

### Screens
- An empty form for a picture or a contact suggests the hour after next, or noon if it's for a later
  day.
- Every chart draws "Full" at the capacity of each minute, and is scaled to the largest that it shows.
- A chart marks a contact whose report *held data back*, which means that it would have sent more
  without the report. So a failed contact that had nothing to send isn't marked.
- The room beside a day's "Fullest" uses the capacity of that minute. If the day is that full more
  than once, the first such minute counts.
- "Recent contacts" lists those that can still be reported, newest first. There and on its day, a
  reported contact reads "Received 25 GB", or "Failed" for 0, even if it had less than that to send.
- Every table of contacts either lists them all, or shows how many there are and has pages.
- A search of the pictures doesn't look at their times.
- The count beside "At risk" is of a planner's own desk, and for anyone else of every desk.
