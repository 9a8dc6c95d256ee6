# Notes

## Open questions
None.

## Rules that always hold

| Who | Sees | Changes |
|-|-|-|
| A visitor, or someone who has joined and is waiting | Nothing of the plan | Nothing |
| An observer | The whole plan and its activity | Nothing |
| A farming, mapping or flood planner | The same | Their own desk's pictures |
| The ground coordinator | The same | Contacts, their reports, and the recorder's capacity |
| The mission lead | The same, and everyone's email address | All of those, and people's roles |

1. The plan never overfills the recorder, now or at any later time. A picture that would overfill it
   is refused, even when two planners save together. One that fills it exactly is accepted. That
   holds after any report or correction too.
2. Data goes down oldest first, and only during a contact.
3. A picture is delivered only when all of it has been sent.
4. Nobody makes another picture miss its promise, bumps one, or leaves one not recorded, without
   having been shown that picture and what would happen to it.
5. Only its own desk or the mission lead adds, changes or withdraws a picture. All that the
   coordinator can do to one is bump it, or by a report leave it not recorded or put it back.
6. Only the coordinator or the mission lead changes the contacts or the capacity, or reports.
7. A report is the only way to alter the past. Otherwise nobody adds, changes or removes a picture
   that has been taken, or a contact that has begun. A report leaves its contact's station, time,
   length and rate as they were, and what was on board before it began. Setting the capacity changes
   nothing that's shown for an earlier minute.
8. The satellite talks to one station at a time, so contacts never overlap.
9. Every change to the plan is logged under the name of whoever made it, and the log is never
   rewritten.
10. No forecast says that nothing would be made late while it adds to another picture's backlog, if
    that picture has no contact. A *backlog* is how much of a picture, and of all older ones, no
    entered contact sends.
11. Whoever changes a picture so that it misses its promise is named for that in the log.
12. No contact is shown as sending more than was reported, and no picture is delivered on data that
    a report says never arrived.
13. A pasted list of contacts is saved whole, or not at all.
14. Pasting the same list a second time changes nothing.
15. A suggested time never changes by itself once its form has been typed in.
16. An invitation stops working when its sender stops being a lead.
17. Nobody replaces a report that was made since they opened the form without having been told of it.

## Other rules
- All times are UTC, in whole minutes, and any seconds are dropped. The current minute counts as past.
- Sizes are in gigabytes, to one decimal place.
- A picture takes up all of its room in the minute that it's taken. If a contact is under way, it can
  start down at once.
- Pictures in the same minute go down in the order that they were first added, even if one was moved
  there later.
- A contact frees room steadily as it sends, even for a picture that it doesn't finish.
- A picture that arrives in the very minute that it was promised for is on time.
- A picture that no contact finishes is accepted if it fits, and is shown as having no contact yet.
- Nothing is planned or promised more than 90 days ahead, and a contact lasts at most 180 minutes.
- The recorder holds 300 GB until the coordinator says otherwise. It can't be set below what's on
  board at that moment.
- A capacity holds from the minute when it's set, and the last one set in a minute wins. Every chart
  draws "Full" at the capacity of each minute, and is scaled to the largest that it shows.
- The room beside a day's "Fullest" uses the capacity of that minute. If the day is that full more
  than once, the first such minute counts.
- A promise is the time that the planner enters with the picture, and not the arrival that the app
  first worked out. It has to be later than the picture is taken.
- A planner may make a colleague late, after accepting each late picture. The log says that they did.
- The coordinator isn't refused when a lost contact leaves too little room. Each picture that would
  find no room at its time is *bumped*: it leaves the plan, and waits for its desk to plan it again.
  No desk has priority.
- The warning covers the planner's own desk too, a late picture that would get later, and one that
  would be pushed past the last contact.
- Every forecast lists each other picture that has no contact both before and after the change, and
  whose backlog grows, with how much more it would wait for. These need no tick, never stop a save,
  and aren't logged. A picture that doesn't fit gets only its refusal, and no lists.
- A planner may add a picture that will itself be late, or have no contact, once the form has said
  so. If it would miss its promise by more than the form showed, the save is refused until they look
  again. The same goes for a change.
- When a change to a picture makes that picture miss its promise, or miss it by more, the log lists
  it first among the broken promises, and no tick is needed. Each lateness is from the promise that
  it had at the time, and having no contact is worse than any. A new picture isn't listed, nor is a
  bumped one that's planned again.
- A withdrawal is stopped if the picture has been changed, bumped, left not recorded or planned again
  since it was shown.
- An empty form for a picture or a contact suggests the hour after next, or noon if it's for a later
  day. One that comes back with what was typed has the time that it showed, and if that has passed,
  it's refused like any past time.
- Every table of contacts either lists them all, or shows how many there are and has pages.
- A search of the pictures doesn't look at their times.
- The count beside "At risk" is of a planner's own desk, and for anyone else of every desk.

### Invitations
- An invitation is from whoever sent it last. Changing its role doesn't change whom it's from.
- Disabling a lead, or giving them another role, withdraws every invitation of theirs that hasn't
  been accepted, whatever its role. Restoring the lead doesn't bring it back, and its address can be
  invited afresh.

### Pasted lists
- A row *matches* a contact that was saved before the paste if their stations are the same and their
  starts are at most 10 minutes apart. If two qualify, it's the nearer, or on a tie the earlier.
  Stations are compared ignoring case, any spaces around them, and how an accent was typed.
  The letters i, I, ı and İ are one letter, and any run of spaces, of any kind, is one space.
- A matched contact takes the row's start, minutes and rate, and keeps its own spelling of the
  station. If all three are the same already, it's *unchanged*. A row with no match is added, and a
  contact that no row matches stays as it is.
- If two rows match the same contact, the list is refused at the second.
- A row whose time has passed is refused, even if it's the same as its contact.
- A row that matches a contact that has begun is refused, by rule 7, and isn't added beside it.
- Overlaps are judged on the contacts as the whole list would leave them. The refusal names the row
  that overlaps, or the second if two rows do, even if that one is unchanged.
- Of several bad rows, the first is named. A bad row still matches its contact if its station and its
  start can be read, so no earlier row is blamed for overlapping that contact's old time.
- Blank rows are skipped, but count toward the number of a row that's refused.
- A list has a forecast, as a change to one contact does. By rule 4, it needs a tick if the list as a
  whole would make any picture late or later still, or bump one. Its chart is of the time around its
  first row.
- The message after a save gives how many were added, updated and unchanged. The log gets one entry
  with those counts and the broken promises, or none if nothing was added or updated.

### Reports
- A *report* is how much a contact's station received, from 0 up to its minutes times its rate. It
  can be made or corrected from the minute when the contact ends until the same minute seven days
  later, and the latest stands. A contact with no report went as planned.
- Saving the same amount again does nothing. A first report is saved and logged even if it moves
  nothing.
- A reported contact sends oldest first and at its rate until it has sent that much, and then
  nothing. Time when it had nothing to send doesn't count toward that. What it didn't send keeps its
  place in the queue, and every arrival, chart, total and check for room follows, for past days too.
- Each report goes afresh through the pictures whose time is after the contact's first minute, oldest
  first. One still to be taken that finds no room is bumped, and no correction undoes that.
- One whose time has passed, and that finds no room under the capacity of its own minute, is *not
  recorded*. It's treated as a bumped picture, but reads "Not recorded", and its page says why.
- One that was not recorded and now finds room is put back at its own time, even if that takes the
  room of a newer one.
- A report is refused if the recorder would still hold more now than it can, and the refusal says how
  much. Once the capacity has been raised and the report saved, an earlier minute may be overfilled.
- A report's tick covers each picture that would be late, later still, bumped or not recorded, even
  one that was shown as delivered. A tick for a bump doesn't cover the picture once its time has passed.
- The form names the pictures that would be put back, with when each arrives. They need no tick and
  aren't logged as broken promises, even if they're late.
- A report is stopped if someone else has reported on that contact since its form was opened, whether
  or not anything had been typed, and even if the amount is back to what it was. The form says that
  there's a newer report, gives its amount, and has a tick to replace it, which covers only that one.
- A report's form that's reloaded, or come back to, after a newer report starts afresh from that
  report. What had been typed is only quoted in a notice.
- The log gives a report's contact, its amount, any amount that it replaces, the pictures put back
  and the broken promises.
- "Recent contacts" lists those that can still be reported, newest first. There and on its day, a
  reported contact reads "Received 25 GB", or "Failed" for 0, even if it had less than that to send.
- A chart marks a contact whose report *held data back*, which means that it would have sent more
  without the report. So a failed contact that had nothing to send isn't marked.
