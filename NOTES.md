# Notes

## Open questions
The brief leaves this open. It has the answer that the app gives today.

- **What if a past contact failed?** The app has no telemetry, and takes the past to have gone as
  planned. There's no way to say otherwise yet, even of a contact that's under way. The real recorder
  then holds more than the app shows, so a picture that would overfill it can be accepted.

## Rules that always hold

| Who | Sees | Changes |
|-|-|-|
| A visitor, or someone who has joined and is waiting | Nothing of the plan | Nothing |
| An observer | The whole plan and its activity | Nothing |
| A farming, mapping or flood planner | The same | Their own desk's pictures |
| The ground coordinator | The same | Contacts, and the recorder's capacity |
| The mission lead | The same, and everyone's email address | All of those, and people's roles |

1. The plan never overfills the recorder, now or at any later time. A picture that would overfill it
   is refused, even when two planners save together. One that fills it exactly is accepted.
2. Data goes down oldest first, and only during a contact.
3. A picture is delivered only when all of it has been sent.
4. Nobody makes another picture miss its promise, or bumps one, without having been shown that
   picture and what would happen to it.
5. Only its own desk or the mission lead adds, changes or withdraws a picture. All that the
   coordinator can do to one is bump it.
6. Only the coordinator or the mission lead changes the contacts or the capacity.
7. The past stays as it was. Nobody adds, changes or removes a picture that has been taken, or a
   contact that has begun. Setting the capacity changes nothing that's shown for an earlier minute.
8. The satellite talks to one station at a time, so contacts never overlap.
9. Every change to the plan is logged under the name of whoever made it, and the log is never
   rewritten.
10. No forecast says that nothing would be made late while it adds to another picture's backlog, if
    that picture has no contact. A *backlog* is how much of a picture, and of all older ones, no
    entered contact sends.
11. Whoever changes a picture so that it misses its promise is named for that in the log.

## Other rules
- All times are UTC, in whole minutes, and any seconds are dropped. The current minute counts as past.
- Sizes are in gigabytes, to one decimal place.
- A picture takes up all of its room in the minute that it's taken. If a contact is under way, it can
  start down at once.
- Pictures in the same minute go down in the order that they were first added, even if one was moved
  there later.
- A contact frees room steadily as it sends, even for a picture that it doesn't finish.
- A picture that arrives in the very minute that it was promised for is on time.
- A picture that no contact finishes is accepted if it fits, and is shown as having no contact yet.
- Nothing is planned or promised more than 90 days ahead, and a contact lasts at most 180 minutes.
- The recorder holds 300 GB until the coordinator says otherwise. It can't be set below what's on
  board at that moment.
- A capacity holds from the minute when it's set, and the last one set in a minute wins. Every chart
  draws "Full" at the capacity of each minute, and is scaled to the largest that it shows.
- The room beside a day's "Fullest" uses the capacity of that minute. If the day is that full more
  than once, the first such minute counts.
- A promise is the time that the planner enters with the picture, and not the arrival that the app
  first worked out. It has to be later than the picture is taken.
- A planner may make a colleague late, after accepting each late picture. The log says that they did.
- The coordinator isn't refused when a lost contact leaves too little room. Each picture that would
  find no room at its time is *bumped*: it leaves the plan, and waits for its desk to plan it again.
  No desk has priority.
- The warning covers the planner's own desk too, a late picture that would get later, and one that
  would be pushed past the last contact.
- Every forecast lists each other picture that has no contact both before and after the change, and
  whose backlog grows, with how much more it would wait for. These need no tick, never stop a save,
  and aren't logged. A picture that doesn't fit gets only its refusal, and no lists.
- A planner may add a picture that will itself be late, or have no contact, once the form has said
  so. If it would miss its promise by more than the form showed, the save is refused until they look
  again. The same goes for a change.
- When a change to a picture makes that picture miss its promise, or miss it by more, the log lists
  it first among the broken promises, and no tick is needed. Each lateness is from the promise that
  it had at the time, and having no contact is worse than any. A new picture isn't listed, nor is a
  bumped one that's planned again.
- A withdrawal is stopped if the picture has been changed, bumped or planned again since it was shown.
- A search of the pictures doesn't look at their times.
- The count beside "At risk" is of a planner's own desk, and for anyone else of every desk.
- A pasted list of contacts is added whole, or not at all. Blank rows are skipped, but count toward
  the number of a row that's refused.
