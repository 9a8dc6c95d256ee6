# Reviews

## 8 January 2027, of 2805f15

Four bugs, none of them in the recorder's arithmetic. Times are UTC on 1 March 2027 unless they say otherwise. The recorder holds 300 GB, and a contact lasts 10 minutes at 10 GB a minute.

### Bugs, worst first

**1. A report can replace a colleague's without being stopped.**
- Input: Wheat is 60 GB at 10:00, promised by 12:00. Kiruna is at 11:00 and Troll at 13:00. At 11:30 the coordinator opens Kiruna's report form, and hasn't typed yet. A lead reports 25 GB. A few seconds later the coordinator types 60 and presses Save.
- Right: the save is stopped. NOTES.md says so "if someone else has reported on that contact since its form was opened".
- Seen: the empty field turns to "25.0" with no message, and the first press saves 60 GB in its place. Wheat goes from late, at 13:04, back to delivered at 11:06. If a saved 60 is corrected to 80 and back while the form is open, there's no sign at all, and the save goes through too. It's stopped if the coordinator had begun typing. Seen in scenes, and with other amounts in Chromium.

**2. A Turkish station in capitals is added beside its own contact.**
- Input: Şanlıurfa is saved at 11:00 on 2 March for 5 minutes. Paste `ŞANLIURFA, 2027-03-02 11:06, 5, 10`.
- Right: "0 added, 1 updated, 0 unchanged", since stations are compared ignoring case.
- Seen: "1 added, 0 updated, 0 unchanged", so the plan counts one pass twice. A row that shifts it by less is refused for overlapping its own contact. Tromsø and Weißenfels do match their capitals.

**3. One stray tab refuses a good list, and blames a good row.**
- Input: `Kiruna, 2027-03-01 11:00, 10, 10`, then a line with only a tab, then `Troll, 2027-03-01 13:00, 10, 10`.
- Right: both are added, since NOTES.md says that blank rows are skipped. They are if that line has only a space.
- Seen: "Row 1: It needs a station, a start, the minutes and the GB a minute." Row 1 has all four, and the tab can't be seen. A tab at the end of the last row does the same.

**4. A bad quote is named ahead of an earlier bad row.**
- Input: `Kiruna, noon, 10, 10`, then `"Troll, 2027-03-01 13:00, 10, 10`.
- Right: row 1, since NOTES.md says "Of several bad rows, the first is named."
- Seen: "Line 2 can't be read. Check its quotes." Nothing is saved, so this is slight.

### For the owner to decide

The rules allow each of these, and most are named in README.md or NOTES.md. I tried each, and each could hurt someone.

1. **A pass that moves by more than 10 minutes counts twice.** Wheat is 300 GB, and Kiruna is at 11:00. Pasting Kiruna at 11:11 leaves both contacts, and the count of "1 added" is the only hint. A 200 GB picture at 12:00 is then accepted, and would overfill the real recorder by 100 GB.
2. **A list undoes changes that were made by hand.** Kiruna was canceled, and Troll was cut to 2 GB a minute. The next list, with each a minute later, brought Kiruna back and put Troll at 10 again. The screen and the log give only counts, so nobody is told which contacts changed.
3. **A report can force a capacity that isn't true.** The recorder had been lowered to 200 GB, and a failed contact left 250 GB on board. The report needed the capacity raised, and I chose 300. It then couldn't go back to 200, and another 50 GB picture was accepted.
4. **A mistyped report does lasting harm.** Reporting 20 GB for 200 bumped Rice, and correcting it at once left Rice bumped. A picture that was not recorded, and was planned again before the correction, isn't put back, so the app showed 100 GB on board where there would be 250.
5. **A picture with no contact can turn late with nobody told.** Flood put 100 GB ahead of Wheat before there were contacts. Pasting Kiruna at 11:00 and Troll at 13:00 said "Nothing else in the plan would be made late", and logged no broken promise. Wheat then arrived 1 h 6 min late.
6. **A failure can't always be entered.** A contact that's under way can't be reported yet, and seven days after its end it's too late. Meanwhile, or for good, its data counts as sent.
7. **A change that harms too many pictures can't be made.** In a full plan of 105 pictures a day, canceling one contact made 9,310 late, and was saved. A list that harmed 11,083 got only "the request is too large", after the tick.
8. **One pass that has begun refuses a whole list,** even if its row is unchanged. That's the open question in NOTES.md.

### What I tried, and found right

- On the built server: about 1,800 random lists among random pictures, against a minute-by-minute model of my own. The refused row, the counts, the bumps, what needed a tick, each arrival and pasting twice all agreed.
- A stranger's calls, a repeated save, twelve planners racing for the last room, eight pastes of one list at once, a restart, and a second server on the same data.
- Odd rows: a byte-order mark, seconds, time zones, a header, quoted commas and decimal commas. Odd sizes in a form, markup in a title, and days in the years 1 and 9999.
- In scenes: five reports in a row on one contact, stale forms for a change and a cancellation, a picture put back while it's being planned again, a lost reply, going offline, a page left open for hours, sorting and paging, and inviting someone twice.
- In Chromium, with 1,335 contacts and 9,310 pictures, no screen took over about 5 seconds.
- A data file that was cut in half starts with the older half of the plan, and warns only in the server's log. That's the store's way, so it isn't counted as a bug.

### What's called proved

I planted three slips together in a copy, and every claim was still proved. README.md now says that each of these jobs is only tested.
- Reading a plan left out the pictures that are already on board. The store's own check for room reads it in the same way.
- A pasted row was matched by a start that was 30 minutes off.
- A report was checked at the typed amount, and saved as 0 GB.

## 8 January 2027, a second review, of 89b4eef

The code is the same as above, so those four bugs are still open. This review looked at what that one didn't: forms that are left and come back, a table from one day to the next, accounts, upgrades and phones. It found three more bugs, all in the page. Times and sizes are as above.

### Bugs, worst first

**1. A form comes back with a different time, and doesn't say so.**
- Input: at 09:58 a planner opens "Add a picture", where "Taken at" is 11:00, and leaves that as it is. They enter Oats, 5 GB, promised by 23:00. They click Contacts to check something, press Back at 10:01, and click "Add to the plan".
- Right: Oats is planned for 11:00, or the page says that the time has changed. Everything else comes back as they left it, so they have no reason to read it again.
- Seen: "Taken at" is now 12:00, with no message, and Oats is saved for 12:00. A reload does the same, and so does "Add a contact", where Svalbard at 11:00 was saved for 12:00. A form that stays on the screen keeps its time. Seen in scenes.

**2. Contacts are left out of a table, with no sign that there are more.**
- Input: 1 March has 26 contacts, and 2 March has 15. On 1 March, set the contacts' "Rows per page" to 10, and click "Next day".
- Right: all 15 are listed, or there's a way to the next page.
- Seen: the first 10 are listed, with no count, no pages and no "Rows per page", so the list looks whole. A reload brings back the other five. "Contacts to come" does it by itself while it's open: when the first of 26 ends, it shows 10 of the 25. Seen in scenes, and the first case in Chromium too.

**3. A long name with no spaces breaks the layout.**
- Input: a picture named `S2A_MSIL1C_20270109T101031_N0511_R022_T32UQD_20270109T122250`, which is the 60 characters that are allowed.
- Right: the name wraps, as it does in a forecast's list.
- Seen: on a phone that's 390 pixels wide, the picture's page is 839 wide and its form is 862. Nothing is lost, so this is slight. Seen in Chromium.

### For the owner to decide

The rules allow each of these. I tried each, and each could hurt someone.

1. **After an upgrade, a report that all went well can lose a delivered picture.** On the release of 2e20ed1, Wheat was 250 GB and was delivered, and the capacity was then lowered to 200 GB. After upgrading, I reported the full amount for an earlier contact that had nothing to send. With the tick, Wheat became "Not recorded". Raising the capacity didn't let a correction put it back. README.md says only that such a day "may be drawn overfilled".
2. **A removed lead can come back by their own invitation.** Ann, a lead, invited a second address as a lead, and was then disabled. The link still worked, and gave a lead's account. Whoever disables a lead has to withdraw that lead's invitations too, and People doesn't say who sent each.
3. **The log can't tell two people with one name apart.** Every lead that ADMIN_EMAIL adds is called "Admin", and no screen renames someone who has joined. With two of them, the entries of both read "Admin".
4. **A day's totals leave out its worst failures.** A report left one of a day's four pictures not recorded, and bumped another. The day said "On time 1 of 2", and neither picture was on it. A picture that a report shows to have been delivered late isn't in "At risk", so nothing draws its desk's attention to it.
5. **A station that looks the same can count twice.** "Punta Arenas" was saved. A row six minutes later, with a no-break space or two spaces in that name, was forecast as a second contact beside it.

### What I tried, and found right

- Accounts, on the built server: two leads demoting each other at once, 20 times, which always left one. Inviting a member again, the link of a disabled or withdrawn invitation, ADMIN_EMAIL set to a member's or an invited address, no mail settings, and DATA_THERE with no data.
- Data from 2e20ed1 opens with its pictures, contacts and log. That release then refuses to start on the newer data, and leaves it whole.
- In scenes: someone's role is changed, or they're disabled, with a form open. Two planners change one picture. A picture is bumped or withdrawn while its form is open. A reload with a pasted list or a report typed in. Bad dates, ids and cursors in the address, and "1,200" and "250,5" in English and German browsers.
- In Chromium: typing a day key by key, a time that the device's zone skips, Back after signing out, and nine screens at a phone's width.
- An 8,000 GB recorder with 8,925 pictures, about 1,000 of them on board at once. The day, a picture's page and its form each drew in under a second.
- I couldn't try a backup, since `stet deploy docker` doesn't run with this copy of the toolchain.
