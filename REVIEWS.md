# Reviews

## 8 January 2027, of 419fbea

One small bug, and none in the ranking, the pairs, the pin, saving or links.

### What was tried

All of it was on the built page, in Chromium, with mouse, key and touch events.

- 400 random plans, against a model written apart from the code: with and without a week or a pin, in
  weeks when clocks change, and at offsets from UTC−12 to UTC+14. It compared the first five times,
  their counts and names, the totals, the verdict's headline, each pair's reach and catch, invitations
  and calendar files. Only three plans had a second pair. All agreed, except three with Casablanca in
  2099, where the browser's time zones differ from the model's.
- Double clicks, Undo in fields and dialogs, half-typed names and cities, odd names, two tabs, damaged
  links, a link during a question, replacing a plan and getting it back, full storage, an unreadable
  save, the first and last dates, and widths from 320 to 1496 px.
- 500 people with a week and a pin. A change of length took about half a second.

### Bug

**A double click on a dialog's button, or on a city in the list, brushes the open person's week.**

- **Input:** in a 1440 × 900 window, open the example and click Amara. Press **Pick a week**, enter
  15 March 2027, and double-click **Use this week**.
- **Right answer:** the week is set, and she still has 68 free half hours. README.md says that setting
  the week "is one step to undo, and changes nobody's marks, total or saved offset".
- **What it did:** she has 69, and is saved as free on Saturday 12:00–12:30, with no message. One Undo
  takes back that mark and leaves the week.
- **It can change the answer.** Make Ann free 09:00–17:00 every day, and Bo only Sat 12:00–13:00, both
  at UTC. Open Ann, choose the Busy brush, and set the week as above. "Everyone can meet" becomes "No
  time suits everyone".
- Double-clicking **Cancel** in "Start a new plan?" also adds a free half hour, and so does
  double-clicking Casablanca after typing "an" in City. All three happen at 1280 × 720 and
  1920 × 1080 too.

### For the owner to decide

Each of these was seen. They follow README.md or the ticket, but could hurt a user. The worst is first.

1. **Rewording a city can move someone by an hour.** Kim has Sydney, saved in January as UTC+11, and is
   free Mon 09:00–10:00. In the week of 5 July 2027 she's on UTC+10. Change her city to "Sydney office",
   and she's on UTC+11, so the suggestion moves from Sun 23:00 to 22:00 UTC. The new offset is shown,
   but nothing warns that it changed.
2. **Without a week, a city's offset goes stale.** Pick London in January, and open the plan in July.
   The list still says London and UTC, and the invitation gives that person 09:00 (UTC), when their
   clock will show 10:00. On the page, only Help mentions it.
3. **A pin can hide the only time that suits everyone.** Ann is free Mon 09:00–10:30, and Bo
   09:00–10:00. Pin 09:30. The verdict is "Everyone can meet", but the list has only the pin, for 1 of
   2, and nothing names 09:00.
4. **The organizer's own clock isn't followed through the week.** On a device in New York, in the week
   of 8 March 2027, 15:00 UTC on the Sunday is listed as 10:00, when her clock will show 11:00. The
   page does say UTC−5.
5. **On a clock that's a quarter hour off theirs, a stroke marks more or less than was meant.** For
   someone at UTC+5:45, seen in UTC, dragging over 09:00–10:00 frees 08:45–10:15, and 08:45 is
   suggested. With the keys, the same hour frees 08:45–09:45. The grid shows what was marked.
6. **Each calendar download has new identifiers,** so a corrected time is added beside the old one.
7. **Some work can't be got back from the page.** A replaced plan is only in Undo, which a reload
   empties. An unreadable save gives way to the example at the next edit, and its warning goes. Its
   text stays in the browser's storage, as "plan.unread".

## 8 January 2027, a second review, of 40d485e

Two small bugs, both from a field that's left while it's being typed in. None in the ranking, the
pairs, the clocks, undo, saving or links. The code is as the review above saw it.

### What was tried

All of it was on the built page, in Chromium, and it went where the review above didn't.

- 300 plans built to have catches, 170 of them with a second pair, against a model written apart from
  the code. It compared both pairs and the first five times, down to their ties, and the second pair's
  invitation and calendar file. All agreed.
- 25 random sessions of 60 steps, mixing edits, weeks, picks and pins. Undo and Redo always gave back
  the right save, and a link copied along the way gave another browser the same plan and suggestions.
- The offsets shown for all 106 cities in 53 weeks from 4 January 2027. They match the system's time
  zones, except for Casablanca and Vancouver, where they match the browser's.
- Going from a field straight to the grid or another tab, typing through an input method, pasted lists
  of names, twelve browser locales, Back and Forward, blocked storage, a pin with no people, two
  fingers, a phone on its side, and high contrast.

### Bugs

**1. A stroke that's begun straight after typing a name or city marks more than was dragged over.**

- **Input:** in a 1024 × 768 window, open the example, click Amara and choose the Busy brush. Add a
  letter to her name. Without pressing Enter, drag the mouse over Wed 07:00–08:00.
- **Right answer:** just that hour is busy, and Wed 08:00–09:00 is still the first single time, as it
  is if Enter is pressed first. README.md says that a stroke marks the half hours that it touches, "and
  no others".
- **What it did:** the grid jumped up 40 px as the button went down, and 07:00–09:30 was saved as busy.
  She's required, so Wed 08:00–09:00 left the list. With the Free brush, a click that slips by one pixel
  frees two hours. The grid shows the extra marks, and Undo takes them back.
- **It isn't only the example, or a narrow window.** At 1440 × 900, in the week of 18 January 2027, shown
  in UTC, give Kim UTC+1 and free weekdays 9–17. Press **See it in UTC**, choose Busy, and type "Sydney"
  in City. Click the middle of Wed 04:00, slipping by one pixel. She loses 15:00–15:30 on Tuesday as
  well as on Wednesday.
- A finger's tap wasn't affected.

**2. Looking at another tab in the middle of typing changes what was typed.**

- **Input:** with Ann and Bo at UTC, open Ann and type "New " in City, with its space. Go to another
  tab, come back, type "York" and press Enter.
- **Right answer:** she's in New York, at UTC−5, as she is without the visit. README.md says that typing
  is saved when the page is left, but the field still has the focus, and she typed the space.
- **What it did:** she's in "NewYork", and still at UTC.
- In the same way, the title "Launch plan" became "Launchplan", and renaming Ann "Bo Li" gave "Bo 2Li".
  Emptying her name, visiting another tab and then typing "Cy" gave "AnnCy".

### For the owner to decide

Each of these was seen. None breaks a stated rule, but each could hurt a user. The worst is first.

1. **Clicking a suggestion's number on the grid picks another time.** The number is drawn halfway down
   the outline, and a click just below its centre picks the next half hour. In the example, "3" is
   Tue 09:00, for 8 of 12, but that click picks 09:30, for 6 of 12. The line under the grid does say so.
2. **Times that have passed are suggested, with no warning until the whole week is over.** At 12:45 UTC
   on Friday 8 January 2027, with the example in that week, the pair and all five times were past.
3. **A picked pair can come to overlap, with no warning.** Ann is free Mon 09:00–10:30, and Bo
   10:00–13:00. Pick the pair, and make the length 90 minutes. The page now offers 09:00 and 10:30, but
   the invitation is for 09:00–10:30 and 10:00–11:30, and nothing says that those need two hosts.
4. **Enter in City takes any city that holds the letters.** "LA" gives Lagos, "EST" Bucharest, "IST"
   Istanbul and "York" New York, each with its clock. The list shows the city first.
5. **Pinching a person's grid on a phone brushes it, and doesn't zoom.** One pinch freed 13:00–17:00 on
   two days.
6. **In high contrast, a person's grid has no colours or lines,** so free and "if needed" look the same.
   The open person's name can hardly be read in the list.
7. **Only a plain comma separates names.** A pasted column of Ann, Bo and Cy adds one person, "Ann Bo
   Cy". So does a list with semicolons or Chinese commas, while "Smith, Jo" adds two.
8. **When a clock goes back, an invitation can give an hour as no time at all.** Ann, in New York, is
   free Sun 01:00–02:00 in the week of 1 November 2027. Her line for the first suggestion is
   "Sun 7 Nov 2027 01:30–01:30 (UTC−4)".
