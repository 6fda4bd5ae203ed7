# Reviews

## 8 January 2027, of 419fbea

One small bug, and none in the ranking, the pairs, the pin, saving or links.

### What was tried

All of it was on the built page, in Chromium, with mouse, key and touch events.

- 400 random plans, against a model written apart from the code: with and without a week or a pin, in
  weeks when clocks change, and at offsets from UTC−12 to UTC+14. It compared the first five times,
  their counts and names, the totals, the verdict's headline, each pair's reach and catch, invitations
  and calendar files. Only three plans had a second pair. All agreed, except three with Casablanca in
  2099, where the browser's time zones differ from the model's.
- Double clicks, Undo in fields and dialogs, half-typed names and cities, odd names, two tabs, damaged
  links, a link during a question, replacing a plan and getting it back, full storage, an unreadable
  save, the first and last dates, and widths from 320 to 1496 px.
- 500 people with a week and a pin. A change of length took about half a second.

### Bug

**A double click on a dialog's button, or on a city in the list, brushes the open person's week.**

- **Input:** in a 1440 × 900 window, open the example and click Amara. Press **Pick a week**, enter
  15 March 2027, and double-click **Use this week**.
- **Right answer:** the week is set, and she still has 68 free half hours. README.md says that setting
  the week "is one step to undo, and changes nobody's marks, total or saved offset".
- **What it did:** she has 69, and is saved as free on Saturday 12:00–12:30, with no message. One Undo
  takes back that mark and leaves the week.
- **It can change the answer.** Make Ann free 09:00–17:00 every day, and Bo only Sat 12:00–13:00, both
  at UTC. Open Ann, choose the Busy brush, and set the week as above. "Everyone can meet" becomes "No
  time suits everyone".
- Double-clicking **Cancel** in "Start a new plan?" also adds a free half hour, and so does
  double-clicking Casablanca after typing "an" in City. All three happen at 1280 × 720 and
  1920 × 1080 too.

### For the owner to decide

Each of these was seen. They follow README.md or the ticket, but could hurt a user. The worst is first.

1. **Rewording a city can move someone by an hour.** Kim has Sydney, saved in January as UTC+11, and is
   free Mon 09:00–10:00. In the week of 5 July 2027 she's on UTC+10. Change her city to "Sydney office",
   and she's on UTC+11, so the suggestion moves from Sun 23:00 to 22:00 UTC. The new offset is shown,
   but nothing warns that it changed.
2. **Without a week, a city's offset goes stale.** Pick London in January, and open the plan in July.
   The list still says London and UTC, and the invitation gives that person 09:00 (UTC), when their
   clock will show 10:00. On the page, only Help mentions it.
3. **A pin can hide the only time that suits everyone.** Ann is free Mon 09:00–10:30, and Bo
   09:00–10:00. Pin 09:30. The verdict is "Everyone can meet", but the list has only the pin, for 1 of
   2, and nothing names 09:00.
4. **The organizer's own clock isn't followed through the week.** On a device in New York, in the week
   of 8 March 2027, 15:00 UTC on the Sunday is listed as 10:00, when her clock will show 11:00. The
   page does say UTC−5.
5. **On a clock that's a quarter hour off theirs, a stroke marks more or less than was meant.** For
   someone at UTC+5:45, seen in UTC, dragging over 09:00–10:00 frees 08:45–10:15, and 08:45 is
   suggested. With the keys, the same hour frees 08:45–09:45. The grid shows what was marked.
6. **Each calendar download has new identifiers,** so a corrected time is added beside the old one.
7. **Some work can't be got back from the page.** A replaced plan is only in Undo, which a reload
   empties. An unreadable save gives way to the example at the next edit, and its warning goes. Its
   text stays in the browser's storage, as "plan.unread".
