# Find a Meeting Time

This page finds a time for a meeting of people in several time zones. You mark when each person is
free, and it ranks the starting times and names who would miss each. When no single time suits
everyone, it proposes two sessions that together reach the most people.

It has no server, and keeps the plan in your browser. It's written in Stet, whose pages are
experimental, and it has only been tried in Chromium.

## Finding a time

Run `stet run --watch` in this folder, and open http://127.0.0.1:8080. That needs Node 22.15 or later.

The page opens with an example team. These steps replace it, and find an hour for Ann in Lagos and Bo
in Lima, who each work from nine to five.

1. Press **Start your own**, and set **Show times in** to UTC. If the page already has a plan of yours,
   press **New plan** and **Replace** in place of **Start your own**.
2. Type `Ann, Bo` in the field for names, and press **Add**. Ann's week opens.
3. Type `Lagos` in **City**, press Enter, and press **Free weekdays 9–17**.
4. Click Bo. Type `Lima` in **City**, press Enter, and press **Free weekdays 9–17**.
5. The suggestions now say "Everyone can meet". Click the first one, which is Mon 14:00–15:00.
6. Press **Copy invitation**. This is what's copied:

```
Meeting

Mon 14:00–15:00 (UTC)
- Ann: Mon 15:00–16:00 (UTC+1)
- Bo: Mon 09:00–10:00 (UTC−5)

Everyone can come.
```

For other hours, drag over a person's week to brush half hours as free, possible if needed, or busy.
You can also mark someone as **Required**, or choose their **Clock offset** if their city isn't listed.
**Everyone** overlays the weeks, and pointing at a time there shows it on each person's clock.

**Pick a week** gives the plan real dates, and the same button changes or clears them. **Pin this time**
keeps a time at the top of the suggestions, **Add to calendar** downloads it, and **Copy link** shares
a copy of the plan. Press `?` for the keys.

## What's proved, and what's only tested

The proofs cover how the answers are worked out. That means who can come at each time, what a stroke
marks, which times and pairs are suggested, what a pin does to the list, what the verdict and the
invitation say, and when calendar events start and end. They hold for any people and length of
meeting, with or without a week, and for any clocks that change at most once around it.

The page around those answers is only tested. The tests check that it passes on the right people,
length, week, clocks, pin and picked time, and that a click or a key changes only what it should. They
also check that the answers are drawn, copied and downloaded as they are, and the wording that the
proofs leave open, such as "90 minutes". The last tie-breaks, the cities' clocks, typing, undo, saving
and links are only tested too. The proofs don't rule out an internal error that stops an edit, or
blanks part of the page.

Each rule below says which kind it is.

## The rules

Someone *can come* to a session if they're available for all of it. The *viewing clock* is the one that
**Show times in** gives. A plan *has a week* once real dates have been picked for it.

### People

These are proved, in person.stet and plan.stet:

- A person is available exactly when they're free or possible for every minute of the meeting, by what
  their own clock shows at that minute. So a half hour that their clock skips never happens, and one
  that it repeats has its mark both times. With a week, they're busy outside their seven dates.
- A person's total counts each half hour that's brushed as free once. No week, clock or viewing clock
  changes it.
- A person who's added is busy all week.
- Adding or renaming someone gives them the name that was asked for, unless it's taken, and never gives
  them one that is.

These are only tested:

- Marks are on the person's own clock, so changing their offset keeps their nine o'clock at nine.
- A name that's taken gets a number, in a link too. Case, spacing and invisible characters don't make a
  name different, and a name's spaces are tidied. A link's blank name becomes "Someone".

### The week

These are proved, in dates.stet and plan.stet:

- A date gives a week exactly when it's from 2020 to 2099, and that's the Monday to Sunday that holds it.
- Setting, changing or clearing the week removes the pin, and changes nobody's marks or saved details,
  such as their offset. Picking the week that the plan already has changes nothing.
- With a week, sessions overlap only if they share a real minute.

These are only tested:

- A plan without a week repeats and has no dates, so a meeting can run from Sunday into Monday.
- With a week, times are shown with their dates, and lengths are in real time.
- An entry that gives no week is refused, with a reason.
- The page says that a week is over once Sunday has ended on the viewing clock and on everyone's own, so
  it's never said while a time that someone could come to is still ahead. Today's date changes no
  suggestion, so times that have passed are still suggested.

### Clocks and cities

These are only tested, as is looking up a city:

- Picking a city saves the offset that it has today. Without a week, that one is used, even after the
  city's clocks have changed.
- With a week, someone with a listed city follows its real clock, and the list of people shows each
  offset that it has on their seven dates. That's as right as the browser's time zones are. The page
  looks for one change, since no listed city has two within four weeks.
- Anyone else keeps their fixed offset, with a warning if their city is listed but the browser doesn't
  know it.
- With or without a week, choosing an offset by hand removes a listed city's name.
- The viewing clock is a fixed offset, even in a week when your own clock changes. Until one is chosen,
  it's the device's. With a week, that's as it is at noon UTC on the Monday.

### The grids

These are proved, in person.stet, blocks.stet and brush.stet:

- On any viewing clock, each quarter hour has the mark that the person gave that moment, and the overlay
  counts who's free or possible then.
- With a week, a grid has every day on which its people have free or possible time, and adds a day
  before Monday or after Sunday only to reach one. Without a week, it has seven days.
- A stroke marks each of the person's half hours that it touches, even in part, and no others.

These are only tested, as are where the pointer or the keys put a stroke's corners, what **Free weekdays
9–17** and **Clear** mark, and where a session is outlined:

- A stroke goes by the grid as it was when the button or finger went down, and follows it if the page is
  scrolled. Anything that was being typed takes effect first, as its own step to undo.
- A pick or an outline adds no day to a grid, so only the part of a session that's on the grid's days is
  outlined. A suggestion always fits on everyone's week, unless it's a pin that nobody can come to.

### Single times

These rules are for a plan with no pin. They're proved, in advice.stet, consequences.stet and
person.stet:

- Every quarter hour at which anyone could come is tried as a start, so a clock such as UTC+5:45 needs no
  rounding.
- No suggested single time leaves out a required person.
- Single times don't overlap. They're in order of how many can come, and then of how few are only
  possible.
- A time that suits someone, and everyone required, is only left off for one that overlaps it and is as
  good.
- If a time suits everyone, the first suggestion does, and no pair is proposed.

The remaining ties are only tested. They go to the times nearest office hours, by the clock that's in
force, and then to the earliest in UTC. For both single times and pairs, model.tests compares them with
a plain version on generated teams.

### Pairs of sessions

A pair has a *catch* if its sessions overlap, or a required person can come to neither. One session is
enough for a required person.

These are proved, in advice.stet, consequences.stet and pairs.stet:

- A pair is proposed exactly when two sessions can reach more people than any one. No pair reaches more,
  and it only has a catch if every pair that reaches as many does.
- If that pair has a catch, the pair that reaches the most without one is offered as a second pair, as
  long as it reaches someone, and more people than any single suggestion. There's no second pair
  otherwise.
- No pair without a catch reaches more people than the best time or pair that's offered without one.
- Each session of an offered pair adds someone.

These are only tested:

- A pair that has a catch has a warning.
- The second pair's sessions are lettered C and D, on the page and in a calendar. Any other pair's are A
  and B, including a picked pair that's no longer offered.

### The pin

These are proved, in pinning.stet, words.stet and plan.stet:

- The pinned time is first in the list, however few can come, unless a required person would miss it.
  The others keep the rules for single times, among the starts that don't overlap it. So a pin can push
  out a better time that it overlaps.
- If a required person would miss the pinned time, the list is what it would be with no pin.
- Whatever is pinned, no listed time leaves out a required person, and no two overlap.
- A note names the time that would be first with no pin, exactly when more people can come to that than
  to any listed time, including the pin. It gives the time on the viewing clock, and its count, as in
  "Without the pin, Mon 09:00–10:00 would suit 2 of 2." It only comes with a listed pin, and its time
  leaves out nobody who's required.
- If a time suits everyone, the first two in the list or the note name one, whatever is pinned.
- Pinning and unpinning change nothing in a plan but its pin.

These are only tested:

- Any single time that's picked can be pinned, but not a pair. A plan has one pin at most, so a new one
  replaces the old. **Pin this time** is disabled while the picked time is the one that's pinned.
- A listed pin is number 1, and is one of the five times that the list opens with. Its note is beside it.
- A pin that isn't listed is kept, but set aside above the list, with no number and with the reason,
  until everyone who's required can come.
- The verdict and the pairs take no notice of a pin.
- A pin is the same moment on every viewing clock, and keeps its start as people or the length change.

### Picking a time

These are only tested:

- Clicking a suggestion picks it. Clicking the picked one unpicks it, except from a person's week, where
  that opens everyone's and it stays picked.
- On everyone's week, a number or letter stands for its suggestion. A click or tap on any part of it does
  what a click in the list does, so a letter picks its whole pair. Pointing at it shows its own session.
  On a person's week, it's brushed like the rest of the grid.
- A picked time outlasts a change of week, at the same time in UTC, and the page says who would miss it
  then. After a change of the clocks, that may no longer be a suggestion. A pick that's before Monday or
  after Sunday in UTC is let go while there's no week.

### The verdict, invitations and calendars

These are proved, in ranking.stet, pairs.stet, advice.stet, words.stet and events.stet:

- The lists of who's free, only possible or busy at a time, who'd miss both sessions, and who has no time
  at all, hold just those people.
- The verdict says "Everyone can meet" exactly when they can, and "No times yet" exactly when nobody has
  time. Otherwise it names who has no time, says if the required people each have time but share none,
  and says what two sessions could do, even if they'd have a catch.
- Under each session, an invitation lists just those who can come. It gives each the day, start, end and
  starting offset on their own clock, with the date and year if there's a week. It adds "if needed" unless
  they're wholly free.
- An invitation counts who can come and, if only some can, names just those who can come to no session.
  A pair's invitation says that one session is enough.
- Each picked session has one calendar event, which starts and ends at the moments that the session does.

These are only tested, as are the events' titles and descriptions:

- **Add to calendar** downloads the events as an iCalendar file. Without a week, it asks for one. Control
  characters, which the format can't hold, are left out.
- Each download has new identifiers, so a calendar that's given two has the meeting twice.

### Typing and double clicks

These are only tested:

- Typing is saved when its field or the page is left, as one step to undo. After a look at another tab or
  window, the field holds just what was left in it. The look may add a step to Undo. If another tab
  changes the title meanwhile, its title is kept, unless more is typed or Enter is pressed.
- A double click on something that goes away counts once. If the first click closes a dialog or a list, or
  moves what it was on, the second does nothing. A finger's two taps are a double click if they're within
  half a second and 30 pixels.

### Saving, links and undo

These are only tested:

- The plan is saved in the browser's local storage, so a browser that crashes can lose the last minute of
  it.
- The week and the pin are saved with the plan, and go in links. Older plans and links have no pin.
- Pinning, unpinning, and setting, changing or clearing the week are each one step to undo. A pin that
  the week removes is part of that step.
- A link or **New plan** asks before it replaces a plan, unless that's empty, the untouched example, or the
  same.
- Tabs share one plan. Another tab's change closes the open week and clears Undo. A tab that was frozen
  finds that out at its next change, which isn't made if it was to a person, or was a pin in a week that
  has since changed.

## Known limits

- With a week, rewording a listed city puts the person back on their saved offset, with no warning. If
  Sydney was picked in January, "Sydney office" moves someone by an hour in a July week.
- Enter in **City** takes the first city that holds the letters, so "LA" gives Lagos and "EST" Bucharest.
- Enter doesn't save a city that isn't listed, though leaving the field does.
- Only a plain comma separates names. A pasted column of names adds one person, and "Smith, Jo" adds two.
- On a grid that's a quarter hour off the person's clock, a stroke can mark more or less than was meant.
  For someone at UTC+5:45, seen in UTC, dragging over 09:00–10:00 marks 08:45–10:15, and the keys mark
  08:45–09:45.
- In a narrow window, a double click on a person's grid marks two places if it's the first edit to the
  example.
- Pinching a person's grid on a phone brushes it, and doesn't zoom.
- In high contrast, a person's grid has no colours or lines, so free and "if needed" look the same. The
  open person's name is hard to read in the list.
- A picked pair can come to overlap when the meeting is made longer, and nothing warns of that.
- When a clock goes back, an invitation can give an hour as no time at all, such as "01:30–01:30".
- A replaced plan is only kept in Undo, which a reload empties. A save that can't be read gives way to
  the example at the next edit, and its warning goes. Its text stays in the browser's storage, as
  "plan.unread".

## Working on it

    stet test           # the page tests need Chromium
    stet prove
    stet release        # writes the site to site/dist

The code is in site/src.

- The rules are in clock, dates, wall_clock, grid_clock, person, brush, blocks, plan, ranking, pairs,
  advice, pinning, tags, words, events and ics, which have no vars or views. consequences proves what
  follows from the rules in advice.
- state and spotlight hold what the page knows, and zones asks the browser for a city's clock.
- strokes and grip follow a pointer or the keys over a person's grid, typing follows what's typed in a
  field, and double_clicks stops a stray second click anywhere on the page.
- app.stet puts the views together.
- The tests share helpers.tests and page_helpers.tests. Keep model.tests and each spec function apart
  from the code that it checks, however alike they look.

It uses Stet's look, icons, avatar, combobox, dialog, shortcuts, toasts, tooltips and undo. It leaves
out these parts:

- data_table, since the week is a surface to brush, and the suggestions are a list in a fixed order.
- panes, since the three columns have to rearrange themselves in a narrow window.
- tabs and sortable, since the people are a list that's read beside the grid, in no special order.
- MultiSelect and menus, since a new name becomes a row at once, and the few commands fit in the bar.
