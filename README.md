# Find a Meeting Time

A page that ranks meeting times for people in several time zones, and proposes two sessions when no
single time suits everyone. It has no server, and keeps the plan in your browser. It's written in
Stet, whose pages are experimental. This one has only been tried in Chromium.

## Using it

1. Look around the example, or press **Start your own** and add some names. Press **Pick a week** to
   plan for real dates. The same button changes or clears the week.
2. For each person, pick a city or a clock offset, and say whether they're required. Drag over their
   week to brush half hours as free, possible if needed, or busy.
3. Read the suggestions, which name who would miss each. **Everyone** overlays the weeks, and
   pointing at a time there shows it on each person's clock.
4. Pick a time or the pair, and press **Copy invitation** or **Add to calendar**. **Copy link** shares
   a copy of the plan. **Pin this time** keeps a single time at the top of the suggestions.

Press `?` for the keys.

## Its rules

These are proved for any people and length of meeting, with or without a week, and for any clocks that
change at most once around it. Someone *can come* if they're available for the whole session. A pair
has a *catch* if its sessions overlap, or a required person can come to neither.

| People and their weeks | In site/src |
|-|-|
| A person is available exactly when they're free or possible for every minute of the meeting, by what their own clock shows at that minute. With a week, they're busy outside their seven dates. | person.stet |
| A person's total is their count of free half hours. No week, clock or viewing clock changes it. | person.stet |
| On any viewing clock, each quarter hour has the mark that the person gave that moment, and the overlay counts who's free or possible then. | person.stet, blocks.stet |
| A stroke marks each of the person's half hours that it touches, even in part, and no others. | brush.stet |
| A date gives a week exactly when it's from 2020 to 2099, and that's the Monday to Sunday that holds it. | dates.stet |
| With a week, a grid has every day on which its people have free or possible time, and adds a day only to reach one. Without a week, it has seven. | blocks.stet |
| A person who's added is busy all week. Adding or renaming someone gives them the name that was asked for, unless it's taken, and never gives them one that is. | plan.stet |

The next table is for a plan with no pin. A pin changes only the list of single times, but there it
can push out a better time that it overlaps. The table after it says when a note names that time.

| Suggestions | In site/src |
|-|-|
| Every start at which anyone could come is tried. With a week, sessions overlap only if they share a real minute. | person.stet, dates.stet |
| No suggested single session leaves out a required person. | advice.stet |
| Single times don't overlap. They're in order of how many can come, and then of how few are only possible. | advice.stet |
| A time that suits someone, and everyone required, is only left off for one that overlaps it and is as good. | advice.stet |
| If a time suits everyone, the first suggestion does, and no pair is proposed. | advice.stet |
| A pair is proposed exactly when two sessions can reach more people than any one. No pair reaches more, and it only has a catch if every pair that reaches as many does. | advice.stet, pairs.stet |
| If that pair has a catch, the pair that reaches the most without one is offered too, as long as it reaches someone, and more people than any single suggestion. There's no second pair otherwise. | advice.stet, pairs.stet |
| No pair without a catch reaches more people than the best time or pair that's offered without one. | advice.stet |
| Each session of an offered pair adds someone. | advice.stet |

| Pins | In site/src |
|-|-|
| A pinned time is first if every required person can come to it. The others keep the rules for single times, among the starts that don't overlap it. | pinning.stet |
| If a required person would miss the pinned time, the list is what it would be with no pin. | pinning.stet |
| Whatever is pinned, no listed time leaves out a required person, and no two overlap. | pinning.stet |
| The time that would be first with no pin is noted exactly when more people can come to it than to any listed time. The note has that time on the viewing clock, and its count. It only comes with a listed pin, and leaves out nobody who's required. | pinning.stet, words.stet |
| If a time suits everyone, the first two in the list or the note name one, whatever is pinned. | pinning.stet |
| Pinning and unpinning change nothing in a plan but its pin. A change of week removes the pin, and changes nobody's marks or saved details. | plan.stet |

| What's said and sent | In site/src |
|-|-|
| The lists of who's free, only possible or busy at a time, who'd miss both sessions, and who has no time at all, hold just those people. | ranking.stet, pairs.stet, advice.stet |
| The verdict says "Everyone can meet" exactly when they can, and "No times yet" exactly when nobody has time. Otherwise it names who has no time, says if the required people each have time but share none, and says what two sessions could do, even if they'd have a catch. | words.stet |
| Under each session, an invitation lists just those who can come, with the day or date, start, end and starting offset on their own clocks. It adds "if needed" unless they're wholly free. | words.stet, wall_clock.stet, dates.stet, clock.stet |
| An invitation counts who can come and, if only some can, names just those who can come to no session. A pair's says that one session is enough. | words.stet |
| Each session has one calendar event, which starts and ends at the moments that the session does. | events.stet |

**The proofs cover how the answers are worked out, and not the page around them.** It's only tested
that the page passes on the right people, length, week, clocks, pin and picked time, that a click or a
key changes only what it should, and that the answers are drawn, copied and downloaded as they are.
Nor do the proofs rule out an internal error that stops an edit, or blanks part of the page.

**These are only tested too:**

- The other tie-breaks for single times and pairs, such as office hours. model.tests compares them
  with a plain version on generated teams.
- That a pin is shown at the same moment on every clock, outlasts edits to people and the length, and
  leaves the verdict and the pairs on the page as they were.
- The sentences that a view puts together itself, such as a pair's warnings, and how a length is
  worded, as in "90 minutes".
- Finding a city's clock, which is as right as the browser's time zones are. It looks for one change,
  since no listed city has two within four weeks. Which offsets the list shows, and the device's.
- Writing the events as an iCalendar file, with their titles, descriptions and identifiers.
- Where a session is outlined on a grid, and when a week is over.
- Which names are judged the same or blank, and how their spaces are tidied.
- Where the pointer or the keys put a stroke's corners, and what **Free weekdays 9–17** and **Clear** mark.
- All of [Pointing and typing](#pointing-and-typing), and that the pin's note is drawn beside it.
- Looking up a city, undo, saving and links.

## Settled by the owner

- **The first pair may have a catch,** and then it has a warning.
- **One session is enough for a required person.**
- **There's no pair when a second session adds nobody.**
- **Saves stay in the browser's local storage.** A browser that crashes can lose the last minute of them.
- **The second pair's calendar events are lettered C and D,** as the page letters that pair.
- **A week is over once Sunday has ended on the viewing clock and on everyone's own,** so that it's
  never said while a time that someone could come to is still ahead.
- **A picked time outlasts a change of week,** at the same time in UTC, and the page says who would
  miss it then. After a change of the clocks, that may no longer be a suggestion.

## Pointing and typing

- **On everyone's week, a number or letter stands for its suggestion.** A click or tap on any part of
  it does what a click in the list does, so a letter picks its whole pair. Pointing at it shows its own
  session. On a person's week, it's brushed like the rest of the grid.
- **A double click on something that goes away counts once.** If the first click closes a dialog or a
  list, or moves what it was on, the second does nothing. A finger's two taps are a double click if
  they're within half a second and 30 pixels.
- **A stroke goes by the grid as it was when the button or finger went down,** and follows it if the
  page is scrolled. Anything that was being typed takes effect first, as its own step to undo.
- **Typing is saved** when its field or the page is left, as one step to undo. After a look at another
  tab or window, the field holds just what was left in it. The look may add a step to Undo. If
  another tab changes the title meanwhile, its title is kept, unless more is typed or Enter is pressed.

## With a week

- **Any date from 2020 to 2099** gives the plan the Monday to Sunday that holds it. Anything else is
  refused, with a reason. The week is saved and goes in links. Setting, changing or clearing it is one
  step to undo, and changes nobody's marks, total or saved offset.
- **Someone with a listed city follows its real clock,** and the list of people shows each offset that
  it has on their seven dates. Anyone else keeps their fixed offset, with a warning if their city is
  listed but the browser doesn't know it. With or without a week, choosing an offset by hand removes a
  listed city's name.
- **Show times in is a fixed offset.** Until one is chosen, it's the device's at noon UTC on that Monday.
- **Marks are for those seven dates on the person's own clock,** and they're busy before and after. A
  half hour that's skipped never happens, and one that's repeated has its mark both times. A total
  counts each brushed half hour once.
- **Lengths and overlaps are in real time.** Office hours go by the clock in force, and the last tie
  goes to the earliest moment. Today's date changes no suggestion, but the page says when the week is
  over.
- **A grid adds the days that its free or possible time needs,** before Monday or after Sunday.
- **Times have their dates,** and in an invitation their years, and the offset at the start. With or
  without a week, a pair's invitation says that one session is enough.
- **Add to calendar** downloads an iCalendar file with an event for each picked session. Without a
  week, it asks for one.

## With a pin

- **Any single time that's picked can be pinned,** but not a pair. A plan has one pin at most, so a new
  one replaces the old. Pinning and unpinning are each one step to undo, and change nobody's marks.
- **The pinned time is number 1,** however few can come, unless a required person would miss it. The
  others follow, ranked as ever, from the starts that don't overlap it. It's one of the five that the
  list opens with.
- **A pin that a required person would miss is kept, but set aside** above the list, with no number and
  with the reason. The list is as it would be without it, until everyone who's required can come.
- **A note beside the pin names the time that would be first without it,** exactly when more people can
  come to that than to any listed single time, including the pin: "Without the pin, Mon 09:00–10:00
  would suit 2 of 2."
- **The verdict and the pairs take no notice of a pin.**
- **It's the same moment on every viewing clock,** and keeps its start as people or the length change.
  Setting, changing or clearing the week removes it, in the same step to undo. Picking the week that
  the plan already has changes nothing.
- **It's saved, and goes in links.** Older plans and links have none.
- **Pin this time is disabled** while the picked time is the one that's pinned.

## Where the brief was silent

- **A plan without a week repeats and has no dates,** so a meeting can run from Sunday into Monday.
- **Marks are on the person's own clock.** Changing their offset keeps their nine o'clock at nine.
- **Picking a city saves the offset that it has today,** which is the one that's used without a week.
- **A pick or an outline adds no day to a grid.** So only the part of a session that's on the grid's
  days is outlined. A suggestion always fits on everyone's week, unless it's a pin that nobody can
  come to. A pick that's before Monday or after Sunday in UTC is let go while there's no week.
- **Clicking the picked suggestion unpicks it,** except from a person's week, where it opens
  everyone's and stays picked.
- **Each download has new identifiers,** so a calendar that's given two has the meeting twice. A picked
  pair that's no longer offered is lettered A and B. Control characters, which the format can't hold,
  are left out.
- **Meetings start on any quarter hour,** so that clocks such as UTC+5:45 need no rounding.
- **Ties go to the times nearest office hours,** and then to the earliest in the UTC week.
- **A new person is busy all week,** and a name that's taken gets a number, in a link too. Case,
  spacing and invisible characters don't make a name different. A link's blank name becomes "Someone".
- **A link or New plan asks first,** unless the plan is empty, the untouched example, or the same.
- **Tabs share one plan.** Another tab's change closes the open week and clears Undo. A tab that was
  frozen finds that out at its next change, which isn't made if it was to a person, or was a pin in a
  week that has since changed.

## Working on it

    stet run --watch    # serves it on port 8080, and needs Node 22.15 or later
    stet test           # the page tests need Chromium
    stet prove
    stet release        # writes the site to site/dist

In site/src, the rules are clock, dates, wall_clock, person, brush, blocks, plan, ranking, pairs,
advice, pinning, words, events and ics, which have no vars or views. zones asks the browser for a
city's clock, state and spotlight hold what the page knows, double_clicks stops a stray second click,
and app.stet puts the views together.

It uses Stet's look, icons, avatar, combobox, dialog, shortcuts, toasts, tooltips and undo. It leaves
out these parts:

- data_table, since the week is a surface to brush, and the suggestions are a list in a fixed order.
- panes, since the three columns have to rearrange themselves in a narrow window.
- tabs and sortable, since the people are a list that's read beside the grid, in no special order.
- MultiSelect and menus, since a new name becomes a row at once, and the few commands fit in the bar.
