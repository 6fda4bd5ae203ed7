import test_tabs { BrowserTab, css, open_tab, role }
import zone
import ./clock { Offset }
import ./helpers { someone }
import ./page_helpers {
  all_sessions, click_tag, clipboard, downloaded, open_in_week, open_with, pick_week, point_at,
}
import ./wall_clock { WallClock }

fn invitation(tab: BrowserTab) -> Text {
  tab.click("Copy invitation")
  clipboard(tab)
}

test "a pair is two events, once there's a week" with test_tabs {
  tab = open_tab("/")
  tab.click(css(".choice.pair"))
  tab.click("Add to calendar")
  expect tab.has_text(role(:dialog), "A calendar needs dates.") and tab.downloads().is_empty()
  tab.type("Any date in the week", "2027-01-11")
  tab.press("enter")
  expect tab.texts(css(".pair .when")) == ["Wed 13 Jan 07:00–08:00", "Thu 14 Jan 15:00–16:00"]

  tab.type("Show times in", "UTC−10")
  tab.click("Add to calendar")
  expect downloaded(tab, "SUMMARY") == ["Launch kickoff (session A)", "Launch kickoff (session B)"]
  expect downloaded(tab, "DTSTART") == ["20270113T070000Z", "20270114T150000Z"]
  expect downloaded(tab, "DTEND") == ["20270113T080000Z", "20270114T160000Z"]
  expect downloaded(tab, "DESCRIPTION") == List.filled(2, invitation(tab))

  ids = downloaded(tab, "UID")
  pick_week(tab, "2027-01-18")
  tab.click("Add to calendar")
  expect Set.of(ids + downloaded(tab, "UID")).size == 4
}

test "a meeting over New Year, with an awkward title" with test_tabs {
  tab = open_with([
    someone("Pat", offset: -40, free: [("Fri 13:30", 2)]),
    someone("Sagar", city: "Kathmandu", free: [("Sat 05:00", 3)]),
  ])
  pick_week(tab, "2028-01-01")
  expect all_sessions(tab) == ["Fri 31 Dec 23:30–00:30"]
  tab.click(css(".choice"))
  expect invitation(tab).lines()[3..5] == [
    "- Pat: Fri 31 Dec 2027 13:30–14:30 (UTC−10)",
    "- Sagar: Sat 1 Jan 2028 05:15–06:15 (UTC+5:45)",
  ]
  tab.click("Add to calendar")
  expect downloaded(tab, "SUMMARY") == ["Meeting"]
  expect downloaded(tab, "DTSTART") == ["20271231T233000Z"]
  expect downloaded(tab, "DTEND") == ["20280101T003000Z"]

  title = `Budget; Q1, Q2 \ ` + "会議".repeat(30)
  tab.type("Meeting name", title)
  tab.click("Add to calendar")
  expect downloaded(tab, "SUMMARY") == [title]
  expect downloaded(tab, "DESCRIPTION") == [invitation(tab)]
}

test "the second pair keeps its letters, and its times wherever the pointer is" with test_tabs {
  people = ["Mon", "Mon", "Tue", "Tue", "Wed"].map(day => {
    someone("Ada", is_required: day == "Wed", free: [("{day} 09:00", 3)])
  })

  tab = open_in_week("2027-03-01", people)
  tab.type("Length", "90 minutes")
  tab.click(css(".choice.pair", showing: "Or, without that catch"))
  point_at(tab, "Fri 5 Mar 15:00")
  tab.press_in("Add to calendar", "enter")
  expect downloaded(tab, "SUMMARY") == ["Meeting (session C)", "Meeting (session D)"]
  expect downloaded(tab, "DTEND") == ["20270301T103000Z", "20270303T103000Z"]
}

test "a picked pair's events are C and D while it's the second pair, and then A and B"
    with test_tabs {
  tab = open_in_week("2027-03-01", [
    someone("Ann", free: [("Mon 09:00", 2)]),
    someone("Bo", free: [("Mon 09:00", 2)]),
    someone("Cy", free: [("Tue 09:00", 2)]),
    someone("Di", free: [("Tue 09:00", 2)]),
    someone("Ed", is_required: true, free: [("Wed 09:00", 2)]),
  ])
  tab.resize(1440, 900)
  starts: List<Text> = ["20270301T090000Z", "20270303T090000Z"]
  click_tag(tab, "D")
  tab.click("Add to calendar")
  expect downloaded(tab, "SUMMARY") == ["Meeting (session C)", "Meeting (session D)"]
  expect downloaded(tab, "DTSTART") == starts

  tab.click(css(".entry", showing: "Ed"))
  tab.click(css("[role=switch]"))
  expect tab.count(css(".choice.pair")) == 1
  tab.click(css(".entry", showing: "Everyone"))
  tab.click("Add to calendar")
  expect downloaded(tab, "SUMMARY") == ["Meeting (session A)", "Meeting (session B)"]
  expect downloaded(tab, "DTSTART") == starts
}

type DayCount = Int where 0 <= it < 29_220

test "an event and a clock's words are the same moment, by Stet's own calendar" (
  days: DayCount,
  start: Start,
  length: Length,
  before: Offset,
  after: Offset,
) {
  monday = dates.week_of(dates.earliest.plus_days(days) else panic("no date")) else panic("no week")
  event = of_sessions(monday, [start], length, [""], "", "")[0]
  own = WallClock { timeline: :dated(monday), before, changes_at: start + 1, after }
  expect own.span_text(start, length, with_year: true)
    == zone.format("%a %-d %b %Y %H:%M–", event.start + 15m * before)
      + zone.format("%H:%M", event.end + 15m * after)
}
