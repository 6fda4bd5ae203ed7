// The pin, as the organizer sees it.
import json
import test_tabs { BrowserTab, css, open_tab }
import ./helpers { date, someone }
import ./page_helpers {
  click_grid, downloaded, drawn, kim_and_lee, open_in_week, open_link_elsewhere, open_with,
  pick_week, single_times,
}
import ./plan { Plan }

with test_tabs

fn open_ann_and_bo() -> BrowserTab {
  open_with(["Ann", "Bo"].map(name => someone(name, free: [("Mon 09:00", 6)])))
}

fn pinned(tab: BrowserTab) -> List<Text> { tab.texts(css("ol li:has(.badge) .when")) }

fn verdict_and_pairs(tab: BrowserTab) -> List<Text> {
  tab.texts(css(".results [role=status] > *, .choice.pair"))
}

fn pin_from_list(tab: BrowserTab, time: Str) {
  tab.click(css("ol .choice", showing: time))
  tab.click("Pin this time")
}

fn pin_from_grid(tab: BrowserTab, time: Str) {
  click_grid(tab, time)
  tab.click("Pin this time")
}

fn brush_bo_busy_at_eleven(tab: BrowserTab) {
  tab.click(css(".entry", showing: "Bo"))
  tab.click("Busy")
  for time in ["Mon 11:00", "Mon 11:30"] { click_grid(tab, time) }
}

test "a pinned time leads the example's five, on any clock, and the pair stays" {
  tab = open_tab("/")
  before = verdict_and_pairs(tab)
  expect single_times(tab)[4] == "Thu 15:00–16:00" and not tab.is_visible("Pin this time")
  pin_from_list(tab, "Thu 15:00–16:00")
  expect single_times(tab) == [
    "Thu 15:00–16:00", "Wed 08:00–09:00", "Fri 08:00–09:00", "Tue 09:00–10:00", "Wed 09:00–10:00",
  ]
  expect pinned(tab) == ["Thu 15:00–16:00"] and tab.is_visible("Pinned")
  expect tab.texts(css("ol .tag")) == ["1", "2", "3", "4", "5"]
  expect tab.texts(css("ol .count"))[0] == "8 of 12"
  expect tab.texts(css("ol .names"))[0] == "Would miss: Priya, Sagar, Wei and Yui"
  expect tab.is_disabled("Pin this time")

  expect verdict_and_pairs(tab) == before
  expect tab.texts(css(".pair .when")) == ["Wed 07:00–08:00", "Thu 15:00–16:00"]
  tab.click(css(".choice.pair"))
  expect tab.is_visible("Add to calendar") and not tab.is_visible("Pin this time")

  tab.type("Show times in", "UTC+5:30")
  expect pinned(tab) == ["Thu 20:30–21:30"]
  tab.click("Show more times")
  expect single_times(tab).size == 10 and single_times(tab)[0] == "Thu 20:30–21:30"
}

test "a time is pinned from the grid, and Unpin and Undo are each a step" {
  tab = open_ann_and_bo()
  three: List<Text> = ["Mon 09:00–10:00", "Mon 10:00–11:00", "Mon 11:00–12:00"]
  expect single_times(tab) == three
  pin_from_grid(tab, "Mon 09:30")
  expect single_times(tab) == ["Mon 09:30–10:30", "Mon 10:30–11:30"]
    and pinned(tab) == ["Mon 09:30–10:30"]
  expect drawn(tab, ".outline-single[data-tag='1']") == ["Mon 09:30–10:30"]
  expect not tab.is_visible("Show more times")

  tab.click("Unpin")
  expect single_times(tab) == three and not tab.is_visible("Pinned")
  tab.press("ctrl+z")
  expect pinned(tab) == ["Mon 09:30–10:30"]
  tab.click("Undo")
  expect single_times(tab) == three and tab.is_disabled("Undo")
}

test "a time that's pinned on another clock is saved as the same moment" {
  tab = open_ann_and_bo()
  tab.type("Show times in", "UTC+5:45")
  pin_from_grid(tab, "Mon 15:00")
  tab.type("Show times in", "UTC")
  expect pinned(tab) == ["Mon 09:15–10:15"]
}

test "a pin stays first when someone can no longer come" {
  tab = open_ann_and_bo()
  pin_from_list(tab, "Mon 11:00–12:00")
  brush_bo_busy_at_eleven(tab)
  expect single_times(tab) == ["Mon 11:00–12:00", "Mon 09:00–10:00", "Mon 10:00–11:00"]
  expect tab.texts(css("ol .count")) == ["1 of 2", "2 of 2", "2 of 2"]
  expect tab.texts(css("ol .names")) == ["Would miss: Bo"]
  expect verdict_and_pairs(tab) == ["Everyone can meet", "One session is enough."]
}

test "a pin is set aside for as long as someone who'd miss it is required" {
  tab = open_ann_and_bo()
  pin_from_list(tab, "Mon 11:00–12:00")
  brush_bo_busy_at_eleven(tab)
  tab.click(css("[role=switch]"))
  others: List<Text> = ["Mon 09:00–10:00", "Mon 10:00–11:00"]
  expect single_times(tab) == others
    and pinned(tab).is_empty()
    and tab.is_visible("Each one includes Bo.")
  expect drawn(tab, ".outline-single") == others
  expect tab.texts(css(".set-aside :is(.badge, .when, .count, .catch)")) == [
    "Pinned",
    "Mon 11:00–12:00",
    "1 of 2",
    "This isn’t suggested, since it leaves out someone who’s required: Bo.",
  ]

  tab.click(css("[role=switch]"))
  expect pinned(tab) == ["Mon 11:00–12:00"] and tab.count(css(".set-aside")) == 0
  tab.click("Undo")
  tab.click("Unpin")
  expect single_times(tab) == others and not tab.is_visible("Pinned")
}

test "a new pin replaces the old, and keeps its start when the length changes" {
  tab = open_ann_and_bo()
  pin_from_list(tab, "Mon 11:00–12:00")
  pin_from_list(tab, "Mon 10:00–11:00")
  expect single_times(tab) == ["Mon 10:00–11:00", "Mon 09:00–10:00", "Mon 11:00–12:00"]
  expect pinned(tab) == ["Mon 10:00–11:00"]
  tab.type("Length", "2 hours")
  expect single_times(tab) == ["Mon 10:00–12:00"] and pinned(tab) == single_times(tab)
  tab.click("Unpin")
  expect single_times(tab) == ["Mon 09:00–11:00"]
}

fn open_pinned_in_march() -> BrowserTab {
  tab = open_tab("/")
  pick_week(tab, "2027-03-15")
  pin_from_list(tab, "Wed 17 Mar 08:00–09:00")
  tab
}

fn expect_the_march_pin(tab: BrowserTab) {
  expect pinned(tab) == ["Wed 17 Mar 08:00–09:00"]
  expect single_times(tab)[..2] == ["Wed 17 Mar 08:00–09:00", "Thu 18 Mar 14:00–15:00"]
  expect tab.texts(css("ol .count"))[..2] == ["8 of 12", "9 of 12"]
}

test "a pin in a real week is kept by a reload and a link, and goes to a calendar" {
  tab = open_pinned_in_march()
  expect_the_march_pin(tab)
  tab.reload()
  expect_the_march_pin(tab)
  expect_the_march_pin(open_link_elsewhere(tab))

  tab.click(css("ol li:first-child .choice"))
  tab.click("Add to calendar")
  expect downloaded(tab, "DTSTART") == ["20270317T080000Z"]
  expect downloaded(tab, "DTEND") == ["20270317T090000Z"]
}

test "another week removes the pin, and one Undo brings both back" {
  tab = open_pinned_in_march()
  pick_week(tab, "2027-03-22")
  expect not tab.is_visible("Pinned") and single_times(tab)[0] == "Thu 25 Mar 14:00–15:00"
  tab.click("Undo")
  expect tab.is_visible("Week of 15 Mar 2027")
  expect_the_march_pin(tab)
}

test "a time before Monday can be pinned, until the week is cleared" {
  tab = open_in_week("2027-03-01", kim_and_lee())
  pin_from_list(tab, "Sun 28 Feb 22:00–23:00")
  tab.reload()
  expect pinned(tab) == ["Sun 28 Feb 22:00–23:00"]
  tab.click(css("#week"))
  tab.click("Clear the week")
  expect not tab.is_visible("Pinned")
}

test "a tab that missed a change of week pins nothing" {
  tab = open_in_week("2027-03-01", kim_and_lee())
  tab.click(css("ol .choice", showing: "Sun 28 Feb 22:00–23:00"))
  theirs = json.encode(Plan { people: kim_and_lee(), monday: each(none, some(date("2027-03-08"))) })
  tab.store(:local, "plan", theirs, is_heard: false)
  tab.click("Pin this time")
  expect tab.stored(:local, "plan") == theirs and not tab.is_visible("Pinned")
}

test "the buttons under the grid fit, at every width" {
  tab = open_tab("/")
  tab.click(css("ol li:first-child .choice"))
  for width in [320, 360, 480, 768, 1120, 1248] {
    tab.resize(width, 800)
    footer = tab.bounding_box(css("#readout"))
    for button in tab.bounding_boxes(css("#readout button")) {
      expect button.y + button.height <= footer.y + footer.height
    }

    expect not tab.overflows_horizontally(css("html, #readout"))
  }
}

fn notes(tab: BrowserTab) -> List<Text> { tab.texts(css(".results p", showing: "Without the pin")) }

fn open_with_a_short_morning(bo_half_hours: Int = 2) -> BrowserTab {
  open_with([
    someone("Ann", free: [("Mon 09:00", 3)]),
    someone("Bo", free: [("Mon 09:00", bo_half_hours)]),
  ])
}

test "a pin that hides a better time has a note that names it, as the list would" {
  tab = open_with_a_short_morning()
  pin_from_grid(tab, "Mon 09:30")
  expect single_times(tab) == ["Mon 09:30–10:30"] and tab.texts(css("ol .count")) == ["1 of 2"]
  expect verdict_and_pairs(tab) == ["Everyone can meet", "One session is enough."]
  expect notes(tab) == ["Without the pin, Mon 09:00–10:00 would suit 2 of 2."]
  expect tab.texts(css("li:has(.badge) p")) == notes(tab)
  tab.type("Show times in", "UTC+1")
  expect notes(tab) == ["Without the pin, Mon 10:00–11:00 would suit 2 of 2."]

  tab.type("Show times in", "UTC")
  pick_week(tab, "2027-03-15")
  expect notes(tab).is_empty()
  tab.click("Pin this time")
  expect notes(tab) == ["Without the pin, Mon 15 Mar 09:00–10:00 would suit 2 of 2."]
}

test "a pin has no note if it suits as many as the best time" {
  tab = open_with_a_short_morning(bo_half_hours: 3)
  pin_from_grid(tab, "Mon 09:30")
  expect single_times(tab) == ["Mon 09:30–10:30"] and notes(tab).is_empty()
}

test "a pin that's set aside has no note" {
  tab = open_with_a_short_morning()
  pin_from_grid(tab, "Mon 09:30")
  tab.click(css(".entry", showing: "Bo"))
  tab.click(css("[role=switch]"))
  expect single_times(tab) == ["Mon 09:00–10:00"]
    and tab.is_visible("Pinned")
    and notes(tab).is_empty()
}

test "a pin has no note if another listed time suits as many as the one that it hides" {
  tab = open_tab("/")
  pick_week(tab, "2027-03-15")
  pin_from_grid(tab, "Thu 18 Mar 13:30")
  expect single_times(tab)[..2] == ["Thu 18 Mar 13:30–14:30", "Thu 18 Mar 14:30–15:30"]
  expect tab.texts(css("ol .count"))[..2] == ["6 of 12", "9 of 12"] and notes(tab).is_empty()
}

fn open_three_with_a_pin() -> BrowserTab {
  tab = open_with([
    someone("Ann", free: [("Mon 09:00", 3)]),
    someone("Bo", free: [("Mon 09:00", 2)]),
    someone("Cy"),
  ])
  tab.resize(1440, 900)
  pin_from_grid(tab, "Mon 09:30")
  tab
}

test "a pin's note counts someone who has no time, and follows the length and Undo" {
  tab = open_three_with_a_pin()
  note: List<Text> = ["Without the pin, Mon 09:00–10:00 would suit 2 of 3."]
  expect notes(tab) == note
  tab.type("Length", "30 minutes")
  expect notes(tab).is_empty()
  tab.click("Undo")
  expect notes(tab) == note
}

test "a pin that's set aside can be picked, and can't be pinned again" {
  tab = open_three_with_a_pin()
  tab.type("Length", "30 minutes")
  tab.click("Undo")
  tab.click(css(".entry", showing: "Bo"))
  tab.click(css("[role=switch]"))
  tab.click(css(".set-aside .choice"))
  expect tab.is_visible("Everyone’s week") and tab.is_disabled("Pin this time")
  expect tab.texts(css(".readout > *"))
    == ["Mon 09:30–10:30", "1 of 3 can come. Bo (required) and Cy would miss it."]
}
