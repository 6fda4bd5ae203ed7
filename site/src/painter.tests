import test_tabs { BrowserTab, css }
import ./example
import ./helpers { at, someone }
import ./page_helpers { drawn, open_example, open_in_week, open_with, place_of, point_at, saved }

with test_tabs

fn open_week(offset: Offset = 0) -> BrowserTab {
  tab = open_with([someone("Ada", offset: offset)])
  tab.click(css("li .entry"))
  tab
}

fn drag(tab: BrowserTab, from: Str, to: Str) {
  point_at(tab, from)
  tab.pointer_down()
  point_at(tab, to)
  tab.pointer_up()
}

test "each brush marks what it's dragged over, as one step" {
  tab = open_week()
  drag(tab, "Tue 10:30", "Mon 09:15")
  tab.click("If needed")
  drag(tab, "Mon 11:00", "Mon 11:00")
  tab.click("Busy")
  drag(tab, "Tue 09:30", "Tue 10:00")
  expect drawn(tab, ".cells .mark-free")
    == ["Mon 09:00–11:00", "Tue 09:00–09:30", "Tue 10:30–11:00"]
  expect drawn(tab, ".cells .mark-if_needed") == ["Mon 11:00–11:30"]
  expect tab.texts(css("li .detail")) == ["UTC · 6 free half hours"]
  expect tab.texts(css("ol .when")) == ["Mon 09:00–10:00", "Mon 10:00–11:00"]
  tab.click("Undo")
  expect tab.texts(css(".cells .mark-free")) == ["09:00–11:00", "09:00–11:00"]
}

test "a week can be seen and brushed on the organizer's clock" {
  tab = open_week(offset: 23)
  drag(tab, "Mon 05:00", "Mon 06:30")
  tab.click("See it in UTC")
  expect drawn(tab, ".marked") == ["Mon 00:00–01:15", "Sun 23:15–00:00"]
  drag(tab, "Wed 12:00", "Wed 12:00")
  tab.click("See it on their clock")
  expect drawn(tab, ".marked") == ["Mon 05:00–07:00", "Wed 17:30–18:00"]
}

test "office hours go by the person's own clock, whichever one is showing" {
  tab = open_week(offset: 36)
  tab.click("See it in UTC")
  tab.click("Free weekdays 9–17")
  expect tab.texts(css(".marked")) == List.filled(5, "00:00–08:00")
  tab.click("Clear")
  expect drawn(tab, ".marked").is_empty()
}

test "Escape drops a stroke" {
  tab = open_week()
  point_at(tab, "Mon 09:00")
  tab.pointer_down()
  point_at(tab, "Mon 10:00")
  expect drawn(tab, ".marked") == ["Mon 09:00–10:30"]
  tab.press("escape")
  point_at(tab, "Mon 11:00")
  tab.pointer_up()
  expect drawn(tab, ".marked").is_empty() and tab.is_disabled("Undo")
}

test "a stroke that leaves the grid stops at its edge" {
  tab = open_week()
  point_at(tab, "Sun 01:00")
  tab.pointer_down()
  tab.point_at(css(".cells"), 800.0, -40.0)
  tab.pointer_up()
  expect drawn(tab, ".marked") == ["Sun 00:00–01:30"]
}

test "a finger brushes, unless it's interrupted" {
  tab = open_week()
  tab.finger_down(css(".cells"), 10.0, 100.0)
  tab.finger_move(css(".cells"), 10.0, 200.0)
  tab.cancel_touch()
  expect tab.count(css(".marked")) == 0
  tab.finger_down(css(".cells"), 10.0, 100.0)
  tab.finger_move(css(".cells"), 10.0, 200.0)
  tab.finger_up()
  expect tab.count(css(".marked")) == 1 and tab.is_enabled("Undo")
}

// Drags between two places in the window, which stay where they are even if the grid moves.
fn drag_as_seen(tab: BrowserTab, from: (F64, F64), to: (F64, F64)) {
  seen = tab.bounding_box(css(".cells"))
  tab.point_at(css(".cells"), from.0, from.1)
  tab.pointer_down()
  moved = tab.bounding_box(css(".cells"))
  tab.point_at(css(".cells"), to.0 + seen.x - moved.x, to.1 + seen.y - moved.y)
  tab.pointer_up()
}

fn first_person(tab: BrowserTab) -> Person { saved(tab)?.people[0] else panic("nothing was saved") }

test "a stroke straight after typing a name marks just what was dragged over" {
  tab = open_example(width: 1024, height: 768)
  tab.click(css(".entry", showing: "Amara"))
  tab.click("Busy")
  tab.type("Name", "Amaraa")
  drag_as_seen(tab, place_of(tab, "Wed 07:00"), place_of(tab, "Wed 07:45"))

  renamed = Person { ..example.team.people[0], name: "Amaraa" }
  var brushed = copy renamed
  for time in ["Wed 07:00", "Wed 07:30"] { brushed.week[at(time) / 2] = :busy }
  expect first_person(tab) == brushed and tab.texts(css("ol .when"))[0] == "Wed 08:00–09:00"
  tab.click("Undo")
  expect first_person(tab) == renamed
  tab.click("Undo")
  expect saved(tab) == example.team
}

fn open_kim_in_utc() -> BrowserTab {
  kim = brush.painted_on_own_clock(someone("Kim", offset: 4), brush.weekdays(9, 17), :free)
  tab = open_in_week("2027-01-18", [kim])
  tab.resize(1440, 900)
  tab.click(css("li .entry"))
  tab.click("See it in UTC")
  tab.click("Busy")
  tab
}

test "a click straight after typing a city marks one half hour, on that city's clock" {
  tab = open_kim_in_utc()
  var week = copy first_person(tab).week
  tab.type("City", "Sydney")
  (x, y) = place_of(tab, "Wed 20 Jan 04:15")
  drag_as_seen(tab, (x, y), (x - 1.0, y))
  week[at("Wed 15:00") / 2] = :busy
  expect first_person(tab).city == "Sydney" and first_person(tab).week == week
  expect tab.texts(css("li .detail")) == ["UTC+11 · 79 free half hours"]
}
