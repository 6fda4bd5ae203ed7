import test_tabs { BrowserTab, css }
import ./helpers { someone }
import ./page_helpers { drawn, open_with, point_at }

with test_tabs

fn open_week(offset: Offset = 0) -> BrowserTab {
  tab = open_with([someone("Ada", offset: offset)])
  tab.click(css("li .entry"))
  tab
}

fn drag(tab: BrowserTab, from: Str, to: Str) {
  point_at(tab, from)
  tab.pointer_down()
  point_at(tab, to)
  tab.pointer_up()
}

test "each brush marks what it's dragged over, as one step" {
  tab = open_week()
  drag(tab, "Tue 10:30", "Mon 09:15")
  tab.click("If needed")
  drag(tab, "Mon 11:00", "Mon 11:00")
  tab.click("Busy")
  drag(tab, "Tue 09:30", "Tue 10:00")
  expect drawn(tab, ".cells .mark-free")
    == ["Mon 09:00–11:00", "Tue 09:00–09:30", "Tue 10:30–11:00"]
  expect drawn(tab, ".cells .mark-if_needed") == ["Mon 11:00–11:30"]
  expect tab.texts(css("li .detail")) == ["UTC · 6 free half hours"]
  expect tab.texts(css("ol .when")) == ["Mon 09:00–10:00", "Mon 10:00–11:00"]
  tab.click("Undo")
  expect tab.texts(css(".cells .mark-free")) == ["09:00–11:00", "09:00–11:00"]
}

test "a week can be seen and brushed on the organizer's clock" {
  tab = open_week(offset: 23)
  drag(tab, "Mon 05:00", "Mon 06:30")
  tab.click("See it in UTC")
  expect drawn(tab, ".marked") == ["Mon 00:00–01:15", "Sun 23:15–00:00"]
  drag(tab, "Wed 12:00", "Wed 12:00")
  tab.click("See it on their clock")
  expect drawn(tab, ".marked") == ["Mon 05:00–07:00", "Wed 17:30–18:00"]
}

test "office hours go by the person's own clock, whichever one is showing" {
  tab = open_week(offset: 36)
  tab.click("See it in UTC")
  tab.click("Free weekdays 9–17")
  expect tab.texts(css(".marked")) == List.filled(5, "00:00–08:00")
  tab.click("Clear")
  expect drawn(tab, ".marked").is_empty()
}

test "Escape drops a stroke" {
  tab = open_week()
  point_at(tab, "Mon 09:00")
  tab.pointer_down()
  point_at(tab, "Mon 10:00")
  expect drawn(tab, ".marked") == ["Mon 09:00–10:30"]
  tab.press("escape")
  point_at(tab, "Mon 11:00")
  tab.pointer_up()
  expect drawn(tab, ".marked").is_empty() and tab.is_disabled("Undo")
}

test "a stroke that leaves the grid stops at its edge" {
  tab = open_week()
  point_at(tab, "Sun 01:00")
  tab.pointer_down()
  tab.point_at(css(".cells"), 800.0, -40.0)
  tab.pointer_up()
  expect drawn(tab, ".marked") == ["Sun 00:00–01:30"]
}

test "a finger brushes, unless it's interrupted" {
  tab = open_week()
  tab.finger_down(css(".cells"), 10.0, 100.0)
  tab.finger_move(css(".cells"), 10.0, 200.0)
  tab.cancel_touch()
  expect tab.count(css(".marked")) == 0
  tab.finger_down(css(".cells"), 10.0, 100.0)
  tab.finger_move(css(".cells"), 10.0, 200.0)
  tab.finger_up()
  expect tab.count(css(".marked")) == 1 and tab.is_enabled("Undo")
}
