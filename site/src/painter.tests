import test_tabs { BrowserTab, css }
import ./clock { Offset }
import ./example
import ./helpers { at, someone }
import ./page_helpers {
  Pointer, details, drag, drawn, open_example, open_in_week, open_with, place_of, point_at, saved,
  single_times,
}

with test_tabs

fn open_week(offset: Offset = 0) -> BrowserTab {
  tab = open_with([someone("Ada", offset: offset)])
  tab.click(css("li .entry"))
  tab
}

test "each brush marks what it's dragged over, as one step" {
  tab = open_week()
  drag(tab, "Tue 10:30", "Mon 09:15")
  tab.click("If needed")
  drag(tab, "Mon 11:00", "Mon 11:00")
  tab.click("Busy")
  drag(tab, "Tue 09:30", "Tue 10:00")
  expect drawn(tab, ".cells .mark-free")
    == ["Mon 09:00–11:00", "Tue 09:00–09:30", "Tue 10:30–11:00"]
  expect drawn(tab, ".cells .mark-if_needed") == ["Mon 11:00–11:30"]
  expect details(tab) == ["UTC · 6 free half hours"]
  expect single_times(tab) == ["Mon 09:00–10:00", "Mon 10:00–11:00"]
  tab.click("Undo")
  expect tab.texts(css(".cells .mark-free")) == ["09:00–11:00", "09:00–11:00"]
}

test "a week can be seen and brushed on the organizer's clock" {
  tab = open_week(offset: 23)
  drag(tab, "Mon 05:00", "Mon 06:30")
  tab.click("See it in UTC")
  expect drawn(tab, ".marked") == ["Mon 00:00–01:15", "Sun 23:15–00:00"]
  drag(tab, "Wed 12:00", "Wed 12:00")
  tab.click("See it on their clock")
  expect drawn(tab, ".marked") == ["Mon 05:00–07:00", "Wed 17:30–18:00"]
}

test "office hours go by the person's own clock, whichever one is showing" {
  tab = open_week(offset: 36)
  tab.click("See it in UTC")
  tab.click("Free weekdays 9–17")
  expect tab.texts(css(".marked")) == List.filled(5, "00:00–08:00")
  tab.click("Clear")
  expect drawn(tab, ".marked").is_empty()
}

test "Escape drops a stroke" {
  tab = open_week()
  point_at(tab, "Mon 09:00")
  tab.pointer_down()
  point_at(tab, "Mon 10:00")
  expect drawn(tab, ".marked") == ["Mon 09:00–10:30"]
  tab.press("escape")
  point_at(tab, "Mon 11:00")
  tab.pointer_up()
  expect drawn(tab, ".marked").is_empty() and tab.is_disabled("Undo")
}

test "a stroke that leaves the grid stops at its edge" {
  tab = open_week()
  point_at(tab, "Sun 01:00")
  tab.pointer_down()
  tab.point_at(css(".cells"), 800.0, -40.0)
  tab.pointer_up()
  expect drawn(tab, ".marked") == ["Sun 00:00–01:30"]
}

test "a finger brushes, unless it's interrupted" {
  tab = open_week()
  tab.finger_down(css(".cells"), 10.0, 100.0)
  tab.finger_move(css(".cells"), 10.0, 200.0)
  tab.cancel_touch()
  expect tab.count(css(".marked")) == 0
  tab.finger_down(css(".cells"), 10.0, 100.0)
  tab.finger_move(css(".cells"), 10.0, 200.0)
  tab.finger_up()
  expect tab.count(css(".marked")) == 1 and tab.is_enabled("Undo")
}

test "a right click brushes nothing" {
  tab = open_example()
  tab.click(css(".entry", showing: "Amara"))
  point_at(tab, "Sat 12:00")
  tab.right_click(css(".cells"))
  expect details(tab)[0] == "UTC · 68 free half hours" and tab.is_disabled("Undo")
}

// Drags between two places in the window, which stay where they are even if the grid moves.
fn drag_as_seen(tab: BrowserTab, from: (F64, F64), to: (F64, F64), pointer: Pointer = :mouse) {
  cells = css(".cells")

  // Pointing may scroll the grid into view, so that comes before it's measured.
  tab.point_at(cells, from.0, from.1)
  seen = tab.bounding_box(cells)
  if pointer == :mouse { tab.pointer_down() } else { tab.finger_down(cells, from.0, from.1) }

  moved = tab.bounding_box(cells)
  (x, y) = (to.0 + seen.x - moved.x, to.1 + seen.y - moved.y)
  if pointer == :mouse {
    tab.point_at(cells, x, y)
    tab.pointer_up()
  } else {
    tab.finger_move(cells, x, y)
    tab.finger_up()
  }
}

fn first_person(tab: BrowserTab) -> Person { saved(tab)?.people[0] else panic("nothing was saved") }

test "a stroke straight after typing a name marks just what was dragged over" {
  tab = open_example(width: 1024, height: 768)
  tab.click(css(".entry", showing: "Amara"))
  tab.click("Busy")
  tab.type("Name", "Amaraa")
  drag_as_seen(tab, place_of(tab, "Wed 07:00"), place_of(tab, "Wed 07:45"))

  renamed = Person { ..example.team.people[0], name: "Amaraa" }
  var brushed = copy renamed
  for time in ["Wed 07:00", "Wed 07:30"] { brushed.week[at(time) / 2] = :busy }
  expect first_person(tab) == brushed and single_times(tab)[0] == "Wed 08:00–09:00"
  tab.click("Undo")
  expect first_person(tab) == renamed
  tab.click("Undo")
  expect saved(tab) == example.team
}

fn open_kim_in_utc() -> BrowserTab {
  kim = brush.painted_on_own_clock(someone("Kim", offset: 4), brush.weekdays(9, 17), :free)
  tab = open_in_week("2027-01-18", [kim])
  tab.resize(1440, 900)
  tab.click(css("li .entry"))
  tab.click("See it in UTC")
  tab.click("Busy")
  tab
}

test "a click straight after typing a city marks one half hour, on that city's clock" {
  tab = open_kim_in_utc()
  var week = copy first_person(tab).week
  tab.type("City", "Sydney")
  (x, y) = place_of(tab, "Wed 20 Jan 04:15")
  drag_as_seen(tab, (x, y), (x - 1.0, y))
  week[at("Wed 15:00") / 2] = :busy
  expect first_person(tab).city == "Sydney" and first_person(tab).week == week
  expect details(tab) == ["UTC+11 · 79 free half hours"]
}

table Typing       | field: Str     | text: Str  | from: Str          | to: Str {
  moves_the_grid   | "Name"         | "Amaraa"   | "Tue 09:45"        | "Wed 11:00"
  adds_a_sunday    | "City"         | "Sydney"   | "Tue 19 Jan 01:00" | "Thu 21 Jan 03:15"
  removes_a_sunday | "City"         | "Honolulu" | "Wed 20 Jan 21:00" | "Tue 19 Jan 19:15"
  moves_nothing    | "Meeting name" | "Board"    | "Mon 18 Jan 09:00" | "Mon 18 Jan 10:00"
}

fn open_before(typing: Typing) -> BrowserTab {
  if typing == :moves_the_grid {
    tab = open_example(width: 1024, height: 768)
    tab.click(css(".entry", showing: "Amara"))
    tab.click("Busy")
    return tab
  }

  tab = open_kim_in_utc()
  if typing == :removes_a_sunday { tab.type("Clock offset", "UTC+12") }
  tab
}

test "whatever was being typed, a stroke does what it would have done after Enter" {
  set_time_limit(120s)
  (typing, pointer) = (each(Typing.all), each(Pointer.all))
  tab = open_before(typing)
  before = saved(tab) else example.team
  tab.type(typing.field, typing.text)
  tab.press("enter")
  typed = saved(tab)
  drag(tab, typing.from, typing.to)
  brushed = saved(tab)
  expect before != typed and typed != brushed
  for _ in 0..2 { tab.click("Undo") }

  tab.type(typing.field, typing.text)
  drag_as_seen(tab, place_of(tab, typing.from), place_of(tab, typing.to), pointer: pointer)
  expect saved(tab) == brushed
  for step in [typed, some(before)] {
    tab.click("Undo")
    expect saved(tab) == step
  }
}

test "a stroke follows the grid if the page is scrolled in the middle of it" {
  tab = open_week()
  tab.resize(1024, 600)
  point_at(tab, "Tue 03:00")
  tab.pointer_down()
  before = tab.bounding_box(css(".cells"))
  tab.scroll_by(css(".cells"), 0.0, 200.0)
  expect tab.bounding_box(css(".cells")).y < before.y
  point_at(tab, "Tue 12:00")
  tab.pointer_up()
  expect drawn(tab, ".marked") == ["Tue 03:00–12:30"]
}
