import test_tabs { BrowserTab, css, role }
import ./helpers { someone }
import ./page_helpers { drawn, open_with, point_at }

with test_tabs

test "a week can be brushed with the keys alone" {
  tab = open_with([someone("Ada")])
  tab.press_in(css("li .entry"), "enter")
  tab.focus(css(".cells"))
  for key in ["down", "shift+down", "shift+right"] { tab.press(key) }
  tab.press("space")
  for key in ["2", "down", "space"] { tab.press(key) }
  expect drawn(tab, ".cells .mark-free") == ["Mon 09:30–10:30", "Tue 09:30–10:30"]
  expect drawn(tab, ".cells .mark-if_needed") == ["Tue 10:30–11:00"]
  expect tab.has_text(css(".stage [role=status]"), "Tue 10:30, If needed")
  tab.press("ctrl+z")
  expect drawn(tab, ".cells .mark-if_needed").is_empty()
}

test "an area that's stretched and then left isn't brushed" {
  tab = open_with([someone("Ada")])
  tab.click(css("li .entry"))
  for leave in ["tab", "up", "escape"] {
    tab.press_in(css(".cells"), "shift+down")
    expect tab.count(css(".marked")) == 1
    tab.press(leave)
    expect tab.count(css(".marked")) == 0
  }
}

test "a time can be picked with the keys, which stop at the grid's edge" {
  tab = open_with([someone("Ada", free: [("Tue 08:30", 2)])])
  tab.focus(css(".cells"))
  for key in ["left", "right", "up", "enter", "down", "shift+tab"] { tab.press(key) }
  expect tab.texts(css(".readout > *")) == ["Tue 08:30–09:30", "Everyone can come."]
}

test "the keys reach both ends of the week, and go no further" {
  tab = open_with([someone("Ada")])
  tab.focus(css(".cells"))
  for (keys, time) in [
    (["down", "right"], "Sun 23:30–00:30"),
    (["up", "left"], "Mon 00:00–01:00"),
  ] {
    for _ in 0..50 {
      for key in keys { tab.press(key) }
    }

    expect tab.texts(css(".readout b")) == [time]
  }
}

test "everyone's week shows which time Enter would pick" {
  tab = open_with([someone("Ada")])
  tab.press_in("Add people", "tab")
  expect tab.is_focused(css(".cells")) and drawn(tab, ".cursor") == ["Mon 09:00–09:30"]
}

test "Space in the middle of a drag brushes all of it" {
  tab = open_with([someone("Ada")])
  tab.click(css("li .entry"))
  point_at(tab, "Mon 09:00")
  tab.pointer_down()
  point_at(tab, "Mon 12:00")
  tab.press("space")
  tab.pointer_up()
  expect drawn(tab, ".marked") == ["Mon 09:00–12:30"]
}

type Move = rest | step | stretch | point

fn wander(tab: BrowserTab, moves: [Move]) {
  for turn, move in moves {
    match move {
      :rest => {}
      :step => tab.press(["up", "right"][turn])
      :stretch => tab.press(["shift+down", "shift+left"][turn])
      :point => point_at(tab, ["Sun 23:45", "Tue 03:15"][turn])
    }
  }
}

test "after any two moves, Enter picks the time at the cursor" {
  tab = open_with([someone("Ada")])
  tab.type("Length", "30 minutes")
  tab.type("Show times in", "UTC+5:45")
  tab.press_in("Add people", "tab")
  wander(tab, [each(Move.all), each(Move.all)])
  shown = drawn(tab, ".cursor")
  tab.press("enter")
  expect shown.size == 1 and drawn(tab, ".outline-picked") == shown
}

test "after any two moves, Space brushes the stroke that's showing, or else the cursor" {
  tab = open_with([someone("Ada")])
  tab.click(css("li .entry"))
  tab.press_in("Clear", "tab")
  if each(false, true) {
    point_at(tab, "Wed 12:15")
    tab.pointer_down()
  }

  wander(tab, [each(Move.all), each(Move.all)])
  shown = drawn(tab, if tab.count(css(".marked")) > 0 { ".marked" } else { ".cursor" })
  for key in ["space", "escape"] { tab.press(key) }
  expect drawn(tab, ".marked") == shown and tab.is_enabled("Undo")
}

test "shortcuts work outside the fields, and not in them" {
  tab = open_with([someone("Ada")])
  tab.click(css("li .entry"))
  tab.type("Name", "Renee?")
  expect tab.value("Name") == "Renee?" and tab.count(role(:dialog)) == 0
  tab.press_in(css(".cells"), "e")
  expect tab.is_visible("Everyone’s week")
  tab.press("?")
  expect tab.is_visible(role(:dialog, "How it works"))
}
